// Laws about more than one call. This file is only here for its proofs, and users can't import it.
import ./stage {
  Extent, Frame, Layout, Member, Ratio, Rules, Tile, TileCap, arrange, arrange_featuring,
  can_be_arranged, no_cap,
}
import ./strip { Split }

// Arranges a crowd, raises or lowers one member's priority, and arranges the crowd again.
fn change_priority<Id: Key + Copy + Owned>(
  window: Extent,
  rules: Rules,
  members: [Member<Id>],
  earlier: Layout<Id>,
  featured: [Id],
  shape: Ratio?,
  changed: Size,
  priority: Int,
) -> (Layout<Id>, Layout<Id>) {
  require changed < members.size

  claim fails == not can_be_arranged(window, rules, members, featured, shape)
  claim if succeeds {
    result.0.frame == result.1.frame and result.0.strip_side == result.1.strip_side
  }

  claim if succeeds {
    are_still_but_for_a_trade(result.0.tiles, result.1.tiles, changed)
  }

  // A promotion never costs a member its place on the first page.
  claim if succeeds
      and priority >= members[changed].priority
      and result.0.tiles[changed].page == 0 {
    result.1.tiles == result.0.tiles
  }

  // Asking again moves nobody.
  claim if succeeds and priority == members[changed].priority { result.1.tiles == result.0.tiles }

  before = arrange_featuring(window, rules, members, earlier, featured, shape)
  var updated = copy members
  updated[changed].priority = priority
  after = arrange_featuring(window, rules, updated, before, featured, shape)
  proof the_frame_stays(before, after, earlier, window, rules, shape)
  proof only_two_trade(before, after, rules, members, updated, changed)
  (before, after)
}

// Any other member who moves has traded places with the changed one.
spec fn are_still_but_for_a_trade<Id: Key + Copy + Owned>(
  before: [Tile<Id>],
  after: [Tile<Id>],
  changed: Int,
) -> Bool {
  0 <= changed < before.size and after.size == before.size and every i in 0..before.size {
    i == changed
      or after[i] == before[i]
      or (is_in_the_place_of(after[i], before[changed])
        and is_in_the_place_of(after[changed], before[i]))
  }
}

spec fn is_in_the_place_of<Id: Key + Copy + Owned>(tile: Tile<Id>, other: Tile<Id>) -> Bool {
  tile.seat == other.seat and tile.page == other.page and tile.rect == other.rect
}

// With the same window the side stays, and with as many tiles the previous grid is among the best,
// and so wins.
proof fn the_frame_stays<Id: Key + Copy + Owned>(
  before: Layout<Id>,
  after: Layout<Id>,
  earlier: Layout<Id>,
  window: Extent,
  rules: Rules,
  shape: Ratio?,
) {
  require before.tiles.size == after.tiles.size, before.seat_count() == after.seat_count()
  require before.has_the_largest_equal_tiles(window, rules),
    before.divides_the_window(window, rules, shape)
  require after.has_the_largest_equal_tiles(window, rules),
    after.divides_the_window(window, rules, shape)
  require before.breaks_ties_by(earlier, rules), after.breaks_ties_by(before, rules)
  require before.keeps_its_side_until_it_must_move(earlier, window, rules, shape)
  require after.keeps_its_side_until_it_must_move(before, window, rules, shape)

  claim before.frame == after.frame and before.strip_side == after.strip_side
  claim before.featured_frame == after.featured_frame

  the_split_stays(before, after, earlier, window, rules, shape)

  // The side settles the grid's room, and the columns then settle the grid.
  if before.frame is some(was) and after.frame is some(now) {
    prove was.room == now.room
    prove was.grid == now.grid
  }
}

proof fn the_split_stays<Id: Key + Copy + Owned>(
  before: Layout<Id>,
  after: Layout<Id>,
  earlier: Layout<Id>,
  window: Extent,
  rules: Rules,
  shape: Ratio?,
) {
  require before.divides_the_window(window, rules, shape),
    after.divides_the_window(window, rules, shape)
  require before.keeps_its_side_until_it_must_move(earlier, window, rules, shape)
  require after.keeps_its_side_until_it_must_move(before, window, rules, shape)

  claim if before.strip_side is not none
      and after.strip_side is not none
      and before.featured_count() == after.featured_count() {
    before.strip_side == after.strip_side and before.featured_frame == after.featured_frame
  }

  if before.strip_side is not none
      and after.strip_side is not none
      and before.featured_count() == after.featured_count() {
    // The first side had no much larger rival, so the second call had no reason to leave it.
    prove before.strip_side == after.strip_side

    // On that side, each of the featured grids is preferred to the other.
    prove before.featured_frame?.grid == after.featured_frame?.grid
  }
}

// Every move is a trade across the first page's edge between members of different priorities. The
// others were already on the right sides of that edge, so each trade has the changed member in it.
proof fn only_two_trade<Id: Key + Copy + Owned>(
  before: Layout<Id>,
  after: Layout<Id>,
  rules: Rules,
  members: [Member<Id>],
  updated: [Member<Id>],
  changed: Size,
) {
  require changed < members.size, before.frame == after.frame
  require before.shows_the_most_important_first(members), before.follows_from_its_seats(rules)
  require after.shows_the_most_important_first(updated), after.follows_from_its_seats(rules)
  require updated.size == members.size, after.seat_count() == before.seat_count()
  require after.moves_few(updated, before, rules)
  require every i, tile in before.tiles {
    after.tiles[i].id == tile.id
      and (i == changed or updated[i].priority == members[i].priority)
      and if tile.seat is none { after.tiles[i] == tile } else { after.tiles[i].seat is not none }
  }

  spec rise = updated[changed].priority - members[changed].priority
  claim are_still_but_for_a_trade(before.tiles, after.tiles, changed)
  claim if rise == 0 or (rise > 0 and before.tiles[changed].page == 0) {
    after.tiles == before.tiles
  }

  prove every i, tile in before.tiles {
    if after.tiles[i].seat == tile.seat {
      after.tiles[i] == tile
    } else {
      (after.tiles[i].page == 0) != (tile.page == 0)
    }
  }

  prove every i, tile in before.tiles {
    after.tiles[i] == tile or any j, other in before.tiles {
      is_in_the_place_of(after.tiles[i], other)
        and is_in_the_place_of(after.tiles[j], tile)
        and updated[i].priority != updated[j].priority
    }
  }
}

// Arranges a crowd, and then any other in the same window and with the same shape. That covers
// every join, departure, change of priority and new list of featured members, alone or together.
fn change_crowd<Id: Key + Copy + Owned>(
  window: Extent,
  rules: Rules,
  members: [Member<Id>],
  earlier: Layout<Id>,
  featured: [Id],
  shape: Ratio?,
  next_members: [Member<Id>],
  next_featured: [Id],
) -> (Layout<Id>, Layout<Id>) {
  claim succeeds
    == (can_be_arranged(window, rules, members, featured, shape)
      and can_be_arranged(window, rules, next_members, next_featured, shape))
  claim if succeeds { the_featured_tiles_are_still(result.0, result.1) }

  before = arrange_featuring(window, rules, members, earlier, featured, shape)
  after = arrange_featuring(window, rules, next_members, before, next_featured, shape)
  proof the_split_stays(before, after, earlier, window, rules, shape)
  (before, after)
}

// If both layouts have a strip and as many featured tiles, the strip is on the same side, and those
// tiles have the same rectangles.
spec fn the_featured_tiles_are_still<Id: Key + Copy + Owned>(
  before: Layout<Id>,
  after: Layout<Id>,
) -> Bool {
  if before.strip_side is none or after.strip_side is none { return true }
  if before.featured_count() != after.featured_count() { return true }
  before.strip_side == after.strip_side
    and before.featured_frame == after.featured_frame
    and has_the_featured_rects_of(after, before)
    and has_the_featured_rects_of(before, after)
}

spec fn has_the_featured_rects_of<Id: Key + Copy + Owned>(
  layout: Layout<Id>,
  other: Layout<Id>,
) -> Bool {
  every theirs in other.tiles {
    if theirs.seat is none {
      any tile in layout.tiles { tile.seat is none and tile.rect == theirs.rect }
    }
  }
}

// Arranges a crowd with no cap, and then makes the same call with one. The second layout is none if
// that call fails.
fn add_a_cap<Id: Key + Copy + Owned>(
  window: Extent,
  rules: Rules,
  members: [Member<Id>],
  previous: Layout<Id>,
  featured: [Id],
  shape: Ratio?,
  cap: TileCap,
) -> (Layout<Id>, Layout<Id>?) {
  require rules.tile_cap == no_cap

  claim fails == not can_be_arranged(window, rules, members, featured, shape)
  claim if succeeds and result.0.keeps_within(cap) { result.1 == result.0 }

  free = arrange_featuring(window, rules, members, previous, featured, shape)
  capped_rules = Rules { ..rules, tile_cap: cap }
  capped = arrange_featuring(window, capped_rules, members, previous, featured, shape) catch _ {
    return (free, none)
  }

  proof the_cap_changes_no_frame(free, capped, previous, window, rules, shape, cap)

  // The frames and the page size settle the rest.
  prove if free.keeps_within(cap) { free == capped } by {
    prove free.in_view(0) <= cap
    prove free.frame == capped.frame
      and free.featured_frame == capped.featured_frame
      and free.strip_side == capped.strip_side
    prove free.page_size(rules) == capped.page_size(capped_rules)
    prove free.tiles == capped.tiles
    prove free.page_count == capped.page_count
  }

  (free, capped)
}

proof fn the_cap_changes_no_frame<Id: Key + Copy + Owned>(
  free: Layout<Id>,
  capped: Layout<Id>,
  previous: Layout<Id>,
  window: Extent,
  rules: Rules,
  shape: Ratio?,
  cap: TileCap,
) {
  spec capped_rules = Rules { ..rules, tile_cap: cap }

  require rules.tile_cap == no_cap
  require free.tiles.size == capped.tiles.size, free.featured_count() == capped.featured_count()
  require has_the_best_frames(free, previous, window, rules, shape)
  require has_the_best_frames(capped, previous, window, capped_rules, shape)

  claim if free.featured_count() + free.page_size(rules) <= cap {
    free.frame == capped.frame
      and free.strip_side == capped.strip_side
      and free.featured_frame == capped.featured_frame
  }

  if free.featured_count() + free.page_size(rules) <= cap {
    spec fewer = capped.allowance(capped_rules)
    if free.panel(shape) is some(panel) {
      strip.room_ignores_the_cap(window, rules, capped_rules, panel, fewer)
    }

    if previous.strip_side is none
        and fewer < free.seat_count()
        and free.split() is some(split)
        and capped.split() is some(other)
        and free.panel(shape) is some(panel) {
      strip.fewer_take_the_same_side(split, other, window, rules, panel, free.seat_count(), fewer)
    }

    prove free.strip_side == capped.strip_side
    prove free.featured_frame?.grid == capped.featured_frame?.grid
    prove free.featured_frame == capped.featured_frame
    if free.frame is some(was) and capped.frame is some(now) {
      prove was.room == now.room
      prove was.grid.is_snug(fewer) and now.grid.is_snug(free.seat_count())
      prove was.grid.is_as_good_as(now.grid, fewer)
        and now.grid.is_as_good_as(was.grid, free.seat_count())
      prove was.grid == now.grid
    }
  }
}

spec fn has_the_best_frames<Id: Key + Copy + Owned>(
  layout: Layout<Id>,
  previous: Layout<Id>,
  window: Extent,
  rules: Rules,
  shape: Ratio?,
) -> Bool {
  layout.has_the_largest_equal_tiles(window, rules)
    and layout.breaks_ties_by(previous, rules)
    and layout.divides_the_window(window, rules, shape)
    and layout.keeps_its_side_until_it_must_move(previous, window, rules, shape)
    and (previous.strip_side is not none or layout.has_the_best_side(window, rules, shape))
}

// A generic function is proved only for the types that it's called with, so the rest of this file
// makes each call with Text ids and with Int ids.
pub fn change_priority_by_name(
  window: Extent,
  rules: Rules,
  members: [Member<Text>],
  earlier: Layout<Text>,
  featured: [Text],
  shape: Ratio?,
  changed: Size,
  priority: Int,
) -> (Layout<Text>, Layout<Text>) {
  require changed < members.size

  change_priority(window, rules, members, earlier, featured, shape, changed, priority)
}

pub fn change_priority_by_number(
  window: Extent,
  rules: Rules,
  members: [Member<Int>],
  earlier: Layout<Int>,
  featured: [Int],
  shape: Ratio?,
  changed: Size,
  priority: Int,
) -> (Layout<Int>, Layout<Int>) {
  require changed < members.size

  change_priority(window, rules, members, earlier, featured, shape, changed, priority)
}

pub fn change_crowd_by_name(
  window: Extent,
  rules: Rules,
  members: [Member<Text>],
  earlier: Layout<Text>,
  featured: [Text],
  shape: Ratio?,
  next_members: [Member<Text>],
  next_featured: [Text],
) -> (Layout<Text>, Layout<Text>) {
  change_crowd(window, rules, members, earlier, featured, shape, next_members, next_featured)
}

pub fn change_crowd_by_number(
  window: Extent,
  rules: Rules,
  members: [Member<Int>],
  earlier: Layout<Int>,
  featured: [Int],
  shape: Ratio?,
  next_members: [Member<Int>],
  next_featured: [Int],
) -> (Layout<Int>, Layout<Int>) {
  change_crowd(window, rules, members, earlier, featured, shape, next_members, next_featured)
}

pub fn add_a_cap_by_name(
  window: Extent,
  rules: Rules,
  members: [Member<Text>],
  previous: Layout<Text>,
  featured: [Text],
  shape: Ratio?,
  cap: TileCap,
) -> (Layout<Text>, Layout<Text>?) {
  require rules.tile_cap == no_cap

  add_a_cap(window, rules, members, previous, featured, shape, cap)
}

pub fn add_a_cap_by_number(
  window: Extent,
  rules: Rules,
  members: [Member<Int>],
  previous: Layout<Int>,
  featured: [Int],
  shape: Ratio?,
  cap: TileCap,
) -> (Layout<Int>, Layout<Int>?) {
  require rules.tile_cap == no_cap

  add_a_cap(window, rules, members, previous, featured, shape, cap)
}

pub fn feature_one_by_name(
  window: Extent,
  rules: Rules,
  members: [Member<Text>],
  previous: Layout<Text>,
  featured: Text?,
) -> Layout<Text> {
  arrange(window, rules, members, previous, featured)
}

pub fn feature_one_by_number(
  window: Extent,
  rules: Rules,
  members: [Member<Int>],
  previous: Layout<Int>,
  featured: Int?,
) -> Layout<Int> {
  arrange(window, rules, members, previous, featured)
}

pub fn open_page_by_name(
  layout: Layout<Text>,
  number: Int,
) -> (List<Tile<Text>>, List<Tile<Text>>) {
  (layout.page(number), layout.visible(number))
}

pub fn open_page_by_number(layout: Layout<Int>, number: Int) -> (List<Tile<Int>>, List<Tile<Int>>) {
  (layout.page(number), layout.visible(number))
}
