// Laws about two calls in a row. Each is a function that makes the calls, and is only here for its
// claims. Users can't import this file.
part lemmas/laws

import ./stage {
  Extent, Layout, Member, Ratio, Rules, Tile, TileCap, arrange_featuring, can_be_arranged,
  can_be_arranged_but_for_the_cap, count_named, no_cap,
}
import ./panel { Panel }
import ./strip

// Arranges a crowd, raises or lowers one member's priority, and arranges the crowd again.
internal fn change_priority<Id: Key + Copy + Owned>(
  window: Extent,
  rules: Rules,
  members: [Member<Id>],
  earlier: Layout<Id>,
  featured: [Id],
  shape: Ratio?,
  changed: Size,
  priority: Int,
) -> (Layout<Id>, Layout<Id>) {
  require changed < members.size

  claim fails == not can_be_arranged(window, rules, members, featured, shape)
  claim if succeeds {
    result.0.frame == result.1.frame and result.0.strip_side == result.1.strip_side
  }

  claim if succeeds {
    are_still_but_for_a_trade(result.0.tiles, result.1.tiles, changed)
  }

  // A promotion never costs a member its place on the first page.
  claim if succeeds
      and priority >= members[changed].priority
      and result.0.tiles[changed].page == 0 {
    result.1.tiles == result.0.tiles
  }

  // Asking again moves nobody.
  claim if succeeds and priority == members[changed].priority { result.1.tiles == result.0.tiles }

  before = arrange_featuring(window, rules, members, earlier, featured, shape)
  var updated = copy members
  updated[changed].priority = priority
  after = arrange_featuring(window, rules, updated, before, featured, shape)
  proof the_frame_stays(before, after, earlier, window, rules, shape)
  proof only_two_trade(before, after, rules, members, updated, changed)
  (before, after)
}

// Any other member who moves has traded places with the changed one.
spec fn are_still_but_for_a_trade<Id: Key + Copy + Owned>(
  before: [Tile<Id>],
  after: [Tile<Id>],
  changed: Int,
) -> Bool {
  0 <= changed < before.size and after.size == before.size and every i in 0..before.size {
    i == changed
      or after[i] == before[i]
      or (is_in_the_place_of(after[i], before[changed])
        and is_in_the_place_of(after[changed], before[i]))
  }
}

spec fn is_in_the_place_of<Id: Key + Copy + Owned>(tile: Tile<Id>, other: Tile<Id>) -> Bool {
  tile.seat == other.seat and tile.page == other.page and tile.rect == other.rect
}

// Arranges a crowd, and then any other in the same window and with the same shape. That covers
// every join, departure, change of priority and new list of featured members, alone or together.
internal fn change_crowd<Id: Key + Copy + Owned>(
  window: Extent,
  rules: Rules,
  members: [Member<Id>],
  earlier: Layout<Id>,
  featured: [Id],
  shape: Ratio?,
  next_members: [Member<Id>],
  next_featured: [Id],
) -> (Layout<Id>, Layout<Id>) {
  claim succeeds
    == (can_be_arranged(window, rules, members, featured, shape)
      and can_be_arranged(window, rules, next_members, next_featured, shape))
  claim if succeeds { the_featured_tiles_are_still(result.0, result.1) }

  before = arrange_featuring(window, rules, members, earlier, featured, shape)
  after = arrange_featuring(window, rules, next_members, before, next_featured, shape)
  proof the_split_stays(before, after, earlier, window, rules, shape)
  (before, after)
}

// If both layouts have a strip and as many featured tiles, the strip is on the same side, and those
// tiles have the same rectangles.
spec fn the_featured_tiles_are_still<Id: Key + Copy + Owned>(
  before: Layout<Id>,
  after: Layout<Id>,
) -> Bool {
  if before.strip_side is none or after.strip_side is none { return true }
  if before.featured_count() != after.featured_count() { return true }
  before.strip_side == after.strip_side
    and before.featured_frame == after.featured_frame
    and has_the_featured_rects_of(after, before)
    and has_the_featured_rects_of(before, after)
}

spec fn has_the_featured_rects_of<Id: Key + Copy + Owned>(
  layout: Layout<Id>,
  other: Layout<Id>,
) -> Bool {
  every theirs in other.tiles {
    if theirs.seat is none {
      any tile in layout.tiles { tile.seat is none and tile.rect == theirs.rect }
    }
  }
}

// Arranges a crowd with no cap, and then makes the same call with one. The second layout is none if
// that call fails.
internal fn add_a_cap<Id: Key + Copy + Owned>(
  window: Extent,
  rules: Rules,
  members: [Member<Id>],
  previous: Layout<Id>,
  featured: [Id],
  shape: Ratio?,
  cap: TileCap,
) -> (Layout<Id>, Layout<Id>?) {
  require rules.tile_cap == no_cap

  claim fails == not can_be_arranged(window, rules, members, featured, shape)
  claim if succeeds and result.0.keeps_within(cap) { result.1 == result.0 }

  free = arrange_featuring(window, rules, members, previous, featured, shape)
  capped_rules = Rules { ..rules, tile_cap: cap }
  capped = arrange_featuring(window, capped_rules, members, previous, featured, shape) catch _ {
    proof the_cap_takes_no_room(window, rules, members, featured, shape, cap)

    // Only the cap can have failed this call, so the first page without it is over the cap.
    prove free.in_view(0) > cap
    return (free, none)
  }

  proof the_cap_changes_no_frame(free, capped, previous, window, rules, shape, cap)

  // The frames and the page size settle the rest.
  prove if free.keeps_within(cap) { free == capped } by {
    prove free.page_size(rules) == capped.page_size(capped_rules)
    prove free.tiles == capped.tiles
    prove free.page_count == capped.page_count
  }

  (free, capped)
}
