// Lemmas for the laws about two calls.
part of laws

// These three are for `change_priority`, and the first is also for `change_crowd`.

proof fn the_split_stays<Id: Key + Copy + Owned>(
  before: Layout<Id>,
  after: Layout<Id>,
  earlier: Layout<Id>,
  window: Extent,
  rules: Rules,
  shape: Ratio?,
) {
  require before.divides_the_window(window, rules, shape),
    after.divides_the_window(window, rules, shape)
  require before.keeps_its_side_until_it_must_move(earlier, window, rules, shape)
  require after.keeps_its_side_until_it_must_move(before, window, rules, shape)

  claim if before.strip_side is not none
      and after.strip_side is not none
      and before.featured_count() == after.featured_count() {
    before.strip_side == after.strip_side and before.featured_frame == after.featured_frame
  }

  if before.strip_side is not none
      and after.strip_side is not none
      and before.featured_count() == after.featured_count() {
    // The first side had no much larger rival, so the second call had no reason to leave it.
    prove before.strip_side == after.strip_side

    // On that side, each of the featured grids is preferred to the other.
    prove before.featured_frame?.grid == after.featured_frame?.grid
  }
}

// With the same window the side stays, and with as many tiles the previous grid is among the best,
// and so wins.
proof fn the_frame_stays<Id: Key + Copy + Owned>(
  before: Layout<Id>,
  after: Layout<Id>,
  earlier: Layout<Id>,
  window: Extent,
  rules: Rules,
  shape: Ratio?,
) {
  require before.tiles.size == after.tiles.size, before.seat_count() == after.seat_count()
  require before.has_the_largest_equal_tiles(window, rules),
    before.divides_the_window(window, rules, shape)
  require after.has_the_largest_equal_tiles(window, rules),
    after.divides_the_window(window, rules, shape)
  require before.breaks_ties_by(earlier, rules), after.breaks_ties_by(before, rules)
  require before.keeps_its_side_until_it_must_move(earlier, window, rules, shape)
  require after.keeps_its_side_until_it_must_move(before, window, rules, shape)

  claim before.frame == after.frame and before.strip_side == after.strip_side
  claim before.featured_frame == after.featured_frame

  the_split_stays(before, after, earlier, window, rules, shape)

  // The side settles the grid's room, and the columns then settle the grid.
  if before.frame is some(was) and after.frame is some(now) {
    prove was.room == now.room
    prove was.grid == now.grid
  }
}

// Every move is a trade across the first page's edge between members of different priorities. The
// others were already on the right sides of that edge, so each trade has the changed member in it.
proof fn only_two_trade<Id: Key + Copy + Owned>(
  before: Layout<Id>,
  after: Layout<Id>,
  rules: Rules,
  members: [Member<Id>],
  updated: [Member<Id>],
  changed: Size,
) {
  require changed < members.size, before.frame == after.frame
  require before.shows_the_most_important_first(members), before.follows_from_its_seats(rules)
  require after.shows_the_most_important_first(updated), after.follows_from_its_seats(rules)
  require updated.size == members.size, after.seat_count() == before.seat_count()
  require after.moves_few(updated, before, rules)
  require every i, tile in before.tiles {
    after.tiles[i].id == tile.id
      and (i == changed or updated[i].priority == members[i].priority)
      and if tile.seat is none { after.tiles[i] == tile } else { after.tiles[i].seat is not none }
  }

  spec rise = updated[changed].priority - members[changed].priority
  claim are_still_but_for_a_trade(before.tiles, after.tiles, changed)
  claim if rise == 0 or (rise > 0 and before.tiles[changed].page == 0) {
    after.tiles == before.tiles
  }

  prove every i, tile in before.tiles {
    if after.tiles[i].seat == tile.seat {
      after.tiles[i] == tile
    } else {
      (after.tiles[i].page == 0) != (tile.page == 0)
    }
  }

  prove every i, tile in before.tiles {
    after.tiles[i] == tile or any j, other in before.tiles {
      is_in_the_place_of(after.tiles[i], other)
        and is_in_the_place_of(after.tiles[j], tile)
        and updated[i].priority != updated[j].priority
    }
  }
}

// The rest is for `add_a_cap`.

proof fn the_cap_takes_no_room<Id: Key + Copy + Owned>(
  window: Extent,
  rules: Rules,
  members: [Member<Id>],
  featured: [Id],
  shape: Ratio?,
  cap: TileCap,
) {
  spec capped_rules = Rules { ..rules, tile_cap: cap }

  require can_be_arranged_but_for_the_cap(window, rules, members, featured, shape)

  claim can_be_arranged_but_for_the_cap(window, capped_rules, members, featured, shape)

  spec size = count_named(members, featured)
  if size > 0 {
    strip.room_ignores_the_cap(window, rules, capped_rules, Panel { size, shape }, 1)
  }
}

proof fn the_cap_changes_no_frame<Id: Key + Copy + Owned>(
  free: Layout<Id>,
  capped: Layout<Id>,
  previous: Layout<Id>,
  window: Extent,
  rules: Rules,
  shape: Ratio?,
  cap: TileCap,
) {
  spec capped_rules = Rules { ..rules, tile_cap: cap }

  require rules.tile_cap == no_cap
  require free.tiles.size == capped.tiles.size, free.featured_count() == capped.featured_count()
  require has_the_best_frames(free, previous, window, rules, shape)
  require has_the_best_frames(capped, previous, window, capped_rules, shape)

  claim if free.featured_count() + free.page_size(rules) <= cap {
    free.frame == capped.frame
      and free.strip_side == capped.strip_side
      and free.featured_frame == capped.featured_frame
  }

  if free.featured_count() + free.page_size(rules) <= cap {
    spec fewer = capped.allowance(capped_rules)
    if free.panel(shape) is some(panel) {
      strip.room_ignores_the_cap(window, rules, capped_rules, panel, fewer)
    }

    if previous.strip_side is none
        and fewer < free.seat_count()
        and free.split() is some(split)
        and capped.split() is some(other)
        and free.panel(shape) is some(panel) {
      strip.fewer_take_the_same_side(split, other, window, rules, panel, free.seat_count(), fewer)
    }

    prove free.strip_side == capped.strip_side
    prove free.featured_frame?.grid == capped.featured_frame?.grid
    prove free.featured_frame == capped.featured_frame
    if free.frame is some(was) and capped.frame is some(now) {
      prove was.room == now.room
      prove was.grid.is_snug(fewer) and now.grid.is_snug(free.seat_count())
      prove was.grid.is_as_good_as(now.grid, fewer)
        and now.grid.is_as_good_as(was.grid, free.seat_count())
      prove was.grid == now.grid
    }
  }
}

spec fn has_the_best_frames<Id: Key + Copy + Owned>(
  layout: Layout<Id>,
  previous: Layout<Id>,
  window: Extent,
  rules: Rules,
  shape: Ratio?,
) -> Bool {
  layout.has_the_largest_equal_tiles(window, rules)
    and layout.breaks_ties_by(previous, rules)
    and layout.divides_the_window(window, rules, shape)
    and layout.keeps_its_side_until_it_must_move(previous, window, rules, shape)
    and (previous.strip_side is not none or layout.has_the_best_side(window, rules, shape))
}
