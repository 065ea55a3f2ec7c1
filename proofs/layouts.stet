// The lemmas behind the claims of `arrange_featuring`.
part of stage

proof fn featuring_one_needs_room_for_two<Id: Key + Copy + Owned>(
  window: Extent,
  rules: Rules,
  members: [Member<Id>],
  featured: Id?,
) {
  require members.size <= 1 << 48

  spec list = as_list(featured)
  claim can_be_arranged(window, rules, members, list, none)
    == can_feature_one(window, rules, members, featured)
  claim if members.all_distinct(member => member.id) { count_named(members, list) <= 1 }
  claim if members.all_distinct(member => member.id) and has_room_for_a_tile(window, rules) {
    has_room_to_feature(window, rules, count_named(members, list), none)
  }

  strip.one_tile_leaves_a_strip(window, rules)
  if not members.any(member => featured == member.id) { prove count_named(members, list) == 0 }

  if rules.largest_tile(window) is some(tile) {
    prove Panel { size: 1, shape: none }.is_shown_by(
      Grid { columns: 1, rows: 1, tile },
      window,
      rules,
    )
  }
}

proof fn one_holds_nobody_back<Id: Key + Copy + Owned>(
  layout: Layout<Id>,
  previous: Layout<Id>,
  window: Extent,
  rules: Rules,
) {
  require layout.featured_count() <= 1, layout.divides_the_window(window, rules, none)
  require layout.has_the_largest_equal_tiles(window, rules), layout.breaks_ties_by(previous, rules)

  claim layout.is_not_held_back(previous, rules)

  if layout.split() is some(split) {
    strip.one_tile_limits_nothing(split, window, rules, layout.allowance(rules))
    spec room = split.ordinary_frame.room.extent()
    prove every other: Grid {
      if other.fits_in(room, rules, no_limit) { other.fits_in(room, rules, layout.limit()) }
    }
  }
}

proof fn featured_tiles_keep_the_rules<Id: Key + Copy + Owned>(
  tiles: [Tile<Id>],
  lineup: Lineup,
  members: [Member<Id>],
  featured: [Id],
  plan: Plan,
) {
  require follow_the_list(lineup.ranks, members, featured), lineup.features(tiles, plan)
  require every at, tile in tiles { tile.id == members[at].id }

  claim are_featured_alike_and_in_order(tiles, featured)
  claim every i, one in tiles {
    every j, other in tiles {
      if i != j and one.seat is none and other.seat is none {
        plan.featured_frame is some(featured_frame)
          and one.rect.is_clear_of(other.rect, featured_frame.gap)
      }
    }
  }

  prove every i in 0..tiles.size {
    every j in 0..tiles.size {
      if i != j and lineup.ranks[i] is some(one) and lineup.ranks[j] is some(other) {
        plan.featured_frame is some(featured_frame)
          and tiles[i].rect.is_clear_of(tiles[j].rect, featured_frame.gap)
          and (one > other or tiles[i].rect.is_read_before(tiles[j].rect))
          and (one < other
            or (featured.find(tiles[i].id) else 0) >= (featured.find(tiles[j].id) else 0))
      }
    }
  } by {
    if plan.featured_frame is some(featured_frame)
        and lineup.ranks[i] is some(one)
        and lineup.ranks[j] is some(other) {
      frame.seats_are_apart_and_in_order(
        featured_frame,
        min(one, other),
        max(one, other),
        lineup.size,
      )
    }
  }
}

// Each tile is inside its own frame's room, and the two rooms are a gap apart.
proof fn the_strip_is_clear_of_the_featured_tiles<Id: Key + Copy + Owned>(
  layout: Layout<Id>,
  members: [Member<Id>],
  featured: [Id],
  window: Extent,
  rules: Rules,
  shape: Ratio?,
) {
  require layout.divides_the_window(window, rules, shape)
  require layout.follows_from_its_seats(rules), layout.features_in_order(members, featured)

  claim every one in layout.tiles {
    every other in layout.tiles {
      if one.seat is none and other.seat is not none {
        one.rect.is_clear_of(other.rect, rules.gap) and other.rect.is_clear_of(one.rect, rules.gap)
      }
    }
  }
}

// The ordinary tiles are those that were made for the other members, so what held of those on their
// own still holds among the featured ones.
proof fn ordinary_tiles_keep_the_rules<Id: Key + Copy + Owned>(
  tiles: [Tile<Id>],
  lineup: Lineup,
  members: [Member<Id>],
  seated: [Tile<Id>],
  others: [Member<Id>],
  previous: Layout<Id>,
  ordinary_frame: Frame,
  page_size: Int,
) {
  require tiles.size == members.size, tiles.size == lineup.ranks.size, seated.size == others.size
  require tiles.all_distinct(tile => tile.id), seated.all_distinct(tile => tile.seat)
  require every tile in seated { tile.seat is not none }
  require every at, tile in tiles {
    if lineup.ranks[at] is none {
      lineup.slot(at) < seated.size
        and tile == seated[lineup.slot(at)]
        and members[at] == others[lineup.slot(at)]
    } else {
      tile.seat is none
    }
  }

  require every slot in 0..others.size {
    any at in 0..members.size { lineup.ranks[at] is none and lineup.slot(at) == slot }
  }

  require are_apart(seated, ordinary_frame.gap), are_by_importance(seated, others)
  require are_seated_in_reading_order(seated)
  require move_only_by_trades(seated, others, previous, others.size)
  require equals_never_displace(seated, others, previous, page_size, others.size)

  claim have_their_own_seats(tiles)
  claim are_seated_apart(tiles, ordinary_frame.gap)
  claim are_seated_in_reading_order(tiles)
  claim move_only_by_trades(tiles, members, previous, others.size)
  claim equals_never_displace(tiles, members, previous, page_size, others.size)
}

proof fn seats_are_in_reading_order<Id: Key + Copy + Owned>(
  tiles: [Tile<Id>],
  ordinary_frame: Frame,
  seat_count: Size,
  page_size: Int,
) {
  require are_in_their_seats(tiles, ordinary_frame, seat_count, page_size)

  claim are_seated_in_reading_order(tiles)

  prove every one in tiles {
    every other in tiles {
      if 0 <= position(one) < position(other) {
        one.page < other.page or (one.page == other.page and one.rect.is_read_before(other.rect))
      }
    }
  } by {
    frame.places_are_apart_and_in_order(
      ordinary_frame,
      position(one),
      position(other),
      seat_count,
      page_size,
    )
  }
}

proof fn the_first_page_shows_a_page_of_seats<Id: Key + Copy + Owned>(
  layout: Layout<Id>,
  rules: Rules,
) {
  require layout.follows_from_its_seats(rules)

  claim layout.in_view(0) == layout.featured_count() + layout.page_size(rules)

  if layout.frame is not none {
    spec page_size = layout.page_size(rules)
    the_first_page_is_full(layout, page_size)
  }
}

// The tiles of a page have different seats, and a page has only so many.
proof fn no_page_is_too_full<Id: Key + Copy + Owned>(layout: Layout<Id>, rules: Rules) {
  require layout.follows_from_its_seats(rules)

  claim layout.keeps_within(layout.featured_count() + layout.page_size(rules))

  spec page_size = layout.page_size(rules)
  prove every number: Int {
    layout.in_view(number) <= layout.featured_count() + page_size
  } by {
    spec seated = layout.tiles.filter(tile => tile.seat is not none and tile.page == number)
    pigeonhole_in_range(
      seated,
      tile => position(tile),
      number * page_size,
      number * page_size + page_size,
    )
  }
}

proof fn no_page_is_empty<Id: Key + Copy + Owned>(layout: Layout<Id>, rules: Rules) {
  require layout.follows_from_its_seats(rules)
  require if layout.frame is not none {
    (layout.page_count - 1) * layout.page_size(rules) < layout.seat_count()
  } else {
    layout.page_count == min(1, layout.tiles.size)
  }

  claim layout.fills_its_pages(rules)

  if layout.frame is not none {
    spec seat_count = layout.seat_count()
    spec page_size = layout.page_size(rules)
    spec seated = layout.tiles.filter(tile => tile.seat is not none)
    prove seated.size == seat_count
    pigeonhole_in_range(seated, tile => position(tile), 0, seat_count)
    prove every seat in 0..seat_count {
      any tile in layout.tiles { position(tile) == seat }
    }

    prove every number in 0..layout.page_count {
      any tile in layout.tiles { tile.seat is not none and tile.page == number }
    } by {
      prove any tile in layout.tiles { position(tile) == number * page_size }
    }
  }
}

proof fn no_seating_moves_fewer<Id: Key + Copy + Owned>(
  layout: Layout<Id>,
  members: [Member<Id>],
  previous: Layout<Id>,
  featured: [Id],
  rules: Rules,
) {
  require layout.is_a_way_to_seat(members, featured, rules),
    layout.moves_few(members, previous, rules)

  claim layout.moves_the_fewest(members, previous, featured, rules)

  prove every rival: Layout<Id> {
    if rival.frame == layout.frame and rival.is_a_way_to_seat(members, featured, rules) {
      layout.moves_from(previous) <= rival.moves_from(previous)
    }
  } by {
    no_rival_moves_fewer(layout, rival, members, previous, featured, rules)
  }
}

// Both layouts have as many members on the first page. So a toll can be charged for being there
// without changing which costs less in all, and one can be chosen so that no single member costs
// more in ours.
proof fn no_rival_moves_fewer<Id: Key + Copy + Owned>(
  ours: Layout<Id>,
  rival: Layout<Id>,
  members: [Member<Id>],
  previous: Layout<Id>,
  featured: [Id],
  rules: Rules,
) {
  require ours.is_a_way_to_seat(members, featured, rules),
    rival.is_a_way_to_seat(members, featured, rules)
  require rival.frame == ours.frame, ours.moves_few(members, previous, rules)

  claim ours.moves_from(previous) <= rival.moves_from(previous)

  prove every i, tile in ours.tiles {
    tile.id == rival.tiles[i].id and (tile.seat is none) == (rival.tiles[i].seat is none)
  }

  prove ours.seat_count() == rival.seat_count()

  if ours.frame is not none {
    spec page_size = ours.page_size(rules)
    spec seat_count = ours.seat_count()
    the_first_page_is_full(ours, page_size)
    the_first_page_is_full(rival, page_size)

    // The two layouts can only disagree about members of one priority.
    prove every i in 0..members.size {
      every j in 0..members.size {
        if is_first(ours.tiles[i], page_size)
            and not is_first(rival.tiles[i], page_size)
            and not is_first(ours.tiles[j], page_size)
            and is_first(rival.tiles[j], page_size) {
          members[i].priority == members[j].priority
        }
      }
    }

    spec only_we_promote = any i, tile in ours.tiles {
      is_first(tile, page_size)
        and not is_first(rival.tiles[i], page_size)
        and is_in(previous.seat_of(tile.id), page_size, seat_count)
    }

    spec only_we_demote = any i, tile in ours.tiles {
      not is_first(tile, page_size)
        and is_first(rival.tiles[i], page_size)
        and is_in(previous.seat_of(tile.id), 0, page_size)
    }

    if only_we_promote {
      costs_add_up(ours.tiles, rival.tiles, previous, page_size, -1)
    } else if only_we_demote {
      costs_add_up(ours.tiles, rival.tiles, previous, page_size, 1)
    } else {
      costs_add_up(ours.tiles, rival.tiles, previous, page_size, 0)
    }
  }
}

spec fn is_first<Id: Key + Copy + Owned>(tile: Tile<Id>, page_size: Int) -> Bool {
  position(tile) < page_size
}

spec fn cost<Id: Key + Copy + Owned>(
  tile: Tile<Id>,
  previous: Layout<Id>,
  page_size: Int,
  toll: Int,
) -> Int {
  Int(has_moved(tile, previous)) + if is_first(tile, page_size) { toll } else { 0 }
}

proof fn costs_add_up<Id: Key + Copy + Owned>(
  ours: [Tile<Id>],
  theirs: [Tile<Id>],
  previous: Layout<Id>,
  page_size: Int,
  toll: Int,
) {
  require ours.size == theirs.size
  require every i, tile in ours {
    cost(tile, previous, page_size, toll) <= cost(theirs[i], previous, page_size, toll)
  }

  claim ours.count(tile => has_moved(tile, previous))
      + toll * ours.count(tile => is_first(tile, page_size))
    <= theirs.count(tile => has_moved(tile, previous))
      + toll * theirs.count(tile => is_first(tile, page_size))

  if ours.size > 0 {
    costs_add_up(ours[..ours.size - 1], theirs[..theirs.size - 1], previous, page_size, toll)
  }
}

// Neither side of the first page's edge can hold more members than it has seats.
proof fn the_first_page_is_full<Id: Key + Copy + Owned>(layout: Layout<Id>, page_size: Int) {
  require page_size > 0, every tile in layout.tiles { position(tile) < layout.seat_count() }

  spec seat_count = layout.seat_count()
  spec edge = min(page_size, seat_count)
  claim layout.tiles.count(tile => is_first(tile, page_size))
    == layout.tiles.size - seat_count + edge

  spec first = layout.tiles.filter(tile => 0 <= position(tile) < page_size)
  spec later = layout.tiles.filter(tile => not is_first(tile, page_size))
  pigeonhole_in_range(first, tile => position(tile), 0, edge)
  pigeonhole_in_range(later, tile => position(tile), edge, seat_count)
}
