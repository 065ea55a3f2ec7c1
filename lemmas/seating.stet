// Lemmas that lead from `moves_few` to `moves_the_fewest`.
part of stage

proof fn no_seating_moves_fewer<Id: Key + Copy + Owned>(
  layout: Layout<Id>,
  members: [Member<Id>],
  previous: Layout<Id>,
  featured: [Id],
  rules: Rules,
) {
  require layout.is_a_way_to_seat(members, featured, rules),
    layout.moves_few(members, previous, rules)

  claim layout.moves_the_fewest(members, previous, featured, rules)

  prove every rival: Layout<Id> {
    if rival.frame == layout.frame and rival.is_a_way_to_seat(members, featured, rules) {
      layout.moves_from(previous) <= rival.moves_from(previous)
    }
  } by {
    no_rival_moves_fewer(layout, rival, members, previous, featured, rules)
  }
}

// Both layouts have as many members on the first page. So a toll can be charged for being there
// without changing which costs less in all, and one can be chosen so that no single member costs
// more in ours.
proof fn no_rival_moves_fewer<Id: Key + Copy + Owned>(
  ours: Layout<Id>,
  rival: Layout<Id>,
  members: [Member<Id>],
  previous: Layout<Id>,
  featured: [Id],
  rules: Rules,
) {
  require ours.is_a_way_to_seat(members, featured, rules),
    rival.is_a_way_to_seat(members, featured, rules)
  require rival.frame == ours.frame, ours.moves_few(members, previous, rules)

  claim ours.moves_from(previous) <= rival.moves_from(previous)

  prove every i, tile in ours.tiles {
    tile.id == rival.tiles[i].id and (tile.seat is none) == (rival.tiles[i].seat is none)
  }

  prove ours.seat_count() == rival.seat_count()

  if ours.frame is not none {
    spec page_size = ours.page_size(rules)
    spec seat_count = ours.seat_count()
    the_first_page_is_full(ours, page_size)
    the_first_page_is_full(rival, page_size)

    // The two layouts can only disagree about members of one priority.
    prove every i in 0..members.size {
      every j in 0..members.size {
        if is_first(ours.tiles[i], page_size)
            and not is_first(rival.tiles[i], page_size)
            and not is_first(ours.tiles[j], page_size)
            and is_first(rival.tiles[j], page_size) {
          members[i].priority == members[j].priority
        }
      }
    }

    spec only_we_promote = any i, tile in ours.tiles {
      is_first(tile, page_size)
        and not is_first(rival.tiles[i], page_size)
        and is_in(previous.seat_of(tile.id), page_size, seat_count)
    }

    spec only_we_demote = any i, tile in ours.tiles {
      not is_first(tile, page_size)
        and is_first(rival.tiles[i], page_size)
        and is_in(previous.seat_of(tile.id), 0, page_size)
    }

    if only_we_promote {
      costs_add_up(ours.tiles, rival.tiles, previous, page_size, -1)
    } else if only_we_demote {
      costs_add_up(ours.tiles, rival.tiles, previous, page_size, 1)
    } else {
      costs_add_up(ours.tiles, rival.tiles, previous, page_size, 0)
    }
  }
}

spec fn cost<Id: Key + Copy + Owned>(
  tile: Tile<Id>,
  previous: Layout<Id>,
  page_size: Int,
  toll: Int,
) -> Int {
  Int(has_moved(tile, previous)) + if is_first(tile, page_size) { toll } else { 0 }
}

proof fn costs_add_up<Id: Key + Copy + Owned>(
  ours: [Tile<Id>],
  theirs: [Tile<Id>],
  previous: Layout<Id>,
  page_size: Int,
  toll: Int,
) {
  require ours.size == theirs.size
  require every i, tile in ours {
    cost(tile, previous, page_size, toll) <= cost(theirs[i], previous, page_size, toll)
  }

  claim ours.count(tile => has_moved(tile, previous))
      + toll * ours.count(tile => is_first(tile, page_size))
    <= theirs.count(tile => has_moved(tile, previous))
      + toll * theirs.count(tile => is_first(tile, page_size))

  if ours.size > 0 {
    costs_add_up(ours[..ours.size - 1], theirs[..theirs.size - 1], previous, page_size, toll)
  }
}
