// Lemmas that tiles are apart and in order, and stay so when the two kinds are put together.
part of stage

proof fn seats_are_in_reading_order<Id: Key + Copy + Owned>(
  tiles: [Tile<Id>],
  ordinary_frame: Frame,
  seat_count: Size,
  page_size: Int,
) {
  require are_in_their_seats(tiles, ordinary_frame, seat_count, page_size)

  claim are_seated_in_reading_order(tiles)

  prove every one in tiles {
    every other in tiles {
      if 0 <= position(one) < position(other) {
        one.page < other.page or (one.page == other.page and one.rect.is_read_before(other.rect))
      }
    }
  } by {
    frame.places_are_apart_and_in_order(
      ordinary_frame,
      position(one),
      position(other),
      seat_count,
      page_size,
    )
  }
}

proof fn featured_tiles_keep_the_rules<Id: Key + Copy + Owned>(
  tiles: [Tile<Id>],
  lineup: Lineup,
  members: [Member<Id>],
  featured: [Id],
  plan: Plan,
) {
  require follow_the_list(lineup.ranks, members, featured), lineup.features(tiles, plan)
  require every at, tile in tiles { tile.id == members[at].id }

  claim are_featured_alike_and_in_order(tiles, featured)
  claim every i, one in tiles {
    every j, other in tiles {
      if i != j and one.seat is none and other.seat is none {
        plan.featured_frame is some(featured_frame)
          and one.rect.is_clear_of(other.rect, featured_frame.gap)
      }
    }
  }

  prove every i in 0..tiles.size {
    every j in 0..tiles.size {
      if i != j and lineup.ranks[i] is some(one) and lineup.ranks[j] is some(other) {
        plan.featured_frame is some(featured_frame)
          and tiles[i].rect.is_clear_of(tiles[j].rect, featured_frame.gap)
          and (one > other or tiles[i].rect.is_read_before(tiles[j].rect))
          and (one < other
            or (featured.find(tiles[i].id) else 0) >= (featured.find(tiles[j].id) else 0))
      }
    }
  } by {
    if plan.featured_frame is some(featured_frame)
        and lineup.ranks[i] is some(one)
        and lineup.ranks[j] is some(other) {
      frame.seats_are_apart_and_in_order(
        featured_frame,
        min(one, other),
        max(one, other),
        lineup.size,
      )
    }
  }
}

// The ordinary tiles are those that were made for the other members, so what held of those on their
// own still holds among the featured ones.
proof fn ordinary_tiles_keep_the_rules<Id: Key + Copy + Owned>(
  tiles: [Tile<Id>],
  lineup: Lineup,
  members: [Member<Id>],
  seated: [Tile<Id>],
  others: [Member<Id>],
  previous: Layout<Id>,
  ordinary_frame: Frame,
  page_size: Int,
) {
  require tiles.size == members.size, tiles.size == lineup.ranks.size, seated.size == others.size
  require tiles.all_distinct(tile => tile.id), seated.all_distinct(tile => tile.seat)
  require every tile in seated { tile.seat is not none }
  require every at, tile in tiles {
    if lineup.ranks[at] is none {
      lineup.slot(at) < seated.size
        and tile == seated[lineup.slot(at)]
        and members[at] == others[lineup.slot(at)]
    } else {
      tile.seat is none
    }
  }

  require every slot in 0..others.size {
    any at in 0..members.size { lineup.ranks[at] is none and lineup.slot(at) == slot }
  }

  require are_apart(seated, ordinary_frame.gap), are_by_importance(seated, others)
  require are_seated_in_reading_order(seated)
  require move_only_by_trades(seated, others, previous, others.size)
  require equals_never_displace(seated, others, previous, page_size, others.size)

  claim have_their_own_seats(tiles)
  claim are_seated_apart(tiles, ordinary_frame.gap)
  claim are_seated_in_reading_order(tiles)
  claim move_only_by_trades(tiles, members, previous, others.size)
  claim equals_never_displace(tiles, members, previous, page_size, others.size)
}

// Each tile is inside its own frame's room, and the two rooms are a gap apart.
proof fn the_strip_is_clear_of_the_featured_tiles<Id: Key + Copy + Owned>(
  layout: Layout<Id>,
  members: [Member<Id>],
  featured: [Id],
  window: Extent,
  rules: Rules,
  shape: Ratio?,
) {
  require layout.divides_the_window(window, rules, shape)
  require layout.follows_from_its_seats(rules), layout.features_in_order(members, featured)

  claim every one in layout.tiles {
    every other in layout.tiles {
      if one.seat is none and other.seat is not none {
        one.rect.is_clear_of(other.rect, rules.gap) and other.rect.is_clear_of(one.rect, rules.gap)
      }
    }
  }
}
