// Gives each member its tile, once the frames and the page size are known.
part of stage

// Returns the tiles in the members' order.
fn all_tiles<Id: Key + Copy + Owned>(
  members: [Member<Id>],
  lineup: Lineup,
  plan: Plan,
  page_size: Int,
  previous: Layout<Id>,
) -> List<Tile<Id>> {
  spec seat_count = members.size - lineup.size
  proved require lineup.ranks.size == members.size, members.all_distinct(member => member.id)
  proved require (plan.featured_frame is none) == (lineup.size == 0)
  proved require (plan.ordinary_frame is none) == (seat_count == 0)
  proved require if plan.featured_frame is some(featured_frame) {
    featured_frame.grid.has_places_for(lineup.size)
  }

  proved require if plan.ordinary_frame is some(ordinary_frame) {
    page_size > 0 and ordinary_frame.grid.has_places_for(page_size)
  }

  claim result.size == members.size and result.count(tile => tile.seat is none) == lineup.size
  claim every at, tile in result { tile.id == members[at].id }
  claim lineup.features(result, plan)
  claim have_their_own_seats(result) and are_seated_in_reading_order(result)
  claim are_by_importance(result, members)
  claim if plan.ordinary_frame is some(ordinary_frame) {
    are_in_their_seats(result, ordinary_frame, seat_count, page_size)
      and are_seated_apart(result, ordinary_frame.gap)
      and move_only_when_needed(result, previous, page_size, seat_count)
      and move_only_by_trades(result, members, previous, seat_count)
      and equals_never_displace(result, members, previous, page_size, seat_count)
  }

  match (plan.featured_frame, plan.ordinary_frame) {
    (none, none) => []
    (none, some(ordinary_frame)) => ordinary_tiles(members, ordinary_frame, page_size, previous)
    (some(featured_frame), none) => lineup.tiles(members, featured_frame, [])
    (some(featured_frame), some(ordinary_frame)) => {
      others = lineup.others(members)
      seated = ordinary_tiles(others, ordinary_frame, page_size, previous)
      tiles = lineup.tiles(members, featured_frame, seated)
      proof ordinary_tiles_keep_the_rules(
        tiles, lineup, members, seated, others, previous, ordinary_frame, page_size,
      )
      tiles
    }
  }
}

fn ordinary_tiles<Id: Key + Copy + Owned>(
  members: [Member<Id>],
  ordinary_frame: Frame,
  page_size: Int,
  previous: Layout<Id>,
) -> List<Tile<Id>> {
  proved require members.all_distinct(member => member.id)
  proved require page_size > 0, ordinary_frame.grid.has_places_for(page_size)

  claim result.size == members.size and result.all_distinct(tile => tile.seat)
  claim every i, tile in result {
    tile.id == members[i].id
      and tile.seat is not none
      and tile.page < frame.count_pages(members.size, page_size)
      and tile.rect.extent() == ordinary_frame.grid.tile
      and tile.rect.is_inside(ordinary_frame.room)
  }

  claim are_apart(result, ordinary_frame.gap)
  claim are_by_importance(result, members)
  claim are_in_their_seats(result, ordinary_frame, members.size, page_size)
  claim are_seated_in_reading_order(result) by {
    seats_are_in_reading_order(result, ordinary_frame, members.size, page_size)
  }

  claim move_only_when_needed(result, previous, page_size, members.size)
  claim move_only_by_trades(result, members, previous, members.size)
  claim equals_never_displace(result, members, previous, page_size, members.size)

  seats = seating.assign(seat_requests(members, previous), page_size)
  tiles = List.filled_by(members.size, i => {
    place = ordinary_frame.place(seats[i], members.size, page_size)
    Tile { id: members[i].id, page: place.page, rect: place.rect, seat: seats[i] }
  })

  prove every i in 0..tiles.size {
    every j in 0..tiles.size {
      i == j
        or tiles[i].page != tiles[j].page
        or tiles[i].rect.is_clear_of(tiles[j].rect, ordinary_frame.gap)
    }
  } by {
    if i != j {
      frame.places_are_apart_and_in_order(
        ordinary_frame,
        seats[i],
        seats[j],
        members.size,
        page_size,
      )
    }
  }

  tiles
}

fn seat_requests<Id: Key + Copy + Owned>(
  members: [Member<Id>],
  previous: Layout<Id>,
) -> List<Request> {
  proved require members.all_distinct(member => member.id)

  claim result.size == members.size and seating.previous_seats_differ(result)
  claim every i, request in result {
    request.priority == members[i].priority
      and request.previous_seat == previous.seat_of(members[i].id)
  }

  seats = Map.of(previous.tiles, tile => (tile.id, tile.seat))
  members.map(member => Request {
    priority: member.priority,
    previous_seat: seats.get(member.id) else none,
  })
}
