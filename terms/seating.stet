// Terms for who sits where, and who may move.
part of stage

pub spec fn Layout.shows_the_most_important_first(self, members: [Member<Id>]) -> Bool {
  are_by_importance(@tiles, members)
}

// Nobody on a later page is more important than an ordinary tile's member on the first.
spec fn are_by_importance<Id: Key + Copy + Owned>(
  tiles: [Tile<Id>],
  members: [Member<Id>],
) -> Bool {
  tiles.size == members.size and every i, first in tiles {
    every j, later in tiles {
      if first.seat is not none and first.page == 0 and later.page > 0 {
        members[i].priority >= members[j].priority
      }
    }
  }
}

pub spec fn Layout.seat_of(self, id: Id) -> Size? {
  @tiles[try @tiles.find_where(tile => tile.id == id)].seat
}

// Each move has a reason, which can be seen from this layout and the previous one alone. The code
// shows that step by step, and the laws about two calls rely on it. `moves_the_fewest` counts the
// moves against every other seating instead, and `no_seating_moves_fewer` derives it from this.
pub spec fn Layout.moves_few(
  self,
  members: [Member<Id>],
  previous: Layout<Id>,
  rules: Rules,
) -> Bool {
  if @frame is none { return true }
  move_only_when_needed(@tiles, previous, @page_size(rules), @seat_count())
    and move_only_by_trades(@tiles, members, previous, @seat_count())
    and equals_never_displace(@tiles, members, previous, @page_size(rules), @seat_count())
}

// A member whose seat still exists leaves it only to go onto the first page, or off it.
spec fn move_only_when_needed<Id: Key + Copy + Owned>(
  tiles: [Tile<Id>],
  previous: Layout<Id>,
  page_size: Int,
  seat_count: Int,
) -> Bool {
  every tile in tiles {
    if tile.seat is some(now)
        and previous.seat_of(tile.id) is some(before)
        and before < seat_count {
      now == before or (now < page_size) != (before < page_size)
    }
  }
}

// If everyone's seat still exists, each move is half of a trade with someone of another priority.
spec fn move_only_by_trades<Id: Key + Copy + Owned>(
  tiles: [Tile<Id>],
  members: [Member<Id>],
  previous: Layout<Id>,
  seat_count: Int,
) -> Bool {
  can_all_stay = every tile in tiles {
    tile.seat is none or (previous.seat_of(tile.id) is some(seat) and seat < seat_count)
  }

  tiles.size == members.size
    and (not can_all_stay or every i, tile in tiles {
      tile.seat is none or tile.seat == previous.seat_of(tile.id) or any j, other in tiles {
        tile.seat == previous.seat_of(other.id)
          and other.seat == previous.seat_of(tile.id)
          and members[i].priority != members[j].priority
      }
    })
}

// Whoever comes and goes, a member gives up its seat to cross the edge of the first page only if
// every equal on the side that it left is still in its own seat.
spec fn equals_never_displace<Id: Key + Copy + Owned>(
  tiles: [Tile<Id>],
  members: [Member<Id>],
  previous: Layout<Id>,
  page_size: Int,
  seat_count: Int,
) -> Bool {
  tiles.size == members.size and every i, first in tiles {
    every j, later in tiles {
      if is_in(first.seat, 0, page_size)
          and is_in(later.seat, page_size, seat_count)
          and members[i].priority == members[j].priority {
        first_was = previous.seat_of(first.id)
        later_was = previous.seat_of(later.id)
        (first.seat == first_was or not is_in(later_was, 0, page_size))
          and (later.seat == later_was or not is_in(first_was, page_size, seat_count))
      }
    }
  }
}

// No other way to seat the members on these pages would take fewer of them out of their seats.
pub spec fn Layout.moves_the_fewest(
  self,
  members: [Member<Id>],
  previous: Layout<Id>,
  featured: [Id],
  rules: Rules,
) -> Bool {
  every rival: Layout<Id> {
    if rival.frame == @frame and rival.is_a_way_to_seat(members, featured, rules) {
      @moves_from(previous) <= rival.moves_from(previous)
    }
  }
}

spec fn Layout.is_a_way_to_seat(self, members: [Member<Id>], featured: [Id], rules: Rules) -> Bool {
  @has_one_place_each(members, featured)
    and @follows_from_its_seats(rules)
    and @shows_the_most_important_first(members)
}

spec fn Layout.moves_from(self, previous: Layout<Id>) -> Int {
  @tiles.count(tile => has_moved(tile, previous))
}

spec fn has_moved<Id: Key + Copy + Owned>(tile: Tile<Id>, previous: Layout<Id>) -> Bool {
  previous.seat_of(tile.id) is some(seat) and tile.seat != seat
}
