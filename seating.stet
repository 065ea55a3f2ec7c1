// Decides who sits where. Seats are numbered from 0 in reading order, on through the pages, and
// none is left empty. A member is known here by its position in the list of requests.

pub data Request { priority: Int, previous_seat: Size? }

pub spec fn Request.can_stay(self, members: Int) -> Bool {
  @previous_seat is some(seat) and seat < members
}

// Each member has a seat of its own, and the seats are 0 up to the number of members.
pub spec fn is_seating(seats: [Size], members: Int) -> Bool {
  seats.size == members and (every seat in seats { seat < members }) and every i, seat in seats {
    every j in 0..i { seats[j] != seat }
  }
}

pub spec fn previous_seats_differ(requests: [Request]) -> Bool {
  every i, request in requests {
    every j in 0..i {
      request.previous_seat is none or requests[j].previous_seat != request.previous_seat
    }
  }
}

// Returns each member's seat. Members keep their seats if those still exist. The rest, who are new
// or were past what is now the end, take the empty seats in order of importance.
pub fn fill(requests: [Request]) -> List<Size> {
  proved require previous_seats_differ(requests)

  claim is_seating(result, requests.size)
  claim every i, request in requests {
    if request.can_stay(requests.size) { request.previous_seat == result[i] }
  }

  members = requests.size
  var seats = List<Size>.filled(members, 0), is_taken = List.filled(members, false)
  var standing = List<Size>()
  for member, request in requests {
    invariant is_taken.count(taken => not taken) == members - member + standing.size
    invariant every seat, taken in is_taken {
      taken == any i in 0..member { requests[i].previous_seat == seat }
    }

    invariant every i in 0..member {
      if requests[i].can_stay(members) {
        requests[i].previous_seat == seats[i]
      } else {
        standing.has(i)
      }
    }

    invariant every i in standing { i < member and not requests[i].can_stay(members) }
    invariant standing.all_distinct(i => i)

    if request.previous_seat is some(seat) and seat < members {
      seats[member] = seat
      is_taken[seat] = true
    } else {
      standing.push(member)
    }
  }

  standing.sort_with((a, b) => requests[a].priority > requests[b].priority)
  vacant = vacant_seats(is_taken)
  for at, member in standing {
    invariant every i in 0..at { seats[standing[i]] == vacant[i] }
    invariant every i, request in requests {
      if request.can_stay(members) { request.previous_seat == seats[i] }
    }

    seats[member] = vacant[at]
  }

  seats
}

fn vacant_seats(is_taken: [Bool]) -> List<Size> {
  claim result.size == is_taken.count(taken => not taken)
  claim every seat in result { seat < is_taken.size and not is_taken[seat] }
  claim result.all_distinct(seat => seat)

  var vacant = List<Size>()
  for seat, taken in is_taken {
    invariant vacant.size == is_taken[..seat].count(each => not each)
    invariant every earlier in vacant { earlier < seat and not is_taken[earlier] }
    invariant vacant.all_distinct(earlier => earlier)

    if not taken { vacant.push(seat) }
  }

  vacant
}
