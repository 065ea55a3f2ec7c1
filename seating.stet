// Decides who sits where. Seats are numbered from 0 in reading order, on through the pages, and
// none is left empty. A member is known here by its position in the list of requests.

pub data Request { priority: Int, previous_seat: Size? }

pub spec fn Request.can_stay(self, members: Int) -> Bool {
  @previous_seat is some(seat) and seat < members
}

pub spec fn is_in(seat: Size?, from: Int, to: Int) -> Bool { seat is some(at) and from <= at < to }

// Each member has a seat of its own, and the seats are 0 up to the number of members.
pub spec fn is_seating(seats: [Size], members: Int) -> Bool {
  seats.size == members and (every seat in seats { seat < members }) and every i, seat in seats {
    every j in 0..i { seats[j] != seat }
  }
}

pub spec fn previous_seats_differ(requests: [Request]) -> Bool {
  every i, request in requests {
    every j in 0..i {
      request.previous_seat is none or requests[j].previous_seat != request.previous_seat
    }
  }
}

// Returns each member's seat, with the most important members in the first page's seats.
pub fn assign(requests: [Request], page_size: Int) -> List<Size> {
  proved require previous_seats_differ(requests)

  claim is_seating(result, requests.size)
  claim every i, first in requests {
    every j, later in requests {
      if result[i] < page_size <= result[j] { first.priority >= later.priority }
    }
  }

  // A member who could stay moves only onto the first page or off it.
  claim every i, request in requests {
    if request.previous_seat is some(seat) and seat < requests.size {
      result[i] == seat or (result[i] < page_size) != (seat < page_size)
    }
  }

  // If everyone could stay, every move is half of a trade with someone of another priority.
  claim if requests.all(request => request.can_stay(requests.size)) {
    every i, request in requests {
      request.previous_seat == result[i] or any j, other in requests {
        other.previous_seat == result[i]
          and request.previous_seat == result[j]
          and other.priority != request.priority
      }
    }
  }

  // If two equals are on either side of the first page's edge, and one of them gave up a seat on
  // the other's side, then the other hasn't moved. So exchanging them would save no move.
  claim every i, first in requests {
    every j, later in requests {
      if result[i] < page_size <= result[j] and first.priority == later.priority {
        (first.previous_seat == result[i] or not is_in(later.previous_seat, 0, page_size))
          and (later.previous_seat == result[j]
            or not is_in(first.previous_seat, page_size, requests.size))
      }
    }
  }

  seats = fill(requests)
  precedence =
    List.filled_by(seats.size, member => precedence_of(requests[member], seats[member], page_size))
  promote(seats, precedence, page_size)
}

// Who has the better right to the first page. Priority comes first. Among equals, it goes to
// whoever is already there, and then to whoever has to move anyway, so that the fewest move.
type Precedence = (Int, Int)

fn precedence_of(request: Request, seat: Size, page_size: Int) -> Precedence {
  tenure = if request.previous_seat != seat { 1 } else if seat < page_size { 2 } else { 0 }
  (request.priority, tenure)
}

// Trades the member of the highest precedence on the later pages for the lowest on the first, until
// no trade would help.
fn promote(seats: [Size], precedence: [Precedence], page_size: Int) -> List<Size> {
  proved require is_seating(seats, precedence.size)

  claim is_seating(result, precedence.size)
  claim every i in 0..precedence.size {
    every j in 0..precedence.size {
      if result[i] < page_size <= result[j] { precedence[i] >= precedence[j] }
    }
  }

  claim every i in 0..precedence.size {
    result[i] == seats[i] or any j in 0..precedence.size {
      result[i] == seats[j]
        and result[j] == seats[i]
        and is_worth_trading(seats, precedence, page_size, i, j)
    }
  }

  first = by_precedence(seats, precedence, 0, page_size)
  later = by_precedence(seats, precedence, page_size, max(page_size, seats.size))
  var traded = copy seats
  var trades = 0
  while trades < min(first.size, later.size) {
    invariant 0 <= trades <= min(first.size, later.size)
    invariant every at, member in first {
      traded[member] == if at < trades { seats[later[later.size - 1 - at]] } else { seats[member] }
    }

    invariant every at, member in later {
      traded[member]
        == if later.size - 1 - at < trades {
          seats[first[later.size - 1 - at]]
        } else {
          seats[member]
        }
    }

    invariant every at in 0..trades {
      precedence[first[at]] < precedence[later[later.size - 1 - at]]
    }

    lowest = first[trades]
    highest = later[later.size - 1 - trades]
    if precedence[highest] <= precedence[lowest] { break }
    traded.swap(lowest, highest)
    trades += 1
  }

  traded
}

spec fn is_worth_trading(
  seats: [Size],
  precedence: [Precedence],
  page_size: Int,
  i: Int,
  j: Int,
) -> Bool {
  (seats[i] < page_size <= seats[j] and precedence[i] < precedence[j])
    or (seats[j] < page_size <= seats[i] and precedence[j] < precedence[i])
}

// Returns the members in a range of seats, from the lowest precedence up. Among equals, the later
// seat counts as the lower.
fn by_precedence(seats: [Size], precedence: [Precedence], from: Int, to: Int) -> List<Size> {
  require seats.size == precedence.size

  claim every member in result { member < seats.size and from <= seats[member] < to }
  claim every member, seat in seats {
    if from <= seat < to { result.has(member) }
  }

  claim result.all_distinct(member => member)
  claim every i in 0..result.size {
    every j in 0..i { precedence[result[j]] <= precedence[result[i]] }
  }

  var members = List<Size>()
  for member, seat in seats {
    if from <= seat < to { members.push(member) }
  }

  members.sort_by(member => (precedence[member], -seats[member]))
  members
}

// Members keep their seats if those still exist. The rest, who are new or were past what is now the
// end, take the empty seats in order of importance.
fn fill(requests: [Request]) -> List<Size> {
  proved require previous_seats_differ(requests)

  claim is_seating(result, requests.size)
  claim every i, request in requests {
    if request.can_stay(requests.size) { request.previous_seat == result[i] }
  }

  members = requests.size
  var seats = List<Size>.filled(members, 0), is_taken = List.filled(members, false)
  var standing = List<Size>()
  for member, request in requests {
    invariant is_taken.count(taken => not taken) == members - member + standing.size
    invariant every seat, taken in is_taken {
      taken == any i in 0..member { requests[i].previous_seat == seat }
    }

    invariant every i in 0..member {
      if requests[i].can_stay(members) {
        requests[i].previous_seat == seats[i]
      } else {
        standing.has(i)
      }
    }

    invariant every i in standing { i < member and not requests[i].can_stay(members) }
    invariant standing.all_distinct(i => i)

    if request.previous_seat is some(seat) and seat < members {
      seats[member] = seat
      is_taken[seat] = true
    } else {
      standing.push(member)
    }
  }

  standing.sort_with((a, b) => requests[a].priority > requests[b].priority)
  vacant = vacant_seats(is_taken)
  for at, member in standing {
    invariant every i in 0..at { seats[standing[i]] == vacant[i] }
    invariant every i, request in requests {
      if request.can_stay(members) { request.previous_seat == seats[i] }
    }

    seats[member] = vacant[at]
  }

  seats
}

fn vacant_seats(is_taken: [Bool]) -> List<Size> {
  claim result.size == is_taken.count(taken => not taken)
  claim every seat in result { seat < is_taken.size and not is_taken[seat] }
  claim result.all_distinct(seat => seat)

  var vacant = List<Size>()
  for seat, taken in is_taken {
    if not taken { vacant.push(seat) }
  }

  vacant
}
