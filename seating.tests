fn seated(seat: Size, priority: Int = 0) -> Request { Request { priority, previous_seat: seat } }
fn newcomer(priority: Int = 0) -> Request { Request { priority, previous_seat: none } }

test "a new crowd is seated by priority, and then in the order given" {
  expect fill([newcomer(1), newcomer(5), newcomer(1), newcomer(9)]) == [2, 1, 3, 0]
  expect fill([newcomer(Int.min_value()), newcomer(Int.max_value())]) == [1, 0]
}

test "a newcomer takes the next seat" {
  expect fill([newcomer(9), seated(1), seated(0)]) == [2, 1, 0]
}

test "the last member takes the seat of one who left" {
  expect fill([seated(0), seated(2), seated(3)]) == [0, 2, 1]
}

test "a newcomer takes the seat of one who left, so nobody moves" {
  expect fill([seated(0), seated(2), newcomer()]) == [0, 2, 1]
}

expect fill([]) == []

test "a newly important member trades seats with the least important on the first page" {
  requests = [seated(0, 5), seated(1, 2), seated(2, 4), seated(3, 1), seated(4, 9)]
  expect assign(requests, 3) == [0, 4, 2, 3, 1]
}

test "priorities don't reorder the first page, or the later ones" {
  expect assign([seated(0, 5), seated(1, 9), seated(2, 1), seated(3, 4)], 2) == [0, 1, 2, 3]
}

test "a tie moves nobody" {
  expect assign([seated(0), seated(1), newcomer(), seated(2)], 2) == [0, 1, 3, 2]
}

test "of the least important, the one in the last seat gives way" {
  expect assign([seated(1), seated(0), seated(2, 1)], 2) == [2, 0, 1]
}

test "an empty seat on the first page goes to the most important of the rest" {
  expect assign([seated(1, 9), seated(2, 5), seated(3, 1), seated(4, 1)], 2) == [1, 0, 3, 2]
}

test "a member isn't pushed off the first page in favor of an equal who was passing through" {
  expect assign([seated(1), seated(2), seated(3, 5), seated(4)], 3) == [1, 2, 0, 3]
}

fn every_seating(members: Size) -> List<List<Size>> {
  if members == 0 { return [[]] }
  var all = List<List<Size>>()
  for shorter in every_seating(members - 1) {
    for at in 0..members {
      var seats = copy shorter
      seats.insert(at, members - 1)
      all.push(seats)
    }
  }

  all
}

fn moves(requests: [Request], seats: [Size]) -> Int {
  var moved = 0
  for member, request in requests {
    if request.previous_seat is some(seat) and seat != seats[member] { moved += 1 }
  }

  moved
}

fn has_the_right_first_page(requests: [Request], seats: [Size], page_size: Size) -> Bool {
  for i, one in requests {
    for j, other in requests {
      if seats[i] < page_size <= seats[j] and one.priority < other.priority { return false }
    }
  }

  true
}

type Level = Int where 0 <= it <= 2
type Seat = Int where 0 <= it <= 6
type Wishes = List<(Level, Seat?)> where it.size <= 6

test "no seating with the most important on the first page moves fewer members" (
  wishes: Wishes,
  page_size: Seat,
) {
  var requests = List<Request>()
  for (priority, seat) in wishes {
    is_held = requests.any(request => request.previous_seat == seat)
    requests.push(Request { priority, previous_seat: if is_held { none } else { seat } })
  }

  allowed = every_seating(requests.size)
    .filter(seats => has_the_right_first_page(requests, seats, page_size))
  chosen = assign(requests, page_size)
  expect allowed.has(chosen)
  expect allowed.map(seats => moves(requests, seats)).min() == moves(requests, chosen)
}
