fn seated(seat: Size, priority: Int = 0) -> Request { Request { priority, previous_seat: seat } }
fn newcomer(priority: Int = 0) -> Request { Request { priority, previous_seat: none } }

test "a new crowd is seated by priority, and then in the order given" {
  expect fill([newcomer(1), newcomer(5), newcomer(1), newcomer(9)]) == [2, 1, 3, 0]
  expect fill([newcomer(Int.min_value()), newcomer(Int.max_value())]) == [1, 0]
}

test "a newcomer takes the next seat" {
  expect fill([newcomer(9), seated(1), seated(0)]) == [2, 1, 0]
}

test "the last member takes the seat of one who left" {
  expect fill([seated(0), seated(2), seated(3)]) == [0, 2, 1]
}

test "a newcomer takes the seat of one who left, so nobody moves" {
  expect fill([seated(0), seated(2), newcomer()]) == [0, 2, 1]
}

expect fill([]) == []
