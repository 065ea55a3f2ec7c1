import ./shape { Extent }

// Three columns and two rows of 100 by 50 need 320 by 110, which leaves 80 by 20 to spare.
const frame = Frame {
  grid: Grid { columns: 3, rows: 2, tile: Extent { width: 100, height: 50 } },
  room: Rect { x: 1000, y: 2000, width: 400, height: 130 },
  gap: 10,
}

fn corners(filled: Size) -> List<(Int, Int)> {
  List.filled_by(filled, seat => {
    rect = frame.rect(seat, filled)
    (rect.x - 1000, rect.y - 2000)
  })
}

test "a full page is centered in its room" {
  expect corners(6) == [(40, 10), (150, 10), (260, 10), (40, 70), (150, 70), (260, 70)]
}

test "a short last row is centered" {
  expect corners(5) == [(40, 10), (150, 10), (260, 10), (95, 70), (205, 70)]
  expect corners(4) == [(40, 10), (150, 10), (260, 10), (150, 70)]
}

test "a short page starts on the top row" { expect corners(2) == [(95, 10), (205, 10)] }

test "seats run on through the pages, and only the last is short" {
  expect [0, 1, 6, 7, 12, 13].map(seat_count => count_pages(seat_count, 6)) == [0, 1, 1, 2, 2, 3]
  expect frame.place(5, 13, 6) == Place { page: 0, rect: frame.rect(5, 6) }
  expect frame.place(6, 13, 6) == Place { page: 1, rect: frame.rect(0, 6) }
  expect frame.place(12, 13, 6) == Place { page: 2, rect: frame.rect(0, 1) }
}

test "a page that doesn't fill the grid has a short last row each time" {
  expect [4, 5, 8, 9].map(seat_count => count_pages(seat_count, 4)) == [1, 2, 2, 3]
  expect frame.place(3, 10, 4) == Place { page: 0, rect: frame.rect(3, 4) }
  expect frame.place(4, 10, 4) == Place { page: 1, rect: frame.rect(0, 4) }
  expect frame.place(7, 10, 4) == Place { page: 1, rect: frame.rect(3, 4) }
  expect frame.place(9, 10, 4) == Place { page: 2, rect: frame.rect(1, 2) }
}
