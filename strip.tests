import ./helpers { hd, square, video }
import ./shape { Ratio }

const soloist = Panel { size: 1, shape: none }

fn split_of(
  width: Pixels,
  height: Pixels,
  allowance: Size,
  rules: Rules = video,
  panel: Panel = soloist,
) -> Split {
  best_split(Extent { width, height }, rules, panel, allowance, none, none)
    else panic("there's room")
}

fn Split.featured_rects(self, count: Size = 1) -> List<Rect> {
  List.filled_by(count, rank => @featured_frame.rect(rank, count))
}

test "a wide window has the strip on the right, and gives it what the featured tile can't use" {
  split = split_of(2000, 720, each(1, 5, 500))
  expect split.side == :right
  expect split.featured_rects() == [Rect { x: 0, y: 0, width: 1280, height: 720 }]
  expect split.ordinary_frame.room == Rect { x: 1280, y: 0, width: 720, height: 720 }
}

test "a tall window has the strip below" {
  split = split_of(720, 1280, each(1, 5, 500), Rules { ..video, gap: 5 })
  expect split.side == :below
  expect split.featured_rects() == [Rect { x: 0, y: 0, width: 720, height: 405 }]
  expect split.ordinary_frame.room == Rect { x: 0, y: 410, width: 720, height: 870 }
}

test "the tiles' proportions count as well as the window's" {
  expect split_of(1000, 700, 3).side == :below
  expect split_of(1000, 700, 3, Rules { ..video, narrowest: square, widest: square }).side == :right
}

test "the strip has its share, or the depth of the smallest tile if that's more" {
  expect split_of(1280, 720, 3).featured_rects() == [Rect { x: 160, y: 0, width: 960, height: 540 }]
  expect split_of(1280, 720, 3, Rules {
    ..video,
    strip_percent: each(0, 10),
  }).ordinary_frame.room.height == 90
}

test "with the same featured tile on both sides, the better grid decides" {
  rules = Rules {
    narrowest: Ratio { width: 1, height: 2 },
    widest: Ratio { width: 2, height: 1 },
    min_width: 60,
    min_height: 30,
  }

  // The strip holds 18 below and 13 on the right, and the other way round for upright tiles.
  expect split_of(400, 400, 20, rules).side == :below
  expect split_of(400, 400, 20, Rules { ..rules, min_width: 30, min_height: 60 }).side == :right

  // Both hold one, which can be 100 by 200 on the right and only 150 by 100 below.
  expect split_of(400, 400, 1, Rules { ..rules, widest: Ratio { width: 3, height: 2 } }).side
    == :right
}

test "a complete tie keeps the previous side" {
  side = each(Side.all)
  expect best_split(hd, video, soloist, 4, side, none)?.side == side
}

test "the strip takes the only side that has room" {
  expect split_of(320, 179, 1).side == :right
  expect split_of(319, 180, 1).side == :below
  expect best_split(Extent { width: 319, height: 179 }, video, soloist, 1, none, none) is none
}

test "a strip fits if either side has room" {
  (width, height, fits) = each((320, 179, true), (319, 180, true), (319, 179, false))
  expect fits_beside(soloist, Extent { width, height }, video) == fits
}

test "a panel's rows are centered across the window above a strip" {
  split = split_of(401, 300, 1, panel: Panel { size: 3, shape: none })
  expect split.side == :below
  expect split.featured_rects(3).map(rect => (rect.x, rect.y)) == [(13, 0), (200, 0), (107, 105)]
  expect split.ordinary_frame.room == Rect { x: 0, y: 210, width: 401, height: 90 }
}

test "a panel touches the left edge beside a strip, and is centered down the window" {
  split = split_of(1000, 425, 1, panel: Panel { size: 3, shape: none })
  expect split.side == :right
  expect split.featured_rects(3).map(rect => (rect.x, rect.y)) == [(0, 1), (375, 1), (187, 212)]
  expect split.ordinary_frame.room == Rect { x: 750, y: 0, width: 250, height: 425 }
}

test "the tiles in a deep strip are no wider or taller than the featured one" {
  split = split_of(2000, 720, 1, panel: Panel { size: 1, shape: Ratio { width: 4, height: 9 } })
  expect split.featured_frame.grid.tile == Extent { width: 320, height: 720 }
  expect split.ordinary_frame.grid.tile == Extent { width: 320, height: 180 }
}
