import ./helpers { SmallRules, SmallSide, allowed_tiles, grid_of, hd, square, video }

test "the grid grows with the crowd" {
  expect best_grid(hd, video, 1, none) == grid_of(1, 1, 1280, 720)
  expect best_grid(hd, video, 3, none) == grid_of(2, 2, 640, 360)
  expect best_grid(hd, video, 14, none) == grid_of(4, 4, 320, 180)
}

test "a tall window stacks its tiles" {
  expect best_grid(Extent { width: 720, height: 1280 }, video, 3, none) == grid_of(1, 3, 720, 405)
}

test "gaps go between the tiles, and not around them" {
  rules = Rules { ..video, narrowest: square, gap: 10 }
  expect best_grid(hd, rules, 2, none) == grid_of(2, 1, 635, 635)
}

test "the grid stops growing at the minimum size" {
  expect best_grid(hd, video, each(64, 65, 1_000_000), none) == grid_of(8, 8, 160, 90)
}

test "there's no grid if no tile fits" {
  expect best_grid(Extent { width: each(0, 159), height: 720 }, video, 1, none) is none
}

test "a tie keeps the previous columns, or else has the fewest rows" {
  expect best_grid(hd, video, 2, none) == grid_of(2, 1, 640, 360)
  expect best_grid(hd, video, 2, 1) == grid_of(1, 2, 640, 360)
  expect best_grid(hd, video, 2, 3) == grid_of(2, 1, 640, 360)
}

test "the previous columns aren't kept at the cost of smaller tiles" {
  expect best_grid(hd, video, 4, 1) == grid_of(2, 2, 640, 360)
}

test "grids are compared with the limit applied" {
  // Two rows would give 640 by 360, but one row already reaches the limit.
  expect best_grid(hd, video, 3, none, Extent { width: 320, height: 999 })
    == grid_of(3, 1, 320, 180)
  expect best_grid(hd, video, 3, 2, Extent { width: 999, height: 180 }) == grid_of(2, 2, 320, 180)
  expect best_grid(hd, video, 3, none, Extent { width: 159, height: 90 }) is none
}

type Allowance = Int where 1 <= it <= 40

test "no tile of any size shows more members, or shows as many larger" (
  small: SmallRules,
  width: SmallSide,
  height: SmallSide,
  allowance: Allowance,
  previous_columns: SmallSide?,
  largest: (SmallSide, SmallSide)?,
) {
  rules = small.rules()
  room = Extent { width, height }
  limit = largest.map(sides => Extent { width: sides.0, height: sides.1 }) else no_limit
  tiles = allowed_tiles(rules, room)
    .filter(tile => tile.width <= limit.width and tile.height <= limit.height)
  scores = tiles.map(tile => {
    across = (width + rules.gap) / (tile.width + rules.gap)
    down = (height + rules.gap) / (tile.height + rules.gap)
    (min(allowance, across * down), tile.width * tile.height)
  })

  found = best_grid(room, rules, allowance, previous_columns, limit)
  expect found.map(grid => (min(allowance, grid.capacity()), grid.tile.area())) == scores.max()
}
