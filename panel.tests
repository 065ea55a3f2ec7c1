import ./helpers {
  SmallRules, SmallShape, SmallSide, featured_tiles, grid_of, hd, phone, ratio_of, square, video,
}

test "a shape takes the place of the ordinary range" {
  expect Panel { size: 3, shape: none }.best_grid(hd, video) == grid_of(2, 2, 640, 360)
  expect Panel { size: 3, shape: phone }.best_grid(hd, video) == grid_of(3, 1, 405, 720)
}

test "a panel isn't paged" {
  expect Panel { size: 64, shape: none }.best_grid(hd, video) == grid_of(8, 8, 160, 90)
  expect Panel { size: 65, shape: none }.best_grid(hd, video) is none
}

test "a shaped tile can contain an ordinary one, which may be over the minimum size" {
  rules = Rules { ..video, min_width: 90 }
  panel = Panel { size: 1, shape: square }
  expect panel.best_grid(Extent { width: 400, height: 158 }, rules) is none
  expect panel.best_grid(Extent { width: 400, height: 159 }, rules) == grid_of(1, 1, 159, 159)
}

type PanelSize = Int where 1 <= it <= 12

test "the grid has the largest tile, then the fewest rows, and then the fewest columns" (
  small: SmallRules,
  width: SmallSide,
  height: SmallSide,
  size: PanelSize,
  sides: SmallShape?,
) {
  rules = small.rules()
  room = Extent { width, height }
  panel = Panel { size, shape: sides.map(ratio_of) }
  var grids = List<Grid>()
  for tile in featured_tiles(rules, panel.shape, room) {
    for columns in 1..=(width + rules.gap) / (tile.width + rules.gap) {
      for rows in 1..=(height + rules.gap) / (tile.height + rules.gap) {
        if columns * rows >= size { grids.push(Grid { columns, rows, tile }) }
      }
    }
  }

  expect panel.best_grid(room, rules)
    == grids.max_by(grid => (grid.tile.area(), -grid.rows, -grid.columns))
  expect panel.fits_in(room, rules) == not grids.is_empty()
}
