// Chooses the grid of the featured tiles, which are all in view at once.
import ./grid { Grid }
import ./shape { Extent, Ratio, Rules }

// How many tiles are featured, and the shape that they have in place of the ordinary range.
pub data Panel { size: Size, shape: Ratio? } where size > 0

// A shaped tile is less than a pixel out of proportion, and could contain an ordinary one.
pub spec fn Panel.allows(self, tile: Extent, rules: Rules) -> Bool {
  ratio = @shape else return rules.allows(tile)
  (tile.width - 1) * ratio.height < tile.height * ratio.width
    and (tile.height - 1) * ratio.width < tile.width * ratio.height
    and any ordinary: Extent { rules.allows(ordinary) and ordinary.fits_in(tile) }
}

// The grid shows the whole panel in the room.
pub spec fn Panel.is_shown_by(self, grid: Grid, room: Extent, rules: Rules) -> Bool {
  @allows(grid.tile, rules)
    and grid.columns * grid.rows >= @size
    and grid.columns * (grid.tile.width + rules.gap) - rules.gap <= room.width
    and grid.rows * (grid.tile.height + rules.gap) - rules.gap <= room.height
}

// The larger tile wins, and a tie goes to the fewest rows and then the fewest columns. The winner's
// tile is also both the widest and the tallest that its rows and columns allow.
pub spec fn Panel.prefers(self, grid: Grid, other: Grid) -> Bool {
  area = grid.tile.width * grid.tile.height
  other_area = other.tile.width * other.tile.height
  wins_a_tie = grid == other
    or not other.is_snug(@size)
    or grid.rows < other.rows
    or (grid.rows == other.rows and grid.columns < other.columns)
  (area > other_area or (area == other_area and wins_a_tie))
    and (other.columns < grid.columns or other.rows < grid.rows or other.tile.fits_in(grid.tile))
}

// No other grid that shows the whole panel in the room is better.
pub spec fn Panel.is_best_shown_by(self, grid: Grid, room: Extent, rules: Rules) -> Bool {
  @is_shown_by(grid, room, rules) and grid.is_snug(@size) and every other: Grid {
    if @is_shown_by(other, room, rules) { @prefers(grid, other) }
  }
}

// Says whether `best_grid` would find a grid, without its search.
pub fn Panel.fits_in(self, room: Extent, rules: Rules) -> Bool {
  claim result == any other: Grid { @is_shown_by(other, room, rules) }

  own_rules = @tile_rules(rules) else return false
  densest = grid.densest_grid(room, own_rules) else return false
  densest.capacity() >= @size
}

// Returns none if the tiles don't all fit in the room.
pub fn Panel.best_grid(self, room: Extent, rules: Rules) -> Grid? {
  claim if result is some(grid) { @is_best_shown_by(grid, room, rules) }
  claim every other: Grid {
    if @is_shown_by(other, room, rules) { result is not none }
  }

  best = try grid.best_grid(room, try @tile_rules(rules), @size, previous_columns: none)
  if best.capacity() < @size { none } else { best }
}

// Returns the rules for a featured tile, or none if no window could hold one.
fn Panel.tile_rules(self, rules: Rules) -> Rules? {
  claim if result is some(own) { own.gap == rules.gap }
  claim every tile: Extent {
    @allows(tile, rules) == (result is some(own) and own.allows(tile))
  }

  ratio = @shape else return rules
  smallest = try rules.smallest_tile()
  Rules {
    ..rules,
    narrowest: ratio,
    widest: ratio,
    min_width: smallest.width,
    min_height: smallest.height,
  }
}
