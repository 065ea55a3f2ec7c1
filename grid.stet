// Chooses the rows and columns for a number of tiles.
import ./shape { Extent, Length, Pixels, Rules, no_limit }

pub data Grid { columns: Length, rows: Length, tile: Extent }

// The number of places in the grid. A cap can hold a page to fewer tiles.
pub fn Grid.capacity(self) -> Int { @columns * @rows }

// A `proved require` has to use this in place of `capacity`. If it calls ordinary code, its proof
// assumes that the code returns, and a caller's release then rejects the guards that rely on it.
internal spec fn Grid.has_places_for(self, tiles: Int) -> Bool { tiles <= @columns * @rows }

// Its tiles are allowed, are no wider or taller than the limit, and all fit in the room.
pub spec fn Grid.fits_in(self, room: Extent, rules: Rules, limit: Extent) -> Bool {
  rules.allows(@tile)
    and @tile.fits_in(limit)
    and @columns * (@tile.width + rules.gap) - rules.gap <= room.width
    and @rows * (@tile.height + rules.gap) - rules.gap <= room.height
}

// No row or column of the first page is empty. In this term and those below, `members` is the
// allowance of `best_grid`. It keeps that name because a caller's claim can pass it by its label.
pub spec fn Grid.is_snug(self, members: Int) -> Bool {
  @columns <= members and (@rows - 1) * @columns < members
}

// No tile that fits as many columns and rows is wider or taller.
pub spec fn Grid.fills(self, room: Extent, rules: Rules, limit: Extent) -> Bool {
  every other: Grid {
    if other.fits_in(room, rules, limit) and other.columns >= @columns and other.rows >= @rows {
      other.tile.fits_in(@tile)
    }
  }
}

// Showing more of the members at once comes first, and then showing them larger.
pub spec fn Grid.is_as_good_as(self, other: Grid, members: Int) -> Bool {
  shown = min(members, @columns * @rows)
  other_shown = min(members, other.columns * other.rows)
  shown > other_shown
    or (shown == other_shown and @tile.width * @tile.height >= other.tile.width * other.tile.height)
}

// It's preferred to every other grid that's as good.
pub spec fn Grid.wins_every_tie(
  self,
  room: Extent,
  rules: Rules,
  members: Int,
  previous_columns: Int?,
  limit: Extent,
) -> Bool {
  every other: Grid {
    if other.fits_in(room, rules, limit)
        and other.is_snug(members)
        and other.is_as_good_as(self, members) {
      @wins_a_tie_with(other, previous_columns)
    }
  }
}

// The previous number of columns wins, and otherwise the fewest rows and then the fewest columns.
// Grids with the same columns never tie, so this leaves just one choice.
spec fn Grid.wins_a_tie_with(self, other: Grid, previous_columns: Int?) -> Bool {
  if @columns == other.columns { return self == other }
  if previous_columns == @columns { return true }
  previous_columns != other.columns
    and (@rows < other.rows or (@rows == other.rows and @columns < other.columns))
}

// Returns the best grid for a page that may hold as many tiles as the allowance, none of them wider
// or taller than the limit. Returns none if not even one tile fits.
pub fn best_grid(
  room: Extent,
  rules: Rules,
  allowance: Size,
  previous_columns: Int?,
  limit: Extent = no_limit,
) -> Grid? {
  require allowance > 0

  claim if result is some(grid) { grid.fits_in(room, rules, limit) and grid.is_snug(allowance) }
  claim if result is some(grid) { grid.fills(room, rules, limit) }
  claim every other: Grid {
    if other.fits_in(room, rules, limit) {
      result is some(grid) and grid.is_as_good_as(other, allowance)
    }
  }

  claim if result is some(grid) {
    grid.wins_every_tie(room, rules, allowance, previous_columns, limit)
  }

  densest = try densest_grid(room, rules, limit)
  shown = min(allowance, densest.capacity())

  var best: Grid? = none
  for columns in 1..min(shown, densest.columns) + 1 {
    invariant if best is some(grid) {
      grid.fits_in(room, rules, limit) and grid.capacity() >= shown
    }

    invariant if best is some(grid) { grid.is_snug(allowance) and grid.columns < columns }
    invariant every other: Grid {
      if other.fits_in(room, rules, limit)
          and other.capacity() >= shown
          and min(other.columns, shown) < columns {
        best is some(grid) and grid.tile.area() >= other.tile.area()
      }
    }

    invariant every other: Grid {
      if other.fits_in(room, rules, limit)
          and other.is_snug(allowance)
          and other.capacity() >= shown
          and other.columns < columns {
        best is some(grid)
          and (grid.tile.area() > other.tile.area()
            or grid.wins_a_tie_with(other, previous_columns))
      }
    }

    rows = shown.ceil_div(columns)

    // No grid with these columns shows as many tiles in fewer rows.
    prove every other: Grid {
      if other.capacity() >= shown and min(other.columns, shown) == columns { other.rows >= rows }
    }

    prove every other: Grid {
      if other.fits_in(room, rules, limit)
          and other.is_snug(allowance)
          and other.columns == columns {
        other.rows <= rows
      }
    }

    if rows > densest.rows { continue }
    grid = grid_with(columns, rows, room, rules, limit) else continue
    prove every tile: Extent {
      if tile.fits_in(grid.tile) { tile == grid.tile or tile.area() < grid.tile.area() }
    }

    if best is some(rival) and not is_preferred(grid, rival, previous_columns) { continue }
    best = grid
  }

  best
}

// Returns the grid with the most columns and the most rows that fit.
pub fn densest_grid(room: Extent, rules: Rules, limit: Extent = no_limit) -> Grid? {
  claim if result is some(grid) { grid.fits_in(room, rules, limit) }
  claim every other: Grid {
    if other.fits_in(room, rules, limit) {
      result is some(grid) and other.columns <= grid.columns and other.rows <= grid.rows
    }
  }

  tile = try rules.smallest_tile()
  if tile.width > limit.width or tile.height > limit.height { return none }
  columns = (room.width + rules.gap) / (tile.width + rules.gap)
  rows = (room.height + rules.gap) / (tile.height + rules.gap)
  if columns == 0 or rows == 0 { return none }
  Grid { columns, rows, tile }
}

fn is_preferred(grid: Grid, rival: Grid, previous_columns: Int?) -> Bool {
  if grid.tile.area() != rival.tile.area() { return grid.tile.area() > rival.tile.area() }
  if previous_columns == rival.columns { return false }
  previous_columns == grid.columns or grid.rows < rival.rows
}

// Returns these columns and rows with the largest tile that fits them.
fn grid_with(columns: Length, rows: Length, room: Extent, rules: Rules, limit: Extent) -> Grid? {
  claim if result is some(grid) {
    grid.columns == columns and grid.rows == rows and grid.fits_in(room, rules, limit)
  }

  claim every other: Grid {
    if other.fits_in(room, rules, limit) and other.columns >= columns and other.rows >= rows {
      result is some(grid) and other.tile.fits_in(grid.tile)
    }
  }

  width = try Pixels.of(min(limit.width, (room.width + rules.gap) / columns - rules.gap))
  height = try Pixels.of(min(limit.height, (room.height + rules.gap) / rows - rules.gap))
  Grid { columns, rows, tile: try rules.largest_tile(Extent { width, height }) }
}
