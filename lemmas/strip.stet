// What other modules' lemmas need to know about strips. The claims in strip.stet use none of these.
part of strip

// These two are for the claims of `arrange`.

// One featured tile of the ordinary kind leaves room for a strip whenever any two tiles fit.
pub proof fn one_tile_leaves_a_strip(window: Extent, rules: Rules) {
  claim has_room_for_a_strip(window, rules, Panel { size: 1, shape: none })
    == any tile: Extent { fits_twice(tile, window, rules) }

  spec panel = Panel { size: 1, shape: none }
  prove every side: Side {
    every grid: Grid {
      if leaves_a_strip(grid, side, window, rules, panel) {
        rules.smallest_tile() is some(smallest) and fits_twice(smallest, window, rules)
      }
    }
  }

  prove every tile: Extent {
    if fits_twice(tile, window, rules) { has_room_for_a_strip(window, rules, panel) }
  } by {
    spec grid = Grid { columns: 1, rows: 1, tile }
    prove leaves_a_strip(grid, :below, window, rules, panel)
      or leaves_a_strip(grid, :right, window, rules, panel)
  }
}

// Beside one featured tile of the ordinary kind, the strip has no room for a wider or taller one.
pub proof fn one_tile_limits_nothing(split: Split, window: Extent, rules: Rules, allowance: Int) {
  require split.is_sound(window, rules, Panel { size: 1, shape: none }, allowance)

  spec room = split.ordinary_frame.room.extent()
  claim every other: Extent {
    if rules.allows(other) and other.fits_in(room) { other.fits_in(split.featured_frame.grid.tile) }
  }

  spec panel = Panel { size: 1, shape: none }
  spec side = split.side
  prove split.featured_frame.grid.columns == 1 and split.featured_frame.grid.rows == 1
  if rules.smallest_tile() is some(smallest) {
    spec to_share = side.depth(window) - rules.gap
    spec reserved = max(side.depth(smallest), to_share * rules.strip_percent / 100)
    spec allotted = side.with_depth(window, to_share - reserved)
    prove split.featured_frame.grid.tile.fits_in(allotted)
    if rules.largest_tile(allotted) is some(tile) {
      prove leaves_a_strip(Grid { columns: 1, rows: 1, tile }, side, window, rules, panel)
      prove tile == split.featured_frame.grid.tile

      // Either the window's other length limits the tile, or the strip is the shallower part.
      prove side.depth(tile) < side.depth(allotted) or reserved <= side.depth(tile)
    }
  }
}

// These two are for the law `add_a_cap`.

// The cap plays no part in what fits where.
pub proof fn room_ignores_the_cap(
  window: Extent,
  rules: Rules,
  capped: Rules,
  panel: Panel,
  allowance: Int,
) {
  require rules == Rules { ..capped, tile_cap: rules.tile_cap }

  claim every side: Side {
    every grid: Grid {
      leaves_a_strip(grid, side, window, rules, panel)
        == leaves_a_strip(grid, side, window, capped, panel)
    }
  }

  claim every split: Split {
    split.is_sound(window, rules, panel, allowance)
      == split.is_sound(window, capped, panel, allowance)
  }
}

// If a new strip shows no more than a lower allowance, it takes the same side under that one.
pub proof fn fewer_take_the_same_side(
  split: Split,
  other: Split,
  window: Extent,
  rules: Rules,
  panel: Panel,
  allowance: Size,
  fewer: Size,
) {
  require split.ordinary_frame.grid.capacity() <= fewer <= allowance
  require split.is_sound(window, rules, panel, allowance),
    other.is_sound(window, rules, panel, fewer)
  require split.is_on_the_best_side(window, rules, panel, allowance)
  require other.is_on_the_best_side(window, rules, panel, fewer)

  claim split.side == other.side

  // Each side is a rival that the other call considered.
  prove split.is_sound(window, rules, panel, fewer)

  spec best =
    Frame.best(other.ordinary_frame.room, rules, allowance, none, other.featured_frame.grid.tile)
  prove best is not none
  if best is some(fullest) {
    spec rival = Split { ..other, ordinary_frame: fullest }
    prove rival.is_sound(window, rules, panel, allowance)
    prove fullest.grid.is_as_good_as(other.ordinary_frame.grid, allowance)
    prove split.is_as_good_as(rival, allowance) and other.is_as_good_as(split, fewer)
    prove rival.is_as_good_as(split, allowance) and split.is_as_good_as(other, fewer)
  }
}
