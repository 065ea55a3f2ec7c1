// Terms for the sizes of tiles and the space between them.
part of stage

// Every tile is of an allowed size, is in the window, and keeps its distance from the others.
pub spec fn Layout.fits(self, window: Extent, rules: Rules, shape: Ratio?) -> Bool {
  are_apart(@tiles, rules.gap) and every tile in @tiles {
    size = tile.rect.extent()
    tile.rect.is_inside(window.at_origin())
      and size.width >= rules.min_width
      and size.height >= rules.min_height
      and if tile.seat is none {
        @panel(shape) is some(panel) and panel.allows(size, rules)
      } else {
        rules.allows(size)
      }
  }
}

// Tiles that can be seen together are at least the gap apart.
spec fn are_apart<Id: Key + Copy + Owned>(tiles: [Tile<Id>], gap: Int) -> Bool {
  every i, one in tiles {
    every j, other in tiles {
      if i != j and (one.page == other.page or one.seat is none) {
        one.rect.is_clear_of(other.rect, gap)
      }
    }
  }
}

// The ordinary tiles of a page are at least the gap apart.
spec fn are_seated_apart<Id: Key + Copy + Owned>(tiles: [Tile<Id>], gap: Int) -> Bool {
  every i, one in tiles {
    every j, other in tiles {
      if i != j and one.seat is not none and other.seat is not none and one.page == other.page {
        one.rect.is_clear_of(other.rect, gap)
      }
    }
  }
}

// Every ordinary tile has the size of the best grid for as many as the cap allows. Its room is the
// whole window unless a tile is featured. None is wider or taller than a featured tile.
pub spec fn Layout.has_the_largest_equal_tiles(self, window: Extent, rules: Rules) -> Bool {
  ordinary_frame = @frame else return @tiles.all(tile => tile.seat is none)
  has_featured = @tiles.any(tile => tile.seat is none)
  ordinary_frame.is_best(rules, @allowance(rules), @limit())
    and (has_featured or ordinary_frame.room == window.at_origin())
    and every tile in @tiles {
      if tile.seat is none {
        ordinary_frame.grid.tile.fits_in(tile.rect.extent())
      } else {
        tile.rect.extent() == ordinary_frame.grid.tile
      }
    }
}

// No ordinary tile may be wider or taller than this.
spec fn Layout.limit(self) -> Extent { @featured_frame?.grid.tile else no_limit }

// Of equally good grids, it has the previous layout's.
pub spec fn Layout.breaks_ties_by(self, previous: Layout<Id>, rules: Rules) -> Bool {
  ordinary_frame = @frame else return true
  ordinary_frame.wins_every_tie(rules, @allowance(rules), previous.frame?.grid.columns, @limit())
}

// The ordinary tiles would have the same grid if they could be larger than a featured tile.
pub spec fn Layout.is_not_held_back(self, previous: Layout<Id>, rules: Rules) -> Bool {
  ordinary_frame = @frame else return true
  ordinary_frame.is_best(rules, @allowance(rules), no_limit)
    and ordinary_frame.wins_every_tie(
      rules,
      @allowance(rules),
      previous.frame?.grid.columns,
      no_limit,
    )
}
