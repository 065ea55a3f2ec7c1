// The terms that `arrange` makes its claims in. None of this is compiled.
part of stage

// There's a tile for each member and no other, on a page that exists. Only the featured member's
// tile is featured.
pub spec fn Layout.has_one_place_each(self, members: [Member<Id>], featured: Id?) -> Bool {
  @tiles.size == members.size and every i, tile in @tiles {
    tile.id == members[i].id
      and tile.page < @page_count
      and (tile.seat is none) == (featured == tile.id)
  }
}

// Every ordinary tile has the size of the best grid for its room, which is the whole window unless
// a tile is featured. None is wider or taller than the featured tile.
pub spec fn Layout.has_the_largest_equal_tiles(self, window: Extent, rules: Rules) -> Bool {
  gallery = @frame else return @tiles.all(tile => tile.seat is none)
  has_featured = @tiles.any(tile => tile.seat is none)
  gallery.is_best(rules, if has_featured { @tiles.size - 1 } else { @tiles.size })
    and (has_featured or gallery.room == window.at_origin())
    and every tile in @tiles {
      if tile.seat is none {
        gallery.grid.tile.fits_in(tile.rect.extent())
      } else {
        tile.rect.extent() == gallery.grid.tile
      }
    }
}

// Every tile is of an allowed size, is in the window, and keeps its distance from the others.
pub spec fn Layout.fits(self, window: Extent, rules: Rules) -> Bool {
  are_apart(@tiles, rules.gap) and every tile in @tiles {
    rules.allows(tile.rect.extent()) and tile.rect.is_inside(window.at_origin())
  }
}

pub spec fn Layout.shows_the_most_important_first(self, members: [Member<Id>]) -> Bool {
  are_by_importance(@tiles, members)
}

// The ids differ, and the window has room for one tile, or for two if there's to be a strip.
pub spec fn can_be_arranged<Id: Key + Copy + Owned>(
  window: Extent,
  rules: Rules,
  members: [Member<Id>],
  featured: Id?,
) -> Bool {
  if not members.all_distinct(member => member.id) { return false }
  if members.size == 0 { return true }
  if members.size > 1 and members.any(member => featured == member.id) {
    return any tile: Extent { strip.fits_twice(tile, window, rules) }
  }

  any tile: Extent { rules.allows(tile) and tile.fits_in(window) }
}

// Tiles that can be seen together are at least the gap apart.
spec fn are_apart<Id: Key + Copy + Owned>(tiles: [Tile<Id>], gap: Int) -> Bool {
  every i, one in tiles {
    every j, other in tiles {
      if i != j and (one.page == other.page or one.seat is none) {
        one.rect.is_clear_of(other.rect, gap)
      }
    }
  }
}

// Nobody on a later page is more important than an ordinary tile's member on the first.
spec fn are_by_importance<Id: Key + Copy + Owned>(
  tiles: [Tile<Id>],
  members: [Member<Id>],
) -> Bool {
  tiles.size == members.size and every i, first in tiles {
    every j, later in tiles {
      if first.seat is not none and first.page == 0 and later.page > 0 {
        members[i].priority >= members[j].priority
      }
    }
  }
}
