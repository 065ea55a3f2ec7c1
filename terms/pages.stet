// Terms for seats and pages, and the order that tiles are read in.
part of stage

pub spec fn Layout.featured_count(self) -> Int { @tiles.count(tile => tile.seat is none) }

// The number of ordinary tiles.
pub spec fn Layout.seat_count(self) -> Int { @tiles.size - @featured_count() }

// There's a tile for each member and no other, on a page that exists. A tile is featured just if
// the list has its id.
pub spec fn Layout.has_one_place_each(self, members: [Member<Id>], featured: [Id]) -> Bool {
  @tiles.size == members.size and every i, tile in @tiles {
    tile.id == members[i].id
      and tile.page < @page_count
      and (tile.seat is none) == featured.has(tile.id)
  }
}

spec fn have_their_own_seats<Id: Key + Copy + Owned>(tiles: [Tile<Id>]) -> Bool {
  every i, tile in tiles {
    every j in 0..i { tile.seat is none or tiles[j].seat != tile.seat }
  }
}

// A tile's page and rectangle depend only on its seat, the frame and the page size, so whoever
// keeps all three stays still.
pub spec fn Layout.follows_from_its_seats(self, rules: Rules) -> Bool {
  ordinary_frame = @frame else return @tiles.all(tile => tile.seat is none)
  are_in_their_seats(@tiles, ordinary_frame, @seat_count(), @page_size(rules))
}

spec fn are_in_their_seats<Id: Key + Copy + Owned>(
  tiles: [Tile<Id>],
  ordinary_frame: Frame,
  seat_count: Int,
  page_size: Int,
) -> Bool {
  0 < page_size <= ordinary_frame.grid.capacity()
    and seat_count <= tiles.size
    and tiles.size <= largest_size
    and every tile in tiles {
      if tile.seat is some(seat) {
        seat < seat_count
          and tile.page == ordinary_frame.place(seat, seat_count, page_size).page
          and tile.rect == ordinary_frame.place(seat, seat_count, page_size).rect
      }
    }
}

// Every seat is taken, each page is full before the next begins, and no page is empty.
pub spec fn Layout.fills_its_pages(self, rules: Rules) -> Bool {
  if @frame is none { return @page_count == min(1, @tiles.size) }
  page_size = @page_size(rules)
  page_size > 0
    and (every seat in 0..@seat_count() {
      any tile in @tiles { tile.seat == seat and tile.page == seat / page_size }
    })
    and every number in 0..@page_count {
      any tile in @tiles { tile.seat is not none and tile.page == number }
    }
}

// A later seat is further along the same row, in a lower row, or on a later page.
pub spec fn are_seated_in_reading_order<Id: Key + Copy + Owned>(tiles: [Tile<Id>]) -> Bool {
  every one in tiles {
    every other in tiles {
      if 0 <= position(one) < position(other) {
        one.page < other.page or (one.page == other.page and one.rect.is_read_before(other.rect))
      }
    }
  }
}

// Tiles without seats come first, from the top down and then from left to right.
pub spec fn are_in_seat_order<Id: Key + Copy + Owned>(tiles: [Tile<Id>]) -> Bool {
  every i, tile in tiles {
    every j in 0..i {
      earlier = tiles[j]
      position(earlier) <= position(tile)
        and (tile.seat is not none
          or (earlier.rect.y, earlier.rect.x) <= (tile.rect.y, tile.rect.x))
    }
  }
}

// A featured tile comes before every seat.
spec fn position<Id: Key + Copy + Owned>(tile: Tile<Id>) -> Int { tile.seat else -1 }
