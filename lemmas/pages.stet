// Lemmas that count the tiles on a page.
part of stage

proof fn the_first_page_shows_a_page_of_seats<Id: Key + Copy + Owned>(
  layout: Layout<Id>,
  rules: Rules,
) {
  require layout.follows_from_its_seats(rules)

  claim layout.in_view(0) == layout.featured_count() + layout.page_size(rules)

  if layout.frame is not none {
    spec page_size = layout.page_size(rules)
    the_first_page_is_full(layout, page_size)
  }
}

// The tiles of a page have different seats, and a page has only so many.
proof fn no_page_is_too_full<Id: Key + Copy + Owned>(layout: Layout<Id>, rules: Rules) {
  require layout.follows_from_its_seats(rules)

  claim layout.keeps_within(layout.featured_count() + layout.page_size(rules))

  spec page_size = layout.page_size(rules)
  prove every number: Int {
    layout.in_view(number) <= layout.featured_count() + page_size
  } by {
    spec seated = layout.tiles.filter(tile => tile.seat is not none and tile.page == number)
    pigeonhole_in_range(
      seated,
      tile => position(tile),
      number * page_size,
      number * page_size + page_size,
    )
  }
}

proof fn no_page_is_empty<Id: Key + Copy + Owned>(layout: Layout<Id>, rules: Rules) {
  require layout.follows_from_its_seats(rules)
  require if layout.frame is not none {
    (layout.page_count - 1) * layout.page_size(rules) < layout.seat_count()
  } else {
    layout.page_count == min(1, layout.tiles.size)
  }

  claim layout.fills_its_pages(rules)

  if layout.frame is not none {
    spec seat_count = layout.seat_count()
    spec page_size = layout.page_size(rules)
    spec seated = layout.tiles.filter(tile => tile.seat is not none)
    prove seated.size == seat_count
    pigeonhole_in_range(seated, tile => position(tile), 0, seat_count)
    prove every seat in 0..seat_count {
      any tile in layout.tiles { position(tile) == seat }
    }

    prove every number in 0..layout.page_count {
      any tile in layout.tiles { tile.seat is not none and tile.page == number }
    } by {
      prove any tile in layout.tiles { position(tile) == number * page_size }
    }
  }
}

// Neither side of the first page's edge can hold more members than it has seats.
proof fn the_first_page_is_full<Id: Key + Copy + Owned>(layout: Layout<Id>, page_size: Int) {
  require page_size > 0, every tile in layout.tiles { position(tile) < layout.seat_count() }

  spec seat_count = layout.seat_count()
  spec edge = min(page_size, seat_count)
  claim layout.tiles.count(tile => is_first(tile, page_size))
    == layout.tiles.size - seat_count + edge

  spec first = layout.tiles.filter(tile => 0 <= position(tile) < page_size)
  spec later = layout.tiles.filter(tile => not is_first(tile, page_size))
  pigeonhole_in_range(first, tile => position(tile), 0, edge)
  pigeonhole_in_range(later, tile => position(tile), edge, seat_count)
}

spec fn is_first<Id: Key + Copy + Owned>(tile: Tile<Id>, page_size: Int) -> Bool {
  position(tile) < page_size
}
