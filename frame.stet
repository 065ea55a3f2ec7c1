// Turns seats on a grid into pages and rectangles.
import ./grid { Grid, best_grid }
import ./shape { Extent, Pixels, Rect, Rules, is_centered, no_limit }

// A grid that has been given its part of the window.
pub data Frame { grid: Grid, room: Rect, gap: Pixels }
  where grid.columns * (grid.tile.width + gap) - gap <= room.width
    and grid.rows * (grid.tile.height + gap) - gap <= room.height

// The grid keeps to the rules and the limit, and no other that does so in the room is better for
// this many members on a page. As in the terms of grid.stet, `members` is the allowance.
pub spec fn Frame.is_best(self, rules: Rules, members: Int, limit: Extent) -> Bool {
  @gap == rules.gap
    and @grid.fits_in(@room.extent(), rules, limit)
    and @grid.is_snug(members)
    and every other: Grid {
      if other.fits_in(@room.extent(), rules, limit) { @grid.is_as_good_as(other, members) }
    }
}

pub spec fn Frame.wins_every_tie(
  self,
  rules: Rules,
  members: Int,
  previous_columns: Int?,
  limit: Extent,
) -> Bool {
  @grid.wins_every_tie(@room.extent(), rules, members, previous_columns, limit)
}

internal fn Frame.best(
  room: Rect,
  rules: Rules,
  allowance: Size,
  previous_columns: Int?,
  limit: Extent = no_limit,
) -> Frame? {
  require allowance > 0

  claim if result is some(frame) {
    frame.room == room and frame.is_best(rules, allowance, limit)
  }

  claim if result is some(frame) {
    frame.wins_every_tie(rules, allowance, previous_columns, limit)
  }

  claim every tile: Extent {
    if rules.allows(tile) and tile.fits_in(room.extent()) and tile.fits_in(limit) {
      result is not none
    }
  }

  grid = try best_grid(room.extent(), rules, allowance, previous_columns, limit)
  Frame { grid, room, gap: rules.gap }
}

// Pages are numbered from 0.
internal data Place { page: Size, rect: Rect }

internal fn count_pages(seat_count: Size, page_size: Int) -> Size {
  require page_size > 0

  claim (result - 1) * page_size < seat_count <= result * page_size

  seat_count.ceil_div(page_size)
}

// Each page is filled before the next is begun. A full page needn't fill the grid.
internal fn Frame.place(self, seat: Size, seat_count: Size, page_size: Int) -> Place {
  require seat < seat_count, 0 < page_size <= @grid.capacity()

  claim result.page < count_pages(seat_count, page_size)
    and (result.page == 0) == (seat < page_size)
  claim result.page == seat / page_size
  claim result.rect.extent() == @grid.tile and result.rect.is_inside(@room)

  // Featured tiles call `rect` directly, and this lets the lemmas below cover them too.
  claim if seat_count <= page_size { result.rect == @rect(seat, seat_count) }

  page = seat / page_size
  Place { page, rect: @rect(seat % page_size, min(page_size, seat_count - page * page_size)) }
}

// Returns the rectangle of a seat, counted in reading order, on a page that has this many filled.
// Each row is centered across the room. The whole grid is centered down it, so that the rows of a
// short last page line up with those of the other pages.
internal fn Frame.rect(self, seat: Size, filled: Size) -> Rect {
  require seat < filled <= @grid.capacity()

  claim result.extent() == @grid.tile and result.is_inside(@room)

  row = seat / @grid.columns
  column = seat % @grid.columns
  in_row = min(@grid.columns, filled - row * @grid.columns)
  Rect {
    x: @room.x + centered(column, in_row, @grid.tile.width, @gap, @room.width),
    y: @room.y + centered(row, @grid.rows, @grid.tile.height, @gap, @room.height),
    width: @grid.tile.width,
    height: @grid.tile.height,
  }
}

// Returns where one of a line of tiles starts, when the line is centered in the room.
fn centered(index: Size, count: Size, length: Pixels, gap: Pixels, room: Pixels) -> Int {
  require index < count, count * (length + gap) - gap <= room

  claim 0 <= result <= room - length

  spare = room - (count * (length + gap) - gap)
  spare / 2 + index * (length + gap)
}

internal proof fn places_are_apart_and_in_order(
  frame: Frame,
  one: Size,
  other: Size,
  seat_count: Size,
  page_size: Int,
) {
  require one < seat_count, other < seat_count, one != other, 0 < page_size <= frame.grid.capacity()

  spec a = frame.place(one, seat_count, page_size)
  spec b = frame.place(other, seat_count, page_size)
  claim a.page != b.page or a.rect.is_clear_of(b.rect, frame.gap)
  claim if one < other {
    a.page < b.page or (a.page == b.page and a.rect.is_read_before(b.rect))
  }

  if a.page == b.page {
    seats_are_apart_and_in_order(
      frame,
      min(one % page_size, other % page_size),
      max(one % page_size, other % page_size),
      min(page_size, seat_count - a.page * page_size),
    )
  }
}

internal proof fn seats_are_apart_and_in_order(
  frame: Frame,
  earlier: Size,
  later: Size,
  filled: Size,
) {
  require earlier < later < filled <= frame.grid.capacity()

  claim frame.rect(earlier, filled).is_clear_of(frame.rect(later, filled), frame.gap)
  claim frame.rect(earlier, filled).is_read_before(frame.rect(later, filled))

  spec columns = frame.grid.columns
  if earlier / columns == later / columns {
    prove earlier % columns < later % columns  // The later seat is further along the same row.
  } else {
    prove earlier / columns < later / columns  // It's in a lower row.
  }
}

// Every row, short or not, leaves the same space at both ends, to within a pixel. A row ends where
// the columns, the page or the seats do.
pub proof fn rows_are_centered(
  frame: Frame,
  first: Size,
  last: Size,
  seat_count: Size,
  page_size: Int,
) {
  require 0 < page_size <= frame.grid.capacity()
  require first < seat_count, first % page_size % frame.grid.columns == 0
  require last
    == min(first + min(frame.grid.columns, page_size - first % page_size), seat_count) - 1

  spec start = frame.place(first, seat_count, page_size)
  spec end = frame.place(last, seat_count, page_size)
  spec left = start.rect.x - frame.room.x
  spec right = frame.room.x + frame.room.width - (end.rect.x + end.rect.width)
  claim start.page == end.page and start.rect.y == end.rect.y and left <= right <= left + 1

  // Both seats are in the same row of the same page.
  spec columns = frame.grid.columns
  prove end.page == start.page and last % page_size == first % page_size + (last - first)
  prove (last % page_size) / columns == (first % page_size) / columns
}

// Neighbors are exactly the gap apart. Every page's rows start where those of a full grid do when
// it's centered down the room.
pub proof fn tiles_are_evenly_spaced(frame: Frame, seat: Size, seat_count: Size, page_size: Int) {
  require seat < seat_count, 0 < page_size <= frame.grid.capacity()

  spec columns = frame.grid.columns
  spec rows = frame.grid.rows
  spec tile = frame.grid.tile
  spec top = frame.place(0, seat_count, page_size).rect.y
  spec here = frame.place(seat, seat_count, page_size)
  spec on_page = seat % page_size
  claim is_centered(
    top - frame.room.y,
    rows * (tile.height + frame.gap) - frame.gap,
    frame.room.height,
  )
  claim here.rect.y == top + on_page / columns * (tile.height + frame.gap)
  claim if on_page % columns > 0 {
    frame.place(seat - 1, seat_count, page_size).rect.x + tile.width + frame.gap == here.rect.x
  }

  // The seat before is in the same row of the same page.
  if on_page % columns > 0 {
    prove (seat - 1) / page_size == here.page and (seat - 1) % page_size == on_page - 1
    prove (on_page - 1) / columns == on_page / columns
      and (on_page - 1) % columns == on_page % columns - 1
  }
}
