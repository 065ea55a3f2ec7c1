// Sizes a gallery of equal tiles to fill a window, with paging and seats that change little as
// members come and go. Call `arrange` whenever anything changes, and pass it its last result.

pub module

import ./frame
import ./grid
import ./seating { Request }
import ./shape
import ./strip

pub type Pixels = shape.Pixels
pub type Length = shape.Length
pub type Extent = shape.Extent
pub type Rect = shape.Rect
pub type Ratio = shape.Ratio
pub type StripPercent = shape.StripPercent
pub type Rules = shape.Rules
pub type Grid = grid.Grid
pub type Frame = frame.Frame
pub type Side = strip.Side

// A higher priority is more important.
pub data Member<Id: Key + Copy + Owned> { id: Id, priority: Int = 0 }

// Pages are numbered from 0. So are seats, which run in reading order and on through the pages.
pub data Tile<Id: Key + Copy + Owned> { id: Id, page: Size, rect: Rect, seat: Size }

pub type Layout<Id: Key + Copy + Owned> {
  // One for each member, in the order that the members were given.
  pub readonly tiles: List<Tile<Id>>,
  pub readonly page_count: Size,
  // The grid of the tiles, and the part of the window that it's in. It's none if there are no
  // tiles.
  pub readonly frame: Frame?,
}
  claim @tiles.all_distinct(tile => tile.id) and @tiles.all_distinct(tile => tile.seat)

pub type Problem =
  // The member at this position in the list has the id of an earlier one.
  | duplicate_id(Size)
  | window_too_small

Problem is Shown {
  fn text(self) -> Text {
    match self {
      :duplicate_id(at) => "the member at position {at} has the id of an earlier one"
      :window_too_small => "the window has no room for a tile of the minimum size"
    }
  }
}

// Returns the layout of an empty stage, which is the previous layout for a first call.
pub fn Layout.new() -> Layout<Id> { Layout { tiles: [], page_count: 0, frame: none } }

// Returns the tiles to draw for a page, in reading order. There are none for a page that doesn't
// exist.
pub fn Layout.page(self, number: Int) -> List<Tile<Id>> {
  @tiles.filter(tile => tile.page == number).sorted_by(tile => tile.seat)
}

// Gives every member a tile, moving as few as it can from their seats in the previous layout.
pub fn arrange<Id: Key + Copy + Owned>(
  window: Extent,
  rules: Rules,
  members: [Member<Id>],
  previous: Layout<Id>,
) -> Layout<Id> fails Problem {
  claim if succeeds {
    result.tiles.size == members.size and every i, tile in result.tiles {
      tile.id == members[i].id and tile.page < result.page_count
    }
  }

  // The tiles are equal, allowed and inside the window, and no other grid is better.
  claim if succeeds {
    every tile in result.tiles {
      result.frame is some(gallery)
        and tile.rect.extent() == gallery.grid.tile
        and rules.allows(tile.rect.extent())
        and tile.rect.is_inside(window.at_origin())
    }
  }

  claim if succeeds and result.frame is some(gallery) {
    every other: Grid {
      if other.fits_in(window, rules) { gallery.grid.is_as_good_as(other, members.size) }
    }
  }

  claim if succeeds {
    every i, one in result.tiles {
      every j, other in result.tiles {
        i == j or one.page != other.page or one.rect.is_clear_of(other.rect, rules.gap)
      }
    }
  }

  claim if succeeds {
    every i, first in result.tiles {
      every j, later in result.tiles {
        if first.page == 0 and later.page > 0 { members[i].priority >= members[j].priority }
      }
    }
  }

  if find_duplicate(members) is some(at) { fail :duplicate_id(at) }
  if members.is_empty() { return Layout.new() }

  columns = previous.frame?.grid.columns
  gallery = Frame.best(window.at_origin(), rules, members.size, columns) else fail :window_too_small
  seats = seating.assign(seat_requests(members, previous), gallery.grid.capacity())
  tiles = List.filled_by(members.size, i => {
    place = gallery.place(seats[i], members.size)
    Tile { id: members[i].id, page: place.page, rect: place.rect, seat: seats[i] }
  })

  prove every i in 0..tiles.size {
    every j in 0..tiles.size {
      i == j
        or tiles[i].page != tiles[j].page
        or tiles[i].rect.is_clear_of(tiles[j].rect, rules.gap)
    }
  } by {
    if i != j {
      frame.places_are_apart(gallery, seats[i], seats[j], members.size)
    }
  }

  Layout { tiles, page_count: gallery.page_count(members.size), frame: gallery }
}

fn find_duplicate<Id: Key + Copy + Owned>(members: [Member<Id>]) -> Size? {
  claim (result is none) == members.all_distinct(member => member.id)

  var seen = Set<Id>()
  for at, member in members {
    if not seen.add(member.id) { return at }
  }

  none
}

fn seat_requests<Id: Key + Copy + Owned>(
  members: [Member<Id>],
  previous: Layout<Id>,
) -> List<Request> {
  proved require members.all_distinct(member => member.id)

  claim result.size == members.size and seating.previous_seats_differ(result)

  seats = Map.of(previous.tiles, tile => (tile.id, tile.seat))
  members.map(member => Request { priority: member.priority, previous_seat: seats.get(member.id) })
}
