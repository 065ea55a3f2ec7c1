// Divides a window between a featured tile and a strip of ordinary ones.
import ./frame { Frame }
import ./shape { Extent, Pixels, Rect, Rules }

// Where the strip is, as seen from the featured tile.
pub type Side = below | right

pub data Split { side: Side, featured: Rect, strip: Frame }

// The two parts are apart and in the window, the strip has the best grid for its room, and the
// featured tile is at least as wide and as tall as those in the strip.
pub spec fn Split.is_sound(self, window: Extent, rules: Rules, members: Int) -> Bool {
  featured_rect(@side, window, rules) == @featured
    and rules.allows(@featured.extent())
    and @featured.is_inside(window.at_origin())
    and @strip.room.is_inside(window.at_origin())
    and @featured.is_clear_of(@strip.room, rules.gap)
    and @strip.is_best(rules, members)
    and @strip.grid.tile.fits_in(@featured.extent())
}

// Two of this tile fit in the window, side by side or one above the other.
pub spec fn fits_twice(tile: Extent, window: Extent, rules: Rules) -> Bool {
  rules.allows(tile)
    and tile.fits_in(window)
    and (2 * tile.width + rules.gap <= window.width or 2 * tile.height + rules.gap <= window.height)
}

// Takes the side that leaves the featured tile larger. A tie goes to the side with the better grid,
// then to the previous side, and then below. Returns none if no two tiles fit in the window.
pub fn best_split(
  window: Extent,
  rules: Rules,
  members: Size,
  previous_side: Side?,
  previous_columns: Int?,
) -> Split? {
  require members > 0

  claim if result is some(split) { split.is_sound(window, rules, members) }
  claim (result is not none) == any tile: Extent { fits_twice(tile, window, rules) }

  claim every side: Side {
    if featured_rect(side, window, rules) is some(other) {
      result is some(split) and split.featured.extent().area() >= other.extent().area()
    }
  }

  below = split_on(:below, window, rules, members, previous_columns)
  right = split_on(:right, window, rules, members, previous_columns)
  under = below else return right
  beside = right else return below
  if under.merit(members) == beside.merit(members) {
    return if previous_side == :right { right } else { below }
  }

  if under.merit(members) > beside.merit(members) { below } else { right }
}

fn Split.merit(self, members: Size) -> (Int, Int, Int) {
  (@featured.extent().area(), min(members, @strip.grid.capacity()), @strip.grid.tile.area())
}

fn split_on(
  side: Side,
  window: Extent,
  rules: Rules,
  members: Size,
  previous_columns: Int?,
) -> Split? {
  require members > 0

  claim if result is some(split) {
    split.side == side and split.is_sound(window, rules, members)
  }

  claim (result is not none) == (featured_rect(side, window, rules) is not none)

  featured = try featured_rect(side, window, rules)
  start = side.depth(featured.extent()) + rules.gap
  room = match side {
    :below => Rect { x: 0, y: start, width: window.width, height: window.height - start }
    :right => Rect { x: start, y: 0, width: window.width - start, height: window.height }
  }

  strip = Frame.best(room, rules, members, previous_columns) else panic("room was left for a tile")
  Split { side, featured, strip }
}

// Returns the featured tile for a strip on this side, or none if there's no room for both. It
// doesn't depend on the members, so it stays still as they come and go.
internal fn featured_rect(side: Side, window: Extent, rules: Rules) -> Rect? {
  claim every tile: Extent {
    if rules.allows(tile)
        and tile.fits_in(window)
        and 2 * side.depth(tile) + rules.gap <= side.depth(window) {
      result is not none
    }
  }

  claim if result is some(rect) {
    rules.allows(rect.extent())
      and rect.is_inside(window.at_origin())
      and (if side is :below { rect.y } else { rect.x }) == 0
      and rules.smallest_tile() is some(smallest)
      and side.depth(rect.extent()) + rules.gap + side.depth(smallest) <= side.depth(window)
  }

  // No tile that fits in the rest of the window is wider or taller.
  claim every other: Extent {
    if result is some(rect)
        and rules.allows(other)
        and other.fits_in(window)
        and side.depth(rect.extent()) + rules.gap + side.depth(other) <= side.depth(window) {
      other.fits_in(rect.extent())
    }
  }

  smallest = try rules.smallest_tile()
  to_share = side.depth(window) - rules.gap
  reserved = max(side.depth(smallest), to_share * rules.strip_percent / 100)
  allotted = side.with_depth(window, try Pixels.of(to_share - reserved))
  tile = try rules.largest_tile(allotted)

  // Either the window's other length limits the tile, or the strip is the shallower part.
  prove side.depth(tile) < side.depth(allotted) or reserved <= side.depth(tile)

  (x, y) = match side {
    :below => ((window.width - tile.width) / 2, 0)
    :right => (0, (window.height - tile.height) / 2)
  }

  Rect { x, y, width: tile.width, height: tile.height }
}

// The length that a strip on this side takes a share of.
fn Side.depth(self, extent: Extent) -> Pixels {
  match self {
    :below => extent.height
    :right => extent.width
  }
}

fn Side.with_depth(self, extent: Extent, depth: Pixels) -> Extent {
  match self {
    :below => Extent { ..extent, height: depth }
    :right => Extent { ..extent, width: depth }
  }
}
