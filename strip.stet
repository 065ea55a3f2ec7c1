// Divides a window between a featured tile and a strip of ordinary ones.
import ./frame { Frame }
import ./shape { Extent, Pixels, Rect, Rules, is_centered, no_limit }

// Where the strip is, as seen from the featured tile.
pub type Side = below | right

pub data Split { side: Side, featured: Rect, strip: Frame }

// The featured tile is in its place, the strip has all that it leaves and the best grid for that
// room, and the featured tile is at least as wide and as tall as those in the strip.
pub spec fn Split.is_sound(self, window: Extent, rules: Rules, members: Int) -> Bool {
  is_featured_place(@featured, @side, window, rules)
    and is_all_beyond(@strip.room, @featured, @side, window, rules.gap)
    and @strip.is_best(rules, members, no_limit)
    and @strip.grid.tile.fits_in(@featured.extent())
}

// The room starts a gap past the featured tile, and reaches the window's other three edges.
spec fn is_all_beyond(room: Rect, featured: Rect, side: Side, window: Extent, gap: Int) -> Bool {
  room.x + room.width == window.width and room.y + room.height == window.height and match side {
    :below => room.x == 0 and room.y == featured.y + featured.height + gap
    :right => room.y == 0 and room.x == featured.x + featured.width + gap
  }
}

// It's the largest tile that leaves a strip on this side, centered along the opposite edge.
spec fn is_featured_place(rect: Rect, side: Side, window: Extent, rules: Rules) -> Bool {
  is_on_the_edge = match side {
    :below => rect.y == 0 and is_centered(rect.x, rect.width, window.width)
    :right => rect.x == 0 and is_centered(rect.y, rect.height, window.height)
  }

  is_on_the_edge and leaves_a_strip(rect.extent(), side, window, rules) and every other: Extent {
    if leaves_a_strip(other, side, window, rules) { other.fits_in(rect.extent()) }
  }
}

// A featured tile of this size leaves the strip its share of the window, and room for a tile.
pub spec fn leaves_a_strip(tile: Extent, side: Side, window: Extent, rules: Rules) -> Bool {
  to_share = (if side is :below { window.height } else { window.width }) - rules.gap
  left = to_share - (if side is :below { tile.height } else { tile.width })
  rules.allows(tile)
    and tile.fits_in(window)
    and left >= to_share * rules.strip_percent / 100
    and any other: Extent {
      rules.allows(other) and (if side is :below { other.height } else { other.width }) <= left
    }
}

// Neither side for the strip would leave a larger featured tile.
pub spec fn has_no_larger_rival(featured: Rect, window: Extent, rules: Rules) -> Bool {
  every side: Side {
    every other: Extent {
      if leaves_a_strip(other, side, window, rules) {
        other.width * other.height <= featured.width * featured.height
      }
    }
  }
}

// If the strip has left the previous side, then that side has no room for it, or the featured tile
// has over 5% more area than it could have had with the strip there.
pub spec fn Split.moves_only_for_a_real_gain(
  self,
  window: Extent,
  rules: Rules,
  previous_side: Side?,
) -> Bool {
  was = previous_side else return true
  @side == was or every other: Extent {
    if leaves_a_strip(other, was, window, rules) { is_much_larger(@featured.extent(), other) }
  }
}

// Neither side for the strip would give the featured tile over 5% more area.
pub spec fn has_no_much_larger_rival(featured: Rect, window: Extent, rules: Rules) -> Bool {
  every side: Side {
    every other: Extent {
      if leaves_a_strip(other, side, window, rules) { not is_much_larger(other, featured.extent()) }
    }
  }
}

spec fn is_much_larger(one: Extent, other: Extent) -> Bool {
  100 * one.width * one.height > 105 * other.width * other.height
}

// No sound split is better. If one on the other side is as good, this is below.
pub spec fn Split.is_on_the_best_side(self, window: Extent, rules: Rules, members: Int) -> Bool {
  every other: Split {
    if other.is_sound(window, rules, members) {
      @is_as_good_as(other, members)
        and (other.side == @side or not other.is_as_good_as(self, members) or @side == :below)
    }
  }
}

// A larger featured tile comes first, and then a better grid in the strip.
spec fn Split.is_as_good_as(self, other: Split, members: Int) -> Bool {
  area = @featured.width * @featured.height
  other_area = other.featured.width * other.featured.height
  area > other_area or (area == other_area and @strip.grid.is_as_good_as(other.strip.grid, members))
}

// Two of this tile fit in the window, side by side or one above the other.
pub spec fn fits_twice(tile: Extent, window: Extent, rules: Rules) -> Bool {
  rules.allows(tile)
    and tile.fits_in(window)
    and (2 * tile.width + rules.gap <= window.width or 2 * tile.height + rules.gap <= window.height)
}

// Keeps the previous side, unless it has no room or the other is worth moving to. A new strip takes
// the side that leaves the featured tile larger, and a tie goes to the side with the better grid,
// and then below. Returns none if no two tiles fit in the window.
pub fn best_split(
  window: Extent,
  rules: Rules,
  members: Size,
  previous_side: Side?,
  previous_columns: Int?,
) -> Split? {
  require members > 0

  claim if result is some(split) { split.is_sound(window, rules, members) }
  claim (result is not none) == any tile: Extent { fits_twice(tile, window, rules) }

  claim if result is some(split) {
    split.moves_only_for_a_real_gain(window, rules, previous_side)
  }

  claim if result is some(split) { has_no_much_larger_rival(split.featured, window, rules) }
  claim if result is some(split) and previous_side is none {
    has_no_larger_rival(split.featured, window, rules)
      and split.is_on_the_best_side(window, rules, members)
  }

  claim if result is some(split) {
    split.strip.wins_every_tie(rules, members, previous_columns, no_limit)
  }

  below = split_on(:below, window, rules, members, previous_columns)
  right = split_on(:right, window, rules, members, previous_columns)

  // The side fixes how the window is divided, so any sound split is as good as one of these two.
  prove every other: Split {
    if other.is_sound(window, rules, members) {
      (if other.side is :below { below } else { right }) is some(split)
        and split.is_as_good_as(other, members)
        and other.is_as_good_as(split, members)
    }
  }

  under = below else return right
  beside = right else return below
  match previous_side {
    some(:below) => if is_worth_moving(under.featured, beside.featured) { right } else { below }
    some(:right) => if is_worth_moving(beside.featured, under.featured) { below } else { right }
    none => if under.merit(members) >= beside.merit(members) { below } else { right }
  }
}

// Everyone is watching the featured tile, so it only moves to gain over a twentieth of its area.
// Dividing is exact for this test, and multiplying the areas could overflow.
fn is_worth_moving(from: Rect, to: Rect) -> Bool {
  area = from.extent().area()
  to.extent().area() - area > area / 20
}

fn Split.merit(self, members: Size) -> (Int, Int, Int) {
  (@featured.extent().area(), min(members, @strip.grid.capacity()), @strip.grid.tile.area())
}

fn split_on(
  side: Side,
  window: Extent,
  rules: Rules,
  members: Size,
  previous_columns: Int?,
) -> Split? {
  require members > 0

  claim if result is some(split) {
    split.side == side
      and split.is_sound(window, rules, members)
      and split.strip.wins_every_tie(rules, members, previous_columns, no_limit)
  }

  claim (result is not none) == (featured_rect(side, window, rules) is not none)
  claim every tile: Extent {
    if leaves_a_strip(tile, side, window, rules) {
      result is some(split)
        and tile.width * tile.height <= split.featured.width * split.featured.height
    }
  }

  featured = try featured_rect(side, window, rules)
  start = side.depth(featured.extent()) + rules.gap
  room = match side {
    :below => Rect { x: 0, y: start, width: window.width, height: window.height - start }
    :right => Rect { x: start, y: 0, width: window.width - start, height: window.height }
  }

  strip = Frame.best(room, rules, members, previous_columns) else panic("room was left for a tile")
  Split { side, featured, strip }
}

// Returns the featured tile for a strip on this side, or none if there's no room for both. It
// doesn't depend on the members, so it stays still as they come and go.
fn featured_rect(side: Side, window: Extent, rules: Rules) -> Rect? {
  claim every tile: Extent {
    if rules.allows(tile)
        and tile.fits_in(window)
        and 2 * side.depth(tile) + rules.gap <= side.depth(window) {
      result is not none
    }
  }

  claim if result is some(rect) { is_featured_place(rect, side, window, rules) }
  claim every tile: Extent {
    if leaves_a_strip(tile, side, window, rules) { result is not none }
  }

  claim if result is some(rect) {
    rules.allows(rect.extent())
      and rect.is_inside(window.at_origin())
      and (if side is :below { rect.y } else { rect.x }) == 0
      and rules.smallest_tile() is some(smallest)
      and side.depth(rect.extent()) + rules.gap + side.depth(smallest) <= side.depth(window)
  }

  // No tile that fits in the rest of the window is wider or taller.
  claim every other: Extent {
    if result is some(rect)
        and rules.allows(other)
        and other.fits_in(window)
        and side.depth(rect.extent()) + rules.gap + side.depth(other) <= side.depth(window) {
      other.fits_in(rect.extent())
    }
  }

  smallest = try rules.smallest_tile()
  to_share = side.depth(window) - rules.gap
  reserved = max(side.depth(smallest), to_share * rules.strip_percent / 100)
  allotted = side.with_depth(window, try Pixels.of(to_share - reserved))
  tile = try rules.largest_tile(allotted)

  // Either the window's other length limits the tile, or the strip is the shallower part.
  prove side.depth(tile) < side.depth(allotted) or reserved <= side.depth(tile)

  (x, y) = match side {
    :below => ((window.width - tile.width) / 2, 0)
    :right => (0, (window.height - tile.height) / 2)
  }

  Rect { x, y, width: tile.width, height: tile.height }
}

// The length that a strip on this side takes a share of.
fn Side.depth(self, extent: Extent) -> Pixels {
  match self {
    :below => extent.height
    :right => extent.width
  }
}

fn Side.with_depth(self, extent: Extent, depth: Pixels) -> Extent {
  match self {
    :below => Extent { ..extent, height: depth }
    :right => Extent { ..extent, width: depth }
  }
}
