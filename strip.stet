// Divides a window between the featured tiles and a strip of ordinary ones.
part terms/strip, lemmas/strip

import ./frame { Frame }
import ./grid { Grid }
import ./panel { Panel }
import ./shape { Extent, Pixels, Rect, Rules }

// Where the strip is, as seen from the featured tiles.
pub type Side = below | right

pub data Split { side: Side, featured_frame: Frame, ordinary_frame: Frame }

// Says whether `best_split` would find room for a strip, without its search.
pub fn fits_beside(panel: Panel, window: Extent, rules: Rules) -> Bool {
  claim result == has_room_for_a_strip(window, rules, panel)

  fits_on(:below, window, rules, panel) or fits_on(:right, window, rules, panel)
}

fn fits_on(side: Side, window: Extent, rules: Rules, panel: Panel) -> Bool {
  claim result == any grid: Grid { leaves_a_strip(grid, side, window, rules, panel) }

  room_for_featured(side, window, rules) is some(room) and panel.fits_in(room, rules)
}

// Keeps the previous side, unless it has no room or the other is worth moving to. A new strip takes
// the side that leaves the featured tiles larger, and a tie goes to the side with the better grid,
// and then below. Returns none if neither side has room.
pub fn best_split(
  window: Extent,
  rules: Rules,
  panel: Panel,
  allowance: Size,
  previous_side: Side?,
  previous_columns: Int?,
) -> Split? {
  require allowance > 0

  claim if result is some(split) { split.is_sound(window, rules, panel, allowance) }
  claim (result is not none) == has_room_for_a_strip(window, rules, panel)

  claim if result is some(split) {
    split.moves_only_for_a_real_gain(window, rules, panel, previous_side)
  }

  claim if result is some(split) { split.has_no_much_larger_rival(window, rules, panel) }
  claim if result is some(split) and previous_side is none {
    split.has_no_larger_rival(window, rules, panel)
      and split.is_on_the_best_side(window, rules, panel, allowance)
  }

  claim if result is some(split) {
    split.ordinary_frame.wins_every_tie(
      rules, allowance, previous_columns, split.featured_frame.grid.tile,
    )
  }

  below = split_on(:below, window, rules, panel, allowance, previous_columns)
  right = split_on(:right, window, rules, panel, allowance, previous_columns)

  // The side fixes how the window is divided, so any sound split is as good as one of these two.
  prove every other: Split {
    if other.is_sound(window, rules, panel, allowance) {
      (if other.side is :below { below } else { right }) is some(split)
        and split.is_as_good_as(other, allowance)
        and other.is_as_good_as(split, allowance)
    }
  }

  under = below else return right
  beside = right else return below
  match previous_side {
    some(:below) => if is_worth_moving(under, beside) { right } else { below }
    some(:right) => if is_worth_moving(beside, under) { below } else { right }
    none => if under.merit(allowance) >= beside.merit(allowance) { below } else { right }
  }
}

// Everyone is watching the featured tiles, so they only move to gain over a twentieth of their
// area. Dividing is exact for this test, and multiplying the areas could overflow.
fn is_worth_moving(from: Split, to: Split) -> Bool {
  area = from.featured_frame.grid.tile.area()
  to.featured_frame.grid.tile.area() - area > area / 20
}

fn Split.merit(self, allowance: Size) -> (Int, Int, Int) {
  (
    @featured_frame.grid.tile.area(),
    min(allowance, @ordinary_frame.grid.capacity()),
    @ordinary_frame.grid.tile.area(),
  )
}

fn split_on(
  side: Side,
  window: Extent,
  rules: Rules,
  panel: Panel,
  allowance: Size,
  previous_columns: Int?,
) -> Split? {
  require allowance > 0

  claim if result is some(split) {
    split.side == side
      and split.is_sound(window, rules, panel, allowance)
      and split.ordinary_frame.wins_every_tie(
        rules, allowance, previous_columns, split.featured_frame.grid.tile,
      )
  }

  claim every other: Grid {
    if leaves_a_strip(other, side, window, rules, panel) {
      result is some(split)
        and other.tile.width * other.tile.height
          <= split.featured_frame.grid.tile.width * split.featured_frame.grid.tile.height
    }
  }

  featured_frame = try best_featured_frame(side, window, rules, panel)
  start = side.depth(featured_frame.room.extent()) + rules.gap
  room = match side {
    :below => Rect { x: 0, y: start, width: window.width, height: window.height - start }
    :right => Rect { x: start, y: 0, width: window.width - start, height: window.height }
  }

  ordinary_frame = Frame.best(
    room,
    rules,
    allowance,
    previous_columns,
    limit: featured_frame.grid.tile,
  ) else panic("room was left for a tile")
  Split { side, featured_frame, ordinary_frame }
}

// Returns the featured tiles' frame for a strip on this side, or none if there's no room for both.
// It doesn't depend on the members or on what came before, so it stays still as they come and go.
fn best_featured_frame(side: Side, window: Extent, rules: Rules, panel: Panel) -> Frame? {
  claim if result is some(featured_frame) {
    is_featured_place(featured_frame, side, window, rules, panel)
  }

  claim every other: Grid {
    if leaves_a_strip(other, side, window, rules, panel) { result is not none }
  }

  claim if result is some(featured_frame) {
    rules.smallest_tile() is some(smallest)
      and smallest.fits_in(featured_frame.grid.tile)
      and smallest.fits_in(window)
      and side.depth(featured_frame.room.extent()) + rules.gap + side.depth(smallest)
        <= side.depth(window)
  }

  grid = try panel.best_grid(try room_for_featured(side, window, rules), rules)
  lines = if side is :below { grid.rows } else { grid.columns }
  depth = lines * (side.depth(grid.tile) + rules.gap) - rules.gap
  Frame { grid, room: side.with_depth(window, depth).at_origin(), gap: rules.gap }
}

// Returns what's left of the window beyond the least that a strip on this side needs.
fn room_for_featured(side: Side, window: Extent, rules: Rules) -> Extent? {
  smallest = try rules.smallest_tile()
  to_share = side.depth(window) - rules.gap
  reserved = max(side.depth(smallest), to_share * rules.strip_percent / 100)
  side.with_depth(window, try Pixels.of(to_share - reserved))
}

// The length that a strip on this side takes a share of.
fn Side.depth(self, extent: Extent) -> Pixels {
  match self {
    :below => extent.height
    :right => extent.width
  }
}

fn Side.with_depth(self, extent: Extent, depth: Pixels) -> Extent {
  match self {
    :below => Extent { ..extent, height: depth }
    :right => Extent { ..extent, width: depth }
  }
}
