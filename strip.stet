// Divides a window between the featured tiles and a strip of ordinary ones.
import ./frame { Frame }
import ./grid { Grid }
import ./panel { Panel }
import ./shape { Extent, Pixels, Rect, Rules }

// Where the strip is, as seen from the featured tiles.
pub type Side = below | right

pub data Split { side: Side, featured_frame: Frame, ordinary_frame: Frame }

// The featured tiles are in their place. The strip has all that they leave, and the best grid for
// that room whose tiles are no wider or taller than theirs.
pub spec fn Split.is_sound(
  self,
  window: Extent,
  rules: Rules,
  panel: Panel,
  allowance: Int,
) -> Bool {
  is_featured_place(@featured_frame, @side, window, rules, panel)
    and is_all_beyond(@ordinary_frame.room, @featured_frame.room, @side, window, rules.gap)
    and @ordinary_frame.is_best(rules, allowance, @featured_frame.grid.tile)
}

// The room starts a gap past the other room, and reaches the window's other three edges.
spec fn is_all_beyond(room: Rect, other: Rect, side: Side, window: Extent, gap: Int) -> Bool {
  room.x + room.width == window.width and room.y + room.height == window.height and match side {
    :below => room.x == 0 and room.y == other.y + other.height + gap
    :right => room.y == 0 and room.x == other.x + other.width + gap
  }
}

// It's the best grid that leaves a strip on this side. Its room runs along the opposite edge and is
// just as deep as the grid, which therefore touches that edge and is centered along it.
spec fn is_featured_place(
  featured_frame: Frame,
  side: Side,
  window: Extent,
  rules: Rules,
  panel: Panel,
) -> Bool {
  Frame { grid, room, gap } = featured_frame
  is_on_the_edge = room.x == 0 and room.y == 0 and match side {
    :below => room.width == window.width and room.height == depth_of(grid, side, gap)
    :right => room.height == window.height and room.width == depth_of(grid, side, gap)
  }

  is_on_the_edge
    and gap == rules.gap
    and grid.is_snug(panel.size)
    and leaves_a_strip(grid, side, window, rules, panel)
    and every other: Grid {
      if leaves_a_strip(other, side, window, rules, panel) { panel.prefers(grid, other) }
    }
}

spec fn depth_of(grid: Grid, side: Side, gap: Int) -> Int {
  match side {
    :below => grid.rows * (grid.tile.height + gap) - gap
    :right => grid.columns * (grid.tile.width + gap) - gap
  }
}

// This grid shows the whole panel, and leaves the strip its share of the window and room for a
// tile.
pub spec fn leaves_a_strip(
  grid: Grid,
  side: Side,
  window: Extent,
  rules: Rules,
  panel: Panel,
) -> Bool {
  to_share = (if side is :below { window.height } else { window.width }) - rules.gap
  left = to_share - depth_of(grid, side, rules.gap)
  panel.is_shown_by(grid, window, rules)
    and left >= to_share * rules.strip_percent / 100
    and any other: Extent {
      rules.allows(other) and (if side is :below { other.height } else { other.width }) <= left
    }
}

pub spec fn has_room_for_a_strip(window: Extent, rules: Rules, panel: Panel) -> Bool {
  any grid: Grid {
    leaves_a_strip(grid, :below, window, rules, panel)
      or leaves_a_strip(grid, :right, window, rules, panel)
  }
}

// Neither side for the strip would leave a larger featured tile.
pub spec fn Split.has_no_larger_rival(self, window: Extent, rules: Rules, panel: Panel) -> Bool {
  tile = @featured_frame.grid.tile
  every side: Side {
    every other: Grid {
      if leaves_a_strip(other, side, window, rules, panel) {
        other.tile.width * other.tile.height <= tile.width * tile.height
      }
    }
  }
}

// If the strip has left the previous side, then that side has no room for it, or a featured tile
// has over 5% more area than it could have had with the strip there.
pub spec fn Split.moves_only_for_a_real_gain(
  self,
  window: Extent,
  rules: Rules,
  panel: Panel,
  previous_side: Side?,
) -> Bool {
  was = previous_side else return true
  @side == was or every other: Grid {
    if leaves_a_strip(other, was, window, rules, panel) {
      is_much_larger(@featured_frame.grid.tile, other.tile)
    }
  }
}

// Neither side for the strip would give a featured tile over 5% more area.
pub spec fn Split.has_no_much_larger_rival(
  self,
  window: Extent,
  rules: Rules,
  panel: Panel,
) -> Bool {
  every side: Side {
    every other: Grid {
      if leaves_a_strip(other, side, window, rules, panel) {
        not is_much_larger(other.tile, @featured_frame.grid.tile)
      }
    }
  }
}

spec fn is_much_larger(one: Extent, other: Extent) -> Bool {
  100 * one.width * one.height > 105 * other.width * other.height
}

// No sound split is better. If one on the other side is as good, this is below.
pub spec fn Split.is_on_the_best_side(
  self,
  window: Extent,
  rules: Rules,
  panel: Panel,
  allowance: Int,
) -> Bool {
  every other: Split {
    if other.is_sound(window, rules, panel, allowance) {
      @is_as_good_as(other, allowance)
        and (other.side == @side or not other.is_as_good_as(self, allowance) or @side == :below)
    }
  }
}

// A larger featured tile comes first, and then a better grid in the strip.
spec fn Split.is_as_good_as(self, other: Split, allowance: Int) -> Bool {
  area = @featured_frame.grid.tile.width * @featured_frame.grid.tile.height
  other_area = other.featured_frame.grid.tile.width * other.featured_frame.grid.tile.height
  area > other_area
    or (area == other_area
      and @ordinary_frame.grid.is_as_good_as(other.ordinary_frame.grid, allowance))
}

// Two of this tile fit in the window, side by side or one above the other.
pub spec fn fits_twice(tile: Extent, window: Extent, rules: Rules) -> Bool {
  rules.allows(tile)
    and tile.fits_in(window)
    and (2 * tile.width + rules.gap <= window.width or 2 * tile.height + rules.gap <= window.height)
}

// One featured tile of the ordinary kind leaves room for a strip whenever any two tiles fit.
pub proof fn one_tile_leaves_a_strip(window: Extent, rules: Rules) {
  claim has_room_for_a_strip(window, rules, Panel { size: 1, shape: none })
    == any tile: Extent { fits_twice(tile, window, rules) }

  spec panel = Panel { size: 1, shape: none }
  prove every side: Side {
    every grid: Grid {
      if leaves_a_strip(grid, side, window, rules, panel) {
        rules.smallest_tile() is some(smallest) and fits_twice(smallest, window, rules)
      }
    }
  }

  prove every tile: Extent {
    if fits_twice(tile, window, rules) { has_room_for_a_strip(window, rules, panel) }
  } by {
    spec grid = Grid { columns: 1, rows: 1, tile }
    prove leaves_a_strip(grid, :below, window, rules, panel)
      or leaves_a_strip(grid, :right, window, rules, panel)
  }
}

// Beside one featured tile of the ordinary kind, the strip has no room for a wider or taller one.
pub proof fn one_tile_limits_nothing(split: Split, window: Extent, rules: Rules, allowance: Int) {
  require split.is_sound(window, rules, Panel { size: 1, shape: none }, allowance)

  spec room = split.ordinary_frame.room.extent()
  claim every other: Extent {
    if rules.allows(other) and other.fits_in(room) { other.fits_in(split.featured_frame.grid.tile) }
  }

  spec panel = Panel { size: 1, shape: none }
  spec side = split.side
  prove split.featured_frame.grid.columns == 1 and split.featured_frame.grid.rows == 1
  if rules.smallest_tile() is some(smallest) {
    spec to_share = side.depth(window) - rules.gap
    spec reserved = max(side.depth(smallest), to_share * rules.strip_percent / 100)
    spec allotted = side.with_depth(window, to_share - reserved)
    prove split.featured_frame.grid.tile.fits_in(allotted)
    if rules.largest_tile(allotted) is some(tile) {
      prove leaves_a_strip(Grid { columns: 1, rows: 1, tile }, side, window, rules, panel)
      prove tile == split.featured_frame.grid.tile

      // Either the window's other length limits the tile, or the strip is the shallower part.
      prove side.depth(tile) < side.depth(allotted) or reserved <= side.depth(tile)
    }
  }
}

// The cap plays no part in what fits where.
pub proof fn room_ignores_the_cap(
  window: Extent,
  rules: Rules,
  capped: Rules,
  panel: Panel,
  allowance: Int,
) {
  require rules == Rules { ..capped, tile_cap: rules.tile_cap }

  claim every side: Side {
    every grid: Grid {
      leaves_a_strip(grid, side, window, rules, panel)
        == leaves_a_strip(grid, side, window, capped, panel)
    }
  }

  claim every split: Split {
    split.is_sound(window, rules, panel, allowance)
      == split.is_sound(window, capped, panel, allowance)
  }
}

// If a new strip shows no more than a lower allowance, it takes the same side under that one.
pub proof fn fewer_take_the_same_side(
  split: Split,
  other: Split,
  window: Extent,
  rules: Rules,
  panel: Panel,
  allowance: Size,
  fewer: Size,
) {
  require split.ordinary_frame.grid.capacity() <= fewer <= allowance
  require split.is_sound(window, rules, panel, allowance),
    other.is_sound(window, rules, panel, fewer)
  require split.is_on_the_best_side(window, rules, panel, allowance)
  require other.is_on_the_best_side(window, rules, panel, fewer)

  claim split.side == other.side

  // Each side is a rival that the other call considered.
  prove split.is_sound(window, rules, panel, fewer)

  spec best =
    Frame.best(other.ordinary_frame.room, rules, allowance, none, other.featured_frame.grid.tile)
  prove best is not none
  if best is some(fullest) {
    spec rival = Split { ..other, ordinary_frame: fullest }
    prove rival.is_sound(window, rules, panel, allowance)
    prove fullest.grid.is_as_good_as(other.ordinary_frame.grid, allowance)
    prove split.is_as_good_as(rival, allowance) and other.is_as_good_as(split, fewer)
    prove rival.is_as_good_as(split, allowance) and split.is_as_good_as(other, fewer)
  }
}

// Says whether `best_split` would find room for a strip, without its search.
pub fn fits_beside(panel: Panel, window: Extent, rules: Rules) -> Bool {
  claim result == has_room_for_a_strip(window, rules, panel)

  fits_on(:below, window, rules, panel) or fits_on(:right, window, rules, panel)
}

fn fits_on(side: Side, window: Extent, rules: Rules, panel: Panel) -> Bool {
  claim result == any grid: Grid { leaves_a_strip(grid, side, window, rules, panel) }

  room_for_featured(side, window, rules) is some(room) and panel.fits_in(room, rules)
}

// Keeps the previous side, unless it has no room or the other is worth moving to. A new strip takes
// the side that leaves the featured tiles larger, and a tie goes to the side with the better grid,
// and then below. Returns none if neither side has room.
pub fn best_split(
  window: Extent,
  rules: Rules,
  panel: Panel,
  allowance: Size,
  previous_side: Side?,
  previous_columns: Int?,
) -> Split? {
  require allowance > 0

  claim if result is some(split) { split.is_sound(window, rules, panel, allowance) }
  claim (result is not none) == has_room_for_a_strip(window, rules, panel)

  claim if result is some(split) {
    split.moves_only_for_a_real_gain(window, rules, panel, previous_side)
  }

  claim if result is some(split) { split.has_no_much_larger_rival(window, rules, panel) }
  claim if result is some(split) and previous_side is none {
    split.has_no_larger_rival(window, rules, panel)
      and split.is_on_the_best_side(window, rules, panel, allowance)
  }

  claim if result is some(split) {
    split.ordinary_frame.wins_every_tie(
      rules, allowance, previous_columns, split.featured_frame.grid.tile,
    )
  }

  below = split_on(:below, window, rules, panel, allowance, previous_columns)
  right = split_on(:right, window, rules, panel, allowance, previous_columns)

  // The side fixes how the window is divided, so any sound split is as good as one of these two.
  prove every other: Split {
    if other.is_sound(window, rules, panel, allowance) {
      (if other.side is :below { below } else { right }) is some(split)
        and split.is_as_good_as(other, allowance)
        and other.is_as_good_as(split, allowance)
    }
  }

  under = below else return right
  beside = right else return below
  match previous_side {
    some(:below) => if is_worth_moving(under, beside) { right } else { below }
    some(:right) => if is_worth_moving(beside, under) { below } else { right }
    none => if under.merit(allowance) >= beside.merit(allowance) { below } else { right }
  }
}

// Everyone is watching the featured tiles, so they only move to gain over a twentieth of their
// area. Dividing is exact for this test, and multiplying the areas could overflow.
fn is_worth_moving(from: Split, to: Split) -> Bool {
  area = from.featured_frame.grid.tile.area()
  to.featured_frame.grid.tile.area() - area > area / 20
}

fn Split.merit(self, allowance: Size) -> (Int, Int, Int) {
  (
    @featured_frame.grid.tile.area(),
    min(allowance, @ordinary_frame.grid.capacity()),
    @ordinary_frame.grid.tile.area(),
  )
}

fn split_on(
  side: Side,
  window: Extent,
  rules: Rules,
  panel: Panel,
  allowance: Size,
  previous_columns: Int?,
) -> Split? {
  require allowance > 0

  claim if result is some(split) {
    split.side == side
      and split.is_sound(window, rules, panel, allowance)
      and split.ordinary_frame.wins_every_tie(
        rules, allowance, previous_columns, split.featured_frame.grid.tile,
      )
  }

  claim every other: Grid {
    if leaves_a_strip(other, side, window, rules, panel) {
      result is some(split)
        and other.tile.width * other.tile.height
          <= split.featured_frame.grid.tile.width * split.featured_frame.grid.tile.height
    }
  }

  featured_frame = try best_featured_frame(side, window, rules, panel)
  start = side.depth(featured_frame.room.extent()) + rules.gap
  room = match side {
    :below => Rect { x: 0, y: start, width: window.width, height: window.height - start }
    :right => Rect { x: start, y: 0, width: window.width - start, height: window.height }
  }

  ordinary_frame = Frame.best(
    room,
    rules,
    allowance,
    previous_columns,
    limit: featured_frame.grid.tile,
  ) else panic("room was left for a tile")
  Split { side, featured_frame, ordinary_frame }
}

// Returns the featured tiles' frame for a strip on this side, or none if there's no room for both.
// It doesn't depend on the members or on what came before, so it stays still as they come and go.
fn best_featured_frame(side: Side, window: Extent, rules: Rules, panel: Panel) -> Frame? {
  claim if result is some(featured_frame) {
    is_featured_place(featured_frame, side, window, rules, panel)
  }

  claim every other: Grid {
    if leaves_a_strip(other, side, window, rules, panel) { result is not none }
  }

  claim if result is some(featured_frame) {
    rules.smallest_tile() is some(smallest)
      and smallest.fits_in(featured_frame.grid.tile)
      and smallest.fits_in(window)
      and side.depth(featured_frame.room.extent()) + rules.gap + side.depth(smallest)
        <= side.depth(window)
  }

  grid = try panel.best_grid(try room_for_featured(side, window, rules), rules)
  lines = if side is :below { grid.rows } else { grid.columns }
  depth = lines * (side.depth(grid.tile) + rules.gap) - rules.gap
  Frame { grid, room: side.with_depth(window, depth).at_origin(), gap: rules.gap }
}

// Returns what's left of the window beyond the least that a strip on this side needs.
fn room_for_featured(side: Side, window: Extent, rules: Rules) -> Extent? {
  smallest = try rules.smallest_tile()
  to_share = side.depth(window) - rules.gap
  reserved = max(side.depth(smallest), to_share * rules.strip_percent / 100)
  side.with_depth(window, try Pixels.of(to_share - reserved))
}

// The length that a strip on this side takes a share of.
fn Side.depth(self, extent: Extent) -> Pixels {
  match self {
    :below => extent.height
    :right => extent.width
  }
}

fn Side.with_depth(self, extent: Extent, depth: Pixels) -> Extent {
  match self {
    :below => Extent { ..extent, height: depth }
    :right => Extent { ..extent, width: depth }
  }
}
