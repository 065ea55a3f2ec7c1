// Terms for the claims in strip.stet.
part of strip

// Where the two frames are.

// The featured tiles are in their place. The strip has all that they leave, and the best grid for
// that room whose tiles are no wider or taller than theirs.
pub spec fn Split.is_sound(
  self,
  window: Extent,
  rules: Rules,
  panel: Panel,
  allowance: Int,
) -> Bool {
  is_featured_place(@featured_frame, @side, window, rules, panel)
    and is_all_beyond(@ordinary_frame.room, @featured_frame.room, @side, window, rules.gap)
    and @ordinary_frame.is_best(rules, allowance, @featured_frame.grid.tile)
}

// The room starts a gap past the other room, and reaches the window's other three edges.
spec fn is_all_beyond(room: Rect, other: Rect, side: Side, window: Extent, gap: Int) -> Bool {
  room.x + room.width == window.width and room.y + room.height == window.height and match side {
    :below => room.x == 0 and room.y == other.y + other.height + gap
    :right => room.y == 0 and room.x == other.x + other.width + gap
  }
}

// It's the best grid that leaves a strip on this side. Its room runs along the opposite edge and is
// just as deep as the grid, which therefore touches that edge and is centered along it.
spec fn is_featured_place(
  featured_frame: Frame,
  side: Side,
  window: Extent,
  rules: Rules,
  panel: Panel,
) -> Bool {
  Frame { grid, room, gap } = featured_frame
  is_on_the_edge = room.x == 0 and room.y == 0 and match side {
    :below => room.width == window.width and room.height == depth_of(grid, side, gap)
    :right => room.height == window.height and room.width == depth_of(grid, side, gap)
  }

  is_on_the_edge
    and gap == rules.gap
    and grid.is_snug(panel.size)
    and leaves_a_strip(grid, side, window, rules, panel)
    and every other: Grid {
      if leaves_a_strip(other, side, window, rules, panel) { panel.prefers(grid, other) }
    }
}

spec fn depth_of(grid: Grid, side: Side, gap: Int) -> Int {
  match side {
    :below => grid.rows * (grid.tile.height + gap) - gap
    :right => grid.columns * (grid.tile.width + gap) - gap
  }
}

// Whether there's room for a strip.

// This grid shows the whole panel, and leaves the strip its share of the window and room for a
// tile.
pub spec fn leaves_a_strip(
  grid: Grid,
  side: Side,
  window: Extent,
  rules: Rules,
  panel: Panel,
) -> Bool {
  to_share = (if side is :below { window.height } else { window.width }) - rules.gap
  left = to_share - depth_of(grid, side, rules.gap)
  panel.is_shown_by(grid, window, rules)
    and left >= to_share * rules.strip_percent / 100
    and any other: Extent {
      rules.allows(other) and (if side is :below { other.height } else { other.width }) <= left
    }
}

pub spec fn has_room_for_a_strip(window: Extent, rules: Rules, panel: Panel) -> Bool {
  any grid: Grid {
    leaves_a_strip(grid, :below, window, rules, panel)
      or leaves_a_strip(grid, :right, window, rules, panel)
  }
}

// Two of this tile fit in the window, side by side or one above the other.
pub spec fn fits_twice(tile: Extent, window: Extent, rules: Rules) -> Bool {
  rules.allows(tile)
    and tile.fits_in(window)
    and (2 * tile.width + rules.gap <= window.width or 2 * tile.height + rules.gap <= window.height)
}

// Which side the strip takes.

// Neither side for the strip would leave a larger featured tile.
pub spec fn Split.has_no_larger_rival(self, window: Extent, rules: Rules, panel: Panel) -> Bool {
  tile = @featured_frame.grid.tile
  every side: Side {
    every other: Grid {
      if leaves_a_strip(other, side, window, rules, panel) {
        other.tile.width * other.tile.height <= tile.width * tile.height
      }
    }
  }
}

// No sound split is better. If one on the other side is as good, this is below.
pub spec fn Split.is_on_the_best_side(
  self,
  window: Extent,
  rules: Rules,
  panel: Panel,
  allowance: Int,
) -> Bool {
  every other: Split {
    if other.is_sound(window, rules, panel, allowance) {
      @is_as_good_as(other, allowance)
        and (other.side == @side or not other.is_as_good_as(self, allowance) or @side == :below)
    }
  }
}

// A larger featured tile comes first, and then a better grid in the strip.
spec fn Split.is_as_good_as(self, other: Split, allowance: Int) -> Bool {
  area = @featured_frame.grid.tile.width * @featured_frame.grid.tile.height
  other_area = other.featured_frame.grid.tile.width * other.featured_frame.grid.tile.height
  area > other_area
    or (area == other_area
      and @ordinary_frame.grid.is_as_good_as(other.ordinary_frame.grid, allowance))
}

// If the strip has left the previous side, then that side has no room for it, or a featured tile
// has over 5% more area than it could have had with the strip there.
pub spec fn Split.moves_only_for_a_real_gain(
  self,
  window: Extent,
  rules: Rules,
  panel: Panel,
  previous_side: Side?,
) -> Bool {
  was = previous_side else return true
  @side == was or every other: Grid {
    if leaves_a_strip(other, was, window, rules, panel) {
      is_much_larger(@featured_frame.grid.tile, other.tile)
    }
  }
}

// Neither side for the strip would give a featured tile over 5% more area.
pub spec fn Split.has_no_much_larger_rival(
  self,
  window: Extent,
  rules: Rules,
  panel: Panel,
) -> Bool {
  every side: Side {
    every other: Grid {
      if leaves_a_strip(other, side, window, rules, panel) {
        not is_much_larger(other.tile, @featured_frame.grid.tile)
      }
    }
  }
}

spec fn is_much_larger(one: Extent, other: Extent) -> Bool {
  100 * one.width * one.height > 105 * other.width * other.height
}
