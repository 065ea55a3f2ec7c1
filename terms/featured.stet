// Terms for the featured tiles, and for how they share the window with a strip.
part of stage

// The number of members whose ids are in the list.
pub spec fn count_named<Id: Key + Copy + Owned>(members: [Member<Id>], ids: [Id]) -> Int {
  members.count(member => ids.has(member.id))
}

// The number of members who are named before this id first is.
spec fn rank_in<Id: Key + Copy + Owned>(ids: [Id], members: [Member<Id>], id: Id) -> Int {
  count_named(members, ids[..ids.find(id) else ids.size])
}

// Each featured tile is on the first page, and has the place in its frame that comes after those of
// the members who are named earlier in the list.
pub spec fn Layout.features_in_order(self, members: [Member<Id>], featured: [Id]) -> Bool {
  count = @featured_count()
  count == count_named(members, featured) and every tile in @tiles {
    if tile.seat is none {
      rank = rank_in(featured, members, tile.id)
      tile.page == 0
        and rank < count
        and @featured_frame is some(featured_frame)
        and count <= featured_frame.grid.capacity()
        and tile.rect == featured_frame.rect(rank, count)
    }
  }
}

// Every place in the featured tiles' frame is taken, up to their number.
pub spec fn Layout.fills_its_featured_frame(self) -> Bool {
  featured_frame = @featured_frame else return true
  count = @featured_count()
  count <= featured_frame.grid.capacity() and every rank in 0..count {
    any tile in @tiles {
      tile.seat is none and tile.rect == featured_frame.rect(rank, count)
    }
  }
}

// Featured tiles are all the same size, and whoever is first named earlier is read earlier.
pub spec fn are_featured_alike_and_in_order<Id: Key + Copy + Owned>(
  tiles: [Tile<Id>],
  featured: [Id],
) -> Bool {
  every one in tiles {
    every other in tiles {
      if one.seat is none and other.seat is none {
        one.rect.extent() == other.rect.extent()
          and featured.find(one.id) is some(at)
          and featured.find(other.id) is some(other_at)
          and (at >= other_at or one.rect.is_read_before(other.rect))
      }
    }
  }
}

// The featured tiles have the best grid that the strip's side allows, and the strip has all that's
// beyond them. With nobody to put in a strip, they have the window to themselves.
pub spec fn Layout.divides_the_window(self, window: Extent, rules: Rules, shape: Ratio?) -> Bool {
  panel = @panel(shape) else return @featured_frame is none and @strip_side is none
  if @seat_count() > 0 {
    return @split() is some(split) and split.is_sound(window, rules, panel, @allowance(rules))
  }

  @strip_side is none
    and @featured_frame is some(featured_frame)
    and featured_frame.room == window.at_origin()
    and featured_frame.gap == rules.gap
    and panel.is_best_shown_by(featured_frame.grid, window, rules)
}

// A strip must stay on the previous side while that has room and the other wouldn't give a featured
// tile over 5% more area. Otherwise it must move.
pub spec fn Layout.keeps_its_side_until_it_must_move(
  self,
  previous: Layout<Id>,
  window: Extent,
  rules: Rules,
  shape: Ratio?,
) -> Bool {
  split = @split() else return true
  @panel(shape) is some(panel)
    and split.moves_only_for_a_real_gain(window, rules, panel, previous.strip_side)
    and split.has_no_much_larger_rival(window, rules, panel)
}

// The other side wouldn't leave larger featured tiles, or ones as large beside a better grid. If
// the sides are as good as each other, the strip is below.
pub spec fn Layout.has_the_best_side(self, window: Extent, rules: Rules, shape: Ratio?) -> Bool {
  split = @split() else return true
  @panel(shape) is some(panel)
    and split.has_no_larger_rival(window, rules, panel)
    and split.is_on_the_best_side(window, rules, panel, @allowance(rules))
}

internal spec fn Layout.panel(self, shape: Ratio?) -> Panel? {
  if @featured_count() > 0 { Panel { size: @featured_count(), shape } } else { none }
}

internal spec fn Layout.split(self) -> Split? {
  Split { side: try @strip_side, featured_frame: try @featured_frame, ordinary_frame: try @frame }
}

spec fn Layout.plan(self) -> Plan {
  Plan { featured_frame: @featured_frame, ordinary_frame: @frame, strip_side: @strip_side }
}
