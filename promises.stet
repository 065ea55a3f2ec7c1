// The terms that `arrange` and `arrange_featuring` make their claims in. None of this is compiled.
part of stage

// There's a tile for each member and no other, on a page that exists. A tile is featured just if
// the list has its id.
pub spec fn Layout.has_one_place_each(self, members: [Member<Id>], featured: [Id]) -> Bool {
  @tiles.size == members.size and every i, tile in @tiles {
    tile.id == members[i].id
      and tile.page < @page_count
      and (tile.seat is none) == featured.has(tile.id)
  }
}

// Whichever page is open, no more tiles are in view than the cap.
pub spec fn Layout.keeps_within(self, cap: Int) -> Bool {
  every number: Int { @in_view(number) <= cap }
}

pub spec fn Layout.in_view(self, number: Int) -> Int {
  @tiles.count(tile => tile.page == number or tile.seat is none)
}

// How many of the ordinary tiles the cap lets a page hold.
pub spec fn Layout.allowance(self, rules: Rules) -> Int {
  if rules.tile_cap == no_cap { return @seat_count() }
  min(@seat_count(), rules.tile_cap - @featured_count())
}

// The number of ordinary tiles on a full page.
pub spec fn Layout.page_size(self, rules: Rules) -> Int {
  ordinary_frame = @frame else return 0
  min(@allowance(rules), ordinary_frame.grid.columns * ordinary_frame.grid.rows)
}

// Every ordinary tile has the size of the best grid for as many as the cap allows. Its room is the
// whole window unless a tile is featured. None is wider or taller than a featured tile.
pub spec fn Layout.has_the_largest_equal_tiles(self, window: Extent, rules: Rules) -> Bool {
  ordinary_frame = @frame else return @tiles.all(tile => tile.seat is none)
  has_featured = @tiles.any(tile => tile.seat is none)
  ordinary_frame.is_best(rules, @allowance(rules), @limit())
    and (has_featured or ordinary_frame.room == window.at_origin())
    and every tile in @tiles {
      if tile.seat is none {
        ordinary_frame.grid.tile.fits_in(tile.rect.extent())
      } else {
        tile.rect.extent() == ordinary_frame.grid.tile
      }
    }
}

// Every tile is of an allowed size, is in the window, and keeps its distance from the others.
pub spec fn Layout.fits(self, window: Extent, rules: Rules, shape: Ratio?) -> Bool {
  are_apart(@tiles, rules.gap) and every tile in @tiles {
    size = tile.rect.extent()
    tile.rect.is_inside(window.at_origin())
      and size.width >= rules.min_width
      and size.height >= rules.min_height
      and if tile.seat is none {
        @panel(shape) is some(panel) and panel.allows(size, rules)
      } else {
        rules.allows(size)
      }
  }
}

pub spec fn Layout.shows_the_most_important_first(self, members: [Member<Id>]) -> Bool {
  are_by_importance(@tiles, members)
}

// A tile's page and rectangle depend only on its seat, the frame and the page size, so whoever
// keeps all three stays still.
pub spec fn Layout.follows_from_its_seats(self, rules: Rules) -> Bool {
  ordinary_frame = @frame else return @tiles.all(tile => tile.seat is none)
  are_in_their_seats(@tiles, ordinary_frame, @seat_count(), @page_size(rules))
}

// Every seat is taken, each page is full before the next begins, and no page is empty.
pub spec fn Layout.fills_its_pages(self, rules: Rules) -> Bool {
  if @frame is none { return @page_count == min(1, @tiles.size) }
  page_size = @page_size(rules)
  page_size > 0
    and (every seat in 0..@seat_count() {
      any tile in @tiles { tile.seat == seat and tile.page == seat / page_size }
    })
    and every number in 0..@page_count {
      any tile in @tiles { tile.seat is not none and tile.page == number }
    }
}

// Each featured tile is on the first page, and has the place in its frame that comes after those of
// the members who are named earlier in the list.
pub spec fn Layout.features_in_order(self, members: [Member<Id>], featured: [Id]) -> Bool {
  count = @featured_count()
  count == count_named(members, featured) and every tile in @tiles {
    if tile.seat is none {
      rank = rank_in(featured, members, tile.id)
      tile.page == 0
        and rank < count
        and @featured_frame is some(featured_frame)
        and count <= featured_frame.grid.capacity()
        and tile.rect == featured_frame.rect(rank, count)
    }
  }
}

// Every place in the featured tiles' frame is taken, up to their number.
pub spec fn Layout.fills_its_featured_frame(self) -> Bool {
  featured_frame = @featured_frame else return true
  count = @featured_count()
  count <= featured_frame.grid.capacity() and every rank in 0..count {
    any tile in @tiles {
      tile.seat is none and tile.rect == featured_frame.rect(rank, count)
    }
  }
}

// Featured tiles are all the same size, and whoever is first named earlier is read earlier.
pub spec fn are_featured_alike_and_in_order<Id: Key + Copy + Owned>(
  tiles: [Tile<Id>],
  featured: [Id],
) -> Bool {
  every one in tiles {
    every other in tiles {
      if one.seat is none and other.seat is none {
        one.rect.extent() == other.rect.extent()
          and featured.find(one.id) is some(at)
          and featured.find(other.id) is some(other_at)
          and (at >= other_at or one.rect.is_read_before(other.rect))
      }
    }
  }
}

// The number of members whose ids are in the list.
pub spec fn count_named<Id: Key + Copy + Owned>(members: [Member<Id>], ids: [Id]) -> Int {
  members.count(member => ids.has(member.id))
}

// The number of members who are named before this id first is.
spec fn rank_in<Id: Key + Copy + Owned>(ids: [Id], members: [Member<Id>], id: Id) -> Int {
  count_named(members, ids[..ids.find(id) else ids.size])
}

// The featured tiles have the best grid that the strip's side allows, and the strip has all that's
// beyond them. With nobody to put in a strip, they have the window to themselves.
pub spec fn Layout.divides_the_window(self, window: Extent, rules: Rules, shape: Ratio?) -> Bool {
  panel = @panel(shape) else return @featured_frame is none and @strip_side is none
  if @seat_count() > 0 {
    return @split() is some(split) and split.is_sound(window, rules, panel, @allowance(rules))
  }

  @strip_side is none
    and @featured_frame is some(featured_frame)
    and featured_frame.room == window.at_origin()
    and featured_frame.gap == rules.gap
    and panel.is_best_shown_by(featured_frame.grid, window, rules)
}

// A strip must stay on the previous side while that has room and the other wouldn't give a featured
// tile over 5% more area. Otherwise it must move.
pub spec fn Layout.keeps_its_side_until_it_must_move(
  self,
  previous: Layout<Id>,
  window: Extent,
  rules: Rules,
  shape: Ratio?,
) -> Bool {
  split = @split() else return true
  @panel(shape) is some(panel)
    and split.moves_only_for_a_real_gain(window, rules, panel, previous.strip_side)
    and split.has_no_much_larger_rival(window, rules, panel)
}

// The other side wouldn't leave larger featured tiles, or ones as large beside a better grid. If
// the sides are as good as each other, the strip is below.
pub spec fn Layout.has_the_best_side(self, window: Extent, rules: Rules, shape: Ratio?) -> Bool {
  split = @split() else return true
  @panel(shape) is some(panel)
    and split.has_no_larger_rival(window, rules, panel)
    and split.is_on_the_best_side(window, rules, panel, @allowance(rules))
}

spec fn Layout.plan(self) -> Plan {
  Plan { featured_frame: @featured_frame, ordinary_frame: @frame, strip_side: @strip_side }
}

internal spec fn Layout.split(self) -> Split? {
  Split { side: try @strip_side, featured_frame: try @featured_frame, ordinary_frame: try @frame }
}

internal spec fn Layout.panel(self, shape: Ratio?) -> Panel? {
  if @featured_count() > 0 { Panel { size: @featured_count(), shape } } else { none }
}

// No ordinary tile may be wider or taller than this.
spec fn Layout.limit(self) -> Extent { @featured_frame?.grid.tile else no_limit }

// Of equally good grids, it has the previous layout's.
pub spec fn Layout.breaks_ties_by(self, previous: Layout<Id>, rules: Rules) -> Bool {
  ordinary_frame = @frame else return true
  ordinary_frame.wins_every_tie(rules, @allowance(rules), previous.frame?.grid.columns, @limit())
}

// The ordinary tiles would have the same grid if they could be larger than a featured tile.
pub spec fn Layout.is_not_held_back(self, previous: Layout<Id>, rules: Rules) -> Bool {
  ordinary_frame = @frame else return true
  ordinary_frame.is_best(rules, @allowance(rules), no_limit)
    and ordinary_frame.wins_every_tie(
      rules,
      @allowance(rules),
      previous.frame?.grid.columns,
      no_limit,
    )
}

pub spec fn Layout.moves_few(
  self,
  members: [Member<Id>],
  previous: Layout<Id>,
  rules: Rules,
) -> Bool {
  if @frame is none { return true }
  move_only_when_needed(@tiles, previous, @page_size(rules), @seat_count())
    and move_only_by_trades(@tiles, members, previous, @seat_count())
    and equals_never_displace(@tiles, members, previous, @page_size(rules), @seat_count())
}

// No other way to seat the members on these pages would take fewer of them out of their seats.
pub spec fn Layout.moves_the_fewest(
  self,
  members: [Member<Id>],
  previous: Layout<Id>,
  featured: [Id],
  rules: Rules,
) -> Bool {
  every rival: Layout<Id> {
    if rival.frame == @frame and rival.is_a_way_to_seat(members, featured, rules) {
      @moves_from(previous) <= rival.moves_from(previous)
    }
  }
}

spec fn Layout.is_a_way_to_seat(self, members: [Member<Id>], featured: [Id], rules: Rules) -> Bool {
  @has_one_place_each(members, featured)
    and @follows_from_its_seats(rules)
    and @shows_the_most_important_first(members)
}

spec fn Layout.moves_from(self, previous: Layout<Id>) -> Int {
  @tiles.count(tile => has_moved(tile, previous))
}

spec fn has_moved<Id: Key + Copy + Owned>(tile: Tile<Id>, previous: Layout<Id>) -> Bool {
  previous.seat_of(tile.id) is some(seat) and tile.seat != seat
}

pub spec fn Layout.featured_count(self) -> Int { @tiles.count(tile => tile.seat is none) }

// The number of ordinary tiles.
pub spec fn Layout.seat_count(self) -> Int { @tiles.size - @featured_count() }

pub spec fn Layout.seat_of(self, id: Id) -> Size? {
  @tiles[try @tiles.find_where(tile => tile.id == id)].seat
}

pub spec fn can_be_arranged<Id: Key + Copy + Owned>(
  window: Extent,
  rules: Rules,
  members: [Member<Id>],
  featured: [Id],
  shape: Ratio?,
) -> Bool {
  can_be_arranged_but_for_the_cap(window, rules, members, featured, shape)
    and cap_is_enough(rules, members.size, count_named(members, featured))
}

// It covers the featured tiles, and one more if anyone isn't featured.
pub spec fn cap_is_enough(rules: Rules, members: Int, featured: Int) -> Bool {
  rules.tile_cap == no_cap or featured + Int(members > featured) <= rules.tile_cap
}

// The ids differ, and the window has room for an ordinary tile, for the featured ones, and for a
// strip if there's to be one.
pub spec fn can_be_arranged_but_for_the_cap<Id: Key + Copy + Owned>(
  window: Extent,
  rules: Rules,
  members: [Member<Id>],
  featured: [Id],
  shape: Ratio?,
) -> Bool {
  if not members.all_distinct(member => member.id) { return false }
  if members.size == 0 { return true }
  size = count_named(members, featured)
  has_room_for_a_tile(window, rules)
    and has_room_to_feature(window, rules, size, shape)
    and (size == 0
      or size == members.size
      or (size <= 1 << 56 and strip.has_room_for_a_strip(window, rules, Panel { size, shape })))
}

pub spec fn has_room_for_a_tile(window: Extent, rules: Rules) -> Bool {
  any tile: Extent { rules.allows(tile) and tile.fits_in(window) }
}

pub spec fn has_room_to_feature(window: Extent, rules: Rules, size: Int, shape: Ratio?) -> Bool {
  size <= 0
    or (size <= 1 << 56
      and any grid: Grid { Panel { size, shape }.is_shown_by(grid, window, rules) })
}

// The ids differ, and the window has room for one tile. If there's to be a strip, both the window
// and the cap have room for two.
pub spec fn can_feature_one<Id: Key + Copy + Owned>(
  window: Extent,
  rules: Rules,
  members: [Member<Id>],
  featured: Id?,
) -> Bool {
  if not members.all_distinct(member => member.id) { return false }
  if members.size == 0 { return true }
  if members.size > 1 and members.any(member => featured == member.id) {
    return rules.tile_cap != 1 and any tile: Extent { strip.fits_twice(tile, window, rules) }
  }

  has_room_for_a_tile(window, rules)
}

pub spec fn is_first_repeat<Id: Key + Copy + Owned>(members: [Member<Id>], at: Int) -> Bool {
  0 <= at < members.size
    and members[..at].all_distinct(member => member.id)
    and members[..at].any(member => member.id == members[at].id)
}

spec fn have_their_own_seats<Id: Key + Copy + Owned>(tiles: [Tile<Id>]) -> Bool {
  every i, tile in tiles {
    every j in 0..i { tile.seat is none or tiles[j].seat != tile.seat }
  }
}

// Tiles that can be seen together are at least the gap apart.
spec fn are_apart<Id: Key + Copy + Owned>(tiles: [Tile<Id>], gap: Int) -> Bool {
  every i, one in tiles {
    every j, other in tiles {
      if i != j and (one.page == other.page or one.seat is none) {
        one.rect.is_clear_of(other.rect, gap)
      }
    }
  }
}

// The ordinary tiles of a page are at least the gap apart.
spec fn are_seated_apart<Id: Key + Copy + Owned>(tiles: [Tile<Id>], gap: Int) -> Bool {
  every i, one in tiles {
    every j, other in tiles {
      if i != j and one.seat is not none and other.seat is not none and one.page == other.page {
        one.rect.is_clear_of(other.rect, gap)
      }
    }
  }
}

// Nobody on a later page is more important than an ordinary tile's member on the first.
spec fn are_by_importance<Id: Key + Copy + Owned>(
  tiles: [Tile<Id>],
  members: [Member<Id>],
) -> Bool {
  tiles.size == members.size and every i, first in tiles {
    every j, later in tiles {
      if first.seat is not none and first.page == 0 and later.page > 0 {
        members[i].priority >= members[j].priority
      }
    }
  }
}

spec fn are_in_their_seats<Id: Key + Copy + Owned>(
  tiles: [Tile<Id>],
  ordinary_frame: Frame,
  seat_count: Int,
  page_size: Int,
) -> Bool {
  0 < page_size <= ordinary_frame.grid.capacity()
    and seat_count <= tiles.size
    and tiles.size <= 1 << 56
    and every tile in tiles {
      if tile.seat is some(seat) {
        seat < seat_count
          and tile.page == ordinary_frame.place(seat, seat_count, page_size).page
          and tile.rect == ordinary_frame.place(seat, seat_count, page_size).rect
      }
    }
}

// A later seat is further along the same row, in a lower row, or on a later page.
pub spec fn are_seated_in_reading_order<Id: Key + Copy + Owned>(tiles: [Tile<Id>]) -> Bool {
  every one in tiles {
    every other in tiles {
      if 0 <= position(one) < position(other) {
        one.page < other.page or (one.page == other.page and one.rect.is_read_before(other.rect))
      }
    }
  }
}

// Tiles without seats come first, from the top down and then from left to right.
pub spec fn are_in_seat_order<Id: Key + Copy + Owned>(tiles: [Tile<Id>]) -> Bool {
  every i, tile in tiles {
    every j in 0..i {
      earlier = tiles[j]
      position(earlier) <= position(tile)
        and (tile.seat is not none
          or (earlier.rect.y, earlier.rect.x) <= (tile.rect.y, tile.rect.x))
    }
  }
}

// A featured tile comes before every seat.
spec fn position<Id: Key + Copy + Owned>(tile: Tile<Id>) -> Int { tile.seat else -1 }

// A member whose seat still exists leaves it only to go onto the first page, or off it.
spec fn move_only_when_needed<Id: Key + Copy + Owned>(
  tiles: [Tile<Id>],
  previous: Layout<Id>,
  page_size: Int,
  seat_count: Int,
) -> Bool {
  every tile in tiles {
    if tile.seat is some(now)
        and previous.seat_of(tile.id) is some(before)
        and before < seat_count {
      now == before or (now < page_size) != (before < page_size)
    }
  }
}

// If everyone's seat still exists, each move is half of a trade with someone of another priority.
spec fn move_only_by_trades<Id: Key + Copy + Owned>(
  tiles: [Tile<Id>],
  members: [Member<Id>],
  previous: Layout<Id>,
  seat_count: Int,
) -> Bool {
  can_all_stay = every tile in tiles {
    tile.seat is none or (previous.seat_of(tile.id) is some(seat) and seat < seat_count)
  }

  tiles.size == members.size
    and (not can_all_stay or every i, tile in tiles {
      tile.seat is none or tile.seat == previous.seat_of(tile.id) or any j, other in tiles {
        tile.seat == previous.seat_of(other.id)
          and other.seat == previous.seat_of(tile.id)
          and members[i].priority != members[j].priority
      }
    })
}

// Whoever comes and goes, a member gives up its seat to cross the edge of the first page only if
// every equal on the side that it left is still in its own seat.
spec fn equals_never_displace<Id: Key + Copy + Owned>(
  tiles: [Tile<Id>],
  members: [Member<Id>],
  previous: Layout<Id>,
  page_size: Int,
  seat_count: Int,
) -> Bool {
  tiles.size == members.size and every i, first in tiles {
    every j, later in tiles {
      if is_in(first.seat, 0, page_size)
          and is_in(later.seat, page_size, seat_count)
          and members[i].priority == members[j].priority {
        first_was = previous.seat_of(first.id)
        later_was = previous.seat_of(later.id)
        (first.seat == first_was or not is_in(later_was, 0, page_size))
          and (later.seat == later_was or not is_in(first_was, page_size, seat_count))
      }
    }
  }
}
