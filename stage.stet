// Sizes a gallery of equal tiles to fill a window, with paging and seats that change little as
// members come and go. Call `arrange` whenever anything changes, and pass it its last result.

pub module

part lineup, plan, tiles

// The spec functions that the claims below are written in. None of them is compiled.
part terms/cap
part terms/failures
part terms/featured
part terms/lineup
part terms/pages
part terms/seating
part terms/sizes

// The lemmas that their proofs use.
part lemmas/arrange, lemmas/pages, lemmas/seating, lemmas/tiles

// A layout is worked out on every resize, so no window or crowd may crash the caller.
must not panic

import ./frame
import ./grid
import ./panel { Panel }
import ./seating { Request, is_in }
import ./shape { no_limit }
import ./strip { Split }

pub type Pixels = shape.Pixels
pub type Length = shape.Length
pub type Extent = shape.Extent
pub type Rect = shape.Rect
pub type Ratio = shape.Ratio
pub type StripPercent = shape.StripPercent
pub type TileCap = shape.TileCap
pub type Rules = shape.Rules
pub type Grid = grid.Grid
pub type Frame = frame.Frame
pub type Side = strip.Side

// The `tile_cap` of rules that don't give one. Give it to lift a cap.
pub const no_cap: TileCap = shape.no_cap

// A higher priority is more important.
pub data Member<Id: Key + Copy + Owned> { id: Id, priority: Int = 0 }

pub data Tile<Id: Key + Copy + Owned> {
  id: Id,
  // Pages are numbered from 0. Featured tiles are on page 0.
  page: Size,
  rect: Rect,
  // Seats run from 0 in reading order, on through the pages. A featured tile has none.
  seat: Size?,
}

pub fn Tile.is_featured(self) -> Bool { @seat is none }

pub type Layout<Id: Key + Copy + Owned> {
  // One for each member, in the order that the members were given.
  pub readonly tiles: List<Tile<Id>>,
  pub readonly page_count: Size,
  // The grid of the ordinary tiles and its part of the window, if there are any such tiles.
  pub readonly frame: Frame?,
  // Where that part is, if it shares the window with featured tiles.
  pub readonly strip_side: Side?,
  // The grid of the featured tiles and its part of the window, if there are any such tiles.
  pub readonly featured_frame: Frame?,
}
  claim @tiles.all_distinct(tile => tile.id) and have_their_own_seats(@tiles)

pub type Problem =
  // The member at this position in the list has the id of an earlier one.
  | duplicate_id(Size)
  | window_too_small
  | no_room_for_featured
  | no_room_for_strip
  // The featured tiles would go over the cap, or leave none of it for those who need a strip.
  | cap_too_low

Problem is Shown {
  fn text(self) -> Text {
    match self {
      :duplicate_id(at) => "the member at position {at} has the id of an earlier one"
      :window_too_small => "the window has no room for a tile of the minimum size"
      :no_room_for_featured => "the window has no room for the featured tiles"
      :no_room_for_strip => "the window has no room for a strip beside the featured tile"
      :cap_too_low => "the cap on tiles in view is too low to feature that many members"
    }
  }
}

// Returns the layout of an empty stage, which is the previous layout for a first call.
pub fn Layout.new() -> Layout<Id> {
  Layout { tiles: [], page_count: 0, frame: none, strip_side: none, featured_frame: none }
}

// Returns the tiles whose place is on a page, in reading order with any featured tiles first. There
// are none for a page that doesn't exist.
pub fn Layout.page(self, number: Int) -> List<Tile<Id>> {
  claim is_permutation(result, @tiles.filter(tile => tile.page == number))
  claim are_in_seat_order(result)

  in_reading_order(@tiles.filter(tile => tile.page == number))
}

// Returns the tiles to draw while a page is open: its own, and the featured tiles, which every page
// leaves room for.
pub fn Layout.visible(self, number: Int) -> List<Tile<Id>> {
  claim is_permutation(result, @tiles.filter(tile => tile.page == number or tile.seat is none))
  claim are_in_seat_order(result)

  in_reading_order(@tiles.filter(tile => tile.page == number or tile.is_featured()))
}

fn in_reading_order<Id: Key + Copy + Owned>(tiles: [Tile<Id>]) -> List<Tile<Id>> {
  tiles.sorted_by(tile => tile.seat else corner_order(tile.rect))
}

// Orders featured tiles from the top down and then from left to right. It's negative, so they come
// before every seat, and it's one number because a tuple would slow down a huge page by a fifth.
fn corner_order(rect: Rect) -> Int { (rect.y - (1 << 31)) * (1 << 31) + rect.x }

// Gives every member a tile, moving as few as it can from their seats in the previous layout. If
// the featured id isn't a member's, as when that member has just left, no tile is featured.
pub fn arrange<Id: Key + Copy + Owned>(
  window: Extent,
  rules: Rules,
  members: [Member<Id>],
  previous: Layout<Id>,
  featured: Id? = none,
) -> Layout<Id> fails Problem {
  spec list = as_list(featured)
  claim if succeeds {
    result == arrange_featuring(window, rules, members, previous, list)
  }

  claim if succeeds {
    result.featured_count() <= 1 and result.is_not_held_back(previous, rules)
  } by {
    one_holds_nobody_back(result, previous, window, rules)
  }

  claim fails == not can_feature_one(window, rules, members, featured)
  claim (fails :duplicate_id(_)) == not members.all_distinct(member => member.id)
  claim if fails :duplicate_id(at) { is_first_repeat(members, at) }
  claim (fails :window_too_small)
    == (members.all_distinct(member => member.id)
      and not can_feature_one(window, rules, members, none))
  claim never (fails :no_room_for_featured)
  claim terminates

  proof featuring_one_needs_room_for_two(window, rules, members, featured)
  arrange_featuring(window, rules, members, previous, as_list(featured))
}

fn as_list<Id: Key + Copy + Owned>(id: Id?) -> List<Id> {
  if id is some(only) { [only] } else { [] }
}

// Does the same for any number of featured members, whose tiles run in the order of the list. An id
// that isn't a member's is skipped, as is a repeat. A shape, such as a shared screen's, gives those
// tiles its proportions in place of the ordinary range.
pub fn arrange_featuring<Id: Key + Copy + Owned>(
  window: Extent,
  rules: Rules,
  members: [Member<Id>],
  previous: Layout<Id>,
  featured: [Id],
  shape: Ratio? = none,
) -> Layout<Id> fails Problem {
  // Failures, in the order that they're reported. `:no_room_for_strip` is the one that's left.
  spec ids_differ = members.all_distinct(member => member.id)
  spec fits_one = members.size == 0 or has_room_for_a_tile(window, rules)
  claim terminates
  claim fails == not can_be_arranged(window, rules, members, featured, shape)
  claim (fails :duplicate_id(_)) == not ids_differ
  claim if fails :duplicate_id(at) { is_first_repeat(members, at) }
  claim (fails :window_too_small) == (ids_differ and not fits_one)
  claim (fails :no_room_for_featured)
    == (ids_differ
      and fits_one
      and not has_room_to_feature(window, rules, count_named(members, featured), shape))
  claim (fails :cap_too_low)
    == (can_be_arranged_but_for_the_cap(window, rules, members, featured, shape)
      and not cap_is_enough(rules, members.size, count_named(members, featured)))

  // Pages and the cap.
  claim if succeeds { result.has_one_place_each(members, featured) }
  claim if succeeds { result.follows_from_its_seats(rules) }
  claim if succeeds { are_seated_in_reading_order(result.tiles) }
  claim if succeeds { result.fills_its_pages(rules) } by { no_page_is_empty(result, rules) }
  claim if succeeds {
    result.in_view(0) == result.featured_count() + result.page_size(rules)
  } by {
    the_first_page_shows_a_page_of_seats(result, rules)
  }

  claim if succeeds { result.keeps_within(rules.tile_cap) } by {
    no_page_is_too_full(result, rules)
  }

  // This repeats the body for the law `add_a_cap`, which needs two calls with the same frames and
  // page size to return the same tiles. The other claims leave ties between seatings open. Keep it
  // above those below, or a caller whose ids are arrays can't be released.
  claim if succeeds {
    named = line_up(members, featured)
    result.tiles == all_tiles(members, named, result.plan(), result.page_size(rules), previous)
  }

  // Featured tiles, and the strip beside them.
  claim if succeeds { result.features_in_order(members, featured) }
  claim if succeeds { result.fills_its_featured_frame() }
  claim if succeeds { are_featured_alike_and_in_order(result.tiles, featured) }
  claim if succeeds { result.divides_the_window(window, rules, shape) }
  claim if succeeds {
    result.keeps_its_side_until_it_must_move(previous, window, rules, shape)
  }

  claim if succeeds and previous.strip_side is none {
    result.has_the_best_side(window, rules, shape)
  }

  // Sizes.
  claim if succeeds { result.fits(window, rules, shape) } by {
    the_strip_is_clear_of_the_featured_tiles(result, members, featured, window, rules, shape)
  }

  claim if succeeds { result.has_the_largest_equal_tiles(window, rules) }
  claim if succeeds { result.breaks_ties_by(previous, rules) }

  // Who sits where.
  claim if succeeds { result.shows_the_most_important_first(members) }
  claim if succeeds { result.moves_few(members, previous, rules) }
  claim if succeeds { result.moves_the_fewest(members, previous, featured, rules) } by {
    no_seating_moves_fewer(result, members, previous, featured, rules)
  }

  lineup = line_up(members, featured)
  if members.is_empty() { return Layout.new() }

  crowd = Crowd { featured: lineup.size, ordinary: members.size - lineup.size, shape }
  plan = crowd.plan(window, rules, previous.strip_side, previous.frame?.grid.columns)
  page_size = min(crowd.allowance(rules), plan.ordinary_frame?.grid.capacity() else 0)
  tiles = all_tiles(members, lineup, plan, page_size, previous)
  proof featured_tiles_keep_the_rules(tiles, lineup, members, featured, plan)
  Layout {
    tiles,
    page_count: if crowd.ordinary == 0 { 1 } else { frame.count_pages(crowd.ordinary, page_size) },
    frame: plan.ordinary_frame,
    strip_side: plan.strip_side,
    featured_frame: plan.featured_frame,
  }
}
