// Runs generated meetings through the package as a user would, and checks every layout.
import stage {
  Extent, Layout, Member, Problem, Ratio, Rect, Rules, Tile, TileCap, arrange, arrange_featuring,
  no_cap,
}
import ../helpers {
  SmallRules, SmallShape, SmallSide, allowed_tiles, is_allowed, is_featured_size, ratio_of,
}
import ./model
import ./moves

type Id = Int where 0 <= it <= 11
type Level = Int where 0 <= it <= 3
type SmallCap = Int where 1 <= it <= 13

type Event =
  | join(Id, Level)
  | leave(Id)
  | set_priority(Id, Level)
  | feature(Id?)
  | feature_all(List<Id>)
  | reshape(SmallShape?)
  | resize(SmallSide, SmallSide)
  | set_cap(SmallCap?)

// Its window and rules are so small that a check can try every tile, and paint every pixel.
data SmallMeeting {
  window: Extent,
  rules: Rules,
  members: List<Member<Int>>,
  featured: List<Int> = [],
  shape: Ratio? = none,
}

fn SmallMeeting.apply(edit self, event: Event) {
  match event {
    :join(id, priority) => if not @members.any(member => member.id == id) {
      @members.push(Member { id, priority })
    }
    :leave(id) => @members.retain(member => member.id != id)
    :set_priority(id, priority) => for edit member in @members {
      if member.id == id { member.priority = priority }
    }
    :feature(id) => @featured = if id is some(only) { [only] } else { [] }
    :feature_all(ids) => @featured = ids.map(id => Int(id))
    :reshape(sides) => @shape = sides.map(ratio_of)
    :resize(width, height) => @window = Extent { width, height }
    :set_cap(cap) => @rules.tile_cap = cap else no_cap
  }
}

fn SmallMeeting.is_plain(self) -> Bool { @featured.size <= 1 and @shape is none }

fn SmallMeeting.arranged(self, previous: Layout<Int>) -> Layout<Int> {
  if @is_plain() {
    return arrange(@window, @rules, @members, previous, @featured.first())
  }

  arrange_featuring(@window, @rules, @members, previous, @featured, @shape)
}

// Returns how many tiles of this size fit in the room.
fn SmallMeeting.capacity(self, room: Extent, tile: Extent) -> Int {
  gap = @rules.gap
  ((room.width + gap) / (tile.width + gap)) * ((room.height + gap) / (tile.height + gap))
}

fn SmallMeeting.problem(self) -> Problem? {
  if not @is_plain() {
    return model.expected_problem(@window, @rules, @members, @featured, @shape)
  }

  if @members.is_empty() { return none }
  most = allowed_tiles(@rules, @window).map(tile => @capacity(@window, tile)).max()
    else return :window_too_small
  needs_strip = @members.size > 1 and @members.any(member => @featured.has(member.id))
  if needs_strip and most < 2 { return :no_room_for_strip }
  if needs_strip and @rules.tile_cap == 1 { :cap_too_low } else { none }
}

fn SmallMeeting.check_places(self, layout: Layout<Int>) {
  pages = List.filled_by(layout.page_count, number => layout.page(number))
  expect not pages.any(page => page.is_empty())
  expect pages.flat_map(page => page.map(tile => tile.id)).sorted()
    == @members.map(member => member.id).sorted()

  // Each tile is painted with its gap, and no pixel may be painted twice.
  for number in 0..layout.page_count {
    expect layout.visible(number).filter(tile => tile.is_featured())
      == pages[0].filter(tile => @featured.has(tile.id))
    var painted = Set<(Int, Int)>()
    for tile in layout.visible(number) {
      rect = tile.rect
      if tile.is_featured() {
        expect is_featured_size(@rules, @shape, rect.width, rect.height)
      } else {
        expect is_allowed(@rules, rect.width, rect.height)
      }

      expect rect.x + rect.width <= @window.width and rect.y + rect.height <= @window.height
      for x in rect.x..rect.x + rect.width + @rules.gap {
        for y in rect.y..rect.y + rect.height + @rules.gap { expect painted.add((x, y)) }
      }
    }
  }
}

fn featured_rects(layout: Layout<Int>) -> List<Rect> {
  layout.page(0).filter(tile => tile.is_featured()).map(tile => tile.rect)
}

fn SmallMeeting.check_sizes(self, layout: Layout<Int>) {
  featured = featured_rects(layout)
  expect featured.all(rect => rect.extent() == featured[0].extent())

  ordinary = layout.tiles.filter(tile => not tile.is_featured())
  size = ordinary.first()?.rect.extent() else return
  expect ordinary.all(tile => tile.rect.extent() == size)

  bottom = featured.map(rect => rect.y + rect.height).max()
  right = featured.map(rect => rect.x + rect.width).max()
  room = match (layout.strip_side, bottom, right) {
    (some(:below), some(edge), _) => Extent {
      ..@window,
      height: @window.height - edge - @rules.gap,
    }
    (some(:right), _, some(edge)) => Extent { ..@window, width: @window.width - edge - @rules.gap }
    else => @window
  }

  most = min(ordinary.size, @rules.tile_cap - featured.size)
  best = allowed_tiles(@rules, room)
    .filter(tile => featured.all(rect => tile.width <= rect.width and tile.height <= rect.height))
    .map(tile => (min(most, @capacity(room, tile)), tile.width * tile.height))
    .max()
  expect best == (ordinary.count(tile => tile.page == 0), size.width * size.height)
}

fn SmallMeeting.check_priorities(self, layout: Layout<Int>) {
  var first = List<Int>(), later = List<Int>()
  for i, tile in layout.tiles {
    if tile.is_featured() { continue }
    if tile.page == 0 { first.push(@members[i].priority) } else { later.push(@members[i].priority) }
  }

  if later.max() is some(highest) { expect first.all(priority => priority >= highest) }
}

fn SmallMeeting.check_against_model(self, previous: Layout<Int>, layout: Layout<Int>) {
  expect List.filled_by(layout.page_count, number => layout.page(number))
    == model.expected_pages(@window, @rules, @members, previous, @featured, @shape)
}

fn most_in_view(layout: Layout<Int>) -> Int {
  List.filled_by(layout.page_count, number => layout.visible(number).size).max() else 0
}

// No page goes over the cap, and a cap that wouldn't be gone over changes nothing.
fn SmallMeeting.check_cap(self, previous: Layout<Int>, layout: Layout<Int>) {
  cap = @rules.tile_cap
  if cap == no_cap { return }
  expect most_in_view(layout) <= cap
  uncapped = SmallMeeting { ..self, rules: Rules { ..@rules, tile_cap: no_cap } }.arranged(previous)
  expect (layout == uncapped) == (most_in_view(uncapped) <= cap)
}

// Neither asking again nor listing the members in another order moves anyone.
fn SmallMeeting.check_is_settled(self, layout: Layout<Int>) {
  expect @arranged(layout) == layout
  reordered = SmallMeeting { ..self, members: @members.reversed() }
  expect reordered.arranged(layout).tiles == layout.tiles.reversed()
}

// Counts the members of both layouts for whom something differs.
fn changes(
  before: Layout<Int>,
  after: Layout<Int>,
  differs: fn(Tile<Int>, Tile<Int>) -> Bool,
) -> Int {
  before.tiles.count(was => after.tiles.any(now => now.id == was.id and differs(was, now)))
}

fn check_moves(event: Event, cap: TileCap, before: Layout<Int>, after: Layout<Int>) {
  if event is :set_priority(id, _) {
    expect after.frame == before.frame and after.strip_side == before.strip_side
    moved = changes(before, after, (was, now) => was != now)
    expect moved == 2 * changes(before, after, (was, now) => was.id == id and was != now)
  }

  (was_featured, is_featured) = (featured_rects(before), featured_rects(after))
  if event is not :resize(_, _) | :reshape(_)
      and was_featured.size == is_featured.size
      and before.strip_side is not none
      and after.strip_side is not none {
    expect after.strip_side == before.strip_side and is_featured == was_featured
  }

  if moves.change_between(before, after) is some(change) {
    expect moves.reseated(before, after).size <= change.most_reseated(cap)
  }
}

fn play(small: SmallRules, window: Extent, founders: [Level], events: [Event]) {
  var meeting = SmallMeeting {
    window,
    rules: small.rules(),
    members: List.filled_by(founders.size, id => Member<Int> { id, priority: founders[id] }),
  }

  // A layout that's refused leaves the last one out of date, so the moves after it aren't counted.
  var layout = Layout<Int>.new(), is_current = false
  for event in events {
    meeting.apply(event)
    next = meeting.arranged(layout) catch problem {
      expect meeting.problem() == problem
      is_current = false
      continue
    }

    expect meeting.problem() is none
    meeting.check_places(next)
    meeting.check_sizes(next)
    meeting.check_priorities(next)
    meeting.check_cap(layout, next)
    meeting.check_against_model(layout, next)
    meeting.check_is_settled(next)
    if is_current { check_moves(event, meeting.rules.tile_cap, layout, next) }
    layout = next
    is_current = true
  }
}

test "every layout of a meeting keeps the rules, and each event moves few" (
  small: SmallRules,
  width: SmallSide,
  height: SmallSide,
  founders: [Level; 8],
  featured: Id?,
  events: List<Event>,
) {
  opening: List<Event> = [:feature(featured)]
  play(small, Extent { width, height }, founders, opening + events)
}

test "a meeting that opens with a panel and a shape keeps the rules, and each event moves few" (
  small: SmallRules,
  width: SmallSide,
  height: SmallSide,
  founders: [Level; 8],
  featured: [Id; 4],
  sides: SmallShape?,
  events: List<Event>,
) {
  opening: List<Event> = [:reshape(sides), :feature_all(copy featured[..])]
  play(small, Extent { width, height }, founders, opening + events)
}

test "a meeting that opens with a cap keeps the rules, and each event moves few" (
  small: SmallRules,
  width: SmallSide,
  height: SmallSide,
  founders: [Level; 12],
  cap: SmallCap,
  featured: Id?,
  events: List<Event>,
) {
  opening: List<Event> = [:set_cap(cap), :feature(featured)]
  play(small, Extent { width, height }, founders, opening + events)
}

// Generated meetings seldom meet a tie between grids or between sides, and this meets many.
fn drag(members: Size, featured: [Int], shape: Ratio?, tile_cap: TileCap = no_cap) {
  (narrowest, widest) = each(((1, 1), (1, 1)), ((1, 2), (2, 1)), ((1, 3), (3, 2)))
  (min_width, min_height, gap) = each((1, 1, 0), (2, 1, 1), (2, 3, 0))
  var meeting = SmallMeeting {
    window: Extent { width: 0, height: 0 },
    rules: Rules {
      narrowest: Ratio { width: narrowest.0, height: narrowest.1 },
      widest: Ratio { width: widest.0, height: widest.1 },
      min_width,
      min_height,
      gap,
      tile_cap,
    },
    members: List.filled_by(members, id => Member<Int> { id, priority: id % 3 }),
    featured,
    shape,
  }

  var layout = Layout<Int>.new()
  for width in 1..=12 {
    for height in 1..=12 {
      meeting.apply(:resize(width, height))
      next = meeting.arranged(layout) catch problem {
        expect meeting.problem() == problem
        continue
      }

      expect meeting.problem() is none
      meeting.check_against_model(Layout.new(), meeting.arranged(Layout.new()))
      meeting.check_against_model(layout, next)
      meeting.check_cap(layout, next)
      layout = next
    }
  }
}

test "a window that's dragged through every small size always has the model's layout" {
  drag(each(1, 3, 5, 8), if each(false, true) { [0] } else { [] }, none)
}

test "a dragged window with a panel or a shape always has the model's layout" {
  shape: Ratio? = each(none, Ratio { width: 1, height: 2 }, Ratio { width: 3, height: 1 })
  featured: List<Int> = each([0], [2, 0], [1, 2, 1, 0], [4, 0, 3, 1, 2])
  drag(each(3, 8), featured, shape)
}

test "a dragged window with a cap always has the model's layout" {
  featured: List<Int> = each([], [0], [2, 0])
  drag(8, featured, none, tile_cap: each(2, 3, 5, 7))
}
