// A slow reading of README.md and NOTES.md, which together say exactly where every tile goes. It
// tries each tile size in turn, and calls none of the package's code.
import stage { Extent, Layout, Member, Problem, Ratio, Rect, Rules, Side, Tile, no_cap }
import ../helpers { allowed_tiles, featured_tiles }

data Plan { columns: Int, rows: Int, tile: Extent, room: Rect }

fn Plan.merit(self, count: Int) -> (Int, Int) {
  (min(count, @columns * @rows), @tile.width * @tile.height)
}

// Returns every way to lay out tiles of these sizes that leaves no row or column empty.
fn plans_for(tiles: [Extent], room: Rect, rules: Rules, count: Int) -> List<Plan> {
  var plans = List<Plan>()
  for tile in tiles {
    across = (room.width + rules.gap) / (tile.width + rules.gap)
    down = (room.height + rules.gap) / (tile.height + rules.gap)
    if down == 0 { continue }
    for columns in 1..=min(across, count) {
      plans.push(Plan { columns, rows: min(down, count.ceil_div(columns)), tile, room })
    }
  }

  plans
}

fn best_plan(room: Rect, limit: Extent, rules: Rules, count: Int, previous_columns: Int?) -> Plan? {
  plans_for(allowed_tiles(rules, limit), room, rules, count).max_by(plan => {
    (plan.merit(count), previous_columns == plan.columns, -plan.rows, -plan.columns)
  })
}

// The featured members' ids, in the order of their tiles.
data Panel { ids: List<Int>, shape: Ratio? }

fn panel_of(members: [Member<Int>], featured: [Int], shape: Ratio?) -> Panel {
  var ids = List<Int>()
  for id in featured {
    if members.any(member => member.id == id) and not ids.has(id) { ids.push(id) }
  }

  Panel { ids, shape }
}

fn Panel.plan(self, size: Extent, rules: Rules) -> Plan? {
  plans_for(featured_tiles(rules, @shape, size), rect_of(size), rules, @ids.size)
    .filter(plan => plan.columns * plan.rows >= @ids.size)
    .max_by(plan => (plan.tile.width * plan.tile.height, -plan.rows, -plan.columns))
}

fn Panel.tiles(self, plan: Plan, rules: Rules) -> List<Tile<Int>> {
  rects = plan.pages(@ids.size, @ids.size, rules.gap)[0]
  List.filled_by(@ids.size, at => Tile { id: @ids[at], page: 0, rect: rects[at], seat: none })
}

fn rect_of(size: Extent) -> Rect { Rect { x: 0, y: 0, width: size.width, height: size.height } }

// Returns the rectangles of each page, in reading order.
fn Plan.pages(self, count: Int, page_size: Int, gap: Int) -> List<List<Rect>> {
  Extent { width, height } = @tile
  var pages = List<List<Rect>>(), left = count
  while left > 0 {
    var page = List<Rect>()
    var y = @room.y + (@room.height - @rows * height - (@rows - 1) * gap) / 2
    for _ in 0..@rows {
      in_row = min(min(left, @columns), page_size - page.size)
      var x = @room.x + (@room.width - in_row * width - (in_row - 1) * gap) / 2
      for _ in 0..in_row {
        page.push(Rect { x, y, width, height })
        x += width + gap
      }

      left -= in_row
      y += height + gap
    }

    pages.push(page)
  }

  pages
}

data Division { side: Side, featured: Plan, plan: Plan }

fn Division.area(self) -> Int { @featured.tile.width * @featured.tile.height }

fn divide(
  side: Side,
  window: Extent,
  rules: Rules,
  panel: Panel,
  count: Int,
  columns: Int?,
) -> Division? {
  tiles = allowed_tiles(rules, window)
  shared = (if side is :below { window.height } else { window.width }) - rules.gap
  least = try tiles.map(tile => if side is :below { tile.height } else { tile.width }).min()
  most = shared - max(least, shared * rules.strip_percent / 100)
  if most < 0 { return none }
  usable = if side is :below {
    Extent { ..window, height: most }
  } else {
    Extent { ..window, width: most }
  }

  featured = try panel.plan(usable, rules)
  width = featured.columns * featured.tile.width + (featured.columns - 1) * rules.gap
  height = featured.rows * featured.tile.height + (featured.rows - 1) * rules.gap
  (block, room) = match side {
    :below => (
      Rect { x: 0, y: 0, width: window.width, height },
      Rect { x: 0, y: height + rules.gap, width: window.width, height: shared - height },
    )
    :right => (
      Rect { x: 0, y: (window.height - height) / 2, width, height },
      Rect { x: width + rules.gap, y: 0, width: shared - width, height: window.height },
    )
  }

  plan = best_plan(room, featured.tile, rules, count, columns) else panic("a strip holds a tile")
  Division { side, featured: Plan { ..featured, room: block }, plan }
}

fn best_division(
  window: Extent,
  rules: Rules,
  panel: Panel,
  count: Int,
  previous_side: Side?,
  previous_columns: Int?,
) -> Division? {
  divisions =
    Side.all.filter_map(side => divide(side, window, rules, panel, count, previous_columns))
  if divisions.first_where(one => previous_side == one.side) is some(kept)
      and divisions.all(one => 100 * one.area() <= 105 * kept.area()) {
    return kept
  }

  divisions.max_by(one => (one.area(), one.plan.merit(count), one.side == :below))
}

data Sitter { id: Int, priority: Int, previous_seat: Size? }

// Among equals, whoever is on the first page keeps it, and then it goes to someone who has to move.
fn standing(sitters: [Sitter], seat: Size, page_size: Int) -> (Int, Bool, Bool, Int) {
  has_stayed = sitters[seat].previous_seat == seat
  (sitters[seat].priority, has_stayed and seat < page_size, not has_stayed, -seat)
}

// Returns the ids in the order of their seats.
fn seating(members: [Member<Int>], previous: Layout<Int>, page_size: Int) -> List<Int> {
  everyone = members.map(member => Sitter {
    id: member.id,
    priority: member.priority,
    previous_seat: previous.tiles.first_where(tile => tile.id == member.id)?.seat,
  })

  var waiting = everyone
    .filter(one => not (one.previous_seat is some(seat) and seat < members.size))
    .sorted_by(one => -one.priority)
  var sitters = List<Sitter>()
  for seat in 0..members.size {
    sitters.push(copy everyone.first_where(one => one.previous_seat == seat) else waiting.remove(0))
  }

  seats = List<Size>.filled_by(members.size, seat => seat)
  standings = seats.map(seat => standing(sitters, seat, page_size))
  var first = seats.filter(seat => seat < page_size)
  var later = seats.filter(seat => seat >= page_size)
  while first.min_by(seat => standings[seat]) is some(low)
      and later.max_by(seat => standings[seat]) is some(high)
      and standings[low] < standings[high] {
    sitters.swap(low, high)
    first.retain(seat => seat != low)
    later.retain(seat => seat != high)
  }

  sitters.map(one => one.id)
}

fn is_within_the_cap(rules: Rules, in_view: Int) -> Bool {
  rules.tile_cap == no_cap or in_view <= rules.tile_cap
}

// Returns how many of the others can be added to the featured tiles without going over the cap.
fn allowance(rules: Rules, featured: Int, others: Int) -> Int {
  var added = 0
  while added < others and is_within_the_cap(rules, featured + added + 1) { added += 1 }
  added
}

// Returns the problem with a crowd whose ids differ, if there is one.
pub fn expected_problem(
  window: Extent,
  rules: Rules,
  members: [Member<Int>],
  featured: [Int],
  shape: Ratio?,
) -> Problem? {
  if members.is_empty() { return none }
  if allowed_tiles(rules, window).is_empty() { return :window_too_small }
  panel = panel_of(members, featured, shape)
  if panel.ids.is_empty() { return none }
  if panel.plan(window, rules) is none { return :no_room_for_featured }
  others = members.size - panel.ids.size
  if others > 0 and best_division(window, rules, panel, others, none, none) is none {
    return :no_room_for_strip
  }

  if not is_within_the_cap(rules, panel.ids.size + min(others, 1)) { return :cap_too_low }
  none
}

// Returns the tiles of each page in reading order, for a crowd that the window has room for.
pub fn expected_pages(
  window: Extent,
  rules: Rules,
  members: [Member<Int>],
  previous: Layout<Int>,
  featured: [Int],
  shape: Ratio?,
) -> List<List<Tile<Int>>> {
  if members.is_empty() { return [] }
  columns = previous.frame?.grid.columns
  panel = panel_of(members, featured, shape)
  allowed = allowance(rules, panel.ids.size, members.size - panel.ids.size)
  if panel.ids.is_empty() {
    plan = best_plan(rect_of(window), window, rules, allowed, columns) else panic("there's room")
    return ordinary_pages(plan, allowed, rules, members, previous)
  }

  others = members.filter(member => not featured.has(member.id))
  if others.is_empty() {
    return [panel.tiles(panel.plan(window, rules) else panic("there's room"), rules)]
  }

  division = best_division(window, rules, panel, allowed, previous.strip_side, columns)
    else panic("there's room")
  var pages = ordinary_pages(division.plan, allowed, rules, others, previous)
  pages[0] = panel.tiles(division.featured, rules) + pages[0]
  pages
}

fn ordinary_pages(
  plan: Plan,
  allowed: Int,
  rules: Rules,
  members: [Member<Int>],
  previous: Layout<Int>,
) -> List<List<Tile<Int>>> {
  page_size = min(allowed, plan.columns * plan.rows)
  ids = seating(members, previous, page_size)
  var pages = List<List<Tile<Int>>>(), seat = 0
  for page, rects in plan.pages(members.size, page_size, rules.gap) {
    pages.push([])
    for rect in rects {
      pages[page].push(Tile { id: ids[seat], page, rect, seat })
      seat += 1
    }
  }

  pages
}
