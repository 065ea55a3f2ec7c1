// A slow reading of NOTES.md, which says exactly where every tile goes. It tries each tile size in
// turn, and calls none of the package's code.
import stage { Extent, Layout, Member, Rect, Rules, Side, Tile }
import ../helpers { allowed_tiles }

data Plan { columns: Int, rows: Int, tile: Extent, room: Rect }

fn Plan.merit(self, count: Int) -> (Int, Int) {
  (min(count, @columns * @rows), @tile.width * @tile.height)
}

fn best_plan(room: Rect, rules: Rules, count: Int, previous_columns: Int?) -> Plan? {
  var plans = List<Plan>()
  for tile in allowed_tiles(rules, Extent { width: room.width, height: room.height }) {
    across = (room.width + rules.gap) / (tile.width + rules.gap)
    down = (room.height + rules.gap) / (tile.height + rules.gap)
    for columns in 1..=min(across, count) {
      plans.push(Plan { columns, rows: min(down, count.ceil_div(columns)), tile, room })
    }
  }

  plans.max_by(plan => {
    (plan.merit(count), previous_columns == plan.columns, -plan.rows, -plan.columns)
  })
}

// Returns the rectangles of each page, in reading order.
fn Plan.pages(self, count: Int, gap: Int) -> List<List<Rect>> {
  Extent { width, height } = @tile
  var pages = List<List<Rect>>(), left = count
  while left > 0 {
    var page = List<Rect>()
    var y = @room.y + (@room.height - @rows * height - (@rows - 1) * gap) / 2
    for _ in 0..@rows {
      in_row = min(left, @columns)
      var x = @room.x + (@room.width - in_row * width - (in_row - 1) * gap) / 2
      for _ in 0..in_row {
        page.push(Rect { x, y, width, height })
        x += width + gap
      }

      left -= in_row
      y += height + gap
    }

    pages.push(page)
  }

  pages
}

data Division { side: Side, featured: Rect, plan: Plan }

fn Division.area(self) -> Int { @featured.width * @featured.height }

fn divide(side: Side, window: Extent, rules: Rules, count: Int, columns: Int?) -> Division? {
  tiles = allowed_tiles(rules, window)
  shared = (if side is :below { window.height } else { window.width }) - rules.gap
  least = try tiles.map(tile => if side is :below { tile.height } else { tile.width }).min()
  most = shared - max(least, shared * rules.strip_percent / 100)
  Extent { width, height } = try tiles
    .filter(tile => (if side is :below { tile.height } else { tile.width }) <= most)
    .max_by(tile => tile.width * tile.height)
  (featured, room) = match side {
    :below => (
      Rect { x: (window.width - width) / 2, y: 0, width, height },
      Rect { x: 0, y: height + rules.gap, width: window.width, height: shared - height },
    )
    :right => (
      Rect { x: 0, y: (window.height - height) / 2, width, height },
      Rect { x: width + rules.gap, y: 0, width: shared - width, height: window.height },
    )
  }

  Division { side, featured, plan: try best_plan(room, rules, count, columns) }
}

fn best_division(
  window: Extent,
  rules: Rules,
  count: Int,
  previous_side: Side?,
  previous_columns: Int?,
) -> Division? {
  divisions = Side.all.filter_map(side => divide(side, window, rules, count, previous_columns))
  if divisions.first_where(one => previous_side == one.side) is some(kept)
      and divisions.all(one => 100 * one.area() <= 105 * kept.area()) {
    return kept
  }

  divisions.max_by(one => (one.area(), one.plan.merit(count), one.side == :below))
}

data Sitter { id: Int, priority: Int, previous_seat: Size? }

// Among equals, whoever is on the first page keeps it, and then it goes to someone who has to move.
fn standing(sitters: [Sitter], seat: Size, page_size: Int) -> (Int, Bool, Bool, Int) {
  has_stayed = sitters[seat].previous_seat == seat
  (sitters[seat].priority, has_stayed and seat < page_size, not has_stayed, -seat)
}

// Returns the ids in the order of their seats.
fn seating(members: [Member<Int>], previous: Layout<Int>, page_size: Int) -> List<Int> {
  everyone = members.map(member => Sitter {
    id: member.id,
    priority: member.priority,
    previous_seat: previous.tiles.first_where(tile => tile.id == member.id)?.seat,
  })

  var waiting = everyone
    .filter(one => not (one.previous_seat is some(seat) and seat < members.size))
    .sorted_by(one => -one.priority)
  var sitters = List<Sitter>()
  for seat in 0..members.size {
    sitters.push(copy everyone.first_where(one => one.previous_seat == seat) else waiting.remove(0))
  }

  seats = List<Size>.filled_by(members.size, seat => seat)
  ranks = seats.map(seat => standing(sitters, seat, page_size))
  var first = seats.filter(seat => seat < page_size)
  var later = seats.filter(seat => seat >= page_size)
  while first.min_by(seat => ranks[seat]) is some(low)
      and later.max_by(seat => ranks[seat]) is some(high)
      and ranks[low] < ranks[high] {
    sitters.swap(low, high)
    first.retain(seat => seat != low)
    later.retain(seat => seat != high)
  }

  sitters.map(one => one.id)
}

// Returns the tiles of each page in reading order, for a crowd that the window has room for.
pub fn expected_pages(
  window: Extent,
  rules: Rules,
  members: [Member<Int>],
  previous: Layout<Int>,
  featured: Int?,
) -> List<List<Tile<Int>>> {
  if members.is_empty() { return [] }
  whole = Rect { x: 0, y: 0, width: window.width, height: window.height }
  columns = previous.frame?.grid.columns
  others = members.filter(member => featured != member.id)
  id = members.first_where(member => featured == member.id)?.id else {
    plan = best_plan(whole, rules, members.size, columns) else panic("there's room")
    return ordinary_pages(plan, rules, members, previous)
  }

  if others.is_empty() {
    plan = best_plan(whole, rules, 1, none) else panic("there's room")
    return [[Tile { id, page: 0, rect: plan.pages(1, rules.gap)[0][0], seat: none }]]
  }

  division = best_division(window, rules, others.size, previous.strip_side, columns)
    else panic("there's room")
  var pages = ordinary_pages(division.plan, rules, others, previous)
  pages[0].insert(0, Tile { id, page: 0, rect: division.featured, seat: none })
  pages
}

fn ordinary_pages(
  plan: Plan,
  rules: Rules,
  members: [Member<Int>],
  previous: Layout<Int>,
) -> List<List<Tile<Int>>> {
  ids = seating(members, previous, plan.columns * plan.rows)
  var pages = List<List<Tile<Int>>>(), seat = 0
  for page, rects in plan.pages(members.size, rules.gap) {
    pages.push([])
    for rect in rects {
      pages[page].push(Tile { id: ids[seat], page, rect, seat })
      seat += 1
    }
  }

  pages
}
