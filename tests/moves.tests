// Counts who changes seats on an unchanged grid, against the counts in README.md.
import stage {
  Extent, Grid, Layout, Member, Ratio, Rect, Rules, TileCap, arrange_featuring, no_cap,
}
import ../helpers { video }

// The most other members that each change may reseat, with no cap and with one.
pub table Change  | uncapped: Int | capped: Int {
  ordinary_joins  | 1             | 1
  ordinary_leaves | 2             | 2
  featured_joins  | 0             | 2
  featured_leaves | 0             | 2
  steps_up        | 2             | 3
  steps_down      | 1             | 2
  replaced        | 1             | 1
}

pub fn Change.most_reseated(self, cap: TileCap) -> Int {
  if cap == no_cap { @uncapped } else { @capped }
}

type Role = absent | ordinary | featured

fn role_in(layout: Layout<Int>, id: Int) -> Role {
  tile = layout.tiles.first_where(tile => tile.id == id) else return :absent
  if tile.is_featured() { :featured } else { :ordinary }
}

// Returns none if the grid has changed, or if the members' roles differ in some other way.
pub fn change_between(before: Layout<Int>, after: Layout<Int>) -> Change? {
  if before.frame?.grid != after.frame?.grid { return none }
  ids = Set.of((before.tiles + after.tiles).map(tile => tile.id))
  roles =
    ids.map(id => (role_in(before, id), role_in(after, id))).filter(((was, now)) => was != now)
  match roles {
    [(:absent, :ordinary)] => :ordinary_joins
    [(:ordinary, :absent)] => :ordinary_leaves
    [(:absent, :featured)] => :featured_joins
    [(:featured, :absent)] => :featured_leaves
    [(:ordinary, :featured)] => :steps_up
    [(:featured, :ordinary)] => :steps_down
    [(:ordinary, :featured), (:featured, :ordinary)] => :replaced
    [(:featured, :ordinary), (:ordinary, :featured)] => :replaced
    else => none
  }
}

// Returns the members who have a seat in both layouts, but not the same one.
pub fn reseated(before: Layout<Int>, after: Layout<Int>) -> List<Int> {
  before.tiles
    .filter(was => {
      was.seat is not none
        and after.tiles.any(
          now => now.id == was.id and now.seat is not none and now.seat != was.seat
        )
    })
    .map(tile => tile.id)
}

const readme_rules = Rules { ..video, narrowest: Ratio { width: 4, height: 3 }, gap: 8 }
const ultrawide = Extent { width: 3440, height: 1440 }
const phone = Ratio { width: 9, height: 16 }

fn one_to(last: Size) -> List<Member<Int>> { List.filled_by(last, at => Member { id: at + 1 }) }

fn ids_on(layout: Layout<Int>, page: Int) -> List<Int> { layout.page(page).map(tile => tile.id) }

test "a member who's featured on arrival can make two others trade seats under a cap" {
  rules = Rules { ..readme_rules, tile_cap: 5 }
  var members = one_to(6)
  first = arrange_featuring(ultrawide, rules, members, Layout.new(), [1, 7], phone)
  expect first.tiles[0].rect == Rect { x: 0, y: 0, width: 810, height: 1440 }
  expect first.frame?.grid == Grid { columns: 2, rows: 2, tile: Extent { width: 810, height: 608 } }
  expect ids_on(first, 0) == [1, 2, 3, 4, 5]

  members[4].priority = 1
  before = arrange_featuring(ultrawide, rules, members, first, [1, 7], phone)
  expect before == first

  members.push(Member { id: 7 })
  after = arrange_featuring(ultrawide, rules, members, before, [1, 7], phone)
  expect after.tiles[6].rect == Rect { x: 818, y: 0, width: 810, height: 1440 }
  expect ids_on(after, 0) == [1, 7, 2, 3, 5] and ids_on(after, 1) == [4, 6]
  expect change_between(before, after) == :featured_joins and reseated(before, after) == [4, 5]
  expect reseated(before, after).size <= Change.featured_joins.most_reseated(rules.tile_cap)
}

data Cast { members: List<Member<Int>>, featured: List<Int> }

// Returns every cast in which one member has joined, left, been featured, stepped down or replaced
// a featured one.
fn Cast.neighbors(self) -> List<Cast> {
  newcomer = Member<Int> { id: 0, priority: 1 }
  var casts: List<Cast> = [
    Cast { ..self, members: @members + [newcomer] },
    Cast { members: @members + [newcomer], featured: @featured + [newcomer.id] },
  ]

  for member in @members {
    casts.push(Cast { ..self, members: @members.filter(other => other.id != member.id) })
    if @featured.has(member.id) {
      casts.push(Cast { ..self, featured: @featured.filter(id => id != member.id) })
    } else {
      casts.push(Cast { ..self, featured: @featured + [member.id] })
      if not @featured.is_empty() {
        casts.push(Cast { ..self, featured: @featured[1..] + [member.id] })
      }
    }
  }

  casts
}

fn Cast.arranged(self, window: Extent, cap: TileCap, previous: Layout<Int>) -> Layout<Int> {
  rules = Rules { ..readme_rules, tile_cap: cap }
  arrange_featuring(window, rules, @members, previous, @featured, phone)
}

// Seats nine members, raises each subset of them in turn, and tries every change from there. Keeps
// the most that each kind of change has reseated.
fn note_moves(edit most: Map<Change, Int>, window: Extent, cap: TileCap, featured: [Int]) {
  var cast = Cast { members: one_to(9), featured }
  first = cast.arranged(window, cap, Layout.new())
  for subset in 0..1 << 9 {
    for at in 0..9 { cast.members[at].priority = (subset >> at) & 1 }
    before = cast.arranged(window, cap, first)
    for next in cast.neighbors() {
      if next.featured.size > 4 { continue }  // A fifth may have no room, or use up the cap.
      after = next.arranged(window, cap, before)
      if change_between(before, after) is some(change) {
        most[change] = max(most.get(change) else 0, reseated(before, after).size)
      }
    }
  }
}

test "each of the README's counts is reached, and none is gone over" {
  // In the second window, three and four featured tiles leave the same strip, which holds four.
  windows = [ultrawide, Extent { width: 340, height: 800 }]
  caps: List<TileCap> = each([5, 6], [no_cap])
  var most = Map<Change, Int>()
  for window in windows {
    for cap in caps {
      for size in 0..=4 { note_moves(edit most, window, cap, [1, 2, 3, 4][..size]) }
    }
  }

  expect most == Map.of(Change.all, change => (change, change.most_reseated(caps[0])))
}
