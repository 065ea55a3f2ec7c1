// Counts who changes seats on an unchanged grid, against the counts in README.md.
import stage { Extent, Layout, Member, TileCap, arrange_featuring, no_cap }
import ../helpers { grid_of, phone, rect_at }
import ./example_meeting { Meeting, capped_at, crowd_of }

// The most other members that each change may reseat, with no cap and with one.
pub table Change  | uncapped: Int | capped: Int {
  ordinary_joins  | 1             | 1
  ordinary_leaves | 2             | 2
  featured_joins  | 0             | 2
  featured_leaves | 0             | 2
  steps_up        | 2             | 3
  steps_down      | 1             | 2
  replaced        | 1             | 1
}

pub fn Change.most_reseated(self, cap: TileCap) -> Int {
  if cap == no_cap { @uncapped } else { @capped }
}

type Role = absent | ordinary | featured

fn role_in(layout: Layout<Int>, id: Int) -> Role {
  tile = layout.tiles.first_where(tile => tile.id == id) else return :absent
  if tile.is_featured() { :featured } else { :ordinary }
}

// Returns none if the grid has changed, or if the members' roles differ in some other way.
pub fn change_between(before: Layout<Int>, after: Layout<Int>) -> Change? {
  if before.frame?.grid != after.frame?.grid { return none }
  ids = Set.of((before.tiles + after.tiles).map(tile => tile.id))
  roles =
    ids.map(id => (role_in(before, id), role_in(after, id))).filter(((was, now)) => was != now)
  match roles {
    [(:absent, :ordinary)] => :ordinary_joins
    [(:ordinary, :absent)] => :ordinary_leaves
    [(:absent, :featured)] => :featured_joins
    [(:featured, :absent)] => :featured_leaves
    [(:ordinary, :featured)] => :steps_up
    [(:featured, :ordinary)] => :steps_down
    [(:ordinary, :featured), (:featured, :ordinary)] => :replaced
    [(:featured, :ordinary), (:ordinary, :featured)] => :replaced
    else => none
  }
}

// Returns the members who have a seat in both layouts, but not the same one.
pub fn reseated(before: Layout<Int>, after: Layout<Int>) -> List<Int> {
  before.tiles
    .filter(was => {
      was.seat is not none
        and after.tiles.any(
          now => now.id == was.id and now.seat is not none and now.seat != was.seat
        )
    })
    .map(tile => tile.id)
}

const ultrawide = Extent { width: 3440, height: 1440 }

test "a member who's featured on arrival can make two others trade seats under a cap" {
  var meeting = Meeting { members: crowd_of(6), window: ultrawide, rules: capped_at(5) }
  meeting.update([1, 7], phone)
  before = copy meeting.layout
  expect meeting.rect(1) == rect_at(0, 0, 810, 1440) and meeting.grid() == grid_of(2, 2, 810, 608)
  expect meeting.pages()[0] == [1, 2, 3, 4, 5]

  meeting.members[4].priority = 1
  meeting.update([1, 7], phone)
  expect meeting.layout == before

  meeting.members.push(Member { id: 7 })
  meeting.update([1, 7], phone)
  after = meeting.layout
  expect meeting.rect(7) == rect_at(818, 0, 810, 1440)
  expect meeting.pages() == [[1, 7, 2, 3, 5], [4, 6]]
  expect change_between(before, after) == :featured_joins and reseated(before, after) == [4, 5]
  expect reseated(before, after).size <= Change.featured_joins.most_reseated(meeting.rules.tile_cap)
}

data Cast { members: List<Member<Int>>, featured: List<Int> }

// Returns every cast in which one member has joined, left, been featured, stepped down or replaced
// a featured one.
fn Cast.neighbors(self) -> List<Cast> {
  newcomer = Member<Int> { id: 0, priority: 1 }
  var casts: List<Cast> = [
    Cast { ..self, members: @members + [newcomer] },
    Cast { members: @members + [newcomer], featured: @featured + [newcomer.id] },
  ]

  for member in @members {
    casts.push(Cast { ..self, members: @members.filter(other => other.id != member.id) })
    if @featured.has(member.id) {
      casts.push(Cast { ..self, featured: @featured.filter(id => id != member.id) })
    } else {
      casts.push(Cast { ..self, featured: @featured + [member.id] })
      if not @featured.is_empty() {
        casts.push(Cast { ..self, featured: @featured[1..] + [member.id] })
      }
    }
  }

  casts
}

fn Cast.arranged(self, window: Extent, cap: TileCap, previous: Layout<Int>) -> Layout<Int> {
  arrange_featuring(window, capped_at(cap), @members, previous, @featured, phone)
}

// Seats nine members, raises each subset of them in turn, and tries every change from there. Keeps
// the most that each kind of change has reseated.
fn note_moves(edit most: Map<Change, Int>, window: Extent, cap: TileCap, featured: [Int]) {
  var cast = Cast { members: crowd_of(9), featured }
  first = cast.arranged(window, cap, Layout.new())
  for subset in 0..1 << 9 {
    for at in 0..9 { cast.members[at].priority = (subset >> at) & 1 }
    before = cast.arranged(window, cap, first)
    for next in cast.neighbors() {
      if next.featured.size > 4 { continue }  // A fifth may have no room, or use up the cap.
      after = next.arranged(window, cap, before)
      if change_between(before, after) is some(change) {
        most[change] = max(most.get(change) else 0, reseated(before, after).size)
      }
    }
  }
}

test "each of the README's counts is reached, and none is gone over" {
  // In the second window, three and four featured tiles leave the same strip, which holds four.
  windows = [ultrawide, Extent { width: 340, height: 800 }]
  caps: List<TileCap> = each([5, 6], [no_cap])
  var most = Map<Change, Int>()
  for window in windows {
    for cap in caps {
      for size in 0..=4 { note_moves(edit most, window, cap, [1, 2, 3, 4][..size]) }
    }
  }

  expect most == Map.of(Change.all, change => (change, change.most_reseated(caps[0])))
}
