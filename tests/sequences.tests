// Follows meetings through steps that mix several features, or change several things at once.
import stage { Member }
import ../helpers { grid_of, rect_at }
import ./example_meeting { Meeting, capped_at, crowd_of }

test "a page that no longer exists shows only the featured tile" {
  var meeting = Meeting { members: crowd_of(10), rules: capped_at(5) }
  meeting.update([1])
  expect meeting.layout.page_count == 3 and meeting.in_view(2) == [1, 10]

  meeting.members = crowd_of(9)
  meeting.update([1])
  expect meeting.layout.page_count == 2 and meeting.layout.page(2) == []
  expect meeting.in_view(2) == [1] and meeting.in_view(-1) == [1]
}

test "a lower priority loses a member the first page, and the old one doesn't win it back" {
  var meeting = Meeting { members: crowd_of(10), rules: capped_at(4) }
  meeting.update()
  meeting.members[1].priority = -1
  meeting.update()
  expect meeting.pages() == [[1, 5, 3, 4], [2, 6, 7, 8], [9, 10]]

  lowered = copy meeting.layout
  meeting.members[1].priority = 0
  meeting.update()
  expect meeting.layout == lowered
}

test "of two members promoted at once, the higher takes the first page's last seat" {
  var meeting = Meeting { members: crowd_of(10), rules: capped_at(4) }
  meeting.update()
  meeting.members[5].priority = 1
  meeting.members[8].priority = 2
  meeting.update()
  expect meeting.pages() == [[1, 2, 6, 9], [5, 3, 7, 8], [4, 10]]
}

test "when several leave as one joins, the empty seats go by priority and then in order" {
  var meeting = Meeting { members: crowd_of(10), rules: capped_at(4) }
  meeting.update()
  meeting.members.retain(member => not [2, 3, 7].has(member.id))
  meeting.members.push(Member { id: 11, priority: 1 })
  meeting.update()
  expect meeting.pages() == [[1, 11, 9, 4], [5, 6, 10, 8]]
}

test "the strip's share can go from nothing to a half" {
  var meeting = Meeting { members: crowd_of(5) }
  meeting.rules.strip_percent = 0
  meeting.update([1])
  expect meeting.rect(1) == rect_at(0, 0, 1752, 1080) and meeting.layout.strip_side == :right
  expect meeting.grid() == grid_of(1, 4, 160, 120)
  expect meeting.rect(2) == rect_at(1760, 288, 160, 120)

  meeting.rules.strip_percent = 50
  meeting.update([1])
  expect meeting.rect(1) == rect_at(0, 181, 956, 717) and meeting.layout.strip_side == :right
  expect meeting.grid() == grid_of(2, 2, 474, 356)
  expect meeting.rect(2) == rect_at(964, 180, 474, 356)
}

test "the strip's side outlasts a new window and cap, but not an empty stage" {
  var meeting = Meeting { members: crowd_of(13) }
  meeting.resize(1165, 760, featured: [1])
  expect meeting.layout.strip_side == :below

  meeting.rules.tile_cap = 3
  meeting.resize(1180, 760, featured: [1])
  expect meeting.layout.strip_side == :below and meeting.rect(1) == rect_at(88, 0, 1003, 564)
  expect meeting.layout.page_count == 6 and meeting.rect(2) == rect_at(251, 572, 335, 188)

  meeting.members = []
  meeting.update([1])
  expect meeting.layout.page_count == 0

  meeting.members = crowd_of(13)
  meeting.update([1])
  expect meeting.layout.strip_side == :right and meeting.rect(1) == rect_at(0, 50, 879, 660)
  expect meeting.rect(2) == rect_at(887, 156, 293, 220)
}

test "reordering the featured members moves nobody in the strip" {
  rects = [rect_at(0, 1, 713, 535), rect_at(721, 1, 713, 535), rect_at(360, 544, 713, 535)]
  var meeting = Meeting { members: crowd_of(8) }
  meeting.update([1, 2, 3])
  expect [1, 2, 3].map(id => meeting.rect(id)) == rects

  before = copy meeting.layout
  meeting.update([3, 1, 2])
  expect [3, 1, 2].map(id => meeting.rect(id)) == rects
  expect meeting.layout.tiles[3..] == before.tiles[3..]
}
