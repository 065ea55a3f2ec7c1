// Features panels and shared screens, at the sizes of real windows.
import stage { Extent, Member, Ratio, Rules }
import ../helpers { grid_of, hd, phone, rect_at, square, video }
import ./example_meeting { Meeting, crowd_of }

test "two featured tiles stay as one is replaced and the crowd grows" {
  (left, right) = (rect_at(0, 0, 956, 717), rect_at(964, 0, 956, 717))
  var meeting = Meeting { members: crowd_of(8) }
  meeting.update([2, 1])
  expect meeting.layout.strip_side == :below
  expect meeting.rect(2) == left and meeting.rect(1) == right
  expect meeting.grid() == grid_of(6, 1, 313, 235) and meeting.rect(3) == rect_at(1, 785, 313, 235)
  expect meeting.pages()[0] == [2, 1, 3, 4, 5, 6, 7, 8]

  before = copy meeting
  meeting.update([2, 99, 2, 5])
  expect meeting.rect(5) == right and meeting.rect(1) == before.rect(5)
  expect meeting.layout.tiles[0].seat == before.layout.tiles[4].seat
  expect [2, 3, 4, 6, 7, 8].all(id => meeting.layout.tiles[id - 1] == before.layout.tiles[id - 1])

  meeting.members = crowd_of(60)
  meeting.update([2, 99, 2, 5])
  expect meeting.rect(2) == left and meeting.rect(5) == right
  expect meeting.layout.page_count == 2 and meeting.grid() == grid_of(11, 3, 167, 113)
  expect meeting.in_view(1)[..2] == [2, 5]
}

test "the strip's side follows the number of featured members" {
  var meeting = Meeting { members: crowd_of(8) }
  meeting.update([1, 2])
  expect meeting.layout.strip_side == :below

  meeting.update([1, 2, 3])
  expect meeting.layout.strip_side == :right
  expect meeting.rect(1) == rect_at(0, 1, 713, 535)
  expect meeting.rect(2) == rect_at(721, 1, 713, 535)
  expect meeting.rect(3) == rect_at(360, 544, 713, 535)
  expect meeting.grid() == grid_of(1, 5, 372, 209) and meeting.rect(8) == rect_at(1495, 1, 372, 209)
  expect meeting.in_view(0) == [1, 2, 3, 8, 4, 5, 6, 7]

  meeting.update([1, 2])
  expect meeting.layout.strip_side == :below and meeting.in_view(0) == [1, 2, 8, 4, 5, 6, 7, 3]

  meeting.members.retain(member => member.id != 1)
  meeting.update([1, 2])
  expect meeting.layout.strip_side == :right and meeting.rect(2) == rect_at(0, 2, 1434, 1076)
}

test "a shared phone screen leaves the rest of the window to the others, up to its own size" {
  var meeting = Meeting { members: crowd_of(49) }
  meeting.update([1])
  expect meeting.rect(1) == rect_at(0, 2, 1434, 1076) and meeting.layout.page_count == 3

  meeting.update([1], phone)
  expect meeting.rect(1) == rect_at(0, 0, 608, 1080) and meeting.layout.page_count == 1
  expect meeting.grid() == grid_of(6, 8, 210, 128) and meeting.rect(2) == rect_at(618, 0, 210, 128)

  meeting.members = crowd_of(2)
  meeting.update([1], phone)
  expect meeting.rect(2) == rect_at(964, 312, 608, 456)
}

test "a new shape moves the strip only for a gain of over 5%" {
  var meeting = Meeting { members: crowd_of(5) }
  meeting.update([1], Ratio { width: 16, height: 9 })
  expect meeting.layout.strip_side == :right and meeting.rect(1) == rect_at(0, 136, 1434, 807)
  meeting.update([1], Ratio { width: 21, height: 9 })
  expect meeting.layout.strip_side == :below and meeting.rect(1) == rect_at(22, 0, 1876, 804)
  meeting.update([1], Ratio { width: 16, height: 9 })
  expect meeting.layout.strip_side == :below and meeting.rect(1) == rect_at(245, 0, 1430, 804)
  meeting.update([1], Ratio { width: 2560, height: 1600 })
  expect meeting.layout.strip_side == :right and meeting.rect(1) == rect_at(0, 91, 1434, 897)
}

test "if everyone is featured there's no strip, and if nobody is the shape is ignored" {
  var meeting = Meeting { window: hd, members: crowd_of(3) }
  meeting.update([3, 1, 2])
  expect meeting.layout.page_count == 1 and meeting.layout.strip_side is none
  expect meeting.rect(3) == rect_at(3, 0, 633, 356)
  expect meeting.rect(1) == rect_at(644, 0, 633, 356)
  expect meeting.rect(2) == rect_at(323, 364, 633, 356)

  meeting.members = crowd_of(1)
  meeting.update([1], square)
  expect meeting.rect(1) == rect_at(280, 0, 720, 720)
  meeting.update([], square)
  expect meeting.rect(1) == rect_at(0, 0, 1280, 720) and not meeting.layout.tiles[0].is_featured()
}

test "the audience doesn't outgrow a large panel" {
  var meeting = Meeting { window: hd, members: crowd_of(14) }
  meeting.update(List.filled_by(13, at => at + 1))
  expect meeting.layout.strip_side == :below
  expect [0, 180, 360].map(y => meeting.layout.tiles.count(tile => tile.rect.y == y)) == [5, 5, 3]
  expect meeting.rect(1) == rect_at(1, 0, 249, 172)
  expect meeting.rect(11) == rect_at(258, 360, 249, 172)
  expect meeting.layout.frame?.room == rect_at(0, 540, 1280, 180)
  expect meeting.rect(14) == rect_at(515, 544, 249, 172)
}

test "a growing window has room for a tile, then for the panel, and then for a strip" {
  var meeting = Meeting { window: Extent { width: 159, height: 90 }, members: crowd_of(3) }
  expect meeting.update([1, 2]) fails :window_too_small
  meeting.window = Extent { width: 327, height: 187 }
  expect meeting.update([1, 2]) fails :no_room_for_featured
  meeting.window = Extent { width: 328, height: 187 }
  expect meeting.update([1, 2]) fails :no_room_for_strip

  meeting.window = Extent { width: 328, height: 188 }
  meeting.update([1, 2])
  expect meeting.layout.strip_side == :below
  expect meeting.layout.tiles.map(tile => tile.rect)
    == [rect_at(0, 0, 160, 90), rect_at(168, 0, 160, 90), rect_at(84, 98, 160, 90)]
}

test "a featured tile has to be able to contain an ordinary one" {
  var meeting = Meeting {
    window: Extent { width: 400, height: 158 },
    members: crowd_of(2),
    rules: Rules { ..video, min_width: 90 },
  }

  expect meeting.update([1], square) fails :no_room_for_featured
  meeting.window = Extent { width: 400, height: 159 }
  meeting.update([1], square)
  expect meeting.layout.strip_side == :right
  expect meeting.rect(1) == rect_at(0, 0, 159, 159) and meeting.rect(2) == rect_at(200, 34, 159, 90)
}

test "a repeated member id is reported before a panel's lack of room" {
  var meeting = Meeting { window: Extent { width: 327, height: 187 }, members: crowd_of(3) }
  meeting.members.push(Member { id: 2 })
  expect meeting.update([1, 2]) fails :duplicate_id(3)
}

test "the panel's grid doesn't depend on what came before, and isn't passed on" {
  // A column of two and a row of two have equal tiles in `hd`, but only the column suits this
  // window.
  var meeting = Meeting {
    window: Extent { width: 720, height: 1280 },
    members: crowd_of(2),
    rules: video,
  }

  (earlier, later): (List<Int>, List<Int>) = each(([], [1, 2]), ([1, 2], [1, 2]), ([1, 2], []))
  meeting.update(earlier)
  expect meeting.rect(2).x == 0
  meeting.window = hd
  meeting.update(later)
  expect meeting.rect(2) == rect_at(640, 180, 640, 360)
}

test "a shape that no window could hold is refused only if somebody is featured" {
  most = 0x7fff_ffff
  sliver = each(Ratio { width: 1, height: most }, Ratio { width: most, height: 1 })
  var meeting = Meeting { window: Extent { width: most, height: most }, members: crowd_of(2) }
  expect meeting.update([1], sliver) fails :no_room_for_featured
  meeting.update([99], sliver)
  expect not meeting.layout.tiles.any(tile => tile.is_featured())
}
