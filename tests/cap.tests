// Caps the tiles in view, at the sizes of real windows.
import stage { Extent, Layout, Ratio, Rect, Rules, Side, TileCap, arrange, no_cap }
import ../helpers { full_hd, grid_of, phone, readme_rules }
import ./example_meeting { Meeting, capped_at, crowd_of }

// Returns a member's page, and the corner of its tile.
fn Meeting.place(self, id: Int) -> (Int, Int, Int) {
  tile = @tile(id)
  (tile.page, tile.rect.x, tile.rect.y)
}

test "a cap gives more pages of larger tiles" {
  var meeting = Meeting { members: crowd_of(200) }
  meeting.update()
  uncapped = copy meeting.layout
  expect meeting.layout.page_count == 2 and meeting.grid() == grid_of(11, 11, 160, 90)

  meeting.rules.tile_cap = 25
  meeting.update()
  expect meeting.layout.page_count == 8 and meeting.grid() == grid_of(5, 5, 372, 209)
  expect meeting.place(1) == (0, 14, 1)

  meeting.rules.tile_cap = 121
  meeting.update()
  expect meeting.layout == uncapped

  meeting.rules.tile_cap = 1
  meeting.update()
  expect meeting.layout.page_count == 200
  expect meeting.layout.tiles.all(tile => tile.rect == full_hd.at_origin())
}

test "lifting a cap brings back the layout of rules that don't mention one" {
  members = crowd_of(200)
  first = arrange(full_hd, readme_rules, members, Layout.new())
  expect first.page_count == 2 and first.frame?.grid.columns == 11 and first.frame?.grid.rows == 11
  expect first.tiles[0].rect == Rect { x: 40, y: 5, width: 160, height: 90 }

  slow = capped_at(25)
  capped = arrange(full_hd, slow, members, first)
  expect capped.page_count == 8
  expect arrange(full_hd, Rules { ..slow, tile_cap: no_cap }, members, capped) == first
}

test "a cap needn't fill its grid" {
  var meeting = Meeting { members: crowd_of(7), rules: capped_at(7) }
  meeting.update()
  seven = copy meeting.layout
  expect meeting.layout.page_count == 1 and meeting.grid() == grid_of(3, 3, 630, 354)
  expect meeting.place(1) == (0, 7, 1) and meeting.place(7) == (0, 645, 725)

  meeting.members = crowd_of(8)
  meeting.update()
  expect meeting.layout.tiles[..7] == seven.tiles
  expect meeting.in_view(1) == [8] and meeting.place(8) == (1, 645, 1)

  meeting.members = crowd_of(16)
  meeting.update()
  expect meeting.layout.page_count == 3
  expect meeting.place(8) == (1, 7, 1) and meeting.place(14) == (1, 645, 725)
  expect meeting.place(15) == (2, 326, 1) and meeting.place(16) == (2, 964, 1)
}

test "a promotion and a lower cap both trade across the edge of the capped page" {
  var meeting = Meeting { members: crowd_of(16), rules: capped_at(7) }
  meeting.update()
  before = copy meeting.layout

  meeting.members[7].priority = 1
  meeting.update()
  expect meeting.place(8) == (0, 645, 725) and meeting.place(7) == (1, 7, 1)
  expect meeting.layout.tiles[..6] == before.tiles[..6]
  expect meeting.layout.tiles[8..] == before.tiles[8..]

  meeting.rules.tile_cap = 4
  meeting.update()
  expect meeting.layout.page_count == 4 and meeting.grid() == grid_of(2, 2, 953, 536)
  expect meeting.in_view(0) == [1, 2, 3, 8] and meeting.in_view(1) == [5, 6, 4, 7]

  // Raising the cap again doesn't undo the trade.
  meeting.rules.tile_cap = 7
  meeting.update()
  expect meeting.in_view(0) == [1, 2, 3, 8, 5, 6, 4]
}

test "featured tiles count toward the cap, and skipped or repeated ids don't" {
  var meeting = Meeting { members: crowd_of(49), rules: capped_at(6) }
  meeting.update([1])
  expect meeting.layout.tiles[0].rect == Rect { x: 0, y: 2, width: 1434, height: 1076 }
  expect meeting.layout.tiles[0]
    == arrange(full_hd, readme_rules, crowd_of(49), Layout.new(), 1).tiles[0]
  expect meeting.layout.page_count == 10 and meeting.grid() == grid_of(1, 5, 372, 209)
  expect meeting.place(2) == (0, 1495, 1)

  meeting.update([1, 2])
  expect meeting.layout.tiles[..2].all(
    tile => tile.rect.extent() == Extent { width: 956, height: 717 }
  )
  expect meeting.layout.strip_side == :below
  expect meeting.layout.page_count == 12 and meeting.grid() == grid_of(4, 1, 474, 355)
  expect meeting.place(meeting.in_view(0)[2]) == (0, 0, 725)

  meeting.update([1, 99, 1])
  expect meeting.layout.page_count == 10 and meeting.grid() == grid_of(1, 5, 372, 209)
  expect meeting.in_view(8).size == 6
}

test "a page holds only as many as fit, if that's fewer than the cap" {
  phone_window = Extent { width: 390, height: 844 }
  var meeting = Meeting { members: crowd_of(49), rules: capped_at(25), window: phone_window }
  meeting.update()
  expect meeting.layout.page_count == 4 and meeting.grid() == grid_of(2, 8, 175, 98)
  expect meeting.layout == arrange(phone_window, readme_rules, crowd_of(49), Layout.new())

  meeting.window = Extent { width: 1366, height: 768 }
  meeting.update()
  expect meeting.layout.page_count == 2 and meeting.grid() == grid_of(5, 5, 262, 147)
  expect meeting.place(1) == (0, 12, 0)
}

test "a capped strip beside a shared screen" {
  var meeting = Meeting { members: crowd_of(49), rules: capped_at(9) }
  meeting.update([1], phone)
  expect meeting.layout.tiles[0].rect == Rect { x: 0, y: 0, width: 608, height: 1080 }
  expect meeting.layout.page_count == 6 and meeting.grid() == grid_of(3, 3, 429, 322)
  expect meeting.place(2) == (0, 616, 49)
  expect meeting.layout.tiles[1..].all(tile => tile.page == (tile.id - 2) / 8)
  expect meeting.place(48) == (5, 835, 709) and meeting.place(49) == (5, 1272, 709)
}

test "only the tiles that a page may hold count when a new strip's sides are compared" {
  // The featured tile is 300 by 400 or 400 by 300. The strip holds 18 below and 13 on the right,
  // but one tile can be larger on the right.
  rules = Rules {
    narrowest: Ratio { width: 1, height: 2 },
    widest: Ratio { width: 3, height: 2 },
    min_width: 60,
    min_height: 30,
  }

  (cap, side) = each((21, Side.below), (2, Side.right))
  var meeting = Meeting {
    members: crowd_of(21),
    window: Extent { width: 400, height: 400 },
    rules: Rules { ..rules, tile_cap: cap },
  }

  meeting.update([1])
  expect meeting.layout.strip_side == side
}

test "a cap that's just reached, or is huge, changes nothing" {
  // Seven tiles leave two of their grid's places empty.
  rules = capped_at(each(7, 8, Int.max_value()))
  featured: Int? = each(none, 1)
  expect arrange(full_hd, rules, crowd_of(7), Layout.new(), featured)
    == arrange(full_hd, readme_rules, crowd_of(7), Layout.new(), featured)
}

test "the cap has to cover the featured tiles, and one more if there's a strip" {
  var meeting = Meeting { members: crowd_of(4), rules: capped_at(3) }
  expect meeting.update([1, 2, 3, 4]) fails :cap_too_low
  expect meeting.update([1, 2, 3]) fails :cap_too_low
  meeting.update([1, 2])
  expect meeting.in_view(0) == [1, 2, 3] and meeting.in_view(1) == [1, 2, 4]

  meeting.members = crowd_of(3)
  meeting.update([1, 2, 3])
  expect meeting.in_view(0) == [1, 2, 3]
}

test "a cap that falls to the number featured fails the call, until fewer are featured" {
  var meeting = Meeting { members: crowd_of(5), rules: capped_at(3) }
  meeting.update([1, 2])
  expect meeting.layout.tiles[..2].all(
    tile => tile.rect.extent() == Extent { width: 956, height: 717 }
  )
  expect meeting.layout.page_count == 3 and meeting.grid() == grid_of(1, 1, 632, 355)
  expect [3, 4, 5].map(id => meeting.place(id)) == [(0, 644, 725), (1, 644, 725), (2, 644, 725)]

  meeting.rules.tile_cap = 2
  expect meeting.update([1, 2]) fails :cap_too_low

  meeting.update([1])
  expect meeting.layout.tiles[0].rect == Rect { x: 0, y: 2, width: 1434, height: 1076 }
  expect meeting.layout.page_count == 4 and meeting.grid() == grid_of(1, 1, 478, 359)
  expect [3, 4, 5, 2].map(id => meeting.place(id))
    == List.filled_by(4, page => (Int(page), 1442, 360))
}

test "with a cap of 1, only a member who's alone can be featured" {
  rules = capped_at(1)
  expect arrange(full_hd, rules, crowd_of(2), Layout.new(), featured: 1) fails :cap_too_low
  expect arrange(full_hd, rules, crowd_of(1), Layout.new(), featured: 1).tiles[0].is_featured()
  expect arrange(full_hd, rules, crowd_of(2), Layout.new(), featured: 99).page_count == 2
}

test "a lack of room is reported before a cap that's too low" {
  // This window has room for two tiles.
  var meeting = Meeting {
    members: crowd_of(3),
    rules: capped_at(1),
    window: Extent { width: 328, height: 90 },
  }

  expect meeting.update([1, 2, 3]) fails :no_room_for_featured
  expect meeting.update([1, 2]) fails :no_room_for_strip
  expect meeting.update([1]) fails :cap_too_low
}

test "a cap is 1 or more" {
  expect TileCap.of(each(0, -1)) is none
  expect TileCap.of(1) == 1
}

test "rules with no cap can be passed to JavaScript, which takes no Int from 2^53 up" {
  expect readme_rules.tile_cap < 1 << 53
}
