// Follows the strip's side from one layout to the next, at the sizes of real windows.
import stage { Extent, Ratio, Rect, Rules, Side }
import ../helpers { rect_at, square, video }
import ./example_meeting { Meeting, crowd_of }

fn Meeting.featured_rect(self) -> Rect? {
  @layout.tiles.first_where(tile => tile.is_featured())?.rect
}

fn Meeting.expect_split(self, side: Side, featured: Rect) {
  expect @layout.strip_side == side and @featured_rect() == featured
}

// Returns the width and height of each tile in the strip.
fn Meeting.strip_tiles(self) -> List<(Int, Int)> {
  @layout.tiles
    .filter(tile => not tile.is_featured())
    .map(tile => (Int(tile.rect.width), Int(tile.rect.height)))
}

test "a seventh and an eighth member leave the strip below" {
  var meeting = Meeting { members: crowd_of(6), rules: video }
  for tile in [(256, 144), (213, 120), (182, 103)] {
    meeting.resize(1280, 720, featured: [1])
    meeting.expect_split(:below, rect_at(160, 0, 960, 540))
    expect meeting.layout.frame?.grid.rows == 1
    expect meeting.strip_tiles() == List.filled(meeting.members.size - 1, tile)
    meeting.members = crowd_of(meeting.members.size + 1)
  }
}

test "dragging a window of the tiles' proportions leaves the strip below" {
  var meeting = Meeting { members: crowd_of(5), rules: video }
  for width in 1280..=1920 {
    meeting.resize(width, width * 9 / 16, featured: [1])
    expect meeting.layout.strip_side == :below
    if width == 1281 { expect meeting.featured_rect() == rect_at(160, 0, 960, 540) }
  }
}

test "a slightly larger featured tile isn't worth moving the strip for" {
  var meeting = Meeting { members: crowd_of(13) }
  for width in [1165, 1166, 1193] {
    meeting.resize(width, 760, featured: [1])
    expect meeting.layout.strip_side == :below and meeting.layout.page_count == 1
    expect meeting.featured_rect()?.extent() == Extent { width: 1003, height: 564 }
  }
}

test "the featured tile stays still as a crowd grows to 60 and shrinks to 2" {
  var meeting = Meeting { members: crowd_of(6), rules: video }
  for step in 6..=118 {
    meeting.members = crowd_of(if step <= 60 { step } else { 120 - step })
    meeting.resize(1280, 720, featured: [1])
    meeting.expect_split(:below, rect_at(160, 0, 960, 540))
  }
}

test "a strip that starts on the right stays there, though its tiles would be larger below" {
  var meeting = Meeting { members: crowd_of(7), rules: video }
  for tile in [(214, 120), (182, 102)] {
    meeting.resize(1280, 720, featured: [1])
    meeting.expect_split(:right, rect_at(0, 90, 960, 540))
    expect meeting.strip_tiles() == List.filled(meeting.members.size - 1, tile)
    meeting.members = crowd_of(meeting.members.size + 1)
  }
}

test "a new strip takes the side with the larger featured tile, however small the gain" {
  var meeting = Meeting { members: crowd_of(5), rules: video }
  meeting.resize(1281, 720, featured: [1])
  meeting.expect_split(:right, rect_at(0, 89, 961, 541))
}

test "the strip moves for a gain of over 5%, and moves back only for another" {
  var meeting = Meeting { members: crowd_of(13) }
  for width in [1165, 1166, 1193] { meeting.resize(width, 760, featured: [1]) }
  meeting.resize(1194, 760, featured: [1])
  meeting.expect_split(:right, rect_at(0, 46, 890, 668))
  expect meeting.layout.page_count == 2
  meeting.resize(1138, 760, featured: [1])
  meeting.expect_split(:right, rect_at(0, 62, 848, 636))
  meeting.resize(1137, 760, featured: [1])
  meeting.expect_split(:below, rect_at(67, 0, 1003, 564))
}

const square_to_double = Rules {
  narrowest: square,
  widest: Ratio { width: 2, height: 1 },
  min_width: 100,
  min_height: 100,
}

// The larger scale gives areas that would overflow if they were multiplied by 105, or even by 21.
test "a gain of just 5% isn't enough" {
  scale = each(1, 1_000_000)
  var meeting = Meeting { members: crowd_of(3), rules: square_to_double }
  meeting.resize(600 * scale, 800 * scale, featured: [1])
  expect meeting.layout.strip_side == :below
  meeting.resize(1260 * scale, 800 * scale, featured: [1])
  meeting.expect_split(:below, rect_at(30 * scale, 0, 1200 * scale, 600 * scale))
  meeting.resize(1260 * scale + 1, 800 * scale, featured: [1])
  meeting.expect_split(:right, rect_at(0, 0, 945 * scale + 1, 800 * scale))
  meeting.resize(1260 * scale, 800 * scale, featured: [1])
  meeting.expect_split(:right, rect_at(0, 0, 945 * scale, 800 * scale))
}

test "the side outlasts a new featured member, but not a layout without a strip" {
  var meeting = Meeting { members: crowd_of(13) }
  meeting.resize(1165, 760, featured: [1])
  meeting.resize(1180, 760, featured: [1])
  meeting.expect_split(:below, rect_at(88, 0, 1003, 564))

  meeting.update([2])
  expect meeting.tile(2).is_featured()
  meeting.expect_split(:below, rect_at(88, 0, 1003, 564))

  meeting.update()
  meeting.update([2])
  meeting.expect_split(:right, rect_at(0, 50, 879, 660))
}

test "the strip leaves a side that has no room for it" {
  var meeting = Meeting { members: crowd_of(3) }
  meeting.resize(1165, 760, featured: [1])
  expect meeting.layout.strip_side == :below
  meeting.resize(700, 150, featured: [1])
  meeting.expect_split(:right, rect_at(0, 0, 267, 150))
  expect meeting.strip_tiles() == [(208, 150), (208, 150)]
}
