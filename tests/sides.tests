// Follows the strip's side from one layout to the next, at the sizes of real windows.
import stage { Extent, Layout, Member, Pixels, Ratio, Rect, Rules, arrange }
import ../helpers { video }

const readme_rules = Rules { ..video, narrowest: Ratio { width: 4, height: 3 }, gap: 8 }

// The members are equals, and their number includes the featured one.
data Meeting { rules: Rules, members: Size, featured: Int? = 0, layout: Layout<Int> = Layout.new() }

fn Meeting.show(edit self, width: Pixels, height: Pixels) {
  members = List.filled_by(@members, id => Member<Int> { id })
  @layout = arrange(Extent { width, height }, @rules, members, @layout, @featured)
}

fn Meeting.featured_rect(self) -> Rect? {
  @layout.tiles.first_where(tile => tile.is_featured())?.rect
}

// Returns the width and height of each tile in the strip.
fn Meeting.strip_tiles(self) -> List<(Int, Int)> {
  @layout.tiles
    .filter(tile => not tile.is_featured())
    .map(tile => (Int(tile.rect.width), Int(tile.rect.height)))
}

fn rect_at(x: Pixels, y: Pixels, width: Pixels, height: Pixels) -> Rect {
  Rect { x, y, width, height }
}

test "a seventh and an eighth member leave the strip below" {
  var meeting = Meeting { rules: video, members: 6 }
  for tile in [(256, 144), (213, 120), (182, 103)] {
    meeting.show(1280, 720)
    expect meeting.layout.strip_side == :below
    expect meeting.featured_rect() == rect_at(160, 0, 960, 540)
    expect meeting.layout.frame?.grid.rows == 1
    expect meeting.strip_tiles() == List.filled(meeting.members - 1, tile)
    meeting.members += 1
  }
}

test "dragging a window of the tiles' proportions leaves the strip below" {
  var meeting = Meeting { rules: video, members: 5 }
  for width in 1280..=1920 {
    meeting.show(width, width * 9 / 16)
    expect meeting.layout.strip_side == :below
    if width == 1281 { expect meeting.featured_rect() == rect_at(160, 0, 960, 540) }
  }
}

test "a slightly larger featured tile isn't worth moving the strip for" {
  var meeting = Meeting { rules: readme_rules, members: 13 }
  for width in [1165, 1166, 1193] {
    meeting.show(width, 760)
    expect meeting.layout.strip_side == :below and meeting.layout.page_count == 1
    expect meeting.featured_rect()?.extent() == Extent { width: 1003, height: 564 }
  }
}
