// The meeting that the examples in this folder change and arrange, one step at a time.
import stage {
  Extent, Grid, Layout, Member, Pixels, Ratio, Rect, Rules, Tile, TileCap, arrange,
  arrange_featuring,
}
import ../helpers { full_hd, readme_rules }

// The members include the featured ones.
pub data Meeting {
  members: List<Member<Int>>,
  window: Extent = full_hd,
  rules: Rules = readme_rules,
  layout: Layout<Int> = Layout.new(),
}

// The members are equals, and are numbered from 1.
pub fn crowd_of(size: Size) -> List<Member<Int>> {
  List.filled_by(size, at => Member { id: at + 1 })
}

pub fn capped_at(tile_cap: TileCap) -> Rules { Rules { ..readme_rules, tile_cap } }

// Arranges the meeting again from its last layout. Whenever `arrange` could be asked for the same
// layout, it's asked too, so the examples test both functions.
pub fn Meeting.update(edit self, featured: [Int] = [], shape: Ratio? = none) {
  next = arrange_featuring(@window, @rules, @members, @layout, featured, shape)
  if featured.size <= 1 and shape is none {
    expect arrange(@window, @rules, @members, @layout, featured.first()) == next
  }

  @layout = next
}

pub fn Meeting.resize(edit self, width: Pixels, height: Pixels, featured: [Int]) {
  @window = Extent { width, height }
  @update(featured)
}

// Tiles are in the members' order.
pub fn Meeting.tile(self, id: Int) -> Tile<Int> {
  tile = @layout.tiles[@members.find_where(member => member.id == id) else panic("it's a member")]
  expect tile.id == id
  tile
}

pub fn Meeting.rect(self, id: Int) -> Rect { @tile(id).rect }

// The ordinary tiles' grid.
pub fn Meeting.grid(self) -> Grid? { @layout.frame?.grid }

pub fn Meeting.in_view(self, page: Int) -> List<Int> { @layout.visible(page).map(tile => tile.id) }

// Returns the ids on each page, in reading order.
pub fn Meeting.pages(self) -> List<List<Int>> {
  List.filled_by(@layout.page_count, page => @layout.page(page).map(tile => tile.id))
}
