import ./helpers { hd, video }

// A page of this window holds two rows of two.
const small = Extent { width: 320, height: 180 }

// Each word is a member, such as "a", or "a5" for one whose priority is 5.
fn crowd(words: Str) -> List<Member<Text>> {
  words.words().map(word => Member<Text> { id: word[..1], priority: word[1..].to_int() else 0 })
}

// Returns the ids in reading order, with a bar between pages.
fn picture(layout: Layout<Text>) -> Text {
  List
    .filled_by(layout.page_count, number => layout.page(number).map(tile => tile.id).join(""))
    .join("|")
}

test "three members get two rows, with the last one centered" {
  layout = arrange(hd, video, crowd("a b c"), Layout.new())
  expect layout.tiles.map(tile => tile.rect) == [
    Rect { x: 0, y: 0, width: 640, height: 360 },
    Rect { x: 640, y: 0, width: 640, height: 360 },
    Rect { x: 320, y: 360, width: 640, height: 360 },
  ]
}

test "members who don't fit go on later pages, the least important last" {
  layout = arrange(small, video, crowd("a b c1 d e f2 g h i"), Layout.new())
  expect picture(layout) == "fcab|degh|i"
  expect layout.page(each(-1, 3)) == []
}

test "a promoted member and the one it replaces are all that move" {
  before = arrange(small, video, crowd("a4 b3 c2 d1 e f g h i"), Layout.new())
  after = arrange(small, video, crowd("a4 b3 c2 d1 e f g h i9"), before)
  expect picture(after) == "abci|efgh|d"
}

test "seats change little as members come and go" {
  var layout = arrange(small, video, crowd("a b c d e f"), Layout.new())
  layout = arrange(small, video, crowd("a c d e f"), layout)
  expect picture(layout) == "afcd|e"
  layout = arrange(small, video, crowd("g a c d e f"), layout)
  expect picture(layout) == "afcd|eg"
  layout = arrange(small, video, crowd("h g a d e f"), layout)
  expect picture(layout) == "afhd|eg"
}

test "a new window keeps the reading order" {
  before = arrange(small, video, crowd("a b c d e"), Layout.new())
  expect picture(arrange(hd, video, crowd("e d c b a"), before)) == "abcde"
}

// A column of two and a row of two have equal tiles in `hd`, but only the column suits this window.
const upright = Extent { width: 720, height: 1280 }

test "of equally good grids, the previous number of columns is kept" {
  members = crowd("a b")
  column = arrange(upright, video, members, Layout.new())
  expect arrange(hd, video, members, column).frame?.grid.columns == 1
  expect arrange(hd, video, members, Layout.new()).frame?.grid.columns == 2
}

test "an empty stage has no pages, and needs no room" {
  layout = arrange(each(hd, Extent { width: 0, height: 0 }), video, crowd(""), Layout.new())
  expect layout.tiles == [] and layout.page_count == 0
}

test "a repeated id is refused" {
  expect arrange(hd, video, crowd("a b a1"), Layout.new()) fails :duplicate_id(2)
}

test "a repeated id is reported before a lack of room" {
  // The first window has no room for a tile, and the second has none for a strip.
  window = each(Extent { width: 0, height: 0 }, Extent { width: 160, height: 90 })
  featured: Text? = each(none, "a", "b")
  expect arrange(window, video, crowd("a b b a"), Layout.new(), featured) fails :duplicate_id(2)
}

test "each problem has its message" {
  expect "{Problem.duplicate_id(2)}" == "the member at position 2 has the id of an earlier one"
  expect "{Problem.window_too_small}" == "the window has no room for a tile of the minimum size"
  expect "{Problem.no_room_for_featured}" == "the window has no room for the featured tiles"
  expect "{Problem.no_room_for_strip}"
    == "the window has no room for a strip beside the featured tile"
  expect "{Problem.cap_too_low}"
    == "the cap on tiles in view is too low to feature that many members"
}

test "a window that's smaller than a tile is refused" {
  window = Extent { width: 159, height: 90 }
  expect arrange(window, video, crowd("a"), Layout.new()) fails :window_too_small
}

// A page of this window's strip holds three.
const banner = Extent { width: 640, height: 270 }

test "a featured tile has a strip of the others beside it" {
  layout = arrange(banner, video, crowd("a b c"), Layout.new(), featured: "b")
  expect layout.strip_side == :right
  expect layout.tiles.map(tile => tile.rect) == [
    Rect { x: 480, y: 45, width: 160, height: 90 },
    Rect { x: 0, y: 0, width: 480, height: 270 },
    Rect { x: 480, y: 135, width: 160, height: 90 },
  ]
}

test "the featured tile is centered along the edge opposite a strip that stays on its side" {
  // Each earlier window has its strip on this side, and `hd` suits both sides equally.
  (earlier, side, x, y) = each((banner, Side.right, 0, 90), (upright, Side.below, 160, 0))
  members = crowd("a b c")
  before = arrange(earlier, video, members, Layout.new(), featured: "a")
  after = arrange(hd, video, members, before, featured: "a")
  expect before.strip_side == side and after.strip_side == side
  expect after.tiles[0].rect == Rect { x, y, width: 960, height: 540 }
}

test "a first strip that suits both sides goes below" {
  expect arrange(hd, video, crowd("a b c"), Layout.new(), featured: "a").strip_side == :below
}

test "a strip keeps the previous number of columns too" {
  // Both windows leave the strip as much room as `hd` has, on the right and below.
  window = each(Extent { width: 2560, height: 720 }, Extent { width: 1280, height: 1440 })
  members = crowd("a b c")
  column = arrange(upright, video, members, Layout.new(), featured: "a")
  expect arrange(window, video, members, column, featured: "a").frame?.grid.columns == 1
  expect arrange(window, video, members, Layout.new(), featured: "a").frame?.grid.columns == 2
}

test "the featured tile is on the first page, and stays visible on the others" {
  layout = arrange(banner, video, crowd("a b c d e f"), Layout.new(), featured: "c")
  expect picture(layout) == "cabd|ef"
  expect layout.visible(0).map(tile => tile.id) == ["c", "a", "b", "d"]
  expect layout.visible(1).map(tile => tile.id) == ["c", "e", "f"]
}

test "a newly featured member trades places with the one before" {
  members = crowd("a b c d e f")
  before = arrange(banner, video, members, Layout.new(), featured: "a")
  expect picture(arrange(banner, video, members, before, featured: "c")) == "cbad|ef"
  expect picture(arrange(banner, video, members, before, featured: "e")) == "ebcd|af"
}

test "an important member who stops being featured stays on the first page" {
  members = crowd("a9 b c d e f")
  before = arrange(banner, video, members, Layout.new(), featured: "a")
  expect picture(arrange(banner, video, members, before, featured: "e")) == "ebca|df"
}

test "a member who stops being featured is seated like a newcomer" {
  (words, expected) = each(("a b c d e f", "fbcd|ea"), ("a1 b c d e f", "fbca|ed"))
  members = crowd(words)
  var layout = arrange(small, video, members, Layout.new())
  expect picture(layout) == "abcd|ef"
  layout = arrange(small, video, members, layout, featured: "a")
  expect picture(arrange(small, video, members, layout)) == expected
}

test "a featured member who is alone has the whole window" {
  layout = arrange(banner, video, crowd("a"), Layout.new(), featured: "a")
  rect = Rect { x: 80, y: 0, width: 480, height: 270 }
  expect layout.tiles == [Tile { id: "a", page: 0, rect, seat: none }]
  expect layout.page_count == 1 and layout.frame is none and layout.strip_side is none
}

test "when the featured member leaves, the rest get the whole window" {
  before = arrange(hd, video, crowd("a b c"), Layout.new(), featured: "a")
  after = arrange(hd, video, crowd("b c"), before, featured: "a")
  expect after.frame?.room == hd.at_origin() and not after.tiles.any(tile => tile.is_featured())
}

test "a window with room for only one tile can't have a strip" {
  window = Extent { width: 319, height: 179 }
  expect arrange(window, video, crowd("a b"), Layout.new(), featured: "a") fails :no_room_for_strip
  expect picture(arrange(window, video, crowd("a b"), Layout.new())) == "a|b"
}

test "featured tiles run in the order of the list, whatever their priorities" {
  layout =
    arrange_featuring(hd, video, crowd("a9 b c5 d e"), Layout.new(), ["d", "x", "a", "d", "c"])
  expect picture(layout) == "dacbe"
  expect layout.tiles.map(tile => tile.is_featured()) == [true, false, true, true, false]
}

test "the extremes of every range can be arranged" {
  most = 0x7fff_ffff
  rules = Rules {
    narrowest: Ratio { width: 1, height: most },
    widest: Ratio { width: most, height: 1 },
    min_width: 1,
    min_height: 1,
    gap: each(0, most - 2),
    strip_percent: each(0, 50),
  }

  members: List<Member<Text>> = [
    Member { id: "a", priority: Int.min_value() },
    Member { id: "b", priority: Int.max_value() },
    Member { id: "c" },
  ]
  window = Extent { width: most, height: most }
  expect picture(arrange(window, rules, members, Layout.new())) == "bca"
  expect picture(arrange(window, rules, members, Layout.new(), featured: "c")) == "cba"
}
