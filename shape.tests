import ./helpers { SmallRules, SmallSide, allowed_tiles, square, video, wide }

test "a tile is cut down to its proportions, rounding up to a pixel" {
  expect video.largest_tile(Extent { width: 1000, height: 90 }) == Extent { width: 160, height: 90 }
  expect video.largest_tile(Extent { width: 200, height: 900 })
    == Extent { width: 200, height: 113 }
}

test "a tile fills a room whose proportions are in the range" {
  room = Extent { width: 400, height: 300 }
  expect Rules { ..video, narrowest: square }.largest_tile(room) == room
}

test "no tile is below the minimum" {
  expect video.largest_tile(Extent { width: 159, height: 900 }) is none
  expect video.largest_tile(Extent { width: 900, height: 89 }) is none
}

test "a minimum that is out of proportion is lengthened" {
  expect Rules { ..video, min_width: 1 }.smallest_tile() == Extent { width: 159, height: 90 }
  expect Rules {
    narrowest: wide,
    widest: wide,
    min_width: 1,
    min_height: max_pixels,
  }.smallest_tile() is none
}

test "the largest and smallest tiles are those that a search finds" (
  small: SmallRules,
  width: SmallSide,
  height: SmallSide,
) {
  rules = small.rules()
  room = Extent { width, height }
  tiles = allowed_tiles(rules, room)
  expect rules.largest_tile(room) == tiles.max_by(tile => tile.width * tile.height)
  if not tiles.is_empty() {
    expect rules.smallest_tile() == tiles.min_by(tile => tile.width * tile.height)
  }
}
