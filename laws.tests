// A law's claims only apply if its calls meet their conditions, so each gets an example that does.
import ./helpers { hd, video }

const members = List.filled_by(5, id => Member<Int> { id })
const two_a_page = Rules { ..video, tile_cap: 2 }

test "a promotion from a later page trades two members" {
  (before, after) = change_priority(hd, two_a_page, members, Layout.new(), [], none, 4, 1)
  expect before.tiles.map(tile => tile.page) == [0, 0, 1, 1, 2]
  expect after.tiles.map(tile => tile.page) == [0, 2, 1, 1, 0]
}

test "another crowd has the same featured rectangle" {
  (before, after) = change_crowd(hd, video, members, Layout.new(), [0], none, members[..2], [1])
  expect after.strip_side is not none and after.tiles[1].rect == before.tiles[0].rect
}

test "a cap that's only reached changes nothing" {
  (free, capped) = add_a_cap(hd, video, members, Layout.new(), [0], none, 5)
  expect free.visible(0).size == 5 and capped == free
}
