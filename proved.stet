// Laws about more than one call. This file is only here for its proofs, and users can't import it.
import ./stage { Extent, Layout, Member, Rules, Tile, arrange }

// Arranges a crowd, raises one member's priority, and arranges the crowd again.
pub fn promote(
  window: Extent,
  rules: Rules,
  members: [Member<Text>],
  earlier: Layout<Text>,
  featured: Text?,
  promoted: Size,
  priority: Int,
) -> (Layout<Text>, Layout<Text>) {
  require promoted < members.size, priority >= members[promoted].priority

  // While the grid stays the same, any other member who moves has traded places with that one.
  claim if succeeds
      and result.0.frame == result.1.frame
      and result.0.strip_side == result.1.strip_side {
    every i in 0..members.size {
      i == promoted
        or result.1.tiles[i] == result.0.tiles[i]
        or (is_in_the_place_of(result.1.tiles[i], result.0.tiles[promoted])
          and is_in_the_place_of(result.1.tiles[promoted], result.0.tiles[i]))
    }
  }

  before = arrange(window, rules, members, earlier, featured)
  var raised = copy members
  raised[promoted].priority = priority
  after = arrange(window, rules, raised, before, featured)
  prove every tile in before.tiles { before.seat_of(tile.id) == tile.seat }
  prove after.seat_count() == before.seat_count()
  (before, after)
}

spec fn is_in_the_place_of(tile: Tile<Text>, other: Tile<Text>) -> Bool {
  tile.seat == other.seat and tile.page == other.page and tile.rect == other.rect
}
