// Arranges a million members in the built package, and prints how long each call took.
import stage { Extent, Layout, Member, Ratio, Rules, TileCap, arrange_featuring, no_cap }

const crowd = 1_000_000
const wide = Ratio { width: 16, height: 9 }
const phone = Ratio { width: 9, height: 16 }
const rules = Rules { narrowest: wide, widest: wide, min_width: 16, min_height: 9 }

fn timed(
  label: Str,
  window: Extent,
  members: [Member<Int>],
  previous: Layout<Int>,
  featured: [Int] = [],
  shape: Ratio? = none,
  tile_cap: TileCap = no_cap,
) -> Layout<Int> {
  start = Clock.monotonic()
  layout =
    arrange_featuring(window, Rules { ..rules, tile_cap }, members, previous, featured, shape)
  Console.print("{label}: {Clock.monotonic() - start}")
  layout
}

fn moved(before: Layout<Int>, after: Layout<Int>) -> Int {
  var count = 0
  for i, tile in after.tiles {
    if tile != before.tiles[i] { count += 1 }
  }

  count
}

fn main() {
  // A page of this window holds exactly half of the crowd.
  window = Extent { width: 16_000, height: 4500 }
  var members = List.filled_by(crowd, id => Member<Int> { id, priority: id * 7919 % crowd })
  first = timed("a new crowd", window, members, Layout.new())
  if first.page_count != 2 { panic("there should be two pages") }

  members[0].priority = crowd
  promoted = timed("one promotion", window, members, first)
  if moved(first, promoted) != 2 { panic("a promotion should move two") }

  for edit member in members { member.priority = -member.priority }
  reversed = timed("every priority reversed", window, members, promoted)
  if moved(promoted, reversed) != crowd { panic("everyone should change pages") }

  largest = Extent { width: 0x7fff_ffff, height: 0x7fff_ffff }
  roomy = timed("the largest window", largest, members, reversed)
  if roomy.page_count != 1 { panic("there should be one page") }

  // In the second of these windows, a strip on the right gains the featured tile under 5%.
  below =
    timed("a featured member", Extent { ..largest, height: 1_210_000_000 }, members, roomy, [0])
  shorter = Extent { ..largest, height: 1_200_000_000 }
  fresh = timed("a new strip in a shorter window", shorter, members, roomy, [0])
  kept = timed("a kept strip in a shorter window", shorter, members, below, [0])
  if fresh.strip_side != :right { panic("a new strip should be on the right") }
  if kept.strip_side != :below { panic("the strip should stay below") }

  // The list names everyone once, in a scattered order.
  everyone = List.filled_by(crowd, at => at * 7919 % crowd)
  half = timed("half featured, with a shape", largest, members, kept, everyone[..crowd / 2], phone)
  if half.tiles.count(tile => tile.is_featured()) != crowd / 2 { panic("half should be featured") }

  all = timed("everyone featured, twice over", largest, members, half, everyone + everyone)
  if all.visible(0).map(tile => tile.id) != everyone { panic("they should be in the list's order") }

  single = timed("a cap of 1", largest, members, roomy, tile_cap: 1)
  if single.page_count != crowd { panic("everyone should have a page") }

  capped = timed(
    "half featured, under a cap",
    largest,
    members,
    single,
    everyone[..crowd / 2],
    tile_cap: crowd / 2 + 7,
  )
  if capped.visible(1).size != crowd / 2 + 7 { panic("a full page should reach the cap") }
}
