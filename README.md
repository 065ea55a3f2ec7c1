# stage

A Stet package that sizes a gallery of equal tiles to fill a window, for a video meeting or a wall of live charts. It chooses the rows and columns, puts a strip beside a featured tile, and spreads the members who don't fit over more pages. As members come and go, it moves as few as it can.

## Using it
Add it to your project with `stet add DIR ui/stage`, where DIR is this folder. Call `arrange` whenever anything changes, and pass it its last result.

```stet
import ui/stage { Extent, Layout, Member, Ratio, Rules, arrange }

const rules = Rules {
  narrowest: Ratio { width: 4, height: 3 },
  widest: Ratio { width: 16, height: 9 },
  min_width: 160,
  min_height: 90,
  gap: 8,
}

fn draw(layout: Layout<Text>, page: Int) {
  Console.print("page {page + 1} of {layout.page_count}")
  for tile in layout.visible(page) {
    rect = tile.rect
    Console.print("  {tile.id}: {rect.width}x{rect.height} at {rect.x},{rect.y}")
  }
}

fn main() {
  window = Extent { width: 700, height: 300 }
  var members = ["Ada", "Ben", "Cy", "Dee", "Eli"].map(name => Member<Text> { id: name })
  var layout = Layout<Text>.new()
  layout = arrange(window, rules, members, layout, featured: "Ada")
  draw(layout, 0)

  // Eli speaks, and trades places with Dee.
  members[4].priority = 1
  layout = arrange(window, rules, members, layout, featured: "Ada")
  draw(layout, 0)
}
```
```text
page 1 of 2
  Ada: 519x300 at 0,0
  Ben: 168x94 at 529,1
  Cy: 168x94 at 529,103
  Dee: 168x94 at 529,205
page 1 of 2
  Ada: 519x300 at 0,0
  Ben: 168x94 at 529,1
  Cy: 168x94 at 529,103
  Eli: 168x94 at 529,205
```

demo/main.stet draws a longer meeting: `stet run demo/main.stet > meeting.svg`.

| You give | |
|-|-|
| `window` | Its width and height, in whole pixels from 0 to 2^31 - 1. |
| `rules` | The range of proportions, the minimum size, the `gap` between tiles (0 by default), and the `strip_percent` of the window that a featured tile has to leave (0 to 50, and 25 by default). |
| `members` | Each has an `id`, such as a Text or an Int, and a `priority`. The highest priorities get the first page. |
| `previous` | The last layout, or `Layout.new()`. |
| `featured` | An id, if you want one member large. An id that isn't a member's features nobody. |

| You get | |
|-|-|
| `visible(n)` | The tiles to draw while page `n` is open: the featured one, and then the rest in reading order. Pages start at 0. |
| `page(n)` | Just the tiles whose place is on page `n`. The featured tile's is on page 0. |
| `page_count` | It can shrink, so check the page that you have open against it. |
| `tiles` | Every member's `id`, `page`, `rect` and `seat`, in the order that you gave the members. |
| `frame`, `strip_side` | The ordinary tiles' grid and their part of the window, and whether that's `:below` or to the `:right` of a featured tile. |

`arrange` fails with `:duplicate_id(position)`, `:window_too_small` if not one tile fits, or `:no_room_for_strip` if a member is featured and two tiles don't fit. After the last, you can ask again with nobody featured.

A strip stays on its side until it has no room there, or the other side would give the featured tile more than 5% more area. The 5% is fixed. A layout without a strip, as when nobody is featured, has no side to pass on, so the next strip chooses afresh.

A member who stops being featured is seated like a newcomer, which can put it on the last page. A higher priority than the others' keeps it on the first.

Rectangles are whole pixels, so a tile may be out of proportion by less than a pixel: 200 by 113 counts as 16 by 9. `arrange` takes O(n log n) time, which is about half a second for a million members. `visible` and `page` look through all the tiles, so to go through every page of a huge crowd, use `tiles`. NOTES.md has the finer rules, such as how ties are broken.

## What's proved
The proofs are checked for ids that are Ints or Texts, and rely on what Stet's standard library claims. promises.stet has their terms, and proved.stet has those about two calls in a row.

Sizes and places:
- Each member has one tile, on a page that exists, and there are no other tiles. No seat or page is empty, and each page is full before the next begins.
- Ordinary tiles are all the same size. No other grid in their part of the window shows more members at once, or shows as many in tiles of a larger area. That part is the whole window, or all of it that's a gap beyond the featured tile.
- The featured tile is the largest that leaves the strip, on its side, its share and room for a tile. It's centered along the edge opposite the strip. Alone, it's centered and as large as the window allows.
- The other side would never give the featured tile more than 5% more area. A strip leaves its previous side exactly when that has no room for it, or the other would give more than 5% more. If there was no strip before, the other side wouldn't give a larger featured tile at all.
- From one layout with a strip to the next, in the same window and with the same rules, the strip keeps its side and the featured tile keeps its rectangle, whoever joins, leaves, changes priority or is featured.
- Ties between grids, and between sides for a new strip, are broken as NOTES.md says, so the previous columns are kept while they're as good as any.
- Every tile is in proportion, at least the minimum size, inside the window, and at least the gap away from any that's visible with it. No ordinary tile is wider or taller than the featured one.
- Neighbors in the grid are exactly the gap apart. Every row is centered across its part of the window, and the first page is centered down it, to within a pixel. Later pages start on the same top row.
- Seats run in reading order. `page` and `visible` return just the tiles that they should, in that order, with any featured tile first.

Who sits where:
- Nobody on a later page has a higher priority than an ordinary tile on the first.
- No other seating on that grid that keeps this rule takes fewer members out of their previous seats, whoever has come or gone. A member whose seat still exists leaves it only to go onto the first page or off it, or to be featured. This counts seats and not pixels: a tile that keeps its seat still shifts when the grid changes, or when its row is centered anew.
- Raising or lowering one member's priority keeps the grid and the side. It changes nobody else's tile, except for one who trades places with that member. Promoting a member who's on the first page moves nobody, and nor does asking again.

Failures:
- `arrange` always ends, and never panics. It fails exactly when ids repeat or there's no room, and with the problem that's described above. `:duplicate_id` comes before the others, and names the first repeat.

## What's only tested
Generated meetings, and a window that's dragged through every size up to 12 by 12, are compared tile for tile with a slow model of NOTES.md (tests/model.tests). They have at most 12 members, and windows of at most 24 by 24. Those and the examples are all that check:
- Which of several seatings with equally few moves is chosen: which empty seat a newcomer takes, which of two equals gives way, and who trades with whom when several do.
- That listing the members in another order moves nobody.
- That on an unchanged grid a join reseats at most one other member, a departure two, and a new featured member three in all.

The problems' messages and the demo have examples. test/large_crowd.stet arranges a million members and prints the time, which nothing limits.

## What's checked at run time
Building a `Rules`, `Ratio` or `Extent` from a number that's out of range panics, as does a `narrowest` that's wider than `widest`. Check a number from outside with `Pixels.of(n)` or `Length.of(n)`.
