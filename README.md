# stage

A Stet package that sizes a gallery of equal tiles to fill a window, for a video meeting or a wall of live charts. It chooses the rows and columns, puts a strip beside a featured tile, and spreads the members who don't fit over more pages. As members come and go, it moves as few as it can.

## Using it
Add it to your project with `stet add DIR ui/stage`, where DIR is this folder. Call `arrange` whenever anything changes, and pass it its last result.

```stet
import ui/stage { Extent, Layout, Member, Ratio, Rules, arrange }

const rules = Rules {
  narrowest: Ratio { width: 4, height: 3 },
  widest: Ratio { width: 16, height: 9 },
  min_width: 160,
  min_height: 90,
  gap: 8,
}

fn draw(layout: Layout<Text>, page: Int) {
  Console.print("page {page + 1} of {layout.page_count}")
  for tile in layout.visible(page) {
    rect = tile.rect
    Console.print("  {tile.id}: {rect.width}x{rect.height} at {rect.x},{rect.y}")
  }
}

fn main() {
  window = Extent { width: 700, height: 300 }
  var members = ["Ada", "Ben", "Cy", "Dee", "Eli"].map(name => Member<Text> { id: name })
  var layout = Layout<Text>.new()
  layout = arrange(window, rules, members, layout, featured: "Ada")
  draw(layout, 0)

  // Eli speaks, and trades places with Dee.
  members[4].priority = 1
  layout = arrange(window, rules, members, layout, featured: "Ada")
  draw(layout, 0)
}
```
```text
page 1 of 2
  Ada: 519x300 at 0,0
  Ben: 168x94 at 529,1
  Cy: 168x94 at 529,103
  Dee: 168x94 at 529,205
page 1 of 2
  Ada: 519x300 at 0,0
  Ben: 168x94 at 529,1
  Cy: 168x94 at 529,103
  Eli: 168x94 at 529,205
```

demo/main.stet draws a longer meeting: `stet run demo/main.stet > meeting.svg`.

| You give | |
|-|-|
| `window` | Its width and height, in whole pixels from 0 to 2^31 - 1. |
| `rules` | The range of proportions, the minimum size, the `gap` between tiles (0 by default), and the `strip_percent` of the window that a featured tile has to leave (0 to 50, and 25 by default). |
| `members` | Each has an `id`, such as a Text or an Int, and a `priority`. The highest priorities get the first page. |
| `previous` | The last layout, or `Layout.new()`. |
| `featured` | An id, if you want one member large. An id that isn't a member's features nobody. |

| You get | |
|-|-|
| `visible(n)` | The tiles to draw while page `n` is open, including the featured one. Pages start at 0. |
| `page(n)` | Just the tiles whose place is on page `n`. The featured tile's is on page 0. |
| `page_count` | It can shrink, so check the page that you have open against it. |
| `tiles` | Every member's `id`, `page`, `rect` and `seat`, in the order that you gave the members. |
| `frame`, `strip_side` | The ordinary tiles' grid and their part of the window, and whether that's `:below` or to the `:right` of a featured tile. |

`arrange` fails with `:duplicate_id(position)`, `:window_too_small` if not one tile fits, or `:no_room_for_strip` if a member is featured and two tiles don't fit. After the last, you can ask again with nobody featured.

Rectangles are whole pixels, so a tile may be out of proportion by less than a pixel: 200 by 113 counts as 16 by 9. `arrange` takes O(n log n) time, which is about half a second for a million members. `visible` and `page` look through all the tiles. NOTES.md has the finer rules, such as how ties are broken.

## What's proved
The proofs are checked for ids that are Ints or Texts, and rely on what Stet's standard library claims. promises.stet has their terms.
- Each member has one tile, on a page that exists, and there are no other tiles.
- Ordinary tiles are all the same size. No other grid in their part of the window shows more members at once, or shows as many in tiles of a larger area. With nobody featured, that part is the whole window.
- Every tile is in proportion, at least the minimum size, inside the window, and at least the gap away from any that's visible with it. No ordinary tile is wider or taller than the featured one.
- Every row is centered, to within a pixel.
- Nobody on a later page has a higher priority than an ordinary tile on the first.
- A member whose seat still exists leaves it only to go onto the first page or off it, or to be featured.
- While the grid and the strip's side stay the same, raising a member's priority changes nobody else's tile, except for one who trades places with it (proved.stet, for Text ids).
- `arrange` always ends, and never panics. It fails exactly when ids repeat or there's no room.

## What's only tested
- No other seating that has the most important on the first page moves fewer members. This is compared with every seating of up to six.
- A change of priority leaves the grid and the side as they were. Asking again, or listing the members in another order, moves nobody.
- How the window is divided between the featured tile and the strip, and which side the layout ends up with.
- How ties are broken, which failure is reported, and that no page is empty.

## What's checked at run time
Building a `Rules`, `Ratio` or `Extent` from a number that's out of range panics, as does a `narrowest` that's wider than `widest`. Check a number from outside with `Pixels.of(n)` or `Length.of(n)`.
