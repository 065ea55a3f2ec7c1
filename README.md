# stage

This Stet package sizes a gallery of equal tiles to fill a window, for a video meeting or a wall of live charts. You give it the window and the members, and it gives each member a page and a rectangle to draw in. It chooses the rows and columns that make the tiles largest, and starts another page when no more fit. As members come and go, it moves as few of them as it can.

## Arranging a gallery
Add the package to your project with `stet add DIR ui/stage`, where DIR is this folder. That and your first `stet release` can each take a minute or so, since they prove the package's claims again.

Call `arrange` whenever anything changes, and pass it the last layout, so that members can keep their seats.

```stet
import ui/stage { Extent, Layout, Member, Ratio, Rules, arrange }

const rules = Rules {
  narrowest: Ratio { width: 4, height: 3 },
  widest: Ratio { width: 16, height: 9 },
  min_width: 160,
  min_height: 90,
  gap: 8,
}

fn main() {
  window = Extent { width: 1280, height: 720 }
  members = ["Ada", "Ben", "Cy"].map(name => Member<Text> { id: name })
  var layout = Layout<Text>.new()  // A program starts with an empty layout.
  layout = arrange(window, rules, members, layout)
  for tile in layout.visible(0) {
    rect = tile.rect
    Console.print("{tile.id}: {rect.width}x{rect.height} at {rect.x},{rect.y}")
  }
}
```
```text
Ada: 633x356 at 3,0
Ben: 633x356 at 644,0
Cy: 633x356 at 323,364
```

The rules allow tiles from 4:3 to 16:9 that are at least 160 by 90, with 8 pixels between them. `visible(0)` returns the tiles to draw on the first page. If there's more than one page, the members with the highest `priority` get the first. A member who becomes more important than someone there trades places with the least important one.

To see a longer meeting, run `stet run demo/main.stet > meeting.svg` in this folder.

## Featuring a speaker, a panel or a shared screen
A featured member has a large tile that's in view on every page, and the others go in a strip below it or to its right. `arrange` can feature one member. `arrange_featuring` can feature several, and can give their tiles a shape.

```stet
import ui/stage { Extent, Layout, Member, Ratio, Rules, arrange, arrange_featuring }

const rules = Rules {
  narrowest: Ratio { width: 4, height: 3 },
  widest: Ratio { width: 16, height: 9 },
  min_width: 160,
  min_height: 90,
  gap: 8,
}

fn draw(caption: Str, layout: Layout<Text>) {
  Console.print(caption)
  for tile in layout.visible(0) {
    rect = tile.rect
    Console.print("  {tile.id}: {rect.width}x{rect.height} at {rect.x},{rect.y}")
  }
}

fn main() {
  window = Extent { width: 1280, height: 720 }
  members = ["Ada", "Ben", "Cy"].map(name => Member<Text> { id: name })
  var layout = arrange(window, rules, members, Layout.new(), featured: "Ada")
  draw("Ada speaks", layout)

  layout = arrange_featuring(window, rules, members, layout, ["Ben", "Ada"])
  draw("Ben interviews Ada", layout)

  phone = Ratio { width: 9, height: 16 }
  layout = arrange_featuring(window, rules, members, layout, ["Cy"], shape: phone)
  draw("Cy shares a phone's screen", layout)
}
```
```text
Ada speaks
  Ada: 954x716 at 0,2
  Ben: 318x239 at 962,117
  Cy: 318x239 at 962,364
Ben interviews Ada
  Ben: 636x477 at 0,0
  Ada: 636x477 at 644,0
  Cy: 418x235 at 431,485
Cy shares a phone's screen
  Cy: 405x720 at 0,0
  Ada: 405x304 at 644,52
  Ben: 405x304 at 644,364
```

Featured tiles are all the same size. No ordinary tile is wider or taller than they are, so a narrow shape or a large panel can leave part of the strip empty. If everyone is featured, there's no strip.

A strip stays on its side until it has no room there, or the other side would give a featured tile more than 5% more area. The 5% is fixed. A layout without a strip, as when nobody or everybody is featured, has no side to pass on, so the next strip chooses afresh.

A member who stops being featured is seated like a newcomer, which can put it on the last page. A higher priority than the others' keeps it on the first.

## Capping the tiles in view
If a device can only play so many videos, give the rules a `tile_cap`. It counts the featured tiles too. Check a budget from outside with `TileCap.of`, which gives none for a number below 1. Your program doesn't build until it deals with that, so a budget of no tiles never turns into no cap.

```stet
import ui/stage { Extent, Layout, Member, Ratio, Rules, TileCap, arrange }

const rules = Rules {
  narrowest: Ratio { width: 4, height: 3 },
  widest: Ratio { width: 16, height: 9 },
  min_width: 160,
  min_height: 90,
  gap: 8,
}

fn show(budget: Int) {
  cap = TileCap.of(budget) else return Console.print("no video")
  window = Extent { width: 1280, height: 720 }
  members = ["Ada", "Ben", "Cy", "Dee", "Eli"].map(name => Member<Text> { id: name })
  layout = arrange(window, Rules { ..rules, tile_cap: cap }, members, Layout.new(), featured: "Ada")
  for page in 0..layout.page_count {
    Console.print("page {page}: {layout.visible(page).map(tile => tile.id).join(", ")}")
  }
}

fn main() {
  show(budget: 3)
  show(budget: 0)
}
```
```text
page 0: Ada, Ben, Cy
page 1: Ada, Dee, Eli
no video
```

With a cap, a page holds as many ordinary tiles as the cap leaves, or as many as fit, if that's fewer. They get the grid that just that many members would, so fewer tiles are also larger ones. The cap needn't fill that grid: with a cap of 7 on three columns, every full page has centered rows of 3, 3 and 1, though the grid's `capacity()` is 9. To learn how many a page holds, count the first page's tiles.

You can change the cap from one call to the next, or lift it by importing `no_cap` and writing `Rules { ..rules, tile_cap: no_cap }`.

## Inputs, results and failures
| You give | |
|-|-|
| `window` | Its width and height, in whole pixels from 0 to 2^31 - 1. |
| `rules` | The range of proportions, the minimum size, the `gap` between tiles (0 by default), and the `strip_percent` of the window that featured tiles have to leave (0 to 50, and 25 by default). It can also have a `tile_cap` on the tiles in view at once, featured ones included (1 or more, and `no_cap` by default). |
| `members` | Each has an `id`, such as a Text or an Int, and a `priority`. The highest priorities get the first page. |
| `previous` | The last layout, or `Layout.new()`. |
| `featured` | For `arrange`, an id, if you want one member large. For `arrange_featuring`, a list of any length, in the order that their tiles should run. An id that isn't a member's is skipped, and a repeat counts only where it first appears. Neither takes up any of the cap. |
| `shape` | For `arrange_featuring`, a `Ratio` for the featured tiles, if they shouldn't have the ordinary range. With nobody featured, it's ignored. |

| You get | |
|-|-|
| `visible(n)` | The tiles to draw while page `n` is open: the featured ones in the list's order, and then the rest in reading order. Pages start at 0. |
| `page(n)` | Just the tiles whose place is on page `n`. The featured tiles' are on page 0. |
| `page_count` | It can shrink, so check the page that you have open against it. |
| `tiles` | Every member's `id`, `page`, `rect` and `seat`, in the order that you gave the members. |
| `frame`, `strip_side` | The ordinary tiles' grid and their part of the window, and whether that's `:below` or to the `:right` of the featured tiles. |
| `featured_frame` | The featured tiles' grid and their part of the window. |

A call fails with the first of these that applies. After any of the last three, you can ask again with nobody featured.
1. `:duplicate_id(position)`.
2. `:window_too_small`, if not one ordinary tile fits.
3. `:no_room_for_featured`, if the featured tiles wouldn't all fit even with the whole window. `arrange` never fails with this.
4. `:no_room_for_strip`, if some members aren't featured, and the featured tiles don't fit beside a strip on either side.
5. `:cap_too_low`, if more members are featured than the cap, or just as many while others aren't featured. So a cap of 1 has no place for a strip.

## Who moves
Each ordinary member has a seat, and seats are numbered in reading order, on through the pages. When the cap or the grid changes, seats keep their numbers, except for the trades that keep the most important members on the first page. Changing back doesn't undo those.

If the ordinary tiles' grid stays the same, and nothing else changes in that call, each of these changes reseats at most this many other members:

| Change | With no cap | With a cap |
|-|-|-|
| An ordinary member joins | 1 | 1 |
| An ordinary member leaves | 2 | 2 |
| A member joins, and is featured on arrival | 0 | 2 |
| A featured member leaves | 0 | 2 |
| An ordinary member is featured, beside any who already are | 2 | 3 |
| A featured member becomes an ordinary one | 1 | 2 |
| An ordinary member is featured in place of another, who stays (neither is counted) | 1 | 1 |

Under a cap, one more or one fewer featured tile can change how many a page holds, and two members may then have to trade to keep the most important on the first. The table counts seats and not pixels. A member who keeps its seat can still shift or change pages when a page's size changes, and featured tiles have no seats.

NOTES.md has the finer rules, such as how ties are broken.

## Limits
- Building a `Rules`, `Ratio` or `Extent` from a number that's out of range panics, as does a `narrowest` that's wider than `widest`. Check a number from outside with `Pixels.of(n)`, `Length.of(n)` or `TileCap.of(n)`, which give none if it's out of range.
- Rectangles are whole pixels, so a tile may be out of proportion by less than a pixel: 200 by 113 counts as 16 by 9.
- A layout can't be saved: it has no JSON or binary form, and you can't build one from its tiles. A program that restarts has to begin from `Layout.new()`, and loses its seats and the strip's side.
- A call takes O(n log n) time, which is about half a second for a million members, however many are featured. `visible` and `page` look through all the tiles, so to go through every page of a huge crowd, use `tiles`.

## What's proved
These hold for every window, set of rules, crowd and previous layout. They're proved for ids that are Ints or Texts, and rely on what Stet's standard library claims.
- Each member has one tile on one page, and no page is empty. `page` and `visible` return just the tiles that they should, in reading order.
- Every tile is at least the minimum size, is inside the window, and is at least the gap away from the others in view. Tiles are in proportion and rows are centered, each to within a pixel.
- Ordinary tiles are all the same size. Within the cap and the featured tiles' size, no other grid in their part of the window would show more of them, or as many larger.
- Just the members that you name are featured, in that order, in equal tiles that are as large as the strip's side allows. A strip changes sides exactly as described above. From one layout with a strip to the next, with the same window, rules, shape and number featured, the side and the featured rectangles stay the same, whoever comes or goes.
- No more tiles are in view than the cap, and a cap that wouldn't be gone over changes nothing.
- Nobody on a later page is more important than an ordinary member on the first, and as few members change seats as that allows on the chosen grid. A change to one member's priority moves at most that member and one other.
- A call always ends, and never panics. `arrange_featuring` fails exactly as listed above. `arrange` fails in the same cases, and otherwise returns the same layout.

The claims have the detail, and say more. Start with those of `arrange_featuring` in stage.stet, and the laws about two calls in laws.stet. `stet prove --list-claims` prints them.

## What's only tested
Examples, and small generated meetings that are compared tile for tile with a slow model (tests/model.tests), are all that check these:
- Which of several seatings with equally few moves is chosen, such as which empty seat a newcomer takes.
- That listing the members in another order moves nobody.
- That changing the cap keeps a strip's side and the featured rectangles.
- The table of how many others a change reseats. tests/moves.tests reaches every count in it.
- Which of `:no_room_for_strip` and `:cap_too_low` `arrange` fails with, when it can't have a strip.
- The problems' messages, and the demo.

test/tile_budget.sh checks that a budget below 1 is refused. test/large_crowd.stet arranges a million members and prints the times, which nothing limits.

Two scripts check that a caller can be released. They take minutes, so `stet test` doesn't run them: run both from this folder after changing any code or claim. slow/release_example.sh releases each example above, and checks what it prints. slow/release_callers.sh releases programs with eight types of id, and a library for JavaScript.
