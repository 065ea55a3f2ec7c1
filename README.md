# stage

A Stet package that sizes a gallery of equal tiles to fill a window, for a video meeting or a wall of live charts. It chooses the rows and columns, puts a strip beside a featured speaker, panel or shared screen, and spreads the members who don't fit, or who would go over a cap on the tiles in view, over more pages. As members come and go, it moves as few as it can.

## Using it
Add it to your project with `stet add DIR ui/stage`, where DIR is this folder. That and your first `stet release` each take up to a minute or so, since they prove the package's claims again. Call `arrange` whenever anything changes, and pass it the last layout. To feature several members, or give them a shape, call `arrange_featuring` in its place.

```stet
import ui/stage { Extent, Layout, Member, Ratio, Rules, arrange, arrange_featuring }

const rules = Rules {
  narrowest: Ratio { width: 4, height: 3 },
  widest: Ratio { width: 16, height: 9 },
  min_width: 160,
  min_height: 90,
  gap: 8,
}

fn draw(layout: Layout<Text>, page: Int) {
  Console.print("page {page + 1} of {layout.page_count}")
  for tile in layout.visible(page) {
    rect = tile.rect
    Console.print("  {tile.id}: {rect.width}x{rect.height} at {rect.x},{rect.y}")
  }
}

fn main() {
  window = Extent { width: 700, height: 300 }
  var members = ["Ada", "Ben", "Cy", "Dee", "Eli"].map(name => Member<Text> { id: name })
  var layout = Layout<Text>.new()
  layout = arrange(window, rules, members, layout, featured: "Ada")
  draw(layout, 0)

  // Eli speaks, and trades places with Dee.
  members[4].priority = 1
  layout = arrange(window, rules, members, layout, featured: "Ada")
  draw(layout, 0)

  // Ben interviews Ada.
  layout = arrange_featuring(window, rules, members, layout, ["Ben", "Ada"])
  draw(layout, 0)

  // Cy shares a phone's screen.
  phone = Ratio { width: 9, height: 16 }
  layout = arrange_featuring(window, rules, members, layout, ["Cy"], shape: phone)
  draw(layout, 0)

  // The connection slows down, so at most three tiles may be in view.
  slow = Rules { ..rules, tile_cap: 3 }
  layout = arrange_featuring(window, slow, members, layout, ["Cy"], shape: phone)
  draw(layout, 0)
}
```
```text
page 1 of 2
  Ada: 519x300 at 0,0
  Ben: 168x94 at 529,1
  Cy: 168x94 at 529,103
  Dee: 168x94 at 529,205
page 1 of 2
  Ada: 519x300 at 0,0
  Ben: 168x94 at 529,1
  Cy: 168x94 at 529,103
  Eli: 168x94 at 529,205
page 1 of 1
  Ben: 346x202 at 0,0
  Ada: 346x202 at 354,0
  Dee: 160x90 at 102,210
  Cy: 160x90 at 270,210
  Eli: 160x90 at 438,210
page 1 of 1
  Cy: 169x300 at 0,0
  Dee: 169x127 at 177,19
  Ada: 169x127 at 354,19
  Eli: 169x127 at 531,19
  Ben: 169x127 at 354,154
page 1 of 2
  Cy: 169x300 at 0,0
  Dee: 169x127 at 265,86
  Eli: 169x127 at 442,86
```

demo/main.stet draws a longer meeting: `stet run demo/main.stet > meeting.svg`.

| You give | |
|-|-|
| `window` | Its width and height, in whole pixels from 0 to 2^31 - 1. |
| `rules` | The range of proportions, the minimum size, the `gap` between tiles (0 by default), and the `strip_percent` of the window that featured tiles have to leave (0 to 50, and 25 by default). It can also have a `tile_cap` on the tiles in view at once, featured ones included (1 or more, and `no_cap` by default). |
| `members` | Each has an `id`, such as a Text or an Int, and a `priority`. The highest priorities get the first page. |
| `previous` | The last layout, or `Layout.new()`. |
| `featured` | For `arrange`, an id, if you want one member large. For `arrange_featuring`, a list of any length, in the order that their tiles should run. An id that isn't a member's is skipped, and a repeat counts only where it first appears. Neither takes up any of the cap. |
| `shape` | For `arrange_featuring`, a `Ratio` for the featured tiles, if they shouldn't have the ordinary range. With nobody featured, it's ignored. |

| You get | |
|-|-|
| `visible(n)` | The tiles to draw while page `n` is open: the featured ones in the list's order, and then the rest in reading order. Pages start at 0. |
| `page(n)` | Just the tiles whose place is on page `n`. The featured tiles' are on page 0. |
| `page_count` | It can shrink, so check the page that you have open against it. |
| `tiles` | Every member's `id`, `page`, `rect` and `seat`, in the order that you gave the members. |
| `frame`, `strip_side` | The ordinary tiles' grid and their part of the window, and whether that's `:below` or to the `:right` of the featured tiles. |
| `featured_frame` | The featured tiles' grid and their part of the window. |

A call fails with the first of these that applies. After any of the last three, you can ask again with nobody featured.
1. `:duplicate_id(position)`.
2. `:window_too_small`, if not one ordinary tile fits.
3. `:no_room_for_featured`, if the featured tiles wouldn't all fit even with the whole window. `arrange` never fails with this.
4. `:no_room_for_strip`, if some members aren't featured, and the featured tiles don't fit beside a strip on either side.
5. `:cap_too_low`, if more members are featured than the cap, or just as many while others aren't featured. So a cap of 1 has no place for a strip.

With a cap, a page holds as many ordinary tiles as the cap leaves, or as many as fit, if that's fewer. They get the grid that just that many members would, so fewer tiles are also larger ones. The cap needn't fill that grid: with a cap of 7 on three columns, every full page has centered rows of 3, 3 and 1, though the grid's `capacity()` is 9. To learn how many a page holds, count the first page's tiles. You can change the cap from one call to the next, or lift it by importing `no_cap` and writing `Rules { ..slow, tile_cap: no_cap }`. When the cap or the grid changes, seats keep their numbers, except for the trades that keep the most important members on the first page. Changing back doesn't undo those.

Featured tiles are all the same size, and are never paged. No ordinary tile is wider or taller than they are, so a narrow shape or a large panel can leave part of the strip empty. If everyone is featured, there's no strip.

A strip stays on its side until it has no room there, or the other side would give a featured tile more than 5% more area. The 5% is fixed. A layout without a strip, as when nobody or everybody is featured, has no side to pass on, so the next strip chooses afresh.

A member who stops being featured is seated like a newcomer, which can put it on the last page. A higher priority than the others' keeps it on the first.

If the ordinary tiles' grid stays the same, and nothing else changes in that call, each of these changes reseats at most this many other members:

| Change | With no cap | With a cap |
|-|-|-|
| An ordinary member joins | 1 | 1 |
| An ordinary member leaves | 2 | 2 |
| A member joins, and is featured on arrival | 0 | 2 |
| A featured member leaves | 0 | 2 |
| An ordinary member is featured, beside any who already are | 2 | 3 |
| A featured member becomes an ordinary one | 1 | 2 |
| An ordinary member is featured in place of another, who stays (neither is counted) | 1 | 1 |

Under a cap, one more or one fewer featured tile can change how many a page holds, and two members may then have to trade to keep the most important on the first. The table counts seats and not pixels. A member who keeps its seat can still shift or change pages when a page's size changes, and featured tiles have no seats.

A layout can't be saved: it has no JSON or binary form, and you can't build one from its tiles. A program that restarts has to begin from `Layout.new()`, and loses its seats and the strip's side.

Rectangles are whole pixels, so a tile may be out of proportion by less than a pixel: 200 by 113 counts as 16 by 9. A call takes O(n log n) time, which is about half a second for a million members, however many are featured. `visible` and `page` look through all the tiles, so to go through every page of a huge crowd, use `tiles`. NOTES.md has the finer rules, such as how ties are broken.

## What's proved
The proofs are checked for ids that are Ints or Texts, and rely on what Stet's standard library claims. promises.stet has their terms, and proved.stet has those about two calls in a row. They're about `arrange_featuring`. Any layout that `arrange` returns is proved to be the one that `arrange_featuring` would, for a list of at most one id and no shape.

The cap:
- Whichever page is open, no more tiles are in view than the cap.
- A full page has as many ordinary tiles as the cap leaves, or as fit, if that's fewer. The grid, and a new strip's side, are chosen as if there were no more ordinary members than the cap leaves.
- If no page of the layout without a cap would go over it, the call with the cap returns just that layout.

Sizes and places:
- Each member has one tile, on a page that exists, and there are no other tiles. No seat or page is empty, and each page is full before the next begins.
- Ordinary tiles are all the same size. They have the whole window, or else the strip, which is all of it that's a gap beyond the featured tiles.
- No ordinary tile is wider or taller than a featured tile. With `arrange`, that limit never makes a difference.
- Within that limit and the cap, no other grid in the ordinary tiles' part of the window shows more members at once, or shows as many in tiles of a larger area.
- Just the members that the list names are featured. Their tiles are all the same size, are on page 0, and run in reading order in the order that they're first named.
- Featured tiles are as large as any grid could make them with the strip on that side, while leaving the strip its share and room for a tile. Their grid is against the edge opposite the strip, and centered along it. If everyone is featured, they're as large as the whole window allows, and are centered in it.
- Putting the strip on the other side would never give a featured tile more than 5% more area. A strip leaves its previous side exactly when that has no room for it, or the other would give more than 5% more. If there was no strip before, the other side wouldn't give a larger featured tile at all.
- From one layout with a strip to the next, with the same window, rules, shape and number of featured members, the strip keeps its side and the featured rectangles stay the same, whoever joins, leaves, changes priority or is featured.
- Ties between grids, and between sides for a new strip, are broken as NOTES.md says. So the ordinary tiles keep the previous columns while those are as good as any, and the featured tiles' grid owes nothing to the previous one.
- Every tile is at least the minimum size, inside the window, and at least the gap away from any that's visible with it.
- Every tile is in proportion, to within a pixel. For a featured tile with a shape, that means the shape's proportions, and it's large enough to contain an allowed ordinary tile.
- Neighbors in either grid are exactly the gap apart. Every row is centered across its part of the window, and the first page is centered down it, to within a pixel. Later pages start on the same top row.
- Seats run in reading order. `page` and `visible` return just the tiles that they should, in that order, with any featured tiles first. `visible` has all of those on every page.

Who sits where:
- Nobody on a later page has a higher priority than an ordinary tile on the first.
- As few members leave their previous seats as that rule allows, for this grid and page size, whoever has come or gone. A member whose seat still exists leaves it only to go onto the first page or off it, or to be featured. This counts seats and not pixels: a tile that keeps its seat still shifts when the grid changes, or when its row is centered anew.
- Raising or lowering one member's priority keeps the grid and the side. It changes nobody else's tile, except for one who trades places with that member. Promoting a member who's on the first page moves nobody, and nor does asking again.

Failures:
- A call always ends, and never panics. It fails exactly when ids repeat, there's no room or the cap is too low, and with the first of the problems above that applies. `:duplicate_id` names the first repeat.
- `arrange` fails exactly when ids repeat, no tile fits, or it needs a strip and the window or the cap doesn't allow two tiles. Whether it reports that last case as `:no_room_for_strip` or `:cap_too_low` is only tested.

## What's only tested
Generated meetings, and a window that's dragged through every size up to 12 by 12, are compared tile for tile with a slow model of the rules here and in NOTES.md (tests/model.tests). They have at most 12 members, and windows of at most 24 by 24. Those and the examples are all that check:
- Which of several seatings with equally few moves is chosen: which empty seat a newcomer takes, which of two equals gives way, and who trades with whom when several do.
- That listing the members in another order moves nobody.
- That changing the cap keeps a strip's side and the featured rectangles.
- The table of how many others a change reseats. tests/moves.tests also tries each kind of change on nine members, and reaches every count.

The problems' messages and the demo have examples. test/large_crowd.stet arranges a million members, with none, one, half and all of them featured, and under a cap, and prints the time, which nothing limits.

test/tile_budget.sh checks that a budget below 1 is refused, when a program is built or when it runs.

That a caller can be released is only tested, by two scripts that take minutes, so `stet test` doesn't run them. The package's own release doesn't show it, so run both from this folder after changing any code or claim. slow/release_example.sh releases the example above from a project of its own, and checks what it prints. slow/release_callers.sh releases programs with eight types of id, and a library for JavaScript.

## What's checked at run time
Building a `Rules`, `Ratio` or `Extent` from a number that's out of range panics, as does a `narrowest` that's wider than `widest`. Check a number from outside with `Pixels.of(n)`, `Length.of(n)` or `TileCap.of(n)`. Each gives none for a number that's out of range, and your program doesn't build until it deals with that. So a budget of no tiles never turns into no cap, and what to do about one is up to you:

```
cap = TileCap.of(budget) else return show_no_video()
capped = Rules { ..rules, tile_cap: cap }
```
