# Notes

## Rules that must always hold
1. Each member has one place on one page, nobody else has one, and no page is empty.
2. Ordinary tiles are all exactly the same size, and none is wider or taller than a featured one. Within that limit and the cap, no other grid in their room would show more members at once, or as many in tiles of a larger area.
3. Featured tiles are all exactly the same size and always in view, and no other grid in their room would make them larger.
4. No tile is below the minimum size, is a whole pixel out of proportion, sticks out of the window or covers another. A featured tile's proportions are the shape's, if one is given.
5. Nobody on a later page is more important than an ordinary tile on the first.
6. Nobody changes seats without need: no other seating that keeps rule 5 moves fewer members.
7. A change of priority never changes the grid or the strip's side. Promoting a member, which means raising its priority, moves only that member and the one it replaces.
8. While the window, the rules, the shape and the number of featured members stay the same and there's still a strip, nothing moves the strip to the other side or changes the featured rectangles: no join, departure, change of priority or change of who is featured.
9. The strip's other side would never give a featured tile more than 5% more area.
10. Whichever page is open, no more tiles are in view than the cap, featured ones included. A cap that the layout without one wouldn't go over changes nothing.
11. A number below 1 never turns into no cap unnoticed.
12. A program that uses the package as README.md says can be released.

## Other rules
Grids and pages:
- Pages fill in order, and aren't evened out: ten members with room for nine are 9 + 1. No members make no pages, in any window.
- A grid has no empty row or column on its first page. Of equally good grids, the one with the fewest rows wins, and then the one with the fewest columns. But the ordinary tiles keep their previous number of columns while that's as good as any.
- Neighbors in a grid are exactly the gap apart. Each row is centered across its room, the whole grid is centered down it, and centering rounds down. A short last page starts on the top row, so its rows line up with those of the other pages.

Featured tiles and the strip:
- A featured tile is always large enough to contain some allowed ordinary tile, which can be more than the minimum size.
- With the strip below, the featured tiles' first row touches the top, and their room is as wide as the window. With it on the right, their full rows touch the left edge, and their room is as wide as those rows and as tall as the window. If everyone is featured, their room is the whole window.
- The strip's share is of the window less the gap, rounded down. It's at least as deep as a tile of the minimum size, and gets everything that's a gap beyond the featured tiles. A side has room if all of those fit in what that least depth leaves.
- A new strip goes where it leaves the featured tiles larger. If both sides leave them as large, it goes where its own grid is better by rule 2, and then below.
- To decide whether a strip changes sides, the areas of one featured tile on each side are compared exactly, for the window, rules, list and shape of this call. The strip's tiles play no part in that, nor does who is featured.

Seats:
- No seat is left empty. Empty seats go to newcomers and to those past the new end, by priority and then in the order given.
- Priority decides who is on the first page, and not the order within it or among the later pages. Lowering a priority can lose a member its seat there, in the same kind of trade as a promotion.
- An equal priority never displaces anyone from the first page. Among equals, whoever has to move anyway is the first to go onto that page or off it. After that, the last seat there gives way, and the earliest seat on a later page comes forward.
- Featuring isn't promoting: a member who's featured in place of another gives that one its seat, and a third member moves if the one who steps down would be on the wrong page for its priority.
