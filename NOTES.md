# Notes

## Rules that must always hold
1. All ordinary tiles are exactly the same size, and no other grid would make them larger. Beside featured tiles, that means no other grid in that strip, within rule 12's limit.
2. Each member has one place on one page, and nobody else has one.
3. While the grid stays the same, promoting a member moves only that member and the one it replaces. A change of priority never changes the grid or the strip's side.
4. Nobody on a later page is more important than an ordinary tile on the first.
5. No tile is below the minimum size, or a whole pixel out of proportion. A featured tile's proportions are the shape's, if one is given.
6. No tile sticks out of the window or covers another.
7. Nobody changes seats without need: no other seating that keeps rule 4 moves fewer members.
8. No page is empty.
9. While the window, the rules, the shape and the number of featured members stay the same and there's still a strip, nothing moves the strip to the other side or changes the featured rectangles: no join, departure, change of priority or change of who is featured.
10. The other side would never give a featured tile more than 5% more area.
11. Featured tiles are all exactly the same size and always in view, and no other grid in their room would make them larger.
12. No ordinary tile is wider or taller than a featured one.
13. Whichever page is open, no more tiles are in view than the cap, featured ones included.
14. A cap that the layout without one wouldn't go over changes nothing.
15. A program that uses the package as README.md says can be released.
16. A number below 1 never turns into no cap unnoticed.

## Other rules
- Showing more members on a page comes before showing them larger, so paging starts only when the minimum size or the cap forces it. Larger means by area.
- A page holds as many ordinary tiles as the cap leaves after the featured ones, or as many as fit, if that's fewer. Their grid is the one that just that many members would get with no cap, with the same ties.
- The cap needn't fill the grid. With a cap of 7 on three columns, every full page has rows of 3, 3 and 1, and each row is centered.
- If more members are featured than the cap, or just as many while others need a strip, the call fails with `:cap_too_low`. Dropping featured members silently would hide a mistake from the caller. So with a cap of 1, a member can be featured only when alone.
- Pages fill in order, and aren't evened out: ten members with room for nine are 9 + 1. "No other grid" means one that shows as many members at once.
- A grid has no empty row or column on its first page. Of equally good grids, the previous number of columns is kept. Otherwise it's the fewest rows, and then the fewest columns.
- The whole grid is centered down its room. A short last page starts on the top row, so its rows line up with those of the other pages.
- If the previous layout had a strip, it stays on that side. It moves only if that side has no room for it, or if the other would give a featured tile more than 5% more area. Both areas are of one tile, for the window, rules, list and shape of this call, and are compared exactly, so a gain of just 5% isn't enough. The strip's tiles play no part in this, nor does who is featured.
- If the previous layout had no strip, the strip goes where it leaves the featured tiles larger. If both sides leave them as large, it goes where it shows more members, then where it shows them larger within rule 12's limit, and then below. Only the tiles that a page may hold under the cap count as shown.
- The strip's share is of the window less the gap, rounded down. It's at least as deep as a tile of the minimum size, and gets everything that's a gap beyond the featured tiles. A side has room if all of those fit in what that least depth leaves.
- In the list of featured ids, one that isn't a member's is skipped, and a repeat counts only where it first appears. Neither takes up any of the cap. With nobody featured, the shape is ignored.
- A featured tile is always large enough to contain some allowed ordinary tile, which can be more than the minimum size.
- Featured tiles run in reading order in the order of the list, whatever their priorities, exactly the gap apart. Of grids that show them all equally large, they take the fewest rows and then the fewest columns, whatever came before.
- With the strip below, their first row touches the top, and each row is centered across the window. With it on the right, their full rows touch the left edge, a short last row is centered under those, and the block is centered down the window. Centering rounds down.
- The featured tiles' places are on page 0. The other pages leave their rectangles clear, so they can stay in view while the strip is paged.
- Promoting means raising a priority. Featuring isn't promoting: a member who's featured in place of another gives that one its seat, and a third member moves if the one who steps down would be on the wrong page for its priority.
- Every featured member gives up its seat. One who stops being featured is seated like a newcomer, and its old seat isn't remembered.
- If everyone is featured there's no strip. Their grid may use the whole window, and is centered as an ordinary one is. No members make no pages, in any window.
- Of several problems, the first of these is reported: a repeated member id, no room for one ordinary tile, no room for the featured tiles even in the whole window, no room for a strip, and a cap that's too low.
- Seats keep their numbers when the grid or the cap changes, so the reading order survives a resize, except for the trades that keep rule 4 on a page of the new size. Changing back doesn't undo those, since that would move members without need.
- No seat is left empty. Empty seats go to newcomers and to those past the new end, by priority and then in the order given.
- Priority decides who is on the first page, and not the order within it or among the later pages. Lowering a priority can lose a member its seat there, in the same kind of trade.
- An equal priority never displaces anyone from the first page. Among equals, whoever has to move anyway is the first to go onto that page or off it. After that, the last seat there gives way, and the earliest seat on a later page comes forward.
