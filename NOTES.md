# Notes

## Rules that must always hold
1. All ordinary tiles are exactly the same size, and no other grid would make them larger. Beside a featured tile, that means no other grid in that strip.
2. Each member has one place on one page, and nobody else has one.
3. While the grid stays the same, promoting a member moves only that member and the one it replaces. A change of priority never changes the grid or the strip's side.
4. Nobody on a later page is more important than an ordinary tile on the first.
5. No tile is below the minimum size, or a whole pixel out of proportion.
6. No tile sticks out of the window or covers another.
7. Nobody changes seats without need: no other seating that keeps rule 4 moves fewer members.
8. No page is empty.
9. While the window and the rules stay the same and there's still a strip, nothing moves the strip to the other side or changes the featured tile's rectangle: no join, departure, change of priority or new featured member.
10. The other side would never give the featured tile more than 5% more area.

## Other rules
- Showing more members on a page comes before showing them larger, so paging starts only when the minimum size forces it. Larger means by area.
- Pages fill in order, and aren't evened out: ten members with room for nine are 9 + 1. "No other grid" means one that shows as many members at once.
- A grid has no empty row or column on its first page. Of equally good grids, the previous number of columns is kept. Otherwise it's the fewest rows, and then the fewest columns.
- The whole grid is centered down its room. A short last page starts on the top row, so its rows line up with those of the other pages.
- If the previous layout had a strip, it stays on that side. It moves only if that side has no room for it, or if the other would give the featured tile more than 5% more area. Both areas are for the window and rules of this call, and are compared exactly, so a gain of just 5% isn't enough. The strip's tiles play no part in this, nor does who is featured.
- If the previous layout had no strip, the strip goes where it leaves the featured tile larger. If both sides leave it as large, it goes where it shows more members, then where it shows them larger, and then below.
- The strip's share is of the window less the gap, rounded down. It's at least as deep as a tile of the minimum size, and gets whatever depth the featured tile can't use. The featured tile sits against the opposite edge, centered along it, and on a given side it doesn't move as members come and go.
- The featured tile's place is on page 0. The other pages leave its rectangle clear, so it can stay in view while the strip is paged.
- Promoting means raising a priority. Featuring isn't promoting: the new featured member and the old one trade places, and a third member moves if the one who steps down would be on the wrong page for its priority.
- A member who stops being featured is seated like a newcomer, and its old seat isn't remembered.
- A featured member who is alone is as large as the window allows. No members make no pages, in any window.
- Seats keep their numbers when the grid changes, so the reading order survives a resize, except for the trades that keep rule 4 on a page of the new size. Resizing back doesn't undo those.
- No seat is left empty. Empty seats go to newcomers and to those past the new end, by priority and then in the order given.
- Priority decides who is on the first page, and not the order within it or among the later pages. Lowering a priority can lose a member its seat there, in the same kind of trade.
- An equal priority never displaces anyone from the first page. Among equals, whoever has to move anyway is the first to go onto that page or off it. After that, the last seat there gives way, and the earliest seat on a later page comes forward.
