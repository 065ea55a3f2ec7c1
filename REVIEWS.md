# Reviews

## 2027-01-07, at 9f5d0fd
No wrong layout, panic or slow call was found. One sentence of README.md promised more than the package does. Unless said otherwise, the window below is 1920x1080, the rules are the README's, and members are numbered from 1 with a priority of 0.

### What was tried
All of it was from a separate program that added the package with `stet add`.
- 240,000 calls in 6,000 random meetings, compared tile for tile with a separate model of NOTES.md and the tickets. They had up to about 200 members, real screen sizes and ones up to 2^31 - 1, panels, shapes, changing caps, many ties, the highest and lowest priorities, and repeated and unknown ids. Every layout, failure, `page` and `visible` agreed, also for pages that don't exist.
- A million members, with sorted, scattered and equal priorities, and with Int, Text, tuple and record ids. Featured lists had only strangers, only repeats, or all but one member. The slowest call took 0.55 s.
- Empty and look-alike Text ids, and numbers just out of range, which panic as the README says. The README's example prints what it shows, and the demo draws its twelve scenes.

### Bugs
1. **Featuring a member can reseat four on an unchanged grid, where README.md says three.** This is minor.
   - Input: at 340x660 with a cap of 6, arrange 9 members. Raise member 6's priority to 1, and arrange again. Then feature 7. The grid is 2 columns and 3 rows of 166x125 throughout.
   - README.md says: on an unchanged grid, "featuring one member, in place of one or none" reseats "three in all".
   - The package reseats four: 7 is featured, 9 takes its seat, and 5 and 6 trade. So it does at 2640x1080 with a cap of 9 and 12 members, if 9 is raised and then 10 is featured in the shape 2:3.
   - Right answer: four, since the page now holds one fewer and 6 has to stay on it. So the sentence is what's wrong, and the next commit corrects it. Nothing is left to fix in the code.

### For the owner to decide
README.md or NOTES.md names each of these, and the package does as they say.
1. **Should a falling cap make the call fail?** Feature [1, 2] among 5 members, and lower the cap from 3 to 2: it fails with `:cap_too_low`. So does a cap of 1 with one speaker and an audience. Two featured members under a cap of 2 are fine until a third joins. A caller that then keeps its last layout stays over the new cap, or leaves the newcomer out. This is NOTES.md's open question.
2. **Should a budget of no tiles be able to turn the cap off?** `tile_cap: TileCap.of(n)` compiles, and for an n of 0 or less it means no cap. With 200 members, a device that can manage no videos is given 121, with no warning.
3. **Should a brief dip in the cap reorder the first page for good?** Arrange 16 members with a cap of 7, and raise 7's priority. Lower the cap to 1, and put it back to 7. Page 0 was 1 to 7 in order, and is now 7, 2, 3, 4, 5, 6, 1. The ticket asks for those trades, but doesn't mention changing back.
4. **Should callers be given the page size?** With a cap of 7, the grid's `capacity()` is 9, and no field says 7. A caller that prefetches videos by the capacity would go over the cap.

A speaker who steps down still lands on the last page among equals (16 members, a cap of 7, feature 1 and then nobody). The owner has already settled that.
