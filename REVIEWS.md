# Reviews

## 2027-01-07, at 9f5d0fd
No wrong layout, panic or slow call was found. One sentence of README.md promised more than the package does. Unless said otherwise, the window below is 1920x1080, the rules are the README's, and members are numbered from 1 with a priority of 0.

### What was tried
All of it was from a separate program that added the package with `stet add`.
- 240,000 calls in 6,000 random meetings, compared tile for tile with a separate model of NOTES.md and the tickets. They had up to about 200 members, real screen sizes and ones up to 2^31 - 1, panels, shapes, changing caps, many ties, the highest and lowest priorities, and repeated and unknown ids. Every layout, failure, `page` and `visible` agreed, also for pages that don't exist.
- A million members, with sorted, scattered and equal priorities, and with Int, Text, tuple and record ids. Featured lists had only strangers, only repeats, or all but one member. The slowest call took 0.55 s.
- Empty and look-alike Text ids, and numbers just out of range, which panic as the README says. The README's example prints what it shows, and the demo draws its twelve scenes.

### Bugs
1. **Featuring a member can reseat four on an unchanged grid, where README.md says three.** This is minor.
   - Input: at 340x660 with a cap of 6, arrange 9 members. Raise member 6's priority to 1, and arrange again. Then feature 7. The grid is 2 columns and 3 rows of 166x125 throughout.
   - README.md says: on an unchanged grid, "featuring one member, in place of one or none" reseats "three in all".
   - The package reseats four: 7 is featured, 9 takes its seat, and 5 and 6 trade. So it does at 2640x1080 with a cap of 9 and 12 members, if 9 is raised and then 10 is featured in the shape 2:3.
   - Right answer: four, since the page now holds one fewer and 6 has to stay on it. So the sentence is what's wrong, and the next commit corrects it. Nothing is left to fix in the code.

### For the owner to decide
README.md or NOTES.md names each of these, and the package does as they say.
1. **Should a falling cap make the call fail?** Feature [1, 2] among 5 members, and lower the cap from 3 to 2: it fails with `:cap_too_low`. So does a cap of 1 with one speaker and an audience. Two featured members under a cap of 2 are fine until a third joins. A caller that then keeps its last layout stays over the new cap, or leaves the newcomer out. This is NOTES.md's open question.
2. **Should a budget of no tiles be able to turn the cap off?** `tile_cap: TileCap.of(n)` compiles, and for an n of 0 or less it means no cap. With 200 members, a device that can manage no videos is given 121, with no warning.
3. **Should a brief dip in the cap reorder the first page for good?** Arrange 16 members with a cap of 7, and raise 7's priority. Lower the cap to 1, and put it back to 7. Page 0 was 1 to 7 in order, and is now 7, 2, 3, 4, 5, 6, 1. The ticket asks for those trades, but doesn't mention changing back.
4. **Should callers be given the page size?** With a cap of 7, the grid's `capacity()` is 9, and no field says 7. A caller that prefetches videos by the capacity would go over the cap.

A speaker who steps down still lands on the last page among equals (16 members, a cap of 7, feature 1 and then nobody). The owner has already settled that.

## 2027-01-07, at ecb0abd
This one looked where the review above didn't. **A program that calls the package can't be released.** No wrong layout or panic was found. The window, rules and members are as above, unless said otherwise.

### What was tried
All of it was from separate programs that added the package with `stet add`.
- Releasing callers, with Int, Text and record ids, and against earlier commits of the package.
- A million calls in 20,000 random meetings at real screen sizes, which changed one thing at a time and counted who moved, with no model. Asking again or shuffling the members moved nobody, and a change of priority at most two. A new cap kept the side and the featured tiles. Neither a lower cap nor an ordinary member's departure made the tiles smaller. After a failure, asking with nobody featured always worked.
- The same 9,000 calls in a native, a JavaScript and a WebAssembly build, with windows up to 2^31 - 1 and extreme priorities. Their first two pages and their failures were identical.
- Optional, variant, list and array ids. A million Int ids that differ only in their high bits, and priorities in patterns that slow a sort, took under 0.5 s a call. A million ids of 400 bytes took about 1.7 s.

### Bugs
1. **`stet release` rejects a program that calls the package, even the README's example.** This is serious, since no caller that was tried can ship.
   - Input: run `stet new app tool empty`, and in app run `stet add DIR ui/stage`. Put the README's example in src/main.stet, unchanged. Run `stet release`.
   - Right answer: it writes out/main. SPEC.md asks for "a package that other programs import", and the README gives these steps.
   - It prints "FAILED: 7 errors. Nothing was built." Each is an unproved guard under the package's `must not panic`, and says "This is in package `ui/stage`. Its author needs to fix it." They're at lineup.stet 98:8, 124:8, 125:55 and 127:18, and stage.stet 241:13, 307:13 and 307:27.
   - The same happens to a program that only arranges one member, with an Int, a Text or a record id, and to `stet release --lib js`. Neither `stet prove deps` nor `must not panic` in the caller gets around it.
   - It came with the cap. That one-member program is released against 1feb430, and is rejected against 98f6818.
   - The package's own `stet release` passes, and so do the example's `stet check`, `stet prove --thorough` and `stet build`. So try a fix by releasing a separate caller.
2. **A join can reseat two others on an unchanged grid, where README.md says at most one.** This is minor.
   - Input: at 3440x1440 with a cap of 5, arrange 6 members, featuring [1, 7] in the shape 9:16. Raise member 5's priority to 1, and arrange again. Then 7 joins. The grid is 2 columns and 2 rows of 810x608 before and after.
   - README.md says, under "What's only tested": "on an unchanged grid a join reseats at most one other member". Its only exception is for featuring someone when nobody was featured.
   - The package reseats two: 4 and 5 trade, and 4 goes to page 1.
   - Right answer: two, since 7 is featured as it joins, the page holds one fewer, and 5 has to stay on it. So the sentence is what's wrong.

### For the owner to decide
The four questions above are still open.
1. **Should a caller be able to save a layout?** A `Layout` has no JSON form, and a caller can't build one from saved tiles. So a program that restarts has to begin from `Layout.new()`, and loses the seats and the strip's side. No document mentions this.
2. **Should going through every page be quick?** With 100,000 members and a cap of 4, calling `visible` for each page takes 8 s. With 10,000 it takes 23 ms. README.md names this and points to `tiles`, but those aren't in reading order, so the caller has to group and sort them.

### Since then
Both bugs are fixed, and the owner has settled all six questions. A budget below 1 is now refused, README.md says that a layout can't be saved, and the rest stay as they were.
