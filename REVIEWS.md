# Reviews

## 2027-01-08, of d20c5af

The page was served by `stet run`, and driven in headless Chromium 156 by mouse, keys and touch, at 1280 by 800 unless it says otherwise. There are four bugs. None is in the calculations or in accepting a caution.

### Bugs, worst first

**1. A margin that's typed is lost without a word if the crew then clicks outside Margins, and the banner stays green.**

- Input: in the deep-water example, open Margins, type 5 as the strength factor, and click anywhere else on the page, such as the Break check tab.
- Right: the factor is 5, and rows 4 and 6 are flagged as overloaded. That's what Enter, Tab, a click on the next field or a click on Margins gives. Margins has no OK button, and a cell or a desired depth is kept by a click elsewhere. SPEC.md says that overloaded parts are always flagged.
- Did: Margins closes, the factor is still 3, and the banner says "Taut, strong enough and anchored". There's no message. The only sign is the "3×" in the banner, which a phone doesn't show, and a tap outside loses it there too.
- So it does for an anchor factor of 2.5 and a reserve lift of 50, each of which should raise a caution. Fill in all three as 4, 2 and 50 and click away, and the banner is green "with 4× on strength and 2× on the anchor", as if all had been taken. The reserve is still 25, and the caution about breaks is missing.

**2. The printout of a long mooring has the column headings printed over a row's figures.**

- Input: in the deep-water example, make "Shackle, link, shackle" the standard, and duplicate the CTD 40 times, which makes 56 rows. Print the Parts tab to PDF, on Letter paper.
- Right: every row and piece can be read. README.md says that the printout gives every piece.
- Did: page 2 has the drawing and none of the table. On page 3 the headings come twice, the second time over the pieces under row 7, so the pear link's weight, breaking load, tension and depth can't be read.
- With no hardware and 84 rows (40 instruments, each over its own wire), it's row 21 that's overprinted, and so is a line of the packing list. With 204 rows it's on page 5. With 16 or 30 rows and hardware, all could be read.

**3. Dragging a row throws away a good figure that's being typed.**

- Input: in the deep-water example, click row 4's breaking load and type 300. Without pressing Enter, drag row 5 by its grip down to row 7.
- Right: 300 is kept, and row 4 is flagged red, since it carries 387 kg. Move up, Add a part, and a click on the drawing or on another tab all keep it.
- Did: the row moves, the breaking load is still 1,800, and there's no red flag. The toolbar does say "“300” wasn't kept."

**4. Names that read the same make two lines of the packing list if one has a zero-width space.**

- Input: in the deep-water example, paste "Four glass floats" followed by U+200B, as text from a web page may have, over row 13's name.
- Right: one line of 3. README.md says that spaces are tidied, and that names that read the same are counted together, even if they're pasted.
- Did: a line of 2 and a line of 1, which look alike. Names in a file are split in the same way, and by a soft hyphen (U+00AD) too.

### For the owner to decide

README.md allows each of these, but they could hurt a crew.

- **One depth that's just out of reach can cost Recut all the depths above it.** In the deep-water example, type 453 as the current meter's depth, which is 2 m too near the CTD for the floats between them, and press Recut all. It leaves the CTD's wire at 493.78 m, so the profiler loses its depth too, and the mooring reaches the surface. That's flagged, but neither the warning nor the Depths tab says which two depths clash.
- **A passing typo lapses every accepted depth.** From the end of the ticket's case 5, type 240 as the water depth, and then 2400. All four are flagged again, in the same words. Undo brings them back, but it's forgotten at a reload.
- **The toast after Recut all can hide cuts.** In a window 1,024 wide, case 6 shows two of its four, and the others have to be scrolled to.

### Tried, and found sound

- 120 random sheets, about half with hardware, against a separate calculation in exact fractions: tensions, depths, whether it stands, verdicts on breaks and the packing list's counts. With every caution accepted that could be, overloads and gear that would stay down were still flagged.
- Recut all on 149 random moorings with up to six instruments, and on 3,018 where the chain's length makes next to no difference, which is the gap that README.md names. Every depth was met, and each mooring stood.
- Accept by a double click, by a held key, and over a half-typed length, name or depth. Undo and Redo of it. A second tab, a frozen tab, and coming back by Back.
- Odd figures and pasted blocks, files that are cut short, empty or have an id twice, and bringing back a replaced sheet.
- The largest figures that the limits allow, with no panic. With 604 rows and hardware, Recut all took 4 s.
