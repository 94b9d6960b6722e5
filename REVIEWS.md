# Reviews

## 2027-01-08, of d20c5af

The page was served by `stet run`, and driven in headless Chromium 156 by mouse, keys and touch, at 1280 by 800 unless it says otherwise. There are four bugs. None is in the calculations or in accepting a caution.

### Bugs, worst first

**1. A margin that's typed is lost without a word if the crew then clicks outside Margins, and the banner stays green.**

- Input: in the deep-water example, open Margins, type 5 as the strength factor, and click anywhere else on the page, such as the Break check tab.
- Right: the factor is 5, and rows 4 and 6 are flagged as overloaded. That's what Enter, Tab, a click on the next field or a click on Margins gives. Margins has no OK button, and a cell or a desired depth is kept by a click elsewhere. SPEC.md says that overloaded parts are always flagged.
- Did: Margins closes, the factor is still 3, and the banner says "Taut, strong enough and anchored". There's no message. The only sign is the "3×" in the banner, which a phone doesn't show, and a tap outside loses it there too.
- So it does for an anchor factor of 2.5 and a reserve lift of 50, each of which should raise a caution. Fill in all three as 4, 2 and 50 and click away, and the banner is green "with 4× on strength and 2× on the anchor", as if all had been taken. The reserve is still 25, and the caution about breaks is missing.

**2. The printout of a long mooring has the column headings printed over a row's figures.**

- Input: in the deep-water example, make "Shackle, link, shackle" the standard, and duplicate the CTD 40 times, which makes 56 rows. Print the Parts tab to PDF, on Letter paper.
- Right: every row and piece can be read. README.md says that the printout gives every piece.
- Did: page 2 has the drawing and none of the table. On page 3 the headings come twice, the second time over the pieces under row 7, so the pear link's weight, breaking load, tension and depth can't be read.
- With no hardware and 84 rows (40 instruments, each over its own wire), it's row 21 that's overprinted, and so is a line of the packing list. With 204 rows it's on page 5. With 16 or 30 rows and hardware, all could be read.

**3. Dragging a row throws away a good figure that's being typed.**

- Input: in the deep-water example, click row 4's breaking load and type 300. Without pressing Enter, drag row 5 by its grip down to row 7.
- Right: 300 is kept, and row 4 is flagged red, since it carries 387 kg. Move up, Add a part, and a click on the drawing or on another tab all keep it.
- Did: the row moves, the breaking load is still 1,800, and there's no red flag. The toolbar does say "“300” wasn't kept."

**4. Names that read the same make two lines of the packing list if one has a zero-width space.**

- Input: in the deep-water example, paste "Four glass floats" followed by U+200B, as text from a web page may have, over row 13's name.
- Right: one line of 3. README.md says that spaces are tidied, and that names that read the same are counted together, even if they're pasted.
- Did: a line of 2 and a line of 1, which look alike. Names in a file are split in the same way, and by a soft hyphen (U+00AD) too.

### For the owner to decide

README.md allows each of these, but they could hurt a crew.

- **One depth that's just out of reach can cost Recut all the depths above it.** In the deep-water example, type 453 as the current meter's depth, which is 2 m too near the CTD for the floats between them, and press Recut all. It leaves the CTD's wire at 493.78 m, so the profiler loses its depth too, and the mooring reaches the surface. That's flagged, but neither the warning nor the Depths tab says which two depths clash.
- **A passing typo lapses every accepted depth.** From the end of the ticket's case 5, type 240 as the water depth, and then 2400. All four are flagged again, in the same words. Undo brings them back, but it's forgotten at a reload.
- **The toast after Recut all can hide cuts.** In a window 1,024 wide, case 6 shows two of its four, and the others have to be scrolled to.

### Tried, and found sound

- 120 random sheets, about half with hardware, against a separate calculation in exact fractions: tensions, depths, whether it stands, verdicts on breaks and the packing list's counts. With every caution accepted that could be, overloads and gear that would stay down were still flagged.
- Recut all on 149 random moorings with up to six instruments, and on 3,018 where the chain's length makes next to no difference, which is the gap that README.md names. Every depth was met, and each mooring stood.
- Accept by a double click, by a held key, and over a half-typed length, name or depth. Undo and Redo of it. A second tab, a frozen tab, and coming back by Back.
- Odd figures and pasted blocks, files that are cut short, empty or have an id twice, and bringing back a replaced sheet.
- The largest figures that the limits allow, with no panic. With 604 rows and hardware, Recut all took 4 s.

## 2027-01-08, a second look, of c99a4c0

The code is as it was for the review above, so its four bugs still stand. This one looked at editing by finger, going between sheets, where the keys go after a button, narrow windows and the saved files. It was driven the same way, in headless Chromium at 1280 by 800 unless it says otherwise. Touch was emulated. There are five more bugs.

### Bugs, worst first

**5. On a touch screen, a figure that's typed is lost without a word if the next tap is on another row, and the banner stays green.**

- Input: in the deep-water example, tap row 4's breaking load and change it to 300. Then tap row 6's, as anyone would who's filling in a column. In a test with `add_touch_screen`, that's `tap` on `cell(4, "strength")`, `type`, and `tap` on `cell(6, "strength")`.
- Right: 300 is kept, and row 4 is flagged red, since it carries 387 kg. That's what Enter, a mouse click on row 6, a tap in the same row and a tap outside the table all give. SPEC.md says that overloaded parts are always flagged.
- Did: row 4 is back at 1,800, and the banner says "Taut, strong enough and anchored". No message is left once the next cell has opened, and Undo has nothing. It's the same at widths of 390, 1,024 and 1,280, and for a length. Unlike bug 3, it takes no drag.
- At 1,024 by 768, the tap on row 6 also opens row 5's cell, so the next figure would go to the CTD.

**6. Going back and forth between two sheets loses a third for good.**

- Input: name the deep-water example "Cruise A". Open the shelf example and name it "Cruise B", then open it again and name it "Cruise C". Now use New to bring back B and C in turn, nine times in all, and give each a new water depth every time.
- Right: A can still be brought back. README.md says that New brings back "any of the last ten sheets that an example or a file replaced, even after a reload". Only two were, and A is one.
- Did: A is gone from New, with no warning, and after a reload Undo can't reach it either. New lists "Cruise B" five times and "Cruise C" five times, each with "10 parts", and no date or figure tells them apart.
- With ten sheets kept, one "Bring back" of the newest, with no edit, also loses the oldest. New then lists only nine.

**7. Typing a name after Add a part, Duplicate or Remove adds or removes more rows.**

- Input: in the deep-water example, click row 5's name, click Add a part, and pick the hydrophone. The cursor's box is now round the new row's name. Type "Moored CTD" and press Enter.
- Right: row 6 is renamed. README.md says "Add a part of the right kind, then type or paste your own name and figures", and that's what happens if the part was added by Ctrl+K.
- Did: row 6 is still "Hydrophone", and a CTD that nobody asked for is row 7. A paste in place of the typing does nothing, and says nothing.
- Click row 5 and Duplicate, and type "SBE 37 no 2" and Enter, and there are six CTDs. Click row 5 and Remove, and type "Wire rope, 6 mm" and Enter over the wire that takes its place, and four more rows are removed, with no message. Undo takes each back.

**8. On a phone or a narrow tablet, the green banner doesn't say that the anchor is under its margin.**

- Input: in the deep-water example, make the anchor 460 kg, against its pull of 442.8 kg. Accept the caution, and look at a width of 768 or less.
- Right: README.md says that the banner "says that the anchor is under its margin if that's among them". At 1,280 it ends "under 1.5× on the anchor".
- Did: it says only "Taut, strong enough and anchored" and "1 accepted", just as it would for a depth that's 10 cm off. At 1,024 it's cut short, at "under 1.5× on th…".

**9. Both CSV files lack the mark that Excel needs to read anything but ASCII.**

- Input: name row 4 "Wire Ø5 mm", and save the packing list as CSV. Or save the table of the example with faults, where two of the page's own flags have a "×".
- Right: the names and flags read in a spreadsheet as they do on the page. `stet doc csv.Writer` says that such a file has to begin with a byte-order mark, or Excel shows these letters incorrectly.
- Did: each file is UTF-8 with no mark. Read as Windows-1252, they say "Wire Ã˜5 mm" and "A margin of 3Ã— needs 1,160 kg". That's from the files' bytes, since there was no Excel to try.

### For the owner to decide

- **A pasted block takes no notice of the rows' kinds.** Copy the names and figures of rows 4 and 5 over rows 8 and 9. "Wire rope, 5 mm" is then an instrument that's 298 m long and weighs 0.07 kg in all, and "CTD" is a rope of 3 kg/m. The toolbar says only that 9 cells changed and 1 can't be edited.
- **A block that's pasted into an open cell goes into that cell alone.** Over a name, the whole block becomes the name, and no figure changes. A tap always opens the cell.
- **The table's CSV doesn't give the water depth,** though every depth in it depends on that.
- **Ctrl+Z does nothing just after a desired depth is entered,** until the crew clicks outside the field. The Undo button is the only other way to take back that cut.

### Tried, and found sound

- Pasting past the last row, names with inch marks, a row with its results, and a column of 120 lengths. A bad figure followed by a click, another tab, Remove or Undo.
- A half-typed cell or depth that's scrolled out of sight, in a sheet of 126 rows. A half-typed depth while another tab opens another sheet.
- Double clicks on Delete, Remove piece, Save the set and Take back, each of which acts once. One on Remove removes two rows. Ctrl+Z in the set's dialog and Ctrl+D in the picker leave the sheet alone.
- Dragging a row by finger. A drag by mouse doesn't scroll the page at the window's edge.
- Printing Parts, Depths and the packing list with long names, and the break check in dark mode. Only a very long title is cut short.
- A file that begins with a byte-order mark, and a mooring's name with a slash and quotes.
- Killing the browser a second after an edit, which lost neither the sheet nor the one that it replaced. With the storage full, the page says that it couldn't save, but an example still replaces the sheet, which is gone after a reload.

The calculations were read again, but not compared again with a separate one.
