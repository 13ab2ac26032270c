# Reviews

## 2027-01-09, at 5104422

Three bugs were found, and none is in the arithmetic or in the swap itself. Everything below was seen in the built site, in Chromium.

The inputs start from this experiment, which has frames 1 to 100, 30 minutes per frame, and the treatments Control and Drug. The keypad is on 4b.

- Control: 1 divided at 10, 1a at 40 and 1b at 50. 1aa died at 70, and 1ab left at 70. 1ba divided at 100. 1bb, 1baa and 1bab reached the end. 2 divided at 70, 2a reached the end, and 2b left at 71.
- Drug: 3 divided at 20, and 3a at 80. 3b and 3aa reached the end, and 3ab died at 90. 4 divided at 30, 4a reached the end, and 4b is unfinished. 5 died at 15.

### Bugs, worst first

**1. Settings that were left open move another tab's family to a different treatment, without a word.**

- Input: Give the experiment a third treatment, Taxol, with no families, and open it in two tabs. In the first, open Settings, remove Taxol, press “Add a treatment” and name it DMSO, but don't save yet. In the second, add a starting cell in Taxol, and tap Divided at 20. Now save in the first.
- Right answer: The save is refused, and family 6 stays in Taxol. The dialog itself says that a treatment which a family has can't be removed, and nobody renamed Taxol or moved the family.
- What it did: The save was accepted, with no warning in either tab. The CSV's row `6,6,,Taxol,0,,divided,20,,,` became `6,6,,DMSO,0,,divided,20,,,`, and 6a and 6b went to DMSO too.

**2. Typing in an open filter under Cells records outcomes that nobody saw.**

- Input: Under Cells, press Outcome to open its list, and type `le`, as if to go to “left the view”.
- Right answer: No cell changes. A filter only looks at the cells, and the keypad's keys do nothing while the Experiments menu or a dialog is open.
- What it did: It recorded that 4b reached the end, which was still so after a reload. With 4b first divided at 45, typing `reached` finished both 4ba and 4bb, and the notice named only 4bb. The Treatment filter's list lets keys through too.

**3. A frame that was typed for one cell is recorded for another, after a second tab removes or swaps the first.**

- Input: Open the experiment in two tabs. In the first, add a starting cell, 6, and type 95. In the second, remove family 6. In the first, press X.
- Right answer: The 95 is dropped along with cell 6, and X records nothing. That's what happens when the second tab finishes the cell instead.
- What it did: The prompt moved to 4b, but the display kept 95, and X saved that 4b died at 95.
- A swap leaves the frame there too. In the first tab, divide 4b at 45, add 6 and divide it at 60, pick 4ba and type 95. In the second, swap 6 with 4b. The first still shows 4ba and 95, though 4ba is now the cell that was 6a.

### For the owner to decide

- **Clearing the site's data also empties a tab that's open.** It goes to the practice at once, with no warning and no offer of a backup, and the next tap is recorded on a practice cell. README.md does advise backups. Should the tab hold on to its work and warn, as it does when a save fails?
- **A seventh treatment has the first one's color, and an eighth has the second's.** With DMSO and seven doses, the charts under Fates have two green curves and two blue ones, and the legend can't say which is which. The tables are right.
- **Undo after a tap that changed nothing takes back an earlier tap.** Tap that 4b died at 45, pick 1aa, and tap Died at 70 again. The notice reads “1aa died at frame 70.”, but Undo makes 4b unfinished. A swap that changes nothing does get a step of its own.
- **A reload loses the keypad's place.** Add 6 and divide it at 20, so that the keypad is on 6a. After a reload it's on 4b, the experiment's first unfinished cell. The prompt says so, but someone who goes on from memory taps for the wrong cell.
- **The CSV puts an apostrophe before a name or note such as “+EGF” or “-serum”.** That keeps a spreadsheet from running it as a formula, but a script that looks for `+EGF` finds no rows. README.md doesn't mention it.

### What else was tried, and held

- 168 random swaps in 12 random experiments, against a separate model: 82 accepted and 86 refused, with Undo, Redo and reloads. Afterward the figures under Treatments, Sisters, Living count and Fates agreed with the model too.
- A swap while saving fails, a double click on Swap at seven window sizes, and deleting an experiment and getting it back from its backup.
- Keys with a dialog or the Experiments menu open, capital letters, and odd numbers in the settings, such as `0,5`, `1/3` and `1,000`.
- Quotes, commas, emoji and control characters in notes, through a reload, a backup and the CSV. The same backup twice, one cut short, an empty file, and a CSV in its place.
- A tab that was frozen, or left and gone back to, while another tab worked.
- 9,450 cells in 150 families, 3,000 families, one family of 8,191 cells, and a line of 2,500 generations. No step took much over 2 s.
- Every tab at 1280, 1024 and 390 pixels wide, and a click on every cell's mark in the practice's trees.

## 2027-01-09, a second review, at 04775b8

Two more bugs were found, both on uncommon paths, and neither is in the figures. Everything below was seen in the built site, in Chromium. The inputs start from the same experiment as above, here named Trial. The code hasn't changed, so the three bugs above still stand. The second of them also happens with the Columns list open under Cells.

### Bugs, worst first

**1. A tab can come back on a different experiment, and its next tap is recorded there.**

- Input: Open Trial in two tabs, and get two versions of it: in the first, divide 4b at 45 while its saves are made to fail, in the second divide 4b at 60, and then in the first press “Try saving again”. Rename the first tab's version to Other, as the warning advises, which leaves the second tab on Trial. Take the second tab to another page. In the first, open Trial and press E, then open Other and press E. In the second, press Back, type 80 and press X.
- Right answer: The second tab is still on Trial, and Trial's 4bb died at 80. README.md says that each tab keeps its own experiment open until that's deleted, even through a reload. Nothing was deleted, and the menu lists Trial and Other as two experiments.
- What it did: The tab came back on Other, with no warning, and saved that Other's 4bb died at 80. Trial's 4bb stayed unfinished. The two share their cells' names, so the switch is easy to miss.

**2. Undo and redo in the Note field write another experiment's note into this one.**

- Input: Write the note `upper left` on 4b. Open a backup of the starting experiment as a second one, reload, and write `round` on its 4b. Go back to Trial by the menu, click in the Note field, and press Ctrl+Z and then Ctrl+Y.
- Right answer: The note is still `upper left`. Nothing was typed in Trial since it was opened, and README.md says that Undo doesn't reach past opening another experiment.
- What it did: The note became `upper leftroundround`, and was still so after a reload.
- It garbles a note within one experiment too. Write `upper left` and press Enter, then Ctrl+Z and Ctrl+Shift+Z, which rightly take it away and bring it back. Click in the field and press the same two again: the note becomes `upper leftupper leftupper left`.

### For the owner to decide

- **One Ctrl+Z too many in another field erases the keypad's note.** Write `upper left` on 4b, type `3` in Search under Cells or in “Born from frame”, and press Ctrl+Z twice. The note is saved as blank, with no notice. That's how Chromium's own undo works, and the page's Undo brings the note back.
- **Two versions with equally many cells have the same label.** In bug 1, before the renaming, the menu has “Trial (23 cells)” twice, and the warning says to rename or delete one. Nothing says how they differ or which is newer, and deleting can't be undone. “New experiment…” also accepts a name that's taken.
- **With a full disk, the tab that has unsaved work can't delete an experiment to make room.** With the site's quota used up, tap in Trial, and then delete another experiment. It leaves that tab's menu but stays on disk, and the warning stays. The same deletion from a second tab works.
- **From the eighth generation on, different cells are shown under one name.** Divide 1 and then each first daughter, nine times in all. The keypad says “follow 1…aaaaa, the first daughter of 1…aaaaa”, and the tree has two cells labeled “1…aaaab”. “Swap with…” doesn't take that name. Tooltips, the unfinished branches and Cells have the full ones.
- **After a click on Undo, a Space undoes another tap.** The notice reads “Undone.” both times. The outcome keys and “Swap with…” guard against a Space that was meant for the viewer, but Undo doesn't.

### What else was tried, and held

- About 13,700 random clicks, double clicks and keys, at two window sizes, with reloads. Nothing panicked or drew a NaN, and each reload kept the experiment as it was.
- 200 steps of Undo, and then of Redo. A double tap on a phone whose second half lands on “Delete”, and a double click that lands on “Remove them”.
- Killing the browser after some taps. They were kept when it was killed 0.05 s later or more, and the experiment was whole even when it was killed at once.
- Plain http under a name other than localhost, with two tabs. Adding and deleting experiments while saves fail.
- Decimal points and commas in the settings, in English and German. The least and most minutes per frame, with frames 0 to 999,999. Backups that were edited by hand, and names with slashes in downloads.
- Sorting and searching under Cells, the sliders' keys, odd ages under Fates, and long names of treatments in windows from 320 to 1280 pixels wide.
- A library of 42 experiments and about 90,000 cells loaded in 0.5 s. With 10,000 cells, a note took at most 0.13 s a letter, whichever results were showing.
