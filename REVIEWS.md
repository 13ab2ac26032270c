# Reviews

## 2027-01-09, at 5104422

Three bugs were found, and none is in the arithmetic or in the swap itself. Everything below was seen in the built site, in Chromium.

The inputs start from this experiment, which has frames 1 to 100, 30 minutes per frame, and the treatments Control and Drug. The keypad is on 4b.

- Control: 1 divided at 10, 1a at 40 and 1b at 50. 1aa died at 70, and 1ab left at 70. 1ba divided at 100. 1bb, 1baa and 1bab reached the end. 2 divided at 70, 2a reached the end, and 2b left at 71.
- Drug: 3 divided at 20, and 3a at 80. 3b and 3aa reached the end, and 3ab died at 90. 4 divided at 30, 4a reached the end, and 4b is unfinished. 5 died at 15.

### Bugs, worst first

**1. Settings that were left open move another tab's family to a different treatment, without a word.**

- Input: Give the experiment a third treatment, Taxol, with no families, and open it in two tabs. In the first, open Settings, remove Taxol, press “Add a treatment” and name it DMSO, but don't save yet. In the second, add a starting cell in Taxol, and tap Divided at 20. Now save in the first.
- Right answer: The save is refused, and family 6 stays in Taxol. The dialog itself says that a treatment which a family has can't be removed, and nobody renamed Taxol or moved the family.
- What it did: The save was accepted, with no warning in either tab. The CSV's row `6,6,,Taxol,0,,divided,20,,,` became `6,6,,DMSO,0,,divided,20,,,`, and 6a and 6b went to DMSO too.

**2. Typing in an open filter under Cells records outcomes that nobody saw.**

- Input: Under Cells, press Outcome to open its list, and type `le`, as if to go to “left the view”.
- Right answer: No cell changes. A filter only looks at the cells, and the keypad's keys do nothing while the Experiments menu or a dialog is open.
- What it did: It recorded that 4b reached the end, which was still so after a reload. With 4b first divided at 45, typing `reached` finished both 4ba and 4bb, and the notice named only 4bb. The Treatment filter's list lets keys through too.

**3. A frame that was typed for one cell is recorded for another, after a second tab removes or swaps the first.**

- Input: Open the experiment in two tabs. In the first, add a starting cell, 6, and type 95. In the second, remove family 6. In the first, press X.
- Right answer: The 95 is dropped along with cell 6, and X records nothing. That's what happens when the second tab finishes the cell instead.
- What it did: The prompt moved to 4b, but the display kept 95, and X saved that 4b died at 95.
- A swap leaves the frame there too. In the first tab, divide 4b at 45, add 6 and divide it at 60, pick 4ba and type 95. In the second, swap 6 with 4b. The first still shows 4ba and 95, though 4ba is now the cell that was 6a.

### For the owner to decide

- **Clearing the site's data also empties a tab that's open.** It goes to the practice at once, with no warning and no offer of a backup, and the next tap is recorded on a practice cell. README.md does advise backups. Should the tab hold on to its work and warn, as it does when a save fails?
- **A seventh treatment has the first one's color, and an eighth has the second's.** With DMSO and seven doses, the charts under Fates have two green curves and two blue ones, and the legend can't say which is which. The tables are right.
- **Undo after a tap that changed nothing takes back an earlier tap.** Tap that 4b died at 45, pick 1aa, and tap Died at 70 again. The notice reads “1aa died at frame 70.”, but Undo makes 4b unfinished. A swap that changes nothing does get a step of its own.
- **A reload loses the keypad's place.** Add 6 and divide it at 20, so that the keypad is on 6a. After a reload it's on 4b, the experiment's first unfinished cell. The prompt says so, but someone who goes on from memory taps for the wrong cell.
- **The CSV puts an apostrophe before a name or note such as “+EGF” or “-serum”.** That keeps a spreadsheet from running it as a formula, but a script that looks for `+EGF` finds no rows. README.md doesn't mention it.

### What else was tried, and held

- 168 random swaps in 12 random experiments, against a separate model: 82 accepted and 86 refused, with Undo, Redo and reloads. Afterward the figures under Treatments, Sisters, Living count and Fates agreed with the model too.
- A swap while saving fails, a double click on Swap at seven window sizes, and deleting an experiment and getting it back from its backup.
- Keys with a dialog or the Experiments menu open, capital letters, and odd numbers in the settings, such as `0,5`, `1/3` and `1,000`.
- Quotes, commas, emoji and control characters in notes, through a reload, a backup and the CSV. The same backup twice, one cut short, an empty file, and a CSV in its place.
- A tab that was frozen, or left and gone back to, while another tab worked.
- 9,450 cells in 150 families, 3,000 families, one family of 8,191 cells, and a line of 2,500 generations. No step took much over 2 s.
- Every tab at 1280, 1024 and 390 pixels wide, and a click on every cell's mark in the practice's trees.
