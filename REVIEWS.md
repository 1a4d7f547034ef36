# Reviews

## 2027-01-09, at da21bcd

One small bug was found. No wrong cycle time, missed clash or unsafe suggestion was.

Below, `|` separates columns, times are extra time, and the spindle is Main unless stated.

### What was tried

All of it was on the released page in Chromium.

- 1,764 generated jobs, with repeated marks, tools, an axis and operations that are off, against a separate model. The cycles, slack, clashes and prerequisite checks all agreed. So did 992 applied suggestions and their Undo. Pressing mending buttons at random always came to an end.
- Each operation of the first example switched off, and then deleted. The cycle, checks and suggestions were the same.
- Odd numbers and names, the largest and smallest numbers, and files that were empty, cut short, edited by hand or opened twice. Replacing a job and getting it back, two tabs, and Undo or deleting a program in the middle of a drag.
- Long jobs. With 100 operations the search took up to 3 s, with 200 it took 11 s, and with 100 and 4,950 prerequisites 9 s. An edit held the page for 1 s at most.

### Bug

**A mending button can mend another pair than the one that it names.**

- Input: `A M100 B M101 C | D M100 E M101 F`, all 5 s, with A, B and C at 1,000 rpm and D, E and F at 2,000. The checks offer *Make D wait*, *Make E wait* and *Make F wait*. Type 1000 as D's speed, and with no Enter or Tab, click *Make E wait*.
- Right answer: E waits for B, as the button said. That's what happens if Enter is pressed first. Doing nothing would at least do no harm.
- What it did: it made F wait for C, giving `A M100 B M101 C M102 | D M100 E M101 M102 F`. The cycle went from 15.00 to 20.00 s, and B and E still clash. Nothing says that another mark was added than the one asked for. Undo removes it.

### For the owner to decide

README.md allows each of these, but each could hurt a setter.

1. **A preview can promise a saving while a cut isn't timed.** In `A B | D C`, A is 5 s at 1,000 rpm, B is 4 s, D is 1 s at 2,000, and C has a length of 50 and no feed. *Preview a move* of B says "5.00", "Saves 4.00 s a part" and "Main spindle clash". It drops "or more: a cut isn't timed", though the checks still list the cut. Once C has a feed of 0.1 at 2,000 rpm, that preview says "Costs 4.00 s a part". Should a preview keep the warning?
2. **The prerequisites of an operation that's off can hide a saving,** though the ticket says that others still get suggestions.
   - In `A B | C D | empty`, A is 5 s and D is 6 s, both pinned, B is 4 s, and C is off and needs A. The checks are clear at 9.00 s and nothing is suggested. B → $3 previews as "Costs 2.00 s", for a mark that only C needs. With C deleted, it saves 3.00 s.
   - In `C A B | empty`, with the same A, B and C, a preview of B says "No safe place… Drag it there to see why". Dragging it shows "Saves 4.00 s a part" and no reason.
   - In `C A | D B`, where A and B clash, and C and D are off and need B and A, the clash has no button.
3. **A move can set up a clash for an operation that's off.** In `A B C | empty`, A is off and is 5 s at 1,000 rpm, B is 4 s at 2,000, and C is 4 s and pinned. Apply B → $2 and switch A on, and A and B clash. The checks then say so, but the suggestion didn't.
4. **A mending mark can make a new clash.** In `A | B C | D E`, D is 10 s and the rest are 5 s. A and B differ over the main spindle, and C and E over the sub. *Make B wait* turns C and E from a warning into a clash.
5. **Some real conflicts get clear checks.** T1 and T01 count as two tools. An operation on Both with a blank rpm can run while others turn the main spindle at 3,000 rpm and the sub at 1,000.
6. **A fine inch feed is rounded.** 0.000125 becomes 0.00013, so a 160.00 s cut shows 153.85 s. The field shows the rounded feed.
7. **Two separate deadlocks read as one.** `M1 M2 | M2 M1 | M3 M4 | M4 M3` gives "Circular wait at M1, M2, M3 and M4". The lines under it are right.
8. **In a long job with no marks, *Preview a move* seldom finds a place.** It found none for the ten operations tried, in a job of 100 with 249 findings.
9. **A killed browser loses the latest edits.** One made a second before was gone, with no notice.

## 2027-01-09, second review, at 84ade58

Two bugs were found, one on touch screens and one in printing. The bug above is still there. No wrong calculation was found.

### What was tried

All of it was on the released page in Chromium. Touch was Chromium's emulation, and not a real tablet.

- Touch, a phone's width, small laptop windows, moving rows by keys and by taps, and printing to PDF.
- Leaving a field half typed and then dragging, saving, undoing, applying or reloading. Double clicks, the prerequisites dialog and the speed calculator.
- Decimal commas in English and German browsers, full and damaged storage, odd job names as file names, and cancelling *Open*.
- 8,284 random clicks, drags, entries and keys. Outside previews, the fields matched the stored job after each one, and the cycle matched a separate model. Nothing panicked.
- 13,521 generated jobs of three to eight operations, for the chart's bars, spindle bands and chain, and for marks lining up. All agreed with a separate model. Their best suggestions were compared with trying every move with up to one new mark (see 12 below).

### Bugs

**1. On a touch screen, dragging a row to another column throws away what was just typed in it.**

- Input: `A B | C`, where B and C are 5 s, and A has a length of 10, a feed of 0.1, 1,000 rpm and no extra time. Tap A's feed and type 0.05. With no Enter, and no tap elsewhere, drag A by its handle into $2 with a finger.
- Right answer: A keeps its feed of 0.05 and takes 12 s, so the page shows 17.00 s and 211 parts an hour. That's what it does with a mouse, or if Enter is pressed first.
- What it did: A arrived with its old feed of 0.1, and the page showed 11.00 s and 327 parts an hour. There was no notice, and Undo doesn't bring the entry back. A typed speed is lost in the same way.
- If B is dragged instead, the entry is kept, but isn't counted until the field is left. The preview says "Saves 1.00 s a part" beside the feed of 0.05, where it should say 5.00 s.

**2. A printout cuts off the last programs.**

- Input: print the first example on A4, in portrait, with the default margins and scale.
- Right answer: all three programs are on the paper. The spec doesn't ask for printing, but the page has styles for it, and paper can't be scrolled.
- What it did: $3 is cut off just past its Length field, so its feeds, speeds, tools and times are missing. The ends of the chart and of the chain are cut off too, and scroll bars are printed. In landscape three programs fit, but a fourth loses its speeds, tools and times.

### For the owner to decide

These go on from the list above.

10. **A cut with no length passes as timed.** In `A B | C`, A and C are 5 s, and B has a feed of 0.1 and 1,000 rpm, but no length or extra time. The checks are clear at 5.00 s and 720 parts an hour. A forgotten feed or speed gets "Cut not timed". Should a forgotten length?
11. **A double click on a mending button mends two pairs.** In the first review's job for its bug, double-click *Make D wait*. The second click lands on *Make E wait*, which has taken its place, so two marks are added and the cycle goes from 15.00 to 25.00 s.
12. **A better move can be missed even in a small job,** as README.md allows. It happened in 29 of the 9,761 generated jobs that had a saving, and in one of those nothing was suggested. Only one of the 29 had clear checks: `B C D M204 | A M202 | M202 M204 E`. B is 7 s at 2,000 rpm, C is 3 s and D is 8 s, both at 1,000, and on the sub spindle A is 8 s at 2,000 and E is 7 s. The best suggestion saves 7.00 s, but `B M100 C M204 | A M202 D | M100 M202 M204 E` saves 8.00 s with clear checks.
