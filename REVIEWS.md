# Reviews

## 2027-01-09, at da21bcd

One small bug was found. No wrong cycle time, missed clash or unsafe suggestion was.

Below, `|` separates columns, times are extra time, and the spindle is Main unless stated.

### What was tried

All of it was on the released page in Chromium.

- 1,764 generated jobs, with repeated marks, tools, an axis and operations that are off, against a separate model. The cycles, slack, clashes and prerequisite checks all agreed. So did 992 applied suggestions and their Undo. Pressing mending buttons at random always came to an end.
- Each operation of the first example switched off, and then deleted. The cycle, checks and suggestions were the same.
- Odd numbers and names, the largest and smallest numbers, and files that were empty, cut short, edited by hand or opened twice. Replacing a job and getting it back, two tabs, and Undo or deleting a program in the middle of a drag.
- Long jobs. With 100 operations the search took up to 3 s, with 200 it took 11 s, and with 100 and 4,950 prerequisites 9 s. An edit held the page for 1 s at most.

### Bug

**A mending button can mend another pair than the one that it names.**

- Input: `A M100 B M101 C | D M100 E M101 F`, all 5 s, with A, B and C at 1,000 rpm and D, E and F at 2,000. The checks offer *Make D wait*, *Make E wait* and *Make F wait*. Type 1000 as D's speed, and with no Enter or Tab, click *Make E wait*.
- Right answer: E waits for B, as the button said. That's what happens if Enter is pressed first. Doing nothing would at least do no harm.
- What it did: it made F wait for C, giving `A M100 B M101 C M102 | D M100 E M101 M102 F`. The cycle went from 15.00 to 20.00 s, and B and E still clash. Nothing says that another mark was added than the one asked for. Undo removes it.

### For the owner to decide

README.md allows each of these, but each could hurt a setter.

1. **A preview can promise a saving while a cut isn't timed.** In `A B | D C`, A is 5 s at 1,000 rpm, B is 4 s, D is 1 s at 2,000, and C has a length of 50 and no feed. *Preview a move* of B says "5.00", "Saves 4.00 s a part" and "Main spindle clash". It drops "or more: a cut isn't timed", though the checks still list the cut. Once C has a feed of 0.1 at 2,000 rpm, that preview says "Costs 4.00 s a part". Should a preview keep the warning?
2. **The prerequisites of an operation that's off can hide a saving,** though the ticket says that others still get suggestions.
   - In `A B | C D | empty`, A is 5 s and D is 6 s, both pinned, B is 4 s, and C is off and needs A. The checks are clear at 9.00 s and nothing is suggested. B → $3 previews as "Costs 2.00 s", for a mark that only C needs. With C deleted, it saves 3.00 s.
   - In `C A B | empty`, with the same A, B and C, a preview of B says "No safe place… Drag it there to see why". Dragging it shows "Saves 4.00 s a part" and no reason.
   - In `C A | D B`, where A and B clash, and C and D are off and need B and A, the clash has no button.
3. **A move can set up a clash for an operation that's off.** In `A B C | empty`, A is off and is 5 s at 1,000 rpm, B is 4 s at 2,000, and C is 4 s and pinned. Apply B → $2 and switch A on, and A and B clash. The checks then say so, but the suggestion didn't.
4. **A mending mark can make a new clash.** In `A | B C | D E`, D is 10 s and the rest are 5 s. A and B differ over the main spindle, and C and E over the sub. *Make B wait* turns C and E from a warning into a clash.
5. **Some real conflicts get clear checks.** T1 and T01 count as two tools. An operation on Both with a blank rpm can run while others turn the main spindle at 3,000 rpm and the sub at 1,000.
6. **A fine inch feed is rounded.** 0.000125 becomes 0.00013, so a 160.00 s cut shows 153.85 s. The field shows the rounded feed.
7. **Two separate deadlocks read as one.** `M1 M2 | M2 M1 | M3 M4 | M4 M3` gives "Circular wait at M1, M2, M3 and M4". The lines under it are right.
8. **In a long job with no marks, *Preview a move* seldom finds a place.** It found none for the ten operations tried, in a job of 100 with 249 findings.
9. **A killed browser loses the latest edits.** One made a second before was gone, with no notice.
