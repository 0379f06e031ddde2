# Reviews

## 2027-01-09, after merging was added

I played the built page in Chromium, by mouse, touch and keyboard, at a desk's size and a phone's.
Spots are (across, down).

On random maps of cave 8, some 470 merges, 350 refused merges and 240 other edits all agreed with a
model that I wrote separately. It compared the merged map, the tally, the pulses, "Missing" and "Too
much", and the routes. What was shown before letting go was what I got, a chosen route stayed chosen,
and Undo and Redo were exact. I also tried letting go off the hill, a reload during a trial, a second
tab while the first was frozen or had left the page, full storage, a passage saved twice, damaged
saves, and work in all 200 caves. I found no wrong pulse, verdict or merge.

### Bugs, worst first

1. **A saved list that's spoiled to `null` loses its work with no notice.** Solve cave 8. In the
   stored "logbook", replace the list after `"surveys":` with `null`, and reload.
   - Right: a notice of lost work. README.md says that the player is always told, and names a spoiled
     list of caves. `"surveys":{}` and `"map":null` both get a notice.
   - Seen: "Cave 8 · 0 trials", a blank map and no notice. The next save makes no "logbook.unread".
     `null` for a cave's "trials", "passages", "pools" or "stars" empties just that list, as silently.
     It takes damage from outside, since I never saw the game write this.
2. **Some passages can't be erased by keyboard.** In cave 8, draw the real cave, which has
   (6,2)-(8,3). Choose Erase, and try to take out that passage with the arrows and Enter.
   - Right: it can be erased by itself, as one click does. README.md says that mapping "works by
     mouse, by touch and by keyboard".
   - Seen: none of the 135 spots does it. Enter at (7,2) or (7,3) does nothing, and at either end it
     erases the chamber, with two or three other passages. The ring also never marks (8,2)-(8,3) on
     the ticket's first map, or a one-square diagonal such as (7,2)-(8,3).
3. **Dropping the middle of a short passage on a chamber can merge two chambers.** Take the map of the
   ticket's case 1. With Move, drag the middle of (8,2)-(8,3) onto (5,3).
   - Right: "There's already a chamber there.", and no change. The ticket and README.md both say that
     the middle of a passage can't be dropped on a chamber.
   - Seen: grabbed 2 pixels below the middle, clear of both chambers, the line says that two chambers
     will merge, and (8,3) is merged into (5,3). Grabbed at the very middle or just above, it says
     "Water never flows uphill". Undo puts the merge right.
4. **After a wrong map is tested, pointing at a chamber doesn't read it.** With the same map, press
   "Test my map", then "Follow Rook Pot", and point at (8,3).
   - Right: "Chamber (8,3) gets 800 at 4 h, and traps 800." README.md and How to play both say that
     pointing reads a chamber, and following is meant for finding what's wrong with a map.
   - Seen: the line still says "Not yet. From Rook Pot to Monk's Well, …". A refused stroke's reason
     stays in the way too. The notebook's list of chambers is still there to read.

### For the owner to decide

- **On a phone, a merge's warning is out of sight unless dye is followed.** At 390 by 800, scroll
  down to the charts, and drag one chamber onto another. The hill stays in view and takes the drag,
  but the line and Undo have scrolled away, so the two merge with no words shown.
- **A small phone on its side can hardly reach the tools.** At 667 by 375 the hill is taller than the
  screen and nearly as wide, and a swipe on it draws. Steady swipes scrolled 70 pixels and no further,
  with the tools still about 200 below the screen. I couldn't try a flick on a real phone.
- **A merge that costs a passage can change the pulses at another spring,** and the warning is the
  usual one. In cave 1, draw (8,0)-(6,3)-(3,8), (8,0)-(9,3)-(3,8) and (8,0)-(11,8). Merging (9,3) into
  (6,3) takes Mill Keld from 533 units to 800. This belongs with README.md's open question.
- **A cleared map is lost for good after a reload, or a look at another cave.** "Clear the map" doesn't
  ask, since Undo is beside it, but both of those empty Undo.
- **Both limits that README.md gives for saves are real.** One stray quote in cave 2's work costs
  every cave, with a notice. If a solved cave 5's number becomes 6, there's no notice: 5 is
  "Unexplored", and 6 is "Mapped", with 5's stars.
- **A label with no clear place hides what's under it,** as README.md says. On a phone, while
  following, the label between pools at (5,3) and (5,4) covers much of the lower one.
