# Reviews

The bugs in both reviews below have since been fixed, as has the layout on a phone on its side.

## 2027-01-09, after merging was added

I played the built page in Chromium, by mouse, touch and keyboard, at a desk's size and a phone's.
Spots are (across, down).

On random maps of cave 8, some 470 merges, 350 refused merges and 240 other edits all agreed with a
model that I wrote separately. It compared the merged map, the tally, the pulses, "Missing" and "Too
much", and the routes. What was shown before letting go was what I got, a chosen route stayed chosen,
and Undo and Redo were exact. I also tried letting go off the hill, a reload during a trial, a second
tab while the first was frozen or had left the page, full storage, a passage saved twice, damaged
saves, and work in all 200 caves. I found no wrong pulse, verdict or merge.

### Bugs, worst first

1. **A saved list that's spoiled to `null` loses its work with no notice.** Solve cave 8. In the
   stored "logbook", replace the list after `"surveys":` with `null`, and reload.
   - Right: a notice of lost work. README.md says that the player is always told, and names a spoiled
     list of caves. `"surveys":{}` and `"map":null` both get a notice.
   - Seen: "Cave 8 · 0 trials", a blank map and no notice. The next save makes no "logbook.unread".
     `null` for a cave's "trials", "passages", "pools" or "stars" empties just that list, as silently.
     It takes damage from outside, since I never saw the game write this.
2. **Some passages can't be erased by keyboard.** In cave 8, draw the real cave, which has
   (6,2)-(8,3). Choose Erase, and try to take out that passage with the arrows and Enter.
   - Right: it can be erased by itself, as one click does. README.md says that mapping "works by
     mouse, by touch and by keyboard".
   - Seen: none of the 135 spots does it. Enter at (7,2) or (7,3) does nothing, and at either end it
     erases the chamber, with two or three other passages. The ring also never marks (8,2)-(8,3) on
     the ticket's first map, or a one-square diagonal such as (7,2)-(8,3).
3. **Dropping the middle of a short passage on a chamber can merge two chambers.** Take the map of the
   ticket's case 1. With Move, drag the middle of (8,2)-(8,3) onto (5,3).
   - Right: "There's already a chamber there.", and no change. The ticket and README.md both say that
     the middle of a passage can't be dropped on a chamber.
   - Seen: grabbed 2 pixels below the middle, clear of both chambers, the line says that two chambers
     will merge, and (8,3) is merged into (5,3). Grabbed at the very middle or just above, it says
     "Water never flows uphill". Undo puts the merge right.
4. **After a wrong map is tested, pointing at a chamber doesn't read it.** With the same map, press
   "Test my map", then "Follow Rook Pot", and point at (8,3).
   - Right: "Chamber (8,3) gets 800 at 4 h, and traps 800." README.md and How to play both say that
     pointing reads a chamber, and following is meant for finding what's wrong with a map.
   - Seen: the line still says "Not yet. From Rook Pot to Monk's Well, …". A refused stroke's reason
     stays in the way too. The notebook's list of chambers is still there to read.

### For the owner to decide

- **On a phone, a merge's warning is out of sight unless dye is followed.** At 390 by 800, scroll
  down to the charts, and drag one chamber onto another. The hill stays in view and takes the drag,
  but the line and Undo have scrolled away, so the two merge with no words shown.
- **A small phone on its side can hardly reach the tools.** At 667 by 375 the hill is taller than the
  screen and nearly as wide, and a swipe on it draws. Steady swipes scrolled 70 pixels and no further,
  with the tools still about 200 below the screen. I couldn't try a flick on a real phone.
- **A merge that costs a passage can change the pulses at another spring,** and the warning is the
  usual one. In cave 1, draw (8,0)-(6,3)-(3,8), (8,0)-(9,3)-(3,8) and (8,0)-(11,8). Merging (9,3) into
  (6,3) takes Mill Keld from 533 units to 800. This belongs with README.md's open question.
- **A cleared map is lost for good after a reload, or a look at another cave.** "Clear the map" doesn't
  ask, since Undo is beside it, but both of those empty Undo.
- **Both limits that README.md gives for saves are real.** One stray quote in cave 2's work costs
  every cave, with a notice. If a solved cave 5's number becomes 6, there's no notice: 5 is
  "Unexplored", and 6 is "Mapped", with 5's stars.
- **A label with no clear place hides what's under it,** as README.md says. On a phone, while
  following, the label between pools at (5,3) and (5,4) covers much of the lower one.

## 2027-01-09, a second look: trials, hints, stars, the cutaway and small screens

The code is as it was for the review above, so its findings are still open. I played the released
page in Chromium, and compared it with a model of the water that I wrote separately.

- I played all 200 caves by mouse, from the first pour to three stars, and the first 50 by touch at
  390 by 800. Every measured pulse agreed with the model, as did the cutaway's three figures at every
  third hour.
- I took every hint in 67 caves. Each showed the right chambers, pools and number of passages.
- I made 4,000 random presses, drags, keys and reloads in two tabs that shared a save. Nothing
  panicked, and the notebook agreed with the saved trials and map whenever I checked.
- I also tried the cutaway's controls, a trial by keyboard, shortcuts behind a dialog, double clicks,
  starting wild caves over, a list of 200 solved caves, maps of up to 120 passages, and windows from
  320 to 1920 pixels wide.

I found no wrong pulse, verdict, hint or star, no lost work and nothing slow.

### Bugs, worst first

Both are small.

1. **Erase at either end of a pool can take a passage, and leave the pool.** At 1366 by 768, draw the
   real cave 7: (4,0)-(4,3)-(2,8), (4,3)-(7,5)-(8,8), (9,0)-(10,3)-(7,5) and (10,3)-(14,7), with pools
   at (4,3) and (7,5). Choose Erase, and click 19 pixels to the right of (7,5). That's inside the pool,
   which is 44 wide, and isn't on any passage.
   - Right: the pool goes with its three passages, as it does for a click on its middle. README.md
     says "Erase takes the chamber under the pointer, or else the passage".
   - Seen: only (10,3)-(7,5) goes. About a ninth of that pool's area aims at a passage in this way.
     The passage is marked while the mouse is there, and Undo brings it back.
2. **On a small upright phone, Erase runs off the screen.** Open the Map step at 360 by 640, by touch.
   - Right: the four tools fit the screen, as they do at 360 by 641.
   - Seen: Erase is cut off, and the page is 381 pixels wide. It's also too wide at 375 by 629 and at
     320 by 700. At 320 by 568 only Erase's icon shows, though it can still be pressed.

### For the owner to decide

- **On a phone, "Map accepted" can be out of sight.** At 390 by 800, with the real cave 8 drawn, follow
  Cat Hole, scroll down 300 pixels, and press "Test my map", which has stayed under the hill. The
  cutaway plays, but the result, the stars and "Next cave" are behind the hill, and the three figures
  have scrolled away. At a desk the notebook goes back to its top to show the result.
- **A drag after a tap doesn't start where the finger does.** In cave 5, tap Hare Hole and then (5,3).
  Now drag from Rook Pot to (12,5). That draws (5,3)-(12,5), and nothing from Rook Pot, since drawing
  goes on from the loose end. Undo takes it back.
- **A double click with Erase can take much more than a passage.** On bug 1's map, double-click
  (7,5)-(8,8) just below the pool. The first click takes the passage, and the second takes the pool
  and its other two passages, as "a chamber close by". Each is a step for Undo.
- **A hint is never put into words.** In cave 8, the first hint pencils in (6,2). The line under the
  hill doesn't change, and the words for a screen reader at that spot are still "Rock, 6 across and 2
  down". So a player who can't see the map gives up a star and learns nothing.
- **At 320 pixels wide, openings' names overlap in 44 caves** once they're ticked. In cave 71, "Toad
  Sink" cuts its neighbor to "Crow P". None do at 390.
