# Reviews

## 2027-01-09, of 7061009

Three bugs, each seen in the built page in Chromium. Cells are (column, row), counted from 0, and a
drag is given by its corners. Parks start on a cleared plot, by day, unless it says otherwise.

### 1. Bridge reroutes a finished line, and can cut off part of it, with no message

In each case the line is just as it was drawn, no paving is loose, and every crossing has its
bridge. The last Bridge stays on the line, at cells where nothing crosses.

**The right answer** is the same cells in the same order. A piece that would reroute the line is
refused, with a message, and costs nothing (README, "Roofing or raising a finished line keeps it").
The owner's exception is for drawn crossings, and these aren't any.

- Molehill Creek. Path (1, 10), (1, 7), (11, 7), (11, 9), (8, 9), (8, 1), (10, 1), (10, 2), (11, 2).
  Click Bridge on the water at (6, 7), (8, 5), (8, 4), (8, 3) and (8, 2), on the crossing at (8, 7),
  and on (8, 8). The line is 31 steps, with 164 coins left. Drag Bridge from (6, 7) to (7, 7).
  **It took 4 coins, and the line fell to 21 steps,** with 9 tiles loose. Three guests are now
  turned away.
- Teacup Green, with no water. Path (2, 10), (6, 10), (6, 4), (1, 4), (1, 8), (3, 8), (3, 9), (4, 9),
  (4, 1), (3, 1), (3, 3), (11, 3), (11, 1). Click Bridge on the crossings at (4, 4) and (4, 3), for
  45 steps. Click Bridge on the corner at (3, 3). **It took 4 coins, and the line fell to 39 steps.**
  The new bridge is one of 5 loose tiles.
- Molehill Creek, with no crossing at all. Path (1, 10), (1, 9), (7, 9), (7, 8), (1, 8), (1, 7),
  (11, 7), (11, 2). Click Bridge on the water at (7, 9), (7, 8), (6, 8) and (6, 7). Drag Bridge from
  (7, 7) to (7, 8). **The line is still 31 steps, but its three rows are walked in the opposite
  order:** (1, 10), (1, 7), (6, 7), (6, 8), (2, 8), (2, 9), (7, 9), (7, 7), (11, 7), (11, 2).

Undo brings the line back. Of 5,594 random lines with a bridged crossing at Molehill Creek, 75 had a
cell where one click does this. So did 7 of 7,595 at Teacup Green, and 6 of 853 at the orchard.

### 2. One stroke that goes over the water more than once isn't followed, though it has every bridge

**The right answer** is the line as it was drawn (README, "A line drawn in one stroke is followed
once each crossing has its bridge"). No bridge here is early or extra.

- Molehill Creek. Path (1, 10), (4, 10), (4, 8), (8, 8), (8, 10), (6, 10), (6, 9), (9, 9), (9, 3),
  (11, 3), (11, 2). Click Bridge on the water at (6, 8), (7, 8), (7, 10) and (7, 9), and on the
  crossing at (8, 9). It should be 27 steps. **It's 25, never crosses itself, and leaves (8, 10)
  loose.**
- Molehill Creek, with no crossing. Path (1, 10), (5, 10), (5, 6), (9, 6), (9, 5), (5, 5), (5, 4),
  (11, 4), (11, 2). Click Bridge on the water at (6, 6), (7, 6), (8, 5), (7, 5) and (8, 4). Guests
  should cross by row 6 first, and score 31. **They cross by row 4 first and row 6 last, and score
  30.**

Dragging the same Path again mends both. It happened to 61 of 1,470 random strokes with a crossing
at Molehill Creek, 6 of 254 at the orchard, and 2 of 1,813 at Teacup Green. It never did when the
bridges went in before the Path.

### 3. A park that a link replaced is lost after 200 steps, though Undo was promised

Put a placard at (12, 8) in Teacup Green's first park. Open a link to an empty Teacup Green, and
choose "Load it". With Gnome, click (5, 5) and (6, 5) in turn, 200 times in all. Undo until it stops.

**The right answer** is the park with the placard. The dialog says "Undo brings yours back, until
you leave", and the README says that a tab can undo its steps until it's closed or reloaded. Neither
gives a limit. **Undo stopped after 200 steps, at the link's empty park,** and the player's was gone.

### For the owner to decide

- **Should a placard have to be seen?** The ticket asks only for two cells. The README adds sight, as
  the spec does, but it isn't among the settled rules. On the bare line at night, an unlit placard
  at (6, 6) is right beside the path, costs 4 coins, and leaves the score at 40. It gets no "Unlit"
  tag. By day, one at (6, 7) with hedges at (5, 6) and (7, 6) does nothing either.
- **Which park should Share copy while a day runs?** If another tab changes that park meanwhile, the
  link has the other tab's park, and not the one on the screen.
- **Should the page fit a phone that's 320 wide?** It's 337 wide there, and scrolls sideways.

### What else was tried, and held

- The proved rules, against a separate model of sight, light, placards, moods and the queue. On 60
  random parks in the built page, at every venue by day and at night, it gave the same scores, and
  the same 6,425 captions, of which 184 were a placard's.
- 112,500 random strokes of paving, Erase, hedges, lamps, placards and spectacles. None panicked,
  each park came back from its save unchanged, and the line reached the ride whenever the paving
  did. None of the 8,065 Tunnel and Bridge drags along a finished line closed the park, and no
  tunnel changed it.
- The ticket's cases 1 and 8, a link in another browser with Undo, Redo and a reload, two tabs, "Copy
  my day park", keys while a dialog is open, and a day played out against one that's skipped.
- Full storage, which is reported, and a save cut short, which gives the first park.
- Drags by mouse, touch and keys, one let go outside the picture, one when zoomed in, and five
  window sizes. On a patch of 120 tiles, a whole drag took about a second.
