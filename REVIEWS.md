# Reviews

Bugs 1, 4, 5 and 6 have since been fixed. The owner accepts 2, 3, 7 and 8 as limits, and has settled
each question below. README.md says what holds today.

## 2027-01-09, of 7061009

Three bugs, each seen in the built page in Chromium. Cells are (column, row), counted from 0, and a
drag is given by its corners. Parks start on a cleared plot, by day, unless it says otherwise.

### 1. Bridge reroutes a finished line, and can cut off part of it, with no message

In each case the line is just as it was drawn, no paving is loose, and every crossing has its
bridge. The last Bridge stays on the line, at cells where nothing crosses.

**The right answer** is the same cells in the same order. A piece that would reroute the line is
refused, with a message, and costs nothing (README, "Roofing or raising a finished line keeps it").
The owner's exception is for drawn crossings, and these aren't any.

- Molehill Creek. Path (1, 10), (1, 7), (11, 7), (11, 9), (8, 9), (8, 1), (10, 1), (10, 2), (11, 2).
  Click Bridge on the water at (6, 7), (8, 5), (8, 4), (8, 3) and (8, 2), on the crossing at (8, 7),
  and on (8, 8). The line is 31 steps, with 164 coins left. Drag Bridge from (6, 7) to (7, 7).
  **It took 4 coins, and the line fell to 21 steps,** with 9 tiles loose. Three guests are now
  turned away.
- Teacup Green, with no water. Path (2, 10), (6, 10), (6, 4), (1, 4), (1, 8), (3, 8), (3, 9), (4, 9),
  (4, 1), (3, 1), (3, 3), (11, 3), (11, 1). Click Bridge on the crossings at (4, 4) and (4, 3), for
  45 steps. Click Bridge on the corner at (3, 3). **It took 4 coins, and the line fell to 39 steps.**
  The new bridge is one of 5 loose tiles.
- Molehill Creek, with no crossing at all. Path (1, 10), (1, 9), (7, 9), (7, 8), (1, 8), (1, 7),
  (11, 7), (11, 2). Click Bridge on the water at (7, 9), (7, 8), (6, 8) and (6, 7). Drag Bridge from
  (7, 7) to (7, 8). **The line is still 31 steps, but its three rows are walked in the opposite
  order:** (1, 10), (1, 7), (6, 7), (6, 8), (2, 8), (2, 9), (7, 9), (7, 7), (11, 7), (11, 2).

Undo brings the line back. Of 5,594 random lines with a bridged crossing at Molehill Creek, 75 had a
cell where one click does this. So did 7 of 7,595 at Teacup Green, and 6 of 853 at the orchard.

### 2. One stroke that goes over the water more than once isn't followed, though it has every bridge

**The right answer** is the line as it was drawn (README, "A line drawn in one stroke is followed
once each crossing has its bridge"). No bridge here is early or extra.

- Molehill Creek. Path (1, 10), (4, 10), (4, 8), (8, 8), (8, 10), (6, 10), (6, 9), (9, 9), (9, 3),
  (11, 3), (11, 2). Click Bridge on the water at (6, 8), (7, 8), (7, 10) and (7, 9), and on the
  crossing at (8, 9). It should be 27 steps. **It's 25, never crosses itself, and leaves (8, 10)
  loose.**
- Molehill Creek, with no crossing. Path (1, 10), (5, 10), (5, 6), (9, 6), (9, 5), (5, 5), (5, 4),
  (11, 4), (11, 2). Click Bridge on the water at (6, 6), (7, 6), (8, 5), (7, 5) and (8, 4). Guests
  should cross by row 6 first, and score 31. **They cross by row 4 first and row 6 last, and score
  30.**

Dragging the same Path again mends both. It happened to 61 of 1,470 random strokes with a crossing
at Molehill Creek, 6 of 254 at the orchard, and 2 of 1,813 at Teacup Green. It never did when the
bridges went in before the Path.

### 3. A park that a link replaced is lost after 200 steps, though Undo was promised

Put a placard at (12, 8) in Teacup Green's first park. Open a link to an empty Teacup Green, and
choose "Load it". With Gnome, click (5, 5) and (6, 5) in turn, 200 times in all. Undo until it stops.

**The right answer** is the park with the placard. The dialog says "Undo brings yours back, until
you leave", and the README says that a tab can undo its steps until it's closed or reloaded. Neither
gives a limit. **Undo stopped after 200 steps, at the link's empty park,** and the player's was gone.

### For the owner to decide

- **Should a placard have to be seen?** The ticket asks only for two cells. The README adds sight, as
  the spec does, but it isn't among the settled rules. On the bare line at night, an unlit placard
  at (6, 6) is right beside the path, costs 4 coins, and leaves the score at 40. It gets no "Unlit"
  tag. By day, one at (6, 7) with hedges at (5, 6) and (7, 6) does nothing either.
- **Which park should Share copy while a day runs?** If another tab changes that park meanwhile, the
  link has the other tab's park, and not the one on the screen.
- **Should the page fit a phone that's 320 wide?** It's 337 wide there, and scrolls sideways.

### What else was tried, and held

- The proved rules, against a separate model of sight, light, placards, moods and the queue. On 60
  random parks in the built page, at every venue by day and at night, it gave the same scores, and
  the same 6,425 captions, of which 184 were a placard's.
- 112,500 random strokes of paving, Erase, hedges, lamps, placards and spectacles. None panicked,
  each park came back from its save unchanged, and the line reached the ride whenever the paving
  did. None of the 8,065 Tunnel and Bridge drags along a finished line closed the park, and no
  tunnel changed it.
- The ticket's cases 1 and 8, a link in another browser with Undo, Redo and a reload, two tabs, "Copy
  my day park", keys while a dialog is open, and a day played out against one that's skipped.
- Full storage, which is reported, and a save cut short, which gives the first park.
- Drags by mouse, touch and keys, one let go outside the picture, one when zoomed in, and five
  window sizes. On a patch of 120 tiles, a whole drag took about a second.

## 2027-01-09, a second look, at 3aebd19

Five more bugs, each seen in the built page in Chromium. Cells, drags and parks are given as above.
The three bugs above are still open, and these are numbered on from them.

### 4. On a phone, tapping a guest can end the day, or show someone else

**The right answer** is that guest's graph and review (SPEC, "Clicking any guest shows their
journey"). Each case is in Teacup Green's first park, with the page scrolled to the top and no
journey showing. The taps lasted 80 ms, in Chromium's touch emulation, and not on a real phone.

- At 390 by 844, open the park, pause as soon as it says "1 in line", and tap Mabel in the picture.
  **The page scrolled, the same tap pressed "Back to building", and the day was gone.**
- At 430 by 932, do the same. **It showed Ravi.** Skip to closing time instead, and tap Mabel, Otis,
  Priya or Gus on the street. **Each tap closed the park,** and the verdict and reviews went with it.
- At 390 by 844, at closing time, tap Wren, Tomasz, Ines or Kofi. **The journey opened and closed
  again.**

With 20 or so in line, at least 4 of the 24 guests went wrong at each of 360 by 700, 375 by 667, 390
by 664 and 430 by 932. With a mouse at 430 by 932, all 24 were right at closing time.

### 5. At the orchard's closing time, clicking a guest's face shows the next guest's journey

Wee Wheel Orchard, with a mouse, at 1440 by 900. Path (11, 10), (9, 10), (9, 1), (2, 1). Open the
park, and skip to closing time. Click the middle of Noor's face, which is in plain view. Noor is the
13th along the street from its far end.

**The right answer** is Noor's graph and review. **It showed Clive's,** and put the spotlight on him.
It gave the next guest for 24 of the 32 faces. At the other two venues, every face was right.

### 6. Erasing a loose tile can shorten the line

Teacup Green, with no water or bridge. Path (2, 10), (3, 10), (3, 9), (5, 9), (5, 10), (6, 10),
(6, 7), (5, 7), (5, 6), (4, 6), (4, 5), (7, 5), (7, 4), (8, 4), (8, 3), (10, 3), (10, 1), (11, 1).
Add a detour, with Path (7, 4), (7, 3), (6, 3), (6, 2), (4, 2), (4, 3), (3, 3), (3, 5), (2, 5),
(2, 8), (4, 8), (4, 6). The line is 39 steps, with 2 loose tiles. Erase the one at (6, 5).

**The right answer** is the same 39 steps, with 1 loose tile. Loose paving "isn't part of the line"
(README), and every tile that the line used is still there. **It fell to 33 steps, with 7 loose,** and
no message. Of 12,958 loose tiles that were erased after one random detour, 312 shortened the line.

### 7. On a line that crosses water, a detour can add too little, or shorten it

**The right answer** is a line that "gains at least the length that a detour adds, whichever way
that's drawn" (README). In both cases it's just as it was drawn until the detour, which is on grass.

- Molehill Creek. Path (1, 10), (1, 9), (2, 9), (2, 8), (4, 8), (4, 7), (7, 7), (7, 6), (8, 6),
  (8, 5), (7, 5), (7, 4), (10, 4), (10, 2), (11, 2). Click Bridge on (6, 7), (7, 6), (8, 5), (7, 5)
  and (8, 4), for 21 steps. Path (5, 7), (5, 6), (3, 6), (3, 7), (4, 7). It should be 25. **It's 23.**
- Molehill Creek. Path (1, 10), (0, 10), (0, 9), (1, 9), (1, 8), (4, 8), (4, 7), (6, 7), (6, 6),
  (7, 6), (7, 5), (6, 5), (6, 4), (8, 4), (8, 5), (9, 5), (9, 3), (8, 3), (8, 2), (11, 2). Click
  Bridge on (6, 7), (6, 6), (7, 6), (7, 5), (8, 4), (8, 5), (8, 3) and (8, 2), for 27 steps. Path
  (9, 3), (10, 3), (10, 4), (9, 4). It should be 29. **It took 2 coins, and fell to 25.**

It happened to 62 of 6,146 random detours on lines over water, and to none of 7,467 on dry ones.

### 8. A drag that's too dear doesn't say so, if it ends on bad ground

Teacup Green. Put the eight spectacles on (4, 10) to (11, 10). Drag Tunnel from (0, 7) to (0, 6), from
(4, 9) to (13, 9), and from (4, 8) to (7, 8), which leaves 10 coins. Path (2, 10), (2, 5), (11, 5),
(11, 1), (12, 1), which overshoots the platform by one cell.

**The right answer** includes "You're 7 coins short", as it does without the overshoot (README, "says
how many more coins all of it needed"). **It said only "The gate, the platform and the ride have to
stay clear",** though the line stopped short for want of coins.

### For the owner to decide

- **Should a pinch zoom while a building tool is in hand?** It does with Look. With Path, which is in
  hand at the start, the first finger builds instead. One pinch on the first park, with that finger
  going from (6, 7) to (3, 8), paved over the gnome and two hedges. Undo brings them back.
- **Should one Erase drag take a tunnel down twice?** Press on the first park's tunnel at (2, 8), slip
  just into the next cell, and come back. The path goes too, and the line is broken.
- **May a tile that's added shorten the line?** The README says that the railings don't always find
  the longest way. At the orchard, Path (11, 10), (11, 9), (12, 9), (12, 8), (7, 8), (7, 6), (6, 6),
  (6, 3), (5, 3), (5, 1), (2, 1), with Bridge clicked on (11, 8) and (10, 8), is 21 steps. Path from
  (11, 9) to (10, 9) makes it 19. So did 133 of 48,298 such tiles, all but one on lines over water.

### What else was tried, and held

- Three stars can be earned at night at Teacup Green and Molehill Creek, which no test shows. A search
  found parks that score 94 and 89. Played at once in two tabs, both kept their stars after a reload.
- On the first park, 275 short dead ends and detours each left the line at least as long as it
  should be. On 58,149 random lines with extra bridges, dragging the same Path again kept the line.
- The browser's Back and Forward around a link, with building in between, which lost nothing.
- Erase aimed at each piece of the first park, shortcuts after the focused button has gone, and the
  graph by keys.
- A line of 109 steps, a night with 66 lamps, and plots that were paved at random from fence to fence.
  No load, drag or skipped day took as much as a second, and the page logged no error.
