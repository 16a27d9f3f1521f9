# The Queue Is the Ride

The ride lasts eight seconds, so the queue had better be good. In this game you wind a waiting line
through a miniature theme park, hide the crowd and arrange surprises, until guests enjoy the wait
more than the ride. There are three venues, each with three stars to earn by day and three at night.

## Run it

It's a web page of HTML and SVG, written in Stet. Stet's pages are experimental, and this one has
only been tried in Chromium.

    stet run --watch    # serves it at http://127.0.0.1:8080
    stet test           # runs the tests, some of them in Chromium
    stet prove          # proves the claims

## Play a first day

You start at Teacup Green, where the last manager left a line that's ready to open. The same guests
come every time, so a layout always gets the same score, and yours will match these.

1. Click **Open the park**, and then **Skip to closing time**, at the top right of the picture. The
   queue scores **43** against the ride's 60, and only 6 of the 24 guests prefer it.
2. Click any guest for their mood graph and their review. Point at the graph to see where they stood
   at that moment, and what they could see. The trouble is the three rows by the ride, where the
   whole crowd is in view.
3. Click **Back to building**, and then **Volcano**. You'd usually build with the mouse, but the
   keys are easier to follow exactly. Keep the mouse off the picture, and press Shift+Tab until the
   park has a dashed outline.
4. Press Left 7 times, Down 4 times, and then Enter. The volcano now stands beside the line.
5. Press T for Tunnel, Right 4 times and Up twice. Hold Shift, press Up twice, and let go. That puts
   a tunnel across the three rows, and leaves you 103 coins.
6. Open the park and skip to closing time again. The queue scores **64**, and 13 guests prefer it,
   which earns your first star.

To go further, drag Path from the gate to the ride's platform to lay a line of your own. Hide each
spectacle behind hedges or a tunnel, so that guests meet it alone and up close. Its tag says how
much of its surprise gets through, and Look shows the view from a spot on the line. A placard is a
cheap lift for a bare stretch. Night is each venue's second puzzle, where the dark hides the crowd
and the spectacles alike. "How to play" lists the keys.

## What's proved, and what's only tested

These are proved for every park:

- Guests leave the line in exactly the order that they joined it, and every day ends.
- A mood responds only to what can be seen from where the guest stands, by day or at night.
- Each spectacle surprises a guest once, and each placard cheers them at most once.
- The line is a single unbranched path from the gate to the ride whenever the park opens.
- A park is never over its budget, and the first two stars count every guest who came.

The game also checks its own answer whenever you roof a finished line, raise it or erase beside it,
and that check is proved never to be skipped.

Which way the line runs through your paving is only tested. So are which cells lie on a slanting
line of sight, the strength of most feelings, the average moods, the reviews and the saving. The
proofs are about site/src/rules, so all that the page does is only tested, as is that the game never
crashes.

## The rules

This is the only record of the rules. **A rule is only tested unless it's marked as proved or
checked.** "Checked" means that the game tests its own answer on every call, and "just when" means
"when, and only when". The owner has decided the rules that are marked *(settled)*, and accepts the
limits that are marked *(accepted)*. Those marked *(our choice)* are where the brief is silent.

### The queue and the ride

- **Proved:** everyone who has joined the line is still in it or has left it, in the order that they
  joined. Newcomers start at the gate, and nobody passes or shares a spot. On each beat, which is
  half a second, everyone who has room steps forward. A guest is only turned away when someone is
  standing at the gate.
- **Proved:** a guest boards just when they're on the platform and the ride is loading. Nobody
  boards, or gets off, before someone who joined earlier, and the ride never holds more than four.
  Every day ends, with everyone who joined the line having left it.
- When guests arrive, when the ride sets off and that it lasts eight seconds are tested against a
  plain model.
- A guest who's turned away has a review but no graph, and that review counts as the day's worst
  *(our choice)*.

### Sight and light

"Within two cells" always means the five-by-five square round a cell, without its corners.

- **Proved:** a thing is in sight just when it's within five cells, or seven from a bridge, neither
  end is in a tunnel, and nothing is in the way. A tree is always in the way, and so is a hedge or a
  tunnel unless one end is on top of a bridge. Lamps, placards, spectacles, the ride and bridges
  hide nothing *(settled, for the last three)*.
- **Proved:** at night, a thing is in sight just when it would be by day and its cell is lit.
- **Proved:** lamps and the volcano light the cells within two of them, and whatever blocks a view
  along the ground blocks that light. A hedge or a tree is lit itself, and only shades what's behind
  it *(our choice)*. The gate, the platform and the ride are always lit, but give no light. No
  other cell is lit. A lit bridge is lit on top and beneath, and tunnels stay dark.
- Which cells lie on a slanting line of sight or of light is tested against a slow model.
- Look shades what can't be seen, which at night includes every unlit cell *(our choice)*. At a
  crossing it shows the view from the top *(settled)*. It's **proved** that a cell with a guest in
  sight never counts as hidden.

### Moods

A mood is worked out from a guest's View, which is all that they see on one beat, and from their
steps, their temperament and their earlier Views. That code is never given the park or the other
guests. A guest's own steps, the dark and a stale view count as what they can see, so a step cheers
them even in a tunnel, and a high mood fades a little on every beat *(settled)*.

- **Proved:** on each beat, each guest in the line takes in one View, from their own spot, and their
  journey records both. Nothing else changes a journey, and its earlier beats stay as they were.
- **Proved:** that View has just the spectacles in sight, each at its own distance, and the distance
  to the nearest part of the ride in sight. It counts just the people who are further up the line
  and in sight, and has just the placards that are in sight within two cells. It's dark just in a
  tunnel or on an unlit step, though guests can see out from an unlit step.
- **Proved:** two or fewer people in view are no crowd, and more hurt whenever their number grows.
  With no spectacle in view there's no wonder or diversion. Progress comes just from a step, a
  placard, or seeing the ride nearer than ever. A mood rises by no more than its wonder, progress
  and diversion, and stops at 100.
- **Proved:** a guest has one surprise for each spectacle that's been in their View, from the first
  beat that it was, and it never changes. All their wonder is the sum of those, so a View with
  nothing new in it gives none.
- **Proved:** a placard cheers a guest the first time that it's in their View, unless three already
  have. Each cheer adds just 5 points to that beat's progress, whatever their temperament, so two at
  once count as two. A placard has to be seen to cheer *(settled)*, and isn't used up while it's
  hidden or unlit.
- Even the faintest surprise is worth something. An unlit step is as dull as a tunnel. Placards move
  nobody. Which spectacle diverts a guest and when, and how strong wonder, a crowd and tedium are,
  are only tested too.

### Stars, tips and reviews

- A guest prefers the queue if they've ridden, and their average mood in it beats their opinion of
  the ride.
- **Proved:** a day earns the first star just when at least half of all who came prefer the queue,
  and the second just when they all do. A guest who was turned away counts against it.
- The third star also needs the queue to score 80 at Teacup Green, 78 at Molehill Creek or 72 at Wee
  Wheel Orchard. At night it needs 86, 84 or 78. A three-star day has no tips and no pin
  *(settled)*.
- **Proved:** a crowd is picked for the crowd tip just when someone saw five or more people ahead.
  It's the most that anyone saw, at the earliest step from which that many were seen.
- The tip gives that number and step, with the gate as step 1. On top of a bridge, it suggests
  moving the bridge or putting the line ahead in tunnel. Anywhere else, even beneath a bridge, it
  suggests hedges or tunnels, and does so even if some of that crowd is on a bridge *(settled)*.
- From closing time, a purple pin with the number marks that step. It stays while you build, as long
  as the line has that spot at that level. A day with no crowd tip leaves no pin.
- A stripe shows the day's mood at each step, below the guests and the pin. It follows decks and
  ramps, and at a crossing each level has its own color. That it has no break was only looked at.
  The stripe and the pin are put away while a day runs, and are forgotten on a change of venue.
- A placard's moment on the graph has a caption that ends "Cheered by a placard." A guest who was
  cheered but met no spectacle mentions a placard in their review, in place of having seen nothing.

### Building

- **Proved:** what's built never costs more than the budget, and a park never has two of one
  spectacle. A piece is only refused for those reasons or for its ground, apart from the refusals
  below that keep a line, or keep a lamp or a placard to empty grass.
- A drag that's too dear builds what it can, and says how many more coins all of it needed *(our
  choice)*. If it then ends on bad ground, it only reports the ground *(accepted)*.
- A lamp costs 3 coins, and is only for the night. A placard costs 4, by day or at night, and its
  key is N. There can be any number of either, and neither is a spectacle. Other tools treat them as
  they do a hedge.
- **Proved:** placing a lamp or a placard succeeds just when the cell is empty grass and there are
  coins for it. It never removes another piece, and a refusal changes nothing.
- A lamp, a placard or a spectacle lands where it's let go. If it's dragged beyond the fence, it
  stays on the last cell that it was over *(settled)*.
- An Erase drag that comes back to a cell erases there again *(accepted)*.
- A drag with the arrows is one stroke, which ends when Shift is let go.

### How paving becomes a line

- **Proved:** a line starts at the gate, and goes from each paved cell to one beside it. It only
  meets itself at a bridge, once on top and once beneath. The park opens just when the line ends at
  the platform, and that line doesn't change during the day. Each step that the railings propose is
  **checked**, but how they choose is only tested, on random parks.
- The line reaches the ride whenever the paving does. Paving that it can't use, such as a dead end,
  lies loose with no railings, and doesn't stop the park from opening *(settled)*.
- The line follows the strokes. Those can be a chain from either end, or a stroke that stops beside
  the gate and the platform. They can have one break: water that's bridged later, a stroke that
  begins beside the last, a tile that's put back, or a dead end. If that's beside the gate or the
  platform, the line has the length that was drawn, but may run another way.
- A stroke that crosses straight over itself is followed once each crossing has its bridge,
  whichever order those go in. That holds from either end, through a single cell of water, and when
  a drag raises the ramps too. Separate strokes that cross straight over also count as a crossing
  *(settled)*. Telling crossings from other cells is only tested on dry land, before any bridge is
  built.
- On dry land, the line gains at least the length that a detour adds, whichever way that's drawn.
  So it does with several, if they're drawn the same way as the line.
- A park doesn't remember the order of its strokes *(settled)*, and a tile only remembers the last
  way that a stroke left it. So a patch of paving, strokes that run against each other, and detours
  in mixed directions can be misread. The railings then look for a long way, but not always the
  longest *(our choice)*.
- A stroke that goes over water more than once can be misread, even with all its bridges. On a line
  over water, a detour can add too little, or shorten it. A single added tile can shorten any line
  *(all accepted)*.
- One Path drag from the gate to the platform puts a misread line right, since it's drawn as if no
  stroke had been on those cells before. Their tunnels and bridges stay, and paved cells cost
  nothing again. The railings still take any detour through other paving, so erase what isn't
  wanted. A drag that starts on the platform, or runs on past it, isn't drawn afresh *(our choice)*.

### Keeping a finished line

These rules apply once the line reaches the ride, and each check is proved never to be skipped. A
Tunnel or Bridge drag that leaves the line steers it, as Path does. One that stays on it, whether
along it or across it, keeps it, and so does a click.

- **Checked:** after such a Tunnel drag, the line has the same cells in the same order. After such a
  Bridge drag the line still reaches the ride. Unless the game finds a crossing there that's waiting
  for its bridge, the line also has all its cells, and their order only changes if it has taken in
  loose paving.
- Even then the order is kept, unless that bridge has become a crossing, so that a loop which the
  line had partly borrowed is walked as it was drawn.
- A piece that would reroute the line is refused, with a message, and costs nothing. On a line that
  was drawn in one stroke, that's just when no line could run through it in that order. Among
  muddled strokes, a piece is now and then refused because the railings can't be made to read the
  line back. This is tested on dry land.
- A crossing that has no bridge outranks keeping the route. A Bridge drag builds there first,
  without turning any tile, and the line may change. The rest of the drag keeps the new line. If
  other crossings still lack bridges, it turns no tile either, and the line may change elsewhere
  *(settled)*. If all this would close the park, the drag keeps the old line instead.
- A bridge anywhere else may turn tiles to keep the line. If it goes in before the crossings have
  theirs, the stroke now and then has to be drawn again *(settled)*.
- No crossing is waiting once the line runs as it was drawn, with no paving loose. Bridge then keeps
  it exactly, beside water and other bridges too. Finding a crossing, and finding that the line runs
  as drawn, are only tested. Where paving is loose or strokes run against each other, the game can
  see a crossing where there's none, as with a detour that's drawn against the line beside water or
  a bridge. A bridge there may reorder or shorten the line, with no message.
- **Checked:** after an Erase that touches none of the line's own paving, the line reaches the ride
  and has at least as many steps. It may run another way.
- If the railings would find a shorter way after that Erase, the line's tiles are turned to keep it.
  If that fails, or would wipe out a crossing that has no bridge yet, the whole Erase is refused,
  with a message. On rare tangles such a crossing is missed, and its stroke has to be drawn again.

### Night

- Each venue's night has its own park, Undo steps and stars, with the day's land, budget and guests.
  It's **proved** that no two venues or times are saved under the same name.
- A night park begins as the venue's starting park, and "Copy my day park" replaces it, as one step
  to undo. Switching acts like changing venue, and the choice survives a reload.
- Look, the reveals, the crowd tip and the graph go by night's sight. An unlit spectacle's tag and
  row say "Unlit", and a tip to light the dearest one takes the place of the tip on reveals.
- The building panel counts the unlit steps, leaving out tunnels. The graph, its captions and the
  reviews tell unlit steps from tunnels.
- The pools of light cover just the cells that are lit, and follow a lamp as it's dragged. That
  unlit path, guests and the stripe can be made out was only looked at.

### Saves, links and Undo

- Parks and stars are saved in the browser. A killed browser may lose its last minute of saves
  *(accepted)*. Saves, links, Undo and "Copy my day park" all keep placards.
- Saves and links keep their form, and every park that's already saved or shared keeps its line and
  its score *(settled)*.
- Share copies a link to the park as it's saved, even if another tab changed it during the day
  *(accepted)*. A link opens at the time that it was made for, and replaces only that park. A link
  with no time is for the day.
- A link counts as damaged if it has lamps by day *(settled)*, or an unknown time *(our choice)*.
- A tab can undo its last 200 steps in each park, also after a link has replaced it *(accepted)*.
  That lasts until the tab is closed or reloaded, as long as that park is as the tab left it.

### Pointers and phones

Touch is only tested in Chromium's emulation, and not on a real phone.

- A click or a tap on any part of a guest shows that guest, and presses nothing else. Their bubble
  counts, and so does a small margin round them, where nobody else is drawn. Scenery never gets in
  the way. A finger chooses when it lifts, so a swipe or a pinch chooses nobody.
- A pinch zooms with any tool in hand. When a second finger lands, the first one's stroke is
  dropped, and nothing is built until all have lifted. Neither a pinch nor a tap on a guest ever
  ends the day or changes the park.
- The page fits phones from 320 wide, and all the tools are in view at 360 by 700.

## The code

It's all in site/src, with each file's tests beside it. The tests' shared helpers are in
rules/helpers.tests, rules/trail_helpers.tests and page_helpers.tests.

| Where | What's there |
|-|-|
| rules/ | The game, as plain values and functions, with all the claims |
| rules/grid, park, spectacle, venue, sketch | The land, the pieces, and the text that a park is saved as |
| rules/tools, keeping, sweep | The kinds of stroke, keeping a finished line, and reporting refusals |
| rules/headings, railings, tracing, mending, crossings | Reading the strokes back. headings.stet says how these fit together |
| rules/line, queue, guest, day | The line, who stands where, and the day's beats |
| rules/sight, journey | What a guest sees, and how it makes them feel |
| rules/forecast, report, advice, review | The reveals, the score, the tips and the reviews |
| state/ | The park being built, the day being played, and the stars |
| scene/ | The SVG drawings, which hold no state |
| panels/ | The HTML round the picture |
| app, board, crowd | The page, the picture of the park, and the moving guests |
| presses | Whether a press pinches, builds or chooses a guest |
| hand, commands | The cursor and the keys that build, and the shortcuts |

It uses Stet's look, zoomable, gestures, undo, tabs, dialog, toasts, tooltips, shortcuts and icons.
It leaves out data_table, since its two short lists have an order that matters (the reveals along
the line, and the guests by arrival), and nothing to sort or filter. The mood graph is drawn by
hand, as this toolchain has no chart part.
