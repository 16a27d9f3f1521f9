# The Queue Is the Ride

The ride lasts eight seconds, so the queue had better be good. Wind a waiting line through a
miniature theme park, until guests enjoy it more than the ride. It's a web page of HTML and SVG,
written in Stet. Stet's pages are experimental, and this one has only been tried in Chromium.

    stet run --watch    # serves it at http://127.0.0.1:8080
    stet test           # runs the tests, some of them in Chromium
    stet prove          # proves the claims

## How to play

1. **Drag path** from the gate to the ride's platform. The railings join it into one line, following
   your strokes and taking the detours that you add. The line can cross itself at a bridge. If it
   goes the wrong way, drag Path along the route that you want, from the gate to the platform,
   without letting go.
2. **Place spectacles, and hide them** behind hedges and tunnels. A tag on each says how much of its
   surprise gets through, and the Look tool shows the view from a spot on the line. Trees block
   the view, and so do hedges and tunnels, except to or from the top of a bridge. Nobody sees into
   or out of a tunnel. Spectacles, the ride and bridges hide nothing. A placard is a cheap lift
   for a bare stretch.
3. **Open the park.** Guests cheer up at new sights and progress, and wilt when they see more than
   two people ahead. If the line backs up to the gate, newcomers are turned away.
4. **Click any guest** for their mood graph and their review. Point at the graph to see where they
   stood at that moment, and what they could see.
5. **Switch to Night** for each venue's second puzzle, and decide what's lit. Darkness hides the
   crowd, but it's dull, and it hides the spectacles too.

A guest prefers the queue if their average mood in it beats their opinion of the ride. There are
three venues, each with three stars to earn by day and three at night. The same guests come every
time, so a layout always gets the same score. Parks and stars are saved in the browser, and Share
copies a link to a park. "How to play" lists the keys. A drag with the arrows is one stroke, which
ends when Shift is let go. A tab can undo its last 200 steps in each park until it's closed or
reloaded, as long as that park is as the tab left it. A pinch zooms, with any tool in hand.

## The rules that it keeps

The proofs are about the game's rules, in site/src/rules. That those never crash is only tested,
and so is all that the page does with them. Below, "just when" means "when, and only when". "Checked
on every call" means that the game tests its own answer before using it.

**Guests leave the line in exactly the order that they joined it.**
- Proved: everyone who has joined the line is still in it or has left it, and they leave in the order
  that they joined. Newcomers start at the gate, and nobody passes or shares a spot. On each beat,
  which is half a second, everyone who has room steps forward. A guest is only turned away when
  someone is standing at the gate.
- Proved: a guest boards just when they're on the platform and the ride is loading. Nobody boards,
  or gets off, before someone who joined earlier, and the ride never holds more than four. Every day
  ends, with everyone who joined the line having left it.
- Only tested: when guests arrive, when the ride sets off, and that it lasts eight seconds (against
  a plain model, beat by beat).

**Moods respond only to what can be seen from where a guest stands.** A mood is worked out from a
guest's View, which is all that they see on one beat, and from their own steps, their temperament and
their memory of earlier Views. That code is never given the park or the other guests.
- Proved: on each beat, each guest in the line takes in one View, from their own spot. Nothing else
  changes anyone's journey, and its earlier beats stay as they were.
- Proved: that View has just the spectacles in sight, each at its own distance, and the distance to
  the nearest part of the ride in sight. It counts just the people who are further up the line and
  in sight, and has just the placards that are in sight within two cells.
- Proved: a thing is in sight just when it's within five cells, or seven from a bridge, neither end
  is in a tunnel, and nothing is in the way. A tree is always in the way, and so is a hedge or a
  tunnel unless one end is on a bridge. At night, its cell has to be lit too. A cell with a guest in
  sight never counts as hidden, which is what the page's shade goes by.
- Proved: two or fewer people in view are no crowd, and more hurt whenever their number grows. With
  no spectacle in view there's no wonder or diversion. Progress comes just from a step, a placard
  in view, or seeing the ride nearer than ever. A mood rises by no more than its wonder, progress
  and diversion.
- Only tested: which cells lie on a slanting line of sight (against a slow model, at every slope),
  which spectacle diverts a guest and when, and how strong wonder, a crowd and tedium are.

**Each spectacle surprises a guest once.**
- Proved: a park never has two of one spectacle. A guest has one surprise for each spectacle that's
  been in their View, from the first beat that it was, and it never changes afterward. All the
  wonder that they've felt is the sum of those, and a View with nothing new in it gives none.
- Only tested: that even the faintest surprise is worth something.

**The line is a single unbranched path when the park opens.**
- Proved: a line starts at the gate, and goes from each paved cell to one beside it. It only meets
  itself at a bridge, once on top and once beneath. The park opens just when the line ends at the
  platform, and that line doesn't change during the day.
- Checked on every call: each step that the railings propose. Choosing those steps isn't proved.
- Only tested, on random parks: that the line reaches the ride whenever the paving does, and that it
  follows the strokes. That covers a chain of strokes from either end, a stroke that stops beside
  the gate and the platform, and a stroke that crosses itself straight over at bridges. It also
  covers one break in the strokes: water that's bridged later, a stroke that begins beside the last,
  a tile that's put back, or a dead end. If that's beside the gate or the platform, the line has the
  length that was drawn, but may run another way. For crossings that are bridged afterward, see the
  next two rules.
- Only tested too: a line on dry land gains at least the length that a detour adds, whichever way
  that's drawn, and that several add, if they're drawn the same way as the line.

**Roofing or raising a finished line keeps it.** When the line reaches the ride, a Tunnel or Bridge
drag or click that stays on it keeps the same cells in the same order, whether it runs along the line
or across it. A cell whose piece would reroute the line is refused, with a message, and costs
nothing. A drag that leaves the line steers it, as Path does.

A new bridge may still let the line take in loose paving. The line keeps all its cells, and keeps
their order too, unless that bridge has become a crossing. Then a loop that the line had partly
borrowed can be walked as it was drawn. The next rule outranks this one, but only
while a crossing may be waiting for its bridge. None is once the line runs as it was drawn, with no
paving loose, and then Bridge keeps it exactly, beside water and other bridges too.
- Checked on every call, and proved never to be skipped: after a Tunnel drag, the line has the same
  cells in the same order. After a Bridge drag it has all its cells, and their order only changes if
  it has taken in loose paving.
- That check leaves out a Bridge drag over a cell that the game takes for a crossing, unless it finds
  that the line runs as it was drawn. Both findings are only tested, the second on random single
  strokes through water, and on dry lines with a detour.
- Where paving is loose, or strokes run against each other, the game can see a crossing where there's
  none. A park doesn't remember the order of its strokes, so a detour that's drawn against the line
  beside water or a bridge can look just like one. A bridge there may reorder or shorten the line,
  with no message.
- Only tested, on random parks without water: what's built, refused and charged, and how loose
  paving is taken in. On a line that was drawn in one stroke, a piece is refused just when no line
  could run through it in that order. Among muddled strokes, one is now and then refused because the
  railings can't be made to read the line back.

**A line drawn in one stroke is followed once each crossing has its bridge,** whichever order the
bridges go in. Where the drawn strokes cross straight over, Bridge builds without turning any tile,
and the line may change. A drag along the line bridges those crossings first. The rest of it keeps
the line that they make, unless other crossings still need bridges, when it turns no tile either.
- Only tested, with the Bridge tool on random strokes: that they're followed. That covers a stroke
  from either end, one through a single cell of water, and a drag that raises a crossing's ramps too.
  Telling crossings from other cells is tested only on dry land, before any bridge is built.
- A stroke that goes over water more than once can be misread, even with all its bridges.
- A bridge anywhere else still keeps the line, and may turn tiles to do so. If it goes in before the
  crossings have theirs, the stroke now and then has to be drawn again.

**A Bridge drag along a finished line never closes the park,** even over a drawn crossing, where
the route may change. If bridging the crossing would close it, the drag keeps the line instead.
- Checked on every call, and proved never to be skipped: after any Bridge drag or click that stays on
  a finished line, the line still reaches the ride.

**Erasing loose paving never shortens a finished line.** If the railings would find a shorter way,
the line's tiles are turned to keep it. If that fails, or would wipe out a crossing that has no
bridge yet, the whole Erase is refused, with a message. Otherwise the railings read what's left as
usual, which may be another way that's at least as long.
- Checked on every call, and proved never to be skipped: after an Erase that touches none of the
  line's own paving, the line reaches the ride and has at least as many steps.
- Only tested: what's erased, and that it's only refused when it would shorten the line. Finding a
  crossing that's waiting is only tested too. On rare tangles one is missed, and that stroke has to
  be drawn again.

**One drag puts a misread line right.** Strokes that run against each other, and several detours in
mixed directions, can be misread. A single Path drag that starts on the gate and ends on the platform
makes the line that it would have made if no stroke had been drawn on those cells before. Their
tunnels and bridges stay, and paved cells cost nothing again. The railings still take any detour
through other paving, so erase what isn't wanted.
- Only tested, on random parks with their tiles heading every way.

**The crowd tip says where the most people were seen.** It's given when someone saw five or more
ahead, unless the day earned three stars and so gets no tips. It names the earliest step from which
that many were seen, with the gate as step 1. On top of a bridge it suggests moving the bridge or
putting the line ahead in tunnel. Anywhere else, even beneath a bridge, it suggests hedges or tunnels.

A purple pin with the number marks that step from closing time. It stays while you build, for as
long as the line has that spot at that level. Like the stripe of moods, it's put away while a day
runs, and is forgotten on a change of venue. A day with no crowd tip leaves no pin.
- Proved: each beat of a journey records the step that the guest was on, and the true View from
  there. By those records, a crowd is picked for the tip just when someone saw five or more. A guest
  saw that many from its step, nobody saw more, and nobody saw as many from an earlier step.
- Only tested: that the tip's words give that number and step, and never recommend a hedge for a
  view from a bridge (against a count of heads, on random parks). So is all that the pin does.

**The stripe of moods follows the line over its bridges.** It shows on decks and ramps, in the color
for each step, below the guests and the pin. At a crossing, the deck and the path beneath each have
their own color. It comes and goes as it does on the ground.
- Only tested: each step's color, and the order of painting. That it has no break was checked by eye.

**At night, a guest sees a person or a spectacle just when they would by day and its cell is lit.**
A lamp lights the five-by-five square centered on it, without the corners, and so does the volcano.
Whatever blocks a view along the ground blocks that light. The gate, the platform and the ride are
always lit, and light nothing else. A lit bridge is lit on top and beneath, and tunnels stay dark.
Guests can see out from an unlit step, but feel the dark there as they do in a tunnel.
- Proved: a cell is lit just when that rule says. No person or spectacle on an unlit cell is ever in
  a guest's View, and a View is dark just in a tunnel or on an unlit step.
- Proved: a spot is seen at night just when it's lit and would be seen by day, with the lamps taken
  away. So light never shows what the day would hide, and a lamp hides nothing.
- Only tested: which cells lie on a slanting ray of light (against a slow model), and how dull the
  dark is.

**A lamp costs 3 coins, and only goes on empty grass, at night.** It lands where it's let go. Other
tools treat it as they do a hedge, but it hides nothing and surprises nobody.
- Proved: placing a lamp succeeds just when the cell is empty grass and 3 coins are left. It never
  removes another piece, and a refusal changes nothing.
- Only tested: where it lands, what other tools do to it, and that there are none by day.

**The player is told what's unlit.** Look, the reveals, the crowd tip and the graph go by night's
sight. An unlit spectacle's tag and row say "Unlit", and a tip to light the dearest one takes the
place of the tip on reveals. The building panel counts the unlit steps, leaving out tunnels. The
graph, its captions and the reviews tell unlit steps from tunnels. The pools of light cover just the
cells that are lit, and follow a lamp as it's dragged.
- Only tested. That unlit path, guests and the stripe can be made out was checked by eye, at a
  phone's width too.

**Day and night never change each other's parks or stars.** Each venue's night has its own park,
Undo steps and stars, on the day's land, with its budget and guests. The third star needs 86, 84 and
78. A night park begins as the venue's starting park, and "Copy my day park" replaces it, as one
step to undo. Switching acts like changing venue, and the choice survives a reload. A link opens at
the time that it was made for, and replaces only that park. Older links are for the day.
- Proved: no two venues or times are saved under the same name.
- Only tested: that the page saves under the right one, and all the rest.

**A placard cheers a guest once, and nobody is cheered by more than three.** The first time that a
guest sees one from within two cells, their mood rises by 5 points, whatever their temperament. Two
cells is the five-by-five square centered on it, without the corners. The lift is progress, on top
of the step's own, and two placards at once count as two. The graph's caption for that moment ends
"Cheered by a placard."

Moods respond only to what can be seen, so a placard does nothing while it's hidden or unlit, or
the guest is in a tunnel. It isn't used up by that, and cheers them if they see it from near enough
later.
- Proved: each cheer that a guest gets is from a different placard, and there are never more than
  three. Every placard that they see from within two cells cheers them there and then, unless it
  has already or three have. Nobody is cheered where there's no placard in sight within two cells.
- Proved: each cheer adds just 5 points to that beat's progress. A mood still stops at 100.
- Only tested: the caption, and that placards move nobody. So is the review of a guest who was
  cheered but met no spectacle, which mentions a placard in place of saying that they saw nothing.

**A placard costs 4 coins, by day or at night, and there can be any number.** Its key is N. It's
placed, refused and removed as a lamp is. It hides nothing, gives no light and isn't a spectacle.
Saves, links, Undo and "Copy my day park" keep it.
- Proved: placing a placard succeeds just when the cell is empty grass and 4 coins are left. It never
  removes another piece, and a refusal changes nothing. The rules of sight and light that are proved
  above give it no part in hiding or lighting anything.
- Only tested: where it lands, what other tools do to it, that it's kept, and that all the tools are
  in view on a phone of 360 by 700.

**A park is never over its budget.**
- Proved: what's built never costs more than the budget. A piece is only refused for its ground, its
  price or being a second of one spectacle, apart from the refusals above that keep a line, or keep
  a lamp or a placard to empty grass.

**A day's stars count every guest who came.** One who was turned away doesn't prefer the queue.
- Proved: a day earns the first star just when at least half of its guests have ridden and preferred
  the queue, and the second just when all have.
- Only tested: working out the average moods, on which those preferences and the third star depend.

**A click or a tap on any part of a guest shows that guest, and presses nothing else.** Their bubble
counts, and so does a small margin round them, where nobody else is drawn. Scenery never gets in the
way. A finger chooses when it lifts, so a swipe or a pinch chooses nobody.

**Tapping a guest or pinching the picture never ends the day or changes the park.** When a second
finger lands on the picture, the first one's stroke is dropped, and nothing is built until all have
lifted.
- Both are only tested, in Chromium's touch emulation and not on a real phone. So is that the page
  fits phones from 320 wide.

The reviews, the other tips, the saving and all that the page draws are only tested.

**The owner has settled these too.**
- A park doesn't remember the order of its strokes. Saves and links keep their form, and every park
  that's already saved or shared keeps its line and its score.
- A guest's own steps, the dark and a view that has gone stale count as what they can see. So a step
  cheers them even in a tunnel, and a high mood fades a little on every beat.
- Spectacles, the ride and bridges hide nothing.
- Paving that the line can't use, such as a dead end, lies loose with no railings. It isn't part of
  the line, and doesn't stop the park from opening.
- At a crossing, Look shows the view from the top.
- A three-star day has no tips and no pin. From the ground, the crowd tip suggests hedges or
  tunnels, even if some of that crowd is on a bridge.
- Separate strokes that cross straight over count as a crossing. A Bridge drag over one may change
  the line elsewhere while others lack bridges, and an early bridge may call for redrawing.
- A lamp that's dragged beyond the fence stays on the last cell that it was over, as a spectacle
  does.
- A day link with lamps in it counts as damaged.
- A placard has to be seen to cheer.

**The owner accepts these limits.**
- A stroke that goes over water more than once can be misread. On a line over water, a detour can
  add too little, or shorten it. A single added tile can shorten any line.
- Undo goes back 200 steps in each park, also after a link has replaced it.
- A drag that's too dear, and then ends on bad ground, only reports the ground.
- An Erase drag that comes back to a cell erases there again.
- Share copies the park as it's saved, even if another tab changed it during the day.
- A killed browser may lose its last minute of saves.

## Where the brief is silent

- A Path drag that starts on the platform, or runs on past it, isn't drawn afresh.
- A tile only remembers the last way that a stroke left it. So in a patch of paving, or among
  strokes that run against each other, the railings look for a long way, but not always the longest.
- A hedge or a tree is lit itself, when only the cells behind it are in its shadow.
- At night, Look shades every unlit cell, since nobody on one could be seen.
- A link with an unknown time counts as damaged.
- A drag that's too dear builds what it can, and says how many more coins all of it needed, unless
  it then meets bad ground.
- A guest who's turned away never joined the line, so they have a review but no graph. That review
  counts as the day's worst.

## The code

| In site/src | What's there |
|-|-|
| rules/ | The game, as plain values and functions, with all the claims |
| state/ | The park being built, the day being played, and the stars |
| scene/ | The SVG drawings, which hold no state |
| panels/ | The HTML round the picture |
| app, board, frame, crowd, commands | The page, the pointer, the pinch, the moving guests and the keys |

It uses Stet's look, zoomable, gestures, undo, tabs, dialog, toasts, tooltips, shortcuts and icons.
It leaves out data_table, since its two short lists have an order that matters (the reveals along
the line, and the guests by arrival), and nothing to sort or filter. The mood graph is drawn by
hand, as this toolchain has no chart part.
