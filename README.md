# The Queue Is the Ride

The ride lasts eight seconds, so the queue had better be good. Wind a waiting line through a
miniature theme park, until guests enjoy it more than the ride. It's a web page of HTML and SVG,
written in Stet. Stet's pages are experimental, and this one has only been tried in Chromium.

    stet run --watch    # serves it at http://127.0.0.1:8080
    stet test           # runs the tests, some of them in Chromium
    stet prove          # proves the claims

## How to play

1. **Drag path** from the gate to the ride's platform. The railings join it into one line, following
   your strokes and taking any detour that you add. The line can cross itself at a bridge.
2. **Place spectacles, and hide them** behind hedges and tunnels. A tag on each says how much of its
   surprise gets through, and the Look tool shows the view from any spot.
3. **Open the park.** Guests cheer up at new sights and progress, and wilt when they see more than
   two people ahead. If the line backs up to the gate, newcomers are turned away.
4. **Click any guest** for their mood graph and their review. Point at the graph to see where they
   stood at that moment, and what they could see.

A guest prefers the queue if their average mood in it beats their opinion of the ride. There are
three venues, with three stars to earn at each. The same guests come every day, so a layout always
gets the same score. Parks and stars are saved in the browser, and Share copies a link to a park.
"How to play" lists the keys.

## The rules that it keeps

**Guests leave the line in exactly the order that they joined it.**
- Proved: those who have left, followed by those still waiting, are always just those who joined, in
  that order. Nobody passes or shares a spot, everyone who has room steps forward, and the only way
  out is from the last spot.
- Only tested: that guests then board the ride in that order, and that every day ends.

**Moods respond only to what can be seen from where a guest stands.** A mood is worked out from a
`View`, the guest's own steps and temperament, and their memory of earlier views. That code is never
given the park or the other guests.
- Proved: a View has only spectacles that can be seen, and counts just the people who can be. Nobody
  sees into or out of a tunnel, or through a tree, or through a hedge unless one end is on a bridge.
  With nobody in view a guest feels no crowd, and with no spectacle in view, no wonder or diversion.
- Only tested: which cells lie on a line of sight (against a slow model), how far sight reaches,
  that what should be visible is, who counts as ahead, and the size of each feeling.

**Each spectacle surprises a guest once.**
- Proved: a guest has one surprise for each spectacle that's been in their View, which never changes
  afterward, and all the wonder that they've felt is the sum of those.
- Only tested: that a park has at most one of each spectacle, which is how they're told apart.

**The line is a single unbranched path when the park opens.**
- Proved: a line starts at the gate, goes from each paved spot to one beside it, and never comes
  back to a spot. The park opens just when the line ends at the platform, and that line doesn't
  change during the day.
- The search that joins the railings isn't proved. Each step that it proposes is checked on every
  call, and it's tested to reach the ride whenever the paving does.

**The crowd tip says where the most people were seen.** It's given when someone saw five or more
ahead, unless the day earned three stars and so gets no tips. It names the earliest step from which
that many were seen, with the gate as step 1. On top of a bridge it suggests moving the bridge or
putting the line ahead in tunnel. Anywhere else, even beneath a bridge, it suggests hedges or tunnels.

A purple pin with the number marks that step from closing time. It stays while you build, for as
long as the line has that spot at that level. Like the stripe of moods, it's put away while a day
runs, and is forgotten on a change of venue. A day with no crowd tip leaves no pin.
- Proved: a guest who looks around records the step that they're on, and the View from there. By
  those records, a crowd is picked for the tip just when someone saw five or more. A guest saw that
  many from its step, nobody saw more, and nobody saw as many from an earlier step.
- Only tested: that the tip's words give that number and step, and never recommend a hedge for a
  view from a bridge (against a count of heads, on random parks). So is all that the pin does.

It's also proved that a park is never over its budget, and that a star needs at least half of all
the guests, counting any who were turned away. The reviews, the other tips, the saving and all that
the page draws are only tested.

## Where the brief is silent

- Paving that the line can't use, such as a dead end, lies loose with no railings. It isn't part of
  the line, and doesn't stop the park from opening.
- The railings look for a long way through a patch of paving, but not always the longest.
- A high mood fades a little on every beat, and a view that isn't changing is dull. These count as
  responses to having nothing new in sight.
- A guest who's turned away never joined the line, so they have a review but no graph.

## The code

| In site/src | What's there |
|-|-|
| rules/ | The game, as plain values and functions, with all the claims |
| state/ | The park being built, the day being played, and the stars |
| scene/ | The SVG drawings, which hold no state |
| panels/ | The HTML round the picture |
| app, board, crowd, commands | The page, the pointer, the moving guests and the keys |

It uses Stet's look, zoomable, undo, tabs, dialog, toasts, tooltips, shortcuts and icons. It leaves
out data_table, since its two short lists have an order that matters (the reveals along the line,
and the guests by arrival), and nothing to sort or filter. The mood graph is drawn by hand, as this
toolchain has no chart part.
