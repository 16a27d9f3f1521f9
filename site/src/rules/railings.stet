// Works out how the railings join the paving into a line.
//
// The longest way through a patch of paving is too hard to find in general. So this follows the
// way that the paving was drawn, and then takes every detour that makes the line longer. Nothing
// here is trusted, since Line checks each step. headings.stet says how the other files help.
import ./grid { Direction }
import ./line { Level, Line, Spot }
import ./park { Park }
import ./tracing

pub fn join(park: Park) -> Line {
  claim identical(result.park, park)

  traced = tracing.as_drawn(park)
  if traced is some(drawn) and drawn.loose_cells().is_empty() { return drawn }

  // The search copes with any paving, but can misread strokes that tracing gets right.
  var route = first_route(park)
  if traced is some(drawn) and drawn.spots.size >= route.size { route = copy drawn.spots }
  while lengthen(park, edit route) {}

  var joined = Line(park)
  for spot in route[1..] {
    if not joined.extend(spot) { panic("the railings took a step that isn't allowed") }
  }

  joined
}

// The longest way to the platform that one search finds, or failing that, the longest way anywhere.
fn first_route(park: Park) -> List<Spot> {
  platform = line.platform_of(park)
  var best: List<Spot> = [line.gate_of(park)], arrives = false
  explore(park, [line.gate_of(park)], [platform], route => {
    is_beside_platform = route[route.size - 1].leads_to(platform)
    if (is_beside_platform, route.size) > (arrives, best.size) {
      best = route
      arrives = is_beside_platform
    }
  })

  if arrives { best + [platform] } else { best }
}

// Takes each detour through loose paving that makes the route longer. Returns false if there's
// none.
fn lengthen(park: Park, edit route: List<Spot>) -> Bool {
  size_before = route.size
  var fork = 0
  while fork < route.size - 1 {
    if exits(park, route[fork]).any(next => not route.has(next)) {
      route = with_detour(park, route, fork)
    }

    fork += 1
  }

  route.size > size_before
}

// The route with its best detour from `fork`, or as it was if that would be no longer.
fn with_detour(park: Park, route: [Spot], fork: Int) -> List<Spot> {
  var best: List<Spot> = route
  explore(park, route[..fork + 1], route, detour => {
    for next in exits(park, detour[detour.size - 1]) {
      rejoin = route.find(next) else continue
      if rejoin <= fork or detour.size + route.size - rejoin <= best.size { continue }
      if line.doubles_back(detour, next) { continue }
      if route.get(rejoin + 1)?.cell != detour[detour.size - 1].cell {
        best = detour + route[rejoin..]
      }
    }
  })

  best
}

// Carries `start` on to every spot that it can reach, depth first, and shows `visit` the way there.
fn explore(park: Park, start: [Spot], avoiding: [Spot], visit: fn([Spot])) {
  var route: List<Spot> = start, visited = Set.of(start + avoiding)
  visit(route)
  while route.size >= start.size {
    choices = exits(park, route[route.size - 1])
      .filter(spot => not visited.has(spot) and not line.doubles_back(route, spot))
    if choices.min_by(spot => rank(park, route, spot, visited)) is some(next) {
      route.push(next)
      visited.add(next)
      visit(route)
    } else {
      route.pop()
    }
  }
}

fn exits(park: Park, from: Spot) -> List<Spot> {
  var found = List<Spot>()
  for direction in Direction.all {
    cell = from.cell.step(direction) else continue
    for level in Level.all {
      spot = Spot { cell, level }
      if line.is_walkable(park, spot) and from.leads_to(spot) { found.push(spot) }
    }
  }

  found
}

// The step with the lowest rank is tried first.
fn rank(park: Park, route: [Spot], next: Spot, visited: Set<Spot>) -> (Int, Bool, Int, Bool) {
  here = route[route.size - 1]
  way = here.cell.direction_to(next.cell)
  is_straight = route.get(route.size - 2)?.cell.direction_to(here.cell) == way
  fit = if is_straight and is_bridge_entered_twice(park, here) {
    Fit.over_crossing
  } else {
    fit_of(park, here, next)
  }

  // Taking the tightest corner first leaves the fewest cells stranded.
  room = exits(park, next).count(spot => not visited.has(spot))
  (Int(fit), next.level == :beneath, room, not is_straight)
}

// How well a step matches the player's strokes, from best to worst.
type Fit = over_crossing | as_drawn | drawn_backward | starts_stroke | cuts_in

fn fit_of(park: Park, here: Spot, next: Spot) -> Fit {
  if park.points_to(here.cell) == next.cell { return :as_drawn }
  if park.points_to(next.cell) == here.cell { return :drawn_backward }
  if strokes_into(park, next) == 0 { :starts_stroke } else { :cuts_in }
}

// This goes by spots and not by tiles, so it only counts the steps that a line could take.
fn strokes_into(park: Park, spot: Spot) -> Int {
  exits(park, spot).count(from => from.level != :beneath and park.points_to(from.cell) == spot.cell)
}

// A bridge that two strokes ran into only remembers the heading of the second.
fn is_bridge_entered_twice(park: Park, spot: Spot) -> Bool {
  spot.level is (:deck | :beneath) and strokes_into(park, spot) >= 2
}
