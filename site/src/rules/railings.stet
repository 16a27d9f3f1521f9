// Works out how the railings join the paving into a line.
//
// The longest way through a patch of paving is too hard to find in general. So this follows the
// way that the paving was drawn, and then takes every detour that makes the line longer. Nothing
// here is trusted, since Line checks each step.
import ./grid { Direction }
import ./line { Level, Line, Spot }
import ./park { Park }

pub fn join(park: Park) -> Line {
  var route = explore(park, [line.gate_of(park)], goal: line.platform_of(park))
  while lengthen(park, edit route) {}

  var joined = Line(park)
  for spot in route[1..] {
    if not joined.extend(spot) { panic("the railings took a step that isn't allowed") }
  }

  joined
}

// Carries `start` on until it reaches the goal, or failing that, as far as it gets. It only steps
// on to the goal when there's nowhere else to go, which is what makes the line wind.
fn explore(park: Park, start: [Spot], goal: Spot, avoiding: [Spot] = []) -> List<Spot> {
  var route: List<Spot> = start, farthest: List<Spot> = start, visited = Set.of(start + avoiding)
  visited.swap_remove(goal)
  while route.size >= start.size {
    choices = exits(park, route[route.size - 1])
      .filter(spot => not visited.has(spot) and not line.doubles_back(route, spot))
    next = choices.min_by(spot => (spot == goal, rank(park, route, spot, visited))) else {
      route.pop()
      continue
    }

    route.push(next)
    visited.add(next)
    if next == goal { return route }
    if route.size > farthest.size { farthest = route }
  }

  farthest
}

// Swaps one stretch of the route for a longer way through spare paving, if it finds one.
fn lengthen(park: Park, edit route: List<Spot>) -> Bool {
  used = Set.of(route)
  var forks = List<Int>()
  for i, spot in route {
    if exits(park, spot).any(next => not used.has(next)) { forks.push(i) }
  }

  for i, fork in forks {
    for rejoin in forks[i + 1..] {
      route = with_detour(park, route, fork, rejoin) else continue
      return true
    }
  }

  false
}

fn with_detour(park: Park, route: [Spot], fork: Int, rejoin: Int) -> List<Spot>? {
  explored = explore(park, route[..fork + 1], goal: route[rejoin], avoiding: route)
  if explored.last() != route[rejoin] or explored.size <= rejoin + 1 { return none }
  rest = route[rejoin + 1..]
  if rest.first() is some(next) and line.doubles_back(explored, next) { return none }
  explored + rest
}

fn exits(park: Park, from: Spot) -> List<Spot> {
  var found = List<Spot>()
  for direction in Direction.all {
    cell = from.cell.step(direction) else continue
    for level in Level.all {
      spot = Spot { cell, level }
      if line.is_walkable(park, spot) and from.leads_to(spot) { found.push(spot) }
    }
  }

  found
}

// The step with the lowest rank is tried first.
fn rank(park: Park, route: [Spot], next: Spot, visited: Set<Spot>) -> (Int, Bool, Int, Bool) {
  here = route[route.size - 1]
  way = here.cell.direction_to(next.cell)
  is_straight = route.get(route.size - 2)?.cell.direction_to(here.cell) == way
  fit = if is_straight and is_crossing(park, here) {
    Fit.over_crossing
  } else {
    fit_of(park, here, next)
  }

  // Taking the tightest corner first leaves the fewest cells stranded.
  room = exits(park, next).count(spot => not visited.has(spot))
  (Int(fit), next.level == :beneath, room, not is_straight)
}

// How well a step matches the player's strokes, from best to worst.
type Fit = over_crossing | as_drawn | drawn_backward | starts_stroke | cuts_in

fn fit_of(park: Park, here: Spot, next: Spot) -> Fit {
  if points_at(park, here, next) { return :as_drawn }
  if points_at(park, next, here) { return :drawn_backward }
  if strokes_into(park, next) == 0 { :starts_stroke } else { :cuts_in }
}

fn points_at(park: Park, from: Spot, to: Spot) -> Bool {
  park.heading(from.cell) == from.cell.direction_to(to.cell)
}

fn strokes_into(park: Park, spot: Spot) -> Int {
  exits(park, spot).count(from => from.level != :beneath and points_at(park, from, spot))
}

// A bridge that two strokes ran into only remembers the heading of the second.
fn is_crossing(park: Park, spot: Spot) -> Bool {
  spot.level is (:deck | :beneath) and strokes_into(park, spot) >= 2
}
