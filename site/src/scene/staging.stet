// Where each guest is drawn, partway through a beat.
import ../rules/day { Day }
import ../rules/grid { Cell }
import ../rules/guest { Guest }
import ../rules/line { Spot }
import ./curve { Stretch }
import ./iso { Point }
import ./walkway

// The diorama is painted in layers, with two for each depth. Bridges and roofs are in the second.
pub fn layer_of(depth: Int, is_high: Bool) -> Int {
  2 * depth + if is_high { 1 } else { 0 }
}

// The street is in front of everything.
pub const street_layer = 2 * iso.depths

pub data Figure { key number: Size, at: Point, layer: Int, is_in_tunnel: Bool = false }

// Everyone who's in sight, apart from those on the ride. `share` of the beat has gone by.
pub fn figures(today: Day, stretches: [Stretch], share: F64) -> List<Figure> {
  gate = today.line.park.plot.gate
  found = today.guests.filter_map(guest => match guest.status {
    :expected => approaching(guest.number, gate, F64(today.beat) + share)
    :waiting => in_line(guest, stretches, share)
    :riding => none
    :finished | :turned_away => outside(guest.number, today.guests.size)
  })

  found.sorted_by(figure => figure.at.screen_y().to_int_clamped(0, 9999))
}

fn street_by(gate: Cell) -> Point { iso.middle(gate).toward(:south, 1.0) }

// Guests stroll in along the street, from whichever end is farther from the gate.
fn approaching(number: Size, gate: Cell, now: F64) -> Figure? {
  distance = (F64(day.arrival_beat(number) + 1) - now) * 0.6
  at = street_by(gate).toward(if gate.x < grid.columns / 2 { :east } else { :west }, distance)
  if 0.0 <= at.x <= F64(grid.columns - 1) {
    Figure { number, at, layer: street_layer }
  } else {
    none
  }
}

// A step runs from the middle of one stretch to the middle of the next.
fn in_line(guest: Guest, stretches: [Stretch], share: F64) -> Figure {
  beats = guest.journey.beats
  here = stretches[beats[beats.size - 1].position]
  before = beats.get(beats.size - 2)?.position else {
    at = street_by(here.spot.cell).mixed(here.course.at(0.5), share)
    return Figure {
      number: guest.number,
      at,
      layer: if share < 0.5 { street_layer } else { layer_at(here.spot) },
    }
  }

  if before == here.position { return on_stretch(guest.number, here, 0.5) }
  figure = if share < 0.5 {
    on_stretch(guest.number, stretches[before], share + 0.5)
  } else {
    on_stretch(guest.number, here, share - 0.5)
  }

  Figure {
    ..figure,
    at: figure.at.moved(0.0, 0.0, if figure.is_in_tunnel { 0.0 } else { hop(share) }),
  }
}

// A walking guest hops twice in each beat.
fn hop(share: F64) -> F64 {
  through = 2.0 * share - (2.0 * share).floor()
  10.0 * through * (1.0 - through)
}

pub fn on_stretch(number: Size, stretch: Stretch, share: F64) -> Figure {
  is_in_tunnel = stretch.spot.level == :tunnel
  at = if is_in_tunnel {
    iso.middle(stretch.spot.cell, z: walkway.tunnel_height)
  } else {
    stretch.course.at(share)
  }

  Figure { number, at, layer: layer_at(stretch.spot), is_in_tunnel }
}

fn layer_at(spot: Spot) -> Int {
  layer_of(iso.depth(spot.cell), spot.level is (:deck | :tunnel))
}

// Afterward they gather along the east street, in the order that they came.
fn outside(number: Size, guest_count: Size) -> Figure {
  at = Point { x: F64(grid.columns), y: F64(grid.rows) * F64(number) / F64(guest_count) }
  Figure { number, at, layer: street_layer }
}

// How far through its eight seconds the ride is, from 0 to 1.
pub fn ride_progress(today: Day, share: F64) -> F64 {
  if today.ride_beats_left == 0 { return 0.0 }
  (F64(day.ride_beats - today.ride_beats_left) + share) / F64(day.ride_beats)
}
