// A guest's mood from the gate to the ride.
import ../rules/day
import ../rules/journey { Beat, Journey }
import ../scene/spectacles

const width = 300.0
const height = 156.0
const left = 22.0
const right = 294.0
const top = 30.0
const bottom = 140.0

// The graph is at least twenty seconds wide, so that a new guest's doesn't lurch about.
fn span(trip: Journey) -> Int { max(trip.beats.size, 40) }

// Beat `i` runs from `x_of(trip, i)` to `x_of(trip, i + 1)`, and its mood is drawn at its end.
fn x_of(trip: Journey, beats: Int) -> F64 { left + (right - left) * F64(beats) / F64(span(trip)) }

fn y_of(mood: Int) -> F64 { bottom - (bottom - top) * F64(mood) / 1000.0 }

fn trace_of(trip: Journey) -> Text {
  var points = "{left.to_fixed(1)},{y_of(journey.first_mood).to_fixed(1)}"
  for i, beat in trip.beats {
    points.add(" {x_of(trip, i + 1).to_fixed(1)},{y_of(beat.mood).to_fixed(1)}")
  }

  points
}

// A path that fills the graph's height over each beat that passes the test.
fn bands(trip: Journey, is_shaded: fn(Beat) -> Bool) -> Text {
  var path = ""
  for i, beat in trip.beats {
    (from, to) = (x_of(trip, i).to_fixed(1), x_of(trip, i + 1).to_fixed(1))
    if is_shaded(beat) { path.add("M {from} {top} H {to} V {bottom} H {from} Z ") }
  }

  path
}

fn beat_under(trip: Journey, event: PointerEvent) -> Size {
  share = (event.x * width / event.width - left) / (right - left)
  (share * F64(span(trip)) - 1.0).round().to_int_clamped(0, max(trip.beats.size - 1, 0))
}

// `marked` is the beat that's being looked at, and `on.scrub` gets the one under the pointer.
pub view MoodGraph(trip: Journey, is_night: Bool, marked: Size?, on.scrub: Size) {
  live trace = trace_of(trip)
  live ride_y = y_of(trip.temperament.ride_mood)

  <svg
    class="graph"
    viewBox="0 0 {width} {height}"
    role="img"
    aria-label="Mood graph"
    on.pointerdown={on.scrub(beat_under(trip, event))}
    on.pointermove={on.scrub(beat_under(trip, event))}
  >
    <Axes seconds={span(trip) * day.beat_ms / 1000}/>
    <path class="tunneled" d={bands(trip, beat => beat.view.lighting == :tunnel)}/>
    if is_night {
      <pattern
        id="hatching"
        width="4"
        height="4"
        patternUnits="userSpaceOnUse"
        patternTransform="rotate(45)"
      >
        <rect class="hatch" width="1.5" height="4"/>
      </pattern>
      <path
        class="unlit"
        fill="url(#hatching)"
        d={bands(trip, beat => beat.view.lighting == :unlit)}
      />
    }
    <path
      class="crowded"
      d={bands(trip, beat => beat.view.people_ahead > journey.tolerable_crowd)}
    />
    <polygon class="area" points="{left},{bottom} {@trace} {x_of(trip, trip.beats.size)},{bottom}"/>
    <line class="ride-mood" x1={left} x2={right} y1={@ride_y} y2={@ride_y}/>
    <Surprises trip={trip}/>
    <polyline class="trace" points={@trace}/>
    if marked is some(i) and trip.beats.get(i) is some(beat) {
      <circle class="mark" cx={x_of(trip, i + 1)} cy={y_of(beat.mood)} r="4"/>
    }
  </svg>
  <ul class="legend">
    <li class="ride-mood">"The ride"</li>
    <li class="crowded">"Crowd in view"</li>
    <li class="tunneled">"Tunnel"</li>
    if is_night { <li class="hatch">"Unlit"</li> }
  </ul>
}

view Axes(seconds: Int) {
  for points in [0, 50, 100] {
    y = y_of(points * 10)
    <line class="rule" x1={left} x2={right} y1={y} y2={y}/>
    <text x={left - 4.0} y={y + 3.0} text-anchor="end">"{points}"</text>
  }
  <text x={left} y={height - 3.0}>"Gate"</text>
  <text class="duration" x={right} y={height - 3.0} text-anchor="end">"{seconds} s"</text>
}

// Spectacles that were first seen close together are nudged apart.
fn icon_places(trip: Journey) -> List<F64> {
  var places = List<F64>()
  for _, surprise in trip.surprises {
    places.push(max(x_of(trip, surprise.beat + 1), (places.last() else 0.0) + 17.0))
  }

  for i in reverse 0..places.size {
    places[i] = min(places[i], (places.get(i + 1) else right + 11.0) - 17.0)
  }

  places
}

view Surprises(trip: Journey) {
  places = icon_places(trip)

  for i, (spectacle, surprise) in trip.sights() key i {
    <path
      class="leader"
      d="M {places[i]} {top - 4.0} L {x_of(trip, surprise.beat + 1)} {y_of(trip.beats[surprise.beat].mood)}"
    />
    <g transform="translate({places[i]} {top - 7.0}) scale(0.38)">
      <spectacles.Drawing spectacle={spectacle}/>
    </g>
  }
}
