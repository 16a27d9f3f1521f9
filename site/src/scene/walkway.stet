// The line's paving, railings, bridges and tunnels.
import ../rules/grid { Cell, Direction }
import ../rules/line { Spot }
import ./curve { Curve, Stretch }
import ./iso { Point }
import ./people

const rail_height = 10.0
pub const tunnel_height = 27.0

pub fn is_raised(stretch: Stretch) -> Bool { stretch.course.bend.z > 0.0 }

pub view Paving(stretch: Stretch, is_unlit: Bool) {
  (far, near) = stretch.edges()

  if is_raised(stretch) {
    <path class="trestles" class.unlit={is_unlit} d={trestles(far) + trestles(near)}/>
    <path class="beam" class.unlit={is_unlit} d={curve.band(far.raised(-4.0), near.raised(-4.0))}/>
  }
  <path
    class="paving"
    class.unlit={is_unlit}
    class.wooden={is_raised(stretch)}
    d={curve.band(far, near)}
  />
  if is_raised(stretch) {
    <path class="planks" class.unlit={is_unlit} d={planks(far, near)}/>
  }
}

// A stripe down the paving, colored by the mood that guests were in there.
pub view Stripe(stretch: Stretch, moods: Map<Spot, Int>) {
  mood = moods.get(stretch.spot) else return

  // Orange would be lost against the planks without a pale border.
  if is_raised(stretch) { <path class="stripe-border" d={stretch.course.path()}/> }

  // Raised paving is painted over the end of its neighbor's stripe, so square ends cover the join.
  <path
    class="mood-trail"
    d={stretch.course.path()}
    fill="none"
    stroke="hsl({people.mood_hue(mood)} 80% 56%)"
    stroke-width="11"
    stroke-linecap={if is_raised(stretch) { "square" } else { "butt" }}
  />
}

fn trestles(edge: Curve) -> Text {
  [edge.from, edge.to].map(top => "M {top.xy()} v {top.z} ").join("")
}

fn planks(far: Curve, near: Curve) -> Text {
  [0.1, 0.3, 0.5, 0.7, 0.9].map(share => "M {far.at(share).xy()} L {near.at(share).xy()} ").join("")
}

// Brass posts with a red rope between them.
pub view Railing(edge: Curve, is_unlit: Bool) {
  posts = [edge.from, edge.at(0.5), edge.to]

  <path
    class="posts"
    class.unlit={is_unlit}
    d={posts.map(foot => "M {foot.xy()} v {-rail_height - 1.5} ").join("")}
  />
  <path class="rope" class.unlit={is_unlit} d={edge.raised(rail_height - 1.0).path()}/>
}

// A bridge that the line doesn't cross is just a platform on legs.
pub view LoneDeck(cell: Cell) {
  top = iso.middle(cell, z: curve.deck_height)
  corners = [
    top.moved(-0.35, -0.35), top.moved(0.35, -0.35), top.moved(0.35, 0.35), top.moved(-0.35, 0.35),
  ]

  <path class="trestles" d={corners.map(corner => "M {corner.xy()} v {corner.z} ").join("")}/>
  <path class="paving wooden" d={iso.polygon(corners)}/>
}

// `mouths` has the sides that the line passes through.
pub view Tunnel(cell: Cell, mouths: List<Direction>) {
  middle = iso.middle(cell)
  block = iso.block(middle.moved(-0.5, -0.5), middle.moved(0.5, 0.5), tunnel_height)

  <g class="tunnel">
    <path d={block.south} fill="#b9a9d3"/>
    <path d={block.east} fill="#9483b5"/>
    <path d={block.top} fill="#d5c9e8"/>
    <ellipse
      class="skylight"
      transform={middle.moved(0.0, 0.0, tunnel_height).translate()}
      rx="14"
      ry="8"
    />
    if mouths.has(:south) {
      <path class="mouth" d={arch(middle.toward(:south, 0.5), :east)}/>
    }
    if mouths.has(:east) {
      <path class="mouth" d={arch(middle.toward(:east, 0.5), :south)}/>
    }
  </g>
}

fn arch(threshold: Point, along: Direction) -> Text {
  (left, right) = (threshold.toward(along, -0.33), threshold.toward(along, 0.33))
  "M {left.xy()} C {left.moved(0.0, 0.0, 30.0).xy()} {right.moved(0.0, 0.0, 30.0).xy()} {right.xy()}"
}
