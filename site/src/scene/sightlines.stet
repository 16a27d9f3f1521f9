// Shows what can be seen from one spot, by shading all that can't.
import ../rules/grid
import ../rules/line { Spot }
import ../rules/park { Park }
import ../rules/sight
import ./ground
import ./iso

pub view Shade(park: Park, eye: Spot) {
  live hidden = grid.all_cells.filter(cell => not sight.can_see_cell(park, eye, cell))

  <path
    class="shade"
    transform={iso.flat}
    d={ground.squares(@hidden, 0.5)}
    fill="#1d1b4b"
    opacity="0.34"
    pointer-events="none"
  />
}
