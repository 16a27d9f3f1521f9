import ./grid { Cell }
import ./park { Park }
import ./sketch
import ./tools { Tool }

pub fn at(x: Int, y: Int) -> Cell { grid.cell_at(x, y) else panic("that's beyond the fence") }

pub fn park_of(drawing: Str, budget: Size = 1000) -> Park {
  sketch.build(sketch.read_plot(drawing, budget) else panic("it needs a G and a P"), drawing)
}

pub data Stroke { tool: Tool, from: Cell, to: Cell }

// Drags a tool as a player would, carrying on past any cell that refuses it.
pub fn drag(edit park: Park, stroke: Stroke) {
  var previous: Cell? = none
  for cell in [stroke.from] + stroke.from.walk_to(stroke.to) {
    _ = tools.apply(edit park, stroke.tool, cell, from: previous) catch _ {}
    previous = cell
  }
}
