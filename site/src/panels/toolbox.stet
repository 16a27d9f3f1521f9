// The tools, and the words that explain them.
import icons { Icon }
import ../rules/journey
import ../rules/park
import ../rules/spectacle { Spectacle }
import ../rules/tools { Tool }
import ../scene/scenery
import ../scene/spectacles
import ../state/workshop

pub const basics: List<Tool> = [
  :look, :pave(:path), :hedge, :pave(:tunnel), :pave(:bridge), :erase, :post(:placard),
]

pub fn title(tool: Tool) -> Text {
  match tool {
    :look => "Look"
    :pave(:path) => "Path"
    :pave(:tunnel) => "Tunnel"
    :pave(:bridge) => "Bridge"
    :hedge => "Hedge"
    :post(:lamp) => "Lamp"
    :post(:placard) => "Placard"
    :erase => "Erase"
    :spectacle(spectacle) => spectacle.title
  }
}

fn price(tool: Tool) -> Int? {
  match tool {
    :look | :erase => none
    :pave(kind) => kind.cost
    :hedge => park.hedge_cost
    :post(post) => post.cost
    :spectacle(spectacle) => spectacle.cost
  }
}

fn tip(tool: Tool) -> Text {
  match tool {
    :look => "Point at the line to see what a guest can see from there. Drag to pan when zoomed in."
    :pave(:path) =>
      "Drag to lay path. The railings join it into one line, and take any detour that you add."
    :pave(:tunnel) =>
      "Nobody sees in or out, so it hides the crowd and sets up a reveal. The dark is dull, though."
    :pave(:bridge) =>
      "Crosses water, or the line itself. From the top, guests see over every hedge."
    :hedge => "Blocks the view. Use it to hide the crowd, and to keep a spectacle secret until the last step."
    :post(:lamp) => "Lights two tiles around it, unless a hedge, a tree or a tunnel is in the way. Light the spectacles, and not the crowd."
    :post(:placard) => "Lifts a guest's mood by {journey.points(journey.placard_lift)} the first time they see it within two tiles. After three, they get wise."
    :erase => "Refunds in full. A tunnel or a bridge comes down to plain path first."
    :spectacle(spectacle) => "Surprise {spectacle.wonder / 10}, diversion {spectacle.charm}. {advice(spectacle)} There's only one, so placing it again moves it."
  }
}

fn advice(spectacle: Spectacle) -> Str {
  if spectacle.charm >= 6 {
    "Put it beside guests who are standing still."
  } else {
    "Best met suddenly, and up close."
  }
}

pub view Toolbox() {
  <div class="toolbox" class.with-lamp={workshop.is_night}>
    <p class="tip"><strong>{title(workshop.tool)}</strong>" {tip(workshop.tool)}"</p>
    <div class="shelves">
      <div class="shelf" role="group" aria-label="Tools">
        for tool in basics key tool { <ToolButton tool={tool}/> }
        if workshop.is_night { <ToolButton tool={:post(:lamp)}/> }
      </div>
      <div class="shelf" role="group" aria-label="Spectacles">
        for spectacle in Spectacle.all { <ToolButton tool={:spectacle(spectacle)}/> }
      </div>
    </div>
  </div>
}

view ToolButton(tool: Tool) {
  live is_placed = tool is :spectacle(spectacle) and workshop.line.park.find(spectacle) is not none

  <button
    class="plain tool"
    aria-label={title(tool)}
    aria-pressed={workshop.tool == tool}
    on.click={workshop.pick(tool)}
  >
    <Picture tool={tool}/>
    <span>{title(tool)}</span>
    if @is_placed {
      <small class="placed"><Icon name={icons.check}/></small>
    } else if price(tool) is some(coins) {
      <small class.dear={coins > workshop.line.park.coins_left()}>"{coins}"</small>
    }
  </button>
}

view Picture(tool: Tool) {
  match tool {
    :spectacle(spectacle) => <spectacles.Thumbnail spectacle={spectacle}/>
    :look => <Icon class="glyph" name={icons.eye}/>
    :erase => <Icon class="glyph" name={icons.eraser}/>
    :post(post) => <svg viewBox="-27 -49 54 54" aria-hidden="true"><scenery.Post post={post}/></svg>
    :hedge => <svg viewBox="0 0 40 40" aria-hidden="true">
      <path d="M 5 15 L 25 26 V 37 L 5 26 Z" fill="#37894e"/>
      <path d="M 25 26 L 35 20 V 31 L 25 37 Z" fill="#2a7043"/>
      <path d="M 5 15 L 15 9 L 35 20 L 25 26 Z" fill="#54a95f"/>
    </svg>
    :pave(:path) => <svg viewBox="0 0 40 40" aria-hidden="true">
      <path d="M 2 23 L 16 15 L 38 28 L 24 36 Z" fill="#ecd5a0"/>
      <path
        d="M 2 23 v -9 M 24 36 v -9 M 16 15 v -9 M 38 28 v -9"
        stroke="#a8741a"
        stroke-width="2"
      />
      <path d="M 2 16 L 24 29 M 16 8 L 38 21" stroke="#d6384b" stroke-width="2"/>
    </svg>
    :pave(:tunnel) => <svg viewBox="0 0 40 40" aria-hidden="true">
      <path d="M 3 13 L 20 22 V 38 L 3 29 Z" fill="#b9a9d3"/>
      <path d="M 20 22 L 37 13 V 29 L 20 38 Z" fill="#9483b5"/>
      <path d="M 3 13 L 20 4 L 37 13 L 20 22 Z" fill="#d5c9e8"/>
      <path d="M 6 30.5 C 6 15 17 21 17 36.5" fill="#2c2342"/>
    </svg>
    :pave(:bridge) => <svg
      viewBox="0 0 40 40"
      aria-hidden="true"
      fill="none"
      stroke-linecap="round"
    >
      <path d="M 13 22 V 35 M 27 22 V 35" stroke="#7d4f24" stroke-width="3"/>
      <path d="M 3 32 Q 20 10 37 32" stroke="#e2b06d" stroke-width="6"/>
      <path d="M 3 23 Q 20 1 37 23" stroke="#d6384b" stroke-width="2"/>
    </svg>
  }
}
