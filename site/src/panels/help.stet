// How to play.
import icons { Icon }
import widgets/dialog
import widgets/shortcuts
import ../commands
import ../rules/journey
import ../rules/park { Post }
import ../rules/sight
import ../scene/people { Reaction }

pub view HelpButton() {
  var is_showing = false

  <button class="ghost" on.click={@is_showing = true}>
    <Icon name={icons.circle_question_mark}/><span>"How to play"</span>
  </button>
  if @is_showing {
    <dialog.Dialog class="help" aria-label="How to play" on.close={@is_showing = false}>
      <header>
        <h2>"How to play"</h2>
        <button class="icon ghost" aria-label="Close" on.click={@is_showing = false}>
          <Icon name={icons.x}/>
        </button>
      </header>
      <Guide/>
    </dialog.Dialog>
  }
}

view Guide() {
  <p>
    "Wind a line from the gate to the ride, and open the park. A guest prefers the queue if their average mood in it beats their opinion of the ride. "
    "They only react to what they can see, which is {sight.ground_range} tiles around them, or {sight.bridge_range} from a bridge."
  </p>
  <div class="columns">
    <section>
      <h3>"Guests cheer up at"</h3>
      <ul>
        <li>
          <strong>"A new spectacle."</strong>
          " It surprises them once, most of all if it appears alone and right beside them."
        </li>
        <li>
          <strong>"Progress."</strong>" Any step will do, or seeing the ride nearer than before."
        </li>
        <li><strong>"A diversion"</strong>" within two tiles, while they stand still."</li>
      </ul>
    </section>
    <section>
      <h3>"They wilt at"</h3>
      <ul>
        <li>
          <strong>"The crowd."</strong>
          " Seeing more than {journey.tolerable_crowd} people ahead hurts, so use hedges and corners."
        </li>
        <li><strong>"The same old view,"</strong>" and long stays in the dark."</li>
        <li><strong>"A full line."</strong>" If it backs up to the gate, they're turned away."</li>
      </ul>
    </section>
  </div>
  <h3>"What blocks the view"</h3>
  <p>
    "Trees always do. So do hedges and tunnels, except to or from the top of a bridge, and nobody sees into or out of a tunnel. "
    "Spectacles, the ride and bridges hide nothing."
  </p>
  <h3>"Placards"</h3>
  <p>
    "“Nearly there!” is a fib, but it only costs {Post.placard.cost} coins, and goes on any empty grass. "
    "It lifts a guest's mood by {journey.points(journey.placard_lift)} points the first time that they see it from within two tiles, which is the five-by-five square around it, without the corners. "
    "So don't hide it, and light it at night. Guests get wise, and after three have cheered them, the rest do nothing."
  </p>
  <NightGuide/>
  <h3>"If the line goes the wrong way"</h3>
  <p>
    "Drag Path along the route that you want, from the gate to the platform, without letting go. "
    "Tunnels and bridges stay, and paved tiles cost nothing again. "
    "Where it crosses straight over itself, put a bridge on each crossing."
  </p>
  <h3>"Keys"</h3>
  <shortcuts.Sheet commands={commands.available}/>
  <p class="muted">"On the park, the arrows move, Enter builds, and Shift with an arrow drags."</p>
}

view NightGuide() {
  <h3>"At night"</h3>
  <p>
    "Switch to Night for each venue's second puzzle, with its own park, Undo steps and three stars. "
    "It begins as the starting park, and “Copy my day park” replaces that. A link opens at the time it was made for."
  </p>
  <ul class="night-rules">
    <li>
      <strong>"Guests only see what's lit,"</strong>
      " and only if they'd see it by day. So the dark hides the crowd, and the spectacles too. "
      "They can see out from an unlit step, but it's as dull as a tunnel."
    </li>
    <li>
      <strong>"A lamp"</strong>
      " costs {Post.lamp.cost} coins, goes on empty grass, and has the key A. It lights the five-by-five square around it, without the corners. "
      "Trees, hedges and tunnels block its light. It hides nothing, and surprises nobody."
    </li>
    <li>
      <strong>"The volcano"</strong>
      " shines as a lamp does. The gate, the platform and the ride are always lit, but light nothing else. "
      "A lit bridge is lit on top and beneath, and tunnels stay dark."
    </li>
    <li>
      <strong>"“Unlit”"</strong>
      " marks a spectacle that needs a lamp. The panel counts the unlit steps outside tunnels, and the graph hatches them. "
      "Look, the reveals and the tips all go by what's lit."
    </li>
  </ul>
}

// What the bubbles over guests' heads mean.
pub view BubbleKey() {
  <ul class="bubble-key">
    <Meaning reaction={:surprise}>"Surprised by a spectacle"</Meaning>
    <Meaning reaction={:crowd(7)}>"Has just seen this many people ahead"</Meaning>
    <Meaning reaction={:love}>"Preferred the queue to the ride"</Meaning>
  </ul>
}

view Meaning(reaction: Reaction, children: view()) {
  <li>
    <svg viewBox="-15 -12 30 24" aria-hidden="true"><people.Bubble reaction={reaction}/></svg>
    children()
  </li>
}
