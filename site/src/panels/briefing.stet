// What the player needs to know while building.
import icons { Icon }
import ../rules/forecast { Reveal }
import ../rules/line { Line }
import ../rules/park { Park }
import ../rules/sight
import ../rules/venue
import ../scene/spectacles
import ../state/opening
import ../state/workshop

pub view Briefing() {
  <header>
    <h2>{workshop.current.title}</h2>
    <p class="muted">{venue.brief(workshop.current, workshop.time)}</p>
  </header>
  <p class="line-state" class.broken={not workshop.line.reaches_ride()} role="status">
    {describe(workshop.line)}
  </p>
  if workshop.is_night {
    unlit = workshop.line.spots.count(spot => sight.lighting_at(workshop.line.park, spot) == :unlit)
    <div class="night-state">
      <p class="unlit-count" role="status">"{unlit.with_noun("step is", "steps are")} unlit."</p>
      <button class="small" on.click={workshop.copy_day_park()}>
        <Icon name={icons.copy_icon}/>"Copy my day park"
      </button>
    </div>
  }
  if not opening.last_moods.is_empty() {
    <p class="note trail-key">
      "The stripe on the path is how guests felt last time, from red to green."
    </p>
  }
}

pub view Reveals() {
  <section>
    <h3>"Reveals, in order"</h3>
    if workshop.reveals.is_empty() {
      <p class="note">
        "Place a spectacle beside the line, and hedge it so that guests meet it all at once."
      </p>
    }
    <ol class="reveals">
      for it in workshop.reveals {
        <li class.spoiled={it.surprise?.is_spoiled() != false}>
          <spectacles.Thumbnail spectacle={it.spectacle}/>
          <div><strong>{it.spectacle.title}</strong>" "<small>{comment_on(it)}</small></div>
          <b>"{it.percent()}%"</b>
        </li>
      }
    </ol>
  </section>
}

fn comment_on(it: Reveal) -> Text {
  if not it.is_lit { return "Unlit" }
  surprise = it.surprise else return "Nobody sees it"
  remark = if surprise.rivals > 0 {
    "shares the moment"
  } else if surprise.is_spoiled() {
    "seen too far off"
  } else if it.percent() < 100 {
    "fairly close"
  } else {
    "up close"
  }

  "Step {surprise.beat + 1}, {remark}"
}

fn describe(line: Line) -> Text {
  if not line.reaches_ride() {
    return "The line stops short. Lay path between the two signs, and the park can open."
  }

  length = "One line, {line.spots.size} steps long."
  loose = line.loose_cells().size
  if loose == 0 { return length }
  "{length} It leaves out {loose.with_noun("loose tile", "loose tiles")}, since it can't fork, and only crosses itself at a bridge."
}

pub view Purse() {
  <p class="purse">
    <strong>"{workshop.line.park.coins_left()}"</strong>" of {workshop.current.budget} coins left"
  </p>
}

pub view EditButtons() {
  <button
    class="icon"
    aria-label="Undo"
    data-tip="Undo"
    disabled={not workshop.can_undo}
    on.click={workshop.undo_step()}
  >
    <Icon name={icons.undo_2}/>
  </button>
  <button
    class="icon"
    aria-label="Redo"
    data-tip="Redo"
    disabled={not workshop.can_redo}
    on.click={workshop.redo_step()}
  >
    <Icon name={icons.redo_2}/>
  </button>
  <button
    class="icon"
    aria-label="Clear the plot"
    data-tip="Clear the plot"
    disabled={workshop.line.park.pieces.is_empty()}
    on.click={workshop.replace_park(Park(workshop.current.plot(workshop.time)))}
  >
    <Icon name={icons.trash_2}/>
  </button>
}
