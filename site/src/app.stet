import icons { Icon }
import widgets/toasts
import widgets/tooltips
import ./board { Board }
import ./panels/briefing
import ./panels/guest_card
import ./panels/scoreboard
import ./panels/toolbox { Toolbox }
import ./state/opening
import ./state/workshop

view Page() {
  <div class="page">
    <header class="masthead">
      <hgroup>
        <h1>"The Queue " <em>"Is"</em> " the Ride"</h1>
        <p>"The ride lasts eight seconds, so the queue had better be good."</p>
      </hgroup>
    </header>
    <main>
      <Stage/>
      <section class="dock">
        if opening.today is some(today) { <guest_card.Lineup today={today}/> } else { <Toolbox/> }
      </section>
      <aside class="side">
        <OpenButton/>
        if opening.today is some(today) {
          <scoreboard.Scoreboard today={today}/>
          if opening.chosen_guest is some(guest) { <guest_card.GuestCard guest={guest}/> }
        } else {
          <briefing.Briefing/>
          <briefing.Reveals/>
        }
      </aside>
    </main>
    <toasts.ToastList/>
    <tooltips.Tooltips/>
  </div>
}

view Stage() {
  <section class="stage">
    <div class="corner left">
      if opening.today is some(today) {
        <scoreboard.Headcount today={today}/>
      } else {
        <briefing.Purse/>
      }
    </div>
    <div class="corner right">
      if opening.is_open { <scoreboard.ClockButtons/> } else { <briefing.EditButtons/> }
    </div>
    <div class="picture"><Board/></div>
  </section>
}

// It's one button either way, so that it keeps the focus.
view OpenButton() {
  <button
    class="opener"
    class.primary={not opening.is_open or opening.is_over}
    disabled={not opening.is_open and not workshop.line.reaches_ride()}
    on.click={if opening.is_open { opening.close() } else { opening.open() }}
  >
    if opening.is_open {
      <Icon name={icons.hammer}/>"Back to building"
    } else {
      <Icon name={icons.ticket}/>"Open the park"
    }
  </button>
}
