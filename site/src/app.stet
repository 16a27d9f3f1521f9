import icons { Icon }
import widgets/tabs
import widgets/toasts
import widgets/tooltips
import ./board { Board }
import ./commands
import ./panels/briefing
import ./panels/goals
import ./panels/guest_card
import ./panels/help
import ./panels/scoreboard
import ./panels/sharing
import ./panels/toolbox { Toolbox }
import ./panels/verdict
import ./presses
import ./rules/day { Day }
import ./state/opening
import ./state/trophies
import ./state/workshop

view Page() {
  <div class="page" on.keydown={commands.press(event)}>
    <header class="masthead">
      <hgroup>
        <h1>"The Queue " <em>"Is"</em> " the Ride"</h1>
        <p>"The ride lasts eight seconds, so the queue had better be good."</p>
      </hgroup>
      <div class="extras"><help.HelpButton/><sharing.ShareButton/></div>
      <goals.TimeSwitch/>
      <goals.VenueTabs/>
    </header>
    <main>
      <tabs.Panel id="venues" class="venue">
        <presses.Stage>
          view corners() { <Corners/> }
          view picture() { <Board/> }
        </presses.Stage>
        <section class="dock">
          if opening.today is some(today) { <guest_card.Lineup today={today}/> } else { <Toolbox/> }
        </section>
        <aside class="side">
          <OpenButton/>
          if opening.today is some(today) { <DayPanel today={today}/> } else { <BuildingPanel/> }
        </aside>
      </tabs.Panel>
    </main>
    <sharing.LinkedPark/>
    <toasts.ToastList/>
    <tooltips.Tooltips/>
  </div>
}

view Corners() {
  <div class="corners">
    <div class="corner left">
      if opening.today is some(today) {
        <scoreboard.Headcount today={today}/>
      } else {
        <briefing.Purse/>
      }
    </div>
    <div class="corner right">
      if opening.is_open { <scoreboard.ClockButtons/> } else { <briefing.EditButtons/> }
    </div>
  </div>
}

view BuildingPanel() {
  <briefing.Briefing/>
  <section>
    <h3>"Stars to earn"</h3>
    <goals.Goals earned={trophies.best(workshop.current, workshop.time)}/>
  </section>
  <briefing.Reveals/>
}

view DayPanel(today: Day) {
  <scoreboard.Scoreboard today={today}/>
  if opening.chosen_guest is some(guest) {
    <guest_card.GuestCard guest={guest}/>
  } else if opening.is_over {
    <verdict.Verdict today={today}/>
  } else {
    <verdict.LatestReviews today={today}/>
    <help.BubbleKey/>
  }
}

// It's one button either way, so that it keeps the focus.
view OpenButton() {
  <button
    class="opener"
    class.primary={not opening.is_open or opening.is_over}
    disabled={not opening.is_open and not workshop.line.reaches_ride()}
    on.click={if opening.is_open { opening.close() } else { opening.open() }}
  >
    if opening.is_open {
      <Icon name={icons.hammer}/>"Back to building"
    } else {
      <Icon name={icons.ticket}/>"Open the park"
    }
  </button>
}
