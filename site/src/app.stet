import widgets/toasts
import widgets/tooltips
import ./board { Board }
import ./panels/briefing
import ./panels/toolbox { Toolbox }

view Page() {
  <div class="page">
    <header class="masthead">
      <hgroup>
        <h1>"The Queue " <em>"Is"</em> " the Ride"</h1>
        <p>"The ride lasts eight seconds, so the queue had better be good."</p>
      </hgroup>
    </header>
    <main>
      <section class="stage" aria-label="The park">
        <div class="corner left"><briefing.Purse/></div>
        <div class="corner right"><briefing.EditButtons/></div>
        <div class="picture"><Board/></div>
      </section>
      <section class="dock"><Toolbox/></section>
      <aside class="side"><briefing.Briefing/></aside>
    </main>
    <toasts.ToastList/>
    <tooltips.Tooltips/>
  </div>
}
