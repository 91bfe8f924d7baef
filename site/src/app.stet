import widgets/toasts
import widgets/tooltips
import ./controls
import ./instrument { Instrument }

view Page() {
  <div class="page dark">
    <header class="masthead">
      <hgroup>
        <h1>"Is it the moon?"</h1>
        <p>"Turn the dial to coil a diary. A real rhythm lines up as a spoke."</p>
      </hgroup>
    </header>
    <main>
      <section class="bench" aria-label="The coil">
        <Instrument/>
        <controls.PeriodControls/>
      </section>
    </main>
    <toasts.ToastList/>
    <tooltips.Tooltips/>
  </div>
}
