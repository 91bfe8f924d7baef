import widgets/toasts
import widgets/tooltips
import ./controls
import ./examples { Example }
import ./instrument { Instrument }
import ./journal

view Page() {
  <div class="page dark">
    <header class="masthead">
      <hgroup>
        <h1>"Is it the moon?"</h1>
        <p>"Turn the dial to coil a diary. A real rhythm lines up as a spoke."</p>
      </hgroup>
      <div class="row">
        <select aria-label="Diary" value={journal.example} on.change={journal.open_example(value)}>
          for example in Example.all { <option value={example.name}>{example.title}</option> }
        </select>
      </div>
    </header>
    <main>
      <section class="bench" aria-label="The coil">
        <Instrument/>
        <controls.PeriodControls/>
      </section>
    </main>
    <toasts.ToastList/>
    <tooltips.Tooltips/>
  </div>
}
