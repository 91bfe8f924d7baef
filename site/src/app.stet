import widgets/toasts
import widgets/tooltips
import ./controls
import ./editor
import ./examples { Example }
import ./findings { Findings }
import ./instrument { Instrument }
import ./journal
import ./method { Method }
import ./readout { Legend, Readout }

view Page() {
  <div class="page" on.paste={take_paste(event)}>
    <header class="masthead">
      <hgroup>
        <h1>"Is it the moon?"</h1>
        <p>"Turn the dial to coil a diary. A real rhythm lines up as a spoke."</p>
      </hgroup>
      <DiaryChooser/>
    </header>
    <main>
      <section class="bench" aria-label="The coil">
        <Instrument/>
        <Readout/>
        <controls.PeriodControls/>
        <Legend/>
      </section>
      <Findings/>
    </main>
    <Method/>
    <editor.Editor/>
    <toasts.ToastList/>
    <tooltips.Tooltips/>
  </div>
}

view DiaryChooser() {
  <div class="row">
    <select aria-label="Diary" value={journal.example} on.change={journal.choose(value)}>
      if journal.has_own { <option value="">"My diary"</option> }
      <optgroup label="Made-up examples">
        for example in Example.all { <option value={example.name}>{example.title}</option> }
      </optgroup>
    </select>
    <button class="primary" on.click={editor.open()}>
      if journal.has_own { "Edit my diary" } else { "Paste my diary" }
    </button>
  </div>
}

// A diary can be pasted anywhere on the page.
fn take_paste(event: TextEvent) {
  if event.in_text_field { return }
  event.prevent_default()
  editor.open_with(event.text)
}
