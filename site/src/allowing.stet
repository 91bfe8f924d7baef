// The controls that make allowances, and the list of those in force.
import icons { Icon }
import time
import widgets/toasts
import ./journal
import ./rules/allowances { Allowance }
import ./rules/outliers
import ./verdict
import ./wording

// Returns false if the allowance was refused, and says why.
pub fn make(wanted: Allowance) -> Bool {
  reason = journal.allow(wanted) else return true
  toasts.show(wording.refusal(reason, journal.recorded), kind: :warning)
  false
}

// The list stays while a verdict is being worked out, so that a slip can be taken back at once.
pub view InForce() {
  if journal.study.allowances.is_empty() { return }

  <div class="in-force">
    if journal.tried is some(tried) { <p>{verdict.without_allowances(tried)}</p> }
    <ul aria-label="Allowances in force">
      for made in journal.study.allowances key wording.allowance(made) {
        <li>
          {wording.allowance(made)}
          <button
            class="ghost icon small"
            aria-label="Take back: {wording.allowance(made)}"
            on.click={journal.take_back(made)}
          >
            <Icon name={icons.x}/>
          </button>
        </li>
      }
    </ul>
  </div>
}

pub view AllowanceControls() {
  <section class="allowances" tabindex="-1">
    <header>
      <h2>"Allowances"</h2>
      <label>
        <input
          type="checkbox"
          role="switch"
          checked={journal.study.allows_for_week()}
          on.change={if checked { _ = make(:week) } else { journal.take_back(:week) }}
        />
        "Allow for the week"
      </label>
    </header>
    <Outliers/>
    <RunForm/>
    <ChangeForm/>
  </section>
}

view Outliers() {
  live far_out = outliers.among(journal.study.in_play())

  if @far_out.is_empty() { return }

  <p class="warning">
    if @far_out.size == 1 { "This figure is " } else { "These figures are " }
    "over {outliers.deviations_allowed} standard deviations from the average, and still in play."
  </p>
  <ul class="outliers" aria-label="Figures that are far from the average">
    for night in @far_out key night.day {
      <li>
        <span>"{wording.date(night.day)}: {wording.figure(night.figure)}"</span>
        <button
          class="small"
          aria-label="Set aside {wording.date(night.day)}"
          on.click={_ = make(:aside(first: night.day, last: night.day))}
        >
          "Set aside"
        </button>
      </li>
    }
  </ul>
}

view RunForm() {
  var first: time.Date? = none
  var last: time.Date? = none

  fn submit() {
    (some(from), some(to)) =
      (@first, @last) else return toasts.show("Give a first and a last night.", kind: :warning)
    if make(:aside(first: from.day_number(), last: to.day_number())) {
      @first = none
      @last = none
    }
  }

  <form on.submit={submit()}>
    <label>"First night" <input type="date" value={edit @first}/></label>
    <label>"Last night" <input type="date" value={edit @last}/></label>
    <button>"Set nights aside"</button>
    <small class="muted">"Or click or tap a night on the coil, to set just that one aside."</small>
  </form>
}

view ChangeForm() {
  var date: time.Date? = none

  fn submit() {
    on = @date else return toasts.show("Give the first night of the new habit.", kind: :warning)
    if make(:change(on: on.day_number())) { @date = none }
  }

  <form on.submit={submit()}>
    <label>"A new habit began" <input type="date" value={edit @date}/></label>
    <button>"Mark a change"</button>
  </form>
}
