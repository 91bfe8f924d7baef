// The controls that make allowances, and the list of those in force.
import icons { Icon }
import time
import widgets/toasts
import ./journal
import ./rules/allowances { Allowance }
import ./verdict
import ./wording

// Returns false if the allowance was refused, and says why.
pub fn make(wanted: Allowance) -> Bool {
  reason = journal.allow(wanted) else return true
  toasts.show(wording.refusal(reason, journal.recorded), kind: :warning)
  false
}

// The list stays while a verdict is being worked out, so that a slip can be taken back at once.
pub view InForce() {
  if journal.study.allowances.is_empty() { return }

  <div class="in-force">
    <ul aria-label="Allowances in force">
      for made in journal.study.allowances key wording.allowance(made) {
        <li>
          {wording.allowance(made)}
          <button
            class="ghost icon small"
            aria-label="Take back: {wording.allowance(made)}"
            on.click={journal.take_back(made)}
          >
            <Icon name={icons.x}/>
          </button>
        </li>
      }
    </ul>
    if journal.tried is some(tried) { <p>{verdict.without_allowances(tried)}</p> }
  </div>
}

pub view AllowanceControls() {
  <section class="allowances" aria-label="Make allowances">
    <RunForm/>
  </section>
}

view RunForm() {
  var first: time.Date? = none
  var last: time.Date? = none

  fn submit() {
    (some(from), some(to)) = (@first, @last) else return
    if make(:aside(first: from.day_number(), last: to.day_number())) {
      @first = none
      @last = none
    }
  }

  <form on.submit={submit()}>
    <label>"First night" <input type="date" required value={edit @first}/></label>
    <label>"Last night" <input type="date" required value={edit @last}/></label>
    <button>"Set nights aside"</button>
  </form>
}
