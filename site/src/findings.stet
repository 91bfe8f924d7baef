// The column beside the coil, which says what the scan found.
import icons { Icon }
import ./allowing { AllowanceControls, InForce }
import ./dial
import ./duel { Duel }
import ./journal
import ./ranking { Ranking }
import ./rules/period { Period }
import ./rules/rivals { rival_count }
import ./rules/scan { Scan }
import ./verdict
import ./wording

pub view Findings() {
  <div class="findings">
    <section class="verdict" aria-label="The verdict" aria-live="polite" tabindex="-1">
      <p class="about">
        <strong>
          if journal.example is none { "Your diary" } else { "A made-up diary" }
        </strong>
        " · {journal.measure}"
        <br/>
        {wording.extent(journal.recorded, aside_count: journal.set_aside.size)}
      </p>
      if journal.scanned is some(scanned) {
        <Verdict scanned={scanned}/>
      } else {
        <h2 class="waiting"><span class="spinner"></span>"Shuffling {rival_count} diaries…"</h2>
        <p class="muted">"Years of nights can take a while. The dial works in the meantime."</p>
      }
      <InForce/>
    </section>
    <AllowanceControls key={journal.example}/>
    if journal.tried is some(tried) {
      <Duel scanned={tried.scan} before_week={tried.study.before_week()}/>
      <section>
        <h2 class="subhead">"Strongest periods"</h2>
        <p class="caption">
          "A pin is this diary's score, and the teal piles are its "
          <span>"{rival_count} shuffles"</span> "."
        </p>
        <Ranking marks={journal.marks} on.choose={show(value)}/>
      </section>
    }
  </div>
}

view Verdict(scanned: Scan) {
  <h2>{verdict.headline(scanned)}</h2>
  <p class="reasons">{verdict.reasons(scanned).join(" ")}</p>
  <div class="row">
    for found in scanned.suggestions() key found.period.units {
      <button class="small" on.click={show(found.period)}>
        <Icon name={icons.rotate_cw}/>"Wind to {wording.name(found.period)}"
      </button>
    }
    if scanned.week().is_suggested() and not scanned.moon().is_suggested() {
      <button class="small" on.click={_ = allowing.make(:week)}>
        <Icon name={icons.calendar_days}/>"Allow for the week"
      </button>
    }
  </div>
}

// On a phone, the coil may have been scrolled out of sight.
fn show(length: Period) {
  Window.scroll_into_view("face")
  dial.glide_to(length)
}
