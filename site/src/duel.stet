// The moon and the week, side by side and on the same scales.
import ./charts { LittleMoon, ShuffleChart }
import ./rules/coil { Winding }
import ./rules/diary { Diary }
import ./rules/finding { Finding }
import ./rules/period { Period }
import ./rules/scan { Scan }
import ./rules/score { Score }
import ./rules/wedges { Tally, wedge_count }
import ./wording

// The week's card has the figures from before the weekdays were leveled, or it would just be flat.
pub view Duel(scanned: Scan, before_week: Diary) {
  live suspects = [scanned.moon(), scanned.week()]
  live top = charts.highest_score(@suspects)
  live swing =
    max(widest_swing(scanned.diary, period.lunar_month), widest_swing(before_week, period.week))

  <div class="duel">
    for i, suspect in @suspects key i {
      shown = if suspect.period == period.week { before_week } else { scanned.diary }
      <Suspect diary={shown} found={suspect} top={@top} swing={@swing}/>
    }
  </div>
}

view Suspect(diary: Diary, found: Finding, top: Score, swing: F64) {
  <article class.suggested={found.is_suggested()}>
    <header>
      <h3>"The {wording.short_name(found.period).lower_ascii()}"</h3>
      <span class="standing">
        {wording.standing(if found.is_allowed_for { :allowed_for } else { found.standing() })}
      </span>
    </header>
    <Averages diary={diary} winding={Winding(diary, found.period)} swing={swing}/>
    if found.is_allowed_for {
      <p>"These are the averages from just before each weekday was leveled."</p>
    } else if found.standing() is :too_few_cycles {
      <p>
        "Needs {wording.nights(period.span_needed(found.period))}, and the diary spans "
        "{diary.counted_span()}{wording.breaks_aside(diary)}."
      </p>
    } else {
      <ShuffleChart found={found} top={top}/>
      <p>
        "Scores "
        <strong>{wording.percent(found.score)}</strong>
        ", which beats {wording.beaten(found)} shuffles."
      </p>
    }
  </article>
}

// Each wedge's bar rises or hangs from the whole diary's average.
view Averages(diary: Diary, winding: Winding, swing: F64) {
  live usual = overall_average(diary)
  live tallies = wedges.tallies(diary, winding)

  <ol class="averages" aria-label="Averages">
    for wedge in reading_order(winding) {
      average = @tallies[wedge].average()
      rise = if swing == 0.0 { 0.0 } else { 50.0 * ((average else @usual) - @usual) / swing }
      about = "{@tallies[wedge].count} recorded {wording.when(winding, wedge)}"
      <li tabindex="0" data-tip={about}>
        <span class="value">{average.map(it => wording.average(it, swing)) else "–"}</span>
        <span class="well">
          <span
            class="bar"
            style.bottom="{50.0 + min(rise, 0.0)}%"
            style.height="{rise.abs()}%"
          ></span>
        </span>
        <span class="name" role="img" aria-label={about}>
          if winding.period == period.week {
            {wording.weekday(winding.pivot + wedge).first_bytes(2)}
          } else {
            <LittleMoon past_full={F64(wedge) / F64(wedge_count)}/>
          }
        </span>
      </li>
    }
  </ol>
}

// The week starts on Monday, which day 4 was, and the month has the full moon in its middle.
fn reading_order(winding: Winding) -> List<Int> {
  first = if winding.period == period.week { 4 - winding.pivot } else { -3 }
  List.filled_by(wedge_count, step => (first + step).floor_mod(wedge_count))
}

fn overall_average(diary: Diary) -> F64 {
  Tally(diary.nights).average() else panic("a diary has a night")
}

// The scale is never finer than a typical night's swing, so that mere noise looks flat.
fn widest_swing(diary: Diary, suspect: Period) -> F64 {
  usual = overall_average(diary)
  var widest = diary.nights.sum(night => (night.amount() - usual).abs()) / F64(diary.nights.size)
  for tally in wedges.tallies(diary, Winding(diary, suspect)) {
    if tally.average() is some(average) { widest = max(widest, (average - usual).abs()) }
  }

  widest
}
