// The lines under the instrument, which say what the coil is showing.
import icons { Icon }
import ./dial
import ./journal
import ./lens
import ./rules/diary { Day }
import ./rules/moon
import ./rules/period
import ./rules/rivals { rival_count }
import ./rules/score
import ./wording

pub view Readout() {
  live scored = wording.percent(score.score_at(lens.diary, dial.setting))

  <p class="readout" class.shuffled={lens.rival is not none}>
    if lens.rival is some(number) {
      "Shuffle {number + 1} has the same figures on other nights, and scores {@scored} here."
    } else if lens.pointed_day is some(day) {
      {about_night(day)}
    } else if not period.has_enough_cycles(journal.adjusted, dial.setting) {
      "The diary makes under three turns here{wording.breaks_aside(journal.adjusted)}, which is too "
      "few to judge."
    } else if journal.scanned is some(scanned) {
      "This winding scores {@scored}, which beats {scanned.rivals_beaten_at(dial.setting)} of "
      "{rival_count} shuffles."
      if journal.marks.first_where(it => it.period == dial.setting) is some(mark) {
        " "
        <strong class.suggested={mark.is_suggested()}>
          "{wording.standing(mark.standing())}."
        </strong>
      }
    }
  </p>
}

fn about_night(day: Day) -> Text {
  figure = match (journal.recorded.figure_on(day), journal.adjusted.figure_on(day)) {
    (none, _) => "not recorded"
    (some(recorded), none) => "{wording.figure(recorded)}, set aside"
    (some(recorded), some(adjusted)) if journal.study.levels_figures() =>
      "{wording.figure(recorded)}, adjusted to {wording.figure(adjusted)}"
    (some(recorded), some(_)) => wording.figure(recorded)
  }

  smoothed = lens.smoothed?.figure_on(day).map(it => ", smoothed to {wording.figure(it)}") else ""
  lit = (100.0 * moon.lit_share(moon.phase(day))).to_fixed(0)
  "{wording.weekday(day)} {wording.date(day)}: {figure}{smoothed} · moon about {lit}% lit"
}

pub view Legend() {
  live range = lens.shades.brightest - lens.shades.dimmest
  live swap = "Make {if lens.bright == :high { "low" } else { "high" }} figures bright"

  <div class="legend">
    <button
      class="ghost small"
      aria-label={@swap}
      data-tip="Swap the bright end. If low figures are the bad nights, let those glow."
      on.click={lens.flip_shades()}
    >
      <span>{wording.average(lens.shades.dimmest, @range)}</span>
      <span class="ramp"></span>
      <span>{wording.average(lens.shades.brightest, @range)}</span>
      <Icon name={icons.arrow_left_right}/>{@swap}
    </button>
    if lens.is_smooth { <span class="smoothed">"colors are smoothed"</span> }
    <span><i class="gap"></i>"missing"</span>
    <span><i class="hollow"></i>"set aside"</span>
    <span><i class="change"></i>"change"</span>
    <span><i class="moon full"></i>"full moon"</span>
    <span><i class="moon"></i>"new moon"</span>
    <span><i class="chance"></i>"reach of chance for other periods, not the moon or the week"</span>
  </div>
}
