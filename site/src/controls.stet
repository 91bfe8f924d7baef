// The buttons and the field under the instrument.
import icons { Icon }
import widgets/toasts
import ./dial
import ./lens
import ./rules/period { Period }
import ./wording

pub view PeriodControls() {
  <div class="period-controls">
    <Preset target={period.week}><Icon name={icons.calendar_days}/>"Week"</Preset>
    <div class="stepper">
      <button
        class="icon"
        aria-label="Wind tighter"
        data-tip="Wind tighter"
        on.click={dial.tighten()}
      >
        <Icon name={icons.minus}/>
      </button>
      <input
        aria-label="Days a turn"
        inputmode="decimal"
        value={wording.days(dial.setting)}
        on.change={enter_days(value)}
      />
      <button class="icon" aria-label="Wind looser" data-tip="Wind looser" on.click={dial.loosen()}>
        <Icon name={icons.plus}/>
      </button>
    </div>
    <Preset target={period.lunar_month}><Icon name={icons.moon}/>"Moon"</Preset>
    <div class="looks">
      <button
        class="shuffle"
        aria-pressed={lens.rival is not none}
        data-tip="See what chance alone looks like"
        on.click={lens.toggle_shuffle()}
      >
        <Icon name={icons.shuffle}/>"Shuffle"
      </button>
      <button
        aria-pressed={lens.is_smooth}
        data-tip="Blend each night's color with its neighbors', so that a faint spoke shows"
        on.click={lens.toggle_smooth()}
      >
        <Icon name={icons.blend}/>"Smooth"
      </button>
    </div>
  </div>
}

view Preset(target: Period, children: view()) {
  <button aria-pressed={dial.setting == target} on.click={dial.glide_to(target)}>children()</button>
}

fn enter_days(typed: Str) {
  text = typed.trim().replace(",", ".")
  if text == wording.days(period.lunar_month) {
    dial.turn_to(period.lunar_month)
  } else if text.to_float() is some(days)
      and period.days(period.shortest) <= days <= period.days(period.longest) {
    dial.turn_to(period.nearest(days))
  } else {
    toasts.show("The dial takes a number of days from 2 to 90.", kind: :warning)
  }
}
