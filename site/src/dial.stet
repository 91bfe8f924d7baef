// The period that the coil is wound to, and the ways of changing it.
import ./journal
import ./picture/grip { Grip }
import ./picture/polar { Polar }
import ./rules/period { Period }
import ./rules/sweep

const glide_ms = 1100.0

pub var setting = period.lunar_month
pub var held: Grip? = none

pub fn turn_to(target: Period) {
  glide_to.stop()
  @held = none
  @setting = target
}

pub fn loosen() {
  turn_to(sweep.notch_after(journal.adjusted, @setting) else @setting)
}

pub fn tighten() {
  turn_to(sweep.notch_before(journal.adjusted, @setting) else @setting)
}

pub fn turn_by(days: F64) { turn_to(period.nearest(period.days(@setting) + days)) }

// It slows sharply toward the end, since a spoke only forms in the last hundredth of the way.
pub action glide_to(target: Period) {
  restart if running

  @held = none
  if not Window.matches_media("(prefers-reduced-motion: reduce)") {
    ratio = period.days(@setting) / period.days(target)
    start = await Window.next_frame()
    while @setting != target {
      left = max(0.0, 1.0 - (await Window.next_frame() - start) / glide_ms)
      @setting = period.nearest(period.days(target) * ratio.pow(left.powi(5)))
    }
  }

  @setting = target
}

pub fn grab(pointer: Int, at: Polar) {
  if @held is some(hold) and hold.pointer != pointer { return }
  glide_to.stop()
  @held = Grip(pointer, at, @setting)
  drag(pointer, at)
}

pub fn drag(pointer: Int, at: Polar) {
  var hold = @held else return
  if hold.pointer != pointer { return }
  hold.move_to(at)
  @setting = hold.setting(journal.recorded, journal.marks.map(mark => mark.period))
  @held = hold
}

pub fn release(pointer: Int) {
  if @held?.pointer == pointer { @held = none }
}

// Puts the dial back where it was before a drag that has been interrupted.
pub fn cancel_drag() {
  if @held is some(hold) { turn_to(hold.first_setting) }
}
