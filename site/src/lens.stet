// How the open diary is being looked at. Nothing here changes the verdict.
import storage
import ./dial
import ./journal
import ./picture/polar { Polar }
import ./picture/shades { Bright, Shades }
import ./picture/spiral { Spiral }
import ./rules/coil { Winding }
import ./rules/diary { Day, Diary }
import ./rules/rivals { rival_count }
import ./rules/shuffle
import ./rules/smoothing

live low_is_bright = storage.slot("low-is-bright", false)
live smooth = storage.slot("smooth", false)

// This is the number of the shuffle that's on the coil, in place of the real diary.
pub var rival: Int? = none
pub var pointed_day: Day? = none
var shuffles_shown = 0

// A night that's been clicked, tapped or reached by key outlasts the pointer and the focus, which
// have to leave the coil to get to its button.
var picked_day: Day? = none

pub live picked_in_play: Day? = if @picked_day is some(day)
    and journal.adjusted.figure_on(day) is not none {
  day
} else {
  none
}

pub live diary = if @rival is some(number) {
  shuffle.shuffled(journal.adjusted, number)
} else {
  journal.adjusted
}

pub live is_smooth = @smooth.value

// This is the real diary smoothed, even during a shuffle, so that both are colored on one scale.
pub live smoothed: Diary? = if @is_smooth { smoothing.smoothed(journal.adjusted) } else { none }

// The tiles take their colors from this. The rim and the score take their figures from `diary`.
pub live colored = if @is_smooth { smoothing.smoothed(@diary) } else { @diary }

pub live bright: Bright = if @low_is_bright.value { :low } else { :high }
pub live shades = Shades(@smoothed else journal.adjusted, @bright)
pub live spiral = Spiral(journal.recorded, Winding(journal.recorded, dial.setting))

pub fn flip_shades() { @low_is_bright.set(not @low_is_bright.value) }

pub fn toggle_smooth() { @smooth.set(not @is_smooth) }

pub fn toggle_shuffle() {
  if @rival is none {
    @rival = @shuffles_shown % rival_count
    @shuffles_shown += 1
  } else {
    @rival = none
  }
}

pub fn point_at(at: Polar) {
  @pointed_day = if @rival is none { @spiral.day_at(journal.recorded, at) } else { none }
}

// With no night pointed at, a step forward goes to the first, and a step back to the last.
pub fn point_along(nights: Int) {
  if @rival is not none { return }
  (first, last) = (journal.recorded.first_day(), journal.recorded.last_day())
  @pointed_day = match @pointed_day {
    some(day) => (day + nights).clamp(first, last)
    none => if nights > 0 { first } else { last }
  }

  pick()
}

pub fn stop_pointing() { @pointed_day = none }

pub fn pick() { @picked_day = @pointed_day }

pub fn point_at_picked() { @pointed_day = @picked_day }

pub fn let_go() {
  @pointed_day = none
  @picked_day = none
}

task unshuffle_a_new_diary {
  restart on journal.adjusted

  @rival = none
}

task forget_a_night_that_has_moved {
  restart on @spiral, @rival

  let_go()
}
