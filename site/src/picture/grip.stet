// A pointer's hold on the instrument. Dragging the dial sweeps through the periods, and twisting
// the coil itself makes fine changes.
import /site/src/rules/diary { Diary }
import /site/src/rules/period { Period }
import /site/src/rules/sweep
import ./polar { Polar }
import ./scale

const dial_begins = 0.69

pub type Part = dial | coil

// The angle goes on counting past the bottom, so that the dial stops at its end and doesn't jump
// to the other.
pub type Grip {
  pub readonly pointer: Int,
  pub readonly part: Part,
  pub readonly first_setting: Period,
  first_angle: F64,
  angle: F64,
}

pub fn Grip.new(pointer: Int, at: Polar, setting: Period) -> Grip {
  part: Part = if at.radius >= dial_begins { :dial } else { :coil }
  Grip { pointer, part, first_setting: setting, first_angle: at.angle, angle: at.angle }
}

pub fn Grip.move_to(edit self, at: Polar) { @angle += polar.turn_between(@angle, at.angle) }

// A peak may be narrower than a pixel, so the dial snaps to any mark that's close.
pub fn Grip.setting(self, diary: Diary, marks: [Period]) -> Period {
  if @is_tap_on_coil() { return @first_setting }
  (free, snap_distance) = match @part {
    :dial => (scale.period_at(@angle), 0.005)
    :coil => (@twisted(diary), 0.04)
  }

  near = marks.filter(mark => @distance(diary, mark, free) <= snap_distance)
  near.min_by(mark => (mark.units - free.units).abs()) else free
}

// This is in turns of whichever part is held.
fn Grip.distance(self, diary: Diary, a: Period, b: Period) -> F64 {
  match @part {
    :dial => (scale.angle_of(a) - scale.angle_of(b)).abs()
    :coil => sweep.drift(diary, a, b) / 2.0
  }
}

// A finger trembles a little as it taps.
fn Grip.is_tap_on_coil(self) -> Bool { @part == :coil and (@angle - @first_angle).abs() < 0.01 }

// The outer end of the coil follows the pointer.
fn Grip.twisted(self, diary: Diary) -> Period {
  turned = @angle - @first_angle
  turns_a_day = 1.0 / period.days(@first_setting) + 2.0 * turned / F64(diary.span())
  period.nearest((1.0 / max(turns_a_day, 1.0 / period.days(period.longest))).round_to(3))
}
