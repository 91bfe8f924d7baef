// A pointer's hold on the instrument. Dragging the dial sweeps through the periods, and twisting
// the coil itself makes fine changes.
import /site/src/rules/diary { Diary }
import /site/src/rules/period { Period }
import ./polar { Polar }
import ./scale

const dial_begins = 0.69

pub type Part = dial | coil

// The angle goes on counting past the bottom, so that the dial stops at its end and doesn't jump
// to the other.
pub type Grip {
  pub readonly pointer: Int,
  pub readonly part: Part,
  pub readonly first_setting: Period,
  first_angle: F64,
  angle: F64,
}

pub fn Grip.new(pointer: Int, at: Polar, setting: Period) -> Grip {
  part: Part = if at.radius >= dial_begins { :dial } else { :coil }
  Grip { pointer, part, first_setting: setting, first_angle: at.angle, angle: at.angle }
}

pub fn Grip.move_to(edit self, at: Polar) { @angle += polar.turn_between(@angle, at.angle) }

pub fn Grip.setting(self, diary: Diary) -> Period {
  match @part {
    :dial => scale.period_at(@angle)
    :coil => @twisted(diary)
  }
}

// The outer end of the coil follows the pointer. A finger's tremble as it taps doesn't count.
fn Grip.twisted(self, diary: Diary) -> Period {
  turned = @angle - @first_angle
  if turned.abs() < 0.01 { return @first_setting }
  turns_a_day = 1.0 / period.days(@first_setting) + 2.0 * turned / F64(diary.span())
  period.nearest((1.0 / max(turns_a_day, 1.0 / period.days(period.longest))).round_to(3))
}
