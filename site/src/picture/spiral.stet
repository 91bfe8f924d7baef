// Where the coil lies on the face. The first night is innermost, and time runs clockwise.
import /site/src/rules/coil { Place, Winding }
import /site/src/rules/diary { Day, Diary }
import /site/src/rules/period
import ./polar { Polar }

pub const inner_radius = 0.19
pub const outer_radius = 0.64

// The start is the angle where the thread begins, and the pitch is the distance between its turns.
pub data Spiral { winding: Winding, start: F64, pitch: F64 }

pub fn Spiral.new(diary: Diary, winding: Winding) -> Spiral {
  Spiral {
    winding,
    start: (F64(diary.first_day() - winding.pivot) - 0.5) / period.days(winding.period),
    pitch: (outer_radius - inner_radius) / (period.turns(diary, winding.period) + 1.0),
  }
}

pub fn Spiral.night_angle(self) -> F64 { 1.0 / period.days(@winding.period) }

// Returns the middle of the night that's at a place.
pub fn Spiral.point(self, place: Place) -> Polar {
  angle = F64(place.turn) + F64(place.phase) / F64(@winding.period.units)
  Polar { angle, radius: inner_radius + @pitch * (angle - @start + 0.5) }
}

// Returns the night that's under a point, whether or not it was recorded.
pub fn Spiral.day_at(self, diary: Diary, at: Polar) -> Day? {
  rough_angle = (at.radius - inner_radius) / @pitch - 0.5 + @start
  angle = rough_angle + polar.turn_between(rough_angle, at.angle)
  day = F64(@winding.pivot) + (angle / @night_angle()).round()
  Day.of(try day.to_int(diary.first_day(), diary.last_day()))
}
