// A point on the instrument's round face. Its angle is in turns, clockwise from the top, and its
// radius is 1 at the edge of the canvas.
import math { tau }

pub data Polar { angle: F64, radius: F64 }

pub fn Polar.x(self) -> F64 { @radius * (@angle * tau).sin() }

pub fn Polar.y(self) -> F64 { -@radius * (@angle * tau).cos() }

// Takes pixels from the top left corner of a square canvas. The angle is from -0.5 to 0.5.
pub fn Polar.of_pixel(x: F64, y: F64, size: F64) -> Polar {
  (right, up) = (2.0 * x / size - 1.0, 1.0 - 2.0 * y / size)
  Polar { angle: right.atan2(up) / tau, radius: right.hypot(up) }
}

// Returns the shorter way round from one angle to another, which is negative if it's
// counterclockwise.
pub fn turn_between(from: F64, to: F64) -> F64 { (to - from + 0.5).floor_mod(1.0) - 0.5 }
