// Paints the little moons, and names the way round the coil when it's a week or a lunar month.
import browser
import math { pi, tau }
import /site/src/rules/diary { Diary }
import /site/src/rules/moon
import /site/src/rules/period
import /site/src/wording
import ./brush { Brush }
import ./inks
import ./polar { Polar }
import ./spiral { Spiral }

const label_radius = 0.705
const phases_shown = 16

pub fn paint(brush: Brush, diary: Diary, spiral: Spiral) {
  paint_moons_on_nights(brush, diary, spiral)
  if spiral.winding.period == period.lunar_month { paint_phases(brush) }
  if spiral.winding.period == period.week { paint_weekdays(brush, spiral) }
}

// A moon and its outline are under half as long as their night, so that they never hide it.
fn paint_moons_on_nights(brush: Brush, diary: Diary, spiral: Spiral) {
  for day in diary.first_day()..=diary.last_day() {
    is_full = moon.nearest_full_night(day) == day
    if not is_full and moon.nearest_new_night(day) != day { continue }
    middle = spiral.point(spiral.winding.place(day))
    night_length = spiral.night_angle() * tau * middle.radius
    radius = min((spiral.pitch * 0.36).clamp(0.008, 0.018), night_length * 0.19)
    paint_moon(brush, middle, radius, if is_full { 0.0 } else { 0.5 })
  }
}

fn paint_phases(brush: Brush) {
  for step in 0..phases_shown {
    past_full = F64(step) / F64(phases_shown)
    paint_moon(brush, Polar { angle: past_full, radius: label_radius }, 0.024, past_full)
  }
}

fn paint_weekdays(brush: Brush, spiral: Spiral) {
  for step in 0..7 {
    name = wording.weekday(spiral.winding.pivot + step)
    brush.label(name, Polar { angle: F64(step) / 7.0, radius: label_radius }, inks.moonlight)
  }
}

// The moon is drawn as it's seen from the north, where a waning one is lit on the left.
fn paint_moon(brush: Brush, center: Polar, radius: F64, past_full: F64) {
  outline = min(brush.pixels(1.0), radius * 0.3)
  brush.disc(center, radius + outline, if past_full == 0.0 { inks.sky } else { inks.muted })
  brush.disc(center, radius, inks.sky)
  if past_full == 0.5 { return }

  (x, y, size) = (center.x() * brush.scale, center.y() * brush.scale, radius * brush.scale)
  bulge = 2.0 * moon.lit_share(past_full) - 1.0
  facing = if past_full < 0.5 { pi } else { 0.0 }
  brush.pen.begin_path()
  brush.pen.ellipse(x, y, size, size, facing, -pi / 2.0, pi / 2.0)
  brush.pen.ellipse(x, y, size * bulge.abs(), size, facing, pi / 2.0, -pi / 2.0, bulge < 0.0)
  brush.fill(inks.moonlight)
}
