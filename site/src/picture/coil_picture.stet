// Paints the nights along their spiral, and round them a rim that has each wedge's average.
import browser
import math { tau }
import /site/src/rules/diary { Day, Diary }
import /site/src/rules/wedges { wedge_count }
import ./brush { Brush }
import ./inks
import ./polar { Polar }
import ./shades { Shades }
import ./spiral { Spiral }

const thread_color = "rgb(150 160 210 / 0.45)"
const rim_radius = 0.658

pub fn paint(brush: Brush, diary: Diary, spiral: Spiral, shades: Shades) {
  paint_gaps(brush, diary, spiral)

  // Turns that share a pixel have to add their light, or a tight coil looks dim.
  if is_tight(brush, spiral) { brush.pen.global_composite_operation = :lighter }
  for bead in spiral.winding.beads(diary) {
    color = shades.color(bead.night.amount())
    paint_night(brush, spiral, spiral.point(bead.place), color)
  }

  brush.pen.global_composite_operation = :source_over
  paint_rim(brush, diary, spiral, shades)
}

fn is_tight(brush: Brush, spiral: Spiral) -> Bool { spiral.pitch < brush.pixels(3.0) }

fn paint_night(brush: Brush, spiral: Spiral, middle: Polar, color: Str) {
  seam = min(brush.pixels(1.5) / (middle.radius * tau), spiral.night_angle() / 5.0)

  // Seams between very thin turns would only make moiré patterns.
  width = if is_tight(brush, spiral) { spiral.pitch } else { spiral.pitch * 0.86 }
  brush.arc(middle, spiral.night_angle() - seam, width, color, pitch: spiral.pitch)
}

// Where a night is missing, there's only bare thread.
fn paint_gaps(brush: Brush, diary: Diary, spiral: Spiral) {
  width = min(brush.pixels(1.0), spiral.pitch / 8.0)
  for i in 1..diary.nights.size {
    for day in diary.nights[i - 1].day + 1..diary.nights[i].day {
      middle = spiral.point(spiral.winding.place(day))
      brush.arc(middle, spiral.night_angle(), width, thread_color, pitch: spiral.pitch)
    }
  }
}

fn paint_rim(brush: Brush, diary: Diary, spiral: Spiral, shades: Shades) {
  for wedge, tally in wedges.tallies(diary, spiral.winding) {
    average = tally.average() else continue
    middle = Polar { angle: F64(wedge) / F64(wedge_count), radius: rim_radius }
    brush.arc(middle, 0.97 / F64(wedge_count), 0.014, shades.color(average))
  }
}

// Draws a frame round one night.
pub fn paint_pointer(brush: Brush, spiral: Spiral, day: Day) {
  middle = spiral.point(spiral.winding.place(day))
  reach = max(spiral.pitch / 2.0, brush.pixels(2.0))
  var inner = List<Polar>(), outer = List<Polar>()
  for step in -12..=12 {
    turned = spiral.night_angle() * F64(step) / 24.0
    radius = middle.radius + turned * spiral.pitch
    inner.push(Polar { angle: middle.angle + turned, radius: radius - reach })
    outer.push(Polar { angle: middle.angle + turned, radius: radius + reach })
  }

  brush.trace(inner + outer.reversed() + [inner[0]])
  brush.stroke(brush.pixels(1.5), inks.moonlight)
}
