// Paints the nights along their spiral, and round them a rim that has each wedge's average.
import browser
import math { tau }
import /site/src/rules/coil { Winding }
import /site/src/rules/diary { Day, Diary, Night }
import /site/src/rules/wedges { wedge_count }
import ./brush { Brush }
import ./inks
import ./polar { Polar }
import ./shades { Shades }
import ./spiral { Spiral }

const thread_color = "rgb(150 160 210 / 0.45)"
const rim_radius = 0.658

pub fn paint_in_play(brush: Brush, diary: Diary, spiral: Spiral, shades: Shades) {
  // Turns that share a pixel have to add their light, or a tight coil looks dim.
  if is_tight(brush, spiral) { brush.pen.global_composite_operation = :lighter }
  for bead in spiral.winding.beads(diary) {
    color = shades.color(bead.night.amount())
    paint_night(brush, spiral, spiral.point(bead.place), color)
  }

  brush.pen.global_composite_operation = :source_over
}

fn is_tight(brush: Brush, spiral: Spiral) -> Bool { spiral.pitch < brush.pixels(3.0) }

fn paint_night(brush: Brush, spiral: Spiral, middle: Polar, color: Str) {
  (turns, width) = tile_size(brush, spiral, middle)
  brush.arc(middle, turns, width, color, pitch: spiral.pitch)
}

fn tile_size(brush: Brush, spiral: Spiral, middle: Polar) -> (F64, F64) {
  seam = min(brush.pixels(1.5) / (middle.radius * tau), spiral.night_angle() / 5.0)

  // Seams between very thin turns would only make moiré patterns.
  width = if is_tight(brush, spiral) { spiral.pitch } else { spiral.pitch * 0.86 }
  (spiral.night_angle() - seam, width)
}

// A hollow night is a tile with its middle cut out.
pub fn paint_set_aside(brush: Brush, nights: [Night], spiral: Spiral) {
  for night in nights {
    middle = spiral.point(spiral.winding.place(night.day))
    (turns, width) = tile_size(brush, spiral, middle)
    round = middle.radius * tau
    edge = min(brush.pixels(1.25), min(width, turns * round) / 5.0)
    paint_night(brush, spiral, middle, inks.muted)
    brush.pen.global_composite_operation = :destination_out
    brush.arc(middle, turns - 2.0 * edge / round, width - 2.0 * edge, inks.sky, pitch: spiral.pitch)
    brush.pen.global_composite_operation = :source_over
  }
}

// Where a night is missing, there's only bare thread.
pub fn paint_gaps(brush: Brush, diary: Diary, spiral: Spiral) {
  width = min(brush.pixels(1.0), spiral.pitch / 8.0)
  for i in 1..diary.nights.size {
    for day in diary.nights[i - 1].day + 1..diary.nights[i].day {
      middle = spiral.point(spiral.winding.place(day))
      brush.arc(middle, spiral.night_angle(), width, thread_color, pitch: spiral.pitch)
    }
  }
}

// The wedges are the ones that are scored. Setting nights aside can move their pivot, but never
// turns the coil.
pub fn paint_rim(brush: Brush, diary: Diary, spiral: Spiral, shades: Shades) {
  scored = Winding(diary, spiral.winding.period)
  first_angle = spiral.point(spiral.winding.place(scored.pivot)).angle
  for wedge, tally in wedges.tallies(diary, scored) {
    average = tally.average() else continue
    middle = Polar { angle: first_angle + F64(wedge) / F64(wedge_count), radius: rim_radius }
    brush.arc(middle, 0.97 / F64(wedge_count), 0.014, shades.color(average))
  }
}

// A change is a bar across the thread, just before the night that begins the new stretch.
pub fn paint_change(brush: Brush, spiral: Spiral, day: Day) {
  middle = spiral.point(spiral.winding.place(day))
  back = spiral.night_angle() / 2.0
  (angle, radius) = (middle.angle - back, middle.radius - back * spiral.pitch)
  reach = spiral.pitch / 2.0 + brush.pixels(3.0)

  // The dark edge keeps it clear of the brightest nights.
  brush.spoke(angle, radius - reach, radius + reach, brush.pixels(5.0), inks.sky)
  brush.spoke(angle, radius - reach, radius + reach, brush.pixels(3.0), inks.change)
}

// Draws a frame round one night.
pub fn paint_pointer(brush: Brush, spiral: Spiral, day: Day) {
  middle = spiral.point(spiral.winding.place(day))
  reach = max(spiral.pitch / 2.0, brush.pixels(2.0))
  var inner = List<Polar>(), outer = List<Polar>()
  for step in -12..=12 {
    turned = spiral.night_angle() * F64(step) / 24.0
    radius = middle.radius + turned * spiral.pitch
    inner.push(Polar { angle: middle.angle + turned, radius: radius - reach })
    outer.push(Polar { angle: middle.angle + turned, radius: radius + reach })
  }

  brush.trace(inner + outer.reversed() + [inner[0]])
  brush.stroke(brush.pixels(1.5), inks.moonlight)
}
