// Paints the dial that runs round the coil.
import browser
import /site/src/rules/period { Period }
import ./brush { Brush }
import ./inks
import ./polar { Polar }
import ./scale

const numbered = [2, 3, 4, 5, 7, 10, 14, 20, 30, 45, 60, 90]

pub fn paint_scale(brush: Brush) {
  brush.pen.line_cap = :round
  brush.arc(Polar { angle: 0.0, radius: scale.radius }, 2.0 * scale.reach, scale.width, inks.bezel)
  brush.pen.line_cap = :butt
  edge = scale.radius + scale.width / 2.0
  for days in 2..=90 {
    angle = scale.angle_of(period.nearest(F64(days)))
    brush.spoke(angle, edge - 0.01, edge, brush.pixels(1.0), inks.faint)
    if numbered.has(days) {
      brush.label("{days}", Polar { angle, radius: scale.radius - 0.004 }, inks.muted)
    }
  }
}

pub fn paint_knob(brush: Brush, setting: Period) {
  knob = Polar { angle: scale.angle_of(setting), radius: scale.radius }
  radius = max(0.04, brush.pixels(10.0))
  brush.disc(knob, radius * 1.35, "rgb(255 212 138 / 0.2)")
  brush.disc(knob, radius, inks.gold)
  for groove in [-0.07, 0.0, 0.07] {
    (from, to) = (knob.radius - radius * 0.45, knob.radius + radius * 0.45)
    brush.spoke(knob.angle + groove * radius, from, to, brush.pixels(1.5), inks.sky)
  }
}
