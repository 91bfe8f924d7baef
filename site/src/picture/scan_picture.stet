// Paints a scan round the outside of the dial: a skyline of every period's score, the line that
// chance reaches, and a mark for each of the strongest periods.
import browser
import math { tau }
import /site/src/rules/finding { Finding }
import /site/src/rules/period
import /site/src/rules/scan { Scan }
import /site/src/rules/score { Score }
import /site/src/wording
import ./brush { Brush }
import ./inks
import ./polar { Polar }
import ./scale

const ground = 0.812
const tallest = 0.115
const label_radius = 0.968

pub fn paint(brush: Brush, scanned: Scan, marks: [Finding]) {
  last = scanned.sweep.samples.last() else return paint_unjudged(brush, -scale.reach)
  end = scale.angle_of(last.period)
  to_beat = finding.score_to_beat(scanned.sweep.rival_bests)
  top = max(to_beat, marks.map(mark => mark.score).max() else 0)

  paint_skyline(brush, scanned, end, top)
  brush.pen.set_line_dash([3.0, 4.0])
  middle = Polar { angle: (end - scale.reach) / 2.0, radius: radius_of(to_beat, top) }
  brush.arc(middle, end + scale.reach, brush.pixels(1.0), inks.chance)
  brush.pen.set_line_dash(List<F64>())
  paint_unjudged(brush, end)
  paint_marks(brush, marks, top)
}

fn radius_of(scored: Score, top: Score) -> F64 {
  ground + tallest * min(1.0, F64(scored.units) / F64(max(top.units, 1)))
}

fn paint_skyline(brush: Brush, scanned: Scan, end: F64, top: Score) {
  brush.trace(scanned.sweep.samples.map(sample => Polar {
    angle: scale.angle_of(sample.period),
    radius: radius_of(sample.score, top),
  }))

  brush.pen.line_join = :round
  brush.stroke(brush.pixels(1.0), inks.skyline)
  brush.pen.arc(0, 0, ground * brush.scale, (end - 0.25) * tau, (-scale.reach - 0.25) * tau, true)
  brush.fill(inks.skyline)
}

fn paint_unjudged(brush: Brush, from: F64) {
  if from >= scale.angle_of(period.longest) { return }

  // This goes a little past the scale, to cover its rounded end.
  turns = scale.reach + 0.007 - from
  angle = from + turns / 2.0
  brush.arc(Polar { angle, radius: scale.radius }, turns, scale.width, "rgb(10 13 31 / 0.55)")
  if turns * tau * ground > brush.pixels(110.0) {
    brush.label("under 3 cycles", Polar { angle, radius: ground + 0.05 }, inks.muted)
  }
}

// Where two labels would collide, the one that matters less is left out.
fn paint_marks(brush: Brush, marks: [Finding], top: Score) {
  var labeled = List<F64>()
  for mark in marks.sorted_by(it => (not it.is_suggested(), not period.is_named(it.period))) {
    peak = Polar { angle: scale.angle_of(mark.period), radius: radius_of(mark.score, top) }
    (ink, size, weight) = if mark.is_suggested() {
      (inks.gold, 4.5, 700)
    } else {
      (inks.muted, 2.5, 400)
    }

    brush.disc(peak, brush.pixels(size), ink)
    if labeled.any(angle => (angle - peak.angle).abs() * tau < brush.pixels(46.0)) { continue }
    labeled.push(peak.angle)
    brush.spoke(peak.angle, peak.radius, ground + tallest + 0.012, brush.pixels(0.6), ink)
    brush.label(
      wording.short_name(mark.period),
      Polar { ..peak, radius: label_radius },
      ink,
      weight: weight,
    )
  }
}
