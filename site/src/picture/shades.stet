// Gives each figure its color. Even the dimmest is well clear of the sky that shows through a gap.
import /site/src/rules/diary { Diary }

// This is the end of the scale that glows. A bad night is high in minutes awake, and low in hours
// slept.
pub type Bright = high | low

pub data Shades { dimmest: F64, brightest: F64 }

// The legend's gradient, in readout.css, has these same colors.
const ramp = [(40, 48, 104), (72, 64, 142), (160, 92, 156), (244, 162, 108), (255, 244, 204)]

// The scale leaves out the most extreme few nights, so that one of them can't dim all the rest.
pub fn Shades.new(diary: Diary, bright: Bright) -> Shades {
  figures = diary.nights.sorted_by(night => night.figure).map(night => night.amount())
  last = figures.size - 1
  extremes = figures.size / 40
  skipped = if figures[extremes] < figures[last - extremes] { extremes } else { 0 }
  (low, high) = (figures[skipped], figures[last - skipped])
  match bright {
    :high => Shades { dimmest: low, brightest: high }
    :low => Shades { dimmest: high, brightest: low }
  }
}

pub fn Shades.color(self, figure: F64) -> Text {
  range = @brightest - @dimmest
  brightness = if range == 0.0 { 0.5 } else { ((figure - @dimmest) / range).clamp(0.0, 1.0) }
  along = brightness * F64(ramp.size - 1)
  stop = along.floor().to_int_clamped(0, ramp.size - 2)
  (from, to, share) = (ramp[stop], ramp[stop + 1], along - F64(stop))
  "rgb({mix(from.0, to.0, share)} {mix(from.1, to.1, share)} {mix(from.2, to.2, share)})"
}

fn mix(from: Int, to: Int, share: F64) -> Int {
  (F64(from) + F64(to - from) * share).round().to_int_clamped(0, 255)
}
