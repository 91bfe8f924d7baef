// The dial's scale. It's logarithmic, and runs clockwise from a gap at the bottom.
import /site/src/rules/period { Period }

// The scale ends this many turns either side of the top.
pub const reach = 0.46

pub const radius = 0.775
pub const width = 0.06

const log_range = (period.days(period.longest) / period.days(period.shortest)).ln()

pub fn angle_of(setting: Period) -> F64 {
  reach * (2.0 * (period.days(setting) / period.days(period.shortest)).ln() / log_range - 1.0)
}

pub fn period_at(angle: F64) -> Period {
  share = (angle.clamp(-reach, reach) / reach + 1.0) / 2.0
  period.nearest((period.days(period.shortest) * (share * log_range).exp()).round_to(2))
}
