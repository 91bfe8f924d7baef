// A period is a number of days. It's an exact decimal, so that where a night falls in its cycle is
// a matter of whole numbers, which can be proved.
import ./diary { Diary }

pub type Period = Decimal(4) where 2 <= it <= 90

pub const units_per_day = 10_000
pub const shortest: Period = 2
pub const longest: Period = 90
pub const week: Period = 7
pub const lunar_month: Period = 29.5306
pub const cycles_needed = 3

pub fn days(period: Period) -> F64 { F64(period.units) / F64(units_per_day) }

// Returns the period that's closest to a number of days, which may be beyond either limit.
pub fn nearest(length: F64) -> Period {
  Period.units((length * F64(units_per_day)).round().to_int_clamped(shortest.units, longest.units))
}

// Returns the fewest nights that a diary has to span, breaks aside, for this period to be judged.
pub fn span_needed(period: Period) -> Int {
  claim (result - 1) * 10_000 < 3 * period.units <= result * 10_000

  (cycles_needed * period.units).ceil_div(units_per_day)
}

pub fn has_enough_cycles(diary: Diary, period: Period) -> Bool {
  claim result == (diary.nights_outside_breaks() * 10_000 >= 3 * period.units)

  diary.counted_span() >= span_needed(period)
}

// These are the turns of the coil, which runs on through a break.
pub fn turns(diary: Diary, period: Period) -> F64 { F64(diary.span()) / days(period) }

// These two are under suspicion before anyone has looked at the diary.
pub fn is_named(period: Period) -> Bool { period == week or period == lunar_month }
