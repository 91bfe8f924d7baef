// At a period such as 3.02 days, early nights fall in some wedges and late ones in others, so a
// slow change scores well. With breaks in the diary, it can at any period.
import ./diary { Day }
import ./finding { Finding }
import ./period { Period, units_per_day }
import ./remainder { Remainder }
import ./spokes { Spoke }

// A trend has a level for each stretch, which is a whole number of turns and three weeks at least.
data Stretches { first: Day, length: Int }

fn Stretches.new(first: Day, turn: Period) -> Stretches {
  Stretches { first, length: (3 * period.week.units).ceil_div(turn.units) * turn.units }
}

fn Stretches.number(self, day: Day) -> Int { (day - @first) * units_per_day / @length }

// Says whether there's a slow trend, and a finding passes only because of it.
pub fn accounts_for(rest: Remainder, found: Finding, spoke: Spoke) -> Bool {
  stretches = Stretches(rest.diary.first_day(), found.period)
  leveled = rest.leveled(day => stretches.number(day))
  if not finding.has_faded(rest.score_at(found.period), leveled.score_at(found.period)) {
    return false
  }

  // Where a break or an end leaves only part of a turn, a rhythm moves that stretch's level by
  // itself. So the levels are measured without the spoke, and it without them, until they settle.
  var steady = copy rest, refitted = copy spoke
  for _ in 0..3 {
    levels = rest.less(day => refitted.height_on(day)).means(day => stretches.number(day))
    steady = rest.less(day => levels[stretches.number(day)])
    refitted = spoke.measured_in(steady)
  }

  // The levels have to differ by twice what noise would make them.
  noise = steady.squares() - refitted.merit
  level_count = rest.means(day => stretches.number(day)).size
  drift = rest.squares() - spoke.merit - noise
  is_real = drift * F64(rest.nights.size - level_count) > 2.0 * noise * F64(level_count)

  // A trend makes the shuffles harder to beat, so a rhythm that's plain without it needn't do so.
  is_plain = refitted.merit > noise and 3.0 * refitted.merit > spoke.merit
  is_real and not is_plain and not found.would_pass_with(steady.score_at(found.period))
}
