// At a period such as 3.02 days, early nights fall in some wedges and late ones in others, so a
// slow change scores well. With breaks in the diary, it can at any period.
import ./diary { Day }
import ./finding { Finding }
import ./period { Period, units_per_day }
import ./remainder { Remainder }
import ./spokes { Spoke }
import ./tuning

// A trend is a level for each step, which lasts a whole number of turns.
data Steps { first: Day, length: Int }

fn Steps.new(first: Day, turn: Period) -> Steps {
  shortest = tuning.weeks_in_a_level * period.week.units
  Steps { first, length: shortest.ceil_div(turn.units) * turn.units }
}

fn Steps.number(self, day: Day) -> Int { (day - @first) * units_per_day / @length }

// Says whether there's a slow trend, and a finding passes only because of it.
pub fn accounts_for(rest: Remainder, found: Finding, spoke: Spoke) -> Bool {
  steps = Steps(rest.diary.first_day(), found.period)
  leveled = rest.leveled(day => steps.number(day))
  if not finding.has_faded(rest.score_at(found.period), leveled.score_at(found.period)) {
    return false
  }

  // Where a break or an end leaves only part of a turn, a rhythm moves that step's level by itself.
  // So the levels are measured without the spoke, and it without them, until they settle.
  var steady = copy rest, refitted = copy spoke
  for _ in 0..tuning.settling_rounds {
    levels = rest.less(day => refitted.height_on(day)).means(day => steps.number(day))
    steady = rest.less(day => levels[steps.number(day)])
    refitted = spoke.measured_in(steady)
  }

  // The squares are shared between the spoke, the levels and what neither explains.
  unexplained = steady.squares() - refitted.merit
  in_levels = rest.squares() - spoke.merit - unexplained
  level_count = rest.means(day => steps.number(day)).size
  is_real = in_levels * F64(rest.nights.size - level_count)
    > tuning.real_trend * unexplained * F64(level_count)

  // A trend makes the shuffles harder to beat, so a spoke that outlasts it needn't beat them.
  outlasts_trend =
    refitted.merit > unexplained and tuning.outlasting_parts * refitted.merit > spoke.merit
  is_real and not outlasts_trend and not found.would_pass_with(steady.score_at(found.period))
}
