// One rhythm lights up the dial in several places. A weekly one makes two spokes at 14 days, and
// one at 3.5. This picks out the rhythm itself, and marks the others as its echoes.
import math { tau }
import ./coil { Winding }
import ./diary { Day, Diary }
import ./finding { Finding, Source }
import ./period { Period }
import ./score
import ./wedges

// Returns, for each of the findings, what it's an echo of.
pub fn sources(diary: Diary, findings: [Finding]) -> List<Source?> {
  claim result.size == findings.size

  passing = findings.filter(it => it.is_suggested())
  in_turn = passing.sorted_by(it => (precedence(diary, it, passing), -pull(diary, it.period)))
  var rhythms = List<Period>(), echoes = Map<Int, Source>()
  for found in in_turn {
    if rhythms.first_where(rhythm => accounts_for(diary, rhythm, found)) is some(rhythm) {
      echoes[found.period.units] = :rhythm(rhythm)
    } else if is_trend(diary, found) {
      echoes[found.period.units] = :trend
    } else {
      rhythms.push(found.period)
    }
  }

  findings.map(it => echoes.get(it.period.units))
}

// A spoke that's one night wide may fill only part of its wedge. So the wedges are cut into slivers
// of about a night, as far as there are nights enough to average.
fn accounts_for(diary: Diary, rhythm: Period, found: Finding) -> Bool {
  winding = Winding(diary, rhythm)
  nights_in_turn = (rhythm.units + period.units_per_day / 2) / period.units_per_day
  slivers = max(wedges.wedge_count, min(nights_in_turn, diary.nights.size / 12))
  fades_without(diary, found, day => wedges.slice_of(winding, day, slivers))
}

// At a period such as 3.02 days, early nights fall in some wedges and late ones in others, so a
// slow change scores well. A real rhythm is still there when each few weeks are leveled.
fn is_trend(diary: Diary, found: Finding) -> Bool {
  whole_turns = (3 * period.week.units).ceil_div(found.period.units) * found.period.units
  fades_without(diary, found, day => (day - diary.first_day()) * period.units_per_day / whole_turns)
}

// A finding fades if it loses over a third of its score.
fn fades_without(diary: Diary, found: Finding, group_of: fn(Day) -> Int) -> Bool {
  3 * score.score_without(diary, found.period, group_of).units < 2 * found.score.units
}

// The moon and the week get the credit first, unless a period that fits far better accounts for
// them.
fn precedence(diary: Diary, found: Finding, passing: [Finding]) -> Int {
  if not period.is_named(found.period) { return 1 }
  far_better = passing.filter(other => 2 * other.score.units > 3 * found.score.units)
  if far_better.any(other => accounts_for(diary, other.period, found)) { 2 } else { 0 }
}

// This is how lopsided the coil is. Twice a rhythm's period has two spokes, which cancel. Half of
// it has one, which is as strong if the spoke is thin, so longer periods are favored.
fn pull(diary: Diary, tried: Period) -> F64 {
  spread = score.Spread(diary)
  var x = 0.0, y = 0.0
  for bead in Winding(diary, tried).beads(diary) {
    angle = tau * F64(bead.place.phase) / F64(tried.units)
    x += spread.excess(bead.night) * angle.cos()
    y += spread.excess(bead.night) * angle.sin()
  }

  x.hypot(y) * period.days(tried).sqrt()
}
