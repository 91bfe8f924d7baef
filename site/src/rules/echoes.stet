// One rhythm lights up the dial in several places. A weekly one makes two spokes at 14 days, and
// one at 3.5. This picks out the rhythm itself, and marks the others as its echoes.
import math { tau }
import ./coil { Winding }
import ./diary { Day, Diary }
import ./finding { Finding, Source }
import ./period { Period }
import ./score { Score }
import ./spokes { Spoke }
import ./wedges

// Returns, for each of the findings, what it's an echo of.
pub fn sources(diary: Diary, findings: [Finding]) -> List<Source?> {
  claim result.size == findings.size

  // Thin spokes come first. Only their own nights are leveled, so a week that's really there
  // outlasts a spoke at 21 days.
  passing = findings.filter(it => it.is_suggested())
  (thin, rest) = thin_spokes(diary, passing)
  var echoes = Map<Int, Source>(), standing = List<Finding>()
  for found in passing {
    if spoke_behind(diary, thin, found) is some(rhythm) {
      echoes[found.period.units] = :rhythm(rhythm)
    } else {
      standing.push(Finding(rest, found.period, found.rival_scores))
    }
  }

  mark_broad_echoes(rest, standing, edit echoes)
  findings.map(it => if thin.any(spoke => spoke.period == it.period) {
    none
  } else {
    echoes.get(it.period.units)
  })
}

// Returns the spokes from the best down, and the diary that's left without them. A spoke's edges
// are never quite exact, so one that's slight beside the best may be just what that left behind.
fn thin_spokes(diary: Diary, passing: [Finding]) -> (List<Spoke>, Diary) {
  var thin = List<Spoke>(), rest = copy diary
  for _ in passing {
    spoke = passing.filter_map(it => spokes.own(rest, it.period)).max_by(it => it.merit) else break
    if thin is [best, ..] and 16.0 * spoke.merit < best.merit { break }
    rest = spoke.taken_from(rest)
    thin.push(spoke)
  }

  (thin, rest)
}

// Returns the period of the spoke without which a finding both fades and fails the test.
fn spoke_behind(diary: Diary, thin: [Spoke], found: Finding) -> Period? {
  for i, spoke in thin {
    left = score.score_without(
      diary,
      found.period,
      day => thin[..i + 1].find_last_where(it => it.has(day)) else -1,
    )
    if has_faded(found, left) and left <= finding.score_to_beat(found.rival_scores) {
      return spoke.period
    }
  }

  none
}

fn mark_broad_echoes(diary: Diary, passing: [Finding], edit echoes: Map<Int, Source>) {
  in_turn = passing.sorted_by(it => (precedence(diary, it, passing), -pull(diary, it.period)))
  var rhythms = List<Period>()
  for found in in_turn {
    if rhythms.first_where(rhythm => accounts_for(diary, rhythm, found)) is some(rhythm) {
      echoes[found.period.units] = :rhythm(rhythm)
    } else if is_trend(diary, found) {
      echoes[found.period.units] = :trend
    } else {
      rhythms.push(found.period)
    }
  }
}

// A spoke that's one night wide may fill only part of its wedge. So the wedges are cut into slivers
// of about a night, as far as there are nights enough to average.
fn accounts_for(diary: Diary, rhythm: Period, found: Finding) -> Bool {
  winding = Winding(diary, rhythm)
  nights_in_turn = (rhythm.units + period.units_per_day / 2) / period.units_per_day
  slivers = max(wedges.wedge_count, min(nights_in_turn, diary.nights.size / 12))
  fades_without(diary, found, day => wedges.slice_of(winding, day, slivers))
}

// At a period such as 3.02 days, early nights fall in some wedges and late ones in others, so a
// slow change scores well. A real rhythm is still there when each few weeks are leveled.
fn is_trend(diary: Diary, found: Finding) -> Bool {
  whole_turns = (3 * period.week.units).ceil_div(found.period.units) * found.period.units
  fades_without(diary, found, day => (day - diary.first_day()) * period.units_per_day / whole_turns)
}

fn fades_without(diary: Diary, found: Finding, group_of: fn(Day) -> Int) -> Bool {
  has_faded(found, score.score_without(diary, found.period, group_of))
}

// A finding fades if it loses over a third of its score.
fn has_faded(found: Finding, left: Score) -> Bool { 3 * left.units < 2 * found.score.units }

// The moon and the week get the credit first, unless a period that fits far better accounts for
// them.
fn precedence(diary: Diary, found: Finding, passing: [Finding]) -> Int {
  if not period.is_named(found.period) { return 1 }
  far_better = passing.filter(other => 2 * other.score.units > 3 * found.score.units)
  if far_better.any(other => accounts_for(diary, other.period, found)) { 2 } else { 0 }
}

// This is how lopsided the coil is. Twice a rhythm's period has two spokes, which cancel. Half of
// it has one, which is as strong if the spoke is thin, so longer periods are favored.
fn pull(diary: Diary, tried: Period) -> F64 {
  spread = score.Spread(diary)
  var x = 0.0, y = 0.0
  for bead in Winding(diary, tried).beads(diary) {
    angle = tau * F64(bead.place.phase) / F64(tried.units)
    x += spread.excess(bead.night) * angle.cos()
    y += spread.excess(bead.night) * angle.sin()
  }

  x.hypot(y) * period.days(tried).sqrt()
}
