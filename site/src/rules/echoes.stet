// One rhythm lights up the dial in several places. A weekly one makes two spokes at 14 days, and
// one at 3.5. This picks out the rhythm itself, and marks the others as its echoes.
//
// The periods that pass are judged one by one, from the likeliest down. Each is an echo of a rhythm
// that's already named, or else of a trend, or else it's named too. Then its spoke is taken out of
// the diary, and the rest are put in order again. The numbers are explained in tuning.stet.
import ./coil { Winding }
import ./diary { Diary }
import ./finding { Finding, Source }
import ./period { Period }
import ./remainder { Remainder }
import ./spokes { Spoke }
import ./trend
import ./tuning
import ./wedges

// A period that passes, and its spoke in what the rhythms so far have left of the diary.
data Candidate { found: Finding, spoke: Spoke }

// A suspect is the moon or the week. It gets the credit first, unless a period that fits better
// accounts for it. A higher rank is judged sooner.
type Rank = outdone_suspect | other_period | suspect

// Returns, for each of the findings, what it's an echo of.
pub fn sources(diary: Diary, findings: [Finding]) -> List<Source?> {
  claim result.size == findings.size

  whole = Remainder(diary)
  var echoes = Map<Int, Source>(), rhythms = List<Spoke>()
  var waiting = likeliest_last(whole, findings.filter(it => it.is_suggested()))
  while waiting.pop() is some(next) {
    if rhythm_behind(whole, rhythms, next) is some(rhythm) {
      echoes[next.found.period.units] = :rhythm(rhythm)
    } else if trend.accounts_for(without(whole, rhythms), next.found, next.spoke) {
      echoes[next.found.period.units] = :trend
    } else {
      rhythms = fitted_together(whole, rhythms + [next.spoke])
      waiting = likeliest_last(without(whole, rhythms), waiting.map(it => it.found))
    }
  }

  findings.map(it => echoes.get(it.period.units))
}

fn likeliest_last(rest: Remainder, findings: [Finding]) -> List<Candidate> {
  all = findings.map(found => Candidate { found, spoke: spokes.best(rest, found.period) })
  all.sorted_by(it => (Int(it.rank(rest, all)), it.likelihood(rest)))
}

// A rhythm's own period has both the best spoke and a lopsided coil.
fn Candidate.likelihood(self, rest: Remainder) -> F64 {
  @spoke.merit * rest.pull(@found.period) * period.days(@found.period).pow(tuning.length_power)
}

fn Candidate.rank(self, rest: Remainder, all: [Candidate]) -> Rank {
  named = @found.period
  if not period.is_named(named) { return :other_period }

  // The week is any pattern of weekdays, and not only one run of them.
  merit = if named == period.week { held_by_shape(rest, named) } else { @spoke.merit }
  better = all.map(it => it.spoke).filter(other => {
    is_beside = tuning.beside_parts * (other.period.units - named.units).abs() < named.units
    other.merit > tuning.clearly_better * merit
      or (is_beside and other.merit > merit and other.outdoes(@spoke, rest))
  })

  left = better.map(it => without(rest, [it]).score_at(named))
  if left.any(it => finding.has_faded(@found.score, it)) { :outdone_suspect } else { :suspect }
}

// Returns the period of the rhythm that a candidate passes only because of.
fn rhythm_behind(whole: Remainder, rhythms: [Spoke], next: Candidate) -> Period? {
  if rhythms.is_empty() { return none }
  (found, spoke) = (next.found, next.spoke)
  may_be_crumbs = rhythms.any(it => tuning.crumb_parts * spoke.merit < it.merit)

  // One rhythm makes the shuffles harder to beat, so a second that's really there may fail the test
  // without it. But its spoke then stands out in what's left.
  stands_out = spoke.is_clear()
    and (spoke.is_thin()
      or tuning.standing_out_parts * spoke.merit > without(whole, rhythms).squares())
  for i, rhythm in rhythms {
    left = without(whole, rhythms[..i + 1]).score_at(found.period)
    if finding.has_faded(found.score, left)
        and (may_be_crumbs or not (stands_out or found.would_pass_with(left))) {
      return rhythm.period
    }
  }

  fitted = fitted_together(whole, rhythms + [spoke])
  (others, own) = (fitted[..rhythms.size], fitted[rhythms.size])
  rest = without(whole, others)
  others.first_where(it => is_part_of(it.period, rest, found, own))?.period
}

// A rhythm may have more of a shape than one spoke, and what that leaves shows at its fractions and
// multiples. A second rhythm near one of those drifts against the first, so its spoke explains more
// than that shape can. The moon or the week need only explain most of it.
fn is_part_of(rhythm: Period, rest: Remainder, found: Finding, spoke: Spoke) -> Bool {
  share_needed = if period.is_named(found.period) {
    tuning.suspect_over_shape
  } else {
    tuning.other_over_shape
  }

  left = without_shape(rest, rhythm).score_at(found.period)
  finding.has_faded(found.score, left)
    and not found.would_pass_with(left)
    and spoke.merit <= share_needed * held_by_shape(rest, rhythm)
}

// Each spoke is fitted again without the others, which may have bent it.
fn fitted_together(whole: Remainder, rhythms: [Spoke]) -> List<Spoke> {
  var fitted: List<Spoke> = rhythms
  for _ in 0..tuning.refitting_rounds {
    for i, rhythm in rhythms {
      fitted[i] = spokes.best(without(whole, fitted[..i] + fitted[i + 1..]), rhythm.period)
    }
  }

  fitted
}

fn without(rest: Remainder, rhythms: [Spoke]) -> Remainder {
  rest.less(day => rhythms.sum(it => it.height_on(day)))
}

// This takes out a rhythm of any shape, by cutting its turn into slivers of about a night.
fn without_shape(rest: Remainder, rhythm: Period) -> Remainder {
  winding = Winding(rest.diary, rhythm)
  nights_in_turn = (rhythm.units + period.units_per_day / 2) / period.units_per_day
  rest.leveled(day => wedges.slice_of(winding, day, max(wedges.wedge_count, nights_in_turn)))
}

fn held_by_shape(rest: Remainder, rhythm: Period) -> F64 {
  rest.squares() - without_shape(rest, rhythm).squares()
}
