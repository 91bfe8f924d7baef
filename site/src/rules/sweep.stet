// Scores the diary and its rivals at every period that the diary is long enough to judge.
import ./diary { Diary }
import ./period { Period }
import ./rivals { Rivals, rival_count, score_alone }
import ./score { Score }

pub data Sample { period: Period, score: Score }

// `rival_bests` has the highest score that each rival reached at any of the periods.
pub type Sweep { pub readonly samples: List<Sample>, pub readonly rival_bests: List<Score> }
  claim @rival_bests.size == rival_count

pub fn Sweep.new(diary: Diary, shuffles: Rivals) -> Sweep {
  proved require shuffles.diary == diary
  claim result.is_about(diary)

  spread = score.Spread(diary)
  var samples = List<Sample>()
  var rival_bests: List<Score> = List.filled(rival_count, 0)
  periods = periods_for(diary)
  for done, tried in periods {
    invariant every rival, best in rival_bests { is_best(best, diary, rival, periods[..done]) }

    samples.push(Sample { period: tried, score: spread.score_at(diary, tried) })
    scores = shuffles.scores_at(tried)
    prove every rival, best in rival_bests {
      is_best(max(best, scores[rival]), diary, rival, periods[..done + 1])
    }

    keep_higher(edit rival_bests, scores)
  }

  Sweep { samples, rival_bests }
}

fn keep_higher(edit bests: List<Score>, scores: [Score]) {
  require bests.size == scores.size
  claim bests.size == scores.size
  claim every rival, best in bests { best == max((old bests)[rival], scores[rival]) }

  for rival, scored in scores { bests[rival] = max(bests[rival], scored) }
}

pub spec fn Sweep.is_about(self, diary: Diary) -> Bool {
  periods = @samples.map(it => it.period)
  periods == periods_for(diary)
    and (every sample in @samples { sample.score == score.score_at(diary, sample.period) })
    and (every rival, best in @rival_bests { is_best(best, diary, rival, periods) })
}

pub spec fn Sweep.has_tried(self, tried: Period) -> Bool {
  any sample in @samples { sample.period == tried }
}

spec fn is_best(best: Score, diary: Diary, rival: Int, periods: [Period]) -> Bool {
  opaque

  if periods.size == 0 { return best == 0 }
  (every tried in periods { score_alone(diary, rival, tried) <= best })
    and (any tried in periods { score_alone(diary, rival, tried) == best })
}

fn periods_for(diary: Diary) -> List<Period> {
  claim never panics
  claim terminates
  claim every tried in result { 3 * tried.units <= diary.nights_outside_breaks() * 10_000 }

  // No whole number of days is passed over, if the diary has three cycles of it.
  claim every days in 2..=90 {
    if 3 * days <= diary.nights_outside_breaks() {
      any tried in result { tried.units == days * 10_000 }
    }
  }

  span = diary.counted_span()
  var periods = List<Period>(), next: Period? = period.shortest
  while next is some(tried) and span >= period.span_needed(tried) {
    decreases if next is some(it) { 900_001 - it.units } else { 0 }
    invariant every days in 2..=90 {
      if next is none or days * 10_000 < (next?.units else 0) {
        any it in periods { it.units == days * 10_000 }
      }
    }

    periods.push(tried)
    next = notch_after(diary, tried)
  }

  periods
}

pub fn notch_after(diary: Diary, from: Period) -> Period? {
  claim (result is none) == (from == 90)
  claim if result is some(next) {
    from.units < next.units <= (from.units / 10_000 + 1) * 10_000
  }

  step = notch_size(diary, from)
  if from == period.longest { none } else { Period.units((from.units / step + 1) * step) }
}

pub fn notch_before(diary: Diary, from: Period) -> Period? {
  step = notch_size(diary, from)
  if from == period.shortest { none } else { Period.units((from.units - 1) / step * step) }
}

const round_steps = [1, 2, 5, 10, 20, 50, 100, 200, 500, 1000, 2000, 5000]

// A notch twists the coil by a quarter of a turn at most, so that no spoke slips between two. It's
// a round number, so that every whole number of days is tried.
fn notch_size(diary: Diary, near: Period) -> Int {
  claim round_steps.has(result)

  quarter_turn = near.units * near.units / (4 * diary.span() * period.units_per_day)
  round_steps.last_where(step => step <= min(quarter_turn, near.units / 100)) else 1
}

// Returns how many turns one rhythm gains on another, over the whole diary.
pub fn drift(diary: Diary, a: Period, b: Period) -> F64 {
  (period.turns(diary, a) - period.turns(diary, b)).abs()
}

// Returns the highest peaks, best first. What's within a turn of a higher one is just its shoulder.
pub fn Sweep.peaks(self, diary: Diary, count: Int) -> List<Period> {
  claim every peak in result { @has_tried(peak) }

  var peaks = List<Period>()
  for sample in @samples.sorted_by(it => (-it.score.units, -it.period.units)) {
    if peaks.size == count or sample.score == 0 { break }
    if peaks.all(peak => drift(diary, peak, sample.period) > 1.0) { peaks.push(sample.period) }
  }

  peaks
}
