// Scores the diary and its rivals at every period that the diary is long enough to judge.
import ./diary { Diary }
import ./period { Period }
import ./rivals { Rivals, rival_count }
import ./score { Score }

pub data Sample { period: Period, score: Score }

// `rival_bests` has the highest score that each rival reached at any of the periods.
pub type Sweep { pub readonly samples: List<Sample>, pub readonly rival_bests: List<Score> }
  claim @rival_bests.size == rival_count

pub fn Sweep.new(diary: Diary, shuffles: Rivals) -> Sweep {
  spread = score.Spread(diary)
  var samples = List<Sample>()
  var rival_bests: List<Score> = List.filled(rival_count, 0)
  for tried in periods_for(diary) {
    samples.push(Sample { period: tried, score: spread.score_at(diary, tried) })
    for rival, scored in shuffles.scores_at(tried) {
      rival_bests[rival] = max(rival_bests[rival], scored)
    }
  }

  Sweep { samples, rival_bests }
}

fn periods_for(diary: Diary) -> List<Period> {
  var periods = List<Period>(), next: Period? = period.shortest
  while next is some(tried) and period.has_enough_cycles(diary, tried) {
    periods.push(tried)
    next = notch_after(diary, tried)
  }

  periods
}

pub fn notch_after(diary: Diary, from: Period) -> Period? {
  step = notch_size(diary, from)
  if from == period.longest { none } else { Period.units((from.units / step + 1) * step) }
}

pub fn notch_before(diary: Diary, from: Period) -> Period? {
  step = notch_size(diary, from)
  if from == period.shortest { none } else { Period.units((from.units - 1) / step * step) }
}

const round_steps = [1, 2, 5, 10, 20, 50, 100, 200, 500, 1000, 2000, 5000]

// A notch twists the coil by a quarter of a turn at most, so that no spoke slips between two. It's
// a round number, so that every whole number of days is tried.
fn notch_size(diary: Diary, near: Period) -> Int {
  quarter_turn = near.units * near.units / (4 * diary.span() * period.units_per_day)
  round_steps.last_where(step => step <= min(quarter_turn, near.units / 100)) else 1
}

// Returns how many turns one rhythm gains on another, over the whole diary.
pub fn drift(diary: Diary, a: Period, b: Period) -> F64 {
  (period.cycles(diary, a) - period.cycles(diary, b)).abs()
}

// Returns the highest peaks, best first. What's within a turn of a higher one is just its shoulder.
pub fn Sweep.peaks(self, diary: Diary, count: Int) -> List<Period> {
  var peaks = List<Period>()
  for sample in @samples.sorted_by(it => (-it.score.units, -it.period.units)) {
    if peaks.size == count or sample.score == 0 { break }
    if peaks.all(peak => drift(diary, peak, sample.period) > 1.0) { peaks.push(sample.period) }
  }

  peaks
}
