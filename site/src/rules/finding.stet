// The one place that decides whether a period may be suggested.
import ./diary { Diary }
import ./period { Period }
import ./rivals { rival_count }
import ./score { Score }

// Noise beats this many of 200 shuffles about 3 times in 201. The moon, the week and the sweep each
// get a try, so together they raise a false alarm about once in 20.
pub const pass_mark = 198

// An echo passes the test, but only because of another period's rhythm, or of a slow trend.
pub type Standing = too_few_cycles | allowed_for | like_chance | echo(of: Source) | suggested
pub type Source = rhythm(Period) | trend

pub type Finding {
  pub readonly period: Period,
  pub readonly counted_span: Int,
  pub readonly score: Score,
  pub readonly rival_scores: List<Score>,
  pub echo_of: Source? = none,
  // Rounding can leave a trace of a rhythm that has been leveled, and a trace can pass the test.
  pub is_allowed_for: Bool = false,
}
  claim @rival_scores.size == rival_count

pub fn Finding.new(diary: Diary, tried: Period, rival_scores: [Score]) -> Finding {
  require rival_scores.size == rival_count
  claim result.period == tried and result.rival_scores == rival_scores and result.is_about(diary)
  claim not result.is_allowed_for

  Finding {
    period: tried,
    counted_span: diary.counted_span(),
    score: score.score_at(diary, tried),
    rival_scores,
  }
}

pub spec fn Finding.is_about(self, diary: Diary) -> Bool {
  @counted_span == diary.nights_outside_breaks() and @score == score.score_at(diary, @period)
}

// A tie goes to the shuffle.
pub fn Finding.rivals_beaten(self) -> Int { @rival_scores.count(rival => rival < @score) }

pub fn Finding.standing(self) -> Standing {
  spec has_three_cycles = @counted_span * 10_000 >= 3 * @period.units
  spec passes = @rival_scores.count(rival => rival < @score) >= 198
  claim (result is :suggested)
    == (has_three_cycles and passes and @echo_of is none and not @is_allowed_for)
  claim (result is :too_few_cycles) == not has_three_cycles

  // Nobody is told of a rhythm that chance has matched more than twice.
  claim if result is :suggested { @rival_scores.count(rival => rival >= @score) <= 2 }

  if @counted_span < period.span_needed(@period) { return :too_few_cycles }
  if @is_allowed_for { return :allowed_for }
  if @rivals_beaten() < pass_mark { return :like_chance }
  if @echo_of is some(source) { :echo(source) } else { :suggested }
}

pub fn Finding.is_suggested(self) -> Bool { @standing() is :suggested }

pub fn Finding.would_pass_with(self, scored: Score) -> Bool {
  scored > score_to_beat(@rival_scores)
}

// A score fades if it loses over a third.
pub fn has_faded(whole: Score, left: Score) -> Bool { 3 * left.units < 2 * whole.units }

// Returns the highest score that would fail against these rivals.
pub fn score_to_beat(rival_scores: [Score]) -> Score {
  require rival_scores.size == rival_count
  claim every scored: Score {
    (scored > result) == (rival_scores.count(rival => rival < scored) >= 198)
  }

  in_order = rival_scores.sorted()
  prove every scored: Score {
    (scored > in_order[197]) == (in_order.count(rival => rival < scored) >= 198)
  } by {
    lower_scores_come_first(in_order, scored)
  }

  in_order[pass_mark - 1]
}

proof fn lower_scores_come_first(in_order: [Score], scored: Score) {
  require every later in 0..in_order.size {
    every earlier in 0..later { in_order[earlier] <= in_order[later] }
  }

  claim every i, rival in in_order {
    (rival < scored) == (i < in_order.count(other => other < scored))
  }

  if in_order.size > 0 {
    lower_scores_come_first(in_order[..in_order.size - 1], scored)
  }
}
