// A shuffled diary shows what chance alone can do with the same figures.
//
// Bad nights come in streaks, and a few streaks can pass for a monthly rhythm. Shuffling single
// nights would break them up, and so make chance look tamer than it is. So the diary is cut into
// short runs, and those are shuffled.
import random { Rng }
import ./diary { Diary, Figure }

// The seed is fixed, so that nobody can get a better verdict by asking again.
const seed = 1969

// A short diary gets short runs, or there would be too few to shuffle.
pub fn longest_run(diary: Diary) -> Int {
  F64(diary.nights.size).sqrt().floor().to_int_clamped(1, 14)
}

pub fn shuffled(diary: Diary, number: Int) -> Diary {
  // It has the same dates and the same figures, so no gap is filled or moved.
  claim result.nights.size == diary.nights.size
  claim every i, night in result.nights { night.day == diary.nights[i].day }
  claim is_permutation(result.figures(), diary.figures())

  var rng = random.stream(seed, number)
  var runs = cut(diary.figures(), longest_run(diary), edit rng)
  spec in_order = runs
  rng.shuffle(edit runs)
  dealt = runs.flat_map(run => run)
  prove every figure: Figure { uses_of(figure, dealt) == uses_of(figure, diary.figures()) } by {
    reordering_runs_keeps_figures(runs, in_order, figure)
  }

  proof same_uses_are_a_reordering(dealt, diary.figures())
  prove diary.with_figures(dealt).figures() == dealt
  diary.with_figures(dealt)
}

// The lengths vary, since runs that were all a week long would keep every weekday in its place.
fn cut(figures: [Figure], longest: Int, edit rng: Rng) -> List<List<Figure>> {
  require longest >= 1
  claim result.flat_map(run => run) == figures

  var runs = List<List<Figure>>(), start = 0
  while start < figures.size {
    end = min(start + 1 + rng.below(longest), figures.size)
    runs.push(figures[start..end])
    start = end
  }

  runs
}

spec fn uses_of(figure: Figure, figures: [Figure]) -> Int {
  figures.sum(other => if other == figure { 1 } else { 0 })
}

proof fn reordering_runs_keeps_figures(a: [List<Figure>], b: [List<Figure>], figure: Figure) {
  require is_permutation(a, b)
  claim uses_of(figure, a.flat_map(run => run)) == uses_of(figure, b.flat_map(run => run))

  sum_by_pieces(a.flat_map(run => run), a, other => if other == figure { 1 } else { 0 })
  sum_by_pieces(b.flat_map(run => run), b, other => if other == figure { 1 } else { 0 })

  // A figure's uses can be added up run by run, and that sum doesn't depend on the runs' order.
  permutation_sum(a, b, run => run.sum(other => if other == figure { 1 } else { 0 }))
}

proof fn same_uses_are_a_reordering(a: [Figure], b: [Figure]) {
  require every figure: Figure { uses_of(figure, a) == uses_of(figure, b) }
  claim is_permutation(a, b)

  prove every figure: Figure { a.count_of(figure) == b.count_of(figure) }
}
