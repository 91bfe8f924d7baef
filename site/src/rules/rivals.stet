// The shuffled diaries that a real one has to beat. Nearly all of a scan's time is spent scoring
// these, so they're laid out to be scored together.
import ./coil { Winding }
import ./diary { Diary, Night }
import ./period { Period }
import ./score { Score, Spread }
import ./shuffle
import ./wedges { wedge_count }

part proofs/rivals

pub const rival_count = 200

// A float holds every whole number up to this, so no total of the figures is rounded. Ten years of
// a billion a night come to less than half of it, and leveling doesn't add to their sum of squares.
const most_bulk = 9_000_000_000_000_000

type Row = [F64; rival_count]
type Counts = [Int; wedge_count]

// There's a row of figures for each recorded night, with one figure for each rival, in thousandths.
pub type Rivals { pub readonly diary: Diary, spread: Spread, rows: List<Row> }
  claim identical(@spread, Spread(@diary))
  claim bulk(@diary.nights) <= most_bulk
  claim @rows.size == @diary.nights.size
  claim every rival in 0..rival_count {
    shuffle.shuffled(@diary, rival) returns _
      and is_column(@rows, rival, shuffle.shuffled(@diary, rival))
  }

spec fn is_column(rows: [Row], rival: Int, dealt: Diary) -> Bool {
  require 0 <= rival < rival_count

  rows.size == dealt.nights.size
    and every i, night in dealt.nights { identical(rows[i][rival], F64(night.figure.units)) }
}

spec fn bulk(nights: [Night]) -> Int { nights.sum(night => night.figure.units.abs()) }

// This is checked at each scan, since leveling can take figures past a billion.
pub fn adds_up_exactly(diary: Diary) -> Bool {
  claim never panics
  claim if diary.is_within_a_billion() { result }

  proof diary.has_ten_years_at_most()
  diary.nights.sum(night => night.figure.units.abs()) <= most_bulk
}

pub fn Rivals.new(diary: Diary) -> Rivals {
  require adds_up_exactly(diary)
  claim result.diary == diary

  var rows = List.filled(diary.nights.size, [0.0; rival_count])
  for rival in 0..rival_count {
    for i, night in shuffle.shuffled(diary, rival).nights {
      rows[i][rival] = F64(night.figure.units)
    }
  }

  Rivals { diary, spread: Spread(diary), rows }
}

// This is what a rival scores as a diary of its own, which is what Shuffle shows on the page.
pub spec fn score_alone(diary: Diary, rival: Int, period: Period) -> Score {
  opaque

  score.score_at(shuffle.shuffled(diary, rival), period)
}

pub fn Rivals.scores_at(self, period: Period) -> List<Score> {
  claim result.size == rival_count
  claim every rival, scored in result { scored == score_alone(@diary, rival, period) }

  winding = Winding(@diary, period)
  (counts, totals) = @tallied(winding)
  scores =
    List.filled_by(rival_count, rival => score.of_billionths(@explained(rival, counts, totals)))
  prove every rival in 0..rival_count { scores[rival] == score_alone(@diary, rival, period) } by {
    scores_as_a_diary(
      self,
      rival,
      shuffle.shuffled(@diary, rival),
      period,
      counts,
      totals,
      @explained(rival, counts, totals),
    )
  }

  scores
}

// Gives each wedge's count, which is the same for all the rivals, and its total for each of them.
fn Rivals.tallied(self, winding: Winding) -> (Counts, List<Row>) {
  claim @are_tallied(@rows.size, winding, result.0, result.1)

  var counts = [0; wedge_count]
  var totals = List.filled(wedge_count, [0.0; rival_count])
  for i, night in @diary.nights {
    invariant @are_tallied(i, winding, counts, totals)

    wedge = wedges.wedge_of(winding, night.day)
    counts[wedge] += 1
    add_row(edit totals[wedge], @rows[i])
  }

  (counts, totals)
}

fn Rivals.explained(self, rival: Int, counts: Counts, totals: [Row]) -> Int {
  require 0 <= rival < rival_count, totals.size == wedge_count
  claim result == @explained_by_wedges(rival, counts, totals).sum()

  var explained = 0
  for wedge, count in counts {
    invariant explained == @explained_by_wedges(rival, counts, totals)[..wedge].sum()

    explained += @spread.explained_by(count, totals[wedge][rival])
  }

  explained
}

fn add_row(edit totals: Row, row: Row) {
  claim every rival in 0..rival_count { identical(totals[rival], (old totals)[rival] + row[rival]) }

  for rival in 0..rival_count { totals[rival] += row[rival] }
}
