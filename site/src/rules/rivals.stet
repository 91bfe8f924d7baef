// The shuffled diaries that a real one has to beat. Nearly all of a scan's time is spent scoring
// these, so they're laid out to be scored together.
import ./coil { Winding }
import ./diary { Diary }
import ./period { Period }
import ./score { Score, Spread }
import ./shuffle
import ./wedges { wedge_count }

pub const rival_count = 200

// There's a row of figures for each recorded night, with one figure for each rival.
pub type Rivals { diary: Diary, spread: Spread, rows: List<[F64; rival_count]> }

pub fn Rivals.new(diary: Diary) -> Rivals {
  var rows = List.filled(diary.nights.size, [0.0; rival_count])
  for rival in 0..rival_count {
    for i, night in shuffle.shuffled(diary, rival).nights {
      rows[i][rival] = F64(night.figure.units)
    }
  }

  Rivals { diary, spread: Spread(diary), rows }
}

pub fn Rivals.scores_at(self, period: Period) -> List<Score> {
  claim result.size == rival_count

  winding = Winding(@diary, period)
  var counts = [0; wedge_count]
  var totals = List.filled(wedge_count, [0.0; rival_count])
  for i, night in @diary.nights {
    wedge = wedges.wedge_of(winding, night.day)
    counts[wedge] += 1
    add_row(edit totals[wedge], @rows[i])
  }

  List.filled_by(rival_count, rival => {
    var explained = 0
    for wedge, count in counts {
      explained += @spread.explained_by(count, totals[wedge][rival])
    }

    score.of_billionths(explained)
  })
}

fn add_row(edit totals: [F64; rival_count], row: [F64; rival_count]) {
  for rival in 0..rival_count { totals[rival] += row[rival] }
}
