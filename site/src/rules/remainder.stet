// What's left of a diary to explain, once some rhythms or a trend have been taken out of it.
import math { tau }
import ./coil { Winding }
import ./diary { Day, Diary }
import ./period { Period }
import ./score { Score, Spread }
import ./wedges

// The excess is how far a night is above the average, in a Figure's units.
pub data Leftover { day: Day, excess: F64 }

pub type Remainder { pub readonly diary: read Diary, pub readonly nights: List<Leftover> }

pub fn Remainder.new(diary: Diary) -> Remainder {
  spread = Spread(diary)
  Remainder {
    diary,
    nights: diary.nights.map(night => Leftover { day: night.day, excess: spread.excess(night) }),
  }
}

pub fn Remainder.less(self, amount_on: fn(Day) -> F64) -> Remainder {
  mean = @nights.sum(it => amount_on(it.day)) / F64(@nights.size)
  Remainder {
    diary: @diary,
    nights: @nights.map(it => Leftover { ..it, excess: it.excess - amount_on(it.day) + mean }),
  }
}

// Gives the average excess of each group of nights.
pub fn Remainder.means(self, group_of: fn(Day) -> Int) -> Map<Int, F64> {
  var means = Map<Int, F64>()
  for id, group in @nights.group_by(it => group_of(it.day)) {
    means[id] = group.sum(it => it.excess) / F64(group.size)
  }

  means
}

pub fn Remainder.leveled(self, group_of: fn(Day) -> Int) -> Remainder {
  means = @means(group_of)
  @less(day => means[group_of(day)])
}

pub fn Remainder.squares(self) -> F64 { @nights.sum(it => it.excess * it.excess) }

// Returns what's left of a period's score. It's still a share of the whole diary's variance.
pub fn Remainder.score_at(self, tried: Period) -> Score {
  (winding, spread) = (Winding(@diary, tried), Spread(@diary))
  var explained = 0
  for _, wedge in @nights.group_by(it => wedges.wedge_of(winding, it.day)) {
    explained += spread.explained_by_excess(wedge.size, wedge.sum(it => it.excess))
  }

  score.of_billionths(explained)
}

// This is how lopsided the coil is. Twice a rhythm's period has two spokes, which cancel.
pub fn Remainder.pull(self, tried: Period) -> F64 {
  winding = Winding(@diary, tried)
  var x = 0.0, y = 0.0
  for night in @nights {
    angle = tau * F64(winding.place(night.day).phase) / F64(tried.units)
    x += night.excess * angle.cos()
    y += night.excess * angle.sin()
  }

  x.hypot(y)
}
