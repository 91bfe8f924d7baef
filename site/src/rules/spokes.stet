// Finds a spoke that's only a night or a few wide. The score can't tell such a rhythm from its
// fractions, since a wedge at half the period has the same share of bad nights.
import ./diary { Day, Diary, Figure, Night }
import ./period { Period, units_per_day }
import ./score { Spread }

const slots_per_night = 4

// At a shorter period, one night is a broad spoke already.
const shortest: Period = 6

// A spoke has to stand out by this many standard errors, since many thousands are tried.
const errors_needed = 4.5

// A turn is cut into slots. Its length, in a Period's units, may be between two that were scanned.
data Wheel { middle: Day, cycle: Int, slot_count: Int }

// A spoke covers `width` slots from `start`. The more of the diary it explains, the more its merit.
pub type Spoke {
  pub readonly period: Period,
  wheel: Wheel,
  start: Int,
  width: Int,
  pub readonly merit: F64,
}

// This adds up the nights in some slots, and how far each is from the diary's mean.
data Arc { count: Int = 0, excess: F64 = 0.0, squares: F64 = 0.0 }

// Each of `sums` is the arc from the top to a slot. They go round twice, so no arc is cut in two.
data Profile { slot_count: Int, sums: List<Arc> }

// Returns the best thin spoke at about this period, of those that no other period would explain.
pub fn own(diary: Diary, near: Period) -> Spoke? {
  if near < shortest { return none }
  spoke = try best(diary, near, (profile, start, width) => profile.stands_out(start, width))

  // Next to the moon or the week, it may be just a slice of a broader spoke of theirs.
  for named in [period.week, period.lunar_month] {
    is_beside = near != named and 10 * (near.units - named.units).abs() < named.units
    if is_beside
        and best(diary, named, (_, _, _) => true) is some(theirs)
        and theirs.merit > spoke.merit {
      return none
    }
  }

  spoke
}

// Returns the diary with the spoke's nights brought level with the others, on average. One that
// this would take past a billion stays as it is.
pub fn Spoke.taken_from(self, diary: Diary) -> Diary {
  height = mean_units(diary.nights.filter(night => @has(night.day)))
    - mean_units(diary.nights.filter(night => not @has(night.day)))
  diary.with_figures(diary.nights.map(night => {
    leveled = night.figure.units - height
    if @has(night.day) and leveled.abs() <= 1_000_000_000_000 {
      Figure.units(leveled)
    } else {
      night.figure
    }
  }))
}

// Returns the days from one turn's nights to the next's, by the line that fits them best.
pub fn Spoke.spacing(self, diary: Diary) -> F64 {
  days = diary.nights.map(night => night.day).filter(day => @has(day))
  turns = days.map(day => (F64((day - days[0]) * units_per_day) / F64(@wheel.cycle)).round())
  middle = turns.sum() / F64(turns.size)
  var rise = 0.0, run = 0.0
  for i, turn in turns {
    rise += (turn - middle) * F64(days[i] - days[0])
    run += (turn - middle).powi(2)
  }

  if run == 0.0 { period.days(@period) } else { rise / run }
}

fn mean_units(nights: [Night]) -> Int { nights.sum(night => night.figure.units) / nights.size }

pub fn Spoke.has(self, day: Day) -> Bool {
  (@wheel.slot_of(day) - @start).floor_mod(@wheel.slot_count) < @width
}

// A thin spoke is from one night to three wide, and a fifth of a turn at most.
fn best(diary: Diary, near: Period, will_do: fn(Profile, Int, Int) -> Bool) -> Spoke? {
  // The moon and the week get the credit, unless another period fits far better.
  favor = if period.is_named(near) { 1.5 } else { 1.0 }
  slot_count = near.units * slots_per_night / units_per_day
  widest = min(3 * slots_per_night, slot_count / 5)
  spread = Spread(diary)
  var found: Spoke? = none
  for cycle in cycles_near(diary, near) {
    wheel = Wheel { middle: (diary.first_day() + diary.last_day()) / 2, cycle, slot_count }
    profile = Profile(diary, spread, wheel)
    for width in slots_per_night..=widest {
      for start in 0..slot_count {
        arc = profile.arc(start, width)
        if arc.count < period.cycles_needed { continue }
        merit = favor * arc.explained()
        if merit > (found?.merit else 0.0) and will_do(profile, start, width) {
          found = Spoke { period: near, wheel, start, width, merit }
        }
      }
    }
  }

  found
}

// Each step twists the coil by half a night from end to end. A peak of the scan may be a quarter of
// a turn out, and the real moon a night either way.
fn cycles_near(diary: Diary, near: Period) -> List<Int> {
  step = near.units / (2 * diary.span())
  reach = if period.is_named(near) { 4 } else { near.units / (2 * units_per_day) }
  List.filled_by(2 * reach + 1, i => near.units + (i - reach) * step)
}

fn Wheel.slot_of(self, day: Day) -> Int {
  ((day - @middle) * units_per_day).floor_mod(@cycle) * @slot_count / @cycle
}

fn Profile.new(diary: Diary, spread: Spread, wheel: Wheel) -> Profile {
  var slots = List.filled(wheel.slot_count, Arc {})
  for night in diary.nights {
    (slot, excess) = (wheel.slot_of(night.day), spread.excess(night))
    slots[slot] = slots[slot].plus(Arc { count: 1, excess, squares: excess * excess })
  }

  var sums: List<Arc> = [Arc {}]
  for i, slot in slots + slots { sums.push(sums[i].plus(slot)) }
  Profile { slot_count: wheel.slot_count, sums }
}

fn Profile.arc(self, start: Int, width: Int) -> Arc {
  from = start.floor_mod(@slot_count)
  (before, through) = (@sums[from], @sums[from + width])
  Arc {
    count: through.count - before.count,
    excess: through.excess - before.excess,
    squares: through.squares - before.squares,
  }
}

// A spoke isn't thin if the nights beside it are like its own. Nor is it this period's if the
// nights half a turn on are, or those at each third of a turn, and so on.
fn Profile.stands_out(self, start: Int, width: Int) -> Bool {
  spoke = @arc(start, width)
  (before, after) =
    (@arc(start - slots_per_night, slots_per_night), @arc(start + width, slots_per_night))
  if not (spoke.dwarfs(before) and spoke.dwarfs(after) and @is_clear(spoke, before.plus(after))) {
    return false
  }

  for parts in 2..=@slot_count / width {
    // A part of a turn isn't a whole number of nights, so they may be half a night to either side.
    for nudge in -slots_per_night / 2..=slots_per_night / 2 {
      var others = Arc {}
      for part in 1..parts {
        others = others.plus(@arc(start + part * @slot_count / parts + nudge, width))
      }

      if not (spoke.dwarfs(others) and @is_clear(spoke, others)) { return false }
    }
  }

  true
}

// Says whether a spoke differs from other nights by more than chance would. Its own scatter counts
// too, so that a freak night or two can't make one.
fn Profile.is_clear(self, spoke: Arc, others: Arc) -> Bool {
  whole = @sums[@slot_count]
  noise = (whole.squares - spoke.explained()) / F64(whole.count)
  scatter = (spoke.squares - spoke.explained()) / F64(spoke.count - 1)
  variance = max(noise, scatter) / F64(spoke.count) + noise / F64(others.count)
  (spoke.mean() - others.mean()).powi(2) > errors_needed.powi(2) * variance
}

fn Arc.mean(self) -> F64 { @excess / F64(@count) }

fn Arc.explained(self) -> F64 { @excess * @mean() }

fn Arc.dwarfs(self, other: Arc) -> Bool { other.count > 0 and other.mean() / @mean() < 0.5 }

fn Arc.plus(self, other: Arc) -> Arc {
  Arc {
    count: @count + other.count,
    excess: @excess + other.excess,
    squares: @squares + other.squares,
  }
}
