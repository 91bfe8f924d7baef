// Fits a period's spoke: the one run of nights in each turn that differs most from the others. The
// score can't tell a rhythm from its neighbors, fractions or multiples, since its wedges are coarse
// and fixed. A spoke has edges of its own, so it fits best at the rhythm's own period.
import ./diary { Day, Diary }
import ./period { Period, units_per_day }
import ./remainder { Remainder }
import ./sweep
import ./tuning

const slots_per_night = 8

// The work grows with the square of this.
const most_slots = 360

// A turn is cut into slots. Its length, in a Period's units, may be between two that were scanned.
data Wheel { middle: Day, cycle: Int, slot_count: Int }

// A spoke covers `width` slots from `start`, and its nights are `height` above the others. Its
// merit is the sum of squares that this explains, and its noise is the variance that's left.
pub type Spoke {
  pub readonly period: Period,
  wheel: Wheel,
  start: Int = 0,
  width: Int = 0,
  height: F64 = 0.0,
  pub readonly merit: F64 = 0.0,
  noise: F64 = 0.0,
}

// Returns the best spoke at about this period. It's empty if no spoke explains anything.
pub fn best(rest: Remainder, near: Period) -> Spoke {
  all = cycles_near(rest.diary, near).map(cycle => best_at(rest, near, cycle))
  all.max_by(it => it.merit + it.head_start() * it.noise) else panic("the period itself is tried")
}

// Of cycles that fit about as well, a whole number of days wins, and then the period itself.
fn Spoke.head_start(self) -> F64 {
  if @cycle() % units_per_day == 0 { return tuning.to_outdo_whole_days }
  if @cycle() == @period.units { tuning.to_outdo_the_peak } else { 0.0 }
}

pub fn Spoke.cycle(self) -> Int { @wheel.cycle }

pub fn Spoke.has(self, day: Day) -> Bool {
  (@wheel.slot_of(day) - @start).floor_mod(@wheel.slot_count) < @width
}

pub fn Spoke.height_on(self, day: Day) -> F64 {
  if @has(day) { @height } else { 0.0 }
}

// Returns the same spoke, with the height, merit and noise that it has in this remainder.
pub fn Spoke.measured_in(self, rest: Remainder) -> Spoke {
  if @width == 0 { return self }
  inside = rest.nights.filter(it => @has(it.day)).map(it => it.excess)
  (count, all, excess) = (F64(inside.size), F64(rest.nights.size), inside.sum())
  height = excess / count + excess / (all - count)
  merit = height * excess

  // Its own scatter counts as noise too, so that a freak night or two can't make a spoke. There's
  // always a trace of noise, so that a float's last digits don't break a tie.
  scatter = inside.sum(it => (it - excess / count).powi(2)) / (count - 1.0)
  squares = rest.squares()
  Spoke { ..self, height, merit, noise: max(scatter, max(squares - merit, squares / 1e6) / all) }
}

pub fn Spoke.is_thin(self) -> Bool {
  @width * @period.units <= tuning.thin_nights * units_per_day * @wheel.slot_count
    and tuning.thin_parts * @width <= @wheel.slot_count
}

pub fn Spoke.is_clear(self) -> Bool { @merit > tuning.to_be_clear * @noise }

// Says whether this can be told from the spoke of the moon or the week, which is close by.
pub fn Spoke.outdoes(self, suspect: Spoke, rest: Remainder) -> Bool {
  nights_gained =
    period.turns(rest.diary, @period) * (period.days(@period) - period.days(suspect.period))
  if nights_gained.abs() <= F64(tuning.moons_leeway) { return false }

  lead_needed =
    max(tuning.to_outdo_a_suspect * suspect.noise, suspect.merit / tuning.edge_error_parts)
  @merit - suspect.merit > lead_needed
    and (@is_thin() or rest.pull(@period) > rest.pull(suspect.period))
}

// Each step twists the coil by half a night from end to end. A peak of the scan may be a quarter of
// a turn out, and the whole numbers of days round it are tried too.
fn cycles_near(diary: Diary, near: Period) -> List<Int> {
  if near == period.week { return [near.units] }
  step = near.units / (2 * diary.span())
  is_moon = near == period.lunar_month
  reach = if is_moon { 2 * tuning.moons_leeway } else { near.units / (2 * units_per_day) }
  stepped = List.filled_by(2 * reach + 1, i => near.units + (i - reach) * step)
  if is_moon { return stepped }
  whole = Set.of(stepped.map(it => period.nearest((F64(it) / F64(units_per_day)).round()))).keys()
  stepped
    + whole.filter(it => sweep.drift(diary, near, it) < tuning.whole_days_drift).map(it => it.units)
}

// A spoke is from one night wide to half a turn, since a wider one is a narrower one upside down.
fn best_at(rest: Remainder, near: Period, cycle: Int) -> Spoke {
  slot_count = min(near.units * slots_per_night / units_per_day, most_slots)
  one_night = (slot_count * units_per_day + near.units / 2) / near.units
  wheel = Wheel { middle: (rest.diary.first_day() + rest.diary.last_day()) / 2, cycle, slot_count }
  (counts, totals) = wheel.running_sums(rest)
  (all, fewest) = (F64(rest.nights.size), F64(period.cycles_needed))
  var merit = 0.0, start = 0, width = 0
  for from in 0..slot_count {
    for to in from + one_night..=from + (slot_count + 1) / 2 {
      (count, excess) = (counts[to] - counts[from], totals[to] - totals[from])
      balance = count * (all - count) / all
      if excess * excess > merit * balance and count >= fewest and all - count >= fewest {
        (merit, start, width) = (excess * excess / balance, from, to - from)
      }
    }
  }

  Spoke { period: near, wheel, start, width }.measured_in(rest)
}

// Counts the nights before each slot, and adds up their excess. It goes round twice, so that no
// spoke is cut in two.
fn Wheel.running_sums(self, rest: Remainder) -> (List<F64>, List<F64>) {
  var counts = List.filled(2 * @slot_count + 1, 0.0), totals = List.filled(2 * @slot_count + 1, 0.0)
  for night in rest.nights {
    slot = @slot_of(night.day)
    for after in [slot + 1, slot + 1 + @slot_count] {
      counts[after] += 1.0
      totals[after] += night.excess
    }
  }

  for slot in 1..counts.size {
    counts[slot] += counts[slot - 1]
    totals[slot] += totals[slot - 1]
  }

  (counts, totals)
}

fn Wheel.slot_of(self, day: Day) -> Int {
  ((day - @middle) * units_per_day).floor_mod(@cycle) * @slot_count / @cycle
}
