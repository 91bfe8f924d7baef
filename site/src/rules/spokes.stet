// Fits a period's spoke: the one run of nights in each turn that differs most from the others. The
// score can't tell a rhythm from its neighbors, fractions or multiples, since its wedges are coarse
// and fixed. A spoke has edges of its own, so it fits best at the rhythm's own period.
import ./diary { Day, Diary }
import ./period { Period, units_per_day }
import ./remainder { Leftover, Remainder }
import ./sweep

const slots_per_night = 8

// The work grows with the square of this.
const most_slots = 360

// The real moon can be a night early at one end of a diary, and a night late at the other.
const moons_leeway = 2

// Thousands of spokes are tried, so chance alone gives some of them a few times the noise in merit.
// These are how many times it takes to be believed.
const to_be_clear = 40.0
const to_outdo_a_suspect = 16.0
const to_outdo_whole_days = 10.0
const to_outdo_the_peak = 4.0

// A turn is cut into slots. Its length, in a Period's units, may be between two that were scanned.
data Wheel { middle: Day, cycle: Int, slot_count: Int }

// A spoke covers `width` slots from `start`, and its nights are `height` above the others. Its
// merit is the sum of squares that this explains, and its noise is the variance that's left.
pub type Spoke {
  pub readonly period: Period,
  wheel: Wheel,
  start: Int = 0,
  width: Int = 0,
  height: F64 = 0.0,
  pub readonly merit: F64 = 0.0,
  noise: F64 = 0.0,
}

// This adds up the nights in some slots, and how far each is from the diary's mean.
data Arc { count: Int = 0, excess: F64 = 0.0, squares: F64 = 0.0 }

// Returns the best spoke at about this period. It's empty if no spoke explains anything.
pub fn best(rest: Remainder, near: Period) -> Spoke {
  all = cycles_near(rest.diary, near).map(cycle => best_at(rest, near, cycle))
  all.max_by(it => it.merit + it.head_start() * it.noise) else panic("the period itself is tried")
}

// Of cycles that fit about as well, a whole number of days wins, and then the period itself.
fn Spoke.head_start(self) -> F64 {
  if @cycle() % units_per_day == 0 { return to_outdo_whole_days }
  if @cycle() == @period.units { to_outdo_the_peak } else { 0.0 }
}

pub fn Spoke.cycle(self) -> Int { @wheel.cycle }

pub fn Spoke.has(self, day: Day) -> Bool {
  (@wheel.slot_of(day) - @start).floor_mod(@wheel.slot_count) < @width
}

pub fn Spoke.height_on(self, day: Day) -> F64 {
  if @has(day) { @height } else { 0.0 }
}

// Returns the same spoke, with the height and the merit that it has in another remainder.
pub fn Spoke.measured_in(self, rest: Remainder) -> Spoke {
  if @width == 0 { return self }
  var arc = Arc {}
  for night in rest.nights.filter(it => @has(it.day)) { arc = arc.plus(Arc(night)) }
  @holding(arc, rest.nights.size, rest.squares())
}

// A thin spoke is three nights wide at most, and a fifth of a turn.
pub fn Spoke.is_thin(self) -> Bool {
  @width * @period.units <= 3 * units_per_day * @wheel.slot_count
    and 5 * @width <= @wheel.slot_count
}

pub fn Spoke.is_clear(self) -> Bool { @merit > to_be_clear * @noise }

// Says whether this can be told from the spoke of the moon or the week, which is close by. Even
// with no noise it has to be a little better, since a spoke's edges are never quite exact.
pub fn Spoke.outdoes(self, suspect: Spoke, rest: Remainder) -> Bool {
  nights_gained =
    period.turns(rest.diary, @period) * (period.days(@period) - period.days(suspect.period))
  nights_gained.abs() > F64(moons_leeway)
    and @merit - suspect.merit > max(to_outdo_a_suspect * suspect.noise, suspect.merit / 14.0)
    and (@is_thin() or rest.pull(@period) > rest.pull(suspect.period))
}

// Each step twists the coil by half a night from end to end. A peak of the scan may be a quarter of
// a turn out, and the whole numbers of days round it are tried too.
fn cycles_near(diary: Diary, near: Period) -> List<Int> {
  if near == period.week { return [near.units] }
  step = near.units / (2 * diary.span())
  is_moon = near == period.lunar_month
  reach = if is_moon { 2 * moons_leeway } else { near.units / (2 * units_per_day) }
  stepped = List.filled_by(2 * reach + 1, i => near.units + (i - reach) * step)
  if is_moon { return stepped }
  whole = Set.of(stepped.map(it => period.nearest((F64(it) / F64(units_per_day)).round()))).keys()
  stepped + whole.filter(it => sweep.drift(diary, near, it) < 0.5).map(it => it.units)
}

// A spoke is from one night wide to half a turn, since a wider one is a narrower one upside down.
fn best_at(rest: Remainder, near: Period, cycle: Int) -> Spoke {
  slot_count = min(near.units * slots_per_night / units_per_day, most_slots)
  one_night = (slot_count * units_per_day + near.units / 2) / near.units
  wheel = Wheel { middle: (rest.diary.first_day() + rest.diary.last_day()) / 2, cycle, slot_count }
  var slots = List.filled(slot_count, Arc {})
  for night in rest.nights {
    slot = wheel.slot_of(night.day)
    slots[slot] = slots[slot].plus(Arc(night))
  }

  (count, squares) = (rest.nights.size, rest.squares())
  var found = Spoke { period: near, wheel }
  for start in 0..slot_count {
    var arc = Arc {}
    for width in 1..=(slot_count + 1) / 2 {
      arc = arc.plus(slots[(start + width - 1) % slot_count])
      if width >= one_night
          and min(arc.count, count - arc.count) >= period.cycles_needed
          and arc.height(count) * arc.excess > found.merit {
        found = Spoke { period: near, wheel, start, width }.holding(arc, count, squares)
      }
    }
  }

  found
}

// Its own scatter counts as noise too, so that a freak night or two can't make a spoke. There's
// always a trace of noise, so that a float's last digits don't break a tie.
fn Spoke.holding(self, arc: Arc, count: Int, squares: F64) -> Spoke {
  height = arc.height(count)
  merit = height * arc.excess
  noise = max(arc.variance(), max(squares - merit, squares / 1e6) / F64(count))
  Spoke { ..self, height, merit, noise }
}

fn Wheel.slot_of(self, day: Day) -> Int {
  ((day - @middle) * units_per_day).floor_mod(@cycle) * @slot_count / @cycle
}

fn Arc.new(night: Leftover) -> Arc {
  Arc { count: 1, excess: night.excess, squares: night.excess.powi(2) }
}

// This is how far the arc's nights are above the others, of so many in all.
fn Arc.height(self, of: Int) -> F64 { @excess / F64(@count) + @excess / F64(of - @count) }

fn Arc.variance(self) -> F64 { (@squares - @excess.powi(2) / F64(@count)) / F64(@count - 1) }

fn Arc.plus(self, other: Arc) -> Arc {
  Arc {
    count: @count + other.count,
    excess: @excess + other.excess,
    squares: @squares + other.squares,
  }
}
