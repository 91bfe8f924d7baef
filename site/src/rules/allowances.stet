// What a sleeper asks the test to allow for. The diary itself is never altered.
import json { Json }
import ./diary { Day, Diary, Night }
import ./leveling

pub const most_changes = 5

pub type Allowance = aside(first: Day, last: Day) | change(on: Day) | week
pub Allowance is Json

pub type Refusal =
  | backward
  | nothing_recorded
  | nothing_left
  | too_many
  | repeated
  | too_early
  | too_late

pub fn Allowance.sets_aside(self, day: Day) -> Bool {
  self is :aside(first, last) and first <= day <= last
}

// A diary, with the allowances that are in force on it, in the order that they were made.
pub type Study { pub readonly recorded: Diary, pub readonly allowances: List<Allowance> }
  claim any night in @recorded.nights { not is_in_a_run(@allowances, night.day) }
  claim @allowances.count(it => it is :change(_)) <= 5
  claim every it in @allowances { fits(it, @recorded) }
  claim every later in 0..@allowances.size {
    every earlier in 0..later { @allowances[earlier] != @allowances[later] }
  }

spec fn is_in_a_run(allowances: [Allowance], day: Day) -> Bool {
  any it in allowances { it is :aside(first, last) and first <= day <= last }
}

spec fn fits(allowance: Allowance, recorded: Diary) -> Bool {
  match allowance {
    :aside(first, last) => any night in recorded.nights { first <= night.day <= last }
    :change(on) => recorded.first_day() < on <= recorded.last_day()
    :week => true
  }
}

// Takes the wanted allowances in order, and leaves out any that's refused.
pub fn Study.new(recorded: Diary, wanted: [Allowance]) -> Study {
  claim result.recorded == recorded
  claim every it in result.allowances { wanted.has(it) }

  // Nothing is left out that could be made again.
  claim every it in wanted {
    result.allowances.has(it) or not (fits(it, recorded) and result.has_room_for(it))
  }

  var study = Study { recorded, allowances: [] }
  for allowance in wanted {
    if study.refusal(allowance) is none and not study.allowances.has(allowance) {
      study.allowances.push(allowance)
    }
  }

  study
}

pub fn Study.refusal(self, wanted: Allowance) -> Refusal? {
  claim (result is none) == (fits(wanted, @recorded) and @has_room_for(wanted))

  match wanted {
    :aside(first, last) if last < first => :backward
    :aside(_, _) if not @recorded.nights.any(it => wanted.sets_aside(it.day)) => :nothing_recorded
    :aside(_, _) if @recorded.nights.all(it => wanted.sets_aside(it.day) or @is_aside(it.day)) =>
      :nothing_left
    :change(_) if @allowances.has(wanted) => :repeated
    :change(_) if @allowances.count(it => it is :change(_)) >= most_changes => :too_many
    :change(on) if on <= @recorded.first_day() => :too_early
    :change(on) if on > @recorded.last_day() => :too_late
    else => none
  }
}

spec fn Study.has_room_for(self, wanted: Allowance) -> Bool {
  match wanted {
    :aside(first, last) => any night in @recorded.nights {
      not (first <= night.day <= last) and not is_in_a_run(@allowances, night.day)
    }
    :change(_) => not @allowances.has(wanted) and @allowances.count(it => it is :change(_)) < 5
    :week => true
  }
}

fn Study.is_aside(self, day: Day) -> Bool { @allowances.any(it => it.sets_aside(day)) }

// Returns the nights that have a say, with their recorded figures.
pub fn Study.in_play(self) -> Diary {
  claim never panics
  claim result.nights == @recorded.nights.filter(night => not is_in_a_run(@allowances, night.day))

  @recorded.without(day => @is_aside(day)) else panic("a night is always left in play")
}

pub fn Study.set_aside(self) -> List<Night> {
  claim result == @recorded.nights.filter(night => is_in_a_run(@allowances, night.day))

  // Each recorded night is either here or in play, and no missing night is in either.
  claim is_permutation(result + @in_play().nights, @recorded.nights)

  @recorded.nights.filter(night => @is_aside(night.day))
}

// Returns the dates that begin a new stretch.
pub fn Study.changes(self) -> List<Day> {
  claim every day: Day { result.has(day) == @allowances.has(:change(on: day)) }

  @allowances.filter_map(it => if it is :change(on) { on } else { none })
}

pub fn Study.allows_for_week(self) -> Bool { @allowances.has(:week) }

pub fn Study.levels_figures(self) -> Bool { @allows_for_week() or not @changes().is_empty() }

// Returns the nights in play, with the changes leveled but not yet the weekdays.
pub fn Study.before_week(self) -> Diary {
  claim leveling.is_leveled(result, @in_play(), day => @changes().count(change => change <= day))

  leveling.by_stretch(@in_play(), @changes())
}

// Returns the diary that's colored, shuffled, averaged and tested.
pub fn Study.adjusted(self) -> Diary {
  claim if @allowances.is_empty() { result == @recorded }
  claim if @allowances.has(:week) {
    leveling.is_leveled(result, @before_week(), day => day.floor_mod(7))
  } else {
    result == @before_week()
  }

  // No missing night gains a figure, and nor does one that's set aside.
  claim result.nights.size == @in_play().nights.size
  claim every i, night in result.nights { night.day == @in_play().nights[i].day }
  claim result.nights_outside_breaks() == @in_play().nights_outside_breaks()

  if @allows_for_week() { leveling.by_weekday(@before_week()) } else { @before_week() }
}

// So a night that's set aside has no say: it might as well have any other figure, or be missing.
pub proof fn only_nights_in_play_count(a: Study, b: Study) {
  require a.in_play() == b.in_play()
  require a.changes() == b.changes(), a.allows_for_week() == b.allows_for_week()
  claim if a.before_week() returns first and b.before_week() returns second { first == second }
  claim if a.adjusted() returns first and b.adjusted() returns second { first == second }
}
