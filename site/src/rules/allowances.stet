// What a sleeper asks the test to allow for. The diary itself is never altered.
import ./diary { Day, Diary, Night }

pub const most_changes = 5

pub type Allowance = aside(first: Day, last: Day) | change(on: Day) | week

pub type Refusal =
  | backward
  | nothing_recorded
  | nothing_left
  | too_many
  | repeated
  | too_early
  | too_late

pub fn Allowance.sets_aside(self, day: Day) -> Bool {
  self is :aside(first, last) and first <= day <= last
}

// A diary, with the allowances that are in force on it, in the order that they were made.
pub type Study { pub readonly recorded: Diary, pub readonly allowances: List<Allowance> }
  claim any night in @recorded.nights { not is_in_a_run(@allowances, night.day) }
  claim @allowances.count(it => it is :change(_)) <= 5
  claim every it in @allowances { fits(it, @recorded) }
  claim every later in 0..@allowances.size {
    every earlier in 0..later { @allowances[earlier] != @allowances[later] }
  }

spec fn is_in_a_run(allowances: [Allowance], day: Day) -> Bool {
  any it in allowances { it is :aside(first, last) and first <= day <= last }
}

spec fn fits(allowance: Allowance, recorded: Diary) -> Bool {
  match allowance {
    :aside(first, last) => any night in recorded.nights { first <= night.day <= last }
    :change(on) => recorded.first_day() < on <= recorded.last_day()
    :week => true
  }
}

// Takes the wanted allowances in order, and leaves out any that's refused.
pub fn Study.new(recorded: Diary, wanted: [Allowance]) -> Study {
  claim result.recorded == recorded
  claim every it in result.allowances { wanted.has(it) }

  var study = Study { recorded, allowances: [] }
  for allowance in wanted {
    if study.refusal(allowance) is none and not study.allowances.has(allowance) {
      study.allowances.push(allowance)
    }
  }

  study
}

pub fn Study.refusal(self, wanted: Allowance) -> Refusal? {
  claim (result is none) == (fits(wanted, @recorded) and @has_room_for(wanted))

  match wanted {
    :aside(first, last) if last < first => :backward
    :aside(_, _) if not @recorded.nights.any(it => wanted.sets_aside(it.day)) => :nothing_recorded
    :aside(_, _) if @recorded.nights.all(it => wanted.sets_aside(it.day) or @is_aside(it.day)) =>
      :nothing_left
    :change(_) if @allowances.has(wanted) => :repeated
    :change(_) if @allowances.count(it => it is :change(_)) >= most_changes => :too_many
    :change(on) if on <= @recorded.first_day() => :too_early
    :change(on) if on > @recorded.last_day() => :too_late
    else => none
  }
}

spec fn Study.has_room_for(self, wanted: Allowance) -> Bool {
  match wanted {
    :aside(first, last) => any night in @recorded.nights {
      not (first <= night.day <= last) and not is_in_a_run(@allowances, night.day)
    }
    :change(_) => not @allowances.has(wanted) and @allowances.count(it => it is :change(_)) < 5
    :week => true
  }
}

fn Study.is_aside(self, day: Day) -> Bool { @allowances.any(it => it.sets_aside(day)) }

// Returns the nights that have a say, with their recorded figures.
pub fn Study.in_play(self) -> Diary {
  claim never panics
  claim result.nights == @recorded.nights.filter(night => not is_in_a_run(@allowances, night.day))

  @recorded.without(day => @is_aside(day)) else panic("a night is always left in play")
}

pub fn Study.set_aside(self) -> List<Night> {
  claim result == @recorded.nights.filter(night => is_in_a_run(@allowances, night.day))

  // Each recorded night is either here or in play, and no missing night is in either.
  claim is_permutation(result + @in_play().nights, @recorded.nights)

  @recorded.nights.filter(night => @is_aside(night.day))
}
