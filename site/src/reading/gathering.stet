// Gathers the rows' nights into a diary, and lists the rows that it leaves out.
import /site/src/rules/diary { Day, Diary, Night }
import ./measure { Measure, Reason }
import ./row { Row }

pub data LeftOut { key line: Int, reason: Reason }
pub type Outcome = ready(Diary) | no_figures | needs_first_date | too_long(first: Day, last: Day)

// Says that a diary's nights and the list of lines left out are a true account of these rows.
pub spec fn accounts_for(
  rows: [Row],
  days: [Day?],
  measure: Measure,
  nights: [Night],
  left_out: [LeftOut],
) -> Bool {
  if days.size < rows.size { return false }

  none_is_lost = every i, row in rows {
    (measure.written(row, days[i]) is some(night) and nights.has(night))
      or (any it in left_out { it.line == row.line })
      or measure.may_pass_over(row)
  }

  // So a missing night is never a zero.
  none_is_made_up = every night in nights {
    any i, row in rows { measure.written(row, days[i]) == night }
  }

  // So it won't do just to list them all.
  first_figures_are_kept = every i, row in rows {
    if measure.written(row, days[i]) is some(night) and not row.is_in_remark(measure.column) {
      nights.has(night) or any earlier in 0..i {
        measure.written(rows[earlier], days[earlier])?.day == night.day
      }
    }
  }

  none_is_lost and none_is_made_up and first_figures_are_kept
}

pub fn gather(
  rows: [Row],
  days: [Day?],
  measure: Measure,
  edit left_out: List<LeftOut>,
) -> Outcome {
  require days.size == rows.size
  claim if result is :ready(made) { accounts_for(rows, days, measure, made.nights, left_out) }

  claim every i, row in rows {
    if measure.written(row, days[i]) is not none and not row.is_in_remark(measure.column) {
      result is :ready(_) | :too_long(_, _)
    }
  }

  var nights = Map<Day, Night>()
  for i, row in rows {
    invariant every day, night in nights { night.day == day }
    invariant accounts_for(rows[..i], days, measure, nights.values(), left_out)
    invariant every done in 0..i {
      if measure.written(rows[done], days[done]) is not none
          and not rows[done].is_in_remark(measure.column) {
        nights.size > 0
      }
    }

    match measure.read(row, days[i]) {
      :missing => continue
      :left_out(reason) => left_out.push(LeftOut { line: row.line, reason })
      :recorded(night) if nights.has(night.day) =>
        left_out.push(LeftOut { line: row.line, reason: :repeated(night.day) })
      :recorded(night) => nights[night.day] = night
    }
  }

  bind(nights.values().sorted_by(night => night.day))
}

fn bind(in_order: [Night]) -> Outcome {
  proved require every later in 0..in_order.size {
    every earlier in 0..later { in_order[earlier].day < in_order[later].day }
  }

  claim never panics
  claim in_order.size == 0 or result is :ready(_) | :too_long(_, _)
  claim if result is :ready(made) { is_permutation(made.nights, in_order) }
  claim (result is :ready(_))
    == (in_order.size > 0 and in_order[in_order.size - 1].day - in_order[0].day < 3653)

  first = in_order.first() else return :no_figures
  last = in_order[in_order.size - 1]
  if last.day - first.day >= diary.longest_span { return :too_long(first.day, last.day) }
  var bound = Diary(first)
  for night in in_order[1..] {
    if not bound.record(night) { panic("the dates are all different") }
  }

  :ready(bound)
}
