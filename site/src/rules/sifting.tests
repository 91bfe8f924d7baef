import ./helpers { daily }

fn change(on: Int) -> Allowance { :change(on: on) }

test "undoing an edit puts the dropped allowances back in the order that they were made" {
  made = [change(8), :week, change(2), change(9)]
  sifted = Sifting(daily(5, _ => 7), made)
  expect sifted.kept == [:week, change(2)] and sifted.dropped() == [change(8), change(9)]
  expect sifted.restored(sifted.kept) == made
  expect sifted.restored([change(2), change(3)]) == [change(8), change(2), change(9), change(3)]
}
