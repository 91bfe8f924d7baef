// The rivals score 0.01%, 0.02% and so on, up to 2%.
fn weekly(counted_span: Int, percent: Score) -> Finding {
  rival_scores = List.filled_by(rival_count, i => Score.units(rival_count - i))
  Finding { period: 7, counted_span, score: percent, rival_scores }
}

test "198 shuffles have to be beaten, and a tie doesn't count" {
  expect weekly(21, 1.99).rivals_beaten() == 198 and weekly(21, 1.99).is_suggested()
  expect weekly(21, 1.98).standing() == :like_chance
  expect score_to_beat(weekly(21, 0).rival_scores) == 1.98
}

test "no score makes up for being a night short of three cycles" {
  expect weekly(20, 100).standing() == :too_few_cycles
}

test "an echo isn't suggested" {
  expect Finding { ..weekly(50, 100), echo_of: :trend }.standing() == :echo(:trend)
}
