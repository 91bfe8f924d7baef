import /site/src/rules/helpers { day_of }

test "a date that's clear is read in either order" {
  text = each(
    "2026-03-05",
    " 2026/3/5 ",
    "2026-03-05T23:10:00+01:00",
    "2026-03-05 11:10 PM",
    "2026-03-05:",
    "5 Mar 2026",
    "5-Mar-26",
    "Thursday, March 5th, 2026",
    "Thu 5 March 2026",
  )
  expect read(text, each(Order.day_first, Order.month_first)) == day_of("2026-03-05")
}

test "the order settles a date that's all numbers" {
  expect read("3/4/2026", :day_first) == day_of("2026-04-03")
  expect read("03.04.26", :month_first) == day_of("2026-03-04")
  expect read("13/4/2026", :month_first) is none
}

test "anything else isn't a date" {
  text = each("", "date", "7.5", "2026-02-30", "Mar 5", "Mar 5 45", "2026-03-05 7", "0226-03-05")
  expect read(text, :day_first) is none
}

test "no text makes it panic" (text: Text, order: Order) {
  expect (read(text, order) else 0) < day_of("2200-01-01")
}
