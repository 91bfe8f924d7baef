import test_tabs { BrowserTab, TestColor, css, open_tab, role, wait }
import ./page_helpers {
  color, face, in_force, key_ends, mark_change, moon_card, nightly, open_with_diary, pixel, point,
  read_night, rising, set_aside, typed_out, week_card, week_switch, wind_to, written,
}

with test_tabs

const with_a_typo = "2026-03-02 7\n2026-03-03 6\n2026-03-04 75\n2026-03-06 8"

fn take_back(tab: BrowserTab, allowance: Str) {
  tab.click("Take back: {allowance}")
  wait(100ms)
}

// Returns the opacity of a night's middle, and the most along its outer edge, at 7 days a turn.
fn opacities(tab: BrowserTab, angle: F64, night: Int, span: Int) -> (Int, Int) {
  pitch = 0.45 / (F64(span) / 7.0 + 1.0)
  radius = 0.19 + pitch * ((F64(night) + 0.5) / 7.0 + 0.5)
  edge =
    List.filled_by(5, step => Int(color(tab, angle, radius + pitch * 0.43 - 0.002 * F64(step)).a))
  (Int(color(tab, angle, radius + pitch * 0.2).a), edge.max() else 0)
}

test "a night that's set aside is counted apart, averaged nowhere, and still read" {
  set_time_limit(2m)
  tab = open_with_diary(with_a_typo)
  set_aside(tab, "2026-03-04", "2026-03-04")
  expect tab.texts(css(".about"))[0]
    .ends_with("3 nights in play from 2 Mar 2026 to 6 Mar 2026, with 1 missing and 1 set aside.")
  expect tab.texts(css("{week_card} .value")) == ["7.00", "6.00", "–", "–", "8.00", "–", "–"]
  expect tab.texts(css(".in-force li, .in-force p"))
    == ["With no allowances, it's too soon to judge the moon.", "4 Mar 2026 set aside"]
  expect read_night(tab, 2) == "Wednesday 4 Mar 2026: 75, set aside"
  expect read_night(tab, 3) == "Thursday 5 Mar 2026: not recorded"
  expect read_night(tab, 4) == "Friday 6 Mar 2026: 8"
  expect key_ends(tab) == ["6.00", "8.00"]
}

// The full moon is on the night of 3 March, which goes at the top.
test "a night that's set aside is hollow in its own place, even at the diary's end or in a shuffle" {
  set_time_limit(2m)
  tab = open_with_diary(with_a_typo)
  hollow = each(2, 0)
  set_aside(tab, "2026-03-0{hollow + 2}", "2026-03-0{hollow + 2}")
  wind_to(tab, 7.0)
  if hollow == 0 { tab.click("Shuffle") }
  for night in 0..5 {
    (inside, edge) = opacities(tab, F64(night - 1) / 7.0, night, 5)
    expect inside == if night == hollow or night == 3 { 0 } else { 255 }
    expect (edge > 100) == (night != 3)
  }
}

test "a run is refused with its reason" {
  set_time_limit(2m)
  tab = open_with_diary(with_a_typo)
  set_aside(tab, "2026-03-04", "2026-03-04")
  set_aside(tab, "2026-03-06", "2026-03-02")
  expect tab.is_visible("That run ends before it begins.")
  set_aside(tab, "2026-03-05", "2026-03-05")
  expect tab.is_visible("That run holds no recorded night.")
  set_aside(tab, "2026-03-02", "2026-03-06")
  expect tab.is_visible("That would leave no night in play.")
  set_aside(tab, "2026-03-02", "")
  expect tab.is_visible("Give a first and a last night.")
  expect in_force(tab) == ["4 Mar 2026 set aside"]
}

test "nights that are set aside make a break, or shorten the diary, as missing ones do" {
  set_time_limit(2m)
  tab = open_with_diary(nightly("2026-01-01", "2026-03-30"))
  set_aside(tab, "2026-01-31", "2026-02-13")
  expect tab.texts(css(".verdict h2")) == ["No clear sign of the moon."]
  set_aside(tab, "2026-02-10", "2026-02-14")
  expect tab.has_text(css(".about"), "none missing and 15 set aside.")
  expect tab.has_text(css(".reasons"), "this diary needs 15 more.")
  expect tab.texts(css(".in-force p")) == ["With no allowances, the moon beats 0 of 200 shuffles."]
  take_back(tab, "31 Jan 2026 to 13 Feb 2026 set aside")
  expect tab.has_text(css(".about"), "none missing and 5 set aside.")
  expect tab.texts(css(".verdict h2")) == ["No clear sign of the moon."]
  take_back(tab, "10 Feb 2026 to 14 Feb 2026 set aside")
  set_aside(tab, "2026-01-01", "2026-01-01")
  expect tab.has_text(css(".reasons"), "this diary needs 1 more.")
}

test "setting some weeks aside doesn't turn the moon into a trend" {
  set_time_limit(2m)

  // These count from 5 January, so the first run is of 1 to 5 January.
  later = written(147, night => if [-4, 25, 55, 84, 114, 143].any(run => 0 <= night - run < 5) {
    5
  } else {
    7
  })

  tab = open_with_diary(later + "2026-01-01,5\n2026-01-02,5\n2026-01-03,5\n2026-01-04,5")
  set_aside(tab, "2026-02-04", "2026-02-28")
  expect tab.texts(css(".verdict h2")) == ["It looks like the moon."]
}

fn restless(night: Int) -> Int {
  night * night % 17 + if night % 7 == 1 { 20 } else { 0 }
}

// Leaving out the first 40 nights moves the pivot of the wedges from one full moon to the next.
test "the findings, the readout and the rim are as if the nights were missing" {
  set_time_limit(2m)
  tab = open_with_diary(written(140, night => if night < 40 { none } else { restless(night) }))
  wind_to(tab, 7.0)
  shown = css(".verdict h2, .reasons, .duel, .ranking, .readout, .legend")
  (said, tuesday) = (tab.texts(shown), color(tab, -1.0 / 7.0, 0.658))
  tab.paste(css("h1"), written(140, night => if night < 40 { 500 } else { restless(night) }))
  tab.click("Wind it up")
  set_aside(tab, "2026-01-05", "2026-02-13")
  expect tab.texts(shown) == said

  // Wednesday 1 April was at the top, and now Tuesday 3 March is.
  expect color(tab, 0.0, 0.658) == tuesday and tuesday.r > 240
}

test "a verdict is never shown beside other allowances than its own" {
  set_time_limit(2m)
  tab = open_tab("/")
  wait(100ms)
  set_aside(tab, "2026-03-01", "2026-03-10")
  set_aside(tab, "2026-03-02", "2026-03-09")

  // This one leaves the same nights in play.
  tab.click("Take back: 2 Mar 2026 to 9 Mar 2026 set aside")
  expect tab.texts(css(".verdict h2, .in-force li, .in-force p, .duel"))
    == ["Shuffling 200 diaries…", "1 Mar 2026 to 10 Mar 2026 set aside"]
  expect tab.is_focused(css(".verdict"))
}

type Way = pointer | touch | keyboard

test "the night that's being read can be set aside by pointer, touch or keyboard" {
  set_time_limit(2m)
  tab = open_with_diary(with_a_typo)
  wind_to(tab, 7.0)
  match each(Way.pointer, Way.touch, Way.keyboard) {
    :pointer => {
      point(tab, 1.0 / 7.0, 0.415)
      tab.pointer_down()
      tab.pointer_up()

      // The pointer crosses another night on its way to the button.
      point(tab, 3.0 / 7.0, 0.49)
      expect tab.has_text(css(".readout"), "Friday 6 Mar 2026")
      tab.click("Set 4 Mar 2026 aside")
    }
    :touch => {
      (x, y) = pixel(tab, 1.0 / 7.0, 0.415)
      tab.finger_down(face, x, y)
      tab.finger_up()
      tab.tap("Set 4 Mar 2026 aside")
    }
    :keyboard => {
      _ = read_night(tab, 2)
      tab.press("tab")
      tab.press("enter")
      expect tab.is_focused(face) and tab.has_text(css(".readout"), "4 Mar 2026: 75, set aside")
    }
  }

  expect in_force(tab) == ["4 Mar 2026 set aside"] and tab.count(css(".picked")) == 0
}

test "only a night in play is offered, until Escape or a turn of the dial" {
  tab = open_with_diary(with_a_typo)
  _ = read_night(tab, 3)
  expect tab.count(css(".picked")) == 0
  tab.press("shift+right")
  expect tab.texts(css(".picked")) == ["Set 6 Mar 2026 aside"]
  tab.press(each("escape", "right"))
  expect tab.count(css(".picked")) == 0
}

test "a figure that's far out is pointed out, and stays in play until it's set aside" {
  text = typed_out("2026-01-01", "2026-03-30", night => match night {
    40 => 75
    50 => 0
    else => 6 + night % 2 * 2
  })

  tab = open_with_diary(text)
  expect tab.texts(css(".outliers span")) == ["10 Feb 2026: 75"] and in_force(tab).is_empty()
  expect tab.has_text(css(".about"), "89 nights from 1 Jan 2026 to 30 Mar 2026, with none missing.")
  tab.click("Set aside 10 Feb 2026")
  expect tab.texts(css(".outliers span")) == ["20 Feb 2026: 0"]
  tab.click("Set aside 20 Feb 2026")
  expect tab.count(css(".outliers")) == 0
  expect in_force(tab) == ["10 Feb 2026 set aside", "20 Feb 2026 set aside"]
}

test "a change levels the figures that are averaged, and a night reads both of its own" {
  set_time_limit(2m)
  tab = open_with_diary(rising)
  mark_change(tab, "2026-03-05")
  expect tab.texts(css("{week_card} .value"))
    == ["6.50", "7.50", "8.50", "6.50", "7.50", "8.50", "–"]
  set_aside(tab, "2026-03-07", "2026-03-07")
  expect tab.texts(css("{week_card} .value")) == ["6.00", "7.00", "8.00", "6.50", "7.50", "–", "–"]
  expect read_night(tab, 3) == "Thursday 5 Mar 2026: 8, adjusted to 6.5"
  expect in_force(tab) == ["Change on 5 Mar 2026", "7 Mar 2026 set aside"]
}

test "a change is marked on the coil, which is colored and shuffled by the adjusted figures" {
  set_time_limit(2m)
  tab = open_with_diary(rising)
  wind_to(tab, 7.0)
  (pitch, mark) = (0.45 * 7.0 / 13.0, TestColor { r: 141, g: 255, b: 122, a: 255 })
  mark_change(tab, "2026-03-05")
  expect color(tab, 1.5 / 7.0, 0.19 + pitch * (3.0 / 7.0 + 0.5)) == mark
  if each(false, true) { tab.click("Shuffle") }
  reds = List.filled_by(
    6,
    night => Int(
      color(tab, (F64(night) - 0.7) / 7.0, 0.19 + pitch * ((F64(night) + 0.8) / 7.0 + 0.5)).r
    ),
  )
  expect reds.sorted() == [40, 40, 160, 160, 255, 255]
  take_back(tab, "Change on 5 Mar 2026")
  expect color(tab, 1.5 / 7.0, 0.19 + pitch * (3.0 / 7.0 + 0.5)) != mark
}

test "a change is refused with its reason" {
  set_time_limit(2m)
  tab = open_with_diary("2026-03-02 5\n2026-03-09 7")
  mark_change(tab, "2026-03-05")
  for (date, reason) in [
    ("2026-03-02", "A change has to come after the first recorded night, 2 Mar 2026."),
    ("2026-03-10", "A change can't come after the last recorded night, 9 Mar 2026."),
    ("2026-03-05", "A change is already marked on that date."),
    ("", "Give the first night of the new habit."),
  ] {
    mark_change(tab, date)
    expect tab.is_visible(reason)
  }

  for date in [9, 3, 4, 6, 7] { mark_change(tab, "2026-03-0{date}") }
  expect tab.is_visible("You can mark 5 changes at most. Take one back first.")
  expect in_force(tab) == [5, 9, 3, 4, 6].map(date => "Change on {date} Mar 2026")
}

const week_offer = role(:button, "Allow for the week")

test "the week's card has its averages from after the changes, and before it's allowed for" {
  set_time_limit(2m)
  tab = open_with_diary("2026-03-02 4\n2026-03-03 8\n2026-03-09 6\n2026-03-10 10\n2026-03-16 8")
  tab.click(week_switch)
  wait(100ms)
  expect tab.texts(css("{week_card} header")) == ["The week Allowed for"]
  expect tab.texts(css("{week_card} .value"))[..2] == ["6.00", "9.00"]
  expect read_night(tab, 0) == "Monday 2 Mar 2026: 4, adjusted to 5.2"
  mark_change(tab, "2026-03-09")
  expect tab.texts(css("{week_card} .value"))[..2] == ["5.87", "9.20"]
  expect read_night(tab, 0) == "Monday 2 Mar 2026: 4, adjusted to 6.533"
  take_back(tab, "Week allowed for")
  expect not tab.is_checked(week_switch) and in_force(tab) == ["Change on 9 Mar 2026"]
}

test "the verdict offers to allow for the week, which shows the night owl's moon" {
  set_time_limit(2m)
  tab = open_tab("/")
  tab.type("Diary", "The weekend night owl")
  wait(100ms)
  at_first = tab.texts(css(".findings"))
  expect tab.texts(css(".duel header")) == ["The moon Could be chance", "The week Suggested"]
  count = tab.texts(css("{moon_card} p"))[0].cut_text("which ").1 else ""
  tab.click(week_offer)
  wait(100ms)
  expect tab.texts(css(".verdict h2")) == ["It looks like the moon."]
  expect tab.texts(css(".duel header")) == ["The moon Suggested", "The week Allowed for"]
  expect tab.texts(css(".in-force li, .in-force p"))
    == ["With no allowances, the moon {count}", "Week allowed for"]
  expect tab.texts(css(".ranking tbody tr")).last() == "Week, 7 0.0% 0 Allowed for"
  expect tab.is_checked(week_switch) and not tab.is_visible(week_offer)
  tab.press_in(week_switch, "space")
  wait(100ms)
  expect tab.texts(css(".findings")) == at_first
}

test "the offer is made only if the week is suggested and the moon isn't" {
  set_time_limit(2m)
  (sunday, full_moon) = each((6, 6), (0, 0), (6, 0))
  is_full = List.filled_by(140, night => [-2, 27, 57, 87, 116].any(it => (night - it).abs() <= 3))
  tab = open_with_diary(
    written(
      140,
      night => (if night % 7 == 6 { sunday } else { 0 })
        + (if is_full[night] { full_moon } else { 0 }),
    )
  )
  expect tab.count(css(".duel article.suggested")) == (sunday + full_moon) / 6
  expect tab.is_visible(week_offer) == (sunday > full_moon)
}
