import test_tabs { BrowserTab, css }
import ./page_helpers { color, face, open_with_diary, pixel, point, week_card, wind_to, written }
import ./rules/helpers { diary_of }
import ./rules/scan { Scan }

with test_tabs

// Sundays are 9, but for one that's missing. The other nights are 1, 2, 3 and 4 in successive
// weeks.
fn four_weeks() -> BrowserTab {
  tab = open_with_diary(written(28, night => if night == 13 {
    none
  } else if night % 7 == 6 {
    9
  } else {
    night / 7 + 1
  }))

  wind_to(tab, 7.0)
  tab
}

// The last night is a full moon, so Sundays are at the top. This is just to the right of it.
fn sunday(week: Int) -> F64 { 0.19 + 0.09 * (F64(week) + 1.47) }

fn said(tab: BrowserTab) -> Text { tab.texts(css(".readout"))[0] }

test "the readout has the score at the dial's period, if there are three cycles" {
  tab = four_weeks()

  // The squares about the mean add up to 142.67, of which 30 are within the weekdays.
  expect said(tab) == "This winding scores 79.0%, which beats 200 of 200 shuffles. Suggested."
  wind_to(tab, 3.5)
  expect said(tab).starts_with("This winding scores 79.0%") and not said(tab).contains("Suggested")
  wind_to(tab, 9.33)
  expect said(tab).starts_with("This winding scores") and not said(tab).contains("200 of")
  wind_to(tab, 9.34)
  expect said(tab) == "The diary makes under three turns here, which is too few to judge."
}

fn restless(night: Int) -> Int {
  night * night % 17 + if night % 7 == 6 { 5 } else { 0 }
}

test "the readout counts the shuffles beaten at the dial's winding, as the card does" {
  tab = open_with_diary(written(60, night => restless(night)))
  scan = Scan(diary_of(List.filled_by(60, night => (20_458 + night, restless(night)))))
  for days in [8.51, 17.3, 7.0] {
    wind_to(tab, days)
    expect said(tab).contains("beats {scan.rivals_beaten_at(period.nearest(days))} of 200 shuffles")
  }

  beaten = scan.rivals_beaten_at(period.week)
  expect 0 < beaten < 200
  expect tab.has_text(css("{week_card}"), "beats {beaten} of 200 shuffles")
}

test "pointing at a night names it, until the pointer leaves" {
  tab = four_weeks()
  point(tab, 0.04, sunday(3))
  expect said(tab) == "Sunday 1 Feb 2026: 9 · moon about 100% lit"
  point(tab, 0.04, sunday(1))
  expect said(tab) == "Sunday 18 Jan 2026: not recorded · moon about 0% lit"
  tab.hover(css("h1"))
  expect said(tab).starts_with("This winding")
}

test "tapping a night names it, until the dial is turned" {
  tab = four_weeks()
  (x, y) = pixel(tab, 0.04, sunday(0))
  tab.finger_down(face, x, y)
  tab.finger_up()
  expect said(tab).starts_with("Sunday 11 Jan 2026: 9")
  tab.tap("Wind looser")
  expect said(tab).starts_with("This winding")
}

test "the bright end can be swapped, and stays swapped" {
  tab = four_weeks()
  expect color(tab, 0.04, sunday(0)).r == 255
  tab.click("Make low figures bright")
  expect color(tab, 0.04, sunday(0)).r == 40
  tab.reload()
  expect tab.texts("Make high figures bright") == ["9.00 1.00 Make high figures bright"]
}

test "a shuffle breaks up the spoke, and leaves the gap and the verdict as they were" {
  tab = four_weeks()
  findings = tab.texts(css(".findings"))
  tab.click("Shuffle")
  expect said(tab).starts_with("Shuffle 1 ") and not said(tab).contains("79.0%")
  expect [0, 2, 3].any(week => color(tab, 0.04, sunday(week)).r != 255)
  expect color(tab, 0.04, sunday(1)).a < 128 and tab.texts(css(".findings")) == findings
  tab.click("Shuffle")
  expect [0, 2, 3].all(week => color(tab, 0.04, sunday(week)).r == 255)
  tab.click("Shuffle")
  expect said(tab).starts_with("Shuffle 2 ")
  tab.type("Diary", "The shift worker")
  expect tab.attribute("Shuffle", "aria-pressed") == "false"
}

test "the key says that the dashed line isn't for the moon or the week" {
  expect four_weeks().texts(css(".legend > span")) == [
    "missing",
    "set aside",
    "change",
    "full moon",
    "new moon",
    "reach of chance for other periods, not the moon or the week",
  ]
}

test "a night can be read with the keyboard, without turning the dial" {
  tab = four_weeks()
  tab.press_in(face, "shift+left")
  expect said(tab) == "Sunday 1 Feb 2026: 9 · moon about 100% lit"
  for _ in 0..2 { tab.press("shift+down") }
  expect said(tab) == "Sunday 18 Jan 2026: not recorded · moon about 0% lit"
  tab.press("shift+up")
  expect said(tab).starts_with("Sunday 25 Jan 2026: 9")
  tab.press(each("escape", "tab"))
  expect said(tab).starts_with("This winding scores 79.0%")
}

test "the keys reach each night in turn, and stop at the diary's ends" {
  tab = open_with_diary("2026-03-01 7\n2026-03-03 5\n2026-03-04 6")
  var read = List<Text>()
  for key in ["right", "left", "right", "right", "right", "right", "down", "up"] {
    tab.press_in(face, "shift+{key}")
    read.push(said(tab).cut_text(" · ").0)
  }

  nights: List<Text> = [
    "Sunday 1 Mar 2026: 7",
    "Monday 2 Mar 2026: not recorded",
    "Tuesday 3 Mar 2026: 5",
    "Wednesday 4 Mar 2026: 6",
  ]
  expect read == [0, 0, 1, 2, 3, 3, 0, 3].map(i => nights[i])
}
