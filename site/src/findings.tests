import test_tabs { BrowserTab, css, open_tab, role, wait }
import ./page_helpers {
  color, days_shown, dial_angle, moon_card, nightly, open_with_diary, typed_out, week_card, wind_to,
  written,
}

with test_tabs

fn verdict_of(tab: BrowserTab) -> List<Text> { tab.texts(css(".verdict h2, .verdict .reasons")) }

// Sundays are 9, Tuesdays are 1 and the rest are 3, and the second Sunday is missing.
fn bad_sundays(night: Int) -> Int? {
  if night == 13 { none } else if night % 7 == 6 { 9 } else if night % 7 == 1 { 1 } else { 3 }
}

// The almanac has full moons on 3 January, 1 February, 3 March, 2 April, 1 May and 31 May 2026.
fn bad_full_moons(night: Int) -> Int? {
  if [-2, 27, 57, 87, 116, 146].any(full => (night - full).abs() <= 3) { 8 } else { 2 }
}

// These are about the verdict.

test "bad Sundays are put down to the week, and the button winds to it" {
  tab = open_with_diary(written(140, bad_sundays))
  expect tab.texts(css(".about"))
    == ["Your diary · Wakings 139 nights from 5 Jan 2026 to 24 May 2026, with 1 missing."]
  expect verdict_of(tab)[0] == "No clear sign of the moon. It looks like the week."
  expect verdict_of(tab)[1]
    .starts_with("The average is 9.00 on Sunday nights, and falls to 1.00 on Tuesday nights.")
  tab.click("Wind to the week")
  expect days_shown(tab) == 7.0
}

test "bad full moons are put down to the moon, with a caution" {
  tab = open_with_diary(written(140, bad_full_moons))
  expect verdict_of(tab)[0] == "It looks like the moon."
  expect verdict_of(tab)[1]
    .starts_with("The average is 8.00 around the full moon, and falls to 2.00")
  expect verdict_of(tab)[1].contains("isn't proof") and tab.count(css(".verdict button")) == 1
}

test "another rhythm is named by its length and a date" {
  tab = open_with_diary(written(140, night => if night % 5 == 0 { 9 } else { 2 }))
  expect verdict_of(tab)[0] == "No clear sign of the moon. It looks like a cycle of 5 days."
  expect verdict_of(tab)[1].starts_with("The average is 9.00 every 5 days from about 6 Mar 2026")
}

test "a diary that never varies is matched by every shuffle" {
  tab = open_with_diary(written(100, _ => 8))
  expect verdict_of(tab)[1].starts_with("At the moon's period, 200 of 200 shuffled diaries line up")
}

test "averages that are close together are shown with enough digits to differ" {
  weights = written(140, night => if night % 7 == 6 { 1504 } else { 1501 }).replace(",150", ",150.")
  tab = open_with_diary(weights)
  expect verdict_of(tab)[1].starts_with("The average is 150.4 on Sunday nights, and falls to 150.1")
  expect tab.texts(css("{week_card} .value"))[5..] == ["150.1", "150.4"]
  expect tab.texts("Make low figures bright") == ["150.1 150.4 Make low figures bright"]
}

test "one diary's verdict is never shown over another" {
  tab = open_tab("/")
  wait(100ms)
  tab.type("Diary", "The Sunday worrier")
  expect verdict_of(tab) == ["Shuffling 200 diaries…"]
  tab.type("Diary", "The unlucky sleeper")
  wait(100ms)
  expect verdict_of(tab)[0] == "No clear sign of the moon."
}

// These are about echoes.

test "one bad night a fortnight is named, and the week is shown as its echo" {
  tab = open_with_diary(written(140, night => if night % 14 == 3 { 9 } else { 2 }))
  expect verdict_of(tab)[0] == "No clear sign of the moon. It looks like a cycle of 14 days."
  expect tab.texts(css("{week_card} header")) == ["The week Echo of 14 days"]
}

test "a 15-day rota is named, and the moon is shown as its echo" {
  tab = open_with_diary(typed_out("2026-01-01", "2026-05-30", night => if (night + 10) % 15 < 8 {
    5
  } else {
    7
  }))

  expect tab.texts(css(".about"))[0].starts_with("Your diary · Nightly figure 150 nights")
  expect verdict_of(tab)[0] == "Probably not the moon. It looks like a cycle of 15 days."
  expect verdict_of(tab)[1]
    .ends_with("The moon beats the shuffles, but a cycle of 15 days accounts for it.")
  expect tab.texts(css("{moon_card} header, {moon_card} p"))
    == ["The moon Echo of 15 days", "Scores 66.8%, which beats 200 of 200 shuffles."]
}

test "a lasting gain is no rhythm, and the periods that it lights up are shown as its echoes" {
  tab = open_with_diary(typed_out("2026-01-01", "2026-04-30", night => if night < 60 {
    5
  } else {
    7
  }))

  expect verdict_of(tab)[0] == "No clear sign of the moon."
  expect tab.count(css(".verdict button, .standing.suggested")) == 0
  expect tab.texts(css(".ranking tbody tr"))[..2]
    == ["2.01 72.6% 200 Echo of a slow trend", "2.98 54.5% 199 Echo of a slow trend"]
}

// These are about a diary that's too short.

test "the same full moons aren't suggested in a diary that's too short" {
  tab = open_with_diary(written(80, bad_full_moons))
  expect verdict_of(tab)[0] == "Too soon to judge the moon."
  expect verdict_of(tab)[1]
    .starts_with("Three lunar months take 89 nights, so this diary needs 9 more. No other period")
  expect tab.count(css(".verdict button")) == 0
}

test "one mistyped year doesn't make a diary long enough to judge the moon" {
  tab = open_with_diary("2025-03-06 7\n" + nightly("2026-03-01", "2026-04-04"))
  expect tab.has_text(css(".about"), "36 nights from 6 Mar 2025 to 4 Apr 2026, with 359 missing.")
  expect verdict_of(tab)[0] == "Too soon to judge the moon."
  expect verdict_of(tab)[1]
    .contains("needs 53 more. Its break of 359 missing nights doesn't count.")
  expect tab.texts(css("{moon_card} p"))
    == ["Needs 89 nights, and the diary spans 36, breaks aside."]
  wind_to(tab, 12.0)
  expect tab.has_text(css(".readout"), "This winding scores")
  wind_to(tab, 12.01)
  expect tab.texts(css(".readout"))
    == ["The diary makes under three turns here, breaks aside, which is too few to judge."]
  expect color(tab, dial_angle(11.2), 0.76).b == 64 and color(tab, dial_angle(13.0), 0.76).b < 55
}

test "14 missing nights count toward the moon's three cycles, and 15 don't" {
  january = nightly("2026-01-01", "2026-01-30")
  tab = open_with_diary(january + nightly("2026-02-14", "2026-03-30"))
  expect verdict_of(tab)[0] == "No clear sign of the moon."
  tab.paste(css("h1"), january + nightly("2026-02-15", "2026-03-30"))
  tab.click("Wind it up")
  wait(100ms)
  expect verdict_of(tab)[0] == "Too soon to judge the moon."
  expect verdict_of(tab)[1].contains("this diary needs 15 more.")
}

test "several breaks are added up, and the week waits for its three cycles too" {
  tab = open_with_diary("2026-01-01 7\n2026-01-17 7\n" + nightly("2026-02-07", "2026-02-24"))
  expect verdict_of(tab)[1]
    .contains("needs 69 more. Its 2 breaks, of 35 missing nights in all, don't count.")
  expect tab.texts(css("{week_card} p"))
    == ["Needs 21 nights, and the diary spans 20, breaks aside."]
}

// These are about the cards and the table.

test "the week's card has each weekday's average, which a missing Sunday doesn't lower" {
  tab = open_with_diary(written(140, bad_sundays))
  expect tab.texts(css(".duel header")) == ["The moon Could be chance", "The week Suggested"]
  expect tab.texts(css("{week_card} li"))
    == ["3.00 Mo", "1.00 Tu", "3.00 We", "3.00 Th", "3.00 Fr", "3.00 Sa", "9.00 Su"]
  expect tab.name_of(css("{week_card} li:last-of-type .name")) == "19 recorded on Sunday nights"
  expect tab.texts(css("{week_card} p")) == ["Scores 100.0%, which beats 200 of 200 shuffles."]

  // The whole diary's average is 491 / 139, so Sunday is 5.47 above it and Tuesday 2.53 below.
  bars = tab.bounding_boxes(css("{week_card} .bar"))
  expect (bars[6].height / bars[1].height).is_near(5.47 / 2.53, 0.02)
  expect (bars[6].y + bars[6].height).is_near(bars[1].y, 0.1)
}

test "a weekday that's never recorded has no average, and isn't a rhythm" {
  tab = open_with_diary(written(140, night => if night % 7 == 5 { none } else { 8 }))
  expect tab.texts(css("{week_card} .value"))
    == ["8.00", "8.00", "8.00", "8.00", "8.00", "–", "8.00"]
  expect tab.texts(css("{week_card} p")) == ["Scores 0.0%, which beats 0 of 200 shuffles."]
}

test "the moon's card has the full moon in the middle, and its pin is clear of the shuffles" {
  tab = open_with_diary(written(140, bad_full_moons))
  values = tab.texts(css("{moon_card} .value"))
  expect [0, 1, 3, 5, 6].map(i => values[i]) == ["2.00", "2.00", "8.00", "2.00", "2.00"]
  (moon_pin, week_pin) =
    (tab.bounding_box(css("{moon_card} .pin")), tab.bounding_box(css("{week_card} .pin")))
  expect tab.bounding_boxes(css("{moon_card} rect")).all(pile => pile.x < moon_pin.x)
  expect tab.bounding_boxes(css("{week_card} rect")).any(pile => pile.x > week_pin.x)
}

test "the card's moons wax on the right, and then wane on the left" {
  tab = open_tab("/")
  wait(100ms)
  (discs, lit) = (tab.bounding_boxes(css(".duel circle")), tab.bounding_boxes(css(".duel path")))
  expect lit[1].x > discs[1].x + 4.0 and lit[5].x.is_near(discs[5].x, 0.5)
  expect lit[3].width.is_near(discs[3].width, 0.5)
}

test "the keyboard can find out how many nights are behind an average" {
  tab = open_with_diary(written(140, bad_sundays))
  tab.focus(css("{week_card} li:nth-of-type(6)"))
  tab.press("tab")
  wait(1s)
  expect tab.texts(role(:tooltip)) == ["19 recorded on Sunday nights"]
}

test "the table ranks the week above its echoes, and a row's button winds to it" {
  tab = open_with_diary(written(140, bad_sundays))
  rows = tab.texts(css(".ranking tbody tr"))
  expect rows[..2] == ["Week, 7 100.0% 200 Suggested", "3.5 100.0% 200 Echo of the week"]
  expect rows.size == 6
    and rows[5].starts_with("Moon, 29.53")
    and rows[5].ends_with("Could be chance")

  // The charts and buttons have to stay with their rows in another order.
  tab.click("Days")
  expect tab.texts(css(".ranking tbody tr")) != rows
  expect tab.texts(css(".ranking tr:has(.shuffles.suggested)")) == [rows[0]]
  tab.click("3.5")
  expect days_shown(tab) == 3.5
}

test "a diary of one night has nothing to rank" {
  tab = open_with_diary("2026-03-01 7")
  expect tab.is_visible("There are too few nights to rank any period.")
  expect tab.texts(css("{week_card} p")) == ["Needs 21 nights, and the diary spans 1."]
}
