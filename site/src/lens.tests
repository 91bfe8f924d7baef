import test_tabs { BrowserTab, TestColor, css, open_tab, wait }
import ./page_helpers {
  color, days_shown, face, in_force, key_ends, mark_change, open_with_diary, read_night, rising,
  set_aside, typed_out, week_switch, wind_to,
}

with test_tabs

const five_nights = "2026-03-02 4\n2026-03-03 10\n2026-03-04 7\n2026-03-05 1\n2026-03-06 8"
const dimmest = TestColor { r: 40, g: 48, b: 104, a: 255 }
const brightest = TestColor { r: 255, g: 244, b: 204, a: 255 }

fn is_on(tab: BrowserTab) -> Bool { tab.attribute("Smooth", "aria-pressed") == "true" }

fn smoothed_week(text: Str) -> BrowserTab {
  tab = open_with_diary(text)
  wind_to(tab, 7.0)
  tab.click("Smooth")
  tab
}

// These diaries begin on 2 March, and the full moon of 3 March goes at the top. Each color is from
// a little to one side of the night's middle, where there may be a moon.
fn tiles(tab: BrowserTab, span: Size) -> List<TestColor> {
  pitch = 0.45 / (F64(span) / 7.0 + 1.0)
  List.filled_by(
    span,
    night => color(tab, (F64(night) - 0.7) / 7.0, 0.19 + pitch * ((F64(night) + 0.8) / 7.0 + 0.5)),
  )
}

fn reds(colors: [TestColor]) -> List<Int> { colors.map(it => Int(it.r)) }

// It begins with Monday.
fn rim(tab: BrowserTab, count: Size) -> List<TestColor> {
  List.filled_by(count, weekday => color(tab, F64(weekday - 1) / 7.0, 0.658))
}

test "Smooth colors the nights and sets the key by the smoothed figures, until it's turned off" {
  set_time_limit(2m)
  tab = open_with_diary(five_nights)
  wind_to(tab, 7.0)
  plain = (tiles(tab, 5), rim(tab, 5), tab.texts(css(".legend")))
  tab.click("Smooth")
  expect key_ends(tab) == ["4.50", "7.00"] and tab.is_visible("colors are smoothed")
  expect tiles(tab, 5)[..2] == [brightest, brightest]

  // 6 is 2.4 of the way along the ramp's four steps, and 5.333 is 1.333.
  expect reds(tiles(tab, 5)) == [255, 255, 194, 101, 40]

  // The rim still has 4, 10, 7, 1 and 8, of which only the 7 is on the scale.
  expect rim(tab, 5) == [dimmest, brightest, brightest, dimmest, brightest]
  tab.click("Smooth")
  expect key_ends(tab) == ["1.00", "10.0"] and not tab.is_visible("colors are smoothed")
  expect (tiles(tab, 5), rim(tab, 5), tab.texts(css(".legend"))) == plain
}

test "the smoothed colors can be swapped" {
  set_time_limit(2m)
  tab = smoothed_week(five_nights)
  tab.click("Make low figures bright")
  expect key_ends(tab) == ["7.00", "4.50"] and reds(tiles(tab, 5)) == [40, 40, 125, 216, 255]
}

test "the coil is repainted even if smoothing leaves the key's ends where they were" {
  set_time_limit(2m)
  tab = smoothed_week("2026-03-02 0\n2026-03-03 0\n2026-03-04 6\n2026-03-05 6")
  expect key_ends(tab) == ["0.000", "6.00"] and reds(tiles(tab, 4)) == [40, 101, 216, 255]
}

test "a shuffle is dealt first and then smoothed, and colored on the real diary's scale" {
  set_time_limit(2m)
  tab = smoothed_week("2026-03-02 3\n2026-03-03 6\n2026-03-04 12")
  real = tiles(tab, 3)
  var seen = Set<List<Int>>()
  for _ in 0..6 {
    tab.click("Shuffle")
    dealt = tiles(tab, 3)
    expect dealt[1] == real[1] and key_ends(tab) == ["4.50", "9.00"]

    // The rim shows the deal. 3, 6 and 12 have reds of 40, 101 and 255, and 7.5 has 216.
    expect (reds(dealt)[0], reds(dealt)[2]) == match reds(rim(tab, 3)) {
      [40, 101, 255] => (40, 255)
      [40, 255, 101] => (216, 255)
      [101, 40, 255] => (40, 216)
      [101, 255, 40] => (255, 216)
      [255, 40, 101] => (216, 40)
      [255, 101, 40] => (255, 40)
      else => panic("those aren't the diary's figures")
    }

    _ = seen.add(reds(dealt))
    tab.click("Shuffle")
  }

  expect seen.size > 2 and tiles(tab, 3) == real
}

test "Smooth leaves a shuffle on the coil, with its score" {
  set_time_limit(2m)
  tab = open_tab("/")
  tab.click("Shuffle")
  said = tab.texts(css(".readout"))
  tab.click("Smooth")
  expect tab.texts(css(".readout")) == said and said[0].starts_with("Shuffle 1 ")
}

test "a night that's set aside stays hollow, and has no say in its neighbors' colors" {
  set_time_limit(2m)
  tab = smoothed_week(five_nights)
  set_aside(tab, "2026-03-03", "2026-03-03")

  // The others are smoothed to 4, 4, 5.333 and 4.5.
  expect key_ends(tab) == ["4.00", "5.33"]
  expect reds(tiles(tab, 5)) == [40, 0, 40, 255, 116] and tiles(tab, 5)[1].a == 0
}

// Reads these many nights from the diary's first, and keeps what's said of their figures.
fn figures_read(tab: BrowserTab, count: Size) -> List<Text> {
  tab.press_in(face, "escape")
  List.filled_by(count, _ => {
    tab.press("shift+right")
    tab.texts(css(".readout"))[0].cut_text(" · ").0.cut_text(": ").1 else ""
  })
}

fn smoothed_figures(tab: BrowserTab, count: Size) -> List<Text> {
  figures_read(tab, count).map(it => it.cut_text(", smoothed to ").1 else "none")
}

test "a night reads its smoothed figure last, and only while Smooth is on" {
  set_time_limit(2m)
  tab = smoothed_week(five_nights)
  expect smoothed_figures(tab, 5) == ["7", "7", "6", "5.333", "4.5"]
  expect read_night(tab, 3) == "Thursday 5 Mar 2026: 1, smoothed to 5.333"
  tab.click("Smooth")
  expect read_night(tab, 3) == "Thursday 5 Mar 2026: 1"
}

test "it's the adjusted figures that are smoothed, while a change is marked" {
  set_time_limit(2m)
  tab = smoothed_week(rising)
  mark_change(tab, "2026-03-05")
  expect smoothed_figures(tab, 6) == ["7", "7.5", "7.5", "7.5", "7.5", "8"]
  expect reds(tiles(tab, 6)) == [40, 160, 160, 160, 160, 255]
  expect read_night(tab, 3) == "Thursday 5 Mar 2026: 8, adjusted to 6.5, smoothed to 7.5"
  tab.click("Take back: Change on 5 Mar 2026")
  expect smoothed_figures(tab, 6) == ["5.5", "6", "7", "8", "9", "9.5"]
}

test "a diary of one night keeps its figure, and two nights share their average" {
  set_time_limit(2m)
  tab = smoothed_week("2026-03-02 7")
  expect figures_read(tab, 1) == ["7, smoothed to 7"]
  tab.paste(css("h1"), "2026-03-02 7\n2026-03-03 7.001")
  tab.click("Wind it up")
  expect figures_read(tab, 2) == ["7, smoothed to 7.001", "7.001, smoothed to 7.001"]
}

test "a night that's missing or set aside has no smoothed figure, and is in no other's" {
  set_time_limit(2m)
  tab = smoothed_week("{five_nights}\n2026-03-08 2")
  set_aside(tab, "2026-03-03", "2026-03-03")
  expect figures_read(tab, 7) == [
    "4, smoothed to 4",
    "10, set aside",
    "7, smoothed to 4",
    "1, smoothed to 5.333",
    "8, smoothed to 4.5",
    "not recorded",
    "2, smoothed to 2",
  ]
}

// The diary begins on a Thursday.
fn long_sundays() -> Text {
  typed_out("2026-01-01", "2026-03-30", night => if night % 7 == 3 { 9 } else { 6 })
}

test "Smooth changes no finding or score, starts no scan and doesn't turn the dial" {
  set_time_limit(2m)
  tab = open_with_diary(long_sundays())
  wind_to(tab, 14.0)
  shown = css(".findings, .readout")
  (said, saved) = (tab.texts(shown), tab.stored(:local, "diary"))
  expect tab.texts(css(".duel header"))[1] == "The week Suggested" and saved is not none
  expect tab.has_text(css(".readout"), "This winding scores")
  always(
    () => tab.texts(shown) == said,
    () => {
      tab.click("Smooth")
      wait(100ms)
    },
  )

  // The scale leaves out the two most extreme nights at each end, and so the last night's 7.5.
  expect key_ends(tab) == ["6.00", "7.00"]
  expect days_shown(tab) == 14.0 and in_force(tab).is_empty()
  expect tab.stored(:local, "diary") == saved
}

test "a long Sunday spreads to the nights beside it, until the week is allowed for" {
  set_time_limit(3m)
  tab = smoothed_week(long_sundays())
  expect smoothed_figures(tab, 89) == List<Text>.filled_by(89, night => if night == 88 {
    "7.5"
  } else if night % 7 is 2..=4 {
    "7"
  } else {
    "6"
  })

  tab.click(week_switch)
  expect read_night(tab, 3) == "Sunday 4 Jan 2026: 9, adjusted to 6.438, smoothed to 6.438"
}

type Way = pointer | touch | enter | space

test "Smooth turns on and off by pointer, touch or keyboard" {
  set_time_limit(2m)
  tab = open_tab("/")
  way = each(Way.pointer, Way.touch, Way.enter, Way.space)
  for is_wanted in [true, false] {
    match way {
      :pointer => tab.click("Smooth")
      :touch => tab.tap("Smooth")
      :enter | :space => {
        tab.focus("Shuffle")
        tab.press("tab")
        tab.press(way.name)
      }
    }

    expect is_on(tab) == is_wanted and tab.is_visible("colors are smoothed") == is_wanted
  }
}

test "Smooth is off at first, and outlasts a reload and a change of diary" {
  set_time_limit(2m)
  tab = open_with_diary(five_nights)
  expect not is_on(tab)
  tab.click("Smooth")
  tab.reload()
  expect is_on(tab) and key_ends(tab) == ["4.50", "7.00"]
  tab.type("Diary", "The seven-week diary")
  expect is_on(tab)
  tab.type("Diary", "My diary")
  tab.click("Edit my diary")
  expect tab.value("Nightly figures") == five_nights
  tab.type("Nightly figures", "{five_nights}\n2026-03-07 3")
  tab.click("Wind it up")
  expect is_on(tab) and key_ends(tab) == ["4.00", "7.00"]
  expect smoothed_figures(tab, 6)[4..] == ["4", "5.5"]
}
