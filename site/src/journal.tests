import test_tabs { BrowserTab, css, open_tab, wait }
import ./page_helpers {
  in_force, mark_change, nightly, open_with_diary, rising, set_aside, week_switch,
}

with test_tabs

const april = "2026-04-01 7\n2026-04-02 6"
const both: List<Text> = ["Change on 5 Mar 2026", "7 Mar 2026 set aside"]

fn with_both() -> BrowserTab {
  tab = open_with_diary(rising)
  mark_change(tab, "2026-03-05")
  set_aside(tab, "2026-03-07", "2026-03-07")
  tab
}

fn save(tab: BrowserTab, text: Str) {
  tab.click("Edit my diary")
  tab.type("Nightly figures", text)
  tab.click("Wind it up")
}

test "allowances outlast a reload, a made-up diary and an edit, and Undo brings back the dropped" {
  set_time_limit(3m)
  tab = with_both()
  tab.reload()
  expect in_force(tab) == both
  tab.type("Diary", "The seven-week diary")
  expect in_force(tab).is_empty()
  tab.type("Diary", "My diary")
  expect in_force(tab) == both
  tab.click("Edit my diary")
  expect tab.value("Nightly figures") == rising
  tab.click("Cancel")
  save(tab, "{rising}\n2026-03-08 9")
  expect in_force(tab) == both and tab.is_visible("Your diary was changed.")
  tab.click(css(".toast button[aria-label]"))
  save(tab, april)
  expect in_force(tab).is_empty()
  expect tab.is_visible(
    "Your diary was changed. 2 allowances were dropped: “{both[0]}”, “{both[1]}”."
  )
  tab.click("Undo")
  tab.reload()
  expect in_force(tab) == both and tab.has_text(css(".about"), "to 8 Mar 2026")
}

test "a made-up diary's allowances aren't kept, or passed to another diary" {
  set_time_limit(2m)
  tab = open_tab("/")
  tab.type("Diary", "The seven-week diary")
  tab.click(week_switch)
  expect in_force(tab) == ["Week allowed for"] and tab.stored_keys(:local).is_empty()
  tab.type("Diary", "The Sunday worrier")
  expect in_force(tab).is_empty()
  tab.type("Diary", "The seven-week diary")
  expect in_force(tab).is_empty()
  tab.click(week_switch)
  tab.paste(css("h1"), april)
  tab.click("Wind it up")
  expect in_force(tab).is_empty()
}

test "a diary that was saved before there were allowances opens with none, and takes them" {
  set_time_limit(2m)
  tab = open_tab("/")
  tab.store(
    :local,
    "diary",
    each(`{"text":"2026-03-01 7"}`, `{"stet_version":2,"text":"2026-03-01 7"}`),
  )
  expect tab.has_text(css(".about"), "1 night from") and in_force(tab).is_empty()
  tab.click(week_switch)
  tab.reload()
  expect tab.has_text(css(".about"), "1 night from") and in_force(tab) == ["Week allowed for"]
}

test "an allowance that's dropped stays so, even if a later edit would fit it" {
  set_time_limit(2m)
  tab = with_both()
  save(tab, "2026-03-02 5\n2026-03-05 8")
  expect tab.is_visible("Your diary was changed. 1 allowance was dropped: “{both[1]}”.")
  save(tab, rising)
  expect in_force(tab) == [both[0]]
}

test "the notice names five dropped allowances and counts the rest, and Undo brings back them all" {
  set_time_limit(3m)
  tab = open_with_diary(nightly("2026-03-01", "2026-03-10"))
  for date in 2..=8 { set_aside(tab, "2026-03-0{date}", "2026-03-0{date}") }
  save(tab, "2026-03-01 7")
  made = List.filled_by(7, i => "{i + 2} Mar 2026 set aside")
  named = made[..5].map(it => "“{it}”").join(", ")
  expect tab.is_visible("Your diary was changed. 7 allowances were dropped: {named}, and 2 more.")
  tab.click("Undo")
  expect in_force(tab) == made
}

test "erasing the diary erases its allowances, and Undo brings them back" {
  set_time_limit(2m)
  tab = with_both()
  tab.click(week_switch)
  tab.click("Edit my diary")
  tab.click("Erase my diary")
  expect in_force(tab).is_empty() and not (tab.stored(:local, "diary") else "").contains("week")
  tab.click("Undo")
  expect in_force(tab) == both + ["Week allowed for"]
}

test "Undo keeps what was allowed for since the edit, and names what doesn't fit" {
  set_time_limit(2m)
  tab = with_both()
  save(tab, april)
  tab.click(week_switch)
  mark_change(tab, "2026-04-02")
  tab.click("Undo")
  expect in_force(tab) == both + ["Week allowed for"]
  expect tab.is_visible("1 allowance was dropped: “Change on 2 Apr 2026”.")
}

test "a late Undo's draft brings its allowances back when it's saved" {
  set_time_limit(2m)
  tab = with_both()
  save(tab, april)
  tab.store(:local, "diary", `{"text":"2024-01-01 4"}`)
  tab.click("Undo")
  tab.click("Wind it up")
  expect in_force(tab) == both
}

test "two tabs share allowances, and a draft in one is neither disturbed by them nor loses them" {
  set_time_limit(2m)
  first = open_with_diary(rising)
  mark_change(first, "2026-03-05")
  first.click("Edit my diary")
  first.type("Nightly figures", "{rising}\n2026-03-08 9")
  second = open_tab("/")
  set_aside(second, "2026-03-07", "2026-03-07")
  expect first.count(css(".editor .warning")) == 0
  first.click("Wind it up")
  wait(100ms)
  expect in_force(first) == both and in_force(second) == both
  expect second.has_text(css(".about"), "to 8 Mar 2026")
}

test "a diary that couldn't be saved still takes allowances" {
  set_time_limit(2m)
  tab = open_with_diary(april)
  tab.set_storage_full(true)
  save(tab, rising)
  mark_change(tab, "2026-03-05")
  expect in_force(tab) == [both[0]] and tab.has_text(css(".about"), "6 nights from 2 Mar")
}
