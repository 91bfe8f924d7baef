// Puts a scan's outcome into words.
import ./rules/coil { Winding }
import ./rules/diary { Diary }
import ./rules/finding { Finding }
import ./rules/period { Period }
import ./rules/rivals { rival_count }
import ./rules/scan { Scan }
import ./rules/trial { Trial }
import ./rules/wedges
import ./wording

pub fn headline(scanned: Scan) -> Text {
  names = scanned.suggestions().map(found => wording.name(found.period))
  likeness = if names.is_empty() { "" } else { "It looks like {names.join(" and ")}." }
  match scanned.moon().standing() {
    :suggested => likeness
    :too_few_cycles => "Too soon to judge the moon.\n{likeness}".trim()
    :like_chance => "No clear sign of the moon.\n{likeness}".trim()
    :echo(_) => "Probably not the moon.\n{likeness}".trim()
    :allowed_for => panic("only the week is allowed for")
  }
}

pub fn reasons(scanned: Scan) -> List<Text> {
  suggestions = scanned.suggestions()
  var said = suggestions.map(found => contrast(scanned.diary, found.period))
  said.push(about_the_moon(scanned.diary, scanned.moon()))
  if suggestions.is_empty() {
    said.push("No other period is suggested either. A faint rhythm may need more nights to show.")
  }

  said
}

pub fn without_allowances(tried: Trial) -> Text {
  if tried.plain_moon.standing() is :too_few_cycles {
    "With no allowances, it's too soon to judge the moon."
  } else {
    "With no allowances, the moon beats {wording.beaten(tried.plain_moon)} shuffles."
  }
}

fn contrast(diary: Diary, rhythm: Period) -> Text {
  winding = Winding(diary, rhythm)
  var averages = List<(Int, F64)>()
  for wedge, tally in wedges.tallies(diary, winding) {
    if tally.average() is some(average) { averages.push((wedge, average)) }
  }

  (top, high) = averages.max_by(it => it.1) else panic("a diary has a night")
  (bottom, low) = averages.min_by(it => it.1) else panic("a diary has a night")
  "The average is {wording.average(high, high - low)} {wording.when(winding, top)}, and falls to "
    + "{wording.average(low, high - low)} {wording.when(winding, bottom)}."
}

fn about_the_moon(diary: Diary, moon: Finding) -> Text {
  match moon.standing() {
    :suggested => "Keeping time with the moon isn't proof of its pull. Any monthly rhythm, such as "
      + "a menstrual cycle or payday, can look the same."
    :too_few_cycles => {
      needed = period.span_needed(moon.period)
      more = needed - diary.counted_span()
      "Three lunar months take {needed} nights, so this diary needs {more} more.{about_breaks(diary)}"
    }
    :like_chance => "At the moon's period, {rival_count - moon.rivals_beaten()} of {rival_count} "
      + "shuffled diaries line up at least as well as this one."
    :echo(source) => "The moon beats the shuffles, but {wording.source(source)} accounts for it."
    :allowed_for => panic("only the week is allowed for")
  }
}

fn about_breaks(diary: Diary) -> Text {
  missing = (diary.span() - diary.counted_span()).with_commas()
  match diary.breaks().size {
    0 => ""
    1 => " Its break of {missing} missing nights doesn't count."
    count => " Its {count} breaks, of {missing} missing nights in all, don't count."
  }
}
