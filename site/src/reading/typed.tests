import time
import /site/src/rules/helpers { day_of }
import ./paste { Paste }
import ./reading { Reading }

// Gives each night's figure from 1 March 2026 on, with _ for a missing one, and then the lines that
// were left out or have a second night. A slash in `lines` stands for a new line.
pub fn figures(lines: Str, column: Int? = none) -> Text {
  text = lines.replace(" / ", "\n")
  found = Reading(Paste { text, column, first_date: time.Date.of(2026, 3, 1) })
  diary = found.diary() else return "no diary"
  var said = List<Text>()
  for day in day_of("2026-03-01")..=diary.last_day() {
    said.push(diary.figure_on(day).map(it => "{it}".without_trailing_zeros()) else "_")
  }

  listed = found.left_out.map(it => "(not line {it.line})")
  (said + listed + found.second_nights.map(it => "(rest of line {it.line})")).join(" ")
}

test "a length of time is read whole, whatever stands round it" {
  expect figures(
    "2026-03-01 7h 45m woke twice / 2026-03-02 45 min awful / 2026-03-03 6 hours 30 minutes, full moon"
  ) == "7.75 0.75 6.5"
  expect figures("1 March 2026 - 7h 45m / 2 March 2026 - 6h 30m") == "7.75 6.5"
  expect figures("2026-03-01 7h 45m 2 / 2026-03-02 6h 30 1") == "7.75 6.5"
  expect figures("2026-03-01 7h 6h 30m / 2026-03-02 8h 7:15") == "7 8"
}

test "a number in a remark isn't the night's figure" {
  expect figures("2026-03-01 7h / 2026-03-02 - woke 3 times / 2026-03-03 6h woke 2 times")
    == "7 _ 6 (not line 2)"
  expect figures("2026-03-01 7 / 2026-03-02 woke 3 times / 2026-03-03 woke 2 times")
    == "7 (not line 2) (not line 3)"
}

test "a figure that may go on, in a way that can't be read, is left out" {
  written = each(
    "7h 75m",
    "7h 45mn",
    "7h 45m?",
    "7h 45?",
    "7h 30ish",
    "7h 45m…",
    "7h 45m 30s",
    "7 hours, 45 minutes",
    "7h and 45m",
    "7 1/2 hours",
    "7 ½",
    "7 and a half hours",
    "7 hours and a quarter",
  )
  expect figures("2026-03-01 6 / 2026-03-02 {written}") == "6 (not line 2)"
}

test "a digit after the hours is minutes, unless it counts something" {
  expect figures("2026-03-01 7h 6 / 2026-03-02 7h 6 restless") == "7.1 7.1"
  expect figures("2026-03-01 7h 2 wakings / 2026-03-02 6h 1 waking / 2026-03-03 8h 2 85") == "7 6 8"
}

test "a weekday, a mark or a label may come before every figure" {
  (first, second) = each(
    ("Sun", "Mon"),
    ("- (Sunday)", "- (Monday)"),
    ("|", "|"),
    ("Slept:", "slept"),
    ("- slept", "- slept"),
  )
  expect figures("2026-03-01 {first} 7h 45m hot / 2026-03-02 {second} 6 / 2026-03-03 {first}")
    == "7.75 6"
}

test "a remark isn't taken for a label" {
  expect figures("2026-03-01 slept 7 / 2026-03-02 woke 3 times / 2026-03-03 slept 6")
    == "7 _ 6 (not line 2)"
  expect figures("2026-03-01,7 / 2026-03-02 awake 2h / 2026-03-03 awake 3h")
    == "7 (not line 2) (not line 3)"
  expect figures("2026-03-01 woke 2 times / 2026-03-02 woke 3 times") == "no diary"
  expect figures("2026-03-01 / 2026-03-02 woke 3 times") == "no diary"
  expect figures("2026-03-01 - woke 2 times / 2026-03-02 - woke 3 times") == "no diary"
}

test "a later figure can be chosen, and a remark doesn't stand in for one" {
  expect figures("2026-03-01 7h 45m 2 / 2026-03-02 woke 3 times / 2026-03-03 6h 0m 1", column: 2)
    == "2 _ 1 (not line 2)"
  expect figures("2026-03-01 7 2 85 / 2026-03-02 6 woke 3 times / 2026-03-03 6 1 70", column: 3)
    == "85 _ 70"
  expect figures("2026-03-01 7 good 2 / 2026-03-02 6 bad 4", column: 3) == "2 4"
}

expect figures("2026-03-01 7 / 5 / 2026-03-02 6") == "7 6 (not line 2)"

test "a dash between a date and its figure is only punctuation" {
  expect figures("2026-03-01 - 7.5 / 2026-03-02 - 6 / 2026-03-03 8") == "7.5 6 8"
  expect figures(
    "2026-03-01 - 7.5 / 2026-03-02 - 6h 45m / 2026-03-03 8 / 2026-03-04 - / 2026-03-05 – 5"
  ) == "7.5 6.75 8 _ 5"
  expect figures("2026-03-01 -1.5 / 2026-03-02 — -2 / 2026-03-03 - 3") == "-1.5 -2 3"
}

test "a dash alone in a table's cell is a missing night" {
  text = "Date,Hours,Wakings / 2026-03-01,7,2 / 2026-03-02,-,4 / 2026-03-03,6,1"
  expect figures(text.replace(",", each(",", ", ", ";", "\t"))) == "7 _ 6"
}

test "a dash is a missing figure if half the lines have more figures and no dash" {
  expect figures("2026-03-01 7 2 / 2026-03-02 - 4 / 2026-03-03 6 1") == "7 _ 6"
  expect figures("2026-03-01 7 2 / 2026-03-02 - 4 / 2026-03-03 6 1", column: 2) == "2 4 1"
  expect figures("March 1, 2026, 7 2 / March 2, 2026, - 4 / March 3, 2026, 6 1") == "7 _ 6"
  expect figures("2026-03-01 - 7 / 2026-03-02 6 {each("- 2 coffees", "(2 coffees)")}") == "7 6"
  expect figures("2026-03-01 - 4 / 2026-03-02 - / 2026-03-03 6 1") == "_ _ 6"
  expect figures("2026-03-01 - 7 2 / 2026-03-02 - - 4 / 2026-03-03 6 1") == "7 _ 6"
  expect figures("2026-03-01 - 7 2 / 2026-03-02 - 6 / 2026-03-03 - 8 1") == "7 6 8"
  expect figures("2026-03-01 - 7 / 2026-03-02 - 6 / 2026-03-03 8 2 coffees") == "7 6 8"
}

test "a figure that's out of line with the others doesn't vanish" {
  expect figures("2026-03-01 = 7 / 2026-03-02 = 6 / 2026-03-03 8") == "7 6 (not line 3)"
  expect figures("2026-03-01 = 7 / 2026-03-02 {each("about 6", "= about 6", "6h 75m")}")
    == "7 (not line 2)"
  expect figures("2026-03-01 7 2 / 2026-03-02,,4 / 2026-03-03,6,1") == "7 _ 6"
  expect figures("Date,Note,Hours / 2026-03-01,,7 / 2026-03-02,,6 / 2026-03-03 8") == "7 6 8"
  expect figures("7\t2026-03-01 / 6\t2026-03-02 / 2026-03-03 8") == "7 6 8"
}

test "a figure that's run into its date doesn't vanish" {
  first = each("2026-03-01-7:30", "2026-03-01—7.5", "1 March 2026—7", "Night of 1 March 2026: 7.5")
  expect figures("{first} / 2026-03-02 6") == "_ 6 (not line 1)"
  expect figures("Sleep in 2026 / 2026-03-01T23:10 / 2026-03-02 6") == "_ 6"
}

test "a comma in a date doesn't make a table" {
  expect figures("March 1, 2026 7.5 / March 2, 2026 6") == "7.5 6"
  expect figures("March 1, 2026 23:10, 7.5 / March 2, 2026 07:30, 6") == "7.5 6"
  expect figures("March 1, 2026 23:10, 7.5 / March 3, 2026 00:30, 6") == "7.5 6"
  expect figures("March 1, 2026 7.5 / March 2, 2026: 6 / Tuesday, March 3, 2026 - 5h 15m hot")
    == "7.5 6 5.25"
  expect figures("Sunday, 1 March 2026 7:30 / Monday, 2 March 2026 / Tue, 3 March 2026 6:00")
    == "7.5 _ 6"
  expect figures("March 1, 2026,7,2 / March 2, 2026, -, 4 / March 3, 2026, , 1 / March 4, 2026, 6")
    == "7 _ _ 6"
}

test "a comma before a remark, or in it, doesn't make a table" {
  expect figures("2026-03-01 7:30, woke twice / 2026-03-02 6:00, wine") == "7.5 6"
  expect figures("2026-03-01 7:30, woke twice / 2026-03-02 6:00, wine / 2026-03-03 8:00")
    == "7.5 6 8"
  expect figures("2026-03-01 7, hot, ill / 2026-03-02, wine, 2") == "7 (not line 2)"
  expect figures("Date, Note, Hours / 2026-03-01 7:30, wine, 6") == "6"
  expect figures("My sleep, March / 2026-03-01 7:30, 2 coffees / 2026-03-02 6:00,wine") == "7.5 6"
  expect figures("2026-03-01 7:30 woke at 3, 4 / 2026-03-02 - woke at 2, 5") == "7.5 (not line 2)"
}

test "a table's times of day and its other columns aren't figures" {
  row = each(
    "DATE 23:10,FIGURE",
    "DATE 7:10, FIGURE",
    "DATE 7:10;FIGURE",
    "DATE 11:10 PM, FIGURE",
    "DATE 07:10:00 UTC, FIGURE",
    "DATE 07:10 Pacific/Auckland,FIGURE",
    "DATE 00:10 to 07:00,FIGURE",
    "DATE 7:10,good,FIGURE",
    "DATE 23:10, good, FIGURE",
    "DATE 0:10, 9 March 2026 7:00, FIGURE",
    "DATE, 11:10 PM, FIGURE",
    "DATE, good, FIGURE",
    "Sun, DATE, FIGURE",
    "DATE,2 coffees,FIGURE",
    "FIGURE,2,2000,DATE",
  )
  lines = [(1, "7"), (2, ""), (3, "6")].map(
    ((day, figure)) => row.replace("DATE", "2026-03-0{day}").replace("FIGURE", figure)
  )
  expect figures(lines.join("\n")) == "7 _ 6"
}

test "a comma after the date leaves the rest of a typed line as it is" {
  date = each("March D, 2026,", "2026-03-0D,", "2026-03-0DT23:10")
  (first, second) = each(("7,5", "6"), ("7.5 2", "6 1"), ("slept 7.5", "slept 6"))
  expect figures("{date.replace("D", "1")} {first} / {date.replace("D", "2")} {second}") == "7.5 6"
}

test "two figures that a comma joins aren't run together" {
  expect figures("2026-03-01\t7 / 2026-03-02,6,2") == "7 6"
  expect figures("2026-03-01 7 / 2026-03-02 6.5,2") == "7 (not line 2)"
}

test "a figure in a table's cell may have a dash or a remark too" {
  text = "2026-03-01,7h 45m woke twice / 2026-03-02,- woke 3 times / 2026-03-03,- 45 min"
  expect figures(text.replace(",", each(",", ", ", ";", "\t"))) == "7.75 _ 0.75 (not line 2)"
  expect figures("Date, Hours / 2026-03-01, -, wine, 2 / 2026-03-02, 6 hot") == "_ 6"
  expect figures("Date,Hours,Wakings / 2026-03-01,7 hot,2 / 2026-03-02,6 ill,4 / 2026-03-03,8,1")
    == "7 6 8"
}

test "so may one in a bare list, whose first line is then no heading" {
  expect figures("7h 45m woke twice / - 6 / - ill / 8") == "7.75 6 _ 8 (not line 3)"
  expect figures("7h 75m / 6") == "6 (not line 1)"
  expect figures("2026 sleep diary / 7 / 6") == "7 6"
  expect figures("30 nights / 2026-03-01 7") == "7"
}

test "a date that can't be read isn't a figure with a remark" {
  expect figures(
    each("1 March 7.5 / 2 March 6", "1 März 2026 7 / 2 März 2026 6", "1.3. Sun 7 / 2.3. Mon 6")
  ) == "no diary"
}

test "a night isn't lost without a word between two stray quotes" {
  expect figures(`2026-03-01,7,hot / 2026-03-02,6," / 2026-03-03,5," / 2026-03-04,8,fine`)
    == "7 6 _ 8 (not line 3)"
  expect figures(`7;2026-03-01;"late / 6;2026-03-02;fine / 5;2026-03-03;snow 6" / 8;2026-03-04;`)
    == "7 _ _ 8 (not line 2) (not line 3)"
  expect figures(`Date,Hours,"Note / 2026-03-01 7 snow 6" / 2026-03-02,6,`) == "_ 6 (not line 2)"
}

test "a quoted remark may run over several lines, and gives no night a figure" {
  expect figures(`2026-03-01,7,"hot /  / 2 coffees" / 2026-03-02,6,`) == "7 6"
  expect figures(`2026-03-01,7,"as on / 2026-03-02 8" / 2026-03-03,6,`) == "7 _ 6 (not line 2)"
}

test "a figure that has slipped into another column is listed" {
  expect figures("2026-03-01\t7 / 2026-03-02\t\t6 / 2026-03-03\t5") == "7 _ 5 (not line 2)"
  expect figures("Date,Hours / 2026-03-01,7 / 2026-03-02,,6 awful / 2026-03-03,5")
    == "7 _ 5 (not line 3)"
  expect figures("2026-03-01,,7 / 2026-03-02,6 awful, / 2026-03-03,,5") == "7 _ 5 (not line 2)"
  expect figures("Date\t\tHours / 2026-03-01\t\t7 / 2026-03-02\t6") == "_ 6 (not line 2)"
  expect figures("2026-03-01\t\t7 / 2026-03-02\t6", column: 2) == "7 (not line 2)"
  expect figures("2026-03-01,7 wine 2 / 2026-03-02,,,6") == "7 (not line 2)"
  expect figures("2026-03-01,,7 / 2026-03-02,6 up at 2, 3") == "7 (not line 2)"
  expect figures("2026-03-01;7 hot; 28 / 2026-03-02;;6 / 2026-03-03;5 ill;")
    == "_ 6 (not line 1) (not line 3)"
}

test "a night that has only another measure's figure is just missing" {
  expect figures("Date,Hours,Wakings / 2026-03-01,7, / 2026-03-02,,2 / 2026-03-03,5,") == "7 _ 5"
  expect figures("2026-03-01,7,1 / 2026-03-02,,2 / 2026-03-03,5") == "7 _ 5"
  expect figures("2026-03-01 7 1 / 2026-03-02 6 woke 3 times / 2026-03-03 5 2", column: 2)
    == "1 _ 2"
}

test "a number after a remark's comma isn't the figure, even if every row has one" {
  expect figures("1 March 2026,7 woke at 2, 3 / 2 March 2026,6 woke at 1, 4") == "7 6"
  expect figures("1 March 2026,0 as before, 2026-02-01, 8") == "0"
  expect figures("1 March 2026,7 up at 2, 3 / 2 March 2026,6 up at 1, 4 / 3 March 2026,5 hot")
    == "7 6 5"
}

test "a decimal comma isn't taken for thousands because three digits follow it" {
  expect figures("1 March 2026;7,5 / 2 March 2026;6,833 / 3 March 2026;8") == "7.5 6.833 8"
  expect figures("2026-03-01 7,125 h / 2026-03-02 6,5 h") == "7.125 6.5"
  expect figures("2026-03-01\t{each("-0,125", ",125", "1234,125")}").ends_with(".125")
  expect figures("2026-03-01, -1,5 / 2026-03-02, 7,5") == "-1.5 7.5"
}

test "a comma still sets off thousands, whatever another column has" {
  expect figures("2026-03-01\t8,432\t7,5 / 2026-03-02\t987\t6") == "8432 987"
  expect figures("2026-03-01\t1,234.5 / 2026-03-02\t7,5 / 2026-03-03\t1,000,000")
    == "1234.5 7.5 1000000"
}

test "a stray quote in one note doesn't cut up the quoted cells of other nights" {
  stray = each(`snow 6"`, `"late`, `"Emma" again`)
  expect figures(`2026-03-01,"7,5", / 2026-03-02,"6,25",` + stray) == "7.5 6.25"
  expect figures(`Date,Note,Hours / 2026-03-01,"wine, 2",7 / 2026-03-02,` + stray + ",8") == "7 8"
}

expect figures(`2026-03-01, "8,432" / 2026-03-02, "987"`) == "8432 987"

test "a quoted cell straight after the date is read as any other is" {
  expect figures(`Date,Hours / 2026-03-01,"7,5" / 2026-03-02,"6,25"`) == "7.5 6.25"
  expect figures(`Date,Steps / 2026-03-01,"8,432" / 2026-03-02,987`) == "8432 987"
  expect figures(`2026-03-01,"woke at 2,3",7 / 2026-03-02,,6`) == "7 6"
}

test "a length of time is in the same unit as the plain numbers round it" {
  expect figures("2026-03-01 35 / 2026-03-02 1h 10m / 2026-03-03 20 min / 2026-03-04 40")
    == "35 70 20 40"
  expect figures("2026-03-01 7.5 / 2026-03-02 45 min / 2026-03-03 6") == "7.5 0.75 6"
  expect figures("2026-03-01 7 / 2026-03-02 75 / 2026-03-03 6:30 / 2026-03-04 8") == "7 75 6.5 8"
  expect figures("2026-03-01 20 / 2026-03-02 45 min / 2026-03-03 10") == "20 45 10"
}

test "a time of day isn't taken for the night's figure" {
  expect figures("2026-03-01 11:10 PM 7.5 / 2026-03-02 10:30 PM 6") == "7.5 6"
  expect figures("2026-03-01 7 / 2026-03-02 10 pm - 6 am") == "7 (not line 2)"
  expect figures("2026-03-01 7, am tired / 2026-03-02 6h am tired") == "7 6"
}

test "a number with a unit of its own isn't the minutes of the hours before it" {
  expect figures("2026-03-01 7h {each("1 hour awake", "2 h nap", "12 hours in bed", "10 pm bed")}")
    == "7"
}

test "a night after a soft line break doesn't vanish into the remark before it" {
  expect figures("2026-03-01 7 hot\u{2028}2026-03-02 6 / 2026-03-03 8") == "7 6 8"
}

test "a line that has no date doesn't change how the nights are read" {
  expect figures("2026-03-01;20 / 2026-03-02;45 min / Average;32.5 / Least;1.5")
    == "20 45 (not line 3) (not line 4)"
  expect figures("2026-03-01;8,432 / 2026-03-02;987 / Average;4709,5") == "8432 987 (not line 3)"
}

test "a bedtime after midnight belongs to the evening before" {
  expect figures(
    "Start,End,Hours / 2026-03-01 23:10,2026-03-02 06:40,7.5 / 2026-03-03 00:30,2026-03-03 06:30,6"
      + " / 2026-03-03 22:45,2026-03-04 06:45,8"
  ) == "7.5 6 8"
  expect figures(
    "Start,Hours / 3/13/2026 11:10 PM,7.5 / 3/15/2026 12:30 AM,6 / 3/15/2026 10:45 PM,8"
  ) == "_ ".repeat(12) + "7.5 6 8"
}

test "times of waking move no night" {
  expect figures("Woke,Hours / 2026-03-01 06:40,7.5 / 2026-03-02 05:30,6 / 2026-03-03 07:00,8")
    == "7.5 6 8"
}

test "an evening begins at 18:00, and a bedtime at 06:00 stays on its date" {
  expect figures("2026-03-01 17:59,7 / 2026-03-03 05:59,6") == "7 _ 6"
  expect figures("2026-03-01 18:00,7 / 2026-03-03 05:59,6 / 2026-03-04 06:00,5") == "7 6 _ 5"
  expect figures("2026-03-01 12:30 PM,7 / 2026-03-03 12:30 AM,6") == "7 _ 6"
  expect figures("2026-03-01 6 pm 7 / 2026-03-03 1am 6 / 2026-03-04 11.30pm 5") == "7 6 _ 5"
}

test "neither a typed figure nor a remark is a bedtime" {
  expect figures("2026-03-01T23:10 7 / 2026-03-03 5:30") == "7 _ 5.5"
  expect figures("2026-03-01 23:10 7 / 2026-03-03 00:30 6", column: 2) == "7 _ 6"
  expect figures("2026-03-01T05:00 7 / 2026-03-02 7 pm nap for 2 hours") == "7 (not line 2)"
}

test "a remark after a dash is listed, and a dash alone isn't" {
  expect figures("2026-03-01 7 / 2026-03-02 - about 6 / 2026-03-03 - / 2026-03-04 5")
    == "7 _ _ 5 (not line 2)"
}

test "however many nights have a dash and a remark, their column is still the one that's read" {
  expect figures("Date,Hours,Wakings / 2026-03-01,- ill,4 / 2026-03-02,- away,1 / 2026-03-03,7,2")
    == "_ _ 7 (not line 2) (not line 3)"
}

test "a second night is named, even where the first is blank or its month has ended" {
  text = "2026-03-01,7,2026-04-01,5 / 2026-03-02,,2026-04-02,8 / 2026-03-03,6,2026-04-03, / ,,2026-04-04,4"
  expect figures(text, column: 3) == "7 _ 6 (rest of line 1) (rest of line 2) (rest of line 4)"
  expect figures("Date,Hours,Note,Date,Hours / 2026-03-01,7,hot,2026-01-01,5", column: 4)
    == "7 (rest of line 2)"
  expect figures("2026-03-01 slept 7 2026-03-02 slept 6 / 2026-03-03 slept 5")
    == "7 _ 5 (rest of line 1)"
}

test "a second night never stands in for a later figure of the first" {
  expect figures("2026-03-01 7 2 85 / 2026-03-02 6 2026-03-03 5 / 2026-03-04 8 1 70", column: 3)
    == "85 _ _ 70 (rest of line 2)"
}

test "a date in a remark is a second night only if that night would be lost" {
  expect figures("2026-03-02 7 hot 2026-03-01 6") == "_ 7 (rest of line 1)"
  expect figures("2026-03-01 7 / 2026-03-02 6 as on 2026-03-01 7") == "7 6"
  expect figures("2026-03-01 7 dentist on 2026-03-09") == "7"
  expect figures("Date,Hours,Note,Wakings / 2026-03-01,7,off on 2026-03-09,2", column: 3) == "2"
}

test "a night's end isn't a second night, and nor are figures that only look like a date" {
  expect figures("2026-03-01 7 / 2026-03-02 {each("", "- ", "to ")}2026-03-03 6") == "7 6"
  expect figures("2026-03-01 7 / 2026-03-02 2026-04-02 6") == "7 (not line 2)"
  expect figures("Start,Hours,End / 2026-03-01,7,2026-03-02 06:40") == "7"
  expect figures("Id,From,To,Hours / 41,2026-03-01,2026-03-02,7", column: 0) == "41"
  expect figures("2026-03-01 8 {each("7 2 2000", "7 5.25")} 3") == "8"
}

test "the figure after a start and an end that each have a time can still be chosen" {
  text = "2026-03-01,23:10,2026-03-02,06:40,7.5 / 2026-03-02,22:30,2026-03-03,04:30,6"
  expect figures(text.replace(",", each(",", " ")), column: 4) == "7.5 6"
}

test "a typed line keeps its place among table rows that have run together" {
  expect figures("2026-03-01,7 hot 2026-03-02,6 / 2026-03-03,5 ill 2026-03-04,8 / 2026-03-05,4 hot")
    == "7 _ 5 _ 4 (rest of line 1) (rest of line 2)"
}

expect figures("Sun, 1 Mar 2026 - Mon, 2 Mar 2026 7.5") == "7.5"

test "a lost line break needn't leave a space" {
  (first, second) = each((" 6.5", " 5"), (",6.5", ",5"), (" 6h 30m", " 5"), (" 6.5 hot", " 5"))
  expect figures("2026-03-01 7 / 2026-03-02{first}2026-03-03{second}") == "7 6.5 (rest of line 2)"
}

test "a typed line's own date is never its second night" {
  expect figures(
    "1 March 2026,7 as before, 2026-02-01, 8 / 2 March 2026,6 read \"Emma\", 2 hours"
      + " / 3 March 2026,,,5 / 4 March 2026,8 wine 2 1"
  ) == "_ _ 5 8 (not line 1) (not line 2)"
}

test "a time with no minutes isn't the figure, though a table's comma follows it" {
  expect figures("Start,Hours / 2026-03-01 11 PM,7.5 / 2026-03-03 1 AM,6") == "7.5 6"
}

test "a blank night beside another month isn't taken for a start and an end" {
  expect figures("1/3/2026 7 1/4/2026 5 / 2/3/2026 - 2/4/2026 8 / 3/3/2026 6 3/4/2026 4")
    == "7 _ 6 (not line 2) (rest of line 1) (rest of line 3)"
}

test "a zone with no colon is ignored, as one with a colon is" {
  zone = each("-0500", "+0100", "-05:00", "+0000", "+0530", "-05")
  expect figures(
    "Start,Hours / 2026-03-01 23:10:00 {zone},7.5 / 2026-03-03 00:30:00 {zone},6.5"
      + " / 2026-03-03 22:45:00 {zone},8.5"
  ) == "7.5 6.5 8.5"
}

test "a time in a table's date cell isn't the figure, even if only one row has one" {
  expect figures(
    "Date\tHours / 2026-03-01\t7 / 2026-03-02 23:10\t6 / 2026-03-03\t8 / 2026-03-04\t7"
  ) == "7 6 8 7"
}

test "among times of day, a line that has only a date and a time is listed" {
  expect figures("Bedtime, Hours / 2026-03-01 23:00, 7 / 2026-03-02 23:10 / 2026-03-03 22:00, 8")
    == "7 _ 8 (not line 3)"
  expect figures("Date,Hours / 2026-03-01 00:00:00,7 / 2026-03-02 00:00:00,6 / 2026-03-03 00:00:00")
    == "7 6 (not line 4)"
  expect figures(
    "2026-03-01T23:10:00-05:00 7 / 2026-03-02T23:10:00-05:00  / 2026-03-03T23:10:00-05:00 6"
  ) == "7 _ 6 (not line 2)"
  expect figures("7,2026-03-01 23:00 / 6,2026-03-02 23:00 / 2026-03-03 23:10") == "7 6 (not line 3)"
  expect figures("Date,Hours / 2026-03-01,7 / 2026-03-02 {each("23:10", "00:00")} / 2026-03-03,8")
    == "7 _ 8 (not line 3)"
}

test "with no times of day, such a line has a length of sleep" {
  expect figures("2026-03-01 7:30 / 2026-03-02 6:15") == "7.5 6.25"
  expect figures("Date,Hours / 2026-03-01,7 / 2026-03-02,6 / 2026-03-03 7:30") == "7 6 7.5"
  expect figures("2026-03-01 7 / 2026-03-02 6 / 2026-03-03 7:30, 2 / 2026-03-04 8") == "7 6 7.5 8"
}

test "a number with a remark doesn't stand in for an unreadable figure before it" {
  expect figures("2026-03-01 6-7, 2 wakings / 2026-03-02 7ish, 3 wakings / 2026-03-03 8, 1 waking")
    == "_ _ 8 (not line 1) (not line 2)"
  expect figures(
    "2026-03-01 7/10, 2 coffees / 2026-03-02 6/10, 3 coffees / 2026-03-03 8/10, 1 beer"
  ) == "no diary"
  expect figures("2026-03-01 ??, 2 wakings / 2026-03-02 ??, 3 wakings / 2026-03-03 8, 1 waking")
    == "_ _ 8 (not line 1) (not line 2)"
  expect figures("2026-03-01 6-7 hours, 20 min nap / 2026-03-02 6-7 hours, 30 min nap")
    == "no diary"
  expect figures(
    "2026-03-01 23:00-06:30 7.5 / 2026-03-02 6-7, 2 wakings / 2026-03-03 23:00-05:00 6"
  ) == "7.5 _ 6 (not line 2)"
}

test "such a number can still be chosen, and a time of day before it isn't an unreadable figure" {
  expect figures("2026-03-01 6-7, 2 wakings / 2026-03-02 8, 1 waking", column: 2) == "2 1"
  time = each("11:10 PM", "11pm", "11-7am", "23:00-06:30", "12:30-7:00", "23:10Z", "7:10 -0500")
  expect figures("2026-03-01 {time} 7.5 hot / 2026-03-02 {time} 6 ill") == "7.5 6"
}

test "in a table with no times, a lone time is a figure unless it can't be a length of sleep" {
  rows = "Date,Hours / 2026-03-01,7 / 2026-03-02,6"
  expect figures("{rows} / 2026-03-03 15:59") == "7 6 15.983"
  expect figures("{rows} / 2026-03-03 0:30") == "7 6 0.5"

  text = "{rows} / 2026-03-03{each(" 16:00", " 00:30", "T07:30")}"
  expect figures(text) == "7 6 (not line 4)"
  expect Reading(Paste { text: text.replace(" / ", "\n") }).left_out[0].reason is :time_of_day(_)
}

test "what could be an offset after a time is one, so its line has no figure" {
  expect figures("2026-03-01 7:30 -1200 / 2026-03-02 6 / 2026-03-03 8") == "_ 6 8 (not line 1)"
}
