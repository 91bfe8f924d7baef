# Reviews

## 8 January 2027, at a61462f

A slash with spaces round it stands for a new line.

**What was tried.** About 160 pastes went through the reader: typed lines, tables, trackers' exports,
bare lists, and text that only looks like a diary. The built page was run in Chromium, on some 640
diaries with planted rhythms, trends or gaps, and on diaries of one night, equal figures, a billion
either way, and ten years by 50 columns (scanned in 15 seconds). Also tried were Undo after two edits and
after erasing, reloads, and two tabs that edit at once. Nothing panicked, and no saved diary was lost.
Smoothing showed no bug: 480 readouts, with gaps, set-aside nights, changes and the week, all matched
an exact model.

### Bugs, worst first

**1. If a CSV's times have a zone such as `-0500`, the clock time is tested in place of the figure.**

- Input: `Start,Hours / 2026-03-01 23:10 -0500,7.5 / 2026-03-02 22:30 -0500,6.5 / 2026-03-03 22:45 -0500,8.5`
- Right answer: 7.5, 6.5 and 8.5. README.md says that a time in the date's cell is "taken as it's written,
  whatever its zone", and that a line gives its night its figure or is listed.
- What it did: "The figures begin 23.167, 22.5, 22.75." No line is listed, and Hours can't be chosen.
  With `+0100` it's the same, and with `00:00:00 +0000` every night is 0.
- So the verdict is wrong too. In 180 such nights, with a strong loss at the full moon and later bedtimes
  at weekends, it was "No clear sign of the moon. It looks like the week." With the zone written `-05:00`,
  the same file gave "It looks like the moon."

**2. If most of her figures can't be read, another number on each line is tested, and nothing is listed.**

- Input: `2026-03-01 6-7, 2 wakings / 2026-03-02 7ish, 3 wakings / 2026-03-03 8, 1 waking`
- Right answer: 8 on 3 March, with lines 1 and 2 listed as left out, as `6-7` is when it's the exception.
  README.md says that a line gives its night its figure or is listed.
- What it did: "3 nights from 1 Mar 2026 to 3 Mar 2026, with none missing. The figures begin 2, 3, 1."
  It asks nothing, and her hours can't be chosen. Even the plain 8 is lost.
- Likewise `2026-03-01 7/10, 2 coffees / 2026-03-02 6/10, 3 coffees / 2026-03-03 8/10, 1 beer` gives 2, 3
  and 1. So does a table: `Date,Quality,Notes / 2026-03-01,7/10,2 coffees / 2026-03-02,6/10, /
  2026-03-03,8/10,1 beer` gives 2 and 1, and calls 2 March missing without listing it.

**3. A six-day rota's own period isn't marked, though it scores highest, and a false rhythm can be added.**

- Input: 270 nights from 1 January 2026, that go 5, 5, 7, 7, 7, 7 over and over.
- Right answer: one cycle, of 6 days. Wound to 6, the page itself says "This winding scores 100.0%, which
  beats 200 of 200 shuffles", and SPEC.md says that the strongest periods are marked.
- What it did: "It looks like a cycle of 5.96 days and a cycle of 3.005 days", which score 55.0% and 25.1%.
  The table of strongest periods has no 6. With 180 nights it names 6.05 (66.3%), and with 365, 6.02 (73.1%).
  With noise of 0.5 in the 270 nights, 4 diaries of 10 were also given a cycle of 12 or 2.995 days.
- A milder case: 100 nights that go 5, 7 over and over are "a cycle of 2.01 days", and not of 2.

### For the owner to decide

Each of these was seen, and could hurt a user. Most follow a rule or a limit that README.md gives.

- **A 28-day cycle is called the moon.** 150 nights from 1 January 2026, with the first five of every 28
  at 5 and the rest at 7, give "It looks like the moon and the week." The moon scores 36.2%, and 28 days
  scores 58.7% but isn't in the table. With noise, 9 diaries of 10 were called the moon. The verdict does
  warn that a menstrual cycle can look the same. One bad night in 28, over 100 nights, is called the week.
- **The week comes back under another name.** Take 240 nights with long weekends in the first half only,
  and allow for the week. All 7 such diaries got a cycle of 6.84 to 7.2 days, and some got two.
- **A remark that begins with a number can add minutes.** `7 hours 5 mg melatonin` is 7.083, and
  `6h 20 min nap` is 6.333. Nothing is listed.
- **Lines that can be read in two ways are never listed.** `7 hours and 30` is 7, and `6 to 7` is 6.
  `2026-03-01 7:30, 2 / 2026-03-02 6:15, 1 / 2026-03-03 8:00` gives 2, 1 and 8, which mixes two measures.
  `2026-03-01 woke at 3 / 2026-03-02 woke at 4` gives 3 and 4.
- **Bedtimes can put a whole diary a night out,** which blames the wrong weekday. If all are after
  midnight, none is moved, and the preview doesn't mention it. In a diary of wakings at 05:30, one entry
  at 19:00 moves all the rest, which the preview does count.
- **A subheading in a bare list takes up a night.** In `March / 7 / 6 / April / 8` from 30 March, the 8 lands
  on 2 April. The preview says that "April" will be left out, but not that the later nights move.
- **Dates such as `20260301` become part of the figure.** `Date,Hours / 20260301,7 / 20260302,6` is taken
  for a bare list. Once a first date is given, its figures are 20260301.7 and 20260302.6.
- **Erase also drops an unsaved draft,** and Undo brings back only what was saved.
