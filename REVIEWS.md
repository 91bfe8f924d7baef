# Reviews

## 8 January 2027, at a61462f

A slash with spaces round it stands for a new line.

**What was tried.** About 160 pastes went through the reader: typed lines, tables, trackers' exports,
bare lists, and text that only looks like a diary. The built page was run in Chromium, on some 640
diaries with planted rhythms, trends or gaps, and on diaries of one night, equal figures, a billion
either way, and ten years by 50 columns (scanned in 15 seconds). Also tried were Undo after two edits and
after erasing, reloads, and two tabs that edit at once. Nothing panicked, and no saved diary was lost.
Smoothing showed no bug: 480 readouts, with gaps, set-aside nights, changes and the week, all matched
an exact model.

### Bugs, worst first

**1. If a CSV's times have a zone such as `-0500`, the clock time is tested in place of the figure.**

- Input: `Start,Hours / 2026-03-01 23:10 -0500,7.5 / 2026-03-02 22:30 -0500,6.5 / 2026-03-03 22:45 -0500,8.5`
- Right answer: 7.5, 6.5 and 8.5. README.md says that a time in the date's cell is "taken as it's written,
  whatever its zone", and that a line gives its night its figure or is listed.
- What it did: "The figures begin 23.167, 22.5, 22.75." No line is listed, and Hours can't be chosen.
  With `+0100` it's the same, and with `00:00:00 +0000` every night is 0.
- So the verdict is wrong too. In 180 such nights, with a strong loss at the full moon and later bedtimes
  at weekends, it was "No clear sign of the moon. It looks like the week." With the zone written `-05:00`,
  the same file gave "It looks like the moon."

**2. If most of her figures can't be read, another number on each line is tested, and nothing is listed.**

- Input: `2026-03-01 6-7, 2 wakings / 2026-03-02 7ish, 3 wakings / 2026-03-03 8, 1 waking`
- Right answer: 8 on 3 March, with lines 1 and 2 listed as left out, as `6-7` is when it's the exception.
  README.md says that a line gives its night its figure or is listed.
- What it did: "3 nights from 1 Mar 2026 to 3 Mar 2026, with none missing. The figures begin 2, 3, 1."
  It asks nothing, and her hours can't be chosen. Even the plain 8 is lost.
- Likewise `2026-03-01 7/10, 2 coffees / 2026-03-02 6/10, 3 coffees / 2026-03-03 8/10, 1 beer` gives 2, 3
  and 1. So does a table: `Date,Quality,Notes / 2026-03-01,7/10,2 coffees / 2026-03-02,6/10, /
  2026-03-03,8/10,1 beer` gives 2 and 1, and calls 2 March missing without listing it.

**3. A six-day rota's own period isn't marked, though it scores highest, and a false rhythm can be added.**

- Input: 270 nights from 1 January 2026, that go 5, 5, 7, 7, 7, 7 over and over.
- Right answer: one cycle, of 6 days. Wound to 6, the page itself says "This winding scores 100.0%, which
  beats 200 of 200 shuffles", and SPEC.md says that the strongest periods are marked.
- What it did: "It looks like a cycle of 5.96 days and a cycle of 3.005 days", which score 55.0% and 25.1%.
  The table of strongest periods has no 6. With 180 nights it names 6.05 (66.3%), and with 365, 6.02 (73.1%).
  With noise of 0.5 in the 270 nights, 4 diaries of 10 were also given a cycle of 12 or 2.995 days.
- A milder case: 100 nights that go 5, 7 over and over are "a cycle of 2.01 days", and not of 2.

### For the owner to decide

Each of these was seen, and could hurt a user. Most follow a rule or a limit that README.md gives.

- **A 28-day cycle is called the moon.** 150 nights from 1 January 2026, with the first five of every 28
  at 5 and the rest at 7, give "It looks like the moon and the week." The moon scores 36.2%, and 28 days
  scores 58.7% but isn't in the table. With noise, 9 diaries of 10 were called the moon. The verdict does
  warn that a menstrual cycle can look the same. One bad night in 28, over 100 nights, is called the week.
- **The week comes back under another name.** Take 240 nights with long weekends in the first half only,
  and allow for the week. All 7 such diaries got a cycle of 6.84 to 7.2 days, and some got two.
- **A remark that begins with a number can add minutes.** `7 hours 5 mg melatonin` is 7.083, and
  `6h 20 min nap` is 6.333. Nothing is listed.
- **Lines that can be read in two ways are never listed.** `7 hours and 30` is 7, and `6 to 7` is 6.
  `2026-03-01 7:30, 2 / 2026-03-02 6:15, 1 / 2026-03-03 8:00` gives 2, 1 and 8, which mixes two measures.
  `2026-03-01 woke at 3 / 2026-03-02 woke at 4` gives 3 and 4.
- **Bedtimes can put a whole diary a night out,** which blames the wrong weekday. If all are after
  midnight, none is moved, and the preview doesn't mention it. In a diary of wakings at 05:30, one entry
  at 19:00 moves all the rest, which the preview does count.
- **A subheading in a bare list takes up a night.** In `March / 7 / 6 / April / 8` from 30 March, the 8 lands
  on 2 April. The preview says that "April" will be left out, but not that the later nights move.
- **Dates such as `20260301` become part of the figure.** `Date,Hours / 20260301,7 / 20260302,6` is taken
  for a bare list. Once a first date is given, its figures are 20260301.7 and 20260302.6.
- **Erase also drops an unsaved draft,** and Undo brings back only what was saved.

## 8 January 2027, a second review, at a9e3ef2

This looked where the review above didn't. None of its bugs is repeated here.

**What was tried,** all in the built page, in Chromium. About 2,500 diaries were scanned, with breaks,
stray dates, sparse nights, two rhythms at once, or the moon at each starting phase. About 150 more pastes
were read. Nothing panicked. These showed no bug:

- The tiles' pixels and pointing, for 2 to 180 nights at ten windings.
- Drags, Escape, touch, two fingers, a phone's layout, the table's sorting, and dates typed key by key.
- Files that are cut short, opened twice or not UTF-8, and a paste of 20,000 rows.
- Storage that's full or blocked, where the page says that it couldn't save.
- Making allowances or changing the diary in the middle of a ten-year scan.

### Bugs, worst first

**1. A plain moon rhythm is put down to "a slow trend" that isn't there, above all if the diary has a break.**

- Input: every night from 1 January to 31 May 2026 is 7, except that the five round each full moon are 5.
  Those begin on 1 and 30 January, 1 and 30 March, 29 April and 28 May. It says "It looks like the moon."
  Now set aside 4 to 28 February.
- Right answer: still the moon. The 126 nights in play span four cycles, every bad night is at a full moon,
  and neither figure ever drifts. README.md calls a period an echo if it passes *only because of* a trend.
- What it did: "Probably not the moon. The moon beats the shuffles, but a slow trend accounts for it."
  The moon scores 89.1% and beats 200 of 200.
- It needs no allowance or gap: the same figures from 30 January to 3 May get that verdict too.
- It's common. Diaries of 90 to 140 recorded nights were drawn with a loss of 2 hours at the full moon, noise
  of 0.5 and no trend, and one or two breaks of 15 to 60 nights. It was said of 24 in 300 with one break,
  and of 64 in 300 with two. With no break, and 89 to 153 nights, it was 1 in 300.
- Other periods suffer too. Take the first six of every 28 nights from 1 January 2026 as 5 and the rest as 7,
  recorded only from January to March of 2026 and of 2027. The 28 days (79.3%) are an "Echo of a slow trend",
  and the verdict is "a cycle of 30.2 days and the week".

**2. If a line has a bedtime but no figure, the bedtime becomes that night's figure.**

- Input: `Bedtime, Hours / 2026-03-01 23:00, 7 / 2026-03-02 23:10 / 2026-03-03 22:00, 8`
- Right answer: 7 and 8, with 2 March missing or listed, as it is when that line ends in a comma. The
  header and the other lines show that 23:10 is a bedtime, and README.md says that a time of day isn't a figure.
- What it did: "3 nights … with none missing. The figures begin 7, 23.167, 8." No line is listed.
- In 180 such nights with a strong moon rhythm, eight of those lines turned "It looks like the moon" into
  "No clear sign of the moon. It looks like a cycle of 19.9 days." None was pointed out as far from the average.
- A missing night can count as zero, which SPEC.md forbids: `Date,Hours / 2026-03-01 00:00:00,7 /
  2026-03-02 00:00:00,6 / 2026-03-03 00:00:00` gives 7, 6 and 0. It does then ask what a zero means.
- A real figure can be lost in the same way. With tabs for the arrows, `Date→Hours / 2026-03-01→7 /
  2026-03-02 23:10→6 / 2026-03-03→8 / 2026-03-04→7` gives 7, 23.167, 8 and 7, and lists nothing.
- The review above left a like case to the owner, but its `8:00` could have been hours slept. These can't.

**3. A 15-day rota is called the moon, and a 10-day one is called its echo.**

- Input: 150 nights from 1 January 2026. The first five are 7, and then eight 5s and seven 7s take turns.
- Right answer: a cycle of 15 days, which explains every night. It has two spokes at the moon's period,
  just as the week has at 14 days, which the page gives as its example of an echo.
- What it did: "It looks like the moon", at 66.8%. The table has 15 days at 100.0%, as an "Echo of the moon".
  The rota was called the moon for 10 of its 15 starting days at 100 nights, 6 at 150, and 3 at 200.
- With both rhythms, the rota is lost. Take 365 nights of 7 from 1 January 2026, less 2 within 3.5 days of a
  full moon, and less 1.5 on the first five of every ten. That should be the moon and 10 days. It's "the moon
  and a cycle of 2.222 days", and 10 is an "Echo of the moon".

**4. If a bare list's first figure can't be read, every other night is put a day early.**

- Input: `7ish / 8 / 5`, with 1 March 2026 as the date of the first figure.
- Right answer: 8 on 2 March and 5 on 3 March. The page says "Each line is then the next night", and it
  lists line 1 as left out, so it doesn't take that for a header.
- What it did: "2 nights from 1 Mar 2026 to 2 Mar 2026". With `about 7` or `~7` first, nothing is even listed.
- So the wrong weekday is blamed. In 90 nights from 2 March that are 7, with Sundays at 4, writing the first
  as `7ish` gives "falls to 4.00 on Saturday nights".

### For the owner to decide

- **The first of two date columns always dates the night,** and the other can't be chosen. A form's export,
  `Timestamp,Night,Hours / 2026-03-02 08:10,2026-03-01,7 / 2026-03-03 07:10,2026-03-02,6`, lands on 2 and
  3 March. If the first is blank or mistyped, the other is used unannounced: under `Date,Hours,Logged`,
  `2026-03-32,6,2026-03-09` puts the 6 on 9 March.
- **Correcting a saved bare list can move it.** Change the first line of `7 / 8 / 5` to `-`, and the 8 and
  the 5 each move a day earlier. Only the preview's dates show it.
- **One stray date can add a false rhythm.** In 180 noisy nights of a nine-day rota, one line dated a year
  early gave "a cycle of 9.12 days and a cycle of 8.84 days" in 1 diary of 3. The preview does ask about it.
- **A count can stand in for a missing figure.** After `2026-03-01 7 / 2026-03-02 6`, the line
  `2026-03-04 2 wakings` is a night of 2, and isn't listed.
- **Seconds are read as minutes.** `2026-03-01 20 min / 2026-03-02 90 secs` gives 20 and 90.
- **A double click on "Set 1 Apr 2026 aside" also spins the dial** to 90 days, since the button goes from
  under the pointer.
