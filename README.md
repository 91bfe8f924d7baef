# Is It the Moon?

This web page is for a poor sleeper who blames the full moon, and has months of nightly figures to
check. It winds her diary into a coil, in which a real rhythm lines up as a bright spoke. It tests
the moon, the week and other periods from 2 to 90 days against shuffled copies of the diary, and
says which hold up. The diary is kept in the browser and sent nowhere.

## Running it

The page is written in Stet, and these commands are run from the project's top folder.

```sh
stet run --watch    # serves it at http://127.0.0.1:8080, and needs Node 22.15 or later
stet prove          # proves the claims
stet test           # runs the tests, and needs Chromium
stet release        # writes the site to site/dist
```

## Testing a diary

The page opens on one of six made-up diaries. To test your own, press **Paste my diary**, and give
each night a line with a date and a figure. A CSV file or columns from a spreadsheet will do too.
Try this:

```
2026-03-01 7.5
2026-03-02 6h 15m, woke twice
2026-03-04 7ish
2026-03-05 8:00
```

The preview says what it has read. Always check it, since [some diaries are misread](#known-limits).

> 3 nights from 1 Mar 2026 to 5 Mar 2026, with 2 missing.
> The figures begin 7.5, 6.25, 8.
> 1 line will be left out:
> Line 3: “7ish” can't be read as a figure.

Press **Wind it up**, and the verdict is "Too soon to judge the moon." That takes 89 nights, and the
week takes 21. For a longer diary, this command writes a bare list of twenty weeks that each end
badly:

```sh
for week in $(seq 20); do printf '7\n7\n7\n7\n7\n7\n4\n'; done > sundays.txt
```

Press **Edit my diary** and then **Open a CSV file**, and choose that file. Give 5 January 2026 as
the date of the first figure, and wind it up. The verdict is "No clear sign of the moon. It looks
like the week."

- **Drag the outer ring** to wind the coil, or **twist the coil** for fine changes. Both snap to the
  marked periods. The arrow keys, Page Up, Page Down, Home and End work too, and Escape cancels a
  drag.
- **Point at a night** to read it. On the dial, Shift with Left or Right steps by a night, and with
  Up or Down by a turn.
- **Shuffle** shows what chance looks like, and **Smooth** blends the colors so that a faint spoke
  shows. The color key swaps which end of the scale is bright.
- **Make [allowances](#allowances)** under the verdict for flu, new pills or lie-ins. To set one
  night aside, click it, tap it or reach it by the keys, and press the button at the foot of the
  dial.

## What is proved, and what is only tested

A proof covers every input, and a test covers only those that it tries. These three are never
proved:

- **Making sense of your text.** The proofs begin once it has been cut into rows and cells. They
  don't say that a date, a time or a figure is read correctly, that a blank, a header, a remark or a
  second night is recognized, or that the chosen column is the one you meant.
- **What the page shows and saves,** including Undo. Page tests read back its words, its figures and
  the canvas's pixels. The lettering on the canvas was checked only by eye.
- **That it doesn't crash or hang.** Only scoring one diary and smoothing it are proved never to
  crash.

**Every recorded night appears once, at any winding.** These are proved:

- A diary has no date twice, and spans ten years at most.
- Winding gives each recorded night just one place, at least a day along the thread from any other.
- Each night is in the one wedge that covers its place, and nights whole cycles apart share a wedge.
  Together the seven wedges count each night and its figure once.
- Each recorded night is either in play or set aside, and never both.

Which night is at the top, and turning places into pixels, are only tested.

**A missing night never counts as zero.** A diary has no entry for one. These are proved:

- Each night of a pasted diary takes its figure from one of the rows, and a blank cell gives none.
- The night has that row's date, or the day before if the rule for bedtimes says so. In a bare list,
  each row is the next night.
- A wedge counts and adds up only its recorded nights, and an empty wedge has no average.
- A shuffle keeps the same dates and the same figures.
- Only the nights in play get an adjusted figure.

The division that gives a wedge's average is only tested.

**A line with a date and a figure gives that night its whole figure, or is listed as left out.**
These parts are proved, of the chosen column in a paste that makes a diary:

- Each row after the header is kept or listed, unless its cell is empty, a mark such as `-`, or a
  zero that you've said is missing.
- A dash with a remark is still listed, and so is a time of day in a figure's place. So is an empty
  cell, if the row's first figure has slipped into a column that isn't another measure's.
- The first row that has a figure for a date is kept, unless that figure is part of a remark.
- Each row that's cut short at a second night is named.

It's only tested that the figure is read whole, and is told from a time of day or a remark's number.

**A period is suggested only if the nights in play span three full cycles of it, breaks aside, and
their adjusted figures beat at least 198 of 200 shuffled diaries.** A break is a run of 15 or more
nights that are missing or set aside, and a tie goes to the shuffle. That's proved of every
suggestion, with each shuffle wound and scored just as the real diary is. These are proved too:

- Every night in play counts toward the cycles, and one stray date adds 15 nights at most.
- The scan tries only periods that have three cycles, and skips no such whole number of days up to
  90.
- A shuffle's best is its highest score at the periods that were scanned. The dashed line stands for
  the highest score that fails to beat 198 of those bests.
- At the moon and the week, the readout counts the shuffles beaten at that period, and elsewhere it
  counts the bests beaten. It agrees with the table, and never flatters a period that was scanned.
- Every suggestion is in the list for the table and the dial, which has the highest score first.
- The shuffles' totals are never rounded, so long as the figures add up to 9 trillion at most,
  ignoring their signs. Every scan checks that limit. Every pasted figure is within a billion of
  zero, so a pasted diary meets it, whichever nights are set aside. That a leveled or a made-up one
  does is only tested.

No proof says that a real rhythm is suggested, that a suggestion is the right one, or that the
period which scores highest is in the list. It's only tested that planted rhythms are found and told
from their echoes and from trends, that noise seldom passes, that the shuffles are well mixed, that
the scan's steps are fine enough, and that the score is the share of the variance.

**A night that's set aside has no say,** except in the comparison with no allowances. These are
proved:

- The nights in play are just the recorded ones that aren't set aside, and there's always at least
  one.
- The diary that's scanned depends only on those nights, the changes, and whether the week is
  allowed for.
- An allowance is refused in just the cases under [Allowances](#allowances). An edit drops one only
  if it would be refused beside those that are kept.
- The changes are leveled before the week, and each of those steps is right to half a thousandth.
- The week, at exactly 7 days, is never suggested while it's allowed for.
- The count for the moon with no allowances is the number of shuffles that the whole recorded diary
  beats.
- The figures that are pointed out are just those over five standard deviations from the average.

It's only tested which reason a refusal gives, that the earlier of two allowances that clash is
kept, and that the two steps of leveling together are within 0.002.

**A smoothed figure is the rounded average of those within a day of it.** That's proved, as is that
it lies between the least and the greatest of them, and that the dates are unchanged. It's only
tested that the page smooths the right figures, and that smoothing changes no score, verdict or
saved diary.

## How a diary is read

A typed line has a date, then its figure or figures, and perhaps a remark. A table's cell or a line
of a bare list may have a remark after its figure too. A line that's *listed* is named in the
preview as left out, before the diary is saved. The preview shows the first 50 lines of each list,
and counts the rest.

### Dates

- A night goes by the date of its evening. A date needs a year from 1900 to 2199, and a year of two
  digits is from 1970 to 2069. The page asks what `3/4` means if that matters.
- If a date comes twice, its first figure is used.
- The ten years that a diary may span include its breaks. The preview counts the breaks, names the
  longest (the earliest, in a tie) and asks whether a date is mistyped. The diary can still be
  saved, and its nights keep their true dates on the coil.
- A bare list has no dates, so the page asks for the date of its first figure.

### Figures

- A figure is a number, or a length of time such as `7:30` or `7h 30m`. It's kept to three decimals,
  and may be up to a billion either side of zero. A zero is a figure, unless you say that it means a
  missing night.
- A length of time is read whole. One that may go on in a way that can't be read, such as `7h 75m`,
  `7h, 20 min` or `7 and a half`, is listed.
- The 2 in `7h 2` is minutes, unless it's followed by another figure, `hours`, `am`, `pm` or what it
  counts, as in `7h 2 wakings`. After a single digit, any word that looks like a plural is taken for
  what it counts.
- A column is all in hours or all in minutes, and the page asks which if it has both plain numbers
  and lengths of time. It guesses hours if some figure is like `7h`, `7:30` or `7.5`, unless most of
  the plain numbers are over 24. So `45 min` is 0.75 beside `7.5`, and `1h 10m` is 70 beside `35`.
- `7,125` is 7.125 if its column has a comma that can only be a decimal mark, as in `7,5`, and
  otherwise it's 7125. A point is always a decimal mark.
- A figure that can't be read, such as `6-7`, `6:30-7:00`, `7ish` or `7/10`, is listed. If no figure
  can be read, every dated line that has something in a figure's place is listed. A year is advised
  only if no date can be read either.

### Remarks and dashes

- A remark begins at the first word that isn't a unit. One that begins with an ordinary word never
  changes a night's figure, or gives one to a missing night. A date with a remark straight after it
  is listed.
- One exception is a label, as in `slept 7.5`. It's a label if no line has a figure straight after
  its date, and it's what most often comes before the figure, on two lines at least. That holds
  after a dash too, and a weekday is passed over in the same diaries. The words before a count, as
  in `woke 3 times`, are never a label.
- A number with a remark never stands in for an unreadable figure before it. So `6-7, 2 wakings` is
  listed, however many lines are like that, though the wakings can still be chosen.
- A dash with spaces round it, between the date and a figure, is punctuation. With no figure
  straight after it, or alone in a table's cell, it's a missing night, which is listed if a remark
  follows, as in `- about 6`.
- Where lines have several figures with only spaces between them, that dash stands for a missing
  first figure if at least half of the lines with figures have no dash, and more figures than its
  line does. So `- 4` is a missing night between `7 2` and `6 1`, and is 4 between `7` and `6`.

### Tables

- A table's cells are parted by tabs, semicolons or commas. A comma in a date, or before a remark,
  doesn't make a table. A diary is a table if some of its lines are rows, and no fewer than were
  plainly typed.
- A first line that has no date and no figure of its own is a header, and isn't listed. With a
  header, the preview names the column that it reads, even if there's no other.
- Without a header of three headings, `2026-03-01, 2 coffees, 7` is 2 with a remark, and
  `2026-03-01, 7,5` is 7.5. In `2026-03-01,7 woke at 2, 3` only the last comma has a space, so it's
  the remark's own.
- A figure is listed if it's to the left of the others, or has slipped into another column. But that
  column is another measure's, and the night is just missing, if both have headings or some line has
  a figure in both.
- A dated line is listed if it's inside quotation marks that open on an earlier line, as it is
  between two ditto marks. Any other stray quote is ignored.

### Times of day

- A time such as `11:10 PM`, or a range such as `23:00-06:30`, is neither a figure nor an unreadable
  one. A line that has only `10 pm - 6 am` is listed.
- A zone after a time, such as `-05:00`, `-0500` or `+01`, is ignored, and shows that the time isn't
  a figure. So a line with only `7:30 -1200` is listed.
- A time in a table's date cell is never a figure, even if only one row has one. The `7:30` in
  `2026-03-01 7:30, 2` is such a time in a table, or if over a quarter of the lines are like that.
  With no comma, it's the first of two figures to choose from, and so is the `23:10` in
  `2026-03-01 23:10 7.5`.
- `2026-03-01 7:30, wine, 2` is a figure and a remark, unless it's in a table, a header has three
  headings, the commas have no spaces, or the time is 16:00 or later.
- A line whose date has a time in the figure's place is listed if any row of a table has a time in
  its date's cell, whatever follows. In a table with no times, or among typed times such as
  `11:10 PM`, it's listed only if the time can't be a length of sleep, because it's from 16:00 on,
  is like `00:30`, or is joined to the date by a `T`.
- If any date comes with a time from 18:00 on, the diary's times are bedtimes, and one before 06:00
  belongs to the evening before. The preview counts the nights that were moved. Otherwise no night
  is moved, since the times may be of waking. A time counts only in the date's cell, or straight
  after the date on a typed line, and it's taken as it's written, whatever its zone.

### Two nights on a line

- Where a line goes date, figure, date, figure, as when two months stand side by side, only its
  first night is read. The preview names the line, and says where the rest begins.
- A start and an end date before the figure are one night. If most rows have their own date or the
  next in one column, a figure after that can be chosen, and is taken for the first night's. Other
  columns after a second date can't be chosen, even if that date only says when a row was logged.
- A date in a remark isn't a second night if it has a line of its own, or is over 15 days before the
  diary begins.

## How a diary is judged

### The score and the shuffles

The coil is cut into seven wedges, and a period's score is the share of the diary's variance that
their averages explain. A shuffle reorders short runs of nights, so that streaks of bad nights
survive it. The seed is fixed, so a diary always gets one verdict. Cycles are counted from the first
night in play to the last, including any gap of up to 14 nights.

The moon and the week meet the shuffles at their own periods. Any other period has to beat each
shuffle's best score at any period that was scanned, which is the dashed line round the dial. A
winding between two scanned periods is never suggested, unless it's the moon's. The moon keeps its
mean month, so it can be a night off, and it's drawn as it's seen from the north.

### Echoes and trends

A period that passes only because of another rhythm, or of a slow trend, is an echo and isn't
suggested. To tell which is which, each period that passes is fitted with a spoke. That's the one
run of nights in each turn that differs most from the rest, and it's from a night to half a turn
wide.

- A rhythm is named at the period where its spoke is straightest, of those that were scanned and
  pass. If a whole number of days fits about as well as its neighbors, it wins.
- The moon and the week get the credit first, unless another period's spoke fits clearly better and
  accounts for them. Then that period is named, and they're its echoes.
- Each rhythm that's named is taken out, and whatever then loses over a third of its score and fails
  the test is its echo. A second rhythm whose own spoke stands out in what's left is still named.
- A period is a trend's echo only if there's a trend, and it would fail without it. The trend is a
  level for each three weeks or more, measured apart from the period's own spoke, so a break or an
  end makes none.

### Allowances

- **Nights can be set aside,** as a run from one date to another. Such a night keeps its place on
  the coil, hollow, and still reads its figure. The summary counts it apart, and still runs from the
  first recorded night to the last. For everything else it's missing, and the other recorded nights
  are *in play*. This never turns the coil, though the rim's wedges may shift. Runs may overlap, and
  one that's given twice is listed once. A run is refused if it ends before it begins, holds no
  recorded night, or would leave none in play.
- **A change begins a new stretch.** Each figure in play has its stretch's average taken off, and
  the average of all those in play added. A sixth change is refused, and so is a repeat, or a date
  that's on or before the first recorded night or after the last. For any refusal, a night that's
  set aside still counts as recorded.
- **Allowing for the week** then levels each weekday in the same way. The week's card has the
  averages from just before that step.

The coil, Shuffle, the averages and the test all use the adjusted figures, which have three decimals
and may be over a billion. While any allowance is in force, the verdict lists each with a button
that takes it back, and says how the moon does with none. A verdict is shown only beside its own
allowances.

A recorded figure in play that's over five standard deviations from their average is pointed out,
and stays in play until you set it aside. That deviation divides by the number of nights in play,
and not by one less.

### Smoothing

Smooth is only for the eye, so it isn't an allowance and starts no scan. It's off at first, and
outlasts a reload and a change of diary.

- Each night in play is colored by the average of its own adjusted figure, the night before's and
  the night after's, even across a change. That's rounded to three decimals with a half going up, so
  -7.0005 becomes -7. Reading a night gives the smoothed figure last.
- A night that's missing or set aside has no smoothed figure, and is left out of its neighbors'
  averages. So a night beside a gap or an end averages two figures, and one between two gaps keeps
  its own.
- The key says that the colors are smoothed, and takes its ends from the smoothed figures. The rim
  keeps the averages that are scored. Shuffle deals the unsmoothed figures, and then smooths them.
  Both are colored on the key's scale, and take an end's color if they're past it. If the smoothed
  figures are all equal, everything has the middle color.

## Saving and Undo

- Undo is offered for ten seconds whenever your saved diary or an unsaved draft is replaced. If the
  diary has changed again by then, Undo only offers the old one as a draft, whose allowances come
  back when it's saved.
- A draft outlasts Escape, but only lives in its tab, so the browser asks before you leave, though a
  phone may not. The editor warns you if another tab has saved since you began.
- Your own diary's allowances go by date, and are saved and erased with it. A made-up diary's last
  until you leave it. Pasting another diary in place of yours is an edit, so the week stays allowed
  for.
- Saving an edit drops any allowances that would now be refused, taken in the order made. The notice
  names the first five, and counts the rest. Undo brings them back, and keeps what you've allowed
  for or taken back since the edit, as far as it fits the old diary.

## Known limits

The first fourteen misread a diary without a word about the mistake. A slash with spaces round it
stands for a new line.

1. If a bare list's first figure can't be read, as in `7ish / 8 / 5`, every other night is put a day
   early. With `about 7` or `~7` first, no line is even listed.
2. Changing the first figure of a saved bare list to `-` moves every other night a day earlier.
3. A subheading in a bare list, such as `April`, is listed but takes up a night, so the later nights
   move.
4. Among the rows of a table, a typed `2026-03-03 8:00, 2 wakings` is a night of 2.
5. If many lines are like `2026-03-01 7:30, 2`, the 2 is tested, even if 7:30 was the hours slept.
6. Another number can stand in for unreadable figures, if most lines are like `6-7 2`, or if a table
   has a column of notes such as `2 coffees`. Only a header lets the preview name that column.
7. A count can stand in for a missing figure, so `2026-03-04 2 wakings` is a night of 2.
8. Words that only look like a label are taken for one, so `woke at 3 / woke at 4` after dates gives
   3 and 4.
9. Only the first number is read in `7 hours and 30`, `7 30 min`, `6 to 7`, `8 432` and
   `2026-03-01,7,5`. Any figure outside the chosen column can go unused in the same way.
10. A remark that begins with a number can add minutes. `7 hours 5 mg melatonin` is 7.083, and
    `6h 20 min nap` is 6.333.
11. Seconds can be read as minutes, so `90 secs` is 90 beside `20 min`.
12. A date such as `20260301` becomes part of the figure, so `20260301,7` is 20260301.7 in a bare
    list.
13. The first of two date columns always dates the night, even if it's a form's timestamp. Where
    it's blank or mistyped, the other is used.
14. Bedtimes that are all after midnight aren't moved, which blames the wrong weekday. In a diary of
    wakings, one time in the evening moves every waking before 06:00, though the preview does count
    those.
15. Noise sometimes gets a suggestion. In drawn diaries of 180 nights, 42 of 1,000 that were pure
    noise did, and 46 of 500 that were very streaky. With breaks, it was 87 of 2,400 and 164 of
    3,000. With long weekends and a lasting gain both allowed for, it was 3 of 100, and a loss of
    1.5 hours round the full moon was found in 20 of 20.
16. A rhythm that's close to the moon is called the moon, if that passes. It always is if it gains
    or loses two nights or less from end to end. It may be up to about six nights, or more if it's
    faint or has no sharp edges. Six nights is 28 to 31.5 days in 100 nights, 28.4 to 30.8 in 150,
    and 29 to 30 in a year. Five bad nights in 28 were named in 39 of 40 drawn diaries of 150
    nights, but in only 24 of 40 at 100.
17. Beside a real moon, a rota of about 15 or 10 days, or a second monthly rhythm, may be taken for
    part of the moon's shape in under a year.
18. If a rhythm's own period doesn't pass, a neighbor, a fraction of it or the moon may be named in
    its place. One bad night in 28, over 100 nights, is called the week. In drawn years that lost 4
    hours on single nights, in noise of 0.8 hours, the period passed 199 times in 200 for the full
    moon, 60 in 60 for every 21st night, and 41 in 60 for every 28th. In 180 nights, the full moon
    passed 36 times in 60.
19. A rota with several runs of bad nights in a turn, or several levels, may be named by a fraction
    of its period, or with one. Two on, two off and three on, over 14 days, is called 4.67 days.
20. A faint or ragged spoke can be taken for its echo.
21. A week that's allowed for can come back as a cycle of about 6.9 days, if only part of the diary
    has long weekends.
22. At a winding between two scanned periods, the readout may count a shuffle as beaten that matches
    the diary there.
23. Erasing the diary also drops an unsaved draft, and Undo brings back only what was saved.
24. A double click on the button that sets one night aside also spins the dial, since the button
    goes.
25. A long diary is slow, and its turns can be thinner than a pixel. On a desktop machine, a year
    was scanned in 0.2 seconds and ten years in 14, in a worker. The editor reads the whole text
    again at each key, which takes about a tenth of a second for a year, and up to a second for ten.
26. Stet's pages are experimental, and this one has been tried only in Chromium.

## The code

The program is in site/src, and each file's tests are beside it.

- `reading/` turns text into a diary. Start at reading.stet, which calls the rest in order.
- `rules/` has the diary, its allowances, smoothing, the coil and the test. The numbers that tell a
  rhythm from its echoes are in tuning.stet, and the longer proofs are in `rules/proofs/`.
- `picture/` has the canvas's geometry and painting.
- `journal`, `dial` and `lens` hold the state, and most of the other files are views.

The page uses Stet's look, data table, dialog, toasts, tooltips, uploads and icons. It leaves out
zoomable, since a drag here winds the coil, and shortcuts, since the only keys are the dial's own.
It leaves out menus and tabs, since a plain select is enough to choose a diary, and combobox's
chips, since an allowance isn't picked from a list. Dates are read by hand because this copy of Stet
has no extra/typed_date.
