# Is It the Moon?

A web page that winds a nightly diary into a coil, until a hidden rhythm lines up as a bright spoke.
It tests the moon, the week and other periods from 2 to 90 days against shuffled copies of the
diary, and says which of them hold up. It's written in Stet, whose pages are experimental, and it
has been tried only in Chromium.

## Using it

- **Paste my diary** takes a line for each night, with a date and a figure such as `7.5`, `7:30` or
  `7h 30m`. A CSV file, columns from a spreadsheet or a bare list of figures will do too. The diary
  is kept in your browser and sent nowhere. There are six made-up diaries to try first.
- **Undo** is offered for ten seconds whenever your saved diary or an unsaved draft is replaced. A draft
  outlasts Escape, but only lives in its tab, so the browser asks before you leave, though a phone may
  not. The editor warns you if another tab has saved since you began.
- **Drag the outer ring** to wind the coil, and **twist the coil** for fine changes. Both snap to the
  marked periods. The arrow keys, Page Up, Page Down, Home and End work, and Escape cancels a drag.
- **Point at a night** to read it. On the dial, Shift with Left or Right steps by a night, and with Up
  or Down by a turn. **Shuffle** shows what chance looks like, **Smooth** blends each night's color with
  its neighbors' so that a faint spoke shows, and the color key swaps which end of the scale is bright.
- **Make allowances** under the verdict: set nights aside, mark a change, or allow for the week. To set
  one night aside, click it, tap it or reach it by those keys, and press the button at the foot of the
  dial. The verdict lists the allowances, each with a button that takes it back.

```sh
stet run --watch    # serves it at http://127.0.0.1:8080, and needs Node 22.15 or later
stet prove
stet test           # needs Chromium
stet release        # writes the site to site/dist
```

## The rules that it keeps

Each rule says which part of it is proved. They all share three gaps:

- **Making sense of your text is only tested.** The proofs begin once it has been cut into rows and cells.
  They don't say that a date, a time or a figure is read correctly, or that a blank, a header, a remark
  or a second night is recognized. Nor do they say that the column which is chosen is the one you meant.
  So check the first figures in the preview. REVIEWS.md has pastes that are misread with no warning.
- **What the page shows and saves is only tested,** and so is Undo. Page tests read back its words and
  figures, and the pixels of the nights, the rim, the moons and the dial. The lettering on the canvas was
  checked only by eye.
- **The proofs don't rule out a crash or a hang.** Scoring one diary and smoothing it are proved never to
  crash. For reading, leveling, shuffling and the rest of the scan, that's only tested.

**Every recorded night appears once, at any winding.** These are proved:

- A diary has no date twice, and spans ten years at most.
- Winding gives each recorded night just one place, at least a day along the thread from any other.
- Each night is in the one wedge that covers its place, and nights whole cycles apart share a wedge.
  Together the seven wedges count each night and its figure once.
- Each recorded night is either in play or set aside, and never both.

Which night is at the top, and turning places into pixels, are only tested.

**A missing night never counts as zero.** A diary has no entry for one. These are proved:

- Each night of a pasted diary takes its figure from one of the rows, and a blank cell gives none.
- The night has that row's date, or the day before if the rule for bedtimes says so. In a bare list, each
  row is the next night, counting from the date that you give.
- A wedge counts and adds up only the recorded nights in it, so no gap drags its average down. An empty
  wedge has no average. The division that gives the average is only tested.
- A shuffle keeps the same dates and the same figures.
- Only the nights in play get an adjusted figure.

**A night that's set aside has no say,** except in the comparison with no allowances. These are proved:

- The nights in play are just the recorded ones that aren't set aside, and there's always at least one.
- The diary that's scanned depends only on those nights, the changes, and whether the week is allowed for.
- An allowance is refused in just the cases under "Allowances". An edit drops one only if it would be
  refused beside those that are kept. Which reason is given, and that the earlier of two that clash is
  kept, are only tested.
- The changes are leveled before the week, and each of those steps is right to half a thousandth. That the
  two together are within 0.002 is only tested.
- The week, at exactly 7 days, is never suggested while it's allowed for. A period such as 6.9 still can be.
- The count for the moon with no allowances is the number of shuffles that the whole recorded diary beats.
- The figures that are pointed out are just those over five standard deviations from the average.

That the cards, the colors and the readout leave such a night out too, and that a verdict is shown only
beside its own allowances, are only tested.

**A period is suggested only if the nights in play span three full cycles of it, breaks aside, and their
adjusted figures beat at least 198 of 200 shuffled diaries.** A break is a run of 15 or more nights that
are missing or set aside, and a tie goes to the shuffle. That's proved of every suggestion, with each
shuffle wound and scored just as the real diary is. These are proved too:

- Every night in play counts toward the cycles, and one stray date adds 15 nights at most.
- The scan tries only periods that have three cycles, and skips no such whole number of days up to 90.
- A shuffle's best is its highest score at the periods that were scanned. The dashed line stands for the
  highest score that fails to beat 198 of those bests.
- At the moon and the week, the readout counts the shuffles beaten at that period. At any other winding
  it counts the bests beaten. It agrees with the table, and never flatters a period that was scanned.
- Every suggestion is in the list for the table and the dial, which has the highest score first.

No proof says that a real rhythm is suggested, that a suggestion is the right one, or that the period
which scores highest is in the list. It's only tested that planted rhythms are found, that a rota is named
by its own period, that echoes and trends are told from rhythms, that noise seldom passes, that shuffles
are well mixed, and that the scan's steps are fine enough. That the score's formula gives the share of the
variance is only tested too.

**A line with a date and a figure gives that night its whole figure, or is listed as left out** before
the diary is saved. Only part of that is proved, and only of the chosen column, in a paste that makes a
diary. A figure in another column can go unused without a word. These are proved:

- Each row after the header is kept or listed, unless its cell is empty, a mark such as `-`, or a zero that
  you've said is missing.
- A dash with a remark is still listed, and so is a time of day that stands in a figure's place. So is an
  empty cell, if the row's first figure has slipped into a column that isn't another measure's.
- The first row that has a figure for a date is kept, unless that figure is part of a remark.
- Each row that's cut short at a second night is named.

That the figure is read whole is only tested, and so is telling it from a time of day or a remark's
number. So are the preview's count of moved nights, and which break it names.

**A remark that begins with an ordinary word never changes a night's figure,** or gives one to a missing
night. That's only tested. The exceptions are under "Lines that can be read in two ways".

**Smoothing is only for the eye.** It's proved that a smoothed diary has the same dates, and that each
figure is the average of those within a day of it, to three decimals with a half going up. It's proved to
lie between the least and the greatest of them, so no gap drags it toward zero. It's only tested that the
page smooths the right figures, and that smoothing changes no score, verdict or saved diary.

**The shuffles' totals are never rounded.** These are proved:

- Each of the 200 shuffles gets exactly the score that it would have alone, so long as the diary's figures
  add up to 9 trillion at most, ignoring their signs. Every scan checks that limit first.
- Every figure that's read from a paste is within a billion of zero, and any diary of such figures passes
  the check. So a pasted diary does, whichever nights are set aside.

That a leveled diary or a made-up one passes is only tested.

## Lines typed by hand

A line has a date, then its figure or figures, and perhaps a remark, which begins at the first word
that isn't a unit. A figure in a table's cell or in a bare list may have a remark too.

- A length of time is read whole. One that may go on in a way that can't be read, such as `7h 75m`,
  `7h, 20 min` or `7 and a half`, is listed as left out. A time of day such as `11:10 PM` isn't a
  figure, so a line that has only `10 pm - 6 am` is listed too.
- **A number with a remark never stands in for an unreadable figure before it.** So `6-7, 2 wakings` is
  listed, however many lines are like that, as `7ish` and `7/10` are. The wakings can still be chosen. A time
  of day or a range such as `23:00-06:30` isn't an unreadable figure, but `6:30-7:00` is.
- If no figure can be read, each dated line that has something in a figure's place is still listed. A year
  is advised only if no date can be read either.
- For a table with a header, the preview names the column that it reads, even if there's no other.
- **A time in a table's date cell is never a figure,** even if only one row has one. A diary is a table if
  some rows are, and no fewer than the lines that were plainly typed.
- **A line with only a date and a time is a missing night, and is listed,** if any row of a table has a time
  in its date's cell. That holds whatever follows the time. In a table with no times, or among typed times
  such as `11:10 PM`, it holds only if the time can't be a length of sleep: from 16:00 on, like `00:30`, or
  joined to the date by a `T`.
- A zone after a time is ignored, be it `-05:00`, `-0500` or `+01`, and shows that the time isn't a figure.
  So the `-1200` in `7:30 -1200` is a zone too, and that line is listed.
- A column is all in hours or all in minutes, and the page asks which if it has both plain numbers and
  lengths of time. It guesses hours if some figure is like `7h`, `7:30` or `7.5`, unless most of the
  plain numbers are over 24. So `45 min` is 0.75 beside `7.5`, and `1h 10m` is 70 beside `35`.
- `7,125` is 7.125 if its column has a comma that can only be a decimal mark, as in `7,5`, and else
  7125. A point is always a decimal mark.
- A dash with spaces round it, between the date and a figure, is punctuation. With no figure straight
  after it, or alone in a table's cell, it's a missing night. That's listed as left out if a remark
  follows on the line or in the cell, as in `- about 6` or `- woke 3 times`.
- **Where lines have several figures with only spaces between them,** that dash stands for a missing
  first figure if at least half of the lines with figures have no dash, and more figures than its line
  does. So `- 4` is a missing night between `7 2` and `6 1`, and is 4 between `7` and `6`.
- A date with a remark straight after it is listed as left out. So is a figure that's to the left of
  where the others are, or that has slipped into another column, as with a tab too many. That column
  is another measure's, and the night just missing, if both have headings or some line has a figure in both.
- A line with a date is listed as left out if it's inside quotation marks that open on an earlier
  line of a table, as it is between two ditto marks. Any other stray quote is ignored.
- **Where a line goes date, figure, date, figure,** as when two lines run together or two months stand
  side by side, only its first night is read. The preview names the line, and says where the rest begins.
  - A start and an end date before the figure are one night. If most rows have their own date or the
    next in one column, a figure after that can be chosen too, and is then taken for the first night's.
    Other columns after a second date can't be chosen, even if that date only says when a row was logged.
  - A date in a remark isn't a second night if it has a line of its own, or is over 15 days before the
    diary's first date.
- The preview shows the first 50 lines of each list, and counts the rest.
- A comma in a date, or before a remark, doesn't make a table.

### Lines that can be read in two ways

The text can't settle these, so each has a rule, and a diary that means the other thing is misread.

- **`slept 7.5` is a figure** if no line has one straight after its date, and `slept` is what most often
  comes before the figure, on two lines at least. That holds after a dash too, and a weekday is passed
  over in the same diaries. Otherwise it's a remark on a missing night, and is listed. The words before a
  count, as in `woke 3 times`, never make such a label.
- **Only the first number is read in `7 hours and 30`, `7 30 min` or `6 to 7`.** That goes for `8 432`
  too, and for `2026-03-01,7,5`, which is a table's row. Nothing is listed, so the rest is lost unseen.
- **The 2 in `7h 2` is minutes,** unless another figure follows, or `hours`, `am` or `pm`, or what it
  counts, as in `7h 2 wakings`. Any plural is taken for that, after a single digit, even if it isn't one.
- **The `7:30` in `2026-03-01 7:30, 2` is a time of day** in a table, or if over a quarter of the lines
  are like that, even if it was meant as hours slept. With no comma, it's the first of two figures to
  choose from.
- **`2026-03-01 7:30, wine, 2` is a figure and a remark,** unless it's in a table, a header has three
  headings, the commas have no spaces, or the time is 16:00 or later. Without such a header,
  `2026-03-01, 2 coffees, 7` is likewise 2 with a remark, and `2026-03-01, 7,5` is 7.5, so a table like
  that needs its header. In `2026-03-01,7 woke at 2, 3` only the last comma has a space, so it's the
  remark's own.
- **A number with no remark can stand in for an unreadable figure,** if most lines are like `6-7 2`. So can
  a table's column of notes such as `2 coffees`, and only a header lets the preview name it.

## The test

The coil is cut into seven wedges, and a period's score is the share of the diary's variance that
their averages explain. A shuffle reorders short runs of nights, so that streaks of bad nights
survive it. The moon and the week meet the shuffles at their own periods, and any other period has to
beat each shuffle's best score anywhere, which is the dashed line round the dial. A period that passes
only because of another rhythm, or of a slow trend, is an echo and isn't suggested. The seed is fixed,
so a diary always gets one verdict.

Seven wedges can't tell a rhythm from its neighbors, fractions or multiples. So each period that passes
is fitted with a spoke, which is the one run of nights in each turn that differs most from the rest, from
a night wide to half a turn.

- **A rhythm is named at the period where its spoke is straightest,** of those that were scanned and pass.
  If a whole number of days fits about as well as its neighbors, it wins.
- **The moon and the week get the credit first,** unless another period's spoke fits clearly better and
  accounts for them. Then that period is named, and they're its echoes.
- **Each rhythm that's named is taken out,** and whatever then loses over a third of its score and fails
  the test is its echo. A second rhythm whose own spoke is plain in what's left is still named.
- **A period is a trend's echo only if there's a trend,** and it would fail without it. The trend is a level
  for each three weeks or more, measured apart from the period's own spoke, so a break or an end makes none.

This has limits:

- **Some rhythms are too close to the moon to tell apart,** and are called the moon if that passes. One that
  gains or loses two nights or less on it, from end to end of the diary, always is. Up to about six nights it
  may be, and more if it's faint or has no sharp edges. Six nights is 28 to 31.5 days in a diary of 100
  nights, 28.4 to 30.8 in 150, and 29 to 30 in a year. In drawn diaries with five bad nights in 28, that
  cycle was named in 39 of 40 at 150 nights, but in only 24 of 40 at 100.
- **Beside a real moon,** a rota near a half or a third of it, such as 15 or 10 days, may be taken for part
  of the moon's shape in under a year. So may a second monthly rhythm.
- **If a rhythm's own period doesn't pass, it can't be suggested,** and a neighbor, a fraction of it or the
  moon may pass and be named in its place. In trial years that lost 4 hours on single nights, in noise of
  0.8 hours, the period passed 199 times in 200 for the full moon, 60 in 60 for every 21st night, and 41 in
  60 for every 28th. In 180 nights, the full moon passed 36 times in 60.
- A rota with several runs of bad nights in a turn, or several levels, may be named by a fraction of its
  period, or with one. Two on, two off and three on, over 14 days, is called 4.67 days.
- A faint or ragged spoke can still be taken for its echo.

The test is approximate. In a trial on diaries of 180 nights, 42 of 1,000 that were pure noise got a
suggestion, as did 46 of 500 that were very streaky. With breaks, it was 87 of 2,400 and 164 of 3,000.

"Anywhere" means at any period that was scanned. A winding between two of those is never suggested,
unless it's the moon's. A shuffle can do better there than its best, so the readout may count one as
beaten that matches the diary at that very winding.

## Allowances

Lie-ins, new pills, flu and typos can drown the moon, so there are three kinds of allowance.

- **Nights can be set aside,** as a run from one date to another. Such a night keeps its place on the
  coil, hollow, and still reads its figure. The summary counts it apart, and for everything else it's
  missing. The other recorded nights are *in play*. Runs may overlap. One is refused if it ends before it
  begins, holds no recorded night, or would leave none in play.
- **A change begins a new stretch.** Each figure in play has its stretch's average taken off, and the
  average of all those in play added. A sixth change is refused, and so is a repeat, or a date that's on
  or before the first recorded night or after the last.
- **Allowing for the week** then levels each weekday in the same way, and the week is never suggested.
  Its card has the averages from just before that step.

The adjusted figures, to three decimals, are what the coil colors or smooths, Shuffle deals, and the averages and
the test use. While any allowance is in force, the verdict lists them all, and says how the moon does
with none. A recorded figure in play that's over five standard deviations from their average is pointed
out, and stays in play until you set it aside.

Your own diary's allowances go by date, and are saved with it. Saving an edit drops any that would now be
refused, taken in the order made. The page names them, and Undo brings them back. A made-up diary's
allowances last until you leave it.

In drawn diaries of 180 nights that had long weekends and a lasting gain halfway, with both allowed for,
3 of 100 got a false suggestion. A loss of 1.5 hours round each full moon was found in 20 of 20.

Where the ticket for these was silent:

- The standard deviation divides by the number of nights in play, and not by one less.
- A run that's given twice is listed once.
- A night that's set aside still counts as recorded when a run or a change is accepted or refused.
- Erasing the diary erases its allowances. Pasting another in its place is an edit, so the week stays
  allowed for.
- Undo keeps what you've allowed for or taken back since the edit, as far as it fits the old diary. If
  the diary has changed again, Undo only offers the old one as a draft, and its allowances come back
  when that's saved.
- The notice of dropped allowances names the first five, and counts the rest.
- The summary's dates are those of the first and the last recorded night, in play or not.
- Setting nights aside never turns the coil. The rim's wedges may shift, since they're the ones scored.

## Smoothing

Smooth is only for the eye. It changes no score, card, table or verdict, starts no scan, and never alters
the diary. It isn't an allowance. It's off at first, and outlasts a reload and a change of diary.

- While it's on, each night in play is colored by the average of its own figure, the night before's and
  the night after's, to three decimals, with a half going up. Those are the adjusted figures, if a change
  or the week is leveled. Reading a night gives the smoothed figure last.
- The key says that the colors are smoothed, and takes its ends from the smoothed figures. The rim keeps
  the averages that are scored, colored on that scale.
- Shuffle deals the unsmoothed figures. The dealt diary is then smoothed, and colored on the real one's scale.

The ticket doesn't mention gaps, and the rules above about missing and set-aside nights come first:

- **A neighbor that's missing or set aside is left out of the average,** as one beyond the diary's ends is.
  So a night beside a gap averages two figures, and one between two gaps keeps its own. Smoothing never
  reaches across a gap for the next recorded night.
- **A night that's set aside stays hollow,** and has no smoothed figure. Nor has a missing one.
- Up is toward the higher figure, so -7.0005 becomes -7.
- Smoothing runs across a change, since the stretches have been leveled by then.
- The smoothed scale is usually narrower. A wedge of the rim or a shuffled night that's past its end takes
  the end's color. If all the smoothed figures are equal, everything has the middle color.

## Where the brief is silent

- A night goes by the date of its evening. If any night's date comes with a time from 18:00 on, the
  diary's times are bedtimes, so 00:30 on Monday is Sunday night, as is any time before 06:00. The preview
  counts the nights that were moved. Otherwise times are ignored, since they may be times of waking.
  - So no night is moved in a diary whose bedtimes are all after midnight. And in a diary of wakings,
    one time in the evening moves every waking before 06:00.
  - The time has to be in the date's cell, or straight after the date on a typed line, and is taken as
    it's written, whatever its zone. One in another column or in a remark never counts. Nor does the
    `23:10` in `2026-03-01 23:10 7.5`, which is the first of two figures.
- The week takes 21 nights and the moon 89, counted from the first night in play to the last. A gap of
  up to 14 nights counts toward them, and a break doesn't. The preview counts the breaks, names the
  longest (the earliest, in a tie) and asks whether a date is mistyped. The diary can still be saved,
  and its nights keep their true dates on the coil.
- A diary may span ten years at most, breaks included. On a desktop machine a year was scanned in
  0.2 seconds and ten years in 14, in a worker. The turns of so long a diary can be thinner than a pixel.
- The editor reads the whole text again at each key, which takes about a tenth of a second for a year,
  and up to a second for ten.
- A first line that has no date and no figure of its own is taken for a header, and isn't listed.
- If a date comes twice, its first figure is used. Lines that are left out are reported before the
  diary is saved. A zero is a figure, unless you say that it means a missing night.
- Figures are kept to three decimals, and may be up to a billion either side of zero. An adjusted one
  may be further out.
- The moon keeps its mean month, so it can be a night off. It's drawn as it's seen from the north.

## The code

In site/src, `rules/` has the diary, its allowances, smoothing, the coil and the test, `reading/` turns text
into a diary, and `picture/` has the canvas's geometry and painting. The state is in `journal`, `dial` and `lens`, and
most of the other files are views. The longer proofs are in `rules/proofs/`.

The page uses Stet's look, data table, dialog, toasts, tooltips, uploads and icons. It leaves out
zoomable, since a drag here winds the coil, and shortcuts, since the only keys are the dial's own. It
leaves out menus and tabs too, since a plain select is enough to choose a diary, and combobox's chips,
since an allowance isn't picked from a list of choices. Dates are read by
hand because this copy of Stet has no extra/typed_date.
