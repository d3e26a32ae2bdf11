# Monthly use from irregular readings

Meter readers come on different days and sometimes miss a visit, so bills show spikes that never
happened. This program turns those readings into fair calendar months. It fits a smooth,
never-falling curve through the actual readings, and draws an SVG chart with three parts:

- Each interval between readings is a bar, whose area is the amount used, under the curve of daily
  use.
- What was billed in each month stands beside what was used in it.
- A numbered note explains each catch-up bill and each replaced meter.

## An example

Build the program, and give it the readings of a house that uses 10 units a day:

    stet build -o tmp/monthly-use
    tmp/monthly-use --format months <<EOF
    date,reading,kind
    2025-01-01,1000,actual
    2025-01-28,1270,actual
    2025-02-27,1400,estimated
    2025-04-01,1900,actual
    EOF

It prints this:

    month,used,billed,bills,days_covered,days_not_measured
    2025-01,310,270,1,31,0
    2025-02,280,130,1,28,0
    2025-03,310,500,1,31,0

February's estimate was too low, so March's bill of 500 looks like a spike. The column `used` shows
that the house went on just as before.

Without `--format`, the program draws the chart. This saves one of a longer file, which you can open
in a browser:

    tmp/monthly-use examples/house.csv -o tmp/house.svg --title "4 Mill Lane" --unit kWh

`--format days` prints each day's use, and `--help` lists every option. The program exits with 1 for
bad readings, 2 for a bad option or a file that it can't read, and 3 if it can't write the output.

Two more options have their own sections below. `--seasons` helps with a meter that's seldom read,
and `--digits` with a dial that rolls over.

## The readings

The readings are CSV, in any order, with one row for a date. In this file, the meter was replaced on
17 March:

    date,reading,kind,new_meter
    2026-01-04,41200,actual,
    2026-02-02,41600,estimated,
    2026-03-05,42310,actual,
    2026-03-17,42490,replaced,12
    2026-04-01,215,actual,

| Column | Holds |
|-|-|
| `date` | The day of the reading, which counts as taken at the start of that day. |
| `reading` | The dial, as a whole number of up to 12 digits, or as many as `--digits` gives. |
| `kind` | `actual` or `estimated`, which each end a bill, or `replaced` for the last reading of a meter that was taken out between bills. |
| `new_meter` | Optional. The first reading of a meter that was fitted that day. It's needed with `replaced`. With `actual`, the meter was replaced on a billing day, and with `estimated`, the old one couldn't be read. |
| `note` | Optional, and ignored. |

## What's proved

These rules hold for every list of readings that the program accepts, with or without `--seasons`,
unless they say otherwise. With `--digits`, they take the program's count of the rollovers on trust,
and the section on that option says what's proved about the count.

- **Actual use is kept.** The curve's use between any two actual readings of a meter is exactly what
  its dial moved. That includes an old meter's last reading and a new one's first, so a replacement
  adds nothing. Each interval's amount is the sum of its days.
- **No day's use is negative.**
- **An estimate doesn't bend the curve.** Once a later actual reading exists, taking an estimate out
  gives the very same curve, and so does changing the closing estimate of an unread meter. Until
  then, estimates only add days after the last actual reading.
- **Without `--seasons`, an unread meter makes no spike.** None of its filled days is busier than
  the average day of the busiest measured interval, rounded up. Nor is one busier than the average
  day, rounded up, of the busier of the two sides that NOTES.md describes, as long as one side has
  enough days. These are upper limits: the amount that's filled in is only tested.
- **With `--seasons`, an unread meter is filled in by the season.** It gets its days' weight times
  the level of the nearest measured intervals that NOTES.md describes, rounded down. No filled day
  has more than its weight times that level, rounded up. The section on seasons explains weights and
  levels, and the weights themselves are only tested.
- **Without `--digits`, a very low estimate is refused.** No estimate after the last actual reading
  is under half of it. A new meter's first reading counts as an actual one, so the estimates of a
  meter that was taken out unread aren't checked.
- **Each bill is what the dials moved** since the bill before it. The bills leave nothing out,
  except `replaced` rows at the end, which aren't billed yet.
- **The months add up.** They're consecutive calendar months, each has the use of its own days, and
  together they have all of the curve's. Each bill is in exactly one, that of its last day.
- **Catch-up bills are found,** and no other bill is called one. A catch-up bill either settles
  estimates, or runs between actual readings for over 1.5 times as long as is usual for the bills
  around it. That's only a guess at a missed visit, as Limits says. But a bill on an actual reading
  is always a catch-up bill if it differs from the use of its own days.
- **A catch-up bill's parts add up to it.** They're the curve's use for its own or its latest days,
  what the earlier days left over or under, and the error of any closing estimate. Only a bill that
  settles estimates from before the first actual reading has no parts.

The proofs start at the list of readings, after the CSV is parsed, and end at the figures of the
`Report` in src/report.stet. The command is proved to make its output from the report of the input
that it read, and without `--out`, to print just that. Of the formats, only `days` is proved to show
the figures as they are.

Overflow, indexes, the ranges of numbers and the order of the readings are checked at run time where
they aren't proved safe. The program isn't proved never to stop at such a check.

## What's only tested

- **The input.** Only tests show that the CSV and the options are read rightly, and that good
  readings are accepted. The proofs would allow refusing them.
- **A smooth and fair curve.** The proofs would allow all of a measured interval's use on one day,
  even beside a replacement. In the tests, ten scattered readings of a made-up seasonal house give
  each of its months to within 2%. In a steady house with no unread meter, one run of odd intervals,
  as NOTES.md defines them, changes no day outside it. Nor, with `--seasons`, do intervals with no
  use. Without `--seasons`, a milder interval of under 14 days puts no month out by more than five
  times its unusual use. NOTES.md says where the curve steps.
- **The seasons.** Tests show that the weights are smooth and add up to the figures, and that
  measured and estimated use follows them. Months that are just in proportion to them, read on the
  firsts of months, come back exactly. Where the figures leave out a gas house's hot water, three
  years of quarterly readings still give its months to within 5% of its use in all.
- **Use that wasn't measured.** Tests check how much is filled in for an unread meter without
  `--seasons`, how much the estimates after the last actual reading add, and which days are marked
  as not measured.
- **The months and the notes as they're printed.** Tests check the table of months, how many days
  each month covers, and the words and printed figures of the notes.
- **The chart.** All that's drawn is only tested. That includes the area of each bar and under the
  curve, where outlines are cut off, how a month's bills are stacked, and that the amounts are
  readable.
- **Saving.** Tests show that `--out` gets the output, whole or not at all. It never replaces the
  readings, unless another program changed them on the way in.

test/households.py runs the built program on 600 made-up households, with every kind of row, and
compares the days, the months and the notes with their real use and with a plain model. A third of
them have seasons. It runs 300 more with `--digits`, and compares every format with a longer dial's.

## Seasons

A meter that's seldom read can't show its own winters. `--seasons` gives the typical use of each
calendar month, January first, as twelve whole numbers from 1 to 99999, set off by commas:

    tmp/monthly-use examples/gas.csv --format months \
      --seasons 170,150,130,80,40,13,13,14,30,80,120,160

That meter is read yearly. January gets 1,700 and July 130, where without the option each gets 849.
Only the proportions matter, and the months of a well-read year make good figures.

The figures give each day a *weight*, and the *level* of some days is their use divided by their
weight. Use follows the weights, while the readings set the level and are still met exactly. An
unread meter is filled in by the season, and estimates after the last actual reading keep their
amounts but follow the weights too. The bills don't change.

## A dial that rolls over

A dial of four digits shows 0000 after 9999. Type the readings as they're shown, and say how many
digits the dials have, from 3 to 9:

    tmp/monthly-use examples/rollover.csv --format months --digits 4

That meter goes from 9810 to 0090 in February, which is 280 units. A *turn* is once round the dial,
here 10,000. A reading that's lower than the one before it on the same meter has rolled over, if
going on past the top reaches it in under half a turn. The days, months and bills are then those of
a dial with more digits, while the chart and the messages quote the numbers in the file.

Estimates roll over too, and may be on the wrong side of the top. To or from an estimate, a rise of
over three quarters of a turn is a step back. So after 0050, an estimate of 9990 is a bill of −60.

Estimates never add a turn between two actual readings. If the steps between the two add up to a
turn too many, it comes off the largest rise, and a turn too few goes on the largest fall. But if
that rise is under half a turn, as in 1000, estimates of 4000, 7000 and 9900, and then 3000, the
file is refused. Leave out `--digits`, and write the extra digit yourself: 13000.

### What's proved about rollovers

These two rules are proved from the numbers in the file:

- **Estimates add no turn to measured use.** Whatever they say, the use from one actual reading of a
  meter to the next is how far the dial has to go between the two numbers. That's always under a
  turn, even if the house used more. This rule doesn't cover the bills, and it's only tested that
  the estimates leave the curve's shape alone. Putting one in or taking one out can get the file
  refused.
- **A rollover changes nothing, if the steps are small.** The days, months, bills and catch-up
  figures are just those of a dial with more digits, which starts with as few turns as it can, as
  long as:
  - no actual reading is really lower than the meter's previous actual one
  - each reading, actual or estimated, is really under half a turn from the one before it
  - a step back past the top, as in 0020 and then 9950, is under a quarter turn, or else is between
    two actual readings of a meter

  Such a file is refused if an actual reading is a turn or more above the meter's previous one, and
  otherwise only if the longer dial's would be. Other files can be refused, or be out by a whole
  turn with no warning, as Limits says.

### What's only tested about rollovers

Tests show that the chart and the messages quote the file's numbers. Where the steps aren't small, a
plain model checks which one gains or loses a turn, and which files are refused. Tests also show
that it doesn't matter how often a dial rolled over before the file began, except to the check on
very low estimates.

## Limits

- With `--seasons`, figures that don't suit the house give poor months over a long interval or an
  unread meter.
- A holiday or a leak leaves the months around it alone if it was read at both ends, lasted at most
  35 days, and had under a third or over three times the daily use on each side. The curve steps
  there. It may be split by other readings or a new meter, as long as every part is that quiet, or
  every part that busy. A milder or longer change can still bend the months. So can one that an
  unread meter is filled in from. With `--seasons`, it's the level that's compared.
- With `--seasons`, a measured interval with no use at all leaves the other months alone, however
  long it is. One of over 35 days with very little use can still bend them, and an empty one that's
  only estimated bends the other estimated months.
- A missed visit is found by comparing a bill's length with those beside it. So one or two longer
  bills in a row can't be told from missed visits, and three or more are taken for a new schedule.
- A mistyped year isn't caught. The row is sorted by the date that it has, so 2062 for 2026 on the
  last reading spreads one bill over decades.
- The first bill after an unread meter is outlined like an estimated one, though it may be all
  measured.
- A bill that settles estimates from before the first actual reading says that there's no telling
  when its units were used, even if a `replaced` row measured most of them.
- With dozens of notes in one row of the chart, the badges drift from their bills, and the last are
  hidden.

`--digits` has these limits too:

- A whole turn between two readings can't be seen, and a slip or an unmentioned replacement can pass
  for a rollover. A whole turn between two actual readings is never counted. It's refused if the
  estimates show it in steps of under half a turn, but one larger rise among them is read as a step
  back, and the turn is lost with no warning.
- A step of a quarter turn or more can be misread, which puts a bill out by a turn. A real rise of
  over three quarters, to or from an estimate, is read as a step back, and a step back past the top
  of a quarter or more is read as a rise. Only actual readings on both sides can correct that, and
  they may correct the wrong step.
- The check on very low estimates goes by the readings with their turns added, so it refuses little
  once a meter has rolled over. Don't rely on it.

## Working on the code

SPEC.md is the brief, and NOTES.md has the rules that this page leaves out. `stet prove` checks the
claims, and `stet test --scripts` runs the tests. `Report.new` in src/report.stet does the work, in
this order:

| Job | Modules in src/ |
|-|-|
| Add the turns of a dial that rolled over | dial |
| Sift out the estimates that are settled, and refuse a very low pending one | evidence, pending |
| Work out each interval's use | measuring, unread, pending |
| Cut out the odd intervals, and choose the pace at each reading | cut_out, odd_intervals, smoothing, levels, spline, short_intervals |
| Spread each interval's use over its days | curve, piece, segment, weighted |
| Find the bills, the months and the catch-up bills | bills, months, catch_ups |

In the code, a *level* is use divided by weight, and without seasons every day weighs 1. A *rate* is
so much use or weight a day. A *pace* is a level in proportion to its interval's average, and an
*even* one is just that average. *Odd* and *short* intervals are as NOTES.md defines them, and
*wild* input is what a test draws with no real house behind it.
