# Reviews

Each review describes the program as it was then. Bugs 1, 2 and 4 and gaps 1, 2, 7 and 11 have since
been mended, and README.md no longer gives the bound of bug 5 with `--seasons`.

## 9 January 2027, after `--digits` (d969ffc)

Tried on the built program:
- 40,000 random files with extreme lengths, uses and seasons. None panicked or gave a broken SVG.
- 3,000 files for rule 9, and 12,000 for rule 8 and README.md's bound on milder changes. All held.
- 4,000 rolling dials against longer ones, with rises of up to three quarters of a turn. Of the
  3,121 with no whole turn between actual readings, 214 were refused (see bug 2).
- Odd CSV, odd options and titles, the years 0 and 9999, `--out` through links and pipes, a full
  disk, and 100,000 rows (under a second). Nothing was wrong. I looked at pictures of two charts.

Each input below goes under the line `date,reading,kind,new_meter`.

### Bug 1: an estimate that overshoots the top before the first actual reading adds a turn to a bill

    2025-01-01,9900,estimated,
    2025-02-01,0020,estimated,
    2025-03-01,9990,actual,
    2025-04-01,0100,actual,

With `--digits 4 --format months`, February's bill should be −30. That's what 9900, 10020, 9990,
10100 gives without the option (rule 10), and README.md says that an estimate "that overshoots the
top adds no turn to the actual reading after it".

The program bills **9,970**, and exits with 0. The chart has "Catch-up bill of 1 Mar 2025: 9,970
kWh", and no later bill gives the turn back. If the first row is actual, the bill is −30. NOTES.md's
third open question says that rows only go back between two actual readings, but its example is a
pending estimate, and this one has been settled.

### Bug 2: once a dial has rolled over, an estimate that rises over half a turn can be read as a fall

That gives wrong bills without warning, or gets a good file refused. Both files are run with
`--digits 4 --format months`, and both come out right without their first row.

    2024-10-01,9000,actual,
    2025-01-01,1000,actual,
    2025-09-01,7000,estimated,
    2025-12-01,0100,estimated,
    2026-01-01,9900,actual,

The bills of 2025 should be 6,000, 3,100 and −200, as for 11000, 17000, 20100, 19900 (rule 10). The
program gives **−4,000, 3,100 and 9,800**, and exits with 0. Its note says that "2 estimates billed
−900 kWh", and that 9,012 kWh went unbilled, when the house was overbilled.

    2024-10-01,9000,actual,
    2025-01-01,1000,actual,
    2025-09-01,7000,estimated,
    2026-01-01,0500,actual,

The bills of 2025 should be 6,000 and 3,500. By the ticket, 7000 to 0500 is a rollover, and NOTES.md
says that estimates may be the only sign of one. The program **exits with 1**: "the meter falls from
1000 on 2025-01-01 to 500 on 2026-01-01".

NOTES.md does describe reading such a rise as a step back. But that breaks rule 10 here, and rule 3
doesn't call for it, as the right answers keep the actual readings under a turn apart.

### Bug 3 (small): the first bill after an unread meter is drawn as an estimated bill

    2025-01-01,1000,actual,
    2025-02-01,1310,actual,
    2025-03-01,1500,estimated,0
    2025-04-01,310,actual,

March's bill runs from the new meter's first reading to an actual one, so none of it is estimated,
and it should have no outline. The daily plot gives it the dashed outline that the legend calls
"Estimated bill", while the plot of months shows the same bill as plain "Billed".

### For the owner to decide

README.md or NOTES.md names each of these gaps. I tried them, and they could hurt a user. Each exits
with 0. The first four are with `--digits 4`, and `e` marks an estimate.

1. **A whole turn is lost, though every row shows it.** Quarterly readings of 1000, 4000e, 7000e,
   9900e, 3000 give a year of 2,000 units and a last bill of −6,900. By the ticket's rule, those are
   12,000 and 3,100. This matters most: it takes only a year of estimates, and nothing warns of it.
2. **A corrected estimate becomes a turn of use.** Monthly readings of 9800, 0020e, 9990e give the
   last month 9,970 units, used and billed, where a longer dial has a bill of −30. If the meter is
   taken out unread at 9990e, that bill stays for good. And 9900, 0050, 9990e gives 9,940.
3. **A slip passes for a rollover.** 8300, 0860 (for 8600), 8900 is 10,600 units for a real 600. So
   does a file that's cut short, if `reading` is its last column: 8310, then 85, is 1,775 units. The
   chart doesn't say where it took a dial to roll over.
4. **A very low estimate is only refused in the first turn.** 3900, 4000, 0400e is refused, but
   9900, 4000, 0400e is billed −3,600.
5. **With `--seasons`, one summer reading can spoil a year.** Take NOTES.md's house with 15 a day of
   hot water: 0 on 2025-01-01, 7965 on 06-01, 9140 on 08-01 and 24615 on 2026-08-01. October gets
   2,180 for a real 1,265, and the next June 128 for a real 580. With just the last two readings,
   October gets 1,238.
6. **Missed visits are misjudged at a file's ends.** If the first two bills of a monthly house each
   cover two months, only the second gets a note. A first quarter followed by one extra reading ten
   days later is called a catch-up bill, "where a usual one covers 10".
7. **A holiday with a reading in the middle bends the months.** At 10 a day, read quarterly, an empty
   April that's also read on the 16th gives January 437 and March 147, where both had 310.
8. **A leak sets an unread meter's use.** At 10 a day, a fortnight at 100 a day just before 169
   unread days fills them with 3,698 units, for a real 1,690.
9. **Without `--digits`, an unread meter that rolled over** (9810, then 0090e) is billed −9,720.
10. **A mistyped year** (2062 for 2025) spreads a month's 280 units over 37 years.

## 9 January 2027, a second look (19a91e3)

The code is the same, so the bugs and gaps above still stand, and the numbers here go on from them.
This review looked at the fairness of the months, the drawing and the notes. Tried on the built
program, with nothing wrong:
- 1,489 charts, with the bars, the area under the curve, and the months' labels and tooltips
  measured against the figures. In 400 more, Chromium found no text that overlapped or left the page.
- 12,000 nearly steady houses, 4,000 that follow their seasons, and 1,500 files for steps between
  long intervals. Of 4,291 replacements in seasonal houses, none made a spike.
- 200,000 rows in each of eight shapes, such as all estimates or all unread meters (1.5 s at most).
- Repeated columns, stray CRs and quotes, a file given twice, and the program piped into itself.

Each input below goes under the line `date,reading,kind,new_meter`.

### Bug 4: with `--seasons`, a summer with no use at all spoils the other months

    2025-06-01,0,actual,
    2025-09-01,0,actual,
    2026-06-01,9600,actual,

Run it with `--format months --seasons 1700,1500,1300,800,400,1,1,1,300,800,1200,1600`. This is a
house whose gas only does the heating. The figures are its own months, as README.md advises, with 1
for the summer's, since 0 is refused. They add up to just the 9,600 from September to May, so those
months should get their figures, to within a unit or so. They do if the summer used one unit
(readings of 0, 1, 9601), or if the September reading is left out.

| | Sep | Oct | Nov | Dec | Jan | Feb | Mar | Apr | May |
|-|-|-|-|-|-|-|-|-|-|
| Right | 300 | 800 | 1,200 | 1,600 | 1,700 | 1,500 | 1,300 | 800 | 400 |
| The program | **70** | **415** | **929** | 1,556 | **1,893** | **1,786** | **1,575** | 940 | 436 |

It exits with 0. Figures 50 times as large, with the summer's still 1, give the same months, so the
user has no way to say that the summer is empty. Read quarterly (0 on 2024-12-01, then 4800, 7300,
7300, 9600, 14400), the house gets 227 for May and 166 for September. That's worse than with no
`--seasons`, which gives 355 and 302. NOTES.md lets a low level bend its neighbors, but here the
readings are within three units of the figures, and one unit moves a month by 384.

### Bug 5: with `--seasons`, a few mild summer days put months out by more than README.md allows

    2024-06-18,0,actual,
    2025-06-18,10000,actual,
    2025-07-01,10088,actual,
    2026-07-01,20088,actual,

Run it with `--format months --seasons 170,150,130,80,40,13,13,14,30,80,120,160`. The house uses ten
times those figures, except for 13 days that had 88 units in place of 44. README.md says that in a
steady house, a milder interval "of under 14 days puts no month out by more than five times its
unusual use", and makes no exception for seasons. So no month should be out by over 220.

April 2025 gets **1,066** for a real 800, March 1,526 for 1,300, and November 2024 gets 972 for
1,200. Of 5,000 random steady houses with these figures and one such interval of 8 to 13 days, 154
broke the bound. The worst was out by 13 times: with two years between readings, 84 extra units gave
a March of 2,419 for a real 1,298.

### Bug 6 (small): a note says that there's no telling when measured units were used

    2025-01-01,1000,estimated,
    2025-01-03,1020,replaced,0
    2025-04-01,880,actual,

The bill is 900, and the same chart measures 880 of those and puts them in their months. Only 20 are
from before the first actual reading, and the note should say so (rule 6). It says of the whole bill
that "there's no telling when its units were used".

### Bug 7 (small): with many notes, the badges stand over the wrong months, and some are hidden

Take an actual reading on every weekday from 2025-01-06 to 2026-04-20, at 10 units a day. Each of the
67 weekends gets a note, and its badge should be over its own bill. In the daily plot they drift to
the right, away from their lines, until badge 57, for 9 February 2026, is over the end of April.
Badges 58 to 66 can't be seen, as they're all under 67.

### More for the owner to decide

README.md or NOTES.md names each of these gaps too. Each exits with 0, and `e` marks an estimate.

11. **Replacing a meter during a leak makes spikes that never happened.** At 10 a day, read
    quarterly, an April at 50 a day that's read at both ends leaves the other months exact. Add a
    `replaced` row on the 16th, and March gets 644, May 649, January 41 and July 40, where each had
    310. This is gap 7, but the user can't leave that row out, and a leak is a likely time for a
    new meter. It's hard to square with the spec's "Replacing a meter never appears as a spike".
12. **A mild fortnight bends whole years.** At 10 a day, read each 1 January, 14 days at 25 a day
    give the year before them a January of 83 and a December of 710, where both had 310. And a
    holiday of 36 days in a quarterly house gives January 411 and March 160, where 35 days are exact.
13. **A missed visit next to an estimate isn't explained.** In a monthly house at 10 a day, an
    estimated bill of 920 for three months gets no note, while the ordinary 300 after it is the
    "Catch-up bill". If the three months come just after an estimate, their note says that "there
    was nothing to correct", and not that a usual bill is a third as long. Three two-month bills in
    a row get no note either.
14. **A replacement can still be a spike if the rows don't match it.** After 41450 is `replaced` by
    0, a pending 41590e that still goes by the old dial gives February 41,730 units. With no row for
    the replacement, 8310 and then 0120 is 1,810 units with `--digits 4`.
15. **One measured day can fill a year.** A day of 25 units, and then a meter that's unread for 364
    days, gives 9,125 units for the year, against an estimate of 3,650.
16. **`--out` can destroy the readings** if they're changed on the way in, as in
    `sed 's/estimated/Estimated/' < h.csv | tmp/main -o h.csv`, which leaves the chart in h.csv.
