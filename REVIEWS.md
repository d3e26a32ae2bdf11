# Reviews

## 9 January 2027, after `--digits` (d969ffc)

Tried on the built program:
- 40,000 random files with extreme lengths, uses and seasons. None panicked or gave a broken SVG.
- 3,000 files for rule 9, and 12,000 for rule 8 and README.md's bound on milder changes. All held.
- 4,000 rolling dials against longer ones, with rises of up to three quarters of a turn. Of the
  3,121 with no whole turn between actual readings, 214 were refused (see bug 2).
- Odd CSV, odd options and titles, the years 0 and 9999, `--out` through links and pipes, a full
  disk, and 100,000 rows (under a second). Nothing was wrong. I looked at pictures of two charts.

Each input below goes under the line `date,reading,kind,new_meter`.

### Bug 1: an estimate that overshoots the top before the first actual reading adds a turn to a bill

    2025-01-01,9900,estimated,
    2025-02-01,0020,estimated,
    2025-03-01,9990,actual,
    2025-04-01,0100,actual,

With `--digits 4 --format months`, February's bill should be −30. That's what 9900, 10020, 9990,
10100 gives without the option (rule 10), and README.md says that an estimate "that overshoots the
top adds no turn to the actual reading after it".

The program bills **9,970**, and exits with 0. The chart has "Catch-up bill of 1 Mar 2025: 9,970
kWh", and no later bill gives the turn back. If the first row is actual, the bill is −30. NOTES.md's
third open question says that rows only go back between two actual readings, but its example is a
pending estimate, and this one has been settled.

### Bug 2: once a dial has rolled over, an estimate that rises over half a turn can be read as a fall

That gives wrong bills without warning, or gets a good file refused. Both files are run with
`--digits 4 --format months`, and both come out right without their first row.

    2024-10-01,9000,actual,
    2025-01-01,1000,actual,
    2025-09-01,7000,estimated,
    2025-12-01,0100,estimated,
    2026-01-01,9900,actual,

The bills of 2025 should be 6,000, 3,100 and −200, as for 11000, 17000, 20100, 19900 (rule 10). The
program gives **−4,000, 3,100 and 9,800**, and exits with 0. Its note says that "2 estimates billed
−900 kWh", and that 9,012 kWh went unbilled, when the house was overbilled.

    2024-10-01,9000,actual,
    2025-01-01,1000,actual,
    2025-09-01,7000,estimated,
    2026-01-01,0500,actual,

The bills of 2025 should be 6,000 and 3,500. By the ticket, 7000 to 0500 is a rollover, and NOTES.md
says that estimates may be the only sign of one. The program **exits with 1**: "the meter falls from
1000 on 2025-01-01 to 500 on 2026-01-01".

NOTES.md does describe reading such a rise as a step back. But that breaks rule 10 here, and rule 3
doesn't call for it, as the right answers keep the actual readings under a turn apart.

### Bug 3 (small): the first bill after an unread meter is drawn as an estimated bill

    2025-01-01,1000,actual,
    2025-02-01,1310,actual,
    2025-03-01,1500,estimated,0
    2025-04-01,310,actual,

March's bill runs from the new meter's first reading to an actual one, so none of it is estimated,
and it should have no outline. The daily plot gives it the dashed outline that the legend calls
"Estimated bill", while the plot of months shows the same bill as plain "Billed".

### For the owner to decide

README.md or NOTES.md names each of these gaps. I tried them, and they could hurt a user. Each exits
with 0. The first four are with `--digits 4`, and `e` marks an estimate.

1. **A whole turn is lost, though every row shows it.** Quarterly readings of 1000, 4000e, 7000e,
   9900e, 3000 give a year of 2,000 units and a last bill of −6,900. By the ticket's rule, those are
   12,000 and 3,100. This matters most: it takes only a year of estimates, and nothing warns of it.
2. **A corrected estimate becomes a turn of use.** Monthly readings of 9800, 0020e, 9990e give the
   last month 9,970 units, used and billed, where a longer dial has a bill of −30. If the meter is
   taken out unread at 9990e, that bill stays for good. And 9900, 0050, 9990e gives 9,940.
3. **A slip passes for a rollover.** 8300, 0860 (for 8600), 8900 is 10,600 units for a real 600. So
   does a file that's cut short, if `reading` is its last column: 8310, then 85, is 1,775 units. The
   chart doesn't say where it took a dial to roll over.
4. **A very low estimate is only refused in the first turn.** 3900, 4000, 0400e is refused, but
   9900, 4000, 0400e is billed −3,600.
5. **With `--seasons`, one summer reading can spoil a year.** Take NOTES.md's house with 15 a day of
   hot water: 0 on 2025-01-01, 7965 on 06-01, 9140 on 08-01 and 24615 on 2026-08-01. October gets
   2,180 for a real 1,265, and the next June 128 for a real 580. With just the last two readings,
   October gets 1,238.
6. **Missed visits are misjudged at a file's ends.** If the first two bills of a monthly house each
   cover two months, only the second gets a note. A first quarter followed by one extra reading ten
   days later is called a catch-up bill, "where a usual one covers 10".
7. **A holiday with a reading in the middle bends the months.** At 10 a day, read quarterly, an empty
   April that's also read on the 16th gives January 437 and March 147, where both had 310.
8. **A leak sets an unread meter's use.** At 10 a day, a fortnight at 100 a day just before 169
   unread days fills them with 3,698 units, for a real 1,690.
9. **Without `--digits`, an unread meter that rolled over** (9810, then 0090e) is billed −9,720.
10. **A mistyped year** (2062 for 2025) spreads a month's 280 units over 37 years.
