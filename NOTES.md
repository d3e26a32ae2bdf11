# Notes

## Rules that must always hold
1. What I used between any two actual readings is kept exactly, in whole units.
2. No day's use is negative.
3. An estimate never bends the curve once a later actual reading exists. With `--digits`, estimates may decide whether a file is accepted, but they never add a turn between two actual readings, or give another curve.
4. Replacing my meter never appears as a spike. With `--seasons`, a filled day is a spike only if it has more than its weight times the level that it's filled in from, rounded up.
5. The months add up: no unit that I used or was billed for is lost or counted twice.
6. Every catch-up bill is explained, with figures that add up to the bill.
7. A bar's area is the amount used.
8. In a steady house with no unread meter, one run of odd intervals changes no day outside it. With `--seasons`, a steady house is one that keeps to one level.
9. With `--seasons`, if my months are just in proportion to their weights, and my readings are on the firsts of months, I get exactly those months, up to my last actual reading. That's so however rarely the meter is read, or if it's replaced, even unread.
10. With `--digits`, if each actual reading is no lower than the last, and under a turn above it, and every step is under a quarter turn, a rollover changes no day, month or bill. They're what a dial with more digits would have given.

Rules 1 to 8 and 10 hold without `--seasons`, and with any figures.

## Other rules

### Files
- Two rows for one date are refused. So is an unknown column, which might be the one that marks a replacement.
- A note of several lines is refused if it has both a date and a kind, set off as cells are. That's what two stray quotes make of the rows between them.
- A chart needs an actual reading and another reading after it.
- An actual reading that falls is refused, unless the file mentions a replacement or `--digits` makes it a rollover. Without `--digits`, the message mentions that option.
- If the file doesn't mention a replacement, a new meter that starts higher than the old one can't be told from real use, so it's drawn as use.
- `--out` is never written over the file named as the readings, or one with just the same contents.

### The curve
Without `--seasons`, every day weighs the same, so a *level* is just the daily use. Lengths are always in calendar days.
- Use before the first actual reading is unknown, though bills from then are shown.
- A day's use is the difference of two running totals, each rounded to the nearest unit. So steady use may vary by a unit from day to day.
- A new actual reading can move use between earlier days, but never across an actual reading.
- Where all the intervals have one level, every day has it, but for rounding. Otherwise the level changes smoothly, within an interval and across a reading, except where a rule below says that it steps.
- An interval whose level is well below its neighbors' can come down to zero for some days in the middle. With `--seasons`, that's most likely on light days.

### Odd and short intervals
- A *run* is one or more measured intervals in a row. They're all *odd* if they have at most 35 days in all, and all are under a third, or all over three times, the level of each neighbor. Its neighbors are the measured intervals that touch the run, even across a replacement, and it needs at least one. Odd intervals are found once, in the file as given, so an odd one is still a neighbor.
- With `--seasons`, a measured interval with no use at all is always odd, however long it is, and even with no neighbor. A pending estimate of no use isn't.
- An odd interval is *cut out*: its use is shared out by weight alone, and the curve steps at its ends. The rest of the curve, with any pending estimates, is shaped as if those days and their units weren't there.
- An interval of under 14 days is *short*. If it isn't odd, it steers the curve less than the longer ones beside it, and the longer they are, the less. Several in a row steer a long one only by their average over about two weeks.
- Fair months come before smoothness, so the curve steps beside a short interval that has under a third of a longer neighbor's level, even if it isn't odd.
- Unusual use in the day or two between a reading and a replacement is kept, by rule 1, and shows as a narrow blip.

### Pending estimates
An estimate is *pending* if it comes after the last actual reading. A new meter's first reading counts as an actual one.
- The curve carries on through them, and is marked as estimated. A lower estimate withdraws the higher ones before it, and one below the last actual reading counts as no use.
- They carry on from the level that the curve ended with, and it steps down to one that has under a third of that. After a short interval they go by the last few weeks instead, so the curve may step there too. If the curve has under 14 days so far, and they have 14 or more, they start afresh.
- One that's under half the last actual reading is refused, and the message names the earliest. Without `--digits`, it also mentions that option.
- With `--digits`, that's judged with the turns added, and only with those that the file shows. So 0300 and then an estimate of 0100 is refused, unless the file shows that the meter had rolled over by then. After an actual 0050, estimates of 9990 and then 5024 are refused, as 10050, 9990, 5024 would be.

### A meter that was taken out unread
- Its last days are filled in from the measured intervals on each side, and are marked as filled in. An odd interval counts like any other, both for the amount and for the cap on those days, so a leak beside an unread meter raises the fill.
- The file is refused if it has no measured interval to go by, or if the fill would pass 12 digits. One that has only a few measured days is charted, though its fill is rough.
- Without `--seasons`, the days get the average daily use of the two sides, so a long gap is rough. Each side needs 14 measured days, or half as many as are filled in if that's fewer. The nearest intervals are added up until there are enough, but if that reaches one that's long enough by itself, only that one counts. A side with too few days is left out, unless both have too few.
- None of those days is busier than the busier side's average day, rounded up. Where they can't be both smooth and free of a spike, rule 4 comes first, and the curve steps. That can happen beside an interval with under a third of their daily use, or between two unread meters.
- With `--seasons`, the nearest intervals on each side are taken until they weigh at least as much as the unread days, or run out. The fill goes by the level of all those together, so a filled winter may be busier than any measured day. The filled days are cut out, as an odd interval is.
- Without `--digits`, an unread dial that rolled over gives a large negative bill, and the replacement's note sets it beside the filled-in use.

### Bills and months
- Billed amounts are units and not money, as the input has no prices. A bill is negative if it gives back more than its own days used.
- A bill that's read on 1 March is February's, as that has its last day.
- A bill's usual length, by which a missed visit is found, is the median of itself and up to two bills on each side, or the shorter of two middles. It's the length that the note uses.
- A month that the readings cover only in part shows just those days, and says how many. It isn't scaled up.

### The chart
- A month's bills are stacked in date order, each in its own color, with negative ones below zero. The label is their sum.
- Bills' outlines may stretch the daily scale to at most twice the curve's peak, above or below zero, before the usual margin. A taller one is cut off there with a zigzag, and has its bill's amount beside it. If the curve is all zero, the outlines set the scale and none is cut off.
- An interval's amount is at the foot of its bar, or just above the curve where that's too low. Other lines pass behind it.
- More than 16 months wrap into rows, all on the same scales. Labels of 10,000 or more are shortened, and tooltips have the exact figures.
- With `--seasons`, the twelve figures are under the title. The curve that's drawn is the one that the months and the catch-up notes come from.
- A reading that the chart or a message quotes has no leading zeros.

### Seasons
- A figure may have leading zeros, but no sign or space. Anything but twelve good figures exits with 2, and a message that has the word "twelve".
- Each day's weight is above zero, and depends only on the figures and the calendar. A month's weights add up to its figure, or to 29/28 of it in a leap February, and there's no step between months or years.
- The readings still shape the curve. A house that uses ten times README.md's figures plus 15 a day, and is read quarterly from 2025 to 2028, has its months out by under 5% of its use in all.

### Dials that roll over
These go on from README.md's rules for `--digits`. A *step* goes from one row to the next on the same meter.
- A bad number of digits exits with 2. A `reading` or `new_meter` of a turn or more exits with 1, though leading zeros don't count, and so does a reading that would pass 12 digits with its turns added. Each message has the word "digits".
- The rules on steps hold anywhere on any meter, even an unread one, and whether or not the file shows an earlier rollover.
- Each meter counts from its own first reading, and starts with the fewest turns that keep all its readings from going below zero. They count toward the 12 digits.
- Where turns are moved to agree with two actual readings, and the largest steps are equal, it's the latest that's changed.
- A turn too few doesn't make every fall between actual readings a rollover. One that's no rollover by itself is one only if the steps lead past the top to it, as in 6000, an estimate of 9000 and then 2000. So 9900, an estimate of 9950 and then an actual 9850 is refused as falling.
- If a file is refused because its steps go round a whole turn, the message has the words "whole turn" and the dates of both actual readings, and says to write the extra digit.
