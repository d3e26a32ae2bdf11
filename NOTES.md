# Notes

## Open questions about the spec
- **With `--digits`, does a turn too few make any fall between actual readings a rollover?** It doesn't. 9900, an estimate of 9950 and then an actual 9850 is refused as falling, as it is without the estimate, and isn't taken for 9,950 units. A fall that's no rollover by itself is one only if the steps lead past the top to it, as in 6000, an estimate of 9000 and then 2000.
- **Is a very low pending estimate judged with the turns added?** It is, and only with those that the file shows. So 0300 and then an estimate of 0100 is refused, unless the file shows that the meter had rolled over by then. After an actual 0050, estimates of 9990 and then 5024 are refused, as 10050, 9990, 5024 would be.
- **With `--seasons`, is a pending estimate of no use odd too?** It isn't, as the ticket only names measured intervals. So an empty summer that was only estimated bends the estimated months after it, until it's read.

## Rules that must always hold
1. What I used between any two actual readings is kept exactly, in whole units.
2. No day's use is negative.
3. An estimate never bends the curve once a later actual reading exists. With `--digits`, estimates may decide whether a file is accepted, but they never add a turn between two actual readings, or give another curve.
4. Replacing my meter never appears as a spike. With `--seasons`, a filled day is a spike only if it has more than its weight times the level that it's filled in from, rounded up.
5. The months add up: no unit that I used or was billed for is lost or counted twice.
6. Every catch-up bill is explained, with figures that add up to the bill.
7. A bar's area is the amount used.
8. In a steady house with no unread meter, one run of odd intervals changes no day outside it. With `--seasons`, a steady house is one that keeps to one level.
9. With `--seasons`, if my months are just in proportion to their weights, and my readings are on the firsts of months, I get exactly those months, up to my last actual reading. That's so however rarely the meter is read, or if it's replaced, even unread.
10. With `--digits`, if each actual reading is no lower than the last, and under a turn above it, and every step is under a quarter turn, a rollover changes no day, month or bill. They're what a dial with more digits would have given.

Rules 1 to 8 and 10 hold without `--seasons`, and with any figures.

## Other rules
The owner has decided these:
- After the last actual reading, the curve carries on through the estimates, is marked as estimated, and leaves the measured days alone.
- Without `--seasons`, if a meter was taken out unread, its last days get the average daily use of the measured days on each side, and are marked as filled in. That ignores the seasons, so a long gap is rough. So is one in a file that has only a few measured days, which is charted and not refused.
- Where filled days can't be both smooth and free of a spike, rule 4 comes first, and the daily use steps. That can happen beside an interval with under a third of their daily use, or between two unread meters.
- If the file doesn't mention a replacement, a reading that falls is refused, unless `--digits` makes it a rollover. A new meter that starts higher than the old one can't be told from real use, so it's drawn as use.
- If a replacement comes a day or two from a reading, rule 1 keeps the use between them. If that was unusual, it shows as a narrow blip, just as it would with no replacement.
- Fair months come before smoothness, so the daily use steps beside an interval of under 14 days that has under a third of a longer neighbor's daily use, even if it isn't odd.
- Without `--digits`, the estimates of a meter that was taken out unread aren't checked for a rollover, as the new meter's first reading counts as an actual one. If the old dial rolled over, there's a large negative bill, and the replacement's note sets it beside the filled-in use.
- Billed amounts are units and not money, as the input has no prices.

The rest:
- A bill goes in the month of its last day, so one that's read on 1 March is February's. A month's bills are stacked in date order, each in its own color, with negative ones below zero. The label is their sum.
- A bill between two actual readings is a catch-up bill, for a missed visit, if it's more than 1.5 times its usual length. That's the median of itself and up to two bills on each side, or the shorter of two middles, and it's the length that the note uses.
- A bill is negative if it gives back more than its own days used.
- A month that the readings cover only in part shows just those days, and says how many. It isn't scaled up.
- Use before the first actual reading is unknown, though bills from then are shown.
- After the last actual reading, a lower estimate withdraws the higher ones before it, and one below that reading, but not under half of it, counts as no use.
- A day's use is the difference of two running totals, each rounded to the nearest unit. So steady use may vary by a unit from day to day.
- A new actual reading can move use between earlier days, but never across an actual reading.
- A *run* is one or more measured intervals in a row. They're all *odd* if they have at most 35 days in all, and all are under a third, or all over three times, the daily use of each neighbor. Its neighbors are the measured intervals that touch the run, even across a replacement, and it needs at least one. Odd intervals are found once, in the file as given, so an odd one is still a neighbor.
- An odd interval's use is spread evenly over its days, and the curve steps at its ends. The rest of the curve, with any pending estimates, is shaped as if those days and their units had been cut out. It still counts toward the amount filled in for an unread meter, and the cap on those days.
- Any other interval of under 14 days steers the curve less than the longer ones beside it, and the longer they are, the less. Several in a row steer a long one only by their average over about two weeks.
- Pending estimates carry on from the daily use that the curve ended with. After a short interval they go by the last few weeks instead, so the daily use may step there. If the curve has under 14 days so far, and they have 14 or more, they start afresh.
- To fill in an unread meter without `--seasons`, each side needs 14 measured days, or half as many as are filled in if that's fewer. The nearest intervals are added up until there are enough, but if that reaches one that's long enough by itself, only that one counts. A side with too few days is left out, unless both have too few.
- Without `--seasons`, no filled day is busier than the busier side's average day, rounded up.
- Without `--digits`, a dial that rolls over is refused as falling, once an actual reading shows it. Until then, an estimate after the last actual reading is refused if it's under half of that reading, or of the new meter's first one if a meter was fitted then. The message names the earliest such estimate. Both messages mention `--digits`.
- Two rows for one date are refused. So is an unknown column, which might be the one that marks a replacement.
- A note of several lines is refused if it has both a date and a kind, set off as cells are. That's what two stray quotes make of the rows between them.
- A chart needs an actual reading and another reading after it. An unread meter also needs a measured interval to go by, and is refused if its filled-in use would pass 12 digits.
- Bills' outlines may stretch the daily scale to at most twice the curve's peak, above or below zero, before the usual margin. A taller one is cut off there with a zigzag, and has its bill's amount beside it. If the curve is all zero, the outlines set the scale and none is cut off.
- An interval's amount is at the foot of its bar, or just above the curve where that's too low. Other lines pass behind it.
- More than 16 months wrap into rows, all on the same scales. Labels of 10,000 or more are shortened, and tooltips have the exact figures.
- `--out` is written whole or not at all, and never over the file named as the readings, or one with just the same contents. Readings that were changed on their way through a pipe can't be traced to their file.

With `--seasons`, the owner has decided these:
- The option takes just twelve whole numbers from 1 to 99999, set off by commas, January first. Anything else exits with 2, and a message that has the word "twelve". Only the proportions matter.
- Each day has a *weight* above zero, which depends only on the figures and the calendar. A month's weights add up to its figure, or to 29/28 of it in a leap February, and there's no step between months or years. The *level* of some days is their use divided by their weight.
- Measured use follows the weights. Where all the intervals have one level, every day has it, but for rounding. Across a reading, the curve is smooth, except where it may step without the option, and at the ends of filled days.
- The readings still shape the curve. A house that uses ten times README.md's figures plus 15 a day, and is read quarterly from 2025 to 2028, has its months out by under 5% of its use in all.
- Odd intervals are found by level in place of daily use, and one is shared out by weight alone. Lengths, such as the 35 days, are still calendar days.
- A measured interval with no use at all is always odd, however long it is, and even with no neighbor.
- To fill in an unread meter, the nearest measured intervals on each side are taken until they weigh at least as much as the unread days, or run out. The fill is the unread days' weight times the level of all those together, rounded down, and it's shared out by weight alone. So a filled winter may be busier than any measured day. An odd interval counts like any other, so a leak beside an unread meter raises the fill.
- Pending estimates keep their amounts, follow the weights, and leave the measured days alone.
- The chart draws the curve that the months come from, and gives the twelve figures under its title. Catch-up notes take their figures from that curve.

The rest, with `--seasons`:
- The rules above on where the curve steps, and on what pending estimates carry on from, go by level in place of daily use. So the curve steps down to a pending estimate whose level is under a third of the one that it carries on from.
- Filled days are cut out like an odd interval, so they have no say in the shape of the measured days or of pending estimates.
- The level changes smoothly within an interval. If it's well below its neighbors', it can come down to zero for some days in the middle, most easily light ones.
- A figure may have leading zeros, but no sign or space.

With `--digits`, the owner has decided these:
- The option takes a whole number N from 3 to 9. Anything else exits with 2, and a message that has the word "digits". A *turn* is 10 to the power N.
- A reading of any kind that's lower than the one before it on the same meter has rolled over, if going on past the top reaches it in under half a turn. Any other fall is treated as it is without the option. A new meter counts from its own first reading.
- A *step* goes from one row to the next on the same meter. To or from an estimate, a rise of over three quarters of a turn is a step back past the top. That's so anywhere on any meter, even an unread one, and whether or not the file shows an earlier rollover.
- Any other rise stays a rise, unless the steps then disagree with the actual readings on each side, whose use is always under a turn. Each turn too many then comes off the largest rise, and each turn too few goes on the largest fall. Among equals, it's the latest. An earlier rollover makes no difference.
- If a turn too many would come off a rise of under half a turn, that exits with 1. The message has the words "whole turn" and the dates of both actual readings, and says to write the extra digit.
- Where the chart or a message quotes a reading, it gives the number that's in the file.
- A `reading` or `new_meter` of a turn or more exits with 1, and a message that has the word "digits". So does a reading that would pass 12 digits with its turns added. Leading zeros don't count.

The rest, with `--digits`:
- Each meter starts with the fewest turns that keep all its readings from going below zero. They count toward the 12 digits.
- A quoted reading has no leading zeros, as without the option.
