# Monthly use from irregular readings

Turns meter readings from scattered dates into fair calendar months. It fits a smooth, never-falling
curve through the actual readings, and draws an SVG with:

- a bar for each interval, whose area is the amount used, under the curve of daily use
- what was billed in each month, beside what was used in it
- a numbered note that explains each catch-up bill and each replaced meter

## Running it

    stet build -o tmp/monthly-use
    tmp/monthly-use examples/house.csv -o tmp/house.svg --title "4 Mill Lane" --unit kWh
    tmp/monthly-use examples/house.csv --format months
    tmp/monthly-use --format days < examples/house.csv

The last two print the exact figures as CSV. It exits with 1 for bad readings, 2 for a bad option or
a file that it can't read, and 3 if it can't write the output.

The readings are CSV, in any order, with one row for a date:

    date,reading,kind,new_meter
    2026-01-04,41200,actual,
    2026-02-02,41600,estimated,
    2026-03-05,42310,actual,
    2026-03-17,42490,replaced,12
    2026-04-01,215,actual,

| Column | Holds |
|-|-|
| `date` | The day of the reading, which counts as taken at the start of that day. |
| `reading` | The dial, as a whole number of up to 12 digits. |
| `kind` | `actual` or `estimated`, which each end a bill, or `replaced` for the last reading of a meter that was taken out between bills. |
| `new_meter` | Optional. The first reading of a meter that was fitted that day. It's needed with `replaced`. With `actual`, the meter was replaced on a billing day, and with `estimated`, the old one couldn't be read. |
| `note` | Optional, and ignored. |

## What's proved

These hold for every list of readings that the program accepts.

- The curve's use between any two actual readings of a meter is exactly what its dial moved. That
  includes an old meter's last reading and a new one's first, so a replacement adds nothing.
- No day's use is negative.
- Once a later actual reading exists, an estimate makes no difference to the data that the curve is
  fitted to. Until then, it changes no day before the last actual reading.
- The average that fills in an unread meter's last days is no higher than the busier of the two
  intervals that it's taken from. Choosing those intervals is only tested.
- The months' use adds up to the curve's total. The bills add up to what the dials moved, unless the
  last row is `replaced` and so not billed yet.

## What's only tested

- Reading the CSV, and that good readings are accepted.
- That the curve is smooth and fair. Ten scattered readings of a made-up seasonal house give each of
  its months to within 2%.
- Where each month begins and ends, and which month a bill goes in.
- Finding the catch-up bills, and the figures and words that explain them.
- All that's printed and drawn, including that the area of each bar, and under the curve, is the
  amount used.

Overflow and indexes are checked at run time where they aren't proved safe.
