#!/usr/bin/env python3
"""Runs the built program on made-up households, and checks its output against their real use."""
import calendar
import csv
import itertools
import math
import os
import random
import re
import statistics
import subprocess
from collections import Counter, namedtuple
from datetime import date, timedelta
from fractions import Fraction
from xml.etree import ElementTree

SVG = "{http://www.w3.org/2000/svg}"
UNIT = '"m³"'
GAS_FIGURES = [170, 150, 130, 80, 40, 13, 13, 14, 30, 80, 120, 160]

# `truth` is how much the household had really used by that day. The program never sees it.
Row = namedtuple("Row", "day reading kind new_meter truth")
Bill = namedtuple("Bill", "rows days amount")

# How many times each awkward case has come up.
seen = Counter()

# A change to `household` mustn't quietly stop it from making one of these.
PLAIN_CASES = [
    "a household whose every unit was measured",
    "an estimate before the first actual reading",
    "an estimate after the last actual reading",
    "an estimate that's too low",
    "a replacement on a billing day",
    "a replacement that isn't billed yet",
    "an unread meter with 0 sides to go by",
    "an unread meter with 1 sides to go by",
    "an unread meter with 2 sides to go by",
    "an unread meter that's refused",
    "a catch-up bill with nothing to go by",
    "a catch-up bill that ends on an estimate",
    "a catch-up bill after a missed visit",
]
SEASONAL_CASES = [
    "a fill by the season from several intervals a side",
    "an interval at an odd level",
    "a run at odd levels",
]
ROLLOVER_CASES = [
    "a dial that rolls over several times",
    "an estimate on the wrong side of the top",
    "a new meter that steps back past the top",
]


class Program:
    """The built program, with the figures that it's given for --seasons, if any."""

    def __init__(self, figures=None):
        self.figures = figures

    def attempt(self, rows, *options):
        cells = [["" if cell is None else str(cell) for cell in row[:4]] for row in rows]
        lines = [",".join(row) + "\n" for row in cells]
        random.Random(len(rows)).shuffle(lines)
        text = "date,reading,kind,new_meter\n" + "".join(lines)
        seasons = ["--seasons", ",".join(map(str, self.figures))] if self.figures else []
        command = [os.environ["PROGRAM"], *seasons, *options]
        return subprocess.run(command, input=text, capture_output=True, text=True)

    def run(self, rows, *options):
        done = self.attempt(rows, *options)
        assert done.returncode == 0, done.stderr
        return done.stdout

    def table(self, rows, name):
        return list(csv.DictReader(self.run(rows, "--format", name).splitlines()))

    def daily_use(self, rows):
        days = self.table(rows, "days")
        return {date.fromisoformat(row["date"]): int(row["used"]) for row in days}


def days_between(first, last):
    return [first.day + timedelta(n) for n in range((last.day - first.day).days)]


def was_read(row):
    """Says if someone really read a dial that day, even if only a new meter's."""
    return row.kind != "estimated" or row.new_meter is not None


def opening(row):
    return row.reading if row.new_meter is None else row.new_meter


def household(rng):
    """Returns its readings in date order. At least one is actual and has another after it."""
    guess, size = ("estimated", False), rng.choice([rng.randrange(3), rng.randrange(40)])
    visits = [("actual", False), guess, ("replaced", True), ("actual", True), ("estimated", True)]
    plan = [guess] * rng.choice([0, 0, 1, 3]) + rng.choices(visits, [5, 0, 1, 1, 1])
    plan += rng.choices(visits, [10, 6, 2, 1, 2], k=1 + size) + [guess] * rng.choice([0, 0, 1, 3])
    day, dial, used = date(2019, 1, 1) + timedelta(rng.randrange(2000)), rng.randrange(10**5), 0
    rows = []
    for kind, is_replaced in plan:
        day += timedelta(rng.choice([1, 2, 7, 27, 30, 33, 61, 95]))
        step = rng.choice([0, 1, rng.randrange(900), rng.randrange(10**6)])
        dial, used = dial + step, used + step
        reading = rng.randrange(2 * dial + 1) if kind == "estimated" else dial
        if is_replaced:
            dial = rng.choice([0, rng.randrange(10**8)])
        rows.append(Row(day, reading, kind, dial if is_replaced else None, used))
    return rows


def intervals(rows):
    read = [row for row in rows if was_read(row)]
    return list(zip(read, read[1:]))


def measured(rows):
    return [(first, last) for first, last in intervals(rows) if last.kind != "estimated"]


def added_up(pairs):
    return sum((b.day - a.day).days for a, b in pairs), sum(b.truth - a.truth for a, b in pairs)


def measured_around(first, last, rows):
    """Returns the measured intervals on each side, nearest first."""
    before = [pair for pair in reversed(measured(rows)) if pair[1].day <= first.day]
    return before, [pair for pair in measured(rows) if pair[0].day >= last.day]


def sides_of(first, last, rows):
    """Returns the days and the use that an unread meter goes by, as NOTES.md words the rule."""
    wanted = min(14, math.ceil((last.day - first.day).days / 2))
    before, after = measured_around(first, last, rows)
    sides = []
    for side in before, after:
        enough = [side[:n] for n in range(1, len(side) + 1) if added_up(side[:n])[0] >= wanted]
        if enough:
            farthest = added_up(enough[0][-1:])
            sides.append(farthest if farthest[0] >= wanted else added_up(enough[0]))
    seen[f"an unread meter with {len(sides)} sides to go by"] += 1
    return sides or [added_up(before + after)]


def place_in_year(day):
    return calendar.isleap(day.year), day.month, day.day


class Weights:
    """The weight of each day in a year, learned from a house whose months are just its figures."""

    def __init__(self, program):
        rows = [Row(date(2023, 1, 1), 0, "actual", None, None)]
        for at in range(1, 25):
            day = date(2023 + at // 12, at % 12 + 1, 1)
            parts = 29 if (day - rows[-1].day).days == 29 else 28

            # This is the program's own scale, so no day is rounded.
            used = program.figures[(at - 1) % 12] * parts * 300_000
            rows.append(Row(day, used, "actual", 0, None))
        self.by_place = {place_in_year(day): used for day, used in program.daily_use(rows).items()}
        assert min(self.by_place.values()) > 0

    def of(self, days):
        return sum(self.by_place[place_in_year(day)] for day in days)

    def level_of(self, pairs):
        return Fraction(added_up(pairs)[1], sum(self.of(days_between(*pair)) for pair in pairs))


def check_by_weight_alone(first, last, days, weights):
    own = days_between(first, last)
    level = Fraction(sum(days[day] for day in own), weights.of(own))
    assert all(abs(days[day] - level * weights.of([day])) < 1 for day in own)


def check_seasonal_fill(first, last, rows, days, weights):
    unread, nearest = days_between(first, last), []
    for side in measured_around(first, last, rows):
        missing = weights.of(unread)
        while side and missing > 0:
            nearest.append(side.pop(0))
            missing -= weights.of(days_between(*nearest[-1]))
    seen["a fill by the season from several intervals a side"] += len(nearest) > 3
    level = weights.level_of(nearest)
    assert sum(days[day] for day in unread) == math.floor(weights.of(unread) * level)
    assert all(days[day] <= math.ceil(weights.of([day]) * level) for day in unread)
    check_by_weight_alone(first, last, days, weights)


def check_odd_levels(rows, days, weights):
    pairs = measured(rows)
    for start, end in itertools.combinations(range(len(pairs) + 1), 2):
        run, first, last = pairs[start:end], pairs[start][0], pairs[end - 1][1]
        if not added_up(run)[0] == (last.day - first.day).days <= 35:
            continue
        others = [pair for pair in pairs if pair[1] == first or pair[0] == last]
        levels = [(weights.level_of([a]), weights.level_of([b])) for a in run for b in others]
        if levels and (all(3 * a < b for a, b in levels) or all(a > 3 * b for a, b in levels)):
            seen["an interval at an odd level" if len(run) == 1 else "a run at odd levels"] += 1
            for pair in run:
                check_by_weight_alone(*pair, days, weights)


def check_days(rows, days, weights):
    start = next(row for row in rows if was_read(row))
    assert list(days) == days_between(start, rows[-1])
    assert min(days.values()) >= 0
    for first, last in intervals(rows):
        use = [days[day] for day in days_between(first, last)]
        if last.kind != "estimated":
            assert sum(use) == last.truth - first.truth
            continue
        if weights:
            check_seasonal_fill(first, last, rows, days, weights)
            continue
        sides = sides_of(first, last, rows)
        assert sum(use) == sum(used for _, used in sides) * len(use) // sum(n for n, _ in sides)
        assert max(use) <= max(math.ceil(Fraction(used, n)) for n, used in sides)


def check_estimates(program, rows, days):
    latest = max(at for at, row in enumerate(rows) if was_read(row))
    read, pending = [row for row in rows if was_read(row)], rows[latest + 1 :]
    reguessed = [row._replace(reading=7) if row.kind == "estimated" else row for row in read]
    assert program.daily_use(reguessed + pending) == days
    if pending:
        estimated = sum(days[day] for day in days_between(rows[latest], rows[-1]))
        assert estimated == max(rows[-1].reading - opening(rows[latest]), 0)
    if pending and len(read) > 1:
        settled = {day: used for day, used in days.items() if day < read[-1].day}
        assert program.daily_use(read) == settled


def dial_movement(rows):
    return sum(last.reading - opening(first) for first, last in zip(rows, rows[1:]))


def bills_for(rows):
    ends = [0] + [at for at, row in enumerate(rows) if at > 0 and row.kind != "replaced"]
    spans = [rows[first : last + 1] for first, last in zip(ends, ends[1:])]
    return [Bill(span, days_between(span[0], span[-1]), dial_movement(span)) for span in spans]


def check_months(rows, days, months):
    measured_days = {day for pair in measured(rows) for day in days_between(*pair)}
    all_bills, expected = bills_for(rows), []
    for name in sorted({f"{day:%Y-%m}" for day in days_between(rows[0], rows[-1])}):
        covered = [day for day in days if day.isoformat().startswith(name)]
        bills = [bill for bill in all_bills if bill.days[-1].isoformat().startswith(name)]
        used = sum(days[day] for day in covered) if covered else ""
        billed, unmeasured = sum(bill.amount for bill in bills), set(covered) - measured_days
        expected.append([name, used, billed, len(bills), len(covered), len(unmeasured)])
    assert [list(month.values()) for month in months] == [list(map(str, row)) for row in expected]


def notes_in(chart):
    """Returns each note's heading and body, with its wrapped lines joined."""
    notes = []
    for text in chart.iter(f"{SVG}text"):
        if text.get("class") == "note strong":
            notes.append([text.text, ""])
        elif text.get("class") == "note":
            notes[-1][1] += text.text + " "
    return notes


def amount(pattern, words):
    """Returns the figure that stands for # in the pattern, or 0 if the words don't have it."""
    found = re.search(pattern.replace("#", f"(−?[0-9,]+) {UNIT}"), words)
    return int(found[1].replace(",", "").replace("−", "-")) if found else 0


def long_date(day):
    return f"{day.day} {day:%b %Y}"


def check_notes(rows, days, notes):
    assert [heading for heading, _ in notes if heading.startswith("Meter")] == [
        f"Meter replaced on {long_date(row.day)}" for row in rows if row.new_meter is not None
    ]
    bills = bills_for(rows)
    catch_ups = [note for note in notes if not note[0].startswith("Meter")]
    for at, bill in enumerate(bills):
        usual = statistics.median_low(len(b.days) for n, b in enumerate(bills) if abs(n - at) <= 2)
        start, end = bill.rows[0], bill.rows[-1]
        settles = not was_read(start) and any(row.kind != "estimated" for row in bill.rows)
        is_late = was_read(start) and end.kind == "actual" and len(bill.days) > 1.5 * usual
        if not settles and not is_late:
            continue
        heading, body = catch_ups.pop(0)
        assert amount(f"^Catch-up bill of {long_date(end.day)}: #$", heading) == bill.amount
        assert long_date(end.day) in heading
        if start.day not in days:
            seen["a catch-up bill with nothing to go by"] += 1
            assert "no telling" in body
            continue
        recent = amount("has # for", body)
        earlier = amount("plus (?:the )?#", body) - amount("less the #", body)
        guessed = amount("# above the curve", body) - amount("# below the curve", body)
        assert recent + earlier + guessed == bill.amount
        assert recent == sum(days[day] for day in (bill.days if settles else bill.days[-usual:]))
        if settles:
            assert earlier == amount("the curve shows #", body) - amount("billed # for", body)
        seen["a catch-up bill that ends on an estimate"] += guessed != 0
        seen["a catch-up bill after a missed visit"] += is_late
    assert catch_ups == []


def check_chart(program, rows, days, months):
    chart = ElementTree.fromstring(program.run(rows, "--title", "Tom & <Ann's>", "--unit", UNIT))
    assert chart.findtext(f"{SVG}title") == "Tom & <Ann's>"
    tooltips = [title.text for title in chart.iter(f"{SVG}title")]
    for row in months:
        name = date.fromisoformat(row["month"] + "-01").strftime("%b %Y")
        expected = [f'{name}: {int(row["billed"]):,} {UNIT} billed'] if row["bills"] != "0" else []
        expected += [f'{name}: {int(row["used"]):,} {UNIT} used'] if row["used"] else []
        assert [tip.replace("−", "-") for tip in tooltips if tip.startswith(name)] == expected
    check_notes(rows, days, notes_in(chart))


def without_low_estimates(program, rows):
    """Checks that a pending estimate that's too low is refused, and then raises it just enough."""
    latest = max(at for at, row in enumerate(rows) if was_read(row))
    least = math.ceil(Fraction(opening(rows[latest]), 2))
    too_low = [row for row in rows[latest + 1 :] if row.reading < least]
    if too_low:
        seen["an estimate that's too low"] += 1
        done = program.attempt(rows)
        assert done.returncode == 1 and done.stdout == ""
        assert f"on {too_low[0].day} is under half" in done.stderr
    return [row._replace(reading=least) if row in too_low else row for row in rows]


def check(program, rows):
    weights = Weights(program) if program.figures else None
    if intervals(rows) and not measured(rows):
        seen["an unread meter that's refused"] += 1
        done = program.attempt(rows)
        assert done.returncode == 1 and "no meter has two actual readings" in done.stderr
        return
    rows = without_low_estimates(program, rows)
    replacements = [row.kind for row in rows if row.new_meter is not None]
    seen["a replacement on a billing day"] += "actual" in replacements
    seen["an estimate before the first actual reading"] += not was_read(rows[0])
    seen["an estimate after the last actual reading"] += not was_read(rows[-1])
    seen["a replacement that isn't billed yet"] += rows[-1].kind == "replaced"
    days, months = program.daily_use(rows), program.table(rows, "months")
    check_days(rows, days, weights)
    if weights:
        check_odd_levels(rows, days, weights)
    check_estimates(program, rows, days)
    check_months(rows, days, months)
    check_chart(program, rows, days, months)
    if rows[0].kind == rows[-1].kind == "actual" and measured(rows) == intervals(rows):
        seen["a household whose every unit was measured"] += 1
        assert sum(int(month["billed"]) for month in months) == rows[-1].truth - rows[0].truth


def rolling_household(rng, turn):
    """Returns readings with their turns added, and under a turn between actual ones."""
    plan, rows = household(rng), []
    dial = last_read = rng.randrange(turn)
    for row in plan:
        reading = dial + (rng.randrange(-turn // 8, turn // 8) if row.kind == "estimated" else 0)
        if row.new_meter is not None:
            dial = rng.choice([0, rng.randrange(turn)])
        rows.append(Row(row.day, reading, row.kind, None if row.new_meter is None else dial, None))
        if was_read(row):
            last_read = dial
        dial += rng.randrange(min(turn // 4, last_read + turn - dial))
    return above_zero(rows, turn)


def above_zero(rows, turn):
    """Starts each meter with the fewest turns that leave none of its readings below zero."""
    meters = [sum(row.new_meter is not None for row in rows[:at]) for at in range(len(rows) + 1)]
    lift = Counter()
    for meter, row in zip(meters, rows):
        lift[meter] = max(lift[meter], -(row.reading // turn) * turn)
    return [
        row._replace(
            reading=row.reading + lift[meter],
            new_meter=None if row.new_meter is None else row.new_meter + lift[meter + 1],
        )
        for meter, row in zip(meters, rows)
    ]


def without_quotes(chart):
    """Returns the chart with its quoted readings taken out, and those readings."""
    # An unread meter's note is wrapped at another word if its quote is shorter.
    chart = re.sub(r"(wasn&#39;t read[^<]*)</text>\n<text class='note'[^>]*>", r"\1 ", chart)
    quote = r"(?<=: )[0-9]+(?= \([a-z]+\)</title>)|(?<=meter ended at )[0-9]+|(?<=began at )[0-9]+"
    return re.sub(quote, "#", chart), [int(number) for number in re.findall(quote, chart)]


def check_rollovers(program, rows, digits):
    turn = 10**digits
    shown = [
        row._replace(reading=row.reading % turn, new_meter=row.new_meter and row.new_meter % turn)
        for row in rows
    ]
    for name in "days", "months", "svg":
        longer = program.attempt(rows, "--format", name)
        done = program.attempt(shown, "--format", name, "--digits", str(digits))
        assert done.returncode == longer.returncode, done.stderr
        output, quoted = without_quotes(longer.stdout)
        assert without_quotes(done.stdout) == (output, [number % turn for number in quoted])
    if done.returncode == 0:
        steps = [b.reading // turn - opening(a) // turn for a, b in zip(rows, rows[1:])]
        seen["a dial that rolls over several times"] += max(row.reading for row in rows) > 2 * turn
        seen["an estimate on the wrong side of the top"] += -1 in steps
        seen["a new meter that steps back past the top"] += any(
            row.new_meter is not None and row.new_meter >= turn for row in rows
        )


def expect_seen(cases):
    print(seen)
    rare = [case for case in cases if seen[case] < 3]
    assert not rare, f"these came up under three times: {rare}"


for seed in range(400):
    print("seed", seed)
    check(Program(), household(random.Random(seed)))

expect_seen(PLAIN_CASES)

for seed in range(400, 600):
    print("seed", seed)
    rng = random.Random(seed)
    choices = rng.choice([range(1, 200), range(1, 100_000), [1, 2, 99_999]])
    check(Program(rng.choices(choices, k=12)), household(rng))

expect_seen(SEASONAL_CASES)

for seed in range(600, 900):
    print("seed", seed)
    rng = random.Random(seed)
    digits = rng.randint(3, 9)
    program = Program(rng.choice([None, GAS_FIGURES]))
    check_rollovers(program, rolling_household(rng, 10**digits), digits)

expect_seen(ROLLOVER_CASES)
