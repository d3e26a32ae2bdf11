#!/usr/bin/env python3
"""Runs the built program on made-up households, and checks its output against their real use."""
import csv
import os
import random
import subprocess
from collections import Counter
from datetime import date, timedelta
from xml.etree import ElementTree


def run(rows, *options):
    text = "date,reading,kind,new_meter\n" + "".join(",".join(map(str, row)) + "\n" for row in rows)
    return subprocess.run(
        [os.environ["PROGRAM"], *options], input=text, stdout=subprocess.PIPE, text=True, check=True
    ).stdout


def table(rows, name):
    return list(csv.DictReader(run(rows, "--format", name).splitlines()))


def household(rng):
    """Returns its readings, and how much it had really used by each actual one."""
    day, dial, used = date(2019, 1, 1) + timedelta(rng.randrange(2000)), rng.randrange(10**5), 0
    rows, truth = [(day, dial, "actual", "")], {day: 0}
    kinds = rng.choices(["actual", "estimated", "replaced"], [5, 3, 1], k=rng.randrange(40))
    for kind in kinds + ["actual"]:
        day += timedelta(rng.choice([1, 2, 27, 30, 33, 61, 95]))
        step = rng.choice([0, 1, rng.randrange(900), rng.randrange(10**6)])
        dial, used = dial + step, used + step
        if kind == "estimated":
            rows.append((day, rng.randrange(2 * dial + 1), kind, ""))
            continue
        truth[day] = used
        if kind == "replaced":
            old, dial = dial, rng.choice([0, rng.randrange(10**8)])
            rows.append((day, old, kind, dial))
        else:
            rows.append((day, dial, kind, ""))
    return rows, truth


for seed in range(100):
    print("seed", seed)
    rng = random.Random(seed)
    rows, truth = household(rng)
    rng.shuffle(rows)

    days = table(rows, "days")
    assert days == table([row for row in rows if row[2] != "estimated"], "days")
    so_far, by_month, before = 0, Counter(), {}
    for row in days:
        assert int(row["used"]) >= 0
        so_far += int(row["used"])
        by_month[row["date"][:7]] += int(row["used"])
        before[date.fromisoformat(row["date"]) + timedelta(1)] = so_far
    assert all(before[day] == used for day, used in truth.items() if day != min(truth))

    months = table(rows, "months")
    assert {row["month"]: int(row["used"]) for row in months} == dict(by_month)
    assert sum(int(row["billed"]) for row in months) == so_far

    chart = ElementTree.fromstring(run(rows, "--title", "Tom & <Ann's>", "--unit", '"m³"'))
    assert chart.findtext("{http://www.w3.org/2000/svg}title") == "Tom & <Ann's>"
    tooltips = [title.text for title in chart.iter("{http://www.w3.org/2000/svg}title")]
    for row in months:
        name = date.fromisoformat(row["month"] + "-01").strftime("%b %Y")
        assert f'{name}: {int(row["used"]):,} "m³" used' in tooltips
