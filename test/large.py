#!/usr/bin/env python3
"""Surveys 10,000 units over ten years: 100,000 files of their own, and 52,000 that they inherit.

Then it does so again, with a line of scope for each unit. Last, it surveys one building of 10,000
units, whose 100,000 certificates are all filed under the building and name their units.
"""
import os
import subprocess
from datetime import date, timedelta


def document(path):
    with open(path, "w") as file:
        file.truncate(1)  # A sparse file takes no room.


with open("kinds", "w") as kinds:
    kinds.write("gas: 1 year\nalarm test: 1 week\n")
for building in range(100):
    for unit in range(100):
        folder = f"estate/{building}/{unit // 10}/{unit}"
        os.makedirs(folder)
        for year in range(2017, 2027):
            document(f"{folder}/gas {year}-01-{year - 2016:02}.pdf")  # Each is a day late.
    for week in range(520):
        document(f"estate/{building}/alarm test {date(2017, 1, 1) + timedelta(weeks=week)}.pdf")

options = "kinds estate --since 2017-01-01 --today 2026-12-01".split()
run = subprocess.run([os.environ["PROGRAM"], *options], capture_output=True, text=True, check=True)
assert run.stdout.startswith("Survey of 10,000 units"), run.stdout[:400]
assert run.stdout.count(" uncovered ") == 9 * 10_000
assert "most units (10 of 10100)" in run.stdout

with open("scope", "w") as scope:
    for building in range(100):
        for unit in range(100):
            last = date(2026, 12, 25) + timedelta(days=unit % 50)
            name = f"{building}/{unit // 10}/{unit}"
            scope.write(f"{name}: no gas, alarm test from 2022-01-01 to {last}\n")

options += ["--scope", "scope"]
run = subprocess.run([os.environ["PROGRAM"], *options], capture_output=True, text=True, check=True)
assert run.stdout.count(" 0 of 0 ") == 2, run.stdout[:400]
assert run.stdout.count(" uncovered ") == 4 * 10_000

# The last alarm test has run out by each of the 50 days, and the last gas certificate by 35.
assert run.stdout.count(" and 197 more\n") == 50 + 35

for unit in range(10_000):
    os.makedirs(f"labeled/Mill/{unit // 100}/Flat {unit}A")
    for year in range(2017, 2027):
        document(f"labeled/Mill/gas flat {unit}a, {year}-01-{year - 2016:02}.pdf")

with open("kinds", "w") as kinds:
    kinds.write("gas: 1 year\n")
options = "kinds labeled --since 2017-01-01 --today 2026-12-01".split()
run = subprocess.run([os.environ["PROGRAM"], *options], capture_output=True, text=True, check=True)
assert run.stdout.count(" uncovered ") == 9 * 10_000
assert "most units (10 of 10000)" in run.stdout
