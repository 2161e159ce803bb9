#!/usr/bin/env python3
"""Surveys estates of 10,000 units over ten years. No survey changes another's inputs."""
import os
import subprocess
from datetime import date, timedelta
from pathlib import Path

# Each year's gas certificate is a day late, which leaves nine gaps.
GAS_DATES = [f"{year}-01-{year - 2016:02}" for year in range(2017, 2027)]
UNITS = [f"{building}/{unit // 10}/{unit}" for building in range(100) for unit in range(100)]


def document(path):
    with open(path, "w") as file:
        file.truncate(1)  # A sparse file takes no room.


def survey(name, *options):
    """Returns the report on the folder `name`, whose kinds are in `name`.kinds."""
    days = ["--since", "2017-01-01", "--today", "2026-12-01"]
    command = [os.environ["PROGRAM"], f"{name}.kinds", name, *days, *options]
    return subprocess.run(command, capture_output=True, text=True, check=True).stdout


def make_estate(name):
    """The units have 100,000 files of their own, and inherit 52,000."""
    Path(f"{name}.kinds").write_text("gas: 1 year\nalarm test: 1 week\n")
    for unit in UNITS:
        os.makedirs(f"{name}/{unit}")
        for day in GAS_DATES:
            document(f"{name}/{unit}/gas {day}.pdf")
    for building in range(100):
        for week in range(520):
            document(f"{name}/{building}/alarm test {date(2017, 1, 1) + timedelta(weeks=week)}.pdf")


def make_labeled_building(name):
    """All of its 100,000 certificates are filed under the building, and name their units."""
    Path(f"{name}.kinds").write_text("gas: 1 year\n")
    for unit in range(10_000):
        os.makedirs(f"{name}/Mill/{unit // 100}/Flat {unit}A")
        for day in GAS_DATES:
            document(f"{name}/Mill/gas flat {unit}a, {day}.pdf")


def check_without_scope(name):
    report = survey(name)
    assert report.startswith("Survey of 10,000 units"), report[:400]
    assert report.count(" uncovered ") == 9 * 10_000
    assert "most units (10 of 10100)" in report


def check_with_a_line_for_each_unit(name):
    with open(f"{name}.scope", "w") as scope:
        for position, unit in enumerate(UNITS):
            last = date(2026, 12, 25) + timedelta(days=position % 50)
            scope.write(f"{unit}: no gas, alarm test from 2022-01-01 to {last}\n")

    report = survey(name, "--scope", f"{name}.scope")
    assert report.count(" 0 of 0 ") == 2, report[:400]
    assert report.count(" uncovered ") == 4 * 10_000

    # The last alarm test has run out by each of the 50 days, and the last gas certificate by 35.
    assert report.count(" and 197 more\n") == 50 + 35


def check_labels(name):
    report = survey(name)
    assert report.count(" uncovered ") == 9 * 10_000
    assert "most units (10 of 10000)" in report


make_estate("estate")
check_without_scope("estate")
check_with_a_line_for_each_unit("estate")

make_labeled_building("labeled")
check_labels("labeled")
