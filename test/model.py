#!/usr/bin/env python3
"""Compares the built program with a day-by-day model, on random estates on the real disk."""
import os
import random
import re
import subprocess
from collections import defaultdict
from datetime import date, timedelta

TERMS = {"gas": 20, "fire": 45}
SINCE, TODAY, AHEAD = 20, 80, 15
UNITS = [f"b{b}/f{f}/u{u}" for b in range(2) for f in range(2) for u in range(2)]
END_MARKS = ["expires", "until", "end date", "lapsed", "lapses", "til"]
UNSETTLING = ["year end", "renewal", "renewal date"]
DOUBTING = ["invoice", "bill", "meters", "receipt", "quotation", "claims", "cancellation", "drafts"]
DOUBT = "in doubt: its name says that it may not be a valid certificate"


def text(day):
    return str(date(2024, 1, 1) + timedelta(day))


def places_of(unit):
    return [unit, unit[:5], unit[:2], "."]


def wording(rng, sort, days):
    """Returns one of the ways that a name can give these days, or fail to."""
    first, last = text(days[0]), text(days[-1])
    if sort == "undated":
        return rng.choice(["scan", f"{rng.choice(UNSETTLING)} {last}"])
    end = f"{rng.choice(END_MARKS)} {last}"
    dates = rng.choice([first, f"West End House {first}", end, f"renewal {first} {end}"])
    return f"{rng.choice(DOUBTING)} {dates}" if sort == "doubted" else dates


def make_estate(rng):
    """Fills the current folder, and returns each document's kind, sort and days, by its inode."""
    facts, paths = {}, []
    for unit in UNITS:
        os.makedirs(f"{unit}/old")
    for number in range(rng.randrange(60)):
        unit, kind, first = rng.choice(UNITS), rng.choice(list(TERMS)), rng.randrange(100)
        [folder] = rng.choices(places_of(unit) + [f"{unit}/old"], [12, 4, 2, 1, 4])
        sorts = ["dated", "undated", "doubted", "empty", "link", "shared"]
        [sort] = rng.choices(sorts, [24, 1, 6, 4, 10, 2])
        days = range(first, first + TERMS[kind])
        path = f"{folder}/n{number} {kind} {wording(rng, sort, days)}.pdf"
        if sort == "link":
            os.symlink(os.path.relpath(rng.choice(paths + ["gone", path]), folder), path)
        elif sort == "shared":
            os.symlink(os.path.abspath(rng.choice(UNITS)), f"{unit}/shared{number}")
        else:
            with open(path, "w") as file:
                file.write("" if sort == "empty" else "%PDF")
            os.utime(path, (0, rng.randrange(2**31)))
            facts[os.stat(path).st_ino] = (kind, sort, days)
        paths.append(path)
    return facts


def documents_of(unit):
    found, seen = set(), set()

    def visit(folder, goes_down):
        seen.add(os.path.realpath(folder))
        for name in os.listdir(folder):
            path = os.path.realpath(f"{folder}/{name}")
            if os.path.isfile(path) and os.path.getsize(path) > 0:
                found.add(os.path.relpath(path))
            elif goes_down and os.path.isdir(path) and path not in seen:
                visit(path, True)

    for place in places_of(unit):
        visit(place, place == unit)
    return found


def model(facts):
    gaps, expirations, renewals = [], defaultdict(list), defaultdict(list)
    for unit in UNITS:
        held = {path: facts[os.stat(path).st_ino] for path in documents_of(unit)}
        for kind in TERMS:
            of_kind = [(path, sort, days) for path, (of, sort, days) in held.items() if of == kind]
            dated = {path: days for path, sort, days in of_kind if sort == "dated"}
            covered = {day for days in dated.values() for day in days}
            bare = [day for day in range(SINCE, TODAY + AHEAD + 2) if day not in covered]
            for day in (day for day in bare if day <= TODAY):
                is_unknown = any(sort == "undated" or day in days for _, sort, days in of_kind)
                gaps.append((unit, kind, "unknown" if is_unknown else "uncovered", text(day)))
            in_need = [day for day in bare if day >= TODAY]
            for path, days in dated.items():
                if days[-1] >= TODAY and days[-1] + 1 in bare:
                    expirations[text(days[-1]), kind, path].append(unit)
                if in_need and days[-1] < in_need[0]:
                    renewals[text(days[-1]), kind, path].append(unit)
    return gaps, expirations, renewals


def doubted_paths(facts):
    """Returns the doubted files, and the links that lead to them."""
    paths = [os.path.relpath(f"{at}/{name}") for at, _, names in os.walk(".") for name in names]
    return {p for p in paths if os.path.isfile(p) and facts[os.stat(p).st_ino][1] == "doubted"}


def rows(section):
    return [re.split("  +", line) for line in section.splitlines()[2:]]


def days_in(section):
    return [
        (unit, kind, mark, str(date.fromisoformat(first) + timedelta(offset)))
        for unit, kind, mark, first, _, count in rows(section)
        for offset in range(int(count))
    ]


def certificates_in(section):
    return {(last, kind, path): units.split(", ") for last, kind, path, _, units in rows(section)}


def check(seed):
    facts = make_estate(random.Random(seed))
    gaps, expirations, renewals = model(facts)
    options = f"../kinds . --full --since {text(SINCE)} --today {text(TODAY)} --ahead {AHEAD}"
    run = subprocess.run([os.environ["PROGRAM"], *options.split()], capture_output=True, text=True)
    sections = run.stdout.split("\n\n")
    assert run.returncode == any(day == text(TODAY) for *_, day in gaps), (seed, run.stderr)
    assert days_in(sections[1]) == gaps, seed
    assert certificates_in(sections[2]) == expirations, seed
    listed = {path for path, remark in rows(sections[4]) if remark == DOUBT}
    assert listed == doubted_paths(facts), seed

    ranked = certificates_in(sections[3])
    counts = [len(units) for units in ranked.values()]
    assert counts == sorted(counts, reverse=True), seed
    assert all(renewals.get(key) == units for key, units in ranked.items()), seed
    # A renewal is left out only for one that's no older, and helps the same units.
    latest = {(kind, *units): last for (last, kind, _), units in ranked.items()}
    for (last, kind, _), units in renewals.items():
        assert latest[(kind, *units)] >= last, seed


with open("kinds", "w") as kinds:
    kinds.writelines(f"{kind}: {days} days\n" for kind, days in TERMS.items())
for seed in range(300):
    os.mkdir(str(seed))
    os.chdir(str(seed))
    check(seed)
    os.chdir("..")
