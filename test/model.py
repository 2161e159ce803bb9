#!/usr/bin/env python3
"""Compares the built program with a day-by-day model, on random estates on the real disk.

The model is written from README.md and NOTES.md. It never parses a name: it draws what a document
means, and then words that as a name.
"""
import os
import random
import re
import subprocess
from collections import Counter, defaultdict, namedtuple
from datetime import date
from functools import cache

KINDS = "gas, cp12: 20 days\nfire: 1 month\nfire alarm: 3 weeks\nlift: 1 year\n"
TERMS = {"gas": (20, 0), "fire": (0, 1), "fire alarm": (21, 0), "lift": (0, 12)}  # Days, months.
SPELLINGS = {"gas": ["gas", "CP12"], "fire alarm": ["fire alarm", "FireAlarm"]}
UNITS = [f"b{b}/f{f}/u{u}" for b in range(2) for f in range(2) for u in range(2)]
END_MARKS = ["expires", "until", "end date", "lapsed", "lapses", "til"]
UNSETTLING = ["year end", "renewal", "renewal date"]
DOUBTING = ["invoice", "bill", "meters", "receipt", "quotation", "claims", "cancellation", "drafts"]
MARKS = ["covered", "uncovered", "unknown"]
UNDATED = "in doubt: no period can be read from its name"
VAGUE = "partly in doubt: its date could be more than one day"
DOUBT = "in doubt: its name says that it may not be a valid certificate"

# A day is an ordinal, and `sure` and `possible` are ranges of days.
Fact = namedtuple("Fact", "kind sure possible remark")
Options = namedtuple("Options", "since today ahead order")
calendar_date = date.fromordinal


def text(day):
    return str(calendar_date(day))


def day_of(iso):
    return date.fromisoformat(iso).toordinal()


def span(first, last):
    return range(first, last + 1)


def month_of(day):
    return calendar_date(day).year * 12 + calendar_date(day).month


@cache
def term_end(kind, first):
    """Returns the eve of the anniversary, or the month's last day if it has no such date."""
    days, months = TERMS[kind]
    if days:
        return first + days - 1
    anniversary = (month_of(first) + months, calendar_date(first).day)
    later = span(first + 28 * months, first + 400)
    return next(day for day in later if (month_of(day), calendar_date(day).day) >= anniversary) - 1


@cache
def term_start(kind, last):
    """Returns the latest start of the terms that reach `last`, and pass it by the least."""
    reaching = [first for first in span(last - 400, last) if term_end(kind, first) >= last]
    return min(reaching, key=lambda first: (term_end(kind, first), -first))


def written(rng, day, order):
    """Returns one of the ways to write a day, and all the days that it could be read as."""
    d = calendar_date(day)
    style = rng.choice(["exact", "exact", "exact", "numbers", "numbers", "month"])
    if style == "month":
        month = [other for other in span(day - 31, day + 31) if month_of(other) == month_of(day)]
        return d.strftime(rng.choice(["%B %Y", "%b %Y", "%Y-%m"])), month
    if style == "numbers":
        is_day_first = order == "day-first" or order == "either" and rng.random() < 0.5
        numbers = [d.day, d.month] if is_day_first else [d.month, d.day]
        readings = {day}
        if order == "either" and d.day <= 12:
            readings.add(date(d.year, d.day, d.month).toordinal())
        return rng.choice("-._").join(f"{n:02}" for n in numbers + [d.year]), sorted(readings)
    forms = ["%Y-%m-%d", "%Y%m%d", "%Y_%m_%d", "%-d %B %Y", "%-dth of %b %Y", "%B %-d, %Y"]
    return d.strftime(rng.choice(forms)), [day]


def draw_dates(rng, kind, order):
    """Returns the part of a name that gives a period, or fails to, and what it means."""
    day = day_of("2023-11-01") + rng.randrange(180)
    if kind == "lift":
        day -= rng.choice([0, 365])
    one, readings = written(rng, day, order)
    [form] = rng.choices(["from", "until", "between", "unclear", "undated"], [20, 14, 10, 2, 1])
    if form == "undated":
        return "scan", Fact(kind, range(0), span(1, date.max.toordinal()), UNDATED)
    if form == "unclear":
        year = calendar_date(day).year
        first, last = day_of(f"{year}-01-01"), day_of(f"{year}-12-31")
        possible = span(term_start(kind, first), term_end(kind, last))
        wording = rng.choice([f"{year}", f"{rng.choice(UNSETTLING)} {one}", f"{year}-02-30"])
        return wording, Fact(kind, range(0), possible, UNDATED)

    if form == "from":
        wording = rng.choice([one, f"West End House {one}"])
        periods = [(first, term_end(kind, first)) for first in readings]
    elif form == "until":
        wording = f"{rng.choice(END_MARKS)} {one}"
        periods = [(term_start(kind, last), last) for last in readings]
    else:
        other, ends = written(rng, day + rng.randrange(70), order)
        end = f"{rng.choice(END_MARKS)} {other}"
        wording = rng.choice([f"{one} to {other}", f"renewal {one} {end}", f"{end} issued {one}"])
        periods = [(first, last) for first in readings for last in ends]
    firsts, lasts = zip(*periods)
    remark = VAGUE if len(periods) > 1 else None
    return wording, Fact(kind, span(max(firsts), min(lasts)), span(min(firsts), max(lasts)), remark)


def draw_name(rng, order):
    [kind] = rng.choices(list(TERMS), [4, 4, 2, 1])
    wording, fact = draw_dates(rng, kind, order)
    name = f"{rng.choice(SPELLINGS.get(kind, [kind]))} {wording}"
    if rng.random() < 0.2:
        return f"{rng.choice(DOUBTING)} {name}", fact._replace(sure=range(0), remark=DOUBT)
    return name, fact


def places_of(unit):
    return [unit, unit[:5], unit[:2], "."]


def make_estate(rng, options):
    """Fills the current folder, and returns what each document means, by its inode."""
    facts, paths = {}, []
    for unit in UNITS:
        os.makedirs(f"{unit}/old")
    for number in range(rng.randrange(90)):
        unit = rng.choice(UNITS)
        [folder] = rng.choices(places_of(unit) + [f"{unit}/old"], [12, 4, 2, 1, 4])
        [sort] = rng.choices(["document", "empty", "link", "shared"], [31, 4, 10, 2])
        name, fact = draw_name(rng, options.order)
        path = f"{folder}/{number}n {name}.pdf"
        if sort == "link":
            os.symlink(os.path.relpath(rng.choice(paths + ["gone", path]), folder), path)
        elif sort == "shared":
            os.symlink(os.path.abspath(rng.choice(UNITS)), f"{unit}/shared{number}")
        else:
            with open(path, "w") as file:
                file.write("" if sort == "empty" else "%PDF")
            os.utime(path, (0, rng.randrange(2**31)))
            if sort == "document":
                facts[os.stat(path).st_ino] = fact
        paths.append(path)
    return facts


def documents_of(unit):
    found, seen = set(), set()

    def visit(folder, goes_down):
        seen.add(os.path.realpath(folder))
        for name in os.listdir(folder):
            path = os.path.realpath(f"{folder}/{name}")
            if os.path.isfile(path) and os.path.getsize(path) > 0:
                found.add(os.path.relpath(path))
            elif goes_down and os.path.isdir(path) and path not in seen:
                visit(path, True)

    for place in places_of(unit):
        visit(place, place == unit)
    return found


def model(facts, options):
    marks, expirations, renewals = [], defaultdict(list), defaultdict(list)
    since, today, ahead = options.since, options.today, options.ahead
    for unit in UNITS:
        held = {path: facts[os.stat(path).st_ino] for path in documents_of(unit)}
        for kind in TERMS:
            of_kind = {path: fact for path, fact in held.items() if fact.kind == kind}
            covered = {day for fact in of_kind.values() for day in fact.sure}
            for day in span(since, today):
                is_possible = any(day in fact.possible for fact in of_kind.values())
                mark = "covered" if day in covered else "unknown" if is_possible else "uncovered"
                marks.append((unit, kind, mark, day))
            in_need = [day for day in span(today, today + ahead + 1) if day not in covered]
            for path, fact in of_kind.items():
                if fact.sure and fact.sure[-1] >= today and fact.sure[-1] + 1 in in_need:
                    expirations[text(fact.sure[-1]), kind, path].append(unit)
                if fact.sure and in_need and fact.sure[-1] < in_need[0]:
                    renewals[text(fact.sure[-1]), kind, path].append(unit)
    return marks, expirations, renewals


def summary_of(marks, unit_count, today):
    days = Counter((kind, mark) for _, kind, mark, _ in marks)
    covered = Counter(kind for _, kind, mark, day in marks if (mark, day) == ("covered", today))
    return [
        [kind, f"{covered[kind]} of {unit_count}", *(f"{days[kind, mark]:,}" for mark in MARKS)]
        for kind in TERMS
    ]


def remarks_on(facts):
    """Returns the remark on each file that's in doubt, and on each link that leads to one."""
    paths = [os.path.relpath(f"{at}/{name}") for at, _, names in os.walk(".") for name in names]
    found = {path: facts.get(os.stat(path).st_ino) for path in paths if os.path.isfile(path)}
    return {path: fact.remark for path, fact in found.items() if fact and fact.remark}


def rows(section):
    return [re.split("  +", line) for line in section.splitlines()[2:]]


def days_in(section, today):
    days = []
    for unit, kind, mark, first, last, count in rows(section):
        run = span(day_of(first), today if last == "today" else day_of(last))
        assert len(run) == int(count) and last != text(today)
        days += [(unit, kind, mark, day) for day in run]
    return days


def certificates_in(section):
    listed = {(last, kind, path): units.split(", ") for last, kind, path, _, units in rows(section)}
    assert [len(units) for units in listed.values()] == [int(row[3]) for row in rows(section)]
    return listed


def check(rng):
    today = day_of("2024-01-15") + rng.randrange(90)
    order = rng.choice(["either", "day-first", "month-first"])
    options = Options(today - rng.choice([0, 1, 60, 150]), today, rng.choice([0, 15, 40]), order)
    facts = make_estate(rng, options)
    marks, expirations, renewals = model(facts, options)

    arguments = f"../kinds . --full --since {text(options.since)} --today {text(today)}"
    arguments += f" --ahead {options.ahead} --dates {order}"
    run = subprocess.run([os.environ["PROGRAM"], *arguments.split()], capture_output=True, text=True)
    sections = run.stdout.split("\n\n")
    gaps = [(unit, kind, mark, day) for unit, kind, mark, day in marks if mark != "covered"]
    assert run.returncode == any(day == today for *_, day in gaps), run.stderr
    assert sections[0].startswith(f"Survey of {len(UNITS)} unit")
    assert rows(sections[0]) == summary_of(marks, len(UNITS), today)
    assert days_in(sections[1], today) == gaps
    expiring = certificates_in(sections[2])
    assert expiring == expirations
    assert list(expiring) == sorted(expiring, key=lambda certificate: certificate[0])
    listed = {path: remark for path, remark in rows(sections[4]) if "in doubt" in remark}
    assert listed == remarks_on(facts)

    ranked = certificates_in(sections[3])
    ranks = [(-len(units), last) for (last, _, _), units in ranked.items()]
    assert ranks == sorted(ranks)
    assert all(renewals.get(key) == units for key, units in ranked.items())
    # A renewal is left out just when another is no older, and helps the same units.
    latest = {(kind, *units): last for (last, kind, _), units in ranked.items()}
    assert len(latest) == len(ranked)
    for (last, kind, _), units in renewals.items():
        assert latest[(kind, *units)] >= last


with open("kinds", "w") as kinds:
    kinds.write(KINDS)
for seed in range(300):
    os.mkdir(str(seed))
    os.chdir(str(seed))
    try:
        check(random.Random(seed))
    except Exception as error:
        raise AssertionError(f"the estate from seed {seed}") from error
    os.chdir("..")
