#!/usr/bin/env python3
"""Compares the built program with a day-by-day model, on random estates on the real disk.

The model is written from README.md and NOTES.md. It never parses a name: it draws what a document
means, and then words that as a name.
"""
import os
import random
import re
import subprocess
from collections import Counter, defaultdict, namedtuple
from datetime import date
from functools import cache
from itertools import combinations

KINDS = "gas, cp12: 20 days\nfire: 1 month\nfire alarm: 3 weeks\nlift: 1 year\n"
TERMS = {"gas": (20, 0), "fire": (0, 1), "fire alarm": (21, 0), "lift": (0, 12)}  # Days, months.
SPELLINGS = {"gas": ["gas", "CP12"], "fire alarm": ["fire alarm", "FireAlarm"]}
FILING = ["Certs", "papers"]
LABELED_FOLDERS = {"Flat A": "a", "Acme_suite_B,rear": "b"}
LABELS = ["a", "ab", "b", "1", "mill", "old", "link0", "z"]
DATE_LIKE_LABELS = ["g12", "1.12", "2010"]
END_MARKS = ["expires", "until", "end date", "lapsed", "lapses", "til", "valid to the"]
UNSETTLING = ["year end", "renewal", "renewal date", "up to and including", "to midnight"]
DOUBTING = ["invoice", "bill", "meters", "receipt", "quotation", "claims", "cancellation", "drafts"]
LEFTOVERS = ["#recycle/{}", "@eaDir/{0}/{0}", "$Recycle.Bin/1/{}", "{}:Zone.Identifier", "._{}"]
MARKS = ["covered", "uncovered", "unknown"]
UNDATED = "in doubt: no period can be read from its name"
VAGUE = "partly in doubt: its date could be more than one day"
OTHER_LEVEL = "discounted: the link leads to another level of the estate"
DOUBT = "in doubt: its name says that it may not be a valid certificate"
UNMATCHED = "unmatched: its label fits no unit here, or several"
MISFILED = "misfiled: it names another unit"

# A day is an ordinal, and `sure` and `possible` are ranges of days.
Fact = namedtuple("Fact", "kind sure possible remark label", defaults=[None])
Options = namedtuple("Options", "since today ahead order depth filing")
Place = namedtuple("Place", "name folder is_unit above discounted")
Filing = namedtuple("Filing", "unit place path label counts")
Line = namedtuple("Line", "place rule kinds days")
calendar_date = date.fromordinal


def text(day):
    return str(calendar_date(day))


def day_of(iso):
    return date.fromisoformat(iso).toordinal()


def span(first, last):
    return range(first, last + 1)


def month_of(day):
    return calendar_date(day).year * 12 + calendar_date(day).month


@cache
def term_end(kind, first):
    """Returns the eve of the anniversary, or the month's last day if it has no such date."""
    days, months = TERMS[kind]
    if days:
        return first + days - 1
    anniversary = (month_of(first) + months, calendar_date(first).day)
    later = span(first + 28 * months, first + 400)
    return next(day for day in later if (month_of(day), calendar_date(day).day) >= anniversary) - 1


@cache
def term_start(kind, last):
    """Returns the latest start of the terms that reach `last`, and pass it by the least."""
    reaching = [first for first in span(last - 400, last) if term_end(kind, first) >= last]
    return min(reaching, key=lambda first: (term_end(kind, first), -first))


def written(rng, day, order):
    """Returns one of the ways to write a day, and all the days that it could be read as."""
    d = calendar_date(day)
    style = rng.choice(["exact", "exact", "exact", "numbers", "numbers", "month"])
    if style == "month":
        month = [other for other in span(day - 31, day + 31) if month_of(other) == month_of(day)]
        return d.strftime(rng.choice(["%B %Y", "%b %Y", "%Y-%m"])), month
    if style == "numbers":
        is_day_first = order == "day-first" or order == "either" and rng.random() < 0.5
        numbers = [d.day, d.month] if is_day_first else [d.month, d.day]
        readings = {day}
        if order == "either" and d.day <= 12:
            readings.add(date(d.year, d.day, d.month).toordinal())
        return rng.choice("-._").join(f"{n:02}" for n in numbers + [d.year]), sorted(readings)
    forms = ["%Y-%m-%d", "%Y%m%d", "%Y_%m_%d", "%-d %B %Y", "%-dth of %b %Y", "%B %-d, %Y"]
    return d.strftime(rng.choice(forms)), [day]


def draw_dates(rng, kind, order):
    """Returns the part of a name that gives a period, or fails to, and what it means."""
    day = day_of("2023-11-01") + rng.randrange(180)
    if kind == "lift":
        day -= rng.choice([0, 365])
    one, readings = written(rng, day, order)
    [form] = rng.choices(["from", "until", "between", "unclear", "undated"], [20, 14, 10, 2, 1])
    if form == "undated":
        short = calendar_date(day + 70).strftime(rng.choice(["%-d.%-m.%y", "%d-%m-%y", "%y_%m_%d"]))
        wording = rng.choice(["scan", short, f"{one} to {short}", f"{short} - {one}"])
        return wording, Fact(kind, range(0), span(1, date.max.toordinal()), UNDATED)
    if form == "unclear":
        year = calendar_date(day).year
        first, last = day_of(f"{year}-01-01"), day_of(f"{year}-12-31")
        possible = span(term_start(kind, first), term_end(kind, last))
        ranges = ["units 1 to %-d, %B %Y", "1st to the %-dth of %b %Y", "4 to %d.%m.%Y"]
        ranged = calendar_date(day).strftime(rng.choice(ranges))
        unsettled = f"{rng.choice(UNSETTLING)} {one}"
        wording = rng.choice([f"{year}", unsettled, f"{year}-02-30", ranged])
        return wording, Fact(kind, range(0), possible, UNDATED)

    if form == "from":
        wording = rng.choice([one, f"West End House {one}", f"units 1A to 1D from the {one}"])
        periods = [(first, term_end(kind, first)) for first in readings]
    elif form == "until":
        wording = f"{rng.choice(END_MARKS)} {one}"
        periods = [(term_start(kind, last), last) for last in readings]
    else:
        other, ends = written(rng, day + rng.randrange(70), order)
        end = f"{rng.choice(END_MARKS)} {other}"
        wording = rng.choice([f"{one} to {other}", f"renewal {one} {end}", f"{end} issued {one}"])
        periods = [(first, last) for first in readings for last in ends]
    firsts, lasts = zip(*periods)
    remark = VAGUE if len(periods) > 1 else None
    return wording, Fact(kind, span(max(firsts), min(lasts)), span(min(firsts), max(lasts)), remark)


def draw_name(rng, order, before_dates=""):
    [kind] = rng.choices(list(TERMS), [4, 4, 2, 1])
    wording, fact = draw_dates(rng, kind, order)
    name = f"{rng.choice(SPELLINGS.get(kind, [kind]))} {before_dates}{wording}"
    if rng.random() < 0.2:
        return f"{rng.choice(DOUBTING)} {name}", fact._replace(sure=range(0), remark=DOUBT)
    return name, fact


def draw_label(rng):
    """Returns the part of a name that gives a label, or fails to, and the label."""
    has_label = rng.random() < 0.5
    label = rng.choice(LABELS + DATE_LIKE_LABELS if has_label else LABELS)
    word, gap = rng.choice(["unit", "Flat", "SUITE"]), rng.choice([" ", "_", ", "])
    wording = f"{word}{gap}{rng.choice([label, label.upper()])}{gap}"
    no_label = ["", f"units {label} ", f"unit-{label} ", f"{wording}and flat a "]
    return (wording, label) if has_label else (rng.choice(no_label), None)


def make_folders(rng):
    """Makes uneven buildings with filing folders, and returns those and the folders outside."""
    folders = ["estate", "outside", "outside/old"]
    for folder in folders:  # The list grows as it's read.
        os.mkdir(folder)
        level = folder.count("/")
        if folder.startswith("estate") and level < 5:
            names = [["mill", "shed"], ["1", "2"], ["a", "ab"], ["old"], ["x"]][level]
            folders += [f"{folder}/{name}" for name in names if rng.random() < 0.8]
            if level == 2:
                folders += [f"{folder}/{name}" for name in LABELED_FOLDERS if rng.random() < 0.2]
            folders += [f"{folder}/{name}" for name in FILING if rng.random() < 0.1]
    return folders


def make_estate(rng, options):
    """Fills the folders, and returns what each document means, by its inode."""
    folders, facts, paths, documents = make_folders(rng), {}, [], []
    for number in range(rng.choice([0, 0, 1, 3, 6])):
        folder, target = rng.choice(folders), rng.choice(folders + ["gone"])
        link = f"{folder}/{rng.choice([f'link{number}', f'see{number}', 'CERTS'])}"
        if not os.path.lexists(link):
            os.symlink(os.path.abspath(target), link)

    for number in range(rng.randrange(120)):
        folder = rng.choice(folders)
        [sort] = rng.choices(["document", "empty", "link", "hard link"], [30, 4, 10, 2])
        wording, label = draw_label(rng)
        first, before_dates = ("", wording) if label and rng.random() < 0.5 else (wording, "")
        name, fact = draw_name(rng, options.order, before_dates)
        path = f"{folder}/{number}n {first}the {name}.pdf"
        if sort == "link":
            os.symlink(os.path.relpath(rng.choice(paths + ["gone", path]), folder), path)
        elif sort == "hard link" and documents:
            original = rng.choice(documents)
            path = f"{folder}/{number}n {os.path.basename(original)}"
            os.link(original, path)
        else:
            with open(path, "w") as file:
                file.write("" if sort == "empty" else "%PDF")
            os.utime(path, (0, rng.randrange(2**31)))
            if sort != "empty":
                facts[inode(path)] = fact._replace(label=label)
                documents.append(path)
        paths.append(path)
    return facts


def add_leftovers(rng, options):
    """Adds names that are skipped, each with a certificate's name on it or in it."""
    folders = sorted(folder for top in ["estate", "outside"] for folder, _, _ in os.walk(top))
    for folder in rng.choices(folders, k=4):
        name = f"{draw_name(rng, options.order)[0]}.pdf"
        path = f"{folder}/{rng.choice(LEFTOVERS).format(name)}"
        os.makedirs(os.path.dirname(path), exist_ok=True)
        with open(path, "w") as file:
            file.write("%PDF")


def draw_scope(rng, places, options):
    """Writes the file "scope", and returns what its lines mean."""
    lines, written_lines = [], ["# A comment: no gas", ""]
    near_today = span(options.today - 2, options.today + options.ahead + 2)
    edges = rng.choices(span(options.since - 2, options.today), k=3) + rng.choices(near_today, k=5)
    for _ in range(rng.choice([0, 2, 6, 20])):
        place, rule = rng.choice(places).name, rng.choice(["owned", "no", "no", "needs"])
        kinds = [] if rule == "owned" else rng.sample(list(TERMS), rng.randint(1, 3))
        first, last = sorted(rng.choice(edges) + rng.randrange(2) for _ in range(2))
        wording = ", ".join(rng.choice(SPELLINGS.get(kind, [kind])) for kind in kinds)
        has_first, has_last = rng.random() < 0.7, rng.random() < 0.7
        wording += f" from {text(first)}" * has_first + f" to {text(last)}" * has_last
        days = span(first if has_first else 1, last if has_last else date.max.toordinal())
        lines.append(Line(place, rule, kinds, days))
        written_lines.append(f"{place}: {rule} {wording}")
    rng.shuffle(written_lines)
    with open("scope", "w") as file:
        file.write("\n".join(written_lines))
    return lines


def inode(path):
    return os.stat(path).st_ino


def is_within(path, folder):
    return f"{path}/".startswith(f"{folder}/")


@cache
def subfolders(folder):
    """Returns the name and the real path of each folder in this one, and whether it's a link."""
    found = []
    for name in sorted(os.listdir(folder)):
        path = os.path.realpath(f"{folder}/{name}")
        if os.path.isdir(path) and not is_within(folder, path) and path != os.path.abspath("estate"):
            found.append((name, path, os.path.islink(f"{folder}/{name}")))
    return found


def is_filing(name, options):
    return name.lower() in map(str.lower, options.filing)


def own_level(folder, options):
    """Returns a folder's level, if it's one of the estate's own buildings, floors or units."""
    names = os.path.relpath(folder, "estate").split("/")
    is_filed = any(is_filing(name, options) for name in names)
    return None if ".." in names or is_filed or len(names) > options.depth else len(names)


def places_from(name, folder, above, options):
    inner, discounted = [], []
    for inner_name, path, is_link in subfolders(folder):
        leads_up = any(path == outer.folder for outer in above)
        if len(above) >= options.depth or is_filing(inner_name, options) or leads_up:
            continue
        if is_link and own_level(path, options) not in [None, len(above) + 1]:
            discounted.append(f"{folder}/{inner_name}")
        else:
            inner.append((f"{name}/{inner_name}".removeprefix("./"), path))
    place = Place(name, folder, not inner, above, discounted)
    yield place
    for inner_name, path in inner:
        yield from places_from(inner_name, path, above + [place], options)


def folders_of(place, divided, options):
    """Returns the folders that hold a place's documents, and whether each is a unit's own."""
    found = set()

    # A building or a floor gives only its own documents, unless it's inside the unit itself.
    def visit(folder, is_own):
        if (folder, is_own) not in found:
            found.add((folder, is_own))
            is_divided = folder in divided or folder == place.folder and not place.is_unit
            for name, path, is_link in subfolders(folder):
                if f"{folder}/{name}" in place.discounted:
                    continue
                if is_own or not is_divided or is_filing(name, options):
                    visit(path, is_own and not is_link)

    visit(place.folder, place.is_unit and not os.path.islink(f"estate/{place.name}"))
    return found


def label_of(unit):
    name = os.path.basename(unit.name)
    return LABELED_FOLDERS.get(name, name.lower())


def counts_for(unit, label, place, is_own, places, options):
    """Says whether a file that a unit has from `place`, which may be itself, counts for it."""
    if label is None or place.is_unit and not is_own:
        return True
    is_building_or_floor = len(place.above) < options.depth
    nearest = place if is_building_or_floor or not place.above else place.above[-1]
    units = [other for other in places if other.is_unit and nearest in other.above + [other]]
    named = [other for other in units if label_of(other) == label]
    return len(named) != 1 or named == [unit]


def filings(places, facts, options):
    """Yields each way that a unit comes by a file, and whether the file counts for it that way."""
    # Only a folder that's outside the estate is a building or a floor because a link makes it one.
    divided = {
        place.folder
        for place in places
        if not place.is_unit or place.discounted
        if place.folder == on_disk(place.name) or not is_within(place.folder, on_disk("."))
    }
    for unit in (place for place in places if place.is_unit):
        for place in unit.above + [unit]:
            for folder, is_own in folders_of(place, divided, options):
                for entry in os.scandir(folder):
                    if os.path.isfile(entry) and inode(entry) in facts:
                        label = None if entry.is_symlink() else facts[inode(entry)].label
                        counts = counts_for(unit, label, place, is_own, places, options)
                        yield Filing(unit, place, entry.path, label, counts)


def documents_by_unit(places, filed):
    units = {place.name: set() for place in places if place.is_unit}
    for filing in filed:
        if filing.counts:
            units[filing.unit.name].add(os.path.realpath(filing.path))
    return units


def remarks_on_labels(filed, facts):
    """Returns the remark on each file that a unit loses, or several inherit despite its label."""
    labeled = [one for one in filed if one.label and not facts[inode(one.path)].remark]
    own = [one for one in labeled if one.place.is_unit]
    kept = {(one.unit.name, one.path) for one in own if one.counts}
    remarks = {one.path: MISFILED for one in own if (one.unit.name, one.path) not in kept}
    heirs = [one for one in labeled if one.counts and not one.place.is_unit]
    for one, other in combinations(heirs, 2):
        # Two names for a building or a floor don't make two units of each that's in it.
        is_alias = one.unit.folder == other.unit.folder and one.place.name != other.place.name
        if one.path == other.path and not is_alias:
            remarks[one.path] = UNMATCHED
    return remarks


def has_lost_a_building(places, options):
    """A link that's named like a certificate ends with .pdf."""
    divisible = [place for place in places if len(place.above) < options.depth]
    entries = [entry for place in divisible for entry in os.scandir(place.folder)]
    return any(not os.path.exists(entry) and not entry.name.endswith(".pdf") for entry in entries)


def depth_of(place):
    return 0 if place == "." else place.count("/") + 1


def required_days(unit, kind, scope, options):
    lines = [line for line in scope or [] if line.place == "." or is_within(unit, line.place)]
    owned = [line for line in lines if line.rule == "owned"]
    deepest = max((line.place for line in owned), key=depth_of, default=None)
    required = set()
    for day in span(options.since, options.today + options.ahead + 1):
        if owned and not any(line.place == deepest and day in line.days for line in owned):
            continue
        in_force = [line for line in lines if kind in line.kinds and day in line.days]
        ranked = [(depth_of(line.place), line.rule == "needs") for line in in_force]
        if not ranked or max(ranked)[1]:
            required.add(day)
    return required


def model(units, facts, scope, options):
    marks, expirations, renewals = [], defaultdict(list), defaultdict(list)
    new_needs = defaultdict(list)
    since, today, ahead = options.since, options.today, options.ahead
    for unit, paths in units.items():
        held = {inode(path): facts[inode(path)] for path in paths}
        for kind in TERMS:
            of_kind = {file: fact for file, fact in held.items() if fact.kind == kind}
            covered = {day for fact in of_kind.values() for day in fact.sure}
            required = required_days(unit, kind, scope, options)
            for day in span(since, today):
                is_possible = any(day in fact.possible for fact in of_kind.values())
                mark = "covered" if day in covered else "unknown" if is_possible else "uncovered"
                marks.append((unit, kind, mark if day in required else None, day))
            in_need = sorted(day for day in required - covered if day >= today)
            for day in in_need:
                if today < day <= today + ahead and day - 1 not in required:
                    new_needs[text(day), kind].append(unit)
            for file, fact in of_kind.items():
                if fact.sure and fact.sure[-1] >= today and fact.sure[-1] + 1 in in_need:
                    expirations[text(fact.sure[-1]), kind, file].append(unit)
                if fact.sure and in_need and fact.sure[-1] < in_need[0]:
                    renewals[text(fact.sure[-1]), kind, file].append(unit)
    return marks, expirations, new_needs, renewals


def summary_of(marks, columns, today):
    days = Counter((kind, mark) for _, kind, mark, _ in marks)
    covered = Counter(kind for _, kind, mark, day in marks if (mark, day) == ("covered", today))
    needed = Counter(kind for _, kind, mark, day in marks if mark and day == today)
    return [
        [kind, f"{covered[kind]} of {needed[kind]}", *(f"{days[kind, mark]:,}" for mark in columns)]
        for kind in TERMS
    ]


def rows_of(new_needs):
    in_order = sorted(new_needs, key=lambda need: (need[0], list(TERMS).index(need[1])))
    return [[*need, str(len(new_needs[need])), ", ".join(new_needs[need])] for need in in_order]


def remarks_on(facts):
    """Returns the remark on each file that's in doubt, and on each link that leads to one."""
    folders = [os.path.abspath("estate")]
    for folder in folders:  # The list grows as it's read.
        folders += [path for _, path, _ in subfolders(folder) if path not in folders]
    entries = [entry for folder in folders for entry in os.scandir(folder) if os.path.isfile(entry)]
    found = {entry.path: facts.get(inode(entry)) for entry in entries}
    return {path: fact.remark for path, fact in found.items() if fact and fact.remark}


def on_disk(shown):
    return os.path.abspath(os.path.join("estate", shown))


def rows(section):
    return [re.split("  +", line) for line in section.splitlines()[2:]]


def days_in(section, today):
    days = []
    for unit, kind, mark, first, last, count in rows(section):
        run = span(day_of(first), today if last == "today" else day_of(last))
        assert len(run) == int(count) and last != text(today)
        assert days[-1:] != [(unit, kind, mark, run[0] - 1)], "a gap is split for no reason"
        days += [(unit, kind, mark, day) for day in run]
    return days


def certificates_in(section):
    listed = {
        (last, kind, inode(on_disk(path))): units.split(", ")
        for last, kind, path, _, units in rows(section)
    }
    assert [len(units) for units in listed.values()] == [int(row[3]) for row in rows(section)]
    return listed


def check_documents(section, units, facts, options):
    """Each unit's documents are listed, and the route that's shown for each is a real one."""
    assert {(unit, kind, on_disk(path)) for unit, kind, _, path, _ in rows(section)} == {
        (unit, facts[inode(path)].kind, path)
        for unit, paths in units.items()
        for path in paths
        if facts[inode(path)].possible[-1] >= options.since
    }
    for unit, _, _, path, route in rows(section):
        if route == "filed here":
            assert is_within(on_disk(path), os.path.realpath(on_disk(unit)))
        elif route != "inherited":
            link = on_disk(route.partition(" by the link ")[2])
            assert os.path.islink(link) and os.path.exists(link)


def check_report(places, filed, facts, scope, options):
    """Runs the program, checks all that it says, and returns the run. `scope` may be None."""
    today, units = options.today, documents_by_unit(places, filed)
    marks, expirations, new_needs, renewals = model(units, facts, scope, options)

    arguments = f"../kinds estate --full --since {text(options.since)} --today {text(today)}"
    arguments += f" --ahead {options.ahead} --dates {options.order} --depth {options.depth}"
    arguments += "".join(f" --filing {name}" for name in options.filing)
    arguments += "" if scope is None else " --scope scope"
    command = [os.environ["PROGRAM"], *arguments.split()]
    run = subprocess.run(command, capture_output=True, text=True)
    sections = run.stdout.split("\n\n")
    if scope is not None:
        assert rows(sections.pop(3)) == rows_of(new_needs)
    gaps = [(unit, kind, mark, day) for unit, kind, mark, day in marks if mark in MARKS[1:]]
    has_gap_today = any(day == today for *_, day in gaps)
    assert run.returncode == (has_gap_today or has_lost_a_building(places, options)), run.stderr
    assert sections[0].startswith(f"Survey of {len(units)} unit")
    assert rows(sections[0]) == summary_of(marks, MARKS if scope is None else [*MARKS, None], today)
    assert days_in(sections[1], today) == gaps
    expiring = certificates_in(sections[2])
    assert expiring == expirations
    assert list(expiring) == sorted(expiring, key=lambda certificate: certificate[0])
    listed = {on_disk(path): remark for path, remark in rows(sections[4]) if "in doubt" in remark}
    assert listed == remarks_on(facts)
    strays = [(on_disk(path), remark) for path, remark in rows(sections[4])]
    strays = [(path, remark) for path, remark in strays if remark in [UNMATCHED, MISFILED]]
    assert sorted(strays) == sorted(remarks_on_labels(filed, facts).items())
    links = sorted(on_disk(path) for path, remark in rows(sections[4]) if remark == OTHER_LEVEL)
    assert links == sorted({link for place in places for link in place.discounted})
    check_documents(sections[5], units, facts, options)

    ranked = certificates_in(sections[3])
    ranks = [(-len(helped), last) for (last, _, _), helped in ranked.items()]
    assert ranks == sorted(ranks)
    assert all(renewals.get(key) == helped for key, helped in ranked.items())
    # A renewal is left out just when another is no older, and helps the same units.
    latest = {(kind, *helped): last for (last, kind, _), helped in ranked.items()}
    assert len(latest) == len(ranked)
    for (last, kind, _), helped in renewals.items():
        assert latest[(kind, *helped)] >= last
    return run


def check(rng):
    today = day_of("2024-01-15") + rng.randrange(90)
    options = Options(
        since=today - rng.choice([0, 1, 60, 150]),
        today=today,
        ahead=rng.choice([0, 15, 40]),
        order=rng.choice(["either", "day-first", "month-first"]),
        depth=rng.choice([0, 1, 2, 3, 3, 3, 4]),
        filing=rng.choice([[], FILING[:1], FILING, FILING]),
    )
    facts = make_estate(rng, options)
    places = list(places_from(".", os.path.abspath("estate"), [], options))
    filed = list(filings(places, facts, options))
    run = check_report(places, filed, facts, None, options)
    check_report(places, filed, facts, draw_scope(rng, places, options), options)

    add_leftovers(rng, options)
    again = subprocess.run(run.args, capture_output=True, text=True)
    assert (again.returncode, again.stdout) == (run.returncode, run.stdout)


with open("kinds", "w") as kinds:
    kinds.write(KINDS)
for seed in range(300):
    os.mkdir(str(seed))
    os.chdir(str(seed))
    try:
        check(random.Random(seed))
    except Exception as error:
        raise AssertionError(f"the estate from seed {seed}") from error
    os.chdir("..")
