# certgaps

Surveys a landlord's folders on Linux, reads validity periods from file names, and finds the days
when a unit lacked a required certificate. It reports past gaps, coming expirations, and the single
renewals that would cover the most units.

Build it with `stet build -o tmp/certgaps`, and put that file on your PATH.

## An example

```sh
cat > kinds.txt <<END
# The kind, any other names for it: how long it lasts
gas safety, gas, cp12: 12 months
insurance: 1 year
END
mkdir -p estate/Mill/1/A estate/Mill/1/B estate/Mill/1/C
echo scan > "estate/Mill/insurance expires 2027-01-31.pdf"
echo scan > "estate/Mill/1/A/gas 2026-03-11.pdf"
ln -s "../A/gas 2026-03-11.pdf" estate/Mill/1/B/boiler.pdf
touch "estate/Mill/1/C/CP12 2026-02-01.pdf"
certgaps kinds.txt estate --since 2026-03-01 --today 2027-01-08
```
```text
Survey of 3 units, from 2026-03-01 to 2027-01-08:
KIND        COVERED TODAY  DAYS COVERED  UNCOVERED  UNKNOWN
gas safety         2 of 3           608        334        0
insurance          3 of 3           942          0        0

Gaps:
UNIT      KIND        MARK       FROM        TO          DAYS
Mill/1/A  gas safety  uncovered  2026-03-01  2026-03-10    10
Mill/1/B  gas safety  uncovered  2026-03-01  2026-03-10    10
Mill/1/C  gas safety  uncovered  2026-03-01  today        314

Expirations by 2027-04-08:
LAST DAY    KIND        DOCUMENT                               UNITS  WHICH
2027-01-31  insurance   Mill/insurance expires 2027-01-31.pdf      3  Mill/1/A, Mill/1/B, Mill/1/C
2027-03-10  gas safety  Mill/1/A/gas 2026-03-11.pdf                2  Mill/1/A, Mill/1/B

Renewals that would cover the most units:
LAST DAY    KIND        DOCUMENT                               UNITS  WHICH
2027-01-31  insurance   Mill/insurance expires 2027-01-31.pdf      3  Mill/1/A, Mill/1/B, Mill/1/C
2027-03-10  gas safety  Mill/1/A/gas 2026-03-11.pdf                2  Mill/1/A, Mill/1/B

Files to check:
FILE                          REMARK
Mill/1/C/CP12 2026-02-01.pdf  discounted: the file is empty
```

The exit code is 0 if every unit is covered today for each kind that it needs, and 1 if one isn't or
if part of the estate was out of reach. It's 2 if no survey could be made, and 3 if the report
couldn't be written. A closed pipe, as after `| head`, ends it quietly with 141.

| Option | Meaning | Default |
|-|-|-|
| `--since DATE` | the first day of the survey | a year before today |
| `--today DATE` | the last day of the survey | the local date |
| `--ahead N` | how many days to look ahead | 90 |
| `--depth N` | how many levels down the units are | 3: building/floor/unit |
| `--filing NAME` | a folder such as `Certificates` that isn't a floor or a unit; may be repeated | none |
| `--dates ORDER` | whether 03-04-2025 is `day-first` or `month-first` | `either` |
| `--scope FILE` | where and when each kind is required; a second is refused | everywhere and always |
| `--full` | shorten no list, and show each unit's documents and how they reach it | off |

A kind lasts a number of days, weeks, months or years.

## Where and when a kind is required

Every unit needs every kind on every day, unless `--scope` names a file with lines like these:

```text
# Only the tower has a lift.
.: no lift
Tower: needs lift, fire alarm
Mill/1/C: no gas from 2026-07-01
Shed: owned from 2019-03-01 to 2026-09-30
```

Before a line's last colon is a building, a floor or a unit, spelled as in the report's unit names,
or `.` for the whole estate. The line applies to the units at or under that name, and never follows
a link to another name. Then comes `owned`, or else `no` or `needs` and kinds, by any of their
names. Last may come `from YYYY-MM-DD`, `to YYYY-MM-DD` or both, which are inclusive. Blank lines
are skipped, as are those that begin with `#` and a space. The order of the lines never matters.

1. Of a unit's places that have an `owned` line, only the deepest counts. Outside its periods, the
   unit needs nothing.
2. Otherwise the deepest place with a `no` or `needs` line for that kind and day decides. If it has
   both, `needs` wins.
3. With no such line, the kind is required.

A day that isn't required has no mark and is in no gap, and the summary counts it under
`NOT REQUIRED`. `COVERED TODAY` counts only the units that need the kind today. An expiration lists
only the units that need it on the next day, and a renewal goes by the first required day without
sure cover. Another section, `Newly required`, lists each day from tomorrow through `--ahead` on
which a unit begins to need a kind and has no sure cover. Documents reach units as they do without a
scope, even from a unit that needs nothing.

A malformed line, an unknown kind or place, an impossible date or a backward period gives exit code
2, and the message names the first such line. But a line for a place inside a folder that can't be
listed just does nothing.

## Which documents cover a unit

A unit has everything in its folder and that folder's subfolders. It inherits the files of its
floor, its building and the top folder, and of their `--filing` folders. It also has whatever these
reach by a link to a file or a folder. But a link to a folder from above the units is taken for
another building, floor or unit, unless `--filing` names it. If such a link leads to one of the
estate's own buildings, floors or units at a different level, as `fav -> Mill/1/A` does, it's
discounted and listed, and adds no place and no cover. Empty files and dangling links are discounted
too. A file that names a unit may count for that one alone, as the next section says.

Some names are skipped at any level, with all that's in them, unless a link leads there: those that
begin with `.` or `~$`, and `lost+found`. So are these, whatever their case: `#recycle`,
`#snapshot`, `@eaDir`, `@Recycle`, `$RECYCLE.BIN`, `System Volume Information`, and any name that
ends in `Zone.Identifier`.

| A file named | Covers |
|-|-|
| `gas 2025-03-14`, `gas_20250314`, `Gas 14.03.2025`, `gas 14th March 2025` | the kind's term, from that day |
| `gas expires 2026-03-13`, `gas end date 2026-03-13` | the kind's term, through that day |
| `gas 2025-01-01 to 2026-06-30` | just that period |
| `gas March 2025`, `gas 03-04-2025` | the days that every reading covers; the edges are unknown |
| `gas 2025`, `gas 2025-02-30`, `gas year end 2025-03-31` | nothing; that year and a term on each side are unknown |
| `gas bill 2025-03-14`, `gas 2025-03-14.pdf alias` | nothing; the period that it would have had is unknown |
| `gas`, `gas 1.4.25 - 31 March 2026`, `gas 2025-03-14 10.30.00` | nothing; every day is unknown |

A name with a short date counts like one with no date, whatever other dates it has. A short date is
three numbers of one or two digits, joined twice by the same dot, dash or underscore, none of which
is part of a full date.

A file is a shortcut that can't be followed if its name ends in `.lnk`, `.url`, `.webloc` or
`.desktop`, or in a space and `alias`, in any case. It leaves its period unknown.

A required day is covered if any document covers it. Otherwise it's unknown if one might, or if a
folder couldn't be read, and else uncovered.

## A certificate that names its unit

`Mill/gas flat 11 2026-06-01.pdf` counts for Mill's flat 11, and for no other unit. That goes for
the days that it leaves unknown as well as those that it covers.

A file's name is split at spaces, underscores and commas, without its extension, which is a final
dot and letters. If exactly one piece is `unit`, `flat` or `suite`, the next is the file's label. A
unit's label is found in its folder's name by the same split, or else is that whole name. Case never
matters, so `gas Flat_2b, 2026-06-01.pdf` agrees with the folders `2B` and `Unit 2B Acme`.

The label is looked for among the units of the nearest floor, building or top folder that holds the
file. If exactly one has it, the file counts for no other. But only a link shares a document between
units, so `Mill/1/A/gas unit B 2026-06-01.pdf` counts for neither A nor its neighbor B until it's
moved or linked. It's listed under "Files to check" as misfiled.

If no unit there has the label, or several do, the file counts for every unit that it's filed in or
above. So `Mill/gas unit A 2026-06-01.pdf` covers all of Mill if two floors have an A, or if none
has. If it's above two or more units, it's listed as unmatched, which doesn't change the exit code.
Both remarks are only for files that name a required kind and have no other remark.

A building or a floor that can't be listed has no label. If one is below a file whose label no unit
in reach has, the file covers no day, leaves its period unknown for the units below it, and is
listed as unmatched.

A label's numbers count toward a date only if the label holds that date's year, month and day. So
`gas flat G30 January 2026` gives only a month, `gas suite 2010` has no date, and
`gas heating unit 2026-06-01` keeps its date.

Labels don't apply to a symbolic link to a file, whatever either name says, nor to anything that a
unit reaches by its own link to a folder. A hard link is an ordinary file, with the label in its own
name. A link that serves as a building, a floor or a filing folder acts as that folder.

## The words that count in a name

Only whole words count, in any case, and not those that spell the kind itself. A capital after a
small letter begins a new word, so `GasCert` is two words, and so is `fAILED`, but `GASCert` is one.

- **These mark an end,** just before a date: `to`, `until`, `till`, `til`, `through`, `thru`, `exp`,
  any word that begins with `expir`, `end date`, `ends`, `ending`, `ended`, `lapsed`, `lapses`,
  `due`, `next`, `renew` and `renews`. Anywhere else they make the name unclear, except for a `to`
  before the dates that has a number or a single letter on each side, as in "units 1 to 4", "A to D"
  or "1A to 1D". So `insurance issued to Acme 2026-04-01` is unclear.
- **A `to` makes a name unclear** between a number that's no part of a date, and a date that begins
  with a number of one or two digits, as in `gas units 1 to 12, January 2027` or
  `gas 10th to 31st January 2027`.
- **These leave a date unclear,** just before a name's only date: `end` without `date`, `renewal`
  and `renewal date`. Anywhere else they mean nothing, as in `insurance West End House 2026-03-31`.
  A month's name or abbreviation that isn't part of a date also makes a name unclear. In
  `unit 4 March 2025` the 4 isn't taken for the day, and likewise after `suite`, `flat`, `shop`,
  `room`, `floor`, `level`, `block`, `building` or `no`.
- **These cast doubt,** anywhere in a name, and also with an "s" on the end: `bill`, `canceled`,
  `cancellation`, `cancelled`, `claim`, `draft`, `fail`, `failed`, `failure`, `invoice`, `meter`,
  `proposal`, `quotation`, `quote`, `receipt`, `reminder`, `terminated`, `unsatisfactory` and
  `void`.

A word is still just before a date if only `on`, `by`, `of`, `the`, `date`, `st`, `nd`, `rd` or `th`
comes between them. An unclear name counts like one with only a year. An unclear or doubted file
covers no day, takes none from a good certificate, and is listed under "Files to check".

**Any other word is passed over,** so a name with one kind and one date is otherwise taken for a
certificate that begins on that date.

## Limits

- A file with no label counts for every unit that it's filed in or above, and isn't listed for that.
  `gas-flat-11` and `gas Flat11` have none. `unit A and B` names only A.
- A doubting word in one of a file's names takes no cover from its other names. A link called
  `gas void 2026-10-01` to `gas 2026-06-01` counts as that certificate, and is listed as misnamed.
  A link called `gas 2026-06-01` to `failed.pdf` gives cover and isn't listed, and so does a hard
  link of that name to `gas bill 2026-06-01`.
- The rule for a `to` after a number also takes in real ends, so `gas flat 11 to 30 June 2027` and
  `gas 4 to 13.03.2026` are unclear. Write `gas flat 11 to 2027-06-30` or
  `gas flat 11 valid to 30 June 2027`. It misses a range that has a letter before the `to` or is
  joined by another word, so `gas units 1A to 12, June 2026` and `gas 1 through 12 June 2026` end on
  12 June.
- Whatever follows `unit`, `flat` or `suite` is taken for a label, even the first number of a date.
  So `gas_heating_unit_2026_06_01` has no date, and `gas heating unit 2025-04 - 2026-03` begins in
  March 2026. Write it like `2026-06-01`, or else put a word before it. A unit's number that
  isn't a label may still be taken for part of a date, as in `gas shop G30 January 2026` and
  `gas flat-G30 January 2026`.
- `1-31 March 2026` begins on the 31st, since an inspection may take several days. Short dates
  aside, a two-digit year widens no doubt, so `gas 2025-27` is unknown only around 2025.
- A link to an outside folder, from above the units, is a place unless `--filing` names it. So
  `Mill/policies -> /shared/policies` adds a unit, and covers no real one.

## What's proved, and what's tested

The proofs begin with the folders as they were scanned and the scope's lines as they were read, and
end with the report's figures. They're about runs that finish, and don't rule out a crash. They take
the kinds, dates and labels in names as they were read. Reading those is only tested, so a name
that's misread can still give a false all clear.

Proved of the figures:
- A kind is required of a unit on just the days that the three rules above give, and on every day
  without `--scope`. A day is excused only by a line for that unit or a place above it. Finding the
  place, the kinds and the dates that a line names is only tested.
- Each required day is marked exactly once, with the mark that the unit's documents give it, which
  is the one that it has without `--scope`.
- The summary's counts are the counts of those marks, and of the days that aren't required. A
  required day that isn't covered is in exactly one gap, which has its mark, and no other day is in
  any.
- Once a survey is made and printed, the exit code is 0 just when every unit has all that it needs
  today and nothing was out of reach. A folder or a file that couldn't be examined is always out of
  reach. So is a dangling link where a building, a floor or a unit could be, if its name has no
  kind. If it has one, as "Gas Street" does, the program guesses whether a place or a certificate
  was lost. That guess is only tested, and a wrong one can give exit code 0.
- Each day on which a unit's cover runs out, from today through `--ahead`, is among the expirations
  if the next day is required. They're in order of date, and each has just the units that it leaves
  without sure cover on a required day.
- The newly required units are just those described above, in one row for each day and kind, and in
  that order.
- So a unit that has all it needs today never lacks sure cover on a required day within `--ahead`
  without being in an expiration before that day, or newly required by then.
- Each renewal has just the units that it would help, and those that help the most come first. One
  is left out only for another that's no older and helps the same units.

Proved of the folders:
- The units are the folders that `--depth` and `--filing` describe, and none is left out.
- A link to one of the estate's own places at another level never adds a place or a unit, and is
  among the files to check. The place that it's in gets no document straight through it. That a
  unit doesn't get any through it either, by linking to that place, is only tested.
- A unit's documents come only from its own folders, from the places above it and their filing
  folders, and from where those lead by links that resolve.
- So a document filed under one unit covers another only through a link that resolves. This assumes
  that, links aside, a folder is inside just one other. That the scan finds them so is only tested.
- A unit gets the period of every document that it has or inherits, unless the file's label names
  another unit. That period is put in doubt only if the label may name a unit that's out of reach.
  A symbolic link to a file has no label. A folder that can't be listed might hold any kind on any
  day.
- A unit's link to a building or a floor shares that place's own documents. That it doesn't share
  its units' documents too is only tested. An outside folder is treated as a building or a floor
  everywhere, once any link makes it one, so other links may stop sharing its subfolders.
- If a file is filed above the units, and exactly one unit in reach below it has its label, it
  counts for that unit. It gives no other unit a covered or an unknown day, unless a link also leads
  there. If no unit below it has the label, or several do, it counts for them all. But if none has,
  and a building or a floor there can't be listed, it gives them no covered day from that place.
- A labeled certificate that's inherited by units in different folders is among the files to check.
  A label's remark goes only on a file that has no other.
- These rules for labels are only tested: that a unit keeps all that its own links to folders reach,
  that it loses a file in its own folders that names a neighbor, and that such a file is in doubt if
  the neighbor may be out of reach. So are which of the two remarks a file gets, and that it's
  listed just in the cases described above.
- A day is covered only by a period that's read from the name of a file that isn't empty, or from a
  link's name if the file's has no kind. An empty file, a dangling link or a shortcut that can't be
  followed covers nothing.
- No file's modification time can reach the survey. The two calls that ask about a file are proved
  to drop it, and the compiler checks that there's no other way to ask.

Proved of a name, given the words, the kinds and the dates that were found in it:
- One with a doubting word, one with two kinds and an unclear one are each sure of no day.
- One with a short date leaves unknown every required day that nothing else covers, in each unit
  that it counts for.
- A date that's called an end never starts a period: any sure cover stops there.
- A file whose name leaves its period in doubt is among the files to check. So is any file, or link
  to one, whose own name has a kind and a doubting word.

The compiler also checks that the program writes no file.

Only tested: splitting a name into words, telling a number or a single letter from another word,
finding a name's kinds, dates, short dates and label, keeping a label's numbers out of its dates,
passing over words such as "on" and "the", joining "end date", adding a term to a date, reading the
list of kinds, reading and refusing a scope's lines, refusing a second `--scope`, matching a
`--filing` name, listing folders, skipping names and resolving links, the default dates, handing
`--depth`, `--filing`, `--dates` and a scope's lines to the proved code, and printing the report,
with its names, its routes and its shortened lists.

test/model.py compares the built program with a day-by-day model on 300 random estates on the real
disk. They have uneven floors, filing folders, symbolic and hard links, labels, exact, vague,
unclear and short dates, and terms in days, weeks, months and years. It varies `--since`, `--today`,
`--ahead`, `--depth`, `--filing` and `--dates`. It compares the exit code, the summary, the gaps,
the expirations, the renewals, the files in doubt, unmatched or misfiled, the links to other levels
and each unit's documents. It does that again with a random scope, and also compares what's newly
required. Then it adds names that are skipped, and expects the same report as at first. It closes no
folder, so closed ones are tested only on a simulated disk.

test/large.py surveys 10,000 units with 152,000 files, which takes about 2.5 s and 170 MB, with or
without a line of scope for each unit. Lines that all of its units share cost more: about 2 s for
each 1,000. With `--full`, that estate's report has 5 million lines, and takes 9 s and 2.4 GB. It
also surveys one building of 10,000 units, with 100,000 labeled certificates filed under the
building, which takes about 1 s and 120 MB. No two of those units have the same label.
