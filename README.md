# certgaps

certgaps finds the days when a landlord's units lacked a required certificate, such as a gas safety
record or an insurance policy. It looks through folders of buildings, floors and units on Linux, and
reads each certificate's kind and dates from its file name. It reports the gaps, the coming
expirations, and the single renewals that would cover the most units. It never opens a certificate,
and it changes nothing on the disk.

A manager needs the first four sections. The exact rules come after them, followed by the
[limits](#limits) and by [what's proved and what's only tested](#whats-proved).

## Running a survey

Build the program in this project's folder, and put it on your PATH:

```sh
stet build -o tmp/certgaps
export PATH="$PWD/tmp:$PATH"
```

A survey needs a list of the required kinds, and a folder that's laid out as building/floor/unit.
Each kind lasts a number of days, weeks, months or years. These commands make a small estate in a
temporary folder, and survey it:

```sh
cd "$(mktemp -d)"
cat > kinds.txt <<END
# The kind, any other names for it: how long it lasts
gas safety, gas, cp12: 12 months
insurance: 1 year
END
mkdir -p estate/Mill/1/A estate/Mill/1/B estate/Mill/1/C
echo scan > "estate/Mill/insurance expires 2027-01-31.pdf"
echo scan > "estate/Mill/1/A/gas 2026-03-11.pdf"
ln -s "../A/gas 2026-03-11.pdf" estate/Mill/1/B/boiler.pdf
touch "estate/Mill/1/C/CP12 2026-02-01.pdf"
certgaps kinds.txt estate --since 2026-03-01 --today 2027-01-08
```
```text
Survey of 3 units, from 2026-03-01 to 2027-01-08:
KIND        COVERED TODAY  DAYS COVERED  UNCOVERED  UNKNOWN
gas safety         2 of 3           608        334        0
insurance          3 of 3           942          0        0

Gaps:
UNIT      KIND        MARK       FROM        TO          DAYS
Mill/1/A  gas safety  uncovered  2026-03-01  2026-03-10    10
Mill/1/B  gas safety  uncovered  2026-03-01  2026-03-10    10
Mill/1/C  gas safety  uncovered  2026-03-01  today        314

Expirations by 2027-04-08:
LAST DAY    KIND        DOCUMENT                               UNITS  WHICH
2027-01-31  insurance   Mill/insurance expires 2027-01-31.pdf      3  Mill/1/A, Mill/1/B, Mill/1/C
2027-03-10  gas safety  Mill/1/A/gas 2026-03-11.pdf                2  Mill/1/A, Mill/1/B

Renewals that would cover the most units:
LAST DAY    KIND        DOCUMENT                               UNITS  WHICH
2027-01-31  insurance   Mill/insurance expires 2027-01-31.pdf      3  Mill/1/A, Mill/1/B, Mill/1/C
2027-03-10  gas safety  Mill/1/A/gas 2026-03-11.pdf                2  Mill/1/A, Mill/1/B

Files to check:
FILE                          REMARK
Mill/1/C/CP12 2026-02-01.pdf  discounted: the file is empty
```

| Option | Meaning | Default |
|-|-|-|
| `--since DATE` | the first day of the survey | a year before today |
| `--today DATE` | the last day of the survey | the local date |
| `--ahead N` | how many days to look ahead | 90 |
| `--depth N` | how many levels down the units are | 3: building/floor/unit |
| `--filing NAME` | a folder such as `Certificates` that isn't a floor or a unit; may be repeated | none |
| `--dates ORDER` | whether 03-04-2025 is `day-first` or `month-first` | `either` |
| `--scope FILE` | where and when each kind is required; a second is refused | everywhere and always |
| `--full` | shorten no list, and show each unit's documents and how they reach it | off |

## Naming and filing certificates

Give each file one kind from your list and the day that it begins, as in `gas 2026-03-11.pdf`. If
you know only the last day, write `gas expires 2027-03-10.pdf`. Kinds and dates come only from the
file's name, and never from its folder's name or its modification time. A name with two kinds leaves
its period unknown for both.

| A file named | Covers |
|-|-|
| `gas 2025-03-14`, `gas_20250314`, `Gas 14.03.2025`, `gas 14th March 2025` | the kind's term, from that day |
| `gas expires 2026-03-13`, `gas end date 2026-03-13` | the kind's term, through that day |
| `gas 2025-01-01 to 2026-06-30` | just that period |
| `gas March 2025`, `gas 03-04-2025` | the days that every reading covers; the edges are unknown |
| `gas 2025`, `gas 2025-02-30`, `gas year end 2025-03-31` | nothing; that year and a term on each side are unknown |
| `gas bill 2025-03-14`, `gas 2025-03-14.pdf alias` | nothing; the period that it would have had is unknown |
| `gas`, `gas 1.4.25 - 31 March 2026`, `gas 2025-03-14 10.30.00` | nothing; every day is unknown |

Put a certificate in its unit's folder, or in a floor's or a building's folder if it's for all the
units there. To share one unit's certificate with another, make a link to it. You can also keep a
unit's certificate higher up if you label it with `unit`, `flat` or `suite`, as in
`Mill/gas flat 11 2026-06-01.pdf`. It then counts only for that unit, so long as just one unit there
has that label.

A name that's misread can give a false all clear, so look through the [limits](#limits) once.

## Reading the report

Each required day gets one mark for each unit and kind. It's **covered** if any document is sure to
cover it. Otherwise it's **unknown** if a document might cover it or a folder couldn't be read, and
**uncovered** if not.

- The **summary** says how many units have each kind today, and counts the days with each mark. A
  building or a floor that isn't divided is surveyed as one unit.
- **Gaps** lists each run of days that were uncovered or unknown.
- **Expirations** lists the certificates that run out within `--ahead`, with the units that each
  would leave without cover.
- **Renewals** ranks the certificates by how many units a new one would help.
- **Files to check** lists the files that may not count as their names suggest.

The exit code is 0 if every unit is covered today for each kind that it needs, and 1 if one isn't or
if part of the estate was out of reach. It's 2 if no survey could be made, and 3 if the report
couldn't be written. A closed pipe, as after `| head`, ends it quietly with 141.

## Acting on a remark

A discounted file counts for nothing. A file that's in doubt covers no day, and leaves unknown the
days that it might cover.

| Remark | What to do |
|-|-|
| discounted: the file is empty | Scan or copy the certificate again. |
| discounted: the link leads nowhere | Restore what it led to, or remove it. Check that it wasn't a building, a floor or a unit, since their units would be missing from the survey. |
| discounted: the link leads to a folder that it's in | Remove the link, or point it at the documents that you meant to share. |
| discounted: the link leads to another level of the estate | Nothing is needed if it's only a shortcut. To share documents, put the link in a unit or a filing folder. |
| discounted: it isn't a regular file | Replace the pipe, socket or device with the certificate. |
| in doubt: no period can be read from its name | Rename it with a full date, as in `gas 2026-03-11`, or with two that are joined by `to`. |
| partly in doubt: its date could be more than one day | Add the day and put the year first, or give the order with `--dates`. |
| in doubt: it names more than one kind | Keep one copy for each kind, and name each for that kind alone. |
| in doubt: its name says that it may not be a valid certificate | If it's a real certificate, take out the [doubting word](#the-words-that-count-in-a-name). If it isn't, move it out of the estate. |
| in doubt: it's a shortcut that can't be followed here | Replace the Windows, Mac or desktop shortcut with a symbolic link or a copy. |
| in doubt: it can't be examined | Mend the cause, which is given in brackets, and run the survey again. |
| misnamed: the link says one thing, but its target's name is what counts | Point the link at the right certificate, or correct whichever name is wrong. |
| unmatched: its label fits no unit here, or several | Correct the label, or move the file into its unit. Until then it may be covering units that it isn't for. If a folder can't be examined, mend that first. |
| misfiled: it names another unit | Move it to the unit that it names, or correct its label. Until then it counts for neither unit. |
| ignored: it names no required kind | If it's a certificate, put its kind in its name, or add its spelling to your list. Only `--full` lists these files. |

## Which documents cover a unit

A unit has everything in its folder and that folder's subfolders. It inherits the files of its
floor, its building and the top folder, and of their `--filing` folders. It also has whatever these
reach by a link to a file or a folder. But a link to a folder from above the units is taken for
another building, floor or unit, unless `--filing` names it. If such a link leads to one of the
estate's own buildings, floors or units at a different level, as `fav -> Mill/1/A` does, it's
discounted and listed, and adds no place and no cover. Empty files and dangling links are discounted
too. A file that names a unit may count for that one alone, as the next section says.

Some names are skipped at any level, with all that's in them, unless a link leads there: those that
begin with `.` or `~$`, and `lost+found`. So are these, whatever their case: `#recycle`,
`#snapshot`, `@eaDir`, `@Recycle`, `$RECYCLE.BIN`, `System Volume Information`, and any name that
ends in `Zone.Identifier`.

## A certificate that names its unit

`Mill/gas flat 11 2026-06-01.pdf` counts for Mill's flat 11, and for no other unit. That goes for
the days that it leaves unknown as well as those that it covers.

A file's name is split at spaces, underscores and commas, without its extension, which is a final
dot and letters. If exactly one piece is `unit`, `flat` or `suite`, the next is the file's label. A
unit's label is found in its folder's name by the same split, or else is that whole name. Case never
matters, so `gas Flat_2b, 2026-06-01.pdf` agrees with the folders `2B` and `Unit 2B Acme`.

The label is looked for among the units of the nearest floor, building or top folder that holds the
file. If exactly one has it, the file counts for no other. But only a link shares a document between
units, so `Mill/1/A/gas unit B 2026-06-01.pdf` counts for neither A nor its neighbor B until it's
moved or linked. It's listed under "Files to check" as misfiled.

If no unit there has the label, or several do, the file counts for every unit that it's filed in or
above. So `Mill/gas unit A 2026-06-01.pdf` covers all of Mill if two floors have an A, or if none
has. If it's above two or more units, it's listed as unmatched, which doesn't change the exit code.
Both remarks are only for files that name a required kind and have no other remark.

A building or a floor that can't be listed has no label. If one is below a file whose label no unit
in reach has, the file covers no day, leaves its period unknown for the units below it, and is
listed as unmatched.

A label's numbers count toward a date only if the label holds that date's year, month and day. So
`gas flat G30 January 2026` gives only a month, `gas suite 2010` has no date, and
`gas heating unit 2026-06-01` keeps its date.

Labels don't apply to a symbolic link to a file, whatever either name says, nor to anything that a
unit reaches by its own link to a folder. A hard link is an ordinary file, with the label in its own
name. A link that serves as a building, a floor or a filing folder acts as that folder.

## The words that count in a name

Only whole words count, in any case, and not those that spell the kind itself. A capital after a
small letter begins a new word, so `GasCert` is two words, and so is `fAILED`, but `GASCert` is one.

- **These mark an end,** just before a date: `to`, `until`, `till`, `til`, `through`, `thru`, `exp`,
  any word that begins with `expir`, `end date`, `ends`, `ending`, `ended`, `lapsed`, `lapses`,
  `due`, `next`, `renew` and `renews`. Anywhere else they make the name unclear, except for a `to`
  before the dates that has a number or a single letter on each side, as in "units 1 to 4", "A to D"
  or "1A to 1D". So `insurance issued to Acme 2026-04-01` is unclear.
- **A `to` makes a name unclear** between a number that's no part of a date, and a date that begins
  with a number of one or two digits, as in `gas units 1 to 12, January 2027` or
  `gas 10th to 31st January 2027`.
- **These leave a date unclear,** just before a name's only date: `end` without `date`, `renewal`
  and `renewal date`. Anywhere else they mean nothing, as in `insurance West End House 2026-03-31`.
  A month's name or abbreviation that isn't part of a date also makes a name unclear. In
  `unit 4 March 2025` the 4 isn't taken for the day, and likewise after `suite`, `flat`, `shop`,
  `room`, `floor`, `level`, `block`, `building` or `no`.
- **These cast doubt,** anywhere in a name, and also with an "s" on the end: `bill`, `canceled`,
  `cancellation`, `cancelled`, `claim`, `draft`, `fail`, `failed`, `failure`, `invoice`, `meter`,
  `proposal`, `quotation`, `quote`, `receipt`, `reminder`, `terminated`, `unsatisfactory` and
  `void`.

A name with a short date counts like one with no date, whatever other dates it has. A short date is
three numbers of one or two digits, joined twice by the same dot, dash or underscore, none of which
is part of a full date.

A file is a shortcut that can't be followed if its name ends in `.lnk`, `.url`, `.webloc` or
`.desktop`, or in a space and `alias`, in any case. It leaves its period unknown.

A word is still just before a date if only `on`, `by`, `of`, `the`, `date`, `st`, `nd`, `rd` or `th`
comes between them. An unclear name counts like one with only a year. An unclear or doubted file
covers no day, takes none from a good certificate, and is listed under "Files to check".

**Any other word is passed over,** so a name with one kind and one date is otherwise taken for a
certificate that begins on that date.

## Where and when a kind is required

Every unit needs every kind on every day, unless `--scope` names a file with lines like these:

```text
# Only the tower has a lift.
.: no lift
Tower: needs lift, fire alarm
Mill/1/C: no gas from 2026-07-01
Shed: owned from 2019-03-01 to 2026-09-30
```

Before a line's last colon is a building, a floor or a unit, spelled as in the report's unit names,
or `.` for the whole estate. The line applies to the units at or under that name, and never follows
a link to another name. Then comes `owned`, or else `no` or `needs` and kinds, by any of their
names. Last may come `from YYYY-MM-DD`, `to YYYY-MM-DD` or both, which are inclusive. Blank lines
are skipped, as are those that begin with `#` and a space. The order of the lines never matters.

1. Of a unit's places that have an `owned` line, only the deepest counts. Outside its periods, the
   unit needs nothing.
2. Otherwise the deepest place with a `no` or `needs` line for that kind and day decides. If it has
   both, `needs` wins.
3. With no such line, the kind is required.

A day that isn't required has no mark and is in no gap, and the summary counts it under
`NOT REQUIRED`. `COVERED TODAY` counts only the units that need the kind today. An expiration lists
only the units that need it on the next day, and a renewal goes by the first required day without
sure cover. Another section, `Newly required`, lists each day from tomorrow through `--ahead` on
which a unit begins to need a kind and has no sure cover. Documents reach units as they do without a
scope, even from a unit that needs nothing.

A malformed line, an unknown kind or place, an impossible date or a backward period gives exit code
2, and the message names the first such line. But a line for a place inside a folder that can't be
listed just does nothing.

## Limits

Most of these can mislead you with no remark in the report.

**Dates and words**
- A stray year or a start that can't be read is passed over. So `gas 2019 scanned 2026-12-01` begins
  a term on 1 December 2026, and `gas 2025 - 31 March 2026` begins one on 31 March 2026.
- The rule for a `to` after a number also takes in real ends, so `gas flat 11 to 30 June 2027` and
  `gas 4 to 13.03.2026` are unclear. Write `gas flat 11 to 2027-06-30` or
  `gas flat 11 valid to 30 June 2027`. It misses a range that has a letter before the `to` or is
  joined by another word, so `gas units 1A to 12, June 2026` and `gas 1 through 12 June 2026` end on
  12 June.
- Whatever follows `unit`, `flat` or `suite` is taken for a label, even the first number of a date.
  So `gas_heating_unit_2026_06_01` has no date, and `gas heating unit 2025-04 - 2026-03` begins in
  March 2026. Write it like `2026-06-01`, or else put a word before it. A unit's number that
  isn't a label may still be taken for part of a date, as in `gas shop G30 January 2026` and
  `gas flat-G30 January 2026`.
- `1-31 March 2026` begins on the 31st, since an inspection may take several days. Short dates
  aside, a two-digit year widens no doubt, so `gas 2025-27` is unknown only around 2025.

**Labels**
- A file with no label counts for every unit that it's filed in or above, and isn't listed for that.
  `gas-flat-11`, `gas Flat11` and `gas (flat 11)` have none. `unit A and B` names only A.

**Files and links**
- An unfinished download that ends in `.part` counts in full, and so does a file in a unit's
  `Drafts/` folder.
- A shortcut with no kind in its name, such as `Tower - Shortcut.lnk`, is just ignored, even if it
  stands for a whole building.
- A dangling link to a lost building is taken for a lost certificate if it's called something like
  `Gas St.` or `2000 Gas Street`. It's listed, but the exit code can be 0.
- A doubting word in one of a file's names takes no cover from its other names. A link called
  `gas void 2026-10-01` to `gas 2026-06-01` counts as that certificate, and is listed as misnamed.
  A link called `gas 2026-06-01` to `failed.pdf` gives cover and isn't listed, and so does a hard
  link of that name to `gas bill 2026-06-01`.
- A link to an outside folder, from above the units, is a place unless `--filing` names it. So
  `Mill/policies -> /shared/policies` adds a unit, and covers no real one.

**The list of kinds and the scope**
- If the lines of the list of kinds end in just a carriage return, all that follows a comment is
  lost.
- A scope's line for `Mill `, with a space, applies to `Mill` if both exist.
- A scope's line for `# 4 High St` is taken for a comment.

**Time and memory**
- A top filing folder of 100,000 labeled files takes minutes if flat numbers repeat across
  buildings. If no two units have the same label, 100,000 such files take about 1 s and 120 MB.
- A survey of 10,000 units with 152,000 files takes up to about 2.5 s and 170 MB, with or without a
  line of scope for each unit. Lines that all of those units share cost about 2 s for each 1,000.
  With `--full`, the report has 5 million lines, and takes 9 s and 2.4 GB.

## What's proved

The proofs begin with the folders as they were scanned and the scope's lines as they were read, and
end with the report's figures. They take the words, kinds, dates and label of each name as they were
read. They're about runs that finish, and don't rule out a crash. What they leave out is in the next
section.

**The figures**
- A kind is required of a unit on just the days that the scope's three rules give, and on every day
  without `--scope`. A day is excused only by a line for that unit or a place above it.
- Each required day is marked exactly once, with the mark that the unit's documents give it, which
  is the one that it has without `--scope`.
- The summary's counts are the counts of those marks, and of the days that aren't required. A
  required day that isn't covered is in exactly one gap, which has its mark, and no other day is in
  any.
- Once a survey is made and printed, the exit code is 0 just when every unit has all that it needs
  today and nothing was out of reach. Whatever couldn't be examined is out of reach. So is a
  dangling link with no kind in its name, wherever a building, a floor or a unit could be.
- Each day on which a unit's cover runs out, from today through `--ahead`, is among the expirations
  if the next day is required. They're in order of date, and each has just the units that it leaves
  without sure cover on a required day.
- The newly required units are just those described above, in one row for each day and kind, and in
  that order.
- So a unit that has all it needs today never lacks sure cover on a required day within `--ahead`
  without being in an expiration before that day, or newly required by then.
- Each renewal has just the units that it would help, and those that help the most come first. One
  is left out only for another that's no older and helps the same units.

**The folders**
- The units are the folders that `--depth` and `--filing` describe, and none is left out.
- A link to one of the estate's own places at another level never adds a place or a unit, and is
  among the files to check. The place that it's in gets no document straight through it.
- A unit's documents come only from its own folders, from the places above it and their filing
  folders, and from where those lead by links that resolve.
- So a document filed under one unit covers another only through a link that resolves, given that,
  links aside, each folder is inside just one other.
- A unit gets the period of every document that it has or inherits, unless the file's label names
  another unit. That period is put in doubt only if the label may name a unit that's out of reach.
  A symbolic link to a file has no label. A folder that can't be listed might hold any kind on any
  day.
- A unit's link to a building or a floor shares that place's own documents. An outside folder counts
  as a building or a floor here once any link makes it one.
- A day is covered only by a period that's read from the name of a file that isn't empty, or from a
  link's name if the file's has no kind. An empty file, a dangling link or a shortcut that can't be
  followed covers nothing.
- No file's modification time can reach the survey. The two calls that ask about a file are proved
  to drop it, and the compiler checks that there's no other way to ask.

**Labels**
- If a file is filed above the units, and exactly one unit in reach below it has its label, it
  counts for that unit. It gives no other unit a covered or an unknown day, unless a link also leads
  there. If no unit below it has the label, or several do, it counts for them all. But if none has,
  and a building or a floor there can't be listed, it gives them no covered day from that place.
- A labeled certificate that's inherited by units in different folders is among the files to check.
  A label's remark goes only on a file that has no other.

**Names**
- A name is sure of no day if it has a doubting word, has two kinds or is unclear.
- A name with a short date leaves unknown every required day that nothing else covers, in each unit
  that its file counts for.
- A date that's called an end never starts a period: any sure cover stops there.
- A file whose name leaves its period in doubt is among the files to check. So is any file, or link
  to one, whose own name has a kind and a doubting word.

The compiler also checks that the program writes no file.

## What's only tested

- **Reading a name** is only tested. That includes splitting it into words, telling a number or a
  single letter from another word, and finding its kinds, dates, short dates and label. It also
  includes keeping a label's numbers out of dates, passing over words such as "on" and "the",
  joining "end date", and adding a term to a date.
- **Reading the options and lists** is only tested. That includes the list of kinds, the place,
  kinds and dates in a scope's line, refusing a bad line, noticing a second `--scope`, and the
  default dates. So is handing `--depth`, `--filing`, `--dates` and a scope's lines to the proved
  code.
- **Scanning the disk** is only tested. That includes listing folders, skipping names, resolving
  links, matching a `--filing` name, and finding each folder inside just one other.
- **The guess about a dangling link** that has a kind in its name, such as "Gas Street", is only
  tested. The program guesses whether a place or a certificate was lost, and a wrong guess can give
  exit code 0.
- **Two rules for links** are only tested. A link to a building or a floor doesn't share its units'
  documents. A unit that links to a place gets nothing through that place's links to other levels.
- **Some rules for labels** are only tested. A unit keeps all that its own links to folders reach.
  It loses a file in its own folders that names a neighbor, and such a file is in doubt if the
  neighbor may be out of reach. A file gets the right one of the two remarks, and gets it just in
  the cases described above.
- **Printing the report** is only tested, with its names, its routes and its shortened lists.

`stet prove --thorough` checks the proofs, and `stet test --thorough --scripts` runs all the tests.
Those in src/surveys/ run the whole program on a simulated disk, which is the only place where
closed folders are tested. test/run.sh tries real links, pipes and file times, and test/large.py
surveys estates of 10,000 units.

test/model.py compares the built program's exit code and report with a day-by-day model, on 300
random estates on the real disk. They have uneven floors, filing folders, symbolic and hard links,
labels, every sort of date and term, and varied options. Each is surveyed again with a random scope,
and once more with names that should be skipped.
