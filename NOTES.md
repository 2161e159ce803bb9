# Notes

## Open questions
- Should a label's number count toward a short date that's only partly in the label, as in
  `gas_unit_1_4_25 - 31 March 2026`? The ticket's rule for a label's numbers says no, but that name
  would then cover the year after it ended. Rule 11 is kept, so it leaves every day unknown.
- Should an entry that can't be examined be judged by its name, when a label is looked for? For rule
  20 it's taken for a possible building, floor or unit, even if it's called `plan.pdf`. So one such
  link on a floor leaves unknown the labeled files there that match no unit in reach.

## Rules that must always hold
1. Every required day is marked exactly once, as covered, uncovered or unknown. No other day is.
2. A day is never called covered on a guess, and never called uncovered while a document that
   couldn't be read might cover it.
3. A file's modification time never stands in for a certificate's date.
4. A document filed under one unit covers another only through a link that resolves.
5. An empty file or a dangling shortcut covers nothing.
6. No cover runs out in the days ahead without a warning, if the kind is required on the next day.
7. The survey changes nothing on the disk.
8. A date that one of README.md's words calls an end never starts a period of cover.
9. A file whose name has a required kind and a doubting word never makes a day covered, whether it's
   filed at the unit, inherited or shared by a link to it. It's always listed under "Files to check".
10. A doubted or unclear file never takes a covered day from a good certificate.
11. A certificate whose name has a short date leaves unknown every required day that nothing else
    covers, in each unit that it counts for.
12. Adding or removing a skipped name that no link leads into never changes the report.
13. A link to a place at another level never adds a unit.
14. A day is excused only by a line of `--scope` for that unit or a place above it, and every other
    day keeps the mark that it has without `--scope`.
15. A unit that has all it needs today never lacks sure cover on a required day within `--ahead`
    without a warning.
16. A certificate that names exactly one unit never covers another just by being filed above it.
17. A file with no label counts for every unit that it's filed in, filed above or linked from.
18. A file that names a required kind is always listed if its label takes it from the unit that it's
    in, or if, despite its label, it covers several units by being filed above them.
19. A unit's number never supplies just part of a certificate's date.
20. A folder that can't be listed never makes a labeled certificate cover another unit.

## Other rules that a user would notice
- Every kind is required of every unit on every day, unless `--scope` excuses it. The survey runs
  from `--since` (a year ago, unless given) through today.
- In a scope, `owned`, `no`, `needs`, `from` and `to` are in small letters. A comment's `#` is the
  line's first character, and a `#` alone is refused. `from` or `to` begins a period only before
  something shaped like YYYY-MM-DD, so "permit to operate" is a kind. A kind's colon is left out.
- A place in a scope may be spelled as it is on the disk, or as the report prints it, which differs
  if it has a control character, a direction mark, a byte that isn't UTF-8 or a space at either end.
  The disk's spelling wins, and a printed one that fits two places is refused.
- A filing folder, a unit's subfolder, a discounted link and a dangling link aren't places, so a
  scope that names one is refused. Any name inside a place that can't be listed is let off, as is an
  entry that can't be examined and any name inside it. The rest of such a line is still checked.
- Units are the folders three levels down, as in building/floor/unit, unless `--depth` is given. A
  building or a floor that isn't divided is surveyed as one unit, so that it can't go unnoticed.
- A link may lead out of the surveyed folder, so long as it resolves.
- A period in a name wins, even if it's longer than its kind lasts.
- A term ends on the eve of its anniversary, or with the month if that has no such date. It's at
  most 1,000 years, so that it stays on the calendar. A date that's written as an end is covered.
- In a name, only four digits from 1900 to 2099 are a year. 14-03-25 isn't a date, nor is 2011-12,
  nor are numbers with a word between them, as in "2025 1 of 2". Eight digits are only read
  with the year first, so "gas 20122026" leaves every day unknown.
- A name is unclear, like one with only a year, if it has half a period ("Jan-Dec 2025"), a period
  that runs backward, two dates with other words between them, or three dates. Numbers are half a
  period only if two are punctuated like the date beside them, as in "01.10 to 31.12.2025".
- A full date keeps its numbers out of a short date only if it exists and can be told from its
  neighbors. A dash before a month's name parts it from a short date, so "1.4.25 - March 2026" has
  one, but "1.4.25 March 2026" begins on 25 March. A day may have its ending, as in "1st.4.25".
- A label's numbers aren't half a period either, so "unit 1.04 31.12.2025" begins on its date. But a
  label that holds a full date is read as it stands, so "unit 01.10-31.12.2025" is unclear. These
  rules for a label's numbers go for any name that's read, even a link's or its target's.
- Words such as "the" and "th" are passed over in a range too, so "1st to 4th floor" is one. A time
  can look like the end of a range: "unit 4 to 12 noon 31 March 2026" begins on its date.
- Kinds match whole words, whatever their case and punctuation, and "fire alarm" wins over "fire".
  Only a file's name is read, and not its folder's.
- The list has one kind on each line. A line is refused if it has a term after more than one colon.
- A name with two kinds leaves its period unknown.
- For a label, a run of spaces, underscores and commas is one split, and a folder's name has no
  extension to drop. Nothing else is evened out, so `04` isn't `4`, and `unit-4` has no label.
- An undivided building or floor is a unit with a label, but it's also the nearest place that holds
  its own files, so it keeps them all. A unit that needs nothing still has its label. So does a unit
  that can't be listed, if it's at `--depth`. Units that are out of reach have none, so they don't
  make a label ambiguous.
- For labels, a building or a floor counts as one that can't be listed if an entry in it can't be
  examined, unless that has a `--filing` name. It then has no label even if it's undivided, and a
  labeled file that it holds or links to is in doubt unless a unit in reach has the label. So is one
  in the own folders of a unit on such a floor. A dangling link hides no unit in this way.
- A unit whose folder is itself a link has the link's name for its label, and keeps all that's in
  the folder. So it does with any link of its own, even one that has a `--filing` name or leads back
  to its own folders. But a link from within a building's or a floor's filing folder is part of that
  filing folder, so labels count in the folder that it leads to.
- Links can file one folder above several places. A labeled file there is unmatched if it's
  inherited by different units, but a second name for a building or a floor doesn't make its units
  different. A file that's both unmatched and misfiled is listed once, as unmatched.
- An entry that can't be examined has no label, since it may be a link (rule 2). Each name of a
  hard-linked file has its own label, and so does a shortcut that can't be followed.
- A symbolic link's own name is read only if its target's names no required kind. Each name of a
  hard-linked file is read by itself, but they count as one renewal if they agree.
- A link to a folder acts as a folder of that name, so one that's beside the units is another unit.
  A link to a building or a floor shares its own documents and not its units'. A link to a folder
  that contains the link, or the whole survey, is discounted.
- The estate's own places are those that are reached without a link. A filing folder or a unit's
  subfolder isn't one, so a link to it from above the units is still a place. Such a link takes no
  document from another unit. But if a link makes a floor of a folder that's outside, that folder's
  subfolders stop counting for those who reach it by a link or as a filing folder.
- A link to another level is discounted in an undivided building or floor too, which stays one unit,
  and in any folder that a link makes a building or a floor. If that folder is also a filing folder
  or a unit's subfolder in the estate, the link is listed but still shares its documents there.
- A building or a floor that can't be listed is shown as one unit. An entry that can't be examined
  might be any kind on any day, unless its name says which.
- A dangling link at a level where a building, a floor or a unit could be may be a lost one, so the
  exit code is 1. It's only taken for a lost certificate if it has a kind, and a year or an
  extension.
- An expiration is listed only for the units that need the kind on the next day, and that nothing is
  sure to cover then. If they didn't need it on its last day, they're also newly required.
- A renewal is taken to be filed and linked like the old certificate. Each is counted by itself, for
  the units that lack sure cover on a required day, from today through the day after `--ahead`, if
  it ends before the first such day. Of several that would help the same units, only the latest is
  listed. A unit that never had a dated certificate has nothing to renew.
