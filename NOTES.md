# Notes

## Rules that must always hold
1. Every required day is marked exactly once, as covered, uncovered or unknown. No other day is.
2. A day is never called covered on a guess, and never called uncovered while a document that
   couldn't be read might cover it. So a file whose name has a required kind and a doubting word
   covers no day, however it reaches a unit, and is always listed under "Files to check". One with a
   short date leaves unknown every required day that nothing else covers, in each unit that it
   counts for.
3. A doubted or unclear file never takes a covered day from a good certificate.
4. A file's modification time never stands in for a certificate's date.
5. A date that one of README.md's words calls an end never starts a period of cover.
6. A unit's number never supplies just part of a certificate's date. It does count toward a short
   date, which gives no cover, so `gas_unit_1_4_25 - 31 March 2026` leaves every day unknown.
7. An empty file or a dangling shortcut covers nothing.
8. A document filed under one unit covers another only through a link that resolves.
9. A certificate that names exactly one unit never covers another just by being filed above it, and
   a folder that can't be listed never makes a labeled certificate cover another unit.
10. A file that names a required kind is always listed if its label takes it from the unit that it's
    in, or if, despite its label, it covers several units by being filed above them.
11. A link to a place at another level never adds a unit.
12. Adding or removing a skipped name that no link leads into never changes the report.
13. A day is excused only by a line of `--scope` for that unit or a place above it, and every other
    day keeps the mark that it has without `--scope`.
14. The days within `--ahead` bring no surprise. No cover runs out before a required day without a
    warning, and a unit that has all it needs today never lacks sure cover on one without a warning.
15. The survey changes nothing on the disk.

## Other rules that a user would notice

### Kinds and terms
- The list has one kind on each line. A line is refused if it has a term after more than one colon.
- Kinds match whole words, whatever their case and punctuation, and "fire alarm" wins over "fire".
- A term ends on the eve of its anniversary, or with the month if that has no such date. It's at
  most 1,000 years, so that it stays on the calendar.

### Dates in a name
- A period in a name wins, even if it's longer than its kind lasts.
- Only four digits from 1900 to 2099 are a year. 2011-12 isn't a date, nor are numbers with a word
  between them, as in "2025 1 of 2". Eight digits are only read with the year first, so
  "gas 20122026" leaves every day unknown.
- A name is unclear if it has half a period ("Jan-Dec 2025"), a period that runs backward, two dates
  with other words between them, or three dates. Numbers are half a period only if two are
  punctuated like the date beside them, as in "01.10 to 31.12.2025".
- A full date keeps its numbers out of a short date only if it exists and can be told from its
  neighbors. A dash before a month's name parts it from a short date, so "1.4.25 - March 2026" has
  one, but "1.4.25 March 2026" begins on 25 March. A day may have its ending, as in "1st.4.25".
- A label's numbers aren't half a period, so "unit 1.04 31.12.2025" begins on its date. But a label
  that holds a full date is read as it stands, so "unit 01.10-31.12.2025" is unclear. The rules for
  a label's numbers go for any name that's read, even a link's or its target's.
- Words such as "the" and "th" are passed over in a range too, so "1st to 4th floor" is one. A time
  can look like the end of a range: "unit 4 to 12 noon 31 March 2026" begins on its date.

### Places and links
- A link may lead out of the surveyed folder, so long as it resolves.
- A symbolic link's own name is read only if its target's names no required kind. Each name of a
  hard-linked file is read by itself, but they count as one renewal if they agree.
- A link to a building or a floor shares its own documents and not its units'. A link to a folder
  that contains the link, or the whole survey, is discounted.
- The estate's own places are those that are reached without a link. A filing folder or a unit's
  subfolder isn't one, so a link to it from above the units is still a place. Such a link takes no
  document from another unit. But if a link makes a floor of a folder that's outside, that folder's
  subfolders stop counting for those who reach it by a link or as a filing folder.
- A link to another level is discounted in an undivided building or floor too, which stays one unit,
  and in any folder that a link makes a building or a floor. If that folder is also a filing folder
  or a unit's subfolder in the estate, the link is listed but still shares its documents there.

### Labels
- A run of spaces, underscores and commas is one split, and a folder's name has no extension to
  drop. Nothing else is evened out, so `04` isn't `4`.
- An undivided building or floor is a unit with a label, but it's also the nearest place that holds
  its own files, so it keeps them all. A unit that needs nothing still has its label.
- A shortcut that can't be followed has the label in its own name.
- A unit whose folder is itself a link has the link's name for its label, and keeps all that's in
  the folder. So it does with any link of its own, even one that has a `--filing` name or leads back
  to its own folders. But a link from within a building's or a floor's filing folder is part of that
  filing folder, so labels count in the folder that it leads to.
- Links can file one folder above several places. A labeled file there is unmatched if it's
  inherited by different units, but a second name for a building or a floor doesn't make its units
  different. A file that's both unmatched and misfiled is listed once, as unmatched.

### What's out of reach
- A building or a floor that can't be listed is shown as one unit.
- An entry that can't be examined might be any kind on any day, unless its name says which. It has
  no label, since it may be a link.
- Above the units, such an entry may be a place, whatever it's called, unless it has a `--filing`
  name. So for labels, the place that it's in counts as one that can't be listed. That place has no
  label even if it's undivided, and a labeled file that it holds or links to is in doubt unless a
  unit in reach has the label. So is one in the own folders of a unit on such a floor. A dangling
  link hides no unit in this way.
- A unit that can't be listed still has its label, if it's at `--depth`. Units that are out of reach
  have none, so they don't make a label ambiguous.
- A dangling link at a level where a building, a floor or a unit could be may be a lost one, so the
  exit code is 1. It's only taken for a lost certificate if it has a kind, and also a year or a dot
  with no space anywhere after it. That dot needn't begin a real extension, so `Gas St.` has one.

### The scope
- `owned`, `no`, `needs`, `from` and `to` are in small letters. A comment's `#` is the line's first
  character, and a `#` alone is refused. `from` or `to` begins a period only before something shaped
  like YYYY-MM-DD, so "permit to operate" is a kind. A kind's colon is left out.
- Spaces at either end of a line's place are dropped. What's left is looked for as it's spelled on
  the disk, and only then as the report prints it, which differs if a name has a control character,
  a direction mark, a byte that isn't UTF-8 or a space at either end. So a place with such a space
  can't be named if another has the same name without it. A printed name that fits two places is
  refused.
- A filing folder, a unit's subfolder, a discounted link and a dangling link aren't places, so a
  scope that names one is refused. Any name inside a place that can't be listed is let off, as is an
  entry that can't be examined and any name inside it. The rest of such a line is still checked.

### Expirations and renewals
- An expiration is listed only for the units that nothing is sure to cover on the next day. If they
  didn't need the kind on its last day, they're also newly required.
- A renewal is taken to be filed and linked like the old certificate. Each is counted by itself, for
  the units that lack sure cover on a required day, from today through the day after `--ahead`, if
  it ends before the first such day. Of several that would help the same units, only the latest is
  listed. A unit that never had a dated certificate has nothing to renew.
