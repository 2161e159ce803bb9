# Notes

## Open questions
- **Which days are required?** The spec doesn't say when a duty begins. Every kind is required of
  every unit, on each day from `--since` (a year ago, unless given) through today. A building that
  was bought later, or that has no gas, shows gaps.
- **Which folders are units?** Those three levels down, as in building/floor/unit. A building or a
  floor that isn't divided is surveyed as one unit, so that it can't go unnoticed.
- **May a link lead out of the surveyed folder?** The spec asks only that it resolves, so it may.
- **Which wins if a name gives a longer period than its kind lasts?** The name does.

## Rules that must always hold
1. Every required day is marked exactly once, as covered, uncovered or unknown.
2. A day is never called covered on a guess, and never called uncovered while a document that
   couldn't be read might cover it.
3. A file's modification time never stands in for a certificate's date.
4. A document filed under one unit covers another only through a link that resolves.
5. An empty file or a dangling shortcut covers nothing.
6. No cover runs out in the days ahead without a warning.
7. The survey changes nothing on the disk.
