# Reviews

## 2027-01-08, at c087299

I read all the code, and ran the built program on about 100 small estates: labels at each level,
in filing folders and behind each kind of link, unit numbers beside dates, loops of links, a folder
that can't be examined, a copy of an estate inside a unit, odd bytes, Windows text files, the
calendar's ends and the report piped back in. 180,000 random names caused no panic. I also timed
estates of up to 10,000 units. I ran as root, so I didn't try a folder that permissions close.

Below, the list of kinds is `gas: 12 months`, the option `--today 2027-01-08` is given, and every
file has something in it.

### Bugs, worst first

**1. A unit's number is taken for part of the date, which gives a false all clear.**
- Input: the unit `Mill/1/G30`, and the file `Mill/gas flat G30 January 2026.pdf`. It's the same if
  the file is in the unit's own folder.
- Right answer: the name gives only a month, so the certificate may have run out on 2026-12-31.
  January 2027 is unknown, the file is listed, and the exit code is 1. That's what flat `30` gets
  from `gas flat 30 January 2026.pdf`. README.md says that a unit's number isn't taken for the day,
  and NOTES.md's rule 2 that no day is covered on a guess.
- What it did: covered 2026-01-30 to 2027-01-29, "Files to check: none", exit code 0. The same `30`
  served as the label and as the day.
- So do `gas unit 1.30 January 2026`, `gas unit 2-30 January 2026` and, for flat 30,
  `gas_flat_30_01_2026`. With `--dates month-first`, `gas_flat_11_01_2026` covers flat 11 from
  2026-11-01 to 2027-10-31.
- A unit's number is taken for the year too. For the unit `Suite 2010`, the undated
  `gas suite 2010.pdf` leaves today uncovered, where rule 2 calls for unknown, as `Suite 2110` gets.
  `gas suite 2010 June 26.pdf` is read as 2010-06-26, with no remark.

**2. A lost building gets the all clear if its name has a kind and ends with a dot.**
- Input: `Mill/1/A/gas 2026-06-01.pdf`, and a dangling link `Gas St. -> /gone` beside `Mill`.
- Right answer: exit code 1, as for `Gas St`, `Gas Street` and `Mill St.`. NOTES.md takes a dangling
  link for a lost certificate only if it has a kind, and a year or an extension. This has neither.
- What it did: listed the link as leading nowhere, and exited with 0. So does `Gas St. No.5`.

**3. Certificates that are kept together take minutes if flat numbers repeat.**
- Input: 100 buildings `B0` to `B99`, each with `Flat 0` to `Flat 99` on ten floors. The top folder's
  `Certificates` has ten years of files for each flat, named like `gas B7 flat 11, 2026-06-01.pdf`.
  Run with `--filing Certificates`.
- Right answer: a report in seconds. The same 100,000 files take 0.6 s if no flat number repeats.
- What it did: took 148 s, for a report of 284 bytes. One building of 10,000 flats whose numbers
  repeat on each floor, with five years of files under the building, took 74 s.

### For the owner to decide

These follow the ticket, README.md or NOTES.md, but could hurt a user. I saw each one.

1. **Should a file be listed if its label matches no unit, or several?** It covers every unit below
   it with no remark, so one inspection still gives the all clear. It takes only a `Flat 1` on each
   floor, a typo such as `flat 111`, or a flat 11 certificate filed under the wrong floor. So does a
   second name for a floor (`Mill/ground -> 1`), or an empty floor `2` in a building with a flat 2.
2. **Should more spellings give a label?** `(flat 11)`, `gas-flat-11`, `Flat11`, `flat no 11`,
   `flat 11.` and `flat 11.pdf.pdf` each cover the whole building, with no remark. So does
   `Mill/Certs/Flat 11/gas 2026-06-01.pdf` with `--filing Certs`, since a folder gives no label.
3. **Should a file that's in one unit and names its neighbor count for the neighbor, or be listed?**
   This is NOTES.md's open question. The ticket gives it to the neighbor "wherever it's filed". It
   counts for neither, and isn't anywhere in the report, even with `--full`. Ordinary words can do
   it: Flat 3 loses its own `EICR consumer unit 1 2026-06-01.pdf` if there's a Flat 1 on its floor.
4. **Is a hard link "a link to a file"?** The ticket says that one counts as before, whatever either
   name says. But a hard link in flat 12 to flat 11's `gas flat 11 2026-06-01.pdf`, with the same
   name, no longer covers flat 12, and isn't listed.
5. **Should a link undo the labels?** `Mill/latest.pdf -> gas flat 11 2026-06-01.pdf` covers all of
   Mill. A unit that links to the building's filing folder is covered by its neighbors' certificates.
   So is a floor with `Mill/2/Certs -> ../Certs`, by those of other floors. If each of 5,000 units
   has such a link to a folder of 5,000 certificates, the survey also takes 4.4 GB.
6. **Should a period's end begin a year of cover, when its start can't be read?** These all cover
   2026-03-31 to 2027-03-30, with no remark: `gas 01042025 - 31.03.2026`, `gas 010425 - 31.03.2026`,
   `gas 04.2025 - 31 March 2026` and `gas 2025 - 31 March 2026`. Likewise `gas 20260101-30062026`
   covers all of 2026.
7. **Should more words mark an end or cast doubt?** With the date 2026-03-31, `gas valid upto`,
   `gas valid before`, `gas overdue`, `gas appointment` and `lease Gas Street` each begin a year of
   cover, with no remark.
8. **Should a lost building with a year in its name withhold the all clear?** A dangling link called
   `2000 Gas Street` is taken for a lost certificate, so the exit code is 0.

## 2027-01-08, at 1a85671

The code is as it was for the review above, whose bugs and questions still stand and aren't
repeated. I read it all, and tried about 200 more estates and command lines: folders closed by
permissions at each level, scopes, lists of kinds, the options, time zones, ranges and typos in
names, what sync tools add to names, buildings that are links, and a building renamed during the
survey. Nothing panicked. I timed 10,000 units with 200 kinds, with ten years of weekly or daily
certificates, and with a shared tree of 2,000 folders. The slowest took 13 s.

The list of kinds, `--today` and the files' contents are as above.

### Bugs, worst first

**1. A range of units before a month is read as an expiry date, so the wrong year is covered.**
- Input: the unit `Mill/1/A`, and the file `Mill/gas units 1 to 12, January 2027.pdf`.
- Right answer: what `gas units A to D, January 2027.pdf` gets. All the days in 2026 are uncovered,
  those in 2027 are unknown, the file is listed, and the exit code is 1. README.md gives
  "units 1 to 4" as a range that marks no end, and NOTES.md's rule 2 covers no day on a guess.
- What it did: covered 2026-01-13 to 2027-01-12, "Files to check: none", exit code 0. That hides a
  gap of almost a year.
- It errs the other way too. `gas units 1 to 12, June 2026.pdf` is said to have run out on
  2026-06-12, and the 210 days since are uncovered, with no remark. It's the same without the comma,
  or with the month in brackets.

**2. A period within one month covers the year before it.**
- Input: `Mill/gas 10th to 31st January 2027.pdf`, with the unit `Mill/1/A`.
- Right answer: exit code 1, since no reading of the name begins before 10 January. It should cover
  just that period, or else be unclear and listed, as `gas 1 January to 31 January 2027.pdf` is.
- What it did: covered 2026-02-01 to 2027-01-31, "Files to check: none", exit code 0.
- `gas 1 to 3 March 2026.pdf` covers 2025-03-04 to 2026-03-03, though README.md has a range of days
  with a dash begin on its last day. NOTES.md doesn't count one number as half a period, but the
  year before is wrong whether the name gives a period or the days of an inspection.

**3. A scope's line excuses the wrong place, if two names differ by a space at either end.**
- Input: the empty unit `Mill/1/A`, the file `Mill /1/A/gas 2026-06-01.pdf` in a second building
  with a space after its name, and the scope `Mill : owned to 2026-06-30`.
- Right answer: the line is for `Mill `, so `Mill/1/A` is uncovered today and the exit code is 1.
  NOTES.md says that a place with a space at either end may be spelled as on the disk, and that the
  disk's spelling wins. Rule 14 lets only a line for a unit or a place above it excuse a day.
- What it did: excused `Mill/1/A` from 2026-07-01, left `Mill /1/A` required, and exited with 0. So
  it does for the units `A` and `A `, and for the buildings `Mill` and ` Mill`.

**4. A floor that can't be listed makes one flat's certificate cover the others.**
- Input: the units `Mill/1/Flat 1`, `Mill/1/Flat 2` and `Mill/2/Flat 3`, the file
  `Mill/gas flat 2 2026-06-01.pdf`, and mode 000 on `Mill/2`, for a caller that it keeps out.
- Right answer: Flat 1 is uncovered, as it is when the floor is open. NOTES.md says that units that
  are out of reach have no label, "so they don't make a label ambiguous". See also rules 2 and 16.
- What it did: "3 of 3" covered today. Flat 1 and the closed floor both lost their gaps from
  2026-06-01. The exit code is still 1, and the floor is listed, but the certificate isn't.

### For the owner to decide

Nothing rules these out, but they could hurt a user. I saw each one.

1. **Should a second `--scope` be refused, or added to the first?** The first is dropped without a
   word. With `lift` as a kind, `--scope a --scope b` gives exit code 0 to a Mill with no lift
   certificate, where `a` says `Mill: needs lift` and `b` says `.: no lift`.
2. **Should a year that disagrees with a name's date cast doubt?** `gas 2019 scanned 2026-12-01`
   covers a year from 2026-12-01, with no remark. So does a sync tool's copy, such as
   `gas 2019 (Ann's conflicted copy 2026-12-01)`. A misspelled month does it too:
   `gas 1 Febuary 2025 - 31 January 2026` covers the year after it ended.
3. **Should a period that's much longer or shorter than its kind's term be heeded or listed?** A
   date stamp makes `gas 2024-03-14_20270108` cover nearly three years, and a typo makes
   `gas 2026-06-01 2062-05-31` cover 36. With `insurance` as a yearly kind,
   `insurance 2026-02-01 30 days` covers a whole year. None has a remark.
4. **Should a shortcut with no kind in its name be in doubt?** `Tower - Shortcut.lnk` beside the
   buildings is just counted as ignored, so the exit code is 0, where a dangling link gives 1. A
   unit with only `Certificates - Shortcut.lnk` is uncovered, and not unknown.
5. **Should more leftovers be discounted?** `gas 2026-06-01.pdf` gives a year of cover, with no
   remark, if its name goes on with ` alias 2`, `.part` or `.crdownload`, or if it's in a unit's
   subfolder called `Failed`, `Invoices`, `Trash` or `RECYCLER`.
6. **Does rule 13 hold in a building that's itself a link?** If `Mill` leads to an outside folder,
   `fav -> Mill/1/A` isn't discounted. A's subfolders become the units `fav/Certs` and `fav/Photos`,
   and a neighbor that links to A loses the certificate in `A/Certs`. Nothing is listed.
7. **Should a flat with a subfolder keep its label in a building with no floors?** With
   `Shed/Flat 1/Photos`, the unit is `Photos`, so `Shed/gas flat 1 2026-06-01.pdf` matches none. It
   covers every flat of Shed, and the exit code is 0.
8. **Should an entry that can't be examined be judged by its name?** It may be a link or a folder,
   whose name wouldn't count. A link `gas 2020-01-01.pdf` to a current certificate in a closed
   folder leaves today uncovered, where rule 2 suggests unknown. It's listed, with exit code 1.
9. **Should a line that's lost in a comment be refused?** For a building called `# 4 High St`, the
   scope's line `# 4 High St: needs gas` does nothing. If lines end with just a carriage return,
   `gas: 12 months # yearly` hides every kind after it. Each gave exit code 0 with a kind uncovered.
