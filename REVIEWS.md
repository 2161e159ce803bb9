# Reviews

## 2027-01-08, at c087299

I read all the code, and ran the built program on about 100 small estates: labels at each level,
in filing folders and behind each kind of link, unit numbers beside dates, loops of links, a folder
that can't be examined, a copy of an estate inside a unit, odd bytes, Windows text files, the
calendar's ends and the report piped back in. 180,000 random names caused no panic. I also timed
estates of up to 10,000 units. I ran as root, so I didn't try a folder that permissions close.

Below, the list of kinds is `gas: 12 months`, the option `--today 2027-01-08` is given, and every
file has something in it.

### Bugs, worst first

**1. A unit's number is taken for part of the date, which gives a false all clear.**
- Input: the unit `Mill/1/G30`, and the file `Mill/gas flat G30 January 2026.pdf`. It's the same if
  the file is in the unit's own folder.
- Right answer: the name gives only a month, so the certificate may have run out on 2026-12-31.
  January 2027 is unknown, the file is listed, and the exit code is 1. That's what flat `30` gets
  from `gas flat 30 January 2026.pdf`. README.md says that a unit's number isn't taken for the day,
  and NOTES.md's rule 2 that no day is covered on a guess.
- What it did: covered 2026-01-30 to 2027-01-29, "Files to check: none", exit code 0. The same `30`
  served as the label and as the day.
- So do `gas unit 1.30 January 2026`, `gas unit 2-30 January 2026` and, for flat 30,
  `gas_flat_30_01_2026`. With `--dates month-first`, `gas_flat_11_01_2026` covers flat 11 from
  2026-11-01 to 2027-10-31.
- A unit's number is taken for the year too. For the unit `Suite 2010`, the undated
  `gas suite 2010.pdf` leaves today uncovered, where rule 2 calls for unknown, as `Suite 2110` gets.
  `gas suite 2010 June 26.pdf` is read as 2010-06-26, with no remark.

**2. A lost building gets the all clear if its name has a kind and ends with a dot.**
- Input: `Mill/1/A/gas 2026-06-01.pdf`, and a dangling link `Gas St. -> /gone` beside `Mill`.
- Right answer: exit code 1, as for `Gas St`, `Gas Street` and `Mill St.`. NOTES.md takes a dangling
  link for a lost certificate only if it has a kind, and a year or an extension. This has neither.
- What it did: listed the link as leading nowhere, and exited with 0. So does `Gas St. No.5`.

**3. Certificates that are kept together take minutes if flat numbers repeat.**
- Input: 100 buildings `B0` to `B99`, each with `Flat 0` to `Flat 99` on ten floors. The top folder's
  `Certificates` has ten years of files for each flat, named like `gas B7 flat 11, 2026-06-01.pdf`.
  Run with `--filing Certificates`.
- Right answer: a report in seconds. The same 100,000 files take 0.6 s if no flat number repeats.
- What it did: took 148 s, for a report of 284 bytes. One building of 10,000 flats whose numbers
  repeat on each floor, with five years of files under the building, took 74 s.

### For the owner to decide

These follow the ticket, README.md or NOTES.md, but could hurt a user. I saw each one.

1. **Should a file be listed if its label matches no unit, or several?** It covers every unit below
   it with no remark, so one inspection still gives the all clear. It takes only a `Flat 1` on each
   floor, a typo such as `flat 111`, or a flat 11 certificate filed under the wrong floor. So does a
   second name for a floor (`Mill/ground -> 1`), or an empty floor `2` in a building with a flat 2.
2. **Should more spellings give a label?** `(flat 11)`, `gas-flat-11`, `Flat11`, `flat no 11`,
   `flat 11.` and `flat 11.pdf.pdf` each cover the whole building, with no remark. So does
   `Mill/Certs/Flat 11/gas 2026-06-01.pdf` with `--filing Certs`, since a folder gives no label.
3. **Should a file that's in one unit and names its neighbor count for the neighbor, or be listed?**
   This is NOTES.md's open question. The ticket gives it to the neighbor "wherever it's filed". It
   counts for neither, and isn't anywhere in the report, even with `--full`. Ordinary words can do
   it: Flat 3 loses its own `EICR consumer unit 1 2026-06-01.pdf` if there's a Flat 1 on its floor.
4. **Is a hard link "a link to a file"?** The ticket says that one counts as before, whatever either
   name says. But a hard link in flat 12 to flat 11's `gas flat 11 2026-06-01.pdf`, with the same
   name, no longer covers flat 12, and isn't listed.
5. **Should a link undo the labels?** `Mill/latest.pdf -> gas flat 11 2026-06-01.pdf` covers all of
   Mill. A unit that links to the building's filing folder is covered by its neighbors' certificates.
   So is a floor with `Mill/2/Certs -> ../Certs`, by those of other floors. If each of 5,000 units
   has such a link to a folder of 5,000 certificates, the survey also takes 4.4 GB.
6. **Should a period's end begin a year of cover, when its start can't be read?** These all cover
   2026-03-31 to 2027-03-30, with no remark: `gas 01042025 - 31.03.2026`, `gas 010425 - 31.03.2026`,
   `gas 04.2025 - 31 March 2026` and `gas 2025 - 31 March 2026`. Likewise `gas 20260101-30062026`
   covers all of 2026.
7. **Should more words mark an end or cast doubt?** With the date 2026-03-31, `gas valid upto`,
   `gas valid before`, `gas overdue`, `gas appointment` and `lease Gas Street` each begin a year of
   cover, with no remark.
8. **Should a lost building with a year in its name withhold the all clear?** A dangling link called
   `2000 Gas Street` is taken for a lost certificate, so the exit code is 0.
