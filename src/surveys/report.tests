// The report's sections, and the exit code.
import server/scenarios { CommandResult, run_command, write_file }
import /src/main { expect_report, run_survey, with_estate, with_sample_estate }

test "the whole report" with scenarios {
  expected = """
    Survey of 2 units, from 2026-01-08 to 2027-01-08:
    KIND       COVERED TODAY  DAYS COVERED  UNCOVERED  UNKNOWN
    gas               1 of 2           683         19       30
    insurance         2 of 2           732          0        0

    Gaps:
    UNIT      KIND  MARK       FROM        TO          DAYS
    mill/1/a  gas   uncovered  2026-03-01  2026-03-10    10
    mill/1/b  gas   unknown    2026-12-01  2026-12-30    30
    mill/1/b  gas   uncovered  2026-12-31  today          9

    Expirations by 2027-04-08:
    LAST DAY    KIND       DOCUMENT                                     UNITS  WHICH
    2027-01-31  insurance  mill/insurance 2025-01-01 to 2027-01-31.pdf      2  mill/1/a, mill/1/b
    2027-03-10  gas        mill/1/a/gas 2026-03-11.pdf                      1  mill/1/a

    Renewals that would cover the most units:
    LAST DAY    KIND       DOCUMENT                                     UNITS  WHICH
    2027-01-31  insurance  mill/insurance 2025-01-01 to 2027-01-31.pdf      2  mill/1/a, mill/1/b
    2026-11-30  gas        mill/1/b/gas 2025-12.pdf                         1  mill/1/b
    2027-03-10  gas        mill/1/a/gas 2026-03-11.pdf                      1  mill/1/a

    Files to check:
    FILE                         REMARK
    mill/1/b/gas 2025-12.pdf     partly in doubt: its date could be more than one day
    mill/1/b/gas 2026-12-01.pdf  discounted: the file is empty

    """
  with_sample_estate(() => {
    expect run_survey() == CommandResult { exit_code: 1, stdout: expected }
  })
}

test "a full report shows the ignored files, and the documents that aren't too old to matter"
    with scenarios {
  expected = """
    mill/lease.pdf               ignored: it names no required kind

    Documents:
    UNIT      KIND       COVERS                    DOCUMENT                                     ROUTE
    mill/1/a  gas        2026-03-11 to 2027-03-10  mill/1/a/gas 2026-03-11.pdf                  filed here
    mill/1/a  insurance  2025-01-01 to 2027-01-31  mill/insurance 2025-01-01 to 2027-01-31.pdf  inherited
    """
  with_sample_estate(() => {
    write_file("estate/mill/lease.pdf", "%PDF")
    expect run_command("kinds estate").stdout.contains("Ignored 1 file that names no required kind")
    expect run_command("kinds estate --since 2026-03-01 --full").stdout.contains(expected)
  })
}

test "a shortened list says how much it leaves out" with scenarios {
  with_sample_estate(() => {
    for unit in 0..9 {
      write_file("estate/mill/2/{unit}/gas 2020-01-01.pdf", "%PDF")
    }

    short = run_survey().stdout
    expect short.contains("most units (10 of 12):") and short.contains("mill/2/0 and 8 more\n")
    full = run_survey("--full").stdout
    expect full.contains("most units:") and full.contains("mill/2/7, mill/2/8\n")
  })
}

test "documents that begin on one day are listed from the top down, label or not" with scenarios {
  files = ["gas unit A", "Mill/gas 1 unit A", "Mill/gas 2", "Mill/1/gas", "Mill/1/A/gas"]
  with_sample_estate(() => {
    for file in files { write_file("other/{file}", "%PDF") }
    report = run_command("kinds other --full").stdout
    rows = (report.cut_text("Documents:\n").1 else "").lines()
    expect rows.size == files.size + 1
    for at, file in files { expect rows[at + 1].contains("  {file}  ") }
  })
}

test "past gaps don't change the exit code, but a doubt about today does" with scenarios {
  with_sample_estate(() => {
    expect run_command("kinds estate --today 2026-11-30").exit_code == 0
    expect run_command("kinds estate --today 2026-12-01").exit_code == 1
  })
}

test "the options set the days and the depth, for terms in days, weeks and months" with scenarios {
  files = [
    "Mill/alarm 2027-02-21.pdf",
    "Mill/A/old/lift 2027-01-31.pdf",
    "Mill/A/water expires 2027-03-07.pdf",
  ]
  stdout = """
    Survey of 1 unit, from 2027-02-01 to 2027-03-01:
    KIND   COVERED TODAY  DAYS COVERED  UNCOVERED  UNKNOWN
    alarm         1 of 1             9         20        0
    lift          0 of 1            28          1        0
    water         1 of 1            24          5        0

    Gaps:
    UNIT    KIND   MARK       FROM        TO          DAYS
    Mill/A  alarm  uncovered  2027-02-01  2027-02-20    20
    Mill/A  lift   uncovered  2027-03-01  today          1
    Mill/A  water  uncovered  2027-02-01  2027-02-05     5

    Expirations by 2027-03-06:
    LAST DAY    KIND   DOCUMENT                   UNITS  WHICH
    2027-03-06  alarm  Mill/alarm 2027-02-21.pdf      1  Mill/A

    Renewals that would cover the most units:
    LAST DAY    KIND   DOCUMENT                        UNITS  WHICH
    2027-02-28  lift   Mill/A/old/lift 2027-01-31.pdf      1  Mill/A
    2027-03-06  alarm  Mill/alarm 2027-02-21.pdf           1  Mill/A

    Files to check: none

    """
  with_estate("alarm: 2 weeks\nlift: 1 month\nwater: 30 days", files, () => {
    expect run_command("kinds estate --today 2027-03-01 --since 2027-02-01 --ahead 5 --depth 2")
      == CommandResult { exit_code: 1, stdout }
  })
}

test "ten renewals are shown, and the one for the most units is first" with scenarios {
  files = [
    "Mill/1/A/gas 2026-01-01 to 2027-02-01.pdf",
    "Mill/1/B/gas 2026-01-01 to 2027-02-02.pdf",
    "Mill/1/C/gas 2026-01-01 to 2027-02-03.pdf",
    "Mill/1/D/gas 2026-01-01 to 2027-02-04.pdf",
    "Mill/1/E/gas 2026-01-01 to 2027-02-05.pdf",
    "Mill/1/F/gas 2026-01-01 to 2027-02-06.pdf",
    "Mill/1/G/gas 2026-01-01 to 2027-02-07.pdf",
    "Mill/1/H/gas 2026-01-01 to 2027-02-08.pdf",
    "Mill/1/I/gas 2026-01-01 to 2027-02-09.pdf",
    "Mill/1/J/gas 2026-01-01 to 2027-02-10.pdf",
    "Mill/1/K/gas 2026-01-01 to 2027-02-11.pdf",
    "Mill/insurance 2026-01-01 to 2027-03-31.pdf",
  ]
  stdout = """
    Survey of 11 units, from 2026-01-08 to 2027-01-08:
    KIND       COVERED TODAY  DAYS COVERED  UNCOVERED  UNKNOWN
    gas             11 of 11         4,026          0        0
    insurance       11 of 11         4,026          0        0

    Gaps: none

    Expirations by 2027-04-08:
    LAST DAY    KIND       DOCUMENT                                     UNITS  WHICH
    2027-02-01  gas        Mill/1/A/gas 2026-01-01 to 2027-02-01.pdf        1  Mill/1/A
    2027-02-02  gas        Mill/1/B/gas 2026-01-01 to 2027-02-02.pdf        1  Mill/1/B
    2027-02-03  gas        Mill/1/C/gas 2026-01-01 to 2027-02-03.pdf        1  Mill/1/C
    2027-02-04  gas        Mill/1/D/gas 2026-01-01 to 2027-02-04.pdf        1  Mill/1/D
    2027-02-05  gas        Mill/1/E/gas 2026-01-01 to 2027-02-05.pdf        1  Mill/1/E
    2027-02-06  gas        Mill/1/F/gas 2026-01-01 to 2027-02-06.pdf        1  Mill/1/F
    2027-02-07  gas        Mill/1/G/gas 2026-01-01 to 2027-02-07.pdf        1  Mill/1/G
    2027-02-08  gas        Mill/1/H/gas 2026-01-01 to 2027-02-08.pdf        1  Mill/1/H
    2027-02-09  gas        Mill/1/I/gas 2026-01-01 to 2027-02-09.pdf        1  Mill/1/I
    2027-02-10  gas        Mill/1/J/gas 2026-01-01 to 2027-02-10.pdf        1  Mill/1/J
    2027-02-11  gas        Mill/1/K/gas 2026-01-01 to 2027-02-11.pdf        1  Mill/1/K
    2027-03-31  insurance  Mill/insurance 2026-01-01 to 2027-03-31.pdf     11  Mill/1/A, Mill/1/B, Mill/1/C and 8 more

    Renewals that would cover the most units (10 of 12):
    LAST DAY    KIND       DOCUMENT                                     UNITS  WHICH
    2027-03-31  insurance  Mill/insurance 2026-01-01 to 2027-03-31.pdf     11  Mill/1/A, Mill/1/B, Mill/1/C and 8 more
    2027-02-01  gas        Mill/1/A/gas 2026-01-01 to 2027-02-01.pdf        1  Mill/1/A
    2027-02-02  gas        Mill/1/B/gas 2026-01-01 to 2027-02-02.pdf        1  Mill/1/B
    2027-02-03  gas        Mill/1/C/gas 2026-01-01 to 2027-02-03.pdf        1  Mill/1/C
    2027-02-04  gas        Mill/1/D/gas 2026-01-01 to 2027-02-04.pdf        1  Mill/1/D
    2027-02-05  gas        Mill/1/E/gas 2026-01-01 to 2027-02-05.pdf        1  Mill/1/E
    2027-02-06  gas        Mill/1/F/gas 2026-01-01 to 2027-02-06.pdf        1  Mill/1/F
    2027-02-07  gas        Mill/1/G/gas 2026-01-01 to 2027-02-07.pdf        1  Mill/1/G
    2027-02-08  gas        Mill/1/H/gas 2026-01-01 to 2027-02-08.pdf        1  Mill/1/H
    2027-02-09  gas        Mill/1/I/gas 2026-01-01 to 2027-02-09.pdf        1  Mill/1/I

    Files to check: none

    """
  expect_report("gas: 12 months\ninsurance: 1 year", files, 0, stdout)
}
