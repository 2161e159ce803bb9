// Where and when each kind is required.
import server/scenarios { run_command }
import /src/main { expect_report, refused, run_survey, with_sample_estate }

test "a day that isn't required is only counted as that, and splits a gap" with scenarios {
  expected = """
    Survey of 2 units, from 2026-01-08 to 2027-01-08:
    KIND       COVERED TODAY  DAYS COVERED  UNCOVERED  UNKNOWN  NOT REQUIRED
    gas               1 of 1           683         16       30             3
    insurance         2 of 2           732          0        0             0

    Gaps:
    UNIT      KIND  MARK       FROM        TO          DAYS
    mill/1/a  gas   uncovered  2026-03-01  2026-03-03     3
    mill/1/a  gas   uncovered  2026-03-06  2026-03-10     5
    mill/1/b  gas   unknown    2026-12-01  2026-12-30    30
    mill/1/b  gas   uncovered  2026-12-31  2027-01-07     8

    """
  with_sample_estate(() => {
    outcome = run_survey(scope: """
      mill/1/a: no gas from 2026-03-04 to 2026-03-05
      mill/1/b: no gas from 2027-01-08
      mill: owned to 2026-12-09
      mill: owned from 2026-12-10
      """)
    expect outcome.stdout.starts_with(expected) and outcome.exit_code == 0
  })
}

test "a deeper needs overrides the estate's no" with scenarios {
  lines = """
    Tower: needs lift
    .: no lift
    Mill/1/B: no gas
    """
  files = [
    "Mill/1/A/gas 2026-01-01 to 2027-12-31.pdf",
    "Mill/1/B/.keep",
    "Tower/1/A/.keep",
    "Tower/gas 2026-01-01 to 2027-12-31.pdf",
    "Tower/lift 2026-01-01 to 2027-06-30.pdf",
  ]
  stdout = """
    Survey of 3 units, from 2026-01-08 to 2027-01-08:
    KIND        COVERED TODAY  DAYS COVERED  UNCOVERED  UNKNOWN  NOT REQUIRED
    gas safety         2 of 2           732          0        0           366
    lift               1 of 1           366          0        0           732

    Gaps: none

    Expirations by 2027-04-08: none

    Newly required by 2027-04-08, without cover: none

    Renewals that would cover the most units: none

    Files to check: none

    """
  listed = "gas safety, gas, cp12: 12 months\nlift: 6 months"
  expect_report(listed, files, 0, stdout, scope: lines)
}

test "a building needs nothing before it's bought or after it's sold" with scenarios {
  lines = """
    Mill: owned from 2026-06-01

    Shed: owned from 2019-03-01 to 2026-09-30
    """
  files = [
    "Mill/1/A/.keep",
    "Mill/1/B/.keep",
    "Shed/1/A/.keep",
    "Mill/insurance 2026-06-15.pdf",
    "Shed/insurance 2025-09-01.pdf",
  ]
  stdout = """
    Survey of 3 units, from 2026-01-08 to 2027-01-08:
    KIND       COVERED TODAY  DAYS COVERED  UNCOVERED  UNKNOWN  NOT REQUIRED
    insurance         2 of 2           652         58        0           388

    Gaps:
    UNIT      KIND       MARK       FROM        TO          DAYS
    Mill/1/A  insurance  uncovered  2026-06-01  2026-06-14    14
    Mill/1/B  insurance  uncovered  2026-06-01  2026-06-14    14
    Shed/1/A  insurance  uncovered  2026-09-01  2026-09-30    30

    Expirations by 2027-04-08: none

    Newly required by 2027-04-08, without cover: none

    Renewals that would cover the most units: none

    Files to check: none

    """
  listed = "insurance: 1 year"
  expect_report(listed, files, 0, stdout, scope: lines)
}

test "needs wins over no at one place, whatever the kind is called" with scenarios {
  lines = """
    Mill: no CP12 from 2026-03-01 to 2026-08-31
    Mill/1/B: needs gas from 2026-05-01 to 2026-05-31
    Mill/1/B: no Gas-Safety from 2026-05-21 to 2026-09-30
    """
  files = ["Mill/1/A/gas.pdf", "Mill/1/B/.keep"]
  stdout = """
    Survey of 2 units, from 2026-01-08 to 2027-01-08:
    KIND        COVERED TODAY  DAYS COVERED  UNCOVERED  UNKNOWN  NOT REQUIRED
    gas safety         0 of 2             0        183      182           367

    Gaps:
    UNIT      KIND        MARK       FROM        TO          DAYS
    Mill/1/A  gas safety  unknown    2026-01-08  2026-02-28    52
    Mill/1/A  gas safety  unknown    2026-09-01  today        130
    Mill/1/B  gas safety  uncovered  2026-01-08  2026-02-28    52
    Mill/1/B  gas safety  uncovered  2026-05-01  2026-05-31    31
    Mill/1/B  gas safety  uncovered  2026-10-01  today        100

    Expirations by 2027-04-08: none

    Newly required by 2027-04-08, without cover: none

    Renewals that would cover the most units: none

    Files to check:
    FILE              REMARK
    Mill/1/A/gas.pdf  in doubt: no period can be read from its name

    """
  listed = "gas safety, gas, cp12: 12 months"
  expect_report(listed, files, 1, stdout, scope: lines)
}

test "a unit's own owned lines replace its building's" with scenarios {
  lines = """
    # Sold: one unit went later, and was bought back.
    Mill: owned to 2026-03-31
    Mill/1/Unit #1: needs permit to operate
    Mill/1/Unit #2: owned to 2026-06-30
    Mill/1/Unit #2: owned from 2026-12-01
    """
  files = [
    "permit to operate 2025-03-01.pdf",
    "Mill/1/Unit #1/.keep",
    "Mill/1/Unit #2/.keep",
    "Millbank/1/A/.keep",
  ]
  stdout = """
    Survey of 3 units, from 2026-01-08 to 2027-01-08:
    KIND               COVERED TODAY  DAYS COVERED  UNCOVERED  UNKNOWN  NOT REQUIRED
    permit to operate         0 of 2           156        506        0           436

    Gaps:
    UNIT            KIND               MARK       FROM        TO          DAYS
    Mill/1/Unit #1  permit to operate  uncovered  2026-03-01  2026-03-31    31
    Mill/1/Unit #2  permit to operate  uncovered  2026-03-01  2026-06-30   122
    Mill/1/Unit #2  permit to operate  uncovered  2026-12-01  today         39
    Millbank/1/A    permit to operate  uncovered  2026-03-01  today        314

    Expirations by 2027-04-08: none

    Newly required by 2027-04-08, without cover: none

    Renewals that would cover the most units:
    LAST DAY    KIND               DOCUMENT                          UNITS  WHICH
    2026-02-28  permit to operate  permit to operate 2025-03-01.pdf      2  Mill/1/Unit #2, Millbank/1/A

    Files to check: none

    """
  listed = "permit to operate: 1 year"
  expect_report(listed, files, 1, stdout, scope: lines)
}

test "an expiration matters only where the next day is required" with scenarios {
  lines = """
    Mill/1/B: owned to 2027-01-31
    Mill/1/C: owned to 2027-02-01
    Mill/1/D: no insurance from 2027-02-01 to 2027-02-28
    """
  files = [
    "Mill/insurance 2026-01-01 to 2027-01-31.pdf",
    "Mill/1/A/.keep",
    "Mill/1/B/.keep",
    "Mill/1/C/.keep",
    "Mill/1/D/.keep",
  ]
  stdout = """
    Survey of 4 units, from 2026-01-08 to 2027-01-08:
    KIND       COVERED TODAY  DAYS COVERED  UNCOVERED  UNKNOWN  NOT REQUIRED
    insurance         4 of 4         1,464          0        0             0

    Gaps: none

    Expirations by 2027-04-08:
    LAST DAY    KIND       DOCUMENT                                     UNITS  WHICH
    2027-01-31  insurance  Mill/insurance 2026-01-01 to 2027-01-31.pdf      2  Mill/1/A, Mill/1/C

    Newly required by 2027-04-08, without cover:
    FIRST DAY   KIND       UNITS  WHICH
    2027-03-01  insurance      1  Mill/1/D

    Renewals that would cover the most units:
    LAST DAY    KIND       DOCUMENT                                     UNITS  WHICH
    2027-01-31  insurance  Mill/insurance 2026-01-01 to 2027-01-31.pdf      3  Mill/1/A, Mill/1/C, Mill/1/D

    Files to check: none

    """
  listed = "insurance: 1 year"
  expect_report(listed, files, 0, stdout, scope: lines)
}

test "a building that's about to be bought is warned of" with scenarios {
  lines = """
    Wharf: owned from 2027-04-08
    Yard: owned from 2027-04-09
    Wharf/2: no lift, gas
    Wharf/1: no lift
    """
  files = [
    "Wharf/1/A/gas 2026-12-01.pdf",
    "Wharf/1/B/.keep",
    "Wharf/1/C/.keep",
    "Wharf/2/D/.keep",
    "Wharf/2/E/.keep",
    "Yard/1/A/.keep",
  ]
  stdout = """
    Survey of 6 units, from 2026-01-08 to 2027-01-08:
    KIND        COVERED TODAY  DAYS COVERED  UNCOVERED  UNKNOWN  NOT REQUIRED
    insurance          0 of 0             0          0        0         2,196
    gas safety         0 of 0             0          0        0         2,196
    lift               0 of 0             0          0        0         2,196

    Gaps: none

    Expirations by 2027-04-08: none

    Newly required by 2027-04-08, without cover:
    FIRST DAY   KIND        UNITS  WHICH
    2027-04-08  insurance       5  Wharf/1/A, Wharf/1/B, Wharf/1/C and 2 more
    2027-04-08  gas safety      2  Wharf/1/B, Wharf/1/C

    Renewals that would cover the most units: none

    Files to check: none

    """
  listed = "insurance: 1 year\ngas safety, gas, cp12: 12 months\nlift: 6 months"
  expect_report(listed, files, 0, stdout, scope: lines)
}

test "a scope that can't be used says why" with scenarios {
  with_sample_estate(() => {
    expect run_command("kinds estate --scope gone") == refused("gone: no such file or folder")
    expect run_survey(scope: ".: no gas\nMill: needs gas")
      == refused("scope: line 2: no building, floor or unit has this name")
    expect run_survey(
      scope: "# The boiler was out.\n\nmill: no gas from 2026-09-01 to 2026-03-01\nmill: no lift"
    ) == refused("scope: line 3: the period ends before it begins")
  })
}
