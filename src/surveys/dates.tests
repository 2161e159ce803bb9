// Which days a name's dates cover.
import server/scenarios
import /src/main { expect_report }

test "an end date, or the day that a policy lapsed, is its last day" with scenarios {
  expected = """
    Survey of 1 unit, from 2026-01-08 to 2027-01-08:
    KIND       COVERED TODAY  DAYS COVERED  UNCOVERED  UNKNOWN
    insurance         0 of 1            83        283        0

    Gaps:
    UNIT      KIND       MARK       FROM        TO     DAYS
    Mill/1/A  insurance  uncovered  2026-04-01  today   283

    Expirations by 2027-04-08: none

    Renewals that would cover the most units:
    LAST DAY    KIND       DOCUMENT                                UNITS  WHICH
    2026-03-31  insurance  Mill/insurance end date 2026-03-31.pdf      1  Mill/1/A

    Files to check: none

    """
  files = ["Mill/insurance end date 2026-03-31.pdf", "Mill/1/A/insurance lapsed 2026-02-28.pdf"]
  expect_report("insurance: 1 year", files, 1, expected)
}

test "a start date and an end date give the period" with scenarios {
  expected = """
    Survey of 1 unit, from 2026-01-08 to 2027-01-08:
    KIND       COVERED TODAY  DAYS COVERED  UNCOVERED  UNKNOWN
    insurance         1 of 1           366          0        0

    Gaps: none

    Expirations by 2027-04-08:
    LAST DAY    KIND       DOCUMENT                                                          UNITS  WHICH
    2027-01-31  insurance  Mill/1/A/insurance start date 2026-01-01 END DATE 2027-01-31.pdf      1  Mill/1/A

    Renewals that would cover the most units:
    LAST DAY    KIND       DOCUMENT                                                          UNITS  WHICH
    2027-01-31  insurance  Mill/1/A/insurance start date 2026-01-01 END DATE 2027-01-31.pdf      1  Mill/1/A

    Files to check: none

    """
  files = ["Mill/1/A/insurance start date 2026-01-01 END DATE 2027-01-31.pdf"]
  expect_report("insurance: 1 year", files, 0, expected)
}

test "a date that could be either end of a policy leaves it unknown" with scenarios {
  expected = """
    Survey of 3 units, from 2026-01-08 to 2027-01-08:
    KIND       COVERED TODAY  DAYS COVERED  UNCOVERED  UNKNOWN
    insurance         1 of 3           284         82      732

    Gaps:
    UNIT      KIND       MARK       FROM        TO          DAYS
    Mill/1/A  insurance  unknown    2026-01-08  today        366
    Mill/1/B  insurance  unknown    2026-01-08  today        366
    Mill/1/C  insurance  uncovered  2026-01-08  2026-03-30    82

    Expirations by 2027-04-08:
    LAST DAY    KIND       DOCUMENT                                          UNITS  WHICH
    2027-03-30  insurance  Mill/1/C/insurance West End House 2026-03-31.pdf      1  Mill/1/C

    Renewals that would cover the most units:
    LAST DAY    KIND       DOCUMENT                                          UNITS  WHICH
    2027-03-30  insurance  Mill/1/C/insurance West End House 2026-03-31.pdf      1  Mill/1/C

    Files to check:
    FILE                                            REMARK
    Mill/1/A/insurance year end 2026-03-31.pdf      in doubt: no period can be read from its name
    Mill/1/B/insurance renewal date 2026-04-01.pdf  in doubt: no period can be read from its name

    """
  files = [
    "Mill/1/A/insurance year end 2026-03-31.pdf",
    "Mill/1/B/insurance renewal date 2026-04-01.pdf",
    "Mill/1/C/insurance West End House 2026-03-31.pdf",
  ]
  expect_report("insurance: 1 year", files, 1, expected)
}

test "a policy that's valid to the 31st ends on that day" with scenarios {
  expected = """
    Survey of 2 units, from 2026-01-08 to 2027-01-08:
    KIND       COVERED TODAY  DAYS COVERED  UNCOVERED  UNKNOWN
    insurance         1 of 2           366        366        0

    Gaps:
    UNIT      KIND       MARK       FROM        TO          DAYS
    Mill/1/A  insurance  uncovered  2026-04-01  today        283
    Mill/1/B  insurance  uncovered  2026-01-08  2026-03-31    83

    Expirations by 2027-04-08:
    LAST DAY    KIND       DOCUMENT                                                               UNITS  WHICH
    2027-03-31  insurance  Mill/1/B/insurance from the 1st April 2026 to the 31st March 2027.pdf      1  Mill/1/B

    Renewals that would cover the most units:
    LAST DAY    KIND       DOCUMENT                                                               UNITS  WHICH
    2026-03-31  insurance  Mill/1/A/insurance valid to the 31st March 2026.pdf                        1  Mill/1/A
    2027-03-31  insurance  Mill/1/B/insurance from the 1st April 2026 to the 31st March 2027.pdf      1  Mill/1/B

    Files to check: none

    """
  files = [
    "Mill/1/A/insurance valid to the 31st March 2026.pdf",
    "Mill/1/B/insurance from the 1st April 2026 to the 31st March 2027.pdf",
  ]
  expect_report("insurance: 1 year", files, 1, expected)
}

test "a to that's apart from its date leaves a name unclear, unless it's in a range"
    with scenarios {
  expected = """
    Survey of 4 units, from 2026-01-08 to 2027-01-08:
    KIND       COVERED TODAY  DAYS COVERED  UNCOVERED  UNKNOWN
    insurance         2 of 4           588        144      732

    Gaps:
    UNIT      KIND       MARK       FROM        TO          DAYS
    Mill/1/A  insurance  unknown    2026-01-08  today        366
    Mill/1/B  insurance  unknown    2026-01-08  today        366
    Mill/1/D  insurance  uncovered  2026-01-08  2026-05-31   144

    Expirations by 2027-04-08: none

    Renewals that would cover the most units: none

    Files to check:
    FILE                                                   REMARK
    Mill/1/A/insurance up to and including 2026-03-31.pdf  in doubt: no period can be read from its name
    Mill/1/B/insurance to midnight 31 March 2026.pdf       in doubt: no period can be read from its name

    """
  files = [
    "Mill/1/A/insurance up to and including 2026-03-31.pdf",
    "Mill/1/B/insurance to midnight 31 March 2026.pdf",
    "Mill/1/C/insurance units 1A to 1D 2026-01-01 to 2027-12-31.pdf",
    "Mill/1/D/insurance units A to D 2026-06-01.pdf",
  ]
  expect_report("insurance: 1 year", files, 1, expected)
}

test "a range before a month isn't an expiry" with scenarios {
  files = [
    "Mill/1/A/gas units 1 to 12, January 2027.pdf",
    "Mill/1/B/gas 10th to 31st January 2027.pdf",
    "Mill/1/C/gas 4 to 13.03.2025.pdf",
  ]
  stdout = """
    Survey of 3 units, from 2026-01-08 to 2027-01-08:
    KIND  COVERED TODAY  DAYS COVERED  UNCOVERED  UNKNOWN
    gas          0 of 3             0          9    1,089

    Gaps:
    UNIT      KIND  MARK       FROM        TO          DAYS
    Mill/1/A  gas   unknown    2026-01-08  today        366
    Mill/1/B  gas   unknown    2026-01-08  today        366
    Mill/1/C  gas   unknown    2026-01-08  2026-12-30   357
    Mill/1/C  gas   uncovered  2026-12-31  today          9

    Expirations by 2027-04-08: none

    Renewals that would cover the most units: none

    Files to check:
    FILE                                          REMARK
    Mill/1/A/gas units 1 to 12, January 2027.pdf  in doubt: no period can be read from its name
    Mill/1/B/gas 10th to 31st January 2027.pdf    in doubt: no period can be read from its name
    Mill/1/C/gas 4 to 13.03.2025.pdf              in doubt: no period can be read from its name

    """
  expect_report("gas: 12 months", files, 1, stdout)
}

test "a to still marks an end after a date or a word, or before a year" with scenarios {
  files = [
    "Mill/1/11/gas flat 11 to 2027-06-30.pdf",
    "Mill/1/12/gas flat 12 valid to 30 June 2027.pdf",
    "Mill/1/13/gas 1 April 2026 to 30 June 2027.pdf",
    "Mill/1/14/gas units 1 to 14 2026-06-01.pdf",
  ]
  stdout = """
    Survey of 4 units, from 2026-01-08 to 2027-01-08:
    KIND  COVERED TODAY  DAYS COVERED  UNCOVERED  UNKNOWN
    gas          4 of 4           889        575        0

    Gaps:
    UNIT       KIND  MARK       FROM        TO          DAYS
    Mill/1/11  gas   uncovered  2026-01-08  2026-06-30   174
    Mill/1/12  gas   uncovered  2026-01-08  2026-06-30   174
    Mill/1/13  gas   uncovered  2026-01-08  2026-03-31    83
    Mill/1/14  gas   uncovered  2026-01-08  2026-05-31   144

    Expirations by 2027-04-08: none

    Renewals that would cover the most units: none

    Files to check: none

    """
  expect_report("gas: 12 months", files, 0, stdout)
}

test "a date with a short year leaves every day unknown that nothing else covers" with scenarios {
  expected = """
    Survey of 4 units, from 2026-01-08 to 2027-01-08:
    KIND  COVERED TODAY  DAYS COVERED  UNCOVERED  UNKNOWN
    gas          2 of 4           444        144      876

    Gaps:
    UNIT      KIND  MARK       FROM        TO          DAYS
    Mill/1/A  gas   unknown    2026-01-08  today        366
    Mill/1/B  gas   unknown    2026-01-08  today        366
    Mill/1/C  gas   unknown    2026-01-08  2026-05-31   144
    Mill/1/D  gas   uncovered  2026-01-08  2026-05-31   144

    Expirations by 2027-04-08: none

    Renewals that would cover the most units: none

    Files to check:
    FILE                                     REMARK
    Mill/1/A/gas 2025-01-01 to 30-06-27.pdf  in doubt: no period can be read from its name
    Mill/1/B/gas 1.4.25 - 31 March 2026.pdf  in doubt: no period can be read from its name
    Mill/1/C/gas 2026-01-01 - 30.6.26.pdf    in doubt: no period can be read from its name

    """
  files = [
    "Mill/1/A/gas 2025-01-01 to 30-06-27.pdf",
    "Mill/1/B/gas 1.4.25 - 31 March 2026.pdf",
    "Mill/1/C/gas 2026-01-01 - 30.6.26.pdf",
    "Mill/1/C/gas 2026-06-01.pdf",
    "Mill/1/D/gas unit 1.04 2026-06-01.pdf",
  ]
  expect_report("gas: 1 year", files, 1, expected)
}

test "a unit's number isn't the day of the month" with scenarios {
  files = ["Mill/1/G30/.keep", "Mill/gas flat G30 January 2026.pdf"]
  stdout = """
    Survey of 1 unit, from 2026-01-08 to 2027-01-08:
    KIND  COVERED TODAY  DAYS COVERED  UNCOVERED  UNKNOWN
    gas          0 of 1           335          0       31

    Gaps:
    UNIT        KIND  MARK     FROM        TO          DAYS
    Mill/1/G30  gas   unknown  2026-01-08  2026-01-30    23
    Mill/1/G30  gas   unknown  2027-01-01  today          8

    Expirations by 2027-04-08: none

    Renewals that would cover the most units:
    LAST DAY    KIND  DOCUMENT                            UNITS  WHICH
    2026-12-31  gas   Mill/gas flat G30 January 2026.pdf      1  Mill/1/G30

    Files to check:
    FILE                                REMARK
    Mill/gas flat G30 January 2026.pdf  partly in doubt: its date could be more than one day

    """
  expect_report("gas: 12 months", files, 1, stdout)
}

test "a label is a whole date, or no part of one" with scenarios {
  files = [
    "Mill/1/30/gas_flat_30_01_2026.pdf",
    "Mill/1/A/gas heating unit 2026-06-01.pdf",
    "Mill/1/Suite 2010/gas suite 2010.pdf",
  ]
  stdout = """
    Survey of 3 units, from 2026-01-08 to 2027-01-08:
    KIND  COVERED TODAY  DAYS COVERED  UNCOVERED  UNKNOWN
    gas          1 of 3           222        144      732

    Gaps:
    UNIT               KIND  MARK       FROM        TO          DAYS
    Mill/1/30          gas   unknown    2026-01-08  today        366
    Mill/1/A           gas   uncovered  2026-01-08  2026-05-31   144
    Mill/1/Suite 2010  gas   unknown    2026-01-08  today        366

    Expirations by 2027-04-08: none

    Renewals that would cover the most units: none

    Files to check:
    FILE                                  REMARK
    Mill/1/30/gas_flat_30_01_2026.pdf     in doubt: no period can be read from its name
    Mill/1/Suite 2010/gas suite 2010.pdf  in doubt: no period can be read from its name

    """
  expect_report("gas: 12 months", files, 1, stdout)
}

test "a date that can be read in two orders covers the days that both readings do" with scenarios {
  files = ["Mill/1/A/gas 05-06-2026.pdf"]
  stdout = """
    Survey of 1 unit, from 2026-01-08 to 2027-01-08:
    KIND  COVERED TODAY  DAYS COVERED  UNCOVERED  UNKNOWN
    gas          1 of 1           218        118       30

    Gaps:
    UNIT      KIND  MARK       FROM        TO          DAYS
    Mill/1/A  gas   uncovered  2026-01-08  2026-05-05   118
    Mill/1/A  gas   unknown    2026-05-06  2026-06-04    30

    Expirations by 2027-04-08: none

    Renewals that would cover the most units: none

    Files to check:
    FILE                         REMARK
    Mill/1/A/gas 05-06-2026.pdf  partly in doubt: its date could be more than one day

    """
  expect_report("gas: 12 months", files, 0, stdout)
}

test "a date that doesn't exist in the given order is unclear" with scenarios {
  files = ["Mill/1/A/gas 05-06-2026.pdf", "Mill/1/B/gas 14-06-2026.pdf"]
  stdout = """
    Survey of 2 units, from 2026-01-08 to 2027-01-08:
    KIND  COVERED TODAY  DAYS COVERED  UNCOVERED  UNKNOWN
    gas          1 of 2           248        118      366

    Gaps:
    UNIT      KIND  MARK       FROM        TO          DAYS
    Mill/1/A  gas   uncovered  2026-01-08  2026-05-05   118
    Mill/1/B  gas   unknown    2026-01-08  today        366

    Expirations by 2027-04-08: none

    Renewals that would cover the most units: none

    Files to check:
    FILE                         REMARK
    Mill/1/B/gas 14-06-2026.pdf  in doubt: no period can be read from its name

    """
  expect_report("gas: 12 months", files, 1, stdout, "--dates month-first")
}
