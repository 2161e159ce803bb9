// Which units a labeled file counts for, and when it's listed.
import server/scenarios
import /src/main { expect_report }

test "a certificate in a building counts just for the unit that it names" with scenarios {
  files = [
    "Mill/1/A/.keep",
    "Mill/1/B/.keep",
    "Mill/2/C/.keep",
    "Mill/gas unit A 2026-03-14.pdf",
    "Mill/GAS_SUITE_c_2026-06-01.pdf",
  ]
  stdout = """
    Survey of 3 units, from 2026-01-08 to 2027-01-08:
    KIND  COVERED TODAY  DAYS COVERED  UNCOVERED  UNKNOWN
    gas          2 of 3           523        575        0

    Gaps:
    UNIT      KIND  MARK       FROM        TO          DAYS
    Mill/1/A  gas   uncovered  2026-01-08  2026-03-13    65
    Mill/1/B  gas   uncovered  2026-01-08  today        366
    Mill/2/C  gas   uncovered  2026-01-08  2026-05-31   144

    Expirations by 2027-04-08:
    LAST DAY    KIND  DOCUMENT                        UNITS  WHICH
    2027-03-13  gas   Mill/gas unit A 2026-03-14.pdf      1  Mill/1/A

    Renewals that would cover the most units:
    LAST DAY    KIND  DOCUMENT                        UNITS  WHICH
    2027-03-13  gas   Mill/gas unit A 2026-03-14.pdf      1  Mill/1/A

    Files to check: none

    """
  expect_report("gas: 12 months", files, 1, stdout)
}

test "a label is looked for on the nearest floor" with scenarios {
  files = [
    "Mill/1/A/.keep",
    "Mill/1/B/.keep",
    "Mill/2/A/.keep",
    "Mill/1/gas unit A 2026-03-14.pdf",
    "Mill/2/B/gas unit B 2026-06-01.pdf",
  ]
  stdout = """
    Survey of 4 units, from 2026-01-08 to 2027-01-08:
    KIND  COVERED TODAY  DAYS COVERED  UNCOVERED  UNKNOWN
    gas          2 of 4           523        941        0

    Gaps:
    UNIT      KIND  MARK       FROM        TO          DAYS
    Mill/1/A  gas   uncovered  2026-01-08  2026-03-13    65
    Mill/1/B  gas   uncovered  2026-01-08  today        366
    Mill/2/A  gas   uncovered  2026-01-08  today        366
    Mill/2/B  gas   uncovered  2026-01-08  2026-05-31   144

    Expirations by 2027-04-08:
    LAST DAY    KIND  DOCUMENT                          UNITS  WHICH
    2027-03-13  gas   Mill/1/gas unit A 2026-03-14.pdf      1  Mill/1/A

    Renewals that would cover the most units:
    LAST DAY    KIND  DOCUMENT                          UNITS  WHICH
    2027-03-13  gas   Mill/1/gas unit A 2026-03-14.pdf      1  Mill/1/A

    Files to check: none

    """
  expect_report("gas: 12 months", files, 1, stdout)
}

test "a label is a whole piece of a name, in a filing folder or at the top" with scenarios {
  files = [
    "Mill/1/1.04/.keep",
    "Mill/1/Flat 14/.keep",
    "Mill/1/Flat 4/.keep",
    "Mill/1/Unit 2B Acme/.keep",
    "Mill/Certificates/gas Flat_2b, 2026-03-14.pdf",
    "Mill/Certificates/old/gas 2026-06-01 unit 4.pdf",
    "gas unit 1.04 2026-06-01.pdf",
  ]
  stdout = """
    Survey of 4 units, from 2026-01-08 to 2027-01-08:
    KIND  COVERED TODAY  DAYS COVERED  UNCOVERED  UNKNOWN
    gas          3 of 4           745        719        0

    Gaps:
    UNIT                 KIND  MARK       FROM        TO          DAYS
    Mill/1/1.04          gas   uncovered  2026-01-08  2026-05-31   144
    Mill/1/Flat 14       gas   uncovered  2026-01-08  today        366
    Mill/1/Flat 4        gas   uncovered  2026-01-08  2026-05-31   144
    Mill/1/Unit 2B Acme  gas   uncovered  2026-01-08  2026-03-13    65

    Expirations by 2027-04-08:
    LAST DAY    KIND  DOCUMENT                                       UNITS  WHICH
    2027-03-13  gas   Mill/Certificates/gas Flat_2b, 2026-03-14.pdf      1  Mill/1/Unit 2B Acme

    Renewals that would cover the most units:
    LAST DAY    KIND  DOCUMENT                                       UNITS  WHICH
    2027-03-13  gas   Mill/Certificates/gas Flat_2b, 2026-03-14.pdf      1  Mill/1/Unit 2B Acme

    Files to check: none

    """
  expect_report("gas: 12 months", files, 1, stdout, "--filing Certificates")
}

test "a doubted file leaves days unknown just for the unit that it names" with scenarios {
  files = ["Mill/1/A/.keep", "Mill/1/B/.keep", "Mill/gas invoice unit A 2026-03-14.pdf"]
  stdout = """
    Survey of 2 units, from 2026-01-08 to 2027-01-08:
    KIND  COVERED TODAY  DAYS COVERED  UNCOVERED  UNKNOWN
    gas          0 of 2             0        431      301

    Gaps:
    UNIT      KIND  MARK       FROM        TO          DAYS
    Mill/1/A  gas   uncovered  2026-01-08  2026-03-13    65
    Mill/1/A  gas   unknown    2026-03-14  today        301
    Mill/1/B  gas   uncovered  2026-01-08  today        366

    Expirations by 2027-04-08: none

    Renewals that would cover the most units: none

    Files to check:
    FILE                                    REMARK
    Mill/gas invoice unit A 2026-03-14.pdf  in doubt: its name says that it may not be a valid certificate

    """
  expect_report("gas: 12 months", files, 1, stdout)
}

test "a unit's documents leave out those that name another" with scenarios {
  files = [
    "Mill/1/A/.keep",
    "Mill/1/B/.keep",
    "Mill/gas 2026-03-14.pdf",
    "Mill/gas unit A and B 2026-12-01.pdf",
  ]
  stdout = """
    Survey of 2 units, from 2026-01-08 to 2027-01-08:
    KIND  COVERED TODAY  DAYS COVERED  UNCOVERED  UNKNOWN
    gas          2 of 2           602        130        0

    Gaps:
    UNIT      KIND  MARK       FROM        TO          DAYS
    Mill/1/A  gas   uncovered  2026-01-08  2026-03-13    65
    Mill/1/B  gas   uncovered  2026-01-08  2026-03-13    65

    Expirations by 2027-04-08:
    LAST DAY    KIND  DOCUMENT                 UNITS  WHICH
    2027-03-13  gas   Mill/gas 2026-03-14.pdf      1  Mill/1/B

    Renewals that would cover the most units:
    LAST DAY    KIND  DOCUMENT                 UNITS  WHICH
    2027-03-13  gas   Mill/gas 2026-03-14.pdf      1  Mill/1/B

    Files to check: none

    Documents:
    UNIT      KIND  COVERS                    DOCUMENT                              ROUTE
    Mill/1/A  gas   2026-03-14 to 2027-03-13  Mill/gas 2026-03-14.pdf               inherited
    Mill/1/A  gas   2026-12-01 to 2027-11-30  Mill/gas unit A and B 2026-12-01.pdf  inherited
    Mill/1/B  gas   2026-03-14 to 2027-03-13  Mill/gas 2026-03-14.pdf               inherited

    """
  expect_report("gas: 12 months", files, 0, stdout, "--full")
}

test "a file that names no single unit covers them all" with scenarios {
  files = [
    "Mill/1/A/.keep",
    "Mill/1/B/.keep",
    "Mill/2/A/.keep",
    "Mill/gas unit A 2026-06-01.pdf",
    "Mill/insurance flat B and flat A 2026-06-01.pdf",
    "Mill/lift drive unit Z 2026-06-01.pdf",
    "Mill/wiring units B 2026-06-01.pdf",
  ]
  stdout = """
    Survey of 3 units, from 2026-01-08 to 2027-01-08:
    KIND       COVERED TODAY  DAYS COVERED  UNCOVERED  UNKNOWN
    gas               3 of 3           666        432        0
    insurance         3 of 3           666        432        0
    lift              3 of 3           666        432        0
    wiring            3 of 3           666        432        0

    Gaps:
    UNIT      KIND       MARK       FROM        TO          DAYS
    Mill/1/A  gas        uncovered  2026-01-08  2026-05-31   144
    Mill/1/A  insurance  uncovered  2026-01-08  2026-05-31   144
    Mill/1/A  lift       uncovered  2026-01-08  2026-05-31   144
    Mill/1/A  wiring     uncovered  2026-01-08  2026-05-31   144
    Mill/1/B  gas        uncovered  2026-01-08  2026-05-31   144
    Mill/1/B  insurance  uncovered  2026-01-08  2026-05-31   144
    Mill/1/B  lift       uncovered  2026-01-08  2026-05-31   144
    Mill/1/B  wiring     uncovered  2026-01-08  2026-05-31   144
    Mill/2/A  gas        uncovered  2026-01-08  2026-05-31   144
    Mill/2/A  insurance  uncovered  2026-01-08  2026-05-31   144
    Mill/2/A  lift       uncovered  2026-01-08  2026-05-31   144
    Mill/2/A  wiring     uncovered  2026-01-08  2026-05-31   144

    Expirations by 2027-04-08: none

    Renewals that would cover the most units: none

    Files to check:
    FILE                                   REMARK
    Mill/gas unit A 2026-06-01.pdf         unmatched: its label fits no unit here, or several
    Mill/lift drive unit Z 2026-06-01.pdf  unmatched: its label fits no unit here, or several

    """
  listed = "gas: 12 months\ninsurance: 1 year\nlift: 1 year\nwiring: 5 years"
  expect_report(listed, files, 0, stdout)
}

test "a file above several units is listed if its label fits none of them, or several"
    with scenarios {
  files = [
    "Mill/1/Flat 1/.keep",
    "Mill/2/Flat 1/.keep",
    "Mill/2/Flat 2/.keep",
    "Shed/1/A/.keep",
    "Mill/2/gas flat 22 2026-06-01.pdf",
    "Mill/gas flat 1 2026-06-01.pdf",
    "Mill/gas flat 2 2026-06-01.pdf",
    "Shed/gas unit Z 2026-06-01.pdf",
  ]
  stdout = """
    Survey of 4 units, from 2026-01-08 to 2027-01-08:
    KIND  COVERED TODAY  DAYS COVERED  UNCOVERED  UNKNOWN
    gas          4 of 4           888        576        0

    Gaps:
    UNIT           KIND  MARK       FROM        TO          DAYS
    Mill/1/Flat 1  gas   uncovered  2026-01-08  2026-05-31   144
    Mill/2/Flat 1  gas   uncovered  2026-01-08  2026-05-31   144
    Mill/2/Flat 2  gas   uncovered  2026-01-08  2026-05-31   144
    Shed/1/A       gas   uncovered  2026-01-08  2026-05-31   144

    Expirations by 2027-04-08: none

    Renewals that would cover the most units: none

    Files to check:
    FILE                               REMARK
    Mill/2/gas flat 22 2026-06-01.pdf  unmatched: its label fits no unit here, or several
    Mill/gas flat 1 2026-06-01.pdf     unmatched: its label fits no unit here, or several

    """
  expect_report("gas: 12 months", files, 0, stdout)
}

test "a file that names its neighbor is listed, unless it has another remark" with scenarios {
  files = [
    "Mill/1/A/gas unit B 2026-06-01.pdf",
    "Mill/1/B/gas invoice unit A 2026-03-14.pdf",
    "Mill/1/C/gas heating unit 9, 2026-06-01.pdf",
  ]
  stdout = """
    Survey of 3 units, from 2026-01-08 to 2027-01-08:
    KIND  COVERED TODAY  DAYS COVERED  UNCOVERED  UNKNOWN
    gas          1 of 3           222        876        0

    Gaps:
    UNIT      KIND  MARK       FROM        TO          DAYS
    Mill/1/A  gas   uncovered  2026-01-08  today        366
    Mill/1/B  gas   uncovered  2026-01-08  today        366
    Mill/1/C  gas   uncovered  2026-01-08  2026-05-31   144

    Expirations by 2027-04-08: none

    Renewals that would cover the most units: none

    Files to check:
    FILE                                        REMARK
    Mill/1/A/gas unit B 2026-06-01.pdf          misfiled: it names another unit
    Mill/1/B/gas invoice unit A 2026-03-14.pdf  in doubt: its name says that it may not be a valid certificate

    """
  expect_report("gas: 12 months", files, 1, stdout)
}

test "an undivided place has a label and keeps its files, and a label can begin a short date"
    with scenarios {
  files = [
    "Barn/gas unit A 2026-06-01.pdf",
    "Mill/1/1/gas_unit_1_4_25 - 31 March 2026.pdf",
    "Mill/1/A/.keep",
    "Mill/3/.keep",
    "Mill/gas unit 3 2026-06-01.pdf",
  ]
  stdout = """
    Survey of 4 units, from 2026-01-08 to 2027-01-08:
    KIND  COVERED TODAY  DAYS COVERED  UNCOVERED  UNKNOWN
    gas          2 of 4           444        654      366

    Gaps:
    UNIT      KIND  MARK       FROM        TO          DAYS
    Barn      gas   uncovered  2026-01-08  2026-05-31   144
    Mill/1/1  gas   unknown    2026-01-08  today        366
    Mill/1/A  gas   uncovered  2026-01-08  today        366
    Mill/3    gas   uncovered  2026-01-08  2026-05-31   144

    Expirations by 2027-04-08: none

    Renewals that would cover the most units: none

    Files to check:
    FILE                                          REMARK
    Mill/1/1/gas_unit_1_4_25 - 31 March 2026.pdf  in doubt: no period can be read from its name

    """
  expect_report("gas: 12 months", files, 1, stdout)
}
