// What's filed beside the certificates, but isn't one.
import server/scenarios
import /src/main { expect_report }

test "a gas bill isn't a gas certificate" with scenarios {
  expected = """
    Survey of 1 unit, from 2026-01-08 to 2027-01-08:
    KIND  COVERED TODAY  DAYS COVERED  UNCOVERED  UNKNOWN
    gas          0 of 1            65        201      100

    Gaps:
    UNIT      KIND  MARK       FROM        TO          DAYS
    Mill/1/A  gas   uncovered  2026-03-14  2026-09-30   201
    Mill/1/A  gas   unknown    2026-10-01  today        100

    Expirations by 2027-04-08: none

    Renewals that would cover the most units:
    LAST DAY    KIND  DOCUMENT                     UNITS  WHICH
    2026-03-13  gas   Mill/1/A/gas 2025-03-14.pdf      1  Mill/1/A

    Files to check:
    FILE                              REMARK
    Mill/1/A/gas bill 2026-10-01.pdf  in doubt: its name says that it may not be a valid certificate

    """
  files = ["Mill/1/A/gas 2025-03-14.pdf", "Mill/1/A/gas bill 2026-10-01.pdf"]
  expect_report("gas: 1 year", files, 1, expected)
}

test "other paperwork covers no day, and takes none from a certificate" with scenarios {
  expected = """
    Survey of 2 units, from 2026-01-08 to 2027-01-08:
    KIND       COVERED TODAY  DAYS COVERED  UNCOVERED  UNKNOWN
    insurance         1 of 2           366        132      234

    Gaps:
    UNIT      KIND       MARK       FROM        TO          DAYS
    Mill/1/A  insurance  uncovered  2026-01-08  2026-05-19   132
    Mill/1/A  insurance  unknown    2026-05-20  today        234

    Expirations by 2027-04-08: none

    Renewals that would cover the most units: none

    Files to check:
    FILE                                            REMARK
    Mill/1/A/insurance cancellation 2026-05-20.pdf  in doubt: its name says that it may not be a valid certificate
    Mill/1/B/insurance invoices 2026-05-20.pdf      in doubt: its name says that it may not be a valid certificate
    Mill/insurance quotation 2026-05-20.pdf         in doubt: its name says that it may not be a valid certificate

    """
  files = [
    "Mill/insurance quotation 2026-05-20.pdf",
    "Mill/1/A/insurance cancellation 2026-05-20.pdf",
    "Mill/1/B/insurance 2026-01-01 to 2027-12-31.pdf",
    "Mill/1/B/insurance invoices 2026-05-20.pdf",
  ]
  expect_report("insurance: 1 year", files, 1, expected)
}

test "neither a kind's own word nor part of a word casts doubt" with scenarios {
  expected = """
    Survey of 2 units, from 2026-01-08 to 2027-01-08:
    KIND         COVERED TODAY  DAYS COVERED  UNCOVERED  UNKNOWN
    meter check         2 of 2           732          0        0

    Gaps: none

    Expirations by 2027-04-08: none

    Renewals that would cover the most units: none

    Files to check: none

    """
  files = [
    "Mill/1/A/meter check Billington renewal 2026-01-01 to 2027-12-31.pdf",
    "Mill/1/B/meter check renewal due 2027-06-30.pdf",
  ]
  expect_report("meter check: 2 years", files, 0, expected)
}

test "a deleted certificate, or what Windows leaves of one, covers nothing" with scenarios {
  expected = """
    Survey of 3 units, from 2026-01-08 to 2027-01-08:
    KIND  COVERED TODAY  DAYS COVERED  UNCOVERED  UNKNOWN
    gas          0 of 3             0      1,098        0

    Gaps:
    UNIT      KIND  MARK       FROM        TO     DAYS
    Mill/1/A  gas   uncovered  2026-01-08  today   366
    Mill/1/B  gas   uncovered  2026-01-08  today   366
    Mill/1/C  gas   uncovered  2026-01-08  today   366

    Expirations by 2027-04-08: none

    Renewals that would cover the most units: none

    Files to check: none

    """
  files = [
    "Mill/1/A/#recycle/gas 2026-02-01.pdf",
    "Mill/1/B/gas 2026-02-01.pdf:Zone.Identifier",
    "Mill/1/C/@eaDir/gas 2026-02-01.pdf/gas 2026-02-01.pdf",
    "Mill/1/C/$Recycle.Bin/gas 2026-02-01.pdf",
  ]
  expect_report("gas: 1 year", files, 1, expected)
}

test "a system's own folders aren't buildings, floors or units" with scenarios {
  expected = """
    Survey of 2 units, from 2026-01-08 to 2027-01-08:
    KIND  COVERED TODAY  DAYS COVERED  UNCOVERED  UNKNOWN
    gas          2 of 2           732          0        0

    Gaps: none

    Expirations by 2027-04-08: none

    Renewals that would cover the most units: none

    Files to check: none

    """
  files = [
    "#recycle/Mill/1/A/lease.pdf",
    "System Volume Information/tracking.log",
    "Mill/@eaDir/1/thumb.jpg",
    "Mill/1/#snapshot/lease.pdf",
    "Mill/1/@Recycle/lease.pdf",
    "Mill/1/A/gas 2026-01-01 to 2027-12-31.pdf",
    "Recycle/gas 2026-01-01 to 2027-12-31.pdf",
  ]
  expect_report("gas: 1 year", files, 0, expected)
}

test "a Mac's alias is a shortcut that can't be followed" with scenarios {
  expected = """
    Survey of 2 units, from 2026-01-08 to 2027-01-08:
    KIND  COVERED TODAY  DAYS COVERED  UNCOVERED  UNKNOWN
    gas          1 of 2           222        288      222

    Gaps:
    UNIT      KIND  MARK       FROM        TO          DAYS
    Mill/1/A  gas   uncovered  2026-01-08  2026-05-31   144
    Mill/1/A  gas   unknown    2026-06-01  today        222
    Mill/1/B  gas   uncovered  2026-01-08  2026-05-31   144

    Expirations by 2027-04-08: none

    Renewals that would cover the most units: none

    Files to check:
    FILE                               REMARK
    Mill/1/A/gas 2026-06-01.pdf alias  in doubt: it's a shortcut that can't be followed here

    """
  files = ["Mill/1/A/gas 2026-06-01.pdf alias", "Mill/1/B/gas Alias Ltd 2026-06-01.pdf"]
  expect_report("gas: 1 year", files, 1, expected)
}

test "a name with two kinds is in doubt for both, and one with none is only counted"
    with scenarios {
  files = [
    "Mill/1/A/fire alarm 2026-06-01.pdf",
    "Mill/1/A/lease 2026-06-01.pdf",
    "Mill/1/B/fire and fire alarm 2026-06-01.pdf",
    "Mill/fire 2026-01-01.pdf (empty)",
  ]
  stdout = """
    Survey of 2 units, from 2026-01-08 to 2027-01-08:
    KIND        COVERED TODAY  DAYS COVERED  UNCOVERED  UNKNOWN
    fire               0 of 2             0        510      222
    fire alarm         1 of 2           222        288      222

    Gaps:
    UNIT      KIND        MARK       FROM        TO          DAYS
    Mill/1/A  fire        uncovered  2026-01-08  today        366
    Mill/1/A  fire alarm  uncovered  2026-01-08  2026-05-31   144
    Mill/1/B  fire        uncovered  2026-01-08  2026-05-31   144
    Mill/1/B  fire        unknown    2026-06-01  today        222
    Mill/1/B  fire alarm  uncovered  2026-01-08  2026-05-31   144
    Mill/1/B  fire alarm  unknown    2026-06-01  today        222

    Expirations by 2027-04-08: none

    Renewals that would cover the most units: none

    Files to check:
    FILE                                         REMARK
    Mill/1/B/fire and fire alarm 2026-06-01.pdf  in doubt: it names more than one kind
    Mill/fire 2026-01-01.pdf                     discounted: the file is empty
    Ignored 1 file that names no required kind (see --full).

    """
  expect_report("fire: 1 year\nfire alarm: 1 year", files, 1, stdout)
}
