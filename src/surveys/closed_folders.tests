// What happens when part of the estate is out of reach.
import file_details
import server/scenarios { CommandResult, main_host, run_command, write_file }
import /src/main { run_survey, with_estate, with_sample_estate }

test "a floor that can't be examined is never all clear" with scenarios {
  with_sample_estate(() => {
    write_file("estate/mill/2/c/gas 2026-01-01.pdf", "%PDF")
    expect run_command("kinds estate --today 2026-11-30").exit_code == 0
    main_host().edit_disk(disk => { disk.denied = ["estate/mill/2"] })
    outcome = run_command("kinds estate --today 2026-11-30")
    expect outcome.exit_code == 1
    expect outcome.stdout.contains("in doubt: it can't be examined (access is denied)")
  })
}

test "a line may be for a place out of reach, which is never all clear" with scenarios {
  with_sample_estate(() => {
    write_file("estate/mill/2/c/gas 2026-01-01.pdf", "%PDF")
    main_host().edit_disk(disk => { disk.denied = ["estate/mill/2"] })
    nothing_needed = run_survey(scope: ".: no gas, insurance")
    expect nothing_needed.exit_code == 1
    expect run_survey(scope: ".: no gas, insurance\nmill/2/c: needs gas") == nothing_needed
    expect run_survey(scope: "mill/2c: owned").exit_code == 2
  })
}

// Surveys Mill, which has this one certificate, and whose second floor can't be listed.
fn expect_with_closed_floor(certificate: Str, stdout: Str) {
  files = ["Mill/1/Flat 1/.keep", "Mill/1/Flat 2/.keep", "Mill/2/Flat 3/.keep", certificate]
  with_estate("gas: 12 months", files, () => {
    file_details.chmod("estate/Mill/2", 0)
    expect run_survey() == CommandResult { exit_code: 1, stdout }
  })
}

test "a closed floor isn't taken for the flat with its number" with scenarios {
  stdout = """
    Survey of 3 units, from 2026-01-08 to 2027-01-08:
    KIND  COVERED TODAY  DAYS COVERED  UNCOVERED  UNKNOWN
    gas          1 of 3           222        510      366

    Gaps:
    UNIT           KIND  MARK       FROM        TO          DAYS
    Mill/1/Flat 1  gas   uncovered  2026-01-08  today        366
    Mill/1/Flat 2  gas   uncovered  2026-01-08  2026-05-31   144
    Mill/2         gas   unknown    2026-01-08  today        366

    Expirations by 2027-04-08: none

    Renewals that would cover the most units: none

    Files to check:
    FILE    REMARK
    Mill/2  in doubt: it can't be examined (access is denied)

    """
  expect_with_closed_floor("Mill/gas flat 2 2026-06-01.pdf", stdout)
}

test "a certificate that may be for a flat on a closed floor covers no day" with scenarios {
  stdout = """
    Survey of 3 units, from 2026-01-08 to 2027-01-08:
    KIND  COVERED TODAY  DAYS COVERED  UNCOVERED  UNKNOWN
    gas          0 of 3             0        288      810

    Gaps:
    UNIT           KIND  MARK       FROM        TO          DAYS
    Mill/1/Flat 1  gas   uncovered  2026-01-08  2026-05-31   144
    Mill/1/Flat 1  gas   unknown    2026-06-01  today        222
    Mill/1/Flat 2  gas   uncovered  2026-01-08  2026-05-31   144
    Mill/1/Flat 2  gas   unknown    2026-06-01  today        222
    Mill/2         gas   unknown    2026-01-08  today        366

    Expirations by 2027-04-08: none

    Renewals that would cover the most units: none

    Files to check:
    FILE                            REMARK
    Mill/2                          in doubt: it can't be examined (access is denied)
    Mill/gas flat 3 2026-06-01.pdf  unmatched: its label fits no unit here, or several

    """
  expect_with_closed_floor("Mill/gas flat 3 2026-06-01.pdf", stdout)
}
