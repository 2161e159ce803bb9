// These tests run the real main on a simulated machine.
import file_details
import server/scenarios { CommandResult, main_host, run_command, write_file }
import ./helpers { make_estate }

// Plays a scene with this list in the file "kinds", and an estate as `make_estate` describes it.
pub fn with_estate(listed: Str, files: [Str], scene: fn()) {
  scenarios.run(main, autostart: false, () => {
    write_file("kinds", listed)
    make_estate(files)
    scene()
  })
}

pub fn with_sample_estate(scene: fn()) {
  files = [
    "mill/insurance 2025-01-01 to 2027-01-31.pdf",
    "mill/1/a/gas 2025-03-01.pdf",
    "mill/1/a/gas 2026-03-11.pdf",
    "mill/1/b/gas 2025-12.pdf",
    "mill/1/b/gas 2026-12-01.pdf (empty)",
  ]
  with_estate("gas: 1 year\ninsurance: 1 year\n", files, scene)
}

// Surveys the scene's estate on 2027-01-08. `scope` has the lines for --scope, if it's given.
pub fn run_survey(options: Str = "", scope: Str? = none) -> CommandResult {
  command = "kinds estate --today 2027-01-08 {options}"
  write_file("scope", scope else return run_command(command))
  run_command("{command} --scope scope")
}

pub fn expect_report(
  listed: Str,
  files: [Str],
  exit_code: u8,
  stdout: Str,
  options: Str = "",
  scope: Str? = none,
) {
  with_estate(listed, files, () => {
    expect run_survey(options, scope) == CommandResult { exit_code, stdout }
  })
}

pub fn refused(message: Str) -> CommandResult {
  CommandResult { exit_code: 2, stderr: "certgaps: {message}\n" }
}

test "the whole report" with scenarios {
  expected = """
    Survey of 2 units, from 2026-01-08 to 2027-01-08:
    KIND       COVERED TODAY  DAYS COVERED  UNCOVERED  UNKNOWN
    gas               1 of 2           683         19       30
    insurance         2 of 2           732          0        0

    Gaps:
    UNIT      KIND  MARK       FROM        TO          DAYS
    mill/1/a  gas   uncovered  2026-03-01  2026-03-10    10
    mill/1/b  gas   unknown    2026-12-01  2026-12-30    30
    mill/1/b  gas   uncovered  2026-12-31  today          9

    Expirations by 2027-04-08:
    LAST DAY    KIND       DOCUMENT                                     UNITS  WHICH
    2027-01-31  insurance  mill/insurance 2025-01-01 to 2027-01-31.pdf      2  mill/1/a, mill/1/b
    2027-03-10  gas        mill/1/a/gas 2026-03-11.pdf                      1  mill/1/a

    Renewals that would cover the most units:
    LAST DAY    KIND       DOCUMENT                                     UNITS  WHICH
    2027-01-31  insurance  mill/insurance 2025-01-01 to 2027-01-31.pdf      2  mill/1/a, mill/1/b
    2026-11-30  gas        mill/1/b/gas 2025-12.pdf                         1  mill/1/b
    2027-03-10  gas        mill/1/a/gas 2026-03-11.pdf                      1  mill/1/a

    Files to check:
    FILE                         REMARK
    mill/1/b/gas 2025-12.pdf     partly in doubt: its date could be more than one day
    mill/1/b/gas 2026-12-01.pdf  discounted: the file is empty

    """
  with_sample_estate(() => {
    expect run_survey() == CommandResult { exit_code: 1, stdout: expected }
  })
}

test "a full report shows the ignored files, and the documents that aren't too old to matter"
    with scenarios {
  expected = """
    mill/lease.pdf               ignored: it names no required kind

    Documents:
    UNIT      KIND       COVERS                    DOCUMENT                                     ROUTE
    mill/1/a  gas        2026-03-11 to 2027-03-10  mill/1/a/gas 2026-03-11.pdf                  filed here
    mill/1/a  insurance  2025-01-01 to 2027-01-31  mill/insurance 2025-01-01 to 2027-01-31.pdf  inherited
    """
  with_sample_estate(() => {
    write_file("estate/mill/lease.pdf", "%PDF")
    expect run_command("kinds estate").stdout.contains("Ignored 1 file that names no required kind")
    expect run_command("kinds estate --since 2026-03-01 --full").stdout.contains(expected)
  })
}

test "a shortened list says how much it leaves out" with scenarios {
  with_sample_estate(() => {
    for unit in 0..9 {
      write_file("estate/mill/2/{unit}/gas 2020-01-01.pdf", "%PDF")
    }

    short = run_survey().stdout
    expect short.contains("most units (10 of 12):") and short.contains("mill/2/0 and 8 more\n")
    full = run_survey("--full").stdout
    expect full.contains("most units:") and full.contains("mill/2/7, mill/2/8\n")
  })
}

test "a floor that can't be examined is never all clear" with scenarios {
  with_sample_estate(() => {
    write_file("estate/mill/2/c/gas 2026-01-01.pdf", "%PDF")
    expect run_command("kinds estate --today 2026-11-30").exit_code == 0
    main_host().edit_disk(disk => { disk.denied = ["estate/mill/2"] })
    outcome = run_command("kinds estate --today 2026-11-30")
    expect outcome.exit_code == 1
    expect outcome.stdout.contains("in doubt: it can't be examined (access is denied)")
  })
}

test "past gaps don't change the exit code, but a doubt about today does" with scenarios {
  with_sample_estate(() => {
    expect run_command("kinds estate --today 2026-11-30").exit_code == 0
    expect run_command("kinds estate --today 2026-12-01").exit_code == 1
  })
}

test "today is the local date" with scenarios {
  with_sample_estate(() => {
    expect run_command("TZ=UTC kinds estate").stdout.contains("from 2026-03-01 to 2027-03-01")
    expect run_command("TZ=HST10 kinds estate").stdout.contains("from 2026-02-28 to 2027-02-28")
  })
}

test "a survey that can't be made says why" with scenarios {
  with_sample_estate(() => {
    expect run_command("kinds nowhere") == refused("nowhere: no such file or folder")
    expect run_command("nothing estate") == refused("nothing: no such file or folder")
    expect run_command("kinds estate --today 0000-06-01") == refused("--today is too early")
    expect run_command("kinds estate --since 2027-01-09 --today 2027-01-08")
      == refused("--since is after 2027-01-08, the last day of the survey")
    expect run_command("kinds estate --ahead 3000000") == refused("--ahead goes past the year 9999")
    write_file("kinds", "gas: 1 year\ngas: 2 years\n")
    expect run_command("kinds estate")
      == refused("kinds: line 2: an earlier kind has the same name")
  })
}

test "an end date, or the day that a policy lapsed, is its last day" with scenarios {
  expected = """
    Survey of 1 unit, from 2026-01-08 to 2027-01-08:
    KIND       COVERED TODAY  DAYS COVERED  UNCOVERED  UNKNOWN
    insurance         0 of 1            83        283        0

    Gaps:
    UNIT      KIND       MARK       FROM        TO     DAYS
    Mill/1/A  insurance  uncovered  2026-04-01  today   283

    Expirations by 2027-04-08: none

    Renewals that would cover the most units:
    LAST DAY    KIND       DOCUMENT                                UNITS  WHICH
    2026-03-31  insurance  Mill/insurance end date 2026-03-31.pdf      1  Mill/1/A

    Files to check: none

    """
  files = ["Mill/insurance end date 2026-03-31.pdf", "Mill/1/A/insurance lapsed 2026-02-28.pdf"]
  expect_report("insurance: 1 year", files, 1, expected)
}

test "a start date and an end date give the period" with scenarios {
  expected = """
    Survey of 1 unit, from 2026-01-08 to 2027-01-08:
    KIND       COVERED TODAY  DAYS COVERED  UNCOVERED  UNKNOWN
    insurance         1 of 1           366          0        0

    Gaps: none

    Expirations by 2027-04-08:
    LAST DAY    KIND       DOCUMENT                                                          UNITS  WHICH
    2027-01-31  insurance  Mill/1/A/insurance start date 2026-01-01 END DATE 2027-01-31.pdf      1  Mill/1/A

    Renewals that would cover the most units:
    LAST DAY    KIND       DOCUMENT                                                          UNITS  WHICH
    2027-01-31  insurance  Mill/1/A/insurance start date 2026-01-01 END DATE 2027-01-31.pdf      1  Mill/1/A

    Files to check: none

    """
  files = ["Mill/1/A/insurance start date 2026-01-01 END DATE 2027-01-31.pdf"]
  expect_report("insurance: 1 year", files, 0, expected)
}

test "a date that could be either end of a policy leaves it unknown" with scenarios {
  expected = """
    Survey of 3 units, from 2026-01-08 to 2027-01-08:
    KIND       COVERED TODAY  DAYS COVERED  UNCOVERED  UNKNOWN
    insurance         1 of 3           284         82      732

    Gaps:
    UNIT      KIND       MARK       FROM        TO          DAYS
    Mill/1/A  insurance  unknown    2026-01-08  today        366
    Mill/1/B  insurance  unknown    2026-01-08  today        366
    Mill/1/C  insurance  uncovered  2026-01-08  2026-03-30    82

    Expirations by 2027-04-08:
    LAST DAY    KIND       DOCUMENT                                          UNITS  WHICH
    2027-03-30  insurance  Mill/1/C/insurance West End House 2026-03-31.pdf      1  Mill/1/C

    Renewals that would cover the most units:
    LAST DAY    KIND       DOCUMENT                                          UNITS  WHICH
    2027-03-30  insurance  Mill/1/C/insurance West End House 2026-03-31.pdf      1  Mill/1/C

    Files to check:
    FILE                                            REMARK
    Mill/1/A/insurance year end 2026-03-31.pdf      in doubt: no period can be read from its name
    Mill/1/B/insurance renewal date 2026-04-01.pdf  in doubt: no period can be read from its name

    """
  files = [
    "Mill/1/A/insurance year end 2026-03-31.pdf",
    "Mill/1/B/insurance renewal date 2026-04-01.pdf",
    "Mill/1/C/insurance West End House 2026-03-31.pdf",
  ]
  expect_report("insurance: 1 year", files, 1, expected)
}

test "a gas bill isn't a gas certificate" with scenarios {
  expected = """
    Survey of 1 unit, from 2026-01-08 to 2027-01-08:
    KIND  COVERED TODAY  DAYS COVERED  UNCOVERED  UNKNOWN
    gas          0 of 1            65        201      100

    Gaps:
    UNIT      KIND  MARK       FROM        TO          DAYS
    Mill/1/A  gas   uncovered  2026-03-14  2026-09-30   201
    Mill/1/A  gas   unknown    2026-10-01  today        100

    Expirations by 2027-04-08: none

    Renewals that would cover the most units:
    LAST DAY    KIND  DOCUMENT                     UNITS  WHICH
    2026-03-13  gas   Mill/1/A/gas 2025-03-14.pdf      1  Mill/1/A

    Files to check:
    FILE                              REMARK
    Mill/1/A/gas bill 2026-10-01.pdf  in doubt: its name says that it may not be a valid certificate

    """
  files = ["Mill/1/A/gas 2025-03-14.pdf", "Mill/1/A/gas bill 2026-10-01.pdf"]
  expect_report("gas: 1 year", files, 1, expected)
}

test "other paperwork covers no day, and takes none from a certificate" with scenarios {
  expected = """
    Survey of 2 units, from 2026-01-08 to 2027-01-08:
    KIND       COVERED TODAY  DAYS COVERED  UNCOVERED  UNKNOWN
    insurance         1 of 2           366        132      234

    Gaps:
    UNIT      KIND       MARK       FROM        TO          DAYS
    Mill/1/A  insurance  uncovered  2026-01-08  2026-05-19   132
    Mill/1/A  insurance  unknown    2026-05-20  today        234

    Expirations by 2027-04-08: none

    Renewals that would cover the most units: none

    Files to check:
    FILE                                            REMARK
    Mill/1/A/insurance cancellation 2026-05-20.pdf  in doubt: its name says that it may not be a valid certificate
    Mill/1/B/insurance invoices 2026-05-20.pdf      in doubt: its name says that it may not be a valid certificate
    Mill/insurance quotation 2026-05-20.pdf         in doubt: its name says that it may not be a valid certificate

    """
  files = [
    "Mill/insurance quotation 2026-05-20.pdf",
    "Mill/1/A/insurance cancellation 2026-05-20.pdf",
    "Mill/1/B/insurance 2026-01-01 to 2027-12-31.pdf",
    "Mill/1/B/insurance invoices 2026-05-20.pdf",
  ]
  expect_report("insurance: 1 year", files, 1, expected)
}

test "neither a kind's own word nor part of a word casts doubt" with scenarios {
  expected = """
    Survey of 2 units, from 2026-01-08 to 2027-01-08:
    KIND         COVERED TODAY  DAYS COVERED  UNCOVERED  UNKNOWN
    meter check         2 of 2           732          0        0

    Gaps: none

    Expirations by 2027-04-08: none

    Renewals that would cover the most units: none

    Files to check: none

    """
  files = [
    "Mill/1/A/meter check Billington renewal 2026-01-01 to 2027-12-31.pdf",
    "Mill/1/B/meter check renewal due 2027-06-30.pdf",
  ]
  expect_report("meter check: 2 years", files, 0, expected)
}

test "a policy that's valid to the 31st ends on that day" with scenarios {
  expected = """
    Survey of 2 units, from 2026-01-08 to 2027-01-08:
    KIND       COVERED TODAY  DAYS COVERED  UNCOVERED  UNKNOWN
    insurance         1 of 2           366        366        0

    Gaps:
    UNIT      KIND       MARK       FROM        TO          DAYS
    Mill/1/A  insurance  uncovered  2026-04-01  today        283
    Mill/1/B  insurance  uncovered  2026-01-08  2026-03-31    83

    Expirations by 2027-04-08:
    LAST DAY    KIND       DOCUMENT                                                               UNITS  WHICH
    2027-03-31  insurance  Mill/1/B/insurance from the 1st April 2026 to the 31st March 2027.pdf      1  Mill/1/B

    Renewals that would cover the most units:
    LAST DAY    KIND       DOCUMENT                                                               UNITS  WHICH
    2026-03-31  insurance  Mill/1/A/insurance valid to the 31st March 2026.pdf                        1  Mill/1/A
    2027-03-31  insurance  Mill/1/B/insurance from the 1st April 2026 to the 31st March 2027.pdf      1  Mill/1/B

    Files to check: none

    """
  files = [
    "Mill/1/A/insurance valid to the 31st March 2026.pdf",
    "Mill/1/B/insurance from the 1st April 2026 to the 31st March 2027.pdf",
  ]
  expect_report("insurance: 1 year", files, 1, expected)
}

test "a to that's apart from its date leaves a name unclear, unless it's in a range"
    with scenarios {
  expected = """
    Survey of 4 units, from 2026-01-08 to 2027-01-08:
    KIND       COVERED TODAY  DAYS COVERED  UNCOVERED  UNKNOWN
    insurance         2 of 4           588        144      732

    Gaps:
    UNIT      KIND       MARK       FROM        TO          DAYS
    Mill/1/A  insurance  unknown    2026-01-08  today        366
    Mill/1/B  insurance  unknown    2026-01-08  today        366
    Mill/1/D  insurance  uncovered  2026-01-08  2026-05-31   144

    Expirations by 2027-04-08: none

    Renewals that would cover the most units: none

    Files to check:
    FILE                                                   REMARK
    Mill/1/A/insurance up to and including 2026-03-31.pdf  in doubt: no period can be read from its name
    Mill/1/B/insurance to midnight 31 March 2026.pdf       in doubt: no period can be read from its name

    """
  files = [
    "Mill/1/A/insurance up to and including 2026-03-31.pdf",
    "Mill/1/B/insurance to midnight 31 March 2026.pdf",
    "Mill/1/C/insurance units 1A to 1D 2026-01-01 to 2027-12-31.pdf",
    "Mill/1/D/insurance units A to D 2026-06-01.pdf",
  ]
  expect_report("insurance: 1 year", files, 1, expected)
}

test "a date with a short year leaves every day unknown that nothing else covers" with scenarios {
  expected = """
    Survey of 4 units, from 2026-01-08 to 2027-01-08:
    KIND  COVERED TODAY  DAYS COVERED  UNCOVERED  UNKNOWN
    gas          2 of 4           444        144      876

    Gaps:
    UNIT      KIND  MARK       FROM        TO          DAYS
    Mill/1/A  gas   unknown    2026-01-08  today        366
    Mill/1/B  gas   unknown    2026-01-08  today        366
    Mill/1/C  gas   unknown    2026-01-08  2026-05-31   144
    Mill/1/D  gas   uncovered  2026-01-08  2026-05-31   144

    Expirations by 2027-04-08: none

    Renewals that would cover the most units: none

    Files to check:
    FILE                                     REMARK
    Mill/1/A/gas 2025-01-01 to 30-06-27.pdf  in doubt: no period can be read from its name
    Mill/1/B/gas 1.4.25 - 31 March 2026.pdf  in doubt: no period can be read from its name
    Mill/1/C/gas 2026-01-01 - 30.6.26.pdf    in doubt: no period can be read from its name

    """
  files = [
    "Mill/1/A/gas 2025-01-01 to 30-06-27.pdf",
    "Mill/1/B/gas 1.4.25 - 31 March 2026.pdf",
    "Mill/1/C/gas 2026-01-01 - 30.6.26.pdf",
    "Mill/1/C/gas 2026-06-01.pdf",
    "Mill/1/D/gas unit 1.04 2026-06-01.pdf",
  ]
  expect_report("gas: 1 year", files, 1, expected)
}

test "a deleted certificate, or what Windows leaves of one, covers nothing" with scenarios {
  expected = """
    Survey of 3 units, from 2026-01-08 to 2027-01-08:
    KIND  COVERED TODAY  DAYS COVERED  UNCOVERED  UNKNOWN
    gas          0 of 3             0      1,098        0

    Gaps:
    UNIT      KIND  MARK       FROM        TO     DAYS
    Mill/1/A  gas   uncovered  2026-01-08  today   366
    Mill/1/B  gas   uncovered  2026-01-08  today   366
    Mill/1/C  gas   uncovered  2026-01-08  today   366

    Expirations by 2027-04-08: none

    Renewals that would cover the most units: none

    Files to check: none

    """
  files = [
    "Mill/1/A/#recycle/gas 2026-02-01.pdf",
    "Mill/1/B/gas 2026-02-01.pdf:Zone.Identifier",
    "Mill/1/C/@eaDir/gas 2026-02-01.pdf/gas 2026-02-01.pdf",
    "Mill/1/C/$Recycle.Bin/gas 2026-02-01.pdf",
  ]
  expect_report("gas: 1 year", files, 1, expected)
}

test "a system's own folders aren't buildings, floors or units" with scenarios {
  expected = """
    Survey of 2 units, from 2026-01-08 to 2027-01-08:
    KIND  COVERED TODAY  DAYS COVERED  UNCOVERED  UNKNOWN
    gas          2 of 2           732          0        0

    Gaps: none

    Expirations by 2027-04-08: none

    Renewals that would cover the most units: none

    Files to check: none

    """
  files = [
    "#recycle/Mill/1/A/lease.pdf",
    "System Volume Information/tracking.log",
    "Mill/@eaDir/1/thumb.jpg",
    "Mill/1/#snapshot/lease.pdf",
    "Mill/1/@Recycle/lease.pdf",
    "Mill/1/A/gas 2026-01-01 to 2027-12-31.pdf",
    "Recycle/gas 2026-01-01 to 2027-12-31.pdf",
  ]
  expect_report("gas: 1 year", files, 0, expected)
}

test "a Mac's alias is a shortcut that can't be followed" with scenarios {
  expected = """
    Survey of 2 units, from 2026-01-08 to 2027-01-08:
    KIND  COVERED TODAY  DAYS COVERED  UNCOVERED  UNKNOWN
    gas          1 of 2           222        288      222

    Gaps:
    UNIT      KIND  MARK       FROM        TO          DAYS
    Mill/1/A  gas   uncovered  2026-01-08  2026-05-31   144
    Mill/1/A  gas   unknown    2026-06-01  today        222
    Mill/1/B  gas   uncovered  2026-01-08  2026-05-31   144

    Expirations by 2027-04-08: none

    Renewals that would cover the most units: none

    Files to check:
    FILE                               REMARK
    Mill/1/A/gas 2026-06-01.pdf alias  in doubt: it's a shortcut that can't be followed here

    """
  files = ["Mill/1/A/gas 2026-06-01.pdf alias", "Mill/1/B/gas Alias Ltd 2026-06-01.pdf"]
  expect_report("gas: 1 year", files, 1, expected)
}

test "a day that isn't required is only counted as that, and splits a gap" with scenarios {
  expected = """
    Survey of 2 units, from 2026-01-08 to 2027-01-08:
    KIND       COVERED TODAY  DAYS COVERED  UNCOVERED  UNKNOWN  NOT REQUIRED
    gas               1 of 1           683         16       30             3
    insurance         2 of 2           732          0        0             0

    Gaps:
    UNIT      KIND  MARK       FROM        TO          DAYS
    mill/1/a  gas   uncovered  2026-03-01  2026-03-03     3
    mill/1/a  gas   uncovered  2026-03-06  2026-03-10     5
    mill/1/b  gas   unknown    2026-12-01  2026-12-30    30
    mill/1/b  gas   uncovered  2026-12-31  2027-01-07     8

    """
  with_sample_estate(() => {
    outcome = run_survey(scope: """
      mill/1/a: no gas from 2026-03-04 to 2026-03-05
      mill/1/b: no gas from 2027-01-08
      mill: owned to 2026-12-09
      mill: owned from 2026-12-10
      """)
    expect outcome.stdout.starts_with(expected) and outcome.exit_code == 0
  })
}

test "a line may be for a place out of reach, which is never all clear" with scenarios {
  with_sample_estate(() => {
    write_file("estate/mill/2/c/gas 2026-01-01.pdf", "%PDF")
    main_host().edit_disk(disk => { disk.denied = ["estate/mill/2"] })
    nothing_needed = run_survey(scope: ".: no gas, insurance")
    expect nothing_needed.exit_code == 1
    expect run_survey(scope: ".: no gas, insurance\nmill/2/c: needs gas") == nothing_needed
    expect run_survey(scope: "mill/2c: owned").exit_code == 2
  })
}

test "a scope that can't be used says why" with scenarios {
  with_sample_estate(() => {
    expect run_command("kinds estate --scope gone") == refused("gone: no such file or folder")
    expect run_survey(scope: ".: no gas\nMill: needs gas")
      == refused("scope: line 2: no building, floor or unit has this name")
    expect run_survey(
      scope: "# The boiler was out.\n\nmill: no gas from 2026-09-01 to 2026-03-01\nmill: no lift"
    ) == refused("scope: line 3: the period ends before it begins")
  })
}

test "a second scope is refused" with scenarios {
  with_estate("gas: 12 months\nlift: 6 months\n", ["Mill/1/A/gas 2026-06-01.pdf"], () => {
    write_file("a", "Mill: needs lift\n")
    write_file("b", ".: no lift\n")
    expect run_survey("--scope a --scope b") == refused("--scope can be given only once")
  })
}

test "no scope is dropped, however it's written and wherever it is" with scenarios {
  with_sample_estate(() => {
    write_file("a", "mill: needs gas")
    write_file("b", ".: no gas")
    var arguments: List<Text> = ["kinds", "estate", "--full"]
    for _ in 0..each(2, 3) { arguments.insert(each(0, 2), each("--scope a", "--scope=b")) }

    expect run_command(arguments.join(" ")) == refused("--scope can be given only once")
  })
}

test "a name that looks like --scope isn't a second one" with scenarios {
  with_sample_estate(() => {
    write_file("scope", ".: no gas, insurance")
    write_file("--scope", "gas: 1 year\ninsurance: 1 year")
    expect run_command("--scope scope --filing=--scope -- --scope estate").exit_code == 0
  })
}

test "any other option that takes one value keeps its last" with scenarios {
  with_sample_estate(() => {
    first = "--since 2020-01-01 --today 2021-01-01 --ahead 1 --depth 1 --dates month-first --full"
    last = "--since 2026-01-01 --today 2027-01-08 --ahead 60 --depth 3 --dates day-first --full"
    expect run_command("kinds estate {first} {last}") == run_command("kinds estate {last}")
  })
}

test "a deeper needs overrides the estate's no" with scenarios {
  lines = """
    Tower: needs lift
    .: no lift
    Mill/1/B: no gas
    """
  files = [
    "Mill/1/A/gas 2026-01-01 to 2027-12-31.pdf",
    "Mill/1/B/.keep",
    "Tower/1/A/.keep",
    "Tower/gas 2026-01-01 to 2027-12-31.pdf",
    "Tower/lift 2026-01-01 to 2027-06-30.pdf",
  ]
  stdout = """
    Survey of 3 units, from 2026-01-08 to 2027-01-08:
    KIND        COVERED TODAY  DAYS COVERED  UNCOVERED  UNKNOWN  NOT REQUIRED
    gas safety         2 of 2           732          0        0           366
    lift               1 of 1           366          0        0           732

    Gaps: none

    Expirations by 2027-04-08: none

    Newly required by 2027-04-08, without cover: none

    Renewals that would cover the most units: none

    Files to check: none

    """
  listed = "gas safety, gas, cp12: 12 months\nlift: 6 months"
  expect_report(listed, files, 0, stdout, scope: lines)
}

test "a building needs nothing before it's bought or after it's sold" with scenarios {
  lines = """
    Mill: owned from 2026-06-01

    Shed: owned from 2019-03-01 to 2026-09-30
    """
  files = [
    "Mill/1/A/.keep",
    "Mill/1/B/.keep",
    "Shed/1/A/.keep",
    "Mill/insurance 2026-06-15.pdf",
    "Shed/insurance 2025-09-01.pdf",
  ]
  stdout = """
    Survey of 3 units, from 2026-01-08 to 2027-01-08:
    KIND       COVERED TODAY  DAYS COVERED  UNCOVERED  UNKNOWN  NOT REQUIRED
    insurance         2 of 2           652         58        0           388

    Gaps:
    UNIT      KIND       MARK       FROM        TO          DAYS
    Mill/1/A  insurance  uncovered  2026-06-01  2026-06-14    14
    Mill/1/B  insurance  uncovered  2026-06-01  2026-06-14    14
    Shed/1/A  insurance  uncovered  2026-09-01  2026-09-30    30

    Expirations by 2027-04-08: none

    Newly required by 2027-04-08, without cover: none

    Renewals that would cover the most units: none

    Files to check: none

    """
  listed = "insurance: 1 year"
  expect_report(listed, files, 0, stdout, scope: lines)
}

test "needs wins over no at one place, whatever the kind is called" with scenarios {
  lines = """
    Mill: no CP12 from 2026-03-01 to 2026-08-31
    Mill/1/B: needs gas from 2026-05-01 to 2026-05-31
    Mill/1/B: no Gas-Safety from 2026-05-21 to 2026-09-30
    """
  files = ["Mill/1/A/gas.pdf", "Mill/1/B/.keep"]
  stdout = """
    Survey of 2 units, from 2026-01-08 to 2027-01-08:
    KIND        COVERED TODAY  DAYS COVERED  UNCOVERED  UNKNOWN  NOT REQUIRED
    gas safety         0 of 2             0        183      182           367

    Gaps:
    UNIT      KIND        MARK       FROM        TO          DAYS
    Mill/1/A  gas safety  unknown    2026-01-08  2026-02-28    52
    Mill/1/A  gas safety  unknown    2026-09-01  today        130
    Mill/1/B  gas safety  uncovered  2026-01-08  2026-02-28    52
    Mill/1/B  gas safety  uncovered  2026-05-01  2026-05-31    31
    Mill/1/B  gas safety  uncovered  2026-10-01  today        100

    Expirations by 2027-04-08: none

    Newly required by 2027-04-08, without cover: none

    Renewals that would cover the most units: none

    Files to check:
    FILE              REMARK
    Mill/1/A/gas.pdf  in doubt: no period can be read from its name

    """
  listed = "gas safety, gas, cp12: 12 months"
  expect_report(listed, files, 1, stdout, scope: lines)
}

test "an expiration matters only where the next day is required" with scenarios {
  lines = """
    Mill/1/B: owned to 2027-01-31
    Mill/1/C: owned to 2027-02-01
    Mill/1/D: no insurance from 2027-02-01 to 2027-02-28
    """
  files = [
    "Mill/insurance 2026-01-01 to 2027-01-31.pdf",
    "Mill/1/A/.keep",
    "Mill/1/B/.keep",
    "Mill/1/C/.keep",
    "Mill/1/D/.keep",
  ]
  stdout = """
    Survey of 4 units, from 2026-01-08 to 2027-01-08:
    KIND       COVERED TODAY  DAYS COVERED  UNCOVERED  UNKNOWN  NOT REQUIRED
    insurance         4 of 4         1,464          0        0             0

    Gaps: none

    Expirations by 2027-04-08:
    LAST DAY    KIND       DOCUMENT                                     UNITS  WHICH
    2027-01-31  insurance  Mill/insurance 2026-01-01 to 2027-01-31.pdf      2  Mill/1/A, Mill/1/C

    Newly required by 2027-04-08, without cover:
    FIRST DAY   KIND       UNITS  WHICH
    2027-03-01  insurance      1  Mill/1/D

    Renewals that would cover the most units:
    LAST DAY    KIND       DOCUMENT                                     UNITS  WHICH
    2027-01-31  insurance  Mill/insurance 2026-01-01 to 2027-01-31.pdf      3  Mill/1/A, Mill/1/C, Mill/1/D

    Files to check: none

    """
  listed = "insurance: 1 year"
  expect_report(listed, files, 0, stdout, scope: lines)
}

test "a building that's about to be bought is warned of" with scenarios {
  lines = """
    Wharf: owned from 2027-04-08
    Yard: owned from 2027-04-09
    Wharf/2: no lift, gas
    Wharf/1: no lift
    """
  files = [
    "Wharf/1/A/gas 2026-12-01.pdf",
    "Wharf/1/B/.keep",
    "Wharf/1/C/.keep",
    "Wharf/2/D/.keep",
    "Wharf/2/E/.keep",
    "Yard/1/A/.keep",
  ]
  stdout = """
    Survey of 6 units, from 2026-01-08 to 2027-01-08:
    KIND        COVERED TODAY  DAYS COVERED  UNCOVERED  UNKNOWN  NOT REQUIRED
    insurance          0 of 0             0          0        0         2,196
    gas safety         0 of 0             0          0        0         2,196
    lift               0 of 0             0          0        0         2,196

    Gaps: none

    Expirations by 2027-04-08: none

    Newly required by 2027-04-08, without cover:
    FIRST DAY   KIND        UNITS  WHICH
    2027-04-08  insurance       5  Wharf/1/A, Wharf/1/B, Wharf/1/C and 2 more
    2027-04-08  gas safety      2  Wharf/1/B, Wharf/1/C

    Renewals that would cover the most units: none

    Files to check: none

    """
  listed = "insurance: 1 year\ngas safety, gas, cp12: 12 months\nlift: 6 months"
  expect_report(listed, files, 0, stdout, scope: lines)
}

test "a unit's own owned lines replace its building's" with scenarios {
  lines = """
    # Sold: one unit went later, and was bought back.
    Mill: owned to 2026-03-31
    Mill/1/Unit #1: needs permit to operate
    Mill/1/Unit #2: owned to 2026-06-30
    Mill/1/Unit #2: owned from 2026-12-01
    """
  files = [
    "permit to operate 2025-03-01.pdf",
    "Mill/1/Unit #1/.keep",
    "Mill/1/Unit #2/.keep",
    "Millbank/1/A/.keep",
  ]
  stdout = """
    Survey of 3 units, from 2026-01-08 to 2027-01-08:
    KIND               COVERED TODAY  DAYS COVERED  UNCOVERED  UNKNOWN  NOT REQUIRED
    permit to operate         0 of 2           156        506        0           436

    Gaps:
    UNIT            KIND               MARK       FROM        TO          DAYS
    Mill/1/Unit #1  permit to operate  uncovered  2026-03-01  2026-03-31    31
    Mill/1/Unit #2  permit to operate  uncovered  2026-03-01  2026-06-30   122
    Mill/1/Unit #2  permit to operate  uncovered  2026-12-01  today         39
    Millbank/1/A    permit to operate  uncovered  2026-03-01  today        314

    Expirations by 2027-04-08: none

    Newly required by 2027-04-08, without cover: none

    Renewals that would cover the most units:
    LAST DAY    KIND               DOCUMENT                          UNITS  WHICH
    2026-02-28  permit to operate  permit to operate 2025-03-01.pdf      2  Mill/1/Unit #2, Millbank/1/A

    Files to check: none

    """
  listed = "permit to operate: 1 year"
  expect_report(listed, files, 1, stdout, scope: lines)
}

test "a certificate in a building counts just for the unit that it names" with scenarios {
  files = [
    "Mill/1/A/.keep",
    "Mill/1/B/.keep",
    "Mill/2/C/.keep",
    "Mill/gas unit A 2026-03-14.pdf",
    "Mill/GAS_SUITE_c_2026-06-01.pdf",
  ]
  stdout = """
    Survey of 3 units, from 2026-01-08 to 2027-01-08:
    KIND  COVERED TODAY  DAYS COVERED  UNCOVERED  UNKNOWN
    gas          2 of 3           523        575        0

    Gaps:
    UNIT      KIND  MARK       FROM        TO          DAYS
    Mill/1/A  gas   uncovered  2026-01-08  2026-03-13    65
    Mill/1/B  gas   uncovered  2026-01-08  today        366
    Mill/2/C  gas   uncovered  2026-01-08  2026-05-31   144

    Expirations by 2027-04-08:
    LAST DAY    KIND  DOCUMENT                        UNITS  WHICH
    2027-03-13  gas   Mill/gas unit A 2026-03-14.pdf      1  Mill/1/A

    Renewals that would cover the most units:
    LAST DAY    KIND  DOCUMENT                        UNITS  WHICH
    2027-03-13  gas   Mill/gas unit A 2026-03-14.pdf      1  Mill/1/A

    Files to check: none

    """
  expect_report("gas: 12 months", files, 1, stdout)
}

test "a label is looked for on the nearest floor" with scenarios {
  files = [
    "Mill/1/A/.keep",
    "Mill/1/B/.keep",
    "Mill/2/A/.keep",
    "Mill/1/gas unit A 2026-03-14.pdf",
    "Mill/2/B/gas unit B 2026-06-01.pdf",
  ]
  stdout = """
    Survey of 4 units, from 2026-01-08 to 2027-01-08:
    KIND  COVERED TODAY  DAYS COVERED  UNCOVERED  UNKNOWN
    gas          2 of 4           523        941        0

    Gaps:
    UNIT      KIND  MARK       FROM        TO          DAYS
    Mill/1/A  gas   uncovered  2026-01-08  2026-03-13    65
    Mill/1/B  gas   uncovered  2026-01-08  today        366
    Mill/2/A  gas   uncovered  2026-01-08  today        366
    Mill/2/B  gas   uncovered  2026-01-08  2026-05-31   144

    Expirations by 2027-04-08:
    LAST DAY    KIND  DOCUMENT                          UNITS  WHICH
    2027-03-13  gas   Mill/1/gas unit A 2026-03-14.pdf      1  Mill/1/A

    Renewals that would cover the most units:
    LAST DAY    KIND  DOCUMENT                          UNITS  WHICH
    2027-03-13  gas   Mill/1/gas unit A 2026-03-14.pdf      1  Mill/1/A

    Files to check: none

    """
  expect_report("gas: 12 months", files, 1, stdout)
}

test "a label is a whole piece of a name, in a filing folder or at the top" with scenarios {
  files = [
    "Mill/1/1.04/.keep",
    "Mill/1/Flat 14/.keep",
    "Mill/1/Flat 4/.keep",
    "Mill/1/Unit 2B Acme/.keep",
    "Mill/Certificates/gas Flat_2b, 2026-03-14.pdf",
    "Mill/Certificates/old/gas 2026-06-01 unit 4.pdf",
    "gas unit 1.04 2026-06-01.pdf",
  ]
  stdout = """
    Survey of 4 units, from 2026-01-08 to 2027-01-08:
    KIND  COVERED TODAY  DAYS COVERED  UNCOVERED  UNKNOWN
    gas          3 of 4           745        719        0

    Gaps:
    UNIT                 KIND  MARK       FROM        TO          DAYS
    Mill/1/1.04          gas   uncovered  2026-01-08  2026-05-31   144
    Mill/1/Flat 14       gas   uncovered  2026-01-08  today        366
    Mill/1/Flat 4        gas   uncovered  2026-01-08  2026-05-31   144
    Mill/1/Unit 2B Acme  gas   uncovered  2026-01-08  2026-03-13    65

    Expirations by 2027-04-08:
    LAST DAY    KIND  DOCUMENT                                       UNITS  WHICH
    2027-03-13  gas   Mill/Certificates/gas Flat_2b, 2026-03-14.pdf      1  Mill/1/Unit 2B Acme

    Renewals that would cover the most units:
    LAST DAY    KIND  DOCUMENT                                       UNITS  WHICH
    2027-03-13  gas   Mill/Certificates/gas Flat_2b, 2026-03-14.pdf      1  Mill/1/Unit 2B Acme

    Files to check: none

    """
  expect_report("gas: 12 months", files, 1, stdout, "--filing Certificates")
}

test "a file that names no single unit covers them all" with scenarios {
  files = [
    "Mill/1/A/.keep",
    "Mill/1/B/.keep",
    "Mill/2/A/.keep",
    "Mill/gas unit A 2026-06-01.pdf",
    "Mill/insurance flat B and flat A 2026-06-01.pdf",
    "Mill/lift drive unit Z 2026-06-01.pdf",
    "Mill/wiring units B 2026-06-01.pdf",
  ]
  stdout = """
    Survey of 3 units, from 2026-01-08 to 2027-01-08:
    KIND       COVERED TODAY  DAYS COVERED  UNCOVERED  UNKNOWN
    gas               3 of 3           666        432        0
    insurance         3 of 3           666        432        0
    lift              3 of 3           666        432        0
    wiring            3 of 3           666        432        0

    Gaps:
    UNIT      KIND       MARK       FROM        TO          DAYS
    Mill/1/A  gas        uncovered  2026-01-08  2026-05-31   144
    Mill/1/A  insurance  uncovered  2026-01-08  2026-05-31   144
    Mill/1/A  lift       uncovered  2026-01-08  2026-05-31   144
    Mill/1/A  wiring     uncovered  2026-01-08  2026-05-31   144
    Mill/1/B  gas        uncovered  2026-01-08  2026-05-31   144
    Mill/1/B  insurance  uncovered  2026-01-08  2026-05-31   144
    Mill/1/B  lift       uncovered  2026-01-08  2026-05-31   144
    Mill/1/B  wiring     uncovered  2026-01-08  2026-05-31   144
    Mill/2/A  gas        uncovered  2026-01-08  2026-05-31   144
    Mill/2/A  insurance  uncovered  2026-01-08  2026-05-31   144
    Mill/2/A  lift       uncovered  2026-01-08  2026-05-31   144
    Mill/2/A  wiring     uncovered  2026-01-08  2026-05-31   144

    Expirations by 2027-04-08: none

    Renewals that would cover the most units: none

    Files to check:
    FILE                                   REMARK
    Mill/gas unit A 2026-06-01.pdf         unmatched: its label fits no unit here, or several
    Mill/lift drive unit Z 2026-06-01.pdf  unmatched: its label fits no unit here, or several

    """
  listed = "gas: 12 months\ninsurance: 1 year\nlift: 1 year\nwiring: 5 years"
  expect_report(listed, files, 0, stdout)
}

test "a doubted file leaves days unknown just for the unit that it names" with scenarios {
  files = ["Mill/1/A/.keep", "Mill/1/B/.keep", "Mill/gas invoice unit A 2026-03-14.pdf"]
  stdout = """
    Survey of 2 units, from 2026-01-08 to 2027-01-08:
    KIND  COVERED TODAY  DAYS COVERED  UNCOVERED  UNKNOWN
    gas          0 of 2             0        431      301

    Gaps:
    UNIT      KIND  MARK       FROM        TO          DAYS
    Mill/1/A  gas   uncovered  2026-01-08  2026-03-13    65
    Mill/1/A  gas   unknown    2026-03-14  today        301
    Mill/1/B  gas   uncovered  2026-01-08  today        366

    Expirations by 2027-04-08: none

    Renewals that would cover the most units: none

    Files to check:
    FILE                                    REMARK
    Mill/gas invoice unit A 2026-03-14.pdf  in doubt: its name says that it may not be a valid certificate

    """
  expect_report("gas: 12 months", files, 1, stdout)
}

test "a unit's documents leave out those that name another" with scenarios {
  files = [
    "Mill/1/A/.keep",
    "Mill/1/B/.keep",
    "Mill/gas 2026-03-14.pdf",
    "Mill/gas unit A and B 2026-12-01.pdf",
  ]
  stdout = """
    Survey of 2 units, from 2026-01-08 to 2027-01-08:
    KIND  COVERED TODAY  DAYS COVERED  UNCOVERED  UNKNOWN
    gas          2 of 2           602        130        0

    Gaps:
    UNIT      KIND  MARK       FROM        TO          DAYS
    Mill/1/A  gas   uncovered  2026-01-08  2026-03-13    65
    Mill/1/B  gas   uncovered  2026-01-08  2026-03-13    65

    Expirations by 2027-04-08:
    LAST DAY    KIND  DOCUMENT                 UNITS  WHICH
    2027-03-13  gas   Mill/gas 2026-03-14.pdf      1  Mill/1/B

    Renewals that would cover the most units:
    LAST DAY    KIND  DOCUMENT                 UNITS  WHICH
    2027-03-13  gas   Mill/gas 2026-03-14.pdf      1  Mill/1/B

    Files to check: none

    Documents:
    UNIT      KIND  COVERS                    DOCUMENT                              ROUTE
    Mill/1/A  gas   2026-03-14 to 2027-03-13  Mill/gas 2026-03-14.pdf               inherited
    Mill/1/A  gas   2026-12-01 to 2027-11-30  Mill/gas unit A and B 2026-12-01.pdf  inherited
    Mill/1/B  gas   2026-03-14 to 2027-03-13  Mill/gas 2026-03-14.pdf               inherited

    """
  expect_report("gas: 12 months", files, 0, stdout, "--full")
}

test "documents that begin on one day are listed from the top down, label or not" with scenarios {
  files = ["gas unit A", "Mill/gas 1 unit A", "Mill/gas 2", "Mill/1/gas", "Mill/1/A/gas"]
  with_sample_estate(() => {
    for file in files { write_file("other/{file}", "%PDF") }
    report = run_command("kinds other --full").stdout
    rows = (report.cut_text("Documents:\n").1 else "").lines()
    expect rows.size == files.size + 1
    for at, file in files { expect rows[at + 1].contains("  {file}  ") }
  })
}

test "a file above several units is listed if its label fits none of them, or several"
    with scenarios {
  files = [
    "Mill/1/Flat 1/.keep",
    "Mill/2/Flat 1/.keep",
    "Mill/2/Flat 2/.keep",
    "Shed/1/A/.keep",
    "Mill/2/gas flat 22 2026-06-01.pdf",
    "Mill/gas flat 1 2026-06-01.pdf",
    "Mill/gas flat 2 2026-06-01.pdf",
    "Shed/gas unit Z 2026-06-01.pdf",
  ]
  stdout = """
    Survey of 4 units, from 2026-01-08 to 2027-01-08:
    KIND  COVERED TODAY  DAYS COVERED  UNCOVERED  UNKNOWN
    gas          4 of 4           888        576        0

    Gaps:
    UNIT           KIND  MARK       FROM        TO          DAYS
    Mill/1/Flat 1  gas   uncovered  2026-01-08  2026-05-31   144
    Mill/2/Flat 1  gas   uncovered  2026-01-08  2026-05-31   144
    Mill/2/Flat 2  gas   uncovered  2026-01-08  2026-05-31   144
    Shed/1/A       gas   uncovered  2026-01-08  2026-05-31   144

    Expirations by 2027-04-08: none

    Renewals that would cover the most units: none

    Files to check:
    FILE                               REMARK
    Mill/2/gas flat 22 2026-06-01.pdf  unmatched: its label fits no unit here, or several
    Mill/gas flat 1 2026-06-01.pdf     unmatched: its label fits no unit here, or several

    """
  expect_report("gas: 12 months", files, 0, stdout)
}

test "a file that names its neighbor is listed, unless it has another remark" with scenarios {
  files = [
    "Mill/1/A/gas unit B 2026-06-01.pdf",
    "Mill/1/B/gas invoice unit A 2026-03-14.pdf",
    "Mill/1/C/gas heating unit 9, 2026-06-01.pdf",
  ]
  stdout = """
    Survey of 3 units, from 2026-01-08 to 2027-01-08:
    KIND  COVERED TODAY  DAYS COVERED  UNCOVERED  UNKNOWN
    gas          1 of 3           222        876        0

    Gaps:
    UNIT      KIND  MARK       FROM        TO          DAYS
    Mill/1/A  gas   uncovered  2026-01-08  today        366
    Mill/1/B  gas   uncovered  2026-01-08  today        366
    Mill/1/C  gas   uncovered  2026-01-08  2026-05-31   144

    Expirations by 2027-04-08: none

    Renewals that would cover the most units: none

    Files to check:
    FILE                                        REMARK
    Mill/1/A/gas unit B 2026-06-01.pdf          misfiled: it names another unit
    Mill/1/B/gas invoice unit A 2026-03-14.pdf  in doubt: its name says that it may not be a valid certificate

    """
  expect_report("gas: 12 months", files, 1, stdout)
}

test "a range before a month isn't an expiry" with scenarios {
  files = [
    "Mill/1/A/gas units 1 to 12, January 2027.pdf",
    "Mill/1/B/gas 10th to 31st January 2027.pdf",
    "Mill/1/C/gas 4 to 13.03.2025.pdf",
  ]
  stdout = """
    Survey of 3 units, from 2026-01-08 to 2027-01-08:
    KIND  COVERED TODAY  DAYS COVERED  UNCOVERED  UNKNOWN
    gas          0 of 3             0          9    1,089

    Gaps:
    UNIT      KIND  MARK       FROM        TO          DAYS
    Mill/1/A  gas   unknown    2026-01-08  today        366
    Mill/1/B  gas   unknown    2026-01-08  today        366
    Mill/1/C  gas   unknown    2026-01-08  2026-12-30   357
    Mill/1/C  gas   uncovered  2026-12-31  today          9

    Expirations by 2027-04-08: none

    Renewals that would cover the most units: none

    Files to check:
    FILE                                          REMARK
    Mill/1/A/gas units 1 to 12, January 2027.pdf  in doubt: no period can be read from its name
    Mill/1/B/gas 10th to 31st January 2027.pdf    in doubt: no period can be read from its name
    Mill/1/C/gas 4 to 13.03.2025.pdf              in doubt: no period can be read from its name

    """
  expect_report("gas: 12 months", files, 1, stdout)
}

test "a to still marks an end after a date or a word, or before a year" with scenarios {
  files = [
    "Mill/1/11/gas flat 11 to 2027-06-30.pdf",
    "Mill/1/12/gas flat 12 valid to 30 June 2027.pdf",
    "Mill/1/13/gas 1 April 2026 to 30 June 2027.pdf",
    "Mill/1/14/gas units 1 to 14 2026-06-01.pdf",
  ]
  stdout = """
    Survey of 4 units, from 2026-01-08 to 2027-01-08:
    KIND  COVERED TODAY  DAYS COVERED  UNCOVERED  UNKNOWN
    gas          4 of 4           889        575        0

    Gaps:
    UNIT       KIND  MARK       FROM        TO          DAYS
    Mill/1/11  gas   uncovered  2026-01-08  2026-06-30   174
    Mill/1/12  gas   uncovered  2026-01-08  2026-06-30   174
    Mill/1/13  gas   uncovered  2026-01-08  2026-03-31    83
    Mill/1/14  gas   uncovered  2026-01-08  2026-05-31   144

    Expirations by 2027-04-08: none

    Renewals that would cover the most units: none

    Files to check: none

    """
  expect_report("gas: 12 months", files, 0, stdout)
}

test "a unit's number isn't the day of the month" with scenarios {
  files = ["Mill/1/G30/.keep", "Mill/gas flat G30 January 2026.pdf"]
  stdout = """
    Survey of 1 unit, from 2026-01-08 to 2027-01-08:
    KIND  COVERED TODAY  DAYS COVERED  UNCOVERED  UNKNOWN
    gas          0 of 1           335          0       31

    Gaps:
    UNIT        KIND  MARK     FROM        TO          DAYS
    Mill/1/G30  gas   unknown  2026-01-08  2026-01-30    23
    Mill/1/G30  gas   unknown  2027-01-01  today          8

    Expirations by 2027-04-08: none

    Renewals that would cover the most units:
    LAST DAY    KIND  DOCUMENT                            UNITS  WHICH
    2026-12-31  gas   Mill/gas flat G30 January 2026.pdf      1  Mill/1/G30

    Files to check:
    FILE                                REMARK
    Mill/gas flat G30 January 2026.pdf  partly in doubt: its date could be more than one day

    """
  expect_report("gas: 12 months", files, 1, stdout)
}

test "a label is a whole date, or no part of one" with scenarios {
  files = [
    "Mill/1/30/gas_flat_30_01_2026.pdf",
    "Mill/1/A/gas heating unit 2026-06-01.pdf",
    "Mill/1/Suite 2010/gas suite 2010.pdf",
  ]
  stdout = """
    Survey of 3 units, from 2026-01-08 to 2027-01-08:
    KIND  COVERED TODAY  DAYS COVERED  UNCOVERED  UNKNOWN
    gas          1 of 3           222        144      732

    Gaps:
    UNIT               KIND  MARK       FROM        TO          DAYS
    Mill/1/30          gas   unknown    2026-01-08  today        366
    Mill/1/A           gas   uncovered  2026-01-08  2026-05-31   144
    Mill/1/Suite 2010  gas   unknown    2026-01-08  today        366

    Expirations by 2027-04-08: none

    Renewals that would cover the most units: none

    Files to check:
    FILE                                  REMARK
    Mill/1/30/gas_flat_30_01_2026.pdf     in doubt: no period can be read from its name
    Mill/1/Suite 2010/gas suite 2010.pdf  in doubt: no period can be read from its name

    """
  expect_report("gas: 12 months", files, 1, stdout)
}

// Surveys Mill, which has this one certificate, and whose second floor can't be listed.
fn expect_with_closed_floor(certificate: Str, stdout: Str) {
  files = ["Mill/1/Flat 1/.keep", "Mill/1/Flat 2/.keep", "Mill/2/Flat 3/.keep", certificate]
  with_estate("gas: 12 months", files, () => {
    file_details.chmod("estate/Mill/2", 0)
    expect run_survey() == CommandResult { exit_code: 1, stdout }
  })
}

test "a closed floor isn't taken for the flat with its number" with scenarios {
  stdout = """
    Survey of 3 units, from 2026-01-08 to 2027-01-08:
    KIND  COVERED TODAY  DAYS COVERED  UNCOVERED  UNKNOWN
    gas          1 of 3           222        510      366

    Gaps:
    UNIT           KIND  MARK       FROM        TO          DAYS
    Mill/1/Flat 1  gas   uncovered  2026-01-08  today        366
    Mill/1/Flat 2  gas   uncovered  2026-01-08  2026-05-31   144
    Mill/2         gas   unknown    2026-01-08  today        366

    Expirations by 2027-04-08: none

    Renewals that would cover the most units: none

    Files to check:
    FILE    REMARK
    Mill/2  in doubt: it can't be examined (access is denied)

    """
  expect_with_closed_floor("Mill/gas flat 2 2026-06-01.pdf", stdout)
}

test "a certificate that may be for a flat on a closed floor covers no day" with scenarios {
  stdout = """
    Survey of 3 units, from 2026-01-08 to 2027-01-08:
    KIND  COVERED TODAY  DAYS COVERED  UNCOVERED  UNKNOWN
    gas          0 of 3             0        288      810

    Gaps:
    UNIT           KIND  MARK       FROM        TO          DAYS
    Mill/1/Flat 1  gas   uncovered  2026-01-08  2026-05-31   144
    Mill/1/Flat 1  gas   unknown    2026-06-01  today        222
    Mill/1/Flat 2  gas   uncovered  2026-01-08  2026-05-31   144
    Mill/1/Flat 2  gas   unknown    2026-06-01  today        222
    Mill/2         gas   unknown    2026-01-08  today        366

    Expirations by 2027-04-08: none

    Renewals that would cover the most units: none

    Files to check:
    FILE                            REMARK
    Mill/2                          in doubt: it can't be examined (access is denied)
    Mill/gas flat 3 2026-06-01.pdf  unmatched: its label fits no unit here, or several

    """
  expect_with_closed_floor("Mill/gas flat 3 2026-06-01.pdf", stdout)
}
