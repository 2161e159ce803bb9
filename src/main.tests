// These helpers run the real main on a simulated machine. The tests here are of its command line,
// and those in surveys/ are of what it reports, by topic.
import server/scenarios { CommandResult, run_command, write_file }
import ./helpers { make_estate }

// Plays a scene with this list in the file "kinds", and an estate as `make_estate` describes it.
pub fn with_estate(listed: Str, files: [Str], scene: fn()) {
  scenarios.run(main, autostart: false, () => {
    write_file("kinds", listed)
    make_estate(files)
    scene()
  })
}

pub fn with_sample_estate(scene: fn()) {
  files = [
    "mill/insurance 2025-01-01 to 2027-01-31.pdf",
    "mill/1/a/gas 2025-03-01.pdf",
    "mill/1/a/gas 2026-03-11.pdf",
    "mill/1/b/gas 2025-12.pdf",
    "mill/1/b/gas 2026-12-01.pdf (empty)",
  ]
  with_estate("gas: 1 year\ninsurance: 1 year\n", files, scene)
}

// Surveys the scene's estate on 2027-01-08. `scope` has the lines for --scope, if it's given.
pub fn run_survey(options: Str = "", scope: Str? = none) -> CommandResult {
  command = "kinds estate --today 2027-01-08 {options}"
  write_file("scope", scope else return run_command(command))
  run_command("{command} --scope scope")
}

pub fn expect_report(
  listed: Str,
  files: [Str],
  exit_code: u8,
  stdout: Str,
  options: Str = "",
  scope: Str? = none,
) {
  with_estate(listed, files, () => {
    expect run_survey(options, scope) == CommandResult { exit_code, stdout }
  })
}

pub fn refused(message: Str) -> CommandResult {
  CommandResult { exit_code: 2, stderr: "certgaps: {message}\n" }
}

test "today is the local date" with scenarios {
  with_sample_estate(() => {
    expect run_command("TZ=UTC kinds estate").stdout.contains("from 2026-03-01 to 2027-03-01")
    expect run_command("TZ=HST10 kinds estate").stdout.contains("from 2026-02-28 to 2027-02-28")
  })
}

test "a survey that can't be made says why" with scenarios {
  with_sample_estate(() => {
    expect run_command("kinds nowhere") == refused("nowhere: no such file or folder")
    expect run_command("nothing estate") == refused("nothing: no such file or folder")
    expect run_command("kinds estate --today 0000-06-01") == refused("--today is too early")
    expect run_command("kinds estate --since 2027-01-09 --today 2027-01-08")
      == refused("--since is after 2027-01-08, the last day of the survey")
    expect run_command("kinds estate --ahead 3000000") == refused("--ahead goes past the year 9999")
    write_file("kinds", "gas: 1 year\ngas: 2 years\n")
    expect run_command("kinds estate")
      == refused("kinds: line 2: an earlier kind has the same name")
  })
}

test "a kind's name can't be repeated in another spelling, and a comment counts as a line"
    with scenarios {
  listed = "gas safety, cp12: 12 months\n# Boilers\nCP-12: 1 year\n"
  with_estate(listed, ["Mill/1/A/gas safety 2026-06-01.pdf"], () => {
    expect run_survey() == refused("kinds: line 3: an earlier kind has the same name")
  })
}

test "a second scope is refused" with scenarios {
  with_estate("gas: 12 months\nlift: 6 months\n", ["Mill/1/A/gas 2026-06-01.pdf"], () => {
    write_file("a", "Mill: needs lift\n")
    write_file("b", ".: no lift\n")
    expect run_survey("--scope a --scope b") == refused("--scope can be given only once")
  })
}

test "no scope is dropped, however it's written and wherever it is" with scenarios {
  with_sample_estate(() => {
    write_file("a", "mill: needs gas")
    write_file("b", ".: no gas")
    var arguments: List<Text> = ["kinds", "estate", "--full"]
    for _ in 0..each(2, 3) { arguments.insert(each(0, 2), each("--scope a", "--scope=b")) }

    expect run_command(arguments.join(" ")) == refused("--scope can be given only once")
  })
}

test "a name that looks like --scope isn't a second one" with scenarios {
  with_sample_estate(() => {
    write_file("scope", ".: no gas, insurance")
    write_file("--scope", "gas: 1 year\ninsurance: 1 year")
    expect run_command("--scope scope --filing=--scope -- --scope estate").exit_code == 0
  })
}

test "any other option that takes one value keeps its last" with scenarios {
  with_sample_estate(() => {
    first = "--since 2020-01-01 --today 2021-01-01 --ahead 1 --depth 1 --dates month-first --full"
    last = "--since 2026-01-01 --today 2027-01-08 --ahead 60 --depth 3 --dates day-first --full"
    expect run_command("kinds estate {first} {last}") == run_command("kinds estate {last}")
  })
}
