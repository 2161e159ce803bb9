// certgaps KINDS FOLDER
//
// Surveys a landlord's folders, and reports the days when a unit lacked a required certificate.
import cli
import io
import system
import time { Date }
import zone
import ./calendar { Day, Span }
import ./dates { Order }
import ./disk
import ./estate { Estate }
import ./kinds
import ./metadata
import ./names { Conventions }
import ./places { Layout }
import ./report
import ./scope { Line }
import ./scope_file
import ./survey { Survey }

// The survey changes nothing on the disk.
claim never uses files except [files.read]

// A file's modification time can't reach the survey, since none of these calls returns one.
claim never uses files except [
  system.time_zone,
  io.read_text,
  io.list_names,
  io.real_path,
  metadata.of_entry,
  metadata.of_target,
]

// Finds the days when a unit under FOLDER lacked a required certificate. KINDS is a file with a
// line such as "gas safety: 12 months" for each kind. Exits with 0 if every unit has all that it
// needs today, and with 1 if one doesn't, or if something couldn't be examined.
data Options {
  kinds: cli.File,
  folder: cli.File,
  since: Date?,            // the first day of the survey (default: a year before today)
  today: Date?,            // the last day of the survey (default: the local date)
  ahead: Size = 90,        // how many days to look ahead for expirations
  depth: u8 = 3,           // how many levels below FOLDER the units are
  filing: List<Text>,      // a folder with this name holds documents, and isn't a floor or a unit
  dates: Order = :either,  // how to read a date such as 03-04-2025
  scope: cli.File?,        // where and when each kind is required, in lines such as "Shed: no lift"
  full: Bool,              // shorten no list, and show the documents that cover each unit
}

Options is cli.Cli {
  kinds as "KINDS",
  folder as "FOLDER",
  since as "--since YYYY-MM-DD",
  today as "--today YYYY-MM-DD",
  filing as "--filing NAME",
  dates as "--dates",
  scope as "--scope FILE"
}

// cli.read keeps only the last --scope, which would drop the others' lines without a word.
// Declaring the option as a List would show them all, but then --help would say that it can be
// repeated.
fn has_second_scope() -> Bool {
  arguments = Env.args()
  options = arguments[..arguments.find_where(argument => argument == "--") else arguments.size]
  options.count(option => option == "--scope" or option.starts_with("--scope=")) > 1
}

// Why a survey couldn't be made, in words for the user.
type Refusal { message: Text }

fn local_date() -> Date {
  here = zone.local(system.time_zone()) catch e { fail Refusal { message: "{e}" } }
  here.to_local(Clock.now()).date
}

fn surveyed_days(options: Options) -> Span {
  today = options.today else local_date()
  since = options.since
    else today.plus_months(-12)
    else fail Refusal { message: "--today is too early" }
  if since > today {
    fail Refusal { message: "--since is after {today}, the last day of the survey" }
  }

  Span { first: since.day_number(), last: today.day_number() }
}

fn coming_days(today: Day, ahead: Size) -> Span {
  last = Day.of(today + ahead) else fail Refusal { message: "--ahead goes past the year 9999" }
  Span { first: today, last }
}

fn read_estate(options: Options) -> Estate {
  list = options.kinds.path()
  listed = kinds.parse(io.read_text(list)) catch kinds.ListError(e) {
    fail Refusal { message: "{list}: {e}" }
  }

  layout = Layout { unit_depth: options.depth, filing_names: options.filing }
  var estate = Estate(disk.scan(options.folder.path()), layout, Conventions {
    kinds: listed,
    order: options.dates,
  })

  if options.scope is some(file) { estate.set_scope(read_scope(file.path(), estate)) }
  estate
}

fn read_scope(path: Path, estate: Estate) -> List<Line> {
  text = io.read_text(path)
  scope_file.parse(text, estate.kinds, estate.place_names(), estate.unseen_names()) catch e {
    fail Refusal { message: "{path}: {e}" }
  }
}

fn make_survey(options: Options) -> Survey {
  // No day falls between the surveyed days and the coming ones, which go as far as was asked.
  claim if succeeds {
    result.coming.first == result.surveyed.last
      and result.coming.last == result.surveyed.last + options.ahead
      and (if options.today is some(today) { result.surveyed.last == today.day_number() })
      and (if options.since is some(since) { result.surveyed.first == since.day_number() })
  }

  // Only --scope can excuse a day.
  claim if succeeds and options.scope is none { result.estate.scope.lines.is_empty() }

  surveyed = surveyed_days(options)
  coming = coming_days(surveyed.last, options.ahead)
  estate = read_estate(options) catch io.Error(e) { fail Refusal { message: e.unquoted() } }
  Survey(estate, surveyed, coming)
}

fn report_error(exit_code: u8, message: Str) -> u8 {
  io.report(exit_code, "certgaps: {system.unquoted_line(message)}")
}

fn main() -> u8 {
  // Once a survey is made, the exit code is 0 or 1 as it deserves, or else 3 for lost output.
  claim every make_survey(_) returned made {
    result
      == if io.with_stdout(_) returned _ {
        if made.deserves_all_clear() { 0 } else { 1 }
      } else {
        3
      }
  }

  claim if make_survey(_) called and not make_survey(_) returned _ { result == 2 }
  claim if has_second_scope() returned true { result == 2 and make_survey never called }

  options = cli.read<Options>("certgaps") catch e { return cli.report(e) }
  if has_second_scope() { return report_error(2, "--scope can be given only once") }

  findings = make_survey(options) catch refusal { return report_error(2, refusal.message) }
  is_scoped = options.scope is not none
  io.with_stdout(print => print(report.text(findings, options.full, is_scoped))) catch e {
    return report_error(3, "the report is incomplete: {e}")
  }

  if findings.is_all_clear() { 0 } else { 1 }
}
