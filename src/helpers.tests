import file_details
import io
import system
import time
import ./calendar { Day, Span, day_text }
import ./disk
import ./estate { Estate }
import ./kinds
import ./names { Conventions }
import ./places { Layout }
import ./scope_file

pub fn day(text: Str) -> Day {
  (time.Date.parse(text) else panic("not a date")).day_number()
}

pub fn span_text(span: Span) -> Text {
  if span == calendar.all_time { return "always" }
  if span.first == span.last {
    day_text(span.first)
  } else {
    "{day_text(span.first)}..{day_text(span.last)}"
  }
}

// Makes what each line describes in the folder "estate": "a/" is a folder, "a -> b" is a symbolic
// link, "a = b" is a hard link, "a (empty)" is an empty file, and anything else is a document.
pub fn make_estate(lines: [Str]) {
  for line in lines {
    io.make_folders(
      system.any_path("estate/{line.cut_text(" -> ").0.cut_text(" = ").0}".cut_last('/').0)
    )
    if line.cut_text(" -> ") is (link, some(target)) {
      file_details.make_symlink(system.any_path(target), in_estate(link))
    } else if line.cut_text(" = ") is (link, some(original)) {
      file_details.make_hard_link(in_estate(original), in_estate(link))
    } else if line.strip_suffix(" (empty)") is some(path) {
      io.save(in_estate(path), "")
    } else if not line.ends_with("/") {
      io.save(in_estate(line), "%PDF")
    }
  }
}

pub fn in_estate(path: Str) -> Path { system.any_path("estate/{path}") }

// Reads the folder "estate", whose units need a gas certificate each year.
pub fn read_estate(scope: Str = "", unit_depth: Size = 2) -> Estate {
  conventions = Conventions { kinds: kinds.parse("gas: 1 year"), order: :either }
  var estate =
    Estate(disk.scan("estate"), Layout { unit_depth, filing_names: ["certs"] }, conventions)
  estate.set_scope(scope_file.parse(scope, estate.kinds, estate.place_names(), []))
  estate
}
