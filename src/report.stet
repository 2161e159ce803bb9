// Writes a survey for people to read.
import unicode { Align }
import ./calendar { day_text }
import ./survey { Survey }
import ./timeline { Mark }

type Row = List<Text>

pub fn text(findings: Survey) -> Text { [summary(findings), gaps(findings)].join("\n") }

fn summary(findings: Survey) -> Text {
  Survey { estate, required, .. } = findings
  var rows = List<Row>()
  for position, kind in estate.kinds {
    histories = findings.histories.filter(history => history.duty.kind == position)
    covered_today = histories.count(history => history.mark_today() is :covered)
    var row: Row = [kind.name, "{covered_today} of {histories.size}"]
    for mark in Mark.all {
      row.push("{histories.sum(history => history.day_count(mark))}")
    }

    rows.push(row)
  }

  units = estate.unit_count().with_noun("unit", "units")
  title = "Survey of {units}, from {day_text(required.first)} to {day_text(required.last)}"
  section(title, [:kind, :covered_today, :covered_days, :uncovered_days, :unknown_days], rows)
}

fn gaps(findings: Survey) -> Text {
  Survey { estate, required, .. } = findings
  var rows = List<Row>()
  for history in findings.histories {
    for run in history.runs {
      if run.mark is :covered { continue }
      rows.push([
        estate.unit_name(history.duty.unit),
        estate.kinds[history.duty.kind].name,
        run.mark.name,
        day_text(run.span.first),
        if run.span.last == required.last { "today" } else { day_text(run.span.last) },
        "{run.span.day_count()}",
      ])
    }
  }

  section("Gaps", [:unit, :kind, :mark, :from, :to, :days], rows)
}

table Column     | heading: Str    | alignment: Align {
  unit           | "UNIT"          | :left
  kind           | "KIND"          | :left
  mark           | "MARK"          | :left
  from           | "FROM"          | :left
  to             | "TO"            | :left
  days           | "DAYS"          | :right
  covered_today  | "COVERED TODAY" | :right
  covered_days   | "DAYS COVERED"  | :right
  uncovered_days | "UNCOVERED"     | :right
  unknown_days   | "UNKNOWN"       | :right
}

// Names from the disk are only ever printed in these tables, which replace control characters.
fn section(title: Str, columns: [Column], take rows: List<Row>) -> Text {
  if rows.is_empty() { return "{title}: none\n" }
  rows.insert(0, columns.map(column => "{column.heading}"))
  "{title}:\n{unicode.format_table(rows, columns.map(column => column.alignment))}"
}
