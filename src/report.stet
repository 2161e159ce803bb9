// Writes a survey for people to read.
import unicode { Align }
import ./calendar { Span, day_text }
import ./estate { Estate, Evidence }
import ./outlook { Certificate }
import ./survey { Gap, Survey }

const max_units_named = 3
const max_renewals_shown = 10

type Row = List<Text>

// A full report shortens no list, and also shows each unit's documents. A scoped one also tells
// of what isn't required.
pub fn text(findings: Survey, is_full: Bool, is_scoped: Bool) -> Text {
  var sections: List<Text> = [
    summary(findings, is_scoped),
    gaps(findings),
    expirations(findings, is_full),
  ]
  if is_scoped { sections.push(new_needs(findings, is_full)) }
  sections.push(renewals(findings, is_full))
  sections.push(files_to_check(findings.estate, is_full))
  if is_full { sections.push(documents_by_unit(findings)) }
  sections.join("\n")
}

fn summary(findings: Survey, is_scoped: Bool) -> Text {
  Survey { estate, surveyed, .. } = findings
  var rows = List<Row>()
  for position, kind in estate.kinds {
    totals = findings.totals(position)
    var row: Row = [
      kind.name,
      "{totals.covered_today.with_commas()} of {totals.required_today.with_commas()}",
      totals.covered_days.with_commas(),
      totals.uncovered_days.with_commas(),
      totals.unknown_days.with_commas(),
    ]
    if is_scoped { row.push(totals.not_required_days.with_commas()) }
    rows.push(row)
  }

  units = estate.unit_count().with_noun("unit", "units")
  title = "Survey of {units}, from {span_text(surveyed)}"
  var columns: List<Column> = [:kind, :covered_today, :covered_days, :uncovered_days, :unknown_days]
  if is_scoped { columns.push(:not_required) }
  section(title, columns, rows)
}

fn gaps(findings: Survey) -> Text {
  Survey { estate, surveyed, .. } = findings
  var rows = List<Row>()
  for gap in findings.gaps() {
    Gap { duty, run } = gap
    rows.push([
      estate.unit_name(duty.unit),
      estate.kinds[duty.kind].name,
      run.mark.name,
      day_text(run.span.first),
      if run.span.last == surveyed.last { "today" } else { day_text(run.span.last) },
      "{run.span.day_count()}",
    ])
  }

  section("Gaps", [:unit, :kind, :mark, :from, :to, :days], rows)
}

fn expirations(findings: Survey, is_full: Bool) -> Text {
  title = "Expirations by {day_text(findings.coming.last)}"
  certificate_section(title, findings.estate, findings.expirations, is_full)
}

fn new_needs(findings: Survey, is_full: Bool) -> Text {
  estate = findings.estate
  var rows = List<Row>()
  for need in findings.new_needs {
    rows.push([
      day_text(need.first_day),
      estate.kinds[need.kind].name,
      "{need.units.size}",
      unit_names(estate, need.units, is_full),
    ])
  }

  title = "Newly required by {day_text(findings.coming.last)}, without cover"
  section(title, [:first_day, :kind, :unit_count, :unit_names], rows)
}

fn renewals(findings: Survey, is_full: Bool) -> Text {
  count = findings.renewals.size
  shown = findings.renewals.first_items(if is_full { count } else { max_renewals_shown })
  var title = "Renewals that would cover the most units"
  if shown.size < count { title += " ({shown.size} of {count})" }
  certificate_section(title, findings.estate, shown, is_full)
}

fn certificate_section(
  title: Str,
  estate: Estate,
  certificates: [Certificate],
  is_full: Bool,
) -> Text {
  var rows = List<Row>()
  for certificate in certificates {
    rows.push([
      day_text(certificate.last_day),
      estate.kinds[certificate.kind].name,
      estate.document_name(certificate.document),
      "{certificate.units.size}",
      unit_names(estate, certificate.units, is_full),
    ])
  }

  section(title, [:last_day, :kind, :document, :unit_count, :unit_names], rows)
}

fn unit_names(estate: Estate, units: [Size], is_full: Bool) -> Text {
  named = if is_full { units } else { units.first_items(max_units_named) }
  names = named.map(unit => "{estate.unit_name(unit)}").join(", ")
  if named.size == units.size { names } else { "{names} and {units.size - named.size} more" }
}

fn files_to_check(estate: Estate, is_full: Bool) -> Text {
  var rows = List<Row>()
  for document in estate.documents_to_check(is_full) {
    remark = document.reading.remark else panic("a document to check has a remark")
    cause = if document.failure is some(failure) { " ({failure})" } else { "" }
    rows.push([estate.relative(document.link else document.path), "{remark.message}{cause}"])
  }

  listing = section("Files to check", [:file, :remark], rows.sorted())
  left_out = estate.documents.count(document => document.reading.remark == :unrelated)
  if is_full or left_out == 0 { return listing }
  listing
    + "Ignored {left_out.with_noun("file that names", "files that name")} no required kind (see --full).\n"
}

fn documents_by_unit(findings: Survey) -> Text {
  estate = findings.estate
  var rows = List<Row>()
  for duty in estate.duties() {
    in_order = estate.evidence(duty).sorted_by(item => (item.validity.possible.first, item.rank))
    for evidence in in_order {
      if evidence.validity.possible.last < findings.surveyed.first { continue }
      rows.push([
        estate.unit_name(duty.unit),
        estate.kinds[duty.kind].name,
        if evidence.validity.sure is some(sure) { span_text(sure) } else { "unknown" },
        estate.document_name(evidence.document),
        route(estate, evidence),
      ])
    }
  }

  section("Documents", [:unit, :kind, :covers, :document, :route], rows)
}

fn route(estate: Estate, evidence: Evidence) -> Text {
  link = evidence.link else return if evidence.is_inherited { "inherited" } else { "filed here" }
  "{if evidence.is_inherited { "inherited" } else { "shared" }} by the link {estate.relative(link)}"
}

fn span_text(span: Span) -> Text { "{day_text(span.first)} to {day_text(span.last)}" }

table Column     | heading: Str    | alignment: Align {
  unit           | "UNIT"          | :left
  kind           | "KIND"          | :left
  mark           | "MARK"          | :left
  from           | "FROM"          | :left
  to             | "TO"            | :left
  days           | "DAYS"          | :right
  file           | "FILE"          | :left
  remark         | "REMARK"        | :left
  covers         | "COVERS"        | :left
  document       | "DOCUMENT"      | :left
  route          | "ROUTE"         | :left
  first_day      | "FIRST DAY"     | :left
  last_day       | "LAST DAY"      | :left
  unit_count     | "UNITS"         | :right
  unit_names     | "WHICH"         | :left
  covered_today  | "COVERED TODAY" | :right
  covered_days   | "DAYS COVERED"  | :right
  uncovered_days | "UNCOVERED"     | :right
  unknown_days   | "UNKNOWN"       | :right
  not_required   | "NOT REQUIRED"  | :right
}

// Names from the disk are only ever printed in these tables, which replace control characters.
fn section(title: Str, columns: [Column], take rows: List<Row>) -> Text {
  if rows.is_empty() { return "{title}: none\n" }
  rows.insert(0, columns.map(column => "{column.heading}"))
  "{title}:\n{unicode.format_table(rows, columns.map(column => column.alignment))}"
}
