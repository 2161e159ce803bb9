import ./helpers { span_text }

fn reading_of(name: Str) -> Reading {
  listed = kinds.parse("gas, cp12: 1 year\nalarm: 7 days\ndue diligence: 1000 years")
  Conventions { kinds: listed, order: :either }.read(name)
}

fn summary(name: Str) -> Text {
  reading = reading_of(name)
  var parts = List<Text>()
  for cover in reading.covers {
    Validity { sure, possible } = cover.validity
    if sure is some(span) { parts.push(span_text(span)) }
    if sure != possible { parts.push("maybe {span_text(possible)}") }
  }

  if reading.remark is some(remark) { parts.push(remark.name) }
  parts.join(", ")
}

test "one date starts the term, unless it's called the end" {
  expect summary(each("gas 2025-03-14.pdf", "CP12 14th of March 2025", "gas 1 to 4 20250314"))
    == "2025-03-14..2026-03-13"
  expect summary(each("gas exp 2026-03-13", "gas expiry date 13.3.2026", "gas to 2026-03-13"))
    == "2025-03-14..2026-03-13"
}

test "the date of the next inspection doesn't start another term" {
  expect summary("gas renew by 2026-03-13") == "2025-03-14..2026-03-13"
  expect summary("gas next inspection 2025-03-13") == "maybe 2024-01-02..2026-12-30, undated"
}

test "two dates give the period, whatever the term" {
  name = each(
    "gas 2025-01-01 to 2026-06-30.pdf",
    "gas_20250101_20260630.pdf",
    "gas expires 2026-06-30 issued 2025-01-01.pdf",
  )
  expect summary(name) == "2025-01-01..2026-06-30"
}

test "a vague date covers just the days that every reading does" {
  expect summary("gas 03-04-2025.pdf")
    == "2025-04-03..2026-03-03, maybe 2025-03-04..2026-04-02, vague_date"
  expect summary("cp12 March 2025.pdf")
    == "2025-03-31..2026-02-28, maybe 2025-03-01..2026-03-30, vague_date"
  expect summary("alarm 2025-03.pdf") == "maybe 2025-03-01..2025-04-06, vague_date"
}

test "an unclear name leaves the time around its years in doubt" {
  name = each(
    "gas 2025.pdf",
    "gas 2025-02-30.pdf",
    "gas 2025-06-01 to 2025-01-01.pdf",
    "gas 2025-01-01 scanned 2025-09-09.pdf",
    "gas 2025-01-01 to 30-06-25.pdf",
    "gas 2025-01-01 expiry.pdf",
    "expiry gas 2025-01-01.pdf",
    "gas 20250101 20250202 20250303.pdf",
  )
  expect summary(name) == "maybe 2024-01-02..2026-12-30, undated"
  expect summary("gas.pdf") == "maybe always, undated"
}

test "a name that may be something else is sure of no day" {
  expect summary("gas invoice 2025-03-14") == "maybe 2025-03-14..2026-03-13, not_a_certificate"
  expect summary("gas alarm 2025-03-14")
    == "maybe 2025-03-14..2026-03-13, maybe 2025-03-14..2025-03-20, several_kinds"
  expect summary("lease 2025-03-14") == "unrelated"
}

test "the longest term fits around the earliest and the latest dates" {
  expect summary("due diligence 2099-12-31") == "2099-12-31..3099-12-30"
  expect summary("due diligence until 1900-01-01") == "0900-01-02..1900-01-01"
}

table Piece    | text: Str {
  date         | "2024-02-29"
  year         | "2025"
  number       | "03"
  large_number | "31"
  month        | "May"
  dash         | "-"
  space        | " "
  to           | " to "
  kind         | " alarm "
}

test "any name can be read, and its sure days are among its possible ones" (
  pieces: List<Piece>,
  rest: Text,
) {
  reading = reading_of("gas " + pieces.map(piece => piece.text).join("") + rest)
  expect not reading.covers.is_empty()
  for cover in reading.covers {
    sure = cover.validity.sure else continue
    expect cover.validity.possible.has(sure.first) and cover.validity.possible.has(sure.last)
  }
}
