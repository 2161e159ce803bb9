import sim
import time { Date }
import ./calendar { Day, Span }
import ./helpers { span_text }

fn reading_of(name: Str) -> Reading {
  listed = kinds.parse("gas, cp12: 1 year\nalarm: 7 days\ndue diligence: 1000 years")
  Conventions { kinds: listed, order: :either }.read(name)
}

fn summary(name: Str) -> Text {
  reading = reading_of(name)
  var parts = List<Text>()
  for cover in reading.covers {
    Validity { sure, possible } = cover.validity
    if sure is some(span) { parts.push(span_text(span)) }
    if sure != possible { parts.push("maybe {span_text(possible)}") }
  }

  if reading.remark is some(remark) { parts.push(remark.name) }
  parts.join(", ")
}

test "one date starts the term, unless it's called the end" {
  expect summary(each("gas 2025-03-14.pdf", "CP12 14th of March 2025", "gas 1 to 4 20250314"))
    == "2025-03-14..2026-03-13"
  expect summary(each("gas exp 2026-03-13", "gas expiry date 13.3.2026", "gas to 2026-03-13"))
    == "2025-03-14..2026-03-13"
}

test "the date of the next inspection doesn't start another term" {
  expect summary("gas renew by 2026-03-13") == "2025-03-14..2026-03-13"
  expect summary("gas next inspection 2025-03-13") == "maybe 2024-01-02..2026-12-30, undated"
}

test "two dates give the period, whatever the term" {
  name = each(
    "gas 2025-01-01 to 2026-06-30.pdf",
    "gas_20250101_20260630.pdf",
    "gas expires 2026-06-30 issued 2025-01-01.pdf",
  )
  expect summary(name) == "2025-01-01..2026-06-30"
}

test "a vague date covers just the days that every reading does" {
  expect summary("gas 03-04-2025.pdf")
    == "2025-04-03..2026-03-03, maybe 2025-03-04..2026-04-02, vague_date"
  expect summary("cp12 March 2025.pdf")
    == "2025-03-31..2026-02-28, maybe 2025-03-01..2026-03-30, vague_date"
  expect summary("alarm 2025-03.pdf") == "maybe 2025-03-01..2025-04-06, vague_date"
}

test "an unclear name leaves the time around its years in doubt" {
  name = each(
    "gas 2025.pdf",
    "gas 2025-02-30.pdf",
    "gas 2025-06-01 to 2025-01-01.pdf",
    "gas 2025-01-01 scanned 2025-09-09.pdf",
    "gas 2025-01-01 expiry.pdf",
    "expiry gas 2025-01-01.pdf",
    "gas 20250101 20250202 20250303.pdf",
  )
  expect summary(name) == "maybe 2024-01-02..2026-12-30, undated"
  expect summary(each("gas.pdf", "gas 2025-01-01 to 30-06-25.pdf")) == "maybe always, undated"
}

test "a name that may be something else is sure of no day" {
  expect summary("gas invoice 2025-03-14") == "maybe 2025-03-14..2026-03-13, not_a_certificate"
  expect summary("gas alarm 2025-03-14")
    == "maybe 2025-03-14..2026-03-13, maybe 2025-03-14..2025-03-20, several_kinds"
  expect summary("lease 2025-03-14") == "unrelated"
}

test "the longest term fits around the earliest and the latest dates" {
  expect summary("due diligence 2099-12-31") == "2099-12-31..3099-12-30"
  expect summary("due diligence until 1900-01-01") == "0900-01-02..1900-01-01"
}

table Piece    | text: Str {
  date         | "2024-02-29"
  year         | "2025"
  number       | "03"
  large_number | "31"
  month        | "May"
  dash         | "-"
  space        | " "
  to           | " to "
  kind         | " alarm "
  unit         | " unit "
  accent       | "\u{301}"
  extension    | ".é"
}

test "any name can be read, and its sure days are among its possible ones" (
  pieces: List<Piece>,
  rest: Text,
) {
  reading = reading_of("gas " + pieces.map(piece => piece.text).join("") + rest)
  expect not reading.covers.is_empty()
  for cover in reading.covers {
    sure = cover.validity.sure else continue
    expect cover.validity.possible.has(sure.first) and cover.validity.possible.has(sure.last)
  }
}

// The words below are written out from README.md, so that they don't share a slip with the code.
const end_marks: List<Text> = [
  "to", "expires", "expiry date", "exp", "until", "till", "til", "through", "thru", "ends",
  "ending", "ended", "end date", "lapsed", "lapses", "due", "next", "renew", "renews",
]

const unsettling_words: List<Text> = ["end", "year end", "renewal", "renewal date"]

const doubting_words: List<Text> = [
  "bill", "canceled", "cancellation", "cancelled", "claim", "draft", "fail", "failed", "failure",
  "invoice", "meter", "proposal", "quotation", "quote", "receipt", "reminder", "terminated",
  "unsatisfactory", "void",
]

// From 1970 to 2096.
type WrittenDay = Day where 0 <= it <= 46_000

// Writes a file's name in one of the ways that people do, with a word that means nothing before it.
fn written(phrases: [Text]) -> Text {
  plain = sim.one_of(["scan", "West End House", "renewal pack", "Billington", "tiles", "weekend"])
  name = "{plain} {phrases.join(" ")}.pdf".replace(" ", sim.one_of([" ", "_", "-"]))
  if Sim.below(2) == 0 { name } else { name.upper_ascii() }
}

fn date_text(day: Day) -> Text {
  date = Date.from_day_number(day)
  filler = sim.one_of(["", "on ", "by ", "the ", "on the "])
  match Sim.below(3) {
    0 => "{filler}{date}"
    1 => filler + "{date}".replace("-", "")
    else => "{filler}{date.day} of {time.month_names[date.month - 1]} {date.year}"
  }
}

fn exactly(first: Day, last: Day) -> Text { span_text(Span { first, last }) }

test "a date that's called an end is the last day of cover" (last: WrittenDay, length: u8) {
  for mark in end_marks {
    (start, end) = (date_text(last - length), "{mark} {date_text(last)}")
    expect summary(written(["alarm", end])) == exactly(last - 6, last)
    expect summary(written([end, "alarm"])) == exactly(last - 6, last)
    expect summary(written(["alarm", start, end])) == exactly(last - length, last)
    expect summary(written(["alarm", end, "issued", start])) == exactly(last - length, last)
  }
}

test "a name that doesn't settle which date is the end reads like one with only a year" (
  day: WrittenDay,
) {
  year_only = summary("alarm {Date.from_day_number(day).year}")
  date = date_text(day)
  for word in unsettling_words { expect summary(written(["alarm", word, date])) == year_only }

  for mark in end_marks {
    expect summary(written(["alarm", date, mark])) == year_only
    expect summary(written(["alarm", mark, date, "to", date])) == year_only
    expect summary(written([mark, "alarm", date])) == year_only
  }
}

test "end and renewal mean nothing, except just before the only date" (
  first: WrittenDay,
  length: u8,
) {
  (start, end) = (date_text(first), date_text(first + length))
  for word in unsettling_words {
    expect summary(written([word, "alarm", start])) == exactly(first, first + 6)
    expect summary(written(["alarm", start, word])) == exactly(first, first + 6)
    expect summary(written(["alarm", word, "due", start])) == exactly(first - 6, first)
    expect summary(written(["alarm", word, start, "to", end])) == exactly(first, first + length)
    expect summary(written(["alarm", word, start, end])) == exactly(first, first + length)
  }
}

test "a kind's own words say nothing about its date" {
  kind = each("year end", "lease renewal", "end date", "lapsed")
  conventions = Conventions { kinds: kinds.parse("{kind}: 1 year"), order: :either }
  expect conventions.read("{kind} date 2025-03-14") == reading_of("gas 2025-03-14")
}

test "a doubting word, anywhere in a name, leaves all of its period in doubt" (day: WrittenDay) {
  (date, mark) = (date_text(day), sim.one_of(end_marks))
  dating = sim.one_of([
    date,
    "{mark} {date}",
    "{date} {mark} {date_text(day + 30)}",
    "May 2025",
    "2025",
    "",
  ])
  possible = reading_of(written(["gas", dating])).covers[0].validity.possible
  expected = Reading {
    covers: [Cover { kind: 0, validity: Validity { sure: none, possible } }],
    remark: :not_a_certificate,
  }

  for word in doubting_words + doubting_words.map(singular => "{singular}s") {
    var phrases: List<Text> = ["gas", dating]
    phrases.insert(Sim.below(3), word)
    expect reading_of(written(phrases)) == expected
  }
}

test "part of a word casts no doubt" {
  word = each(doubting_words)
  for longer in ["{word}ington", "dis{word}", "{word}ss"] {
    expect summary("gas {longer} 2025-03-14") == "2025-03-14..2026-03-13"
  }
}

test "a word casts no doubt where it spells the kind, but does elsewhere in the name" {
  word = each(doubting_words) + each("", "s")
  conventions = Conventions { kinds: kinds.parse("{word} check: 1 year"), order: :either }
  expect conventions.read("{word} check 2025-03-14") == reading_of("gas 2025-03-14")
  expect conventions.read("{word} check {word} 2025-03-14") == reading_of("gas invoice 2025-03-14")
}

test "a year and a part's number aren't a date" {
  expect summary(each("gas 2025 1 of 2.pdf", "gas 1 of 2 2025.pdf")) == summary("gas 2025.pdf")
}

test "numbers that any word keeps apart never make a date" {
  word = each("of", "on", "by", "the", "date", "st", "nd", "rd", "th", "part")
  name = each(
    "2025 {word} 1 2",
    "2025 1 {word} 2",
    "1 {word} 2 2025",
    "1 2 {word} 2025",
    "2025 {word} 03",
  )
  expect summary("gas {name}".replace(" ", each(" ", "-", "_", "."))) == summary("gas 2025")
}

test "a part's number takes nothing from a date beside it" (day: WrittenDay) {
  expect summary(written(["alarm", date_text(day), "1 of 2"])) == exactly(day, day + 6)
}

test "a day may have its ending in a date that's all numbers" {
  expect summary("gas 14th.03.2025") == "2025-03-14..2026-03-13"
  expect summary("gas 1st.01-31st.12.2025") == summary("gas 2025")
}

test "half of a period in numbers leaves the name unclear" {
  name =
    each("gas 01.2025-06.2025.pdf", "gas 01.2025-30.06.2025.pdf", "gas 01.10 to 31.12.2025.pdf")
  expect summary(name) == summary("gas 2025.pdf")
}

// Writes a date by a form such as "d m Y", in which y is a year of two digits.
fn in_form(day: Day, form: Str, separator: Str) -> Text {
  date = Date.from_day_number(day)
  form
    .replace(" ", separator)
    .replace("d", date.day.zero_pad(2))
    .replace("m", date.month.zero_pad(2))
    .replace("y", (date.year % 100).zero_pad(2))
    .replace("Y", "{date.year}")
}

test "a period in numbers covers no day outside it, whatever part of a date is left out" (
  first: WrittenDay,
  length: u8,
) {
  conventions = Conventions { kinds: kinds.parse("gas: 1 year"), order: :day_first }
  period = Span { first, last: first + length }
  forms: List<(Text, Text)> = [
    ("d m", "d m Y"),
    ("d m y", "d m Y"),
    ("m Y", "d m Y"),
    ("m Y", "m Y"),
    ("m Y", "m y"),
    ("m Y", "d m y"),
    ("d m Y", "d m"),
    ("d m Y", "d m y"),
    ("d m Y", "m Y"),
    ("Y m", "Y m d"),
    ("Y m", "Y m"),
    ("Y m d", "Y m"),
    ("Y m d", "m d"),
    ("Y m d", "y m d"),
  ]
  separator = sim.one_of([".", "-", "_", " "])
  joint = sim.one_of(["-", " - ", "_", " to ", " until ", " till ", " til ", " through ", " thru "])
  for (start, end) in forms {
    // No reader could tell 02-2015-03-15 from a number and a whole date.
    if joint == separator and start == "m Y" and end.ends_with("y") { continue }
    name = "gas {in_form(first, start, separator)}{joint}{in_form(period.last, end, separator)}.pdf"
    sure = conventions.read(name).covers[0].validity.sure else continue
    expect (name, period.has(sure.first) and period.has(sure.last)) == (name, true)
  }
}

test "a unit's number or a policy's years aren't half of a period" {
  name = each("gas 1-2 2025-03-14", "gas 2025-26 2025-03-14", "gas 2025-2026 14-03-2025")
  expect summary(name) == "2025-03-14..2026-03-13"
}

test "the 20th of a month in eight digits isn't put in the wrong decade" {
  expect reading_of("gas 20122026.pdf").covers[0].validity.possible.has(helpers.day("2026-12-20"))
}

test "a date with its whole year leaves none of its term uncovered, even if it can't be read" (
  day: WrittenDay,
) {
  for form in ["d m Y", "m d Y", "Y m d"] {
    for separator in ["", ".", "-", " - ", "x"] {
      possible = reading_of("alarm {in_form(day, form, separator)}").covers[0].validity.possible
      expect possible.has(day) and possible.has(day + 6)
    }
  }
}

test "a warning sign doesn't hide the word after it" {
  expect summary("gas \u{26a0}\u{fe0f}failed 2025-03-14") == summary("gas failed 2025-03-14")
}

test "a to that's apart from its date is only let off in a range, before the dates" (
  day: WrittenDay,
) {
  range_ends: List<Text> = ["1", "104", "A", "d", "1A", "G01", "2nd", "É", "e\u{301}"]
  others: List<Text> = ["valid", "up", "AB", "midnight", "and including", "Acme", "alarm"]
  (date, year_only) = (date_text(day), summary("alarm {Date.from_day_number(day).year}"))
  for left in range_ends + others {
    right = sim.one_of(range_ends + others)
    is_range = range_ends.has(left) and range_ends.has(right)
    expect summary("alarm {left} to {right} cert {date}")
      == if is_range { exactly(day, day + 6) } else { year_only }
    expect summary("alarm {date} cert {left} to {right}") == year_only
    expect summary("to {right} alarm {date}") == year_only
  }
}

test "a kind's own number doesn't make a range" {
  expect summary(each("cp12 to 4 cert 2025-03-14", "4 to cp12 2025-03-14")) == summary("gas 2025")
}

test "a name with a short date reads like one with no date, whatever else it has" (
  day: WrittenDay,
  other: WrittenDay,
) {
  date = Date.from_day_number(other)
  rests: List<Text> = [
    "",
    "{date.year}",
    "{time.month_names[date.month - 1]} {date.year}",
    date_text(other),
    "{date_text(other)} to {date_text(other + 30)}",
    in_form(other, "d m Y", sim.one_of([".", "-", "_"])),
  ]
  for separator in [".", "-", "_"] {
    padded = in_form(day, sim.one_of(["d m y", "m d y", "y m d"]), separator)
    short = sim.one_of([padded, padded.trim_prefix("0").replace("{separator}0", separator)])
    joint = sim.one_of([" - ", " \u{2013} ", " to ", " expires ", " at ", " ref A"])
    for rest in rests {
      for name in ["{short}{joint}{rest}", "{rest}{joint}{short}"] {
        expect (name, summary("gas {name}.pdf")) == (name, summary("gas.pdf"))
        expect reading_of("gas bill {name}.pdf") == reading_of("gas bill.pdf")
      }
    }
  }
}

test "a short date may be a time, or run into a full date" {
  name = each(
    "2025-03-14 10.30.00",
    "20250314_10_30_00",
    "2025-01-01-27-06-30",
    "01-04-25-31-03-2026",
    "01-03-2025-01-03-27",
    "2025-30-06-27",
    "1st.4.25 - 31 March 2026",
  )
  expect summary("gas {name}") == "maybe always, undated"
}

test "numbers aren't a short date if they're too few, too long, uneven or part of something else" {
  numbers = each("1.04", "1.2-3", "1 2 3", "1 - 2 - 3", "1..2..3", "1.2.345", "1.a.3", "cp12.1.2")
  expect summary("gas {numbers} ref 2025-03-14") == "2025-03-14..2026-03-13"
  expect summary(each("gas 2025-03-14_1_2", "gas 1-2-14.03.2025", "gas 1.2.14 March 2025"))
    == "2025-03-14..2026-03-13"
  expect summary(each("gas 2025-03-14-1-2", "gas 1.2.14.03.2025")) == summary("gas 2025")
}

test "a to after a number ends a period only if the date can't be the end of a range" (
  day: WrittenDay,
  number: u8,
) {
  date = Date.from_day_number(day)
  (month, year_only) = (time.month_names[date.month - 1], summary("alarm {date.year}"))
  numeric = in_form(day, sim.one_of(["d m Y", "m d Y"]), sim.one_of([".", "-", "_"]))
  for start in ["{number}", "units {number}", "flat G{number}", "the {number}th", "{date.year}"] {
    for end in [
      "{date.day}, {month} {date.year}",
      "the {date.day}th of {month} {date.year}",
      numeric,
    ] {
      expect summary("alarm {start} to {end}") == year_only
      expect summary("alarm {date} ref {start} to {end}") == year_only
      expect summary("alarm {start} valid to {end}") == summary("alarm expires {end}")
    }

    for end in ["{date}", in_form(day, "Y m d", ""), "{month} {date.day}, {date.year}"] {
      expect summary("alarm {start} to {end}") == exactly(day - 6, day)
    }
  }
}

test "a day before a whole date is the start of a range" {
  expect summary(each("gas 4 to 13.03.2026", "gas flat 11 to 30 June 2026")) == summary("gas 2026")
}

test "a number that's part of a date or a kind doesn't begin a range" {
  expect summary(
    each("gas 2025-03-14 to 13 March 2026", "gas 14 March 2025 to 13.03.2026", "cp12 to 13.03.2026")
  ) == "2025-03-14..2026-03-13"
}

test "a name reads the same whatever number its unit has" (day: WrittenDay, other: WrittenDay) {
  date = Date.from_day_number(day)
  (month, gap) = (time.month_names[date.month - 1], sim.one_of([" ", "_", ", "]))
  before = sim.one_of(["gas unit", "Flat", "gas_2B,SUITE", "CP12 é flat"])
  rests: List<Text> = [
    "",
    "{month} {date.year}",
    "{month} {date.day}",
    in_form(day, sim.one_of(["Y", "m Y", "m d", "d m Y", "Y m d"]), gap),
    in_form(day, "d m Y", "."),
    date_text(day),
    "expires {date_text(day)}",
  ]
  for form in ["d", "Gd", "1.d", "2-d", "m.d", "Y", "AY", "Y-m", "m.Y", "d.m"] {
    for rest in rests {
      name = "{before}{gap}{in_form(other, form, "")}{gap}{rest} gas.pdf"
      expect (name, summary(name)) == (name, summary("gas {rest}"))
    }
  }
}

test "a label that holds a whole date gives that date, and no part of another" (day: WrittenDay) {
  date = in_form(day, sim.one_of(["Y-m-d", "Ymd", "d.m.Y"]), "")
  expect summary("gas heating unit {date}{sim.one_of(["", ".pdf", " scan"])}")
    == summary("gas {date}")
  expect summary("gas unit 2025-01-01-30 June 2026") == summary("gas 2025-01-01 A June 2026")
  expect summary("gas unit 2025-01-01-2026-06-30") == "2025-01-01..2026-06-30"
  expect summary("gas unit 01.01-31.12.2025") == summary("gas 2025")
}

test "a date that's split after a unit word loses its first number" {
  expect summary(each("gas_heating_unit_2026_06_01", "gas suite 2010.pdf")) == summary("gas")
  expect summary("gas_flat_30_01_2026") == summary("gas 2026")
}

test "a short date still leaves every day unknown if a label has some of it, or all" {
  expect summary("gas {each("unit 1.4.25", "unit_1_4_25")} - 31 March 2026") == summary("gas")
}
