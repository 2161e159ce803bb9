import ./helpers { day }

test "a term is a count and a unit" {
  expect Term.parse("90 days") == Term.days(90)
  expect Term.parse(" 2  Weeks ") == Term.days(14)
  expect Term.parse("1 month") == Term.months(1)
  expect Term.parse("1000 years") == Term.months(12_000)
  expect Term.parse(each("", "12", "0 days", "-1 year", "1.5 years", "1001 years", "1 moon"))
    is none
}

test "a term ends on the eve of its anniversary" {
  expect Term.days(1).last_day(day("2025-03-14")) == day("2025-03-14")
  expect Term.months(12).last_day(day("2025-03-14")) == day("2026-03-13")
  expect Term.months(12).last_day(day("2023-03-01")) == day("2024-02-29")
  expect Term.months(12).first_day(day("2026-03-13")) == day("2025-03-14")
  expect Term.days(7).first_day(day("2026-03-13")) == day("2026-03-07")
}

test "a term with no anniversary ends with the month" {
  expect Term.months(12).last_day(day("2024-02-29")) == day("2025-02-28")
  expect Term.months(1).last_day(day("2025-01-31")) == day("2025-02-28")
}

test "counting back from an expiry never gives a certificate more than its term" {
  term = Term.months(each(1, 6, 12, 12_000))
  for last in day("2023-01-01")..=day("2025-12-31") {
    expect term.first_day(last) <= last <= term.last_day(term.first_day(last))
  }
}
