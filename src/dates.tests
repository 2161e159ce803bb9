import ./helpers { day, span_text }

fn found(name: Str, order: Order = :either) -> Text {
  written = find(words.split(name), order) else return "unreadable"
  written.map(date => span_text(date.days)).join(" ")
}

test "a date can be written in several ways" {
  expect found(each("2025-03-14", "2025_3_14", "x20250314", "2025 Mar 14")) == "2025-03-14"
  expect found(each("14.03.2025", "3-14-2025", "14March2025", "March 14, 2025")) == "2025-03-14"
  expect found("14 Sept 2025") == "2025-09-14"
  expect found("unit 1-2 2025-03-14 10.30.00 ref 55512345") == "2025-03-14"
}

test "a date that can be read in two orders is either, unless the order is given" {
  expect found("03-04-2025") == "2025-03-04..2025-04-03"
  expect found("03-04-2025", :day_first) == "2025-04-03"
  expect found("03-04-2025", :month_first) == "2025-03-04"
  expect found("14-03-2025", :month_first) == "unreadable"
}

test "a month is any of its days" {
  expect found(each("Feb 2024", "2024-02", "unit 4 February 2024")) == "2024-02-01..2024-02-29"
}

test "a place's number isn't taken for the day" {
  place = each("unit", "suite", "flat", "shop", "room", "floor", "level", "block", "building", "no")
  expect found("{place} 4 March 2025") == "2025-03-01..2025-03-31"
}

test "years and short numbers aren't dates" {
  expect found(each("2025", "2011-12", "2025-26", "2025-1", "14-03-25", "2205-03-14", "ééé2")) == ""
}

test "a day that doesn't exist spoils the whole name" {
  expect found(each("2025-02-29", "20250101-20251301", "31 April 2025")) == "unreadable"
}

test "half of a period isn't taken for the whole" {
  name = each("Jan-Dec 2025", "1 Jan - 31 Dec 2025", "01.01-31.12.2025", "2025-01-01_25-06-30")
  expect found(name) == "unreadable"
  expect found(each("1999-12-2000-01", "2011-12 to 2012-03")) == "unreadable"
}

test "dates that run together are told apart if they can be" {
  expect found("2025-03-01-2026-03-01") == "2025-03-01 2026-03-01"
  expect found("01-03-2025-01-03-2026", :day_first) == "2025-03-01 2026-03-01"
  expect found("1-2-2025-03-14") == "unreadable"
}

test "every day of a leap year is read back" {
  for number in day("2024-01-01")..=day("2024-12-31") {
    date = Date.from_day_number(number)
    expect found("{date}") == "{date}"
    expect found("{date.day}.{date.month}.{date.year}", :day_first) == "{date}"
    expect found("{time.month_names[date.month - 1]} {date.day} {date.year}") == "{date}"
  }
}
