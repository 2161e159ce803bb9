// Finds the dates that are written in a name.
import time { Date }
import ./calendar { Day, Span }
import ./words { Word }

// How to read a date such as 03-04-2025.
pub type Order = either | day_first | month_first

// The words from `start` up to `end` name one of `days`. That's several days if they give only a
// month, or can be read in two orders.
pub data WrittenDate { start: Size, end: Size, days: Span }

// Words that have the shape of a date, and the real days that they could mean.
data Candidate { start: Size, end: Size, meanings: List<Day> }

fn Candidate.overlaps(self, other: Candidate) -> Bool { @start < other.end and other.start < @end }

// Returns the dates in order. It's none if one doesn't exist or is incomplete, or if they can't be
// told apart.
pub fn find(whole_name: [Word], order: Order) -> List<WrittenDate>? {
  name = with_label_blanked(whole_name)
  var found = try whole_dates(name, order)
  for month in dates_in(name, start => month_at(name, start)) {
    if not found.any(date => date.overlaps(month)) { found.push(month) }
  }

  if has_incomplete_date(name, found) { return none }

  var written = List<WrittenDate>()
  for date in found.sorted_by(each_date => each_date.start) {
    days = Span { first: try date.meanings.min(), last: try date.meanings.max() }
    written.push(WrittenDate { start: date.start, end: date.end, days })
  }

  written
}

// Returns the days from the first year that a name mentions through the last. It's none if there
// are none, or if eight digits end with one, as 20122026 does, since those aren't read as a date.
pub fn years_mentioned(whole_name: [Word]) -> Span? {
  name = with_label_blanked(whole_name)
  if name.any(word => word.text.size == 8 and year_of(word.text.last_bytes(4)) is not none) {
    return none
  }

  years = name.filter_map(word => year_of(word.text) else compact_year_of(word.text))
  Span { first: try day_on(try years.min(), 1, 1), last: try day_on(try years.max(), 12, 31) }
}

// Whether a name has numbers such as 1.4.25, none of which is part of a full date. A label's
// numbers count here, since a short date gives no day, and overlooking one could give false cover.
pub fn has_short_date(name: [Word], order: Order) -> Bool {
  short = at_each_word(name, start => short_at(name, start))
  if short.is_empty() { return false }

  // Dates that can't be told apart, or that don't exist, account for none of their numbers.
  full = (whole_dates(with_label_blanked(name), order) else []).filter(date => {
    not date.meanings.is_empty() and not is_split_by_dash(name[date.start..date.end])
  })

  short.any(numbers => not full.any(date => date.overlaps(numbers)))
}

// In "1.4.25 - March 2026", the dash joins a period, so the 25 isn't a day of March.
fn is_split_by_dash(date: [Word]) -> Bool {
  [_, month, year] = date else return false
  joint = separator_after_day(month)
  joint != year.separator and (joint.has('-') or joint.contains("–"))
}

// A label's numbers are kept out of dates in two steps, and neither can do the other's job.
//
// This is the first. Most labels hold no date, and their numbers are blanked. That also hides them
// from what looks at single words, so "suite 2010" mentions no year, and the 1.04 in
// "unit 1.04 31.12.2025" isn't half a period. A label that holds a whole date, as in
// "unit 2026-06-01", has to keep its numbers.
fn with_label_blanked(name: [Word]) -> List<Word> {
  var rest = copy name
  if whole_dates(name.filter(word => word.is_in_label), :either) is some([]) {
    for edit word in rest {
      if word.is_in_label and word.is_number() { word.blank() }
    }
  }

  rest
}

// This is the second, for a label that kept its numbers. It may have one to spare, like the 30 in
// "unit 2025-01-01-30 June 2026", which mustn't make a date with the words outside the label.
fn takes_part_from_label(date: [Word]) -> Bool {
  date.any(word => word.is_in_label and word.is_number()) and date.any(word => not word.is_in_label)
}

fn dates_in(name: [Word], read_at: fn(Size) -> Candidate?) -> List<Candidate> {
  var found = at_each_word(name, read_at)
  found.retain(date => not takes_part_from_label(name[date.start..date.end]))
  found
}

fn whole_dates(name: [Word], order: Order) -> List<Candidate>? {
  compact = dates_in(name, start => compact_at(name, start))
  year_first = dates_in(name, start => year_first_at(name, start))
  year_last = dates_in(name, start => year_last_at(name, start, order))
  if not year_first.any(one => year_last.any(other => one.overlaps(other))) {
    return compact + year_first + year_last
  }

  // 01-03-2025-01-03-2026 has 2025-01-03 in its middle. The style that explains more dates wins.
  if year_first.size == year_last.size { return none }
  compact + if year_first.size > year_last.size { year_first } else { year_last }
}

// In "Jan-Dec 2025" or "01.01-31.12.2025", the one date that was found is only half of the period.
fn has_incomplete_date(name: [Word], found: [Candidate]) -> Bool {
  var rest = copy name
  for date in found {
    for at in date.start..date.end { rest[at].blank() }
  }

  if rest.any(word => named_month(word.text) is not none) { return true }

  found.any(date => {
    (before, written, after) = (rest[..date.start], name[date.start..date.end], rest[date.end..])
    is_beside_half(before, written, after) or is_between_halves(before, written, after)
  })
}

// Whether the date has numbers next to it that are written like it, and may be part of another.
fn is_beside_half(before: [Word], date: [Word], after: [Word]) -> Bool {
  [_, .., last] = date else return false
  if date.size == 2 and year_of(last.text) is not none { return false }  // March 2025
  joint = if before.last() is some(word) and joins_period(word.text) { 1 } else { 0 }
  leading = before[..before.size - joint].last_items(2)

  // In "unit 1-2 2025-03-14", the numbers would need a year to be written like the date.
  has_year = (leading + [last]).any(word => year_of(word.text) is not none)
  (has_year and is_part_of_date(leading, last.separator))
    or is_part_of_date(after.first_items(2), last.separator)
}

// 01.2025-06.2025 has 2025-06 in its middle.
fn is_between_halves(before: [Word], date: [Word], after: [Word]) -> Bool {
  ([.., previous], [year, month], [next, ..]) = (before, date, after) else return false
  is_part_of_date([previous, year], next.separator)
    and is_part_of_date([month, next], next.separator)
}

fn joins_period(word: Str) -> Bool { word is "to" | "until" | "till" | "til" | "through" | "thru" }

// 14.03, 03.2025 or 2025.03
fn is_part_of_date(pair: [Word], separator: Str) -> Bool {
  [first, second] = pair else return false
  separator_after_day(second) == separator
    and match (small_number(first.text), small_number(second.text)) {
      (some(_), some(_)) => true
      (some(month), none) => 1 <= month <= 12 and year_of(second.text) is not none
      (none, some(month)) => 1 <= month <= 12 and year_of(first.text) is not none
      (none, none) => false
    }
}

fn at_each_word(name: [Word], read_at: fn(Size) -> Candidate?) -> List<Candidate> {
  var found = List<Candidate>()
  for start in 0..name.size {
    if read_at(start) is some(candidate) { found.push(candidate) }
  }

  found
}

// 20250314
fn compact_at(name: [Word], start: Size) -> Candidate? {
  digits = name[start].text
  year = try compact_year_of(digits)
  month_and_day = (try small_number(digits[4..6]), try small_number(digits[6..]))
  Candidate { start, end: start + 1, meanings: real_days(year, [month_and_day]) }
}

// 2025-03-14 or 2025 Mar 14
fn year_first_at(name: [Word], start: Size) -> Candidate? {
  [first, second, third, ..] = name[start..] else return none
  year = try year_of(first.text)
  if not are_even(second.separator, third.separator) { return none }
  month = try (small_number(second.text) else named_month(second.text))
  Candidate {
    start,
    end: start + 3,
    meanings: real_days(year, [(month, try small_number(third.text))]),
  }
}

// 14-03-2025, 14 March 2025 or March 14, 2025
fn year_last_at(name: [Word], start: Size, order: Order) -> Candidate? {
  [first, second, third, ..] = name[start..] else return none
  year = try year_of(third.text)
  var months_and_days = List<(Int, Int)>()
  if named_month(first.text) is some(month) {
    months_and_days.push((month, try small_number(second.text)))
  } else if named_month(second.text) is some(month) {
    if start > 0 and is_numbered_place(name[start - 1].text) { return none }
    months_and_days.push((month, try small_number(first.text)))
  } else {
    if not are_even(separator_after_day(second), third.separator) { return none }
    (left, right) = (try small_number(first.text), try small_number(second.text))
    if order != :month_first { months_and_days.push((right, left)) }
    if order != :day_first { months_and_days.push((left, right)) }
  }

  Candidate { start, end: start + 3, meanings: real_days(year, months_and_days) }
}

// 1.4.25 or 25-04-01, which is never read, since any of its numbers could be the year.
fn short_at(name: [Word], start: Size) -> Candidate? {
  [first, second, third, ..] = name[start..] else return none
  is_short = third.separator is "." | "-" | "_"
    and separator_after_day(second) == third.separator
    and [first.text[..], second.text, third.text].all(word => small_number(word) is not none)
  if is_short { Candidate { start, end: start + 3, meanings: [] } } else { none }
}

// March 2025 or 2025-03
fn month_at(name: [Word], start: Size) -> Candidate? {
  [first, second, ..] = name[start..] else return none
  if named_month(first.text) is some(month) {
    return whole_month(start, try year_of(second.text), month)
  }

  (year, number) = (try year_of(first.text), try small_number(second.text))
  might_be_two_years = number == (year + 1) % 100  // As in 2011-12.
  if second.separator != "-" or second.text.size != 2 or might_be_two_years { return none }
  whole_month(start, year, number)
}

fn whole_month(start: Size, year: Int, month: Int) -> Candidate? {
  first = try Date.of(year, month, 1)
  Candidate {
    start,
    end: start + 2,
    meanings: [first.day_number(), first.year_month().last_day().day_number()],
  }
}

// In "shop 4 March 2025", the 4 may not be a day. These words give no label by being here, so the
// list is longer than the one in labels.stet, and goes for "unit-4" too.
fn is_numbered_place(word: Str) -> Bool {
  word is "unit" | "suite" | "flat" | "shop" | "room" | "floor" | "level" | "block" | "building"
    | "no"
}

fn are_even(separator: Str, next: Str) -> Bool {
  separator == next and separator is "-" | "_" | "." | " "
}

// Leaves out the day's ending, as in 14th.03.2025.
fn separator_after_day(word: Word) -> Str {
  has_ending = word.separator.first_bytes(2) is "st" | "nd" | "rd" | "th"
  word.separator[if has_ending { 2 } else { 0 }..]
}

fn year_of(word: Str) -> Int? {
  if word.size == 4 and word.to_int() is some(year) and 1900 <= year <= 2099 { year } else { none }
}

fn compact_year_of(word: Str) -> Int? {
  if word.size == 8 { year_of(word.first_bytes(4)) } else { none }
}

fn small_number(word: Str) -> Int? {
  if word.size <= 2 { word.to_int() } else { none }
}

fn named_month(word: Str) -> Int? {
  if word == "sept" { return 9 }
  index = try time.month_names.find_where(month => {
    month.equals_no_case_ascii(word) or month[..3].equals_no_case_ascii(word)
  })

  index + 1
}

fn day_on(year: Int, month: Int, day: Int) -> Day? { Date.of(year, month, day)?.day_number() }

fn real_days(year: Int, months_and_days: [(Int, Int)]) -> List<Day> {
  months_and_days.filter_map(((month, day)) => day_on(year, month, day))
}
