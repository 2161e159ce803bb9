// How long a kind of certificate lasts.
import time { Date }
import ./calendar { Day }

// A term is at most a thousand years, so that it can't lead off the calendar from a file's date.
type DayCount = Int where 1 <= it <= 365_243
type MonthCount = Int where 1 <= it <= 12_000

pub type Term = days(DayCount) | months(MonthCount)

// Reads a term such as "90 days" or "1 year".
pub fn Term.parse(text: Str) -> Term? {
  [digits, unit] = text.words().list() else return none
  count = try DayCount.of(try digits.parse_digits(10))
  match unit.lower_ascii().trim_suffix("s") {
    "day" => Term.days(count)
    "week" => Term.days(try DayCount.of(count * 7))
    "month" => Term.months(try MonthCount.of(count))
    "year" => Term.months(try MonthCount.of(count * 12))
    else => none
  }
}

// A term ends on the eve of its anniversary, or with the month if that has no such date.
pub fn Term.last_day(self, first: Day) -> Day {
  match self {
    :days(count) => first + count - 1
    :months(count) => shift_months(first, count) - 1
  }
}

pub fn Term.first_day(self, last: Day) -> Day {
  match self {
    :days(count) => last + 1 - count
    :months(count) => shift_months(last + 1, -count)
  }
}

// Returns the same date in another month. If that month is too short, it's the day after its end.
fn shift_months(day: Day, count: Int) -> Day {
  date = Date.from_day_number(day)
  shifted = date.plus_months(count) else panic("a term from a file's date stays on the calendar")
  shifted.day_number() + if shifted.day < date.day { 1 } else { 0 }
}
