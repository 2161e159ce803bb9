// Days, and spans of them.
import time

pub type Day = time.DayNumber

// Both ends are included.
pub data Span { first: Day, last: Day } where first <= last

pub const all_time = Span { first: -719_528, last: 2_932_896 }

pub fn Span.has(self, day: Int) -> Bool { @first <= day <= @last }

pub fn Span.day_count(self) -> Int { @last - @first + 1 }

pub fn day_text(day: Day) -> Text { "{time.Date.from_day_number(day)}" }

test "a span includes both of its ends" {
  span = Span { first: 3, last: 5 }
  expect [2, 3, 5, 6].map(day => span.has(day)) == [false, true, true, false]
  expect span.day_count() == 3
}
