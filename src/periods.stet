// Works out the period that a name gives, from its dates and the words around them.
import ./calendar { Span }
import ./dates { Order, WrittenDate }
import ./name_spec
import ./remarks { Remark }
import ./term { Term }
import ./timeline { Validity }
import ./words { Word }

// What a name says. Each Span holds the days that one of its dates could be.
pub type Period = from(Span) | until(Span) | between(Span, Span) | unclear(years: Span?)

pub fn period_of(name: [Word], order: Order) -> Period {
  spec found = dates.find(name, order)
  spec has_short_date = dates.has_short_date(name, order)
  claim (result is :unclear(_)) == (has_short_date or name_spec.is_unclear(name, found))
  claim if has_short_date { result == :unclear(none) }
  claim every date in found else [] {
    if name_spec.is_called_end(name, date) and result is not :unclear(_) {
      result is :until(end) | :between(_, end) and end == date.days
    }
  }

  claim if found is some([date])
      and not name_spec.is_called_end(name, date)
      and result is not :unclear(_) {
    result == :from(date.days)
  }

  if dates.has_short_date(name, order) { return :unclear(none) }

  unclear = Period.unclear(dates.years_mentioned(name))
  written = dates.find(name, order) else return unclear
  if written.is_empty() or not are_end_words_clear(name, written) { return unclear }

  (start, end) = match written[..] {
    [date] if is_called_end(name, date) => return :until(date.days)
    [date] => return if may_be_called_end(name, date) { unclear } else { :from(date.days) }
    [one, other] => match (is_called_end(name, one), is_called_end(name, other)) {
      (false, true) => (one.days, other.days)
      (true, false) => (other.days, one.days)
      (false, false) if one.end == other.start => (one.days, other.days)
      else => return unclear
    }
    else => return unclear
  }

  if start.first <= end.last { :between(start, end) } else { unclear }
}

// All the rules for where a word such as "to" or "expires" may stand. Just before a date, it ends
// the period, unless it may end a range there. Anywhere else it may be about a date that wasn't
// understood, or one that isn't beside it, unless it joins a range that comes before the dates.
fn are_end_words_clear(name: [Word], written: [WrittenDate]) -> Bool {
  require not written.is_empty()
  claim result == name_spec.are_end_words_clear(name, written)

  for at, word in name {
    if not marks_end(word.text) { continue }
    is_clear = if written.first_where(date => date.start == at + 1) is some(next) {
      not may_end_range(name, written, next)
    } else {
      at < written[0].start and joins_range(name, at)
    }

    if not is_clear { return false }
  }

  true
}

fn is_called_end(name: [Word], date: WrittenDate) -> Bool {
  claim result == name_spec.is_called_end(name, date)

  date.start > 0 and marks_end(name[date.start - 1].text)
}

// "Year end" gives a last day but "Mile End" doesn't, and a renewal date may be the first or the
// last.
fn may_be_called_end(name: [Word], date: WrittenDate) -> Bool {
  claim result == name_spec.may_be_called_end(name, date)

  date.start > 0 and name[date.start - 1].text is "end" | "renewal"
}

fn marks_end(word: Str) -> Bool {
  claim result == name_spec.marks_end(word)

  word.starts_with("expir")
    or word is "to" | "exp" | "until" | "till" | "til" | "through" | "thru"
    or word is "ends" | "ending" | "ended" | "end date" | "lapsed" | "lapses"
    or word is "due" | "next" | "renew" | "renews"
}

// As in "units 1 to 4", "A to D" or "1A to 1D".
fn joins_range(name: [Word], at: Size) -> Bool {
  claim result == name_spec.joins_range(name, at)

  [.., before] = name[..at] else return false
  [word, after, ..] = name[at..] else return false
  word.text == "to" and before.is_number_or_letter() and after.is_number_or_letter()
}

// In "units 1 to 12, January 2027" or "10th to 31st January 2027", the "to" doesn't mark an end.
fn may_end_range(name: [Word], written: [WrittenDate], date: WrittenDate) -> Bool {
  claim result == name_spec.may_end_range(name, written, date)

  [.., number, joint] = name[..date.start] else return false
  first = name[date.start]
  joint.text == "to"
    and number.is_number()
    and first.is_number()
    and first.text.size <= 2
    and not written.any(other => other.start <= date.start - 2 < other.end)
}

// What's true of a validity that comes from this period, whatever the term.
pub spec fn Period.allows(self, validity: Validity) -> Bool {
  if self is :unclear(none) and validity.possible != calendar.all_time { return false }
  sure = validity.sure else return @remark() is not none
  (@remark() is not none or sure == validity.possible) and match self {
    :from(start) => sure.first == start.last
    :until(end) => sure.last == end.first
    :between(start, end) => sure.first == start.last and sure.last == end.first
    :unclear(_) => false
  }
}

pub fn Period.validity(self, lasts: Term) -> Validity {
  claim @allows(result)

  match self {
    :from(start) => validity_between(start, Span {
      first: lasts.last_day(start.first),
      last: lasts.last_day(start.last),
    })
    :until(end) => validity_between(
      Span { first: lasts.first_day(end.first), last: lasts.first_day(end.last) },
      end,
    )
    :between(start, end) => validity_between(start, end)
    // A year by itself may be when the certificate began or when it ended.
    :unclear(some(years)) => Validity {
      sure: none,
      possible: Span { first: lasts.first_day(years.first), last: lasts.last_day(years.last) },
    }
    :unclear(none) => Validity { sure: none, possible: calendar.all_time }
  }
}

fn validity_between(start: Span, end: Span) -> Validity {
  require start.first <= end.last

  // Whichever days the certificate really begins and ends on, it's valid on all of the sure days,
  // and only on possible ones.
  claim every first in start.first..=start.last {
    every last in end.first..=end.last {
      (result.possible.first <= first and last <= result.possible.last)
        and if result.sure is some(sure) { first <= sure.first and sure.last <= last }
    }
  }

  Validity {
    sure: if start.last <= end.first { Span { first: start.last, last: end.first } } else { none },
    possible: Span { first: start.first, last: end.last },
  }
}

pub fn Period.remark(self) -> Remark? {
  is_exact = match self {
    :from(date) | :until(date) => date.day_count() == 1
    :between(start, end) => start.day_count() == 1 and end.day_count() == 1
    :unclear(_) => return :undated
  }

  if is_exact { none } else { :vague_date }
}
