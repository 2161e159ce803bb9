// Works out from a file's name which kind of certificate it is, and when it's valid.
import ./calendar { Span }
import ./dates { Order }
import ./kinds { Kind }
import ./remarks { Remark }
import ./term { Term }
import ./timeline { Validity }
import ./words { Word }

// All that's needed to read a name.
pub data Conventions { kinds: List<Kind>, order: Order }

// `kind` is a position in the list of kinds.
pub data Cover { kind: Size, validity: Validity }

pub data Reading { covers: List<Cover> = [], remark: Remark? = none }

// Keeps the days that might be covered, but is sure of none of them.
pub fn Reading.doubted(self, remark: Remark) -> Reading {
  claim every cover in result.covers { cover.validity.sure is none }

  covers =
    @covers.map(cover => Cover { ..cover, validity: Validity { ..cover.validity, sure: none } })
  Reading { covers, remark }
}

pub fn Conventions.read(self, file_name: Str) -> Reading {
  var name = words.split(file_name), mentioned = List<Size>()
  for mention in kinds.mentions(@kinds, name) {
    mentioned.push_unique(mention.kind)

    // A kind's own words, as in "cp12" or "due diligence", say nothing about dates.
    for at in mention.start..mention.end { name[at].text.clear() }
  }

  if mentioned.is_empty() { return Reading { remark: :unrelated } }

  join_end_date(edit name)
  name.retain(word => not is_filler(word.text))
  period = period_of(name, @order)
  covers = mentioned.map(kind => Cover { kind, validity: period.validity(@kinds[kind].term) })
  reading = Reading { covers, remark: period.remark() }
  if name.any(word => casts_doubt(word.text)) { return reading.doubted(:not_a_certificate) }
  if mentioned.size > 1 { reading.doubted(:several_kinds) } else { reading }
}

// Makes "end date" one word, since "end" alone says less, and "date" is dropped as a filler.
fn join_end_date(edit name: [Word]) {
  for at in 1..name.size {
    if name[at - 1].text == "end" and name[at].text == "date" { name[at - 1].text = "end date" }
  }
}

fn is_filler(word: Str) -> Bool {
  word is "st" | "nd" | "rd" | "th" | "of" | "on" | "by" | "date"
}

fn means_expiry(word: Str) -> Bool {
  word.starts_with("expir")
    or word is "exp" | "until" | "till" | "til" | "through" | "thru"
    or word is "ends" | "ending" | "ended" | "end date" | "lapsed" | "lapses"
    or word is "due" | "next" | "renew" | "renews"
}

fn marks_end(word: Str) -> Bool { word == "to" or means_expiry(word) }

// "Year end" gives a last day but "Mile End" doesn't, and a renewal date may be the first or the
// last.
fn may_mark_end(word: Str) -> Bool { word is "end" | "renewal" }

fn casts_doubt(word: Str) -> Bool {
  singular = word.trim_suffix("s")
  singular is "draft" | "quote" | "quotation" | "proposal"
    or singular is "invoice" | "bill" | "receipt" | "reminder" | "meter" | "claim"
    or singular is "void" | "canceled" | "cancelled" | "cancellation" | "terminated"
    or singular is "fail" | "failed" | "failure" | "unsatisfactory"
}

// What a name says. Each Span holds the days that one of its dates could be.
type Period = from(Span) | until(Span) | between(Span, Span) | unclear(years: Span?)

fn period_of(name: [Word], order: Order) -> Period {
  unclear = Period.unclear(dates.years_mentioned(name))
  written = dates.find(name, order) else return unclear
  earliest = written.first() else return unclear

  // Such a word is about a date that wasn't understood, or may be about one that isn't beside it.
  // But a "to" that comes before the dates is ordinary, as in "units 1 to 4".
  for at, word in name {
    is_about_end = if at < earliest.start { means_expiry(word.text) } else { marks_end(word.text) }
    if is_about_end and not written.any(date => date.start == at + 1) { return unclear }
  }

  is_end = written.map(date => date.start > 0 and marks_end(name[date.start - 1].text))
  (start, end) = match is_end {
    [false] if earliest.start > 0 and may_mark_end(name[earliest.start - 1].text) => return unclear
    [false] => return :from(written[0].days)
    [true] => return :until(written[0].days)
    [false, true] => (written[0].days, written[1].days)
    [true, false] => (written[1].days, written[0].days)
    [false, false] if written[0].end == written[1].start => (written[0].days, written[1].days)
    else => return unclear
  }

  if start.first <= end.last { :between(start, end) } else { unclear }
}

fn Period.validity(self, lasts: Term) -> Validity {
  match self {
    :from(start) => validity_between(start, Span {
      first: lasts.last_day(start.first),
      last: lasts.last_day(start.last),
    })
    :until(end) => validity_between(
      Span { first: lasts.first_day(end.first), last: lasts.first_day(end.last) },
      end,
    )
    :between(start, end) => validity_between(start, end)
    // A year by itself may be when the certificate began or when it ended.
    :unclear(some(years)) => Validity {
      sure: none,
      possible: Span { first: lasts.first_day(years.first), last: lasts.last_day(years.last) },
    }
    :unclear(none) => Validity { sure: none, possible: calendar.all_time }
  }
}

fn validity_between(start: Span, end: Span) -> Validity {
  require start.first <= end.last

  // Whichever days the certificate really begins and ends on, it's valid on all of the sure days,
  // and only on possible ones.
  claim every first in start.first..=start.last {
    every last in end.first..=end.last {
      (result.possible.first <= first and last <= result.possible.last)
        and if result.sure is some(sure) { first <= sure.first and sure.last <= last }
    }
  }

  Validity {
    sure: if start.last <= end.first { Span { first: start.last, last: end.first } } else { none },
    possible: Span { first: start.first, last: end.last },
  }
}

fn Period.remark(self) -> Remark? {
  is_exact = match self {
    :from(date) | :until(date) => date.day_count() == 1
    :between(start, end) => start.day_count() == 1 and end.day_count() == 1
    :unclear(_) => return :undated
  }

  if is_exact { none } else { :vague_date }
}
