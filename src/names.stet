// Works out from a file's name which kind of certificate it is, and when it's valid.
import ./calendar { Span }
import ./dates { Order, WrittenDate }
import ./kinds { Kind, Mention }
import ./labels
import ./name_spec
import ./remarks { Remark }
import ./term { Term }
import ./timeline { Validity }
import ./words { Word }

// All that's needed to read a name.
pub data Conventions { kinds: List<Kind>, order: Order }

// `kind` is a position in the list of kinds.
pub data Cover { kind: Size, validity: Validity }

pub data Reading { covers: List<Cover> = [], remark: Remark? = none }

pub spec fn Reading.is_sure_of_no_day(self) -> Bool {
  every cover in @covers { cover.validity.sure is none }
}

// No file is doubted in silence: it's sure of its whole period, or has a remark to say why not.
pub spec fn Reading.explains_its_doubts(self) -> Bool {
  @is_worth_checking() or every cover in @covers { cover.validity.sure == cover.validity.possible }
}

pub fn Reading.is_worth_checking(self) -> Bool { @remark is some(remark) and remark != :unrelated }

// Keeps the days that might be covered, but is sure of none of them.
pub fn Reading.doubted(self, remark: Remark) -> Reading {
  claim result.is_sure_of_no_day(), result.remark == remark
  claim result.covers.size == @covers.size
  claim every at, cover in result.covers {
    cover.kind == @covers[at].kind and cover.validity.possible == @covers[at].validity.possible
  }

  covers = @covers.map(cover => Cover { ..cover, validity: cover.validity.doubted() })
  Reading { covers, remark }
}

pub fn Conventions.read(self, file_name: Str) -> Reading {
  spec name = words.split(file_name)
  spec mentions = kinds.mentions(@kinds, name)
  spec dating = @wording(file_name).dating
  spec written = dates.find(dating, @order)
  spec has_short_date = dates.has_short_date(dating, @order)

  // A file counts toward just the kinds that it names.
  claim every mention in mentions {
    any cover in result.covers { cover.kind == mention.kind }
  }

  claim every cover in result.covers {
    any mention in mentions { mention.kind == cover.kind }
  }

  // A required kind and a doubting word cover no day, and get the remark that says so.
  claim if not mentions.is_empty() and name_spec.has_doubting_word(name, mentions) {
    result.is_sure_of_no_day() and result.remark == :not_a_certificate
  }

  // Nothing else gets that remark.
  claim if result.remark == :not_a_certificate { name_spec.has_doubting_word(name, mentions) }

  // A name with two kinds covers neither.
  claim if result.covers.size > 1 { result.is_sure_of_no_day() }

  // A name with a short date leaves every day unknown.
  claim every cover in result.covers {
    if has_short_date {
      cover.validity == Validity { sure: none, possible: calendar.all_time }
    }
  }

  // An unclear name covers no day. No other is called undated, unless it has a short date.
  claim if name_spec.is_unclear(dating, written) {
    result.is_sure_of_no_day() and result.remark is not none
  }

  claim if result.remark == :undated { name_spec.is_unclear(dating, written) or has_short_date }

  // A date that's called an end never starts a period: the cover stops there.
  claim every date in written else [] {
    every cover in result.covers {
      if name_spec.is_called_end(dating, date) and cover.validity.sure is some(sure) {
        sure.last == date.days.first
      }
    }
  }

  // A name's only date starts the cover if it isn't called an end.
  claim if written is some([date]) and not name_spec.is_called_end(dating, date) {
    every cover in result.covers {
      if cover.validity.sure is some(sure) { sure.first == date.days.last }
    }
  }

  claim result.explains_its_doubts()

  wording = @wording(file_name)
  if wording.kinds.is_empty() { return Reading { remark: :unrelated } }

  period = period_of(wording.dating, @order)
  covers = @covers_for(wording.kinds, period)
  reading = Reading { covers, remark: period.remark() }
  if wording.is_doubted { return reading.doubted(:not_a_certificate) }
  if covers.size > 1 { reading.doubted(:several_kinds) } else { reading }
}

pub fn Conventions.mentions_year(self, file_name: Str) -> Bool {
  dates.years_mentioned(@wording(file_name).dating) is not none
}

fn Conventions.covers_for(self, named: [Size], period: Period) -> List<Cover> {
  claim result.size == named.size, every at, cover in result { cover.kind == named[at] }
  claim every cover in result { period.allows(cover.validity) }

  var covers = List<Cover>()
  for kind in named {
    covers.push(Cover { kind, validity: period.validity(@kinds[kind].term) })
  }

  covers
}

// `kinds` has positions in the list of kinds, and `dating` the words that a period is read from.
data Wording { kinds: List<Size>, is_doubted: Bool, dating: List<Word> }

fn Conventions.wording(self, file_name: Str) -> Wording {
  spec written = words.split(file_name)
  spec mentioned = kinds.mentions(@kinds, written)
  claim every mention in mentioned { result.kinds.has(mention.kind) }
  claim every kind in result.kinds {
    any mention in mentioned { mention.kind == kind }
  }

  claim result.is_doubted == name_spec.has_doubting_word(written, mentioned)

  var name = words.split(file_name), named = List<Size>()
  mentions = kinds.mentions(@kinds, name)
  for mention in mentions { named.push_unique(mention.kind) }
  blank_kinds(edit name, mentions)
  is_doubted = name.any(word => casts_doubt(word.text))
  labels.mark_words(file_name, edit name)
  join_end_date(edit name)
  Wording { kinds: named, is_doubted, dating: without_fillers(name) }
}

// A kind's own words, as in "cp12" or "due diligence", say nothing about dates and cast no doubt.
fn blank_kinds(edit name: [Word], mentions: [Mention]) {
  claim every at, word in name {
    word.text == if name_spec.spells_a_kind(mentions, at) { "" } else { (old name)[at].text }
  }

  for at, edit word in name {
    if mentions.any(mention => mention.start <= at < mention.end) { word.blank() }
  }
}

// Makes "end date" one word, since "end" alone says less, and "date" is dropped as a filler.
fn join_end_date(edit name: [Word]) {
  for at in 1..name.size {
    if name[at - 1].text == "end" and name[at].text == "date" { name[at - 1].text = "end date" }
  }
}

// A filler becomes part of the next word's separator, so that "2025 1 of 2" isn't "2025 1 2".
fn without_fillers(name: [Word]) -> List<Word> {
  var kept = List<Word>(), separator = ""
  for word in name {
    separator += word.separator
    if is_filler(word.text) {
      separator += word.text
    } else {
      kept.push(Word { ..word, separator: replace(edit separator, "") })
    }
  }

  kept
}

fn is_filler(word: Str) -> Bool {
  word is "st" | "nd" | "rd" | "th" | "of" | "on" | "by" | "the" | "date"
}

fn marks_end(word: Str) -> Bool {
  claim result == name_spec.marks_end(word)

  word.starts_with("expir")
    or word is "to" | "exp" | "until" | "till" | "til" | "through" | "thru"
    or word is "ends" | "ending" | "ended" | "end date" | "lapsed" | "lapses"
    or word is "due" | "next" | "renew" | "renews"
}

// As in "units 1 to 4", "A to D" or "1A to 1D".
fn joins_range(name: [Word], at: Size) -> Bool {
  claim result == name_spec.joins_range(name, at)

  [.., before] = name[..at] else return false
  [word, after, ..] = name[at..] else return false
  word.text == "to" and before.is_number_or_letter() and after.is_number_or_letter()
}

// In "units 1 to 12, January 2027" or "10th to 31st January 2027", the "to" doesn't mark an end.
fn may_end_range(name: [Word], written: [WrittenDate], date: WrittenDate) -> Bool {
  claim result == name_spec.may_end_range(name, written, date)

  [.., number, joint] = name[..date.start] else return false
  first = name[date.start]
  joint.text == "to"
    and number.is_number()
    and first.is_number()
    and first.text.size <= 2
    and not written.any(other => other.start <= date.start - 2 < other.end)
}

// "Year end" gives a last day but "Mile End" doesn't, and a renewal date may be the first or the
// last.
fn may_mark_end(word: Str) -> Bool { word is "end" | "renewal" }

fn casts_doubt(word: Str) -> Bool {
  claim result == name_spec.casts_doubt(word)

  singular = word.trim_suffix("s")
  singular is "draft" | "quote" | "quotation" | "proposal"
    or singular is "invoice" | "bill" | "receipt" | "reminder" | "meter" | "claim"
    or singular is "void" | "canceled" | "cancelled" | "cancellation" | "terminated"
    or singular is "fail" | "failed" | "failure" | "unsatisfactory"
}

// What a name says. Each Span holds the days that one of its dates could be.
type Period = from(Span) | until(Span) | between(Span, Span) | unclear(years: Span?)

// What's true of a validity that comes from this period, whatever the term.
spec fn Period.allows(self, validity: Validity) -> Bool {
  if self is :unclear(none) and validity.possible != calendar.all_time { return false }
  sure = validity.sure else return @remark() is not none
  (@remark() is not none or sure == validity.possible) and match self {
    :from(start) => sure.first == start.last
    :until(end) => sure.last == end.first
    :between(start, end) => sure.first == start.last and sure.last == end.first
    :unclear(_) => false
  }
}

fn period_of(name: [Word], order: Order) -> Period {
  spec found = dates.find(name, order)
  spec has_short_date = dates.has_short_date(name, order)
  claim (result is :unclear(_)) == (has_short_date or name_spec.is_unclear(name, found))
  claim if has_short_date { result == :unclear(none) }
  claim every date in found else [] {
    if name_spec.is_called_end(name, date) and result is not :unclear(_) {
      result is :until(end) | :between(_, end) and end == date.days
    }
  }

  claim if found is some([date])
      and not name_spec.is_called_end(name, date)
      and result is not :unclear(_) {
    result == :from(date.days)
  }

  if dates.has_short_date(name, order) { return :unclear(none) }

  unclear = Period.unclear(dates.years_mentioned(name))
  written = dates.find(name, order) else return unclear
  earliest = written.first() else return unclear

  // Such a word is about a date that wasn't understood, or may be about one that isn't beside it.
  // But a range that comes before the dates is ordinary.
  for at, word in name {
    is_about_end = marks_end(word.text) and not (at < earliest.start and joins_range(name, at))
    if is_about_end and not written.any(date => date.start == at + 1) { return unclear }
  }

  if written.any(date => may_end_range(name, written, date)) { return unclear }

  is_end = written.map(date => date.start > 0 and marks_end(name[date.start - 1].text))
  (start, end) = match is_end {
    [false] if earliest.start > 0 and may_mark_end(name[earliest.start - 1].text) => return unclear
    [false] => return :from(written[0].days)
    [true] => return :until(written[0].days)
    [false, true] => (written[0].days, written[1].days)
    [true, false] => (written[1].days, written[0].days)
    [false, false] if written[0].end == written[1].start => (written[0].days, written[1].days)
    else => return unclear
  }

  if start.first <= end.last { :between(start, end) } else { unclear }
}

fn Period.validity(self, lasts: Term) -> Validity {
  claim @allows(result)

  match self {
    :from(start) => validity_between(start, Span {
      first: lasts.last_day(start.first),
      last: lasts.last_day(start.last),
    })
    :until(end) => validity_between(
      Span { first: lasts.first_day(end.first), last: lasts.first_day(end.last) },
      end,
    )
    :between(start, end) => validity_between(start, end)
    // A year by itself may be when the certificate began or when it ended.
    :unclear(some(years)) => Validity {
      sure: none,
      possible: Span { first: lasts.first_day(years.first), last: lasts.last_day(years.last) },
    }
    :unclear(none) => Validity { sure: none, possible: calendar.all_time }
  }
}

fn validity_between(start: Span, end: Span) -> Validity {
  require start.first <= end.last

  // Whichever days the certificate really begins and ends on, it's valid on all of the sure days,
  // and only on possible ones.
  claim every first in start.first..=start.last {
    every last in end.first..=end.last {
      (result.possible.first <= first and last <= result.possible.last)
        and if result.sure is some(sure) { first <= sure.first and sure.last <= last }
    }
  }

  Validity {
    sure: if start.last <= end.first { Span { first: start.last, last: end.first } } else { none },
    possible: Span { first: start.first, last: end.last },
  }
}

fn Period.remark(self) -> Remark? {
  is_exact = match self {
    :from(date) | :until(date) => date.day_count() == 1
    :between(start, end) => start.day_count() == 1 and end.day_count() == 1
    :unclear(_) => return :undated
  }

  if is_exact { none } else { :vague_date }
}
