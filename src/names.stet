// Works out from a file's name which kind of certificate it is, and when it's valid.
import ./calendar
import ./dates { Order }
import ./kinds { Kind, Mention }
import ./labels
import ./name_spec
import ./periods { Period, period_of }
import ./remarks { Remark }
import ./timeline { Validity }
import ./words { Word }

// All that's needed to read a name.
pub data Conventions { kinds: List<Kind>, order: Order }

// `kind` is a position in the list of kinds.
pub data Cover { kind: Size, validity: Validity }

pub data Reading { covers: List<Cover> = [], remark: Remark? = none }

pub spec fn Reading.is_sure_of_no_day(self) -> Bool {
  every cover in @covers { cover.validity.sure is none }
}

// No file is doubted in silence: it's sure of its whole period, or has a remark to say why not.
pub spec fn Reading.explains_its_doubts(self) -> Bool {
  @is_worth_checking() or every cover in @covers { cover.validity.sure == cover.validity.possible }
}

pub fn Reading.is_worth_checking(self) -> Bool { @remark is some(remark) and remark != :unrelated }

// Keeps the days that might be covered, but is sure of none of them.
pub fn Reading.doubted(self, remark: Remark) -> Reading {
  claim result.is_sure_of_no_day(), result.remark == remark
  claim result.covers.size == @covers.size
  claim every at, cover in result.covers {
    cover.kind == @covers[at].kind and cover.validity.possible == @covers[at].validity.possible
  }

  covers = @covers.map(cover => Cover { ..cover, validity: cover.validity.doubted() })
  Reading { covers, remark }
}

pub fn Conventions.read(self, file_name: Str) -> Reading {
  spec name = words.split(file_name)
  spec mentions = kinds.mentions(@kinds, name)
  spec dating = @wording(file_name).dating
  spec written = dates.find(dating, @order)
  spec has_short_date = dates.has_short_date(dating, @order)

  // A file counts toward just the kinds that it names.
  claim every mention in mentions {
    any cover in result.covers { cover.kind == mention.kind }
  }

  claim every cover in result.covers {
    any mention in mentions { mention.kind == cover.kind }
  }

  // A required kind and a doubting word cover no day, and get the remark that says so.
  claim if not mentions.is_empty() and name_spec.has_doubting_word(name, mentions) {
    result.is_sure_of_no_day() and result.remark == :not_a_certificate
  }

  // Nothing else gets that remark.
  claim if result.remark == :not_a_certificate { name_spec.has_doubting_word(name, mentions) }

  // A name with two kinds covers neither.
  claim if result.covers.size > 1 { result.is_sure_of_no_day() }

  // A name with a short date leaves every day unknown.
  claim every cover in result.covers {
    if has_short_date {
      cover.validity == Validity { sure: none, possible: calendar.all_time }
    }
  }

  // An unclear name covers no day. No other is called undated, unless it has a short date.
  claim if name_spec.is_unclear(dating, written) {
    result.is_sure_of_no_day() and result.remark is not none
  }

  claim if result.remark == :undated { name_spec.is_unclear(dating, written) or has_short_date }

  // A date that's called an end never starts a period: the cover stops there.
  claim every date in written else [] {
    every cover in result.covers {
      if name_spec.is_called_end(dating, date) and cover.validity.sure is some(sure) {
        sure.last == date.days.first
      }
    }
  }

  // A name's only date starts the cover if it isn't called an end.
  claim if written is some([date]) and not name_spec.is_called_end(dating, date) {
    every cover in result.covers {
      if cover.validity.sure is some(sure) { sure.first == date.days.last }
    }
  }

  claim result.explains_its_doubts()

  wording = @wording(file_name)
  if wording.kinds.is_empty() { return Reading { remark: :unrelated } }

  period = period_of(wording.dating, @order)
  covers = @covers_for(wording.kinds, period)
  reading = Reading { covers, remark: period.remark() }
  if wording.is_doubted { return reading.doubted(:not_a_certificate) }
  if covers.size > 1 { reading.doubted(:several_kinds) } else { reading }
}

pub fn Conventions.mentions_year(self, file_name: Str) -> Bool {
  dates.years_mentioned(@wording(file_name).dating) is not none
}

fn Conventions.covers_for(self, named: [Size], period: Period) -> List<Cover> {
  claim result.size == named.size, every at, cover in result { cover.kind == named[at] }
  claim every cover in result { period.allows(cover.validity) }

  var covers = List<Cover>()
  for kind in named {
    covers.push(Cover { kind, validity: period.validity(@kinds[kind].term) })
  }

  covers
}

// `kinds` has positions in the list of kinds, and `dating` the words that a period is read from.
data Wording { kinds: List<Size>, is_doubted: Bool, dating: List<Word> }

fn Conventions.wording(self, file_name: Str) -> Wording {
  spec written = words.split(file_name)
  spec mentioned = kinds.mentions(@kinds, written)
  claim every mention in mentioned { result.kinds.has(mention.kind) }
  claim every kind in result.kinds {
    any mention in mentioned { mention.kind == kind }
  }

  claim result.is_doubted == name_spec.has_doubting_word(written, mentioned)

  var name = words.split(file_name), named = List<Size>()
  mentions = kinds.mentions(@kinds, name)
  for mention in mentions { named.push_unique(mention.kind) }
  blank_kinds(edit name, mentions)
  is_doubted = name.any(word => casts_doubt(word.text))
  labels.mark_words(file_name, edit name)
  join_end_date(edit name)
  Wording { kinds: named, is_doubted, dating: without_fillers(name) }
}

// A kind's own words, as in "cp12" or "due diligence", say nothing about dates and cast no doubt.
fn blank_kinds(edit name: [Word], mentions: [Mention]) {
  claim every at, word in name {
    word.text == if name_spec.spells_a_kind(mentions, at) { "" } else { (old name)[at].text }
  }

  for at, edit word in name {
    if mentions.any(mention => mention.start <= at < mention.end) { word.blank() }
  }
}

// Makes "end date" one word, since "end" alone says less, and "date" is dropped as a filler.
fn join_end_date(edit name: [Word]) {
  for at in 1..name.size {
    if name[at - 1].text == "end" and name[at].text == "date" { name[at - 1].text = "end date" }
  }
}

// A filler becomes part of the next word's separator, so that "2025 1 of 2" isn't "2025 1 2".
fn without_fillers(name: [Word]) -> List<Word> {
  var kept = List<Word>(), separator = ""
  for word in name {
    separator += word.separator
    if is_filler(word.text) {
      separator += word.text
    } else {
      kept.push(Word { ..word, separator: replace(edit separator, "") })
    }
  }

  kept
}

fn is_filler(word: Str) -> Bool {
  word is "st" | "nd" | "rd" | "th" | "of" | "on" | "by" | "the" | "date"
}

fn casts_doubt(word: Str) -> Bool {
  claim result == name_spec.casts_doubt(word)

  singular = word.trim_suffix("s")
  singular is "draft" | "quote" | "quotation" | "proposal"
    or singular is "invoice" | "bill" | "receipt" | "reminder" | "meter" | "claim"
    or singular is "void" | "canceled" | "cancelled" | "cancellation" | "terminated"
    or singular is "fail" | "failed" | "failure" | "unsatisfactory"
}
