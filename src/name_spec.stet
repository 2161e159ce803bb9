// Says what the words of a name mean. It's only for claims, and is written from README.md and
// NOTES.md.
//
// A function here checks the one that has the same name in the code, which claims to agree with it.
// Each pair is written twice on purpose, so that one slip can't change both. Don't merge them.
import ./dates { WrittenDate }
import ./kinds { Mention }
import ./words { Word }

pub spec fn spells_a_kind(mentions: [Mention], at: Int) -> Bool {
  any mention in mentions { mention.start <= at < mention.end }
}

pub spec fn has_doubting_word(name: [Word], mentions: [Mention]) -> Bool {
  any at, word in name { casts_doubt(word.text) and not spells_a_kind(mentions, at) }
}

pub spec fn casts_doubt(word: Str) -> Bool {
  word is "bill" | "bills" | "canceled" | "canceleds" | "cancellation" | "cancellations"
    | "cancelled" | "cancelleds" | "claim" | "claims" | "draft" | "drafts" | "fail" | "fails"
    | "failed" | "faileds" | "failure" | "failures" | "invoice" | "invoices" | "meter" | "meters"
    | "proposal" | "proposals" | "quotation" | "quotations" | "quote" | "quotes" | "receipt"
    | "receipts" | "reminder" | "reminders" | "terminated" | "terminateds" | "unsatisfactory"
    | "unsatisfactorys" | "void" | "voids"
}

pub spec fn marks_end(word: Str) -> Bool {
  word.starts_with("expir")
    or word is "to" | "until" | "till" | "til" | "through" | "thru" | "exp" | "end date" | "ends"
      | "ending" | "ended" | "lapsed" | "lapses" | "due" | "next" | "renew" | "renews"
}

pub spec fn is_called_end(name: [Word], date: WrittenDate) -> Bool {
  name.get(date.start - 1) is some(word) and marks_end(word.text)
}

pub spec fn may_be_called_end(name: [Word], date: WrittenDate) -> Bool {
  name.get(date.start - 1) is some(word) and word.text is "end" | "renewal"
}

// The unclear names, which `period_of` claims to find. `written` has the dates that were found in
// `name`.
pub spec fn is_unclear(name: [Word], written: List<WrittenDate>?) -> Bool {
  found = written else return true
  not are_end_words_clear(name, found) or match found {
    [date] => may_be_called_end(name, date)
    [one, other] if is_called_end(name, one) => {
      is_called_end(name, other) or one.days.last < other.days.first
    }
    [one, other] => {
      (not is_called_end(name, other) and one.end != other.start)
        or other.days.last < one.days.first
    }
    else => true
  }
}

pub spec fn are_end_words_clear(name: [Word], found: [WrittenDate]) -> Bool {
  not has_stray_end_word(name, found) and not found.any(date => may_end_range(name, found, date))
}

spec fn has_stray_end_word(name: [Word], found: [WrittenDate]) -> Bool {
  any at, word in name {
    marks_end(word.text)
      and not (joins_range(name, at) and found.first() is some(first) and at < first.start)
      and every date in found { date.start != at + 1 }
  }
}

// The date begins with a number of one or two digits, after a "to" and a number that's in no date.
pub spec fn may_end_range(name: [Word], found: [WrittenDate], date: WrittenDate) -> Bool {
  name.get(date.start) is some(first)
    and first.is_number()
    and first.text.size <= 2
    and name.get(date.start - 1)?.text == "to"
    and name.get(date.start - 2) is some(number)
    and number.is_number()
    and every other in found { not (other.start <= date.start - 2 < other.end) }
}

// The word is a "to" with a number or a single letter on each side.
pub spec fn joins_range(name: [Word], at: Int) -> Bool {
  name.get(at)?.text == "to" and every side in [at - 1, at + 1] {
    name.get(side) is some(word) and word.is_number_or_letter()
  }
}
