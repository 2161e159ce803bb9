// Splits a name into words, so that case and punctuation don't matter.
import unicode

// A run of letters, in lower case, or a run of digits. `separator` is what came just before it.
// `text` is empty only if the word has been blanked.
pub data Word { text: Text, separator: Text, is_in_label: Bool = false }

// Takes a word out of play, once it's known to mean something else. A blank word is no number and
// is in no list of words. It isn't removed, so that positions in the name stay right, and so that
// its neighbors aren't read as if they were side by side.
pub fn Word.blank(edit self) { @text.clear() }

pub fn Word.is_number(self) -> Bool { @text.get(0) is some(byte) and byte.is_digit() }

pub fn Word.is_number_or_letter(self) -> Bool { @text.char_count() == 1 or @is_number() }

type Class = digit | upper | lower | separator

// A mark, such as an accent or the end of an emoji, is part of a word only if it follows a letter.
fn class_of(c: Char, previous: Class) -> Class {
  if c.is_digit() { return :digit }
  if unicode.is_upper(c) { return :upper }
  if unicode.is_letter(c) { return :lower }
  is_mark = unicode.category(c).label.starts_with("M")
  if is_mark and previous is :upper | :lower { previous } else { :separator }
}

table continues_word(previous: Class, next: Class) -> Bool {
  :digit | :digit           => true
  :upper | :upper or :lower => true
  :lower | :lower           => true
  _      | _                => false
}

pub fn split(name: Str) -> List<Word> {
  var found = List<Word>(), separator = "", previous = Class.separator
  for c in name.chars {
    class = class_of(c, previous)
    if class is :separator {
      separator.push_char(c)
    } else if continues_word(previous, class) {
      found[found.size - 1].text.push_char(c)
    } else {
      found.push(Word { text: "{c}", separator: replace(edit separator, "") })
    }

    previous = class
  }

  for edit word in found { word.text = unicode.name_key(word.text) }

  found
}

test "words end at punctuation, digits and capitals" {
  expect split("GasSafety_CP12 (new).pdf").map(word => word.text).join(" ")
    == "gas safety cp 12 new pdf"
  expect split("a - 1.2").map(word => word.separator).join("|") == "| - |."
  expect split(" -- ").is_empty()
}

test "an accent is the same whether it's typed as one character or two" {
  expect split("Électricité") == split("e\u{301}lectricite\u{301}")
}

test "a mark neither starts nor ends a word" {
  mark = each("\u{fe0f}", "\u{fe0f}\u{20e3}", "\u{301}")
  expect split("{each("", " ", "\u{26a0}")}{mark}gas").map(word => word.text).join(" ") == "gas"
  expect split("1{mark}gas").map(word => word.text).join(" ") == "1 gas"
  expect split(each("a{mark}b", "A{mark}b", "A{mark}B")).size == 1
}
