// Reads the label by which a file's name says which unit it's for, as in "gas flat 2B.pdf", and
// the label that a unit has.
import unicode
import ./words { Word }

const separators = ascii_set(" _,")

pub fn of_file(name: Str) -> Text? { find(without_extension(name)) }

pub fn of_folder(name: Str) -> Text { find(name) else unicode.name_key(name) }

fn without_extension(name: Str) -> Str {
  (stem, some(ending)) = name.cut_last('.') else return name
  if not ending.is_empty() and ending.chars.all(c => unicode.is_letter(c)) { stem } else { name }
}

// Marks those of a file's words that make up its label.
pub fn mark_words(file_name: Str, edit name: [Word]) {
  (before, label) = cut_at_label(without_extension(file_name)) else return
  start = words.split(before).size
  for edit word in name[start..start + words.split(label).size] { word.is_in_label = true }
}

// A label is returned as a key, so that case doesn't matter.
fn find(name: Str) -> Text? { unicode.name_key((try cut_at_label(name)).1) }

// Returns all that comes before the label, and the label.
fn cut_at_label(name: Str) -> (Str, Str)? {
  pieces = name.split_in(separators)
  if pieces.count(is_unit_word) != 1 { return none }
  next = (try pieces.find_where(is_unit_word)) + 1
  at = next + try pieces[next..].find_where(piece => not piece.is_empty())
  (name[..pieces[..at].sum(piece => piece.size + 1)], pieces[at])
}

fn is_unit_word(piece: Str) -> Bool {
  ["unit", "flat", "suite"].any(word => piece.equals_no_case_ascii(word))
}
