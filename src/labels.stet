// Reads the label by which a file's name says which unit it's for, as in "gas flat 2B.pdf".
import unicode

const separators = ascii_set(" _,")

pub fn of_file(name: Str) -> Text? { find(without_extension(name)) }

pub fn of_folder(name: Str) -> Text { find(name) else unicode.name_key(name) }

fn without_extension(name: Str) -> Str {
  (stem, some(ending)) = name.cut_last('.') else return name
  if not ending.is_empty() and ending.chars.all(c => unicode.is_letter(c)) { stem } else { name }
}

// A label is returned as a key, so that case doesn't matter.
fn find(name: Str) -> Text? {
  var pieces = name.split_in(separators)
  pieces.retain(piece => not piece.is_empty())
  if pieces.count(is_unit_word) != 1 { return none }
  unicode.name_key(try pieces.get((try pieces.find_where(is_unit_word)) + 1))
}

fn is_unit_word(piece: Str) -> Bool {
  ["unit", "flat", "suite"].any(word => piece.equals_no_case_ascii(word))
}
