// Reads the label by which a file's name says which unit it's for, as in "gas flat 2B.pdf", and
// finds that unit.
import unicode
import ./places { Place }

const separators = ascii_set(" _,")

pub fn of_file(name: Str) -> Text? { find(without_extension(name)) }

pub fn of_folder(name: Str) -> Text { find(name) else unicode.name_key(name) }

fn without_extension(name: Str) -> Str {
  (stem, some(ending)) = name.cut_last('.') else return name
  if not ending.is_empty() and ending.chars.all(c => unicode.is_letter(c)) { stem } else { name }
}

// A label is returned as a key, so that case doesn't matter.
fn find(name: Str) -> Text? {
  var pieces = name.split_in(separators)
  pieces.retain(piece => not piece.is_empty())
  if pieces.count(is_unit_word) != 1 { return none }
  unicode.name_key(try pieces.get((try pieces.find_where(is_unit_word)) + 1))
}

fn is_unit_word(piece: Str) -> Bool {
  ["unit", "flat", "suite"].any(word => piece.equals_no_case_ascii(word))
}

fn of_unit(unit: Place) -> Text { of_folder(unit.name.cut_last('/').1 else unit.name) }

spec fn has_label(places: [Place], outer: Size, label: Str, unit: Int) -> Bool {
  places.get(unit) is some(place)
    and place.is_unit
    and place.above.has(outer)
    and of_unit(place) == label
}

// Of the units in the place `outer`, this one has the label and no other does.
pub spec fn names(places: [Place], outer: Size, label: Str, unit: Int) -> Bool {
  has_label(places, outer, label, unit) and every other in 0..places.size {
    if has_label(places, outer, label, other) { other == unit }
  }
}

// The units in each building, floor and the top folder, by that place's position and their label.
pub type Index { units: Map<(Size, Text), List<Size>> }

pub fn Index.new(places: [Place]) -> Index {
  var units = Map<(Size, Text), List<Size>>()
  for unit, place in places {
    if not place.is_unit { continue }
    label = of_unit(place)
    for outer in place.above { units.get_or_insert((outer, label), []).push(unit) }
  }

  Index { units }
}

// Returns the unit in the place `outer` that has the label, if exactly one does.
pub fn Index.named_unit(self, outer: Size, label: Text?) -> Size? {
  [unit] = (try @units.get((outer, try label)))[..] else return none
  unit
}
