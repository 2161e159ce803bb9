// Reads the label by which a file's name says which unit it's for, as in "gas flat 2B.pdf", and
// finds that unit.
import unicode
import ./places { Place }
import ./words { Word }

const separators = ascii_set(" _,")

pub fn of_file(name: Str) -> Text? { find(without_extension(name)) }

pub fn of_folder(name: Str) -> Text { find(name) else unicode.name_key(name) }

fn without_extension(name: Str) -> Str {
  (stem, some(ending)) = name.cut_last('.') else return name
  if not ending.is_empty() and ending.chars.all(c => unicode.is_letter(c)) { stem } else { name }
}

// Marks those of a file's words that make up its label.
pub fn mark_words(file_name: Str, edit name: [Word]) {
  (before, label) = cut_at_label(without_extension(file_name)) else return
  start = words.split(before).size
  for edit word in name[start..start + words.split(label).size] { word.is_in_label = true }
}

// A label is returned as a key, so that case doesn't matter.
fn find(name: Str) -> Text? { unicode.name_key((try cut_at_label(name)).1) }

// Returns all that comes before the label, and the label.
fn cut_at_label(name: Str) -> (Str, Str)? {
  pieces = name.split_in(separators)
  if pieces.count(is_unit_word) != 1 { return none }
  next = (try pieces.find_where(is_unit_word)) + 1
  at = next + try pieces[next..].find_where(piece => not piece.is_empty())
  (name[..pieces[..at].sum(piece => piece.size + 1)], pieces[at])
}

fn is_unit_word(piece: Str) -> Bool {
  ["unit", "flat", "suite"].any(word => piece.equals_no_case_ascii(word))
}

fn of_unit(unit: Place) -> Text { of_folder(unit.name.cut_last('/').1 else unit.name) }

pub spec fn has_label(places: [Place], outer: Size, label: Str, unit: Int) -> Bool {
  places.get(unit) is some(place)
    and place.is_known_unit()
    and place.above.has(outer)
    and of_unit(place) == label
}

// Of the units in the place `outer`, this one has the label and no other does.
pub spec fn names(places: [Place], outer: Size, label: Str, unit: Int) -> Bool {
  has_label(places, outer, label, unit) and every other in 0..places.size {
    if has_label(places, outer, label, other) { other == unit }
  }
}

// Whether `holder` holds a file with this label that's filed at `place`, and not shared by a link.
// What a place holds counts for all of its units.
pub spec fn is_holder(
  places: [Place],
  unit_depth: Size,
  place: Size,
  label: Text?,
  holder: Size,
) -> Bool {
  opaque
  here = places.get(place) else return false
  wanted = label else return holder == place
  if not here.is_unit {
    return names(places, place, wanted, holder)
      or (holder == place and every unit: Size { not names(places, place, wanted, unit) })
  }

  holder == place
    and if here.above.size >= unit_depth and here.above.last() is some(floor) {
      every unit: Size {
        if names(places, floor, wanted, unit) { unit == place }
      }
    }
}

spec fn may_have_hidden_units(places: [Place], outer: Size) -> Bool {
  any at, place in places {
    place.may_hide_units and (at == outer or place.above.has(outer))
  }
}

spec fn may_name_hidden_unit(places: [Place], outer: Size, label: Text?) -> Bool {
  label is some(wanted)
    and may_have_hidden_units(places, outer)
    and every unit: Size { not has_label(places, outer, wanted, unit) }
}

// Whether a file with this label that's filed at `place` may be for a unit that's out of reach.
pub spec fn is_in_doubt(places: [Place], unit_depth: Size, place: Size, label: Text?) -> Bool {
  opaque
  here = places.get(place) else return false
  if here.above.size >= unit_depth and here.above.last() is some(floor) {
    may_name_hidden_unit(places, floor, label)
  } else {
    may_name_hidden_unit(places, place, label)
  }
}

// The unit that has each label in a building, a floor or the top folder, by that place's position.
// It's none if several do. `hiding` has the places that may have units out of reach.
pub type Index { units: Map<(Size, Text), Size?> = Map(), hiding: Set<Size> }

pub spec fn Index.is_index_of(self, places: [Place]) -> Bool {
  opaque
  @is_right(places)
    and (every outer: Size { @hiding.has(outer) == may_have_hidden_units(places, outer) })
    and every unit in 0..places.size { @has_seen(places, unit, places[unit].above) }
}

spec fn Index.is_right(self, places: [Place]) -> Bool {
  every (outer, label), only in @units {
    match only {
      some(unit) => has_label(places, outer, label, unit)
      none => (every unit: Size { not names(places, outer, label, unit) })
        and any unit: Size { has_label(places, outer, label, unit) }
    }
  }
}

spec fn Index.has_seen(self, places: [Place], unit: Int, outers: [Size]) -> Bool {
  if places.get(unit) is some(place) and place.is_known_unit() {
    every outer in outers {
      @units.get((outer, of_unit(place))) is some(only) and if only is some(kept) { kept == unit }
    }
  }
}

pub fn Index.new(places: [Place]) -> Index {
  claim result.is_index_of(places)

  var index = Index { hiding: hiding_places(places) }
  for unit, place in places {
    invariant index.is_right(places)
    invariant every earlier in 0..unit { index.has_seen(places, earlier, places[earlier].above) }

    if not place.is_known_unit() { continue }
    label = of_unit(place)
    for done, outer in place.above {
      invariant index.is_right(places), index.has_seen(places, unit, place.above[..done])
      invariant every earlier in 0..unit { index.has_seen(places, earlier, places[earlier].above) }

      edit only = index.units.get_or_insert((outer, label), some(unit))
      if only != unit { only = none }
    }
  }

  index
}

fn hiding_places(places: [Place]) -> Set<Size> {
  claim every outer: Size { result.has(outer) == may_have_hidden_units(places, outer) }

  var hiding = Set<Size>()
  for at, place in places {
    if place.may_hide_units { hiding.extend(place.above + [at]) }
  }

  hiding
}

// Whether no unit in the place `outer` has the label, though one that's out of reach may.
pub fn Index.may_name_hidden_unit(
  self,
  places: ProofOnly<[Place]>,
  outer: Size,
  label: Text?,
) -> Bool {
  proved require @is_index_of(places)
  claim result == may_name_hidden_unit(places, outer, label)

  @hiding.has(outer) and label is some(wanted) and not @units.has((outer, wanted))
}

// Returns the unit in the place `outer` that has the label, if exactly one does.
pub fn Index.named_unit(self, places: ProofOnly<[Place]>, outer: Size, label: Text?) -> Size? {
  proved require @is_index_of(places)
  claim every unit: Size {
    (result == unit) == (label is some(wanted) and names(places, outer, wanted, unit))
  }

  try @units.get((outer, try label))
}
