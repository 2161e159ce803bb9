// Estates of buildings, floors and units for the tests of labels, and what to ask about them.
import sim
import ./estate { Estate }
import ./helpers { make_estate, read_estate }
import ./timeline { Validity }

pub fn make_units() {
  make_estate(["mill/1/a/", "mill/1/b/", "mill/2/a/", "shed/1/c/"])
}

// Returns the units that have a document whose period passes the test.
fn units_with(is_wanted: fn(Validity) -> Bool) -> List<Text> {
  estate = read_estate(unit_depth: 3)
  estate.duties()
    .filter(duty => estate.validities(duty).any(is_wanted))
    .map(duty => "{estate.unit_name(duty.unit)}")
}

pub fn units_with_evidence() -> Text { units_with(_ => true).join(" ") }

pub fn covered_units() -> List<Text> { units_with(validity => validity.sure is not none) }

pub table Flat | path: Str {
  a            | "mill/1/a"
  b            | "mill/1/b"
  other_a      | "mill/2/Flat A"
  two          | "mill/2/2"
  c            | "shed/1/c"
}

pub table Label | text: Str {
  a             | "a"
  b             | "b"
  c             | "c"
  two           | "2"
  z             | "z"
}

// Makes the chosen flats, with a file in any folder on the way to one of them, and returns its
// path.
pub fn make_labeled_file(flats: [Bool; 5], home: Flat, name: Str) -> Text {
  for flat in Flat.all {
    if flats[Int(flat)] or flat == home { make_estate(["{flat.path}/"]) }
  }

  folder = home.path.split('/').list()[..Sim.below(4)].map(part => "{part}/").join("")
  path = "{folder}{sim.one_of(["", "certs/"])}{name}"
  make_estate([path])
  path
}

pub fn listed_files(estate: Estate) -> List<Text> {
  estate.documents_to_check(false).map(document => estate.relative(document.path))
}
