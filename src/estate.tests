import file_details
import io
import sim
import system { FakeDisk }
import ./helpers { make_estate, read_estate }

with Fs, Disk, FileInfo, FileControl = FakeDisk.new()

test "a document is filed at a unit, inherited from above or shared by a link" {
  make_estate([
    "gas 1",
    "mill/gas 2",
    "mill/a/gas 3",
    "mill/a/shared -> ../b/gas 4",
    "mill/b/gas 4",
    "shed/gas 5",
  ])
  estate = read_estate()
  routes = estate.evidence(estate.duties()[0]).map(evidence => {
    "{estate.document_name(evidence.document)}, {evidence.is_inherited}, {evidence.link else "-"}"
  })

  expect routes == [
    "gas 1, true, -",
    "mill/gas 2, true, -",
    "mill/a/gas 3, false, -",
    "mill/b/gas 4, false, /here/estate/mill/a/shared",
  ]
}

table Unit | path: Str {
  a        | "mill/a"
  b        | "mill/ab"
  c        | "shed/a"
  d        | "shed/b"
}

// What a unit has under the name "gas", and which unit's folder it links to.
type Filed = absent | document | empty | link_to(Unit)
data Contents { filed: Filed, shares: Unit? }

// The unit whose document this unit's "gas" really is.
fn original(world: [Contents; 4], start: Unit) -> Unit? {
  var unit = start
  for _ in Unit.all {
    match world[Int(unit)].filed {
      :document => return unit
      :link_to(next) => unit = next
      :absent | :empty => return none
    }
  }

  none
}

test "one unit's document covers another just when links that resolve lead to it" (
  world: [Contents; 4],
) {
  for unit in Unit.all {
    make_estate(["{unit.path}/"])
    match world[Int(unit)].filed {
      :absent => {}
      :document => make_estate(["{unit.path}/gas"])
      :empty => make_estate(["{unit.path}/gas (empty)"])
      :link_to(other) => make_estate(["{unit.path}/gas -> ../../{other.path}/gas"])
    }

    if world[Int(unit)].shares is some(other) {
      make_estate(["{unit.path}/see -> ../../{other.path}"])
    }
  }

  estate = read_estate()
  expect estate.unit_count() == 4
  for unit in Unit.all {
    var expected = Set<Text>(), reached = unit
    for _ in Unit.all {
      if original(world, reached) is some(owner) { expected.add("{owner.path}/gas") }
      reached = world[Int(reached)].shares else break
    }

    evidence = estate.evidence(estate.duties()[Int(unit)])
    expect Set.of(evidence.map(item => estate.document_name(item.document))) == expected
  }
}

test "a building whose floors have all gone may have lost its units" {
  make_estate(["mill/gas 2026-06-01", "mill/1 -> /gone/1", "mill/2 -> /gone/2"])
  expect read_estate().may_be_incomplete
}

test "a building that has gone is missed even if its name has a kind" {
  make_estate(["mill/a/gas 2026-06-01", "Gas Street -> /gone"])
  expect read_estate().may_be_incomplete
}

test "any building or unit is missed when it goes, whatever its name and its neighbors" {
  name = each("7", "Wharf 2026", "Gas Street", "St. Mary's Gas Works", "Gas Meter House", "gas")
  make_estate(["gas 2026-06-01", "{each("", "mill/")}{name} -> /gone"])
  if each(false, true) { make_estate(["mill/a/"]) }
  expect read_estate().may_be_incomplete
}

test "a certificate that has gone, or anything inside a unit, is just discounted" {
  lost = each("gas 2026-06-01", "mill/gas 2026", "mill/gas.pdf", "shed/gas bill.pdf", "mill/a/see")
  make_estate(["mill/a/", "{lost} -> /gone"])
  expect not read_estate().may_be_incomplete
}

test "a certificate that has gone is known by its year, even if it also has a short date" {
  make_estate(["mill/a/", "gas 2025-01-01 to 30-06-27 -> /gone"])
  expect not read_estate().may_be_incomplete
}

test "a link to another level is listed once, gives no cover and leaves nothing out of reach" {
  make_estate(["mill/gas 1", "mill/a/see -> /gone", "barn/see -> ../mill", "annex -> barn"])
  make_estate(["fav -> mill/a"])
  estate = read_estate()
  held = estate.duties().map(duty => "{estate.unit_name(duty.unit)} {estate.evidence(duty).size}")
  expect held == ["annex 0", "barn 0", "mill/a 1"]
  listed = estate.documents_to_check(false).filter(item => item.reading.remark == :other_level)
  expect listed.map(item => estate.relative(item.path)) == ["fav", "barn/see"]
  expect not estate.may_be_incomplete
}

test "a line doesn't follow a link to another name" {
  make_estate(["mill/a/", "annex -> mill", "shed/b -> ../mill/a"])
  excused = each("annex", "annex/a", "mill", "mill/a", "shed/b")
  estate = read_estate("{excused}: no gas")
  expect estate.unit_count() == 3
  for duty in estate.duties() {
    expect estate.required_days(duty).is_empty() == estate.unit_name(duty.unit).starts_with(excused)
  }
}

test "a place is unseen if it can't be listed, or if a link to it can't be followed" {
  make_estate(["locked/a/", "mill/a -> ../locked/a", "wharf -> locked/a", "gone -> /gone"])
  file_details.chmod("estate/locked", 0)
  expect read_estate().unseen_names().sorted() == ["locked", "mill/a", "wharf"]
}

// The units that some document counts for, in an estate of buildings, floors and units.
fn units_with_evidence() -> Text {
  estate = read_estate(unit_depth: 3)
  estate.duties()
    .filter(duty => not estate.evidence(duty).is_empty())
    .map(duty => "{estate.unit_name(duty.unit)}")
    .join(" ")
}

fn make_units() {
  make_estate(["mill/1/a/", "mill/1/b/", "mill/2/a/", "shed/1/c/"])
}

test "a file above the units counts just for the one that it names" {
  make_units()
  folder = each("", "certs/", "mill/", "mill/certs/old/", "mill/1/", "mill/1/certs/")
  name = each("gas unit B 2026-06-01", "gas bill flat b 2026-06-01.pdf", "gas suite b 1.4.25.lnk")
  make_estate(["{folder}{name}"])
  expect units_with_evidence() == "mill/1/b"
}

test "a label is looked for only in the nearest place that holds the file" {
  make_units()
  make_estate(["mill/2/gas unit a"])
  expect units_with_evidence() == "mill/2/a"
}

test "a label that no unit there has, or that several have, changes nothing" {
  make_units()
  make_estate(["mill/gas unit {each("a", "c", "z", "1", "mill")}"])
  expect units_with_evidence() == "mill/1/a mill/1/b mill/2/a"
}

test "an undivided building or floor has a label" {
  make_units()
  make_estate(["barn/", "mill/3/", "gas unit barn", "mill/gas unit 3"])
  expect units_with_evidence() == "barn mill/3"
}

test "a link to a file has no label, whatever either name says" {
  make_units()
  target = each("gas", "gas unit b")
  make_estate(["../{target}", "mill/1/{each("gas", "gas unit b")} -> /here/{target}"])
  expect units_with_evidence() == "mill/1/a mill/1/b"
}

test "what can't be examined has no label, since it may be a link" {
  make_units()
  make_estate(["../locked/gas", "mill/1/gas unit b 2026-06-01 -> /here/locked/gas"])
  file_details.chmod("locked", 0)
  expect units_with_evidence() == "mill/1/a mill/1/b"
}

test "each name of a hard-linked file has its own label" {
  make_units()
  make_estate(["gas unit b", "gas unit c = gas unit b"])
  expect units_with_evidence() == "mill/1/b shed/1/c"
}

test "a link that serves as a filing folder, or is in one, acts as that folder" {
  make_units()
  make_estate(["../papers/gas unit b", "mill/{each("certs", "certs/old")} -> /here/papers"])
  expect units_with_evidence() == "mill/1/b"
}

test "a link that serves as a building or a floor acts as that folder" {
  make_units()
  make_estate(["annex -> mill", "shed/2 -> ../mill/1", "mill/1/gas unit b"])
  expect units_with_evidence() == "annex/1/b mill/1/b shed/2/b"
}

test "a unit's own link still shares a file that names another" {
  make_units()
  make_estate(["mill/certs/gas unit b"])
  make_estate(["mill/1/a/{each("see -> ../../certs", "gas -> ../../certs/gas unit b")}"])
  expect units_with_evidence() == "mill/1/a mill/1/b"
}

test "a file that's filed in one unit and names its neighbor counts for neither" {
  make_units()
  make_estate(["mill/1/a/{each("", "old/", "certs/")}gas {each("", "bill ")}unit b 2026-06-01"])
  expect units_with_evidence() == ""
}

test "a unit keeps a file that names it, or names no single unit on its floor" {
  make_units()
  make_estate(["mill/1/d/", "mill/1/flat d/", "mill/1/a/gas unit {each("a", "c", "d", "z")}"])
  expect units_with_evidence() == "mill/1/a"
}

test "an undivided building or floor keeps its files, whatever unit they name" {
  make_units()
  make_estate(["barn/gas unit b", "mill/3/gas unit b"])
  expect units_with_evidence() == "barn mill/3"
}

test "a link shares a file that's filed in the wrong unit, even with a third" {
  make_units()
  linker = each("mill/1/b", "shed/1/c")
  target = each("mill/1/a", "mill/1/a/gas unit b")
  make_estate(["mill/1/a/gas unit b", "{linker}/see -> /here/estate/{target}"])
  expect units_with_evidence() == linker
}

test "a unit that's a link keeps all that's in its folder" {
  make_units()
  make_estate(["mill/1/d -> a", "mill/1/a/old/gas unit b"])
  expect units_with_evidence() == "mill/1/d"
}

test "a unit keeps all that its own links reach, even in its own folders" {
  make_units()
  make_estate(["mill/1/a/old/2026/gas unit b", "mill/1/a/new/", "mill/1/a/other -> new"])
  make_estate(["../papers/back -> /here/estate/mill/1/a"])
  expect units_with_evidence() == ""
  make_estate(["mill/1/a/see -> {each("old", "old/2026", "/here/papers")}"])
  expect units_with_evidence() == "mill/1/a"
}

table Flat | path: Str {
  a        | "mill/1/a"
  b        | "mill/1/b"
  other_a  | "mill/2/Flat A"
  two      | "mill/2/2"
  c        | "shed/1/c"
}

table Label | text: Str {
  a         | "a"
  b         | "b"
  c         | "c"
  two       | "2"
  z         | "z"
}

// Makes the chosen flats, with a file in any folder on the way to one of them, and returns its
// path.
fn make_labeled_file(flats: [Bool; 5], home: Flat, name: Str) -> Text {
  for flat in Flat.all {
    if flats[Int(flat)] or flat == home { make_estate(["{flat.path}/"]) }
  }

  folder = home.path.split('/').list()[..Sim.below(4)].map(part => "{part}/").join("")
  path = "{folder}{sim.one_of(["", "certs/"])}{name}"
  make_estate([path])
  path
}

fn listed_files(estate: Estate) -> List<Text> {
  estate.documents_to_check(false).map(document => estate.relative(document.path))
}

test "a labeled certificate is listed just if it covers no unit, or several" (
  flats: [Bool; 5],
  home: Flat,
  label: Label,
) {
  path = make_labeled_file(flats, home, "gas flat {label.text} 2026-06-01")
  estate = read_estate(unit_depth: 3)
  covered = estate.duties().count(duty => not estate.evidence(duty).is_empty())
  expect listed_files(estate) == if covered == 1 { [] } else { [path] }
}

test "a label gives no remark to a file that has another, or that names no kind" (
  flats: [Bool; 5],
  home: Flat,
  label: Label,
) {
  name = sim.one_of(["gas", "gas bill 2026-06-01", "gas June 2026", "lease 2026-06-01"])
  _ = make_labeled_file(flats, home, "{name} flat {label.text}")
  estate = read_estate(unit_depth: 3)
  expect estate.documents_to_check(true) == estate.documents
}

test "a file that's above one unit in each of two places is listed, if they're different units" {
  make_estate(["mill/1/a/", "mill/certs/gas unit {each("a", "z")} 2026-06-01", "annex -> mill"])
  expect listed_files(read_estate(unit_depth: 3)).is_empty()
  make_estate(["shed/1/{each("a", "b")}/", "shed/certs -> ../mill/certs"])
  expect listed_files(read_estate(unit_depth: 3)).size == 1
}

// The units that have a document that's sure of some day.
fn covered_units() -> List<Text> {
  estate = read_estate(unit_depth: 3)
  estate.duties()
    .filter(duty => estate.validities(duty).any(validity => validity.sure is not none))
    .map(duty => "{estate.unit_name(duty.unit)}")
}

type Closing = no_rights | names_only | behind_a_link

fn close(folder: Str, closing: Closing) {
  match closing {
    :no_rights => file_details.chmod(helpers.in_estate(folder), 0)
    :names_only => file_details.chmod(helpers.in_estate(folder), 0x124)
    :behind_a_link => {
      io.make_folders("locked")
      io.rename(helpers.in_estate(folder), "locked/moved")
      make_estate(["{folder} -> /here/locked/moved"])
      file_details.chmod("locked", 0)
    }
  }
}

test "closing a folder never makes a labeled certificate cover another unit" (
  flats: [Bool; 5],
  home: Flat,
  label: Label,
  shut: Flat,
  closing: Closing,
) {
  make_estate(["{shut.path}/"])
  _ = make_labeled_file(flats, home, "gas flat {label.text} 2026-06-01")
  estate = read_estate(unit_depth: 3)
  units = estate.duties().map(duty => "{estate.unit_name(duty.unit)}")
  before = covered_units()
  close(shut.path.split('/').list()[..=Sim.below(3)].join("/"), closing)

  // A closed building or floor stands for all the units in it.
  for covered in covered_units() {
    inside = units.filter(unit => covered == "." or "{unit}/".starts_with("{covered}/"))
    expect inside.filter(unit => not before.has(unit)) == []
  }
}

test "a closed folder takes no cover from a file whose unit is in reach, or that's elsewhere" {
  make_units()
  make_estate(["mill/gas unit b 2026-06-01", "shed/gas unit z 2026-06-01"])
  close(each("mill/2", "mill/2/a"), each(Closing.all))
  expect covered_units() == ["mill/1/b", "shed/1/c"]
}

test "a unit that can't be listed still has its label" {
  make_units()
  make_estate(["mill/gas unit b 2026-06-01"])
  close("mill/1/b", :no_rights)
  expect covered_units() == ["mill/1/b"]
}

test "a file that may be for a unit out of reach is listed, and a unit's own link still shares it" {
  make_units()
  make_estate(["mill/certs/gas unit z 2026-06-01", "mill/1/a/see -> ../../certs"])
  close("mill/2", each(Closing.all))
  expect covered_units() == ["mill/1/a"]
  expect listed_files(read_estate(unit_depth: 3)).has("mill/certs/gas unit z 2026-06-01")
}

test "a building whose floors are all out of reach isn't covered by one unit's certificate" {
  make_estate(["mill/1/a/", "mill/1/b/", "../papers/", "mill/certs -> /here/papers"])
  make_estate(["{each("mill", "../papers")}/gas unit {each("a", "mill")} 2026-06-01"])
  close("mill/1", :behind_a_link)
  expect covered_units() == []
}

test "a file in a unit is in doubt if it may name a neighbor that's out of reach" {
  make_units()
  make_estate(["mill/1/a/gas unit b 2026-06-01"])
  close("mill/1/b", :behind_a_link)
  expect covered_units() == []
  expect listed_files(read_estate(unit_depth: 3)).has("mill/1/a/gas unit b 2026-06-01")
}
