import system { FakeDisk }
import ./helpers { make_estate, read_estate }

with Fs, Disk, FileInfo, FileControl = FakeDisk.new()

test "a document is filed at a unit, inherited from above or shared by a link" {
  make_estate([
    "gas 1",
    "mill/gas 2",
    "mill/a/gas 3",
    "mill/a/shared -> ../b/gas 4",
    "mill/b/gas 4",
    "shed/gas 5",
  ])
  estate = read_estate()
  routes = estate.evidence(estate.duties()[0]).map(evidence => {
    "{estate.document_name(evidence.document)}, {evidence.is_inherited}, {evidence.link else "-"}"
  })

  expect routes == [
    "gas 1, true, -",
    "mill/gas 2, true, -",
    "mill/a/gas 3, false, -",
    "mill/b/gas 4, false, /here/estate/mill/a/shared",
  ]
}

table Unit | path: Str {
  a        | "mill/a"
  b        | "mill/ab"
  c        | "shed/a"
  d        | "shed/b"
}

// What a unit has under the name "gas", and which unit's folder it links to.
type Filed = absent | document | empty | link_to(Unit)
data Contents { filed: Filed, shares: Unit? }

// The unit whose document this unit's "gas" really is.
fn original(world: [Contents; 4], start: Unit) -> Unit? {
  var unit = start
  for _ in Unit.all {
    match world[Int(unit)].filed {
      :document => return unit
      :link_to(next) => unit = next
      :absent | :empty => return none
    }
  }

  none
}

test "one unit's document covers another just when links that resolve lead to it" (
  world: [Contents; 4],
) {
  for unit in Unit.all {
    make_estate(["{unit.path}/"])
    match world[Int(unit)].filed {
      :absent => {}
      :document => make_estate(["{unit.path}/gas"])
      :empty => make_estate(["{unit.path}/gas (empty)"])
      :link_to(other) => make_estate(["{unit.path}/gas -> ../../{other.path}/gas"])
    }

    if world[Int(unit)].shares is some(other) {
      make_estate(["{unit.path}/see -> ../../{other.path}"])
    }
  }

  estate = read_estate()
  expect estate.unit_count() == 4
  for unit in Unit.all {
    var expected = Set<Text>(), reached = unit
    for _ in Unit.all {
      if original(world, reached) is some(owner) { expected.add("{owner.path}/gas") }
      reached = world[Int(reached)].shares else break
    }

    evidence = estate.evidence(estate.duties()[Int(unit)])
    expect Set.of(evidence.map(item => estate.document_name(item.document))) == expected
  }
}

test "a link to another level is listed once, gives no cover and leaves nothing out of reach" {
  make_estate(["mill/gas 1", "mill/a/see -> /gone", "barn/see -> ../mill", "annex -> barn"])
  make_estate(["fav -> mill/a"])
  estate = read_estate()
  held = estate.duties().map(duty => "{estate.unit_name(duty.unit)} {estate.evidence(duty).size}")
  expect held == ["annex 0", "barn 0", "mill/a 1"]
  listed = estate.documents_to_check(false).filter(item => item.reading.remark == :other_level)
  expect listed.map(item => estate.relative(item.path)) == ["fav", "barn/see"]
  expect not estate.may_be_incomplete
}

test "a line doesn't follow a link to another name" {
  make_estate(["mill/a/", "annex -> mill", "shed/b -> ../mill/a"])
  excused = each("annex", "annex/a", "mill", "mill/a", "shed/b")
  estate = read_estate("{excused}: no gas")
  expect estate.unit_count() == 3
  for duty in estate.duties() {
    expect estate.required_days(duty).is_empty() == estate.unit_name(duty.unit).starts_with(excused)
  }
}
