import system { FakeDisk }
import ./disk
import ./helpers { make_estate }

with Fs, Disk, FileInfo, FileControl = FakeDisk.new()

fn unit_names(unit_depth: Size) -> Text {
  plan = Plan(disk.scan("estate"), Layout { unit_depth, filing_names: ["certs"] })
  plan.places.filter(place => place.is_unit).map(place => place.name).join(" ")
}

fn sources_of(name: Str) -> Text {
  found = disk.scan("estate")
  plan = Plan(found, Layout { unit_depth: 3, filing_names: ["certs"] })
  place = plan.places.first_where(candidate => candidate.name == name) else panic("no such place")
  plan.sources(found, place)
    .map(source => {
      path = found.relative(found.folders[source.folder].path)
      if source.link is some(link) { "{path} by {found.relative(link)}" } else { path }
    })
    .join(", ")
}

test "a unit is at the given depth, or is a place that isn't divided" {
  make_estate(["mill/1/a/old/", "mill/1/b/", "mill/2/", "mill/Certs/2025/", "shed/certs/"])
  expect unit_names(3) == "mill/1/a mill/1/b mill/2 shed"
  expect unit_names(1) == "mill shed"
  expect unit_names(0) == "."
}

test "a unit has all of its folders, and a building only its filing folders" {
  make_estate(["mill/1/a/old/gas/", "mill/certs/2025/"])
  expect sources_of("mill/1/a") == "mill/1/a, mill/1/a/old, mill/1/a/old/gas"
  expect sources_of("mill") == "mill, mill/certs, mill/certs/2025"
}

test "units can share folders, even in a circle" {
  make_estate(["mill/1/a/see -> ../b", "mill/1/b/see -> ../a", "mill/1/b/old/"])
  expect sources_of("mill/1/a")
    == "mill/1/a, mill/1/b by mill/1/a/see, mill/1/b/old by mill/1/a/see"
}

test "a link to a floor doesn't share that floor's units" {
  make_estate(["mill/1/a/see -> ../../2", "mill/2/b/", "mill/2/certs/"])
  expect sources_of("mill/1/a") == "mill/1/a, mill/2 by mill/1/a/see, mill/2/certs by mill/1/a/see"
}

test "a link beside the units is another unit, and shares nothing with the floor" {
  make_estate(["mill/1/a/", "mill/1/b -> a"])
  expect unit_names(3) == "mill/1/a mill/1/b"
  expect sources_of("mill/1") == "mill/1"
  expect sources_of("mill/1/b") == "mill/1/a by mill/1/b"
}

test "a link to a unit from higher up takes nothing from that unit" {
  make_estate(["mill/1/a/old/", "favorite -> mill/1/a"])
  expect sources_of("mill/1/a") == "mill/1/a, mill/1/a/old"
}

test "a unit keeps its own folders, even if it also has a link to one" {
  make_estate(["mill/1/a/old/gas/", "mill/1/a/current -> old"])
  expect sources_of("mill/1/a") == "mill/1/a, mill/1/a/old, mill/1/a/old/gas"

  // One of these makes a building of "old", and a link to that would share none of its folders.
  make_estate(["favorite -> mill/1/a", "archive -> mill/1/a/old"])
  expect sources_of("mill/1/a") == "mill/1/a, mill/1/a/old, mill/1/a/old/gas"
}

test "places that link to each other end, at any depth" {
  make_estate(["a -> ../a", "b -> ../b", "../a/b -> ../b", "../b/a -> ../a"])
  expect unit_names(1000) == "a/b b/a"
  make_estate(["c/d -> ../d", "d/c -> ../c"])
  expect unit_names(1000) == "a/b b/a c d"
}

test "a building keeps its filing folders when another links to them" {
  make_estate(["mill/1/a/", "mill/certs/2026/", "shed/policies -> ../mill/certs"])
  expect sources_of("mill") == "mill, mill/certs, mill/certs/2026"
}

test "a link to a unit shares all of it, even if one from higher up leads there too" {
  make_estate(["mill/1/a/old/", "mill/1/b/see -> ../a", "favorite -> mill/1/a"])
  expect sources_of("mill/1/b")
    == "mill/1/b, mill/1/a by mill/1/b/see, mill/1/a/old by mill/1/b/see"
}

const folders: List<Text> = [
  "mill/", "mill/1/", "mill/1/a/", "mill/1/a/old/", "mill/1/a/old/gas/", "mill/1/b/", "mill/certs/",
  "mill/certs/2026/", "mill/certs/2026/gas/", "shed/", "shed/1/", "shed/1/a/",
]

// The paths of the folders that count for each place.
fn folders_by_place() -> Map<Text, Set<Text>> {
  found = disk.scan("estate")
  plan = Plan(found, Layout { unit_depth: 3, filing_names: ["certs"] })
  Map.of(plan.places, place => {
    paths = plan.sources(found, place).map(source => found.folders[source.folder].path)
    (place.name, Set.of(paths))
  })
}

test "a new link, from anywhere to anywhere, takes no folder from any place" {
  make_estate(folders.map(folder => folder[..]))
  make_estate(["mill/1/b/see -> ../a", "shed/certs -> ../mill/certs"])
  before = folders_by_place()
  make_estate(["{each(folders + [""])}new -> /here/estate/{each(folders)}"])
  after = folders_by_place()
  for place, had in before { expect after[place].has_all(had) }
}

test "a link to a building or a floor never shares its units, whatever other links there are" {
  make_estate(folders.map(folder => folder[..]))
  make_estate(["shed/1/a/see -> /here/estate/{each("mill", "mill/1")}"])
  holder = each("", "mill/", "mill/1/", "shed/", "shed/1/")
  make_estate(["{holder}new -> /here/estate/{each(folders)}"])
  expect not folders_by_place()["shed/1/a"].has("/here/estate/mill/1/a")
}

// Zero is for a folder that's no building, floor or unit.
fn level_of(folder: Str) -> Int {
  if folder.contains("certs") or folder.contains("old") { 0 } else { folder.count("/") }
}

test "a link from above the units changes no place or folder, just if it's to another level" {
  make_estate(folders.map(folder => folder[..]) + ["barn/", "shed/2/"])
  make_estate(["shed/1/a/one -> /here/estate/barn", "shed/1/a/two -> /here/estate/shed/2"])
  holder = each("", "mill/", "mill/1/", "shed/", "barn/", "shed/2/")
  target = each(folders + ["barn/", "shed/2/"])
  (units, sources) = (unit_names(3), folders_by_place())
  make_estate(["{holder}new -> /here/estate/{target}"])
  is_discounted = level_of(target) != 0 and level_of(target) != level_of(holder) + 1
  expect (unit_names(3) == units and folders_by_place() == sources) == is_discounted
}

test "a link to another level adds no unit to a building that's outside" {
  make_estate(["mill/1/a/", "../annex/1/a/", "annex -> ../annex", "../annex/see -> ../estate/mill"])
  expect unit_names(3) == "annex/1/a mill/1/a"
}

test "a link to another level still shares it, from inside a unit or with a filing name" {
  make_estate(["mill/1/a/old/see -> /here/estate/shed", "mill/certs -> ../shed/1/a", "shed/1/a/"])
  if each(false, true) { make_estate(["favorite -> mill/1/a/old"]) }
  expect sources_of("mill") == "mill, shed/1/a by mill/certs"
  expect sources_of("mill/1/a") == "mill/1/a, mill/1/a/old, shed by mill/1/a/old/see"
}
