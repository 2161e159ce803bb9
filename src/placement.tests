import file_details
import system { FakeDisk }
import ./helpers { make_estate }
import ./label_helpers { make_units, units_with_evidence }

with Fs, Disk, FileInfo, FileControl = FakeDisk.new()

test "a file above the units counts just for the one that it names" {
  make_units()
  folder = each("", "certs/", "mill/", "mill/certs/old/", "mill/1/", "mill/1/certs/")
  name = each("gas unit B 2026-06-01", "gas bill flat b 2026-06-01.pdf", "gas suite b 1.4.25.lnk")
  make_estate(["{folder}{name}"])
  expect units_with_evidence() == "mill/1/b"
}

test "a label is looked for only in the nearest place that holds the file" {
  make_units()
  make_estate(["mill/2/gas unit a"])
  expect units_with_evidence() == "mill/2/a"
}

test "a file counts for all the units below it if none has its label, or several do" {
  make_units()
  make_estate(["mill/gas unit {each("a", "c", "z", "1", "mill")}"])
  expect units_with_evidence() == "mill/1/a mill/1/b mill/2/a"
}

test "an undivided building or floor has a label" {
  make_units()
  make_estate(["barn/", "mill/3/", "gas unit barn", "mill/gas unit 3"])
  expect units_with_evidence() == "barn mill/3"
}

test "a link to a file has no label, whatever either name says" {
  make_units()
  target = each("gas", "gas unit b")
  make_estate(["../{target}", "mill/1/{each("gas", "gas unit b")} -> /here/{target}"])
  expect units_with_evidence() == "mill/1/a mill/1/b"
}

test "what can't be examined has no label, since it may be a link" {
  make_units()
  make_estate(["../locked/gas", "mill/1/gas unit b 2026-06-01 -> /here/locked/gas"])
  file_details.chmod("locked", 0)
  expect units_with_evidence() == "mill/1/a mill/1/b"
}

test "each name of a hard-linked file has its own label" {
  make_units()
  make_estate(["gas unit b", "gas unit c = gas unit b"])
  expect units_with_evidence() == "mill/1/b shed/1/c"
}

test "a link that serves as a filing folder, or is in one, acts as that folder" {
  make_units()
  make_estate(["../papers/gas unit b", "mill/{each("certs", "certs/old")} -> /here/papers"])
  expect units_with_evidence() == "mill/1/b"
}

test "a link that serves as a building or a floor acts as that folder" {
  make_units()
  make_estate(["annex -> mill", "shed/2 -> ../mill/1", "mill/1/gas unit b"])
  expect units_with_evidence() == "annex/1/b mill/1/b shed/2/b"
}

test "a unit's own link still shares a file that names another" {
  make_units()
  make_estate(["mill/certs/gas unit b"])
  make_estate(["mill/1/a/{each("see -> ../../certs", "gas -> ../../certs/gas unit b")}"])
  expect units_with_evidence() == "mill/1/a mill/1/b"
}

test "a file that's filed in one unit and names its neighbor counts for neither" {
  make_units()
  make_estate(["mill/1/a/{each("", "old/", "certs/")}gas {each("", "bill ")}unit b 2026-06-01"])
  expect units_with_evidence() == ""
}

test "a unit keeps a file that names it, or names no single unit on its floor" {
  make_units()
  make_estate(["mill/1/d/", "mill/1/flat d/", "mill/1/a/gas unit {each("a", "c", "d", "z")}"])
  expect units_with_evidence() == "mill/1/a"
}

test "an undivided building or floor keeps its files, whatever unit they name" {
  make_units()
  make_estate(["barn/gas unit b", "mill/3/gas unit b"])
  expect units_with_evidence() == "barn mill/3"
}

test "a link shares a file that's filed in the wrong unit, even with a third" {
  make_units()
  linker = each("mill/1/b", "shed/1/c")
  target = each("mill/1/a", "mill/1/a/gas unit b")
  make_estate(["mill/1/a/gas unit b", "{linker}/see -> /here/estate/{target}"])
  expect units_with_evidence() == linker
}

test "a unit that's a link keeps all that's in its folder" {
  make_units()
  make_estate(["mill/1/d -> a", "mill/1/a/old/gas unit b"])
  expect units_with_evidence() == "mill/1/d"
}

test "a unit keeps all that its own links reach, even in its own folders" {
  make_units()
  make_estate(["mill/1/a/old/2026/gas unit b", "mill/1/a/new/", "mill/1/a/other -> new"])
  make_estate(["../papers/back -> /here/estate/mill/1/a"])
  expect units_with_evidence() == ""
  make_estate(["mill/1/a/see -> {each("old", "old/2026", "/here/papers")}"])
  expect units_with_evidence() == "mill/1/a"
}
