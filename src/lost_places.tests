import system { FakeDisk }
import ./helpers { make_estate, read_estate }

with Fs, Disk, FileInfo, FileControl = FakeDisk.new()

test "a building whose floors have all gone may have lost its units" {
  make_estate(["mill/gas 2026-06-01", "mill/1 -> /gone/1", "mill/2 -> /gone/2"])
  expect read_estate().may_be_incomplete
}

test "a building that has gone is missed even if its name has a kind" {
  make_estate(["mill/a/gas 2026-06-01", "Gas Street -> /gone"])
  expect read_estate().may_be_incomplete
}

test "any building or unit is missed when it goes, whatever its name and its neighbors" {
  name = each("7", "Wharf 2026", "Gas Street", "St. Mary's Gas Works", "Gas Meter House", "gas")
  make_estate(["gas 2026-06-01", "{each("", "mill/")}{name} -> /gone"])
  if each(false, true) { make_estate(["mill/a/"]) }
  expect read_estate().may_be_incomplete
}

test "a certificate that has gone, or anything inside a unit, is just discounted" {
  lost = each("gas 2026-06-01", "mill/gas 2026", "mill/gas.pdf", "shed/gas bill.pdf", "mill/a/see")
  make_estate(["mill/a/", "{lost} -> /gone"])
  expect not read_estate().may_be_incomplete
}

test "a certificate that has gone is known by its year, even if it also has a short date" {
  make_estate(["mill/a/", "gas 2025-01-01 to 30-06-27 -> /gone"])
  expect not read_estate().may_be_incomplete
}
