import system { FakeDisk }
import ./helpers { day, make_estate, read_estate }

with Fs, Disk, FileInfo, FileControl = FakeDisk.new()

fn june() -> Span { Span { first: day("2026-06-01"), last: day("2026-06-30") } }

fn described(estate: Estate, certificates: [Certificate]) -> List<Text> {
  certificates.map(certificate => {
    units = certificate.units.map(unit => "{estate.unit_name(unit)}")
    "{estate.document_name(certificate.document)}: {units.join(" ")}"
  })
}

fn expiring(scope: Str = "") -> List<Text> {
  estate = read_estate(scope)
  described(estate, expirations(estate, june()))
}

test "the coming days include their first and their last" {
  make_estate([
    "a/gas to 2026-07-01",
    "b/gas to 2026-06-30",
    "c/gas to 2026-06-01",
    "d/gas to 2026-05-31",
  ])
  expect expiring() == ["c/gas to 2026-06-01: c", "b/gas to 2026-06-30: b"]
}

test "only sure cover on the very next day silences a warning" {
  make_estate(["m/gas to 2026-06-10", "m/a/gas 2026-06-11", "m/b/gas 2026-06-12", "m/c/gas"])
  expect expiring() == ["m/gas to 2026-06-10: m/b m/c"]
}

test "a certificate and a unit each count once, however they're linked" {
  make_estate([
    "m/gas to 2026-06-10",
    "m/a/again -> ../gas to 2026-06-10",
    "n/b/gas to 2026-06-10 = m/gas to 2026-06-10",
    "n/c/gas to 2026-06-10",
  ])
  expect expiring() == ["m/gas to 2026-06-10: m/a n/b", "n/c/gas to 2026-06-10: n/c"]
}

fn to_renew(scope: Str = "") -> List<Text> {
  estate = read_estate(scope)
  described(estate, renewals(estate, june()))
}

test "renewals are ranked by the units that need them, and not by the units that they reach" {
  make_estate(["m/gas to 2026-01-01", "m/a/", "m/b/gas 2026-01-01", "m/c/gas 2026-01-01"])
  make_estate(["n/d/gas to 2026-06-30", "n/e/shared -> ../d", "n/f/"])
  expect to_renew() == ["n/d/gas to 2026-06-30: n/d n/e", "m/gas to 2026-01-01: m/a"]
}

test "only the latest of a series is worth renewing" {
  make_estate(["m/gas 2023-01-01", "m/gas 2024-01-01", "m/old gas 2022-01-01", "m/a/", "m/b/"])
  expect to_renew() == ["m/gas 2024-01-01: m/a m/b"]
  make_estate(["m/gas 2026-06-01"])
  expect to_renew().is_empty()
}

test "a certificate that hasn't begun can't be renewed to fill the gap before it" {
  make_estate(["a/gas 2024-01-01", "a/gas 2026-06-10 to 2026-06-20"])
  expect to_renew() == ["a/gas 2024-01-01: a"]
}

test "an expiration lists just the units that need the kind on the next day" {
  make_estate(["m/gas to 2026-06-10", "m/a/", "m/b/", "m/c/"])
  scope = "m/a: owned to 2026-06-10\nm/b: owned to 2026-06-11\nm/c: owned from 2026-06-11"
  expect expiring(scope) == ["m/gas to 2026-06-10: m/b m/c"]
}

test "a renewal goes by the first required day without cover" {
  make_estate(["a/gas 2024-01-01", "a/gas 2026-06-10 to 2026-06-20"])
  expect to_renew("a: owned to 2026-06-01") == ["a/gas 2024-01-01: a"]
  expect to_renew("a: owned from 2026-06-10") == ["a/gas 2026-06-10 to 2026-06-20: a"]
  expect to_renew("a: owned from 2026-06-10 to 2026-06-20").is_empty()
  expect to_renew("a: owned from 2026-07-01") == ["a/gas 2026-06-10 to 2026-06-20: a"]
  expect to_renew("a: owned from 2026-07-02").is_empty()
}

test "a unit that needs nothing still shares its documents" {
  make_estate(["m/a/gas to 2026-06-10", "m/b/see -> ../a"])
  expect expiring("m/a: no gas") == ["m/a/gas to 2026-06-10: m/b"]
}

test "an open end lasts to the end of the calendar" {
  make_estate(["a/gas 2024-01-01"])
  expect renewals(read_estate("a: no gas"), calendar.all_time).is_empty()
}

fn newly_required(scope: Str) -> List<Text> {
  estate = read_estate(scope)
  new_needs(estate, june()).map(need => {
    units = need.units.map(unit => "{estate.unit_name(unit)}")
    "{calendar.day_text(need.first_day)}: {units.join(" ")}"
  })
}

test "a need is new from tomorrow through the last coming day" {
  make_estate(["a/", "b/", "c/", "d/"])
  scope = """
    a: owned from 2026-07-01
    b: owned from 2026-06-30
    c: owned from 2026-06-02
    d: owned from 2026-06-01
    """
  expect newly_required(scope) == ["2026-06-02: c", "2026-06-30: b"]
}

test "a need is new after each break, but not where one period follows another" {
  make_estate(["a/"])
  scope = """
    a: owned to 2026-06-05
    a: owned from 2026-06-06 to 2026-06-10
    a: owned from 2026-06-12
    a: no gas from 2026-06-20 to 2026-06-20
    """
  expect newly_required(scope) == ["2026-06-12: a", "2026-06-21: a"]
}

test "only sure cover on its first day keeps a new need off the list" {
  make_estate(["a/gas 2026-06-10", "b/gas 2026-06-11", "c/gas", "d/gas to 2026-06-09"])
  expect newly_required(".: owned from 2026-06-10") == ["2026-06-10: b c d"]
}
