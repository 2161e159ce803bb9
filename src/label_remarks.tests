import sim
import system { FakeDisk }
import ./helpers { make_estate, read_estate }
import ./label_helpers { Flat, Label, listed_files, make_labeled_file }

with Fs, Disk, FileInfo, FileControl = FakeDisk.new()

test "a labeled certificate is listed just if it covers no unit, or several" (
  flats: [Bool; 5],
  home: Flat,
  label: Label,
) {
  path = make_labeled_file(flats, home, "gas flat {label.text} 2026-06-01")
  estate = read_estate(unit_depth: 3)
  covered = estate.duties().count(duty => not estate.evidence(duty).is_empty())
  expect listed_files(estate) == if covered == 1 { [] } else { [path] }
}

test "a label gives no remark to a file that has another, or that names no kind" (
  flats: [Bool; 5],
  home: Flat,
  label: Label,
) {
  name = sim.one_of(["gas", "gas bill 2026-06-01", "gas June 2026", "lease 2026-06-01"])
  _ = make_labeled_file(flats, home, "{name} flat {label.text}")
  estate = read_estate(unit_depth: 3)
  expect estate.documents_to_check(true) == estate.documents
}

test "a file that's above one unit in each of two places is listed, if they're different units" {
  make_estate(["mill/1/a/", "mill/certs/gas unit {each("a", "z")} 2026-06-01", "annex -> mill"])
  expect listed_files(read_estate(unit_depth: 3)).is_empty()
  make_estate(["shed/1/{each("a", "b")}/", "shed/certs -> ../mill/certs"])
  expect listed_files(read_estate(unit_depth: 3)).size == 1
}
