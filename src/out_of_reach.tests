// What an estate makes of folders that are closed, in each of the ways that they can be.
import file_details
import io
import sim
import system { FakeDisk }
import ./helpers { make_estate, read_estate }
import ./label_helpers { Flat, Label, covered_units, listed_files, make_labeled_file, make_units }

with Fs, Disk, FileInfo, FileControl = FakeDisk.new()

test "a place is unseen if it can't be listed, or if a link to it can't be followed" {
  make_estate(["locked/a/", "mill/a -> ../locked/a", "wharf -> locked/a", "gone -> /gone"])
  file_details.chmod("estate/locked", 0)
  expect read_estate().unseen_names().sorted() == ["locked", "mill/a", "wharf"]
}

type Closing = no_rights | names_only | behind_a_link

fn close(folder: Str, closing: Closing) {
  match closing {
    :no_rights => file_details.chmod(helpers.in_estate(folder), 0)
    :names_only => file_details.chmod(helpers.in_estate(folder), 0x124)
    :behind_a_link => {
      io.make_folders("locked")
      io.rename(helpers.in_estate(folder), "locked/moved")
      make_estate(["{folder} -> /here/locked/moved"])
      file_details.chmod("locked", 0)
    }
  }
}

test "closing a folder never makes a labeled certificate cover another unit" (
  flats: [Bool; 5],
  home: Flat,
  label: Label,
  shut: Flat,
  closing: Closing,
) {
  make_estate(["{shut.path}/"])
  _ = make_labeled_file(flats, home, "gas flat {label.text} 2026-06-01")
  estate = read_estate(unit_depth: 3)
  units = estate.duties().map(duty => "{estate.unit_name(duty.unit)}")
  before = covered_units()
  close(shut.path.split('/').list()[..=Sim.below(3)].join("/"), closing)

  // A closed building or floor stands for all the units in it.
  for covered in covered_units() {
    inside = units.filter(unit => covered == "." or "{unit}/".starts_with("{covered}/"))
    expect inside.filter(unit => not before.has(unit)) == []
  }
}

test "a closed folder takes no cover from a file whose unit is in reach, or that's elsewhere" {
  make_units()
  make_estate(["mill/gas unit b 2026-06-01", "shed/gas unit z 2026-06-01"])
  close(each("mill/2", "mill/2/a"), each(Closing.all))
  expect covered_units() == ["mill/1/b", "shed/1/c"]
}

test "a unit that can't be listed still has its label" {
  make_units()
  make_estate(["mill/gas unit b 2026-06-01"])
  close("mill/1/b", :no_rights)
  expect covered_units() == ["mill/1/b"]
}

test "a file that may be for a unit out of reach is listed, and a unit's own link still shares it" {
  make_units()
  make_estate(["mill/certs/gas unit z 2026-06-01", "mill/1/a/see -> ../../certs"])
  close("mill/2", each(Closing.all))
  expect covered_units() == ["mill/1/a"]
  expect listed_files(read_estate(unit_depth: 3)).has("mill/certs/gas unit z 2026-06-01")
}

test "a building whose floors are all out of reach isn't covered by one unit's certificate" {
  make_estate(["mill/1/a/", "mill/1/b/", "../papers/", "mill/certs -> /here/papers"])
  make_estate(["{each("mill", "../papers")}/gas unit {each("a", "mill")} 2026-06-01"])
  close("mill/1", :behind_a_link)
  expect covered_units() == []
}

test "a file in a unit is in doubt if it may name a neighbor that's out of reach" {
  make_units()
  make_estate(["mill/1/a/gas unit b 2026-06-01"])
  close("mill/1/b", :behind_a_link)
  expect covered_units() == []
  expect listed_files(read_estate(unit_depth: 3)).has("mill/1/a/gas unit b 2026-06-01")
}
