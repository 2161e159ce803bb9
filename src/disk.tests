import file_details
import system { FakeDisk }
import ./helpers { make_estate }

with Fs, Disk, FileInfo, FileControl = FakeDisk.new()

fn target_of(name: Str) -> Target {
  found = scan("estate")
  entries = found.folders.flat_map(folder => folder.entries)
  (entries.first_where(entry => entry.name == name) else panic("no such entry")).target
}

test "every kind of link to a file leads to the same document" {
  make_estate(["a/real", "one -> a/real", "two -> one", "hard = a/real"])
  expect target_of("two") == target_of("real")
  expect target_of("real") is :file(real)
    and target_of("hard") is :file(hard)
    and real.identity == hard.identity
}

test "what isn't a document is told apart" {
  make_estate([
    "blank (empty)", "a -> blank", "b -> gone", "c -> c", "d -> blank/x", "e/up -> ..", "f -> /",
  ])
  expect target_of(each("blank", "a")) == :empty_file
  expect target_of(each("b", "c", "d")) == :nothing
  expect target_of(each("up", "f")) == :enclosing_folder
}

test "folders that link to each other are listed once" {
  make_estate(["a/next -> ../b", "b/next -> ../a"])
  expect scan("estate").folders.size == 3
}

test "hidden files and lock files are left out" {
  make_estate(["._gas.pdf", "~$gas.docx", ".Trash/gas.pdf", "lost+found/"])
  expect scan("estate").folders == [Folder { path: "/here/estate" }]
}

test "a locked folder is recorded, unless it's the top" {
  make_estate(["locked/gas.pdf", "link -> locked/gas.pdf"])
  file_details.chmod("estate/locked", 0)
  expect scan("estate").folders[1].failure == :denied
  expect target_of("link") == :unreadable(:denied)
  expect scan("estate/locked") fails io.Error { reason: :denied, .. }
  expect scan("nowhere") fails io.Error { reason: :missing, .. }
}
