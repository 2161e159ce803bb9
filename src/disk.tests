import file_details
import system { FakeDisk }
import ./helpers { make_estate }

with Fs, Disk, FileInfo, FileControl = FakeDisk.new()

fn target_of(name: Str) -> Target {
  found = scan("estate")
  entries = found.folders.flat_map(folder => folder.entries)
  (entries.first_where(entry => entry.name == name) else panic("no such entry")).target
}

test "every kind of link to a file leads to the same document" {
  make_estate(["a/real", "one -> a/real", "two -> one", "hard = a/real"])
  expect target_of("two") == target_of("real")
  expect target_of("real") is :file(real)
    and target_of("hard") is :file(hard)
    and real.identity == hard.identity
}

test "what isn't a document is told apart" {
  make_estate([
    "blank (empty)", "a -> blank", "b -> gone", "c -> c", "d -> blank/x", "e/up -> ..", "f -> /",
  ])
  expect target_of(each("blank", "a")) == :empty_file
  expect target_of(each("b", "c", "d")) == :nothing
  expect target_of(each("up", "f")) == :enclosing_folder
}

test "folders that link to each other are listed once" {
  make_estate(["a/next -> ../b", "b/next -> ../a"])
  expect scan("estate").folders.size == 3
}

test "hidden files and lock files are left out" {
  make_estate(["._gas.pdf", "~$gas.docx", ".Trash/gas.pdf", "lost+found/"])
  expect scan("estate").folders == [Folder { path: "/here/estate" }]
}

test "a locked folder is recorded, unless it's the top" {
  make_estate(["locked/gas.pdf", "link -> locked/gas.pdf"])
  file_details.chmod("estate/locked", 0)
  expect scan("estate").folders[1].failure == :denied
  expect target_of("link") == :unreadable(:denied)
  expect scan("estate/locked") fails io.Error { reason: :denied, .. }
  expect scan("nowhere") fails io.Error { reason: :missing, .. }
}

// These are written out from README.md, so that they don't share a slip with the code.
const skipped_names: List<Text> = [
  "#recycle",
  "#snapshot",
  "@eaDir",
  "@Recycle",
  "$RECYCLE.BIN",
  "System Volume Information",
  "Zone.Identifier",
  "gas.pdf:Zone.Identifier",
  "gas.pdf\u{f03a}Zone.Identifier",
  ".Trash",
  "~$gas.docx",
]

// The report is made from the scan alone.
test "a skipped name changes nothing in a scan, whatever it is and wherever it's put" {
  make_estate(["mill/1/a/old/gas.pdf", "mill/1/b/see -> /here/outside", "../outside/gas.pdf"])
  before = scan("estate")
  holder = each("", "mill/", "mill/1/", "mill/1/a/", "mill/1/a/old/", "../outside/")
  sort = each("", " (empty)", "/", "/gas.pdf", " -> gone", " -> /here/outside")
  for name in skipped_names {
    for spelling in Set.of([name, name.lower_ascii(), name.upper_ascii()]) {
      make_estate(["{holder}{spelling}{sort}"])
    }
  }

  expect scan("estate") == before
}

test "a name that's only like a skipped one is kept" {
  name = each("Recycle", "#recycled", "old #snapshot", "@eaDir 2", "gas Zone.Identifier.pdf")
  make_estate([name])
  expect target_of(name) is :file(_)
}

test "a link still leads into a skipped folder" {
  make_estate(["#snapshot/gas.pdf", "current -> #snapshot/gas.pdf"])
  expect target_of("current") is :file(_)
}
