import ./kinds
import ./tree { Target }

fn usual() -> Conventions {
  Conventions { kinds: kinds.parse("gas: 1 year\nlift: 1 year"), order: :either }
}

fn judged(name: Str, target: Target) -> Reading {
  folder = Folder { path: "/unit", entries: [Entry { name, is_link: true, target }] }
  in_folder(folder, usual())[0].reading
}

fn file_named(name: Str) -> Target {
  :file(File { path: "/shared/{name}", identity: Identity { device: 1, inode: 1 } })
}

test "a link's name counts only if its target's names no kind" {
  expected = usual().read("gas 2024-01-01.pdf")
  expect judged(each("current", "gas.pdf"), file_named("gas 2024-01-01.pdf")) == expected
  expect judged("gas 2024-01-01.pdf", file_named("scan 2026-05-05.pdf")) == expected
  expect judged(each("gas 2026-01-01.pdf", "lift 2024-01-01.pdf"), file_named("gas 2024-01-01.pdf"))
    == Reading { ..expected, remark: :misnamed_link }
}

test "a good name is worth nothing without a document" {
  target = each(Target.empty_file, Target.nothing, Target.special_file, Target.enclosing_folder)
  expect judged("gas 2024-01-01.pdf", target).covers.is_empty()
}

test "what can't be followed leaves its own period in doubt" {
  named = usual().read("gas 2024-01-01")
  shortcut = "gas 2024-01-01.pdf{each(".LNK", ".url", ".webloc", ".desktop", " alias", " ALIAS")}"
  expect judged("gas", file_named(shortcut)) == named.doubted(:foreign_shortcut)
  expect judged("gas 2024-01-01.pdf", :unreadable(:denied)) == named.doubted(:unreadable)
}

test "a folder that can't be listed might hold any kind, for any day" {
  validity = Validity { sure: none, possible: calendar.all_time }
  expected: List<Cover> = [Cover { kind: 0, validity }, Cover { kind: 1, validity }]
  expect in_folder(Folder { path: "/unit", failure: :denied }, usual())[0].reading.covers
    == expected
  expect judged("shared", :unreadable(:denied)).covers == expected
}

test "a link that's called void is listed, though its target's name is what counts" {
  expect judged("gas VOID 2024-01-01.pdf", file_named("gas 2024-01-01.pdf"))
    == Reading { ..usual().read("gas 2024-01-01.pdf"), remark: :misnamed_link }
}

test "a name that only has the word alias in it is no shortcut" {
  name = each("gas 2024-01-01 alias.pdf", "gas 2024-01-01.pdf_alias", "gas 2024-01-01 Thalias")
  expect judged(name, file_named(name)) == usual().read("gas 2024-01-01")
}
