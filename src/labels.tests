test "a file's label is the piece after its only unit, flat or suite" {
  word = each("unit", "Flat", "SUITE")
  gap = each(" ", "_", ",", ", ", " _ ")
  expect of_file("gas{gap}{word}{gap}2B{gap}2026-06-01.pdf") == "2b"
  expect of_file("{word}{gap}A and B") == "a"
}

test "a file has no label without just one of those words, and a piece after it" {
  name = each(
    "",
    "gas 2026-06-01.pdf",
    "gas units B.pdf",
    "gas unit-4.pdf",
    "gas Unit4.pdf",
    "GasUnit 4.pdf",
    "gas flat B and flat A.pdf",
    "gas unit A suite.pdf",
    "gas unit.pdf",
    "gas unit , .pdf",
  )
  expect of_file(name) is none
}

test "an extension is a final dot and letters" {
  expect of_file("gas unit 1.04{each("", ".pdf", ".PDF", ".é")}") == "1.04"
  expect of_file("gas unit 1.A") == "1"
  expect of_file("gas unit A.pdf.lnk") == "a.pdf"
  expect of_file("gas unit A.jp2") == "a.jp2"
  expect of_file("gas unit A.") == "a."
}

test "a folder's label is found in the same way, or else is its whole name" {
  expect of_folder(each("2B", "Unit 2B Acme", "Acme,flat_2b")) == "2b"
  expect of_folder(each("1.A", "Suite 1.A")) == "1.a"
  expect of_folder("Flat") == "flat"
  expect of_folder("Unit 1 Flat 2") == "unit 1 flat 2"
}

test "case doesn't matter in any alphabet" {
  expect of_file("gas unit É1.pdf") == of_folder(each("é1", "Flat e\u{301}1"))
}
