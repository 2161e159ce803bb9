test "a list has a kind on each line, with its other names" {
  expect parse("\u{feff}# Required\r\nGas Safety, CP12: 12 months # by law\r\n\r\nlift:26 weeks")
    == [
      Kind { name: "Gas Safety", spellings: ["gassafety", "cp12"], term: :months(12) },
      Kind { name: "lift", spellings: ["lift"], term: :days(182) },
    ]
}

test "a mistake in the list is refused, with its line" {
  expect parse("# nothing\n") fails :no_kinds
  expect parse("\ngas 1 year") fails :bad_line(2, :no_colon)
  expect parse("gas: soon") fails :bad_line(1, :bad_term)
  expect parse("gas, -: 1 year") fails :bad_line(1, :blank_name)
  expect parse("gas safety: 1 year\nboiler, Gas-Safety: 2 years") fails :bad_line(2, :repeated_name)
}

fn mentioned(name: Str) -> Text {
  listed = parse("gas, cp12: 1 year\nfire: 1 year\nfire alarm: 6 months")
  mentions(listed, words.split(name)).map(mention => listed[mention.kind].name).join(", ")
}

test "a kind is found by whole words, however they're joined" {
  expect mentioned(each("GAS.pdf", "unit4gas2025", "CP-12", "cp12")) == "gas"
  expect mentioned(each("Las Vegas", "gasket", "cp120", "")) == ""
}

test "the longer of two names wins" {
  expect mentioned(each("fire_alarm", "FireAlarmTest", "firealarm")) == "fire alarm"
  expect mentioned("fire and fire alarm") == "fire, fire alarm"
}

test "two kinds on one line are refused" {
  expect parse("gas: 1 year, insurance: 1 year") fails :bad_line(1, _)
}

test "a term is never taken for part of a name, whatever follows it" {
  term = each(": 1 year", ":12 Months", ": 26  weeks", ": 90 days")
  joint = each(", ", ",", "; ", " ", "\t", "\r", " and ")
  expect parse("lift: 1 year\ngas{term}{joint}insurance: 1 year") fails :bad_line(2, _)
}

test "a name may have a colon" {
  expect parse("BS 7671:2018, wiring: fixed: 5 years")[0].spellings == ["bs76712018", "wiringfixed"]
}
