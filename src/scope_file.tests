import ./helpers { day }

const places: List<Text> = [".", "Mill", "Mill/1", "#1 Quay: East", "Shed"]

fn read_among(names: [Text], text: Str) -> List<Line> {
  listed = kinds.parse("gas safety, CP12: 1 year\npermit to operate, fall from height: 1 year")
  parse(text, listed, names, ["Shed", "Mill/2"])
}

fn read(text: Str) -> List<Line> { read_among(places, text) }

fn always(place: Size, rule: Rule) -> Line { Line { place, rule, span: all_time } }

test "a line has a place and a rule, and blank lines and comments are skipped" {
  text =
    "\u{feff}# Sold: no\r\n\r\n \t\n  Mill/1 :owned \r\n.: no cp12\n#1 Quay: East:\tneeds  cp12"
  expect read(text) == [always(2, :owned), always(0, :no(0)), always(3, :needs(0))]
  expect read("").is_empty()
}

test "a kind goes by any of its names, even one with to or from in it" {
  gas = each("Gas-Safety", "gassafety", "GAS SAFETY", "c.p. 12")
  other = each("permit to operate", "fall from height")
  expect read("Mill: no {gas}{each(",", " , ")}{other}") == [always(1, :no(0)), always(1, :no(1))]
}

test "a period may have either end, or both" {
  rule = each("owned", "no permit to operate", "needs fall from height")
  (first, last) = (day("2024-02-29"), day("2026-09-30"))
  expect read("Mill: {rule} from 2024-02-29")[0].span == Span { ..all_time, first }
  expect read("Mill: {rule} to 2026-09-30")[0].span == Span { ..all_time, last }
  expect read("Mill: {rule} from 2024-02-29 to 2026-09-30")[0].span == Span { first, last }
  expect read("Mill: {rule} from 2026-09-30 to 2026-09-30")[0].span == Span { first: last, last }
}

fn expect_refused(line: Str, problem: Problem) {
  var refusal: BadLine? = none
  _ = read("# Note\n\n{line}\nNowhere: no lift") catch BadLine(bad) { refusal = bad }
  expect refusal == BadLine { number: 3, problem }
}

test "the first malformed line is refused" {
  expect_refused(each("Mill no cp12", "#", "#note"), :no_colon)
  rule = each("", "no", "sold", "No cp12", "owned cp12", "needs from 2026-01-01", "owned from")
  expect_refused("Mill: {rule}", :bad_rule)
}

test "dates are real ones, in their own form and order" {
  expect_refused("Mill: owned {each("from", "to")} 2026-02-29", :impossible_date)
  expect_refused("Mill: owned from 2026-01-02 to 2026-01-01", :backward_period)
  dates = each("to 2026-06-30 from 2026-01-01", "from 2026-1-1", "2026-01-01", "to 20260101")
  expect_refused("Mill: owned {dates}", :bad_rule)
  expect_refused("Mill: no cp12 {dates}", :unknown_kind)
}

test "a kind has to be named in full" {
  expect_refused(
    "Mill: no {each("gas", "cp12 cert", "cp12,", ",cp12", "cp12 # out")}",
    :unknown_kind,
  )
}

test "a place has to be spelled exactly" {
  name = each("", "mill", "Mil", "Mill/", "./Mill", "/Mill", "Mill/ 1", "1", "Mill/3", "Sheds/1")
  expect_refused("{name}: owned", :unknown_place)
}

test "a line for a place that's out of reach does nothing, but is still checked" {
  name = each("Shed/1", "Shed/1/A", "Mill/2", "Mill/2/A")
  expect read("{name}: no cp12\nShed: owned") == [always(4, :owned)]
  expect_refused("{name}: no lift", :unknown_kind)
}

test "a place may be spelled as it's printed, unless another is printed alike" {
  names: List<Text> = ["a\tb", "c\u{200f}", "d ", "e ", "e", "f\t1", "f\n1"]
  expect read_among(names, "a\u{fffd}b: owned\nc: owned\nd: owned\ne: owned\nf\t1: owned")
    == [0, 1, 2, 4, 5].map(place => always(place, :owned))
  expect read_among(names, "f\u{fffd}1: owned") fails BadLine { problem: :ambiguous_place, .. }
}

test "any text is read or refused" (name: Text, rest: Text) {
  lines = read("{name}: {rest}\nMill: no {rest}") catch _ { [] }
  expect lines.all(line => line.place < places.size)
}
