// Reads the file that says where and when each kind is required.
import time { Date }
import unicode
import ./calendar { Day, Span, all_time }
import ./kinds { Kind }
import ./scope { Line, Rule }

pub table Problem | message: LogLine {
  no_colon        | "expected a place, a colon and a rule, as in \"Tower: needs lift\""
  bad_rule        | "expected \"owned\", or \"no\" or \"needs\" and kinds, and then any dates, as in \"from 2026-01-01 to 2026-06-30\""
  unknown_kind    | "expected kinds from the list, and then any dates, as in \"from 2026-01-01 to 2026-06-30\""
  unknown_place   | "no building, floor or unit has this name"
  ambiguous_place | "the report prints more than one place with this name"
  impossible_date | "a date doesn't exist"
  backward_period | "the period ends before it begins"
}

pub data BadLine { number: Int, problem: Problem }

pub BadLine is Shown {
  fn text(self) -> LogLine { "line {@number}: {@problem.message}" }
}

// Reads lines such as "Mill/1/C: no gas from 2026-07-01". `places` has each place's name, by
// position. A line for any other name at or under one of the `unseen` does nothing.
pub fn parse(text: Str, listed: [Kind], places: [Text], unseen: [Text]) -> List<Line> {
  directory = Directory(places, unseen)
  var lines = List<Line>()
  for index, line in text.lines() {
    if line.is_blank() or line.starts_with("# ") { continue }
    lines.append(parse_line(line, listed, directory) catch problem {
      fail BadLine { number: index + 1, problem }
    })
  }

  lines
}

fn parse_line(line: Str, listed: [Kind], directory: Directory) -> List<Line> {
  (name, some(rest)) = line.cut_last(':') else fail Problem.no_colon
  var words = rest.words().list()
  last = pop_date(edit words, "to") else all_time.last
  first = pop_date(edit words, "from") else all_time.first
  if first > last { fail Problem.backward_period }
  rules = parse_rules(words, listed)
  place = directory.find(name.trim()) else return []
  rules.map(rule => Line { place, rule, span: Span { first, last } })
}

// A kind such as "permit to operate" keeps its last words, since they don't look like a date.
fn pop_date(edit words: List<Str>, keyword: Str) -> Day? {
  [.., before, last] = words[..] else return none
  if before != keyword or not looks_like_date(last) { return none }
  date = Date.parse(last) else fail Problem.impossible_date
  words.truncate(words.size - 2)
  date.day_number()
}

fn looks_like_date(word: Str) -> Bool {
  word.bytes.map(byte => if byte.is_digit() { '0' } else { byte }) == "0000-00-00".bytes
}

fn parse_rules(words: [Str], listed: [Kind]) -> List<Rule> {
  match words {
    ["owned"] => [:owned]
    ["no", _, ..] => parse_kinds(words[1..], listed).map(kind => Rule.no(kind))
    ["needs", _, ..] => parse_kinds(words[1..], listed).map(kind => Rule.needs(kind))
    else => fail Problem.bad_rule
  }
}

fn parse_kinds(words: [Str], listed: [Kind]) -> List<Size> {
  words.join(" ").split(',').map(name => kinds.find(listed, name) else fail Problem.unknown_kind)
}

// The places by name. Several may be printed alike, though no two have one name on the disk.
type Directory { on_disk: Map<Text, Size>, as_printed: Map<Text, List<Size>>, unseen: Set<Text> }

fn Directory.new(places: [Text], unseen: [Text]) -> Directory {
  var on_disk = Map<Text, Size>(), as_printed = Map<Text, List<Size>>()
  for position, name in places {
    on_disk[name] = position
    as_printed.get_or_insert(printed(name), []).push(position)
  }

  Directory { on_disk, as_printed, unseen: Set.of(unseen + unseen.map(name => printed(name))) }
}

// What someone would copy from the report, whose tables replace or drop some characters.
fn printed(name: Str) -> Text { unicode.format_table([[name]], []).trim() }

// Returns none for a name that may be a place, but is out of reach.
fn Directory.find(self, name: Str) -> Size? {
  if @on_disk.get(name) is some(place) { return place }
  if @as_printed.get(name) is some(alike) {
    [place] = alike[..] else fail Problem.ambiguous_place
    return place
  }

  var outer = name
  while not @unseen.has(outer) {
    (above, some(_)) = outer.cut_last('/') else fail Problem.unknown_place
    outer = above
  }

  none
}
