// The list of required kinds, and finding those kinds in a file's name.
import ./term { Term }
import ./words { Word }

// `spellings` has each of the kind's names with its words run together, such as "gassafety".
pub data Kind { name: Text, spellings: List<Text>, term: Term }

pub table Problem | message: LogLine {
  no_colon        | "expected a kind and how long it lasts, as in \"gas safety: 12 months\""
  bad_term        | "expected a number of days, weeks, months or years, from 1 day to 1000 years"
  several_terms   | "expected one kind on each line, but a name has a term in it"
  blank_name      | "a name needs a letter or a digit"
  repeated_name   | "an earlier kind has the same name"
}

pub type ListError = no_kinds | bad_line(Int, Problem)

pub ListError is Shown {
  fn text(self) -> LogLine {
    match self {
      :no_kinds => "no kinds are listed"
      :bad_line(number, problem) => "line {number}: {problem.message}"
    }
  }
}

// Reads lines such as "gas safety, cp12: 12 months", where cp12 is another name for gas safety.
pub fn parse(text: Str) -> List<Kind> {
  var listed = List<Kind>()
  for index, line in text.trim_prefix("\u{feff}").lines() {
    (content, _) = line.cut('#')
    if content.is_blank() { continue }
    kind = parse_line(content, listed) catch problem { fail ListError.bad_line(index + 1, problem) }
    listed.push(kind)
  }

  if listed.is_empty() { fail ListError.no_kinds }

  listed
}

fn parse_line(line: Str, earlier: [Kind]) -> Kind {
  (names, some(lasts)) = line.cut_last(':') else fail Problem.no_colon
  term = Term.parse(lasts) else fail Problem.bad_term
  if names.split(':').list()[1..].any(part => begins_with_term(part)) { fail Problem.several_terms }
  spellings = names.split(',').map(name => spelling_of(name))
  for spelling in spellings {
    if spelling.is_empty() { fail Problem.blank_name }
    if earlier.any(kind => kind.spellings.has(spelling)) { fail Problem.repeated_name }
  }

  Kind { name: names.cut(',').0.trim(), spellings, term }
}

fn spelling_of(name: Str) -> Text { words.split(name).map(word => word.text).join("") }

// Returns the position of the kind that has this name, whatever its case and punctuation.
pub fn find(listed: [Kind], name: Str) -> Size? {
  spelling = spelling_of(name)
  listed.find_where(kind => kind.spellings.has(spelling))
}

fn begins_with_term(text: Str) -> Bool {
  words.split(text) is [count, unit, ..] and Term.parse("{count.text} {unit.text}") is not none
}

// The words from `start` up to `end` spell the kind at position `kind` in the list.
pub data Mention { kind: Size, start: Size, end: Size }

fn Mention.is_part_of(self, other: Mention) -> Bool {
  self != other and other.start <= @start and @end <= other.end
}

// Finds the kinds that a name mentions. The "fire" in "fire alarm" doesn't count if both are kinds.
pub fn mentions(listed: [Kind], name: [Word]) -> List<Mention> {
  var found = List<Mention>()
  for index, kind in listed {
    for spelling in kind.spellings {
      for start in 0..name.size {
        count = words_that_spell(spelling, name[start..]) else continue
        found.push(Mention { kind: index, start, end: start + count })
      }
    }
  }

  found.filter(mention => not found.any(other => mention.is_part_of(other)))
}

// Returns how many of the leading words make up exactly this spelling.
fn words_that_spell(spelling: Str, name: [Word]) -> Size? {
  var rest = spelling
  for index, word in name {
    rest = try rest.strip_prefix(word.text)
    if rest.is_empty() { return index + 1 }
  }

  none
}
