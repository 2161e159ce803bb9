// Says where and when each kind is required.
import ./calendar { Span, all_time }
import ./timeline { is_in_any, without }

// A kind is a position in the list of kinds.
pub type Rule = owned | no(Size) | needs(Size)

// One rule for one place. A line of the file that has several kinds makes one of these for each.
pub data Line { place: Size, rule: Rule, span: Span }

// With no lines, every kind is required everywhere and always.
pub type Scope { pub readonly lines: ProofOnly<List<Line>>, periods: Map<(Size, Rule), List<Span>> }
  claim every line in @lines {
    @periods.get((line.place, line.rule)) is some(spans) and spans.has(line.span)
  }
  claim every (place, rule), spans in @periods {
    not spans.is_empty() and every span in spans { @lines.has(Line { place, rule, span }) }
  }

pub fn Scope.new(lines: [Line]) -> Scope {
  claim result.lines == lines

  var periods = Map<(Size, Rule), List<Span>>()
  for line in lines {
    periods.get_or_insert((line.place, line.rule), []).push(line.span)
  }

  Scope { lines: proof_only(lines), periods }
}

spec fn Scope.says(self, place: Size, rule: Rule, day: Int) -> Bool {
  any line in @lines {
    line.place == place and line.rule == rule and line.span.has(day)
  }
}

spec fn Scope.has_owned_line(self, place: Size) -> Bool {
  any line in @lines { line.place == place and line.rule == :owned }
}

// The day is outside all the periods of the deepest place that has an `owned` line.
spec fn Scope.is_unowned(self, places: [Size], day: Int) -> Bool {
  any depth in 0..places.size {
    @has_owned_line(places[depth])
      and not @says(places[depth], :owned, day)
      and every deeper in depth + 1..places.size { not @has_owned_line(places[deeper]) }
  }
}

// A place says `no`, and neither it nor a deeper one says `needs`.
spec fn Scope.is_exempt(self, places: [Size], kind: Size, day: Int) -> Bool {
  any depth in 0..places.size {
    @says(places[depth], :no(kind), day)
      and every deeper in depth..places.size { not @says(places[deeper], :needs(kind), day) }
  }
}

// The rule in README.md. `places` runs from the whole estate down to a unit.
pub spec fn Scope.requires(self, places: [Size], kind: Size, day: Int) -> Bool {
  all_time.has(day) and not @is_unowned(places, day) and not @is_exempt(places, kind, day)
}

// Returns the days on which a unit needs a kind. `places` runs from the whole estate down to it.
pub fn Scope.required_days(self, places: [Size], kind: Size) -> List<Span> {
  claim every day: Int { is_in_any(result, day) == @requires(places, kind, day) }

  without(@wanted_days(places, kind), @unowned_days(places))
}

fn Scope.unowned_days(self, places: [Size]) -> List<Span> {
  claim every day: Int {
    is_in_any(result, day) == (all_time.has(day) and @is_unowned(places, day))
  }

  depth = places.find_last_where(place => not @periods_of(place, :owned).is_empty()) else return []
  without([all_time], @periods_of(places[depth], :owned))
}

// Goes by the `no` and `needs` lines alone. Each place overrides those above it.
fn Scope.wanted_days(self, places: [Size], kind: Size) -> List<Span> {
  claim every day: Int {
    is_in_any(result, day) == (all_time.has(day) and not @is_exempt(places, kind, day))
  }

  var wanted: List<Span> = [all_time]
  for place in places {
    wanted = without(wanted, @periods_of(place, :no(kind)))
    wanted.extend(@periods_of(place, :needs(kind)))
  }

  wanted
}

fn Scope.periods_of(self, place: Size, rule: Rule) -> [Span] {
  claim every day: Int { is_in_any(result, day) == @says(place, rule, day) }
  claim if rule == :owned { result.is_empty() != @has_owned_line(place) }

  if @periods.get((place, rule)) is some(spans) { spans } else { [] }
}
