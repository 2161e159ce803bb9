fn between(a: Int, b: Int) -> Span { Span { first: min(a, b), last: max(a, b) } }

// Shows days 0 to 9 for kind 0 of unit 2, which is in place 1, which is in place 0.
fn needed(lines: [(Size, Rule, Int, Int)]) -> Text {
  scope = Scope(lines.map(((place, rule, a, b)) => Line { place, rule, span: between(a, b) }))
  required = scope.required_days([0, 1, 2], 0)
  List.filled_by(10, day => if required.any(span => span.has(day)) { "x" } else { "." }).join("")
}

test "with no lines, a kind is always required" {
  expect Scope([]).required_days([0, 1, 2], 0) == [all_time]
}

test "a line for another place or another kind excuses nothing" {
  expect needed([(3, :no(0), 0, 9), (3, :owned, 0, 0), (2, :no(1), 0, 9)]) == "xxxxxxxxxx"
}

test "only the deepest place's owned periods count" {
  expect needed([(0, :owned, 0, 3), (1, :owned, 3, 4), (1, :owned, 8, 8)]) == "...xx...x."
}

test "nothing is needed of a unit that isn't owned" {
  expect needed([(0, :owned, 0, 3), (2, :needs(0), 0, 9)]) == "xxxx......"
}

test "the deepest line for a day wins, and needs wins a tie" {
  expect needed([(0, :no(0), 1, 8), (1, :needs(0), 3, 6), (2, :no(0), 5, 5)]) == "x..xx.x..x"
  expect needed([(1, :needs(0), 3, 4), (1, :no(0), 1, 8)]) == "x..xx....x"
}

// So few places, kinds and days make lines meet often.
type Few = Int where 0 <= it <= 3
type Digit = Int where 0 <= it <= 9

test "the required days match the rule, applied a day at a time, in any order of lines" (
  drawn: List<(Few, Few, Digit, Digit)>,
) {
  rules: List<Rule> = [:owned, :no(0), :needs(0), :no(1)]
  lines: List<(Size, Rule, Int, Int)> =
    drawn.map(((place, rule, a, b)) => (place, rules[rule], a, b))
  own = lines.filter(line => line.0 != 3)
  owner = own.filter(line => line.1 == :owned).map(line => line.0).max()
  var expected = ""
  for day in 0..10 {
    in_force = own.filter(line => between(line.2, line.3).has(day))
    is_owned = owner is none or in_force.any(line => line.0 == owner and line.1 == :owned)
    winner = in_force
      .filter(line => line.1 is :no(0) | :needs(0))
      .max_by(line => (line.0, line.1 is :needs(_)))
    expected.add(if is_owned and winner?.1 != :no(0) { "x" } else { "." })
  }

  expect needed(lines) == expected
  expect needed(lines.reversed()) == expected
}
