// Finds out whether one value goes with a key, or several do.

pub type Tally<T> = one(T) | several

// The same value counts only once, however often it's added.
pub fn add<K: Key + Copy, T: Equal + Plain>(edit tallies: Map<K, Tally<T>>, take key: K, value: T) {
  edit tally = tallies.get_or_insert(key, :one(value))
  if tally != :one(value) { tally = :several }
}

test "a key has several values only once two of them differ" {
  var tallies = Map<Int, Tally<Int>>()
  for (key, value) in [(1, 7), (2, 7), (1, 7), (2, 8), (2, 7)] { add(edit tallies, key, value) }

  expect tallies == Map.of_pairs([(1, Tally.one(7)), (2, Tally.several)])
}
