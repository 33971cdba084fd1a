import ./goal { Options }
import ./samples { pairs_of, table_of }

test "a rule that a later one makes redundant is dropped, and its pairs are refunded" {
  table = table_of(["xx", "xx", "-x", "y-", "y-"])
  known = pairs_of([(0, 1), (1, 2)])
  goal = Goal { table, known, budget: 100, options: Options { max_keys_per_rule: 1 } }
  choices = candidates.list(goal)
  var selection = Selection.new(goal)
  for candidate in choices { expect selection.add_if_affordable(candidate, goal) }
  expect selection.pair_count == 4

  selection.drop_redundant(goal)
  expect selection.chosen.map(candidate => "{candidate.rule}") == ["same b"]
  expect selection.pair_count == 3
}

test "loosening stays under the caller's ceiling" {
  // The blocks have 2, 20 and 100 records.
  rows = List<Str>.filled_by(122, at => if at < 2 { "x" } else if at < 22 { "y" } else { "z" })
  uncut = Blocks.of_all(122).split(table_of(rows).columns[0])
  expect looser_limits(uncut, 8, none) == [none, 20]
  expect looser_limits(uncut, 8, 150) == [150, 20]
  expect looser_limits(uncut, 8, 99) == [20]
  expect looser_limits(uncut, 8, 19).is_empty()
}
