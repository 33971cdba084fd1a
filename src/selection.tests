import ../tests/tables { pairs_of }
import ./goal { Options }
import ./samples { table_of_rows }

test "a rule that a later one makes redundant is dropped, and its pairs are refunded" {
  table = table_of_rows(["xx", "xx", "-x", "y-", "y-"])
  known = pairs_of([(0, 1), (1, 2)])
  goal = Goal { table, known, budget: 100, options: Options { max_keys_per_rule: 1 } }
  choices = candidates.list(goal)
  var selection = Selection.new(goal)
  for candidate in choices { expect selection.add_if_affordable(candidate, goal) }
  expect selection.pair_count == 4

  selection.drop_redundant(goal)
  expect selection.chosen.map(candidate => "{candidate.rule}") == ["same b"]
  expect selection.pair_count == 3
}
