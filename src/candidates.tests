import ../tests/tables { pairs_of }
import ./goal { Options }
import ./samples { table_of_rows }

// Describes each candidate by its rule, its number of pairs and the known matches that it finds.
fn described(
  rows: [Str],
  known: [(Size, Size)],
  budget: Size,
  options: Options = Options {},
) -> List<Text> {
  table = table_of_rows(rows)
  known_pairs = pairs_of(known)
  list(Goal { table, known: known_pairs, budget, options })
    .map(candidate => "{candidate.rule}: {candidate.pair_count} {candidate.found.list()}")
}

const grid: List<Str> = ["x1", "x1", "x2", "y1", "y2"]

test "keys are tried alone and together" {
  expect described(grid, [(0, 1), (3, 4)], 100)
    == ["same a: 4 [0, 1]", "same b: 4 [0]", "same a + b: 1 [0]"]
}

test "a rule has no more keys than the caller allows" {
  expect described(grid, [(0, 1)], 100, Options { max_keys_per_rule: 1 })
    == ["same a: 4 [0]", "same b: 4 [0]"]
}

test "keys that cost too much alone are still combined" {
  expect described(grid, [(0, 1)], 1) == ["same a + b: 1 [0]"]
}

test "a rule that finds no known match isn't a candidate" {
  expect described(grid, [(3, 4)], 100) == ["same a: 4 [0]"]
}

test "a key that changes nothing isn't added to a rule" {
  expect described(["x1", "x1", "y2"], [(0, 1)], 100) == ["same a: 1 [0]", "same b: 1 [0]"]
}

// Twelve records with the same a. Key b tells the first six from the last six.
const crowd: List<Str> = List.filled_by(12, at => if at < 6 { "x1" } else { "x2" })

test "a higher limit is offered only if it finds more" {
  options = Options { max_keys_per_rule: 1 }
  expect described(crowd, [(0, 1)], 100, options)
    == ["same b: 30 [0]", "same a, splitting blocks of more than 8 by b: 30 [0]"]

  expect described(crowd, [(0, 1), (2, 3), (5, 6)], 100, options).has("same a: 66 [0, 1, 2]")
}

test "the caller's ceiling applies to every rule" {
  expect described(crowd, [(0, 1)], 100, Options { max_keys_per_rule: 1, max_block_size: 3 }) == [
    "same b, cutting blocks of more than 3: 12 [0]",
    "same a, splitting blocks of more than 3 by b, cutting blocks of more than 3: 12 [0]",
  ]
}

test "a tight budget lowers the limit" {
  expect described(["x", "x", "x", "x"], [(0, 1)], 2)
    == ["same a, cutting blocks of more than 2: 2 [0]"]
}

test "a rule that names fewer keys is the simpler one" {
  split_once = Rule { keys: ["a", "b"], split: Split { above: 8, keys: ["c"] } }
  split_thrice = Rule { keys: ["a"], split: Split { above: 8, keys: ["b", "c", "d"] } }
  expect complexity(Rule { keys: ["a", "b", "c"] }) < complexity(split_once)
  expect complexity(split_once) < complexity(split_thrice)
}
