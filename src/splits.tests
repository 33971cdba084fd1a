import ../tests/tables { pairs_of }
import ./goal { Options }
import ./samples { table_of_rows }

// The names of the keys that would split the blocks of key a down to two records.
fn order(rows: [Str], known: [(Size, Size)], sources: Str = "") -> List<Text> {
  var table = table_of_rows(rows)
  if not sources.is_empty() { table.set_sources(record => sources[record..record + 1]) }
  known_pairs = pairs_of(known)
  goal = Goal { table, known: known_pairs, budget: 100, options: Options {} }
  choose_order(goal, Blocks.of_all(rows.size).split(table.columns[0]), 2).map(column => column.name)
}

test "a block is split by the key that keeps its known matches together" {
  expect order(["x11", "x21", "x12", "x22"], [(0, 1), (2, 3)]) == ["c"]
  expect order(["x11", "x21", "x12", "x22"], [(0, 2), (1, 3)]) == ["b"]
}

test "more keys are used only while a block is still too large" {
  rows: List<Str> = ["x111", "x111", "x121", "x122", "x211", "x212", "x221", "x222"]
  expect order(rows, [(0, 1), (2, 3), (4, 5), (6, 7)]) == ["b", "c"]
  expect order(["x1", "x2"], [(0, 1)]).is_empty()
}

test "a block with no known match is split by what's reliable elsewhere" {
  rows: List<Str> = ["x11", "x21", "x12", "x22", "y33", "y43", "z55", "z65"]
  expect order(rows, [(4, 5), (6, 7)]) == ["c"]
}

test "identical records aren't dropped by a key that they all lack" {
  expect order(["x-", "x-", "x-", "x-", "y1", "y1"], [each((0, 1), (4, 5))]).is_empty()
}

test "a block isn't split by a key that only saves pairs within a source" {
  rows: List<Str> = ["x1", "x1", "y1", "y2", "y3"]
  expect order(rows, [(0, 1)], sources: "pqpqp") == ["b"]
  expect order(rows, [(0, 1)], sources: "pqppp").is_empty()
}
