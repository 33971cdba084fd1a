import ../tests/tables { pairs_of }
import ./samples { no_sources, sources_of, table_of_rows }

fn lists(blocks: Blocks) -> List<List<Size>> {
  List.filled_by(blocks.count(), at => blocks.block(at).list())
}

test "a key groups the records that share its value" {
  table = table_of_rows(["x", "y", "-", "x", "z", "y", "-", "x"])
  blocks = Blocks.of_all(8).split(table.columns[0])
  expect lists(blocks) == [[0, 3, 7], [1, 5]]
  expect blocks.pair_count(no_sources) == 4 and blocks.largest() == 3
}

test "a second key splits each block separately" {
  table = table_of_rows(["x1", "y1", "x1", "y1", "x2", "y-", "y-"])
  expect lists(Blocks.of_all(7).split(table.columns[0]).split(table.columns[1])) == [[0, 2], [1, 3]]
}

test "a block that's within the limit isn't split" {
  table = table_of_rows(["x1", "x2", "x-", "y1", "y2", "y1", "y-"])
  blocks = Blocks.of_all(7).split(table.columns[0])
  expect lists(blocks.split(table.columns[1], limit: 3)) == [[0, 1, 2], [3, 5]]
}

test "fewer than two records make no block" {
  blocks = Blocks.of_all(each(0, 1))
  expect blocks.count() == 0 and blocks.pair_count(no_sources) == 0 and blocks.largest() == 0
}

test "cutting makes even runs" {
  expect lists(Blocks.of_all(7).cut(6, no_sources)) == [[0, 1, 2], [3, 4, 5, 6]]
  expect lists(Blocks.of_all(3).cut(2, no_sources)) == [[1, 2]]
}

test "cutting loses no record, and uses the fewest runs that are within the limit" {
  size = each(2..20)
  limit = each(3..8)
  runs = Blocks.of_all(size).cut(limit, no_sources)
  expect runs.members == Blocks.of_all(size).members
  expect runs.largest() <= limit and (runs.count() - 1) * limit < size
}

test "a sample is spread over the blocks, and has every pair if there's room" {
  blocks = Blocks.of_all(7).split(table_of_rows(["x", "y", "x", "y", "x", "z", "x"]).columns[0])
  expect blocks.sample(100, no_sources)
    == pairs_of([(0, 2), (0, 4), (2, 4), (0, 6), (2, 6), (4, 6), (1, 3)])
  expect blocks.sample(3, no_sources) == pairs_of([(0, 2), (2, 4), (2, 6)])
  expect Blocks.of_all(1).sample(3, no_sources).is_empty()
}

test "the count and the sample have just the pairs that aren't within a source" {
  blocks = Blocks.of_all(9).split(table_of_rows("x x x y y x x z z".words().list()).columns[0])
  sources = sources_of("p-qppp-qp")
  expect blocks.pair_count(sources) == 10
  expect blocks.sample(100, sources)
    == pairs_of([(1, 6), (0, 1), (0, 6), (1, 5), (5, 6), (1, 2), (2, 6), (0, 2), (2, 5), (7, 8)])
  expect blocks.sample(3, sources) == pairs_of([(1, 6), (1, 5), (2, 6)])
}

test "a mixed block is dealt, and any other is cut in record order" {
  expect lists(Blocks.of_all(7).cut(3, sources_of("b-aba-b"))) == [[1, 3, 4], [5, 6], [0, 2]]
  expect lists(Blocks.of_all(4).cut(2, sources_of("aaa-"))) == [[1, 3], [0, 2]]
  expect lists(Blocks.of_all(4).cut(2, sources_of(each("aaaab", "----b")))) == [[0, 1], [2, 3]]
}

type Few = Int where 0 <= it <= 30

// The learner stops at the first limit that's over the budget.
test "a higher limit never gives fewer pairs" (unnamed: Few, a: Few, b: Few, c: Few) {
  names = "a".repeat(a) + "-".repeat(unnamed) + "b".repeat(b) + "c".repeat(c)
  sources = sources_of(names)
  whole = Blocks.of_all(names.size)
  expect List
    .filled_by(names.size, at => whole.cut(at + 2, sources).pair_count(sources))
    .is_sorted()
}
