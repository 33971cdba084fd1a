import ../tests/tables { pairs_of }
import ./samples { no_sources, sources_of, table_of_rows }

// Each key of the rows is a rule by itself.
fn set_of(rows: [Str]) -> PairSet {
  var set = PairSet.new(rows.size, no_sources)
  for column in table_of_rows(rows).columns { set.add(Blocks.of_all(rows.size).split(column)) }
  set
}

test "a pair that several rules bring together comes once" {
  set = set_of(["x1p", "y1q", "x1p", "y2-", "z2-"])
  expect Pairs.new(set).list() == pairs_of([(0, 1), (0, 2), (1, 2), (1, 3), (3, 4)])
}

test "a set has a pair in either order, but no record with itself or with one that doesn't exist" {
  set = set_of(["x", "y", "x"])
  expect set.has(0, 2) and set.has(2, 0)
  expect not set.has(0, 1) and not set.has(0, 0) and not set.has(0, 3) and not set.has(3, 0)
}

test "without records or without rules there are no pairs" {
  expect Pairs.new(PairSet.new(each(0, 1, 5), no_sources)).count() == 0
  var set = PairSet.new(0, no_sources)
  set.add(Blocks.of_all(0))
  expect Pairs.new(set).count() == 0
}

test "an iterator that has ended stays ended" {
  set = set_of(["x", "x"])
  var pairs = Pairs.new(set)
  expect pairs.next() == Pair { first: 0, second: 1 }
  expect pairs.next() is none and pairs.next() is none
}

test "counting gives up only above the limit" {
  set = set_of(["xx", "xx", "xx"])
  expect set.count_up_to(3) == 3 and set.count_up_to(2) is none
  expect set_of(["x", "y"]).count_up_to(0) == 0
}

test "the pairs within a source aren't given, and aren't counted as new" {
  blocks = Blocks.of_all(6)
  var set = PairSet.new(6, sources_of("-ppqp-"))
  expect set.count_new(blocks, 12) == 12 and set.count_new(blocks, 11) is none

  set.add(blocks)
  expect Pairs.new(set).filter(pair => pair.first == 1) == pairs_of([(1, 3), (1, 5)])
  expect set.count_up_to(12) == 12 and set.count_new(blocks, 0) == 0
  expect set.has(0, 5) and set.has(3, 4) and not set.has(2, 4) and not set.has(4, 2)
}
