// Why counting each rule's new pairs, block by block, gives the exact total. None of this is run.
import ./blocks { Blocks }
import ./keys { KeyTable, missing }
import ./meaning { all_pairs, block_of, described_pairs, joins }
import ./meaning_proof { blocks_are_in_the_table, is_set_of, set_has_the_pairs }
import ./pair_set { PairSet, list_is_exact }
import ./pairs { Pair }
import ./partition { block_in, is_partition, one_more_block, rises }
import ./rules { Rule }
import ./sources { Sources }

// The pairs that share a block, in the order that they're counted.
internal spec fn pairs_in(blocks: [List<Size>]) -> [Pair] {
  last = blocks.last() else return []
  pairs_in(blocks[..blocks.size - 1]) + pairs_in_block(last)
}

internal spec fn pairs_in_block(block: [Size]) -> [Pair] {
  second = block.last() else return []
  earlier = block[..block.size - 1]
  pairs_in_block(earlier) + earlier.map(first => Pair { first, second })
}

// How many of these pairs aren't within a source, and aren't in the set.
internal spec fn new_count(set: PairSet, pairs: [Pair]) -> Int {
  pairs.count(pair => is_new(set, pair.first, pair.second))
}

internal spec fn is_new(set: PairSet, a: Int, b: Int) -> Bool {
  not set.sources.is_shared(a, b) and not set.joins(a, b)
}

// The new pairs that have been counted on coming to a position in the block at `at`.
internal spec fn new_count_before(
  set: PairSet,
  blocks: [List<Size>],
  at: Int,
  position: Int,
) -> Int {
  require 0 <= at < blocks.size, 0 <= position <= blocks[at].size

  new_count(set, pairs_in(blocks[..at])) + new_count(set, pairs_in_block(blocks[at][..position]))
}

// A record adds its new pairs with the earlier ones, and the count never passes the total.
internal proof fn counts_one_more_record(
  set: PairSet,
  blocks: [List<Size>],
  at: Int,
  position: Int,
) {
  require 0 <= at < blocks.size, 0 <= position < blocks[at].size

  spec block = blocks[at]

  claim new_count_before(set, blocks, at, position + 1)
    == new_count_before(set, blocks, at, position)
      + block[..position].count(earlier => is_new(set, earlier, block[position]))
  claim new_count_before(set, blocks, at, position + 1) <= new_count(set, pairs_in(blocks))

  fewer_records_count_less(set, block, position + 1)
  fewer_blocks_count_less(set, blocks, at + 1)
}

spec fn outside(records: [Size], sources: Sources, record: Size) -> [Size] {
  records.filter(other => not sources.is_shared(other, record))
}

// Whether these are the records of `seen` that aren't of its last record's source, if it has one.
internal spec fn are_outsiders(outsiders: [Size], seen: [Size], sources: Sources) -> Bool {
  last = seen.last() else return outsiders.is_empty()
  sources.code(last) == missing or outsiders == outside(seen, sources, last)
}

// A record's new pairs are all with outsiders, and those stay the same while the source does.
internal proof fn outsiders_are_enough(set: PairSet, block: [Size], position: Int) {
  require 0 <= position < block.size

  spec record = block[position]
  spec outsiders = outside(block[..position], set.sources, record)

  claim block[..position].count(earlier => is_new(set, earlier, record))
    == outsiders.count(earlier => not set.joins(earlier, record))
  claim if set.sources.code(record) == missing {
    outsiders == block[..position]
  } else {
    outside(block[..position + 1], set.sources, record) == outsiders
  }

  claim if position > 0 and set.sources.is_shared(block[position - 1], record) {
    outsiders == outside(block[..position], set.sources, block[position - 1])
  }
}

proof fn fewer_records_count_less(set: PairSet, block: [Size], size: Int) {
  require 0 <= size <= block.size
  claim new_count(set, pairs_in_block(block[..size])) <= new_count(set, pairs_in_block(block))

  if size < block.size { fewer_records_count_less(set, block[..block.size - 1], size) }
}

proof fn fewer_blocks_count_less(set: PairSet, blocks: [List<Size>], size: Int) {
  require 0 <= size <= blocks.size
  claim new_count(set, pairs_in(blocks[..size])) <= new_count(set, pairs_in(blocks))

  if size < blocks.size {
    fewer_blocks_count_less(set, blocks[..blocks.size - 1], size)
  }
}

// The rule at `at` adds to the other rules' pairs just those of its own that their set lacks.
internal proof fn rule_adds_its_new_pairs(
  table: KeyTable,
  rules: [Rule],
  at: Int,
  blocks: Blocks,
  others: PairSet,
) {
  require 0 <= at < rules.size, is_set_of(others, table, rules.without(at))
  require every record: Size { blocks.around(record) == block_of(table, rules[at], record) }
  claim described_pairs(table, rules).size
    == described_pairs(table, rules.without(at)).size + new_count(others, pairs_in(blocks.lists))

  set_has_the_pairs(others, table, rules.without(at))
  list_is_exact(others, :all)
  pairs_in_is_exact(blocks.lists, blocks.lists.size)
  one_more_rule(table, rules, at)
  added = pairs_in(blocks.lists).filter(pair => is_new(others, pair.first, pair.second))
  prove every pair: Pair {
    (pairs_in(blocks.lists).has(pair) and not table.have_same_source(pair.first, pair.second))
      == joins(table, rules[at], pair)
  }

  sizes_add_up(others.list(:all), added, described_pairs(table, rules))
}

// Moving the first rule to the end leaves the pairs as they were.
internal proof fn order_is_ignored(table: KeyTable, rules: [Rule]) {
  require rules.size > 0
  claim described_pairs(table, rules.without(0) + [rules[0]]) == described_pairs(table, rules)

  moved = rules.without(0) + [rules[0]]
  filter_same(
    all_pairs(table.record_count),
    pair => any rule in moved { joins(table, rule, pair) },
    pair => any rule in rules { joins(table, rule, pair) },
  )
}

proof fn one_more_rule(table: KeyTable, rules: [Rule], at: Int) {
  require 0 <= at < rules.size
  claim are_distinct(described_pairs(table, rules))
  claim every pair: Pair {
    described_pairs(table, rules).has(pair)
      == (described_pairs(table, rules.without(at)).has(pair) or joins(table, rules[at], pair))
  }

  blocks_are_in_the_table(table, rules[at])
}

spec fn are_distinct(pairs: [Pair]) -> Bool {
  every later in 0..pairs.size {
    every earlier in 0..later { pairs[earlier] != pairs[later] }
  }
}

proof fn pairs_in_block_is_exact(block: [Size]) {
  require rises(block)
  claim every pair: Pair {
    pairs_in_block(block).has(pair)
      == (pair.first < pair.second and block.has(pair.first) and block.has(pair.second))
  }

  claim are_distinct(pairs_in_block(block))

  if block.size > 0 { pairs_in_block_is_exact(block[..block.size - 1]) }
}

proof fn pairs_in_is_exact(blocks: [List<Size>], size: Int) {
  require is_partition(blocks), 0 <= size <= blocks.size
  claim every pair: Pair {
    pairs_in(blocks[..size]).has(pair)
      == (pair.first < pair.second and block_in(blocks[..size], pair.first).has(pair.second))
  }

  claim are_distinct(pairs_in(blocks[..size]))
  decreases size

  if size == 0 { return }
  pairs_in_is_exact(blocks, size - 1)
  one_more_block(blocks, size - 1)
  pairs_in_block_is_exact(blocks[size - 1])
}

proof fn sizes_add_up(these: [Pair], those: [Pair], both: [Pair]) {
  require are_distinct(these), are_distinct(those), are_distinct(both)
  require every pair in those { not these.has(pair) }
  require every pair: Pair { both.has(pair) == (these.has(pair) or those.has(pair)) }
  claim both.size == these.size + those.size

  pigeonhole(both, pair => pair, these + those)
  pigeonhole(these + those, pair => pair, both)
}
