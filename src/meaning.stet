// What a rule means, stated slowly and plainly for one record at a time. This is the whole
// definition, in order: a plan's pairs, a rule's blocks, splitting, cutting in record order and
// dealing. None of it is run. The code that forms blocks is proved to agree with it, so it must not
// call that code.
//
// All that it asks of the table is where a key is, whether two records share a key or a source, and
// the code of a record's source. The first claims in proved.stet tie those to what the caller gave.
import ./keys { Column, KeyTable }
import ./pairs { Pair, is_rising, is_within }
import ./partition { rises }
import ./rules { Rule }
import ./sources { Sources }

// The pairs that some rules describe, in order.
pub spec fn described_pairs(table: KeyTable, rules: [Rule]) -> [Pair] {
  all_pairs(table.record_count).filter(pair => any rule in rules { joins(table, rule, pair) })
}

// The pairs that the rule at `position` describes and no earlier one does, in order.
pub spec fn described_batch(table: KeyTable, rules: [Rule], position: Int) -> [Pair] {
  all_pairs(table.record_count).filter(pair => joins_first(table, rules, position, pair))
}

internal spec fn joins_first(table: KeyTable, rules: [Rule], position: Int, pair: Pair) -> Bool {
  0 <= position < rules.size
    and joins(table, rules[position], pair)
    and every earlier in 0..position { not joins(table, rules[earlier], pair) }
}

// Every two records, in order.
pub spec fn all_pairs(record_count: Size) -> [Pair] { all_pairs_from(record_count, 0, 1) }

internal spec fn all_pairs_from(record_count: Size, first: Int, second: Int) -> [Pair] {
  require 0 <= first < second
  claim every pair: Pair {
    result.has(pair)
      == (is_within(pair, record_count)
        and (first < pair.first or (first == pair.first and second <= pair.second)))
  }

  claim is_rising(result)
  decreases (record_count - first, record_count - second)

  if first >= record_count { return [] }
  if second >= record_count { return all_pairs_from(record_count, first + 1, first + 2) }
  [Pair { first, second }] + all_pairs_from(record_count, first, second + 1)
}

// Whether the pair has its lower record first, the rule puts both in one block, and they aren't of
// the same source.
pub spec fn joins(table: KeyTable, rule: Rule, pair: Pair) -> Bool {
  pair.first < pair.second
    and block_of(table, rule, pair.first).has(pair.second)
    and not table.have_same_source(pair.first, pair.second)
}

// The block that a rule puts a record in. One that's in none is in a block of its own.
pub spec fn block_of(table: KeyTable, rule: Rule, record: Size) -> [Size] {
  opaque

  block = uncut_block_of(table, rule, record)
  if rule.max_block_size is some(limit) {
    cut_with(block, limit, table.sources, record)
  } else {
    block
  }
}

// A rule's keys split every block, and then its `split` keys split just the oversized ones.
pub spec fn uncut_block_of(table: KeyTable, rule: Rule, record: Size) -> [Size] {
  block = split_by(table, rule.keys, 1, everyone_with(table.record_count, record), record)
  split = rule.split else return block
  split_by(table, split.keys, split.above, block, record)
}

// The block that a record starts in, before any key has split it.
internal spec fn everyone_with(record_count: Size, record: Size) -> [Size] {
  if record < record_count { everyone(record_count) } else { [record] }
}

internal spec fn everyone(record_count: Size) -> [Size] {
  claim result.size == record_count
  claim every at, record in result { record == at }

  if record_count == 0 { [] } else { everyone(record_count - 1) + [record_count - 1] }
}

// Whether the table has every key that the rule names.
pub spec fn has_keys_of(table: KeyTable, rule: Rule) -> Bool {
  (every name in rule.keys { table.has_key(name) })
    and if rule.split is some(split) {
      every name in split.keys { table.has_key(name) }
    } else {
      true
    }
}

// What's left of a record's block when each of these keys splits it in turn, for as long as it has
// more than `above` records.
pub spec fn split_by(
  table: KeyTable,
  names: [Text],
  above: Int,
  block: [Size],
  record: Size,
) -> [Size] {
  claim every other in result { block.has(other) }
  claim if rises(block) { rises(result) }

  name = names.last() else return block
  at = table.position(name) else return []
  earlier = split_by(table, names[..names.size - 1], above, block, record)
  narrow(table.columns[at], earlier, above, record)
}

// What's left of a record's block after one key, which only splits it if it has more than `limit`
// records.
internal spec fn narrow(column: Column, block: [Size], limit: Int, record: Size) -> [Size] {
  claim if block == [record] { result == [record] }

  if block.size <= limit { block } else { part_with(column, block, record) }
}

// The records of a block that stay with `record` when the block is split by this key.
internal spec fn part_with(column: Column, block: [Size], record: Size) -> [Size] {
  block.filter(other => other == record or column.is_shared(record, other))
}

// The records of a block that stay with `record` when the block is cut. One that mixes sources is
// dealt, and any other is cut in record order.
internal spec fn cut_with(block: [Size], limit: Int, sources: Sources, record: Size) -> [Size] {
  opaque

  claim if block == [record] { result == [record] }
  claim every other in result { other == record or block.has(other) }
  claim if block.has(record) { result.has(record) }

  if not is_mixed(block, sources) { return run_with(block, limit, record) }
  count = run_count(block, limit)
  hand(block, sources, count, place(block, sources, record) % count)
}

// Whether the records neither all have the same source nor all have none.
internal spec fn is_mixed(block: [Size], sources: Sources) -> Bool {
  any record in block { sources.code(record) != sources.code(block[0]) }
}

// The fewest runs of at most `limit` records that a block can be cut into.
internal spec fn run_count(block: [Size], limit: Int) -> Int { block.size.ceil_div(max(limit, 1)) }

// The records of a block that stay with `record` when the block is cut in record order.
internal spec fn run_with(block: [Size], limit: Int, record: Size) -> [Size] {
  claim if block == [record] { result == [record] }

  run_among(block, run_count(block, limit), run_count(block, limit), record)
}

// The run that has `record`, among the first `runs` of a block that's cut into `count`.
internal spec fn run_among(block: [Size], count: Int, runs: Int, record: Size) -> [Size] {
  claim result.has(record)
  claim every other in result { other == record or block.has(other) }
  decreases runs

  if runs <= 0 { return [record] }
  start = run_start(block.size, count, runs - 1)
  run = block[start..max(start, run_start(block.size, count, runs))]
  if run.has(record) { run } else { run_among(block, count, runs - 1, record) }
}

// Where a run starts, if `size` records are cut as evenly as they can be into `count` runs.
internal spec fn run_start(size: Int, count: Int, run: Int) -> Int {
  opaque

  require size >= 0
  claim 0 <= result <= size
  claim if run <= 0 { result == 0 } else if run >= count { result == size }

  if run <= 0 { 0 } else if run >= count { size } else { run * size / count }
}

// The records that one of `count` runs is dealt.
internal spec fn hand(block: [Size], sources: Sources, count: Int, run: Int) -> [Size] {
  require count > 0

  block.filter(record => place(block, sources, record) % count == run)
}

// How many of the block's records line up ahead of this one.
internal spec fn place(block: [Size], sources: Sources, record: Size) -> Int {
  block.count(other => is_ahead(sources, other, record))
}

// A record with no source has the lowest code, and the sources' codes are in the order of their
// first records.
internal spec fn is_ahead(sources: Sources, a: Size, b: Size) -> Bool {
  sources.code(a) < sources.code(b) or (sources.code(a) == sources.code(b) and a < b)
}
