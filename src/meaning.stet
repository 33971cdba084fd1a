// What a rule means, stated slowly and plainly for one record at a time. None of this is run. The
// code that forms blocks is proved to agree with it.
import ./dealing { cut_with }
import ./keys { KeyTable }
import ./pair_set { PairSet, list_is_a_filter }
import ./pairs { Pair, all_pairs }
import ./partition { everyone_with, rises }
import ./rules { Rule }

// The pairs that some rules describe, in order.
pub spec fn described_pairs(table: KeyTable, rules: [Rule]) -> [Pair] {
  all_pairs(table.record_count).filter(pair => any rule in rules { joins(table, rule, pair) })
}

// The pairs that the rule at `position` describes and no earlier one does, in order.
pub spec fn described_batch(table: KeyTable, rules: [Rule], position: Int) -> [Pair] {
  all_pairs(table.record_count).filter(pair => joins_first(table, rules, position, pair))
}

spec fn joins_first(table: KeyTable, rules: [Rule], position: Int, pair: Pair) -> Bool {
  0 <= position < rules.size
    and joins(table, rules[position], pair)
    and every earlier in 0..position { not joins(table, rules[earlier], pair) }
}

// Whether the pair has its lower record first, the rule puts both in one block, and they aren't of
// the same source.
pub spec fn joins(table: KeyTable, rule: Rule, pair: Pair) -> Bool {
  pair.first < pair.second
    and block_of(table, rule, pair.first).has(pair.second)
    and not table.have_same_source(pair.first, pair.second)
}

// The block that a rule puts a record in. One that's in none is in a block of its own.
pub spec fn block_of(table: KeyTable, rule: Rule, record: Size) -> [Size] {
  opaque

  block = uncut_block_of(table, rule, record)
  if rule.max_block_size is some(limit) {
    cut_with(block, limit, table.sources, record)
  } else {
    block
  }
}

pub spec fn uncut_block_of(table: KeyTable, rule: Rule, record: Size) -> [Size] {
  block = split_by(table, rule.keys, 1, everyone_with(table.record_count, record), record)
  split = rule.split else return block
  split_by(table, split.keys, split.above, block, record)
}

// What's left of a record's block when each of these keys splits it in turn, for as long as it has
// more than `above` records.
pub spec fn split_by(
  table: KeyTable,
  names: [Text],
  above: Int,
  block: [Size],
  record: Size,
) -> [Size] {
  claim every other in result { block.has(other) }
  claim if rises(block) { rises(result) }

  name = names.last() else return block
  at = table.position(name) else return []
  table.columns[at].narrow(
    split_by(table, names[..names.size - 1], above, block, record),
    above,
    record,
  )
}

// Whether the table has every key that the rule names.
pub spec fn has_keys_of(table: KeyTable, rule: Rule) -> Bool {
  (every name in rule.keys { table.has_key(name) })
    and if rule.split is some(split) {
      every name in split.keys { table.has_key(name) }
    } else {
      true
    }
}

// Whether the set has each of these rules' blocks, in the same order.
internal spec fn is_set_of(set: PairSet, table: KeyTable, rules: [Rule]) -> Bool {
  set.record_count == table.record_count
    and set.sources == table.sources
    and set.size() == rules.size
    and every at, rule in rules {
      every pair: Pair { set.joins_by(at, pair) == joins(table, rule, pair) }
    }
}

internal proof fn set_has_the_pairs(set: PairSet, table: KeyTable, rules: [Rule]) {
  require is_set_of(set, table, rules)
  claim set.list(:all) == described_pairs(table, rules)

  list_is_a_filter(set, :all, 0, 1)

  filter_same(
    all_pairs(table.record_count),
    pair => set.is_in(:all, pair),
    pair => any rule in rules { joins(table, rule, pair) },
  )
}

internal proof fn set_has_the_batch(set: PairSet, table: KeyTable, rules: [Rule], position: Int) {
  require is_set_of(set, table, rules)
  claim set.list(:batch(position)) == described_batch(table, rules, position)

  list_is_a_filter(set, :batch(position), 0, 1)

  filter_same(
    all_pairs(table.record_count),
    pair => set.is_in(:batch(position), pair),
    pair => joins_first(table, rules, position, pair),
  )
}

internal proof fn blocks_are_in_the_table(table: KeyTable, rule: Rule) {
  claim every pair: Pair {
    if joins(table, rule, pair) { pair.second < table.record_count }
  }
}

// Two records share a block only if they agree on the rule's keys, and always do unless it's split
// or cut.
internal proof fn blocks_agree_on_keys(table: KeyTable, rule: Rule, record: Size, other: Size) {
  spec agree = every name in rule.keys { table.agree_on(name, record, other) }

  claim if other != record and block_of(table, rule, record).has(other) { agree }
  claim if agree
      and record < other < table.record_count
      and rule.split is none
      and rule.max_block_size is none {
    block_of(table, rule, record).has(other)
  }

  everyone = everyone_with(table.record_count, record)
  prove if record < other < table.record_count { everyone[other] == other }
  keys_filter(table, rule.keys, everyone, record, other)
}

// No key brings back a record that the first `count` of them have split off.
internal proof fn splits_only_narrow(
  table: KeyTable,
  names: [Text],
  count: Int,
  above: Int,
  block: [Size],
  record: Size,
) {
  require 0 <= count <= names.size
  claim every other in split_by(table, names, above, block, record) {
    split_by(table, names[..count], above, block, record).has(other)
  }

  if count < names.size {
    splits_only_narrow(table, names[..names.size - 1], count, above, block, record)
  }
}

proof fn keys_filter(table: KeyTable, names: [Text], block: [Size], record: Size, other: Size) {
  require block.has(record)

  spec part = split_by(table, names, 1, block, record)

  claim part.is_empty() or part.has(record)
  claim other == record
    or part.has(other)
      == (block.has(other) and every name in names { table.agree_on(name, record, other) })

  if names.size > 0 {
    keys_filter(table, names[..names.size - 1], block, record, other)
  }
}
