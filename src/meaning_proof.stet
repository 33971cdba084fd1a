// What follows from meaning.stet about keys and splits, and what it takes for a PairSet to have a
// rule's pairs. None of this is run.
import ./keys { KeyTable }
import ./meaning {
  all_pairs, block_of, described_batch, described_pairs, everyone_with, joins, joins_first,
  split_by,
}
import ./pair_set { PairSet, list_is_a_filter }
import ./pairs { Pair }
import ./rules { Rule }

// Whether the set has each of these rules' blocks, in the same order.
internal spec fn is_set_of(set: PairSet, table: KeyTable, rules: [Rule]) -> Bool {
  set.record_count == table.record_count
    and set.sources == table.sources
    and set.size() == rules.size
    and every at, rule in rules {
      every pair: Pair { set.joins_by(at, pair) == joins(table, rule, pair) }
    }
}

internal proof fn set_has_the_pairs(set: PairSet, table: KeyTable, rules: [Rule]) {
  require is_set_of(set, table, rules)
  claim set.list(:all) == described_pairs(table, rules)

  list_is_a_filter(set, :all, 0, 1)

  filter_same(
    all_pairs(table.record_count),
    pair => set.is_in(:all, pair),
    pair => any rule in rules { joins(table, rule, pair) },
  )
}

internal proof fn set_has_the_batch(set: PairSet, table: KeyTable, rules: [Rule], position: Int) {
  require is_set_of(set, table, rules)
  claim set.list(:batch(position)) == described_batch(table, rules, position)

  list_is_a_filter(set, :batch(position), 0, 1)

  filter_same(
    all_pairs(table.record_count),
    pair => set.is_in(:batch(position), pair),
    pair => joins_first(table, rules, position, pair),
  )
}

internal proof fn blocks_are_in_the_table(table: KeyTable, rule: Rule) {
  claim every pair: Pair {
    if joins(table, rule, pair) { pair.second < table.record_count }
  }
}

// Two records share a block only if they agree on the rule's keys, and always do unless it's split
// or cut.
internal proof fn blocks_agree_on_keys(table: KeyTable, rule: Rule, record: Size, other: Size) {
  spec agree = every name in rule.keys { table.agree_on(name, record, other) }

  claim if other != record and block_of(table, rule, record).has(other) { agree }
  claim if agree
      and record < other < table.record_count
      and rule.split is none
      and rule.max_block_size is none {
    block_of(table, rule, record).has(other)
  }

  everyone = everyone_with(table.record_count, record)
  prove if record < other < table.record_count { everyone[other] == other }
  keys_filter(table, rule.keys, everyone, record, other)
}

// No key brings back a record that the first `count` of them have split off.
internal proof fn splits_only_narrow(
  table: KeyTable,
  names: [Text],
  count: Int,
  above: Int,
  block: [Size],
  record: Size,
) {
  require 0 <= count <= names.size
  claim every other in split_by(table, names, above, block, record) {
    split_by(table, names[..count], above, block, record).has(other)
  }

  if count < names.size {
    splits_only_narrow(table, names[..names.size - 1], count, above, block, record)
  }
}

proof fn keys_filter(table: KeyTable, names: [Text], block: [Size], record: Size, other: Size) {
  require block.has(record)

  spec part = split_by(table, names, 1, block, record)

  claim part.is_empty() or part.has(record)
  claim other == record
    or part.has(other)
      == (block.has(other) and every name in names { table.agree_on(name, record, other) })

  if names.size > 0 {
    keys_filter(table, names[..names.size - 1], block, record, other)
  }
}
