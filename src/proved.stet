// This file is only here for its proofs, which say what a caller sees on running a plan's iterator
// to its end.
import ./cutting_proof { cut_runs_are_short }
import ./goal { Options }
import ./keys { KeyTable, missing }
import ./meaning {
  block_of, described_batch, described_pairs, everyone_with, joins, split_by, uncut_block_of,
}
import ./meaning_proof { blocks_agree_on_keys, splits_only_narrow }
import ./pairs { Pair, is_rising }
import ./plan { Plan, batch_is_as_described }
import ./rules { Rule }

// Two records agree on a key just when the caller gave both the same value, and it isn't missing.
// Adding a key leaves the others alone, and the sources too.
pub fn keys_agree_as_given(edit table: KeyTable, name: Str, values: [Text?]) {
  require values.size == table.record_count
  claim fails == (old table).has_key(name)
  claim table.record_count == values.size and table.has_key(name)
  claim if succeeds {
    every a, value in values {
      every b, other in values {
        table.agree_on(name, a, b)
          == (value is some(text) and not text.is_blank() and other == value)
      }
    }
  }

  claim every key: Text {
    key == name or table.has_key(key) == (old table).has_key(key)
  }

  claim every key: Text {
    key == name or every pair: Pair {
      table.agree_on(key, pair.first, pair.second)
        == (old table).agree_on(key, pair.first, pair.second)
    }
  }

  claim table.sources == (old table).sources

  table.add(name, record => values[record])
}

// Two records have the same source just when the caller last gave both the same name, and it isn't
// none or blank. Giving sources leaves the keys alone.
pub fn sources_are_as_given(edit table: KeyTable, names: [Text?]) {
  require names.size == table.record_count
  claim table.record_count == names.size and identical(table.columns, (old table).columns)
  claim every a, name in names {
    every b, other in names {
      table.have_same_source(a, b) == (name is some(text) and not text.is_blank() and other == name)
    }
  }

  // Records with no source line up first, and then the sources in the order of their first records.
  claim every a, name in names {
    (table.sources.code(a) == missing) == not (name is some(text) and not text.is_blank())
  }

  claim every a, name in names {
    every b in 0..names.size {
      if missing < table.sources.code(a) < table.sources.code(b) { names[..b].has(name) }
    }
  }

  table.set_sources(record => names[record])
  prove every a, name in names {
    every b in 0..names.size {
      if missing < table.sources.code(a) < table.sources.code(b) { names[..b].has(name) }
    }
  } by {
    spec first = table.sources.codes[..b].find(table.sources.code(a)) else -1
    prove 0 <= first < b
    prove table.have_same_source(a, first)
    prove names[..b][first] == name
  }
}

data Unreadable {}

// If a record's source can't be worked out, the table is as it was.
pub fn failing_sources_change_nothing(edit table: KeyTable, names: [Text?], unreadable: Size) {
  require names.size == table.record_count
  claim if fails { identical(table, old table) }

  table.set_sources(record => if record == unreadable { fail Unreadable {} } else { names[record] })
}

// No pair comes twice, either way round, and no record is paired with itself.
pub fn each_pair_comes_once(plan: Plan) -> List<Pair> {
  claim every pair in result { pair.first < pair.second }
  claim every later in 0..result.size {
    every earlier in 0..later { result[earlier] != result[later] }
  }

  plan.pairs().list()
}

// `has_pair` and `pair_count` describe the iterator exactly.
pub fn the_plan_foretells_its_pairs(plan: Plan) -> List<Pair> {
  claim result.size == plan.pair_count
  claim every pair: Pair {
    result.has(pair) == (pair.first < pair.second and plan.has_pair(pair.first, pair.second))
  }

  claim every pair: Pair {
    plan.has_pair(pair.first, pair.second) == has_either_way(result, pair)
  }

  plan.pairs().list()
}

// The caller makes no more comparisons than it asked for, and each match that it gave is either
// compared or reported, but not both. Nothing else is reported.
pub fn learning_keeps_its_promises(
  table: KeyTable,
  known: [Pair],
  budget: Size,
  options: Options,
) -> (List<Pair>, List<Pair>) {
  claim if succeeds { result.0.size <= budget }
  claim if succeeds {
    every pair in known {
      has_either_way(result.0, pair) != has_either_way(result.1, pair)
    }
  }

  claim if succeeds {
    every pair in result.1 { has_either_way(known, pair) }
  }

  plan = Plan.learn(table, known, budget, options)
  (plan.pairs().list(), plan.missed)
}

// The caller gets every pair that its rules describe, and no other. Each is of two records that
// have all of some rule's keys, and agree on them.
pub fn given_rules_are_followed(
  table: KeyTable,
  known: [Pair],
  budget: Size,
  rules: [Rule],
) -> List<Pair> {
  claim if succeeds { result == described_pairs(table, rules) }
  claim if succeeds {
    every pair in result {
      any rule in rules { shares_keys(table, rule, pair) }
    }
  }

  proof pairs_share_keys(table, rules)
  plan = Plan.from_rules(table, known, budget, rules)
  plan.pairs().list()
}

// The same is true of the rules that a learned plan shows.
pub fn learned_rules_are_followed(
  table: KeyTable,
  known: [Pair],
  budget: Size,
  options: Options,
) -> (List<Rule>, List<Pair>) {
  claim if succeeds { result.1 == described_pairs(table, result.0) }
  claim if succeeds {
    every pair in result.1 {
      any rule in result.0 { shares_keys(table, rule, pair) }
    }
  }

  plan = Plan.learn(table, known, budget, options)
  proof pairs_share_keys(table, plan.rules)
  (plan.rules, plan.pairs().list())
}

// No plan pairs two records of the same source, whether its rules were learned or given.
pub fn a_source_is_never_paired_with_itself(
  table: KeyTable,
  known: [Pair],
  budget: Size,
  options: Options,
  rules: List<Rule>?,
) -> List<Pair> {
  claim if succeeds {
    every pair in result { not table.have_same_source(pair.first, pair.second) }
  }

  plan = if rules is some(given) {
    Plan.from_rules(table, known, budget, given)
  } else {
    Plan.learn(table, known, budget, options)
  }

  plan.pairs().list()
}

// A batch has just the pairs that its rule describes and no earlier rule does, whether the rules
// were learned or given.
pub fn batches_follow_their_rules(
  table: KeyTable,
  known: [Pair],
  budget: Size,
  options: Options,
  rules: List<Rule>?,
  position: Int,
) -> (List<Rule>, List<Pair>) {
  claim if succeeds { result.1 == described_batch(table, result.0, position) }
  claim if succeeds {
    every pair in result.1 { joins(table, result.0[position], pair) }
  }

  plan = if rules is some(given) {
    Plan.from_rules(table, known, budget, given)
  } else {
    Plan.learn(table, known, budget, options)
  }

  proof batch_is_as_described(plan, table, position)
  (plan.rules, plan.batch(position).list())
}

// Every rule has a batch, which is in order and has as many pairs as the caller was told.
pub fn a_batch_is_as_foretold(plan: Plan, position: Int) -> (Size, List<Pair>) {
  claim succeeds == (0 <= position < plan.rules.size)
  claim if succeeds { result.0 == result.1.size and is_rising(result.1) }

  (plan.batch_size(position), plan.batch(position).list())
}

// A caller who works through every batch compares each of the plan's pairs, none of them twice and
// nothing else, and so keeps to the budget.
pub fn batches_give_each_pair_once(plan: Plan) -> List<Pair> {
  claim succeeds and every pair: Pair {
    result.has(pair) == (pair.first < pair.second and plan.has_pair(pair.first, pair.second))
  }

  claim succeeds and every later in 0..result.size {
    every earlier in 0..later { result[earlier] != result[later] }
  }

  claim succeeds and result.size == plan.pair_count and result.size <= plan.budget

  var compared = List<Pair>()
  for position in 0..plan.rules.size {
    invariant every pair: Pair { compared.has(pair) == plan.makes_within(position, pair) }
    invariant every later in 0..compared.size {
      every earlier in 0..later { compared[earlier] != compared[later] }
    }

    compared.append(plan.batch(position).list())
  }

  spec stream = plan.pairs().remaining()
  proof pigeonhole(compared, pair => pair, stream)
  proof pigeonhole(stream, pair => pair, compared)
  compared
}

// No learned rule makes a block that's larger than the caller's ceiling.
pub fn learning_keeps_under_the_ceiling(
  table: KeyTable,
  known: [Pair],
  budget: Size,
  options: Options,
) -> List<Rule> {
  claim if succeeds and options.max_block_size is some(ceiling) {
    every rule in result {
      every record: Size { block_of(table, rule, record).size <= ceiling }
    }
  }

  rules = Plan.learn(table, known, budget, options).rules
  prove every rule in rules {
    every record: Size {
      if rule.max_block_size is some(limit) { block_of(table, rule, record).size <= limit }
    }
  } by {
    no_block_is_oversized(table, rule, record)
  }

  rules
}

// Only a split, a cut or a shared source can part two records that agree on a rule's keys.
pub proof fn agreeing_records_are_paired(table: KeyTable, rules: [Rule], rule: Rule, pair: Pair) {
  require rules.has(rule), rule.split is none, rule.max_block_size is none
  require pair.first < pair.second < table.record_count, shares_keys(table, rule, pair)
  require not table.have_same_source(pair.first, pair.second)
  claim described_pairs(table, rules).has(pair)

  blocks_agree_on_keys(table, rule, pair.first, pair.second)
}

// A missing key doesn't form a block in a split either. If a record's block is still oversized when
// the key at `at` has its turn, only records that have that key, and agree on it, stay together.
pub proof fn split_records_share_the_key(table: KeyTable, rule: Rule, at: Size, pair: Pair) {
  spec record = pair.first
  spec whole = split_by(table, rule.keys, 1, everyone_with(table.record_count, record), record)

  claim if rule.split is some(split) and at < split.keys.size and joins(table, rule, pair) {
    split_by(table, split.keys[..at], split.above, whole, record).size <= split.above
      or table.agree_on(split.keys[at], pair.first, pair.second)
  }

  if rule.split is some(split) and at < split.keys.size {
    splits_only_narrow(table, split.keys, at + 1, split.above, whole, record)
  }
}

pub proof fn no_block_is_oversized(table: KeyTable, rule: Rule, record: Size) {
  claim if rule.max_block_size is some(limit) { block_of(table, rule, record).size <= limit }

  if rule.max_block_size is some(limit) {
    cut_runs_are_short(uncut_block_of(table, rule, record), limit, table.sources, record)
  }
}

proof fn pairs_share_keys(table: KeyTable, rules: [Rule]) {
  claim every pair in described_pairs(table, rules) {
    any rule in rules { shares_keys(table, rule, pair) }
  }

  prove every rule in rules {
    every pair: Pair {
      if joins(table, rule, pair) { shares_keys(table, rule, pair) }
    }
  } by {
    blocks_agree_on_keys(table, rule, pair.first, pair.second)
  }
}

// A rule always has a key, so this is never true for want of any.
spec fn shares_keys(table: KeyTable, rule: Rule, pair: Pair) -> Bool {
  every name in rule.keys { table.agree_on(name, pair.first, pair.second) }
}

spec fn has_either_way(pairs: [Pair], pair: Pair) -> Bool {
  pairs.has(pair) or pairs.has(Pair { first: pair.second, second: pair.first })
}
