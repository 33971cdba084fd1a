// A slow, plain statement of what a plan has to do, and small cases to try it on. It calls none of
// the package's code, apart from building the table that the package is given.
import blocking { KeyTable, NoSuchRule, Pair, Plan, Rule }

// With so few values, generated records often agree.
pub type Value = x | y | z | absent | blank
pub type Key = a | b | c
pub type Record = [Value; 3]
pub type Records = List<Record> where it.size <= 24

// A record with n values has the first n of these keys.
pub const key_names: List<Text> = ["a", "b", "c", "d", "e", "f"]

// Wherever `sources` is given, it has one for each record. If it's empty, the table never gets any.
pub fn table_of<n>(records: [[Value; n]], sources: [Value] = []) -> KeyTable {
  var table = KeyTable.new(records.size)
  if not sources.is_empty() { table.set_sources(record => text_of(sources[record])) }
  for key, name in key_names[..n] { table.add(name, record => text_of(records[record][key])) }
  table
}

pub fn text_of(value: Value) -> Text? {
  match value {
    :absent => none
    :blank => ""
    :x | :y | :z => value.name
  }
}

fn source_of(sources: [Value], record: Size) -> Value? {
  if sources.is_empty() or sources[record] is (:absent | :blank) { none } else { sources[record] }
}

pub fn have_same_source(sources: [Value], a: Size, b: Size) -> Bool {
  source_of(sources, a) is not none and source_of(sources, a) == source_of(sources, b)
}

// Turns any numbers into matches between different records, which may be reversed or repeated.
pub fn matches_of(picks: [(u8, u8)], record_count: Size) -> List<Pair> {
  if record_count < 2 { return [] }
  picks.map(((start, step)) => {
    first = Int(start) % record_count
    Pair { first, second: (first + 1 + Int(step) % (record_count - 1)) % record_count }
  })
}

fn agree(one: [Value], other: [Value], name: Str) -> Bool {
  key = key_names.find(name) else panic("a rule names a key that doesn't exist")
  one[key] is not (:absent | :blank) and one[key] == other[key]
}

// The block that a rule's keys put a record in, before any cut. It's empty if there's none.
pub fn uncut_block_of<n>(records: [[Value; n]], rule: Rule, record: Size) -> List<Size> {
  var block = List<Size>.filled_by(records.size, other => other)
  block.retain(other => rule.keys.all(name => agree(records[record], records[other], name)))
  if rule.split is some(split) {
    for name in split.keys {
      if block.size > split.above {
        block.retain(other => agree(records[record], records[other], name))
      }
    }
  }

  block
}

// The block that a rule puts a record in, which is empty if it's in none.
pub fn block_of<n>(
  records: [[Value; n]],
  rule: Rule,
  record: Size,
  sources: [Value] = [],
) -> List<Size> {
  block = uncut_block_of(records, rule, record)
  limit = rule.max_block_size else return block
  var runs = 1
  while runs * limit < block.size { runs += 1 }
  if block.any(other => source_of(sources, other) != source_of(sources, record)) {
    return deal(block, runs, sources).first_where(run => run.has(record)) else panic("it was dealt")
  }

  for run in 0..runs {
    part = block[run * block.size / runs..(run + 1) * block.size / runs]
    if part.has(record) { return part }
  }

  []
}

fn deal(block: [Size], run_count: Size, sources: [Value]) -> List<List<Size>> {
  var turns: List<Value?> = [none]
  for record in 0..sources.size { turns.push_unique(source_of(sources, record)) }

  var runs = List.filled(run_count, List<Size>()), next = 0
  for source in turns {
    for record in block {
      if source_of(sources, record) != source { continue }
      runs[next].push(record)
      next = if next == run_count - 1 { 0 } else { next + 1 }
    }
  }

  runs
}

// Each block is counted at its first record.
fn blocks_cut<n>(records: [[Value; n]], rule: Rule) -> Int {
  limit = rule.max_block_size else return 0
  var count = 0
  for record in 0..records.size {
    block = uncut_block_of(records, rule, record)
    if block.size > limit and block[0] == record { count += 1 }
  }

  count
}

pub fn pairs_of<n>(records: [[Value; n]], rules: [Rule], sources: [Value] = []) -> List<Pair> {
  var pairs = List<Pair>()
  for first in 0..records.size {
    blocks = rules.map(rule => block_of(records, rule, first, sources))
    for second in first + 1..records.size {
      if have_same_source(sources, first, second) { continue }
      if blocks.any(block => block.has(second)) { pairs.push(Pair { first, second }) }
    }
  }

  pairs
}

pub fn is_known(known: [Pair], pair: Pair) -> Bool {
  known.has(pair) or known.has(Pair { first: pair.second, second: pair.first })
}

// Expects all that the spec promises of a plan, whichever rules it has.
pub fn expect_sound<n>(
  plan: Plan,
  records: [[Value; n]],
  known: [Pair],
  budget: Size,
  sources: [Value] = [],
) {
  pairs = plan.pairs().list()
  expect pairs == pairs_of(records, plan.rules, sources)
  expect not pairs.any(pair => have_same_source(sources, pair.first, pair.second))
  expect pairs.size == plan.pair_count and pairs.size <= budget
  given = Set.of(pairs)
  expect given.size == pairs.size
  expect pairs.all(pair => key_names[..n].any(name => {
    agree(records[pair.first], records[pair.second], name)
  }))

  var missed = List<Pair>(), known_count = 0
  for first in 0..records.size {
    for second in first + 1..records.size {
      pair = Pair { first, second }
      expect plan.has_pair(first, second) == given.has(pair)
      expect plan.has_pair(second, first) == given.has(pair)
      if is_known(known, pair) {
        known_count += 1
        if not given.has(pair) { missed.push(pair) }
      }
    }
  }

  expect plan.missed == missed and plan.known_count == known_count

  expect plan.summaries.size == plan.rules.size
  var made_earlier = Set<Pair>()
  for at, rule in plan.rules {
    own = pairs_of(records, [rule], sources)
    expect plan.summaries[at].pair_count == own.size
    expect plan.summaries[at].known_found == own.count(pair => is_known(known, pair))
    expect plan.summaries[at].blocks_cut == blocks_cut(records, rule)
    expect plan.batch(at).list() == own.filter(pair => not made_earlier.has(pair))
    made_earlier.extend(own)
  }

  expect_batches_add_up(plan)
}

// Takes a pair from each batch in turn, from the last batch to the first. Between them they have to
// give each of the plan's pairs once, and each has to be as large as was said.
fn expect_batches_add_up(plan: Plan) {
  sizes = List.filled_by(plan.rules.size, at => plan.batch_size(at))
  var batches = List.filled_by(plan.rules.size, at => plan.batch(at)), taken = List<Pair>()
  for round in 0..=(sizes.max() else 0) {
    for at in reverse 0..batches.size {
      next = batches[at].next()
      expect (next is not none) == (round < sizes[at])
      if next is some(pair) { taken.push(pair) }
    }
  }

  expect taken.sorted_by(pair => (pair.first, pair.second)) == plan.pairs().list()
  expect plan.batch(plan.rules.size) fails NoSuchRule { .. }
}
