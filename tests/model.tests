// A slow, plain statement of what a plan has to do, and small cases to try it on. It works out its
// answers without calling any of the package's code.
import blocking { NoSuchRule, Pair, Plan, Rule }
import ./tables { Records }

// With so few values, generated records often agree.
pub type Value = x | y | z | absent | blank
pub type Key = a | b | c
pub type Row = [Value; 3]
pub type Rows = List<Row> where it.size <= 24

// A row of n values has the first n of these keys.
const key_names: List<Text> = ["a", "b", "c", "d", "e", "f"]

pub fn records_of<n>(rows: [[Value; n]], sources: [Value] = []) -> Records {
  var records = Records { count: rows.size, keys: Map(), sources: sources.map(text_of) }
  for key, name in key_names[..n] { records.keys[name] = rows.map(row => text_of(row[key])) }
  records
}

pub fn text_of(value: Value) -> Text? {
  match value {
    :absent => none
    :blank => ""
    :x | :y | :z => value.name
  }
}

// Turns any numbers into matches between different records, which may be reversed or repeated.
pub fn matches_of(picks: [(u8, u8)], record_count: Size) -> List<Pair> {
  if record_count < 2 { return [] }
  picks.map(((start, step)) => {
    first = Int(start) % record_count
    Pair { first, second: (first + 1 + Int(step) % (record_count - 1)) % record_count }
  })
}

// The only blank value that the cases have is an empty one.
pub fn is_missing(value: Text?) -> Bool { value is none or value == "" }

fn agree(values: [Text?], a: Size, b: Size) -> Bool {
  not is_missing(values[a]) and values[a] == values[b]
}

fn source_of(records: Records, record: Size) -> Text? {
  if records.sources.is_empty() or is_missing(records.sources[record]) { return none }
  records.sources[record]
}

pub fn have_same_source(records: Records, a: Size, b: Size) -> Bool {
  not records.sources.is_empty() and agree(records.sources, a, b)
}

// The block that a rule's keys put a record in, before any cut. It's empty if there's none.
pub fn uncut_block_of(records: Records, rule: Rule, record: Size) -> List<Size> {
  var block = List<Size>.filled_by(records.count, other => other)
  for name in rule.keys { keep_agreeing(edit block, records.keys[name], record) }
  if rule.split is some(split) {
    for name in split.keys {
      if block.size > split.above { keep_agreeing(edit block, records.keys[name], record) }
    }
  }

  block
}

fn keep_agreeing(edit block: List<Size>, values: [Text?], record: Size) {
  block.retain(other => agree(values, record, other))
}

// The block that a rule puts a record in, which is empty if it's in none.
pub fn block_of(records: Records, rule: Rule, record: Size) -> List<Size> {
  block = uncut_block_of(records, rule, record)
  limit = rule.max_block_size else return block
  var runs = 1
  while runs * limit < block.size { runs += 1 }
  if block.any(other => source_of(records, other) != source_of(records, record)) {
    return deal(records, block, runs).first_where(run => run.has(record)) else panic("it was dealt")
  }

  for run in 0..runs {
    part = block[run * block.size / runs..(run + 1) * block.size / runs]
    if part.has(record) { return part }
  }

  []
}

fn deal(records: Records, block: [Size], run_count: Size) -> List<List<Size>> {
  var turns: List<Text?> = [none]
  for record in 0..records.count { turns.push_unique(source_of(records, record)) }

  var runs = List.filled(run_count, List<Size>()), next = 0
  for source in turns {
    for record in block {
      if source_of(records, record) != source { continue }
      runs[next].push(record)
      next = if next == run_count - 1 { 0 } else { next + 1 }
    }
  }

  runs
}

// Each block is counted at its first record.
fn blocks_cut(records: Records, rule: Rule) -> Int {
  limit = rule.max_block_size else return 0
  var count = 0
  for record in 0..records.count {
    block = uncut_block_of(records, rule, record)
    if block.size > limit and block[0] == record { count += 1 }
  }

  count
}

pub fn pairs_made_by(records: Records, rules: [Rule]) -> List<Pair> {
  var pairs = List<Pair>()
  for first in 0..records.count {
    blocks = rules.map(rule => block_of(records, rule, first))
    for second in first + 1..records.count {
      if have_same_source(records, first, second) { continue }
      if blocks.any(block => block.has(second)) { pairs.push(Pair { first, second }) }
    }
  }

  pairs
}

pub fn is_known(known: [Pair], pair: Pair) -> Bool {
  known.has(pair) or known.has(Pair { first: pair.second, second: pair.first })
}

// Expects all that the spec promises of a plan, whichever rules it has.
pub fn expect_sound(plan: Plan, records: Records, known: [Pair], budget: Size) {
  pairs = plan.pairs().list()
  expect pairs == pairs_made_by(records, plan.rules)
  expect not pairs.any(pair => have_same_source(records, pair.first, pair.second))
  expect pairs.size == plan.pair_count and pairs.size <= budget
  given = Set.of(pairs)
  expect given.size == pairs.size
  expect pairs.all(pair => records.keys.any((_, values) => agree(values, pair.first, pair.second)))

  var missed = List<Pair>(), known_count = 0
  for first in 0..records.count {
    for second in first + 1..records.count {
      pair = Pair { first, second }
      expect plan.has_pair(first, second) == given.has(pair)
      expect plan.has_pair(second, first) == given.has(pair)
      if is_known(known, pair) {
        known_count += 1
        if not given.has(pair) { missed.push(pair) }
      }
    }
  }

  expect plan.missed == missed and plan.known_count == known_count

  expect plan.summaries.size == plan.rules.size
  var made_earlier = Set<Pair>()
  for at, rule in plan.rules {
    own = pairs_made_by(records, [rule])
    expect plan.summaries[at].pair_count == own.size
    expect plan.summaries[at].known_found == own.count(pair => is_known(known, pair))
    expect plan.summaries[at].blocks_cut == blocks_cut(records, rule)
    expect plan.batch(at).list() == own.filter(pair => not made_earlier.has(pair))
    made_earlier.extend(own)
  }

  expect_batches_add_up(plan)
}

// Takes a pair from each batch in turn, from the last batch to the first. Between them they have to
// give each of the plan's pairs once, and each has to be as large as was said.
fn expect_batches_add_up(plan: Plan) {
  sizes = List.filled_by(plan.rules.size, at => plan.batch_size(at))
  var batches = List.filled_by(plan.rules.size, at => plan.batch(at)), taken = List<Pair>()
  for round in 0..=(sizes.max() else 0) {
    for at in reverse 0..batches.size {
      next = batches[at].next()
      expect (next is not none) == (round < sizes[at])
      if next is some(pair) { taken.push(pair) }
    }
  }

  expect taken.sorted_by(pair => (pair.first, pair.second)) == plan.pairs().list()
  expect plan.batch(plan.rules.size) fails NoSuchRule { .. }
}
