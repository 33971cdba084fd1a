// A slow, plain statement of what a plan has to do, and small cases to try it on. It calls none of
// the package's code, apart from building the table that the package is given.
import blocking { KeyTable, Pair, Plan, Rule }

// With so few values, generated records often agree.
pub type Value = x | y | z | absent | blank
pub type Key = a | b | c
pub type Record = [Value; 3]
pub type Records = List<Record> where it.size <= 24

pub fn table_of(records: [Record]) -> KeyTable {
  var table = KeyTable.new(records.size)
  for key in Key.all {
    table.add(key.name, record => match records[record][Int(key)] {
      :absent => none
      :blank => ""
      :x | :y | :z => records[record][Int(key)].name
    })
  }

  table
}

// Turns any numbers into matches between different records, which may be reversed or repeated.
pub fn matches_of(picks: [(u8, u8)], record_count: Size) -> List<Pair> {
  if record_count < 2 { return [] }
  picks.map(((start, step)) => {
    first = Int(start) % record_count
    Pair { first, second: (first + 1 + Int(step) % (record_count - 1)) % record_count }
  })
}

fn value(record: Record, name: Str) -> Value {
  record[Int(Key.from_name(name) else panic("a rule names a key that doesn't exist"))]
}

fn agree(one: Record, other: Record, name: Str) -> Bool {
  value(one, name) is not (:absent | :blank) and value(one, name) == value(other, name)
}

// The block that a rule puts a record in, which is empty if it's in none.
fn block_of(records: [Record], rule: Rule, record: Size) -> List<Size> {
  var block = List<Size>.filled_by(records.size, other => other)
  block.retain(other => rule.keys.all(name => agree(records[record], records[other], name)))
  if rule.split is some(split) {
    for name in split.keys {
      if block.size > split.above {
        block.retain(other => agree(records[record], records[other], name))
      }
    }
  }

  limit = rule.max_block_size else return block
  var runs = 1
  while runs * limit < block.size { runs += 1 }
  for run in 0..runs {
    part = block[run * block.size / runs..(run + 1) * block.size / runs]
    if part.has(record) { return part }
  }

  []
}

pub fn pairs_of(records: [Record], rules: [Rule]) -> List<Pair> {
  var pairs = List<Pair>()
  for first in 0..records.size {
    blocks = rules.map(rule => block_of(records, rule, first))
    for second in first + 1..records.size {
      if blocks.any(block => block.has(second)) { pairs.push(Pair { first, second }) }
    }
  }

  pairs
}

pub fn is_known(known: [Pair], pair: Pair) -> Bool {
  known.has(pair) or known.has(Pair { first: pair.second, second: pair.first })
}

// Expects all that the spec promises of a plan, whichever rules it has.
pub fn expect_sound(plan: Plan, records: [Record], known: [Pair], budget: Size) {
  pairs = plan.pairs().list()
  expect pairs == pairs_of(records, plan.rules)
  expect pairs.size == plan.pair_count and pairs.size <= budget
  expect Set.of(pairs).size == pairs.size
  expect pairs.all(pair => Key.all.any(key => {
    agree(records[pair.first], records[pair.second], key.name)
  }))

  var missed = List<Pair>(), known_count = 0
  for first in 0..records.size {
    for second in first + 1..records.size {
      pair = Pair { first, second }
      expect plan.has_pair(first, second) == pairs.has(pair)
      expect plan.has_pair(second, first) == pairs.has(pair)
      if is_known(known, pair) {
        known_count += 1
        if not pairs.has(pair) { missed.push(pair) }
      }
    }
  }

  expect plan.missed == missed and plan.known_count == known_count

  expect plan.summaries.size == plan.rules.size
  for at, rule in plan.rules {
    own = pairs_of(records, [rule])
    expect plan.summaries[at].pair_count == own.size
    expect plan.summaries[at].known_found == own.count(pair => is_known(known, pair))
  }
}
