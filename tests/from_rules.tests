import blocking { Pair, Plan, Rule, Split }
import ./model { Key, Row, Rows, Value }
import ./tables { Records, pairs_of, table_of }

type SmallLimit = Int where 2 <= it <= 5

data RuleSketch {
  first: Key,
  second: Key?,
  above: SmallLimit,
  split_keys: List<Key>,
  max_block_size: SmallLimit?,
}

fn rule_of(sketch: RuleSketch) -> Rule {
  var rule = Rule { keys: [sketch.first.name], max_block_size: sketch.max_block_size }
  if sketch.second is some(second) { rule.keys.push(second.name) }
  if not sketch.split_keys.is_empty() {
    rule.split = Split { above: sketch.above, keys: sketch.split_keys.map(key => key.name) }
  }

  rule
}

test "a plan gives just the pairs that its rules describe, if they fit the budget" (
  rows: Rows,
  sketches: List<RuleSketch>,
  picks: List<(u8, u8)>,
) {
  expect_rules_followed(model.records_of(rows), sketches, picks)
}

test "the same is true of records that have sources" (
  rows: Rows,
  sources: [Value; 24],
  sketches: List<RuleSketch>,
  picks: List<(u8, u8)>,
) {
  expect_rules_followed(model.records_of(rows, sources[..rows.size]), sketches, picks)
}

fn expect_rules_followed(records: Records, sketches: [RuleSketch], picks: [(u8, u8)]) {
  table = records.table()
  known = model.matches_of(picks, records.count)
  rules = sketches.map(rule_of)
  needed = model.pairs_made_by(records, rules).size

  plan = Plan.from_rules(table, known, needed, rules)
  expect plan.rules == rules
  model.expect_sound(plan, records, known, needed)
  if needed > 0 {
    expect Plan.from_rules(table, known, needed - 1, rules) fails :over_budget(_)
  }
}

const by_a: List<Rule> = [Rule { keys: ["a"] }]

test "an oversized block is split key by key, and what's left is cut" {
  rows: List<Row> = [
    // These are few enough after b, so c doesn't part them.
    [:x, :x, :x],
    [:x, :x, :y],
    // These need c.
    [:x, :y, :x],
    [:x, :y, :y],
    [:x, :y, :x],
    // No key tells these apart.
    [:x, :z, :z],
    [:x, :z, :z],
    [:x, :z, :z],
    [:x, :z, :z],
    // These drop out.
    [:x, :absent, :x],
    [:x, :absent, :x],
    // This block was never oversized.
    [:y, :absent, :x],
    [:y, :z, :y],
  ]

  rule = Rule { keys: ["a"], split: Split { above: 2, keys: ["b", "c"] }, max_block_size: 2 }
  plan = Plan.from_rules(model.records_of(rows).table(), [], 100, [rule])
  expect plan.pairs().list() == pairs_of([(0, 1), (2, 4), (5, 6), (7, 8), (11, 12)])
}

test "a known match counts once, whichever way round it's given" {
  table = table_of([("a", "x y x"), ("b", "x x x"), ("c", "x x x")])
  known = pairs_of([(2, 1), (2, 0), (1, 2)])
  plan = Plan.from_rules(table, known, 1, by_a)
  expect plan.known_count == 2 and plan.missed == [Pair { first: 1, second: 2 }]
}

test "a known match has to name two records that exist" {
  table = table_of([("a", "x x"), ("b", "x x"), ("c", "x x")])
  outside = each(Pair { first: 0, second: 2 }, Pair { first: 2, second: 0 })
  expect Plan.from_rules(table, [outside], 1, by_a) fails :no_such_record(_)
  expect Plan.from_rules(table, [Pair { first: 1, second: 1 }], 1, by_a) fails :self_match(1)
}

test "a rule has to name keys that exist, even if no block needs splitting" {
  rule =
    each(Rule { keys: ["a", "d"] }, Rule { keys: ["a"], split: Split { above: 9, keys: ["d"] } })

  table = table_of([("a", ""), ("b", ""), ("c", "")])
  expect Plan.from_rules(table, [], 0, [rule]) fails :no_such_key("d")
}
