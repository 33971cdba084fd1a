// Learns plans for tables that are large enough to split blocks at 8, 16 and above, and to cut the
// blocks of several rules. Generated lists are too short for that, so a case is made from a seed.
import blocking { Options, Pair, Plan, Rule }
import random
import ./budget_checks { Request }
import ./model { Value }

const key_count = 6

type Row = [Value; key_count]

fn request_of(seed: u64) -> Request {
  var rng = random.new(seed), rows = List<Row>(), known = List<Pair>()
  size = 40 + rng.below(100)
  percent_missing = 10 + rng.below(70)
  while rows.size < size {
    // Most originals have a copy or two, and some have a crowd that no key can tell apart.
    original = new_row(edit rng, percent_missing)
    is_crowd = rng.below(8) == 0
    start = rows.size
    rows.push(original)
    for _ in 0..if is_crowd { 8 + rng.below(30) } else { rng.below(3) } {
      if rng.below(if is_crowd { 12 } else { 2 }) == 0 {
        known.push(Pair { first: rows.size, second: rows.size - 1 })
      }

      var entry = original
      if not is_crowd {
        entry[rng.below(key_count)] = new_value(edit rng, percent_missing)
      }

      rows.push(entry)
    }

    // A few matches have nothing to do with the keys.
    if start > 0 and (known.is_empty() or rng.below(20) == 0) {
      known.push(Pair { first: rng.below(start), second: start })
    }
  }

  options = Options {
    max_rules: 1 + rng.below(8),
    max_keys_per_rule: 1 + rng.below(3),
    max_block_size: if rng.below(3) == 0 { 2 + rng.below(40) } else { none },
  }

  Request.new(model.records_of(rows), known, rng.below(250 << rng.below(5)), options)
}

// The same records, as two lists, as new records among old ones, or from a jumble of sources.
fn request_with_sources(seed: u64) -> Request {
  request = request_of(seed)
  var records = copy request.records, rng = random.new(~seed)
  layout = rng.below(4)
  boundary = rng.below(records.count)
  for record in 0..records.count {
    records.sources.push(match layout {
      0 => if record < boundary or rng.below(4) == 0 { "y" } else { "x" }
      1 => if rng.below(6) == 0 { none } else { "x" }
      2 => if rng.below(2) == 0 { "x" } else { "y" }
      else => model.text_of(new_value(edit rng, 30))
    })
  }

  // There are fewer pairs to pay for.
  Request.new(records, request.known, request.budget / (1 + rng.below(4)), request.options)
}

fn new_row(edit rng: random.Rng, percent_missing: Int) -> Row {
  var row: Row = [:absent; key_count]
  for edit value in row { value = new_value(edit rng, percent_missing) }
  row
}

// Some values are much commoner than others, as surnames are.
const values: List<Value> = [:x, :x, :x, :x, :y, :y, :z]

fn new_value(edit rng: random.Rng, percent_missing: Int) -> Value {
  if rng.below(100) >= percent_missing { return values[rng.below(values.size)] }
  if rng.below(2) == 0 { :absent } else { :blank }
}

fn Request.found_by(self, rules: [Rule]) -> Int {
  @known.count(
    pair => @is_findable(pair)
      and rules.any(rule => model.block_of(@records, rule, pair.first).has(pair.second))
  )
}

fn Request.is_findable(self, pair: Pair) -> Bool {
  not model.have_same_source(@records, pair.first, pair.second)
}

fn Request.expect_good(self, plan: Plan) {
  model.expect_sound(plan, @records, @known, @budget)
  expect plan.rules.size <= @options.max_rules
  for at, rule in plan.rules {
    expect rule.keys.size <= @options.max_keys_per_rule
    if @options.max_block_size is some(ceiling) {
      for record in 0..@records.count {
        expect model.block_of(@records, rule, record).size <= ceiling
      }
    }

    // Every rule earns its place.
    others = plan.rules[..at] + plan.rules[at + 1..]
    expect @found_by(others) < @found_by(plan.rules)

    // Blocks are cut only if the budget or the ceiling calls for it.
    if plan.summaries[at].blocks_cut > 0 and @options.max_block_size is none {
      whole = Rule { ..rule, max_block_size: none }
      expect model.pairs_made_by(@records, others + [whole]).size > @budget
    }
  }
}

test "a plan for a crowded table is sound, within its limits, and the same each time" (seed: u64) {
  set_time_limit(120s)
  request = request_of(seed)
  plan = request.learn()
  request.expect_good(plan)
  expect request.learn().rules == plan.rules
}

test "a plan for records with sources is sound, and owes nothing to matches within one" (
  seed: u64,
) {
  set_time_limit(120s)
  request = request_with_sources(seed)
  plan = request.learn()
  request.expect_good(plan)
  findable = request.known.filter(pair => request.is_findable(pair))
  expect plan.rules
    == if findable.is_empty() { [] } else { Request { ..request, known: findable }.learn().rules }
}

fn expect_well_spent(request: Request) {
  plan = request.learn()
  request.expect_no_match_within_reach(plan)
  for at, rule in plan.rules {
    request.expect_no_needless_split(plan, at)
    sizes = List.filled_by(
      request.records.count,
      record => model.uncut_block_of(request.records, rule, record).size,
    )

    for size in Set.of(sizes) { request.expect_no_needless_cut(plan, at, size) }
  }
}

test "a plan for a crowded table makes good use of its budget" (seed: u64) {
  set_time_limit(120s)
  expect_well_spent(request_of(seed))
}

test "a plan for records with sources makes good use of its budget" (seed: u64) {
  set_time_limit(120s)
  expect_well_spent(request_with_sources(seed))
}

// Few cases call for these, so generated ones would seldom try them.
test "the budget is well spent in the rarer cases too" {
  set_time_limit(120s)
  for seed in 120..300 { expect_well_spent(request_of(u64(seed))) }

  // The greedy search stops at four rules, though a fifth fits.
  expect_well_spent(request_of(1617))
}

// Without this, a change to the cases could leave the test above with only easy ones.
test "crowded tables call for many rules that overlap, splits at each size, and several cuts" {
  set_time_limit(120s)
  var plans = List<Plan>()
  for seed in 0..24 {
    request = request_of(u64(seed))
    plan = request.learn()
    request.expect_good(plan)
    plans.push(plan)
  }

  expect plans.any(plan => plan.rules.size > 5) and plans.any(plan => plan.pair_count > 1000)
  expect plans.any(plan => plan.summaries.count(summary => summary.blocks_cut > 0) >= 3)
  expect plans.count(plan => plan.summaries.sum(summary => summary.pair_count) > plan.pair_count)
    >= 10
  for size in [4, 8, 16, 32] {
    expect plans.any(
      plan => plan.rules.any(rule => rule.split is some(split) and split.above == size)
    )
  }
}

test "tables with sources call for splits and cuts too, and have matches within a source" {
  set_time_limit(120s)
  var plans = List<Plan>()
  for seed in 0..60 {
    request = request_with_sources(u64(seed))
    expect_well_spent(request)
    plans.push(request.learn())
  }

  expect plans.count(plan => plan.rules.size >= 3) >= 10
  expect plans.count(plan => plan.rules.any(rule => rule.split is not none)) >= 10
  expect plans.count(plan => plan.summaries.any(summary => summary.blocks_cut > 0)) >= 10
  expect plans.count(plan => "{plan}".contains("both from")) >= 10
}
