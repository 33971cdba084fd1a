// Learns plans for tables that are large enough to split blocks at 8, 16 and above, and to cut the
// blocks of several rules. Generated lists are too short for that, so a case is made from a seed.
import blocking { Options, Pair, Plan, Rule }
import random
import ./model { Value }
import ./budget_checks { Request }

const key_count = 6

type Record = [Value; key_count]

data Case {
  records: List<Record>,
  known: List<Pair>,
  budget: Size,
  options: Options,
  sources: List<Value> = [],
}

fn case_of(seed: u64) -> Case {
  var rng = random.new(seed), records = List<Record>(), known = List<Pair>()
  size = 40 + rng.below(100)
  percent_missing = 10 + rng.below(70)
  while records.size < size {
    // Most originals have a copy or two, and some have a crowd that no key can tell apart.
    original = new_record(edit rng, percent_missing)
    is_crowd = rng.below(8) == 0
    start = records.size
    records.push(original)
    for _ in 0..if is_crowd { 8 + rng.below(30) } else { rng.below(3) } {
      if rng.below(if is_crowd { 12 } else { 2 }) == 0 {
        known.push(Pair { first: records.size, second: records.size - 1 })
      }

      var entry = original
      if not is_crowd {
        entry[rng.below(key_count)] = new_value(edit rng, percent_missing)
      }

      records.push(entry)
    }

    // A few matches have nothing to do with the keys.
    if start > 0 and (known.is_empty() or rng.below(20) == 0) {
      known.push(Pair { first: rng.below(start), second: start })
    }
  }

  options = Options {
    max_rules: 1 + rng.below(8),
    max_keys_per_rule: 1 + rng.below(3),
    max_block_size: if rng.below(3) == 0 { 2 + rng.below(40) } else { none },
  }

  Case { records, known, budget: rng.below(250 << rng.below(5)), options }
}

// The same records, as two lists, as new records among old ones, or from a jumble of sources.
fn case_with_sources(seed: u64) -> Case {
  var case = case_of(seed), rng = random.new(~seed)
  layout = rng.below(4)
  boundary = rng.below(case.records.size)
  for record in 0..case.records.size {
    case.sources.push(match layout {
      0 => if record < boundary or rng.below(4) == 0 { :y } else { :x }
      1 => if rng.below(6) == 0 { :absent } else { :x }
      2 => if rng.below(2) == 0 { :x } else { :y }
      else => new_value(edit rng, 30)
    })
  }

  // There are fewer pairs to pay for.
  case.budget /= 1 + rng.below(4)
  case
}

fn new_record(edit rng: random.Rng, percent_missing: Int) -> Record {
  var record: Record = [:absent; key_count]
  for edit value in record { value = new_value(edit rng, percent_missing) }
  record
}

// Some values are much commoner than others, as surnames are.
const values: List<Value> = [:x, :x, :x, :x, :y, :y, :z]

fn new_value(edit rng: random.Rng, percent_missing: Int) -> Value {
  if rng.below(100) >= percent_missing { return values[rng.below(values.size)] }
  if rng.below(2) == 0 { :absent } else { :blank }
}

fn Case.request(self) -> Request {
  var keys = Map<Text, List<Text>>()
  for key, name in model.key_names {
    keys[name] = @records.map(record => model.text_of(record[key]) else "")
  }

  Request {
    table: model.table_of(@records, @sources),
    keys,
    known: @known,
    budget: @budget,
    options: @options,
  }
}

fn Case.learn(self) -> Plan { @request().learn() }

fn Case.found_by(self, rules: [Rule]) -> Int {
  @known.count(
    pair => @is_findable(pair)
      and rules.any(rule => model.block_of(@records, rule, pair.first, @sources).has(pair.second))
  )
}

fn Case.is_findable(self, pair: Pair) -> Bool {
  not model.have_same_source(@sources, pair.first, pair.second)
}

fn Case.expect_good(self, plan: Plan) {
  model.expect_sound(plan, @records, @known, @budget, @sources)
  expect plan.rules.size <= @options.max_rules
  for at, rule in plan.rules {
    expect rule.keys.size <= @options.max_keys_per_rule
    if @options.max_block_size is some(ceiling) {
      for record in 0..@records.size {
        expect model.block_of(@records, rule, record, @sources).size <= ceiling
      }
    }

    // Every rule earns its place.
    others = plan.rules[..at] + plan.rules[at + 1..]
    expect @found_by(others) < @found_by(plan.rules)

    // Blocks are cut only if the budget or the ceiling calls for it.
    if plan.summaries[at].blocks_cut > 0 and @options.max_block_size is none {
      whole = Rule { ..rule, max_block_size: none }
      expect model.pairs_of(@records, others + [whole], @sources).size > @budget
    }
  }
}

test "a plan for a crowded table is sound, within its limits, and the same each time" (seed: u64) {
  set_time_limit(120s)
  case = case_of(seed)
  plan = case.learn()
  case.expect_good(plan)
  expect case.learn().rules == plan.rules
}

test "a plan for records with sources is sound, and owes nothing to matches within one" (
  seed: u64,
) {
  set_time_limit(120s)
  case = case_with_sources(seed)
  plan = case.learn()
  case.expect_good(plan)
  findable = case.known.filter(pair => case.is_findable(pair))
  expect plan.rules
    == if findable.is_empty() { [] } else { Case { ..case, known: findable }.learn().rules }
}

fn expect_well_spent(case: Case) {
  request = case.request()
  plan = request.learn()
  request.expect_no_match_within_reach(plan)
  for at, rule in plan.rules {
    request.expect_no_needless_split(plan, at)
    sizes = List.filled_by(
      case.records.size,
      record => model.uncut_block_of(case.records, rule, record).size,
    )

    for size in Set.of(sizes) { request.expect_no_needless_cut(plan, at, size) }
  }
}

test "a plan for a crowded table makes good use of its budget" (seed: u64) {
  set_time_limit(120s)
  expect_well_spent(case_of(seed))
}

test "a plan for records with sources makes good use of its budget" (seed: u64) {
  set_time_limit(120s)
  expect_well_spent(case_with_sources(seed))
}

// Few cases call for these, so generated ones would seldom try them.
test "the budget is well spent in the rarer cases too" {
  set_time_limit(120s)
  for seed in 120..300 { expect_well_spent(case_of(u64(seed))) }

  // The greedy search stops at four rules, though a fifth fits.
  expect_well_spent(case_of(1617))
}

// Without this, a change to the cases could leave the test above with only easy ones.
test "crowded tables call for many rules that overlap, splits at each size, and several cuts" {
  set_time_limit(120s)
  var plans = List<Plan>()
  for seed in 0..24 {
    case = case_of(u64(seed))
    plan = case.learn()
    case.expect_good(plan)
    plans.push(plan)
  }

  expect plans.any(plan => plan.rules.size > 5) and plans.any(plan => plan.pair_count > 1000)
  expect plans.any(plan => plan.summaries.count(summary => summary.blocks_cut > 0) >= 3)
  expect plans.count(plan => plan.summaries.sum(summary => summary.pair_count) > plan.pair_count)
    >= 10
  for size in [4, 8, 16, 32] {
    expect plans.any(
      plan => plan.rules.any(rule => rule.split is some(split) and split.above == size)
    )
  }
}

test "tables with sources call for splits and cuts too, and have matches within a source" {
  set_time_limit(120s)
  var plans = List<Plan>()
  for seed in 0..60 {
    case = case_with_sources(u64(seed))
    expect_well_spent(case)
    plans.push(case.learn())
  }

  expect plans.count(plan => plan.rules.size >= 3) >= 10
  expect plans.count(plan => plan.rules.any(rule => rule.split is not none)) >= 10
  expect plans.count(plan => plan.summaries.any(summary => summary.blocks_cut > 0)) >= 10
  expect plans.count(plan => "{plan}".contains("both from")) >= 10
}
