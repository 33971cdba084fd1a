// Checks of what a learned plan has to do with the budget that it has left, which crowds.tests,
// gaps.tests and overlaps.tests run on their generated cases. Other plans are tried with
// `Plan.from_rules`, whose counts and misses are proved, and which doesn't use the learner.
import blocking { KeyTable, Options, Pair, Plan, Rule, Split }
import ./model { is_missing }
import ./tables { Records }

// What a plan is learned from. `table` is built from `records`, and kept since the checks make many
// plans from it.
pub data Request {
  records: Records,
  table: KeyTable,
  known: List<Pair>,
  budget: Size,
  options: Options,
}

pub fn Request.new(
  take records: Records,
  take known: List<Pair>,
  budget: Size,
  options: Options,
) -> Request {
  table = records.table()
  Request { records, table, known, budget, options }
}

pub fn Request.learn(self) -> Plan { Plan.learn(@table, @known, @budget, @options) }

// Returns none if the rules are over the budget.
fn Request.plan_of(self, rules: [Rule]) -> Plan? {
  Plan.from_rules(@table, @known, @budget, rules) catch :over_budget(_) { none }
}

// The rules that only combine keys, as far as the options allow.
fn Request.plain_rules(self) -> List<Rule> {
  var combinations: List<List<Text>> = [[]]
  for name, _ in @records.keys {
    short = combinations.filter(keys => keys.size < @options.max_keys_per_rule)
    combinations.append(short.map(keys => keys + [name]))
  }

  combinations[1..].map(keys => Rule { keys })
}

// The rules that README.md calls simple.
fn Request.simple_rules(self) -> List<Rule> {
  ceiling = @options.max_block_size
  var rules = @plain_rules().map(rule => Rule { ..rule, max_block_size: ceiling })
  for limit in [2, 4, 8] {
    if limit > (ceiling else limit) { continue }

    for name, _ in @records.keys {
      rules.push(Rule { keys: [name], max_block_size: limit })
      for other, _ in @records.keys {
        if other == name or @only_skips_blocks(name, limit, other) { continue }

        split = Split { above: limit, keys: [other] }
        rules.push(Rule { keys: [name], split, max_block_size: ceiling })
      }
    }
  }

  rules
}

// Whether every record in one key's blocks of more than `limit` lacks the other key.
fn Request.only_skips_blocks(self, name: Text, limit: Int, other: Text) -> Bool {
  values = @records.keys[name]
  for record, value in values {
    if is_missing(value) or is_missing(@records.keys[other][record]) { continue }
    if values.count(each => each == value) > limit { return false }
  }

  true
}

fn Request.is_under_ceiling(self, rule: Rule) -> Bool {
  cut = Rule { ..rule, max_block_size: @options.max_block_size }
  Plan.from_rules(@table, [], Size.largest(), [cut]).summaries[0].blocks_cut == 0
}

// No combination of keys that's under the ceiling finds more in the plan's place. If the plan may
// have another rule, no simple rule finds more beside it.
pub fn Request.expect_no_match_within_reach(self, plan: Plan) {
  for rule in @plain_rules() {
    if @is_under_ceiling(rule) and @plan_of([rule]) is some(alone) {
      expect alone.missed.size >= plan.missed.size
    }
  }

  if plan.rules.size == @options.max_rules or plan.missed.is_empty() { return }

  helpful = @simple_rules().filter(rule => {
    @plan_of(plan.rules + [rule]) is some(longer) and longer.missed != plan.missed
  })

  expect helpful.map(rule => "{rule}").is_empty()
}

// The rule at `at` cuts a block of this size only if its limit can't be raised to keep it whole.
pub fn Request.expect_no_needless_cut(self, plan: Plan, at: Size, size: Size) {
  rule = plan.rules[at]
  limit = rule.max_block_size else return
  if limit < size <= (@options.max_block_size else size) {
    @expect_out_of_reach(plan, at, Rule { ..rule, max_block_size: size })
  }
}

// The rule at `at` splits blocks of up to 8 only if its limits can't be raised to 4 or to 8.
pub fn Request.expect_no_needless_split(self, plan: Plan, at: Size) {
  split = plan.rules[at].split else return
  for usual in [4, 8] {
    above = min(usual, @options.max_block_size else usual)
    if above <= split.above { continue }

    var raised = Rule { ..plan.rules[at], split: Split { ..split, above } }
    if raised.max_block_size is some(limit) and limit < above { raised.max_block_size = above }
    @expect_out_of_reach(plan, at, raised)
  }
}

// With this rule in place of the one at `at`, the plan would pass the budget or lose a known match.
fn Request.expect_out_of_reach(self, plan: Plan, at: Size, rule: Rule) {
  var rules = copy plan.rules
  rules[at] = rule
  if @plan_of(rules) is some(looser) { expect looser.missed.any(pair => not plan.missed.has(pair)) }
}
