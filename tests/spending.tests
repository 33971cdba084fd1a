// What a learned plan has to do with the budget that it has left. Other plans are tried with
// `Plan.from_rules`, whose counts and misses are proved, and which doesn't use the learner.
import blocking { KeyTable, Options, Pair, Plan, Rule, Split }

// What a plan was learned from. `key_names` are the table's keys.
pub data Request {
  table: KeyTable,
  key_names: List<Text>,
  known: List<Pair>,
  budget: Size,
  options: Options,
}

pub fn Request.learn(self) -> Plan { Plan.learn(@table, @known, @budget, @options) }

// Returns none if the rules are over the budget.
fn Request.plan_of(self, rules: [Rule]) -> Plan? {
  Plan.from_rules(@table, @known, @budget, rules) catch :over_budget(_) { none }
}

// The rules that only combine keys, as far as the options allow.
fn Request.plain_rules(self) -> List<Rule> {
  var combinations: List<List<Text>> = [[]]
  for name in @key_names {
    short = combinations.filter(keys => keys.size < @options.max_keys_per_rule)
    combinations.append(short.map(keys => keys + [name]))
  }

  combinations[1..].map(keys => Rule { keys }).filter(rule => @is_under_ceiling(rule))
}

fn Request.is_under_ceiling(self, rule: Rule) -> Bool {
  cut = Rule { ..rule, max_block_size: @options.max_block_size }
  Plan.from_rules(@table, [], Size.largest(), [cut]).summaries[0].blocks_cut == 0
}

// No combination of keys finds more than the plan does, either in its place or, if the plan may
// have another rule, beside it.
pub fn Request.expect_no_match_within_reach(self, plan: Plan) {
  for rule in @plain_rules() {
    if @plan_of([rule]) is some(alone) { expect alone.missed.size >= plan.missed.size }
    if plan.rules.size < @options.max_rules and @plan_of(plan.rules + [rule]) is some(longer) {
      expect longer.missed == plan.missed
    }
  }
}

// The rule at `at` cuts a block of this size only if its limit can't be raised to keep it whole.
pub fn Request.expect_no_needless_cut(self, plan: Plan, at: Size, size: Size) {
  rule = plan.rules[at]
  limit = rule.max_block_size else return
  if limit < size <= (@options.max_block_size else size) {
    @expect_out_of_reach(plan, at, Rule { ..rule, max_block_size: size })
  }
}

// The rule at `at` splits blocks of up to 8 only if its limits can't be raised to 4 or to 8.
pub fn Request.expect_no_needless_split(self, plan: Plan, at: Size) {
  split = plan.rules[at].split else return
  for usual in [4, 8] {
    above = min(usual, @options.max_block_size else usual)
    if above <= split.above { continue }

    var raised = Rule { ..plan.rules[at], split: Split { ..split, above } }
    if raised.max_block_size is some(limit) and limit < above { raised.max_block_size = above }
    @expect_out_of_reach(plan, at, raised)
  }
}

// With this rule in place of the one at `at`, the plan would pass the budget or lose a known match.
fn Request.expect_out_of_reach(self, plan: Plan, at: Size, rule: Rule) {
  var rules = copy plan.rules
  rules[at] = rule
  if @plan_of(rules) is some(looser) { expect looser.missed.any(pair => not plan.missed.has(pair)) }
}
