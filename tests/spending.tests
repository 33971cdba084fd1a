// What a learned plan has to do with the budget that it has left. Other plans are tried with
// `Plan.from_rules`, whose counts and misses are proved, and which doesn't use the learner.
import blocking { KeyTable, Options, Pair, Plan, Rule }

// What a plan was learned from. `key_names` are the table's keys.
pub data Request {
  table: KeyTable,
  key_names: List<Text>,
  known: List<Pair>,
  budget: Size,
  options: Options,
}

pub fn Request.learn(self) -> Plan { Plan.learn(@table, @known, @budget, @options) }

// Returns none if the rules are over the budget.
fn Request.plan_of(self, rules: [Rule]) -> Plan? {
  Plan.from_rules(@table, @known, @budget, rules) catch :over_budget(_) { none }
}

// The rules that only combine keys, as far as the options allow.
fn Request.plain_rules(self) -> List<Rule> {
  var combinations: List<List<Text>> = [[]]
  for name in @key_names {
    short = combinations.filter(keys => keys.size < @options.max_keys_per_rule)
    combinations.append(short.map(keys => keys + [name]))
  }

  combinations[1..].map(keys => Rule { keys }).filter(rule => @is_under_ceiling(rule))
}

fn Request.is_under_ceiling(self, rule: Rule) -> Bool {
  cut = Rule { ..rule, max_block_size: @options.max_block_size }
  Plan.from_rules(@table, [], Size.largest(), [cut]).summaries[0].blocks_cut == 0
}

// No combination of keys finds more than the plan does, either in its place or, if the plan may
// have another rule, beside it.
pub fn Request.expect_no_match_within_reach(self, plan: Plan) {
  for rule in @plain_rules() {
    if @plan_of([rule]) is some(alone) { expect alone.missed.size >= plan.missed.size }
    if plan.rules.size < @options.max_rules and @plan_of(plan.rules + [rule]) is some(longer) {
      expect longer.missed == plan.missed
    }
  }
}

// The rule at `at` cuts a block of this size only if raising its limit to keep the block whole
// would pass the ceiling or the budget, or lose a known match.
pub fn Request.expect_no_needless_cut(self, plan: Plan, at: Size, size: Size) {
  limit = plan.rules[at].max_block_size else return
  if size <= limit or size > (@options.max_block_size else size) { return }

  var rules = copy plan.rules
  rules[at].max_block_size = size
  if @plan_of(rules) is some(looser) { expect looser.missed.any(pair => not plan.missed.has(pair)) }
}
