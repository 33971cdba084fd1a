// What the learner is asked for.
import ./keys { KeyTable }
import ./meaning { has_keys_of }
import ./pairs { Pair }
import ./rules { BlockSize, Rule }

pub type Count = Size where it >= 1

pub data Options {
  // The most rules that the plan may have.
  max_rules: Count = 5,
  // The most keys that a rule may combine. Every such combination is tried, so with many keys this
  // decides how long learning takes.
  max_keys_per_rule: Count = 3,
  // No block may be larger than this. Whether or not it's set, a rule gets a lower limit of its own
  // if that makes better use of the budget.
  max_block_size: BlockSize? = none,
}

// Whether a rule has few enough keys, and cuts its blocks at the ceiling or below it.
pub spec fn Options.allows(self, rule: Rule) -> Bool {
  rule.keys.size <= @max_keys_per_rule and is_under(rule.max_block_size, @max_block_size)
}

pub spec fn is_under(limit: BlockSize?, ceiling: BlockSize?) -> Bool {
  highest = ceiling else return true
  limit is some(size) and size <= highest
}

// `known` has been normalized, and has no match within a source.
internal data Goal { table: read KeyTable, known: [Pair], budget: Size, options: Options }

internal spec fn Goal.allows(self, rule: Rule) -> Bool {
  has_keys_of(@table, rule) and @options.allows(rule)
}
