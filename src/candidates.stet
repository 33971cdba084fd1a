// Lists the rules that a plan could use, with what each would find and cost.
import bitset { BitSet }
import ./blocks { Blocks }
import ./combinations { Combination }
import ./goal { Goal, is_under }
import ./keys { Column }
import ./matches
import ./pairs { Pair }
import ./rules { BlockSize, Rule, Split }
import ./sources { Sources }
import ./splits

// A rule that fits the budget by itself and finds at least one known match.
internal data Candidate {
  rule: Rule,
  pair_count: Int,
  // Positions in the list of known matches.
  found: BitSet,
  // Some of its pairs, from which its overlap with other rules is estimated.
  sample: List<Pair>,
}

internal fn Candidate.new(
  take rule: Rule,
  blocks: Blocks,
  take found: BitSet,
  sources: Sources,
) -> Candidate {
  sample = blocks.sample(sample_size, sources)
  Candidate { rule, pair_count: blocks.pair_count(sources), found, sample }
}

// How many known matches it finds that aren't among these.
internal fn Candidate.gain(self, found: BitSet) -> Int {
  @found.count() - @found.count_shared(found)
}

internal spec fn are_allowed(candidates: [Candidate], goal: Goal) -> Bool {
  every candidate in candidates { goal.allows(candidate.rule) }
}

// This usually estimates an overlap to within about 3% of the rule's pairs, which may be far more
// than is left of the budget.
const sample_size = 256

// A block of up to 8 is cheap and may well be all duplicates, so splitting it fits the known
// matches at the cost of unknown ones. A lower limit is tried only if the one before it is over the
// budget, and loosening later raises a split back through these limits if it can.
internal const lowest_limits: List<BlockSize> = [8, 4, 2]

// Returns the candidates with the simplest first, so that those win ties.
internal fn list(goal: Goal) -> List<Candidate> {
  claim are_allowed(result, goal)

  var candidates = combinations.collect(goal, goal.known, add_combination)
  candidates.sort_by(candidate => complexity(candidate.rule))
  candidates
}

fn complexity(rule: Rule) -> (Bool, Int, Int) {
  split_count = rule.split?.keys.size else 0
  (rule.max_block_size is not none, rule.keys.size + split_count, split_count)
}

// Adds the rules that have a combination's keys, and returns whether more keys are worth trying.
fn add_combination(
  goal: Goal,
  combination: Combination,
  shorter: Combination,
  edit candidates: List<Candidate>,
) -> Bool {
  proved require combination.is_allowed(goal) and are_allowed(candidates, goal)
  claim are_allowed(candidates, goal)

  // A key that changes no pair would only make the rule longer.
  sources = goal.table.sources
  if not shorter.keys.is_empty()
      and combination.blocks.pair_count(sources) == shorter.blocks.pair_count(sources) {
    return false
  }

  for lowest in lowest_limits {
    if add_limits(goal, combination.keys, combination.blocks, lowest, edit candidates) { break }
  }

  true
}

// Adds the rules that have these keys, with ever higher limits on their blocks until one costs too
// much. A higher limit is only worth offering if it finds a match that the last one didn't. Returns
// false if even the lowest costs too much.
fn add_limits(
  goal: Goal,
  keys: [Text],
  blocks: Blocks,
  lowest: BlockSize,
  edit candidates: List<Candidate>,
) -> Bool {
  proved require every name in keys { goal.table.has_key(name) }
  proved require keys.size <= goal.options.max_keys_per_rule
  proved require are_allowed(candidates, goal)
  claim are_allowed(candidates, goal)

  limits = limits_to_try(lowest, blocks.largest(), goal.options.max_block_size)
  order = if limits[0] is some(limit) { splits.choose_order(goal, blocks, limit) } else { [] }
  var last_found = BitSet.new()
  for at, limit in limits {
    (rule, parts) = subdivide(goal, keys, blocks, order, limit)
    if parts.pair_count(goal.table.sources) > goal.budget { return at > 0 }

    found = matches.found_in(parts, goal.known, goal.table.record_count)
    if last_found.has_all(found) { continue }

    last_found = found
    candidates.push(Candidate.new(rule, parts, found, goal.table.sources))
  }

  true
}

// Returns rising limits that each make some block oversized, and last the caller's own.
fn limits_to_try(lowest: BlockSize, largest_block: Size, ceiling: BlockSize?) -> List<BlockSize?> {
  claim every each in result { is_under(each, ceiling) }

  var limits = List<BlockSize?>(), limit = lowest
  while limit < min(largest_block, ceiling else largest_block) {
    limits.push(limit)
    limit *= 2
  }

  limits + [ceiling]
}

// Returns a rule that brings the blocks of `keys` within a limit, and the blocks that it makes. The
// rule has only the steps that were needed, apart from the caller's ceiling.
fn subdivide(
  goal: Goal,
  keys: [Text],
  blocks: Blocks,
  order: [read Column],
  limit: BlockSize?,
) -> (Rule, Blocks) {
  proved require every name in keys { goal.table.has_key(name) }
  proved require keys.size <= goal.options.max_keys_per_rule
  proved require every column in order { goal.table.has_key(column.name) }
  proved require is_under(limit, goal.options.max_block_size)
  claim goal.allows(result.0)

  var rule = Rule { keys, max_block_size: goal.options.max_block_size }
  above = limit else return (rule, blocks)

  var parts = copy blocks, split_keys = List<Text>()
  for column in order {
    if parts.largest() <= above { break }
    parts = parts.split(column, above)
    split_keys.push(column.name)
  }

  if not split_keys.is_empty() { rule.split = Split { above, keys: split_keys } }
  if parts.largest() <= above { return (rule, parts) }

  rule.max_block_size = above
  (rule, parts.cut(above, goal.table.sources))
}
