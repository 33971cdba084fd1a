// Finds the simple rules that would add a known match to a plan. README.md lists them, and promises
// that a plan with room for another rule has none left.
//
// `candidates` offers one way to subdivide each combination's blocks, chosen as if it had the
// budget to itself. Another way may fit beside the other rules, or keep a match that it loses.
import bitset { BitSet }
import ./blocks { Blocks }
import ./candidates { Candidate, are_allowed }
import ./combinations { Combination }
import ./goal { Goal }
import ./keys { missing }
import ./matches
import ./pairs { Pair }
import ./rules { BlockSize, Rule, Split }
import ./selection { Selection }

// The limits at which a simple rule cuts or splits one key's blocks, lowest first. README.md
// promises these.
const simple_limits: List<BlockSize> = [2, 4, 8]

// Returns the simple rules that fit beside a selection, and find a known match that it misses. It
// leaves out those that subdivide no block, since `candidates` has a rule that finds as much in no
// other pairs.
internal fn useful_rules(selection: Selection, goal: Goal) -> List<Candidate> {
  claim are_allowed(result, goal)

  missed = selection.found().complement(goal.known.size).iter().map(at => goal.known[at])
  var useful = List<Candidate>()
  if goal.options.max_block_size is not none {
    useful = combinations.collect(goal, missed, (same_goal, combination, _, edit offered) => {
      offer_cut_at_ceiling(selection, same_goal, combination, edit offered)
    })
  }

  everyone = Blocks.of_all(goal.table.record_count)
  for column in goal.table.columns {
    at_stake = matches.agreeing(column, missed)
    if at_stake.is_empty() { continue }

    offer_subdivisions(selection, goal, column.name, everyone.split(column), at_stake, edit useful)
  }

  useful
}

// Offers the rule that cuts a combination's blocks at the ceiling. It returns false if they're all
// under it, as those of a longer combination will be too.
fn offer_cut_at_ceiling(
  selection: Selection,
  goal: Goal,
  combination: Combination,
  edit useful: List<Candidate>,
) -> Bool {
  proved require combination.is_allowed(goal) and are_allowed(useful, goal)
  claim are_allowed(useful, goal)

  ceiling = goal.options.max_block_size else return false
  if combination.blocks.largest() <= ceiling { return false }

  rule = Rule { keys: combination.keys, max_block_size: ceiling }
  _ = offer(selection, goal, rule, combination.blocks, combination.at_stake, edit useful)
  true
}

// Offers the rules that cut one key's blocks at a low limit, or split them by one other key.
fn offer_subdivisions(
  selection: Selection,
  goal: Goal,
  key: Text,
  blocks: Blocks,
  at_stake: [Pair],
  edit useful: List<Candidate>,
) {
  proved require goal.table.has_key(key) and are_allowed(useful, goal)
  claim are_allowed(useful, goal)

  ceiling = goal.options.max_block_size

  // A split has all the pairs that it has at a lower limit, so once it's too dear it stays so.
  var too_dear = BitSet.new()
  for limit in simple_limits {
    oversized = blocks.larger_than(limit)
    if limit > (ceiling else limit) or oversized.count() == 0 { return }

    cut = Rule { keys: [key], max_block_size: limit }
    _ = offer(selection, goal, cut, blocks, at_stake, edit useful)

    are_all_oversized =
      matches.found_in(oversized, at_stake, goal.table.record_count).count() == at_stake.size

    for at, other in goal.table.columns {
      if other.name == key or too_dear.has(at) { continue }

      // A split keeps a match only if its block is small enough to be left alone, or its records
      // agree on the other key. If it can keep none, its blocks aren't worth the time to form.
      if are_all_oversized and matches.agreeing(other, at_stake).is_empty() { continue }

      // A key that all of their records lack wouldn't subdivide the blocks, but skip them.
      if oversized.members.all(record => other.codes[record] == missing) { continue }

      split = Split { above: limit, keys: [other.name] }
      rule = Rule { keys: [key], split, max_block_size: ceiling }
      verdict = offer(selection, goal, rule, blocks.split(other, limit), at_stake, edit useful)
      if verdict is :too_dear { too_dear.add(at) }
    }
  }
}

type Verdict = useful | finds_nothing | too_dear

// Adds a rule to `useful` if it fits, and finds one of the matches that are at stake. `uncut` are
// its blocks before any cut.
fn offer(
  selection: Selection,
  goal: Goal,
  rule: Rule,
  uncut: Blocks,
  at_stake: [Pair],
  edit useful: List<Candidate>,
) -> Verdict {
  proved require goal.allows(rule) and are_allowed(useful, goal)
  claim are_allowed(useful, goal)

  table = goal.table
  blocks = if rule.max_block_size is some(limit) { uncut.cut(limit, table.sources) } else { uncut }
  pair_count = blocks.pair_count(table.sources)
  if pair_count > goal.budget { return :too_dear }
  if matches.found_in(blocks, at_stake, table.record_count).is_empty() { return :finds_nothing }

  spare = goal.budget - selection.pair_count
  if pair_count > spare and selection.set.count_new(blocks, spare) is none { return :too_dear }

  found = matches.found_in(blocks, goal.known, table.record_count)
  useful.push(Candidate.new(rule, blocks, found, table.sources))
  :useful
}
