// Goes through the combinations of keys that bring some known matches together, and collects the
// candidates that its caller makes of them.
import ./blocks { Blocks }
import ./candidates { Candidate, are_allowed }
import ./goal { Goal }
import ./matches
import ./pairs { Pair }

// Some keys, the blocks that they make, and the matches at stake that agree on all of them.
internal data Combination { keys: List<Text>, blocks: Blocks, at_stake: List<Pair> }

internal spec fn Combination.is_allowed(self, goal: Goal) -> Bool {
  @keys.size <= goal.options.max_keys_per_rule and every name in @keys { goal.table.has_key(name) }
}

// Calls `offer` with each combination that the options allow and that finds a match at stake, and
// with the shorter one that it came from. `offer` adds any candidates to the list, and returns
// whether longer combinations are worth trying.
//
// It's passed the goal and the list, since a proof can't follow what it captures into a recursion.
internal fn collect(
  goal: Goal,
  at_stake: [Pair],
  offer: fn(Goal, Combination, Combination, edit List<Candidate>) -> Bool,
) -> List<Candidate> {
  claim are_allowed(result, goal)

  no_keys = Combination { keys: [], blocks: Blocks.of_all(goal.table.record_count), at_stake }
  var candidates = List<Candidate>()
  extend(goal, no_keys, 0, offer, edit candidates)
  candidates
}

// Offers the combinations of `shorter` with columns from `first_column` on.
fn extend(
  goal: Goal,
  shorter: Combination,
  first_column: Size,
  offer: fn(Goal, Combination, Combination, edit List<Candidate>) -> Bool,
  edit candidates: List<Candidate>,
) {
  proved require shorter.is_allowed(goal) and shorter.keys.size < goal.options.max_keys_per_rule
  proved require are_allowed(candidates, goal)
  claim are_allowed(candidates, goal)
  decreases goal.table.columns.size - first_column

  for at in first_column..goal.table.columns.size {
    column = goal.table.columns[at]

    // More keys can't bring a match back.
    at_stake = matches.agreeing(column, shorter.at_stake)
    if at_stake.is_empty() { continue }

    keys = shorter.keys + [column.name]
    longer = Combination { keys, blocks: shorter.blocks.split(column), at_stake }
    goes_on = offer(goal, longer, shorter, edit candidates)
    if goes_on and longer.keys.size < goal.options.max_keys_per_rule {
      // allow(deep-input): it goes one level deep for each key in a rule.
      extend(goal, longer, at + 1, offer, edit candidates)
    }
  }
}
