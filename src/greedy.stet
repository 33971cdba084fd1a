// Chooses a few of the candidate rules.
//
// This is maximum coverage under a budget, which is NP-hard, so the choice is greedy: each step
// takes the rule that finds the most new matches for its price. Two things are scarce, the pairs in
// the budget and the places for rules, and it isn't known beforehand which will run out first. So a
// rule's price is its new pairs plus a fee for its place, and the search is run with a range of
// fees.
import ./candidates { Candidate, are_allowed }
import ./goal { Goal }
import ./selection { Selection }

// Returns the best selection that any of the fees leads to.
internal fn search(goal: Goal, choices: [Candidate]) -> Selection {
  proved require are_allowed(choices, goal)
  claim result.is_sound(goal)

  dearest = choices.map(candidate => candidate.pair_count).max() else 0

  // With a fee this high, matches alone decide, so the plan is no worse than the best single rule.
  var best = search_with_fee(goal, choices, F64(dearest) * F64(goal.known.size + 1))
  var fee = dearest
  while fee > 0 {
    selection = search_with_fee(goal, choices, F64(fee))
    if rank(selection) < rank(best) { best = selection }
    fee /= fee_step
  }

  best
}

const fee_step = 4

// Lower is better.
fn rank(selection: Selection) -> (Int, Int, Int) {
  (-selection.found().count(), selection.pair_count, selection.chosen.size)
}

fn search_with_fee(goal: Goal, choices: [Candidate], fee: F64) -> Selection {
  proved require are_allowed(choices, goal)
  claim result.is_sound(goal)

  var selection = Selection.new(goal), untried = List<read Candidate>()
  for candidate in choices { untried.push(candidate) }
  while selection.chosen.size < goal.options.max_rules {
    invariant every candidate in untried { goal.allows(candidate.rule) }
    decreases untried.size

    at = best_next(selection, untried, goal.budget, fee) else break
    if selection.add_if_affordable(untried.remove(at), goal) { selection.drop_redundant(goal) }
  }

  selection
}

// Returns the position of the candidate that's the best value, among those that seem affordable.
fn best_next(selection: Selection, untried: [read Candidate], budget: Size, fee: F64) -> Size? {
  found = selection.found()
  var best: Size? = none, best_value = 0.0
  for at, candidate in untried {
    gain = candidate.gain(found)
    if gain == 0 { continue }

    cost = selection.estimate_new_pairs(candidate)
    value = F64(gain) / (F64(cost) + fee)
    if cost <= budget - selection.pair_count and value > best_value {
      (best, best_value) = (at, value)
    }
  }

  best
}
