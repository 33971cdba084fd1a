// Learns a plan's rules. It lists the candidates, chooses among them greedily, and then spends the
// budget that's left.
import ./candidates
import ./goal { Goal }
import ./greedy
import ./meaning { described_pairs }
import ./rules { Rule }
import ./spending

// Returns rules that make at most the budget's number of pairs between them.
internal fn choose_rules(goal: Goal) -> List<Rule> {
  claim described_pairs(goal.table, result).size <= goal.budget
  claim every rule in result { goal.allows(rule) }
  claim result.size <= goal.options.max_rules

  choices = candidates.list(goal)
  selection = spending.spend_spare_budget(greedy.search(goal, choices), choices, goal)
  selection.chosen.map(candidate => candidate.rule)
}
