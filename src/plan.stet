// Some rules, applied to some records.
import ./errors { PlanError }
import ./keys { KeyTable }
import ./matches
import ./pairs { Pair, PairSet, Pairs }
import ./rules { Rule }

// A plan keeps what it needs to produce its pairs, so it can outlive the KeyTable.
pub type Plan {
  pub readonly rules: List<Rule>,
  pub readonly budget: Size,
  // Exactly how many pairs `pairs` gives.
  pub readonly pair_count: Size,
  // How many different known matches there are.
  pub readonly known_count: Size,
  // The known matches that `pairs` leaves out, in order, each with its lower record first.
  pub readonly missed: List<Pair>,
  set: PairSet,
}

// Makes a plan from the given rules, which may have been written by hand or learned from other
// records. It fails if they make more than `budget` pairs. `known` may be empty.
pub fn Plan.from_rules(table: KeyTable, known: [Pair], budget: Size, rules: [Rule]) -> Plan
    fails PlanError {
  known_matches = matches.normalize(known, table.record_count)
  var set = PairSet.new(table.record_count)
  for rule in rules { set.add(rule.blocks(table)) }

  pair_count = set.count_up_to(budget) else fail :over_budget(budget)
  missed = known_matches.filter(pair => not set.has(pair.first, pair.second))
  Plan { rules, budget, pair_count, known_count: known_matches.size, missed, set }
}

// Returns an iterator over the pairs that are worth comparing. It works them out as it goes.
pub fn Plan.pairs(self) -> Pairs { @set.pairs() }

// Whether `pairs` gives these two records, in either order.
pub fn Plan.has_pair(self, a: Size, b: Size) -> Bool { @set.has(a, b) }
