// Some candidates that have been chosen, with the exact number of their pairs.
//
// Rules are only added and removed here, which keeps that count exact and within the budget,
// whatever the rest of the learner asks for.
import bitset { BitSet }
import ./blocks { Blocks }
import ./candidates { Candidate }
import ./counting { rule_adds_its_new_pairs }
import ./goal { Goal }
import ./loosening { tightness, total_tightness }
import ./meaning { block_of, described_pairs, has_keys_of }
import ./meaning_proof { blocks_are_in_the_table, is_set_of }
import ./pair_set { PairSet }
import ./rules { Rule }

internal type Selection {
  internal readonly chosen: List<Candidate> = [],
  internal readonly set: PairSet,
  internal readonly pair_count: Size = 0,
}

internal spec fn Selection.rules(self) -> [Rule] { @chosen.map(candidate => candidate.rule) }

// Whether `set` has the chosen rules' blocks, in the same order, `pair_count` is the exact number
// of their pairs, and they keep to the budget and the options.
internal spec fn Selection.is_sound(self, goal: Goal) -> Bool {
  is_set_of(@set, goal.table, @rules())
    and @pair_count == described_pairs(goal.table, @rules()).size
    and @pair_count <= goal.budget
    and @chosen.size <= goal.options.max_rules
    and every rule in @rules() { goal.allows(rule) }
}

internal fn Selection.new(goal: Goal) -> Selection {
  claim result.is_sound(goal)

  Selection { set: PairSet.new(goal.table.record_count, goal.table.sources) }
}

// The positions of the known matches that its rules find.
internal fn Selection.found(self) -> BitSet { found_by(@chosen) }

fn found_by(chosen: [Candidate]) -> BitSet {
  var found = BitSet.new()
  for candidate in chosen { found.add_all(candidate.found) }
  found
}

// How many pairs a candidate would add, judging by its sample.
internal fn Selection.estimate_new_pairs(self, candidate: Candidate) -> Int {
  new_in_sample = candidate.sample.count(pair => not @set.has(pair.first, pair.second))
  candidate.pair_count * new_in_sample / candidate.sample.size
}

// Adds a candidate if its new pairs, counted exactly, fit the budget.
internal fn Selection.add_if_affordable(edit self, candidate: Candidate, goal: Goal) -> Bool {
  proved require @chosen.size < goal.options.max_rules and goal.allows(candidate.rule)
  proved require @is_sound(goal)
  claim @is_sound(goal)
  claim result
    == (described_pairs(goal.table, (old self).rules() + [candidate.rule]).size <= goal.budget)
  claim @rules() == if result { (old self).rules() + [candidate.rule] } else { (old self).rules() }

  blocks = blocks_of(candidate.rule, goal)
  proof rule_adds_its_new_pairs(goal.table, @rules() + [candidate.rule], @chosen.size, blocks, @set)
  proof blocks_are_in_the_table(goal.table, candidate.rule)
  new_pairs = @set.count_new(blocks, goal.budget - @pair_count) else return false
  @chosen.push(candidate)
  @set.add(blocks)
  @pair_count += new_pairs
  true
}

// Drops each rule whose known matches the others all find, which frees its place and its pairs.
internal fn Selection.drop_redundant(edit self, goal: Goal) {
  proved require @is_sound(goal)
  claim @is_sound(goal)
  claim total_tightness(@rules()) <= total_tightness((old self).rules())

  for at in reverse 0..@chosen.size {
    var others = found_by(@chosen[..at])
    others.add_all(found_by(@chosen[at + 1..]))
    if others.has_all(@chosen[at].found) { _ = @remove(at, goal) }
  }
}

// Takes out the rule in this position, and refunds the pairs that only it made.
internal fn Selection.remove(edit self, at: Size, goal: Goal) -> Candidate {
  proved require @is_sound(goal)
  claim @is_sound(goal)
  claim at < (old @chosen).size and result.rule == (old self).rules()[at]
  claim @rules() == (old self).rules().without(at)
  claim total_tightness(@rules()) == total_tightness((old self).rules()) - tightness(result.rule)

  candidate = @chosen.remove(at)
  @set.remove(at)
  blocks = blocks_of(candidate.rule, goal)
  proof rule_adds_its_new_pairs(goal.table, (old self).rules(), at, blocks, @set)
  @pair_count -= @set.count_new(blocks, @pair_count) else impossible("its pairs were in the count")
  candidate
}

// A candidate doesn't keep its blocks, so they're formed again when they're needed.
internal fn blocks_of(rule: Rule, goal: Goal) -> Blocks {
  proved require has_keys_of(goal.table, rule)
  claim every record: Size { result.around(record) == block_of(goal.table, rule, record) }

  rule.blocks(goal.table) catch _ { impossible("a candidate's keys come from the table") }
}

// Each call has to be proved unreachable.
internal fn impossible(why: Str) -> never {
  proved require false

  panic("{why}")
}
