// Lists the rules that a plan could use, with what each would find and cost.
import bitset { BitSet }
import ./blocks { Blocks }
import ./goal { Goal }
import ./matches
import ./pairs { Pair }
import ./rules { Rule }

// A rule that fits the budget by itself and finds at least one known match.
internal data Candidate {
  rule: Rule,
  pair_count: Int,
  // Positions in the list of known matches.
  found: BitSet,
  // Some of its pairs, from which its overlap with other rules is estimated.
  sample: List<Pair>,
}

// This estimates an overlap to within about 3% of the rule's pairs.
const sample_size = 256

// Returns the candidates with the simplest first, so that those win ties.
internal fn list(goal: Goal) -> List<Candidate> {
  var candidates = List<Candidate>()
  add_combinations(goal, [], 0, Blocks.of_all(goal.table.record_count), edit candidates)
  candidates.sort_by(candidate => candidate.rule.keys.size)
  candidates
}

// Adds the rules that combine `keys`, which made `blocks`, with columns from `first_column` on.
fn add_combinations(
  goal: Goal,
  keys: [Text],
  first_column: Size,
  blocks: Blocks,
  edit candidates: List<Candidate>,
) {
  for at in first_column..goal.table.columns.size {
    column = goal.table.columns[at]
    narrowed = blocks.split(column)

    // A key that changes nothing would only make the rule longer.
    if not keys.is_empty() and narrowed.pair_count() == blocks.pair_count() { continue }

    // More keys can't bring a match back.
    found = matches.found_in(narrowed, goal.known, goal.table.record_count)
    if found.is_empty() { continue }

    combined = keys + [column.name]
    if narrowed.pair_count() <= goal.budget {
      candidates.push(Candidate.new(Rule { keys: combined }, narrowed, found))
    }

    if combined.size < goal.options.max_keys_per_rule {
      add_combinations(goal, combined, at + 1, narrowed, edit candidates)
    }
  }
}

fn Candidate.new(take rule: Rule, blocks: Blocks, take found: BitSet) -> Candidate {
  Candidate { rule, pair_count: blocks.pair_count(), found, sample: blocks.sample(sample_size) }
}
