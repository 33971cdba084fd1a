// Finds the simple rules that would add a known match to a plan. README.md lists them, and promises
// that a plan with room for another rule has none left.
//
// `candidates` offers one way to subdivide each combination's blocks, chosen as if it had the
// budget to itself. Another way may fit beside the other rules, or keep a match that it loses.
import bitset { BitSet }
import ./blocks { Blocks }
import ./candidates { Candidate, are_allowed, lowest_limits }
import ./goal { Goal }
import ./keys { Column, missing }
import ./matches
import ./pair_set { PairSet }
import ./pairs { Pair }
import ./rules { Rule, Split }

// Room for one more rule, in a plan that has the pairs of `set` and `spare` more in its budget.
internal data Room { goal: read Goal, set: read PairSet, spare: Size }

// Returns the simple rules that fit, and find a known match that isn't among `found`. It leaves out
// those that subdivide no block, since `candidates` has a rule that finds as much in no other
// pairs.
internal fn Room.useful_rules(self, found: BitSet) -> List<Candidate> {
  claim are_allowed(result, @goal)

  missed = found.complement(@goal.known.size).iter().map(at => @goal.known[at])
  everyone = Blocks.of_all(@goal.table.record_count)
  var useful = List<Candidate>()
  if @goal.options.max_block_size is not none {
    @offer_combinations([], 0, everyone, missed, edit useful)
  }

  for column in @goal.table.columns {
    at_stake = agreeing(column, missed)
    if not at_stake.is_empty() {
      @offer_subdivisions(column.name, everyone.split(column), at_stake, edit useful)
    }
  }

  useful
}

fn agreeing(column: Column, pairs: [Pair]) -> List<Pair> {
  pairs.filter(pair => column.agrees(pair.first, pair.second))
}

// Offers the rules that combine `keys`, which made `blocks`, with columns from `first_column` on,
// and cut them at the ceiling.
fn Room.offer_combinations(
  self,
  keys: [Text],
  first_column: Size,
  blocks: Blocks,
  missed: [Pair],
  edit useful: List<Candidate>,
) {
  proved require every name in keys { @goal.table.has_key(name) }
  proved require keys.size < @goal.options.max_keys_per_rule
  proved require are_allowed(useful, @goal)
  claim are_allowed(useful, @goal)
  decreases @goal.table.columns.size - first_column

  ceiling = @goal.options.max_block_size else return
  for at in first_column..@goal.table.columns.size {
    column = @goal.table.columns[at]
    at_stake = agreeing(column, missed)
    if at_stake.is_empty() { continue }

    narrowed = blocks.split(column)
    if narrowed.largest() <= ceiling { continue }

    combined = keys + [column.name]
    _ = @offer(Rule { keys: combined, max_block_size: ceiling }, narrowed, at_stake, edit useful)
    if combined.size < @goal.options.max_keys_per_rule {
      // allow(deep-input): it goes one level deep for each key in a rule.
      @offer_combinations(combined, at + 1, narrowed, at_stake, edit useful)
    }
  }
}

// Offers the rules that cut one key's blocks at a low limit, or split them by one other key.
fn Room.offer_subdivisions(
  self,
  key: Text,
  blocks: Blocks,
  at_stake: [Pair],
  edit useful: List<Candidate>,
) {
  proved require @goal.table.has_key(key) and are_allowed(useful, @goal)
  claim are_allowed(useful, @goal)

  ceiling = @goal.options.max_block_size

  // A split has all the pairs that it has at a lower limit, so once it's too dear it stays so.
  var too_dear = BitSet.new()
  for limit in reverse lowest_limits {
    oversized = blocks.larger_than(limit)
    if limit > (ceiling else limit) or oversized.count() == 0 { return }

    _ = @offer(Rule { keys: [key], max_block_size: limit }, blocks, at_stake, edit useful)

    are_all_oversized =
      matches.found_in(oversized, at_stake, @goal.table.record_count).count() == at_stake.size

    for at, other in @goal.table.columns {
      if other.name == key or too_dear.has(at) { continue }
      if are_all_oversized and agreeing(other, at_stake).is_empty() { continue }

      // A key that all of their records lack wouldn't subdivide the blocks, but skip them.
      if oversized.members.all(record => other.codes[record] == missing) { continue }

      split = Split { above: limit, keys: [other.name] }
      rule = Rule { keys: [key], split, max_block_size: ceiling }
      if @offer(rule, blocks.split(other, limit), at_stake, edit useful) is :too_dear {
        too_dear.add(at)
      }
    }
  }
}

type Verdict = useful | finds_nothing | too_dear

// Adds a rule to `useful` if it fits, and finds one of the matches that are at stake. `uncut` are
// its blocks before any cut.
fn Room.offer(
  self,
  rule: Rule,
  uncut: Blocks,
  at_stake: [Pair],
  edit useful: List<Candidate>,
) -> Verdict {
  proved require @goal.allows(rule) and are_allowed(useful, @goal)
  claim are_allowed(useful, @goal)

  table = @goal.table
  blocks = if rule.max_block_size is some(limit) { uncut.cut(limit, table.sources) } else { uncut }
  pair_count = blocks.pair_count(table.sources)
  if pair_count > @goal.budget { return :too_dear }
  if matches.found_in(blocks, at_stake, table.record_count).is_empty() { return :finds_nothing }
  if pair_count > @spare and @set.count_new(blocks, @spare) is none { return :too_dear }

  found = matches.found_in(blocks, @goal.known, table.record_count)
  useful.push(Candidate.new(rule, blocks, found, table.sources))
  :useful
}
