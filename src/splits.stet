// Chooses the keys by which a rule's oversized blocks are split.
import ./blocks { Blocks }
import ./goal { Goal }
import ./keys { Column, missing }
import ./matches
import ./pairs { Pair }

// Returns the columns to split by, best first. It stops once no block has more than `limit`
// records, or when no key would do better than cutting them.
internal fn choose_order(goal: Goal, blocks: Blocks, limit: Size) -> List<read Column> {
  from goal
  claim every column in result { goal.table.has_key(column.name) }

  var order = List<read Column>(), unused = List<read Column>()
  for column in goal.table.columns { unused.push(column) }
  var oversized = blocks.larger_than(limit)
  while oversized.count() > 0 {
    decreases unused.size

    column = unused.remove(best_split(goal, oversized, unused) else break)
    order.push(column)
    oversized = oversized.split(column).larger_than(limit)
  }

  order
}

// Returns the position of the column that loses the fewest matches for the pairs that it saves.
fn best_split(goal: Goal, oversized: Blocks, columns: [read Column]) -> Size? {
  at_stake = matches.found_in(oversized, goal.known, goal.table.record_count)
    .iter()
    .map(at => goal.known[at])

  sources = goal.table.sources
  pair_count = oversized.pair_count(sources)

  // Successive splits multiply their shares, so it's the logarithms that are compared. Cutting
  // keeps the same share of the matches as of the pairs, which is a loss of 1.
  var best: Size? = none, least_loss = 1.0
  for at, column in columns {
    pairs_kept = F64(oversized.split(column).pair_count(sources) + 1) / F64(pair_count + 1)
    if pairs_kept == 1.0 { continue }

    loss = share_of_matches_kept(column, oversized, at_stake, goal.known).ln() / pairs_kept.ln()
    if loss < least_loss { (best, least_loss) = (at, loss) }
  }

  best
}

// There may be few or no known matches in these blocks, so they're topped up with one imaginary
// match. It agrees as often as known matches do elsewhere, provided that its records have the key.
fn share_of_matches_kept(
  column: Column,
  oversized: Blocks,
  at_stake: [Pair],
  known: [Pair],
) -> F64 {
  having_key = oversized.members.count(record => column.codes[record] != missing)
  imaginary =
    agreements(column, known) / F64(known.size + 1) * F64(having_key) / F64(oversized.members.size)

  (agreements(column, at_stake) + imaginary) / F64(at_stake.size + 1)
}

fn agreements(column: Column, pairs: [Pair]) -> F64 {
  F64(pairs.count(pair => column.agrees(pair.first, pair.second)))
}
