// The caller's known matches.
import bitset { BitSet }
import ./blocks { Blocks }
import ./errors { PlanError }
import ./pairs { Pair }

// Returns the matches in the order that candidate pairs come in, each once and with its lower
// record first.
internal fn normalize(known: [Pair], record_count: Size) -> List<Pair> {
  for pair in known {
    if max(pair.first, pair.second) >= record_count { fail PlanError.no_such_record(pair) }
    if pair.first == pair.second { fail PlanError.self_match(pair.first) }
  }

  var matches = known.map(lower_first)
  matches.sort_by(pair => (pair.first, pair.second))
  matches.dedup()
  matches
}

fn lower_first(pair: Pair) -> Pair {
  Pair { first: min(pair.first, pair.second), second: max(pair.first, pair.second) }
}

// Returns the positions in `known` of the matches that share a block.
internal fn found_in(blocks: Blocks, known: [Pair], record_count: Size) -> BitSet {
  leaders = blocks.leaders(record_count)
  var found = BitSet.new()
  for at, pair in known {
    if leaders[pair.first] == leaders[pair.second] { found.add(at) }
  }

  found
}
