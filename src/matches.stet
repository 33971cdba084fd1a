// The caller's known matches.
import bitset { BitSet }
import ./blocks { Blocks }
import ./errors { PlanError }
import ./keys { Column }
import ./pairs { Pair, is_rising }
import ./sources { Sources }

// Returns the matches in the order that candidate pairs come in, each once and with its lower
// record first.
internal fn normalize(known: [Pair], record_count: Size) -> List<Pair> {
  claim fails == known.any(pair => is_invalid(pair, record_count))

  claim if succeeds {
    every pair: Pair { result.has(pair) == is_known(known, pair) }
  }

  claim if succeeds { is_rising(result) }

  for pair in known {
    if max(pair.first, pair.second) >= record_count { fail PlanError.no_such_record(pair) }
    if pair.first == pair.second { fail PlanError.self_match(pair.first) }
  }

  var matches = known.map(lower_first)
  matches.sort_by(pair => (pair.first, pair.second))
  matches.dedup()
  matches
}

// Whether this pair has its lower record first, and is one of the matches, either way round.
pub spec fn is_known(known: [Pair], pair: Pair) -> Bool {
  pair.first < pair.second
    and (known.has(pair) or known.has(Pair { first: pair.second, second: pair.first }))
}

pub spec fn is_invalid(pair: Pair, record_count: Int) -> Bool {
  pair.first == pair.second or pair.first >= record_count or pair.second >= record_count
}

fn lower_first(pair: Pair) -> Pair {
  Pair { first: min(pair.first, pair.second), second: max(pair.first, pair.second) }
}

// Leaves out the matches within a source, which no rule can find.
internal fn findable(known: [Pair], sources: Sources) -> List<Pair> {
  known.filter(pair => not sources.is_shared(pair.first, pair.second))
}

// Keeps the matches whose records both have this key, with the same value.
internal fn agreeing(column: Column, known: [Pair]) -> List<Pair> {
  known.filter(pair => column.agrees(pair.first, pair.second))
}

// Returns the positions in `known` of the matches that share a block.
internal fn found_in(blocks: Blocks, known: [Pair], record_count: Size) -> BitSet {
  leaders = blocks.leaders(record_count)
  var found = BitSet.new()
  for at, pair in known {
    if leaders[pair.first] == leaders[pair.second] { found.add(at) }
  }

  found
}
