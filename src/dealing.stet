// What it means to cut a block whose records may have sources. None of this is run.
import ./partition { rises, run_count, run_with, runs_are_short }
import ./sources { Sources }

// The records of a block that stay with `record` when the block is cut.
internal spec fn cut_with(block: [Size], limit: Int, sources: Sources, record: Size) -> [Size] {
  opaque

  claim if block == [record] { result == [record] }
  claim every other in result { other == record or block.has(other) }
  claim if block.has(record) { result.has(record) }

  if not is_mixed(block, sources) { return run_with(block, limit, record) }
  count = run_count(block, limit)
  hand(block, sources, count, place(block, sources, record) % count)
}

// Whether the records neither all have the same source nor all have none.
internal spec fn is_mixed(block: [Size], sources: Sources) -> Bool {
  any record in block { sources.code(record) != sources.code(block[0]) }
}

// The records that one of `count` runs is dealt.
internal spec fn hand(block: [Size], sources: Sources, count: Int, run: Int) -> [Size] {
  require count > 0

  block.filter(record => place(block, sources, record) % count == run)
}

// How many of the block's records line up ahead of this one.
internal spec fn place(block: [Size], sources: Sources, record: Size) -> Int {
  block.count(other => is_ahead(sources, other, record))
}

// A record with no source has the lowest code, and the sources' codes are in the order of their
// first records.
internal spec fn is_ahead(sources: Sources, a: Size, b: Size) -> Bool {
  sources.code(a) < sources.code(b) or (sources.code(a) == sources.code(b) and a < b)
}

// Whether `line` has the block's records, each in its place.
internal spec fn is_line_of(line: [Size], block: [Size], sources: Sources) -> Bool {
  is_permutation(line, block) and every at, record in line { place(block, sources, record) == at }
}

internal proof fn sorting_lines_up(line: [Size], block: [Size], sources: Sources) {
  require is_permutation(line, block)
  require every later in 0..line.size {
    every earlier in 0..later { is_ahead(sources, line[earlier], line[later]) }
  }

  claim is_line_of(line, block, sources)

  prove every at, record in line { place(block, sources, record) == at } by {
    prove place(line[at..], sources, record) == 0
  }
}

// What a run has been dealt from the front of a block's line.
internal spec fn dealt_from(
  front: [Size],
  block: [Size],
  sources: Sources,
  count: Int,
  run: Int,
) -> [Size] {
  require count > 0

  front.filter(record => place(block, sources, record) % count == run)
}

internal proof fn sorted_hand_is_exact(
  block: [Size],
  line: [Size],
  sources: Sources,
  count: Int,
  run: Int,
  sorted: [Size],
) {
  require count > 0, rises(block), is_line_of(line, block, sources)
  require is_permutation(sorted, dealt_from(line, block, sources, count, run)),
    sorted.sorted((a, b) => a < b)
  claim sorted == hand(block, sources, count, run) and rises(sorted)

  permutation_filter(line, block, record => place(block, sources, record) % count == run)
  permutation_sorted(sorted, hand(block, sources, count, run), (a, b) => a < b)
}

// No two records have the same place, so a run is dealt at most one in each round.
internal proof fn cut_runs_are_short(block: [Size], limit: Int, sources: Sources, record: Size) {
  require limit > 0, rises(block)
  claim cut_with(block, limit, sources, record).size <= limit

  runs_are_short(block, limit, record)
  if not is_mixed(block, sources) { return }
  count = run_count(block, limit)
  run = cut_with(block, limit, sources, record)
  prove every a in block {
    every b in block {
      if is_ahead(sources, a, b) { place(block, sources, a) < place(block, sources, b) }
    }
  }

  prove every other in block { 0 <= place(block, sources, other) < block.size }
  pigeonhole_in_range(run, other => place(block, sources, other) / count, 0, limit)
}
