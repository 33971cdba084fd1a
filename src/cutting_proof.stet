// Why the runs that `Blocks.cut` makes are those that meaning.stet defines, and why none is over
// the limit. None of this is run.
import ./meaning { cut_with, hand, is_ahead, is_mixed, place, run_count, run_start, run_with }
import ./partition { rises }
import ./sources { Sources }

internal proof fn runs_are_in_order(size: Int, count: Int, run: Int) {
  require size >= 0, 0 <= run < count
  claim run_start(size, count, run) == run * size / count
  claim run_start(size, count, run + 1) == (run + 1) * size / count
  claim run_start(size, count, run) <= run_start(size, count, run + 1)
}

internal proof fn runs_are_short(block: [Size], limit: Int, record: Size) {
  require limit > 0
  claim run_with(block, limit, record).size <= limit

  count = run_count(block, limit)
  prove every run in 0..count {
    run_start(block.size, count, run + 1) - run_start(block.size, count, run) <= limit
  }
}

// Whether `line` has the block's records, each in its place.
internal spec fn is_line_of(line: [Size], block: [Size], sources: Sources) -> Bool {
  is_permutation(line, block) and every at, record in line { place(block, sources, record) == at }
}

internal proof fn sorting_lines_up(line: [Size], block: [Size], sources: Sources) {
  require is_permutation(line, block)
  require every later in 0..line.size {
    every earlier in 0..later { is_ahead(sources, line[earlier], line[later]) }
  }

  claim is_line_of(line, block, sources)

  prove every at, record in line { place(block, sources, record) == at } by {
    prove place(line[at..], sources, record) == 0
  }
}

// What a run has been dealt from the front of a block's line.
internal spec fn dealt_from(
  front: [Size],
  block: [Size],
  sources: Sources,
  count: Int,
  run: Int,
) -> [Size] {
  require count > 0

  front.filter(record => place(block, sources, record) % count == run)
}

internal proof fn sorted_hand_is_exact(
  block: [Size],
  line: [Size],
  sources: Sources,
  count: Int,
  run: Int,
  sorted: [Size],
) {
  require count > 0, rises(block), is_line_of(line, block, sources)
  require is_permutation(sorted, dealt_from(line, block, sources, count, run)),
    sorted.sorted((a, b) => a < b)
  claim sorted == hand(block, sources, count, run) and rises(sorted)

  permutation_filter(line, block, record => place(block, sources, record) % count == run)
  permutation_sorted(sorted, hand(block, sources, count, run), (a, b) => a < b)
}

// No two records have the same place, so a run is dealt at most one in each round.
internal proof fn cut_runs_are_short(block: [Size], limit: Int, sources: Sources, record: Size) {
  require limit > 0, rises(block)
  claim cut_with(block, limit, sources, record).size <= limit

  runs_are_short(block, limit, record)
  if not is_mixed(block, sources) { return }
  count = run_count(block, limit)
  run = cut_with(block, limit, sources, record)
  prove every a in block {
    every b in block {
      if is_ahead(sources, a, b) { place(block, sources, a) < place(block, sources, b) }
    }
  }

  prove every other in block { 0 <= place(block, sources, other) < block.size }
  pigeonhole_in_range(run, other => place(block, sources, other) / count, 0, limit)
}
