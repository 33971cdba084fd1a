// What it means to cut a block whose records may have sources. None of this is run.
import ./partition { run_count, run_with }
import ./sources { Sources }

// The records of a block that stay with `record` when the block is cut.
internal spec fn cut_with(block: [Size], limit: Int, sources: Sources, record: Size) -> [Size] {
  if not is_mixed(block, sources) { return run_with(block, limit, record) }
  count = run_count(block, limit)
  hand(block, sources, count, place(block, sources, record) % count)
}

// Whether the records neither all have the same source nor all have none.
internal spec fn is_mixed(block: [Size], sources: Sources) -> Bool {
  any record in block { sources.code(record) != sources.code(block[0]) }
}

// The records that one of `count` runs is dealt.
internal spec fn hand(block: [Size], sources: Sources, count: Int, run: Int) -> [Size] {
  require count > 0

  block.filter(record => place(block, sources, record) % count == run)
}

// How many of the block's records line up ahead of this one.
internal spec fn place(block: [Size], sources: Sources, record: Size) -> Int {
  block.count(other => is_ahead(sources, other, record))
}

// A record with no source has the lowest code, and the sources' codes are in the order of their
// first records.
internal spec fn is_ahead(sources: Sources, a: Size, b: Size) -> Bool {
  sources.code(a) < sources.code(b) or (sources.code(a) == sources.code(b) and a < b)
}
