// What proofs know about a list of blocks, apart from how it's stored. None of this is run.

// The block that a record is in. One that's in none is in a block of its own.
internal spec fn block_in(blocks: [List<Size>], record: Size) -> [Size] {
  claim result.has(record)

  last = blocks.last() else return [record]
  if last.has(record) { last } else { block_in(blocks[..blocks.size - 1], record) }
}

internal spec fn is_placed(blocks: [List<Size>], record: Size) -> Bool {
  any block in blocks { block.has(record) }
}

internal spec fn rises(block: [Size]) -> Bool {
  every later in 0..block.size {
    every earlier in 0..later { block[earlier] < block[later] }
  }
}

// Each block has at least two records, in rising order, and no record is in two blocks.
internal spec fn is_partition(blocks: [List<Size>]) -> Bool {
  opaque

  (every block in blocks { block.size >= 2 and rises(block) }) and every later in 0..blocks.size {
    every earlier in 0..later {
      every record in blocks[later] { not blocks[earlier].has(record) }
    }
  }
}

internal proof fn block_in_is_exact(blocks: [List<Size>]) {
  require is_partition(blocks)
  claim every block in blocks {
    every record in block { block_in(blocks, record) == block }
  }

  claim every record: Size {
    is_placed(blocks, record) or block_in(blocks, record) == [record]
  }

  if blocks.size > 0 { block_in_is_exact(blocks[..blocks.size - 1]) }
}

internal proof fn first_records_name_blocks(blocks: [List<Size>]) {
  require is_partition(blocks)
  claim every a: Size {
    every b: Size {
      (block_in(blocks, a)[0] == block_in(blocks, b)[0]) == block_in(blocks, a).has(b)
    }
  }

  block_in_is_exact(blocks)
}

// A record that's alone has no pairs, so it's left out.
internal spec fn with_block(blocks: [List<Size>], block: [Size]) -> [List<Size>] {
  if block.size < 2 { blocks } else { blocks + [block] }
}

internal proof fn adding_is_exact(blocks: [List<Size>], block: [Size]) {
  require is_partition(blocks), rises(block)
  require every record in block { block_in(blocks, record) == [record] }
  claim is_partition(with_block(blocks, block))
  claim every record: Size {
    block_in(with_block(blocks, block), record)
      == if block.has(record) { block } else { block_in(blocks, record) }
  }
}

// What a loop over the blocks needs to know as it comes to the one at `at`.
internal proof fn one_more_block(blocks: [List<Size>], at: Int) {
  require is_partition(blocks), 0 <= at < blocks.size
  claim rises(blocks[at])
    and every record in blocks[at] { block_in(blocks[..at], record) == [record] }
  claim every record: Size {
    block_in(blocks[..at + 1], record)
      == if blocks[at].has(record) { blocks[at] } else { block_in(blocks[..at], record) }
  }
}

// The block that a record starts in, before any key has split it.
internal spec fn everyone_with(record_count: Size, record: Size) -> [Size] {
  if record < record_count { everyone(record_count) } else { [record] }
}

internal spec fn everyone(record_count: Size) -> [Size] {
  claim result.size == record_count
  claim every at, record in result { record == at }

  if record_count == 0 { [] } else { everyone(record_count - 1) + [record_count - 1] }
}

// Whether `members` has these blocks one after another, and `ends` has where each of them ends.
internal spec fn is_layout(members: [Size], ends: [Size], blocks: [List<Size>]) -> Bool {
  opaque

  claim if result { ends.size == blocks.size }

  ends.size == blocks.size
    and start_of(ends, ends.size) == members.size
    and every at, block in blocks {
      ends[at] == start_of(ends, at) + block.size
        and ends[at] <= members.size
        and members[start_of(ends, at)..ends[at]] == block
    }
}

internal spec fn start_of(ends: [Size], at: Int) -> Int { ends.get(at - 1) else 0 }

// The fewest runs of at most `limit` records that a block can be cut into.
internal spec fn run_count(block: [Size], limit: Int) -> Int { block.size.ceil_div(max(limit, 1)) }

// Where a run starts, if `size` records are cut as evenly as they can be into `count` runs.
internal spec fn run_start(size: Int, count: Int, run: Int) -> Int {
  opaque

  require size >= 0
  claim 0 <= result <= size
  claim if run <= 0 { result == 0 } else if run >= count { result == size }

  if run <= 0 { 0 } else if run >= count { size } else { run * size / count }
}

// The run that has `record`, among the first `runs` of a block that's cut into `count`.
internal spec fn run_among(block: [Size], count: Int, runs: Int, record: Size) -> [Size] {
  claim result.has(record)
  claim every other in result { other == record or block.has(other) }
  decreases runs

  if runs <= 0 { return [record] }
  start = run_start(block.size, count, runs - 1)
  run = block[start..max(start, run_start(block.size, count, runs))]
  if run.has(record) { run } else { run_among(block, count, runs - 1, record) }
}

// The records of a block that stay with `record` when the block is cut into even runs.
internal spec fn run_with(block: [Size], limit: Int, record: Size) -> [Size] {
  claim if block == [record] { result == [record] }

  run_among(block, run_count(block, limit), run_count(block, limit), record)
}

internal proof fn runs_are_in_order(size: Int, count: Int, run: Int) {
  require size >= 0, 0 <= run < count
  claim run_start(size, count, run) == run * size / count
  claim run_start(size, count, run + 1) == (run + 1) * size / count
  claim run_start(size, count, run) <= run_start(size, count, run + 1)
}

internal proof fn runs_are_short(block: [Size], limit: Int, record: Size) {
  require limit > 0
  claim run_with(block, limit, record).size <= limit

  count = run_count(block, limit)
  prove every run in 0..count {
    run_start(block.size, count, run + 1) - run_start(block.size, count, run) <= limit
  }
}
