// What proofs know about a list of blocks, apart from how it's stored. None of this is run.

// The block that a record is in. One that's in none is in a block of its own.
internal spec fn block_in(blocks: [List<Size>], record: Size) -> [Size] {
  claim result.has(record)

  last = blocks.last() else return [record]
  if last.has(record) { last } else { block_in(blocks[..blocks.size - 1], record) }
}

internal spec fn is_placed(blocks: [List<Size>], record: Size) -> Bool {
  any block in blocks { block.has(record) }
}

internal spec fn rises(block: [Size]) -> Bool {
  every later in 0..block.size {
    every earlier in 0..later { block[earlier] < block[later] }
  }
}

// Each block has at least two records, in rising order, and no record is in two blocks.
internal spec fn is_partition(blocks: [List<Size>]) -> Bool {
  opaque

  (every block in blocks { block.size >= 2 and rises(block) }) and every later in 0..blocks.size {
    every earlier in 0..later {
      every record in blocks[later] { not blocks[earlier].has(record) }
    }
  }
}

internal proof fn block_in_is_exact(blocks: [List<Size>]) {
  require is_partition(blocks)
  claim every block in blocks {
    every record in block { block_in(blocks, record) == block }
  }

  claim every record: Size {
    is_placed(blocks, record) or block_in(blocks, record) == [record]
  }

  if blocks.size > 0 { block_in_is_exact(blocks[..blocks.size - 1]) }
}

internal proof fn first_records_name_blocks(blocks: [List<Size>]) {
  require is_partition(blocks)
  claim every a: Size {
    every b: Size {
      (block_in(blocks, a)[0] == block_in(blocks, b)[0]) == block_in(blocks, a).has(b)
    }
  }

  block_in_is_exact(blocks)
}

// A record that's alone has no pairs, so it's left out.
internal spec fn with_block(blocks: [List<Size>], block: [Size]) -> [List<Size>] {
  if block.size < 2 { blocks } else { blocks + [block] }
}

internal proof fn adding_is_exact(blocks: [List<Size>], block: [Size]) {
  require is_partition(blocks), rises(block)
  require every record in block { block_in(blocks, record) == [record] }
  claim is_partition(with_block(blocks, block))
  claim every record: Size {
    block_in(with_block(blocks, block), record)
      == if block.has(record) { block } else { block_in(blocks, record) }
  }
}

// What a loop over the blocks needs to know as it comes to the one at `at`.
internal proof fn one_more_block(blocks: [List<Size>], at: Int) {
  require is_partition(blocks), 0 <= at < blocks.size
  claim rises(blocks[at])
    and every record in blocks[at] { block_in(blocks[..at], record) == [record] }
  claim every record: Size {
    block_in(blocks[..at + 1], record)
      == if blocks[at].has(record) { blocks[at] } else { block_in(blocks[..at], record) }
  }
}

// Whether `members` has these blocks one after another, and `ends` has where each of them ends.
internal spec fn is_layout(members: [Size], ends: [Size], blocks: [List<Size>]) -> Bool {
  opaque

  claim if result { ends.size == blocks.size }

  ends.size == blocks.size
    and start_of(ends, ends.size) == members.size
    and every at, block in blocks {
      ends[at] == start_of(ends, at) + block.size
        and ends[at] <= members.size
        and members[start_of(ends, at)..ends[at]] == block
    }
}

internal spec fn start_of(ends: [Size], at: Int) -> Int { ends.get(at - 1) else 0 }
