// Why the counting sort gives each code's records a part of their own.
part of splitter

spec fn having(block: [Size], column: Column, code: Int) -> [Size] {
  block.filter(record => column.code(record) == code)
}

// The codes of a block's records, in the order that they first appear.
spec fn codes_in(block: [Size], column: Column) -> [Int] {
  claim are_codes_of(block, column, result)
  claim every code: Int {
    result.has(code) == (code != missing and having(block, column, code).size > 0)
  }

  last = block.last() else return []
  earlier = codes_in(block[..block.size - 1], column)
  code = column.code(last)
  if code == missing or earlier.has(code) { earlier } else { earlier + [code] }
}

// Whether these are different codes, each of which some record of the block has.
spec fn are_codes_of(block: [Size], column: Column, codes: [Int]) -> Bool {
  every at, code in codes {
    code >= 0
      and having(block, column, code).size > 0
      and every earlier in 0..at { codes[earlier] != code }
  }
}

// How many records are in the parts of the first `count` codes.
spec fn room(block: [Size], column: Column, codes: [Int], count: Int) -> Int {
  claim result >= 0
  decreases count

  if not (0 < count <= codes.size) { return 0 }
  size = having(block, column, codes[count - 1]).size
  room(block, column, codes, count - 1) + if size < 2 { 0 } else { size }
}

// `before`, followed by the parts of the first `count` codes.
spec fn with_first_parts(
  before: [List<Size>],
  block: [Size],
  column: Column,
  codes: [Int],
  count: Int,
) -> [List<Size>] {
  decreases count

  if not (0 < count <= codes.size) { return before }
  with_block(
    with_first_parts(before, block, column, codes, count - 1),
    having(block, column, codes[count - 1]),
  )
}

// `ends`, followed by where those parts end if the first begins at `start`.
spec fn with_ends(
  ends: [Size],
  start: Int,
  block: [Size],
  column: Column,
  codes: [Int],
  count: Int,
) -> [Size] {
  decreases count

  if not (0 < count <= codes.size) { return ends }
  earlier = with_ends(ends, start, block, column, codes, count - 1)
  end = Size.of(start + room(block, column, codes, count)) else return earlier
  if having(block, column, codes[count - 1]).size < 2 { earlier } else { earlier + [end] }
}

// Whether each part's slot has room for it between `start` and `end`, apart from the other parts.
spec fn has_room(block: [Size], column: Column, slots: [Int], start: Int, end: Int) -> Bool {
  every code, slot in slots {
    size = having(block, column, code).size
    if size < 2 {
      size == 0 or slot == alone
    } else {
      start <= slot and slot + size <= end and every other, other_slot in slots {
        other_size = having(block, column, other).size
        other == code
          or other_size < 2
          or slot + size <= other_slot
          or other_slot + other_size <= slot
      }
    }
  }
}

spec fn is_at(members: [Size], start: Int, records: [Size]) -> Bool {
  0 <= start
    and start + records.size <= members.size
    and every at in start..start + records.size { members[at] == records[at - start] }
}

proof fn rooms_are_apart(block: [Size], column: Column, codes: [Int], count: Int) {
  require 0 <= count <= codes.size
  claim every later in 0..=count {
    every at in 0..later {
      size = having(block, column, codes[at]).size
      size < 2 or room(block, column, codes, at) + size <= room(block, column, codes, later)
    }
  }

  decreases count

  if count > 0 { rooms_are_apart(block, column, codes, count - 1) }
}

proof fn parts_are_laid_out(
  earlier: [Size],
  ends: [Size],
  before: [List<Size>],
  members: [Size],
  block: [Size],
  column: Column,
  codes: [Int],
  count: Int,
) {
  require 0 <= count <= codes.size, is_layout(earlier, ends, before), is_at(members, 0, earlier)
  require earlier.size + room(block, column, codes, count) <= members.size <= 1 << 48
  require every at in 0..count {
    having(block, column, codes[at]).size < 2
      or is_at(
        members,
        earlier.size + room(block, column, codes, at),
        having(block, column, codes[at]),
      )
  }

  claim is_layout(
    members[..earlier.size + room(block, column, codes, count)],
    with_ends(ends, earlier.size, block, column, codes, count),
    with_first_parts(before, block, column, codes, count),
  )
  decreases count

  if count == 0 { return }

  parts_are_laid_out(earlier, ends, before, members, block, column, codes, count - 1)
}

proof fn first_parts_are_exact(
  before: [List<Size>],
  block: [Size],
  column: Column,
  codes: [Int],
  count: Int,
) {
  require is_partition(before), rises(block), are_codes_of(block, column, codes)
  require 0 <= count <= codes.size, every record in block { block_in(before, record) == [record] }
  claim is_partition(with_first_parts(before, block, column, codes, count))
  claim every record: Size {
    block_in(with_first_parts(before, block, column, codes, count), record)
      == if block.has(record) and codes[..count].has(column.code(record)) {
        having(block, column, column.code(record))
      } else {
        block_in(before, record)
      }
  }

  decreases count

  if count == 0 { return }
  first_parts_are_exact(before, block, column, codes, count - 1)
  adding_is_exact(
    with_first_parts(before, block, column, codes, count - 1),
    having(block, column, codes[count - 1]),
  )
}

proof fn part_has_one_code(block: [Size], column: Column, record: Size) {
  require rises(block), block.has(record)
  claim having(block, column, column.code(record)).size > 0
  claim part_with(column, block, record)
    == if column.code(record) == missing {
      [record]
    } else {
      having(block, column, column.code(record))
    }
}
