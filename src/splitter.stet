// Splits a block by a key, with a counting sort.
part splitter_proof

import ./keys { Column, missing }
import ./meaning { part_with }
import ./partition { adding_is_exact, block_in, is_layout, is_partition, rises, with_block }

// Scratch space, which is reused from one block to the next.
internal type Splitter {
  // For each code, first how many of the block's records have it, and then where the next one goes.
  slots: List<Int>,
  codes_seen: List<Int> = [],
}
  claim @codes_seen.is_empty() and every slot in @slots { slot == 0 }

// The slot of a code that only one of the block's records has.
const alone = -1

internal fn Splitter.new(column: Column) -> Splitter {
  Splitter { slots: List.filled(column.code_count, 0) }
}

// Adds a part to `members` and `ends` for each code that several of the block's records have.
internal fn Splitter.split(
  edit self,
  block: [Size],
  column: Column,
  edit members: List<Size>,
  edit ends: List<Size>,
  before: ProofOnly<List<List<Size>>>,
) {
  proved require is_layout(members, ends, before)
  claim is_layout(members, ends, with_parts(before, block, column))

  spec codes = codes_in(block, column)
  start = members.size
  count_codes(block, column, edit @slots, edit @codes_seen)
  end = reserve(@codes_seen, start, edit @slots, edit ends, proof_only(block), proof_only(column))
  members.grow_to(end, 0)
  proof rooms_are_apart(block, column, codes, codes.size)
  place(block, column, edit @slots, edit members, proof_only(start))
  proof parts_are_laid_out(old members, old ends, before, members, block, column, codes, codes.size)
  clear(@codes_seen, edit @slots)
  @codes_seen.clear()
}

fn count_codes(block: [Size], column: Column, edit slots: List<Int>, edit codes: List<Int>) {
  proved require codes.is_empty() and every slot in slots { slot == 0 }
  claim codes == codes_in(block, column) and every code in codes { code < slots.size }
  claim every code, slot in slots { slot == having(block, column, code).size }

  for at, record in block {
    invariant every other, slot in slots { slot == having(block[..at], column, other).size }

    code = column.codes[record]
    if code == missing { continue }
    if slots[code] == 0 { codes.push(code) }
    slots[code] += 1
  }
}

// Turns each code's count into the position of its part, and returns where the last part ends.
fn reserve(
  codes: [Int],
  start: Size,
  edit slots: List<Int>,
  edit ends: List<Size>,
  block: ProofOnly<List<Size>>,
  column: ProofOnly<Column>,
) -> Size {
  proved require are_codes_of(block, column, codes) and every code in codes { code < slots.size }
  proved require every code, slot in slots { slot == having(block, column, code).size }
  claim slots.size == (old slots).size and result == start + room(block, column, codes, codes.size)
  claim ends == with_ends(old ends, start, block, column, codes, codes.size)
  claim every code, slot in slots { codes.has(code) or slot == (old slots)[code] }
  claim every at, code in codes {
    slots[code]
      == if having(block, column, code).size == 1 {
        alone
      } else {
        start + room(block, column, codes, at)
      }
  }

  var end = start
  for at, code in codes {
    invariant end == start + room(block, column, codes, at)
    invariant every other, slot in slots { codes[..at].has(other) or slot == (old slots)[other] }

    size = slots[code]
    if size == 1 {
      slots[code] = alone
    } else {
      slots[code] = end
      end += size
      ends.push(end)
    }
  }

  end
}

// Writes each part's records from its slot on. Nothing before `start` changes.
fn place(
  block: [Size],
  column: Column,
  edit slots: List<Int>,
  edit members: List<Size>,
  start: ProofOnly<Size>,
) {
  proved require start <= members.size and has_room(block, column, slots, start, members.size)
  claim slots.size == (old slots).size and members.size == (old members).size
  claim every at in 0..start { members[at] == (old members)[at] }
  claim every code, slot in old slots {
    having(block, column, code).size >= 2 or slots[code] == slot
  }

  claim every code, slot in old slots {
    having(block, column, code).size < 2 or is_at(members, slot, having(block, column, code))
  }

  for at, record in block {
    invariant every other, slot in old slots {
      slots[other]
        == if having(block, column, other).size < 2 {
          slot
        } else {
          slot + having(block[..at], column, other).size
        }
    }

    invariant every other, slot in old slots {
      having(block, column, other).size < 2
        or is_at(members, slot, having(block[..at], column, other))
    }

    code = column.codes[record]
    if code == missing or slots[code] == alone { continue }
    members[slots[code]] = record
    slots[code] += 1
  }
}

fn clear(codes: [Int], edit slots: List<Int>) {
  claim slots.size == (old slots).size
  claim every code, slot in slots {
    slot == if codes.has(code) { 0 } else { (old slots)[code] }
  }

  for code in codes { slots[code] = 0 }
}

// `before`, followed by the parts that `Splitter.split` makes of a block.
internal spec fn with_parts(before: [List<Size>], block: [Size], column: Column) -> [List<Size>] {
  with_first_parts(before, block, column, codes_in(block, column), codes_in(block, column).size)
}

// Those parts keep together just the records that have the key and agree on it.
internal proof fn parts_are_exact(before: [List<Size>], block: [Size], column: Column) {
  require is_partition(before), rises(block)
  require every record in block { block_in(before, record) == [record] }
  claim is_partition(with_parts(before, block, column))
  claim every record: Size {
    block_in(with_parts(before, block, column), record)
      == if block.has(record) { part_with(column, block, record) } else { block_in(before, record) }
  }

  spec codes = codes_in(block, column)
  first_parts_are_exact(before, block, column, codes, codes.size)
  prove every record in block {
    part_with(column, block, record)
      == if codes.has(column.code(record)) {
        having(block, column, column.code(record))
      } else {
        [record]
      }
  } by {
    part_has_one_code(block, column, record)
  }
}
