// Groups records into blocks. Learning a plan does this thousands of times, so all of the blocks
// share one list, and they're split by a counting sort.
import ./keys { Column, missing }
import ./pairs { Pair }

// Disjoint groups of records. Each has at least two, in rising order. `ends` has the position in
// `members` at which each group ends.
internal type Blocks {
  internal readonly members: List<Size> = [],
  ends: List<Size> = [],
  // How many oversized blocks `cut` divided to make these.
  internal readonly cut_count: Size = 0,
}

// One block of all the records, which a rule's first key then splits.
internal fn Blocks.of_all(record_count: Size) -> Blocks {
  var blocks = Blocks {}
  blocks.add(List<Size>.filled_by(record_count, record => record))
  blocks
}

internal fn Blocks.count(self) -> Size { @ends.size }

internal fn Blocks.block(self, at: Size) -> [Size] {
  @members[if at == 0 { 0 } else { @ends[at - 1] }..@ends[at]]
}

// A record that's alone has no pairs, so it's left out.
fn Blocks.add(edit self, block: [Size]) {
  if block.size < 2 { return }
  @members.extend(block)
  @ends.push(@members.size)
}

// The size of the largest block, or 0 if there are none.
internal fn Blocks.largest(self) -> Size {
  var largest: Size = 0
  for at in 0..@count() { largest = max(largest, @block(at).size) }
  largest
}

// Returns just the blocks of more than `limit` records.
internal fn Blocks.larger_than(self, limit: Size) -> Blocks {
  var large = Blocks {}
  for at in 0..@count() {
    if @block(at).size > limit { large.add(@block(at)) }
  }

  large
}

// The number of pairs of records that share a block.
internal fn Blocks.pair_count(self) -> Int {
  var total = 0
  for at in 0..@count() { total += pairs_among(@block(at).size) }
  total
}

internal fn pairs_among(record_count: Size) -> Int { record_count * (record_count - 1) / 2 }

// Returns `wanted` pairs, evenly spaced among all the pairs that share a block, or all of them if
// there are fewer.
internal fn Blocks.sample(self, wanted: Size) -> List<Pair> {
  total = @pair_count()
  size = min(wanted, total)
  var sample = List<Pair>(), at = 0, pairs_before = 0
  for step in 0..size {
    rank = step * total / size
    while pairs_before + pairs_among(@block(at).size) <= rank {
      pairs_before += pairs_among(@block(at).size)
      at += 1
    }

    sample.push(nth_pair(@block(at), rank - pairs_before))
  }

  sample
}

// The pairs are counted in the order (0, 1), (0, 2), (1, 2), (0, 3) and so on.
fn nth_pair(block: [Size], n: Int) -> Pair {
  later = (1 + (1 + 8 * n).isqrt()) / 2
  Pair { first: block[n - pairs_among(later)], second: block[later] }
}

// Returns the first record of each record's block. One that's in no block leads itself.
internal fn Blocks.leaders(self, record_count: Size) -> List<Size> {
  claim result.size == record_count

  var leaders = List<Size>.filled_by(record_count, record => record)
  for at in 0..@count() {
    block = @block(at)
    for record in block { leaders[record] = block[0] }
  }

  leaders
}

// Splits each block of more than `limit` records by a key. Records in it that lack the key drop
// out.
internal fn Blocks.split(self, column: Column, limit: Size = 1) -> Blocks {
  var parts = Blocks {}, splitter = Splitter { slots: List.filled(column.code_count, 0) }
  for at in 0..@count() {
    block = @block(at)
    if block.size <= limit { parts.add(block) } else { splitter.split(block, column, edit parts) }
  }

  parts
}

// Scratch space, which is reused from one block to the next.
type Splitter {
  // For each code, first how many of the block's records have it, and then where the next one goes.
  // They're all 0 between blocks.
  slots: List<Int>,
  codes_seen: List<Int> = [],
}

// The slot of a code that only one of the block's records has.
const alone = -1

fn Splitter.split(edit self, block: [Size], column: Column, edit parts: Blocks) {
  for record in block {
    code = column.codes[record]
    if code == missing { continue }
    if @slots[code] == 0 { @codes_seen.push(code) }
    @slots[code] += 1
  }

  var end = parts.members.size
  for code in @codes_seen {
    size = @slots[code]
    if size == 1 {
      @slots[code] = alone
    } else {
      @slots[code] = end
      end += size
      parts.ends.push(end)
    }
  }

  parts.members.grow_to(end, 0)
  for record in block {
    code = column.codes[record]
    if code == missing or @slots[code] == alone { continue }
    parts.members[@slots[code]] = record
    @slots[code] += 1
  }

  for code in @codes_seen { @slots[code] = 0 }
  @codes_seen.clear()
}

// Cuts each block into the fewest runs of at most `limit` records, as evenly as it can.
internal fn Blocks.cut(self, limit: Size) -> Blocks {
  require limit > 0

  var runs = Blocks {}
  for at in 0..@count() {
    block = @block(at)
    count = block.size.ceil_div(limit)
    if count > 1 { runs.cut_count += 1 }
    for run in 0..count {
      runs.add(block[run * block.size / count..(run + 1) * block.size / count])
    }
  }

  runs
}
