// Groups records into blocks. Learning a plan does this thousands of times, so all of the blocks
// share one list, and they're split by a counting sort.
import ./cutting_proof { dealt_from, runs_are_in_order, sorted_hand_is_exact }
import ./keys { Column }
import ./meaning {
  cut_with, everyone_with, hand, narrow, part_with, place, run_among, run_start, run_with,
}
import ./pairs { Pair }
import ./partition {
  adding_is_exact, block_in, first_records_name_blocks, is_layout, is_partition, one_more_block,
  rises, with_block,
}
import ./runs
import ./sources { PairCounter, Sources }
import ./splitter { Splitter, parts_are_exact, with_parts }

// Disjoint groups of records. Each has at least two, in rising order. `ends` has the position in
// `members` at which each group ends.
internal type Blocks {
  internal readonly members: List<Size> = [],
  ends: List<Size> = [],
  // How many oversized blocks `cut` divided to make these.
  internal readonly cut_count: Size = 0,
  // The same groups, each as a list.
  internal readonly lists: ProofOnly<List<List<Size>>> = proof_only([]),
}
  claim is_layout(@members, @ends, @lists)
  claim is_partition(@lists)

// The block that a record is in. One that's in none is in a block of its own.
internal spec fn Blocks.around(self, record: Size) -> [Size] { block_in(@lists, record) }

// One block of all the records, which a rule's first key then splits.
internal fn Blocks.of_all(record_count: Size) -> Blocks {
  claim every record: Size { result.around(record) == everyone_with(record_count, record) }

  var blocks = Blocks {}
  blocks.add(List<Size>.filled_by(record_count, record => record))
  blocks
}

internal fn Blocks.count(self) -> Size { @ends.size }

internal fn Blocks.block(self, at: Size) -> [Size] {
  claim at < @lists.size and result == @lists[at]

  @members[if at == 0 { 0 } else { @ends[at - 1] }..@ends[at]]
}

// A record that's alone has no pairs, so it's left out.
fn Blocks.add(edit self, block: [Size]) {
  proved require rises(block)
  proved require every record in block { @around(record) == [record] }
  claim @lists == with_block(old @lists, block)
  claim every record: Size {
    @around(record) == if block.has(record) { block } else { (old self).around(record) }
  }

  proof adding_is_exact(@lists, block)
  if block.size < 2 { return }
  @members.extend(block)
  @ends.push(@members.size)
  @lists = proof_only(@lists + [block])
}

// The size of the largest block, or 0 if there are none.
internal fn Blocks.largest(self) -> Size {
  var largest: Size = 0
  for at in 0..@count() { largest = max(largest, @block(at).size) }
  largest
}

// Returns just the blocks of more than `limit` records.
internal fn Blocks.larger_than(self, limit: Size) -> Blocks {
  var large = Blocks {}
  for at in 0..@count() {
    invariant every record: Size {
      large.around(record) == [record] or large.around(record) == block_in(@lists[..at], record)
    }

    proof one_more_block(@lists, at)
    if @block(at).size > limit { large.add(@block(at)) }
  }

  large
}

// The number of pairs of records that share a block, and aren't within a source.
internal fn Blocks.pair_count(self, sources: Sources) -> Int {
  var total = 0, counter = PairCounter.new(sources)
  for at in 0..@count() { total += counter.count(@block(at)) }
  total
}

// Returns `wanted` of those pairs, evenly spaced, or all of them if there are fewer.
internal fn Blocks.sample(self, wanted: Size, sources: Sources) -> List<Pair> {
  total = @pair_count(sources)
  size = min(wanted, total)
  ranks = List.filled_by(size, step => step * total / size)
  var sample = List<Pair>(), counter = PairCounter.new(sources), pairs_before = 0
  for at in 0..@count() {
    pairs_after = pairs_before + counter.count(@block(at))
    if ranks.get(sample.size) is some(rank) and rank < pairs_after {
      own = ranks[sample.size..ranks.partition_point(each => each < pairs_after)]
      sample.append(nth_pairs(@block(at), own.map(each => each - pairs_before), sources))
    }

    pairs_before = pairs_after
  }

  sample
}

// Returns the pairs that have these rising ranks. Once the block is lined up, its pairs are counted
// in the order (0, 1), (0, 2), (1, 2), (0, 3) and so on, leaving out those within a source.
fn nth_pairs(block: [Size], ranks: [Int], sources: Sources) -> List<Pair> {
  line = sources.line_up(block)
  var pairs = List<Pair>(), later = 1, partner_count = 0, pairs_before = 0
  for rank in ranks {
    while pairs_before + partner_count <= rank {
      decreases line.size - later

      // A record's partners are all those ahead of its source's first record.
      pairs_before += partner_count
      if not sources.is_shared(line[later - 1], line[later]) { partner_count = later }
      later += 1
    }

    (a, b) = (line[rank - pairs_before], line[later - 1])
    pairs.push(Pair { first: min(a, b), second: max(a, b) })
  }

  pairs
}

// Returns the first record of each record's block. One that's in no block leads itself.
internal fn Blocks.leaders(self, record_count: Size) -> List<Size> {
  claim result.size == record_count
  claim every a in 0..record_count {
    every b in 0..record_count { (result[a] == result[b]) == @around(a).has(b) }
  }

  var leaders = List<Size>.filled_by(record_count, record => record)
  for at in 0..@count() {
    invariant every record in 0..record_count {
      leaders[record] == block_in(@lists[..at], record)[0]
    }

    proof one_more_block(@lists, at)
    block = @block(at)
    for record in block { leaders[record] = block[0] }
  }

  proof first_records_name_blocks(@lists)
  leaders
}

// Splits each block of more than `limit` records by a key. Records in it that lack the key drop
// out.
internal fn Blocks.split(self, column: Column, limit: Size = 1) -> Blocks {
  claim every record: Size {
    result.around(record) == narrow(column, @around(record), limit, record)
  }

  var parts = Blocks {}, splitter = Splitter.new(column)
  for at in 0..@count() {
    invariant every record: Size {
      parts.around(record) == narrow(column, block_in(@lists[..at], record), limit, record)
    }

    proof one_more_block(@lists, at)
    block = @block(at)
    if block.size <= limit {
      parts.add(block)
    } else {
      parts.add_parts(block, column, edit splitter)
    }
  }

  parts
}

fn Blocks.add_parts(edit self, block: [Size], column: Column, edit splitter: Splitter) {
  proved require rises(block) and every record in block { @around(record) == [record] }
  claim every record: Size {
    @around(record)
      == if block.has(record) {
        part_with(column, block, record)
      } else {
        (old self).around(record)
      }
  }

  proof parts_are_exact(@lists, block, column)
  splitter.split(block, column, edit @members, edit @ends, @lists)
  @lists = proof_only(with_parts(@lists, block, column))
}

// Cuts each block into the fewest runs of at most `limit` records, as evenly as it can.
internal fn Blocks.cut(self, limit: Size, sources: Sources) -> Blocks {
  require limit > 0
  claim every record: Size {
    result.around(record) == cut_with(@around(record), limit, sources, record)
  }

  var pieces = Blocks {}
  for at in 0..@count() {
    invariant every record: Size {
      pieces.around(record) == cut_with(block_in(@lists[..at], record), limit, sources, record)
    }

    proof one_more_block(@lists, at)
    pieces.add_cut(@block(at), limit, sources)
  }

  pieces
}

fn Blocks.add_cut(edit self, block: [Size], limit: Size, sources: Sources) {
  require limit > 0
  proved require rises(block) and every record in block { @around(record) == [record] }
  claim every record: Size {
    @around(record)
      == if block.has(record) {
        cut_with(block, limit, sources, record)
      } else {
        (old self).around(record)
      }
  }

  if block.size <= limit { return @add(block) }
  @cut_count += 1

  // Lists usually come one after the other, so runs in record order would seldom mix them.
  if sources.are_mixed_in(block) {
    @deal(block, runs.count_for(block.size, limit), sources)
  } else {
    @add_runs(block, limit)
  }
}

fn Blocks.add_runs(edit self, block: [Size], limit: Size) {
  require limit > 0
  proved require rises(block) and every record in block { @around(record) == [record] }
  claim every record: Size {
    @around(record)
      == if block.has(record) { run_with(block, limit, record) } else { (old self).around(record) }
  }

  count = runs.count_for(block.size, limit)
  for run in 0..count {
    invariant every record: Size {
      @around(record)
        == if block[..run_start(block.size, count, run)].has(record) {
          run_among(block, count, run, record)
        } else {
          (old self).around(record)
        }
    }

    proof runs_are_in_order(block.size, count, run)
    @add(runs.in_order(block, count, run))
  }
}

// Lines a block up by source, and deals it to `count` runs in turn.
fn Blocks.deal(edit self, block: [Size], count: Size, sources: Sources) {
  require count > 0
  proved require rises(block) and every record in block { @around(record) == [record] }
  claim every record: Size {
    @around(record)
      == if block.has(record) {
        hand(block, sources, count, place(block, sources, record) % count)
      } else {
        (old self).around(record)
      }
  }

  line = sources.line_up(block)
  var hands = List.filled(count, List<Size>())
  for at, record in line {
    invariant every run, dealt in hands {
      dealt == dealt_from(line[..at], block, sources, count, run)
    }

    hands[runs.dealt_at(at, count)].push(record)
  }

  for run, dealt in hands {
    invariant every record: Size {
      @around(record)
        == if block.has(record) and place(block, sources, record) % count < run {
          hand(block, sources, count, place(block, sources, record) % count)
        } else {
          (old self).around(record)
        }
    }

    in_order = dealt.sorted()
    proof sorted_hand_is_exact(block, line, sources, count, run, in_order)
    @add(in_order)
  }
}
