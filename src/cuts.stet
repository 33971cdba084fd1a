// Says what cutting some blocks at a limit would cost and keep, without cutting them.
//
// Loosening a rule may try a limit for each size of block, and a million records can have over a
// thousand sizes. So what doesn't depend on the limit is worked out once.
import ./blocks { Blocks }
import ./keys { missing }
import ./pair_set { PairSet }
import ./pairs { Pair }
import ./rules { BlockSize }
import ./runs
import ./sources { PairCounter, Sources }
import ./stream { Pairs }

// Some blocks that could be cut and then added to `set`.
internal type Cuts {
  set: read PairSet,
  // The blocks that have any pairs, largest first.
  lines: List<Line>,
  // How many pairs they'd add if they were all whole.
  whole_cost: Int,
}

// Where a record is among the lines.
type Seat { line: Size, place: Size }

// One block, with its records in the order that a cut takes them.
type Line {
  records: List<Size>,
  is_dealt: Bool,
  // The places of its pairs that have to stay together.
  needed: List<(Size, Size)> = [],
  // At each distance, how many of its records that are so far apart would be a new pair.
  new_by_distance: List<Int>,
  whole_cost: Int,
  // The last price that was worked out. Most limits give a block as many runs as the one before.
  price: Price = Price { run_count: 0, cost: 0, is_exact: false },
}

// A block adds at least `cost` pairs if it's cut into `run_count` runs.
type Price { run_count: Int, cost: Int, is_exact: Bool }

// `needed` are some of the blocks' pairs.
internal fn Cuts.new(uncut: Blocks, set: PairSet, needed: [Pair]) -> Cuts {
  var lines = List<Line>(), counter = PairCounter.new(set.sources)
  for at in 0..uncut.count() {
    if counter.count(uncut.block(at)) > 0 { lines.push(Line.new(uncut.block(at), set.sources)) }
  }

  lines.sort_by_int(line => -line.records.size)
  var seats = List<Seat?>.filled(set.record_count, none)
  for at, line in lines {
    for place, record in line.records { seats[record] = Seat { line: at, place } }
  }

  for pair in needed {
    (some(a), some(b)) = (seats[pair.first], seats[pair.second]) else panic("it's in a block")
    lines[a.line].needed.push((a.place, b.place))
  }

  for pair in Pairs.new(set) {
    if seats[pair.first] is some(a) and seats[pair.second] is some(b) and a.line == b.line {
      edit line = lines[a.line]
      line.new_by_distance[(a.place - b.place).abs()] -= 1
      line.whole_cost -= 1
    }
  }

  whole_cost = lines.sum(line => line.whole_cost)
  Cuts { set, lines, whole_cost }
}

// Starts with all of the block's pairs as new ones.
fn Line.new(block: [Size], sources: Sources) -> Line {
  records = sources.line_up(block)
  var new_by_distance = List.filled_by(block.size, distance => block.size - distance)
  new_by_distance[0] = 0
  for group in records.chunks_by(record => sources.code(record)) {
    if sources.code(group[0]) == missing { continue }
    for distance in 1..group.size { new_by_distance[distance] -= group.size - distance }
  }

  whole_cost = new_by_distance.sum()
  Line { records, is_dealt: sources.are_mixed_in(block), new_by_distance, whole_cost }
}

fn Cuts.count_oversized(self, limit: BlockSize) -> Size {
  @lines.partition_point(line => line.records.size > limit)
}

// Whether a cut at this limit would keep every pair that's needed.
internal fn Cuts.keep_needed(self, limit: BlockSize) -> Bool {
  @lines[..@count_oversized(limit)].all(line => {
    run_count = runs.count_for(line.records.size, limit)
    line.needed.all(((a, b)) => line.run_at(a, run_count) == line.run_at(b, run_count))
  })
}

fn Line.run_at(self, place: Size, run_count: Int) -> Int {
  if @is_dealt {
    runs.dealt_at(place, run_count)
  } else {
    runs.in_order_at(place, @records.size, run_count)
  }
}

// Whether the blocks, cut at this limit, would add at most `spare` pairs to the set.
internal fn Cuts.fit(edit self, limit: BlockSize, spare: Size) -> Bool {
  oversized = @count_oversized(limit)
  var cost = @whole_cost
  for edit line in @lines[..oversized] {
    run_count = runs.count_for(line.records.size, limit)
    if line.price.run_count != run_count { line.price = line.quick_price(run_count) }
    cost -= line.whole_cost - line.price.cost
  }

  // Pairs are only visited once there are known to be few enough.
  for edit line in @lines[..oversized] {
    if cost > spare { return false }
    if line.price.is_exact { continue }

    counted = line.count_in_order(line.price.run_count, @set)
    cost += counted - line.price.cost
    line.price = Price { ..line.price, cost: counted, is_exact: true }
  }

  cost <= spare
}

// Dealing keeps just the pairs whose distance is a multiple of the number of runs. In record order,
// each cut parts as many pairs at a distance as that distance, and at best all of those are new.
fn Line.quick_price(self, run_count: Int) -> Price {
  var cost = 0
  for step in 1..@records.size.ceil_div(run_count) {
    cost += if @is_dealt {
      @new_by_distance[step * run_count]
    } else {
      max(@new_by_distance[step] - (run_count - 1) * step, 0)
    }
  }

  Price { run_count, cost, is_exact: @is_dealt }
}

// The new pairs of a block that's cut in record order. Since it has pairs, it has no sources.
fn Line.count_in_order(self, run_count: Int, set: PairSet) -> Int {
  var count = 0
  for at in 0..run_count {
    run = runs.in_order(@records, run_count, at)
    for place, record in run {
      count += run[..place].count(earlier => not set.has(earlier, record))
    }
  }

  count
}
