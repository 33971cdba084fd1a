// The pairs that some rules' blocks bring together, and an iterator that gives each of them once.
//
// No pair is stored. Each rule links a record to the next one in its block, and the iterator merges
// those chains, which puts the pairs in order and makes the repeats meet.
import ./blocks { Blocks }

// Two records, by their positions. In every pair that this package returns, `first < second`.
pub data Pair { first: Size, second: Size }

pub Pair is Shown {
  fn text(self) -> Text { "{@first} and {@second}" }
}

// One rule's blocks, arranged for looking up by record.
internal type Grouping {
  // The first record of each record's block. One that's in no block leads itself.
  leaders: List<Size>,
  // The next record in each record's block, or the number of records if there's none.
  successors: List<Size>,
}

internal fn Grouping.new(blocks: Blocks, record_count: Size) -> Grouping {
  leaders = blocks.leaders(record_count)
  var successors = List.filled(record_count, record_count)
  var earliest = List.filled(record_count, record_count)
  for record in reverse 0..record_count {
    successors[record] = earliest[leaders[record]]
    earliest[leaders[record]] = record
  }

  Grouping { leaders, successors }
}

// Every pair of records that shares a block in at least one of the groupings.
internal type PairSet { record_count: Size, groupings: List<Grouping> }

internal fn PairSet.new(record_count: Size) -> PairSet { PairSet { record_count, groupings: [] } }

internal fn PairSet.add(edit self, blocks: Blocks) {
  @groupings.push(Grouping.new(blocks, @record_count))
}

// Removes the blocks that were added in this position.
internal fn PairSet.remove(edit self, at: Size) { @groupings.remove(at) }

internal fn PairSet.has(self, a: Size, b: Size) -> Bool {
  a != b
    and a < @record_count
    and b < @record_count
    and @groupings.any(grouping => grouping.leaders[a] == grouping.leaders[b])
}

// Returns the number of pairs, or gives up with none as soon as there are more than `limit`.
internal fn PairSet.count_up_to(self, limit: Size) -> Size? {
  var count: Size = 0
  for _ in @pairs() {
    if count == limit { return none }
    count += 1
  }

  count
}

// Returns how many pairs these blocks would add, or none as soon as that's more than `limit`.
internal fn PairSet.count_new(self, blocks: Blocks, limit: Size) -> Size? {
  var count: Size = 0
  for at in 0..blocks.count() {
    block = blocks.block(at)
    for position, record in block {
      count += block[..position].count(earlier => not @has(earlier, record))
      if count > limit { return none }
    }
  }

  count
}

// An iterator over candidate pairs, in order of `first` and then of `second`.
pub type Pairs {
  set: read PairSet,
  first: Size,
  // For each grouping, the next record to pair with `first`, or the number of records if there's
  // none.
  partners: List<Size>,
}

internal fn PairSet.pairs(self) -> Pairs {
  partners = @groupings.map(grouping => grouping.successors.first() else @record_count)
  Pairs { set: self, first: 0, partners }
}

pub Pairs is Iterator {
  fn next(edit self) -> Pair? {
    loop {
      if @partners.min() is some(second) and second < @set.record_count {
        for at, grouping in @set.groupings {
          if @partners[at] == second { @partners[at] = grouping.successors[second] }
        }

        return Pair { first: @first, second }
      }

      if @first + 1 >= @set.record_count { return none }
      @first += 1
      for at, grouping in @set.groupings { @partners[at] = grouping.successors[@first] }
    }
  }
}
