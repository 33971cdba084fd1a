// The pairs that some rules' blocks bring together: looking one up, counting them, and the list
// that the iterators in stream.stet and batch.stet are proved to give.
import ./blocks { Blocks }
import ./counting {
  are_outsiders, counts_one_more_record, new_count, new_count_before, outsiders_are_enough,
  pairs_in,
}
import ./grouping { Grouping }
import ./keys { missing }
import ./meaning { all_pairs_from }
import ./pairs { Pair, is_rising, is_within }
import ./sources { Sources }
import ./stream { Pairs }

// Every pair of records that shares a block in at least one of the groupings, and isn't within a
// source.
internal type PairSet {
  internal readonly record_count: Size,
  internal readonly sources: Sources,
  internal readonly groupings: List<Grouping>,
}
  claim every grouping in @groupings { grouping.fits(@record_count, @sources) }

internal fn PairSet.new(record_count: Size, take sources: Sources) -> PairSet {
  PairSet { record_count, sources, groupings: [] }
}

internal fn PairSet.add(edit self, blocks: Blocks) {
  claim @sources == old @sources
  claim @record_count == old @record_count and @size() == (old self).size() + 1
  claim every pair: Pair {
    @joins_by((old self).size(), pair)
      == (is_within(pair, @record_count)
        and blocks.around(pair.first).has(pair.second)
        and not @sources.is_shared(pair.first, pair.second))
  }

  claim every at in 0..(old self).size() {
    every pair: Pair { @joins_by(at, pair) == (old self).joins_by(at, pair) }
  }

  @groupings.push(Grouping.new(blocks, @record_count, @sources))
}

// Removes the blocks that were added in this position.
internal fn PairSet.remove(edit self, at: Size) {
  claim @sources == old @sources
  claim @record_count == old @record_count and @size() == (old self).size() - 1
  claim every kept in 0..@size() {
    every pair: Pair {
      @joins_by(kept, pair) == (old self).joins_by(if kept < at { kept } else { kept + 1 }, pair)
    }
  }

  @groupings.remove(at)
}

internal fn PairSet.has(self, a: Size, b: Size) -> Bool {
  claim result == @joins(a, b)

  a != b
    and a < @record_count
    and b < @record_count
    and @groupings.any(grouping => grouping.leaders[a] == grouping.leaders[b])
    and not @sources.is_shared(a, b)
}

internal spec fn PairSet.joins(self, a: Int, b: Int) -> Bool {
  a != b
    and 0 <= a < @record_count
    and 0 <= b < @record_count
    and not @sources.is_shared(a, b)
    and any grouping in @groupings { grouping.leaders[a] == grouping.leaders[b] }
}

// The number of groupings.
internal spec fn PairSet.size(self) -> Int { @groupings.size }

// Whether the grouping in this position brings the pair together.
internal spec fn PairSet.joins_by(self, at: Int, pair: Pair) -> Bool {
  0 <= at < @groupings.size
    and is_within(pair, @record_count)
    and @groupings[at].leaders[pair.first] == @groupings[at].leaders[pair.second]
    and not @sources.is_shared(pair.first, pair.second)
}

// Whether the grouping in this position is the earliest that brings the pair together.
internal spec fn PairSet.joins_first_by(self, at: Int, pair: Pair) -> Bool {
  @joins_by(at, pair) and every earlier in 0..at { not @joins_by(earlier, pair) }
}

// Which of a set's pairs an iterator gives: all of them, or the batch of one grouping.
internal spec type Scope = all | batch(Int)

internal spec fn PairSet.is_in(self, scope: Scope, pair: Pair) -> Bool {
  match scope {
    :all => pair.first < pair.second and @joins(pair.first, pair.second)
    :batch(at) => @joins_first_by(at, pair)
  }
}

// The scope's pairs, in order.
internal spec fn PairSet.list(self, scope: Scope) -> [Pair] { @list_from(scope, 0, 1) }

// The scope's pairs from (first, second) on, as found by trying every two records.
internal spec fn PairSet.list_from(self, scope: Scope, first: Size, second: Int) -> [Pair] {
  require first < second
  decreases (@record_count - first, @record_count - second)

  if first >= @record_count { return [] }
  if second >= @record_count { return @list_from(scope, first + 1, first + 2) }
  rest = @list_from(scope, first, second + 1)
  if @is_in(scope, Pair { first, second }) { [Pair { first, second }] + rest } else { rest }
}

internal proof fn list_is_a_filter(set: PairSet, scope: Scope, first: Size, second: Int) {
  require first < second
  claim set.list_from(scope, first, second)
    == all_pairs_from(set.record_count, first, second).filter(pair => set.is_in(scope, pair))
  decreases (set.record_count - first, set.record_count - second)

  if first >= set.record_count { return }
  if second >= set.record_count {
    list_is_a_filter(set, scope, first + 1, first + 2)
  } else {
    list_is_a_filter(set, scope, first, second + 1)
  }
}

// The list has just the scope's pairs, in strictly rising order.
internal proof fn list_is_exact(set: PairSet, scope: Scope) {
  claim every pair: Pair { set.list(scope).has(pair) == set.is_in(scope, pair) }
  claim is_rising(set.list(scope))

  list_is_a_filter(set, scope, 0, 1)
}

// An iterator may jump over the records that aren't paired with `first`.
internal proof fn skips_strangers(set: PairSet, scope: Scope, first: Size, start: Int, end: Int) {
  require first < start <= end <= set.record_count
  require every second in start..end { not set.is_in(scope, Pair { first, second }) }
  claim set.list_from(scope, first, start) == set.list_from(scope, first, end)
  decreases end - start

  if start < end { skips_strangers(set, scope, first, start + 1, end) }
}

// Returns the number of pairs, or gives up with none as soon as there are more than `limit`.
internal fn PairSet.count_up_to(self, limit: Size) -> Size? {
  claim if result is some(count) {
    count == @list(:all).size and count <= limit
  } else {
    @list(:all).size > limit
  }

  var count: Size = 0
  for _ in Pairs.new(self) {
    if count == limit { return none }
    count += 1
  }

  count
}

// Returns how many pairs these blocks would add, or none as soon as that's more than `limit`.
internal fn PairSet.count_new(self, blocks: Blocks, limit: Size) -> Size? {
  spec total = new_count(self, pairs_in(blocks.lists))

  claim if result is some(count) { count == total and count <= limit } else { total > limit }

  var count: Size = 0
  for at in 0..blocks.count() {
    invariant count == new_count(self, pairs_in(blocks.lists[..at])) and count <= limit

    block = blocks.block(at)

    // The earlier records that aren't of this record's source. They're only listed again when the
    // source changes, and then each of them is paired with this record or with the one before it.
    var outsiders = List<Size>()
    for position, record in block {
      invariant count == new_count_before(self, blocks.lists, at, position) and count <= limit
      invariant are_outsiders(outsiders, block[..position], @sources)

      proof counts_one_more_record(self, blocks.lists, at, position)
      proof outsiders_are_enough(self, block, position)
      if @sources.code(record) == missing {
        count += block[..position].count(earlier => not @has(earlier, record))
      } else {
        if position > 0 and not @sources.is_shared(block[position - 1], record) {
          outsiders = block[..position].filter(earlier => not @sources.is_shared(earlier, record))
        }

        count += outsiders.count(earlier => not @has(earlier, record))
      }

      if count > limit { return none }
    }
  }

  count
}
