// The pairs that some rules' blocks bring together.
import ./blocks { Blocks }
import ./counting {
  are_outsiders, counts_one_more_record, new_count, new_count_before, outsiders_are_enough,
  pairs_in,
}
import ./keys { missing }
import ./sources { Sources }
import ./stream { Pairs }

// Two records, by their positions. In every pair that this package returns, `first < second`.
pub data Pair { first: Size, second: Size }

pub Pair is Shown {
  fn text(self) -> Text { "{@first} and {@second}" }
}

// One rule's blocks, arranged for looking up by record.
internal type Grouping {
  // The first record of each record's block. One that's in no block leads itself.
  internal readonly leaders: List<Size>,
  // The next record in each record's block, or the number of records if there's none.
  successors: List<Size>,
  // The same, but passing over the record's own source. It's empty if no record has a source.
  skips: List<Size>,
}
  claim @successors.size == @leaders.size
  claim every record, successor in @successors { is_next(@leaders, record, record, successor) }

// Whether `next` is the first record after `after` that's in `record`'s block, or else the number
// of records.
spec fn is_next(leaders: [Size], record: Int, after: Int, next: Int) -> Bool {
  0 <= record <= after < next <= leaders.size
    and (next == leaders.size or leaders[next] == leaders[record])
    and every other in after + 1..next { leaders[other] != leaders[record] }
}

// The same, among the records that aren't of `record`'s source.
internal spec fn is_next_partner(
  leaders: [Size],
  sources: Sources,
  record: Int,
  after: Int,
  next: Int,
) -> Bool {
  0 <= record <= after < next <= leaders.size
    and (next == leaders.size
      or (leaders[next] == leaders[record] and not sources.is_shared(record, next)))
    and every other in after + 1..next {
      leaders[other] != leaders[record] or sources.is_shared(record, other)
    }
}

// Whether the grouping was made for these records.
spec fn Grouping.fits(self, record_count: Size, sources: Sources) -> Bool {
  @leaders.size == record_count
    and @skips.size == (if sources.is_empty() { 0 } else { record_count })
    and every record, skip in @skips { is_next_partner(@leaders, sources, record, record, skip) }
}

internal fn Grouping.new(blocks: Blocks, record_count: Size, sources: Sources) -> Grouping {
  claim result.fits(record_count, sources)

  leaders = blocks.leaders(record_count)
  var successors = List.filled(record_count, record_count)
  var earliest = List.filled(record_count, record_count)
  for record in reverse 0..record_count {
    // The records are linked from the last one back, so each one's successor has been seen.
    invariant every done in record..record_count { is_next(leaders, done, done, successors[done]) }
    invariant every leader, next in earliest {
      record <= next <= record_count
        and (next == record_count or leaders[next] == leader)
        and every other in record..next { leaders[other] != leader }
    }

    successors[record] = earliest[leaders[record]]
    earliest[leaders[record]] = record
  }

  var skips = if sources.is_empty() { List<Size>() } else { copy successors }
  for record in reverse 0..skips.size {
    next = successors[record]
    if next < record_count and sources.is_shared(record, next) { skips[record] = skips[next] }
  }

  Grouping { leaders, successors, skips }
}

// Returns the next record to pair with `first`, or the number of records if there's none. `after`
// is in its block.
internal fn Grouping.partner_after(self, sources: Sources, first: Size, after: Size) -> Size {
  next = @successors[after]
  if next < @skips.size and sources.is_shared(first, next) { @skips[next] } else { next }
}

// Every pair of records that shares a block in at least one of the groupings, and isn't within a
// source.
internal type PairSet {
  internal readonly record_count: Size,
  internal readonly sources: Sources,
  internal readonly groupings: List<Grouping>,
}
  claim every grouping in @groupings { grouping.fits(@record_count, @sources) }

internal fn PairSet.new(record_count: Size, take sources: Sources) -> PairSet {
  PairSet { record_count, sources, groupings: [] }
}

internal fn PairSet.add(edit self, blocks: Blocks) {
  claim @sources == old @sources
  claim @record_count == old @record_count and @size() == (old self).size() + 1
  claim every pair: Pair {
    @joins_by((old self).size(), pair)
      == (is_within(pair, @record_count)
        and blocks.around(pair.first).has(pair.second)
        and not @sources.is_shared(pair.first, pair.second))
  }

  claim every at in 0..(old self).size() {
    every pair: Pair { @joins_by(at, pair) == (old self).joins_by(at, pair) }
  }

  @groupings.push(Grouping.new(blocks, @record_count, @sources))
}

// Removes the blocks that were added in this position.
internal fn PairSet.remove(edit self, at: Size) {
  claim @sources == old @sources
  claim @record_count == old @record_count and @size() == (old self).size() - 1
  claim every kept in 0..@size() {
    every pair: Pair {
      @joins_by(kept, pair) == (old self).joins_by(if kept < at { kept } else { kept + 1 }, pair)
    }
  }

  @groupings.remove(at)
}

internal fn PairSet.has(self, a: Size, b: Size) -> Bool {
  claim result == @joins(a, b)

  a != b
    and a < @record_count
    and b < @record_count
    and @groupings.any(grouping => grouping.leaders[a] == grouping.leaders[b])
    and not @sources.is_shared(a, b)
}

internal spec fn PairSet.joins(self, a: Int, b: Int) -> Bool {
  a != b
    and 0 <= a < @record_count
    and 0 <= b < @record_count
    and not @sources.is_shared(a, b)
    and any grouping in @groupings { grouping.leaders[a] == grouping.leaders[b] }
}

// The number of groupings.
internal spec fn PairSet.size(self) -> Int { @groupings.size }

// Whether the grouping in this position brings the pair together.
internal spec fn PairSet.joins_by(self, at: Int, pair: Pair) -> Bool {
  0 <= at < @groupings.size
    and is_within(pair, @record_count)
    and @groupings[at].leaders[pair.first] == @groupings[at].leaders[pair.second]
    and not @sources.is_shared(pair.first, pair.second)
}

pub spec fn is_within(pair: Pair, record_count: Int) -> Bool {
  pair.first < pair.second < record_count
}

pub spec fn is_rising(pairs: [Pair]) -> Bool {
  every later, b in pairs {
    every a in pairs[..later] {
      a.first < b.first or (a.first == b.first and a.second < b.second)
    }
  }
}

// Every two records, in order.
pub spec fn all_pairs(record_count: Size) -> [Pair] { all_pairs_from(record_count, 0, 1) }

spec fn all_pairs_from(record_count: Size, first: Int, second: Int) -> [Pair] {
  require 0 <= first < second
  claim every pair: Pair {
    result.has(pair)
      == (is_within(pair, record_count)
        and (first < pair.first or (first == pair.first and second <= pair.second)))
  }

  claim is_rising(result)
  decreases (record_count - first, record_count - second)

  if first >= record_count { return [] }
  if second >= record_count { return all_pairs_from(record_count, first + 1, first + 2) }
  [Pair { first, second }] + all_pairs_from(record_count, first, second + 1)
}

// Whether the grouping in this position is the earliest that brings the pair together.
internal spec fn PairSet.joins_first_by(self, at: Int, pair: Pair) -> Bool {
  @joins_by(at, pair) and every earlier in 0..at { not @joins_by(earlier, pair) }
}

// Which of a set's pairs an iterator gives: all of them, or the batch of one grouping.
internal spec type Scope = all | batch(Int)

internal spec fn PairSet.is_in(self, scope: Scope, pair: Pair) -> Bool {
  match scope {
    :all => pair.first < pair.second and @joins(pair.first, pair.second)
    :batch(at) => @joins_first_by(at, pair)
  }
}

// The scope's pairs, in order.
internal spec fn PairSet.list(self, scope: Scope) -> [Pair] { @list_from(scope, 0, 1) }

// The scope's pairs from (first, second) on, as found by trying every two records.
internal spec fn PairSet.list_from(self, scope: Scope, first: Size, second: Int) -> [Pair] {
  require first < second
  decreases (@record_count - first, @record_count - second)

  if first >= @record_count { return [] }
  if second >= @record_count { return @list_from(scope, first + 1, first + 2) }
  rest = @list_from(scope, first, second + 1)
  if @is_in(scope, Pair { first, second }) { [Pair { first, second }] + rest } else { rest }
}

internal proof fn list_is_a_filter(set: PairSet, scope: Scope, first: Size, second: Int) {
  require first < second
  claim set.list_from(scope, first, second)
    == all_pairs_from(set.record_count, first, second).filter(pair => set.is_in(scope, pair))
  decreases (set.record_count - first, set.record_count - second)

  if first >= set.record_count { return }
  if second >= set.record_count {
    list_is_a_filter(set, scope, first + 1, first + 2)
  } else {
    list_is_a_filter(set, scope, first, second + 1)
  }
}

// The list has just the scope's pairs, in strictly rising order.
internal proof fn list_is_exact(set: PairSet, scope: Scope) {
  claim every pair: Pair { set.list(scope).has(pair) == set.is_in(scope, pair) }
  claim is_rising(set.list(scope))

  list_is_a_filter(set, scope, 0, 1)
}

// An iterator may jump over the records that aren't paired with `first`.
internal proof fn skips_strangers(set: PairSet, scope: Scope, first: Size, start: Int, end: Int) {
  require first < start <= end <= set.record_count
  require every second in start..end { not set.is_in(scope, Pair { first, second }) }
  claim set.list_from(scope, first, start) == set.list_from(scope, first, end)
  decreases end - start

  if start < end { skips_strangers(set, scope, first, start + 1, end) }
}

// Returns the number of pairs, or gives up with none as soon as there are more than `limit`.
internal fn PairSet.count_up_to(self, limit: Size) -> Size? {
  claim if result is some(count) {
    count == @list(:all).size and count <= limit
  } else {
    @list(:all).size > limit
  }

  var count: Size = 0
  for _ in Pairs.new(self) {
    if count == limit { return none }
    count += 1
  }

  count
}

// Returns how many pairs these blocks would add, or none as soon as that's more than `limit`.
internal fn PairSet.count_new(self, blocks: Blocks, limit: Size) -> Size? {
  spec total = new_count(self, pairs_in(blocks.lists))

  claim if result is some(count) { count == total and count <= limit } else { total > limit }

  var count: Size = 0
  for at in 0..blocks.count() {
    invariant count == new_count(self, pairs_in(blocks.lists[..at])) and count <= limit

    block = blocks.block(at)

    // The earlier records that aren't of this record's source. They're only listed again when the
    // source changes, and then each of them is paired with this record or with the one before it.
    var outsiders = List<Size>()
    for position, record in block {
      invariant count == new_count_before(self, blocks.lists, at, position) and count <= limit
      invariant are_outsiders(outsiders, block[..position], @sources)

      proof counts_one_more_record(self, blocks.lists, at, position)
      proof outsiders_are_enough(self, block, position)
      if @sources.code(record) == missing {
        count += block[..position].count(earlier => not @has(earlier, record))
      } else {
        if position > 0 and not @sources.is_shared(block[position - 1], record) {
          outsiders = block[..position].filter(earlier => not @sources.is_shared(earlier, record))
        }

        count += outsiders.count(earlier => not @has(earlier, record))
      }

      if count > limit { return none }
    }
  }

  count
}
