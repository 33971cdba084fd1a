// The pairs that some rules' blocks bring together, and an iterator that gives each of them once.
//
// No pair is stored. Each rule links a record to the next one in its block, and the iterator merges
// those chains, which puts the pairs in order and makes the repeats meet. A second link jumps over
// the records of one source, so the pairs within it take no time.
import ./blocks { Blocks }
import ./counting {
  are_outsiders, counts_one_more_record, new_count, new_count_before, outsiders_are_enough,
  pairs_in,
}
import ./keys { missing }
import ./sources { Sources }

// Two records, by their positions. In every pair that this package returns, `first < second`.
pub data Pair { first: Size, second: Size }

pub Pair is Shown {
  fn text(self) -> Text { "{@first} and {@second}" }
}

// One rule's blocks, arranged for looking up by record.
internal type Grouping {
  // The first record of each record's block. One that's in no block leads itself.
  leaders: List<Size>,
  // The next record in each record's block, or the number of records if there's none.
  successors: List<Size>,
  // The same, but passing over the record's own source. It's empty if no record has a source.
  skips: List<Size>,
}
  claim @successors.size == @leaders.size
  claim every record, successor in @successors { is_next(@leaders, record, record, successor) }

// Whether `next` is the first record after `after` that's in `record`'s block, or else the number
// of records.
spec fn is_next(leaders: [Size], record: Int, after: Int, next: Int) -> Bool {
  0 <= record <= after < next <= leaders.size
    and (next == leaders.size or leaders[next] == leaders[record])
    and every other in after + 1..next { leaders[other] != leaders[record] }
}

// The same, among the records that aren't of `record`'s source.
spec fn is_next_partner(
  leaders: [Size],
  sources: Sources,
  record: Int,
  after: Int,
  next: Int,
) -> Bool {
  0 <= record <= after < next <= leaders.size
    and (next == leaders.size
      or (leaders[next] == leaders[record] and not sources.is_shared(record, next)))
    and every other in after + 1..next {
      leaders[other] != leaders[record] or sources.is_shared(record, other)
    }
}

// Whether the grouping was made for these records.
spec fn Grouping.fits(self, record_count: Size, sources: Sources) -> Bool {
  @leaders.size == record_count
    and @skips.size == (if sources.is_empty() { 0 } else { record_count })
    and every record, skip in @skips { is_next_partner(@leaders, sources, record, record, skip) }
}

internal fn Grouping.new(blocks: Blocks, record_count: Size, sources: Sources) -> Grouping {
  claim result.fits(record_count, sources)

  leaders = blocks.leaders(record_count)
  var successors = List.filled(record_count, record_count)
  var earliest = List.filled(record_count, record_count)
  for record in reverse 0..record_count {
    // The records are linked from the last one back, so each one's successor has been seen.
    invariant every done in record..record_count { is_next(leaders, done, done, successors[done]) }
    invariant every leader, next in earliest {
      record <= next <= record_count
        and (next == record_count or leaders[next] == leader)
        and every other in record..next { leaders[other] != leader }
    }

    successors[record] = earliest[leaders[record]]
    earliest[leaders[record]] = record
  }

  var skips = if sources.is_empty() { List<Size>() } else { copy successors }
  for record in reverse 0..skips.size {
    next = successors[record]
    if next < record_count and sources.is_shared(record, next) { skips[record] = skips[next] }
  }

  Grouping { leaders, successors, skips }
}

// Returns the next record to pair with `first`, or the number of records if there's none. `after`
// is in its block.
fn Grouping.partner_after(self, sources: Sources, first: Size, after: Size) -> Size {
  next = @successors[after]
  if next < @skips.size and sources.is_shared(first, next) { @skips[next] } else { next }
}

// Every pair of records that shares a block in at least one of the groupings, and isn't within a
// source.
internal type PairSet {
  internal readonly record_count: Size,
  internal readonly sources: Sources,
  groupings: List<Grouping>,
}
  claim every grouping in @groupings { grouping.fits(@record_count, @sources) }

internal fn PairSet.new(record_count: Size, take sources: Sources) -> PairSet {
  PairSet { record_count, sources, groupings: [] }
}

internal fn PairSet.add(edit self, blocks: Blocks) {
  claim @sources == old @sources
  claim @record_count == old @record_count and @size() == (old self).size() + 1
  claim every pair: Pair {
    @joins_by((old self).size(), pair)
      == (is_within(pair, @record_count)
        and blocks.around(pair.first).has(pair.second)
        and not @sources.is_shared(pair.first, pair.second))
  }

  claim every at in 0..(old self).size() {
    every pair: Pair { @joins_by(at, pair) == (old self).joins_by(at, pair) }
  }

  @groupings.push(Grouping.new(blocks, @record_count, @sources))
}

// Removes the blocks that were added in this position.
internal fn PairSet.remove(edit self, at: Size) {
  claim @sources == old @sources
  claim @record_count == old @record_count and @size() == (old self).size() - 1
  claim every kept in 0..@size() {
    every pair: Pair {
      @joins_by(kept, pair) == (old self).joins_by(if kept < at { kept } else { kept + 1 }, pair)
    }
  }

  @groupings.remove(at)
}

internal fn PairSet.has(self, a: Size, b: Size) -> Bool {
  claim result == @joins(a, b)

  a != b
    and a < @record_count
    and b < @record_count
    and @groupings.any(grouping => grouping.leaders[a] == grouping.leaders[b])
    and not @sources.is_shared(a, b)
}

internal spec fn PairSet.joins(self, a: Int, b: Int) -> Bool {
  a != b
    and 0 <= a < @record_count
    and 0 <= b < @record_count
    and not @sources.is_shared(a, b)
    and any grouping in @groupings { grouping.leaders[a] == grouping.leaders[b] }
}

// The number of groupings.
internal spec fn PairSet.size(self) -> Int { @groupings.size }

// Whether the grouping in this position brings the pair together.
internal spec fn PairSet.joins_by(self, at: Int, pair: Pair) -> Bool {
  0 <= at < @groupings.size
    and is_within(pair, @record_count)
    and @groupings[at].leaders[pair.first] == @groupings[at].leaders[pair.second]
    and not @sources.is_shared(pair.first, pair.second)
}

pub spec fn is_within(pair: Pair, record_count: Int) -> Bool {
  pair.first < pair.second < record_count
}

pub spec fn is_rising(pairs: [Pair]) -> Bool {
  every later, b in pairs {
    every a in pairs[..later] {
      a.first < b.first or (a.first == b.first and a.second < b.second)
    }
  }
}

// Every two records, in order.
pub spec fn all_pairs(record_count: Size) -> [Pair] { all_pairs_from(record_count, 0, 1) }

spec fn all_pairs_from(record_count: Size, first: Int, second: Int) -> [Pair] {
  require 0 <= first < second
  claim every pair: Pair {
    result.has(pair)
      == (is_within(pair, record_count)
        and (first < pair.first or (first == pair.first and second <= pair.second)))
  }

  claim is_rising(result)
  decreases (record_count - first, record_count - second)

  if first >= record_count { return [] }
  if second >= record_count { return all_pairs_from(record_count, first + 1, first + 2) }
  [Pair { first, second }] + all_pairs_from(record_count, first, second + 1)
}

// Whether the grouping in this position is the earliest that brings the pair together.
internal spec fn PairSet.joins_first_by(self, at: Int, pair: Pair) -> Bool {
  @joins_by(at, pair) and every earlier in 0..at { not @joins_by(earlier, pair) }
}

// Which of a set's pairs an iterator gives: all of them, or the batch of one grouping.
internal spec type Scope = all | batch(Int)

internal spec fn PairSet.is_in(self, scope: Scope, pair: Pair) -> Bool {
  match scope {
    :all => pair.first < pair.second and @joins(pair.first, pair.second)
    :batch(at) => @joins_first_by(at, pair)
  }
}

// The scope's pairs, in order.
internal spec fn PairSet.list(self, scope: Scope) -> [Pair] { @list_from(scope, 0, 1) }

// The scope's pairs from (first, second) on, as found by trying every two records.
spec fn PairSet.list_from(self, scope: Scope, first: Size, second: Int) -> [Pair] {
  require first < second
  decreases (@record_count - first, @record_count - second)

  if first >= @record_count { return [] }
  if second >= @record_count { return @list_from(scope, first + 1, first + 2) }
  rest = @list_from(scope, first, second + 1)
  if @is_in(scope, Pair { first, second }) { [Pair { first, second }] + rest } else { rest }
}

internal proof fn list_is_a_filter(set: PairSet, scope: Scope, first: Size, second: Int) {
  require first < second
  claim set.list_from(scope, first, second)
    == all_pairs_from(set.record_count, first, second).filter(pair => set.is_in(scope, pair))
  decreases (set.record_count - first, set.record_count - second)

  if first >= set.record_count { return }
  if second >= set.record_count {
    list_is_a_filter(set, scope, first + 1, first + 2)
  } else {
    list_is_a_filter(set, scope, first, second + 1)
  }
}

// The list has just the scope's pairs, in strictly rising order.
internal proof fn list_is_exact(set: PairSet, scope: Scope) {
  claim every pair: Pair { set.list(scope).has(pair) == set.is_in(scope, pair) }
  claim is_rising(set.list(scope))

  list_is_a_filter(set, scope, 0, 1)
}

// An iterator may jump over the records that aren't paired with `first`.
proof fn skips_strangers(set: PairSet, scope: Scope, first: Size, start: Int, end: Int) {
  require first < start <= end <= set.record_count
  require every second in start..end { not set.is_in(scope, Pair { first, second }) }
  claim set.list_from(scope, first, start) == set.list_from(scope, first, end)
  decreases end - start

  if start < end { skips_strangers(set, scope, first, start + 1, end) }
}

// Returns the number of pairs, or gives up with none as soon as there are more than `limit`.
internal fn PairSet.count_up_to(self, limit: Size) -> Size? {
  claim if result is some(count) {
    count == @list(:all).size and count <= limit
  } else {
    @list(:all).size > limit
  }

  var count: Size = 0
  for _ in @pairs() {
    if count == limit { return none }
    count += 1
  }

  count
}

// Returns how many pairs these blocks would add, or none as soon as that's more than `limit`.
internal fn PairSet.count_new(self, blocks: Blocks, limit: Size) -> Size? {
  spec total = new_count(self, pairs_in(blocks.lists))

  claim if result is some(count) { count == total and count <= limit } else { total > limit }

  var count: Size = 0
  for at in 0..blocks.count() {
    invariant count == new_count(self, pairs_in(blocks.lists[..at])) and count <= limit

    block = blocks.block(at)

    // The earlier records that aren't of this record's source. They're only listed again when the
    // source changes, and then each of them is paired with this record or with the one before it.
    var outsiders = List<Size>()
    for position, record in block {
      invariant count == new_count_before(self, blocks.lists, at, position) and count <= limit
      invariant are_outsiders(outsiders, block[..position], @sources)

      proof counts_one_more_record(self, blocks.lists, at, position)
      proof outsiders_are_enough(self, block, position)
      if @sources.code(record) == missing {
        count += block[..position].count(earlier => not @has(earlier, record))
      } else {
        if position > 0 and not @sources.is_shared(block[position - 1], record) {
          outsiders = block[..position].filter(earlier => not @sources.is_shared(earlier, record))
        }

        count += outsiders.count(earlier => not @has(earlier, record))
      }

      if count > limit { return none }
    }
  }

  count
}

// An iterator over candidate pairs, in order of `first` and then of `second`.
pub type Pairs {
  set: read PairSet,
  first: Size,
  // For each grouping, the next record to pair with `first`, or the number of records if there's
  // none.
  partners: List<Size>,
  // The last record that was paired with `first`, or `first` itself.
  passed: ProofOnly<Int>,
}
  claim @partners.size == @set.groupings.size
  claim @first <= @passed < max(@set.record_count, 1)
  claim if @set.record_count > 0 {
    every at, grouping in @set.groupings {
      is_next_partner(grouping.leaders, @set.sources, @first, @passed, @partners[at])
    }
  }

// The pairs that are still to come.
pub spec fn Pairs.remaining(self) -> [Pair] { @set.list_from(:all, @first, @passed + 1) }

internal fn PairSet.pairs(self) -> Pairs {
  claim result.remaining() == @list(:all)

  partners = @groupings.map(grouping => {
    if @record_count == 0 { 0 } else { grouping.partner_after(@sources, 0, 0) }
  })

  Pairs { set: self, first: 0, partners, passed: proof_only(0) }
}

pub Pairs is Iterator {
  fn next(edit self) -> Pair? {
    claim if result is some(pair) {
      (old self).remaining() == [pair] + @remaining()
    } else {
      (old self).remaining().is_empty() and @remaining().is_empty()
    }

    loop {
      decreases @set.record_count - @first

      if @next_partner() is some(second) { return Pair { first: @first, second } }
      if @first + 1 >= @set.record_count { return none }
      @move_to(@first + 1)
    }
  }
}

// Returns the next record to pair with `first`, and moves every grouping that has it past it.
fn Pairs.next_partner(edit self) -> Size? {
  claim @first == old @first and identical(@set, old @set)
  claim if result is some(second) {
    (old self).remaining() == [Pair { first: @first, second }] + @remaining()
  } else {
    identical(self, old self) and @remaining() == @set.list_from(:all, @first + 1, @first + 2)
  }

  second = @partners.min() else @set.record_count
  prove if @set.record_count > 0 { @remaining() == @set.list_from(:all, @first, second) } by {
    skips_strangers(@set, :all, @first, @passed + 1, second)
  }

  if second >= @set.record_count { return none }
  prove @set.joins(@first, second)
  spec before = @partners
  for at, grouping in @set.groupings {
    // The groupings that are done have all moved past `second`, which is why it can't come again.
    invariant every done in 0..at {
      is_next_partner(@set.groupings[done].leaders, @set.sources, @first, second, @partners[done])
    }

    invariant every later in at..before.size { @partners[later] == before[later] }

    if @partners[at] == second {
      @partners[at] = grouping.partner_after(@set.sources, @first, second)
    }
  }

  @passed = proof_only(second)
  second
}

fn Pairs.move_to(edit self, first: Size) {
  require first < @set.record_count
  claim @first == first and @passed == first and identical(@set, old @set)

  for at, grouping in @set.groupings {
    @partners[at] = grouping.partner_after(@set.sources, first, first)
  }

  @first = first
  @passed = proof_only(first)
}

// An iterator over the pairs that one rule makes and no earlier rule does, in order of `first` and
// then of `second`.
pub type Batch {
  set: read PairSet,
  // The position of the rule's grouping.
  at: Size,
  // It's the number of records once the batch has ended.
  first: Size,
  // The last record that was tried with `first`, or `first` itself.
  passed: Size,
  // For each earlier grouping, the record that its chain from `first` has been followed to.
  reached: List<Size>,
}
  claim @reached.size == @at and @at < @set.groupings.size
  claim @first <= @passed <= @set.record_count
  claim if @first < @set.record_count {
    @passed < @set.record_count
      and @set.groupings[@at].leaders[@passed] == @set.groupings[@at].leaders[@first]
  }

  claim if @first < @set.record_count {
    every at, record in @reached {
      is_on_the_way(@set.groupings[at].leaders, @set.sources, @first, @passed, record)
    }
  }

// Whether `record` is in `first`'s block or is the number of records, and no partner of `first` has
// been passed over between `after` and it.
spec fn is_on_the_way(
  leaders: [Size],
  sources: Sources,
  first: Int,
  after: Int,
  record: Int,
) -> Bool {
  0 <= first <= record <= leaders.size
    and (record == leaders.size or leaders[record] == leaders[first])
    and every other in max(first, after) + 1..record {
      leaders[other] != leaders[first] or sources.is_shared(first, other)
    }
}

// The pairs that are still to come.
pub spec fn Batch.remaining(self) -> [Pair] { @set.list_from(:batch(@at), @first, @passed + 1) }

internal fn PairSet.batch(self, at: Size) -> Batch {
  require at < @groupings.size
  claim result.remaining() == @list(:batch(at))

  Batch { set: self, at, first: 0, passed: 0, reached: List<Size>.filled(at, 0) }
}

pub Batch is Iterator {
  fn next(edit self) -> Pair? {
    claim if result is some(pair) {
      (old self).remaining() == [pair] + @remaining()
    } else {
      (old self).remaining().is_empty() and @remaining().is_empty()
    }

    while @first < @set.record_count {
      invariant @remaining() == (old self).remaining()
      decreases (@set.record_count - @first, @set.record_count - @passed)

      second = @set.groupings[@at].partner_after(@set.sources, @first, @passed)
      proof skips_strangers(@set, :batch(@at), @first, @passed + 1, second)
      if second == @set.record_count {
        @move_to(@first + 1)
      } else if not @is_paired_earlier(second) {
        return Pair { first: @first, second }
      }
    }

    none
  }
}

// Moves on to `second`, and returns whether an earlier grouping pairs it with `first`. This follows
// only links that the whole stream does. Comparing leaders took several times as long as that
// stream, for a plan of many rules.
fn Batch.is_paired_earlier(edit self, second: Size) -> Bool {
  proved require @set.joins_by(@at, Pair { first: @first, second }) and @passed < second
  claim @first == old @first and @passed == second and @at == old @at and identical(@set, old @set)
  claim result != @set.joins_first_by(@at, Pair { first: @first, second })

  @passed = second
  for at, edit record in @reached {
    invariant every done in 0..at { not @set.joins_by(done, Pair { first: @first, second }) }

    while record < second {
      invariant is_on_the_way(@set.groupings[at].leaders, @set.sources, @first, second - 1, record)
      decreases second - record

      record = @set.groupings[at].partner_after(@set.sources, @first, record)
    }

    if record == second { return true }
  }

  false
}

fn Batch.move_to(edit self, first: Size) {
  require first <= @set.record_count
  claim @first == first and @passed == first and @at == old @at and identical(@set, old @set)

  @first = first
  @passed = first
  for edit record in @reached { record = first }
}
