// Gives the pairs of a set one rule at a time.
//
// The iterator follows one grouping's chains, and leaves out a pair if an earlier grouping's chain
// reaches it too.
import ./pair_set { PairSet, skips_strangers }
import ./pairs { Pair }
import ./sources { Sources }

// An iterator over the pairs that one rule makes and no earlier rule does, in order of `first` and
// then of `second`.
pub type Batch {
  set: read PairSet,
  // The position of the rule's grouping.
  at: Size,
  // It's the number of records once the batch has ended.
  first: Size,
  // The last record that was tried with `first`, or `first` itself.
  passed: Size,
  // For each earlier grouping, the record that its chain from `first` has been followed to.
  reached: List<Size>,
}
  claim @reached.size == @at and @at < @set.groupings.size
  claim @first <= @passed <= @set.record_count
  claim if @first < @set.record_count {
    @passed < @set.record_count
      and @set.groupings[@at].leaders[@passed] == @set.groupings[@at].leaders[@first]
  }

  claim if @first < @set.record_count {
    every at, record in @reached {
      is_on_the_way(@set.groupings[at].leaders, @set.sources, @first, @passed, record)
    }
  }

// Whether `record` is in `first`'s block or is the number of records, and no partner of `first` has
// been passed over between `after` and it.
spec fn is_on_the_way(
  leaders: [Size],
  sources: Sources,
  first: Int,
  after: Int,
  record: Int,
) -> Bool {
  0 <= first <= record <= leaders.size
    and (record == leaders.size or leaders[record] == leaders[first])
    and every other in max(first, after) + 1..record {
      leaders[other] != leaders[first] or sources.is_shared(first, other)
    }
}

// The pairs that are still to come.
pub spec fn Batch.remaining(self) -> [Pair] { @set.list_from(:batch(@at), @first, @passed + 1) }

internal fn Batch.new(set: PairSet, at: Size) -> Batch {
  require at < set.groupings.size
  claim result.remaining() == set.list(:batch(at))

  Batch { set, at, first: 0, passed: 0, reached: List<Size>.filled(at, 0) }
}

pub Batch is Iterator {
  fn next(edit self) -> Pair? {
    claim if result is some(pair) {
      (old self).remaining() == [pair] + @remaining()
    } else {
      (old self).remaining().is_empty() and @remaining().is_empty()
    }

    while @first < @set.record_count {
      invariant @remaining() == (old self).remaining()
      decreases (@set.record_count - @first, @set.record_count - @passed)

      second = @set.groupings[@at].partner_after(@set.sources, @first, @passed)
      proof skips_strangers(@set, :batch(@at), @first, @passed + 1, second)
      if second == @set.record_count {
        @move_to(@first + 1)
      } else if not @is_paired_earlier(second) {
        return Pair { first: @first, second }
      }
    }

    none
  }
}

// Moves on to `second`, and returns whether an earlier grouping pairs it with `first`. This follows
// only links that the whole stream does. Comparing leaders took several times as long as that
// stream, for a plan of many rules.
fn Batch.is_paired_earlier(edit self, second: Size) -> Bool {
  proved require @set.joins_by(@at, Pair { first: @first, second }) and @passed < second
  claim @first == old @first and @passed == second and @at == old @at and identical(@set, old @set)
  claim result != @set.joins_first_by(@at, Pair { first: @first, second })

  @passed = second
  for at, edit record in @reached {
    // None of the groupings that are done pairs the two.
    invariant every done in 0..at { not @set.joins_by(done, Pair { first: @first, second }) }

    while record < second {
      invariant is_on_the_way(@set.groupings[at].leaders, @set.sources, @first, second - 1, record)
      decreases second - record

      record = @set.groupings[at].partner_after(@set.sources, @first, record)
    }

    if record == second { return true }
  }

  false
}

fn Batch.move_to(edit self, first: Size) {
  require first <= @set.record_count
  claim @first == first and @passed == first and @at == old @at and identical(@set, old @set)

  @first = first
  @passed = first
  for edit record in @reached { record = first }
}
