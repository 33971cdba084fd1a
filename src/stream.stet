// Gives each pair of a set once, in order.
//
// Each grouping links a record to the next one in its block. The iterator merges those chains,
// which puts the pairs in order and makes the repeats meet.
import ./grouping { is_next_partner }
import ./pair_set { PairSet, skips_strangers }
import ./pairs { Pair }

// An iterator over candidate pairs, in order of `first` and then of `second`.
pub type Pairs {
  set: read PairSet,
  first: Size,
  // For each grouping, the next record to pair with `first`, or the number of records if there's
  // none.
  partners: List<Size>,
  // The last record that was paired with `first`, or `first` itself.
  passed: ProofOnly<Int>,
}
  claim @partners.size == @set.groupings.size
  claim @first <= @passed < max(@set.record_count, 1)
  claim if @set.record_count > 0 {
    every at, grouping in @set.groupings {
      is_next_partner(grouping.leaders, @set.sources, @first, @passed, @partners[at])
    }
  }

// The pairs that are still to come.
pub spec fn Pairs.remaining(self) -> [Pair] { @set.list_from(:all, @first, @passed + 1) }

internal fn Pairs.new(set: PairSet) -> Pairs {
  claim result.remaining() == set.list(:all)

  partners = set.groupings.map(grouping => {
    if set.record_count == 0 { 0 } else { grouping.partner_after(set.sources, 0, 0) }
  })

  Pairs { set, first: 0, partners, passed: proof_only(0) }
}

pub Pairs is Iterator {
  fn next(edit self) -> Pair? {
    claim if result is some(pair) {
      (old self).remaining() == [pair] + @remaining()
    } else {
      (old self).remaining().is_empty() and @remaining().is_empty()
    }

    loop {
      decreases @set.record_count - @first

      if @next_partner() is some(second) { return Pair { first: @first, second } }
      if @first + 1 >= @set.record_count { return none }
      @move_to(@first + 1)
    }
  }
}

// Returns the next record to pair with `first`, and moves every grouping that has it past it.
fn Pairs.next_partner(edit self) -> Size? {
  claim @first == old @first and identical(@set, old @set)
  claim if result is some(second) {
    (old self).remaining() == [Pair { first: @first, second }] + @remaining()
  } else {
    identical(self, old self) and @remaining() == @set.list_from(:all, @first + 1, @first + 2)
  }

  second = @partners.min() else @set.record_count
  prove if @set.record_count > 0 { @remaining() == @set.list_from(:all, @first, second) } by {
    skips_strangers(@set, :all, @first, @passed + 1, second)
  }

  if second >= @set.record_count { return none }
  prove @set.joins(@first, second)
  spec before = @partners
  for at, grouping in @set.groupings {
    // The groupings that are done have all moved past `second`, which is why it can't come again.
    invariant every done in 0..at {
      is_next_partner(@set.groupings[done].leaders, @set.sources, @first, second, @partners[done])
    }

    invariant every later in at..before.size { @partners[later] == before[later] }

    if @partners[at] == second {
      @partners[at] = grouping.partner_after(@set.sources, @first, second)
    }
  }

  @passed = proof_only(second)
  second
}

fn Pairs.move_to(edit self, first: Size) {
  require first < @set.record_count
  claim @first == first and @passed == first and identical(@set, old @set)

  for at, grouping in @set.groupings {
    @partners[at] = grouping.partner_after(@set.sources, first, first)
  }

  @first = first
  @passed = proof_only(first)
}
