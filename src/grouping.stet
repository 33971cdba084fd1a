// One rule's blocks, arranged for looking up by record.
//
// No pair is stored. Each record is linked to the next one in its block, and the iterators follow
// those chains. A second link jumps over the records of one source, so the pairs within it take no
// time.
import ./blocks { Blocks }
import ./sources { Sources }

internal type Grouping {
  // The first record of each record's block. One that's in no block leads itself.
  internal readonly leaders: List<Size>,
  // The next record in each record's block, or the number of records if there's none.
  successors: List<Size>,
  // The same, but passing over the record's own source. It's empty if no record has a source.
  skips: List<Size>,
}
  claim @successors.size == @leaders.size
  claim every record, successor in @successors { is_next(@leaders, record, record, successor) }

// Whether `next` is the first record after `after` that's in `record`'s block, or else the number
// of records.
spec fn is_next(leaders: [Size], record: Int, after: Int, next: Int) -> Bool {
  0 <= record <= after < next <= leaders.size
    and (next == leaders.size or leaders[next] == leaders[record])
    and every other in after + 1..next { leaders[other] != leaders[record] }
}

// The same, among the records that aren't of `record`'s source.
internal spec fn is_next_partner(
  leaders: [Size],
  sources: Sources,
  record: Int,
  after: Int,
  next: Int,
) -> Bool {
  0 <= record <= after < next <= leaders.size
    and (next == leaders.size
      or (leaders[next] == leaders[record] and not sources.is_shared(record, next)))
    and every other in after + 1..next {
      leaders[other] != leaders[record] or sources.is_shared(record, other)
    }
}

// Whether the grouping was made for these records.
internal spec fn Grouping.fits(self, record_count: Size, sources: Sources) -> Bool {
  @leaders.size == record_count
    and @skips.size == (if sources.is_empty() { 0 } else { record_count })
    and every record, skip in @skips { is_next_partner(@leaders, sources, record, record, skip) }
}

internal fn Grouping.new(blocks: Blocks, record_count: Size, sources: Sources) -> Grouping {
  claim result.fits(record_count, sources)

  leaders = blocks.leaders(record_count)
  var successors = List.filled(record_count, record_count)
  var earliest = List.filled(record_count, record_count)
  for record in reverse 0..record_count {
    // The records are linked from the last one back, so each one's successor has been seen.
    invariant every done in record..record_count { is_next(leaders, done, done, successors[done]) }
    invariant every leader, next in earliest {
      record <= next <= record_count
        and (next == record_count or leaders[next] == leader)
        and every other in record..next { leaders[other] != leader }
    }

    successors[record] = earliest[leaders[record]]
    earliest[leaders[record]] = record
  }

  var skips = if sources.is_empty() { List<Size>() } else { copy successors }
  for record in reverse 0..skips.size {
    next = successors[record]
    if next < record_count and sources.is_shared(record, next) { skips[record] = skips[next] }
  }

  Grouping { leaders, successors, skips }
}

// Returns the next record to pair with `first`, or the number of records if there's none. `after`
// is in its block.
internal fn Grouping.partner_after(self, sources: Sources, first: Size, after: Size) -> Size {
  next = @successors[after]
  if next < @skips.size and sources.is_shared(first, next) { @skips[next] } else { next }
}
