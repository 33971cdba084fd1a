// Which list each record came from. Two records of the same source are never a pair.
import ./cutting_proof { is_line_of, sorting_lines_up }
import ./keys { Code, missing }
import ./meaning { is_mixed }
import ./partition { rises }

internal type Sources {
  // For each record, the position of its source in `names`, or `missing`. It's empty if no record
  // has a source, so that such a table pays nothing for them.
  internal readonly codes: List<Code>,
  // In the order of each source's first record.
  names: List<Text>,
}

internal fn Sources.empty() -> Sources { Sources { codes: [], names: [] } }

internal fn Sources.new(take codes: List<Code>, take names: List<Text>) -> Sources {
  if names.is_empty() { Sources.empty() } else { Sources { codes, names } }
}

// Whether no record has a source.
internal fn Sources.is_empty(self) -> Bool { @codes.is_empty() }

internal fn Sources.code(self, record: Int) -> Code { @codes.get(record) else missing }

// Whether both records have a source, and it's the same one.
internal fn Sources.is_shared(self, a: Int, b: Int) -> Bool {
  @code(a) != missing and @code(a) == @code(b)
}

internal fn Sources.shared_name(self, a: Size, b: Size) -> Str? {
  if @is_shared(a, b) { @names[@code(a)] } else { none }
}

// Whether these records neither all have the same source nor all have none.
internal fn Sources.are_mixed_in(self, block: [Size]) -> Bool {
  claim result == is_mixed(block, self)

  not @is_empty() and block.any(record => @code(record) != @code(block[0]))
}

// The records of a block with no source first, then each source's, and otherwise in record order.
internal fn Sources.line_up(self, block: [Size]) -> List<Size> {
  claim if rises(block) { is_line_of(result, block, self) }

  var line = copy block
  line.sort_by_int(record => @code(record))
  prove if rises(block) { is_line_of(line, block, self) } by { sorting_lines_up(line, block, self) }
  line
}

// Counts the pairs in a block without visiting them. It's reused from one block to the next.
internal type PairCounter {
  sources: read Sources,
  // How many of the block's records have been seen from each source. Between blocks, none have.
  seen: List<Size>,
}

internal fn PairCounter.new(sources: Sources) -> PairCounter {
  PairCounter { sources, seen: List<Size>.filled(sources.names.size, 0) }
}

// The number of pairs of these records that aren't within a source.
internal fn PairCounter.count(edit self, block: [Size]) -> Int {
  var total = block.size * (block.size - 1) / 2
  if @sources.is_empty() { return total }

  for record in block {
    code = @sources.code(record)
    if code == missing { continue }
    total -= @seen[code]
    @seen[code] += 1
  }

  for record in block {
    code = @sources.code(record)
    if code != missing { @seen[code] = 0 }
  }

  total
}
