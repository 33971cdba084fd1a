// Which list each record came from. Two records of the same source are never a pair.
import ./keys { Code, missing }

internal type Sources {
  // For each record, the position of its source in `names`, or `missing`. It's empty if no record
  // has a source, so that such a table pays nothing for them.
  codes: List<Code>,
  // In the order of each source's first record.
  names: List<Text>,
}

internal fn Sources.empty() -> Sources { Sources { codes: [], names: [] } }

internal fn Sources.new(take codes: List<Code>, take names: List<Text>) -> Sources {
  if names.is_empty() { Sources.empty() } else { Sources { codes, names } }
}

// Whether no record has a source.
internal fn Sources.is_empty(self) -> Bool { @codes.is_empty() }

internal fn Sources.code(self, record: Int) -> Code { @codes.get(record) else missing }

// Whether both records have a source, and it's the same one.
internal fn Sources.is_shared(self, a: Int, b: Int) -> Bool {
  @code(a) != missing and @code(a) == @code(b)
}
