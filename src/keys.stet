// The caller's keys, with each value replaced by a small number so that it's cheap to group by.
import ./pairs { Pair }
import ./sources { Sources }

// Equal values have the same code, and codes count up from 0 in the order that values first appear.
internal type Code = Int where missing <= it

// The code of a record that lacks the key.
internal const missing = -1

// One key's value for every record.
internal type Column {
  internal readonly name: Text,
  internal readonly codes: List<Code>,
  internal readonly code_count: Size,
}

// The keys and sources of some records. A record is known by its position, counting from 0.
pub type KeyTable {
  pub readonly record_count: Size,
  internal readonly columns: List<Column>,
  internal readonly sources: Sources,
}

// Rules refer to keys by name, so two keys can't have the same one.
pub data DuplicateKey { name: Text }

pub DuplicateKey is Shown {
  fn text(self) -> Text { "there's already a key named \"{@name}\"" }
}

pub fn KeyTable.new(record_count: Size) -> KeyTable {
  claim result.record_count == record_count and every name: Text { not result.has_key(name) }
  claim every pair: Pair { not result.have_same_source(pair.first, pair.second) }

  KeyTable { record_count, columns: [], sources: Sources.empty() }
}

// Adds a key, whose value for each record is what `value_of` returns for that record's position.
// A value that's none, empty or only whitespace is missing. Others are compared byte for byte.
pub fn KeyTable.add<E>(edit self, name: Str, value_of: fn(Size) -> Text? fails E)
    fails DuplicateKey | E {
  claim if fails { identical(self, old self) }
  claim if (old self).has_key(name) { fails DuplicateKey }

  if @find(name) is not none { fail DuplicateKey { name } }

  (codes, known) = encode(@record_count, value_of)
  @columns.push(Column { name, codes, code_count: known.size })
}

// Gives each record the source that `source_of` returns for its position, in place of any that it
// had. Two records of the same source are never a pair. A name that's none, empty or only
// whitespace is no source. Others are compared byte for byte.
pub fn KeyTable.set_sources<E>(edit self, source_of: fn(Size) -> Text? fails E) fails E {
  claim if fails { identical(self, old self) }

  (codes, known) = encode(@record_count, source_of)
  @sources = Sources.new(codes, known.keys())
}

// Returns each record's code, and the code of each value.
fn encode<E>(
  record_count: Size,
  value_of: fn(Size) -> Text? fails E,
) -> (List<Code>, Map<Text, Code>) fails E {
  claim if succeeds { is_in_order(result.0) }

  var known = Map<Text, Code>(), codes = List<Code>()
  for record in 0..record_count {
    invariant codes.size == record and is_numbered(known)
    invariant every code in 0..known.size { codes.has(code) }
    invariant every done, code in codes {
      if value_of(done) returns given { is_code_of(code, given, known) }
    }

    if value_of(record) is some(value) and not value.is_blank() {
      codes.push(known.get_or_insert(value, known.size))
    } else {
      codes.push(missing)
    }
  }

  (codes, known)
}

// Whether each value has a code of its own, and the next one is free.
spec fn is_numbered(known: Map<Text, Code>) -> Bool {
  every value, code in known {
    0 <= code < known.size and every other, its_code in known { other == value or its_code != code }
  }
}

// Whether each code first appears after all the lower ones have.
spec fn is_in_order(codes: [Code]) -> Bool {
  every at, code in codes {
    every lower in 0..code { codes[..at].has(lower) }
  }
}

spec fn is_code_of(code: Code, given: Text?, known: Map<Text, Code>) -> Bool {
  if given is some(value) and not value.is_blank() {
    known.get(value) == code
  } else {
    code == missing
  }
}

// Returns the position of the column that has this name.
internal fn KeyTable.find(self, name: Str) -> Size? {
  claim result == @position(name)

  @columns.find_where(column => column.name == name)
}

internal spec fn KeyTable.position(self, name: Str) -> Int? {
  claim if result is some(at) { 0 <= at < @columns.size }

  @columns.find_where(column => column.name == name)
}

pub spec fn KeyTable.has_key(self, name: Str) -> Bool { @position(name) is not none }

// Whether both records have the key of this name, with the same value.
pub spec fn KeyTable.agree_on(self, name: Str, a: Size, b: Size) -> Bool {
  @position(name) is some(at) and @columns[at].is_shared(a, b)
}

// Whether both records have a source, and it's the same one.
pub spec fn KeyTable.have_same_source(self, a: Size, b: Size) -> Bool { @sources.is_shared(a, b) }

// Whether both records have this key, with the same value.
internal fn Column.agrees(self, a: Size, b: Size) -> Bool {
  @codes[a] != missing and @codes[a] == @codes[b]
}

// Whether both records have this key, with the same value.
internal spec fn Column.is_shared(self, a: Int, b: Int) -> Bool {
  @code(a) != missing and @code(a) == @code(b)
}

internal spec fn Column.code(self, record: Int) -> Code { @codes.get(record) else missing }
