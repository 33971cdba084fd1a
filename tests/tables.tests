// Tables and pairs for all of the tests.
import blocking { KeyTable, Pair }

// What a table is built from, in a form that a test can read back. Each key has a value for every
// record, and so does `sources`, unless the table is never given any.
pub data Records { count: Size, keys: Map<Text, List<Text?>>, sources: List<Text?> = [] }

pub fn Records.table(self) -> KeyTable {
  var table = KeyTable.new(@count)
  if not @sources.is_empty() { table.set_sources(record => @sources[record]) }
  for name, values in @keys {
    table.add(name, record => values[record]) catch _ { panic("a Map's names differ") }
  }

  table
}

// Builds a table from each key's name and values, as in `table_of([("surname", "Lee - Kim")])`.
pub fn table_of(keys: [(Str, Str)], sources: Str = "") -> KeyTable {
  Records {
    count: values_of(keys[0].1).size,
    keys: Map.of(keys, ((name, words)) => (Text(name), values_of(words))),
    sources: values_of(sources),
  }.table()
}

// Each word is one record's value, and a "-" is none.
pub fn values_of(words: Str) -> List<Text?> {
  words.words().map(word => if word == "-" { none } else { Text(word) })
}

pub fn pairs_of(tuples: [(Size, Size)]) -> List<Pair> {
  tuples.map(((first, second)) => Pair { first, second })
}

// Pairs each of these records with the one after it.
pub fn neighbors(firsts: [Size]) -> List<Pair> {
  firsts.map(first => Pair { first, second: first + 1 })
}
