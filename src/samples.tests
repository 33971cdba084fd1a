// Small tables for the other tests.
import ./keys { KeyTable }
import ./pairs { Pair }
import ./sources { Sources }

// Builds a table with a record for each row and a key for each character, named "a", "b" and so on.
// A "-" is a missing value.
pub fn table_of(rows: [Str]) -> KeyTable {
  var table = KeyTable.new(rows.size)
  for key in 0..(rows.first()?.size else 0) {
    table.add("abcdefgh"[key..key + 1], record => value_at(rows[record], key)) catch _ {
      panic("the names differ")
    }
  }

  table
}

fn value_at(row: Str, key: Int) -> Text? {
  if row[key] == '-' { none } else { row[key..key + 1] }
}

pub const no_sources = Sources.empty()

// Gives each record a source that's named by one character. A "-" is none.
pub fn sources_of(names: Str) -> Sources {
  var table = KeyTable.new(names.size)
  table.set_sources(record => value_at(names, record))
  table.sources
}

pub fn pairs_of(tuples: [(Size, Size)]) -> List<Pair> {
  tuples.map(((first, second)) => Pair { first, second })
}
