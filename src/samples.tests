// Shorthand for the tests in this folder, which need many tiny tables and use Sources directly.
import ../tests/tables { Records }
import ./keys { KeyTable }
import ./sources { Sources }

// Builds a table with a record for each row and a key for each character, named "a", "b" and so on.
// A "-" is a missing value.
pub fn table_of_rows(rows: [Str]) -> KeyTable {
  var records = Records { count: rows.size, keys: Map() }
  for key in 0..(rows.first()?.size else 0) {
    records.keys["abcdefgh"[key..key + 1]] = rows.map(row => value_at(row, key))
  }

  records.table()
}

fn value_at(row: Str, key: Int) -> Text? {
  if row[key] == '-' { none } else { row[key..key + 1] }
}

pub const no_sources = Sources.empty()

// Gives each record a source that's named by one character. A "-" is none.
pub fn sources_of(names: Str) -> Sources {
  var table = KeyTable.new(names.size)
  table.set_sources(record => value_at(names, record))
  table.sources
}
