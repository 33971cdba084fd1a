import ./samples { table_of_rows }

test "loosening stays under the caller's ceiling" {
  // The blocks have 2, 20 and 100 records.
  rows = List<Str>.filled_by(122, at => if at < 2 { "x" } else if at < 22 { "y" } else { "z" })
  uncut = Blocks.of_all(122).split(table_of_rows(rows).columns[0])
  expect looser_limits(uncut, 8, none) == [none, 20]
  expect looser_limits(uncut, 8, 150) == [150, 20]
  expect looser_limits(uncut, 8, 99) == [20]
  expect looser_limits(uncut, 8, 19).is_empty()
}
