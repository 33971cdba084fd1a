fn column_of(values: [Text?]) -> Column {
  var table = KeyTable.new(values.size)
  table.add("key", record => values[record])
  table.columns[0]
}

test "records agree only if their values are the same" {
  column = column_of(["N1", "E8", "N1", "n1", "N1 "])
  expect column.agrees(0, 2)
  expect not column.agrees(0, each(1, 3, 4))
  expect column.code_count == 4
}

test "records that lack a key don't agree on it" {
  blank: Text? = each(none, "", " ", "\t\r\n", "\u{a0}")
  expect not column_of([blank, blank]).agrees(0, 1)
}

test "a key's name can't be used twice" {
  var table = KeyTable.new(1)
  table.add("town", _ => "Leeds")
  expect table.add("town", _ => "York") fails DuplicateKey { name: "town" }
  expect table.columns.size == 1
}

data Unreadable {}

test "a key that can't be worked out isn't added" {
  var table = KeyTable.new(2)
  expect table.add("town", record => if record == 0 {
    "York"
  } else {
    fail Unreadable {}
  }) fails Unreadable {}

  expect table.find("town") is none
}

// The proof is for a closure that reads a list, so it says nothing about one that has state.
test "each record's value is asked for once, in order" {
  var table = KeyTable.new(4), asked = List<Size>(), stream: List<Text> = ["x", "", "y", "x"]
  table.add("key", record => {
    asked.push(record)
    stream.pop()
  })

  expect asked == [0, 1, 2, 3] and table.columns[0].codes == [0, 1, missing, 0]
}
