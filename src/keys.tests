fn column_of(values: [Text?]) -> Column {
  var table = KeyTable.new(values.size)
  table.add("key", record => values[record])
  table.columns[0]
}

test "records agree only if their values are the same" {
  column = column_of(["N1", "E8", "N1", "n1", "N1 "])
  expect column.agrees(0, 2)
  expect not column.agrees(0, each(1, 3, 4))
  expect column.code_count == 4
}

test "records that lack a key don't agree on it" {
  blank: Text? = each(none, "", " ", "\t\r\n", "\u{a0}")
  expect not column_of([blank, blank]).agrees(0, 1)
}

test "a key's name can't be used twice" {
  var table = KeyTable.new(1)
  table.add("town", _ => "Leeds")
  expect table.add("town", _ => "York") fails DuplicateKey { name: "town" }
  expect table.columns.size == 1
}

data Unreadable {}

test "a key that can't be worked out isn't added" {
  var table = KeyTable.new(2)
  expect table.add("town", record => if record == 0 {
    "York"
  } else {
    fail Unreadable {}
  }) fails Unreadable {}

  expect table.find("town") is none
}

// The proof is for a closure that reads a list, so it says nothing about one that has state.
test "each record's value is asked for once, in order" {
  var table = KeyTable.new(4), asked = List<Size>(), stream: List<Text> = ["x", "", "y", "x"]
  table.add("key", record => {
    asked.push(record)
    stream.pop()
  })

  expect asked == [0, 1, 2, 3] and table.columns[0].codes == [0, 1, missing, 0]
}

test "records share a source only if its name is the same" {
  names: List<Text> = ["shop", "bank", "shop", "Shop", "shop "]
  var table = KeyTable.new(names.size)
  table.set_sources(record => names[record])
  expect table.sources.is_shared(0, 2)
  expect not table.sources.is_shared(0, each(1, 3, 4))
}

test "a blank source is none, and replaces the one that a record had" {
  blank: Text? = each(none, "", " ", "\t\r\n", "\u{a0}")
  var table = KeyTable.new(2)
  table.set_sources(_ => "shop")
  table.set_sources(_ => blank)
  expect table.sources.is_empty() and not table.sources.is_shared(0, 1)
}

test "sources aren't a key, and can be given before or after keys" {
  var table = KeyTable.new(2)
  table.add("town", _ => "York")
  table.set_sources(_ => "shop")
  table.add("shop", record => "{record}")
  expect table.columns.map(column => column.name) == ["town", "shop"]
  expect table.columns[0].agrees(0, 1) and table.sources.is_shared(0, 1)
}

test "sources that can't be worked out leave the old ones in place" {
  var table = KeyTable.new(3)
  table.set_sources(record => if record == 0 { "shop" } else { "bank" })
  expect table.set_sources(record => if record < 2 {
    "post"
  } else {
    fail Unreadable {}
  }) fails Unreadable {}

  expect table.sources.is_shared(1, 2) and not table.sources.is_shared(0, 1)
}
