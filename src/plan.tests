import ./rules { Split }
import ./samples { table_of_rows }

test "a plan reads as its rules, what they cost and what they miss" {
  table = table_of_rows(["x1p", "x1p", "x1p", "x1p", "y2q", "y3q", "z--"])
  known = [Pair { first: 0, second: 1 }, Pair { first: 4, second: 5 }, Pair { first: 6, second: 0 }]
  plan = Plan.from_rules(table, known, 1000, [
    Rule { keys: ["a", "b"] },
    Rule { keys: ["a"], split: Split { above: 2, keys: ["b", "c"] }, max_block_size: 2 },
    Rule { keys: ["c"], max_block_size: 4 },
  ])

  expect "{plan}" == """
    Compare 7 pairs, of a budget of 1,000.
    Rule 1: same a + b
      6 pairs, with 1 known match
    Rule 2: same a, splitting blocks of more than 2 by b, then c, cutting blocks of more than 2
      3 pairs, with 2 known matches; 1 oversized block cut in record order
    Rule 3: same c, cutting blocks of more than 4
      7 pairs, with 2 known matches
    Finds 2 of 3 known matches.
      misses records 0 and 6
    """
}

test "limits have commas, and positions don't" {
  var table = KeyTable.new(1002)
  table.add("surname", record => match record {
    1000 => "Lee"
    1001 => "Kim"
    else => none
  })

  rule = Rule { keys: ["surname"], max_block_size: 1000 }
  plan = Plan.from_rules(table, [Pair { first: 1001, second: 1000 }], 1000, [rule])
  expect "{plan}" == """
    Compare 0 pairs, of a budget of 1,000.
    Rule 1: same surname, cutting blocks of more than 1,000
      0 pairs, with 0 known matches
    Finds 0 of 1 known match.
      misses records 1000 and 1001
    """
}

test "an error says what was wrong" {
  expect "{PlanError.no_such_record(Pair { first: 1, second: 9 })}"
    == "the known match of 1 and 9 names a record that doesn't exist"

  expect "{PlanError.over_budget(5000)}" == "the rules make more pairs than the budget of 5,000"
}
