// Examples of spending the spare budget on known matches that the greedy search alone would miss.
import blocking { KeyTable, Options, Plan }
import ../demo/people
import ./stairs { Stairs }
import ./tables { neighbors, table_of }

fn lees_and_kims() -> KeyTable {
  table_of([
    ("surname", "Lee Lee Lee Lee Lee Lee Lee Lee Kim Kim - - - -"),
    ("phone", "- - - - - - - - - - 5 5 6 6"),
  ])
}

test "a rule that fits by itself is cut shorter to fit beside another" {
  expect Plan.learn(lees_and_kims(), neighbors([8, 10, 12]), each(7..=33)).missed.is_empty()
}

test "the same goes for two lists" {
  var table = lees_and_kims()
  table.set_sources(record => if record % 2 == 0 { "a" } else { "b" })
  expect Plan.learn(table, neighbors([8, 10, 12]), each(7..=33)).missed.is_empty()
}

// Splitting the surnames by phone would fit, but only because no Lee has a phone.
test "a block isn't skipped to make room for a known match" {
  expect Plan.learn(lees_and_kims(), neighbors([8, 10, 12]), 6).missed == neighbors([8])
}

test "more budget for the demo's customers doesn't lose the rule that splits surnames" {
  set_time_limit(120s)
  customers = people.make_up(10_000, seed: 1)
  var table = KeyTable.new(customers.people.size)
  table.add("surname", at => customers.people[at].surname)
  table.add("birthday", at => customers.people[at].born)
  plan = Plan.learn(table, customers.duplicates[..300], each(7_500, 10_000, 12_000))
  expect plan.known_count - plan.missed.size >= 265
}

test "a block is cut at the ceiling if splitting it would lose a known match" {
  table = table_of([("surname", "Lee ".repeat(12)), ("year", "1 1 2 2 3 3 4 5 6 7 8 9")])
  plan = Plan.learn(table, neighbors([0, 2, 4, 6]), 1000, Options { max_block_size: 10 })
  expect plan.missed.is_empty()
  expect plan.rules.all(rule => rule.max_block_size is some(limit) and limit <= 10)
}

test "a block is split by an unreliable key if nothing else fits" {
  table = table_of([("a", "y - y y x x"), ("b", "y y z - - x")])
  expect Plan.learn(table, neighbors([4]), 1).pairs().list() == neighbors([4])
}

test "a simple rule that finds a known match comes before keeping a block whole" {
  // The 10 records with the phone 7 make 20 pairs in two runs, and 45 if they're whole.
  table = table_of([
    ("surname", "Lee ".repeat(8) + "Kim Kim " + "- ".repeat(14)),
    ("phone", "- ".repeat(10) + "5 5 6 6 " + "7 ".repeat(10)),
  ])

  expect Plan.learn(table, neighbors([8, 10, 12]), each(27..=80)).missed.is_empty()
}

// Spending on a simple rule first finds only 63.
test "keeping blocks whole comes first if that finds more" {
  stairs = Stairs.new(80)
  plan = Plan.learn(stairs.table(), stairs.known, 1734)
  expect plan.known_count - plan.missed.size >= 64
}
