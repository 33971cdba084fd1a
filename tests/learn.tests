import blocking { KeyTable, Options, Pair, Plan, Rule }
import ./model { Rows }
import ./tables { Records, neighbors, table_of }

type Few = Int where 1 <= it <= 3

const every_combination: List<List<Text>> = [
  ["a"],
  ["b"],
  ["c"],
  ["a", "b"],
  ["a", "c"],
  ["b", "c"],
  ["a", "b", "c"],
]

fn found_by(records: Records, known: [Pair], rules: [Rule]) -> Int {
  model.pairs_made_by(records, rules).count(pair => model.is_known(known, pair))
}

test "a learned plan is sound, within its limits, and no worse than any one combination of keys" (
  rows: Rows,
  picks: List<(u8, u8)>,
  budget: u8,
  max_rules: Few,
  max_keys_per_rule: Few,
) {
  records = model.records_of(rows)
  known = model.matches_of(picks, records.count)
  if known.is_empty() { return }

  plan = Plan.learn(records.table(), known, budget, Options { max_rules, max_keys_per_rule })
  model.expect_sound(plan, records, known, budget)
  expect plan.rules.size <= max_rules
  expect plan.rules.all(rule => rule.keys.size <= max_keys_per_rule)

  found = found_by(records, known, plan.rules)
  for keys in every_combination {
    if keys.size <= max_keys_per_rule
        and model.pairs_made_by(records, [Rule { keys }]).size <= budget {
      expect found >= found_by(records, known, [Rule { keys }])
    }
  }

  // Every rule earns its place.
  for at in 0..plan.rules.size {
    expect found_by(records, known, plan.rules[..at] + plan.rules[at + 1..]) < found
  }
}

type SmallLimit = Int where 2 <= it <= 12

test "a learned plan keeps to the caller's ceiling on blocks" (
  rows: Rows,
  picks: List<(u8, u8)>,
  budget: u8,
  ceiling: SmallLimit,
) {
  records = model.records_of(rows)
  known = model.matches_of(picks, records.count)
  if known.is_empty() { return }

  plan = Plan.learn(records.table(), known, budget, Options { max_block_size: ceiling })
  model.expect_sound(plan, records, known, budget)
  for rule in plan.rules {
    pairs = model.pairs_made_by(records, [rule])
    for record in 0..records.count {
      expect pairs.count(pair => pair.first == record or pair.second == record) < ceiling
    }
  }
}

const first_two: List<Pair> = [Pair { first: 0, second: 1 }]

test "with no budget, every known match is reported as missed" {
  plan = Plan.learn(table_of([("a", "x x"), ("b", "x x"), ("c", "x x")]), first_two, 0)
  expect plan.rules.is_empty() and plan.pairs().count() == 0 and plan.missed == first_two
}

test "records that lack the same keys aren't brought together, even if they're known to match" {
  var table = table_of([("absent", "- -"), ("different", "x y")])
  table.add("blank", _ => "")
  plan = Plan.learn(table, first_two, 100)
  expect plan.pair_count == 0 and plan.missed == first_two
}

test "learning needs known matches that exist" {
  table = table_of([("a", "x"), ("b", "x"), ("c", "x")])
  expect Plan.learn(table, [], 100) fails :no_known_matches
  expect Plan.learn(table, first_two, 100) fails :no_such_record(_)
}

// Gives each run of records, from its start up to its end, a value of its own.
fn add_runs(edit table: KeyTable, name: Str, runs: [(Int, Int)]) {
  table.add(name, record => {
    runs.find_where(((start, end)) => start <= record < end).map(run => "{run}")
  })
}

test "the pairs of a rule that's dropped at the end are spent on keeping blocks whole" {
  var table = KeyTable.new(67)

  // Keeping the 14 records from 2 on whole costs 49 more pairs than cutting them.
  add_runs(edit table, "a", [(0, 2), (2, 16)])

  // The key d splits b's block of 16, and keeping its block of 12 whole costs 36 more pairs.
  add_runs(edit table, "b", [(16, 18), (18, 34), (34, 46)])
  table.add("d", record => if record < 16 {
    none
  } else if 18 <= record < 20 {
    "x"
  } else if 34 <= record < 46 or record >= 63 {
    "y"
  } else {
    "{record}"
  })

  // This costs 84 pairs, and is needed only while that block is cut between 39 and 40.
  add_runs(edit table, "c", [(39, 47), (47, 55), (55, 63)])

  known = neighbors([0, 2, 3, 4, 5, 6, 7, 9, 10, 11, 16, 18, 34, 35, 36, 37, 39])

  // There's no room to keep a's block whole until b's is whole and c has been dropped.
  plan = Plan.learn(table, known, 190, Options { max_keys_per_rule: 1 })
  expect plan.rules.map(rule => "{rule}")
    == ["same a", "same b, splitting blocks of more than 8 by d"]
  expect plan.pair_count == 160 and plan.missed.is_empty()
}

test "a match isn't missed when the rule that finds it costs just one more pair" {
  // Each key has a known match of its own, and then the same 100 blocks of 8, or 2,800 pairs.
  var table = KeyTable.new(804)
  shared_runs = List.filled_by(100, run => (4 + 8 * run, 12 + 8 * run))
  add_runs(edit table, "a", [(0, 2)] + shared_runs)
  add_runs(edit table, "b", [(2, 4)] + shared_runs)

  plan = Plan.learn(table, neighbors([0, 2]), 2810)
  expect plan.missed.is_empty() and plan.pair_count == 2802
}

test "identical records stay whole if they fit, though a slightly larger block doesn't" {
  var table = KeyTable.new(52)
  add_runs(edit table, "a", [(0, 2), (2, 22), (22, 52)])

  // The 30 records would make 435 pairs. In two runs they make 210, and the 20 make 190.
  plan = Plan.learn(table, first_two, 600)
  expect plan.rules.map(rule => "{rule}") == ["same a, cutting blocks of more than 20"]
  expect plan.pair_count == 1 + 190 + 210
}

test "a block of up to 8 isn't split if the rule fits without that" {
  // Cutting the block of 30 at 8 is over the budget. The key b is only seen to be useful at 4.
  var table = KeyTable.new(38)
  add_runs(edit table, "a", [(0, 2), (2, 8), (8, 38)])
  add_runs(edit table, "b", [(2, 4), (4, 6), (6, 8)])

  known = neighbors([0, 2])
  plan = Plan.learn(table, known, 50, Options { max_rules: 1 })
  expect plan.rules.map(rule => "{rule}") == ["same a, splitting blocks of more than 8 by b"]
  expect plan.pair_count == 1 + 15
}

test "a cut isn't loosened if that would lose a known match" {
  var table = KeyTable.new(55)
  add_runs(edit table, "a", [(0, 2), (2, 22), (22, 55)])

  // A limit of 20 fits, but it cuts the last block between 37 and 38.
  plan = Plan.learn(table, neighbors([0, 37]), 600)
  expect plan.rules.map(rule => "{rule}") == ["same a, cutting blocks of more than 8"]
  expect plan.missed.is_empty()
}

test "known matches aren't chained" {
  table = table_of([("surname", "Lee Lee Kim"), ("phone", "1 2 2")])
  known = neighbors([0, 1])
  plan = Plan.learn(table, known, 3)
  expect plan.rules.map(rule => "{rule}") == ["same surname", "same phone"]
  expect plan.pairs().list() == known
  expect plan.known_count == 2 and plan.missed.is_empty()
}

test "spare budget keeps a block whole if the ceiling allows, and doesn't just lengthen its runs" {
  table = table_of([("surname", "Lee ".repeat(101))])

  // There are ten runs of 8 and three of 7.
  cut = Plan.learn(table, first_two, 10_000, Options { max_block_size: 100 })
  expect cut.rules.map(rule => "{rule}") == ["same surname, cutting blocks of more than 8"]
  expect cut.pair_count == 343

  whole = Plan.learn(table, first_two, 10_000, Options { max_block_size: 101 })
  expect whole.rules.map(rule => "{rule}") == ["same surname, cutting blocks of more than 101"]
  expect whole.pair_count == 5050 and whole.summaries[0].blocks_cut == 0
}

test "a placeholder's block is never skipped, so it can leave a plan with no rules" {
  crowded = Plan.learn(table_of([("phone", "5 5 " + "n/a ".repeat(10_000))]), first_two, 1000)
  expect crowded.rules.is_empty() and crowded.missed == first_two

  plan = Plan.learn(table_of([("phone", "5 5 " + "- ".repeat(10_000))]), first_two, 1000)
  expect plan.rules.map(rule => "{rule}") == ["same phone"] and plan.pairs().list() == first_two
}

test "records that lack the key that splits their block drop out, however much budget is left" {
  table = table_of([
    ("surname", "Lee ".repeat(100) + "Kim Kim Fox Fox"),
    ("phone", "1 " + "- ".repeat(99) + "2 2 - -"),
  ])

  known = neighbors([100, 102])
  plan = Plan.learn(table, known, 1_000_000)
  expect plan.rules.map(rule => "{rule}")
    == ["same surname, splitting blocks of more than 8 by phone"]
  expect plan.pairs().list() == known
}
