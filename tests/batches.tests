// Examples of taking a plan's pairs one rule at a time.
import blocking { KeyTable, NoSuchRule, Pair, Plan, Rule }
import ./tables { neighbors, pairs_of, table_of, values_of }

fn six_people() -> KeyTable {
  table_of([("surname", "Lee Kim Kim Lee Lee -"), ("phone", "1 1 2 2 3 3")])
}

const by_surname = Rule { keys: ["surname"] }
const by_phone = Rule { keys: ["phone"] }

fn plan_of(table: KeyTable) -> Plan { Plan.from_rules(table, [], 7, [by_surname, by_phone]) }

fn expect_batch(plan: Plan, position: Int, expected: [(Size, Size)]) {
  expect plan.batch_size(position) == expected.size
  expect plan.batch(position).list() == pairs_of(expected)
}

fn expect_no_rule(plan: Plan, position: Int, text: Str) {
  expect plan.batch(position) fails NoSuchRule { .. }
  _ = plan.batch(position) catch e { expect "{e}" == text }
  expect plan.batch_size(position) fails NoSuchRule { .. }
  _ = plan.batch_size(position) catch e { expect "{e}" == text }
}

test "each rule has its batch, and the usual stream is in record order" {
  plan = plan_of(six_people())
  expect_batch(plan, 0, [(0, 3), (0, 4), (1, 2), (3, 4)])
  expect_batch(plan, 1, [(0, 1), (2, 3), (4, 5)])
  expect plan.pairs().list() == pairs_of([(0, 1), (0, 3), (0, 4), (1, 2), (2, 3), (3, 4), (4, 5)])
}

test "batches can be taken at once and in any order, and asking again starts afresh" {
  plan = plan_of(six_people())
  var begun = plan.batch(1)
  expect begun.next() == Pair { first: 0, second: 1 }
  expect_batch(plan, 0, [(0, 3), (0, 4), (1, 2), (3, 4)])
  expect begun.next() == Pair { first: 2, second: 3 }
  expect_batch(plan, 1, [(0, 1), (2, 3), (4, 5)])
  expect begun.next() == Pair { first: 4, second: 5 }
  expect begun.next() is none and begun.next() is none
  expect_batch(plan, 1, [(0, 1), (2, 3), (4, 5)])
}

test "a batch has no pairs within a source, and may be empty" {
  var table = six_people()
  table.set_sources(record => values_of("a a a b b b")[record])
  expect_batch(plan_of(table), 0, [(0, 3), (0, 4)])
  expect_batch(plan_of(table), 1, [(2, 3)])

  table.set_sources(record => values_of("a a a a a b")[record])
  expect_batch(plan_of(table), 0, [])
  expect_batch(plan_of(table), 1, [(4, 5)])
}

test "a table of no records, or of one, has empty batches" {
  (surname, phone) = each(("", ""), ("Lee", "1"))
  table = table_of([("surname", surname), ("phone", phone)])
  expect_batch(plan_of(table), each(0, 1), [])
}

test "a position with no rule is an error" {
  plan = plan_of(six_people())
  expect_no_rule(plan, 2, "there's no rule at position 2: the plan has 2 rules")
  expect_no_rule(plan, -1, "there's no rule at position -1: the plan has 2 rules")
  expect_no_rule(plan, 1000, "there's no rule at position 1000: the plan has 2 rules")

  one_rule = Plan.from_rules(six_people(), [], 7, [by_phone])
  expect_no_rule(one_rule, 1, "there's no rule at position 1: the plan has 1 rule")

  no_rules = Plan.from_rules(six_people(), [], 7, [])
  expect_no_rule(no_rules, 0, "there's no rule at position 0: the plan has 0 rules")
}

test "records that an earlier rule cuts apart can be in a later batch" {
  table = table_of([("surname", "Lee Lee Lee Lee Lee"), ("phone", "1 2 3 4 1")])
  plan = Plan.from_rules(table, [], 5, [Rule { ..by_surname, max_block_size: 3 }, by_phone])
  expect_batch(plan, 0, [(0, 1), (2, 3), (2, 4), (3, 4)])
  expect_batch(plan, 1, [(0, 4)])
}

test "a learned plan has batches too" {
  table = table_of([("surname", "Lee Lee Kim Kim Fox Ng"), ("phone", "1 2 3 4 5 5")])
  plan = Plan.learn(table, neighbors([0, 2, 4]), 3)
  expect plan.rules == [by_surname, by_phone]
  expect_batch(plan, 0, [(0, 1), (2, 3)])
  expect_batch(plan, 1, [(4, 5)])
}

test "a pair that several rules make is only in the earliest one's batch" {
  table = table_of([("surname", "Lee Lee Lee Kim"), ("phone", "1 1 2 1")])
  plan = Plan.from_rules(table, [], 5, [by_surname, by_phone, by_surname])
  expect_batch(plan, 2, [])
  expect_batch(plan, 1, [(0, 3), (1, 3)])
  expect_batch(plan, 0, [(0, 1), (0, 2), (1, 2)])
  expect plan.summaries.map(summary => summary.pair_count) == [3, 3, 3]
}
