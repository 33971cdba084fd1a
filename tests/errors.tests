// Which error a caller gets, and what it says.
import blocking { KeyTable, Pair, Plan, Rule }
import ./tables { table_of }

fn two_lees() -> KeyTable { table_of([("surname", "Lee Lee")]) }

const by_surname = Rule { keys: ["surname"] }
const by_town = Rule { keys: ["town"] }

fn error_of<E: Shown>(call: fn() fails E) -> Text? {
  call() catch e { return "{e}" }
  none
}

test "an error says what the caller got wrong" {
  var table = two_lees()
  expect error_of(() => { _ = Plan.learn(table, [], 1) })
    == "a plan can't be learned without a known match"
  expect error_of(() => { _ = Plan.learn(table, [Pair { first: 1, second: 1 }], 1) })
    == "a known match pairs record 1 with itself"
  expect error_of(() => { _ = Plan.from_rules(table, [], 1, [by_town]) })
    == "there's no key named \"town\""
  expect error_of(() => table.add("surname", _ => "Kim"))
    == "there's already a key named \"surname\""
}

test "a wrong known match is reported before a wrong key, and that before the budget" {
  outside = Pair { first: 0, second: 2 }
  expect Plan.from_rules(two_lees(), [outside], 0, [by_surname, by_town]) fails :no_such_record(_)
  expect Plan.from_rules(two_lees(), [], 0, [by_surname, by_town]) fails :no_such_key("town")
  expect Plan.from_rules(two_lees(), [], 0, [by_surname]) fails :over_budget(0)
}
