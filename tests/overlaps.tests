// Learns plans from keys that nearly always agree with each other, so that a second rule adds few
// pairs to the first one's many, and with budgets that have little to spare.
import blocking { Options, Pair, Plan, Rule }
import random
import ./budget_checks { Request }

const key_names: List<Text> = ["a", "b", "c", "d"]

fn request_of(seed: u64) -> Request {
  // Each record has a group, and a key that only that group has, or else every key.
  var rng = random.new(seed), records = List<(Int, Int?)>(), known = List<Pair>()
  for group in 0..100 + rng.below(200) {
    if group == 0 or rng.below(30) == 0 {
      known.push(Pair { first: records.size, second: records.size + 1 })
      records.grow_by(2 + rng.below(3), (group, rng.below(key_names.size)))
    } else {
      records.grow_by(2 + rng.below(7), (group, none))
    }
  }

  var keys = Map<Text, List<Text>>()
  for key, name in key_names {
    keys[name] = records.map(((group, only_key)) => {
      if only_key is none or only_key == key { "{group}" } else { "" }
    })
  }

  table = budget_checks.table_of(keys)
  some_rules = key_names[..1 + rng.below(key_names.size)].map(name => Rule { keys: [name] })
  needed = Plan.from_rules(table, [], Size.largest(), some_rules).pair_count
  options = Options { max_rules: 1 + rng.below(5) }
  Request { table, keys, known, budget: needed + rng.below(4), options }
}

test "a tight budget is spent on known matches, however much the rules overlap" (seed: u64) {
  request = request_of(seed)
  request.expect_no_match_within_reach(request.learn())
}
