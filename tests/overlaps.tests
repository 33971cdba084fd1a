// Learns plans from keys that nearly always agree with each other, so that a second rule adds few
// pairs to the first one's many, and with budgets that have little to spare.
import blocking { Options, Pair, Plan, Rule }
import random
import ./budget_checks { Request }
import ./tables { Records }

const key_names: List<Text> = ["a", "b", "c", "d"]

fn request_of(seed: u64) -> Request {
  // Each record has a group, and a key that only that group has, or else every key.
  var rng = random.new(seed), groups = List<(Int, Int?)>(), known = List<Pair>()
  for group in 0..100 + rng.below(200) {
    if group == 0 or rng.below(30) == 0 {
      known.push(Pair { first: groups.size, second: groups.size + 1 })
      groups.grow_by(2 + rng.below(3), (group, rng.below(key_names.size)))
    } else {
      groups.grow_by(2 + rng.below(7), (group, none))
    }
  }

  var keys = Map<Text, List<Text?>>()
  for key, name in key_names {
    keys[name] = groups.map(((group, only_key)) => {
      if only_key is none or only_key == key { "{group}" } else { "" }
    })
  }

  records = Records { count: groups.size, keys }
  some_rules = key_names[..1 + rng.below(key_names.size)].map(name => Rule { keys: [name] })
  needed = Plan.from_rules(records.table(), [], Size.largest(), some_rules).pair_count
  options = Options { max_rules: 1 + rng.below(5) }
  Request.new(records, known, needed + rng.below(4), options)
}

test "a tight budget is spent on known matches, however much the rules overlap" (seed: u64) {
  request = request_of(seed)
  request.expect_no_match_within_reach(request.learn())
}
