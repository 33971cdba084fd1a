// Learns plans from a few keys with small blocks and many gaps, and with budgets that are often too
// low for whole blocks.
import blocking { Options, Pair }
import random
import ./budget_checks { Request }
import ./tables { Records }

fn request_of(seed: u64) -> Request {
  var rng = random.new(seed), keys = Map<Text, List<Text?>>()
  size = 4 + rng.below(40)
  for key in 0..1 + rng.below(4) {
    (value_count, percent_missing) = (1 + rng.below(12), rng.below(80))
    keys["key {key}"] = List.filled_by(size, _ => {
      if rng.below(100) < percent_missing { "" } else { "{rng.below(1 + rng.below(value_count))}" }
    })
  }

  names: List<Text?> = ["", "old", "shop", "bank"]
  source_count = 1 + rng.below(names.size)
  sources = List.filled_by(size, _ => names[rng.below(source_count)])

  known = List.filled_by(1 + rng.below(20), _ => {
    first = rng.below(size - 1)
    Pair { first, second: first + 1 + rng.below(1 + rng.below(size - 1 - first)) }
  })

  options = Options {
    max_rules: 1 + rng.below(6),
    max_keys_per_rule: 1 + rng.below(3),
    max_block_size: if rng.below(2) == 0 { 2 + rng.below(12) } else { none },
  }

  Request.new(Records { count: size, keys, sources }, known, rng.below(8 << rng.below(7)), options)
}

test "a plan with room misses no known match that one more simple rule would find" (seed: u64) {
  set_time_limit(120s)
  for step in 0..10 {
    request = request_of(seed +% u64(step))
    request.expect_no_match_within_reach(request.learn())
  }
}
