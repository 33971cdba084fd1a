// Learns plans for large tables, and checks each plan against the pairs that it then streams.
import blocking { KeyTable, Pair, Plan, Rule }
import ../demo/people
import ../tests/stairs { Stairs }
import ../tests/timing { Timing }

fn main() {
  learns_from_messy_customers()
  survives_identical_records()
  checks_new_customers_against_old()
  skips_the_pairs_of_a_huge_source(new_records: [200_000, 200_001], old_match: 0)
  skips_the_pairs_of_a_huge_source(new_records: [0, 100_000], old_match: 200_001)
  cuts_blocks_of_every_size(700, budget: 200_000, least_found: 683)
  cuts_blocks_of_every_size(1400, budget: 900_000, least_found: 1377)
  deals_a_huge_block()
  times_the_last_of_many_batches()
}

fn learns_from_messy_customers() {
  customers = people.make_up(200_000, seed: 7)
  known = customers.duplicates[..1000]
  plan = Plan.learn(people.keys_of(customers.people), known, budget: 400_000)
  check_stream(plan, known, budget: 400_000)

  unknown = customers.duplicates[known.size..]
  found = unknown.count(pair => plan.has_pair(pair.first, pair.second))
  if found * 100 < unknown.size * 97 { panic("it finds only {found} of {unknown.size} others") }
}

// Left whole, this block would make 20 billion pairs.
fn survives_identical_records() {
  var table = KeyTable.new(200_000)
  for name in ["a", "b", "c"] { table.add(name, _ => "same") }
  known = [Pair { first: 0, second: 1 }, Pair { first: 0, second: 199_999 }]
  plan = Plan.learn(table, known, budget: 1_000_000)
  check_stream(plan, known, budget: 1_000_000)
  if plan.missed != [known[1]] { panic("the neighbors should have been found:\n{plan}") }
}

fn checks_new_customers_against_old() {
  customers = people.make_up(100_000, seed: 7)
  old_count = 90_000
  var table = people.keys_of(customers.people)
  duplicates = customers.duplicates.filter(pair => pair.second >= old_count)
  known = duplicates[..500]
  without_sources = Plan.learn(table, known, budget: 40_000)

  table.set_sources(record => if record < old_count { "old" } else { none })
  plan = Plan.learn(table, known, budget: 40_000)
  check_stream(plan, known, budget: 40_000)
  if plan.pairs().any(pair => pair.second < old_count) { panic("old records are paired:\n{plan}") }

  // The budget that went on old records should now find more of the other duplicates.
  unknown = duplicates[known.size..]
  found = unknown.count(pair => plan.has_pair(pair.first, pair.second))
  found_before = unknown.count(pair => without_sources.has_pair(pair.first, pair.second))
  if found <= found_before {
    panic("it finds {found}, and {found_before} without sources")
  }
}

// Visiting the 20 billion pairs of old records would take minutes, each time that it was done.
fn skips_the_pairs_of_a_huge_source(new_records: [Size], old_match: Size) {
  start = Clock.monotonic()
  var table = KeyTable.new(200_002)
  table.add("surname", _ => "Lee")
  table.set_sources(record => if new_records.has(record) { none } else { "old" })
  known = [Pair { first: min(old_match, new_records[0]), second: max(old_match, new_records[0]) }]
  plan = Plan.learn(table, known, budget: 400_001)
  check_stream(plan, known, budget: 400_001)
  if plan.rules != [Rule { keys: ["surname"] }] or plan.pair_count != 400_001 {
    panic("the block should be whole:\n{plan}")
  }

  if not plan.missed.is_empty() { panic("the match should have been found:\n{plan}") }
  if Clock.monotonic() - start > 10s { panic("the pairs within a source took time") }
}

fn cuts_blocks_of_every_size(top: Size, budget: Size, least_found: Size) {
  stairs = Stairs.new(top)
  timing = Timing.measure(stairs.table(), stairs.known, budget, whole_budget: stairs.old_count)
  (cut, whole) = (timing.cut, timing.whole)
  if not whole.plan.missed.is_empty() {
    panic("whole blocks should find every match:\n{whole.plan}")
  }

  check_stream(cut.plan, stairs.known, budget)
  if top - cut.plan.missed.size < least_found { panic("it should find {least_found}:\n{cut.plan}") }
  if not timing.is_within(5) {
    panic("cutting took {cut.time}, and whole blocks {whole.time}")
  }
}

// In record order, just one of the runs could have had records from both lists.
fn deals_a_huge_block() {
  var table = KeyTable.new(200_000)
  table.add("surname", _ => "Lee")
  table.set_sources(record => if record < 100_000 { "shop" } else { "bank" })
  known = [Pair { first: 0, second: 100_000 }]
  plan = Plan.learn(table, known, budget: 1_000_000)
  check_stream(plan, known, budget: 1_000_000)
  if plan.pair_count != 400_000 or not plan.missed.is_empty() {
    panic("each run should have four records of each list:\n{plan}")
  }
}

// The last rule makes all 5 million pairs, and each has to be checked against 50 earlier rules. Its
// block is large and spread out, so that looking its records up in each rule would be slow.
fn times_the_last_of_many_batches() {
  var table = KeyTable.new(50_000)
  table.add("phone", record => "{record}")
  table.add("town", record => if record % 16 == 0 { "York" } else { none })
  rules = List.filled(50, Rule { keys: ["phone"] }) + [Rule { keys: ["town"] }]

  // The best of a few tries is taken, as the machine may be busy. Each has a plan of its own, or
  // the compiler may count just once.
  var stream_time = 1h, batch_time = 1h
  for spare in 0..5 {
    plan = Plan.from_rules(table, [], 5_000_000 + spare, rules)
    start = Clock.monotonic()
    count = plan.pairs().count()
    streamed = Clock.monotonic()
    if plan.batch_size(50) != count { panic("the last batch should have every pair") }
    batch_time = min(batch_time, Clock.monotonic() - streamed)
    stream_time = min(stream_time, streamed - start)
  }

  if batch_time > stream_time * 3 {
    panic("a batch took {batch_time}, and the plan {stream_time}")
  }
}

fn check_stream(plan: Plan, known: [Pair], budget: Size) {
  var unseen = Set.of(known), count = 0, last = (-1, -1)
  for pair in plan.pairs() {
    if pair.first >= pair.second or (pair.first, pair.second) <= last {
      panic("{pair} are misplaced")
    }

    last = (pair.first, pair.second)
    count += 1
    _ = unseen.swap_remove(pair)
  }

  if count != plan.pair_count or count > budget { panic("{count} pairs came from:\n{plan}") }
  if unseen != Set.of(plan.missed) { panic("{unseen.size} matches were missed by:\n{plan}") }
  check_batches(plan)
}

// Merges the batches, which have to give each pair of the stream once and nothing else.
fn check_batches(plan: Plan) {
  var left = List.filled_by(plan.rules.size, at => plan.batch_size(at))
  var batches = List.filled_by(plan.rules.size, at => plan.batch(at))
  var heads = List.filled_by(plan.rules.size, at => batches[at].next())
  for pair in plan.pairs() {
    at = heads.find(pair) else panic("{pair} aren't next in any batch of:\n{plan}")
    heads[at] = batches[at].next()
    left[at] -= 1
  }

  if heads.any(head => head is not none) { panic("a batch has extra pairs:\n{plan}") }
  if left.any(count => count != 0) { panic("the batches' sizes are off by {left}:\n{plan}") }
}
