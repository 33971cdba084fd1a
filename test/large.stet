// Learns plans for large tables, and checks each plan against the pairs that it then streams.
import blocking { KeyTable, Pair, Plan }
import ../demo/people

fn main() {
  learns_from_messy_customers()
  survives_identical_records()
}

fn learns_from_messy_customers() {
  customers = people.make_up(200_000, seed: 7)
  known = customers.duplicates[..1000]
  plan = Plan.learn(people.keys_of(customers.people), known, budget: 400_000)
  check_stream(plan, known, budget: 400_000)

  unknown = customers.duplicates[known.size..]
  found = unknown.count(pair => plan.has_pair(pair.first, pair.second))
  if found * 100 < unknown.size * 97 { panic("it finds only {found} of {unknown.size} others") }
}

// Left whole, this block would make 20 billion pairs.
fn survives_identical_records() {
  var table = KeyTable.new(200_000)
  for name in ["a", "b", "c"] { table.add(name, _ => "same") }
  known = [Pair { first: 0, second: 1 }, Pair { first: 0, second: 199_999 }]
  plan = Plan.learn(table, known, budget: 1_000_000)
  check_stream(plan, known, budget: 1_000_000)
  if plan.missed != [known[1]] { panic("the neighbors should have been found:\n{plan}") }
}

fn check_stream(plan: Plan, known: [Pair], budget: Size) {
  var unseen = Set.of(known), count = 0, last = (-1, -1)
  for pair in plan.pairs() {
    if pair.first >= pair.second or (pair.first, pair.second) <= last {
      panic("{pair} are misplaced")
    }

    last = (pair.first, pair.second)
    count += 1
    _ = unseen.swap_remove(pair)
  }

  if count != plan.pair_count or count > budget { panic("{count} pairs came from:\n{plan}") }
  if unseen != Set.of(plan.missed) { panic("{unseen.size} matches were missed by:\n{plan}") }
}
