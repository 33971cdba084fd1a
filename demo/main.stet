// Learns a plan for 20,000 made-up customers from 200 known duplicates, and then sees how well it
// does on the duplicates that it wasn't told about.
import blocking { Plan }
import ./people

fn main() {
  customers = people.make_up(20_000, seed: 1)
  known = customers.duplicates[..200]
  plan = Plan.learn(people.keys_of(customers.people), known, budget: 20_000)
  Console.print("{plan}")

  // This is where a real program would make its slow, careful comparison of two records.
  unknown = Set.of(customers.duplicates[known.size..])
  var found = 0
  for pair in plan.pairs() {
    if unknown.has(pair) { found += 1 }
  }

  Console.print("It also finds {found.with_commas()} of {unknown.size.with_commas()} others.")
}
