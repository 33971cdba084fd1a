# blocking
Chooses which pairs of records to compare, when you're looking for duplicates and there are too many records to compare them all. You give it some cheap keys, some pairs that you know to match, and a budget. It learns a few rules that bring those matches together, streams the pairs that the rules make, and tells you which known matches it would miss.

Add it to your project with `stet add PATH/TO/THIS/FOLDER local/blocking`.

```stet
import local/blocking { KeyTable, Pair, Plan }

data Person { name: Text, postal_code: Text }

fn main() {
  people = [
    Person { name: "Ann Lee", postal_code: "N1" },
    Person { name: "Bo Diaz", postal_code: "N1" },
    Person { name: "Anne Lee", postal_code: "N1" },
    Person { name: "Cy Young", postal_code: "E8" },
    Person { name: "Cy Yong", postal_code: "E8" },
    Person { name: "Robert Diaz", postal_code: "" },
  ]

  // A record is known by its position. A key that's none or blank is missing.
  var table = KeyTable.new(people.size)
  table.add("postal code", at => people[at].postal_code)
  table.add("initial", at => people[at].name.first_bytes(1))

  known = [Pair { first: 0, second: 2 }, Pair { first: 1, second: 5 }]
  plan = Plan.learn(table, known, budget: 3)
  Console.print("{plan}")

  for pair in plan.pairs() {
    Console.print("{people[pair.first].name} / {people[pair.second].name}")
  }
}
```
```text
Compare 2 pairs, of a budget of 3.
Rule 1: same initial
  2 pairs, with 1 known match
Finds 1 of 2 known matches.
  misses records 1 and 5
Ann Lee / Anne Lee
Cy Young / Cy Yong
```

demo/main.stet learns a plan for 20,000 messy customers. Build it with `stet build demo/main.stet -o tmp/demo`, and run `tmp/demo`.

## Calls
| Call | What it does |
|-|-|
| `KeyTable.new(record_count)` | Starts a table with no keys. |
| `table.add(name, value_of)` | Adds a key. Values are compared byte for byte, so fold their case and spacing yourself. |
| `Plan.learn(table, known, budget, options)` | Chooses rules that find as many known matches as it can within the budget, and then as few pairs as it can. |
| `Plan.from_rules(table, known, budget, rules)` | Uses rules that you wrote, or learned from other records. It fails if they make more pairs than the budget. |
| `plan.pairs()` | Iterates over the pairs in order, each with `first < second`. They're never all in memory. |
| `plan.has_pair(a, b)` | Says whether two records are among the pairs. |
| `plan.missed`, `plan.pair_count` | The known matches that are left out, and the exact number of pairs. |
| `plan.rules`, `plan.summaries`, `"{plan}"` | The rules, what each does by itself, and all of it as text. |

`Options {}` can be left out. It has `max_rules` (5), `max_keys_per_rule` (3) and `max_block_size` (none).

## Rules
A pair is produced if any rule puts both records in one block. A rule has up to three steps:
1. Records that have all of its `keys`, and agree on them, form a block.
2. `split` subdivides the oversized blocks by further keys, as in "same surname, splitting blocks of more than 16 by birth year, then postal code". Rare surnames then need no other agreement. A record that lacks the key that splits its block drops out of it.
3. A block that still has more than `max_block_size` records is cut into even runs, in record order. The learner does this only to fit the budget or your `max_block_size`, and the plan says how many blocks it cut.

## What to expect
- The search is greedy, so a plan may not be the best possible.
- It will spend the whole budget to find one more known match, so give it the budget that you mean. It doesn't add rules just because there's budget left.
- A plan fits the matches that it learned from, and misses somewhat more of the others. Give it a few hundred, picked at random. To measure it fairly, hold some back and try them with `has_pair`.
- On one core, a million records with 8 keys and a budget of 5 million took about 25 s and 550 MB to learn, and half a second to stream. Time grows with the records, the budget and the number of combinations of keys: 100,000 records took 26 s with 20 keys. Lower `max_keys_per_rule` if you have many.

## What's proved
- No pair comes twice, either way round, and no record is paired with itself.
- The iterator gives exactly `pair_count` pairs, and they're just those for which `has_pair` is true.
- Each known match is either among the pairs or in `missed`, never both, and `missed` has nothing else.
- `learn` fails only if there are no known matches, or one of them doesn't name two different records of the table.
- No plan gives more pairs than its budget. That holds because the pairs are counted on every call, before a plan is returned. That the learner's rules always pass this count is only tested, and it would panic if they didn't.

Forming the blocks is only tested, by comparing generated cases with a slow, plain model. That covers these: missing keys never form a block, the pairs are just those that the rules describe, and no block is over its `max_block_size`. It's also only tested that a plan keeps to the other options, and finds at least as many known matches as any one combination of keys that fits them and the budget.
