# blocking
Chooses which pairs of records to compare, when you're looking for duplicates and there are too many records to compare them all. You give it some cheap keys, some pairs that you know to match, and a budget. It learns a few rules that bring those matches together, streams the pairs that the rules make, and tells you which known matches it would miss.

Add it to your project with `stet add PATH/TO/THIS/FOLDER local/blocking`.

```stet
import local/blocking { KeyTable, Pair, Plan }

data Person { name: Text, postal_code: Text }

fn main() {
  people = [
    Person { name: "Ann Lee", postal_code: "N1" },
    Person { name: "Bo Diaz", postal_code: "N1" },
    Person { name: "Anne Lee", postal_code: "N1" },
    Person { name: "Cy Young", postal_code: "E8" },
    Person { name: "Cy Yong", postal_code: "E8" },
    Person { name: "Robert Diaz", postal_code: "" },
  ]

  // A record is known by its position. A key that's none or blank is missing.
  var table = KeyTable.new(people.size)
  table.add("postal code", at => people[at].postal_code)
  table.add("initial", at => {
    people[at].name.chars.map(c => "{c}").first_where(c => not c.is_blank())
  })

  known = [Pair { first: 0, second: 2 }, Pair { first: 1, second: 5 }]
  plan = Plan.learn(table, known, budget: 3)
  Console.print("{plan}")

  for pair in plan.pairs() {
    Console.print("{people[pair.first].name} / {people[pair.second].name}")
  }
}
```
```text
Compare 2 pairs, of a budget of 3.
Rule 1: same initial
  2 pairs, with 1 known match
Finds 1 of 2 known matches.
  misses records 1 and 5
Ann Lee / Anne Lee
Cy Young / Cy Yong
```

demo/main.stet learns a plan for 20,000 messy customers. Build it with `stet build demo/main.stet -o tmp/demo`, and run `tmp/demo`.

## Linking two lists
If each list is free of duplicates, put both in one table and give each record its list's name as its source. Two records of the same source are never a pair, and such pairs use none of your budget.

```stet
import local/blocking { KeyTable, Pair, Plan }

fn main() {
  shop: List<Text> = ["Lee", "Lee", "Kim"]
  bank: List<Text> = ["Lee", "Kim", "Kim"]
  surnames = shop + bank

  var table = KeyTable.new(surnames.size)
  table.add("surname", at => surnames[at])
  table.set_sources(at => if at < shop.size { "shop" } else { "bank" })

  plan = Plan.learn(table, [Pair { first: 0, second: 3 }], budget: 4)
  Console.print("{plan}")

  // The lower record comes first, so here that's always the shop's.
  for pair in plan.pairs() { Console.print("shop {pair.first} / bank {pair.second - shop.size}") }
}
```
```text
Compare 4 pairs, of a budget of 4.
Records of the same source are never compared.
Rule 1: same surname
  4 pairs, with 1 known match
Finds 1 of 1 known match.
shop 0 / bank 0
shop 1 / bank 0
shop 2 / bank 1
shop 2 / bank 2
```
There may be any number of sources, in any order. A known match within one source is always missed, and the learner ignores it, so learn from matches across the lists.

## Checking new records against old
Give the cleaned records a source, and the new ones none. A record with no source may be paired with any other, so each new record is compared with the old ones and with the other new ones. Here the first `old_count` records are the old ones:

```stet
table.set_sources(at => if at < old_count { "old" } else { none })
```
If the new records have no duplicates among themselves, give them a source too.

## Working through a plan in batches
`plan.pairs()` goes in record order. If you may not have time for all of them, take one rule's batch at a time, and stop when you like. Name a rule by its position in `plan.rules`, counting from 0, so the text's "Rule 1" is at position 0.

```stet
import local/blocking { KeyTable, Plan, Rule }

fn main() {
  surnames: List<Text> = ["Lee", "Kim", "Kim", "Lee", "Lee", "Fox"]
  phones: List<Text> = ["1", "2", "2", "3", "4", "1"]
  var table = KeyTable.new(surnames.size)
  table.add("surname", at => surnames[at])
  table.add("phone", at => phones[at])
  rules: List<Rule> = [Rule { keys: ["phone"] }, Rule { keys: ["surname"] }]
  plan = Plan.from_rules(table, [], 5, rules)

  var reviews_left = 4
  for position, rule in plan.rules {
    Console.print("{rule}: {plan.batch_size(position)} pairs")
    for pair in plan.batch(position) {
      if reviews_left == 0 { return }
      reviews_left -= 1
      Console.print("  {pair}")
    }
  }
}
```
```text
same phone: 2 pairs
  0 and 5
  1 and 2
same surname: 3 pairs
  0 and 3
  0 and 4
```
A pair that several rules make is only in the earliest one's batch, so you never compare it twice, and the sizes add up to `plan.pair_count`. Here 1 and 2 share a surname too, but they're only in the first batch. A later batch may therefore be smaller than its rule's summary says, or empty.

You can take batches in any order, or several at once, and asking for one again starts it afresh. The order that you take them in doesn't change what's in them. For a later rule to have all of its pairs, put it first in a plan from `from_rules`.

## Calls
| Call | What it does |
|-|-|
| `KeyTable.new(record_count)` | Starts a table with no keys. |
| `table.add(name, value_of)` | Adds a key. Values are compared byte for byte, so fold their case and spacing yourself. |
| `table.set_sources(source_of)` | Gives each record a source, in place of any that it had, before or after the keys. Names are compared byte for byte, and a blank one is none. |
| `Plan.learn(table, known, budget, options)` | Chooses rules that find as many known matches as it can within the budget, and then as few pairs as it can. |
| `Plan.from_rules(table, known, budget, rules)` | Uses rules that you wrote, or learned from other records. It fails if they make more pairs than the budget. |
| `plan.pairs()` | Iterates over the pairs in order, each with `first < second`. They're never all in memory. |
| `plan.batch(position)` | Iterates in the same way over the pairs that this rule makes and no earlier rule does. It fails with `NoSuchRule` if the plan has no rule there. |
| `plan.batch_size(position)` | Counts that batch's pairs, which takes as long as streaming it. It fails in the same way. |
| `plan.has_pair(a, b)` | Says whether two records are among the pairs. |
| `plan.missed`, `plan.pair_count` | The known matches that are left out, and the exact number of pairs. |
| `plan.rules`, `plan.summaries`, `"{plan}"` | The rules, what each does by itself, and all of it as text. |

`Options {}` can be left out. It has `max_rules` (5), `max_keys_per_rule` (3) and `max_block_size` (none).

## Rules
A pair is produced if any rule puts both records in one block, and they aren't of the same source. A block's size is its number of records, whatever their sources. A rule has up to three steps:
1. Records that have all of its `keys`, and agree on them, form a block.
2. `split` subdivides the oversized blocks by further keys, as in "same surname, splitting blocks of more than 16 by birth year, then postal code". Rare surnames then need no other agreement. A record that lacks the key that splits its block drops out of it.
3. A block that still has more than `max_block_size` records is cut into even runs. They're in record order if its records all have the same source, or all have none. Otherwise they're dealt like cards, so that the runs mix the sources: first the records with no source, then each source's, with the sources in the order of their first record in the table. The learner cuts only to fit the budget or your `max_block_size`, and the plan says how many blocks it cut.

## What a learned plan promises
A plan with fewer than `max_rules` rules misses no known match that one more simple rule would find within your budget and options, with or without sources. These are the simple rules:
- Any combination of up to `max_keys_per_rule` keys.
- One key, cutting its blocks of more than 2, 4 or 8.
- One key, splitting its blocks of more than 2, 4 or 8 by one other key. Some record in those blocks must have the other key, or the split would only skip them.

If you set `max_block_size`, a limit above it doesn't count, and each simple rule cuts whatever is still larger than it. To check the promise, give `from_rules` the plan's rules and one of these. It either fails as over the budget, or misses the same matches.

The learner may choose other rules too. Beyond the promise its search is greedy, so a plan may not be the best possible, and a larger budget can still find fewer known matches.

## What to expect
- The learner may spend the whole budget to find one more known match, or to keep identical records together, so give it the budget that you mean. It doesn't add rules just because there's budget left.
- Give a placeholder such as "n/a" as none. Otherwise it's a value like any other, and its block can use up the budget.
- A plan fits the matches that it learned from, and misses somewhat more of the others. Give it a few hundred, picked at random. To measure it fairly, hold some back and try them with `has_pair`.
- On one core, a million records with 8 keys and a budget of 5 million took about 25 s and 550 MB to learn, and half a second to stream. Time grows with the records, the budget and the number of combinations of keys: 100,000 records took 26 s with 20 keys. Lower `max_keys_per_rule` if you have many.
- Pairs within a source take no time: 200,000 identical old records and 2 new ones take under a second to learn from and stream. Sources have a cost of their own, though. With them, learning from that million took 28 to 44 s.
- A budget that cuts blocks takes a few times as long to learn from, at most. For a million old and new records with one key, in blocks of 1,400 different sizes, it took two to three times as long as keeping them whole.
- A batch takes about as long as the whole stream at most, and usually much less. Those of a learned plan for a million records took 0.01 to 0.1 s each. The slowest that was tried, where the last of 51 rules made every pair, took about one and a half times as long as its stream.

## What's proved
These hold for learned plans and for those made from your rules. "Rules" above says which pairs a rule describes.

Keys and sources:
- Two records agree on a key just when you gave both the same value, and it isn't none or blank. The same goes for sharing a source.
- Giving sources leaves the keys alone, and adding a key leaves the sources and the other keys alone. If either fails, the table is as it was.

Pairs:
- A plan gives every pair that its `rules` describe for your table, and no other, even where blocks are split or cut.
- No pair comes twice, either way round, and no record is paired with itself.
- Two records of the same source are never paired, and such pairs use none of your budget.
- Missing keys never form a block. Two records are paired only if they have all of some rule's `keys` and agree on them, and on each key that split their block. If that rule has no split or cut, and they aren't of the same source, agreeing is enough.
- No block is larger than its rule's `max_block_size`.
- You get exactly `pair_count` pairs, and that's never more than your budget. `from_rules` checks the budget on every call, by counting the pairs. The rules that `learn` chooses are proved to pass that check.
- `has_pair` is true just for the plan's pairs, either way round.
- Each known match is either among the pairs or in `missed`, never both, and `missed` has nothing else.

Batches:
- A batch has just the pairs that its rule describes and no earlier rule does, in order, and `batch_size` is exactly their number. Either call fails just when the plan has no rule at that position.
- Between them, the batches give each of the plan's pairs once and nothing else, so they keep to the budget too.

Making a plan:
- `from_rules` keeps the rules that you gave it. It fails just when a known match doesn't name two different records of the table, a rule names a key that the table lacks, or the rules describe more pairs than the budget.
- `learn` keeps to `max_rules`, `max_keys_per_rule` and `max_block_size`. The keys that split oversized blocks don't count toward `max_keys_per_rule`.
- `learn` fails just when there are no known matches, or one of them doesn't name two different records of the table.

Where the proofs stop:
- Nothing is proved about how good a learned plan is, so the promise about simple rules is only tested. A learner that chose no rules, and reported every match as missed, would meet the claims.
- A plan's text and the numbers in its `summaries` are only tested.
- Nothing is proved about time or memory, though the package's own loops are proved to end.
- A panic isn't ruled out, since some indexes and sums are checked at run time. The proofs are about the calls that don't panic.
- The rules on keys and sources are proved where the function that you give `add` or `set_sources` reads from a list, whatever the list holds. They aren't proved for every function.

The claims are in src/proved.stet and on the calls themselves. src/meaning.stet defines the pairs that a rule describes.

## What's only tested
Generated cases are compared with a slow, plain model. Some have over 100 records, 6 keys and 6 rules, with splits at 4 to 32 and cuts in several rules. Some have no sources, and others have up to three, mixed with records that have none. They cover these:
- The numbers in `summaries`, including `blocks_cut`, and `known_count`.
- Every learned rule finds a known match that the others don't, and the same inputs give the same plan.
- A known match within a source has no effect on which rules are learned.
- With no ceiling, a learned rule cuts blocks only if keeping them all whole would pass the budget.

Other generated cases compare a learned plan with nearby plans, which `from_rules` makes, with and without sources:
- If it may have another rule, no simple rule fits beside it and finds more.
- It finds at least as many known matches as any one combination of keys that fits the options and the budget, and has no block larger than your `max_block_size`.
- No cut can be loosened to keep a block whole, and no split below 8 can be raised to 4 or 8, without passing the ceiling or the budget, or losing a known match.

Examples test a plan's text, which error you get and its text, and a `value_of` that has state. Examples and generated cases both take several batches at once. test/large.stet learns and streams plans for 200,000 records, whole and in batches. It times a block that's nearly all one source, blocks of many sizes that have to be cut, and the last batch of a plan with many rules. test/cutting.stet times the cutting of 30 more tables of new and old records. test/readme.sh runs the programs on this page.
