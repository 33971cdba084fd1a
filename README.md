# blocking
This package chooses which pairs of records to compare, when you're looking for duplicates and there are too many records to compare them all.

You give it some cheap *keys*, such as a postal code, some pairs that you know to match, and a *budget*, which is the most pairs that you'll compare. Records that agree on some keys form a *block*, and only records in the same block are paired. A *rule*, such as "same postal code", says how to form blocks. The package learns a *plan* of a few rules that bring your known matches together, streams the plan's pairs, and tells you which known matches it would miss.

## Learning a plan
Add the package to your project with `stet add PATH/TO/THIS/FOLDER local/blocking`. Then save this program as example.stet, and run it with `stet run example.stet`.

```stet
import local/blocking { KeyTable, Pair, Plan }

data Person { name: Text, postal_code: Text }

fn main() {
  people = [
    Person { name: "Ann Lee", postal_code: "N1" },
    Person { name: "Bo Diaz", postal_code: "N1" },
    Person { name: "Anne Lee", postal_code: "N1" },
    Person { name: "Cy Young", postal_code: "E8" },
    Person { name: "Cy Yong", postal_code: "E8" },
    Person { name: "Robert Diaz", postal_code: "" },
  ]

  // A record is known by its position. A key that's none or blank is missing.
  var table = KeyTable.new(people.size)
  table.add("postal code", at => people[at].postal_code)
  table.add("initial", at => {
    people[at].name.chars.map(c => "{c}").first_where(c => not c.is_blank())
  })

  known = [Pair { first: 0, second: 2 }, Pair { first: 1, second: 5 }]
  plan = Plan.learn(table, known, budget: 3)
  Console.print("{plan}")

  for pair in plan.pairs() {
    Console.print("{people[pair.first].name} / {people[pair.second].name}")
  }
}
```
```text
Compare 2 pairs, of a budget of 3.
Rule 1: same initial
  2 pairs, with 1 known match
Finds 1 of 2 known matches.
  misses records 1 and 5
Ann Lee / Anne Lee
Cy Young / Cy Yong
```

The pairs come in record order, each with `first < second`, and are never all in memory. `plan.pair_count` is their number, `plan.has_pair(a, b)` looks one up, and `plan.missed` lists the known matches that are left out. `plan.rules` has the rules, and `plan.summaries` says what each does by itself.

`learn` finds as many known matches as it can, and then makes as few pairs as it can. Its optional last argument is an `Options`, with `max_rules` (5), `max_keys_per_rule` (3) and `max_block_size` (none), which is a ceiling on every block. To use rules of your own, call `Plan.from_rules`, which fails if they're over the budget.

- Keys are compared byte for byte, so fold their case and spacing yourself. Give a placeholder such as "n/a" as none, or its block can use up the budget.
- The learner may spend the whole budget to find one more match or to keep identical records together, so give it the budget that you mean.
- A plan misses somewhat more of the matches that it didn't learn from. Give it a few hundred, picked at random, and hold some back to try with `has_pair`.
- A million records with 8 keys take about half a minute and 550 MB to learn from. If you have many keys, lower `max_keys_per_rule`.

For a larger example, `stet run demo/main.stet` learns a plan for 20,000 messy customers.

## How a rule forms blocks
A plan gives a pair if any of its rules puts both records in one block. A rule has up to three steps:
1. Records that have all of the rule's `keys`, and agree on them, form a block.
2. Its `split`, if it has one, subdivides the oversized blocks by further keys, as in "same surname, splitting blocks of more than 16 by birth year, then postal code". A record that lacks the key that splits its block drops out of it.
3. A block that still has more than its `max_block_size` records is cut into the fewest even runs that fit, usually in record order. The learner cuts only to fit your budget or your ceiling, and the plan says how many blocks it cut.

## Linking lists, or checking new records against old
If each of your lists is free of duplicates, put them in one table and give each record its list's name as its *source*. Two records of the same source are never a pair, and use none of your budget. A known match within one source is always missed, and the learner ignores it.

```stet
import local/blocking { KeyTable, Pair, Plan }

fn main() {
  shop: List<Text> = ["Lee", "Lee", "Kim"]
  bank: List<Text> = ["Lee", "Kim", "Kim"]
  surnames = shop + bank

  var table = KeyTable.new(surnames.size)
  table.add("surname", at => surnames[at])
  table.set_sources(at => if at < shop.size { "shop" } else { "bank" })

  plan = Plan.learn(table, [Pair { first: 0, second: 3 }], budget: 4)
  Console.print("{plan}")

  // The lower record comes first, so here that's always the shop's.
  for pair in plan.pairs() { Console.print("shop {pair.first} / bank {pair.second - shop.size}") }
}
```
```text
Compare 4 pairs, of a budget of 4.
Records of the same source are never compared.
Rule 1: same surname
  4 pairs, with 1 known match
Finds 1 of 1 known match.
shop 0 / bank 0
shop 1 / bank 0
shop 2 / bank 1
shop 2 / bank 2
```

A record whose source is none or blank may be paired with any other. So to check new records against old ones and against each other, give just the old ones a source. If a block that mixes sources has to be cut, it's dealt like cards, so that its runs mix them too.

## Working through a plan in batches
If you may not have time for every pair, take one rule's *batch* at a time, and stop when you like. Name a rule by its position in `plan.rules`, counting from 0, so the text's "Rule 1" is at position 0.

```stet
import local/blocking { KeyTable, Plan, Rule }

fn main() {
  surnames: List<Text> = ["Lee", "Kim", "Kim", "Lee", "Lee", "Fox"]
  phones: List<Text> = ["1", "2", "2", "3", "4", "1"]
  var table = KeyTable.new(surnames.size)
  table.add("surname", at => surnames[at])
  table.add("phone", at => phones[at])
  rules: List<Rule> = [Rule { keys: ["phone"] }, Rule { keys: ["surname"] }]
  plan = Plan.from_rules(table, [], 5, rules)

  var reviews_left = 4
  for position, rule in plan.rules {
    Console.print("{rule}: {plan.batch_size(position)} pairs")
    for pair in plan.batch(position) {
      if reviews_left == 0 { return }
      reviews_left -= 1
      Console.print("  {pair}")
    }
  }
}
```
```text
same phone: 2 pairs
  0 and 5
  1 and 2
same surname: 3 pairs
  0 and 3
  0 and 4
```

A pair that several rules make is only in the earliest one's batch, as 1 and 2 are here. So the sizes add up to `plan.pair_count`, and a later batch may be smaller than its rule's summary says, or empty.

## What a learned plan promises
A plan with fewer than `max_rules` rules misses no known match that one more simple rule would find within your budget and options, with or without sources. A simple rule is one of these:
- It combines up to `max_keys_per_rule` keys.
- It has one key, and cuts its blocks of more than 2, 4 or 8.
- It has one key, and splits its blocks of more than 2, 4 or 8 by one other key. Some record in those blocks must have the other key, or the split would only skip them.

If you set a ceiling, a limit above it doesn't count, and each simple rule cuts whatever is still larger than it.

The learner may choose other rules too. Beyond the promise its search is greedy, so a plan may not be the best possible, and a larger budget can still find fewer known matches.

## What's proved
These hold for learned plans and for those made from your rules. The claims are in src/proved.stet and on the calls themselves, and src/meaning.stet has the whole definition of the pairs that a rule describes.

- A plan gives every pair that its rules describe, and no other, even where blocks are split or cut. No block is larger than its rule's `max_block_size`.
- No pair comes twice, and no record is paired with itself or with another of its source.
- Two records are paired only if they agree on all of some rule's keys, and on each key that split their block. So missing keys never form a block.
- Two records agree on a key, or share a source, just when you gave both the same value and it isn't none or blank. Adding a key or giving sources leaves the rest of the table alone, and changes nothing if it fails.
- You get exactly `pair_count` pairs, `has_pair` is true just for those, and they never pass your budget. `from_rules` checks the budget on every call, and learned rules are proved to pass that check.
- Each known match is either among the pairs or in `missed`, never both, and `missed` has nothing else.
- A batch has just the pairs that its rule describes and no earlier rule does, in order, and `batch_size` is their number. Between them, the batches give each of the plan's pairs once.
- `learn` keeps to your options, and `from_rules` keeps your rules. The keys that split blocks don't count toward `max_keys_per_rule`.
- Making a plan fails if a known match doesn't name two different records of the table. Otherwise `learn` fails just when there are no known matches, and `from_rules` just when a rule names a key that the table lacks or the rules pass the budget. Asking for a batch or its size fails just when no rule has that position.

## Where the proofs stop
- Nothing is proved about how good a learned plan is, so the promise about simple rules is only tested. A learner that chose no rules, and reported every match as missed, would meet the claims.
- A plan's text, its `summaries` and `known_count`, and which error you get are only tested.
- Nothing is proved about time or memory, though the package's own loops are proved to end.
- A panic isn't ruled out, since some indexes and sums are checked at run time. The proofs are about the calls that don't panic.
- The rules on keys and sources are proved where the function that you give `add` or `set_sources` reads from a list, whatever the list holds. They aren't proved for every function.

The tests compare generated plans with a slow, plain model, and with nearby plans that might have spent the budget better. Scripts time large tables, and run the programs on this page. `stet prove` checks the proofs, and `stet test --scripts` runs all of the tests.
