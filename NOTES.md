# Notes

## Open questions about the spec
- **How large is an oversized block?** The spec doesn't say. Each rule gets the size that makes the best use of the budget, and the caller may set a ceiling.
- **What if no key can subdivide an oversized block,** as when thousands of records are identical? It stays whole if its rule's limit can be raised to its size within the budget and the ceiling, without losing a known match. Otherwise it's cut into even runs, in record order, and the plan says so. Dropping it would lose the most obvious duplicates. But a placeholder then costs at least one pair for every two records: 10,000 records with "n/a" as their only key, and a budget of 1,000, give a plan with no rules. The alternative is a rule that skips such a block.
- **Should spare budget make the runs of a cut block longer?** It doesn't, unless that finds a known match or keeps another block whole. With a ceiling of 100 and budget to spare, 101 identical records are cut into runs of up to 8. The alternative is two runs, at the price of spending most budgets on placeholders.
- **What about a record that lacks the key that subdivides its block?** It leaves that block, since missing keys never form a block. Another rule may still pair it. That goes for identical records too, so a whole block can drop out, however much budget is left, and the plan shows only the known matches that it loses. If just one of 100 identical records has a phone number, the learner may split them by phone and compare none of them. The alternative is to keep the records that lack the key together, as a block of the rule's other keys.

## Rules that must always hold
1. I never compare the same two records twice, or a record with itself.
2. Two records are never paired because they both lack a key.
3. I never get more pairs than my budget, and the plan tells me beforehand exactly how many I'll get.
4. A known match is either among my pairs or in the plan's list of missed matches, and never in both.
5. The plan that I read is the plan that runs: I get every pair that its rules describe, and no other.
6. No block is larger than its rule's `max_block_size`, or than the ceiling that I set.

## Other rules
- A known match counts once, whichever way round and however often it's given. `missed` is in order, with each lower record first.
- Known matches aren't chained: A with B and B with C doesn't make A with C a known match.
- Two keys can't have the same name. A key that fails to be added leaves the table as it was.
- If no rule that finds a known match fits the budget, the plan has no rules and misses every known match. That isn't a failure.
- Every learned rule finds a known match that the plan's other rules don't.
- Spare budget goes first to known matches: a plan with fewer than `max_rules` rules misses none that one more combination of keys would find within the budget and the options. What's left keeps blocks whole, for the earlier rules first.
- A block of up to 8 records is subdivided only if raising its rule's limits would pass the ceiling or the budget, or lose a known match. A split's limit is raised to 4 or 8, or to the ceiling if that's lower.
- `max_keys_per_rule` doesn't count the keys that split oversized blocks.
- The same table, matches, budget and options always give the same plan.
