# Notes

## Rules that must always hold
1. I never compare the same two records twice, or a record with itself.
2. Two records are never paired because they both lack a key.
3. I never get more pairs than my budget, and the plan tells me beforehand exactly how many I'll get.
4. A known match is either among my pairs or in the plan's list of missed matches, and never in both.
5. The plan that I read is the plan that runs: I get every pair that its rules describe, apart from those within a source, and no other.
6. No block is larger than its rule's `max_block_size`, or than the ceiling that I set.
7. I never get two records of the same source as a pair, and such pairs never use any of my budget.
8. Every pair in a batch is one that its rule makes, and no pair of the plan is left out of the batches.
9. A batch has exactly as many pairs as I was told beforehand.
10. A plan with room for another rule misses no known match that one more simple rule would find within my budget and options. README.md lists the simple rules.
11. Checking new records against old takes time that follows the records and the pairs that I get, even when the budget makes it cut blocks.

## Other rules
### Keys, matches and learning
- A known match counts once, whichever way round and however often it's given. `missed` is in order, with each lower record first.
- Known matches aren't chained: A with B and B with C doesn't make A with C a known match.
- Two keys can't have the same name. A key that fails to be added leaves the table as it was.
- If the learner has no rule that finds a known match and fits the budget, the plan has no rules and misses every known match. That isn't a failure.
- Every learned rule finds a known match that the plan's other rules don't.
- Spare budget goes first to known matches, as rule 10 says. What's left keeps blocks whole, for the earlier rules first. Blocks are kept whole ahead of a simple rule only if the plan then finds as many known matches.
- A block of up to 8 records is subdivided only if raising its rule's limits would pass the ceiling or the budget, or lose a known match. A split's limit is raised to 4 or 8, or to the ceiling if that's lower.
- `max_keys_per_rule` doesn't count the keys that split oversized blocks.
- The same table, matches, budget and options always give the same plan.

### Oversized blocks
- The learner picks each rule's block size, to make the best use of the budget. The caller may set a ceiling.
- A block that no key subdivides stays whole or is cut, and is never skipped. It stays whole if its rule's limit can be raised to its size within the budget and the ceiling, without losing a known match. So 10,000 records with no source, "n/a" as their only key and a budget of 1,000 give a plan with no rules.
- Spare budget doesn't lengthen runs for its own sake, but only to find a known match or keep another block whole. With a ceiling of 100 and budget to spare, 101 identical records are cut into runs of up to 8.
- A record that lacks the key that splits its block leaves it, however much budget is left, and even if the records are identical. Another rule may still pair it.
- A block's size is its number of records, whatever their sources, for splits, cuts, the ceiling and the count of blocks cut.
- A block whose records all have the same source, or all have none, is cut into even runs in record order. Any other is dealt into as many runs, like cards. Its records line up with those that have no source first, then each source's, with the sources in the order of their first record in the whole table, and in record order within each.

### Sources
- A record has one source or none. Names are compared byte for byte, and an empty or blank one is none. A record with no source may be paired with any other, including another that has none.
- Sources can be given before or after keys, and aren't a key. Giving them again replaces them, and doesn't change a plan that's already made. If giving them fails, the table is as it was.
- Pairs within a source are left out of the stream, `has_pair`, the plan's count and each rule's summary. Nor do they take time: a huge block that's nearly all one source is learned from, counted and streamed in time that follows its records and the pairs that I get.
- The learner prices rules by the pairs that I'll really get, and the rules above about spending the budget hold with those prices.
- A known match within one source isn't an error. It counts as known, is always missed, and has no effect on which rules are learned.
- When any record has a source, the plan's second line is "Records of the same source are never compared.", a missed match within one source ends with ", both from" and the source's name, and a summary says "cut" in place of "cut in record order".

### Batches
- A batch has the pairs that its rule makes and no earlier rule does, whichever batches I've taken. So the sizes add up to the plan's count, and a batch may be smaller than its rule's summary says.
- A batch comes in the usual order, with each lower record first, and may be empty. I can take several at once, or stop partway. Asking again starts afresh, and gives the same pairs.
- Positions count from 0, though the plan's text counts rules from 1. One with no rule, even a negative one, is an error that I can catch, for a batch or its size: "there's no rule at position 2: the plan has 2 rules", or "1 rule". As in the other texts, a count has commas and a position doesn't.
- A batch is never all in memory. Counting or streaming it takes about as long as streaming the whole plan, at most.
