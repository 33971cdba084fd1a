# Notes

## Rules that must always hold
1. I never compare the same two records twice, or a record with itself.
2. Two records are never paired because they both lack a key.
3. I never get more pairs than my budget, and I'm told beforehand exactly how many I'll get, from the plan and from each batch.
4. A known match is either among my pairs or in the plan's list of missed matches, and never in both.
5. The plan that I read is the plan that runs: I get every pair that its rules describe, and no other. That holds in batches too, and each batch has only its own rule's pairs.
6. No block is larger than its rule's `max_block_size`, or than the ceiling that I set.
7. I never get two records of the same source as a pair, and such pairs never use any of my budget.
8. A plan with room for another rule misses no known match that one more simple rule would find within my budget and options. README.md lists the simple rules.
9. Pairs within a source take no time. Checking new records against old takes time that follows the records and the pairs that I get, and at most a few times as long if the budget makes it cut blocks.

## Other rules
### Keys, sources and known matches
- Two keys can't have the same name.
- Sources aren't a key. There may be any number, in any order, and their names are compared byte for byte. They can be given before or after the keys. Giving them again replaces them, and doesn't change a plan that's already made.
- A known match counts once, whichever way round and however often it's given, even if it's within a source. `missed` is in order, with each lower record first.
- Known matches aren't chained: A with B and B with C doesn't make A with C a known match.

### Learning
- The same table, matches, budget and options always give the same plan.
- Every learned rule finds a known match that the plan's other rules don't. If no such rule fits the budget, the plan has no rules, which isn't a failure.
- A plan finds at least as many known matches as any one combination of keys that fits the budget and the options, and has no block over the ceiling.
- The learner picks each rule's limits, and prices a rule by the pairs that I'll really get.
- Spare budget goes first to known matches. What's left keeps blocks whole, for the earlier rules first. Blocks are kept whole ahead of a simple rule only if the plan then finds as many known matches.
- A learned rule cuts a block, or splits one of up to 8 records, only if raising its limits to keep the block whole would pass the ceiling or the budget, or lose a known match. A split's limit is raised to 4 or 8, or to the ceiling if that's lower.
- Spare budget doesn't lengthen runs for its own sake, but only to find a known match or keep another block whole.
- A record that lacks the key that splits its block drops out however much budget is left, and even if the records are identical. Another rule may still pair it.
- A block that no key subdivides stays whole or is cut, and is never skipped, even if the plan is then left with no rules.

### Blocks with sources
- A block's size is its number of records, whatever their sources, for splits, cuts, the ceiling and the count of blocks cut. A summary's counts of pairs and matches leave out those within a source.
- A block is cut in record order if its records all have the same source, or all have none. Any other is dealt into as many runs. Its records line up with those that have no source first, then each source's, with the sources in the order of their first record in the whole table, and in record order within each.

### Batches
- I can take batches in any order or several at once, which doesn't change what's in them. Asking for one again starts it afresh.
- A batch is never all in memory. Counting or streaming it takes about as long as streaming the whole plan, at most.

### Texts and errors
- Counts and limits have commas, and positions don't. The plan's text counts rules from 1.
- When any record has a source, the plan's second line is "Records of the same source are never compared.", a missed match within one source ends with ", both from" and the source's name, and a summary says "cut" in place of "cut in record order".
- A wrong known match is reported before a key that the table lacks, and that before rules that are over the budget.
- A batch's position with no rule, even a negative one, is a `NoSuchRule` that I can catch: "there's no rule at position 2: the plan has 2 rules", or "1 rule".
