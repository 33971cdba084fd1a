# Reviews

## 2027-01-07, at 749b2a7
I called the package from another project, added as README.md says.
- README.md's three programs print what it shows.
- 200,000 random tables of up to 97 records had many ties, repeated keys, five layouts of sources, ceilings, and budgets from 0 to the largest. I compared each learned plan's batches, sizes and summaries with its rules run alone, and the plan with nearby plans. Only bug 1 showed.
- Tables of 0 to 2 records, an empty key name, the largest limits and positions, and a batch that's read past its end all behaved.
- I timed up to a million records, 50,000 known matches, 100,000 sources, 21 rules and 5 billion pairs. No batch was slower than its plan's stream. Learning showed bug 2.

### Bugs
**1. With a ceiling, a known match is missed though one more rule would find it, and nearly all of the budget is spare.**
- Input: 12 records with no sources. The key "surname" is Lee for all, and "year" is 1, 1, 2, 2, 3, 3, 4, 5, 6, 7, 8, 9. Learn from (0,1), (2,3), (4,5) and (6,7), with a budget of 1,000 and `Options { max_block_size: 10 }`.
- Right answer: all four are found. NOTES.md says that a plan with fewer than `max_rules` rules "misses none that one more combination of keys would find within the budget and the options". Given the plan's rule and `Rule { keys: ["surname"], max_block_size: 10 }`, `from_rules` finds all four in 30 pairs. So does `learn`, if the table has no "year" key.
- What it did: one rule, "same year, cutting blocks of more than 10", with 3 pairs. It misses (6,7).
- 2,294 of the random tables missed a match in this way, and 339 of those got no rules at all. In each, the ceiling cuts a block of the rule that would have helped. The tests leave such rules out, but NOTES.md makes no exception for them.

**2. Checking new records against old can take minutes, when the budget is a little short of keeping every block whole.**
- Input: 982,100 records with one key, surname. For each s from 1 to 1,400 in turn, there are s records with surname s and the source "old". Then come 1,400 records with no source, one for each surname in the same order. Each of those is a known match with its surname's old record number `7919 % s`, counting from 0. The options are the defaults.
- Right answer: seconds. NOTES.md says that blocks which are nearly all one source are learned from "in time that follows its records and the pairs that I get". With a budget of 980,700, this table takes 3 s. README.md gives 28 to 44 s for as many records with 8 keys and five times the budget.
- What it did: with budgets of 950,000, 900,000 and 800,000, `learn` took 139 to 160 s. Making and streaming the same plans with `from_rules` took 0.3 s. A quarter of the records (s up to 700, a budget of 200,000) took 7 s, so four times the input took about 19 times as long.
- A million records with random, skewed surnames, of which 1,000 were new, took 108 s with 500 known matches and a budget of 500,000.

**3. The "initial" key in README.md's first example is missing for any name that doesn't begin with an ASCII character.** The package does as it's told, but callers will copy this.
- Input: "Émile Roy", "Émile Roi", "Иван" and "Иван", with that example's key, `name.first_bytes(1)`, and the rule "same initial".
- Right answer: (0,1) and (2,3), since each two have the same initial.
- What it did: no pairs.

### Known gaps, for the owner to decide
I saw each of these. The first two were settled in the ticket on sources, and are here because of what they can cost.
- **A whole block can drop out, and the plan doesn't say so.** 100 records are all Lee, and just one has a phone. Two Kims share a phone, two Foxes have none, and those are the two known matches. With a budget of a million, the plan splits surnames by phone, makes 2 pairs and "Finds 2 of 2 known matches". No Lee is compared.
- **A placeholder can leave a plan with no rules.** Two records share a phone and are the known match, and 10,000 have "n/a". With a budget of 1,000, the plan has no rules, though one pair would find the match. Its text doesn't say why.
- **A later batch, taken alone, can lack nearly all of its rule's pairs.** This is NOTES.md's open question, and I think that its choice is the right one. But in one learned plan, a rule whose summary had 322 pairs and 188 known matches had a batch of 3. Someone who picks a batch by its summary won't get what they expect.
- **The first batch may not be the best value.** README.md's example works through the batches in order until time runs out. For the demo's 200,000 customers (seed 7), 1,000 known matches and a budget of 100 million, the first rule has 795 of them in 882,964 pairs, and the second has 755 in 69,983.
