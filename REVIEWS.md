# Reviews

## 2027-01-07, at 749b2a7
I called the package from another project, added as README.md says.
- README.md's three programs print what it shows.
- 200,000 random tables of up to 97 records had many ties, repeated keys, five layouts of sources, ceilings, and budgets from 0 to the largest. I compared each learned plan's batches, sizes and summaries with its rules run alone, and the plan with nearby plans. Only bug 1 showed.
- Tables of 0 to 2 records, an empty key name, the largest limits and positions, and a batch that's read past its end all behaved.
- I timed up to a million records, 50,000 known matches, 100,000 sources, 21 rules and 5 billion pairs. No batch was slower than its plan's stream. Learning showed bug 2.

### Bugs
**1. With a ceiling, a known match is missed though one more rule would find it, and nearly all of the budget is spare.**
- Input: 12 records with no sources. The key "surname" is Lee for all, and "year" is 1, 1, 2, 2, 3, 3, 4, 5, 6, 7, 8, 9. Learn from (0,1), (2,3), (4,5) and (6,7), with a budget of 1,000 and `Options { max_block_size: 10 }`.
- Right answer: all four are found. NOTES.md says that a plan with fewer than `max_rules` rules "misses none that one more combination of keys would find within the budget and the options". Given the plan's rule and `Rule { keys: ["surname"], max_block_size: 10 }`, `from_rules` finds all four in 30 pairs. So does `learn`, if the table has no "year" key.
- What it did: one rule, "same year, cutting blocks of more than 10", with 3 pairs. It misses (6,7).
- 2,294 of the random tables missed a match in this way, and 339 of those got no rules at all. In each, the ceiling cuts a block of the rule that would have helped. The tests leave such rules out, but NOTES.md makes no exception for them.

**2. Checking new records against old can take minutes, when the budget is a little short of keeping every block whole.**
- Input: 982,100 records with one key, surname. For each s from 1 to 1,400 in turn, there are s records with surname s and the source "old". Then come 1,400 records with no source, one for each surname in the same order. Each of those is a known match with its surname's old record number `7919 % s`, counting from 0. The options are the defaults.
- Right answer: seconds. NOTES.md says that blocks which are nearly all one source are learned from "in time that follows its records and the pairs that I get". With a budget of 980,700, this table takes 3 s. README.md gives 28 to 44 s for as many records with 8 keys and five times the budget.
- What it did: with budgets of 950,000, 900,000 and 800,000, `learn` took 139 to 160 s. Making and streaming the same plans with `from_rules` took 0.3 s. A quarter of the records (s up to 700, a budget of 200,000) took 7 s, so four times the input took about 19 times as long.
- A million records with random, skewed surnames, of which 1,000 were new, took 108 s with 500 known matches and a budget of 500,000.

**3. The "initial" key in README.md's first example is missing for any name that doesn't begin with an ASCII character.** The package does as it's told, but callers will copy this.
- Input: "Émile Roy", "Émile Roi", "Иван" and "Иван", with that example's key, `name.first_bytes(1)`, and the rule "same initial".
- Right answer: (0,1) and (2,3), since each two have the same initial.
- What it did: no pairs.

### Known gaps, for the owner to decide
I saw each of these. The first two were settled in the ticket on sources, and are here because of what they can cost.
- **A whole block can drop out, and the plan doesn't say so.** 100 records are all Lee, and just one has a phone. Two Kims share a phone, two Foxes have none, and those are the two known matches. With a budget of a million, the plan splits surnames by phone, makes 2 pairs and "Finds 2 of 2 known matches". No Lee is compared.
- **A placeholder can leave a plan with no rules.** Two records share a phone and are the known match, and 10,000 have "n/a". With a budget of 1,000, the plan has no rules, though one pair would find the match. Its text doesn't say why.
- **A later batch, taken alone, can lack nearly all of its rule's pairs.** This is NOTES.md's open question, and I think that its choice is the right one. But in one learned plan, a rule whose summary had 322 pairs and 188 known matches had a batch of 3. Someone who picks a batch by its summary won't get what they expect.
- **The first batch may not be the best value.** README.md's example works through the batches in order until time runs out. For the demo's 200,000 customers (seed 7), 1,000 known matches and a budget of 100 million, the first rule has 795 of them in 882,964 pairs, and the second has 755 in 69,983.

## 2027-01-07, a second review, at 7f6f1ad
The code hasn't changed since the review above, so its bugs stand. I called the package from another project, and looked where that review didn't.
- I learned from the same records at 36 to 39 rising budgets, for about 200 choices of keys, order and sources. That showed bug 4.
- I timed 400 random mixes of 16 keys, options and sources on 100,000 customers, in sorted and unsorted order, and about 40 plans for a million. I also tried 100 for `max_rules`, wrong known matches, known matches that sit side by side, and a key that every record shares. Nothing panicked. The slowest took 69 s, for 198 million pairs.
- Wide and zero-width spaces count as blank, as keys and as sources. Sixteen tasks that read one plan's batches each got the right pairs. `stet prove deps` passes in the caller's project.

### Bugs
**4. A larger budget can find fewer known matches, and leave most of the budget unspent.** Unlike bug 1, this needs no ceiling. The options are the defaults, and there are no sources.
- Input: 14 records. The key "surname" is Lee for 0 to 7, Kim for 8 and 9, and missing for the rest. The key "phone" is 5 for 10 and 11, 6 for 12 and 13, and missing for the rest. Learn from (8,9), (10,11) and (12,13), with a budget of 29 or 30.
- Right answer: all three are found. With a budget of 28, `learn` finds them in 15 pairs, by "same phone" and "same surname, cutting blocks of more than 4". NOTES.md says that "spare budget goes first to known matches", and README.md that `learn` finds as many as it can.
- What it did: just "same phone", with 2 pairs. It misses (8,9). With a budget of 31 it finds all three again.
- It happens with ordinary records too. Take the demo's 10,000 customers (seed 1), with only the keys "surname" and "birthday", and their first 300 duplicates. A budget of 7,500 finds 265, in 7,264 pairs. Budgets of 10,000 to 12,000 find 232, in 4,170 pairs, because the plan lacks the smaller plan's second rule, "same surname, splitting blocks of more than 4 by birthday".
- With those two keys, one more rule would have fitted and found more at 10 of 39 budgets, for each of five seeds. With all eight of the demo's keys, I didn't see that.
- NOTES.md's exact promise is about "one more combination of keys", and the rule that's left out here also splits or cuts. README.md also warns that the search is greedy. I count it as a bug even so, since the plan has room for four more rules, and the learner picks that very rule when it's given less.

### Known gaps, for the owner to decide
I saw each of these.
- **Dealing always parts two new records that come one after the other.** So a form that was sent twice is never found in a block that's cut. Take 102 Lees, the known match (100,101) and a budget of 200. With no sources, the plan finds it in 150 pairs. Give the first 100 the source "old", and the plan has no rules. No cut from 2 to 101 pairs those two. This is how the ticket on sources says to deal.
- **A budget well below the number of duplicates can give no pairs at all.** The demo's 20,000 customers (seed 1) have 4,894 duplicates. With 200 of them known and a budget of 1,000, the plan has no rules, and the cheapest rule of three keys that I could write makes 1,057 pairs. With 1,100 it finds 48. NOTES.md allows this, but the plan's text doesn't say that the budget is the cause, or what would be enough.
- **Runs can stay short while a third of the budget is spare, though longer ones would find more.** Take the demo's million customers (seed 7), with only "postal code", their first 2,000 duplicates and a budget of 5 million. The plan cuts at 8, and finds 421 in 3.2 million pairs. Cutting at 12 finds 545 in 4.8 million.
- **A caller can't save learned rules as JSON directly.** README.md suggests using rules that were learned from other records, but a record that holds a `List<Rule>` is refused as `json.Json`. The caller has to copy the rules into a type of its own. `Bytes` is accepted.
