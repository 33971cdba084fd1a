// Examples of plans for records that have sources.
import blocking { KeyTable, Options, Pair, Plan, Rule, Split }
import ./tables { pairs_of, table_of }

fn shop_and_bank() -> KeyTable {
  table_of([("surname", "Lee Lee Kim Lee Kim Kim")], sources: "shop shop shop bank bank bank")
}

const by_surname: List<Rule> = [Rule { keys: ["surname"] }]

test "pairs within a source aren't given, and don't use the budget" {
  plan = Plan.from_rules(shop_and_bank(), [], 4, by_surname)
  expect plan.pairs().list() == pairs_of([(0, 3), (1, 3), (2, 4), (2, 5)]) and plan.pair_count == 4
  expect plan.summaries[0].pair_count == 4
  expect not plan.has_pair(0, 1) and not plan.has_pair(1, 0)
  expect Plan.from_rules(shop_and_bank(), [], 3, by_surname) fails :over_budget(3)
}

test "new sources replace the old ones, but not in a plan that's already made" {
  var table = shop_and_bank()
  earlier = Plan.from_rules(table, [], 4, by_surname)

  sources: List<Text?> = ["old", "old", "old", none, "", " "]
  table.set_sources(record => sources[record])
  expect Plan.from_rules(table, [], 5, by_surname).pairs().list()
    == pairs_of([(0, 3), (1, 3), (2, 4), (2, 5), (4, 5)])

  table.set_sources(_ => none)
  plan = Plan.from_rules(table, [], 6, by_surname)
  expect plan.pairs().list() == pairs_of([(0, 1), (0, 3), (1, 3), (2, 4), (2, 5), (4, 5)])
  expect not "{plan}".contains("source")
  expect earlier.pairs().list() == pairs_of([(0, 3), (1, 3), (2, 4), (2, 5)])
}

test "a block is split for its number of records, whatever their sources" {
  var table = table_of([("surname", "Lee Lee Lee Lee")], sources: "a a a b")
  table.add("year", record => if record < 2 { "1980" } else { "1990" })
  rule = Rule { keys: ["surname"], split: Split { above: 3, keys: ["year"] } }
  expect Plan.from_rules(table, [], 100, [rule]).pairs().list() == pairs_of([(2, 3)])
}

fn cut_at(limit: Int) -> List<Rule> { [Rule { keys: ["surname"], max_block_size: limit }] }

test "two lists in one block are dealt so that each run has both" {
  table = table_of([("surname", "Lee ".repeat(8))], sources: "a a a a b b b b")
  plan = Plan.from_rules(table, [], 100, cut_at(4))
  expect plan.pairs().list()
    == pairs_of([(0, 4), (0, 6), (1, 5), (1, 7), (2, 4), (2, 6), (3, 5), (3, 7)])
  expect "{plan.summaries[0]}" == "8 pairs, with 0 known matches; 1 oversized block cut"
}

test "records with no source are dealt first, and then each source's" {
  table = table_of([("surname", "Lee ".repeat(7))], sources: "b - a b a - b")
  expect Plan.from_rules(table, [], 100, cut_at(3)).pairs().list()
    == pairs_of([(0, 2), (1, 3), (1, 4), (3, 4), (5, 6)])
}

test "sources line up by their first record in the table, and not in the block" {
  // The Lees line up as 3, 1, 2, 4.
  table = table_of([("surname", "Kim Lee Lee Lee Lee")], sources: "z a b z c")
  expect Plan.from_rules(table, [], 100, cut_at(2)).pairs().list() == pairs_of([(1, 4), (2, 3)])
}

test "a block with no sources is cut in record order, though another record has one" {
  table = table_of([("surname", "Kim Lee Lee Lee Lee")], sources: "old - - - -")
  plan = Plan.from_rules(table, [], 100, cut_at(2))
  expect plan.pairs().list() == pairs_of([(1, 2), (3, 4)])
  expect "{plan.summaries[0]}" == "2 pairs, with 0 known matches; 1 oversized block cut"
}

test "a block that's all one source counts as cut, though it has no pairs" {
  plan = Plan.from_rules(table_of([("surname", "Lee Lee Lee")], sources: "a a a"), [], 0, cut_at(2))
  expect plan.pair_count == 0 and plan.summaries[0].blocks_cut == 1
}

const within_shop = Pair { first: 1, second: 0 }

test "a known match within a source counts as known, and is missed" {
  plan = Plan.learn(shop_and_bank(), [Pair { first: 0, second: 3 }, within_shop], 4)
  expect plan.rules == by_surname and plan.summaries[0].known_found == 1
  expect plan.known_count == 2 and plan.missed == [Pair { first: 0, second: 1 }]
  expect "{plan}" == """
    Compare 4 pairs, of a budget of 4.
    Records of the same source are never compared.
    Rule 1: same surname
      4 pairs, with 1 known match
    Finds 1 of 2 known matches.
      misses records 0 and 1, both from shop
    """
}

test "a missed match names a source only if both records have it" {
  var table = table_of([("surname", "A B C D E F")])
  sources: List<Text?> = ["shop", none, " Bank", "shop", " Bank", none]
  table.set_sources(record => sources[record])
  known = pairs_of([(0, 1), (0, 2), (1, 5), (4, 2)])
  expect "{Plan.from_rules(table, known, 0, [])}" == """
    Compare 0 pairs, of a budget of 0.
    Records of the same source are never compared.
    Finds 0 of 4 known matches.
      misses records 0 and 1
      misses records 0 and 2
      misses records 1 and 5
      misses records 2 and 4, both from  Bank
    """
}

test "learning from nothing but a match within a source gives no rules" {
  plan = Plan.learn(shop_and_bank(), [within_shop], 4)
  expect plan.rules.is_empty() and plan.pair_count == 0 and plan.pairs().count() == 0
  expect plan.known_count == 1 and plan.missed == [Pair { first: 0, second: 1 }]
}

test "the learner takes the rule that gives fewer pairs, though its block is larger" {
  var table =
    table_of([("surname", "Lee Lee Lee Lee Lee Kim Kim")], sources: "- old old old old - -")
  table.add("town", record => if record < 2 or record > 4 { "York" } else { none })

  // The five Lees make 4 pairs and the Kims make 1. The four in York make 6.
  plan = Plan.learn(table, [Pair { first: 0, second: 1 }], 100, Options { max_keys_per_rule: 1 })
  expect plan.rules == by_surname and plan.pair_count == 5
}
