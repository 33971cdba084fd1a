import ../tests/tables { pairs_of }
import ./goal { Options }
import ./samples { table_of_rows }

// Each rule has one key, so that these tests are only about choosing among rules.
fn chosen(rows: [Str], known: [(Size, Size)], budget: Size, max_rules: Size = 5) -> List<Text> {
  table = table_of_rows(rows)
  known_pairs = pairs_of(known)
  options = Options { max_rules, max_keys_per_rule: 1 }
  choose_rules(Goal { table, known: known_pairs, budget, options }).map(rule => "{rule}").sorted()
}

// The key a finds both matches in 6 pairs, while b and c each find one in 1 pair.
const broad_or_narrow: List<Str> = ["x1-", "x1-", "x-1", "x-1"]

test "several narrow rules are better than a broad one that costs more" {
  expect chosen(broad_or_narrow, [(0, 1), (2, 3)], 100) == ["same b", "same c"]
}

test "a broad rule is chosen if there aren't places for the narrow ones" {
  expect chosen(broad_or_narrow, [(0, 1), (2, 3)], 6, max_rules: 1) == ["same a"]
  expect chosen(broad_or_narrow, [(0, 1), (2, 3)], 5, max_rules: 1) == ["same b"]
}

test "a pair that two rules share is paid for once" {
  rows: List<Str> = ["xx", "xx", "xx", "y-", "y-", "-y", "-y"]
  expect chosen(rows, [(3, 4), (5, 6)], 5) == ["same a", "same b"]
  expect chosen(rows, [(3, 4), (5, 6)], 4) == ["same a"]
}

test "a cheap rule doesn't crowd out a better one that needs the whole budget" {
  rows: List<Str> = ["x-", "x-", "-y", "-y", "-y"]
  expect chosen(rows, [(0, 1), (2, 3), (3, 4)], 3) == ["same b"]
}

// A known pair, 20 identical records and 100 others that are identical too.
const clusters: List<Str> =
  List.filled_by(122, at => if at < 2 { "x" } else if at < 22 { "y" } else { "z" })

test "identical records are cut apart only as far as the budget makes it necessary" {
  expect chosen(clusters, [(0, 1)], 1 + 190 + 4950) == ["same a"]
  expect chosen(clusters, [(0, 1)], 1 + 190 + 4949) == ["same a, cutting blocks of more than 20"]
  expect chosen(clusters, [(0, 1)], 500) == ["same a, cutting blocks of more than 8"]
}

// Each of three keys has a known pair, and 20 identical records that have no other key.
const three_clusters: List<Str> = List.filled_by(66, at => {
  rows: [Str; 3] = if at % 22 < 2 { ["x--", "-x-", "--x"] } else { ["y--", "-y-", "--y"] }
  rows[at / 22]
})

test "the cuts of several rules are loosened in turn, for as long as the budget lasts" {
  // Twenty records make 190 pairs if they're whole, and 57 in runs of 6, 7 and 7.
  whole_count = each(1, 2, 3)
  needed = 3 + whole_count * 190 + (3 - whole_count) * 57
  shortfall = each(0, 1)
  rules = chosen(three_clusters, [(0, 1), (22, 23), (44, 45)], needed - shortfall)
  expect rules.size == 3
  for at, key in ["a", "b", "c"] {
    cut = if at < whole_count - shortfall { "" } else { ", cutting blocks of more than 8" }
    expect rules[at] == "same {key}{cut}"
  }
}
