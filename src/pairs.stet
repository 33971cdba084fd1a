// A pair of records, and the order that pairs come in.

// Two records, by their positions. In every pair that this package returns, `first < second`.
pub data Pair { first: Size, second: Size }

pub Pair is Shown {
  fn text(self) -> Text { "{@first} and {@second}" }
}

pub spec fn is_within(pair: Pair, record_count: Int) -> Bool {
  pair.first < pair.second < record_count
}

pub spec fn is_rising(pairs: [Pair]) -> Bool {
  every later, b in pairs {
    every a in pairs[..later] {
      a.first < b.first or (a.first == b.first and a.second < b.second)
    }
  }
}

// Every two records, in order.
pub spec fn all_pairs(record_count: Size) -> [Pair] { all_pairs_from(record_count, 0, 1) }

internal spec fn all_pairs_from(record_count: Size, first: Int, second: Int) -> [Pair] {
  require 0 <= first < second
  claim every pair: Pair {
    result.has(pair)
      == (is_within(pair, record_count)
        and (first < pair.first or (first == pair.first and second <= pair.second)))
  }

  claim is_rising(result)
  decreases (record_count - first, record_count - second)

  if first >= record_count { return [] }
  if second >= record_count { return all_pairs_from(record_count, first + 1, first + 2) }
  [Pair { first, second }] + all_pairs_from(record_count, first, second + 1)
}
