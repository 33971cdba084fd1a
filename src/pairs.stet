// A pair of records, and the order that pairs come in.

// Two records, by their positions. In every pair that this package returns, `first < second`.
pub data Pair { first: Size, second: Size }

pub Pair is Shown {
  fn text(self) -> Text { "{@first} and {@second}" }
}

// Whether the pair has its lower record first, and both records exist.
pub spec fn is_within(pair: Pair, record_count: Int) -> Bool {
  pair.first < pair.second < record_count
}

// Whether the pairs are in order of `first` and then of `second`, with none repeated.
pub spec fn is_rising(pairs: [Pair]) -> Bool {
  every later, b in pairs {
    every a in pairs[..later] {
      a.first < b.first or (a.first == b.first and a.second < b.second)
    }
  }
}
