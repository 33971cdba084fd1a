// This file is only here for its proofs, which say what a caller sees on running a plan's iterator
// to its end.
import ./keys { KeyTable }
import ./goal { Options }
import ./pairs { Pair }
import ./plan { Plan }

// No pair comes twice, either way round, and no record is paired with itself.
pub fn each_pair_comes_once(plan: Plan) -> List<Pair> {
  claim every pair in result { pair.first < pair.second }
  claim every later in 0..result.size {
    every earlier in 0..later { result[earlier] != result[later] }
  }

  plan.pairs().list()
}

// `has_pair` and `pair_count` describe the iterator exactly.
pub fn the_plan_foretells_its_pairs(plan: Plan) -> List<Pair> {
  claim result.size == plan.pair_count
  claim every pair: Pair {
    result.has(pair) == (pair.first < pair.second and plan.has_pair(pair.first, pair.second))
  }

  plan.pairs().list()
}

// The caller makes no more comparisons than it asked for, and each match that it gave is either
// compared or reported, but not both. Nothing else is reported.
pub fn learning_keeps_its_promises(
  table: KeyTable,
  known: [Pair],
  budget: Size,
  options: Options,
) -> (List<Pair>, List<Pair>) {
  claim if succeeds { result.0.size <= budget }
  claim if succeeds {
    every pair in known {
      has_either_way(result.0, pair) != has_either_way(result.1, pair)
    }
  }

  claim if succeeds {
    every pair in result.1 { has_either_way(known, pair) }
  }

  plan = Plan.learn(table, known, budget, options)
  (plan.pairs().list(), plan.missed)
}

spec fn has_either_way(pairs: [Pair], pair: Pair) -> Bool {
  pairs.has(pair) or pairs.has(Pair { first: pair.second, second: pair.first })
}
