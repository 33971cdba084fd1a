// Draws tables of new and old records that have blocks of hundreds of sizes. Learning with a budget
// that cuts them may take only a few times as long as with one that keeps them whole.
import blocking { KeyTable, Pair, Plan, Rule }
import random
import ../tests/timing { Timing }

fn main() {
  slow = List.filled_by(case_count, seed => u64(seed)).filter(seed => not is_fast(case_of(seed)))
  if not slow.is_empty() {
    Log.line("cutting was slow for the seeds {slow}")
    panic("cutting was slow")
  }
}

const case_count = 30
const top = 400

// An empty key is missing. Records that share a town also share a surname, so those two overlap.
data Record { surname: Text, town: Text, is_new: Bool }

data Case { table: KeyTable, known: List<Pair>, budget: Size }

fn case_of(seed: u64) -> Case {
  // Only its town finds the first match.
  var records: List<Record> = [
    Record { surname: "", town: "York", is_new: false },
    Record { surname: "", town: "York", is_new: true },
  ]

  var known: List<Pair> = [Pair { first: 0, second: 1 }]

  // Each surname's numbers of old and new records.
  var rng = random.new(seed), sizes = List.filled_by(top, at => (at + 1, 1 + rng.below(2)))
  if rng.below(3) == 0 { sizes.push((top * top / 4, 1)) }
  if rng.below(3) == 0 { sizes.push((0, top * 3 / 2)) }

  // Either a cut may lose a known match in any block, or just the small blocks have them.
  known_up_to = if rng.below(2) == 0 { Size.largest() } else { 8 }
  percent_in_town = 30 * rng.below(4)
  for surname, (old_count, new_count) in sizes {
    (start, size) = (records.size, old_count + new_count)
    for at in 0..size {
      town = if size > 8 and rng.below(100) < percent_in_town { "{surname}" } else { "" }
      records.push(Record { surname: "{surname}", town, is_new: at >= old_count })
    }

    if size <= known_up_to {
      known.push(Pair { first: start + rng.below(max(old_count, 1)), second: records.size - 1 })
    }
  }

  var table = KeyTable.new(records.size)
  table.add("surname", at => records[at].surname)
  table.add("town", at => records[at].town)
  new_source = if rng.below(3) == 0 { "new" } else { "" }
  table.set_sources(at => if records[at].is_new { new_source } else { "old" })

  // The towns can be kept whole, and the surnames can't.
  (least, most) = (pair_count(table, "town"), pair_count(table, "surname"))
  budget = least + (most - least) * (5 + rng.below(70)) / 100
  Case { table, known, budget }
}

fn pair_count(table: KeyTable, key: Text) -> Size {
  Plan.from_rules(table, [], Size.largest(), [Rule { keys: [key] }]).pair_count
}

// It gets a few tries, as the machine may be busy.
fn is_fast(case: Case) -> Bool {
  for _ in 0..3 {
    if Timing.measure(case.table, case.known, case.budget, Size.largest()).is_within(4) {
      return true
    }
  }

  false
}
