// New records to check against old ones, with a block of every size.
import blocking { KeyTable, Pair }

// For each surname from 1 to `top`, there are that many old records. Then comes one new record for
// each surname, which is a known match with one of its old ones.
pub data Stairs { surnames: List<Int>, old_count: Size, known: List<Pair> }

pub fn Stairs.new(top: Size) -> Stairs {
  old_count = top * (top + 1) / 2
  var surnames = List<Int>(), known = List<Pair>()
  for surname in 1..=top {
    known.push(Pair { first: surnames.size + 7919 % surname, second: old_count + surname - 1 })
    surnames.grow_by(surname, surname)
  }

  for surname in 1..=top { surnames.push(surname) }
  Stairs { surnames, old_count, known }
}

pub fn Stairs.table(self) -> KeyTable {
  var table = KeyTable.new(@surnames.size)
  table.add("surname", record => "{@surnames[record]}")
  table.set_sources(record => if record < @old_count { "old" } else { none })
  table
}
