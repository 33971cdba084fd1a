// What a rule says, and the blocks that it makes.
import ./blocks { Blocks }
import ./errors { PlanError }
import ./keys { Column, KeyTable }

// Records that have all of these keys, and agree on each, form a block.
pub data Rule { keys: List<Text>, subdivision: Subdivision? = none } where keys.size > 0

// A block of more than `max_block_size` records is split by the first of these keys, any part
// that's still too large by the second, and so on. A record that lacks the key that splits its
// block drops out. What's too large after the last key is cut into even runs, in record order.
pub data Subdivision { max_block_size: BlockSize, keys: List<Text> = [] }

pub type BlockSize = Size where it >= 2

pub Rule is Shown {
  fn text(self) -> Text {
    same = "same {@keys.join(" + ")}"
    subdivision = @subdivision else return same
    oversized = "blocks of more than {subdivision.max_block_size.with_commas()}"
    if subdivision.keys.is_empty() { return "{same}, cutting {oversized}" }
    "{same}, splitting {oversized} by {subdivision.keys.join(", then ")}"
  }
}

internal fn Rule.blocks(self, table: KeyTable) -> Blocks {
  var blocks = Blocks.of_all(table.record_count)
  for name in @keys { blocks = blocks.split(column_named(table, name)) }

  subdivision = @subdivision else return blocks
  for name in subdivision.keys {
    blocks = blocks.split(column_named(table, name), subdivision.max_block_size)
  }

  blocks.cut(subdivision.max_block_size)
}

fn column_named(table: KeyTable, name: Str) -> read Column {
  from table

  at = table.find(name) else fail PlanError.no_such_key(name)
  table.columns[at]
}
