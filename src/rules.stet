// What a rule says, and the blocks that it makes.
import ./blocks { Blocks }
import ./errors { PlanError }
import ./keys { Column, KeyTable }
import ./meaning { block_of, everyone_with, has_keys_of, split_by }

// Records that have all of `keys`, and agree on each, form a block. Then `split` subdivides the
// large blocks. Last, any block of more than `max_block_size` records is cut into even runs. Those
// are in record order, unless the block mixes sources, and then they're dealt like cards.
pub data Rule { keys: List<Text>, split: Split? = none, max_block_size: BlockSize? = none }
  where keys.size > 0

// A block of more than `above` records is split by the first of these keys, any part that's still
// that large by the second, and so on. A record that lacks the key that splits its block drops out.
pub data Split { above: BlockSize, keys: List<Text> } where keys.size > 0

pub type BlockSize = Size where it >= 2

pub Rule is Shown {
  fn text(self) -> Text {
    var text = "same {@keys.join(" + ")}"
    if @split is some(split) {
      text.add(", splitting {blocks_above(split.above)} by {split.keys.join(", then ")}")
    }

    if @max_block_size is some(limit) { text.add(", cutting {blocks_above(limit)}") }
    text
  }
}

fn blocks_above(limit: BlockSize) -> Text { "blocks of more than {limit.with_commas()}" }

internal fn Rule.blocks(self, table: KeyTable) -> Blocks {
  claim if has_keys_of(table, self) { succeeds } else { fails PlanError.no_such_key(_) }
  claim if succeeds {
    every record: Size { result.around(record) == block_of(table, self, record) }
  }

  var blocks = Blocks.of_all(table.record_count)
  for at, name in @keys {
    invariant every done in @keys[..at] { table.has_key(done) }
    invariant every record: Size {
      blocks.around(record)
        == split_by(table, @keys[..at], 1, everyone_with(table.record_count, record), record)
    }

    blocks = blocks.split(column_named(table, name))
  }

  if @split is some(split) {
    spec whole = blocks
    for at, name in split.keys {
      invariant every done in split.keys[..at] { table.has_key(done) }
      invariant every record: Size {
        blocks.around(record)
          == split_by(table, split.keys[..at], split.above, whole.around(record), record)
      }

      blocks = blocks.split(column_named(table, name), split.above)
    }
  }

  if @max_block_size is some(limit) { blocks.cut(limit, table.sources) } else { blocks }
}

fn column_named(table: KeyTable, name: Str) -> read Column {
  from table

  at = table.find(name) else fail PlanError.no_such_key(name)
  table.columns[at]
}
