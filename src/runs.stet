// Which run each of a block's records goes to when the block is cut. `Blocks.cut` makes the runs,
// and `Cuts` prices them without making them, so both work from this.
//
// `Line.quick_price` in cuts.stet counts on the shape of these runs too, and has to change with it.
import ./meaning { run_start }

// The fewest runs of at most `limit` records that a block of this size can be cut into.
internal fn count_for(size: Size, limit: Size) -> Size { size.ceil_div(limit) }

// One of the `count` even runs of a block that's cut in record order. It's `inline` so that a
// caller's loop can drop its guards.
internal inline fn in_order(block: [Size], count: Int, run: Int) -> [Size] {
  block[run * block.size / count..(run + 1) * block.size / count]
}

// Which of those runs has the record in this place. It inverts the bounds above.
internal fn in_order_at(place: Size, size: Size, count: Int) -> Int {
  require place < size and count > 0
  claim run_start(size, count, result) <= place < run_start(size, count, result + 1)

  ((place + 1) * count - 1) / size
}

// Which of `count` runs is dealt the record in this place of a block's line.
internal fn dealt_at(place: Size, count: Int) -> Int { place % count }
