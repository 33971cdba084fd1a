import random
import ./samples { sources_of, table_of_rows }

// Draws characters from `choices`, whose earlier ones are the commoner.
fn draw(edit rng: random.Rng, size: Size, choices: Str) -> Text {
  var text = ""
  for _ in 0..size { text.push(choices[rng.below(1 + rng.below(choices.size))]) }
  text
}

test "what's said of a limit is what cutting at it really does" (seed: u64) {
  var rng = random.new(seed)
  size = 2 + rng.below(50)
  columns =
    table_of_rows(List.filled_by(size, _ => draw(edit rng, 3, "xyz-")).map(row => row[..])).columns
  sources = sources_of(draw(edit rng, size, rng.choice(["-", "p-", "-p", "pq", "pq-r"]) else "-"))
  everyone = Blocks.of_all(size)
  var set = PairSet.new(size, sources)
  for column in columns[1..1 + rng.below(3)] {
    set.add(everyone.split(column).cut(2 + rng.below(size), sources))
  }

  uncut = everyone.split(columns[0])
  pairs = uncut.sample(size * size, sources)
  needed = pairs.filter(_ => rng.below(pairs.size) < 2)
  var cuts = Cuts.new(uncut, set, needed)
  for limit in reverse 2..=size {
    runs = uncut.cut(limit, sources)
    cost = set.count_new(runs, Size.largest()) else panic("there's no limit")
    expect cost == 0 or not cuts.fit(limit, cost - 1)
    expect cuts.fit(limit, cost)

    leaders = runs.leaders(size)
    expect cuts.keep_needed(limit)
      == needed.all(pair => leaders[pair.first] == leaders[pair.second])
  }
}
