#!/bin/sh
# Runs the programs in README.md, since callers copy them, and tries the first one's "initial" key.
set -eu
mkdir -p tmp
work=$(mktemp -d tmp/readme.XXXXXX)
trap 'rm -r "$work"' EXIT

# Each program is followed by what it prints.
awk -v work="$work" '
  /^```stet/ { count += 1; file = work "/example" count ".stet"; next }
  /^```text/ { file = work "/example" count ".txt"; next }
  /^```/ { file = ""; next }
  file != "" { sub("import local/blocking", "import blocking"); print > file }
' README.md

for expected in "$work"/*.txt; do
  stet run "${expected%.txt}.stet" > "$work/printed"
  diff "$expected" "$work/printed"
done

cat > "$work/initials.stet" <<STET
import blocking { KeyTable, Plan, Rule }

data Person { name: Text }

fn same_initial(names: [Text]) -> List<(Size, Size)> {
  people = names.map(name => Person { name })
  var table = KeyTable.new(people.size)
$(sed -n '/table.add("initial"/,/^$/p' README.md)
  plan = Plan.from_rules(table, [], Size.largest(), [Rule { keys: ["initial"] }])
  plan.pairs().map(pair => (pair.first, pair.second))
}

test "names that aren't in ASCII have initials" {
  names: List<Text> = ["Émile Roy", "Émile Roi", "Иван", "Иван", "Ólafur", "Олег", "", ""]
  expect same_initial(names) == [(0, 1), (2, 3)]
}

// Some of these can't be seen, but they still count as blank.
const blanks: List<Str> = ["", " ", "\\t ", "\\u{a0}", "\\u{3000}", "\\u{200b}", "\\u{feff}"]

test "names share an initial just when they begin alike, after any blanks" (a: Char, b: Char) {
  if "{a}".is_blank() or "{b}".is_blank() { return }

  blank: Text = each(blanks)
  pairs = same_initial(["{a}x", "{blank}{a}y", blank, blank, "{b}x"])
  expect pairs == if a == b { [(0, 1), (0, 4), (1, 4)] } else { [(0, 1)] }
}
STET
stet test "$work/initials.stet" --only initial
