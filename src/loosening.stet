// Raises the limits of a selection's rules, to keep blocks whole that are small or would be cut.
// Their records are likely duplicates even if no known match is among them.
import ./blocks { Blocks }
import ./candidates { Candidate, lowest_limits }
import ./counting { order_is_ignored }
import ./cuts { Cuts }
import ./goal { Goal, is_under }
import ./matches
import ./rules { BlockSize, Rule, Split }
import ./selection { Selection, blocks_of, impossible }

// This falls whenever a limit is raised, which is why loosening ends.
internal spec fn tightness(rule: Rule) -> Int {
  room_above(rule.split?.above) + room_above(rule.max_block_size)
}

spec fn room_above(limit: BlockSize?) -> Int {
  if limit is some(size) { Size.largest() + 1 - size } else { 0 }
}

internal spec fn total_tightness(rules: [Rule]) -> Int { rules.sum(rule => tightness(rule)) }

// Loosens each rule once, if it can, and returns whether any changed.
internal fn loosen_each(edit selection: Selection, goal: Goal) -> Bool {
  proved require selection.is_sound(goal)
  claim selection.is_sound(goal)
  claim if result {
    total_tightness(selection.rules()) < total_tightness((old selection).rules())
  }

  // Each rule is taken from the front and put back at the end, so they keep their order.
  var changed = false
  for _ in 0..selection.chosen.size {
    invariant total_tightness(selection.rules()) + (if changed { 1 } else { 0 })
      <= total_tightness((old selection).rules())

    proof order_is_ignored(goal.table, selection.rules())
    original = selection.remove(0, goal)
    if add_looser(edit selection, original, goal) {
      changed = true
    } else if not selection.add_if_affordable(original, goal) {
      impossible("the rule fitted before it was taken out")
    }
  }

  changed
}

// Adds a looser version of a rule that has been taken out, if there's one that will do.
fn add_looser(edit selection: Selection, original: Candidate, goal: Goal) -> Bool {
  spec before = (old selection).rules()

  proved require selection.chosen.size < goal.options.max_rules and goal.allows(original.rule)
  proved require selection.is_sound(goal)
  claim selection.is_sound(goal)
  claim if result { selection.chosen.size == before.size + 1 } else { selection.rules() == before }
  claim if result {
    total_tightness(selection.rules()) < total_tightness(before) + tightness(original.rule)
  }

  for rule in higher_splits(original.rule, goal) {
    if add_in_place_of(edit selection, original, rule, goal) { return true }
  }

  rule = looser_cut(selection, original, goal) else return false
  add_in_place_of(edit selection, original, rule, goal)
}

spec fn is_looser(rule: Rule, original: Rule, goal: Goal) -> Bool {
  goal.allows(rule) and tightness(rule) < tightness(original)
}

// Returns the versions of a rule that split fewer blocks of up to 8, loosest first. The keys that
// were chosen for a low limit may let a higher one fit after all.
fn higher_splits(original: Rule, goal: Goal) -> List<Rule> {
  proved require goal.allows(original)
  claim every rule in result { is_looser(rule, original, goal) }

  split = original.split else return []
  var rules = List<Rule>()
  for usual in lowest_limits {
    above = min(usual, goal.options.max_block_size else usual)
    if above <= split.above { break }

    var rule = Rule { ..original, split: Split { ..split, above } }
    if rule.max_block_size is some(limit) and limit < above { rule.max_block_size = above }
    rules.push(rule)
  }

  rules
}

// Returns the version of a rule that cuts the fewest blocks, among those that fit beside the other
// rules and lose no known match. It's none if no such version cuts fewer than the rule does.
fn looser_cut(others: Selection, original: Candidate, goal: Goal) -> Rule? {
  proved require goal.allows(original.rule)
  claim if result is some(rule) { is_looser(rule, original.rule, goal) }

  current = try original.rule.max_block_size
  uncut = blocks_of(Rule { ..original.rule, max_block_size: none }, goal)
  limits = looser_limits(uncut, current, goal.options.max_block_size)
  if limits.is_empty() { return none }

  var only_here = copy original.found
  only_here.remove_all(others.found())
  needed = only_here.iter().map(at => goal.known[at])

  // A lower limit may cost more, if it overlaps the other rules less, so none can be skipped.
  var cuts = Cuts.new(uncut, others.set, needed)
  spare = goal.budget - others.pair_count
  at = try limits.find_where(limit => {
    size = limit else Size.largest()
    cuts.keep_needed(size) and cuts.fit(size, spare)
  })

  Rule { ..original.rule, max_block_size: limits[at] }
}

// Returns a limit for each size of block that `current` cuts and the ceiling allows, highest first.
fn looser_limits(uncut: Blocks, current: BlockSize, ceiling: BlockSize?) -> List<BlockSize?> {
  claim every limit in result { is_under(limit, ceiling) and not is_under(limit, current) }

  var sizes = List.filled_by(uncut.count(), at => uncut.block(at).size).sorted()
  sizes.dedup()
  largest = sizes.last() else return []
  var limits = List<BlockSize?>()
  for size in reverse sizes {
    if current < size <= (ceiling else largest) {
      limits.push(if size == largest { ceiling } else { size })
    }
  }

  limits
}

// Adds a rule if it's affordable and the plan then finds every known match that the original did.
fn add_in_place_of(edit selection: Selection, original: Candidate, rule: Rule, goal: Goal) -> Bool {
  spec before = (old selection).rules()

  proved require selection.chosen.size < goal.options.max_rules and goal.allows(rule)
  proved require selection.is_sound(goal)
  claim selection.is_sound(goal)
  claim selection.rules() == if result { before + [rule] } else { before }

  blocks = blocks_of(rule, goal)
  found = matches.found_in(blocks, goal.known, goal.table.record_count)
  var all_found = selection.found()
  all_found.add_all(found)
  all_found.has_all(original.found)
    and selection.add_if_affordable(Candidate.new(rule, blocks, found, goal.table.sources), goal)
}
