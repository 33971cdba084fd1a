// Spends the budget that the greedy search leaves.
//
// The basic step is `add_and_loosen`, which adds any choice that finds a known match, and then
// keeps blocks whole. `retry_with_simple_rules` runs it again with more choices.
import ./candidates { Candidate, are_allowed }
import ./goal { Goal }
import ./loosening { loosen_each, total_tightness }
import ./selection { Selection }
import ./simple

// Simple rules and whole blocks compete for what's left of the budget, and either can find known
// matches. So each is tried first, and whole blocks win a tie.
internal fn spend_spare_budget(
  take start: Selection,
  choices: [Candidate],
  goal: Goal,
) -> Selection {
  proved require are_allowed(choices, goal) and start.is_sound(goal)
  claim result.is_sound(goal)

  var whole_first = copy start
  add_and_loosen(edit whole_first, choices, goal)
  leaves_less_room = whole_first.pair_count > start.pair_count
  retry_with_simple_rules(edit whole_first, choices, goal)

  // If the simple rules had as much budget as they'd have by going first, it isn't worth the time
  // to search them again.
  if not leaves_less_room { return whole_first }

  var simple_first = take start
  retry_with_simple_rules(edit simple_first, choices, goal)
  if simple_first.found().count() > whole_first.found().count() {
    simple_first
  } else {
    whole_first
  }
}

// Adds choices that find known matches, and loosens rules when none fits, until neither can be
// done.
fn add_and_loosen(edit selection: Selection, choices: [Candidate], goal: Goal) {
  proved require are_allowed(choices, goal) and selection.is_sound(goal)
  claim selection.is_sound(goal)

  var unused = List<read Candidate>()
  for candidate in choices { unused.push(candidate) }

  // Each change may allow another. It can make a rule redundant, or make two rules' cuts line up.
  loop {
    decreases (unused.size, total_tightness(selection.rules()))

    if add_best_that_fits(edit selection, unused, goal) is some(at) {
      _ = unused.remove(at)
    } else if not loosen_each(edit selection, goal) {
      return
    }

    selection.drop_redundant(goal)
  }
}

// Runs `add_and_loosen` with the simple rules among the choices, for as long as one of them would
// fit and find a known match. If none does at first, it changes nothing.
fn retry_with_simple_rules(edit selection: Selection, choices: [Candidate], goal: Goal) {
  proved require are_allowed(choices, goal) and selection.is_sound(goal)
  claim selection.is_sound(goal)

  // Each round finds at least one more match. It may also free some pairs, so that others fit.
  for _ in 0..goal.known.size {
    if selection.chosen.size == goal.options.max_rules { return }

    useful = simple.useful_rules(selection, goal)
    if useful.is_empty() { return }
    add_and_loosen(edit selection, choices + useful, goal)
  }
}

// Adds the candidate that finds the most new matches, among those that fit, and returns its
// position. The greedy search passes over one whose estimate is too high, so this counts each.
fn add_best_that_fits(edit selection: Selection, unused: [read Candidate], goal: Goal) -> Size? {
  proved require every candidate in unused { goal.allows(candidate.rule) }
  proved require selection.is_sound(goal)
  claim selection.is_sound(goal)
  claim if result is some(at) {
    at < unused.size
  } else {
    selection.rules() == (old selection).rules()
  }

  if selection.chosen.size == goal.options.max_rules { return none }

  // Each new match is a new pair, which rules out many candidates without a count.
  found = selection.found()
  var useful = List<Size>.filled_by(unused.size, at => at)
  useful.retain(at => 0 < unused[at].gain(found) <= goal.budget - selection.pair_count)
  useful.sort_by(at => (-unused[at].gain(found), selection.estimate_new_pairs(unused[at])))
  for at in useful {
    if selection.add_if_affordable(unused[at], goal) { return at }
  }

  none
}
