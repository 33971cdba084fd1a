// Some rules, applied to some records.
import ./batch { Batch }
import ./blocks { Blocks }
import ./errors { NoSuchRule, PlanError }
import ./goal { Goal, Options }
import ./keys { KeyTable }
import ./learner
import ./matches
import ./meaning { described_batch, described_pairs, has_keys_of }
import ./meaning_proof { blocks_are_in_the_table, is_set_of, set_has_the_batch, set_has_the_pairs }
import ./pair_set { PairSet, list_is_exact }
import ./pairs { Pair, is_rising }
import ./rules { Rule }
import ./stream { Pairs }

// A plan keeps what it needs to produce its pairs, so it can outlive the KeyTable.
pub type Plan {
  pub readonly rules: List<Rule>,
  // One for each rule.
  pub readonly summaries: List<RuleSummary>,
  pub readonly budget: Size,
  // Exactly how many pairs `pairs` gives.
  pub readonly pair_count: Size,
  // How many different known matches there are.
  pub readonly known_count: Size,
  // The known matches that `pairs` leaves out, in order, each with its lower record first.
  pub readonly missed: List<Pair>,
  set: PairSet,
}
  claim @pair_count == @set.list(:all).size and @pair_count <= @budget
  claim is_rising(@missed)
  claim @set.size() == @rules.size

// Whether `missed` has just those of the known matches that `pairs` doesn't give.
pub spec fn Plan.reports_misses_of(self, known: [Pair]) -> Bool {
  every pair: Pair {
    @missed.has(pair) == (matches.is_known(known, pair) and not @set.list(:all).has(pair))
  }
}

// Whether `pairs` gives just the pairs that `rules` describe for this table, and the plan knows
// which rules make each.
pub spec fn Plan.follows_its_rules(self, table: KeyTable) -> Bool {
  @set.list(:all) == described_pairs(table, @rules) and is_set_of(@set, table, @rules)
}

// The pairs that `batch` gives for this position.
pub spec fn Plan.batch_list(self, position: Int) -> [Pair] { @set.list(:batch(position)) }

internal proof fn batch_is_as_described(plan: Plan, table: KeyTable, position: Int) {
  require plan.follows_its_rules(table)
  claim plan.batch_list(position) == described_batch(table, plan.rules, position)

  set_has_the_batch(plan.set, table, plan.rules, position)
}

// Whether one of the first `count` rules makes the pair.
internal spec fn Plan.makes_within(self, count: Int, pair: Pair) -> Bool {
  any at in 0..count { @set.joins_by(at, pair) }
}

// What a rule does by itself. Rules overlap, so these can add up to more than the plan's totals.
pub data RuleSummary {
  pair_count: Int,
  known_found: Int,
  // The oversized blocks that were cut into runs, because the rule's keys didn't split them enough.
  blocks_cut: Int,
  // Whether any record of the table has a source. If so, runs may not be in record order.
  has_sources: Bool = false,
}

// Chooses rules that bring together as many of the known matches as it can in at most `budget`
// pairs, and then as few pairs as it can. If no rule that finds a match fits, the plan has no
// rules.
pub fn Plan.learn(
  table: KeyTable,
  known: [Pair],
  budget: Size,
  options: Options = Options {},
) -> Plan fails PlanError {
  claim if succeeds { result.budget == budget and result.reports_misses_of(known) }
  claim if succeeds { result.follows_its_rules(table) }
  claim if succeeds {
    result.rules.size <= options.max_rules and every rule in result.rules { options.allows(rule) }
  }

  claim fails
    == (known.is_empty() or known.any(pair => matches.is_invalid(pair, table.record_count)))

  if known.is_empty() { fail :no_known_matches }

  findable = matches.findable(matches.normalize(known, table.record_count), table.sources)
  rules = learner.choose_rules(Goal { table, known: findable, budget, options })

  // The claim about failing shows that this call succeeds, so the rules always fit.
  Plan.from_rules(table, known, budget, rules)
}

// Makes a plan from the given rules, which may have been written by hand or learned from other
// records. It fails if they make more than `budget` pairs. `known` may be empty.
pub fn Plan.from_rules(table: KeyTable, known: [Pair], budget: Size, rules: [Rule]) -> Plan
    fails PlanError {
  claim if succeeds { result.budget == budget and result.reports_misses_of(known) }
  claim if succeeds { result.rules == rules and result.follows_its_rules(table) }
  claim fails
    == (known.any(pair => matches.is_invalid(pair, table.record_count))
      or rules.any(rule => not has_keys_of(table, rule))
      or described_pairs(table, rules).size > budget)

  known_matches = matches.normalize(known, table.record_count)
  findable = matches.findable(known_matches, table.sources)
  var set = PairSet.new(table.record_count, table.sources), summaries = List<RuleSummary>()
  for at, rule in rules {
    // This ties the pairs that the plan gives to the rules that it shows.
    invariant is_set_of(set, table, rules[..at])

    blocks = rule.blocks(table)
    proof blocks_are_in_the_table(table, rule)
    set.add(blocks)
    summaries.push(summarize(blocks, findable, table))
  }

  proof set_has_the_pairs(set, table, rules)
  pair_count = set.count_up_to(budget) else fail :over_budget(budget)
  proof list_is_exact(set, :all)
  missed = known_matches.filter(pair => not set.has(pair.first, pair.second))
  Plan { rules, summaries, budget, pair_count, known_count: known_matches.size, missed, set }
}

fn summarize(blocks: Blocks, known: [Pair], table: KeyTable) -> RuleSummary {
  RuleSummary {
    pair_count: blocks.pair_count(table.sources),
    known_found: matches.found_in(blocks, known, table.record_count).count(),
    blocks_cut: blocks.cut_count,
    has_sources: not table.sources.is_empty(),
  }
}

// Returns an iterator over the pairs that are worth comparing. It works them out as it goes.
pub fn Plan.pairs(self) -> Pairs {
  claim result.remaining() == @set.list(:all) and is_rising(result.remaining())
  claim every pair: Pair {
    result.remaining().has(pair)
      == (pair.first < pair.second and @has_pair(pair.first, pair.second))
  }

  proof list_is_exact(@set, :all)
  Pairs.new(@set)
}

// Returns an iterator over the pairs of the rule at this position, counting from 0. A pair that
// several rules make is only in the earliest one's batch, so that it's never compared twice.
pub fn Plan.batch(self, position: Int) -> Batch fails NoSuchRule {
  claim fails == (position < 0 or position >= @rules.size)
  claim if succeeds {
    result.remaining() == @batch_list(position) and is_rising(result.remaining())
  }

  claim if succeeds {
    every pair: Pair {
      result.remaining().has(pair)
        == (@makes_within(position + 1, pair) and not @makes_within(position, pair))
    }
  }

  proof list_is_exact(@set, :batch(position))
  if not (0 <= position < @rules.size) { fail NoSuchRule { position, rule_count: @rules.size } }
  Batch.new(@set, position)
}

// Returns exactly how many pairs that batch gives. It counts them on each call.
pub fn Plan.batch_size(self, position: Int) -> Size fails NoSuchRule {
  claim fails == (position < 0 or position >= @rules.size)
  claim if succeeds { result == @batch_list(position).size }

  @batch(position).count()
}

// Whether `pairs` gives these two records, in either order.
pub fn Plan.has_pair(self, a: Size, b: Size) -> Bool { @set.has(a, b) }

pub Plan is Shown {
  fn text(self) -> Text {
    var lines: List<Text> = [
      "Compare {@pair_count.with_noun("pair", "pairs")}, of a budget of {@budget.with_commas()}.",
    ]

    if not @set.sources.is_empty() { lines.push("Records of the same source are never compared.") }
    for at, rule in @rules {
      lines.push("Rule {at + 1}: {rule}")
      lines.push("  {@summaries[at]}")
    }

    found = @known_count - @missed.size
    lines.push("Finds {found.with_commas()} of {known_matches_text(@known_count)}.")
    for pair in @missed {
      reason = @set.sources.shared_name(pair.first, pair.second).map(name => ", both from {name}")
      lines.push("  misses records {pair}{reason else ""}")
    }

    lines.join("\n")
  }
}

pub RuleSummary is Shown {
  fn text(self) -> Text {
    counts = "{@pair_count.with_noun("pair", "pairs")}, with {known_matches_text(@known_found)}"
    if @blocks_cut == 0 { return counts }
    cut = if @has_sources { "cut" } else { "cut in record order" }
    "{counts}; {@blocks_cut.with_noun("oversized block", "oversized blocks")} {cut}"
  }
}

fn known_matches_text(count: Int) -> Text { count.with_noun("known match", "known matches") }
