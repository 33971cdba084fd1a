// Why a plan couldn't be made, or couldn't give a batch.
import ./pairs { Pair }

pub type PlanError =
  // A known match names a position that's past the last record.
  | no_such_record(Pair)
  // A known match names one record twice. No plan could find it, and it suggests mixed-up columns.
  | self_match(Size)
  // There's nothing to learn from. An empty plan would look as if there were no duplicates.
  | no_known_matches
  // A rule names a key that the table doesn't have.
  | no_such_key(Text)
  // The given rules make more pairs than this budget.
  | over_budget(Size)

pub PlanError is Shown {
  fn text(self) -> Text {
    match self {
      :no_such_record(pair) => "the known match of {pair} names a record that doesn't exist"
      :self_match(record) => "a known match pairs record {record} with itself"
      :no_known_matches => "a plan can't be learned without a known match"
      :no_such_key(name) => "there's no key named \"{name}\""
      :over_budget(budget) => "the rules make more pairs than the budget of {budget.with_commas()}"
    }
  }
}

// A batch was asked for at a position where the plan has no rule.
pub data NoSuchRule { position: Int, rule_count: Size }

pub NoSuchRule is Shown {
  fn text(self) -> Text {
    "there's no rule at position {@position}: the plan has {@rule_count.with_noun("rule", "rules")}"
  }
}
