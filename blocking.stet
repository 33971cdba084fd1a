// Chooses which pairs of records are worth comparing, when there are too many to compare them all.

pub module

// Without this, a loop whose `decreases` is wrong would still pass `stet prove`.
must terminate

import ./src/batch
import ./src/errors
import ./src/goal
import ./src/keys
import ./src/pairs
import ./src/plan
import ./src/rules
import ./src/stream

pub type KeyTable = keys.KeyTable
pub type DuplicateKey = keys.DuplicateKey
pub type Pair = pairs.Pair
pub type Pairs = stream.Pairs
pub type Batch = batch.Batch
pub type Rule = rules.Rule
pub type Split = rules.Split
pub type BlockSize = rules.BlockSize
pub type Options = goal.Options
pub type Count = goal.Count
pub type Plan = plan.Plan
pub type RuleSummary = plan.RuleSummary
pub type PlanError = errors.PlanError
pub type NoSuchRule = errors.NoSuchRule
