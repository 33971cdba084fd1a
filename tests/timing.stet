// Times learning with a budget that cuts blocks against one that keeps them whole, for the scripts
// in test/. Comparing the two doesn't depend on how fast the machine is.
import blocking { KeyTable, Pair, Plan }

pub data Timed { plan: Plan, time: Duration }

pub data Timing { cut: Timed, whole: Timed }

pub fn Timing.measure(
  table: KeyTable,
  known: [Pair],
  cut_budget: Size,
  whole_budget: Size,
) -> Timing {
  Timing { whole: learn(table, known, whole_budget), cut: learn(table, known, cut_budget) }
}

// Whether cutting took at most this many times as long.
pub fn Timing.is_within(self, times: Int) -> Bool { @cut.time <= @whole.time * times }

// A learner that gave up would be fast, so a plan has to have rules.
fn learn(table: KeyTable, known: [Pair], budget: Size) -> Timed {
  start = Clock.monotonic()
  plan = Plan.learn(table, known, budget)
  if plan.rules.is_empty() { panic("there are no rules") }
  Timed { plan, time: Clock.monotonic() - start }
}
