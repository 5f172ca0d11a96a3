// Says which habits a trace broke.

import ./mining { Habit }
import ./rules { Breach }
import ./traces { Trace }

pub data Report {
  // The label of the trace that was checked.
  label: Text,

  // The best evidence comes first. Where that's equal, the earliest breach does.
  violations: List<Violation>,

  // Events that no good run had, in the order that they came. No rule is about them.
  unseen: List<Text>,
}

// Whether the trace broke no rule. It may still have had unseen events.
pub fn Report.passes(self) -> Bool { @violations.is_empty() }

pub data Violation { habit: Habit, breach: Breach }

pub fn violations(habits: [Habit], run: Trace) -> List<Violation> {
  var found = List<Violation>()
  for habit in habits {
    if habit.rule.verdict(run) is :broken(breach) { found.push(Violation { habit, breach }) }
  }

  // The sorts are stable, so the first one breaks the second's ties.
  found.sort_by(violation => violation.breach.at)
  found.sort_with((a, b) => a.habit.evidence.outweighs(b.habit.evidence))
  found
}
