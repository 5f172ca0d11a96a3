// Says which habits a trace broke.

import ./contrasts { Contrast }
import ./mining { Habit }
import ./rules { Breach }
import ./traces { Trace }

pub data Report {
  // The label of the trace that was checked.
  label: Text,

  // The best evidence comes first. Where that's equal, the earliest breach does.
  violations: List<Violation>,

  // Events that no good run had, in the order that they came. No rule is about them.
  unseen: List<Text>,
}

// Whether the trace broke no rule. It may still have had unseen events.
pub fn Report.passes(self) -> Bool { @violations.is_empty() }

pub data Violation {
  habit: Habit,
  breach: Breach,

  // Of the good runs that support the rule, the one that's most like the trace.
  contrast: Contrast,
}

// Each habit has to be supported by one of the good runs.
pub fn violations(habits: [Habit], good_runs: [Trace], run: Trace) -> List<Violation> {
  broken = broken_habits(habits, run)
  if broken.is_empty() { return [] }

  candidates = contrasts.by_likeness(good_runs, run)
  broken.map(((habit, breach)) => {
    Violation { habit, breach, contrast: contrasts.choose(habit.rule, good_runs, candidates) }
  })
}

fn broken_habits(habits: [Habit], run: Trace) -> List<(Habit, Breach)> {
  var found = List<(Habit, Breach)>()
  for habit in habits {
    if habit.rule.verdict(run) is :broken(breach) { found.push((habit, breach)) }
  }

  // The sorts are stable, so the first one breaks the second's ties.
  found.sort_by(((_, breach)) => breach.at)
  found.sort_with(((a, _), (b, _)) => a.evidence.outweighs(b.evidence))
  found
}
