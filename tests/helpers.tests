// What several of these test files share.

import eventorder { Habit, Model, Report, Rule, learn }
import ../src/plain { log_of }

pub fn broken_rules(report: Report) -> List<Rule> {
  report.violations.map(violation => violation.habit.rule)
}

pub fn object_habits(habits: [Habit]) -> List<Habit> {
  habits.filter(habit => habit.rule.sort is not none)
}

pub fn is_same(a: [Habit], b: [Habit]) -> Bool { a.size == b.size and Set.of(a) == Set.of(b) }

pub fn odds(habit: Habit) -> F64 {
  F64(habit.evidence.support + 1) / F64(habit.evidence.exceptions + 1)
}

pub fn file_model() -> Model {
  learn([
    log_of("open:a open:b write:a close:a write:b close:b", "monday"),
    log_of("open:c open:d write:c write:d close:d close:c", "tuesday"),
  ])
}
