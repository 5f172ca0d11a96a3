// Finds the habits that a trace broke, and what's to blame for each.

part suspects, proofs/sharers

import ./mining { Habit }
import ./rules { Breach, Culprit, Rule }
import ./scopes { Scope, repeaters_of, scope_of }
import ./traces { Objects, Trace }

pub type Blame =
  // The rule is about whole runs.
  | run(Breach)
  // The objects that broke the rule, of which the first is blamed.
  | objects(List<Culprit>)

// The breach's positions are those in the run, even if an object is blamed.
pub fn Blame.breach(self) -> Breach {
  match self {
    :run(breach) => breach
    :objects(culprits) => culprits[0].breach
  }
}

pub data Broken { habit: read Habit, blame: Blame }

// Returns the sort and the number of what's blamed, as `Trace.sequence` takes them.
pub fn Broken.blamed(self) -> (Str?, Int) {
  match @blame {
    :run(_) => (none, 0)
    :objects(culprits) => (@habit.rule.sort, culprits[0].number)
  }
}

// Returns the habits that the trace broke, in the order that they're given.
pub fn broken_habits(habits: [Habit], run: Trace) -> List<Broken> {
  from habits

  claim are_all_broken(result, habits, run)

  var blames = habits.map(habit => blame_whole_run(habit.rule, run))
  blame_objects(edit blames, habits, run)

  var found = List<Broken>()
  for done, blame in take blames {
    invariant are_all_broken(found, habits[..done], run)

    found.push(Broken { habit: habits[done], blame: blame else continue })
  }

  found
}

// Returns none if the rule holds, or is about objects.
fn blame_whole_run(rule: Rule, run: Trace) -> Blame? {
  claim if rule.sort is none { is_judged(result, rule, run) } else { result is none }

  if rule.sort is none and rule.verdict(run) is :broken(breach) { :run(breach) } else { none }
}

// Whether this is a true account of how the trace broke the rule.
pub spec fn Blame.is_true_of(self, rule: Rule, run: Trace) -> Bool {
  not rule.holds_in(run) and match self {
    :run(breach) => rule.sort is none and breach.is_true_of(rule, run)
    :objects(culprits) => culprits.size > 0 and rules.are_culprits(culprits, rule, run)
  }
}

// Whether there's a true blame if the trace broke the rule, and otherwise none.
spec fn is_judged(blame: Blame?, rule: Rule, run: Trace) -> Bool {
  if blame is some(found) { found.is_true_of(rule, run) } else { rule.holds_in(run) }
}

pub spec fn are_all_broken(found: [Broken], habits: [Habit], run: Trace) -> Bool {
  found.size == habits.count(habit => not habit.rule.holds_in(run))
    and (every entry in found {
      habits.has(entry.habit) and entry.blame.is_true_of(entry.habit.rule, run)
    })
    and every habit in habits {
      habit.rule.holds_in(run) or any entry in found { entry.habit == habit }
    }
}
