// Finds the habits that a trace broke, and what's to blame for each.

part suspects, proofs/sharers

import ./mining { Habit }
import ./rules { Breach, Culprit, Rule, are_suspects }
import ./scopes { Scope, are_repeaters, repeaters_of, scope_of }
import ./traces { Objects, Trace }

pub type Blame =
  // The rule is about whole runs.
  | run(Breach)
  // The objects that broke the rule, of which the first is blamed.
  | objects(List<Culprit>)

// The breach's positions are those in the run, even if an object is blamed.
pub fn Blame.breach(self) -> Breach {
  match self {
    :run(breach) => breach
    :objects(culprits) => culprits[0].breach
  }
}

pub data Broken { habit: read Habit, blame: Blame }

// Returns the sort and the number of what's blamed, as `Trace.sequence` takes them.
pub fn Broken.blamed(self) -> (Str?, Int) {
  number = if @blame is :objects(culprits) { culprits[0].number } else { 0 }
  (@habit.rule.sort, number)
}

// Returns the habits that the trace broke, in the order that they're given.
pub fn broken_habits(habits: [Habit], run: Trace) -> List<Broken> {
  from habits

  claim are_all_broken(result, habits, run)

  var found = List<Broken>()
  for done, blame in blame_each(habits, run) {
    if blame is some(own) { found.push(Broken { habit: habits[done], blame: own }) }
  }

  found
}

// Returns the blame for each habit, or none where the trace didn't break it.
fn blame_each(habits: [Habit], run: Trace) -> List<Blame?> {
  claim result.size == habits.size
  claim every at, habit in habits { is_judged(result[at], habit.rule, run) }

  var found = List<Blame?>.filled(habits.size, none), at_risk = List<Int>()
  for done, habit in habits {
    invariant every at in at_risk { 0 <= at < done and habits[at].rule.sort is not none }
    invariant every at in 0..done {
      at_risk.has(at) or is_judged(found[at], habits[at].rule, run)
    }

    invariant every at in done..habits.size { found[at] is none }

    if habit.rule.sort is some(sort) {
      if has_suspects(habit.rule, sort, run) { at_risk.push(done) }
    } else if habit.rule.verdict(run) is :broken(breach) {
      found[done] = :run(breach)
    }
  }

  groups = at_risk.group_by(at => group_of(habits[at].rule))
  for key, alike in groups {
    invariant found.size == habits.size
    invariant every at, habit in habits {
      found[at] is none or is_judged(found[at], habit.rule, run)
    }

    invariant every at, habit in habits {
      (at_risk.has(at) and _rest.has(group_of(habit.rule))) or is_judged(found[at], habit.rule, run)
    }

    sort = key.0 else panic("only rules about objects are at risk")
    blame_group(edit found, alike, sort, key.1, habits, run)
  }

  found
}

// Whether this is a true account of how the trace broke the rule.
pub spec fn Blame.is_true_of(self, rule: Rule, run: Trace) -> Bool {
  not rule.holds_in(run) and match self {
    :run(breach) => rule.sort is none and breach.is_true_of(rule, run)
    :objects(culprits) => culprits.size > 0 and rules.are_culprits(culprits, rule, run)
  }
}

// Whether there's a true blame if the trace broke the rule, and otherwise none.
spec fn is_judged(blame: Blame?, rule: Rule, run: Trace) -> Bool {
  if blame is some(found) { found.is_true_of(rule, run) } else { rule.holds_in(run) }
}

pub spec fn are_all_broken(found: [Broken], habits: [Habit], run: Trace) -> Bool {
  found.size == habits.count(habit => not habit.rule.holds_in(run))
    and (every entry in found {
      habits.has(entry.habit) and entry.blame.is_true_of(entry.habit.rule, run)
    })
    and every habit in habits {
      habit.rule.holds_in(run) or any entry in found { entry.habit == habit }
    }
}
