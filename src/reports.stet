// Says which habits a trace broke.

import printf
import ./contrasts { Contrast }
import ./evidence
import ./mining { Habit }
import ./rules { Breach }
import ./traces { Trace }
import ./wording

pub data Report {
  // The label of the trace that was checked.
  label: Text,

  // The best evidence comes first. Where that's equal, the earliest breach does.
  violations: List<Violation>,

  // Events that no good run had, in the order that they came. No rule is about them.
  unseen: List<Text>,
}

// Whether the trace broke no rule. It may still have had unseen events.
pub fn Report.passes(self) -> Bool { @violations.is_empty() }

Report is Shown {
  fn text(self) -> Text {
    count = if @passes() { "no rules" } else { @violations.size.with_noun("rule", "rules") }
    var lines: List<Text> = ["{@label} broke {count}."]
    for index, violation in @violations {
      lines.push("")
      lines.push("{index + 1}. {violation.habit}")
      lines.push("   {violation.explanation}")
      lines.push("   this run: {violation.excerpt}")
      lines.push("   good run: {violation.contrast.excerpt}  ({violation.contrast.label})")
    }

    if not @unseen.is_empty() {
      lines.push("")
      lines.push("No good run had {@unseen.map(name => "\"{name}\"").join(", ")}.")
    }

    // Names come from logs, and could otherwise add lines to the report or control a terminal.
    lines.map(line => printf.replace_control_chars(line)).join("\n")
  }
}

pub data Violation {
  habit: Habit,
  breach: Breach,

  // The breach in words.
  explanation: Text,

  // The events of the breach in brackets, with a few on each side, or else the trace's last events.
  excerpt: Text,

  // Of the good runs that support the rule, the one that's most like the trace.
  contrast: Contrast,
}

pub spec fn are_all_broken_habits(found: [Violation], habits: [Habit], run: Trace) -> Bool {
  found.size == habits.count(habit => not habit.rule.holds_in(run))
    and (every violation in found {
      habits.has(violation.habit) and not violation.habit.rule.holds_in(run)
    })
    and every habit in habits {
      habit.rule.holds_in(run) or any violation in found { violation.habit == habit }
    }
}

pub spec fn are_in_order(found: [Violation]) -> Bool {
  every later in 0..found.size {
    every earlier in 0..later {
      (a, b) = (found[earlier], found[later])
      not b.habit.evidence.outweighs(a.habit.evidence)
        and (a.habit.evidence.outweighs(b.habit.evidence) or a.breach.at <= b.breach.at)
    }
  }
}

pub fn violations(habits: [Habit], good_runs: [Trace], run: Trace) -> List<Violation> {
  proved require every habit in habits {
    habit.evidence.is_for(habit.rule, good_runs) and habit.evidence.support >= 1
  }

  claim are_all_broken_habits(result, habits, run)
  claim are_in_order(result)
  claim every violation in result { violation.breach.is_true_of(violation.habit.rule, run) }
  claim every violation in result { violation.contrast.shows(violation.habit.rule, good_runs) }

  broken = broken_habits(habits, run)
  if broken.is_empty() { return [] }

  candidates = contrasts.by_likeness(good_runs, run)
  prove every habit in habits {
    any index in candidates {
      0 <= index < good_runs.size and habit.rule.is_supported_by(good_runs[index])
    }
  }

  broken.map(((habit, breach)) => {
    Violation {
      habit,
      breach,
      explanation: wording.explain(habit.rule, breach, run),
      excerpt: wording.excerpt(run, breach.positions()),
      contrast: contrasts.choose(habit.rule, good_runs, candidates),
    }
  })
}

fn broken_habits(habits: [Habit], run: Trace) -> List<(Habit, Breach)> {
  proved require every habit in habits { habit.evidence.exceptions >= 0 }

  claim result.size == habits.count(habit => not habit.rule.holds_in(run))
  claim every entry in result { habits.has(entry.0) and not entry.0.rule.holds_in(run) }
  claim every entry in result { entry.1.is_true_of(entry.0.rule, run) }
  claim every habit in habits {
    habit.rule.holds_in(run) or any entry in result { entry.0 == habit }
  }

  claim every later in 0..result.size {
    every earlier in 0..later {
      (a, b) = (result[earlier], result[later])
      not b.0.evidence.outweighs(a.0.evidence)
        and (a.0.evidence.outweighs(b.0.evidence) or a.1.at <= b.1.at)
    }
  }

  var found = List<(Habit, Breach)>()
  for done, habit in habits {
    invariant every earlier in habits[..done] {
      earlier.rule.holds_in(run) or any entry in found { entry.0 == earlier }
    }

    if habit.rule.verdict(run) is :broken(breach) { found.push((habit, breach)) }
  }

  // The sorts are stable, so the first one breaks the second's ties.
  found.sort_by(((_, breach)) => breach.at)

  // The sort by evidence needs a consistent order.
  prove every a in found {
    every b in found {
      every c in found {
        (x, y, z) = (a.0.evidence, b.0.evidence, c.0.evidence)
        not (x.outweighs(y) and y.outweighs(x))
          and (if x.outweighs(z) { x.outweighs(y) or y.outweighs(z) })
      }
    }
  } by {
    // No count is negative, so comparing by cross products is comparing the odds.
    evidence.weights_are_ordered(a.0.evidence, b.0.evidence, c.0.evidence)
  }

  found.sort_with(((a, _), (b, _)) => a.evidence.outweighs(b.evidence))
  found
}
