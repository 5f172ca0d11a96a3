// Says which habits a trace broke.

import printf
import ./blames { Broken }
import ./contrasts { Contrast }
import ./evidence
import ./indexed_runs { GoodRuns }
import ./keepers
import ./mining { Habit }
import ./rules { Breach, Culprit }
import ./traces { Trace }
import ./wording

pub data Report {
  // The label of the trace that was checked.
  label: Text,

  // The best evidence comes first. Where that's equal, the earliest breach does, and then a rule
  // about objects.
  violations: List<Violation>,

  // Events that no good run had, in the order that they came. No rule is about them.
  unseen: List<Text>,
}

// Whether the trace broke no rule. It may still have had unseen events.
pub fn Report.passes(self) -> Bool { @violations.is_empty() }

Report is Shown {
  fn text(self) -> Text {
    count = if @passes() { "no rules" } else { @violations.size.with_noun("rule", "rules") }
    var lines: List<Text> = ["{@label} broke {count}."]
    for index, violation in @violations {
      lines.push("")
      lines.push("{index + 1}. {violation.habit}")
      lines.push("   {violation.explanation}")
      lines.push("   this run: {violation.excerpt}")
      lines.push("   good run: {violation.contrast.excerpt}  ({violation.contrast_name()})")
    }

    if not @unseen.is_empty() {
      lines.push("")
      lines.push("No good run had {@unseen.map(name => "\"{name}\"").join(", ")}.")
    }

    // Names come from logs, and could otherwise add lines to the report or control a terminal.
    lines.map(line => printf.replace_control_chars(line)).join("\n")
  }
}

pub data Violation {
  habit: Habit,
  breach: Breach,

  // The breach in words.
  explanation: Text,

  // The events of the breach in brackets, with a few on each side, or else the trace's last events.
  excerpt: Text,

  // Of the good runs that support the rule, the one that's most like the trace.
  contrast: Contrast,

  // For a rule about objects, those that broke it, with the earliest breach first. That one is
  // blamed, and the excerpt shows only its history.
  ids: List<Text> = [],
}

fn Violation.contrast_name(self) -> Text {
  if @habit.rule.sort is some(sort) and @contrast.id is some(id) {
    return "{@contrast.label}, {wording.object_name(sort, id)}"
  }

  @contrast.label
}

// Whether the ids are just those of the objects that broke the rule, and the breach is the first's.
pub spec fn Violation.lists_culprits_in(self, run: Trace) -> Bool {
  rule = @habit.rule
  sort = rule.sort else return @ids.size == 0
  (every id: Text {
    @ids.has(id) == any history in run.histories(sort) {
      history.label == id and not rule.holds_along(history)
    }
  })
    and any number, history in run.histories(sort) {
      @ids.first() == history.label and @breach.is_true_of_object(rule, run, sort, number)
    }
}

pub spec fn are_all_broken_habits(found: [Violation], habits: [Habit], run: Trace) -> Bool {
  found.size == habits.count(habit => not habit.rule.holds_in(run))
    and (every violation in found {
      habits.has(violation.habit) and not violation.habit.rule.holds_in(run)
    })
    and every habit in habits {
      habit.rule.holds_in(run) or any violation in found { violation.habit == habit }
    }
}

pub spec fn are_in_order(found: [Violation]) -> Bool {
  every later in 0..found.size {
    every earlier in 0..later {
      (a, b) = (found[earlier], found[later])
      not b.habit.evidence.outweighs(a.habit.evidence)
        and (a.habit.evidence.outweighs(b.habit.evidence)
          or wins_tie((a.habit, a.breach), (b.habit, b.breach)))
    }
  }
}

spec fn wins_tie(a: (Habit, Breach), b: (Habit, Breach)) -> Bool {
  a.1.at < b.1.at or (a.1.at == b.1.at and (a.0.rule.sort is not none or b.0.rule.sort is none))
}

pub fn violations(habits: [Habit], run: Trace, good: GoodRuns) -> List<Violation> {
  proved require every habit in habits { keepers.is_backed(habit, good.runs) }

  claim are_all_broken_habits(result, habits, run)
  claim are_in_order(result)
  claim every violation in result { violation.breach.is_true_of(violation.habit.rule, run) }
  claim every violation in result { violation.lists_culprits_in(run) }
  claim every violation in result { violation.contrast.shows(violation.habit.rule, good.runs) }

  broken = ranked(blames.broken_habits(habits, run))
  if broken.is_empty() { return [] }

  var found = List<Violation>()
  for at, contrast in take contrasts.choose_each(broken, run, good) {
    invariant found.size == at
    invariant every done, violation in found { violation.reports(broken[done], run, good.runs) }

    found.push(violation_of(broken[at], contrast, run))
  }

  found
}

spec fn Violation.reports(self, broken: Broken, run: Trace, good_runs: [Trace]) -> Bool {
  @habit == broken.habit
    and @breach == broken.blame.breach()
    and @breach.is_true_of(@habit.rule, run)
    and @lists_culprits_in(run)
    and @contrast.shows(@habit.rule, good_runs)
}

fn violation_of(broken: Broken, take contrast: Contrast, run: Trace) -> Violation {
  proved require broken.blame.is_true_of(broken.habit.rule, run)

  claim result.habit == broken.habit and result.breach == broken.blame.breach()
  claim result.breach.is_true_of(broken.habit.rule, run)
  claim result.lists_culprits_in(run) and result.contrast == old contrast

  match broken.blame {
    :run(breach) => run_violation(broken.habit, breach, contrast, run)
    :objects(culprits) => object_violation(broken.habit, culprits, contrast, run)
  }
}

fn run_violation(habit: Habit, breach: Breach, take contrast: Contrast, run: Trace) -> Violation {
  Violation {
    habit,
    breach,
    explanation: wording.explain(habit.rule, breach, run),
    excerpt: wording.excerpt(run, breach.positions()),
    contrast,
  }
}

fn object_violation(
  habit: Habit,
  culprits: [Culprit],
  take contrast: Contrast,
  run: Trace,
) -> Violation {
  proved require rules.are_culprits(culprits, habit.rule, run)

  claim result.habit == habit and culprits.first()?.breach == result.breach
  claim result.lists_culprits_in(run) and result.contrast == old contrast

  sort = habit.rule.sort else panic("only a rule about objects has culprits")
  histories = run.objects_of(sort).histories
  ids = culprits.map(culprit => histories[culprit.number].label)
  Culprit { number, own_breach, breach } = culprits[0]
  Violation {
    habit,
    breach,
    explanation: wording.explain_for_objects(habit.rule, breach, run, sort, ids),
    excerpt: wording.excerpt(histories[number], own_breach.positions()),
    contrast,
    ids,
  }
}

// Puts the broken habits in a report's order.
fn ranked(take broken: List<Broken>) -> List<Broken> {
  from broken

  proved require every entry in broken { entry.habit.evidence.exceptions >= 0 }

  claim is_permutation(result, old broken)
  claim every later in 0..result.size {
    every earlier in 0..later {
      (a, b) = (result[earlier], result[later])
      not b.habit.evidence.outweighs(a.habit.evidence)
        and (a.habit.evidence.outweighs(b.habit.evidence)
          or wins_tie((a.habit, a.blame.breach()), (b.habit, b.blame.breach())))
    }
  }

  var found = broken

  // The sorts are stable, so the first one breaks the second's ties.
  found.sort_by(entry => (entry.blame.breach().at, entry.habit.rule.sort is none))

  // The sort by evidence needs a consistent order.
  prove every a in found {
    every b in found {
      every c in found {
        (x, y, z) = (a.habit.evidence, b.habit.evidence, c.habit.evidence)
        not (x.outweighs(y) and y.outweighs(x))
          and (if x.outweighs(z) { x.outweighs(y) or y.outweighs(z) })
      }
    }
  } by {
    // No count is negative, so comparing by cross products is comparing the odds.
    evidence.weights_are_ordered(a.habit.evidence, b.habit.evidence, c.habit.evidence)
  }

  found.sort_with((a, b) => a.habit.evidence.outweighs(b.habit.evidence))
  found
}
