// Finds the rules that good runs give enough evidence for.

import ./evidence { Evidence, Tallies }
import ./rules { Kind, Rule }
import ./traces { Trace }

pub type Support = Int where it >= 1
pub type Share = F64 where 0.0 < it <= 1.0

pub data Options {
  // How many good runs have to support a rule.
  min_support: Support = 1,

  // The least that `support / (support + exceptions)` may be. At 1, every rule is strict.
  min_confidence: Share = 1.0,
}

// A rule that was learned, with the evidence for it.
pub data Habit { rule: Rule, evidence: Evidence }

// Whether the rule held in every good run.
pub fn Habit.is_strict(self) -> Bool { @evidence.exceptions == 0 }

Habit is Shown {
  fn text(self) -> Text {
    broken = if @is_strict() { "" } else { ", broken by {@evidence.exceptions}" }
    "{@rule} (kept by {@evidence.support.with_noun("good run", "good runs")}{broken})"
  }
}

// Returns every rule that has enough evidence, in order of kind and then of names.
pub fn mine(runs: [Trace], options: Options) -> List<Habit> {
  names = common_names(runs, options.min_support)
  var habits = List<Habit>()
  for kind in Kind.all {
    tallies = evidence.tally(kind, names, runs)
    for first in 0..names.size {
      for second in 0..names.size {
        found = tallies.evidence(first, second)
        if not options.accepts(found) { continue }
        if kind is :excludes and not is_rarer(tallies, first, second) { continue }
        rule = Rule { kind, first: names.key_at(first), second: names.key_at(second) }
        habits.push(Habit { rule, evidence: found })
      }
    }
  }

  habits
}

// Returns the names that enough runs have, in order. No rule about another name could have the
// support, and leaving those out saves time and memory for every pair that they're in.
fn common_names(runs: [Trace], min_runs: Int) -> Set<Text> {
  var run_counts = Map<Text, Int>()
  for run in runs {
    for name, _ in run.positions { run_counts.increment(name) }
  }

  Set.of(run_counts.filter((_, count) => count >= min_runs).keys().sorted())
}

fn Options.accepts(self, found: Evidence) -> Bool {
  if found.support < @min_support { return false }
  if found.exceptions == 0 { return true }
  @min_confidence < 1.0
    and F64(found.support) / F64(found.support + found.exceptions) >= @min_confidence
}

// An exclusion reads the same both ways, so only the one that's triggered by the rarer event is
// learned. A thousand runs without an event that was only ever seen once would show very little.
fn is_rarer(exclusions: Tallies, first: Int, second: Int) -> Bool {
  (exclusions.evidence(first, second).support, first)
    < (exclusions.evidence(second, first).support, second)
}
