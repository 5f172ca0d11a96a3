// Finds the rules that good runs give enough evidence for.

import ./evidence { Evidence, Tallies }
import ./rules { Kind, Rule }
import ./traces { Trace }

pub type Support = Int where it >= 1
pub type Share = F64 where 0.0 < it <= 1.0

pub data Options {
  // How many good runs have to support a rule.
  min_support: Support = 1,

  // The least that `support / (support + exceptions)` may be. At 1, every rule is strict.
  min_confidence: Share = 1.0,
}

// A rule that was learned, with the evidence for it.
pub data Habit { rule: Rule, evidence: Evidence }

// Whether the rule held in every good run.
pub fn Habit.is_strict(self) -> Bool { @evidence.exceptions == 0 }

// Whether the habit's counts are true, and its support is enough.
pub spec fn Habit.is_learned_from(self, runs: [Trace], options: Options) -> Bool {
  @evidence.is_for(@rule, runs)
    and @evidence.support >= options.min_support
    and (@evidence.exceptions == 0 or options.min_confidence < 1.0)
}

Habit is Shown {
  fn text(self) -> Text {
    broken = if @is_strict() { "" } else { ", broken by {@evidence.exceptions}" }
    "{@rule} (kept by {@evidence.support.with_noun("good run", "good runs")}{broken})"
  }
}

// Returns every rule that has enough evidence, in order of kind and then of names.
pub fn mine(runs: [Trace], options: Options) -> List<Habit> {
  claim every habit in result { habit.is_learned_from(runs, options) }

  names = common_names(runs, options.min_support)
  var habits = List<Habit>()
  for kind in Kind.all {
    invariant every habit in habits { habit.is_learned_from(runs, options) }

    habits.append(mine_kind(kind, names, runs, options))
  }

  habits
}

fn mine_kind(kind: Kind, names: Set<Text>, runs: [Trace], options: Options) -> List<Habit> {
  claim every habit in result { habit.is_learned_from(runs, options) }

  tallies = evidence.tally(kind, names, runs)
  var habits = List<Habit>()
  for first in 0..names.size {
    invariant every habit in habits { habit.is_learned_from(runs, options) }

    for second in 0..names.size {
      invariant every habit in habits { habit.is_learned_from(runs, options) }

      found = tallies.evidence(first, second)
      if not options.accepts(found) { continue }
      if kind is :excludes and not is_rarer(tallies, first, second) { continue }
      rule = Rule { kind, first: names.key_at(first), second: names.key_at(second) }
      prove found.is_for(rule, runs)
      habits.push(Habit { rule, evidence: found })
    }
  }

  habits
}

// Returns the names that enough runs have, in order. No rule about another name could have the
// support, and leaving those out saves time and memory for every pair that they're in.
fn common_names(runs: [Trace], min_runs: Int) -> Set<Text> {
  var run_counts = Map<Text, Int>()
  for run in runs {
    for name, _ in run.positions { run_counts.increment(name) }
  }

  Set.of(run_counts.filter((_, count) => count >= min_runs).keys().sorted())
}

fn Options.accepts(self, found: Evidence) -> Bool {
  if found.support < @min_support { return false }
  if found.exceptions == 0 { return true }
  @min_confidence < 1.0
    and F64(found.support) / F64(found.support + found.exceptions) >= @min_confidence
}

// An exclusion reads the same both ways, so only the one that's triggered by the rarer event is
// learned. A thousand runs without an event that was only ever seen once would show very little.
fn is_rarer(exclusions: Tallies, first: Int, second: Int) -> Bool {
  (exclusions.evidence(first, second).support, first)
    < (exclusions.evidence(second, first).support, second)
}
