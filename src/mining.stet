// Finds the rules that good runs give enough evidence for.

part proofs/completeness

import ./evidence { Evidence, Tallies }
import ./rules { Kind, Rule }
import ./traces { Trace }

pub type Support = Int where it >= 1
pub type Share = F64 where 0.0 < it <= 1.0

pub data Options {
  // How many good runs have to support a rule.
  min_support: Support = 1,

  // The least that `support / (support + exceptions)` may be. At 1, every rule is strict.
  min_confidence: Share = 1.0,
}

// A rule that was learned, with the evidence for it.
pub data Habit { rule: Rule, evidence: Evidence }

// Whether the rule held in every good run.
pub fn Habit.is_strict(self) -> Bool { @evidence.exceptions == 0 }

// Whether the habit's counts are true, and are enough. An exclusion's trigger is its rarer event.
pub spec fn Habit.is_learned_from(self, runs: [Trace], options: Options) -> Bool {
  @evidence.is_for(@rule, runs)
    and options.are_met_by(@evidence.support, @evidence.exceptions)
    and if @rule.kind is :excludes { @evidence.support <= support_for(mirrored(@rule), runs) }
}

pub spec fn Options.are_met_by(self, support: Int, exceptions: Int) -> Bool {
  // A count of runs always fits in an Int, but saying so here saves the prover a long search.
  tested = support + exceptions
  if min(support, tested) < Int.min_value() or max(support, tested) > Int.max_value() {
    return false
  }

  confidence = F64(support) / F64(tested)
  support >= @min_support
    and (exceptions == 0 or (@min_confidence < 1.0 and confidence >= @min_confidence))
}

Habit is Shown {
  fn text(self) -> Text {
    broken = if @is_strict() { "" } else { ", broken by {@evidence.exceptions}" }
    "{@rule} (kept by {@evidence.support.with_noun("good run", "good runs")}{broken})"
  }
}

// Whether enough good runs support the rule, and few enough break it. For an exclusion, each of the
// two events has to give that support.
pub spec fn has_enough_evidence(rule: Rule, runs: [Trace], options: Options) -> Bool {
  exceptions = runs.count(run => not rule.holds_in(run))
  options.are_met_by(support_for(rule, runs), exceptions)
    and if rule.kind is :excludes {
      options.are_met_by(support_for(mirrored(rule), runs), exceptions)
    }
}

// Whether the rule is among the habits. An exclusion may be either way round, and a rule that an
// event happens has that event as its second too.
pub spec fn is_among(rule: Rule, habits: [Habit]) -> Bool {
  if rule.kind is :happens { return has_rule(habits, Rule { ..rule, second: rule.first }) }
  has_rule(habits, rule) or (rule.kind is :excludes and has_rule(habits, mirrored(rule)))
}

// Returns every rule that has enough evidence, in order of sort, then of kind and then of names.
// The rules about whole runs come first.
pub fn mine(runs: [Trace], options: Options) -> List<Habit> {
  claim every habit in result { habit.is_learned_from(runs, options) }
  claim every rule: Rule {
    if has_enough_evidence(rule, runs, options) { is_among(rule, result) }
  }

  sorts = sorts_in(runs)
  prove every rule: Rule {
    if has_enough_evidence(rule, runs, options) and rule.sort is some(sort) { sorts.has(sort) }
  } by {
    supported_sorts_are_there(rule, runs, options)
  }

  var habits = mine_sort(none, runs, options)
  for done, sort in sorts {
    invariant every rule: Rule {
      is_done = if rule.sort is some(own) { sorts[..done].has(own) } else { true }
      if is_done and has_enough_evidence(rule, runs, options) { is_among(rule, habits) }
    }

    habits.append(mine_sort(sort, runs, options))
  }

  habits
}

fn sorts_in(runs: [Trace]) -> List<Text> {
  claim every run in runs {
    every sort, _ in run.objects { result.has(sort) }
  }

  Set.of(runs.flat_map(run => run.objects.keys())).keys().sorted()
}

// With no sort, this finds the rules about whole runs.
fn mine_sort(sort: Str?, runs: [Trace], options: Options) -> List<Habit> {
  claim every habit in result { habit.is_learned_from(runs, options) }
  claim every rule: Rule {
    if rule.sort == sort and has_enough_evidence(rule, runs, options) { is_among(rule, result) }
  }

  names = common_names(sort, runs, options.min_support)
  prove every rule: Rule {
    if rule.sort == sort and has_enough_evidence(rule, runs, options) {
      names.has(rule.first) and (rule.kind is :happens or names.has(rule.second))
    }
  } by {
    support_needs_both_events(rule, runs)
  }

  var habits = List<Habit>()
  for done, kind in Kind.all {
    invariant every rule: Rule {
      if Kind.all[..done].has(rule.kind)
          and rule.sort == sort
          and has_enough_evidence(rule, runs, options) {
        is_among(rule, habits)
      }
    }

    habits.append(
      if kind is :happens {
        mine_happening(sort, names, runs, options)
      } else {
        mine_pairs(kind, sort, names, runs, options)
      }
    )
  }

  habits
}

fn mine_happening(sort: Str?, names: Set<Text>, runs: [Trace], options: Options) -> List<Habit> {
  claim every habit in result { habit.is_learned_from(runs, options) }
  claim every rule: Rule {
    if rule.kind is :happens
        and rule.sort == sort
        and names.has(rule.first)
        and has_enough_evidence(rule, runs, options) {
      is_among(rule, result)
    }
  } by {
    second_is_ignored(rule, runs, options)
  }

  var habits = List<Habit>()
  for number, found in evidence.of_happening(sort, names, runs) {
    invariant every earlier in 0..number {
      rule = evidence.rule_at(:happens, sort, names, earlier, earlier)
      if has_enough_evidence(rule, runs, options) { has_rule(habits, rule) }
    }

    if not options.accepts(found) { continue }
    name = names.key_at(number)
    rule = Rule { kind: :happens, first: name, second: name, sort }
    habits.push(Habit { rule, evidence: found })
  }

  habits
}

fn mine_pairs(
  kind: Kind,
  sort: Str?,
  names: Set<Text>,
  runs: [Trace],
  options: Options,
) -> List<Habit> {
  proved require kind is not :happens

  claim every habit in result { habit.is_learned_from(runs, options) }
  claim every rule: Rule {
    if rule.kind == kind
        and rule.sort == sort
        and names.has(rule.first)
        and names.has(rule.second)
        and has_enough_evidence(rule, runs, options) {
      is_among(rule, result)
    }
  } by {
    none_is_missed(rule, names, runs, options, result)
  }

  tallies = match sort {
    none => evidence.tally(kind, names, runs)
    some(named_sort) => evidence.tally_objects(kind, named_sort, names, runs)
  }

  var habits = List<Habit>()
  for first in 0..names.size {
    invariant every a in 0..first {
      every b in 0..names.size { is_settled(kind, sort, names, a, b, runs, options, habits) }
    }

    for second in 0..names.size {
      invariant every habit in habits { habit.is_learned_from(runs, options) }
      invariant every a in 0..first {
        every b in 0..names.size { is_settled(kind, sort, names, a, b, runs, options, habits) }
      }

      invariant every b in 0..second {
        is_settled(kind, sort, names, first, b, runs, options, habits)
      }

      found = tallies.evidence(first, second)
      if not options.accepts(found) { continue }
      if kind is :excludes and not is_rarer(tallies, first, second) { continue }
      rule = Rule { kind, first: names.key_at(first), second: names.key_at(second), sort }
      habits.push(Habit { rule, evidence: found })
    }
  }

  habits
}

// Returns the names that enough runs have for this sort, in order. No rule about another name could
// have the support, and leaving those out saves time and memory for every pair that they're in.
fn common_names(sort: Str?, runs: [Trace], min_runs: Int) -> Set<Text> {
  claim every name: Text {
    if runs_with(name, sort, runs) >= max(min_runs, 1) { result.has(name) }
  }

  var run_counts = Map<Text, Int>()
  for done, run in runs {
    invariant every name: Text {
      (run_counts.get(name) else 0) >= runs_with(name, sort, runs[..done])
    }

    present = run.name_index_of(sort)
    for name, _ in present {
      invariant every other: Text {
        (run_counts.get(other) else 0)
          >= runs_with(other, sort, runs[..done]) + Int(present.has(other) and not _rest.has(other))
      }

      run_counts.increment(name)
    }
  }

  Set.of(run_counts.filter((_, count) => count >= min_runs).keys().sorted())
}

fn Options.accepts(self, found: Evidence) -> Bool {
  claim result == @are_met_by(found.support, found.exceptions)

  if found.support < @min_support { return false }
  if found.exceptions == 0 { return true }
  @min_confidence < 1.0
    and F64(found.support) / F64(found.support + found.exceptions) >= @min_confidence
}

// An exclusion reads the same both ways, so only the one that's triggered by the rarer event is
// learned. A thousand runs without an event that was only ever seen once would show very little.
fn is_rarer(exclusions: Tallies, first: Int, second: Int) -> Bool {
  (exclusions.evidence(first, second).support, first)
    < (exclusions.evidence(second, first).support, second)
}
