// The spec's promises, stated for the calls that a user makes. This file is only here for its
// proofs, and the package's users can't import it.

import ./eventorder { Ending, Habit, Model, Object, Options, Rule, Trace }
import ./src/graphs
import ./src/mining
import ./src/rules
import ./src/traces

pub proof fn strict_rules_hold_in_every_good_run(model: Model) {
  claim every habit in model.habits {
    if habit.is_strict() {
      every run in model.good_runs { habit.rule.holds_in(run) }
    }
  }
}

// Without this, calling no rule strict would meet every claim about strict rules.
pub proof fn rules_that_always_held_are_strict(model: Model) {
  claim every habit in model.habits {
    habit.is_strict() or any run in model.good_runs { not habit.rule.holds_in(run) }
  }
}

pub proof fn only_triggered_runs_add_support(model: Model) {
  claim every habit in model.habits {
    habit.evidence.support <= model.good_runs.count(run => habit.rule.is_triggered_in(run))
  }
}

spec fn ended_without(runs: [Trace], had: Str, lacked: Str) -> Int {
  runs.count(run => run.ending is :complete and run.events.has(had) and not run.events.has(lacked))
}

// A run that was cut short is never evidence that two events don't share a run. This counts the
// runs by their events, so it doesn't depend on how support is defined.
pub proof fn only_complete_runs_keep_events_apart(habit: Habit, runs: [Trace], options: Options) {
  require habit.is_learned_from(runs, options),
    habit.rule.kind is :excludes,
    habit.rule.sort is none

  claim habit.evidence.support == ended_without(runs, habit.rule.first, habit.rule.second)
  claim options.min_support
    <= habit.evidence.support
    <= ended_without(runs, habit.rule.second, habit.rule.first)

  // The rule's own support is the first count, and its mirror image's is the second.
  exclusion_support(habit.rule, runs)
  exclusion_support(mining.mirrored(habit.rule), runs)
}

proof fn exclusion_support(rule: Rule, runs: [Trace]) {
  require rule.kind is :excludes, rule.sort is none

  claim mining.support_for(rule, runs) == ended_without(runs, rule.first, rule.second)

  prove every run in runs {
    rule.is_supported_by(run)
      == (run.ending is :complete
        and run.events.has(rule.first)
        and not run.events.has(rule.second))
  }
}

// How many complete runs had an object with the one event, and none with both.
spec fn ended_with_each_apart(runs: [Trace], sort: Str, had: Str, other: Str) -> Int {
  runs.count(run => has_each_apart(run, sort, had, other))
}

spec fn has_each_apart(run: Trace, sort: Str, had: Str, other: Str) -> Bool {
  run.ending is :complete
    and (any history in run.histories(sort) { history.events.has(had) })
    and every history in run.histories(sort) {
      not (history.events.has(had) and history.events.has(other))
    }
}

// The same goes for an object, and each run counts once, however many objects it has.
pub proof fn only_complete_runs_keep_an_objects_events_apart(
  habit: Habit,
  sort: Str,
  runs: [Trace],
  options: Options,
) {
  require habit.is_learned_from(runs, options),
    habit.rule.kind is :excludes,
    habit.rule.sort == sort

  claim habit.evidence.support
    == ended_with_each_apart(runs, sort, habit.rule.first, habit.rule.second)
  claim options.min_support
    <= habit.evidence.support
    <= ended_with_each_apart(runs, sort, habit.rule.second, habit.rule.first)

  // The rule's own support is the first count, and its mirror image's is the second.
  object_exclusion_support(habit.rule, sort, runs)
  object_exclusion_support(mining.mirrored(habit.rule), sort, runs)
}

proof fn object_exclusion_support(rule: Rule, sort: Str, runs: [Trace]) {
  require rule.kind is :excludes, rule.sort == sort

  claim mining.support_for(rule, runs) == ended_with_each_apart(runs, sort, rule.first, rule.second)

  prove every run in runs {
    rule.is_supported_by(run) == has_each_apart(run, sort, rule.first, rule.second)
  } by {
    one_runs_support(rule, sort, run)
  }
}

proof fn one_runs_support(rule: Rule, sort: Str, run: Trace) {
  require rule.kind is :excludes, rule.sort == sort

  claim rule.is_supported_by(run) == has_each_apart(run, sort, rule.first, rule.second)

  prove every history in run.histories(sort) {
    rule.holds_along(history)
      == not (history.events.has(rule.first) and history.events.has(rule.second))
  } by {
    traces.positions_are_ranked(history.positions_of(rule.second), history.events, rule.second)
  }
}

// The runs that broke a learned rule are within the share that the caller allowed, give or take
// rounding. With the default options there are none.
pub proof fn exceptions_stay_within_bounds(habit: Habit, runs: [Trace], options: Options) {
  require habit.is_learned_from(runs, options)

  spec broke = runs.count(run => not habit.rule.holds_in(run))
  spec tested = broke + runs.count(run => habit.rule.is_supported_by(run))

  claim F64(broke) <= (1.0 - options.min_confidence + 1e-12) * F64(tested)
  claim if options.min_confidence == Options {}.min_confidence { broke == 0 }
}

pub proof fn strict_models_pass_their_good_runs(model: Model, index: Int) {
  require 0 <= index < model.good_runs.size, every habit in model.habits { habit.is_strict() }

  claim if model.check(model.good_runs[index]) returns report { report.passes() }
}

// A trace that's cut short is only blamed for rules that every way of going on would break. For a
// rule about objects, the events so far have to be about the same ones in both traces.
pub proof fn nothing_still_to_come_is_blamed(model: Model, cut: Trace, longer: Trace) {
  require cut.ending is :cut_short, cut.events.is_prefix_of(longer.events)

  spec has_same_objects = cut.has_objects_as_in(longer)

  claim if model.check(cut) returns report {
    every violation in report.violations {
      rule = violation.habit.rule
      if rule.sort is none or has_same_objects { not rule.holds_in(longer) }
    }
  }

  prove every habit in model.habits {
    if habit.rule.sort is none or has_same_objects {
      habit.rule.holds_in(cut) or not habit.rule.holds_in(longer)
    }
  } by {
    if habit.rule.sort is some(sort) {
      rules.blame_for_objects_is_final(habit.rule, sort, cut, longer)
    } else {
      rules.blame_is_final(habit.rule, cut, longer)
    }
  }
}

// A complete trace is rejected if it lacks an event that every complete good run had. The
// result is whether it passes.
pub fn missing_events_are_noticed(good_runs: List<Trace>, options: Options, run: Trace) -> Bool {
  claim every name: Text {
    if good_runs.count(good => good.ending is :complete) >= options.min_support
        and (every good in good_runs { good.ending is :cut_short or good.events.has(name) })
        and run.ending is :complete
        and not run.events.has(name) {
      not result
    }
  } by {
    always_is_enough(Rule { kind: :happens, first: name, second: name }, good_runs, options)
  }

  eventorder.learn(good_runs, options).check(run).passes()
}

proof fn always_is_enough(rule: Rule, runs: [Trace], options: Options) {
  require rule.sort is none
  require rule.kind is :happens, runs.count(run => run.ending is :complete) >= options.min_support
  require every run in runs { run.ending is :cut_short or run.events.has(rule.first) }

  claim mining.has_enough_evidence(rule, runs, options)
}

// So is one with an object that lacks an event which all of its sort had in the complete good runs.
pub fn events_missing_for_an_object_are_noticed(
  good_runs: List<Trace>,
  options: Options,
  run: Trace,
  sort: Text,
  name: Text,
) -> Bool {
  spec is_expected = ended_with_any(good_runs, sort) >= options.min_support
    and every good in good_runs { good.ending is :cut_short or all_have(good, sort, name) }

  claim if is_expected and run.ending is :complete and not all_have(run, sort, name) { not result }

  prove if is_expected {
    mining.has_enough_evidence(
      Rule { kind: :happens, first: name, second: name, sort },
      good_runs,
      options,
    )
  } by {
    always_is_enough_for_objects(
      Rule { kind: :happens, first: name, second: name, sort },
      sort,
      good_runs,
      options,
    )
  }

  prove run.ending is :cut_short
    or all_have(run, sort, name)
    or not Rule { kind: :happens, first: name, second: name, sort }.holds_in(run)
  eventorder.learn(good_runs, options).check(run).passes()
}

spec fn ended_with_any(runs: [Trace], sort: Str) -> Int {
  runs.count(run => run.ending is :complete and run.histories(sort).size > 0)
}

spec fn all_have(run: Trace, sort: Str, name: Str) -> Bool {
  every history in run.histories(sort) { history.events.has(name) }
}

proof fn always_is_enough_for_objects(rule: Rule, sort: Str, runs: [Trace], options: Options) {
  require rule.kind is :happens,
    rule.sort == sort,
    ended_with_any(runs, sort) >= options.min_support
  require every run in runs { run.ending is :cut_short or all_have(run, sort, rule.first) }
  require runs.size <= 1 << 48

  claim mining.has_enough_evidence(rule, runs, options)

  prove every run in runs {
    rule.holds_in(run)
      and rule.is_supported_by(run) == (run.ending is :complete and run.histories(sort).size > 0)
  }
}

// Whether each history of a sort in one run has the events and the ending of one in the other.
spec fn has_histories_of(run: Trace, other: Trace, sort: Str) -> Bool {
  every theirs in other.histories(sort) {
    any own in run.histories(sort) { own.events == theirs.events and own.ending == theirs.ending }
  }
}

spec fn is_reshuffled(a: Trace, b: Trace, sort: Str) -> Bool {
  has_histories_of(a, b, sort) and has_histories_of(b, a, sort)
}

// If the histories stay the same, no interleaving of them changes whether a trace breaks a rule.
pub proof fn interleaving_changes_no_verdict(rule: Rule, sort: Str, a: Trace, b: Trace) {
  require rule.sort == sort, is_reshuffled(a, b, sort)

  claim rule.holds_in(a) == rule.holds_in(b) and rule.is_supported_by(a) == rule.is_supported_by(b)
}

// Nor does it change a rule's evidence.
pub proof fn interleaving_changes_no_evidence(habit: Habit, sort: Str, a: [Trace], b: [Trace]) {
  require habit.rule.sort == sort, a.size == b.size
  require every index, run in a { is_reshuffled(run, b[index], sort) }

  claim habit.evidence.is_for(habit.rule, a) == habit.evidence.is_for(habit.rule, b)

  prove every index, run in a {
    habit.rule.holds_in(run) == habit.rule.holds_in(b[index])
      and habit.rule.is_supported_by(run) == habit.rule.is_supported_by(b[index])
  } by {
    interleaving_changes_no_verdict(habit.rule, sort, run, b[index])
  }
}

// A model rejects just what the rules in force reject, however many pairs have been muted.
pub proof fn rules_in_force_decide(model: Model, run: Trace) {
  claim if model.check(run) returns report {
    report.passes() == every habit: Habit {
      if model.is_in_force(habit) { habit.rule.holds_in(run) }
    }
  }

  claim if model.check(run) returns report {
    every habit: Habit {
      if model.is_in_force(habit) and habit.is_strict() and not habit.rule.holds_in(run) {
        any violation in report.violations { violation.habit.is_strict() }
      }
    }
  }
}

// Only a rule that's in force is among a model's rules, or is reported.
pub proof fn other_rules_are_left_out(model: Model, run: Trace) {
  claim every habit in model.habits { model.is_in_force(habit) }
  claim if model.check(run) returns report {
    every violation in report.violations { model.is_in_force(violation.habit) }
  }
}

// A mute takes the pair's rules out of force, and no others. It never puts one back, so earlier
// pairs stay muted. A habit includes its evidence, so that doesn't change either.
pub proof fn just_the_pair_is_muted(model: Model, a: Text, b: Text, sort: Text?, habit: Habit) {
  spec kind = habit.rule.kind
  spec is_theirs = habit.rule == Rule { kind, first: a, second: b, sort }
    or habit.rule == Rule { kind, first: b, second: a, sort }

  claim if model.mute(a, b, sort) returns muted {
    if is_theirs and kind is not :happens {
      not muted.is_in_force(habit)
    } else {
      muted.is_in_force(habit) == model.is_in_force(habit)
    }
  }
}

pub proof fn muting_fails_no_trace(model: Model, a: Str, b: Str, sort: Str?, run: Trace) {
  claim if model.mute(a, b, sort) returns muted
      and model.check(run) returns before
      and muted.check(run) returns after {
    after.passes() or not before.passes()
  }
}

pub proof fn muting_changes_no_evidence(model: Model, a: Str, b: Str, sort: Str?) {
  claim if model.mute(a, b, sort) returns muted {
    every habit in muted.habits { habit.evidence.is_for(habit.rule, model.good_runs) }
  }
}

pub proof fn graphs_cover_four_runs_in_five_by_default(model: Model) {
  claim if model.graph() returns graph {
    graphs.are_typical(graph.typical_runs, model.good_runs, 0.8)
  }
}

pub data Unreadable { code: Int }

// `Trace.of` is only proved for the naming functions that this package passes to it, and the one in
// `of_names` never ignores an event or fails. This call has it proved for one that may do anything.
pub fn traces_keep_the_names_given(
  lines: [Str],
  name_of: pure fn(Str) -> Text? fails Unreadable,
  ending: Ending,
) -> Trace fails Unreadable {
  claim if succeeds {
    result.ending == ending
      and result.events.size == lines.size
      and every at, line in lines { name_of(line) returns name and result.events[at] == name }
  }

  claim if fails {
    any line in lines { name_of(line) fails Unreadable }
  }

  Trace.of("any run", lines, name_of, ending)
}

// This does the same for `Trace.with_objects`.
pub fn traces_keep_the_objects_given(
  lines: [Str],
  name_of: pure fn(Str) -> Text? fails Unreadable,
  objects_of: pure fn(Str) -> List<Object> fails Unreadable,
  ending: Ending,
) -> Trace fails Unreadable {
  claim if succeeds {
    result.ending == ending
      and result.events.size == lines.size
      and every at, line in lines { name_of(line) returns name and result.events[at] == name }
  }

  claim if succeeds {
    every at, line in lines {
      if result.events[at] is none {
        every object: Object { not result.is_about(at, object) }
      } else {
        objects_of(line) returns listed
          and every object: Object { result.is_about(at, object) == listed.has(object) }
      }
    }
  }

  claim if fails {
    any line in lines {
      name_of(line) fails Unreadable or objects_of(line) fails Unreadable
    }
  }

  Trace.with_objects("any run", lines, name_of, objects_of, ending)
}
