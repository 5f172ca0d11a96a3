// The spec's promises, stated for the calls that a user makes. This file is only here for its
// proofs, and the package's users can't import it.

import ./eventorder { Ending, Habit, Model, Options, Rule, Trace }
import ./src/graphs
import ./src/mining
import ./src/rules

pub proof fn strict_rules_hold_in_every_good_run(model: Model) {
  claim every habit in model.habits {
    if habit.is_strict() {
      every run in model.good_runs { habit.rule.holds_in(run) }
    }
  }
}

// Without this, calling no rule strict would meet every claim about strict rules.
pub proof fn rules_that_always_held_are_strict(model: Model) {
  claim every habit in model.habits {
    habit.is_strict() or any run in model.good_runs { not habit.rule.holds_in(run) }
  }
}

pub proof fn only_triggered_runs_add_support(model: Model) {
  claim every habit in model.habits {
    habit.evidence.support <= model.good_runs.count(run => habit.rule.is_triggered_in(run))
  }
}

spec fn ended_without(runs: [Trace], had: Str, lacked: Str) -> Int {
  runs.count(run => run.ending is :complete and run.events.has(had) and not run.events.has(lacked))
}

// A run that was cut short is never evidence that two events don't share a run. This counts the
// runs by their events, so it doesn't depend on how support is defined.
pub proof fn only_complete_runs_keep_events_apart(habit: Habit, runs: [Trace], options: Options) {
  require habit.is_learned_from(runs, options), habit.rule.kind is :excludes

  claim habit.evidence.support == ended_without(runs, habit.rule.first, habit.rule.second)
  claim options.min_support
    <= habit.evidence.support
    <= ended_without(runs, habit.rule.second, habit.rule.first)

  // The rule's own support is the first count, and its mirror image's is the second.
  exclusion_support(habit.rule, runs)
  exclusion_support(mining.mirrored(habit.rule), runs)
}

proof fn exclusion_support(rule: Rule, runs: [Trace]) {
  require rule.kind is :excludes

  claim mining.support_for(rule, runs) == ended_without(runs, rule.first, rule.second)

  prove every run in runs {
    rule.is_supported_by(run)
      == (run.ending is :complete
        and run.events.has(rule.first)
        and not run.events.has(rule.second))
  }
}

// The runs that broke a learned rule are within the share that the caller allowed, give or take
// rounding. With the default options there are none.
pub proof fn exceptions_stay_within_bounds(habit: Habit, runs: [Trace], options: Options) {
  require habit.is_learned_from(runs, options)

  spec broke = runs.count(run => not habit.rule.holds_in(run))
  spec tested = broke + runs.count(run => habit.rule.is_supported_by(run))

  claim F64(broke) <= (1.0 - options.min_confidence + 1e-12) * F64(tested)
  claim if options.min_confidence == Options {}.min_confidence { broke == 0 }
}

pub proof fn strict_models_pass_their_good_runs(model: Model, run: Trace) {
  require model.good_runs.has(run), every habit in model.habits { habit.is_strict() }

  claim if model.check(run) returns report { report.passes() }
}

// A trace that's cut short is only blamed for rules that every way of going on would break.
pub proof fn nothing_still_to_come_is_blamed(model: Model, cut: Trace, longer: Trace) {
  require cut.ending is :cut_short, cut.events.is_prefix_of(longer.events)

  claim if model.check(cut) returns report {
    every violation in report.violations { not violation.habit.rule.holds_in(longer) }
  }

  prove every habit in model.habits {
    habit.rule.holds_in(cut) or not habit.rule.holds_in(longer)
  } by {
    rules.blame_is_final(habit.rule, cut, longer)
  }
}

// A complete trace is rejected if it lacks an event that every complete good run had. The
// result is whether it passes.
pub fn missing_events_are_noticed(good_runs: List<Trace>, options: Options, run: Trace) -> Bool {
  claim every name: Text {
    if good_runs.count(good => good.ending is :complete) >= options.min_support
        and (every good in good_runs { good.ending is :cut_short or good.events.has(name) })
        and run.ending is :complete
        and not run.events.has(name) {
      not result
    }
  } by {
    always_is_enough(Rule { kind: :happens, first: name, second: name }, good_runs, options)
  }

  eventorder.learn(good_runs, options).check(run).passes()
}

proof fn always_is_enough(rule: Rule, runs: [Trace], options: Options) {
  require rule.kind is :happens, runs.count(run => run.ending is :complete) >= options.min_support
  require every run in runs { run.ending is :cut_short or run.events.has(rule.first) }

  claim mining.has_enough_evidence(rule, runs, options)
}

pub proof fn graphs_cover_four_runs_in_five_by_default(model: Model) {
  claim if model.graph() returns graph {
    graphs.are_typical(graph.typical_runs, model.good_runs, 0.8)
  }
}

pub data Unreadable { code: Int }

// `Trace.of` is only proved for the naming functions that this package passes to it, and the one in
// `of_names` never ignores an event or fails. This call has it proved for one that may do anything.
pub fn traces_keep_the_names_given(
  lines: [Str],
  name_of: pure fn(Str) -> Text? fails Unreadable,
  ending: Ending,
) -> Trace fails Unreadable {
  claim if succeeds {
    result.ending == ending
      and result.events.size == lines.size
      and every at, line in lines { name_of(line) returns name and result.events[at] == name }
  }

  claim if fails {
    any line in lines { name_of(line) fails Unreadable }
  }

  Trace.of("any run", lines, name_of, ending)
}
