// Learns the order of events in good runs, and shows which of those habits a bad run broke.
//
//     model = eventorder.learn(logs.map(log => Trace.of(log.name, log.lines, event_name)))
//     Console.print("{model.check(Trace.of(bad.name, bad.lines, event_name))}")

pub module

import ./src/contrasts
import ./src/evidence
import ./src/graphs
import ./src/indexed_runs { GoodRuns, RunIndex }
import ./src/mining
import ./src/name_indexes
import ./src/pruning { all_hold, strict_ones_hold }
import ./src/reports
import ./src/rules
import ./src/traces

pub type Trace = traces.Trace
pub type Ending = traces.Ending
pub type Object = traces.Object

pub type Rule = rules.Rule
pub type Kind = rules.Kind
pub type Verdict = rules.Verdict
pub type Breach = rules.Breach
pub type Fault = rules.Fault

pub type Options = mining.Options
pub type Support = mining.Support
pub type Share = mining.Share
pub type Habit = mining.Habit
pub type Evidence = evidence.Evidence

pub type Report = reports.Report
pub type Violation = reports.Violation
pub type Contrast = contrasts.Contrast

pub type Graph = graphs.Graph
pub type Node = graphs.Node
pub type Edge = graphs.Edge
pub type ObjectGraph = graphs.ObjectGraph
pub type GoodObject = graphs.GoodObject

pub type Model {
  pub readonly good_runs: List<Trace>,

  // The rules that are left once the muted and the redundant ones are dropped, with the best
  // evidence first.
  pub readonly habits: List<Habit>,

  // What a check reads in place of searching all the good runs.
  index: RunIndex,

  options: Options,
  muted: Set<Rule> = Set(),

  // Every rule that has enough evidence. Mining is slow, so the first mute saves these for the
  // next. `learn` doesn't, since they can take far more memory than the rest of a model.
  mined: List<Habit>? = none,
}
  // Each habit's support and exceptions are true counts, and some run supports it.
  claim every habit in @habits {
    habit.evidence.is_for(habit.rule, @good_runs) and habit.evidence.support >= 1
  }
  claim every name: Text {
    @index.holders.has(name) == @good_runs.any(run => run.events.has(name))
  }
  claim name_indexes.are_holders_in(@index.holders, @good_runs)
  // No habit is muted, and together they reject all that the rules in force would.
  claim every habit in @habits { @is_in_force(habit) }
  claim pruning.stands_for(@habits, all_habits(@good_runs, @options), @muted)
  claim if @mined is some(mined) { mined == all_habits(@good_runs, @options) }

// Whether the habit was learned and isn't muted. It may still have been dropped as redundant.
internal spec fn Model.is_in_force(self, habit: Habit) -> Bool {
  all_habits(@good_runs, @options).has(habit) and not @muted.has(habit.rule)
}

// Learns the habits of these runs.
pub fn learn(take good_runs: List<Trace>, options: Options = Options {}) -> Model {
  spec runs = old good_runs

  claim identical(result.good_runs, runs)
  claim every habit in result.habits { habit.is_learned_from(runs, options) }
  claim every habit: Habit {
    result.is_in_force(habit) == all_habits(runs, options).has(habit)
  }

  // Dropping the redundant rules lets no trace through, and nor does it leave a trace that broke a
  // strict rule with only rules that have exceptions to reject it.
  claim every run: Trace {
    all_hold(result.habits, run) == all_hold(all_habits(runs, options), run)
  }

  claim every run: Trace {
    strict_ones_hold(result.habits, run) == strict_ones_hold(all_habits(runs, options), run)
  }

  // Whatever breaks a rule that has enough evidence is rejected.
  claim every rule: Rule {
    every run: Trace {
      if mining.has_enough_evidence(rule, runs, options) and all_hold(result.habits, run) {
        rule.holds_in(run)
      }
    }
  } by {
    mining.facts_of_one_run(rule, run)
  }

  habits = needed_habits(all_habits(good_runs, options), Set())
  index = RunIndex.of(good_runs)
  Model { good_runs, habits, index, options }
}

fn needed_habits(mined: [Habit], muted: Set<Rule>) -> List<Habit> {
  claim every habit in result { mined.has(habit) and not muted.has(habit.rule) }
  claim pruning.stands_for(result, mined, muted)

  var habits = pruning.prune(mined, muted)
  habits.sort_with((a, b) => a.evidence.outweighs(b.evidence))
  habits
}

// Returns every rule that has enough evidence, including the redundant ones that `learn` drops.
pub fn all_habits(good_runs: [Trace], options: Options = Options {}) -> List<Habit> {
  claim every habit in result { habit.is_learned_from(good_runs, options) }
  claim every rule: Rule {
    if mining.has_enough_evidence(rule, good_runs, options) { mining.is_among(rule, result) }
  }

  mining.mine(good_runs, options)
}

// Returns a model without the rules between two events, for one sort of object or else for whole
// runs. The same name twice mutes the rule that it happens at most once. Rules that were only
// dropped for the muted ones come back.
pub fn Model.mute(take self, a: Str, b: Str, sort: Str? = none) -> Model {
  spec before = old self

  claim identical(result.good_runs, before.good_runs)
  claim every habit: Habit {
    result.is_in_force(habit)
      == (before.is_in_force(habit) and not is_between(habit.rule, a, b, sort))
  }

  mined = take @mined else all_habits(@good_runs, @options)
  var muted = take @muted
  for done, habit in mined {
    invariant every rule: Rule {
      muted.has(rule)
        == (before.muted.has(rule)
          or (is_between(rule, a, b, sort) and mined[..done].any(earlier => earlier.rule == rule)))
    }

    if is_between(habit.rule, a, b, sort) { muted.add(habit.rule) }
  }

  habits = needed_habits(mined, muted)
  Model { good_runs: @good_runs, habits, index: @index, options: @options, muted, mined }
}

// A rule that an event happens has no second event, so it isn't between any.
fn is_between(rule: Rule, a: Str, b: Str, sort: Str?) -> Bool {
  rule.kind is not :happens
    and rule.sort == sort
    and ((rule.first == a and rule.second == b) or (rule.first == b and rule.second == a))
}

// Reports the habits that a trace broke.
pub fn Model.check(self, run: Trace) -> Report {
  claim reports.are_all_broken_habits(result.violations, @habits, run)
  claim result.passes() == all_hold(@habits, run)
  claim reports.are_in_order(result.violations)
  claim every violation in result.violations {
    violation.breach.is_true_of(violation.habit.rule, run)
  }

  claim every violation in result.violations { violation.lists_culprits_in(run) }
  claim every violation in result.violations {
    violation.contrast.shows(violation.habit.rule, @good_runs)
  }

  claim result.label == run.label
  claim every name: Text {
    result.unseen.has(name)
      == (run.events.has(name) and not @good_runs.any(good => good.events.has(name)))
  }

  Report {
    label: run.label,
    violations: reports.violations(@habits, run, GoodRuns(@good_runs, @index)),
    unseen: run.names().filter(name => not @index.holders.has(name)),
  }
}

// Draws what the good runs typically do. The graph covers at least this share of them, and of
// the complete ones, and leaves out those that took the rarest steps.
pub fn Model.graph(self, min_share: Share = 0.8) -> Graph {
  claim graphs.are_typical(result.typical_runs, @good_runs, min_share)
  claim result.shows_only_steps_of(@good_runs) and result.shows_all_steps_of(@good_runs)

  graphs.of_typical(@good_runs, min_share)
}

// Draws what the objects of one sort typically do, as if each good history were a good run.
pub fn Model.graph_of(self, sort: Str, min_share: Share = 0.8) -> ObjectGraph {
  claim result.is_drawn_from(sort, @good_runs, min_share)

  graphs.of_typical_objects(sort, @good_runs, min_share)
}
