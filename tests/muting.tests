// Muting the rules between two events.

import eventorder { Evidence, Model, Options, Rule, Trace, all_habits, learn }
import ../src/plain { Letter, SampleLog, SampleLogs, file_rule, log_of, rule, run_of, runs_of }
import ./helpers { broken_rules, is_same, odds }

// Two runs in which lint came before test, by luck.
fn lucky_model() -> Model {
  steps: List<Str> = ["start", "lint", "test", "done"]
  learn([Trace.of_names("monday", steps), Trace.of_names("tuesday", steps)])
}

// A constant can't hold every type, so this limits what a model's fields may be.
const built_in_model: Model = lucky_model()

data Muting { a: Letter, b: Letter, sort: plain.Sort? }
type Mutings = List<Muting> where it.size <= 6

fn Model.after(take self, mutings: [Muting]) -> Model {
  var model = self
  for muting in mutings {
    model = model.mute(muting.a.name, muting.b.name, muting.sort?.name)
  }

  model
}

// A plain version of which rules a mute is about.
fn Muting.covers(self, rule: Rule) -> Bool {
  if rule.sort != @sort?.name { return false }
  if @a == @b {
    return rule.kind is :never_followed_by and rule.first == @a.name and rule.second == @a.name
  }

  names = Set.of([rule.first, rule.second])
  names.has(@a.name) and names.has(@b.name)
}

// Every pair of names, so that even a few generated runs have rules to mute.
fn each_muting() -> Muting {
  Muting { a: each(Letter.all), b: each(Letter.all), sort: each(none, plain.Sort.file) }
}

test "muting two events lets them come in either order, in the new model only" {
  (model, swapped) = (lucky_model(), log_of("start test lint done", "friday"))
  muted = model.mute("lint", "test")
  expect "{muted.check(swapped)}" == "friday broke no rules."
  expect muted.check(log_of("start lint test done")).passes()
  expect muted.check(log_of("start test lint~")).passes()
  expect model.mute("test", "lint").habits == muted.habits
  expect broken_rules(model.check(swapped)) == [rule("lint", :alternates, "test")]
}

test "muting leaves the other rules, the unseen events and the graph" {
  muted = lucky_model().mute("lint", "test")
  report = muted.check(log_of("lint start test done"))
  expect broken_rules(report) == [rule("start", :alternates, "lint")]
  expect report.violations[0].breach.at == 0
  expect report.violations[0].habit.evidence == Evidence { support: 2 }

  longer = muted.check(log_of("start test lint done upload"))
  expect longer.passes() and longer.unseen == ["upload"]
  expect "{muted.graph()}" == "{lucky_model().graph()}"
}

test "rules that were dropped for a muted one come back" {
  muted = lucky_model().mute("lint", "test")
  expect broken_rules(muted.check(log_of("test start lint done")))
    == [rule("start", :alternates, "test")]
  expect broken_rules(muted.check(log_of("start test done lint")))
    == [rule("lint", :alternates, "done")]
  expect not muted.check(log_of("start lint")).passes()
}

test "muting a pair again, an unknown name or an unknown sort changes nothing" {
  muted = lucky_model().mute("lint", "test")
  expect muted.mute("lint", "test").habits == muted.habits
  expect muted.mute("lint", "deploy").habits == muted.habits
  expect muted.mute("start", "lint", "file").habits == muted.habits
}

test "earlier pairs stay muted, whatever their order" {
  model = learn([log_of("start lint test scan done")])
  muted = model.mute("lint", "test").mute("lint", "scan").mute("test", "scan")
  expect muted.check(log_of("start scan test lint done")).passes()
  expect model.mute("test", "scan").mute("lint", "scan").mute("lint", "test").habits == muted.habits
}

test "a pair whose rules were all dropped stays muted when they'd be needed" {
  model = lucky_model()
  expect model.mute("start", "test").habits == model.habits
  expect model
    .mute("start", "test")
    .mute("lint", "test")
    .check(log_of("test start lint done"))
    .passes()
}

test "an exclusion can be muted" {
  (model, both) = (learn([log_of("start hit"), log_of("start miss")]), log_of("start hit miss"))
  expect broken_rules(model.check(both)) == [rule("hit", :excludes, "miss")]

  muted = model.mute("miss", "hit")
  expect muted.check(both).passes()
  expect muted.check(log_of("hit start")).violations
      .map(found => (found.habit.rule, found.breach.at))
    == [(rule("start", :precedes, "hit"), 0)]
}

test "an event that's muted with itself may repeat, but still has to happen" {
  model = learn([log_of("ping")])
  expect not model.check(log_of("ping ping")).passes()

  muted = model.mute("ping", "ping")
  expect muted.check(log_of("ping ping")).passes()
  expect broken_rules(muted.check(log_of(""))) == [rule("ping", :happens, "ping")]
}

test "an event that's muted with itself still takes turns with its neighbors" {
  muted = learn([log_of("start ping done")]).mute("ping", "ping")
  report = muted.check(log_of("start ping ping done"))
  expect report.violations.map(found => (found.habit.rule, found.breach.at))
    == [(rule("ping", :alternates, "done"), 2), (rule("start", :alternates, "ping"), 2)]
}

test "a pair is muted for one sort, or else for whole runs" {
  model = learn([log_of("open:a read:a stat:a close:a")])
  run = log_of("open:a stat:a read:a close:a")
  (for_files, for_runs) =
    (file_rule("read", :alternates, "stat"), rule("read", :alternates, "stat"))
  expect broken_rules(model.check(run)) == [for_files, for_runs]
  expect broken_rules(model.mute("read", "stat", "file").check(run)) == [for_runs]
  expect broken_rules(model.mute("read", "stat").check(run)) == [for_files]
  expect model.mute("read", "stat", "file").mute("read", "stat").check(run).passes()
}

test "a rule that has exceptions is muted too" {
  model = learn(runs_of("ab ab ab ba"), Options { min_confidence: 0.75 })
  expect not model.check(run_of("ba")).passes()
  expect model.mute("a", "b").check(run_of("ba")).passes()
}

test "a rule that lacked support doesn't come back" {
  model = learn(runs_of("ab ab abc"), Options { min_support: 2 })
  expect model.mute("a", "b").check(run_of("cba")).passes()
}

test "a model may be a constant" {
  expect built_in_model.mute("lint", "test").habits == lucky_model().mute("lint", "test").habits
}

test "a muted model rejects a log just as all the rules that aren't muted would" (
  logs: SampleLogs,
  mutings: Mutings,
  bad: SampleLog,
) {
  (good, options) = (logs.map(log => log.run()), Options { min_confidence: each(1.0, 0.5) })
  model = learn(good, options)
  muted = model.after(mutings)
  unmuted =
    all_habits(good, options).filter(habit => not mutings.any(muting => muting.covers(habit.rule)))
  expect muted.habits.all(habit => unmuted.has(habit))
  expect muted.habits.map(habit => -odds(habit)).is_sorted()
  expect muted.graph() == model.graph() and muted.graph_of("file") == model.graph_of("file")

  (report, before) = (muted.check(bad.run()), model.check(bad.run()))
  expect report.unseen == before.unseen
  expect report.passes() or not before.passes()
  expect is_same(
    report.violations.map(found => found.habit),
    muted.habits.filter(habit => bad.breaks(habit.rule)),
  )
  for sort in [none, "file", "lock"] {
    expect report.violations.any(found => found.habit.rule.sort == sort)
      == unmuted.any(habit => habit.rule.sort == sort and bad.breaks(habit.rule))
  }
}

test "neither the order of the pairs, nor that of their names, nor a repeat makes a difference" (
  logs: SampleLogs,
  mutings: Mutings,
) {
  model = learn(logs.map(log => log.run()), Options { min_confidence: each(1.0, 0.5) })
  turned = mutings.reversed().map(muting => Muting { ..muting, a: muting.b, b: muting.a })
  expect model.after(turned).habits == model.after(mutings).habits
  expect model.after(mutings + turned).habits == model.after(mutings).habits
}

test "muting a pair that none of a model's rules is about leaves them as they are" (
  logs: SampleLogs,
  mutings: Mutings,
) {
  model =
    learn(logs.map(log => log.run()), Options { min_confidence: each(1.0, 0.5) }).after(mutings)
  muting = each_muting()
  if not model.habits.any(habit => muting.covers(habit.rule)) {
    expect model.after([muting]).habits == model.habits
  }
}
