// Rules about objects, each of which is judged on its own history.

import eventorder { Evidence, Habit, Options, Trace, all_habits, learn }
import ../src/plain { SampleLog, SampleLogs, file_rule, log_of, rule }
import ../src/wording
import ./helpers { broken_rules, file_model, is_same, object_habits }

// The rules of files that are opened, written and closed, with this much support each.
fn file_habits(support: Int) -> List<Habit> {
  [
    file_rule("open", :alternates, "write"),
    file_rule("write", :alternates, "close"),
    file_rule("open", :never_followed_by, "open"),
    file_rule("open", :happens, "open"),
  ].map(rule => Habit { rule, evidence: Evidence { support } })
}

fn SampleLog.without_objects(self) -> Trace {
  Trace.of("log", @run().events, name => name, @ending)
}

// Makes a run with the same histories, one after another, and with no event shared.
fn SampleLog.untangled(self) -> Trace {
  var words = List<Text>()
  for sort in plain.Sort.all {
    for history in @histories(sort.name).reversed() {
      for name in history.events.filter_map(event => event) {
        words.push("{name}:{sort.name}={history.label}")
      }
    }
  }

  log_of(words.join(" ") + if @ending is :cut_short { "~" } else { "" })
}

test "one file's close doesn't answer another's write" {
  model = file_model()
  expect is_same(object_habits(model.habits), file_habits(2))

  friday = "open:a open:b write:a write:b close:b"
  expect model.check(log_of("open open write write close")).passes()
  expect "{model.check(log_of(friday, "friday"))}" == """
    friday broke 1 rule.

    1. for each file, "write" and "close" take turns (kept by 2 good runs)
       file "a": "write" at event 3 has no "close" after it
       this run: open > [write]
       good run: open > [write] > [close]  (monday, file "a")
    """

  expect model.check(log_of("{friday}~")).passes()
  expect file_rule("write", :alternates, "close").verdict(log_of("{friday}~")) == :waiting
}

test "a rule that two files broke is one violation" {
  report = file_model().check(log_of(". open:x open:y open:z write:z write:y write:x close:x"))
  expect report.violations.size == 1
  found = report.violations[0]
  expect found.breach.at == 4 and found.ids == ["z", "y"]
  expect found.explanation == `file "z": "write" at event 5 has no "close" after it (and 1 more)`
}

test "a violation's objects agree with the plain version" (logs: SampleLogs, bad: SampleLog) {
  model = learn(logs.map(log => log.run()), Options { min_confidence: 0.5 })
  for found in model.check(bad.run()).violations {
    broken = found.habit.rule
    sort = broken.sort else continue
    culprits = bad.histories(sort)
      .filter(history => plain.is_broken(broken, history))
      .sorted_by(history => plain.breach_in(broken, history)?.at else panic("it broke the rule"))

    expect found.ids == culprits.map(history => history.label)
    expect found.breach == plain.breach_in(broken, culprits[0])
    expect found.excerpt == wording.excerpt(culprits[0], found.breach.positions())

    var keepers = List<(Int, Trace)>()
    for index, log in logs {
      if plain.verdict_for_each(broken, log.histories(sort)) is not :kept { continue }
      for history in log.histories(sort) {
        if plain.is_supported(broken, history) { keepers.push((index, history)) }
      }
    }

    (index, closest) = try keepers.min_by(((_, history)) => plain.difference(history, culprits[0]))
    expect found.contrast.index == index and found.contrast.id == closest.label
    expect found.contrast.excerpt == wording.excerpt(closest, found.contrast.positions)
  }
}

test "two events can exclude each other for a file, though a run has both" {
  (monday, other) = ("open:a open:b save:a discard:b", log_of("open:c save:c"))
  exclusion = file_rule("discard", :excludes, "save")
  model = learn([log_of(monday, "monday"), other])
  expect model.habits.has(Habit { rule: exclusion, evidence: Evidence { support: 1 } })

  report = model.check(log_of("open:a save:a discard:a"))
  found = try report.violations.first_where(found => found.habit.rule == exclusion)
  expect found.breach.at == 2
  expect found.contrast.label == "monday" and found.contrast.id == "b"

  expect not object_habits(all_habits([log_of("{monday}~"), other]))
    .any(habit => habit.rule.kind is :excludes)
}

test "an id that's reused is still one object" {
  model = learn([log_of("open:3 close:3 open:4 close:4")])
  report = model.check(log_of("open:3 close:3 open:3 close:3"))
  expect report.violations.map(found => ("{found.habit.rule}", found.explanation)) == [
    (
      `for each file, "open" happens at most once`,
      `file "3": "open" at event 3 came after "open" at event 1`,
    ),
  ]
}

test "an event may be about objects of two sorts" {
  start = "accept:conn=1 get:conn=1,request=1"
  model = learn([log_of("{start} reply:request=1 hangup:conn=1")])
  report = model.check(log_of("{start} reply:request=2 hangup:conn=1"))
  expect report.violations.map(found => ("{found.habit.rule}", found.breach.at, found.ids)) == [
    (`for each request, "get" and "reply" take turns`, 1, ["1", "2"]),
    (`every request has "get"`, 4, ["2"]),
  ]
}

test "a trace with no files leaves their rules untested" {
  (model, run) = (file_model(), log_of("open write close"))
  expect model.check(run).passes()
  expect object_habits(all_habits(model.good_runs))
    .all(habit => { habit.rule.verdict(run) is :untested })
}

test "a log with objects is still judged as a whole run" {
  report = file_model().check(log_of("open:a write:a close:a open:b write:b close:b"))
  expect broken_rules(report) == [rule("write", :never_followed_by, "open")]
}

test "objects change nothing about whole runs" (logs: SampleLogs, bad: SampleLog) {
  options = Options { min_confidence: each(1.0, 0.5) }
  model = learn(logs.map(log => log.run()), options)
  bare_model = learn(logs.map(log => log.without_objects()), options)
  expect model.habits.filter(habit => habit.rule.sort is none) == bare_model.habits
  expect model.graph() == bare_model.graph()

  (report, bare_report) = (model.check(bad.run()), bare_model.check(bad.without_objects()))
  expect report.unseen == bare_report.unseen
  expect report.violations.filter(found => found.habit.rule.sort is none) == bare_report.violations
}

test "interleaving the histories differently changes nothing" (logs: SampleLogs, bad: SampleLog) {
  options = Options { min_confidence: each(1.0, 0.5) }
  (good, untangled) = (logs.map(log => log.run()), logs.map(log => log.untangled()))
  habits = object_habits(all_habits(good, options))
  expect habits == object_habits(all_habits(untangled, options))
  expect object_habits(learn(good, options).habits)
    == object_habits(learn(untangled, options).habits)

  (run, other) = (bad.run(), bad.untangled())
  for habit in habits {
    expect (habit.rule.verdict(run) is :broken(_)) == (habit.rule.verdict(other) is :broken(_))
  }
}

test "a log may have 50,000 files open at once" {
  steps: List<Str> = ["open", "write", "close"]
  words = steps.flat_map(step => List.filled_by(50_000, file => "{step}:{file}"))
  model = learn([log_of(words.join(" "))])
  expect is_same(object_habits(model.habits), file_habits(1))

  report = model.check(log_of((words[..100_000] + words[100_001..]).join(" ")))
  expect report.violations.map(found => (found.breach.at, found.ids)) == [(50_000, ["0"])]
}
