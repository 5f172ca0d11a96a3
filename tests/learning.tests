// Which rules are learned from good runs, and with what evidence.

import eventorder { Evidence, Habit, Options, Rule, Trace, all_habits, learn }
import ../src/plain {
  Sample, SampleLog, SampleLogs, Samples, file_rule, log_of, logs_of, rule, run_of, runs_of,
}
import ./helpers { broken_rules }

fn exclusions(runs: [Trace], options: Options) -> List<(Rule, Int)> {
  all_habits(runs, options)
    .filter(habit => habit.rule.kind is :excludes)
    .map(habit => (habit.rule, habit.evidence.support))
}

fn evidence_of_closing(ending: Str, options: Options) -> Evidence? {
  good =
    logs_of("open:a close:a open:b close:b open:c close:c | open:d open:e close:d{ending} | idle")
  all_habits(good, options)
    .first_where(habit => habit.rule == file_rule("open", :followed_by, "close"))?.evidence
}

test "by default, one run is enough to support a rule, and one is enough to rule it out" {
  good = runs_of("ab ".repeat(1000) + "b xy")
  habits = each(learn(good).habits, all_habits(good))
  expect habits.all(habit => habit.is_strict())
  expect habits.any(habit => habit.rule == rule("x", :alternates, "y"))
}

test "a model of no runs rejects nothing" {
  report = learn([]).check(run_of("ab"))
  expect report.passes() and report.unseen == ["a", "b"]
}

test "every good run passes, and so does each start of it that's cut short" (samples: Samples) {
  model = learn(samples.map(sample => sample.run()))
  for sample in samples {
    expect model.check(sample.run()).passes()
    for size in 0..=sample.letters.size {
      start = Sample { letters: sample.letters[..size], ending: :cut_short }
      expect model.check(start.run()).passes()
    }
  }
}

test "every good log passes, and so does each start of it that's cut short" (logs: SampleLogs) {
  model = learn(logs.map(log => log.run()))
  for log in logs {
    expect model.check(log.run()).passes()
    for size in 0..=log.lines.size {
      expect model.check(SampleLog { lines: log.lines[..size], ending: :cut_short }.run()).passes()
    }
  }
}

test "a busy run can't outvote another" {
  expect evidence_of_closing("", Options { min_confidence: each(1.0, 0.51) }) is none
  expect evidence_of_closing("", Options { min_confidence: each(0.5, 0.1) })
    == Evidence { support: 1, exceptions: 1 }
  expect evidence_of_closing("~", Options {}) == Evidence { support: 1 }
  expect evidence_of_closing("~", Options { min_support: 2 }) is none
}

test "one unfinished object in each run switches off the rule that they finish" {
  finished = List.filled_by(99, id => "begin:{id} end:{id}").join(" ")
  good = List.filled(3, log_of("begin:last {finished}"))
  model = learn(good, Options { min_confidence: each(1.0, 0.01) })
  report = model.check(log_of("begin:x begin:y begin:z end:z"))
  expect broken_rules(report).all(broken => broken.sort is none)
}

test "a run that's cut short supports a rule that it had no time to break" {
  report = learn(List.filled(100, log_of("start poll~"))).check(log_of("start poll poll done"))
  expect report.violations.map(found => "{found.habit}")
    == [`"start" and "poll" take turns (kept by 100 good runs)`]
}

test "a log that hadn't reached an event doesn't get a run with it rejected" {
  good = List.filled(3, log_of("start work done")) + [log_of("start retry~")]
  expect learn(good).check(log_of("start retry work done")).passes()
  expect not all_habits(good).any(habit => habit.rule.kind is :excludes)
  expect all_habits(good)
    .has(Habit { rule: rule("start", :happens, "start"), evidence: Evidence { support: 3 } })
}

test "a complete run without an event does get a run with it rejected" {
  good = List.filled(3, log_of("start work done")) + [log_of("start retry")]
  report = learn(good).check(log_of("start retry work done"))
  expect broken_rules(report) == [rule("retry", :excludes, "work")]
  expect report.violations[0].habit.evidence == Evidence { support: 1 }
}

test "runs that are cut short never add an exclusion, turn it round or support it" (
  samples: Samples,
) {
  options = Options { min_support: each(1, 2), min_confidence: each(1.0, 0.5) }
  runs = samples.map(sample => sample.run())
  from_complete = exclusions(runs.filter(run => run.ending is :complete), options)
  expect exclusions(runs, options).all(found => from_complete.has(found))
}

test "a loop whose good runs are all cut short has no redundant rule" {
  model = learn(runs_of("abc~ abca~ abcab~"))
  expect model.habits.size == 5
  expect model.check(run_of("abc")).violations.map(found => found.habit)
    == [Habit { rule: rule("c", :followed_by, "a"), evidence: Evidence { support: 2 } }]

  expect model.check(run_of("abc~")).passes()
  expect not model.mute("c", "a").check(run_of("abc")).passes()
}

test "one round of a long loop breaks just the rule that it goes round again" {
  (about, sort, rule_count) = each(("", none, 202), (":x", "file", 404))
  steps = List.filled_by(200, step => "step{step}{about}")
  model = learn(List.filled_by(200, more => log_of((steps + steps[..more]).join(" ") + "~")))
  expect model.habits.size == rule_count

  again = Rule { kind: :followed_by, first: "step199", second: "step0", sort }
  broken = model.check(log_of(steps.join(" "))).violations.map(found => found.habit)
  expect broken.filter(habit => habit.rule.sort == sort)
    == [Habit { rule: again, evidence: Evidence { support: 199 } }]
}

test "of two rules that lead into a loop, the one with more support is kept" {
  model = learn(runs_of("abd~ bdcad~"))
  expect model.habits.size == 9
  expect model.habits.has(Habit {
    rule: rule("a", :followed_by, "d"),
    evidence: Evidence { support: 2 },
  })

  expect not model.habits.any(habit => habit.rule == rule("c", :followed_by, "d"))
}
