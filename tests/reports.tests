// Which rules a report lists, in what order, and which events it calls unseen.

import eventorder { Options, Trace, all_habits, learn }
import ../src/plain { Sample, SampleLog, SampleLogs, Samples, log_of, rule, run_of, runs_of }
import ./helpers { broken_rules, is_same, odds }

// Where an event would be if the ignored ones were taken out.
fn without_gaps(run: Trace, at: Int) -> Int { run.events[..at].count(event => event is not none) }

fn Sample.named_only(self) -> Sample {
  Sample { ..self, letters: @letters.filter(letter => letter is not none) }
}

test "a report has just the broken habits, in order" (samples: Samples, bad: Sample) {
  (good, run) = (samples.map(sample => sample.run()), bad.run())
  options = Options { min_confidence: 0.5 }
  model = learn(good, options)
  report = model.check(run)
  broken = model.habits.filter(habit => plain.is_broken(habit.rule, run))
  expect Set.of(report.violations.map(violation => violation.habit)) == Set.of(broken)
  expect report.violations.size == broken.size
  expect report.violations.all(found => plain.breach_in(found.habit.rule, run) == found.breach)
  expect report.violations.map(found => (-odds(found.habit), found.breach.at)).is_sorted()
  expect model.habits.map(habit => -odds(habit)).is_sorted()
  expect report.passes()
    == not all_habits(good, options).any(habit => plain.is_broken(habit.rule, run))
}

test "a log is rejected just as it would be by all the rules" (logs: SampleLogs, bad: SampleLog) {
  (good, options) = (logs.map(log => log.run()), Options { min_confidence: each(1.0, 0.5) })
  (model, all) = (learn(good, options), all_habits(good, options))
  report = model.check(bad.run())
  expect is_same(
    report.violations.map(found => found.habit),
    model.habits.filter(habit => bad.breaks(habit.rule)),
  )

  expect report.violations
    .map(found => (-odds(found.habit), found.breach.at, found.habit.rule.sort is none))
    .is_sorted()

  // Each sort rejects it by itself, so that one sort's rules can't hide a mistake in another's.
  sort = each(none, "file", "lock")
  expect report.violations.any(found => found.habit.rule.sort == sort)
    == all.any(habit => habit.rule.sort == sort and bad.breaks(habit.rule))
}

test "the same events are only at fault if the trace is complete" {
  model = learn(runs_of("abc abc"))
  expect model.check(run_of("ab~")).passes()
  expect broken_rules(model.check(run_of("ab"))) == [rule("b", :alternates, "c")]
  expect broken_rules(model.check(run_of("ac~"))) == [rule("b", :alternates, "c")]
}

test "a log that lost its beginning is blamed for that, even if it's cut short" {
  model = learn([log_of("start work stop"), log_of("start work work stop")])
  expect model.check(log_of("work stop~")).violations.map(found => "{found.habit}") == [
    `"start" precedes every "work" (kept by 2 good runs)`,
    `"start" and "stop" take turns (kept by 2 good runs)`,
  ]
}

test "the rule with more support comes first, though it was broken later" {
  report = learn(runs_of("abxy xyab xy xyxy abab")).check(run_of("ax"))
  expect broken_rules(report) == [rule("x", :alternates, "y"), rule("a", :alternates, "b")]
  expect report.violations.map(violation => violation.habit.evidence.support) == [4, 3]
}

test "with equal evidence, the earlier breach comes first" {
  report = learn(runs_of("abxyab xyabxy")).check(run_of("xa"))
  expect report.violations.map(violation => violation.breach.at).is_sorted()
  expect broken_rules(report).first() == rule("x", :alternates, "y")
}

test "a rule that nearly always held outweighs a strict one that was seldom tested" {
  good = runs_of("abab ".repeat(30) + "a xyxy")
  report = learn(good, Options { min_confidence: 0.9 }).check(run_of("xa"))
  expect broken_rules(report).first() == rule("a", :alternates, "b")
  expect broken_rules(report).has(rule("x", :alternates, "y"))
}

test "an event that no good run had is listed, and breaks no rule" {
  report = learn(runs_of("ab abq"), Options { min_support: 2 }).check(run_of("zaybzq"))
  expect report.passes() and report.unseen == ["z", "y"]
}

test "the unseen events are listed once each, in order" (samples: Samples, bad: Sample) {
  report = learn(samples.map(sample => sample.run()), Options { min_support: 2 }).check(bad.run())
  var unseen = List<Text>()
  for letter in bad.letters.filter_map(letter => letter) {
    if not samples.any(good => good.letters.has(letter)) { unseen.push_unique(letter.name) }
  }

  expect report.unseen == unseen
}

test "ignored events move the positions, and change nothing else" (samples: Samples, bad: Sample) {
  options = Options { min_confidence: 0.5 }
  model = learn(samples.map(sample => sample.run()), options)
  dense_model = learn(samples.map(sample => sample.named_only().run()), options)
  expect model.habits == dense_model.habits
  expect model.graph() == dense_model.graph()

  run = bad.run()
  (report, dense_report) = (model.check(run), dense_model.check(bad.named_only().run()))
  expect broken_rules(report) == broken_rules(dense_report)
  expect report.unseen == dense_report.unseen
  for rank, found in report.violations {
    dense = dense_report.violations[rank]
    expect without_gaps(run, found.breach.at) == dense.breach.at
    expect found.breach.positions().map(at => without_gaps(run, at)) == dense.breach.positions()
    expect found.excerpt == dense.excerpt

    shown = model.good_runs[found.contrast.index]
    expect found.contrast.index == dense.contrast.index
    expect found.contrast.positions.map(at => without_gaps(shown, at)) == dense.contrast.positions
    expect found.contrast.excerpt == dense.contrast.excerpt
  }
}
