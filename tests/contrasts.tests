// Which good run, or which good object, is shown beside a broken rule.

import eventorder { Options, Rule, Violation, learn }
import ../src/plain { Sample, Samples, file_rule, log_of, logs_of }

fn violation_of(broken: Rule, good: Str, bad: Str) -> Violation {
  learn(logs_of(good))
      .check(log_of(bad)).violations
      .first_where(found => found.habit.rule == broken)
    else panic("the trace doesn't break that rule")
}

test "a contrast is the closest run that supports the rule" (samples: Samples, bad: Sample) {
  model = learn(samples.map(sample => sample.run()), Options { min_confidence: 0.5 })
  for violation in model.check(bad.run()).violations {
    broken = violation.habit.rule
    shown = model.good_runs[violation.contrast.index]
    expect plain.is_supported(broken, shown)
    expect violation.contrast.positions.is_sorted()
    expect violation.contrast.positions.all(at => {
      shown.events[at] == broken.first or shown.events[at] == broken.second
    })

    closest = samples
      .filter(good => plain.is_supported(broken, good.run()))
      .min_by(good => plain.difference(good.run(), bad.run()))
    expect closest == samples[violation.contrast.index]
  }
}

test "a longer history is closer, if its other events are the blamed one's too" {
  good = "open:a close:a open:b read:b read:b close:b"
  found = violation_of(file_rule("open", :alternates, "close"), good, "open:x read:x read:x")
  expect found.contrast.id == "b" and found.contrast.positions == [2, 5]
}

test "of several objects that broke a rule, the contrast is closest to the blamed one" {
  good = "open:a close:a open:b lock:b lock:b close:b"
  found = violation_of(file_rule("open", :alternates, "close"), good, "open:x open:y lock:y lock:y")
  expect found.ids == ["x", "y"] and found.contrast.id == "a"
}

test "an object that was cut short is no contrast for an exclusion, though it came first" {
  good = "open:a save:a~ | open:b save:b open:c discard:c open:d discard:d | open:e discard:e"
  found = violation_of(file_rule("save", :excludes, "discard"), good, "open:x save:x discard:x")
  expect found.contrast.index == 1 and found.contrast.id == "b"
}

test "each sort has its own contrast, even if their objects share an id" {
  start = "start:conn=1 start:file=1 send:conn=1"
  report = learn([log_of("{start} stop:conn=1 stop:file=1")]).check(log_of(start))
  expect report.violations.map(found => "{found.habit.rule}") == [
    `for each file, "start" and "stop" take turns`,
    `for each conn, "send" and "stop" take turns`,
    `every "send" is followed by "stop"`,
  ]

  (file, conn) = (report.violations[0].contrast, report.violations[1].contrast)
  expect file.id == "1" and file.positions == [1, 4]
  expect conn.id == "1" and conn.positions == [2, 3]
}
