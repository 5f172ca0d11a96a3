// Which good run, or which good object, is shown beside a broken rule.

import eventorder { Options, learn }
import ../src/plain { Sample, Samples }

test "a contrast is the closest run that supports the rule" (samples: Samples, bad: Sample) {
  model = learn(samples.map(sample => sample.run()), Options { min_confidence: 0.5 })
  for violation in model.check(bad.run()).violations {
    broken = violation.habit.rule
    shown = model.good_runs[violation.contrast.index]
    expect plain.is_supported(broken, shown)
    expect violation.contrast.positions.is_sorted()
    expect violation.contrast.positions.all(at => {
      shown.events[at] == broken.first or shown.events[at] == broken.second
    })

    closest = samples
      .filter(good => plain.is_supported(broken, good.run()))
      .min_by(good => plain.difference(good.run(), bad.run()))
    expect closest == samples[violation.contrast.index]
  }
}
