// Runs of any size, for test/growth.py to count the package's work on.

import eventorder { Trace }
import random

// How a run goes through the events of one phase.
pub type Phase = in_line | any_order | nearly_in_line | optional | flaky | repeated | stops_early

// Returns good runs that go through these phases, which share the names equally.
pub fn good_runs(phases: [Phase], names: Int) -> List<Trace> {
  var rng = random.new(1)
  List.filled_by(20, index => {
    var events = List<Text>()
    for at, phase in phases {
      events.append(phase.steps(names / phases.size, edit rng).map(step => "{at}.{step}"))
    }

    Trace.of("run {index}", events, name => name)
  })
}

fn Phase.steps(self, count: Int, edit rng: random.Rng) -> List<Int> {
  var steps = List.filled_by(count, step => step)
  match self {
    :in_line => {}
    :any_order => rng.shuffle(edit steps)
    :nearly_in_line => {
      times = steps.map(step => step + rng.below(count / 4))
      steps.sort_by(step => times[step])
    }
    :optional => steps.retain(_ => rng.below(2) == 0)
    :flaky => steps.retain(_ => rng.below(100) != 0)
    :repeated => steps = List.filled(1 + rng.below(3), steps).flat_map(round => round)
    :stops_early => steps.truncate(count - rng.below(count))
  }

  steps
}

// Checks a build that linked before it compiled its files, and so broke a rule for each of them.
// Its log begins with some lines that are ignored.
pub fn early_link(files: Int, ignored: Int) -> eventorder.Report {
  var rng = random.new(1)
  good = List.filled_by(files, index => {
    Trace.of("run {index}", compiles(files, edit rng) + ["link"], name => name)
  })

  lines = List.filled(ignored, "debug") + ["link"] + compiles(files, edit rng)
  eventorder.learn(good)
    .check(Trace.of("bad", lines, line => if line == "debug" { none } else { line }))
}

fn compiles(files: Int, edit rng: random.Rng) -> List<Text> {
  Phase.any_order.steps(files, edit rng).map(file => "compile {file}")
}
