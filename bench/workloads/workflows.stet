// Good runs that go through phases, for test/growth.py to count the work of learning and muting.

import eventorder { Trace }
import random

// How a run goes through the events of one phase.
pub type Phase = in_line | any_order | nearly_in_line | optional | flaky | repeated | stops_early

// Returns good runs that go through these phases, which share the names equally.
pub fn good_runs(phases: [Phase], names: Int) -> List<Trace> {
  var rng = random.new(1)
  List.filled_by(20, index => {
    var events = List<Text>()
    for at, phase in phases {
      events.append(phase.steps(names / phases.size, edit rng).map(step => "{at}.{step}"))
    }

    Trace.of("run {index}", events, name => name)
  })
}

// Returns runs that go round and round these phases, and are all cut short after the first time.
pub fn daemon_runs(phases: [Phase], names: Int) -> List<Trace> {
  var rng = random.new(1)
  rounds = good_runs(phases, names)
  List.filled_by(rounds.size - 1, index => {
    next = rounds[index + 1].events
    events = rounds[index].events + next[..rng.below(next.size)]
    Trace.of("run {index}", events, name => name, :cut_short)
  })
}

fn Phase.steps(self, count: Int, edit rng: random.Rng) -> List<Int> {
  var steps = List.filled_by(count, step => step)
  match self {
    :in_line => {}
    :any_order => rng.shuffle(edit steps)
    :nearly_in_line => {
      times = steps.map(step => step + rng.below(count / 4))
      steps.sort_by(step => times[step])
    }
    :optional => steps.retain(_ => rng.below(2) == 0)
    :flaky => steps.retain(_ => rng.below(100) != 0)
    :repeated => steps = List.filled(1 + rng.below(3), steps).flat_map(round => round)
    :stops_early => steps.truncate(count - rng.below(count))
  }

  steps
}

// Learns from copies of one straight line, and mutes this many pairs of its neighbors.
pub fn muted_line(runs: Int, pairs: Int) -> eventorder.Model {
  line = Trace.of("line", List.filled_by(30, step => step), step => "{step}")
  var model = eventorder.learn(List.filled(runs, line))
  for step in 0..pairs { model = model.mute("{step}", "{step + 1}") }
  model
}
