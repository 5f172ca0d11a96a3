// Times the package on generated runs: RUNS of them, each passing through STAGES stages.
//
//     bench RUNS STAGES
import eventorder { Trace }
import random

data Usage {}

Usage is Shown {
  fn text(self) -> Text { "usage: bench RUNS STAGES" }
}

// A stage has five names: it begins, takes one of two branches, and loops a few times.
fn generate(stages: Int, edit rng: random.Rng) -> List<Text> {
  var events = List<Text>()
  for stage in 0..stages {
    events.push("begin {stage}")
    events.push(if rng.below(4) == 0 { "miss {stage}" } else { "hit {stage}" })
    for _ in 0..rng.below(4) { events.extend(["lock {stage}", "unlock {stage}"]) }
  }

  events
}

fn timed<T>(what: Str, work: fn() -> T) -> T {
  start = Clock.monotonic()
  answer = work()
  Console.print("{what}: {(Clock.monotonic() - start).ms()} ms")
  answer
}

fn main() {
  [run_count, stages] = Env.args().map(arg => arg.to_int() else fail Usage {}) else fail Usage {}
  if run_count < 1 or stages < 1 { fail Usage {} }

  var rng = random.new(1)
  runs = timed("make traces", () => List.filled_by(run_count, index => {
    Trace.of("run {index}", generate(stages, edit rng), name => name)
  }))

  Console.print("{runs.sum(run => run.events.size)} events")
  mined = timed("mine", () => eventorder.all_habits(runs).size)
  model = timed("learn", () => eventorder.learn(runs))
  Console.print("{mined} rules, of which {model.habits.size} are kept")

  bad = Trace.of("backward", generate(stages, edit rng).reversed(), name => name)
  report = timed("check", () => model.check(bad))
  graph = timed("graph", () => model.graph())
  Console.print("{report.violations.size} rules broken, {graph.nodes.size} nodes")

  muted = timed("first mute", () => model.mute("begin 0", "hit 0"))
  muted_twice = timed("next mute", () => muted.mute("begin 0", "miss 0"))
  Console.print("{muted_twice.habits.size} rules are kept after muting")
}
