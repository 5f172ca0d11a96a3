// Checks a large log of requests, and prints the time that it took and then the report.
//
//     requests CASE
import eventorder { Model, Trace }
import ./workloads { requests }

type Case = healthy | one_unfinished | many_routes

data Usage {}

Usage is Shown {
  fn text(self) -> Text {
    "usage: requests {Case.all.map(case => case.name).join(" | ")}"
  }
}

// Returns the good runs, and the trace to check.
fn Case.logs(self) -> (List<Trace>, Trace) {
  match self {
    :healthy => {
      log = workloads.log_of(requests(1_000_000, 300))
      ([log], log)
    }
    :one_unfinished => {
      lines = requests(1_000_000, 300)
      unfinished = lines.filter(line => line.id != 500_000 or line.name != "end")
      ([workloads.log_of(lines)], workloads.log_of(unfinished))
    }
    :many_routes => {
      log = workloads.log_of(requests(500_000, 1000))
      ([log], log)
    }
  }
}

fn main() {
  [name] = Env.args() else fail Usage {}
  (good_runs, run) = (Case.all.first_where(case => case.name == name) else fail Usage {}).logs()

  start = Clock.monotonic()
  model = eventorder.learn(good_runs)
  learned = Clock.monotonic()
  report = model.check(run)
  Console.print("learn: {(learned - start).ms()} ms")
  Console.print("check: {(Clock.monotonic() - learned).ms()} ms")
  Console.print("{report}")
}
