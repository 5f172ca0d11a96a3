// Checks a large log of requests, and prints the time that it took and then the report.
//
//     requests CASE
import eventorder { Trace }
import ./workloads/access_logs { Line, Traffic, log_of, with_reused_ids }

type Case =
  | healthy
  | one_unfinished
  | many_routes
  | grouped_runs
  | lost_ids
  | reused_ids
  | small_runs

data Usage {}

Usage is Shown {
  fn text(self) -> Text {
    "usage: requests {Case.all.map(case => case.name).join(" | ")}"
  }
}

// Returns the good runs, and the trace to check.
fn Case.logs(self) -> (List<Trace>, Trace) {
  match self {
    :healthy => {
      log = log_of(scattered(1_000_000, 300))
      ([log], log)
    }
    :one_unfinished => {
      lines = scattered(1_000_000, 300)
      unfinished = lines.filter(line => line.id != 500_000 or line.name != "end")
      ([log_of(lines)], log_of(unfinished))
    }
    :many_routes => {
      log = log_of(scattered(500_000, 1000))
      ([log], log)
    }
    :grouped_runs => (one_request_each(300_000, none, run => run / 1000), every_route(none))
    :lost_ids | :reused_ids => {
      good = List.filled_by(1000, run => log_of(scattered(1000, 300, run), label: "run {run}"))
      (good, log_of(with_reused_ids(scattered(1000, 300), if self is :lost_ids { 1 } else { 16 })))
    }
    :small_runs => (one_request_each(20_000, 0, run => run), every_route(0))
  }
}

// Returns requests that take every seventh route in turn.
fn scattered(count: Int, routes: Int, first_route: Int = 0) -> List<Line> {
  Traffic.routed.requests(count, routes, first_route, stride: 7)
}

// Returns runs of one request each, which has this id and takes one of 300 routes.
fn one_request_each(runs: Int, id: Int?, number_of: fn(Int) -> Int) -> List<Trace> {
  List.filled_by(runs, run => {
    log_of(Traffic.routed.request(number_of(run), 300, id), label: "run {run}")
  })
}

// Returns a log of one request for each of 300 routes, all with this id.
fn every_route(id: Int?) -> Trace {
  log_of(
    List.filled_by(300, route => route).flat_map(route => Traffic.routed.request(route, 300, id))
  )
}

fn main() {
  [name] = Env.args() else fail Usage {}
  (good_runs, run) = (Case.all.first_where(case => case.name == name) else fail Usage {}).logs()

  start = Clock.monotonic()
  model = eventorder.learn(good_runs)
  learned = Clock.monotonic()
  report = model.check(run)
  Console.print("learn: {(learned - start).ms()} ms")
  Console.print("check: {(Clock.monotonic() - learned).ms()} ms")
  Console.print("{report}")
}
