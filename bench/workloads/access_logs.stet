// Logs of requests, for test/growth.py to count a check's work on, and requests.stet to time it.

import eventorder { Ending, Object, Trace }

// A line of an access log, which may be about the request that has this id.
pub data Line { name: Text, id: Int? }

// Returns the lines of a logger that only has this many ids, and uses them in turn.
pub fn with_reused_ids(lines: [Line], ids: Int) -> List<Line> {
  lines.map(line => Line { ..line, id: line.id.map(id => id % ids) })
}

fn Line.objects(self) -> List<Object> { [Object { sort: "request", id: "{@id else return []}" }] }

pub fn log_of(lines: [Line], ending: Ending = :complete, label: Str = "log") -> Trace {
  Trace.with_objects(label, lines, line => line.name, line => line.objects(), ending)
}

// What requests do between their begin and their end.
pub type Traffic =
  | routed
  // A route and then a status, of which there are as many.
  | with_status
  // A route and then some reads of a cache, so that no two requests are alike.
  | all_different
  // Every step, forward or backward.
  | side_by_side

// Returns the lines of one request, whose number decides what it does. `names` is the number of
// routes, or of steps.
pub fn Traffic.request(self, number: Int, names: Int, id: Int?) -> List<Line> {
  route = "route{number % names}"
  middle: List<Text> = match self {
    :routed => [route]
    :with_status => [route, "status{number / names % names}"]
    :all_different => {
      [route] + List.filled_by(16, bit => if ((number >> bit) & 1) == 0 { "miss" } else { "hit" })
    }
    :side_by_side => List.filled_by(names, step => {
      "step{if number % 2 == 0 { step } else { names - 1 - step }}"
    })
  }

  (["begin"] + middle + ["end"]).map(name => Line { name, id })
}

// Returns requests that come one after another, with ids from 0. Their numbers start at `first`,
// and go up by `stride`.
pub fn Traffic.requests(
  self,
  count: Int,
  names: Int,
  first: Int = 0,
  stride: Int = 1,
) -> List<Line> {
  List.filled_by(count, id => id).flat_map(id => @request(first + stride * id, names, id))
}

// Whether a healthy log of this many requests keeps every rule about them. If the log is cut short,
// they've only just begun.
pub fn keeps_request_rules(traffic: Traffic, names: Int, count: Int, ending: Ending) -> Bool {
  good = traffic.requests(if traffic is :side_by_side { 2 } else { names * names }, names)
  lines = match ending {
    :complete => traffic.requests(count, names)
    :cut_short => List.filled_by(count, id => Line { name: "begin", id })
  }

  report = eventorder.learn([log_of(good)]).check(log_of(lines, ending))
  report.violations.all(violation => violation.habit.rule.sort is none)
}

// How the good runs are arranged, when each is one request.
pub type Archive = in_turn | grouped | grouped_backward | mostly_cut_short

// Checks a trace that has a request for every route, against good runs of one request each. Every
// two of the routes break a rule.
pub fn all_routes(traffic: Traffic, archive: Archive, routes: Int, runs: Int) -> eventorder.Report {
  var numbers = List.filled_by(runs, number => number)
  if archive is :grouped | :grouped_backward { numbers.sort_by(number => number % routes) }
  if archive is :grouped_backward { numbers.reverse() }
  good = numbers.map(number => {
    is_cut = archive is :mostly_cut_short and number < runs - routes
    ending: Ending = if is_cut { :cut_short } else { :complete }
    Trace.of("good", traffic.request(number, routes, none), line => line.name, ending)
  })

  eventorder.learn(good).check(Trace.of("bad", traffic.requests(routes, routes), line => line.name))
}

// How the good requests are spread over runs.
pub type Batching = one_run | run_each | long_run_cut_short

pub fn request_model(
  traffic: Traffic,
  batching: Batching,
  routes: Int,
  count: Int,
) -> eventorder.Model {
  lines = traffic.requests(count, routes)
  eventorder.learn(match batching {
    :one_run => [log_of(lines)]
    :run_each => lines.chunks_by(line => line.id).map(own => log_of(own))
    :long_run_cut_short => [log_of(lines, :cut_short), log_of(traffic.requests(routes, routes))]
  })
}

// Returns a log in which requests share ids, so that every two routes break a rule. Either all of
// the requests have one id, or else there's an id for each pair of routes.
pub fn shared_ids(traffic: Traffic, routes: Int, is_one_id: Bool) -> Trace {
  var lines = List<Line>()
  for later in 0..routes {
    for earlier in 0..later {
      id = if is_one_id { 0 } else { later * routes + earlier }
      lines.append(traffic.request(earlier, routes, id) + traffic.request(later, routes, id))
    }
  }

  log_of(lines)
}
