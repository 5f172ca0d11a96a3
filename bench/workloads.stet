// Runs of any size, for test/growth.py to count the package's work on, and requests.stet to time
// it.

import eventorder { Ending, Object, Trace }
import random

// How a run goes through the events of one phase.
pub type Phase = in_line | any_order | nearly_in_line | optional | flaky | repeated | stops_early

// Returns good runs that go through these phases, which share the names equally.
pub fn good_runs(phases: [Phase], names: Int) -> List<Trace> {
  var rng = random.new(1)
  List.filled_by(20, index => {
    var events = List<Text>()
    for at, phase in phases {
      events.append(phase.steps(names / phases.size, edit rng).map(step => "{at}.{step}"))
    }

    Trace.of("run {index}", events, name => name)
  })
}

// Returns runs that go round and round these phases, and are all cut short after the first time.
pub fn daemon_runs(phases: [Phase], names: Int) -> List<Trace> {
  var rng = random.new(1)
  rounds = good_runs(phases, names)
  List.filled_by(rounds.size - 1, index => {
    next = rounds[index + 1].events
    events = rounds[index].events + next[..rng.below(next.size)]
    Trace.of("run {index}", events, name => name, :cut_short)
  })
}

fn Phase.steps(self, count: Int, edit rng: random.Rng) -> List<Int> {
  var steps = List.filled_by(count, step => step)
  match self {
    :in_line => {}
    :any_order => rng.shuffle(edit steps)
    :nearly_in_line => {
      times = steps.map(step => step + rng.below(count / 4))
      steps.sort_by(step => times[step])
    }
    :optional => steps.retain(_ => rng.below(2) == 0)
    :flaky => steps.retain(_ => rng.below(100) != 0)
    :repeated => steps = List.filled(1 + rng.below(3), steps).flat_map(round => round)
    :stops_early => steps.truncate(count - rng.below(count))
  }

  steps
}

// Learns from copies of one straight line, and mutes this many pairs of its neighbors.
pub fn muted_line(runs: Int, pairs: Int) -> eventorder.Model {
  line = Trace.of("line", List.filled_by(30, step => step), step => "{step}")
  var model = eventorder.learn(List.filled(runs, line))
  for step in 0..pairs { model = model.mute("{step}", "{step + 1}") }
  model
}

// What makes a log long: lines that are ignored, one known event repeated, or new names.
pub type Filler = ignored | repeated | unseen

// Checks a build that linked before it compiled its files, and so broke a rule for each of them.
// There are as many good runs as files. Filler goes at both ends of the log, and beside the link.
pub fn early_link(files: Int, filler: Filler, lines: Int) -> eventorder.Report {
  var rng = random.new(1)
  good = List.filled_by(files, index => {
    // All of the good runs are equally close, so the first is shown. It gets ignored lines.
    gap = Filler.ignored.lines(if index == 0 { lines } else { 0 })
    trace_of(gap + compiles(files, edit rng) + gap + ["link"] + gap)
  })

  gap = filler.lines(lines)
  eventorder.learn(good).check(trace_of(gap + ["link"] + gap + compiles(files, edit rng) + gap))
}

fn Filler.lines(self, count: Int) -> List<Text> {
  List.filled_by(count, at => match self {
    :ignored => "debug"
    :repeated => "compile 0"
    :unseen => "retry {at}"
  })
}

fn trace_of(lines: [Text]) -> Trace {
  Trace.of("build", lines, line => if line == "debug" { none } else { line })
}

fn compiles(files: Int, edit rng: random.Rng) -> List<Text> {
  Phase.any_order.steps(files, edit rng).map(file => "compile {file}")
}

// How the files in a log are related, apart from all being open at once.
pub type Crowd = separate | flushed_together | in_own_sorts | in_own_runs | one_is_busy

// Learns from files that are all opened, then written and then closed, and draws their graph. The
// report is on the same log with no closes, so that every file breaks a rule.
pub fn never_closed(files: Int, crowd: Crowd) -> eventorder.Report {
  all = List.filled_by(files, at => {
    Object { sort: if crowd is :in_own_sorts { "sort {at}" } else { "file" }, id: "{at}" }
  })

  steps: List<Str> = ["open", "write", "close"]
  model = eventorder.learn(
    if crowd is :in_own_runs {
      all.map(file => crowd.log(steps, [file]))
    } else {
      [crowd.log(steps, all)]
    }
  )

  _ = model.graph_of("file")
  model.check(crowd.log(steps[..2], all))
}

fn Crowd.log(self, steps: [Str], files: [Object]) -> Trace {
  var events = List<(Text, List<Object>)>()
  for step in steps {
    for file in files { events.push((step, [file])) }
    if self is :flushed_together { events.push(("flush", files)) }
    if self is :one_is_busy { events.grow_by(files.size, ("seek", [files[0]])) }
  }

  Trace.with_objects("log", events, event => event.0, event => event.1)
}

// Checks a log against itself. Each of its files has an event with a name of its own, so there's a
// rule for each pair of files.
pub fn own_names(files: Int) -> eventorder.Report {
  log = Trace.with_objects(
    "log",
    List.filled_by(files, at => at),
    at => "open {at}",
    at => { [Object { sort: "file", id: "{at}" }] },
  )

  eventorder.learn([log]).check(log)
}

// A line of an access log, which may be about the request that has this id.
pub data Line { name: Text, id: Int? }

pub fn request(route: Int, id: Int?) -> List<Line> {
  [Line { name: "begin", id }, Line { name: "route{route}", id }, Line { name: "end", id }]
}

// Returns requests that come one after another, each with an id of its own.
pub fn requests(count: Int, routes: Int, first_route: Int = 0) -> List<Line> {
  List.filled_by(count, id => id).flat_map(id => request((7 * id + first_route) % routes, id))
}

// Returns the lines of a logger that only has this many ids, and uses them in turn.
pub fn with_reused_ids(lines: [Line], ids: Int) -> List<Line> {
  lines.map(line => Line { ..line, id: line.id.map(id => id % ids) })
}

fn Line.objects(self) -> List<Object> { [Object { sort: "request", id: "{@id else return []}" }] }

pub fn log_of(lines: [Line], ending: Ending = :complete, label: Str = "log") -> Trace {
  Trace.with_objects(label, lines, line => line.name, line => line.objects(), ending)
}

// What requests do between their begin and their end.
pub type Traffic =
  | routed
  // A route and then a status, of which there are as many.
  | with_status
  // A route and then some reads of a cache, so that no two requests are alike.
  | all_different
  // Every step, forward or backward.
  | side_by_side

// Returns the events of one request. `names` is the number of routes, or of steps.
fn Traffic.events(self, number: Int, names: Int) -> List<Text> {
  route = "route{number % names}"
  middle: List<Text> = match self {
    :routed => [route]
    :with_status => [route, "status{number / names % names}"]
    :all_different => {
      [route] + List.filled_by(16, bit => if ((number >> bit) & 1) == 0 { "miss" } else { "hit" })
    }
    :side_by_side => List.filled_by(names, step => {
      "step{if number % 2 == 0 { step } else { names - 1 - step }}"
    })
  }

  ["begin"] + middle + ["end"]
}

fn Traffic.lines(self, count: Int, names: Int) -> List<Line> {
  List
    .filled_by(count, id => id)
    .flat_map(id => { @events(id, names).map(name => Line { name, id }) })
}

// Whether a healthy log of this many requests keeps every rule about them. If the log is cut short,
// they've only just begun.
pub fn keeps_request_rules(traffic: Traffic, names: Int, count: Int, ending: Ending) -> Bool {
  good = traffic.lines(if traffic is :side_by_side { 2 } else { names * names }, names)
  lines = match ending {
    :complete => traffic.lines(count, names)
    :cut_short => List.filled_by(count, id => Line { name: "begin", id })
  }

  report = eventorder.learn([log_of(good)]).check(log_of(lines, ending))
  report.violations.all(violation => violation.habit.rule.sort is none)
}

// How the good runs are arranged, when each is one request.
pub type Archive = in_turn | grouped | grouped_backward | mostly_cut_short

// Checks a trace that has a request for every route, against good runs of one request each. Every
// two of the routes break a rule.
pub fn all_routes(traffic: Traffic, archive: Archive, routes: Int, runs: Int) -> eventorder.Report {
  var numbers = List.filled_by(runs, number => number)
  if archive is :grouped | :grouped_backward { numbers.sort_by(number => number % routes) }
  if archive is :grouped_backward { numbers.reverse() }
  good = numbers.map(number => {
    is_cut = archive is :mostly_cut_short and number < runs - routes
    Trace.of(
      "good",
      traffic.events(number, routes),
      name => name,
      if is_cut { :cut_short } else { :complete },
    )
  })

  eventorder.learn(good).check(Trace.of("bad", traffic.lines(routes, routes), line => line.name))
}

// How the good requests are spread over runs.
pub type Batching = one_run | run_each | long_run_cut_short

pub fn request_model(
  traffic: Traffic,
  batching: Batching,
  routes: Int,
  count: Int,
) -> eventorder.Model {
  lines = traffic.lines(count, routes)
  eventorder.learn(match batching {
    :one_run => [log_of(lines)]
    :run_each => lines.chunks_by(line => line.id).map(own => log_of(own))
    :long_run_cut_short => [log_of(lines, :cut_short), log_of(traffic.lines(routes, routes))]
  })
}

// Returns a log in which requests share ids, so that every two routes break a rule. Either all of
// the requests have one id, or else there's an id for each pair of routes.
pub fn shared_ids(traffic: Traffic, routes: Int, is_one_id: Bool) -> Trace {
  var lines = List<Line>()
  for later in 0..routes {
    for earlier in 0..later {
      id = if is_one_id { 0 } else { later * routes + earlier }
      events = traffic.events(earlier, routes) + traffic.events(later, routes)
      lines.append(events.map(name => Line { name, id }))
    }
  }

  log_of(lines)
}
