// Logs with many files open at once, for test/growth.py to count the work that objects add.

import eventorder { Object, Trace }

// How the files in a log are related, apart from all being open at once.
pub type Crowd = separate | flushed_together | in_own_sorts | in_own_runs | one_is_busy

// Learns from files that are all opened, then written and then closed, and draws their graph. The
// report is on the same log with no closes, so that every file breaks a rule.
pub fn never_closed(files: Int, crowd: Crowd) -> eventorder.Report {
  all = List.filled_by(files, at => {
    Object { sort: if crowd is :in_own_sorts { "sort {at}" } else { "file" }, id: "{at}" }
  })

  steps: List<Str> = ["open", "write", "close"]
  model = eventorder.learn(
    if crowd is :in_own_runs {
      all.map(file => crowd.log(steps, [file]))
    } else {
      [crowd.log(steps, all)]
    }
  )

  _ = model.graph_of("file")
  model.check(crowd.log(steps[..2], all))
}

fn Crowd.log(self, steps: [Str], files: [Object]) -> Trace {
  var events = List<(Text, List<Object>)>()
  for step in steps {
    for file in files { events.push((step, [file])) }
    if self is :flushed_together { events.push(("flush", files)) }
    if self is :one_is_busy { events.grow_by(files.size, ("seek", [files[0]])) }
  }

  Trace.with_objects("log", events, event => event.0, event => event.1)
}

// Checks a log against itself. Each of its files has an event with a name of its own, so there's a
// rule for each pair of files.
pub fn own_names(files: Int) -> eventorder.Report {
  log = Trace.with_objects(
    "log",
    List.filled_by(files, at => at),
    at => "open {at}",
    at => { [Object { sort: "file", id: "{at}" }] },
  )

  eventorder.learn([log]).check(log)
}
