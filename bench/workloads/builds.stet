// A build that broke many rules, for test/growth.py to count the work that a long log adds.

import eventorder { Trace }
import random

// What makes a log long: lines that are ignored, one known event repeated, or new names.
pub type Filler = ignored | repeated | unseen

// Checks a build that linked before it compiled its files, and so broke a rule for each of them.
// There are as many good runs as files. Filler goes at both ends of the log, and beside the link.
pub fn early_link(files: Int, filler: Filler, lines: Int) -> eventorder.Report {
  var rng = random.new(1)
  good = List.filled_by(files, index => {
    // All of the good runs are equally close, so the first is shown. It gets ignored lines.
    gap = Filler.ignored.lines(if index == 0 { lines } else { 0 })
    trace_of(gap + compiles(files, edit rng) + gap + ["link"] + gap)
  })

  gap = filler.lines(lines)
  eventorder.learn(good).check(trace_of(gap + ["link"] + gap + compiles(files, edit rng) + gap))
}

fn Filler.lines(self, count: Int) -> List<Text> {
  List.filled_by(count, at => match self {
    :ignored => "debug"
    :repeated => "compile 0"
    :unseen => "retry {at}"
  })
}

fn trace_of(lines: [Text]) -> Trace {
  Trace.of("build", lines, line => if line == "debug" { none } else { line })
}

fn compiles(files: Int, edit rng: random.Rng) -> List<Text> {
  var names = List.filled_by(files, file => "compile {file}")
  rng.shuffle(edit names)
  names
}
