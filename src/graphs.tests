import ./plain { Sample, Samples, runs_of }

fn Node.word(self) -> Text {
  match self {
    :start => "^"
    :events(names) => names.join("")
    :end => "$"
  }
}

// Writes each edge as its two nodes, with its count of runs between them.
fn edges_of(words: Str, min_share: Share) -> Text {
  graph = of_typical(runs_of(words), min_share)
  graph.edges
    .map(edge => {
      "{graph.nodes[edge.source].word()}{edge.runs}{graph.nodes[edge.target].word()}"
    })
    .join(" ")
}

test edges_of {
  // A straight line is one node, whatever is ignored in it.
  "abcd a.bc.d", 1.0           => "^2abcd abcd2$"

  // A branch, a loop and an event that repeats.
  "abcz axyz axyz", 1.0        => "^3a a2xy a1bc bc1z z3$ xy2z"
  "sababab sab", 1.0           => "^2s s2ab ab2$ ab1ab"
  "aab", 1.0                   => "^1a a1a a1b b1$"

  // A rare detour is only drawn if the share needs it.
  "abc abc abc abc abxc", 0.8  => "^4abc abc4$"
  "abc abc abc abc abxc", 0.81 => "^5ab ab4c ab1x c5$ x1c"

  // A run that's cut short doesn't lead to the end.
  "abc ab~", 1.0               => "^2abc abc1$"
  "abab~", 1.0                 => "^1ab ab1ab"
  ".", 1.0                     => "^1$"
  "", 0.5                      => ""
}

fn spelled(run: Trace) -> Text {
  "^" + run.label.trim_suffix("~").replace(".", "") + if run.ending is :complete { "$" } else { "" }
}

fn pairs_in(word: Str) -> List<Text> { List.filled_by(word.size - 1, at => copy word[at..at + 2]) }

test "the graph has just the steps of its typical runs" (samples: Samples) {
  runs = samples.map(sample => sample.run())
  for percent in [1, 50, 80, 100] {
    graph = of_typical(runs, F64(percent) / 100.0)
    expect graph.typical_runs.size * 100 >= runs.size * percent
    expect graph.typical_runs.count(index => runs[index].ending is :complete) * 100
      >= runs.count(run => run.ending is :complete) * percent
    typical = graph.typical_runs.map(index => spelled(runs[index]))
    words = graph.nodes.map(node => node.word())
    letters = words.join("").char_list()
    expect words[0] == "^" and Set.of(letters).size == letters.size

    var drawn = words.flat_map(word => pairs_in(word))
    for edge in graph.edges {
      pair = "{words[edge.source].last_bytes(1)}{words[edge.target].first_bytes(1)}"
      expect edge.runs == typical.count(word => word.contains(pair))
      drawn.push(pair)
    }

    expect graph.edges.map(edge => (edge.source, -edge.runs)).is_sorted()
    expect drawn.sorted() == Set.of(typical.flat_map(word => pairs_in(word))).keys().sorted()
  }
}

test "no straight stretch is left as two nodes" (samples: Samples) {
  graph = of_typical(samples.map(sample => sample.run()), 1.0)
  for edge in graph.edges {
    if graph.nodes[edge.source] is :events(_) and graph.nodes[edge.target] is :events(_) {
      expect graph.edges.count(other => other.source == edge.source or other.target == edge.target)
        > 1
    }
  }
}

fn typical_of(words: Str, min_share: Share) -> List<Int> {
  of_typical(runs_of(words), min_share).typical_runs
}

test typical_of {
  // A run is left out though its rarest step was taken by only one run fewer.
  "a b a b a", 0.6                  => [0, 2, 4]

  // Runs that tie are all in or all out.
  "a a b c", 0.5                    => [0, 1]
  "a a b c", 0.51                   => [0, 1, 2, 3]

  // One rare step is enough to leave a run out, even if it's the step to the end.
  "abc abc ab", 0.5                 => [0, 1]

  // A step counts once for each run, however often the run took it.
  "ab ab aaaab", 0.5                => [0, 1]

  // A run that's cut short takes no step to the end, so it may have taken none at all.
  "abc~ abc~ ab~ x~", 0.25          => [2]
  "a~ a~ .~", 0.3                   => [2]

  // More runs are taken until the complete ones have their share too.
  "abc abc ab~ x", 0.25             => [0, 1, 2]
  "a a .~", 0.3                     => [0, 1, 2]

  // Those include any that were cut short, and are as typical as the last complete one.
  "a~ a~ a~ ab ab ac~ ac~ ad~", 0.3 => [0, 1, 2, 3, 4, 5, 6]

  // The complete runs may have their share before all the runs do.
  "a a b~ c~", 0.75                 => [0, 1, 2, 3]
}

// Drops the runs that took the rarest step, for as long as enough would be left.
fn plain_typical(words: [Text], percent: Int) -> List<Int> {
  scores = words.map(word => {
    pairs_in(word).map(pair => words.count(other => other.contains(pair))).min() else words.size
  })

  var kept = List.filled_by(words.size, index => index)
  for rarest in 0..=words.size {
    rest = kept.filter(index => scores[index] > rarest)
    complete = rest.count(index => words[index].ends_with("$"))
    if rest.size * 100 < words.size * percent { break }
    if complete * 100 < words.count(word => word.ends_with("$")) * percent { break }
    kept = rest
  }

  kept
}

// Short runs often share their steps, so a list of them has many different scores.
type ShortSample = Sample where it.letters.size <= 2
type Crowd = List<ShortSample> where it.size <= 20

test "the typical runs agree with the plain version" (samples: Samples, crowd: Crowd) {
  runs = samples.map(sample => sample.run()) + crowd.map(sample => sample.run())
  for percent in [1, 25, 50, 80, 100] {
    expect of_typical(runs, F64(percent) / 100.0).typical_runs
      == plain_typical(runs.map(run => spelled(run)), percent)
  }
}

test "a graph reads as text" {
  expect "{of_typical(runs_of("sab sabab"), 1.0)}" == """
    0. (start) -> 1 (2 runs)
    1. s -> 2 (2 runs)
    2. a > b -> 3 (2 runs), 2 (1 run)
    3. (end)
    """
}

test "DOT has each edge, with its count of runs" {
  expect of_typical(runs_of("sab sabab sc"), 1.0).dot().lines() == [
    `digraph {`,
    `  n0 [shape=plaintext, label="(start)"];`,
    `  n1 [shape=box, label="s"];`,
    `  n2 [shape=box, label="a\nb"];`,
    `  n3 [shape=plaintext, label="(end)"];`,
    `  n4 [shape=box, label="c"];`,
    `  n0 -> n1 [label="3"];`,
    `  n1 -> n2 [label="2"];`,
    `  n1 -> n4 [label="1"];`,
    `  n2 -> n3 [label="2"];`,
    `  n2 -> n2 [label="1"];`,
    `  n4 -> n3 [label="1"];`,
    `}`,
  ]
}

test "no name can escape from its label in DOT" {
  run = Trace.of_names("job", [`say "hi" \N`, "a&lt;\nb"])
  expect of_typical([run], 1.0).dot().lines() == [
    `digraph {`,
    `  n0 [shape=plaintext, label="(start)"];`,
    `  n1 [shape=box, label="say \"hi\" \\N\na&amp;lt;�b"];`,
    `  n2 [shape=plaintext, label="(end)"];`,
    `  n0 -> n1 [label="1"];`,
    `  n1 -> n2 [label="1"];`,
    `}`,
  ]
}
