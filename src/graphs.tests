import ./plain { Samples, runs_of }

fn Node.word(self) -> Text {
  match self {
    :start => "^"
    :events(names) => names.join("")
    :end => "$"
  }
}

// Writes each edge as its two nodes, with its count of runs between them.
fn edges_of(words: Str, min_share: Share) -> Text {
  graph = of_typical(runs_of(words), min_share)
  graph.edges
    .map(edge => {
      "{graph.nodes[edge.source].word()}{edge.runs}{graph.nodes[edge.target].word()}"
    })
    .join(" ")
}

test edges_of {
  // A straight line is one node, whatever is ignored in it.
  "abcd a.bc.d", 1.0           => "^2abcd abcd2$"

  // A branch, a loop and an event that repeats.
  "abcz axyz axyz", 1.0        => "^3a a2xy a1bc bc1z z3$ xy2z"
  "sababab sab", 1.0           => "^2s s2ab ab2$ ab1ab"
  "aab", 1.0                   => "^1a a1a a1b b1$"

  // A rare detour is only drawn if the share needs it.
  "abc abc abc abc abxc", 0.8  => "^4abc abc4$"
  "abc abc abc abc abxc", 0.81 => "^5ab ab4c ab1x c5$ x1c"

  // A run that's cut short doesn't lead to the end.
  "abc ab~", 1.0               => "^2abc abc1$"
  "abab~", 1.0                 => "^1ab ab1ab"
  ".", 1.0                     => "^1$"
  "", 0.5                      => ""
}

fn spelled(run: Trace) -> Text {
  "^" + run.label.trim_suffix("~").replace(".", "") + if run.ending is :complete { "$" } else { "" }
}

fn pairs_in(word: Str) -> List<Text> { List.filled_by(word.size - 1, at => copy word[at..at + 2]) }

test "the graph has just the steps of its typical runs" (samples: Samples) {
  runs = samples.map(sample => sample.run())
  for percent in [1, 50, 80, 100] {
    graph = of_typical(runs, F64(percent) / 100.0)
    expect graph.typical_runs.size * 100 >= runs.size * percent
    typical = graph.typical_runs.map(index => spelled(runs[index]))
    words = graph.nodes.map(node => node.word())
    letters = words.join("").char_list()
    expect words[0] == "^" and Set.of(letters).size == letters.size

    var drawn = words.flat_map(word => pairs_in(word))
    for edge in graph.edges {
      pair = "{words[edge.source].last_bytes(1)}{words[edge.target].first_bytes(1)}"
      expect edge.runs == typical.count(word => word.contains(pair))
      drawn.push(pair)
    }

    expect drawn.sorted() == Set.of(typical.flat_map(word => pairs_in(word))).keys().sorted()
  }
}

test "a graph reads as text" {
  expect "{of_typical(runs_of("sab sabab"), 1.0)}" == """
    0. (start) -> 1 (2 runs)
    1. s -> 2 (2 runs)
    2. a > b -> 3 (2 runs), 2 (1 run)
    3. (end)
    """
}

test "no name can escape from its label in DOT" {
  run = Trace.of_names("job", [`say "hi" \N`, "a&lt;\nb"])
  expect of_typical([run], 1.0).dot().lines() == [
    `digraph {`,
    `  n0 [shape=plaintext, label="(start)"];`,
    `  n1 [shape=box, label="say \"hi\" \\N\na&amp;lt;�b"];`,
    `  n2 [shape=plaintext, label="(end)"];`,
    `  n0 -> n1 [label="1"];`,
    `  n1 -> n2 [label="1"];`,
    `}`,
  ]
}
