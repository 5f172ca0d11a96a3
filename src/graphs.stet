// A compact graph of what typical runs do.

import printf
import ./mining { Share }
import ./traces { Trace }

pub type Node =
  | start
  // Events that come one straight after another, with no other way in or out between them.
  | events(List<Text>)
  | end

// `source` and `target` are indexes of nodes, and `runs` counts the typical runs that went this
// way.
pub data Edge { source: Int, target: Int, runs: Int }

pub data Graph {
  // The first is the start. No event is in more than one node.
  nodes: List<Node>,

  // In order of their sources, and then with the most runs first.
  edges: List<Edge>,

  // The indexes of the runs that the graph was drawn from. Each is a path from the start.
  typical_runs: List<Int>,
}

Graph is Shown {
  // Writes a line for each node, with its index and where it leads.
  fn text(self) -> Text {
    ways_out = @edges.group_by(edge => edge.source)
    var lines = List<Text>()
    for index, node in @nodes {
      var line = "{index}. {node.label_lines().join(" > ")}"
      if ways_out.get(index) is some(edges) {
        targets = edges.map(edge => "{edge.target} ({edge.runs.with_noun("run", "runs")})")
        line.add(" -> {targets.join(", ")}")
      }

      lines.push(line)
    }

    lines.join("\n")
  }
}

// Writes the graph in Graphviz's DOT language.
pub fn Graph.dot(self) -> Text {
  var out = "digraph \{\n"
  for index, node in @nodes {
    label = node.label_lines().map(line => dot_escaped(line)).join(`\n`)
    shape = if node is :events(_) { "box" } else { "plaintext" }
    out.add("  n{index} [shape={shape}, label=\"{label}\"];\n")
  }

  for edge in @edges {
    out.add("  n{edge.source} -> n{edge.target} [label=\"{edge.runs}\"];\n")
  }

  out + "}"
}

fn Node.label_lines(self) -> List<Text> {
  match self {
    :start => ["(start)"]
    :events(names) => names.map(name => printf.replace_control_chars(name))
    :end => ["(end)"]
  }
}

// Graphviz reads both backslash escapes and HTML entities in a label.
fn dot_escaped(text: Str) -> Text {
  text.replace(`\`, `\\`).replace(`"`, `\"`).replace("&", "&amp;")
}

// A step goes from one event to the next, passing over those that are ignored.
type Stop = start | event(Str) | end
type Step = (Stop, Stop)

// Draws at least this share of the runs, leaving out those that took the rarest steps. Whole runs
// are left out, and not single steps, so that no part of the graph is stranded.
pub fn of_typical(runs: [Trace], min_share: Share) -> Graph {
  typical_runs = choose_typical(runs, min_share)
  steps = count_steps(runs, typical_runs)
  links = straight_links(steps)

  // A node begins at each stop that no link leads to, and takes in the stops that are linked on.
  linked = Set.of(links.values())
  var heads = Set.of([Stop.start])
  for (_, stop), _ in steps {
    if not linked.has(stop) { heads.add(stop) }
  }

  var nodes = List<Node>(), node_of = Map<Stop, Int>()
  for head in heads {
    chain = chain_from(head, links)
    for stop in chain { node_of[stop] = nodes.size }
    nodes.push(node_for(chain))
  }

  edges = steps.filter_map((step, count) => {
    if links.has(step.0) { return none }
    Edge { source: node_of[step.0], target: node_of[step.1], runs: count }
  })

  Graph { nodes, edges: edges.sorted_by(edge => (edge.source, -edge.runs)), typical_runs }
}

// A run is as typical as its rarest step. Runs that tie are all in or all out.
fn choose_typical(runs: [Trace], min_share: Share) -> List<Int> {
  indexes = List.filled_by(runs.size, index => index)
  counts = count_steps(runs, indexes)
  scores = runs.map(run => steps_of(run).map(step => counts[step]).min() else runs.size)
  for rank, score in scores.sorted().reversed() {
    if F64(rank + 1) / F64(runs.size) >= min_share {
      return indexes.filter(index => scores[index] >= score)
    }
  }

  []
}

// Returns how many of the chosen runs took each step.
fn count_steps(runs: [Trace], chosen: [Int]) -> Map<Step, Int> {
  var counts = Map<Step, Int>()
  for index in chosen {
    for step in steps_of(runs[index]) { counts.increment(step) }
  }

  counts
}

fn steps_of(run: Trace) -> Set<Step> {
  var steps = Set<Step>(), previous = Stop.start
  for event in run.events {
    name = event else continue
    steps.add((previous, :event(name)))
    previous = :event(name)
  }

  if run.ending is :complete { steps.add((previous, :end)) }
  steps
}

// Returns the steps that are the only way out of one event, and the only way into another.
fn straight_links(steps: Map<Step, Int>) -> Map<Stop, Stop> {
  var ways_out = Map<Stop, Int>(), ways_in = Map<Stop, Int>()
  for (source, target), _ in steps {
    ways_out.increment(source)
    ways_in.increment(target)
  }

  Map.of_pairs(steps.keys().filter(((source, target)) => {
    source is :event(_) and target is :event(_) and ways_out[source] == 1 and ways_in[target] == 1
  }))
}

fn chain_from(head: Stop, links: Map<Stop, Stop>) -> List<Stop> {
  var chain: List<Stop> = [head]

  // A chain can use each link only once.
  for _ in 0..links.size { chain.push(links.get(chain[chain.size - 1]) else break) }

  chain
}

fn node_for(chain: [Stop]) -> Node {
  match chain[0] {
    :start => :start
    :end => :end
    :event(_) =>
      :events(chain.filter_map(stop => if stop is :event(name) { copy name } else { none }))
  }
}
