// A compact graph of what typical runs do.

part object_graphs, proofs/drawing, proofs/typical

import printf
import ./mining { Share }
import ./traces { Trace, ascends }

pub type Node =
  | start
  // Events that come one straight after another, with no other way in or out between them.
  | events(List<Text>)
  | end

// `source` and `target` are indexes of nodes, and `runs` counts the typical runs that went this
// way.
pub data Edge { source: Int, target: Int, runs: Int }

pub data Graph {
  // The first is the start. No event is in more than one node.
  nodes: List<Node>,

  // In order of their sources, and then with the most runs first.
  edges: List<Edge>,

  // The indexes of the runs that the graph was drawn from. Each is a path from the start.
  typical_runs: List<Int>,
}

Graph is Shown {
  fn text(self) -> Text { as_text(@nodes, @edges, "run", "runs") }
}

// Writes the graph in Graphviz's DOT language.
pub fn Graph.dot(self) -> Text { as_dot(@nodes, @edges) }

// Writes a line for each node, with its index and where it leads. The nouns say what edges count.
fn as_text(nodes: [Node], edges: [Edge], singular: Str, plural: Str) -> Text {
  ways_out = edges.group_by(edge => edge.source)
  var lines = List<Text>()
  for index, node in nodes {
    var line = "{index}. {node.label_lines().join(" > ")}"
    if ways_out.get(index) is some(ways) {
      targets = ways.map(edge => "{edge.target} ({edge.runs.with_noun(singular, plural)})")
      line.add(" -> {targets.join(", ")}")
    }

    lines.push(line)
  }

  lines.join("\n")
}

fn as_dot(nodes: [Node], edges: [Edge]) -> Text {
  var out = "digraph \{\n"
  for index, node in nodes {
    label = node.label_lines().map(line => dot_escaped(line)).join(`\n`)
    shape = if node is :events(_) { "box" } else { "plaintext" }
    out.add("  n{index} [shape={shape}, label=\"{label}\"];\n")
  }

  for edge in edges {
    out.add("  n{edge.source} -> n{edge.target} [label=\"{edge.runs}\"];\n")
  }

  out + "}"
}

fn Node.label_lines(self) -> List<Text> {
  match self {
    :start => ["(start)"]
    :events(names) => names.map(name => printf.replace_control_chars(name))
    :end => ["(end)"]
  }
}

// Graphviz reads both backslash escapes and HTML entities in a label.
fn dot_escaped(text: Str) -> Text {
  text.replace(`\`, `\\`).replace(`"`, `\"`).replace("&", "&amp;")
}

// A step goes from one event to the next, passing over those that are ignored.
type Stop = start | event(Str) | end
type Step = (Stop, Stop)

// Draws at least this share of the runs, and of the complete ones, leaving out those that took the
// rarest steps. Whole runs are left out, and not single steps, so that no part of the graph is
// stranded.
pub fn of_typical(runs: [Trace], min_share: Share) -> Graph {
  claim are_typical(result.typical_runs, runs, min_share)
  claim result.shows_only_steps_of(runs)
  claim result.shows_all_steps_of(runs)

  typical_runs = choose_typical(runs, min_share)
  steps = count_steps(runs, typical_runs)
  graph = draw(steps, typical_runs)
  proof none_is_left_out(graph, steps, runs)
  graph
}

fn draw(steps: Map<Step, Int>, take typical_runs: List<Int>) -> Graph {
  claim result.typical_runs == old typical_runs
  claim every node in result.nodes { node.is_drawn_from(steps) }
  claim every edge in result.edges { edge.is_drawn_from(steps, result.nodes) }
  claim result.goes_on_by(steps)

  links = straight_links(steps)

  // A node begins at each stop that no link leads to, and takes in the stops that are linked on.
  linked = Set.of(links.values())
  var heads = Set.of([Stop.start])
  for (_, stop), _ in steps {
    invariant heads.has(:start)
    invariant every head in heads { is_reached(head, steps) and not is_target(head, links) }

    if not linked.has(stop) { heads.add(stop) }
  }

  var nodes = List<Node>(), node_of = Map<Stop, Int>()
  for head in heads {
    invariant every node in nodes { node.is_drawn_from(steps) and is_whole(node.stops(), links) }
    invariant _rest.has(:start) or nodes.has(:start)
    invariant every stop, index in node_of { is_placed(stop, index, nodes, links) }

    chain = chain_from(head, links)
    proof chains_end(chain, links, steps)
    node = node_for(chain)
    prove node.is_drawn_from(steps)
    prove every stop in chain { is_placed(stop, nodes.size, nodes + [node], links) }
    for stop in chain {
      invariant every other, index in node_of { is_placed(other, index, nodes + [node], links) }

      node_of[stop] = nodes.size
    }

    nodes.push(node)
  }

  edges = edges_between(node_of, steps, links)
  proof edges_meet_nodes(node_of, nodes, steps, links)
  prove every edge in edges { edge.is_drawn_from(steps, nodes) }
  graph = Graph { nodes, edges, typical_runs }
  proof steps_go_on(graph, steps, links)
  graph
}

// Returns an edge for each step that isn't a link inside a node.
fn edges_between(
  node_of: Map<Stop, Int>,
  steps: Map<Step, Int>,
  links: Map<Stop, Stop>,
) -> List<Edge> {
  claim every edge in result {
    any step, count in steps {
      not links.has(step.0) and edge.joins(step, node_of) and edge.runs == count
    }
  }

  claim every step, _ in steps {
    links.has(step.0) or any edge in result { edge.joins(step, node_of) }
  }

  edges = steps.filter_map((step, count) => {
    if links.has(step.0) { return none }
    Edge { source: node_of[step.0], target: node_of[step.1], runs: count }
  })

  edges.sorted_by(edge => (edge.source, -edge.runs))
}

// A run is as typical as its rarest step. Runs that tie are all in or all out.
fn choose_typical(runs: [Trace], min_share: Share) -> List<Int> {
  claim are_typical(result, runs, min_share)

  indexes = List.filled_by(runs.size, index => index)
  counts = count_steps(runs, indexes)
  scores = runs.map(run => rarest_count(run, counts) else runs.size)
  prove every index, run in runs { scores[index] == typicality(run, runs) } by {
    typicality_is_least(run, runs)
  }

  // A run that was cut short early has few steps that could be rare. Such runs might make up the
  // share by themselves, so the complete ones have to reach it too.
  complete_scores =
    indexes.filter(index => runs[index].ending is :complete).map(index => scores[index])
  for_all = lowest_needed(scores, min_share) else return []
  lowest = min(for_all, lowest_needed(complete_scores, min_share) else for_all)
  chosen = indexes.filter(index => scores[index] >= lowest)
  prove scores == runs.map(run => typicality(run, runs))
  proof complete_runs_by_index(runs, scores, lowest, runs.size)
  prove indexes == range_list(0, runs.size)
  prove complete_scores
    == runs.filter(run => run.ending is :complete).map(run => typicality(run, runs))
  prove chosen.size == scores.count(other => other >= lowest)
  prove chosen.count(index => runs.get(index)?.ending == :complete)
    == complete_scores.count(other => other >= lowest)
  prove ascends(chosen)
  chosen
}

fn rarest_count(run: Trace, counts: Map<Step, Int>) -> Int? {
  claim every step: Step {
    if takes(run, step) { result is some(least) and least <= (counts.get(step) else 0) }
  }

  claim if result is some(least) {
    any step: Step { takes(run, step) and counts.get(step) == least }
  }

  steps_of(run).map(step => counts[step]).min()
}

// Returns the lowest of the fewest best scores that make up the share, unless there are no scores.
fn lowest_needed(scores: [Int], min_share: Share) -> Int? {
  claim (result is none) == (scores.size == 0)
  claim if result is some(lowest) {
    every score: Int {
      (score >= lowest) == is_needed(score, scores, min_share)
        and if score <= lowest {
          is_enough(scores.count(other => other >= score), scores.size, min_share)
        }
    }
  }

  ranked = scores.sorted().reversed()
  proof all_are_enough(scores.size, min_share)
  for rank, score in ranked {
    invariant scores.size == 0 or not is_enough(rank, scores.size, min_share)

    if F64(rank + 1) / F64(scores.size) >= min_share {
      proof cut_is_right(scores, ranked, rank, min_share)
      return score
    }
  }

  none
}

// Returns how many of the chosen runs took each step.
fn count_steps(runs: [Trace], chosen: [Int]) -> Map<Step, Int> {
  proved require every index in chosen { 0 <= index < runs.size }

  claim every step: Step {
    (result.get(step) else 0) == chosen_taking(step, runs, chosen)
  }

  claim every _, count in result { count >= 1 }

  var counts = Map<Step, Int>()
  for done, index in chosen {
    invariant every step: Step {
      (counts.get(step) else 0) == chosen_taking(step, runs, chosen[..done])
    }

    invariant every _, count in counts { count >= 1 }

    steps = steps_of(runs[index])
    for step in steps {
      invariant every other: Step {
        (counts.get(other) else 0)
          == chosen_taking(other, runs, chosen[..done])
            + Int(steps.has(other) and not _rest.has(other))
      }

      invariant every _, count in counts { count >= 1 }

      counts.increment(step)
    }
  }

  counts
}

fn steps_of(run: Trace) -> Set<Step> {
  claim every step: Step { result.has(step) == takes(run, step) }

  var steps = Set<Step>(), previous = Stop.start
  for at, event in run.events {
    invariant previous == stop_before(run, at)
    invariant every step: Step {
      steps.has(step) == any earlier in 0..at { step_at(run, earlier) == step }
    }

    name = event else continue
    steps.add((previous, :event(name)))
    previous = :event(name)
  }

  if run.ending is :complete { steps.add((previous, :end)) }
  steps
}

// Returns the steps that are the only way out of one event, and the only way into another.
fn straight_links(steps: Map<Step, Int>) -> Map<Stop, Stop> {
  claim are_straight(result, steps)

  var ways_out = Map<Stop, Int>(), ways_in = Map<Stop, Int>()
  for (source, target), _ in steps {
    invariant every _, count in ways_out { count >= 1 }
    invariant every _, count in ways_in { count >= 1 }
    invariant every step, _ in steps {
      _rest.has(step) or (ways_out.has(step.0) and ways_in.has(step.1))
    }

    invariant every a, _ in steps {
      every b, _ in steps {
        if a != b and not _rest.has(a) and not _rest.has(b) {
          (a.0 != b.0 or ways_out.get(a.0) != 1) and (a.1 != b.1 or ways_in.get(a.1) != 1)
        }
      }
    }

    ways_out.increment(source)
    ways_in.increment(target)
  }

  Map.of_pairs(steps.keys().filter(((source, target)) => {
    source is :event(_) and target is :event(_) and ways_out[source] == 1 and ways_in[target] == 1
  }))
}

fn chain_from(head: Stop, links: Map<Stop, Stop>) -> List<Stop> {
  claim result.size > 0 and result[0] == head and is_chain(result, links)
  claim result.size > links.size or not links.has(result[result.size - 1])

  var chain: List<Stop> = [head]

  // A chain can use each link only once.
  for used in 0..links.size {
    invariant chain.size == used + 1 and chain[0] == head and is_chain(chain, links)

    chain.push(links.get(chain[chain.size - 1]) else break)
  }

  chain
}

fn node_for(chain: [Stop]) -> Node {
  claim if chain.size == 1 or every stop in chain { stop is :event(_) } { result.stops() == chain }

  match chain[0] {
    :start => :start
    :end => :end
    :event(_) =>
      :events(chain.filter_map(stop => if stop is :event(name) { copy name } else { none }))
  }
}

// The claims are written in terms of these definitions.

// Whether typical runs went each way that the graph shows, and each edge says how many.
pub spec fn Graph.shows_only_steps_of(self, runs: [Trace]) -> Bool {
  (every node in @nodes {
    stops = node.stops()
    stops.size > 0
      and (stops[0] is :start
        or any source: Stop { chosen_taking((source, stops[0]), runs, @typical_runs) > 0 })
      and every at in 1..stops.size {
        chosen_taking((stops[at - 1], stops[at]), runs, @typical_runs) > 0
      }
  })
    and every edge in @edges {
      edge.step(@nodes) is some(step)
        and edge.runs == chosen_taking(step, runs, @typical_runs)
        and edge.runs > 0
    }
}

// Whether each step of each typical run is in the graph.
pub spec fn Graph.shows_all_steps_of(self, runs: [Trace]) -> Bool {
  every step: Step {
    if chosen_taking(step, runs, @typical_runs) > 0 { @shows(step) }
  }
}

spec fn Graph.shows(self, step: Step) -> Bool {
  (any edge in @edges { edge.step(@nodes) == step }) or any node in @nodes {
    stops = node.stops()
    any at in 1..stops.size { (stops[at - 1], stops[at]) == step }
  }
}

spec fn Node.stops(self) -> [Stop] {
  match self {
    :start => [:start]
    :events(names) => names.map(name => Stop.event(name))
    :end => [:end]
  }
}

// An edge goes from the last stop of one node to the first of another.
spec fn Edge.step(self, nodes: [Node]) -> Step? {
  (try (try nodes.get(@source)).stops().last(), try (try nodes.get(@target)).stops().first())
}

// The latest event before this position that isn't ignored, or else the start.
spec fn stop_before(run: Trace, at: Int) -> Stop {
  if at <= 0 or at > run.events.size { return :start }
  if run.events[at - 1] is some(name) { :event(name) } else { stop_before(run, at - 1) }
}

// The step that arrives at this position. The end comes just after a complete run's last event.
spec fn step_at(run: Trace, at: Int) -> Step? {
  if at == run.events.size and run.ending is :complete { return (stop_before(run, at), :end) }
  if at < 0 or at >= run.events.size { return none }
  if run.events[at] is some(name) { (stop_before(run, at), :event(name)) } else { none }
}

spec fn takes(run: Trace, step: Step) -> Bool {
  any at in 0..=run.events.size { step_at(run, at) == step }
}

spec fn runs_taking(step: Step, runs: [Trace]) -> Int { runs.count(run => takes(run, step)) }

spec fn chosen_taking(step: Step, runs: [Trace], chosen: [Int]) -> Int {
  chosen.count(index => 0 <= index < runs.size and takes(runs[index], step))
}

// How many runs took this run's rarest step. If it took no step, nothing about it is rare.
spec fn typicality(run: Trace, runs: [Trace]) -> Int {
  opaque
  typicality_before(run, runs, run.events.size + 1)
}

spec fn typicality_before(run: Trace, runs: [Trace], end: Int) -> Int {
  if end <= 0 { return runs.size }
  so_far = typicality_before(run, runs, end - 1)
  if step_at(run, end - 1) is some(step) { min(so_far, runs_taking(step, runs)) } else { so_far }
}

// The chosen runs make up the share of all the runs, and of the complete ones. A run is chosen,
// once, just if the runs that are more typical fall short of one of those.
pub spec fn are_typical(chosen: [Int], runs: [Trace], min_share: Share) -> Bool {
  scores = runs.map(run => typicality(run, runs))
  complete_scores = runs.filter(run => run.ending is :complete).map(run => typicality(run, runs))
  chosen_complete = chosen.count(index => runs.get(index)?.ending == :complete)
  ascends(chosen)
    and (every index in chosen { 0 <= index < runs.size })
    and (runs.size == 0 or is_enough(chosen.size, runs.size, min_share))
    and (complete_scores.size == 0 or is_enough(chosen_complete, complete_scores.size, min_share))
    and every index, score in scores {
      chosen.has(index)
        == (is_needed(score, scores, min_share) or is_needed(score, complete_scores, min_share))
    }
}

// Whether the scores that beat this one are too few to make up the share.
spec fn is_needed(score: Int, scores: [Int], min_share: Share) -> Bool {
  scores.size > 0 and not is_enough(scores.count(other => other > score), scores.size, min_share)
}

pub spec fn is_enough(count: Int, total: Int, min_share: Share) -> Bool {
  opaque
  F64(count) / F64(total) >= min_share
}
