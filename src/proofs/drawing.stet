// Shows that merging steps into nodes makes up no step, and loses none.

part of graphs

spec fn is_reached(stop: Stop, steps: Map<Step, Int>) -> Bool {
  stop is :start or any step, _ in steps { step.1 == stop }
}

spec fn Node.is_drawn_from(self, steps: Map<Step, Int>) -> Bool {
  stops = @stops()
  stops.size > 0
    and is_reached(stops[0], steps)
    and every at in 1..stops.size { steps.has((stops[at - 1], stops[at])) }
}

spec fn Edge.is_drawn_from(self, steps: Map<Step, Int>, nodes: [Node]) -> Bool {
  @step(nodes) is some(step) and steps.get(step) == @runs
}

// Whether each link is a step between events, and no other step leaves its source or reaches its
// target.
spec fn are_straight(links: Map<Stop, Stop>, steps: Map<Step, Int>) -> Bool {
  every source, target in links {
    source is :event(_)
      and target is :event(_)
      and steps.has((source, target))
      and every step, _ in steps { (step.0 == source) == (step.1 == target) }
  }
}

spec fn is_chain(chain: [Stop], links: Map<Stop, Stop>) -> Bool {
  every at in 1..chain.size { links.get(chain[at - 1]) == chain[at] }
}

// Whether the stop ends this node unless a link leaves it, and begins it unless a link reaches it.
spec fn is_placed(stop: Stop, index: Int, nodes: [Node], links: Map<Stop, Stop>) -> Bool {
  0 <= index < nodes.size
    and (nodes[index].stops().last() == stop or links.has(stop))
    and (nodes[index].stops().first() == stop or is_target(stop, links))
}

spec fn is_target(stop: Stop, links: Map<Stop, Stop>) -> Bool {
  any _, target in links { target == stop }
}

spec fn Edge.joins(self, step: Step, node_of: Map<Stop, Int>) -> Bool {
  node_of.get(step.0) == @source and node_of.get(step.1) == @target
}

// A step that isn't a link leaves the end of one node, and reaches the beginning of another.
proof fn edges_meet_nodes(
  node_of: Map<Stop, Int>,
  nodes: [Node],
  steps: Map<Step, Int>,
  links: Map<Stop, Stop>,
) {
  require are_straight(links, steps)
  require every stop, index in node_of { is_placed(stop, index, nodes, links) }

  claim every step, _ in steps {
    every edge: Edge {
      if not links.has(step.0) and edge.joins(step, node_of) { edge.step(nodes) == step }
    }
  }
}

// Whether the chain goes as far as the links do.
spec fn is_whole(chain: [Stop], links: Map<Stop, Stop>) -> Bool {
  chain.size > 0 and is_chain(chain, links) and not links.has(chain[chain.size - 1])
}

// A chain has no stop twice, so one that has used as many links as there are can't go on.
proof fn chains_end(chain: [Stop], links: Map<Stop, Stop>, steps: Map<Step, Int>) {
  require are_straight(links, steps), is_chain(chain, links)
  require chain.size > 0, not is_target(chain[0], links)

  claim if links.has(chain[chain.size - 1]) { chain.size <= links.size }

  prove every later in 0..chain.size {
    every earlier in 0..later { chain[earlier] != chain[later] }
  }

  if links.has(chain[chain.size - 1]) {
    prove every at in 0..chain.size { links.has(chain[at]) }

    pigeonhole(chain, stop => stop, links.keys())
  }
}

spec fn Graph.has_stop(self, stop: Stop) -> Bool {
  any node in @nodes { node.stops().has(stop) }
}

// Whether the graph has the start, and every step that leaves one of its stops.
spec fn Graph.goes_on_by(self, steps: Map<Step, Int>) -> Bool {
  @has_stop(:start) and every step, _ in steps {
    if @has_stop(step.0) { @shows(step) and @has_stop(step.1) }
  }
}

proof fn steps_go_on(graph: Graph, steps: Map<Step, Int>, links: Map<Stop, Stop>) {
  require are_straight(links, steps), graph.nodes.has(:start)
  require every node in graph.nodes { is_whole(node.stops(), links) }
  require every step, _ in steps {
    links.has(step.0) or any edge in graph.edges { edge.step(graph.nodes) == step }
  }

  claim graph.goes_on_by(steps)
}

// A run begins at the start, so it never leaves a graph that goes on by all of its steps.
proof fn runs_stay_inside(graph: Graph, steps: Map<Step, Int>, run: Trace, at: Int) {
  require graph.goes_on_by(steps),
    every step: Step {
      if takes(run, step) { steps.has(step) }
    }

  claim graph.has_stop(stop_before(run, at))

  if 0 < at <= run.events.size { runs_stay_inside(graph, steps, run, at - 1) }
}

proof fn none_is_left_out(graph: Graph, steps: Map<Step, Int>, runs: [Trace]) {
  require graph.goes_on_by(steps)
  require every step: Step {
    (steps.get(step) else 0) == chosen_taking(step, runs, graph.typical_runs)
  }

  claim graph.shows_all_steps_of(runs)

  prove every index in graph.typical_runs {
    if 0 <= index < runs.size {
      every at in 0..=runs[index].events.size { graph.has_stop(stop_before(runs[index], at)) }
    }
  } by {
    prove every at in 0..=runs[index].events.size {
      graph.has_stop(stop_before(runs[index], at))
    } by {
      runs_stay_inside(graph, steps, runs[index], at)
    }
  }
}
