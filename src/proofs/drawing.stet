// Shows that merging steps into nodes makes up no step.

part of graphs

spec fn is_reached(stop: Stop, steps: Map<Step, Int>) -> Bool {
  stop is :start or any step, _ in steps { step.1 == stop }
}

spec fn Node.is_drawn_from(self, steps: Map<Step, Int>) -> Bool {
  stops = @stops()
  stops.size > 0
    and is_reached(stops[0], steps)
    and every at in 1..stops.size { steps.has((stops[at - 1], stops[at])) }
}

spec fn Edge.is_drawn_from(self, steps: Map<Step, Int>, nodes: [Node]) -> Bool {
  @step(nodes) is some(step) and steps.get(step) == @runs
}

// Whether each link is a step between events, and no other step leaves its source or reaches its
// target.
spec fn are_straight(links: Map<Stop, Stop>, steps: Map<Step, Int>) -> Bool {
  every source, target in links {
    source is :event(_)
      and target is :event(_)
      and steps.has((source, target))
      and every step, _ in steps { (step.0 == source) == (step.1 == target) }
  }
}

spec fn is_chain(chain: [Stop], links: Map<Stop, Stop>) -> Bool {
  every at in 1..chain.size { links.get(chain[at - 1]) == chain[at] }
}

// Whether the stop ends this node unless a link leaves it, and begins it unless a link reaches it.
spec fn is_placed(stop: Stop, index: Int, nodes: [Node], links: Map<Stop, Stop>) -> Bool {
  0 <= index < nodes.size
    and (nodes[index].stops().last() == stop or links.has(stop))
    and (nodes[index].stops().first() == stop or any _, target in links { target == stop })
}
