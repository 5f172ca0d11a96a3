// Chooses among the strict rules that one event is followed by another, where pruning's usual order
// would keep too many.
//
// That order relies on two things which complete runs ensure: such rules never go round in a loop,
// and the ends of a chain have a rule of their own. Runs that are cut short may upset either:
// - If a loop's runs are all cut short, each of its events is found to be followed by every other,
//   and nearly any rule could be dropped for the rest.
// - If every run with a chain's first event stops before its last, the chain has a gap: its ends
//   have no rule, though longer chains go through that pair.
//
// This only proposes. Pruning still has to find a rule implied before it drops it.

import bitset { BitSet }
import graph { Components, Graph, Network }
import ./mining { Habit }

pub data Plan {
  // The positions of enough habits to imply the rest. None follows from a chain of the others,
  // unless it was known already.
  backbone: List<Int> = [],

  // Each event that those lead to from another, after the one that it's reached through. A chain
  // may go through a pair that no run supported, so these aren't all habits.
  pairs: List<(Str, Str)> = [],

  // The positions of all the habits within loops, with the best stand-ins for a muted one first.
  spares: List<Int> = [],
}

// A rule between two numbered events. `at` is its position among the habits.
data Link { first: Int, second: Int, at: Int, support: Int }

// Some rules, and their events. An event's number is its position in `names`.
type Chains { names: Set<Str>, links: List<Link> }

// The plan is empty if the usual order will do. `is_known` says whether the habit at a position is
// already implied.
pub fn plan(habits: [Habit], is_known: fn(Int) -> Bool) -> Plan {
  from habits

  claim every at in result.backbone { 0 <= at < habits.size }
  claim every at in result.spares { 0 <= at < habits.size }

  positions = List
    .filled_by(habits.size, at => at)
    .filter(at => habits[at].rule.kind is :followed_by and habits[at].is_strict())

  Chains { names, links } = Chains.of(habits, positions)
  whole = graph_of(links, names.size)
  components = whole.strongly_connected_components()
  reached = reached_from(components, whole)
  has_loop = components.count < names.size
  if not has_loop and not has_gap(reached, links) { return Plan {} }

  var known = BitSet()
  for at in positions {
    if is_known(at) { known.add(at) }
  }

  labels = components.labels
  var backbone = List<Int>(), spares = List<Int>()
  within = links.filter(link => labels[link.first] == labels[link.second])
  for _, own in within.group_by(link => labels[link.first]) {
    circuit = Chains.of(habits, own.map(link => link.at)).shortest_first()
    backbone.append(circuit.joining(known))
    spares.append(circuit.links.map(link => link.at))
  }

  backbone.append(bridges(links, components, reached, known))
  Plan { backbone, pairs: Chains.of(habits, backbone).pairs(), spares }
}

fn Chains.of(habits: [Habit], positions: [Int]) -> Chains {
  from habits

  claim every at in positions { 0 <= at < habits.size }
  claim every link in result.links { 0 <= link.at < habits.size }

  var names = Set<Str>()
  links = positions.map(at => {
    Habit { rule, evidence } = habits[at]
    (first, second) = (number_in(edit names, rule.first), number_in(edit names, rule.second))
    Link { first, second, at, support: evidence.support }
  })

  Chains { names, links }
}

fn number_in(edit names: Set<Str>, name: Str) -> Int {
  from name

  names.add(name)
  names.position(name) else panic("the name was just added")
}

// Returns the events that each component leads to, with its own. A component is a loop, or an event
// that's in none.
fn reached_from(components: Components, whole: Graph) -> List<BitSet> {
  var reached = List.filled(components.count, BitSet())

  // A component comes after all those that it leads to.
  for event in components.order {
    var own = copy reached[components.labels[event]]
    own.add(event)
    for follower in whole.successors(event) { own.add_all(reached[components.labels[follower]]) }
    reached[components.labels[event]] = own
  }

  reached
}

// Whether some chain's ends have no rule of their own, given that there's no loop. Each component
// is then one event, so counting the others that it reaches counts the pairs that chains join. Each
// rule is one of those pairs, and any that are left over have none.
fn has_gap(reached: [BitSet], links: [Link]) -> Bool {
  joined_pairs = reached.sum(events => events.count() - 1)
  joined_pairs > links.size
}

// Returns the positions of the rules that it takes to get from one component to another.
fn bridges(links: [Link], components: Components, reached: [BitSet], known: BitSet) -> List<Int> {
  labels = components.labels

  // A component's label is greater than those of all that it leads to. So going down by label takes
  // the rules to the nearest first, and a rule to one that lies beyond them is then skipped. Of the
  // rules into one component, a known one adds nothing to the model, and failing that, the one with
  // the most support is the best evidence to report.
  nearest_first = links
    .filter(link => labels[link.first] != labels[link.second])
    .sorted_by(link => (-Int(labels[link.second]), not known.has(link.at), -link.support))

  var bridged = List.filled(components.count, BitSet()), needed = List<Int>()
  for link in nearest_first {
    edit own = bridged[labels[link.first]]
    if own.has(link.second) { continue }
    own.add_all(reached[labels[link.second]])
    needed.push(link.at)
  }

  needed
}

// Sorts a loop's rules by how far round it they reach. A run supports none that reach past where it
// was cut short, so the shorter have more support. Where that ties, they have fewer events between
// their ends, going by the rules with at least as much.
fn Chains.shortest_first(take self) -> Chains {
  claim every link in result.links { (old @links).has(link) }

  var followers = List.filled(@names.size, BitSet()), leaders = List.filled(@names.size, BitSet())
  var links = List<Link>()
  for tied in @links.sorted_by(link => -link.support).chunks_by(link => link.support) {
    for link in tied {
      followers[link.first].add(link.second)
      leaders[link.second].add(link.first)
    }

    links.append(tied.sorted_by(link => followers[link.first].count_shared(leaders[link.second])))
  }

  Chains { names: @names, links }
}

// Returns the positions of a few of a loop's rules that join all of its events up. It prefers those
// that are known, and then the earlier.
fn Chains.joining(self, known: BitSet) -> List<Int> {
  given = @links.filter(link => known.has(link.at))
  others = @links.filter(link => not known.has(link.at))
  size = @names.size
  added = both_ways(given + others, size).filter(link => not known.has(link.at))
  var followers = List.filled(size, BitSet())
  for link in given + added { followers[link.first].add(link.second) }

  // The two ways may overlap, so take out each link that the rest can do without, the worst first.
  for link in added.reversed() {
    followers[link.first].remove(link.second)
    if not leads_to(link.first, link.second, followers) { followers[link.first].add(link.second) }
  }

  needed = added.filter(link => followers[link.first].has(link.second))
  both_ways(given + needed, size).map(link => link.at)
}

// A loop may have a link for every pair of its events, so this follows 64 at a time.
fn leads_to(first: Int, second: Int, followers: [BitSet]) -> Bool {
  var seen = BitSet(), due: List<Size> = [first]
  while due.pop() is some(event) {
    var fresh = copy followers[event]
    fresh.remove_all(seen)
    seen.add_all(fresh)
    due.append(fresh.list())
  }

  seen.has(second)
}

// Returns links that lead from a loop's first event to all the others, and from those back to it.
fn both_ways(links: [Link], size: Int) -> List<Link> {
  outward = tree(links.map(link => (link.first, link.second)), size)
  inward = tree(links.map(link => (link.second, link.first)), size)
  Set.of(outward + inward).keys().sorted().map(rank => links[rank])
}

// Returns the positions of edges that lead from the first event to all the others. It always takes
// the earliest edge that reaches a new one.
fn tree(edges: [(Int, Int)], size: Int) -> List<Int> {
  network = Network.from_edges(size, edges) else panic("each event has a number")
  var is_reached = List.filled(size, false), at_hand = Heap<Int>(), taken = List<Int>(), event = 0
  while taken.size < size - 1 {
    is_reached[event] = true
    for turn, rank in network.out_edges(event) {
      if not is_reached[network.successors(event)[turn]] {
        at_hand.push(Int(rank), (a, b) => a < b)
      }
    }

    while is_reached[event] {
      rank = at_hand.pop((a, b) => a < b) else panic("a loop's events all lead to each other")
      event = edges[rank].1
      if not is_reached[event] { taken.push(rank) }
    }
  }

  taken
}

// Returns each event with each other one that it leads to, the nearest first.
fn Chains.pairs(self) -> List<(Str, Str)> {
  from self

  joined = graph_of(@links, @names.size)
  var pairs = List<(Str, Str)>()
  for first in 0..@names.size {
    // allow(slow-guard): there's only one start to test.
    for second in joined.reachable([first])[1..] {
      pairs.push((@names.key_at(first), @names.key_at(second)))
    }
  }

  pairs
}

fn graph_of(links: [Link], size: Int) -> Graph {
  Graph.from_edges(size, links.map(link => (link.first, link.second)))
    else panic("each event has a number")
}
