// The graph of one sort of object, drawn as if each history were a run.

part of graphs

// An object in one of the good runs. `run` is that run's index.
pub data GoodObject { run: Int, id: Text }

// The nodes and edges are as in a `Graph`, except that an edge's `runs` counts objects.
pub data ObjectGraph {
  nodes: List<Node>,
  edges: List<Edge>,

  // The objects that the graph was drawn from, in order of their runs and then as they first came.
  typical_objects: List<GoodObject>,
}

ObjectGraph is Shown {
  fn text(self) -> Text { as_text(@nodes, @edges, "object", "objects") }
}

// Writes the graph in Graphviz's DOT language.
pub fn ObjectGraph.dot(self) -> Text { as_dot(@nodes, @edges) }

pub fn of_typical_objects(sort: Str, runs: [Trace], min_share: Share) -> ObjectGraph {
  claim result.is_drawn_from(sort, runs, min_share)

  var objects = List<GoodObject>(), histories = List<Trace>()
  for index, run in runs {
    invariant identical(histories, runs[..index].flat_map(earlier => earlier.histories(sort)))
    invariant objects == objects_before(sort, runs, index) and objects.size == histories.size

    objects.append(run.objects_of(sort).histories
      .map(history => GoodObject { run: index, id: history.label }))
    histories.extend(run.objects_of(sort).histories)
  }

  Graph { nodes, edges, typical_runs } = of_typical(histories, min_share)
  ObjectGraph { nodes, edges, typical_objects: typical_runs.map(index => objects[index]) }
}

// Whether this is a true graph of the runs' histories, and names the objects whose were typical.
pub spec fn ObjectGraph.is_drawn_from(self, sort: Str, runs: [Trace], min_share: Share) -> Bool {
  histories = runs.flat_map(run => run.histories(sort))
  objects = objects_before(sort, runs, runs.size)
  histories.size <= 1 << 48 and any graph: Graph {
    are_typical(graph.typical_runs, histories, min_share)
      and graph.shows_only_steps_of(histories)
      and graph.shows_all_steps_of(histories)
      and @nodes == graph.nodes
      and @edges == graph.edges
      and @typical_objects.size == graph.typical_runs.size
      and every at, index in graph.typical_runs { objects.get(index) == @typical_objects[at] }
  }
}

// Names the owner of each history in the runs before this one.
spec fn objects_before(sort: Str, runs: [Trace], end: Int) -> [GoodObject] {
  if end <= 0 or end > runs.size { return [] }
  objects_before(sort, runs, end - 1)
    + runs[end - 1].histories(sort).map(history => GoodObject { run: end - 1, id: history.label })
}
