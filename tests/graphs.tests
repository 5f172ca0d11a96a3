// Which runs and objects a model's graphs are drawn from.

import eventorder { GoodObject, learn }
import ../src/plain { SampleLogs, log_of, runs_of }
import ./helpers { file_model }

test "a graph covers the share that it's given, or else 0.8" {
  // The runs that end in a, b, c and d make up 79, 1, 18 and 2 of the hundred.
  model = learn(runs_of("a ".repeat(79) + "b" + " c".repeat(18) + " d d"))
  expect model.graph(0.79).typical_runs.size == 79
  expect model.graph(0.98).typical_runs.size == 99
  expect model.graph(1.0).typical_runs.size == 100
  expect model.graph().typical_runs.size == 97

  // So 79 in 100 are too few for the default, and 80 are enough.
  expect learn(runs_of("a ".repeat(80) + "b ".repeat(20))).graph().typical_runs.size == 80
}

test "a graph reaches the end, though most runs were cut short early" {
  good = List.filled(8, log_of("start~")) + List.filled(2, log_of("start work done"))
  graph = learn(good).graph()
  expect graph.typical_runs.size == 10
  expect "{graph}" == """
    0. (start) -> 1 (10 runs)
    1. start > work > done -> 2 (2 runs)
    2. (end)
    """
}

test "the graph of a sort counts its objects" {
  graph = file_model().graph_of("file")
  expect graph.typical_objects.map(object => (object.run, object.id))
    == [(0, "a"), (0, "b"), (1, "c"), (1, "d")]
  expect "{graph}" == """
    0. (start) -> 1 (4 objects)
    1. open > write > close -> 2 (4 objects)
    2. (end)
    """

  expect "{file_model().graph_of("lock")}" == "0. (start)"
  expect "{learn([log_of("open:a~")]).graph_of("file")}" == "0. (start) -> 1 (1 object)\n1. open"
}

test "a sort's graph covers 0.8 of its objects by default" {
  files = List.filled_by(100, at => at)
  (common, typical) = each((79, 100), (80, 80))
  log = files.map(at => if at < common { "a:{at}" } else { "b:{at}" }).join(" ")
  expect learn([log_of(log)]).graph_of("file").typical_objects.size == typical
}

test "a sort's graph is that of its histories" (logs: SampleLogs) {
  share = each(0.3, 0.8, 1.0)
  graph = learn(logs.map(log => log.run())).graph_of("file", share)
  expected = learn(logs.flat_map(log => log.histories("file"))).graph(share)
  expect graph.nodes == expected.nodes and graph.edges == expected.edges
  expect graph.dot() == expected.dot()

  var files = List<GoodObject>()
  for run, log in logs {
    files.append(log.histories("file").map(history => GoodObject { run, id: history.label }))
  }

  expect graph.typical_objects == expected.typical_runs.map(index => files[index])
}
