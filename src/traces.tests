fn first_word_unless_debug(line: Str) -> Text? {
  word = try line.words().first()
  if word == "debug" { none } else { word }
}

test "an ignored event keeps its place, so positions match the caller's lines" {
  lines: List<Str> = ["open a.txt", "debug 17", "read 4096", "", "read 12"]
  run = Trace.of("job 1", lines, first_word_unless_debug)
  expect run.events == ["open", none, "read", none, "read"]
  expect run.positions_of("read") == [2, 4]
  expect run.positions_of("debug").is_empty()
  expect run.ending == :complete
}

data Unreadable { code: Int }

test "a failure to name an event reaches the caller" {
  expect Trace.of("job 1", [200, -1], code => {
    if code < 0 { fail Unreadable { code } }
    "status {code}"
  }) fails Unreadable { code: -1 }
}

test "the index lists every position of each name, and no others" (names: List<Str>) {
  run = Trace.of_names("job 1", names, :cut_short)
  for name in names {
    expect run.positions_of(name)
      == List.filled_by(names.size, at => at).filter(at => names[at] == name)
  }
}

test "each event is named once, in order, and keeps the name that it got" (names: List<Text?>) {
  ending = each(Ending.all)
  indexes = List.filled_by(names.size, at => at)
  var asked = List<Int>()
  run = Trace.of("job 1", indexes, index => {
    asked.push(index)
    names[index]
  }, ending)

  expect asked == indexes
  expect run.label == "job 1" and run.events == names and run.ending == ending
  expect run.names() == Set.of(names.filter_map(name => name)).keys()
}
