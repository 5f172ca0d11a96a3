import ./plain { Letter, SampleLog, Sort, log_of }

fn first_word_unless_debug(line: Str) -> Text? {
  word = try line.words().first()
  if word == "debug" { none } else { word }
}

test "an ignored event keeps its place, so positions match the caller's lines" {
  lines: List<Str> = ["open a.txt", "debug 17", "read 4096", "", "read 12"]
  run = Trace.of("job 1", lines, first_word_unless_debug)
  expect run.events == ["open", none, "read", none, "read"]
  expect run.positions_of("read") == [2, 4]
  expect run.positions_of("debug").is_empty()
  expect run.ending == :complete
}

data Unreadable { code: Int }

test "a failure to name an event reaches the caller" {
  expect Trace.of("job 1", [200, -1], code => {
    if code < 0 { fail Unreadable { code } }
    "status {code}"
  }) fails Unreadable { code: -1 }
}

test "the index lists every position of each name, and no others" (names: List<Str>) {
  run = Trace.of_names("job 1", names, :cut_short)
  for name in names {
    expect run.positions_of(name)
      == List.filled_by(names.size, at => at).filter(at => names[at] == name)
  }
}

test "each event is named once, in order, and keeps the name that it got" (names: List<Text?>) {
  ending = each(Ending.all)
  indexes = List.filled_by(names.size, at => at)
  var asked = List<Int>()
  run = Trace.of("job 1", indexes, index => {
    asked.push(index)
    names[index]
  }, ending)

  expect asked == indexes
  expect run.label == "job 1" and run.events == names and run.ending == ending
  expect run.names() == Set.of(names.filter_map(name => name)).keys()
}

// Writes each history of a sort as its id, and then its events with their positions in the run.
fn histories_in(words: Str, sort: Str) -> Text {
  run = log_of(words)
  objects = run.objects_of(sort)
  var parts = List<Text>()
  for number, history in objects.histories {
    parts.push("{history.label}:")
    for turn, at in objects.places[number] { parts.push("{history.events[turn] else "."}{at}") }
  }

  parts.join(" ")
}

test histories_in {
  // Objects come in the order of their first events, and then as they were listed.
  "open:b idle open:c,a close:b", "file" => "b: open0 close3 c: open2 a: open2"

  // An id that's reused is the same object, but not in another sort.
  "open:a close:a open:a", "file"        => "a: open0 close1 open2"
  "open:a take:lock=a", "lock"           => "a: take1"
  "open:a", "lock"                       => ""

  // An ignored event is about none, and listing an object twice counts once.
  ".:b open:a,b,a", "file"               => "a: open1 b: open1"
}

test "the histories agree with the plain version" (log: SampleLog, sort: Sort) {
  run = log.run()
  expect run.events == log.lines.map(line => line.letter.map(letter => copy letter.name))
  expect run.ending == log.ending

  (objects, expected) = (run.objects_of(sort.name), log.histories(sort.name))
  expect objects.histories.map(found => found.label) == expected.map(whole => whole.label)
  expect objects.places == expected.map(whole => whole.named)
  for number, history in objects.histories {
    expect history.events == expected[number].events.filter(event => event is not none)
    expect history.ending == log.ending
  }

  for letter in Letter.all {
    expect objects.holders_of(letter.name)
      == List.filled_by(expected.size, at => at).filter(at => expected[at].events.has(letter.name))
  }
}

test "objects are asked for once, in order, and not for an ignored event" (names: List<Text?>) {
  indexes = List.filled_by(names.size, at => at)
  var asked = List<Int>()
  _ = Trace.with_objects(
    "job 1",
    indexes,
    index => names[index],
    index => {
      asked.push(index)
      List<Object>()
    },
  )

  expect asked == indexes.filter(index => names[index] is not none)
}

test "a failure to list an event's objects reaches the caller" {
  expect Trace.with_objects(
    "job 1",
    [200, -1],
    code => "status {code}",
    code => {
      if code < 0 { fail Unreadable { code } }
      List<Object>()
    },
  ) fails Unreadable { code: -1 }
}
