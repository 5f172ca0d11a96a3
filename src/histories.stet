// Splits a run into the histories of the objects that its events are about.

part of traces

// Something that events are about, such as file "a". Runs share no objects.
pub data Object { sort: Text, id: Text }

// The objects of one sort in one run. They're numbered in the order that they first came.
pub type Objects {
  // Each object's own events, with its id as the label and with its run's ending. The run's other
  // events are left out, and not just ignored, so that a history's size doesn't depend on the
  // log's.
  pub readonly histories: List<Trace>,

  // Where each history's events are in the run.
  pub readonly places: List<List<Int>>,

  // The numbers of the objects that have each name, in ascending order.
  pub readonly holders: Map<Text, List<Int>>,
}
  claim @places.size == @histories.size
  claim every name: Text { lookup(@holders, name) == numbers_with(name, @histories) }
  claim every _, numbers in @holders { numbers.size > 0 }

// Makes a trace whose events may be about objects, such as files or requests. It's like `of`, and
// `objects_of` lists each event's objects. It isn't called for an event that's ignored.
pub fn Trace.with_objects<Event, E>(
  take label: Text,
  events: [Event],
  name_of: fn(Event) -> Text? fails E,
  objects_of: fn(Event) -> List<Object> fails E,
  ending: Ending = :complete,
) -> Trace fails E {
  var names = List<Text?>(), places = Places()
  for at, event in events {
    names.push(name_of(event))
    if names[at] is not none { add_place(edit places, objects_of(event), at) }
  }

  var objects = Map<Text, Objects>()
  for sort, by_id in places { objects[sort] = Objects.of(by_id, names, ending) }
  Trace { ..indexed(label, names, ending), objects }
}

// The positions of each object's events, by its sort and then by its id.
type Places = Map<Text, Map<Text, List<Int>>>

fn add_place(edit places: Places, objects: [Object], at: Int) {
  for object in objects {
    edit own = places.get_or_insert(object.sort, Map()).get_or_insert(object.id, [])
    if own.last() != at { own.push(at) }
  }
}

fn Objects.of(by_id: Map<Text, List<Int>>, events: [Text?], ending: Ending) -> Objects {
  histories = by_id.map((id, places) => indexed(id, places.map(at => events[at]), ending))
  var holders = Map<Text, List<Int>>()
  for number, history in histories {
    for name, _ in history.positions { holders.get_or_insert(name, []).push(number) }
  }

  Objects { histories, places: by_id.values(), holders }
}

const no_objects = Objects { histories: [], places: [], holders: Map() }

internal fn Trace.objects_of(self, sort: Str) -> read Objects {
  from self

  @objects.get(sort) else no_objects
}

// Returns the numbers of the objects that have an event with this name, in ascending order.
pub fn Objects.holders_of(self, name: Str) -> [Int] { lookup(@holders, name) }

// Returns a map whose keys are the names that this sort's objects have, or with no sort, the run's.
internal fn Trace.names_for(self, sort: Str?) -> read Map<Text, List<Int>> {
  from self

  if sort is some(named_sort) { @objects_of(named_sort).holders } else { @positions }
}

pub spec fn numbers_with(name: Str, histories: [Trace]) -> [Int] {
  range_list(0, histories.size).filter(number => histories[number].events.has(name))
}

pub spec fn Trace.histories(self, sort: Str) -> [Trace] { @objects_of(sort).histories }
