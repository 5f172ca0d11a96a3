// Splits a run into the histories of the objects that its events are about.

part of traces

// Something that events are about, such as file "a". Runs share no objects.
pub data Object { sort: Text, id: Text }

// The objects of one sort in one run. They're numbered in the order that they first came.
pub type Objects {
  // Each object's own events, with its id as the label and with its run's ending. The others are
  // left out, and not just ignored, so that a history's size doesn't depend on the log's.
  pub readonly histories: List<Trace>,

  // Where each history's events are in the run.
  pub readonly places: List<List<Int>>,

  // The numbers of the objects that have each name, in ascending order.
  pub readonly holders: Holders,
}
  claim @places.size == @histories.size
  claim every name: Text { are_holders(lookup(@holders, name), name, @histories) }
  claim every _, numbers in @holders { numbers.size > 0 }

// Makes a trace whose events may be about objects, such as files or requests. It's like `of`, and
// `objects_of` lists each event's objects. It isn't called for an event that's ignored.
pub fn Trace.with_objects<Event, E>(
  take label: Text,
  events: [Event],
  name_of: fn(Event) -> Text? fails E,
  objects_of: fn(Event) -> List<Object> fails E,
  ending: Ending = :complete,
) -> Trace fails E {
  claim if succeeds {
    result.label == old label and result.events.size == events.size and result.ending == ending
  }

  // Each event has the name that `name_of` gave it, and is about the objects that were listed.
  claim if succeeds {
    every at, event in events { name_of(event) returns name and result.events[at] == name }
  }

  claim if succeeds {
    every at, event in events {
      result.events[at] is none
        or (objects_of(event) returns listed
          and every object: Object { result.is_about(at, object) == listed.has(object) })
    }
  }

  claim if fails problem {
    any event in events {
      (name_of(event) fails cause and identical(cause, problem))
        or (objects_of(event) fails cause and identical(cause, problem))
    }
  }

  var names = List<Text?>(), about = List<List<Object>>()
  for at, event in events {
    invariant names.size == at and about.size == at
    invariant every done in 0..at { name_of(events[done]) returns name and names[done] == name }
    invariant every done in 0..at {
      if names[done] is none {
        about[done].size == 0
      } else {
        objects_of(events[done]) returns listed and about[done] == listed
      }
    }

    names.push(name_of(event))
    about.push(if names[at] is none { [] } else { objects_of(event) })
  }

  split(label, names, about, ending)
}

fn split(
  take label: Text,
  take events: List<Text?>,
  about: [List<Object>],
  ending: Ending,
) -> Trace {
  proved require about.size == events.size
  proved require every at, event in events { event is not none or about[at].size == 0 }

  claim result.label == old label and result.events == old events and result.ending == ending
  claim every at, listed in about {
    every object: Object { result.is_about(at, object) == listed.has(object) }
  }

  places = places_in(about)
  var objects = Map<Text, Objects>()
  for sort, by_id in places {
    invariant every done, found in objects {
      places.get(done) is some(own) and found.come_from(own) and found.belong_to(events, ending)
    }

    prove every id, own in by_id { own == places_of(places, Object { sort, id }) }
    objects[sort] = Objects.of(by_id, events, ending)
  }

  run = Trace { ..indexed(label, events, ending), objects }
  prove every object: Object {
    every at: Int {
      run.is_about(at, object) == places_of(places, object).has(at)
    }
  } by {
    found_by_id(run, places, object)
  }

  run
}

// The positions of each object's events, by its sort and then by its id.
type Places = Map<Text, Map<Text, List<Int>>>

fn places_in(about: [List<Object>]) -> Places {
  claim has_no_gaps(result)
  claim every object: Object {
    are_places(places_of(result, object), object, about, about.size)
  }

  var places = Places()
  for at, listed in about {
    for done, object in listed {
      invariant every other: Object {
        are_places(places_of(places, other), other, about, at + Int(listed[..done].has(other)))
      }

      add_place(edit places, object, at)
    }
  }

  places
}

fn add_place(edit places: Places, object: Object, at: Int) {
  claim if has_no_gaps(old places) { has_no_gaps(places) }
  claim every other: Object {
    before = places_of(old places, other)
    places_of(places, other)
      == if other == object and before.last() != at { before + [at] } else { before }
  }

  edit own = places.get_or_insert(object.sort, Map()).get_or_insert(object.id, [])
  if own.last() != at { own.push(at) }
}

fn Objects.of(by_id: Map<Text, List<Int>>, events: [Text?], ending: Ending) -> Objects {
  proved require every _, places in by_id { are_named(places, events) }

  claim result.come_from(by_id) and result.belong_to(events, ending)

  histories = by_id.map((id, places) => indexed(id, places.map(at => events[at]), ending))
  Objects { histories, places: by_id.values(), holders: holders_in(histories) }
}

const no_objects = Objects { histories: [], places: [], holders: Map() }

internal fn Trace.objects_of(self, sort: Str) -> read Objects {
  from self

  claim result.belong_to(@events, @ending)

  @objects.get(sort) else no_objects
}

// Returns the numbers of the objects that have an event with this name, in ascending order.
pub fn Objects.holders_of(self, name: Str) -> [Int] {
  claim are_holders(result, name, @histories)
  claim (result.size > 0) == @holders.has(name)

  lookup(@holders, name)
}

// Returns the numbers of the objects that have both names, without reading their histories.
pub fn Objects.holders_of_both(self, a: Str, b: Str) -> List<Int> {
  claim every number in result { 0 <= number < @histories.size }
  claim every number, history in @histories {
    result.has(number) == (history.events.has(a) and history.events.has(b))
  }

  (with_a, with_b) = (@holders_of(a), @holders_of(b))
  (fewer, more) = if with_a.size <= with_b.size { (with_a, with_b) } else { (with_b, with_a) }
  fewer.filter(number => is_holder(number, more))
}

// Returns the numbers of the objects that have this name or are among the others, once each.
pub fn Objects.union_with_holders_of(self, name: Str, others: [Int]) -> List<Int> {
  @holders_of(name) + others.filter(number => not @histories[number].positions.has(name))
}

// Returns an index whose keys are the names that this sort's objects have, or with no sort, the
// run's.
internal fn Trace.name_index_of(self, sort: Str?) -> read NameIndex {
  from self

  if sort is some(named_sort) { @objects_of(named_sort).holders } else { @positions }
}

// Returns the history of the object with this sort and number, or with no sort, the run itself.
internal fn Trace.sequence(self, sort: Str?, number: Int) -> read Trace {
  from self

  if sort is some(named_sort) { @objects_of(named_sort).histories[number] } else { self }
}

pub spec fn Trace.histories(self, sort: Str) -> [Trace] { @objects_of(sort).histories }

// Whether the event at this position is in the object's history.
pub spec fn Trace.is_about(self, at: Int, object: Object) -> Bool {
  objects = @objects_of(object.sort)
  any number, history in objects.histories {
    history.label == object.id and objects.places[number].has(at)
  }
}

// Whether each of this run's events is about the same objects as the one at its position in
// another.
pub spec fn Trace.has_objects_as_in(self, other: Trace) -> Bool {
  every at in 0..@events.size {
    every object: Object { @is_about(at, object) == other.is_about(at, object) }
  }
}

// Whether each object has one history, of events that a run had and didn't ignore, in their order.
pub spec fn Objects.belong_to(self, events: [Text?], ending: Ending) -> Bool {
  every number, history in @histories {
    places = @places[number]
    history.ending == ending
      and are_named(places, events)
      and history.events.size == places.size
      and (every turn, at in places { history.events[turn] == events[at] })
      and every earlier in 0..number { @histories[earlier].label != history.label }
  }
}

spec fn are_named(places: [Int], events: [Text?]) -> Bool {
  places.size > 0
    and ascends(places)
    and every at in places { 0 <= at < events.size and events[at] is not none }
}
