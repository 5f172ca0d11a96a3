// Shows that each history has just its own object's events.

part of traces

spec fn places_of(places: Places, object: Object) -> [Int] {
  if places.get(object.sort) is some(by_id) { lookup(by_id, object.id) } else { [] }
}

// Whether each object that's listed has an event.
spec fn has_no_gaps(places: Places) -> Bool {
  every _, by_id in places {
    every _, own in by_id { own.size > 0 }
  }
}

// Whether these are the positions before the end that are about the object, in ascending order.
spec fn are_places(own: [Int], object: Object, about: [List<Object>], end: Int) -> Bool {
  end <= about.size
    and ascends(own)
    and (every at in own { 0 <= at < end and about[at].has(object) })
    and every at in 0..end {
      if about[at].has(object) { own.has(at) }
    }
}

spec fn Objects.come_from(self, by_id: Map<Text, List<Int>>) -> Bool {
  @histories.size == by_id.size and every number, history in @histories {
    history.label == by_id.key_at(number) and @places[number] == by_id.value_at(number)
  }
}

proof fn found_by_id(run: Trace, places: Places, object: Object) {
  require run.objects.has(object.sort) == places.has(object.sort)
  require if places.get(object.sort) is some(by_id) { run.objects_of(object.sort).come_from(by_id) }

  claim every at: Int {
    run.is_about(at, object) == places_of(places, object).has(at)
  }
}

// When a run goes on, so does each of its histories.
pub proof fn histories_go_on(cut: Trace, longer: Trace, sort: Str, number: Int) {
  require cut.events.is_prefix_of(longer.events), cut.has_objects_as_in(longer)
  require 0 <= number < cut.histories(sort).size

  spec history = cut.histories(sort)[number]

  claim any later in longer.histories(sort) { history.events.is_prefix_of(later.events) }

  object = Object { sort, id: history.label }
  places = cut.objects_of(sort).places[number]
  prove cut.is_about(places[0], object) and longer.is_about(places[0], object)
  if longer.histories(sort).find_where(later => later.label == history.label) is some(other) {
    owns_its_places(longer, sort, other)
    later_places = longer.objects_of(sort).places[other]
    same_start(places, later_places, cut.events.size, places.size)
    prove history.events.is_prefix_of(longer.histories(sort)[other].events)
  }
}

proof fn owns_its_places(run: Trace, sort: Str, number: Int) {
  require 0 <= number < run.histories(sort).size

  spec object = Object { sort, id: run.histories(sort)[number].label }

  claim every at: Int {
    run.is_about(at, object) == run.objects_of(sort).places[number].has(at)
  }
}

// Two ascending lists that have the same numbers below an end begin alike.
proof fn same_start(short: [Int], long: [Int], end: Int, size: Int) {
  require ascends(short), ascends(long), 0 <= size <= short.size
  require (every at in short { 0 <= at < end }), every at in long { at >= 0 }
  require every at in 0..end { short.has(at) == long.has(at) }

  claim size <= long.size and every turn in 0..size { short[turn] == long[turn] }

  if size > 0 {
    same_start(short, long, end, size - 1)
    prove size <= long.size and long[size - 1] <= short[size - 1]
  }
}
