// A run's events by name, with an index of where each name occurs.

part histories, proofs/counts, proofs/places

import ./name_indexes { Holders, NameIndex, are_holders, holders_in, is_holder, lookup }

// A run that's cut short was still going when its log ended, so more events might have come.
pub type Ending = complete | cut_short

pub type Trace {
  // What a report calls this run, such as its id or its file's name.
  pub readonly label: Text,

  // An event that's ignored stays here as none, so that positions match the caller's own list.
  pub readonly events: List<Text?>,

  pub readonly ending: Ending,

  // Where each name occurs in `events`, in ascending order.
  internal readonly positions: NameIndex,

  // Where the events that aren't ignored occur, in ascending order.
  internal readonly named: List<Int>,

  // The objects that the events are about, by their sort.
  internal readonly objects: Map<Text, Objects>,
}
  claim every name: Text { are_positions(lookup(@positions, name), @events, name) }
  claim every _, found in @positions { found.size > 0 }
  claim every _, found in @objects { found.belong_to(@events, @ending) }

// Makes a trace from your own events, such as log lines or records. `name_of` gives the name that
// rules will know an event by, or none to ignore it. Leave ids and times out of a name, since
// events are only alike if their names are equal.
pub fn Trace.of<Event, E>(
  take label: Text,
  events: [Event],
  name_of: fn(Event) -> Text? fails E,
  ending: Ending = :complete,
) -> Trace fails E {
  claim if succeeds {
    result.label == old label and result.events.size == events.size and result.ending == ending
  }

  // Each event has the name that `name_of` gave it, and only `name_of` can make the call fail.
  claim if succeeds {
    every at, event in events { name_of(event) returns name and result.events[at] == name }
  }

  claim if fails problem {
    any event in events { name_of(event) fails cause and identical(cause, problem) }
  }

  indexed(label, events.map(name_of), ending)
}

// Makes a trace from events that already have their names.
pub fn Trace.of_names(take label: Text, names: [Str], ending: Ending = :complete) -> Trace {
  claim result.label == old label and result.events.size == names.size and result.ending == ending
  claim every at, name in names { result.events[at] == name }

  Trace.of(label, names, name => copy name, ending)
}

fn indexed(take label: Text, take events: List<Text?>, ending: Ending) -> Trace {
  claim result.label == old label and result.events == old events and result.ending == ending

  var positions = NameIndex()
  for at, event in events {
    invariant every name: Text {
      are_positions_before(lookup(positions, name), events, name, at)
    }

    if event is some(name) { positions.get_or_insert(name, []).push(at) }
  }

  named = List.filled_by(events.size, at => at).filter(at => events[at] is not none)
  Trace { label, events, ending, positions, named, objects: Map() }
}

// Returns each event's name once, in the order that they first came.
pub fn Trace.names(self) -> List<Text> {
  claim every name: Text { result.has(name) == @events.has(name) }

  @positions.keys()
}

// Returns the positions in `events` that have this name, in ascending order.
pub fn Trace.positions_of(self, name: Str) -> [Int] {
  claim are_positions(result, @events, name)

  lookup(@positions, name)
}

pub spec fn Trace.has_at(self, name: Str, at: Int) -> Bool {
  0 <= at < @events.size and @events[at] == name
}

// Whether the name is at none of the positions from `start` up to `end`.
pub spec fn Trace.lacks(self, name: Str, start: Int, end: Int) -> Bool {
  every at in start..end { not @has_at(name, at) }
}

// How many times a name occurs before a position.
pub spec fn count_before(events: [Text?], name: Str, end: Int) -> Int {
  claim result >= 0

  if end <= 0 or end > events.size { return 0 }
  count_before(events, name, end - 1) + Int(events[end - 1] == name)
}

// Whether these are all of the positions that have the name, in ascending order.
pub spec fn are_positions(positions: [Int], events: [Text?], name: Str) -> Bool {
  are_positions_before(positions, events, name, events.size)
}

spec fn are_positions_before(positions: [Int], events: [Text?], name: Str, end: Int) -> Bool {
  end <= events.size
    and positions.size == count_before(events, name, end)
    and every turn, at in positions {
      0 <= at < end and events[at] == name and count_before(events, name, at) == turn
    }
}
