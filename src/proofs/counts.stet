// Lemmas about how often a name occurs before a position.

part of traces

pub proof fn count_grows(events: [Text?], name: Str, start: Int, end: Int) {
  require 0 <= start <= end <= events.size

  claim count_before(events, name, start) <= count_before(events, name, end)
  claim if start < end and events[start] == name {
    count_before(events, name, start) < count_before(events, name, end)
  }
}

// Ties each position's place in the list to the count of events before it.
pub proof fn positions_are_ranked(positions: [Int], events: [Text?], name: Str) {
  require are_positions(positions, events, name)

  claim events.has(name) == (positions.size > 0)
  claim every end in 0..=events.size { count_before(events, name, end) <= positions.size }
  claim every turn, at in positions {
    every end in 0..=events.size { (at < end) == (turn < count_before(events, name, end)) }
  }

  claim every at in 0..events.size {
    if events[at] == name {
      count_before(events, name, at) < positions.size
        and positions[count_before(events, name, at)] == at
    }
  }
}

pub spec fn ascends(positions: [Int]) -> Bool {
  every later in 0..positions.size {
    every earlier in 0..later { positions[earlier] < positions[later] }
  }
}

pub proof fn positions_ascend(positions: [Int], events: [Text?], name: Str) {
  require are_positions(positions, events, name)

  claim ascends(positions)
  claim every at in positions { 0 <= at < events.size and events[at] == name }
  claim every at, event in events {
    if event == name { positions.has(at) }
  }

  positions_are_ranked(positions, events, name)
}
