// Groups the good objects whose histories are the same. A million requests may follow only a few
// hundred patterns, and a search for a contrast then only has to compare those.

import ./name_indexes { Holders }
import ./traces { Ending, Trace }

// Where a history is: its run's index, and its object's number in that run. A whole run has the
// number 0.
pub data Place { index: Int, number: Int }

Place is Ordered

// The different histories that one sort had in the good runs, numbered as they first came.
pub data Patterns {
  // For each pattern, the first object that followed it in each run that had one.
  places: List<List<Place>> = [],

  // How often each pattern has each of its names, which are numbered by their place in `holders`.
  // Comparing these is several times as fast as comparing histories, which are spread over memory.
  counts: List<List<(Int, Int)>> = [],

  endings: List<Ending> = [],
  holders: Holders = Map(),
}

pub type BySort = Map<Text, Patterns>

pub fn by_sort(good_runs: [Trace]) -> BySort {
  var found = BySort(), numbers = Map<(Str, [Text?], Ending), Int>()
  for index, good in good_runs {
    for sort, objects in good.objects {
      edit patterns = found.get_or_insert(sort, Patterns {})
      for number, history in objects.histories {
        pattern = numbers.get_or_insert_by(
          (sort, history.events, history.ending),
          () => patterns.add(history),
        )
        edit places = patterns.places[pattern]
        if places.last()?.index != index { places.push(Place { index, number }) }
      }
    }
  }

  found
}

// Adds a pattern that has no places yet, and returns its number.
fn Patterns.add(edit self, history: Trace) -> Int {
  pattern = @places.size
  @places.push([])
  @endings.push(history.ending)
  for name, _ in history.positions { @holders.get_or_insert(name, []).push(pattern) }
  @counts.push(@counts_in(history))
  pattern
}

// Returns how often the history has each name, leaving out any that no pattern has.
pub fn Patterns.counts_in(self, history: Trace) -> List<(Int, Int)> {
  history.positions.filter_map((name, positions) => (try @holders.position(name), positions.size))
}
