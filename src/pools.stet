// What a contrast is chosen from: the good patterns of one sort, each at some distance from the run
// or the history that's blamed.
//
// Objects whose histories are the same share a pattern. A whole run is a pattern by itself, with
// its index as its number, so that learning needn't compare the runs or count their events again.
// A pool answers the same questions about either.

import ./indexed_runs { GoodRuns }
import ./name_indexes { lookup }
import ./patterns { Patterns, Place }
import ./traces { Ending, Trace }

pub type Pool = runs(RunPool) | objects(ObjectPool)

pub type RunPool { endings: List<Ending>, distances: List<Int> }

// Thousands of objects may be blamed, so each is only compared with the patterns that it could use.
pub type ObjectPool { patterns: read Patterns, distances: Map<Int, Int> }

// The pool only has to know the distance of a pattern that has one of these names.
pub fn Pool.of(good: GoodRuns, sort: Str?, blamed: Trace, names: [Str]) -> Pool {
  from good

  claim if sort is none { result.has_each_of(good.runs) }

  match sort {
    none => :runs(RunPool.of(good.runs, blamed))
    some(named_sort) => :objects(ObjectPool.of(good.index.patterns_of(named_sort), blamed, names))
  }
}

fn RunPool.of(runs: [Trace], blamed: Trace) -> RunPool {
  distances = runs.map(good => {
    var distance = 0
    for name, positions in good.positions {
      distance += added_distance(positions.size, blamed.positions_of(name).size)
    }

    distance
  })

  RunPool { endings: runs.map(good => good.ending), distances }
}

fn ObjectPool.of(patterns: Patterns, blamed: Trace, names: [Str]) -> ObjectPool {
  from patterns

  counts = Map.of_pairs(patterns.counts_in(blamed))
  var distances = Map<Int, Int>()
  for needed in names {
    for pattern in lookup(patterns.holders, needed) {
      if distances.has(pattern) { continue }
      distances[pattern] = patterns.counts[pattern].sum(
        ((name, count)) => added_distance(count, counts.get(name) else 0)
      )
    }
  }

  ObjectPool { patterns, distances }
}

// What one of a pattern's names adds to its distance, given how often each side has it. An event
// that they share is one fewer to remove from the pattern, and one fewer to add to it.
fn added_distance(in_pattern: Int, in_blamed: Int) -> Int {
  in_pattern - 2 * min(in_pattern, in_blamed)
}

// How many events would have to be added or removed to give a pattern the blamed ones, in any
// order, less the number of those, which is the same for every pattern.
pub fn Pool.distance(self, pattern: Int) -> Int {
  match self {
    :runs(pool) => pool.distances[pattern]
    :objects(pool) => pool.distances[pattern]
  }
}

// The sort is stable.
pub fn Pool.sort_by_distance(self, edit patterns: [Int]) {
  claim is_permutation(patterns, old patterns)

  match self {
    :runs(pool) => patterns.sort_by_int(pattern => pool.distances[pattern])
    :objects(pool) => patterns.sort_by_int(pattern => pool.distances[pattern])
  }
}

pub fn Pool.endings(self) -> [Ending] {
  match self {
    :runs(pool) => pool.endings
    :objects(pool) => pool.patterns.endings
  }
}

// How many good runs have the pattern.
pub fn Pool.run_count(self, pattern: Int) -> Int {
  match self {
    :runs(_) => 1
    :objects(pool) => pool.patterns.places[pattern].size
  }
}

// Returns the pattern's first place in one of the runs that have it, which are counted from 0.
pub fn Pool.place(self, pattern: Int, turn: Int) -> Place {
  match self {
    :runs(_) => Place { index: pattern, number: 0 }
    :objects(pool) => pool.patterns.places[pattern][turn]
  }
}

// Whether the patterns are these runs.
pub spec fn Pool.has_each_of(self, runs: [Trace]) -> Bool {
  self is :runs(pool)
    and pool.endings.size == runs.size
    and every index, run in runs { pool.endings[index] == run.ending }
}
