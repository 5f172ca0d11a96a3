// The good runs, with the indexes that a check reads in place of searching them all.

import ./name_indexes { Holders, are_holders_in, holders_in }
import ./patterns { BySort, Patterns }
import ./traces { Trace }

// The runs that have each name, and the different histories of each sort of object.
pub type RunIndex { pub readonly holders: Holders, patterns: BySort }

pub fn RunIndex.of(runs: [Trace]) -> RunIndex {
  claim are_holders_in(result.holders, runs)
  claim every name: Text {
    result.holders.has(name) == runs.any(run => run.events.has(name))
  }

  RunIndex { holders: holders_in(runs), patterns: patterns.by_sort(runs) }
}

// A model owns both parts, and lends them as one for a check.
pub type GoodRuns { pub readonly runs: [Trace], pub readonly index: read RunIndex }
  claim are_holders_in(@index.holders, @runs)

pub fn GoodRuns.new(runs: [Trace], index: RunIndex) -> GoodRuns {
  proved require are_holders_in(index.holders, runs)

  GoodRuns { runs, index }
}

pub fn RunIndex.patterns_of(self, sort: Str) -> read Patterns {
  from self

  @patterns.get(sort) else panic("only a sort that good runs had has habits")
}

// Returns the holders among a sort's patterns, or with no sort, among the runs.
pub fn RunIndex.holders_for(self, sort: Str?) -> read Holders {
  from self

  if sort is some(named_sort) { @patterns_of(named_sort).holders } else { @holders }
}
