// Counts the runs that speak for and against each rule of one kind.

part votes, proofs/ballots, proofs/tallies

import ./name_indexes
import ./rules { Kind, Rule }
import ./traces { Ending, Objects, Trace }

// `support` counts the good runs that triggered a rule and kept it, and `exceptions` those that
// broke it.
pub data Evidence { support: Int = 0, exceptions: Int = 0 }

// Whether this evidence gives better odds that the next good run keeps its rule. Those are
// (support + 1) to (exceptions + 1), by Laplace's rule of succession. So of two strict rules the
// one with more support wins, and 99 runs out of 100 outweigh 2 out of 2.
pub fn Evidence.outweighs(self, other: Evidence) -> Bool {
  claim if @exceptions == other.exceptions and @exceptions >= 0 {
    result == (@support > other.support)
  }

  claim if @support == other.support and @support >= 0 {
    result == (@exceptions < other.exceptions)
  }

  (i128(@support) + 1) * (i128(other.exceptions) + 1)
    > (i128(other.support) + 1) * (i128(@exceptions) + 1)
}

// Sorting by `outweighs` is valid, because it's a consistent order.
pub proof fn weights_are_ordered(a: Evidence, b: Evidence, c: Evidence) {
  require a.exceptions >= 0, b.exceptions >= 0, c.exceptions >= 0

  claim not (a.outweighs(b) and b.outweighs(a))
  claim if a.outweighs(c) { a.outweighs(b) or b.outweighs(c) }
}

// Whether this is the true evidence for a rule.
pub spec fn Evidence.is_for(self, rule: Rule, runs: [Trace]) -> Bool {
  @support == runs.count(run => rule.is_supported_by(run))
    and @exceptions == runs.count(run => not rule.holds_in(run))
}

fn Evidence.plus(self, other: Evidence) -> Evidence {
  Evidence { support: @support + other.support, exceptions: @exceptions + other.exceptions }
}

fn Evidence.minus(self, other: Evidence) -> Evidence {
  Evidence { support: @support - other.support, exceptions: @exceptions - other.exceptions }
}

// Returns the evidence that each of these events happens in every run, or to every object of a
// sort.
pub fn of_happening(sort: Str?, names: Set<Text>, runs: [Trace]) -> List<Evidence> {
  claim result.size == names.size
  claim every number, found in result {
    found.is_for(rule_at(:happens, sort, names, number, number), runs)
  } by {
    happening_counts(rule_at(:happens, sort, names, number, number), runs)
  }

  var supports = List.filled(names.size, 0)
  for done, run in runs {
    invariant every number in 0..names.size {
      supports[number] == complete_runs_with(names.key_at(number), sort, runs[..done])
    }

    if run.ending is :cut_short { continue }
    present = run.name_index_of(sort)
    for name, _ in present {
      invariant every number in 0..names.size {
        known = names.key_at(number)
        supports[number]
          == complete_runs_with(known, sort, runs[..done])
            + Int(is_throughout(known, sort, run) and not _rest.has(known))
      }

      if names.position(name) is some(number) and all_have(name, sort, run) {
        supports[number] += 1
      }
    }
  }

  tested = runs.count(run => run.ending is :complete and has_sort(run, sort))
  supports.map(support => Evidence { support, exceptions: tested - support })
}

// Whether all of the run's objects of this sort have the name. With no sort, none can lack it.
fn all_have(name: Str, sort: Str?, run: Trace) -> Bool {
  objects = run.objects_of(sort else return true)
  objects.holders_of(name).size == objects.histories.size
}

fn has_sort(run: Trace, sort: Str?) -> Bool {
  not run.objects_of(sort else return true).histories.is_empty()
}

// The evidence for every pair of names, which are known by their numbers.
//
// Most runs lack most events. So each event is first tallied as if the other were missing, and a
// run only has to correct that for the pairs that it has both of.
pub type Tallies {
  pub readonly kind: Kind,
  first_alone: List<Evidence>,
  second_alone: List<Evidence>,
  corrections: List<List<Evidence>>,
}

// The positions of the events that one run has, by their names' numbers.
type Sightings = Map<Int, [Int]>

// A name's number is its position in `names`.
pub fn tally(kind: Kind, names: Set<Text>, runs: [Trace]) -> Tallies {
  proved require kind is not :happens

  claim result.kind == kind and result.has_size(names.size)
  claim result.are_for(none, names, runs) and result.are_alone_for(names, runs, runs.size)

  var tallies = Tallies.empty(kind, names.size)
  for done, run in runs {
    // The tallies are a true count of the runs so far.
    invariant tallies.are_for(none, names, runs[..done])

    sightings = sightings_in(run, names)
    spec before = tallies
    tallies.add(sightings, run.ending)
    proof one_more_run(before, tallies, names, runs, done, sightings)
    proof one_more_alone(before, tallies, names, runs, done, sightings)
  }

  tallies
}

fn Tallies.empty(kind: Kind, size: Int) -> Tallies {
  zeros = List.filled(size, Evidence {})
  Tallies { kind, first_alone: zeros, second_alone: zeros, corrections: List.filled(size, zeros) }
}

pub fn Tallies.evidence(self, first: Int, second: Int) -> Evidence {
  @first_alone[first].plus(@second_alone[second]).plus(@corrections[first][second])
}

fn sightings_in(run: Trace, names: Set<Text>) -> Sightings {
  claim are_sightings(result, run, names)

  var sightings = Sightings()
  for name, positions in run.positions {
    invariant every number in 0..names.size {
      known = names.key_at(number)
      seen(sightings, number) == if _rest.has(known) { [] } else { run.positions_of(known) }
    }

    if names.position(name) is some(number) { sightings[number] = positions }
  }

  sightings
}

fn Tallies.add(edit self, sightings: Sightings, ending: Ending) {
  spec size = (old @first_alone).size
  proved require @has_size(size), @kind is not :happens

  claim @kind == old @kind and @has_size(size)
  claim @grew_by(old self, sightings, ending) and @grew_alone_by(old self, sightings, ending)

  for number, positions in sightings {
    invariant @kind == old @kind and @has_size(size)
    invariant every first in 0..size {
      is_done = sightings.has(first) and not _rest.has(first)
      firsts = if is_done { seen(sightings, first) } else { [] }
      exact(@first_alone[first])
          == exact(old @first_alone[first]).plus(weight(@kind, firsts, [], ending))
        and exact(@second_alone[first])
          == exact(old @second_alone[first]).plus(weight(@kind, [], firsts, ending))
    }

    invariant every first in 0..size {
      if sightings.has(first) and not _rest.has(first) {
        is_corrected(
          @corrections[first],
          old @corrections[first],
          @kind,
          seen(sightings, first),
          sightings,
          ending,
        )
      } else {
        @corrections[first] == old @corrections[first]
      }
    }

    @first_alone[number] = @first_alone[number].plus(weigh(@kind, positions, [], ending))
    @second_alone[number] = @second_alone[number].plus(weigh(@kind, [], positions, ending))
    correct(edit @corrections[number], @kind, positions, sightings, ending)
  }
}

fn correct(edit row: [Evidence], kind: Kind, firsts: [Int], sightings: Sightings, ending: Ending) {
  proved require kind is not :happens

  claim is_corrected(row, old row, kind, firsts, sightings, ending)

  first_alone = weigh(kind, firsts, [], ending)
  for second, seconds in sightings {
    invariant every other in 0..row.size {
      if sightings.has(other) and not _rest.has(other) {
        exact(row[other])
          == exact((old row)[other]).plus(correction(kind, firsts, seen(sightings, other), ending))
      } else {
        row[other] == (old row)[other]
      }
    }

    assumed = first_alone.plus(weigh(kind, [], seconds, ending))
    row[second] = row[second].plus(weigh(kind, firsts, seconds, ending).minus(assumed))
  }
}

// Returns the evidence that one run gives.
inline fn weigh(kind: Kind, firsts: [Int], seconds: [Int], ending: Ending) -> Evidence {
  proved require kind is not :happens

  claim exact(result) == weight(kind, firsts, seconds, ending)

  match kind.judge(firsts, seconds, ending) {
    :kept => Evidence { support: 1 }
    :broken(_) => Evidence { exceptions: 1 }
    :untested | :waiting => Evidence {}
  }
}
