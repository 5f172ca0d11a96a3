// Shows that the tallies add up to a plain count of the runs.

part of evidence

// Evidence with no limit on its numbers.
spec data Counts { support: Int, exceptions: Int }

spec fn exact(evidence: Evidence) -> Counts {
  Counts { support: evidence.support, exceptions: evidence.exceptions }
}

spec fn Counts.plus(self, other: Counts) -> Counts {
  Counts { support: @support + other.support, exceptions: @exceptions + other.exceptions }
}

spec fn Counts.minus(self, other: Counts) -> Counts {
  Counts { support: @support - other.support, exceptions: @exceptions - other.exceptions }
}

spec fn weight(kind: Kind, firsts: [Int], seconds: [Int], ending: Ending) -> Counts {
  opaque

  claim if kind is not :happens and firsts.size == 0 and seconds.size == 0 {
    result.support == 0 and result.exceptions == 0
  }

  Counts {
    support: Int(kind.is_supported_at(firsts, seconds, ending)),
    exceptions: Int(not kind.fits(firsts, seconds, ending)),
  }
}

spec fn correction(kind: Kind, firsts: [Int], seconds: [Int], ending: Ending) -> Counts {
  weight(kind, firsts, seconds, ending)
    .minus(weight(kind, firsts, [], ending))
    .minus(weight(kind, [], seconds, ending))
}

spec fn seen(sightings: Sightings, number: Int) -> [Int] {
  if sightings.get(number) is some(positions) { positions } else { [] }
}

spec fn are_sightings(sightings: Sightings, run: Trace, names: Set<Text>) -> Bool {
  every number in 0..names.size {
    seen(sightings, number) == run.positions_of(names.key_at(number))
  }
}

spec fn is_corrected(
  row: [Evidence],
  before: [Evidence],
  kind: Kind,
  firsts: [Int],
  sightings: Sightings,
  ending: Ending,
) -> Bool {
  row.size == before.size and every second in 0..row.size {
    exact(row[second])
      == exact(before[second]).plus(correction(kind, firsts, seen(sightings, second), ending))
  }
}

pub spec fn Tallies.has_size(self, size: Int) -> Bool {
  @first_alone.size == size
    and @second_alone.size == size
    and @corrections.size == size
    and every row in @corrections { row.size == size }
}

spec fn Tallies.total(self, first: Int, second: Int) -> Counts {
  require @has_size(@first_alone.size),
    0 <= first < @first_alone.size,
    0 <= second < @first_alone.size

  exact(@first_alone[first])
    .plus(exact(@second_alone[second]))
    .plus(exact(@corrections[first][second]))
}

spec fn Tallies.grew_by(self, before: Tallies, sightings: Sightings, ending: Ending) -> Bool {
  size = @first_alone.size
  @has_size(size) and before.has_size(size) and every first in 0..size {
    every second in 0..size {
      @total(first, second) == before.total(first, second)
        .plus(weight(@kind, seen(sightings, first), seen(sightings, second), ending))
    }
  }
}

spec fn counted(rule: Rule, runs: [Trace]) -> Counts {
  Counts {
    support: runs.count(run => rule.is_supported_by(run)),
    exceptions: runs.count(run => not rule.holds_in(run)),
  }
}

pub spec fn rule_at(kind: Kind, sort: Str?, names: Set<Text>, first: Int, second: Int) -> Rule {
  require 0 <= first < names.size, 0 <= second < names.size

  Rule { kind, first: names.key_at(first), second: names.key_at(second), sort }
}

pub spec fn Tallies.are_for(self, sort: Str?, names: Set<Text>, runs: [Trace]) -> Bool {
  @has_size(names.size) and every first in 0..names.size {
    every second in 0..names.size {
      @total(first, second) == counted(rule_at(@kind, sort, names, first, second), runs)
    }
  }
}

proof fn one_more_run(
  before: Tallies,
  after: Tallies,
  names: Set<Text>,
  runs: [Trace],
  done: Int,
  sightings: Sightings,
) {
  require 0 <= done < runs.size,
    before.are_for(none, names, runs[..done]),
    after.kind == before.kind
  require are_sightings(sightings, runs[done], names),
    after.grew_by(before, sightings, runs[done].ending)

  claim after.are_for(none, names, runs[..done + 1])

  prove every first in 0..names.size {
    every second in 0..names.size {
      after.total(first, second)
        == counted(rule_at(after.kind, none, names, first, second), runs[..done + 1])
    }
  } by {
    one_more_count(
      rule_at(after.kind, none, names, first, second),
      runs,
      done,
      seen(sightings, first),
      seen(sightings, second),
    )
  }
}

proof fn one_more_count(rule: Rule, runs: [Trace], done: Int, firsts: [Int], seconds: [Int]) {
  require 0 <= done < runs.size, rule.sort is none
  require firsts == runs[done].positions_of(rule.first),
    seconds == runs[done].positions_of(rule.second)

  claim counted(rule, runs[..done + 1])
    == counted(rule, runs[..done]).plus(weight(rule.kind, firsts, seconds, runs[done].ending))

  rules.positions_decide(rule, runs[done], firsts, seconds)
}

spec fn is_throughout(name: Str, sort: Str?, run: Trace) -> Bool {
  run.name_index_of(sort).has(name) and all_have(name, sort, run)
}

spec fn complete_runs_with(name: Str, sort: Str?, runs: [Trace]) -> Int {
  runs.count(run => run.ending is :complete and is_throughout(name, sort, run))
}

proof fn happening_counts(rule: Rule, runs: [Trace]) {
  require rule.kind is :happens

  spec support = complete_runs_with(rule.first, rule.sort, runs)
  spec tested = runs.count(run => run.ending is :complete and has_sort(run, rule.sort))

  claim counted(rule, runs) == Counts { support, exceptions: tested - support }

  prove every run in runs {
    is_tested = run.ending is :complete and has_sort(run, rule.sort)
    is_kept = run.ending is :complete and is_throughout(rule.first, rule.sort, run)
    rule.is_supported_by(run) == is_kept
      and rule.holds_in(run) == (is_kept or not is_tested)
      and (is_tested or not is_kept)
  } by {
    happening_in(rule, run)
  }
}

proof fn happening_in(rule: Rule, run: Trace) {
  require rule.kind is :happens

  spec is_tested = run.ending is :complete and has_sort(run, rule.sort)
  spec is_kept = run.ending is :complete and is_throughout(rule.first, rule.sort, run)

  claim rule.is_supported_by(run) == is_kept
  claim rule.holds_in(run) == (is_kept or not is_tested)
  claim is_tested or not is_kept

  if rule.sort is some(sort) {
    prove all_have(rule.first, sort, run)
      == every history in run.histories(sort) { history.events.has(rule.first) }
  }
}
