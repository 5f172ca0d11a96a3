// Shows that the votes add up to a plain count of the runs that keep and break each object rule.

part of evidence

spec fn lack(runs: [Trace], name: Str) -> Bool {
  every run in runs { not run.events.has(name) }
}

// Whether each name's tallies alone are the evidence, in the runs before the end, for its rules
// with any event that no run has.
pub spec fn Tallies.are_alone_for(self, names: Set<Text>, runs: [Trace], end: Int) -> Bool {
  0 <= end <= runs.size and @has_size(names.size) and every number in 0..names.size {
    every absent: Text {
      name = names.key_at(number)
      if lack(runs, absent) {
        exact(@first_alone[number])
            == counted(Rule { kind: @kind, first: name, second: absent }, runs[..end])
          and exact(@second_alone[number])
            == counted(Rule { kind: @kind, first: absent, second: name }, runs[..end])
      }
    }
  }
}

spec fn Tallies.grew_alone_by(self, before: Tallies, sightings: Sightings, ending: Ending) -> Bool {
  size = @first_alone.size
  @has_size(size) and before.has_size(size) and every number in 0..size {
    positions = seen(sightings, number)
    exact(@first_alone[number])
        == exact(before.first_alone[number]).plus(weight(@kind, positions, [], ending))
      and exact(@second_alone[number])
        == exact(before.second_alone[number]).plus(weight(@kind, [], positions, ending))
  }
}

proof fn one_more_alone(
  before: Tallies,
  after: Tallies,
  names: Set<Text>,
  runs: [Trace],
  done: Int,
  sightings: Sightings,
) {
  require 0 <= done < runs.size, before.are_alone_for(names, runs, done), after.kind == before.kind
  require are_sightings(sightings, runs[done], names),
    after.grew_alone_by(before, sightings, runs[done].ending)

  claim after.are_alone_for(names, runs, done + 1)

  prove every number in 0..names.size {
    every absent: Text {
      if lack(runs, absent) {
        exact(after.first_alone[number]) == counted(
          Rule { kind: after.kind, first: names.key_at(number), second: absent },
          runs[..done + 1],
        )
          and exact(after.second_alone[number]) == counted(
            Rule { kind: after.kind, first: absent, second: names.key_at(number) },
            runs[..done + 1],
          )
      }
    }
  } by {
    one_more_count(
      Rule { kind: after.kind, first: names.key_at(number), second: absent },
      runs,
      done,
      seen(sightings, number),
      [],
    )
    one_more_count(
      Rule { kind: after.kind, first: absent, second: names.key_at(number) },
      runs,
      done,
      [],
      seen(sightings, number),
    )
  }
}

// The evidence that a run with these histories gives.
spec fn ballot(kind: Kind, first: Str, second: Str, histories: [Trace]) -> Counts {
  opaque
  rule = Rule { kind, first, second }
  is_broken = any history in histories { not rule.holds_along(history) }
  is_triggered = any history in histories { rule.is_triggered_along(history) }
  is_waiting = any history in histories {
    rule.is_triggered_along(history) and not rule.is_supported_along(history)
  }

  Counts {
    support: Int(is_triggered and not is_broken and not is_waiting),
    exceptions: Int(is_broken),
  }
}

spec fn voted(kind: Kind, histories: Counts, with_first: Int) -> Counts {
  if histories.exceptions > 0 { return Counts { support: 0, exceptions: 1 } }
  is_waiting = kind is :followed_by | :alternates | :excludes and histories.support < with_first
  Counts { support: Int(histories.support > 0 and not is_waiting), exceptions: 0 }
}

proof fn vote_is_ballot(kind: Kind, first: Str, second: Str, histories: [Trace]) {
  require kind is not :happens

  spec rule = Rule { kind, first, second }
  spec with_first = name_indexes.count_having(first, histories)

  claim voted(kind, counted(rule, histories), with_first) == ballot(kind, first, second, histories)

  // These two kinds never leave a history waiting.
  if kind is :precedes | :never_followed_by {
    prove every history in histories {
      rule.holds_along(history) == rule.holds_for(history.events, :complete)
    }
  }
}

// Whether these are a run's ballots, for each pair of the names and for each with an absent event.
spec fn Tallies.are_ballots(self, names: Set<Text>, histories: [Trace]) -> Bool {
  @has_size(names.size)
    and (every first in 0..names.size {
      every second in 0..names.size {
        @total(first, second) == ballot(@kind, names.key_at(first), names.key_at(second), histories)
      }
    })
    and every number in 0..names.size {
      every absent: Text {
        if lack(histories, absent) {
          exact(@first_alone[number]) == ballot(@kind, names.key_at(number), absent, histories)
            and exact(@second_alone[number])
              == ballot(@kind, absent, names.key_at(number), histories)
        }
      }
    }
}

proof fn votes_are_ballots(
  votes: Tallies,
  found: Tallies,
  names: Set<Text>,
  histories: [Trace],
  holders: [Int],
) {
  spec kind = found.kind

  require kind is not :happens,
    votes.kind == kind,
    votes.has_size(names.size),
    holders.size == names.size
  require found.are_for(none, names, histories),
    found.are_alone_for(names, histories, histories.size)
  require every first in 0..names.size {
    holders[first] == name_indexes.count_having(names.key_at(first), histories)
      and exact(votes.first_alone[first])
        == voted(kind, exact(found.first_alone[first]), holders[first])
      and exact(votes.second_alone[first]) == voted(kind, exact(found.second_alone[first]), 0)
  }

  require every first in 0..names.size {
    every second in 0..names.size {
      votes.total(first, second) == voted(kind, found.total(first, second), holders[first])
    }
  }

  claim votes.are_ballots(names, histories)

  prove every number in 0..names.size {
    every absent: Text {
      if lack(histories, absent) {
        exact(votes.first_alone[number]) == ballot(kind, names.key_at(number), absent, histories)
          and exact(votes.second_alone[number])
            == ballot(kind, absent, names.key_at(number), histories)
      }
    }
  } by {
    // The absent event may be either of the rule's two.
    vote_is_ballot(kind, names.key_at(number), absent, histories)
    vote_is_ballot(kind, absent, names.key_at(number), histories)
  }
}

spec fn are_distinct(numbers: [Int]) -> Bool {
  every later in 0..numbers.size {
    every earlier in 0..later { numbers[earlier] != numbers[later] }
  }
}

// Whether each vote was added to the total that has its number, and the rest were left alone.
spec fn is_added(
  totals: [Evidence],
  before: [Evidence],
  votes: [Evidence],
  numbers: [Int],
) -> Bool {
  totals.size == before.size
    and votes.size == numbers.size
    and (every own, number in numbers {
      0 <= number < totals.size
        and exact(totals[number]) == exact(before[number]).plus(exact(votes[own]))
    })
    and every number in 0..totals.size { numbers.has(number) or totals[number] == before[number] }
}

// The evidence for two names, either of which may not be among the tallies' own.
spec fn Tallies.for_names(self, names: Set<Text>, first: Str, second: Str) -> Counts {
  require @has_size(names.size)

  match (names.position(first), names.position(second)) {
    (some(a), some(b)) => @total(a, b)
    (some(a), none) => exact(@first_alone[a])
    (none, some(b)) => exact(@second_alone[b])
    (none, none) => Counts { support: 0, exceptions: 0 }
  }
}

spec fn Tallies.gained(
  self,
  before: Tallies,
  votes: Tallies,
  own_names: Set<Text>,
  names: Set<Text>,
) -> Bool {
  @has_size(names.size)
    and before.has_size(names.size)
    and votes.has_size(own_names.size)
    and every first in 0..names.size {
      every second in 0..names.size {
        @total(first, second) == before.total(first, second)
          .plus(votes.for_names(own_names, names.key_at(first), names.key_at(second)))
      }
    }
}

proof fn votes_are_gained(
  before: Tallies,
  after: Tallies,
  votes: Tallies,
  own_names: Set<Text>,
  names: Set<Text>,
  numbers: [Int],
) {
  require before.has_size(names.size),
    after.has_size(names.size),
    votes.has_size(own_names.size),
    numbers.size == own_names.size
  require every own, number in numbers {
    0 <= number < names.size and names.key_at(number) == own_names.key_at(own)
  }

  require is_added(after.first_alone, before.first_alone, votes.first_alone, numbers)
  require is_added(after.second_alone, before.second_alone, votes.second_alone, numbers)
  require every own, number in numbers {
    is_added(after.corrections[number], before.corrections[number], votes.corrections[own], numbers)
  }

  require every number in 0..names.size {
    numbers.has(number) or after.corrections[number] == before.corrections[number]
  }

  claim after.gained(before, votes, own_names, names)
}

proof fn ballots_cover(
  votes: Tallies,
  names: Set<Text>,
  histories: [Trace],
  first: Str,
  second: Str,
) {
  require votes.kind is not :happens, votes.are_ballots(names, histories)
  require names.has(first) or lack(histories, first), names.has(second) or lack(histories, second)

  claim votes.for_names(names, first, second) == ballot(votes.kind, first, second, histories)
}

proof fn one_more_ballot(
  before: Tallies,
  after: Tallies,
  votes: Tallies,
  own_names: Set<Text>,
  names: Set<Text>,
  sort: Str,
  runs: [Trace],
  done: Int,
) {
  require 0 <= done < runs.size, before.are_for(sort, names, runs[..done])
  require after.kind is not :happens, before.kind == after.kind, votes.kind == after.kind
  require votes.are_ballots(own_names, runs[done].histories(sort)),
    after.gained(before, votes, own_names, names)
  require every name in names {
    own_names.has(name) == runs[done].objects_of(sort).holders.has(name)
  }

  claim after.are_for(sort, names, runs[..done + 1])

  prove every first in 0..names.size {
    every second in 0..names.size {
      after.total(first, second)
        == counted(rule_at(after.kind, sort, names, first, second), runs[..done + 1])
    }
  } by {
    ballots_cover(
      votes,
      own_names,
      runs[done].histories(sort),
      names.key_at(first),
      names.key_at(second),
    )
    ballot_is_counted(rule_at(after.kind, sort, names, first, second), sort, runs, done)
  }
}

proof fn ballot_is_counted(rule: Rule, sort: Str, runs: [Trace], done: Int) {
  require 0 <= done < runs.size, rule.sort == sort

  claim counted(rule, runs[..done + 1]) == counted(rule, runs[..done])
    .plus(ballot(rule.kind, rule.first, rule.second, runs[done].histories(sort)))

  bare = Rule { ..rule, sort: none }
  prove every history in runs[done].histories(sort) {
    bare.holds_along(history) == rule.holds_along(history)
      and bare.is_supported_along(history) == rule.is_supported_along(history)
  }
}
