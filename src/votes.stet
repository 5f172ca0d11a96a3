// Counts the runs that speak for and against each rule about objects. A run gets one vote on a
// rule, however many objects it has, so that one busy run can't outvote the rest.

part of evidence

// A name's number is its position in `names`.
pub fn tally_objects(kind: Kind, sort: Str, names: Set<Text>, runs: [Trace]) -> Tallies {
  proved require kind is not :happens

  claim result.kind == kind and result.has_size(names.size)
  claim result.are_for(sort, names, runs)

  var tallies = Tallies.empty(kind, names.size)
  for done, run in runs {
    invariant tallies.kind == kind and tallies.are_for(sort, names, runs[..done])

    objects = run.objects_of(sort)

    // A run only takes time for the names that it has, so it numbers those by itself.
    own_names = Set.of(objects.holders.keys().filter(name => names.has(name)))
    votes = votes_of(kind, own_names, objects)
    spec before = tallies
    tallies.add_votes(votes, own_names, names)
    proof one_more_ballot(before, tallies, votes, own_names, names, sort, runs, done)
  }

  tallies
}

// Tallies one run's histories as if they were runs, and turns each count into that run's vote.
fn votes_of(kind: Kind, names: Set<Text>, objects: Objects) -> Tallies {
  proved require kind is not :happens

  claim result.kind == kind and result.are_ballots(names, objects.histories)

  found = tally(kind, names, objects.histories)
  holders = names.keys().map(name => objects.holders_of(name).size)
  first_alone =
    List.filled_by(names.size, first => vote(kind, found.first_alone[first], holders[first]))
  second_alone = found.second_alone.map(alone => vote(kind, alone, 0))
  corrections = List.filled_by(names.size, first => List.filled_by(names.size, second => {
    assumed = first_alone[first].plus(second_alone[second])
    vote(kind, found.evidence(first, second), holders[first]).minus(assumed)
  }))

  votes = Tallies { kind, first_alone, second_alone, corrections }
  proof votes_are_ballots(votes, found, names, objects.histories, holders)
  votes
}

// Returns a run's evidence, given that of its histories and how many have the rule's first event.
fn vote(kind: Kind, histories: Evidence, with_first: Int) -> Evidence {
  claim exact(result) == voted(kind, exact(histories), with_first)

  if histories.exceptions > 0 { return Evidence { exceptions: 1 } }

  // A history that has the trigger, and neither keeps the rule nor breaks it, is waiting.
  is_waiting = kind is :followed_by | :alternates | :excludes and histories.support < with_first
  Evidence { support: Int(histories.support > 0 and not is_waiting) }
}

fn Tallies.add_votes(edit self, votes: Tallies, own_names: Set<Text>, names: Set<Text>) {
  proved require @has_size(names.size), votes.has_size(own_names.size)

  claim @kind == old @kind and @gained(old self, votes, own_names, names)

  numbers = own_names.keys().map(name => names.position(name) else panic("it's one of the names"))
  add_each(edit @first_alone, votes.first_alone, numbers)
  add_each(edit @second_alone, votes.second_alone, numbers)
  for own, number in numbers {
    invariant every done in 0..own {
      is_added(
        @corrections[numbers[done]],
        (old @corrections)[numbers[done]],
        votes.corrections[done],
        numbers,
      )
    }

    invariant every other in 0..names.size {
      numbers[..own].has(other) or @corrections[other] == (old @corrections)[other]
    }

    add_each(edit @corrections[number], votes.corrections[own], numbers)
  }

  proof votes_are_gained(old self, self, votes, own_names, names, numbers)
}

fn add_each(edit totals: [Evidence], votes: [Evidence], numbers: [Int]) {
  proved require are_distinct(numbers), votes.size == numbers.size
  proved require every number in numbers { 0 <= number < totals.size }

  claim is_added(totals, old totals, votes, numbers)

  for own, number in numbers { totals[number] = totals[number].plus(votes[own]) }
}
