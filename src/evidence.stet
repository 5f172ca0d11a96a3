// Counts the runs that speak for and against each rule of one kind.

import ./rules { Kind, Rule }
import ./traces { Ending, Trace }

// `support` counts the good runs that triggered a rule and kept it, and `exceptions` those that
// broke it.
pub data Evidence { support: Int = 0, exceptions: Int = 0 }

fn Evidence.plus(self, other: Evidence) -> Evidence {
  Evidence { support: @support + other.support, exceptions: @exceptions + other.exceptions }
}

fn Evidence.minus(self, other: Evidence) -> Evidence {
  Evidence { support: @support - other.support, exceptions: @exceptions - other.exceptions }
}

// The evidence for every pair of names, which are known by their numbers.
//
// Most runs lack most events. So each event is first tallied as if the other were missing, and a
// run only has to correct that for the pairs that it has both of.
pub type Tallies {
  kind: Kind,
  first_alone: List<Evidence>,
  second_alone: List<Evidence>,
  corrections: List<List<Evidence>>,
}

// The positions of the events that one run has, by their names' numbers.
type Sightings = Map<Int, [Int]>

// A name's number is its position in `names`.
pub fn tally(kind: Kind, names: Set<Text>, runs: [Trace]) -> Tallies {
  zeros = List.filled(names.size, Evidence {})
  var tallies = Tallies {
    kind,
    first_alone: zeros,
    second_alone: zeros,
    corrections: List.filled(names.size, zeros),
  }

  for run in runs { tallies.add(sightings_in(run, names), run.ending) }

  tallies
}

pub fn Tallies.evidence(self, first: Int, second: Int) -> Evidence {
  @first_alone[first].plus(@second_alone[second]).plus(@corrections[first][second])
}

fn sightings_in(run: Trace, names: Set<Text>) -> Sightings {
  var sightings = Sightings()
  for name, positions in run.positions {
    if names.position(name) is some(number) { sightings[number] = positions }
  }

  sightings
}

fn Tallies.add(edit self, sightings: Sightings, ending: Ending) {
  for number, positions in sightings {
    @first_alone[number] = @first_alone[number].plus(weigh(@kind, positions, [], ending))
    @second_alone[number] = @second_alone[number].plus(weigh(@kind, [], positions, ending))
    correct(edit @corrections[number], @kind, positions, sightings, ending)
  }
}

fn correct(edit row: [Evidence], kind: Kind, firsts: [Int], sightings: Sightings, ending: Ending) {
  first_alone = weigh(kind, firsts, [], ending)
  for second, seconds in sightings {
    assumed = first_alone.plus(weigh(kind, [], seconds, ending))
    row[second] = row[second].plus(weigh(kind, firsts, seconds, ending).minus(assumed))
  }
}

// Returns the evidence that one run gives.
fn weigh(kind: Kind, firsts: [Int], seconds: [Int], ending: Ending) -> Evidence {
  match kind.judge(firsts, seconds, ending) {
    :kept => Evidence { support: 1 }
    :broken(_) => Evidence { exceptions: 1 }
    :untested | :waiting => Evidence {}
  }
}
