// Indexes by event name, which say where a name occurs without reading every event.

import ./traces { Trace, ascends }

// For each name, some numbers in ascending order: its positions in one trace, or else its holders.
pub type NameIndex = Map<Text, List<Int>>

// Returns the numbers that are listed under a key, of which an unknown key has none.
internal fn lookup(lists: Map<Text, List<Int>>, key: Str) -> [Int] {
  if lists.get(key) is some(numbers) { numbers } else { [] }
}

// For each name, the numbers of the sequences of events that have it. Those may be good runs, the
// histories of one run's objects, or patterns.
pub type Holders = NameIndex

pub fn holders_in(sequences: [Trace]) -> Holders {
  claim every name: Text { are_holders(lookup(result, name), name, sequences) }
  claim every _, numbers in result { numbers.size > 0 }

  var holders = Holders()
  for number, sequence in sequences {
    invariant every name: Text {
      are_holders(lookup(holders, name), name, sequences[..number])
    }

    invariant every _, numbers in holders { numbers.size > 0 }

    spec before = holders
    for name, _ in sequence.positions {
      invariant every other: Text {
        is_done = sequence.positions.has(other) and not _rest.has(other)
        lookup(holders, other) == lookup(before, other) + if is_done { [number] } else { [] }
      }

      invariant every _, numbers in holders { numbers.size > 0 }

      holders.get_or_insert(name, []).push(number)
    }

    prove every name: Text {
      are_holders(lookup(holders, name), name, sequences[..number + 1])
    } by {
      one_more_holder(lookup(before, name), name, sequences, number)
    }
  }

  holders
}

// Searches a name's holders, which are in ascending order.
internal fn is_holder(number: Int, holders: [Int]) -> Bool {
  claim if ascends(holders) { result == holders.has(number) }

  holders.get(holders.partition_point(other => other < number)) == number
}

pub spec fn are_holders_in(holders: Holders, sequences: [Trace]) -> Bool {
  every name: Text { are_holders(lookup(holders, name), name, sequences) }
}

pub spec fn are_holders(numbers: [Int], name: Str, sequences: [Trace]) -> Bool {
  numbers.size == count_having(name, sequences)
    and ascends(numbers)
    and (every number in numbers {
      0 <= number < sequences.size and sequences[number].events.has(name)
    })
    and every number, sequence in sequences {
      if sequence.events.has(name) { numbers.has(number) }
    }
}

pub spec fn count_having(name: Str, sequences: [Trace]) -> Int {
  sequences.count(sequence => sequence.events.has(name))
}

proof fn one_more_holder(numbers: [Int], name: Str, sequences: [Trace], number: Int) {
  require 0 <= number < sequences.size, are_holders(numbers, name, sequences[..number])

  spec added = if sequences[number].positions.has(name) { [number] } else { [] }

  claim are_holders(numbers + added, name, sequences[..number + 1])
}
