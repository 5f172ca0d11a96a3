// How a trace fares against a rule about objects, each of whose histories is judged by itself.

part of rules

// An object whose history broke a rule. `number` is its place among those of its sort.
pub data Culprit {
  number: Int,

  // The breach, with its positions in the history, and again with those in the run.
  own_breach: Breach,
  breach: Breach,
}

fn Rule.verdict_for_each(self, sort: Str, run: Trace) -> Verdict {
  objects = run.objects_of(sort)
  verdicts = @concerned(objects).map(number => @verdict_along(objects.histories[number]))
  if verdicts.any(verdict => verdict is :broken(_)) {
    return :broken(@culprits(sort, run)[0].breach)
  }

  if verdicts.has(:waiting) { :waiting } else if verdicts.has(:kept) { :kept } else { :untested }
}

// Returns the objects that broke the rule, by the position of their breaches and then by number.
internal fn Rule.culprits(self, sort: Str, run: Trace) -> List<Culprit> {
  objects = run.objects_of(sort)
  found = @concerned(objects).filter_map(number => {
    :broken(own_breach) = @verdict_along(objects.histories[number]) else return none
    Culprit { number, own_breach, breach: own_breach.placed(objects.places[number], run) }
  })

  found.sorted_by(culprit => (culprit.breach.at, culprit.number))
}

// Returns the numbers of the objects that could test the rule or break it, once each. Skipping the
// rest keeps a rule about rare events cheap, however many objects there are.
fn Rule.concerned(self, objects: Objects) -> List<Int> {
  if @kind is :happens {
    return List.filled_by(objects.histories.size, number => number)
  }

  objects.holders_of(@first) + objects.holders_of(@second)
    .filter(number => { objects.histories[number].positions_of(@first).is_empty() })
}

// Turns a breach's positions in a history into those in its run.
fn Breach.placed(self, places: [Int], run: Trace) -> Breach {
  match @fault {
    :none_before | :none_after => Breach { at: places[@at], fault: @fault }
    :repeats(earlier) => Breach { at: places[@at], fault: :repeats(places[earlier]) }
    :comes_after(earlier) => Breach { at: places[@at], fault: :comes_after(places[earlier]) }
    :none_at_all => Breach { at: run.events.size, fault: :none_at_all }
  }
}
