// How a trace fares against a rule about objects, each of whose histories is judged by itself.

part of rules

// An object whose history broke a rule. `number` is its place among those of its sort.
pub data Culprit {
  number: Int,

  // The breach, with its positions in the history, and again with those in the run.
  own_breach: Breach,
  breach: Breach,
}

fn Rule.verdict_for_each(self, sort: Str, run: Trace) -> Verdict {
  proved require @sort == sort

  claim (result is :broken(_)) == not @holds_in(run)
  claim (result is :kept) == @is_supported_by(run)
  claim (result is :untested) == (@holds_in(run) and not @is_triggered_in(run))
  claim if result is :broken(breach) { breach.is_true_of(self, run) }

  objects = run.objects_of(sort)
  proof scopes.scopes_miss_nothing(self, objects.histories)
  testers = scope_of(@kind, :could_test).members(self, objects)
  verdicts = testers.map(number => @verdict_along(objects.histories[number]))
  if verdicts.any(verdict => verdict is :broken(_)) {
    return :broken(@culprits(sort, run, testers)[0].breach)
  }

  if verdicts.has(:waiting) { :waiting } else if verdicts.has(:kept) { :kept } else { :untested }
}

// Returns the objects that broke the rule, by the position of their breaches and then by number.
internal fn Rule.culprits(self, sort: Str, run: Trace, suspects: [Int]) -> List<Culprit> {
  proved require @sort == sort, are_suspects(suspects, self, run.histories(sort))

  claim are_culprits(result, self, run)

  objects = run.objects_of(sort)
  found = suspects.filter_map(number => {
    :broken(own_breach) = @verdict_along(objects.histories[number]) else return none
    Culprit { number, own_breach, breach: own_breach.placed(objects.places[number], run) }
  })

  found.sorted_by(culprit => (culprit.breach.at, culprit.number))
}

// Turns a breach's positions in a history into those in its run.
fn Breach.placed(self, places: [Int], run: Trace) -> Breach {
  claim @is_placed_as(result, places, run)

  match @fault {
    :none_before | :none_after => Breach { at: places[@at], fault: @fault }
    :repeats(earlier) => Breach { at: places[@at], fault: :repeats(places[earlier]) }
    :comes_after(earlier) => Breach { at: places[@at], fault: :comes_after(places[earlier]) }
    :none_at_all => Breach { at: run.events.size, fault: :none_at_all }
  }
}

// Whether these are the numbers of objects, and include each one that broke the rule.
pub spec fn are_suspects(numbers: [Int], rule: Rule, histories: [Trace]) -> Bool {
  (every number in numbers { 0 <= number < histories.size })
    and every number, history in histories { rule.holds_along(history) or numbers.has(number) }
}

// Whether these are just the objects that broke the rule.
pub spec fn are_culprits(culprits: [Culprit], rule: Rule, run: Trace) -> Bool {
  sort = rule.sort else return false
  (every culprit in culprits { culprit.is_true_of(rule, sort, run) })
    and every number, history in run.histories(sort) {
      rule.holds_along(history) or any culprit in culprits { culprit.number == number }
    }
}

pub spec fn Culprit.is_true_of(self, rule: Rule, sort: Str, run: Trace) -> Bool {
  0 <= @number < run.histories(sort).size
    and not rule.holds_along(run.histories(sort)[@number])
    and @breach.is_true_of_object(rule, run, sort, @number)
}

// An object in a trace that's cut short only breaks a rule that it would break however it went on.
pub proof fn blame_for_objects_is_final(rule: Rule, sort: Str, cut: Trace, longer: Trace) {
  require rule.sort == sort, cut.ending is :cut_short
  require cut.events.is_prefix_of(longer.events), cut.has_objects_as_in(longer)

  claim if not rule.holds_in(cut) { not rule.holds_in(longer) }

  prove every number, history in cut.histories(sort) {
    rule.holds_along(history) or not rule.holds_in(longer)
  } by {
    traces.histories_go_on(cut, longer, sort, number)
    if longer.histories(sort).first_where(later => history.events.is_prefix_of(later.events))
        is some(later) {
      blame_is_final(rule, history, later)
    }
  }
}
