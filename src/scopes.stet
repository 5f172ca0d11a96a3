// Says which objects are worth judging against a rule. Skipping the rest keeps a rule about rare
// events cheap, however many objects there are.

import ./rules { Kind, Rule }
import ./traces { Ending, Objects, Trace }

// Some of a run's objects, by which of a rule's two events they have.
pub type Scope =
  | no_object
  | with_first
  | with_second
  | with_either
  | with_both
  | with_second_or_two_firsts
  | every_object

// Which objects are wanted: those that could give any verdict but untested, or only those that
// could break the rule in a run with this ending.
pub type Question = could_test | could_break(Ending)

// In a run that's cut short, an object that's only waiting for an event has broken nothing.
pub table scope_of(kind: Kind, question: Question) -> Scope {
  :precedes          | _                        => :with_second
  :followed_by       | :could_break(:cut_short) => :no_object
  :followed_by       | _                        => :with_first
  :alternates        | :could_break(:cut_short) => :with_second_or_two_firsts
  :alternates        | _                        => :with_either
  :excludes          | :could_test              => :with_first
  :excludes          | _                        => :with_both
  :never_followed_by | _                        => :with_both
  :happens           | :could_break(:cut_short) => :no_object
  :happens           | _                        => :every_object
}

// Returns the numbers of the objects that are in the scope, once each.
pub fn Scope.members(self, rule: Rule, objects: Objects) -> List<Int> {
  claim @is_within(result, rule, objects.histories)

  match self {
    :no_object => []
    :with_first => copy objects.holders_of(rule.first)
    :with_second => copy objects.holders_of(rule.second)
    :with_either => objects.union_with_holders_of(rule.second, objects.holders_of(rule.first))
    :with_both => objects.holders_of_both(rule.first, rule.second)
    :with_second_or_two_firsts => {
      objects.union_with_holders_of(rule.second, repeaters_of(rule.first, objects))
    }
    :every_object => List.filled_by(objects.histories.size, number => number)
  }
}

// Whether it only takes a look at the rule's first event to see that the scope has no members.
pub fn Scope.is_plainly_empty(self, rule: Rule, objects: Objects) -> Bool {
  claim if result { @is_within([], rule, objects.histories) }

  self is :no_object
    or (self is :with_first | :with_both and objects.holders_of(rule.first).is_empty())
}

// Returns the numbers of the objects that have the event more than once.
pub fn repeaters_of(name: Str, objects: Objects) -> List<Int> {
  claim are_repeaters(result, name, objects.histories)

  objects.holders_of(name).filter(number => objects.histories[number].positions_of(name).size > 1)
}

// The table leaves out no object that the question is about.
pub proof fn scopes_miss_nothing(rule: Rule, histories: [Trace]) {
  claim every history in histories {
    scope_of(rule.kind, :could_test).includes(history, rule)
      or (rule.holds_along(history) and not rule.is_triggered_along(history))
  }

  claim every history in histories {
    scope_of(rule.kind, :could_break(history.ending)).includes(history, rule)
      or rule.holds_along(history)
  }
}

pub spec fn Scope.includes(self, history: Trace, rule: Rule) -> Bool {
  (firsts, seconds) =
    (history.positions_of(rule.first).size, history.positions_of(rule.second).size)
  match self {
    :no_object => false
    :with_first => firsts > 0
    :with_second => seconds > 0
    :with_either => firsts > 0 or seconds > 0
    :with_both => firsts > 0 and seconds > 0
    :with_second_or_two_firsts => seconds > 0 or firsts > 1
    :every_object => true
  }
}

// Whether these are the numbers of objects, and include each one that's in the scope.
pub spec fn Scope.is_within(self, numbers: [Int], rule: Rule, histories: [Trace]) -> Bool {
  (every number in numbers { 0 <= number < histories.size })
    and every number, history in histories {
      if @includes(history, rule) { numbers.has(number) }
    }
}

pub spec fn are_repeaters(numbers: [Int], name: Str, histories: [Trace]) -> Bool {
  (every number in numbers { 0 <= number < histories.size })
    and every number, history in histories {
      if history.positions_of(name).size > 1 { numbers.has(number) }
    }
}
