// Chooses a good run to show beside a broken rule.

part object_contrasts

import ./mining { Habit }
import ./name_indexes { Holders, are_holders_in, is_holder, lookup }
import ./patterns { Patterns, Place }
import ./rules { Rule, first_after }
import ./traces { Ending, Objects, Trace }
import ./wording

// A good run that triggered a rule and kept it.
pub data Contrast {
  // Where the run is in the model's `good_runs`.
  index: Int,
  label: Text,

  // The events in that run that show the rule being kept, in ascending order.
  positions: List<Int>,

  // Those events in brackets, with a few on each side.
  excerpt: Text,

  // For a rule about objects, the one that kept it. The excerpt shows only that one's history.
  id: Text? = none,
}

pub spec fn Contrast.shows(self, rule: Rule, good_runs: [Trace]) -> Bool {
  0 <= @index < good_runs.size
    and rule.is_supported_by(good_runs[@index])
    and @label == good_runs[@index].label
    and if rule.sort is some(sort) {
      @shows_one_of(rule, good_runs[@index].objects_of(sort))
    } else {
      @id is none and are_witnesses(@positions, rule, good_runs[@index])
    }
}

// Whether the object that's named keeps the rule, and the marked events are its own and show that.
spec fn Contrast.shows_one_of(self, rule: Rule, objects: Objects) -> Bool {
  any number, history in objects.histories {
    @id == history.label and rule.is_supported_along(history) and any marks: List<Int> {
      are_witnesses(marks, rule, history)
        and marks.size == @positions.size
        and every turn, mark in marks { objects.places[number].get(mark) == @positions[turn] }
    }
  }
}

// Whether the events at these positions show the rule being kept.
pub spec fn are_witnesses(marks: [Int], rule: Rule, good: Trace) -> Bool {
  end = good.events.size
  match rule.kind {
    // A first, and the next second after it.
    :precedes | :followed_by | :alternates => marks is [first, second]
      and first < second
      and good.has_at(rule.first, first)
      and good.has_at(rule.second, second)
      and good.lacks(rule.second, first + 1, second)

    // The trigger, in a run that's without the other event.
    :excludes =>
      marks is [first] and good.has_at(rule.first, first) and good.lacks(rule.second, 0, end)

    // The one time that the event happened.
    :never_followed_by if rule.first == rule.second => marks is [only]
      and good.has_at(rule.first, only)
      and good.lacks(rule.first, 0, only)
      and good.lacks(rule.first, only + 1, end)

    // The last second, which came before the earliest first.
    :never_followed_by => marks is [second, first]
      and second < first
      and good.has_at(rule.second, second)
      and good.has_at(rule.first, first)
      and good.lacks(rule.second, second + 1, end)
      and good.lacks(rule.first, 0, first)

    // The first time that the event happened.
    :happens =>
      marks is [first] and good.has_at(rule.first, first) and good.lacks(rule.first, 0, first)
  }
}

// Something that a run or a history has to have, to support a rule. Many rules have the same need,
// so they can share the work of finding those that meet it.
pub data Need { name: Str, is_complete: Bool }

pub fn Need.of(rule: Rule, holders: Holders) -> Need {
  from rule

  claim every good: Trace {
    if rule.is_supported_along(good) { good.events.has(result.name) and result.allows(good.ending) }
  }

  (rarer, _) = needed_events(rule, holders)
  Need { name: rarer, is_complete: rule.kind is :excludes | :happens }
}

// Returns the events that a run has to have to support the rule, with the rarer first. They may be
// the same one.
fn needed_events(rule: Rule, holders: Holders) -> (Str, Str) {
  from rule

  claim every good: Trace {
    if rule.is_supported_along(good) { good.events.has(result.0) and good.events.has(result.1) }
  }

  (first, second) = (rule.first[..], rule.second[..])
  if rule.kind is :excludes | :happens { return (first, first) }
  if lookup(holders, first).size <= lookup(holders, second).size {
    (first, second)
  } else {
    (second, first)
  }
}

fn Need.allows(self, ending: Ending) -> Bool { ending is :complete or not @is_complete }

// For each need, the good runs or the patterns that meet it, starting with the closest to a trace.
pub type Candidates = Map<Need, List<Int>>

pub fn by_likeness(needs: [Need], good_runs: [Trace], holders: Holders, run: Trace) -> Candidates {
  from needs

  proved require are_holders_in(holders, good_runs)

  claim every need in needs {
    result.get(need) is some(indexes) and need.is_met_only_by(indexes, good_runs)
  }

  distances = good_runs.map(good => distance(good, run))
  endings = good_runs.map(good => good.ending)
  var candidates = Candidates()
  for done, need in needs {
    invariant every earlier in needs[..done] { candidates.has(earlier) }
    invariant every known, indexes in candidates { known.is_met_only_by(indexes, good_runs) }

    if candidates.has(need) { continue }
    candidates[need] = need.closest_first(holders, endings, index => distances[index])
  }

  candidates
}

pub spec fn Need.is_met_only_by(self, indexes: [Int], good_runs: [Trace]) -> Bool {
  every index, good in good_runs {
    if good.events.has(@name) and @allows(good.ending) { indexes.has(index) }
  }
}

// Returns the runs or the patterns that meet the need, by their distance and then by number.
fn Need.closest_first(
  self,
  holders: Holders,
  endings: [Ending],
  distance_of: fn(Int) -> Int,
) -> List<Int> {
  claim every number in lookup(holders, @name) {
    if @allows(endings[number]) { result.has(number) }
  }

  var numbers = lookup(holders, @name).filter(number => @allows(endings[number]))
  numbers.sort_by_int(distance_of)
  numbers
}

// How many events would have to be added or removed to give two runs the same ones, in any order.
fn distance(good: Trace, run: Trace) -> Int {
  var shared = 0
  for name, positions in good.positions {
    shared += min(positions.size, run.positions_of(name).size)
  }

  good.named.size + run.named.size - 2 * shared
}

// Returns the first of the rule's candidates that supports it.
pub fn choose(rule: Rule, good_runs: [Trace], holders: Holders, by_need: Candidates) -> Contrast {
  proved require rule.sort is none, are_holders_in(holders, good_runs)
  proved require any good in good_runs { rule.is_supported_by(good) }
  proved require by_need.get(Need.of(rule, holders)) is some(indexes)
    and Need.of(rule, holders).is_met_only_by(indexes, good_runs)

  claim result.shows(rule, good_runs)

  candidates = by_need[Need.of(rule, holders)]

  // Most of the candidates may lack the rule's other event, and it's quicker to ask the index.
  with_other = lookup(holders, needed_events(rule, holders).1)

  // No claim needs this, but it shows that the narrowed search still has a run to find.
  prove any index in candidates {
    0 <= index < good_runs.size and with_other.has(index) and rule.is_supported_by(good_runs[index])
  }

  index = candidates.first_where(index => {
    is_holder(index, with_other) and rule.verdict(good_runs[index]) is :kept
  }) else panic("every habit is supported by a good run")

  good = good_runs[index]
  positions = witnesses(rule, good)
  Contrast { index, label: good.label, positions, excerpt: wording.excerpt(good, positions) }
}

// Returns the events that show a rule being kept, in a run or a history that supports it.
fn witnesses(rule: Rule, good: Trace) -> List<Int> {
  proved require rule.is_supported_along(good)

  claim never panics
  claim are_witnesses(result, rule, good)

  proof rules.positions_decide(
    rule,
    good,
    good.positions_of(rule.first),
    good.positions_of(rule.second),
  )
  proof traces.positions_ascend(good.positions_of(rule.first), good.events, rule.first)
  proof traces.positions_ascend(good.positions_of(rule.second), good.events, rule.second)
  first = good.positions_of(rule.first)[0]
  seconds = good.positions_of(rule.second)
  match rule.kind {
    :precedes | :followed_by | :alternates => {
      [first, first_after(seconds, first) else panic("the run keeps the rule")]
    }
    :never_followed_by if rule.first != rule.second => [seconds[seconds.size - 1], first]
    :never_followed_by | :excludes | :happens => [first]
  }
}
