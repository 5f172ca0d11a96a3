// Searches the good runs, or their objects, for the closest one that keeps a broken rule.

import ./indexed_runs { GoodRuns }
import ./mining { Habit }
import ./name_indexes { Holders, are_holders_in, is_holder, lookup }
import ./patterns { Place }
import ./pools { Pool }
import ./rules { Rule }
import ./traces { Ending, Trace }

// For each habit, returns the run or the history that's most like the blamed one, of those that
// keep its rule in a run that supports it. Of those that tie, it's the first.
pub fn closest_to(blamed: Trace, sort: Str?, habits: [read Habit], good: GoodRuns) -> List<Place?> {
  proved require every habit in habits { habit.rule.sort == sort and is_backed(habit, good.runs) }

  claim result.size == habits.size
  claim every at, habit in habits { is_found(result[at], habit.rule, good.runs) }

  holders = good.index.holders_for(sort)
  by_need = List.filled_by(habits.size, at => at).group_by(at => Need.of(habits[at].rule, holders))
  pool = Pool.of(good, sort, blamed, by_need.map((need, _) => need.name))
  var found = List<Place?>.filled(habits.size, none)
  for need, alike in by_need {
    invariant found.size == habits.size
    invariant every at, habit in habits {
      _rest.has(Need.of(habit.rule, holders)) or is_found(found[at], habit.rule, good.runs)
    }

    candidates = need.closest_first(holders, pool)
    spec before = found
    for done, at in alike {
      invariant found.size == habits.size
      invariant every other, habit in habits {
        if alike[..done].has(other) or is_found(before[other], habit.rule, good.runs) {
          is_found(found[other], habit.rule, good.runs)
        }
      }

      found[at] = closest_keeper(habits[at], candidates, holders, pool, good.runs)
    }
  }

  found
}

// Something that a run or a history has to have, to support a rule. Thousands of rules may have the
// same need, so they share the work of finding the patterns that meet it.
data Need { name: Str, is_complete: Bool }

fn Need.of(rule: Rule, holders: Holders) -> Need {
  from rule

  claim every good: Trace {
    if rule.is_supported_along(good) { good.events.has(result.name) and result.allows(good.ending) }
  }

  Need {
    name: NeededEvents.of(rule, holders).rarer,
    is_complete: rule.kind is :excludes | :happens,
  }
}

spec fn Need.allows(self, ending: Ending) -> Bool { ending is :complete or not @is_complete }

// Returns the patterns that meet the need, by their distance and then by number.
fn Need.closest_first(self, holders: Holders, pool: Pool) -> List<Int> {
  claim every pattern in lookup(holders, @name) {
    if pool.endings().get(pattern) is some(ending) and @allows(ending) { result.has(pattern) }
  }

  endings = pool.endings()
  var patterns = copy lookup(holders, @name)
  if @is_complete { patterns.retain(pattern => endings[pattern] is :complete) }
  pool.sort_by_distance(edit patterns)
  patterns
}

// The events that it takes to support a rule, which may be the same one.
data NeededEvents { rarer: Str, other: Str }

fn NeededEvents.of(rule: Rule, holders: Holders) -> NeededEvents {
  from rule

  claim every good: Trace {
    if rule.is_supported_along(good) {
      good.events.has(result.rarer) and good.events.has(result.other)
    }
  }

  (first, second) = (rule.first[..], rule.second[..])
  if rule.kind is :excludes | :happens { return NeededEvents { rarer: first, other: first } }
  if lookup(holders, first).size <= lookup(holders, second).size {
    NeededEvents { rarer: first, other: second }
  } else {
    NeededEvents { rarer: second, other: first }
  }
}

// Of two rivals to be a rule's contrast, the lesser wins.
data Rival { distance: Int, place: Place }

Rival is Ordered

// `candidates` are the patterns that meet the rule's need, starting with the closest.
fn closest_keeper(
  habit: Habit,
  candidates: [Int],
  holders: Holders,
  pool: Pool,
  good_runs: [Trace],
) -> Place? {
  proved require is_backed(habit, good_runs)
  proved require if habit.rule.sort is none {
    pool.has_each_of(good_runs)
      and are_holders_in(holders, good_runs)
      and Need.of(habit.rule, holders).is_met_only_by(candidates, good_runs)
  }

  claim is_found(result, habit.rule, good_runs)

  // Most of the candidates may lack the rule's other event, and it's quicker to ask the index.
  with_other = lookup(holders, NeededEvents.of(habit.rule, holders).other)
  var closest: Rival? = none, unsupportive = Set<Int>()
  for done, pattern in candidates {
    invariant if closest is some(found) { is_keeper(found.place, habit.rule, good_runs) }
    invariant if closest is none and habit.rule.sort is none {
      every index, good in good_runs {
        if habit.rule.is_supported_by(good) { not candidates[..done].has(index) }
      }
    }

    // A pattern's first keeper may be in a late run, so one that's as close could still beat it.
    if closest is some(found)
        and found < Rival { distance: pool.distance(pattern), place: pool.place(pattern, 0) } {
      break
    }

    if not is_holder(pattern, with_other) { continue }
    place = first_keeper(habit, pattern, pool, good_runs, edit unsupportive) else continue
    rival = Rival { distance: pool.distance(pattern), place }
    closest = min(closest else rival, rival)
  }

  closest?.place
}

// Returns the first of a pattern's places that keeps the rule in a run that supports it.
// `unsupportive` holds the runs that are known not to, so that none is judged again.
fn first_keeper(
  habit: Habit,
  pattern: Int,
  pool: Pool,
  good_runs: [Trace],
  edit unsupportive: Set<Int>,
) -> Place? {
  proved require habit.evidence.is_for(habit.rule, good_runs)

  claim if result is some(place) { is_keeper(place, habit.rule, good_runs) }
  claim if habit.rule.sort is none and pool.has_each_of(good_runs) and result is none {
    not habit.rule.is_supported_by(good_runs[pattern])
  }

  rule = habit.rule
  for turn in 0..pool.run_count(pattern) {
    invariant rule.sort is not none or turn == 0

    place = pool.place(pattern, turn)
    good = good_runs[place.index]
    if rule.verdict_along(good.sequence(rule.sort, place.number)) is not :kept { return none }

    // A whole run has no other objects that could disagree.
    sort = rule.sort else return place
    if unsupportive.has(place.index) { continue }
    if others_agree(habit, sort, good) { return place }
    unsupportive.add(place.index)
  }

  none
}

// Whether a good run supports the rule, given that one of its objects does. It may have a million
// others, so they're only judged as a last resort.
fn others_agree(habit: Habit, sort: Str, good: Trace) -> Bool {
  proved require habit.rule.sort == sort, if habit.is_strict() { habit.rule.holds_in(good) }
  proved require any history in good.histories(sort) { habit.rule.is_supported_along(history) }

  claim result == habit.rule.is_supported_by(good)

  rule = habit.rule
  may_wait = good.ending is :cut_short and rule.kind is :followed_by | :alternates
  proof rules.holding_is_support(rule, good.histories(sort))
  if habit.is_strict() and not may_wait { return true }
  if rule.kind is :excludes {
    with_both = good.objects_of(sort).holders_of_both(rule.first, rule.second)
    prove if with_both.first() is some(number) {
      not rule.holds_along(good.histories(sort)[number])
    }

    return with_both.is_empty()
  }

  rule.verdict(good) is :kept
}

spec fn Need.is_met_only_by(self, indexes: [Int], good_runs: [Trace]) -> Bool {
  every index, good in good_runs {
    if good.events.has(@name) and @allows(good.ending) { indexes.has(index) }
  }
}

// Whether the habit's counts are true, and some run supports it.
pub spec fn is_backed(habit: Habit, good_runs: [Trace]) -> Bool {
  habit.evidence.is_for(habit.rule, good_runs) and habit.evidence.support >= 1
}

// Whether the search found a keeper. For a rule about objects, that it finds any is only tested.
pub spec fn is_found(found: Place?, rule: Rule, good_runs: [Trace]) -> Bool {
  if found is some(place) { is_keeper(place, rule, good_runs) } else { rule.sort is not none }
}

pub spec fn is_keeper(place: Place, rule: Rule, good_runs: [Trace]) -> Bool {
  Place { index, number } = place
  0 <= index < good_runs.size
    and rule.is_supported_by(good_runs[index])
    and if rule.sort is some(sort) {
      0 <= number < good_runs[index].histories(sort).size
        and rule.is_supported_along(good_runs[index].histories(sort)[number])
    }
}
