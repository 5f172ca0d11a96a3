// Chooses a good run to show beside a broken rule.

import ./rules { Rule, first_after }
import ./traces { Objects, Trace }
import ./wording

// A good run that triggered a rule and kept it.
pub data Contrast {
  // Where the run is in the model's `good_runs`.
  index: Int,
  label: Text,

  // The events in that run that show the rule being kept, in ascending order.
  positions: List<Int>,

  // Those events in brackets, with a few on each side.
  excerpt: Text,

  // For a rule about objects, the one that kept it. The excerpt shows only that one's history.
  id: Text? = none,
}

pub spec fn Contrast.shows(self, rule: Rule, good_runs: [Trace]) -> Bool {
  0 <= @index < good_runs.size
    and rule.is_supported_by(good_runs[@index])
    and @label == good_runs[@index].label
    and if rule.sort is some(sort) {
      @shows_one_of(rule, good_runs[@index].objects_of(sort))
    } else {
      @id is none and are_witnesses(@positions, rule, good_runs[@index])
    }
}

// Whether the object that's named keeps the rule, and the marked events are its own and show that.
spec fn Contrast.shows_one_of(self, rule: Rule, objects: Objects) -> Bool {
  any number, history in objects.histories {
    @id == history.label and rule.is_supported_along(history) and any marks: List<Int> {
      are_witnesses(marks, rule, history)
        and marks.size == @positions.size
        and every turn, mark in marks { objects.places[number].get(mark) == @positions[turn] }
    }
  }
}

// Whether the events at these positions show the rule being kept.
pub spec fn are_witnesses(marks: [Int], rule: Rule, good: Trace) -> Bool {
  end = good.events.size
  match rule.kind {
    // A first, and the next second after it.
    :precedes | :followed_by | :alternates => marks is [first, second]
      and first < second
      and good.has_at(rule.first, first)
      and good.has_at(rule.second, second)
      and good.lacks(rule.second, first + 1, second)

    // The trigger, in a run that's without the other event.
    :excludes =>
      marks is [first] and good.has_at(rule.first, first) and good.lacks(rule.second, 0, end)

    // The one time that the event happened.
    :never_followed_by if rule.first == rule.second => marks is [only]
      and good.has_at(rule.first, only)
      and good.lacks(rule.first, 0, only)
      and good.lacks(rule.first, only + 1, end)

    // The last second, which came before the earliest first.
    :never_followed_by => marks is [second, first]
      and second < first
      and good.has_at(rule.second, second)
      and good.has_at(rule.first, first)
      and good.lacks(rule.second, second + 1, end)
      and good.lacks(rule.first, 0, first)

    // The first time that the event happened.
    :happens =>
      marks is [first] and good.has_at(rule.first, first) and good.lacks(rule.first, 0, first)
  }
}

// Returns the indexes of the good runs, starting with the one that's most like this trace.
pub fn by_likeness(good_runs: [Trace], run: Trace) -> List<Int> {
  claim every index in 0..good_runs.size { result.has(index) }

  distances = good_runs.map(good => distance(good, run))
  List.filled_by(good_runs.size, index => index).sorted_by(index => distances[index])
}

// How many events would have to be added or removed to give two runs the same ones, in any order.
fn distance(good: Trace, run: Trace) -> Int {
  var shared = 0
  for name, positions in good.positions {
    shared += min(positions.size, run.positions_of(name).size)
  }

  good.named.size + run.named.size - 2 * shared
}

// Returns the first of the candidates that supports the rule.
pub fn choose(rule: Rule, good_runs: [Trace], candidates: [Int]) -> Contrast {
  proved require rule.sort is none
  proved require any index in candidates {
    0 <= index < good_runs.size and rule.is_supported_by(good_runs[index])
  }

  claim result.shows(rule, good_runs)

  index = candidates.first_where(index => rule.verdict(good_runs[index]) is :kept)
    else panic("every habit is supported by a good run")

  good = good_runs[index]
  positions = witnesses(rule, good)
  Contrast { index, label: good.label, positions, excerpt: wording.excerpt(good, positions) }
}

// Returns the object that's most like the blamed one, of those that keep the rule in a run that
// supports it. Of those that tie, it's the first.
pub fn choose_object(rule: Rule, sort: Str, good_runs: [Trace], blamed: Trace) -> Contrast {
  proved require rule.sort == sort, any good in good_runs { rule.is_supported_by(good) }

  claim result.shows(rule, good_runs)

  (index, number) = keepers(rule, sort, good_runs).min_by(((index, number)) => {
    distance(good_runs[index].objects_of(sort).histories[number], blamed)
  }) else panic("every habit is supported by a good run")

  objects = good_runs[index].objects_of(sort)
  history = objects.histories[number]
  marks = witnesses(rule, history)
  Contrast {
    index,
    label: good_runs[index].label,
    positions: marks.map(mark => objects.places[number][mark]),
    excerpt: wording.excerpt(history, marks),
    id: history.label,
  }
}

// Returns each object that keeps the rule in a run that supports it, as the run's index and the
// object's number.
fn keepers(rule: Rule, sort: Str, good_runs: [Trace]) -> List<(Int, Int)> {
  claim every keeper in result { is_keeper(keeper.0, keeper.1, rule, sort, good_runs) }

  var found = List<(Int, Int)>()
  for index, good in good_runs {
    if rule.verdict(good) is not :kept { continue }
    objects = good.objects_of(sort)
    for number in objects.holders_of(rule.first) {
      if rule.verdict_along(objects.histories[number]) is :kept { found.push((index, number)) }
    }
  }

  found
}

spec fn is_keeper(index: Int, number: Int, rule: Rule, sort: Str, good_runs: [Trace]) -> Bool {
  0 <= index < good_runs.size
    and rule.is_supported_by(good_runs[index])
    and 0 <= number < good_runs[index].histories(sort).size
    and rule.is_supported_along(good_runs[index].histories(sort)[number])
}

// Returns the events that show a rule being kept, in a run or a history that supports it.
fn witnesses(rule: Rule, good: Trace) -> List<Int> {
  proved require rule.is_supported_along(good)

  claim never panics
  claim are_witnesses(result, rule, good)

  proof rules.positions_decide(
    rule,
    good,
    good.positions_of(rule.first),
    good.positions_of(rule.second),
  )
  proof traces.positions_ascend(good.positions_of(rule.first), good.events, rule.first)
  proof traces.positions_ascend(good.positions_of(rule.second), good.events, rule.second)
  first = good.positions_of(rule.first)[0]
  seconds = good.positions_of(rule.second)
  match rule.kind {
    :precedes | :followed_by | :alternates => {
      [first, first_after(seconds, first) else panic("the run keeps the rule")]
    }
    :never_followed_by if rule.first != rule.second => [seconds[seconds.size - 1], first]
    :never_followed_by | :excludes | :happens => [first]
  }
}
