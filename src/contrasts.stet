// Chooses a good run to show beside a broken rule.

import ./blames { Broken }
import ./indexed_runs { GoodRuns }
import ./keepers { is_backed, is_found, is_keeper }
import ./mining { Habit }
import ./patterns { Place }
import ./rules { Rule, first_after }
import ./traces { Objects, Trace }
import ./wording

// A good run that triggered a rule and kept it.
pub data Contrast {
  // Where the run is in the model's `good_runs`.
  index: Int,
  label: Text,

  // The events in that run that show the rule being kept, in ascending order.
  positions: List<Int>,

  // Those events in brackets, with a few on each side.
  excerpt: Text,

  // For a rule about objects, the one that kept it. The excerpt shows only that one's history.
  id: Text? = none,
}

// Returns a contrast for each of the habits that a trace broke.
pub fn choose_each(broken: [Broken], run: Trace, good: GoodRuns) -> List<Contrast> {
  proved require every entry in broken { is_backed(entry.habit, good.runs) }

  claim result.size == broken.size
  claim every at, entry in broken { result[at].shows(entry.habit.rule, good.runs) }

  places = keepers_of_each(broken, run, good)
  List.filled_by(broken.size, at => {
    place = places[at] else panic("every habit is supported by a good run")
    Contrast.at(place, broken[at].habit.rule, good.runs)
  })
}

fn keepers_of_each(broken: [Broken], run: Trace, good: GoodRuns) -> List<Place?> {
  proved require every entry in broken { is_backed(entry.habit, good.runs) }

  claim result.size == broken.size
  claim every at, entry in broken { is_found(result[at], entry.habit.rule, good.runs) }

  var found = List<Place?>.filled(broken.size, none)
  groups = by_blamed(broken)
  for done, alike in groups {
    invariant every earlier in groups[..done] {
      every at in earlier { is_found(found[at], broken[at].habit.rule, good.runs) }
    }

    (sort, number) = broken[alike[0]].blamed()
    habits: List<read Habit> = alike.map(at => broken[at].habit)
    spec before = found
    for turn, place in keepers.closest_to(run.sequence(sort, number), sort, habits, good) {
      invariant every at, entry in broken {
        if alike[..turn].has(at) or is_found(before[at], entry.habit.rule, good.runs) {
          is_found(found[at], entry.habit.rule, good.runs)
        }
      }

      found[alike[turn]] = place
    }
  }

  found
}

// Groups the positions of the habits that blame the same run or object, which can share a search.
fn by_blamed(broken: [Broken]) -> List<List<Int>> {
  claim every alike in result {
    alike.size > 0 and every at in alike { 0 <= at < broken.size }
  }

  claim every alike in result {
    every at in alike {
      broken[at].habit.rule.sort == broken[alike[0]].habit.rule.sort
    }
  }

  claim every at in 0..broken.size {
    any alike in result { alike.has(at) }
  }

  groups = List.filled_by(broken.size, at => at).group_by(at => broken[at].blamed())
  prove every blamed, alike in groups {
    every at in alike { broken[at].habit.rule.sort == blamed.0 }
  }

  // In order of names, one search mostly reads the patterns that the last left in the CPU's cache.
  groups.values().sorted_by(alike => broken[alike[0]].habit.rule.first[..])
}

fn Contrast.at(place: Place, rule: Rule, good_runs: [Trace]) -> Contrast {
  proved require is_keeper(place, rule, good_runs)

  claim result.shows(rule, good_runs)

  Place { index, number } = place
  good = good_runs[index]
  shown = good.sequence(rule.sort, number)
  marks = witnesses(rule, shown)
  excerpt = wording.excerpt(shown, marks)
  sort = rule.sort else return Contrast { index, label: good.label, positions: marks, excerpt }

  places = good.objects_of(sort).places[number]
  positions = marks.map(mark => places[mark])
  Contrast { index, label: good.label, positions, excerpt, id: shown.label }
}

// Returns the events that show a rule being kept, in a run or a history that supports it.
fn witnesses(rule: Rule, good: Trace) -> List<Int> {
  proved require rule.is_supported_along(good)

  claim never panics
  claim are_witnesses(result, rule, good)

  proof rules.positions_decide(
    rule,
    good,
    good.positions_of(rule.first),
    good.positions_of(rule.second),
  )
  proof traces.positions_ascend(good.positions_of(rule.first), good.events, rule.first)
  proof traces.positions_ascend(good.positions_of(rule.second), good.events, rule.second)
  first = good.positions_of(rule.first)[0]
  seconds = good.positions_of(rule.second)
  match rule.kind {
    :precedes | :followed_by | :alternates => {
      [first, first_after(seconds, first) else panic("the run keeps the rule")]
    }
    :never_followed_by if rule.first != rule.second => [seconds[seconds.size - 1], first]
    :never_followed_by | :excludes | :happens => [first]
  }
}

pub spec fn Contrast.shows(self, rule: Rule, good_runs: [Trace]) -> Bool {
  0 <= @index < good_runs.size
    and rule.is_supported_by(good_runs[@index])
    and @label == good_runs[@index].label
    and if rule.sort is some(sort) {
      @shows_one_of(rule, good_runs[@index].objects_of(sort))
    } else {
      @id is none and are_witnesses(@positions, rule, good_runs[@index])
    }
}

// Whether the object that's named keeps the rule, and the marked events are its own and show that.
spec fn Contrast.shows_one_of(self, rule: Rule, objects: Objects) -> Bool {
  any number, history in objects.histories {
    @id == history.label and rule.is_supported_along(history) and any marks: List<Int> {
      are_witnesses(marks, rule, history)
        and marks.size == @positions.size
        and every turn, mark in marks { objects.places[number].get(mark) == @positions[turn] }
    }
  }
}

// Whether the events at these positions show the rule being kept.
pub spec fn are_witnesses(marks: [Int], rule: Rule, good: Trace) -> Bool {
  end = good.events.size
  match rule.kind {
    // A first, and the next second after it.
    :precedes | :followed_by | :alternates => marks is [first, second]
      and first < second
      and good.has_at(rule.first, first)
      and good.has_at(rule.second, second)
      and good.lacks(rule.second, first + 1, second)

    // The trigger, in a run that's without the other event.
    :excludes =>
      marks is [first] and good.has_at(rule.first, first) and good.lacks(rule.second, 0, end)

    // The one time that the event happened.
    :never_followed_by if rule.first == rule.second => marks is [only]
      and good.has_at(rule.first, only)
      and good.lacks(rule.first, 0, only)
      and good.lacks(rule.first, only + 1, end)

    // The last second, which came before the earliest first.
    :never_followed_by => marks is [second, first]
      and second < first
      and good.has_at(rule.second, second)
      and good.has_at(rule.first, first)
      and good.lacks(rule.second, second + 1, end)
      and good.lacks(rule.first, 0, first)

    // The first time that the event happened.
    :happens =>
      marks is [first] and good.has_at(rule.first, first) and good.lacks(rule.first, 0, first)
  }
}
