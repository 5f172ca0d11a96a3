// Sorts the rules of each kind for pruning, so that each comes after those that could imply it.

import ./mining { Habit }
import ./rules { Kind, Rule }

// The positions of the habits, by kind. `Basis.cover` says which kind is taken when.
pub data Turns {
  // The alternations come twice. A long one may lead by a chain of shorter ones, so `leads` starts
  // with the shortest. A short one may lie inside a long one, so `alternates` ends with those.
  leads: List<Int>,
  alternates: List<Int>,

  // These start with the shortest, of which the longer may be chains.
  precedes: List<Int>,
  followed_by: List<Int>,

  // These start with the earliest events, whose rules may pass on to the events that they precede.
  at_most_once: List<Int>,
  never_followed_by: List<Int>,
  excludes: List<Int>,
  happens: List<Int>,
}

pub fn Turns.of(habits: [Habit]) -> Turns {
  claim every at: Int {
    if result.leads.has(at) or result.has(at) { 0 <= at < habits.size }
  }

  claim every at in 0..habits.size { result.has(at) }
  claim every at in result.leads { habits[at].rule.kind is :alternates }

  depths = Depths.of(habits)
  bans = positions_by(habits, :never_followed_by, rule => depths.count_before(rule.first))
  Turns {
    leads: positions_by(habits, :alternates, rule => depths.span(rule)),
    alternates: positions_by(habits, :alternates, rule => -depths.span(rule)),
    precedes: positions_by(habits, :precedes, rule => depths.span(rule)),
    followed_by: positions_by(habits, :followed_by, rule => {
      depths.count_after(rule.first) - depths.count_after(rule.second)
    }),
    at_most_once: bans.filter(at => habits[at].rule.first == habits[at].rule.second),
    never_followed_by: bans.filter(at => habits[at].rule.first != habits[at].rule.second),
    excludes: positions_by(habits, :excludes, rule => {
      depths.count_before(rule.first) + depths.count_before(rule.second)
    }),
    happens: positions_by(habits, :happens, rule => depths.count_before(rule.first)),
  }
}

// Whether the habit at this position has a turn among those of its kind.
pub spec fn Turns.has(self, at: Int) -> Bool {
  @alternates.has(at)
    or @precedes.has(at)
    or @followed_by.has(at)
    or @at_most_once.has(at)
    or @never_followed_by.has(at)
    or @excludes.has(at)
    or @happens.has(at)
}

fn positions_by(habits: [Habit], kind: Kind, key: fn(Rule) -> Int) -> List<Int> {
  claim every at in result { 0 <= at < habits.size and habits[at].rule.kind == kind }
  claim every at, habit in habits {
    if habit.rule.kind == kind { result.has(at) }
  }

  var positions = List<Int>()
  for at, habit in habits {
    if habit.rule.kind == kind { positions.push(at) }
  }

  positions.sorted_by(at => key(habits[at].rule))
}

// How many events have to come before each one, and how many after it.
type Depths { before: Map<Str, Int> = Map(), after: Map<Str, Int> = Map() }

fn Depths.of(habits: [Habit]) -> Depths {
  var depths = Depths {}
  for habit in habits {
    if habit.rule.kind is :precedes { depths.before.increment(habit.rule.second) }
    if habit.rule.kind is :followed_by { depths.after.increment(habit.rule.first) }
  }

  depths
}

fn Depths.count_before(self, name: Str) -> Int { @before.get(name) else 0 }
fn Depths.count_after(self, name: Str) -> Int { @after.get(name) else 0 }

// How far apart a rule's events are.
fn Depths.span(self, rule: Rule) -> Int { @count_before(rule.second) - @count_before(rule.first) }
