// Drops the rules that others imply.
//
// Rules are taken one at a time, and each is only dropped for those that were taken before it. So
// two rules that imply each other can't both go. The order only decides how many are dropped.

import ./facts { Fact }
import ./mining { Habit }
import ./rules { Rule }

// Returns the habits that are needed, in no particular order.
pub fn prune(habits: [Habit]) -> List<Habit> {
  var basis = Basis {}

  // The strict rules go first, so that none is dropped for a rule that good runs sometimes break.
  strict = habits.filter(habit => habit.is_strict())
  basis.cover(strict)
  if strict.size < habits.size { basis.cover(habits) }
  take basis.kept
}

type Basis {
  kept: List<Habit> = [],

  // Facts that follow from the kept rules.
  known: Set<Fact> = Set(),

  // The events that a kept rule puts before or after each one. Only these are tried in an argument.
  neighbors: Map<Str, Set<Str>> = Map(),
}

// Keeps enough of these habits to imply them all.
fn Basis.cover(edit self, habits: [Habit]) {
  from habits

  depths = Depths.of(habits)

  // An alternation is kept at once if no chain of shorter ones joins its events. The others have to
  // wait until it's known which events happen only once.
  alternations = positions_by(habits, habit => depths.span(habit.rule))
  for at in alternations {
    rule = habits[at].rule
    if rule.kind is not :alternates { continue }
    lead = Fact { relation: :leads, first: rule.first, second: rule.second }
    if not @implies(lead) { @keep(habits[at]) }
    @known.add(lead)
  }

  for at in positions_by(habits, habit => depths.turn(habit.rule)) {
    fact = Fact.of(habits[at].rule)
    if @implies(fact) { @known.add(fact) } else { @keep(habits[at]) }
  }
}

fn positions_by<K: Ordered>(habits: [Habit], key: fn(Habit) -> K) -> List<Int> {
  List.filled_by(habits.size, at => at).sorted_by(at => key(habits[at]))
}

fn Basis.implies(self, fact: Fact) -> Bool {
  facts.is_implied(fact, @known)
    or @implies_near(fact, fact.first)
    or @implies_near(fact, fact.second)
}

fn Basis.implies_near(self, fact: Fact, name: Str) -> Bool {
  @neighbors.get(name) is some(near) and near.any(via => facts.is_implied_via(fact, via, @known))
}

fn Basis.keep(edit self, habit: Habit) {
  from habit

  rule = habit.rule
  @kept.push(habit)
  @known.add(Fact.of(rule))
  if rule.kind is :precedes | :followed_by | :alternates {
    @neighbors.get_or_insert(rule.first, Set()).add(rule.second)
    @neighbors.get_or_insert(rule.second, Set()).add(rule.first)
  }
}

// How many events have to come before each one, and how many after it.
type Depths { before: Map<Str, Int> = Map(), after: Map<Str, Int> = Map() }

fn Depths.of(habits: [Habit]) -> Depths {
  var depths = Depths {}
  for habit in habits {
    if habit.rule.kind is :precedes { depths.before.increment(habit.rule.second) }
    if habit.rule.kind is :followed_by { depths.after.increment(habit.rule.first) }
  }

  depths
}

fn Depths.count_before(self, name: Str) -> Int { @before.get(name) else 0 }
fn Depths.count_after(self, name: Str) -> Int { @after.get(name) else 0 }

// How far apart a rule's events are.
fn Depths.span(self, rule: Rule) -> Int { @count_before(rule.second) - @count_before(rule.first) }

// A key that puts a rule after those that could imply it.
fn Depths.turn(self, rule: Rule) -> (Int, Int) {
  match rule.kind {
    :never_followed_by if rule.first == rule.second => (0, @count_before(rule.first))
    :alternates => (1, -@span(rule))
    :precedes => (2, @span(rule))
    :excludes => (3, @count_before(rule.first) + @count_before(rule.second))
    :never_followed_by => (4, @count_before(rule.first))
    :followed_by => (5, @count_after(rule.first) - @count_after(rule.second))
  }
}
