// Drops the rules that others imply.
//
// Rules are taken one at a time, and each is only dropped for those that were taken before it. So
// two rules that imply each other can't both go. The order only decides how many are dropped.
//
// A muted rule is never kept, but it still takes its turn, and is known from then on if the kept
// rules imply it. Taking it out beforehand would upset the order and break chains of implications,
// so that redundant rules would stay.

import ./facts { Fact }
import ./knowledge { Knowledge }
import ./loops
import ./mining { Habit }
import ./rules { Rule }
import ./traces { Trace }

// Returns the habits that are needed, in no particular order. A rule is only dropped for others of
// its sort, which should be next to it.
pub fn prune(habits: [Habit], muted: Set<Rule> = Set()) -> List<Habit> {
  claim every habit in result { habits.has(habit) and not muted.has(habit.rule) }
  claim stands_for(result, habits, muted)

  var kept = List<Habit>()
  sorts = habits.chunks_by(habit => habit.rule.sort)
  for done, alike in sorts {
    invariant every earlier in sorts[..done] { stands_for(kept, earlier, muted) }

    needed = prune_alike(alike, muted)
    proof histories_follow(needed, alike, muted)
    kept.append(needed)
  }

  kept
}

// The implications are about one sequence of events, so they hold of a history as of a whole run.
fn prune_alike(habits: [Habit], muted: Set<Rule>) -> List<Habit> {
  claim every habit in result { habits.has(habit) and not muted.has(habit.rule) }
  claim stands_for_along(result, habits, muted)

  // A fact leaves out its rule's sort, which makes no difference along one sequence of events.
  prove every habit in habits {
    every run: Trace {
      habit.rule.holds_along(run) == Fact.of(habit.rule).holds_in(run)
    }
  }

  var basis = Basis {}

  // The strict rules go first, so that none is dropped for a rule that good runs sometimes break.
  strict = habits.filter(habit => habit.is_strict())
  basis.cover(strict, muted)
  if strict.size < habits.size { basis.cover(habits, muted) }
  take basis.kept
}

pub spec fn all_hold(habits: [Habit], run: Trace) -> Bool {
  every habit in habits { habit.rule.holds_in(run) }
}

pub spec fn strict_ones_hold(habits: [Habit], run: Trace) -> Bool {
  every habit in habits {
    if habit.is_strict() { habit.rule.holds_in(run) }
  }
}

// Whether a trace that breaks any habit which isn't muted breaks a kept one too, and a strict one
// if that habit is strict.
pub spec fn stands_for(kept: [Habit], habits: [Habit], muted: Set<Rule>) -> Bool {
  every run: Trace {
    every habit in habits {
      if not muted.has(habit.rule) and not habit.rule.holds_in(run) {
        not all_hold(kept, run) and if habit.is_strict() { not strict_ones_hold(kept, run) }
      }
    }
  }
}

// What holds for every sequence of events holds for each history.
proof fn histories_follow(kept: [Habit], habits: [Habit], muted: Set<Rule>) {
  require every habit in kept { habits.has(habit) }
  require every habit in habits { habit.rule.sort == habits[0].rule.sort }
  require stands_for_along(kept, habits, muted)

  claim stands_for(kept, habits, muted)
}

spec fn stands_for_along(kept: [Habit], habits: [Habit], muted: Set<Rule>) -> Bool {
  every run: Trace {
    every habit in habits {
      if not muted.has(habit.rule) and not habit.rule.holds_along(run) {
        not all_hold_along(kept, run)
          and if habit.is_strict() { not strict_ones_hold_along(kept, run) }
      }
    }
  }
}

spec fn all_hold_along(habits: [Habit], run: Trace) -> Bool {
  every habit in habits { habit.rule.holds_along(run) }
}

spec fn strict_ones_hold_along(habits: [Habit], run: Trace) -> Bool {
  every habit in habits {
    if habit.is_strict() { habit.rule.holds_along(run) }
  }
}

type Basis {
  kept: List<Habit> = [],

  // Facts that follow from the kept rules.
  known: Knowledge = Knowledge(),
}

spec fn Basis.is_sound(self) -> Bool {
  every run: Trace {
    if all_hold_along(@kept, run) { facts.all_hold(@known, run) }
  }
}

// Whether the basis has only gained some of these habits, and none that's muted.
spec fn Basis.grew_from(self, before: [Habit], habits: [Habit], muted: Set<Rule>) -> Bool {
  before.is_prefix_of(@kept) and every at in before.size..@kept.size {
    habits.has(@kept[at]) and not muted.has(@kept[at].rule)
  }
}

// Keeps enough of these habits to imply all that aren't muted.
fn Basis.cover(edit self, habits: [Habit], muted: Set<Rule>) {
  from habits

  proved require @is_sound()

  claim @is_sound() and @grew_from(old @kept, habits, muted)
  claim every habit in habits { muted.has(habit.rule) or @known.has(Fact.of(habit.rule)) }

  depths = Depths.of(habits)

  // An alternation is kept at once if no chain of shorter ones joins its events. The others have to
  // wait until it's known which events happen only once.
  alternations = positions_by(habits, habit => depths.span(habit.rule))
  for at in alternations {
    invariant @is_sound() and @grew_from(old @kept, habits, muted)

    rule = habits[at].rule
    if rule.kind is not :alternates { continue }
    lead = Fact { relation: :leads, first: rule.first, second: rule.second }
    if not @implies(lead) {
      if muted.has(rule) { continue }
      @keep(habits[at])
    }

    prove every run: Trace {
      if all_hold_along(@kept, run) { lead.holds_in(run) }
    } by {
      facts.pair_laws(run, rule.first, rule.second)
    }

    @known.add(lead)
  }

  turns = positions_by(habits, habit => depths.turn(habit.rule))
  happenings = turns.filter(at => habits[at].rule.kind is :happens)
  sequels = turns.filter(at => habits[at].rule.kind is :followed_by)
  others = turns.filter(at => habits[at].rule.kind is not :happens | :followed_by)
  _ = @take_in_order(habits, others, muted)
  @cover_loops(habits, muted)
  _ = @take_in_order(habits, sequels, muted)

  // A rule that an event happens may be implied by an earlier event's or a later one's: in "a b a",
  // only b's implies the other. So a trial takes them forward, and the ones that it keeps are then
  // taken backward. That leaves none which another implies, and the rest follow from those.
  var trial = copy self
  needed = trial.take_in_order(habits, happenings, muted)
  _ = @take_in_order(habits, needed.reversed() + happenings, muted)
}

// Takes the rules that one event is followed by another, where runs that were cut short leave them
// in need of an order of their own.
fn Basis.cover_loops(edit self, habits: [Habit], muted: Set<Rule>) {
  from habits

  proved require @is_sound()

  claim @is_sound() and @grew_from(old @kept, habits, muted)
  claim every fact: Fact {
    if (old @known).has(fact) { @known.has(fact) }
  }

  plan = loops.plan(habits, at => @implies(Fact.of(habits[at].rule)))
  _ = @take_in_order(habits, plan.backbone, muted)
  for (first, second) in plan.pairs {
    fact = Fact { relation: :rule(:followed_by), first, second }
    if @implies(fact) { @known.add(fact) }
  }

  if plan.backbone.any(at => muted.has(habits[at].rule)) {
    _ = @take_in_order(habits, plan.spares, muted)
  }
}

// Keeps each of the habits at these positions unless it's muted or implied by then, and returns the
// positions of those that it kept.
fn Basis.take_in_order(edit self, habits: [Habit], turns: [Int], muted: Set<Rule>) -> List<Int> {
  from habits

  proved require @is_sound(), every at in turns { 0 <= at < habits.size }

  claim @is_sound() and @grew_from(old @kept, habits, muted)
  claim every at in turns {
    muted.has(habits[at].rule) or @known.has(Fact.of(habits[at].rule))
  }

  claim every fact: Fact {
    if (old @known).has(fact) { @known.has(fact) }
  }

  claim every at in result { 0 <= at < habits.size }

  var needed = List<Int>()
  for at in turns {
    fact = Fact.of(habits[at].rule)
    if @implies(fact) {
      @known.add(fact)
    } else if not muted.has(habits[at].rule) {
      @keep(habits[at])
      needed.push(at)
    }
  }

  needed
}

fn positions_by<K: Ordered>(habits: [Habit], key: fn(Habit) -> K) -> List<Int> {
  claim every at in result { 0 <= at < habits.size }
  claim every at in 0..habits.size { result.has(at) }

  List.filled_by(habits.size, at => at).sorted_by(at => key(habits[at]))
}

fn Basis.implies(self, fact: Fact) -> Bool {
  claim every run: Trace {
    if result and facts.all_hold(@known, run) { fact.holds_in(run) }
  }

  facts.is_implied(fact, @known) or facts.is_implied_via_another(fact, @known)
}

fn Basis.keep(edit self, habit: Habit) {
  from habit

  claim @kept == old @kept + [habit] and @known.has(Fact.of(habit.rule))
  claim every fact: Fact {
    if (old @known).has(fact) { @known.has(fact) }
  }

  claim if (old self).is_sound() { @is_sound() }

  @kept.push(habit)
  @known.add(Fact.of(habit.rule))
}

// How many events have to come before each one, and how many after it.
type Depths { before: Map<Str, Int> = Map(), after: Map<Str, Int> = Map() }

fn Depths.of(habits: [Habit]) -> Depths {
  var depths = Depths {}
  for habit in habits {
    if habit.rule.kind is :precedes { depths.before.increment(habit.rule.second) }
    if habit.rule.kind is :followed_by { depths.after.increment(habit.rule.first) }
  }

  depths
}

fn Depths.count_before(self, name: Str) -> Int { @before.get(name) else 0 }
fn Depths.count_after(self, name: Str) -> Int { @after.get(name) else 0 }

// How far apart a rule's events are.
fn Depths.span(self, rule: Rule) -> Int { @count_before(rule.second) - @count_before(rule.first) }

// A key that puts a rule after those that could imply it.
fn Depths.turn(self, rule: Rule) -> (Int, Int) {
  match rule.kind {
    :never_followed_by if rule.first == rule.second => (0, @count_before(rule.first))
    :alternates => (1, -@span(rule))
    :precedes => (2, @span(rule))
    :excludes => (3, @count_before(rule.first) + @count_before(rule.second))
    :never_followed_by => (4, @count_before(rule.first))
    :followed_by => (5, @count_after(rule.first) - @count_after(rule.second))
    :happens => (6, @count_before(rule.first))
  }
}
