// Drops the rules that others imply.
//
// Rules are taken one at a time, and each is only dropped for those that were taken before it. So
// two rules that imply each other can't both go. The order only decides how many are dropped.
//
// A muted rule is never kept, but it still takes its turn, and is known from then on if the kept
// rules imply it. Taking it out beforehand would upset the order and break chains of implications,
// so that redundant rules would stay.

import ./chains
import ./facts { Fact }
import ./knowledge { Knowledge }
import ./mining { Habit }
import ./rules { Rule }
import ./traces { Trace }
import ./turns { Turns }

// Returns the habits that are needed, in no particular order. A rule is only dropped for others of
// its sort, which should be next to it.
pub fn prune(habits: [Habit], muted: Set<Rule> = Set()) -> List<Habit> {
  claim every habit in result { habits.has(habit) and not muted.has(habit.rule) }
  claim stands_for(result, habits, muted)

  var kept = List<Habit>()
  sorts = habits.chunks_by(habit => habit.rule.sort)
  for done, alike in sorts {
    invariant every earlier in sorts[..done] { stands_for(kept, earlier, muted) }

    needed = prune_alike(alike, muted)
    proof histories_follow(needed, alike, muted)
    kept.append(needed)
  }

  kept
}

// The implications are about one sequence of events, so they hold of a history as of a whole run.
fn prune_alike(habits: [Habit], muted: Set<Rule>) -> List<Habit> {
  claim every habit in result { habits.has(habit) and not muted.has(habit.rule) }
  claim stands_for_along(result, habits, muted)

  // A fact leaves out its rule's sort, which makes no difference along one sequence of events.
  prove every habit in habits {
    every run: Trace {
      habit.rule.holds_along(run) == Fact.of(habit.rule).holds_in(run)
    }
  }

  var basis = Basis {}

  // The strict rules go first, so that none is dropped for a rule that good runs sometimes break.
  strict = habits.filter(habit => habit.is_strict())
  basis.cover(strict, muted)
  if strict.size < habits.size { basis.cover(habits, muted) }
  take basis.kept
}

pub spec fn all_hold(habits: [Habit], run: Trace) -> Bool {
  every habit in habits { habit.rule.holds_in(run) }
}

pub spec fn strict_ones_hold(habits: [Habit], run: Trace) -> Bool {
  every habit in habits {
    if habit.is_strict() { habit.rule.holds_in(run) }
  }
}

// Whether a trace that breaks any habit which isn't muted breaks a kept one too, and a strict one
// if that habit is strict.
pub spec fn stands_for(kept: [Habit], habits: [Habit], muted: Set<Rule>) -> Bool {
  every run: Trace {
    every habit in habits {
      if not muted.has(habit.rule) and not habit.rule.holds_in(run) {
        not all_hold(kept, run) and if habit.is_strict() { not strict_ones_hold(kept, run) }
      }
    }
  }
}

// What holds for every sequence of events holds for each history.
proof fn histories_follow(kept: [Habit], habits: [Habit], muted: Set<Rule>) {
  require every habit in kept { habits.has(habit) }
  require every habit in habits { habit.rule.sort == habits[0].rule.sort }
  require stands_for_along(kept, habits, muted)

  claim stands_for(kept, habits, muted)
}

spec fn stands_for_along(kept: [Habit], habits: [Habit], muted: Set<Rule>) -> Bool {
  every run: Trace {
    every habit in habits {
      if not muted.has(habit.rule) and not habit.rule.holds_along(run) {
        not all_hold_along(kept, run)
          and if habit.is_strict() { not strict_ones_hold_along(kept, run) }
      }
    }
  }
}

spec fn all_hold_along(habits: [Habit], run: Trace) -> Bool {
  every habit in habits { habit.rule.holds_along(run) }
}

spec fn strict_ones_hold_along(habits: [Habit], run: Trace) -> Bool {
  every habit in habits {
    if habit.is_strict() { habit.rule.holds_along(run) }
  }
}

type Basis {
  kept: List<Habit> = [],

  // Facts that follow from the kept rules.
  known: Knowledge = Knowledge(),
}

spec fn Basis.is_sound(self) -> Bool {
  every run: Trace {
    if all_hold_along(@kept, run) { facts.all_hold(@known, run) }
  }
}

// Whether the basis has only gained some of these habits, and none that's muted.
spec fn Basis.grew_from(self, before: [Habit], habits: [Habit], muted: Set<Rule>) -> Bool {
  before.is_prefix_of(@kept) and every at in before.size..@kept.size {
    habits.has(@kept[at]) and not muted.has(@kept[at].rule)
  }
}

spec fn Basis.knows_all(self, known: Knowledge) -> Bool {
  every fact: Fact {
    if known.has(fact) { @known.has(fact) }
  }
}

spec fn Basis.covers(self, habit: Habit, muted: Set<Rule>) -> Bool {
  muted.has(habit.rule) or @known.has(Fact.of(habit.rule))
}

// Keeps enough of these habits to imply all that aren't muted.
fn Basis.cover(edit self, habits: [Habit], muted: Set<Rule>) {
  from habits

  proved require @is_sound()

  claim @is_sound() and @grew_from(old @kept, habits, muted)
  claim every habit in habits { @covers(habit, muted) }

  // Each kind of rule comes after the kinds that could imply it.
  turns = Turns.of(habits)
  @take_leads(habits, turns.leads, muted)
  @take_in_order(habits, turns.at_most_once, muted)
  @take_in_order(habits, turns.alternates, muted)
  @take_in_order(habits, turns.precedes, muted)
  @take_in_order(habits, turns.excludes, muted)
  @take_in_order(habits, turns.never_followed_by, muted)
  @take_chains(habits, muted)
  @take_in_order(habits, turns.followed_by, muted)
  @take_happenings(habits, turns.happens, muted)
}

// Keeps an alternation at once if no chain of shorter ones joins its events. The others have to
// wait until it's known which events happen only once.
fn Basis.take_leads(edit self, habits: [Habit], turns: [Int], muted: Set<Rule>) {
  from habits

  proved require @is_sound()
  proved require every at in turns {
    0 <= at < habits.size and habits[at].rule.kind is :alternates
  }

  claim @is_sound() and @grew_from(old @kept, habits, muted)

  for at in turns {
    invariant @is_sound() and @grew_from(old @kept, habits, muted)

    rule = habits[at].rule
    lead = Fact { relation: :leads, first: rule.first, second: rule.second }
    if not @implies(lead) {
      if muted.has(rule) { continue }
      @keep(habits[at])
    }

    prove every run: Trace {
      if all_hold_along(@kept, run) { lead.holds_in(run) }
    } by {
      facts.pair_laws(run, rule.first, rule.second)
    }

    @known.add(lead)
  }
}

// Takes some of the rules that one event is followed by another ahead of the rest, where runs that
// were cut short leave a loop or a gap in their chains.
fn Basis.take_chains(edit self, habits: [Habit], muted: Set<Rule>) {
  from habits

  proved require @is_sound()

  claim @is_sound() and @grew_from(old @kept, habits, muted) and @knows_all(old @known)

  plan = chains.plan(habits, at => @implies(Fact.of(habits[at].rule)))
  @take_in_order(habits, plan.backbone, muted)

  // A chain may go through a pair that has no rule, and so would never get a turn.
  for (first, second) in plan.pairs {
    fact = Fact { relation: :rule(:followed_by), first, second }
    if @implies(fact) { @known.add(fact) }
  }

  // A muted rule leaves its loop open, so the shortest of the others stand in for it.
  if plan.backbone.any(at => muted.has(habits[at].rule)) {
    @take_in_order(habits, plan.spares, muted)
  }
}

// A rule that an event happens may be implied by an earlier event's or a later one's: in "a b a",
// only b's implies the other. So a trial takes them forward, and the ones that it keeps are then
// taken backward. That leaves none which another implies, and the rest follow from those.
fn Basis.take_happenings(edit self, habits: [Habit], turns: [Int], muted: Set<Rule>) {
  from habits

  proved require @is_sound(), every at in turns { 0 <= at < habits.size }

  claim @is_sound() and @grew_from(old @kept, habits, muted) and @knows_all(old @known)
  claim every at in turns { @covers(habits[at], muted) }

  var trial = copy self
  trial.take_in_order(habits, turns, muted)
  kept_events = Set.of(trial.kept[@kept.size..].map(habit => habit.rule.first[..]))
  needed = turns.filter(at => kept_events.has(habits[at].rule.first))
  @take_in_order(habits, needed.reversed(), muted)
  @take_in_order(habits, turns, muted)
}

// Keeps each of the habits at these positions unless it's muted or implied by then.
fn Basis.take_in_order(edit self, habits: [Habit], turns: [Int], muted: Set<Rule>) {
  from habits

  proved require @is_sound(), every at in turns { 0 <= at < habits.size }

  claim @is_sound() and @grew_from(old @kept, habits, muted) and @knows_all(old @known)
  claim every at in turns { @covers(habits[at], muted) }

  for at in turns {
    fact = Fact.of(habits[at].rule)
    if @implies(fact) {
      @known.add(fact)
    } else if not muted.has(habits[at].rule) {
      @keep(habits[at])
    }
  }
}

fn Basis.implies(self, fact: Fact) -> Bool {
  claim every run: Trace {
    if result and facts.all_hold(@known, run) { fact.holds_in(run) }
  }

  facts.is_implied(fact, @known) or facts.is_implied_via_another(fact, @known)
}

fn Basis.keep(edit self, habit: Habit) {
  from habit

  claim @kept == old @kept + [habit] and @known.has(Fact.of(habit.rule))
  claim @knows_all(old @known)
  claim if (old self).is_sound() { @is_sound() }

  @kept.push(habit)
  @known.add(Fact.of(habit.rule))
}
