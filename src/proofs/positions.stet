// Shows that the positions of a rule's two events are enough to judge it.

part of rules

internal spec fn Kind.fits(self, firsts: [Int], seconds: [Int], ending: Ending) -> Bool {
  is_answered = ending is :cut_short
    or firsts.size == 0
    or (seconds.size > 0 and firsts[firsts.size - 1] < seconds[seconds.size - 1])

  match self {
    :precedes => seconds.size == 0 or (firsts.size > 0 and firsts[0] < seconds[0])
    :followed_by => is_answered
    :alternates => take_turns(firsts, seconds) and is_answered
    :excludes => firsts.size == 0 or seconds.size == 0
    :never_followed_by => {
      firsts.size == 0 or seconds.size == 0 or seconds[seconds.size - 1] <= firsts[0]
    }
    :happens => ending is :cut_short or firsts.size > 0
  }
}

internal spec fn Kind.is_supported_at(self, firsts: [Int], seconds: [Int], ending: Ending) -> Bool {
  @is_triggered(firsts.size, seconds.size, ending)
    and @fits(firsts, seconds, :complete)
    and if self is :excludes { ending is :complete }
}

spec fn take_turns(firsts: [Int], seconds: [Int]) -> Bool {
  seconds.size <= firsts.size <= seconds.size + 1 and every turn in 0..seconds.size {
    firsts[turn] < seconds[turn] and (turn + 1 == firsts.size or seconds[turn] < firsts[turn + 1])
  }
}

internal proof fn positions_decide(rule: Rule, run: Trace, firsts: [Int], seconds: [Int]) {
  require are_positions(firsts, run.events, rule.first)
  require are_positions(seconds, run.events, rule.second)

  claim rule.holds_along(run) == rule.kind.fits(firsts, seconds, run.ending)
  claim rule.is_supported_along(run) == rule.kind.is_supported_at(firsts, seconds, run.ending)

  traces.positions_are_ranked(firsts, run.events, rule.first)
  traces.positions_are_ranked(seconds, run.events, rule.second)
  holding_fits(rule, run.events, run.ending, firsts, seconds)
}

// A history that triggers a rule and doesn't break it supports it, unless it can be left waiting.
internal proof fn holding_is_support(rule: Rule, histories: [Trace]) {
  claim every history in histories {
    may_wait = history.ending is :cut_short and rule.kind is :followed_by | :alternates | :excludes
    if rule.holds_along(history) and rule.is_triggered_along(history) and not may_wait {
      rule.is_supported_along(history)
    }
  }

  claim every history in histories {
    has_both = history.events.has(rule.first) and history.events.has(rule.second)
    if rule.kind is :excludes { rule.holds_along(history) == not has_both }
  }
}

proof fn holding_fits(rule: Rule, events: [Text?], ending: Ending, firsts: [Int], seconds: [Int]) {
  require are_positions(firsts, events, rule.first), are_positions(seconds, events, rule.second)

  claim if rule.holds_for(events, ending) { rule.kind.fits(firsts, seconds, ending) } by {
    traces.positions_are_ranked(firsts, events, rule.first)
  }
}

spec fn none_within(positions: [Int], start: Int, end: Int) -> Bool {
  every at in positions { at < start or end <= at }
}

// `Breach.is_true_along`, in terms of the positions of the rule's two events.
spec fn Breach.is_true_at(self, kind: Kind, firsts: [Int], seconds: [Int], ending: Ending) -> Bool {
  (is_first, is_second) = (firsts.has(@at), seconds.has(@at))
  match @fault {
    :none_before => kind is :precedes | :alternates and is_second and none_within(firsts, 0, @at)
    :none_after => kind is :followed_by | :alternates
      and is_first
      and ending is :complete
      and every second in seconds { second <= @at }
    :repeats(earlier) => kind is :alternates
      and earlier < @at
      and ((is_first and firsts.has(earlier) and none_within(seconds, earlier, @at))
        or (is_second and seconds.has(earlier) and none_within(firsts, earlier, @at)))
    :comes_after(earlier) => {
      is_in_order = firsts.has(earlier) and is_second
      is_reversed = seconds.has(earlier) and is_first
      (kind is :never_followed_by and earlier < @at and is_in_order)
        or (kind is :excludes and earlier <= @at and (is_in_order or is_reversed))
    }
    :none_at_all => false
  }
}

proof fn positions_show_breach(rule: Rule, run: Trace, breach: Breach) {
  spec firsts = run.positions_of(rule.first)
  spec seconds = run.positions_of(rule.second)

  claim if rule.kind is not :happens {
    breach.is_true_at(rule.kind, firsts, seconds, run.ending) == breach.is_true_along(rule, run)
  }

  traces.positions_ascend(firsts, run.events, rule.first)
  traces.positions_ascend(seconds, run.events, rule.second)
}
