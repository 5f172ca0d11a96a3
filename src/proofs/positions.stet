// Shows that the positions of a rule's two events are enough to judge it.

part of rules

internal spec fn Kind.fits(self, firsts: [Int], seconds: [Int], ending: Ending) -> Bool {
  is_answered = ending is :cut_short
    or firsts.size == 0
    or (seconds.size > 0 and firsts[firsts.size - 1] < seconds[seconds.size - 1])

  match self {
    :precedes => seconds.size == 0 or (firsts.size > 0 and firsts[0] < seconds[0])
    :followed_by => is_answered
    :alternates => take_turns(firsts, seconds) and is_answered
    :excludes => firsts.size == 0 or seconds.size == 0
    :never_followed_by => {
      firsts.size == 0 or seconds.size == 0 or seconds[seconds.size - 1] <= firsts[0]
    }
  }
}

internal spec fn Kind.is_supported_at(self, firsts: [Int], seconds: [Int]) -> Bool {
  @is_triggered(firsts.size, seconds.size) and @fits(firsts, seconds, :complete)
}

spec fn take_turns(firsts: [Int], seconds: [Int]) -> Bool {
  seconds.size <= firsts.size <= seconds.size + 1 and every turn in 0..seconds.size {
    firsts[turn] < seconds[turn] and (turn + 1 == firsts.size or seconds[turn] < firsts[turn + 1])
  }
}

internal proof fn positions_decide(rule: Rule, run: Trace, firsts: [Int], seconds: [Int]) {
  require are_positions(firsts, run.events, rule.first)
  require are_positions(seconds, run.events, rule.second)

  claim rule.holds_in(run) == rule.kind.fits(firsts, seconds, run.ending)
  claim rule.is_supported_by(run) == rule.kind.is_supported_at(firsts, seconds)

  traces.positions_are_ranked(firsts, run.events, rule.first)
  traces.positions_are_ranked(seconds, run.events, rule.second)
  holding_fits(rule, run.events, run.ending, firsts, seconds)
}

proof fn holding_fits(rule: Rule, events: [Text?], ending: Ending, firsts: [Int], seconds: [Int]) {
  require are_positions(firsts, events, rule.first), are_positions(seconds, events, rule.second)

  claim if rule.holds_for(events, ending) { rule.kind.fits(firsts, seconds, ending) } by {
    traces.positions_are_ranked(firsts, events, rule.first)
    traces.positions_are_ranked(seconds, events, rule.second)
  }
}
