// Shows that a rule's suspects include each object that broke it.

part of suspects

spec fn lists_only(sharers: Sharers, holders: [Int]) -> Bool {
  every _, numbers in sharers {
    every number in numbers { holders.has(number) }
  }
}

// Whether each of these objects that has the name is listed under it.
spec fn lists_all(sharers: Sharers, holders: [Int], name: Str, histories: [Trace]) -> Bool {
  every number in holders {
    if histories[number].positions.has(name) { listed(sharers, name).has(number) }
  }
}

spec fn are_repeaters(numbers: [Int], name: Str, histories: [Trace]) -> Bool {
  (every number in numbers { 0 <= number < histories.size })
    and every number, history in histories {
      if history.positions_of(name).size > 1 { numbers.has(number) }
    }
}

proof fn sharers_are_suspects(sharers: Sharers, rule: Rule, objects: Objects) {
  require needs_both(rule), lists_only(sharers, objects.holders_of(rule.first))
  require lists_all(sharers, objects.holders_of(rule.first), rule.second, objects.histories)

  claim are_suspects(listed(sharers, rule.second), rule, objects.histories)

  positions_decide_each(rule, objects.histories)
}

proof fn positions_decide_each(rule: Rule, histories: [Trace]) {
  claim every history in histories {
    (firsts, seconds) = (history.positions_of(rule.first), history.positions_of(rule.second))
    rule.holds_along(history) == rule.kind.fits(firsts, seconds, history.ending)
  } by {
    rules.positions_decide(
      rule,
      history,
      history.positions_of(rule.first),
      history.positions_of(rule.second),
    )
  }
}
