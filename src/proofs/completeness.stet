// Shows that mining misses no rule that has enough evidence.

part of mining

pub spec fn support_for(rule: Rule, runs: [Trace]) -> Int {
  runs.count(run => rule.is_supported_by(run))
}

pub spec fn mirrored(rule: Rule) -> Rule { Rule { ..rule, first: rule.second, second: rule.first } }

pub spec fn has_rule(habits: [Habit], rule: Rule) -> Bool {
  any habit in habits { habit.rule == rule }
}

spec fn runs_with(name: Str, sort: Str?, runs: [Trace]) -> Int {
  runs.count(run => run.name_index_of(sort).has(name))
}

// Whether the rule for a pair of names has been found, if it's one that has to be.
spec fn is_settled(
  kind: Kind,
  sort: Str?,
  names: Set<Text>,
  first: Int,
  second: Int,
  runs: [Trace],
  options: Options,
  habits: [Habit],
) -> Bool {
  if not (0 <= first < names.size and 0 <= second < names.size) { return true }
  rule = evidence.rule_at(kind, sort, names, first, second)
  (support, mirrored_support) = (support_for(rule, runs), support_for(mirrored(rule), runs))
  is_due = kind is not :excludes
    or support < mirrored_support
    or (support == mirrored_support and first < second)
  if is_due and has_enough_evidence(rule, runs, options) { has_rule(habits, rule) }
}

pub proof fn facts_of_one_run(rule: Rule, run: Trace) {
  claim if rule.is_supported_by(run) {
    run.name_index_of(rule.sort).has(rule.first)
      and if rule.kind is :excludes {
        rule.first != rule.second
      } else {
        rule.kind is :happens or run.name_index_of(rule.sort).has(rule.second)
      }
  }

  claim if rule.kind is :excludes { rule.holds_in(run) == mirrored(rule).holds_in(run) }

  if rule.sort is some(sort) {
    objects = run.objects_of(sort)
    prove every history in objects.histories {
      (if rule.is_supported_along(history) { has_its_events(rule, history) })
        and if rule.kind is :excludes {
          rule.holds_along(history) == mirrored(rule).holds_along(history)
        }
    } by {
      facts_of_one_sequence(rule, history)
    }
  } else {
    facts_of_one_sequence(rule, run)
  }
}

spec fn has_its_events(rule: Rule, run: Trace) -> Bool {
  run.events.has(rule.first)
    and if rule.kind is :excludes {
      rule.first != rule.second
    } else {
      rule.kind is :happens or run.events.has(rule.second)
    }
}

proof fn facts_of_one_sequence(rule: Rule, run: Trace) {
  claim if rule.is_supported_along(run) { has_its_events(rule, run) }
  claim if rule.kind is :excludes { rule.holds_along(run) == mirrored(rule).holds_along(run) }
}

proof fn support_needs_both_events(rule: Rule, runs: [Trace]) {
  claim support_for(rule, runs) <= runs_with(rule.first, rule.sort, runs)
  claim if rule.kind is not :happens {
    support_for(if rule.kind is :excludes { mirrored(rule) } else { rule }, runs)
      <= runs_with(rule.second, rule.sort, runs)
  }

  prove every run in runs {
    (if rule.is_supported_by(run) {
      run.name_index_of(rule.sort).has(rule.first)
        and (rule.kind is :excludes | :happens or run.name_index_of(rule.sort).has(rule.second))
    }) and if mirrored(rule).is_supported_by(run) { run.name_index_of(rule.sort).has(rule.second) }
  } by {
    facts_of_one_run(rule, run)
    facts_of_one_run(mirrored(rule), run)
  }
}

proof fn supported_sorts_are_there(rule: Rule, runs: [Trace], options: Options) {
  require has_enough_evidence(rule, runs, options)

  claim if rule.sort is some(sort) {
    any run in runs { run.objects.has(sort) }
  }
}

proof fn exclusions_are_mutual(rule: Rule, runs: [Trace], options: Options) {
  require rule.kind is :excludes, has_enough_evidence(rule, runs, options)

  claim has_enough_evidence(mirrored(rule), runs, options) and rule.first != rule.second

  prove every run in runs {
    rule.holds_in(run) == mirrored(rule).holds_in(run)
      and if rule.is_supported_by(run) { rule.first != rule.second }
  } by {
    facts_of_one_run(rule, run)
  }
}

proof fn second_is_ignored(rule: Rule, runs: [Trace], options: Options) {
  require rule.kind is :happens, has_enough_evidence(rule, runs, options)

  claim has_enough_evidence(Rule { ..rule, second: rule.first }, runs, options)
}

proof fn none_is_missed(
  rule: Rule,
  names: Set<Text>,
  runs: [Trace],
  options: Options,
  habits: [Habit],
) {
  require rule.kind is not :happens
  require names.has(rule.first), names.has(rule.second), has_enough_evidence(rule, runs, options)
  require every a in 0..names.size {
    every b in 0..names.size {
      is_settled(rule.kind, rule.sort, names, a, b, runs, options, habits)
    }
  }

  claim is_among(rule, habits)

  if names.position(rule.first) is some(a) and names.position(rule.second) is some(b) {
    if rule.kind is :excludes { exclusions_are_mutual(rule, runs, options) }
  }
}
