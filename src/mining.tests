import ./plain { Letter, SampleLogs, Samples, Sequences, Sort, logs_of, rule, runs_of }

fn evidence_for(wanted: Rule, words: Str, options: Options = Options {}) -> (Int, Int)? {
  habit = try mine(runs_of(words), options).first_where(habit => habit.rule == wanted)
  (habit.evidence.support, habit.evidence.exceptions)
}

test "a run without the trigger adds no support" {
  expect evidence_for(rule("a", :precedes, "b"), "ab aab a c") == (2, 0)
  expect evidence_for(rule("a", :followed_by, "b"), "ab b b c") == (1, 0)
  expect evidence_for(rule("a", :alternates, "b"), "abab c") == (1, 0)
}

test "one exception rules out a strict rule, but not a usual one" {
  words = "ab ".repeat(9) + "b"
  expect evidence_for(rule("a", :precedes, "b"), words) is none
  expect evidence_for(rule("a", :precedes, "b"), words, Options { min_confidence: 0.9 }) == (9, 1)
  expect evidence_for(rule("a", :precedes, "b"), words, Options { min_confidence: 0.91 }) is none
}

test "a good run that's cut short while an event is due counts neither way" {
  expect evidence_for(rule("a", :followed_by, "b"), "ab a~ aba~ ab~") == (2, 0)
  expect evidence_for(rule("a", :followed_by, "b"), "ab a") is none
}

test "an exclusion is learned once, and its support comes from the rarer event" {
  expect evidence_for(rule("b", :excludes, "a"), "a a a b") == (1, 0)
  expect evidence_for(rule("a", :excludes, "b"), "a a a b") is none
}

test "an exclusion's support and rarity are counted in complete runs" {
  expect evidence_for(rule("b", :excludes, "a"), "a a a b b b~ b~") == (2, 0)
  expect evidence_for(rule("a", :excludes, "b"), "a a a b b b~ b~") is none
}

test "a run that's cut short with both events is still an exception to their exclusion" {
  words = "a a a b b b~ b~ ab~"
  expect not mine(runs_of(words), Options {}).any(habit => habit.rule.kind is :excludes)
  expect evidence_for(rule("b", :excludes, "a"), words, Options { min_confidence: 0.5 }) == (2, 1)
}

test "runs that are cut short still support a rule that one event never follows another" {
  expect evidence_for(rule("b", :never_followed_by, "a"), "ab ab~") == (2, 0)
  expect evidence_for(rule("a", :never_followed_by, "a"), "a~ a~") == (2, 0)
}

test "an exclusion isn't learned unless each of its events has the support" {
  options = Options { min_support: 2 }
  expect evidence_for(rule("a", :excludes, "b"), "a a a b", options) is none
  expect evidence_for(rule("b", :excludes, "a"), "a a a b", options) is none
  expect evidence_for(rule("b", :excludes, "a"), "a a a b b", options) == (2, 0)

  // Three runs in four that had an a kept the rule, but only one in two that had a b.
  usual = Options { min_confidence: 0.75 }
  expect evidence_for(rule("a", :excludes, "b"), "a a a b ab", usual) is none
  expect evidence_for(rule("b", :excludes, "a"), "a a a b ab", usual) is none
}

test "a run that's cut short counts neither way for a rule that an event happens" {
  happens = rule("a", :happens, "a")
  expect evidence_for(happens, "a aba a~ b~ ~") == (2, 0)
  expect evidence_for(happens, "a aba a~", Options { min_support: 3 }) is none
  expect evidence_for(happens, "a~ a~") is none
}

test "a complete run without an event is an exception to the rule that it happens" {
  (happens, words) = (rule("b", :happens, "b"), "ab ".repeat(9) + each("a", "."))
  expect evidence_for(happens, words, Options { min_confidence: each(1.0, 0.91) }) is none
  expect evidence_for(happens, words, Options { min_confidence: each(0.9, 0.5) }) == (9, 1)
}

test "a name that too few runs have is skipped, however often they have it" {
  expect common_names(none, runs_of("baxxx aby"), 2).keys() == ["a", "b"]
}

test "runs with no events teach nothing" {
  expect mine([], Options {}).is_empty()
  expect mine(runs_of(".. ~"), Options {}).is_empty()
}

test "a habit says how many runs kept it and broke it" {
  usual = Habit {
    rule: rule("a", :excludes, "b"),
    evidence: Evidence { support: 9, exceptions: 1 },
  }

  expect "{usual}" == `"a" and "b" are never in the same run (kept by 9 good runs, broken by 1)`
  expect "{Habit { ..usual, evidence: Evidence { support: 1, exceptions: 4 } }}"
    == `"a" and "b" are never in the same run (kept by 1 good run, broken by 4)`
}

test "a sort's names are those that enough runs have for its objects" {
  expect common_names("file", logs_of("a:x b:x,y c d:lock=x | a:x b c d:lock=x"), 2).keys() == ["a"]
}

// Tries every rule of one sort on every run.
fn plain_mine(sort: Str?, runs: [Sequences], min_support: Int, min_percent: Int) -> List<Habit> {
  var habits = List<Habit>()
  for kind in Kind.all {
    for first in Letter.all {
      for second in Letter.all {
        if kind is :happens and second != first { continue }
        tried = Rule { kind, first: first.name, second: second.name, sort }
        (support, exceptions) = plain.evidence(tried, runs)
        var weakest = support
        if kind is :excludes {
          if rarity(runs, second.name) < rarity(runs, first.name) { continue }
          reversed = Rule { ..tried, first: second.name, second: first.name }
          weakest = min(support, plain.evidence(reversed, runs).0)
        }

        if weakest >= min_support and weakest * 100 >= (weakest + exceptions) * min_percent {
          habits.push(Habit { rule: tried, evidence: Evidence { support, exceptions } })
        }
      }
    }
  }

  habits
}

fn rarity(runs: [Sequences], name: Str) -> (Int, Text) {
  (runs.count(run => run.any(own => own.ending is :complete and own.events.has(name))), name)
}

fn as_wholes(runs: [Trace]) -> List<Sequences> { runs.map(run => List.filled(1, run)) }

test "mining agrees with trying every rule on every run" (samples: Samples) {
  runs = samples.map(sample => sample.run())
  for min_support in 1..=3 {
    for percent in [100, 75, 50, 1] {
      options = Options { min_support, min_confidence: F64(percent) / 100.0 }
      expect mine(runs, options) == plain_mine(none, as_wholes(runs), min_support, percent)
    }
  }
}

test "mining agrees with trying every rule on every history" (logs: SampleLogs) {
  runs = logs.map(log => log.run())
  for (min_support, percent) in [(1, 100), (2, 100), (1, 50), (2, 60)] {
    options = Options { min_support, min_confidence: F64(percent) / 100.0 }
    for_objects = Sort.all.flat_map(sort => {
      plain_mine(sort.name, logs.map(log => log.histories(sort.name)), min_support, percent)
    })

    expect mine(runs, options)
      == plain_mine(none, as_wholes(runs), min_support, percent) + for_objects
  }
}
