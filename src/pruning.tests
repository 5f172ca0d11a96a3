import random
import ./evidence
import ./mining { Options, Share }
import ./plain { Letter, Samples, all_runs, rule, run_of, runs_of }
import ./traces { Trace }

// Writes each rule in three characters: < precedes, > followed by, ~ alternates, # excludes,
// ! never followed by and * happens.
fn Rule.in_short(self) -> Text { "{@first}{Char("<>~#!*"[Int(@kind)])}{@second}" }

fn kept_without(words: Str, muted: Str) -> Text {
  habits = mining.mine(runs_of(words), Options {})
  left_out = habits.map(habit => habit.rule).filter(rule => muted.words().has(rule.in_short()))
  prune(habits, Set.of(left_out)).map(habit => habit.rule.in_short()).sorted().join(" ")
}

fn kept_from(words: Str) -> Text { kept_without(words, "") }

test kept_from {
  // A straight line.
  "edcba"            => "b~a c~b d~c e!e e*e e~d"

  // A loop needs its links, and the alternation that closes it.
  "abcde abcdeabcde" => "a*a a~b a~e b~c c~d d~e"

  // Alternation isn't transitive, so a and c don't take turns here.
  "abacbc"           => "a*a a~b b~c c!a"

  // A branch. Only e!a rejects "sea~", whose b is still to come.
  "sabe sxye"        => "a!a a#x a~b e!a e!b e!x e!y s!s s*s s<a s<x s~e x!x x~y"
}

test kept_without {
  // The rules that were dropped for the muted ones come back. Only b!a rejects "aba~".
  "abcd", "b<c b>c b~c c!b"                 => "a!a a*a a~b a~c b~d c~d"
  "abc", "a!a"                              => "a*a a~b a~c b!a b!b b~c"

  // Muting rules that weren't kept brings none back, though longer chains go through them.
  "abcd", "a<d a>d a~d d!a"                 => "a!a a*a a~b b~c c~d"
  "abcd", "a<c a>c a~c c!a b<d b>d b~d d!b" => "a!a a*a a~b b~c c~d"
}

fn keeps(words: Str, wanted: Rule) -> Bool {
  prune(mining.mine(runs_of(words), Options {})).any(habit => habit.rule == wanted)
}

// Rules that tie are taken in order of their names, which could hide a mistake in how they're
// ranked. So these tests try every way of naming their three events.
const namings: List<(Str, Str, Str)> = [
  ("a", "b", "d"),
  ("a", "d", "b"),
  ("b", "a", "d"),
  ("b", "d", "a"),
  ("d", "a", "b"),
  ("d", "b", "a"),
]

test "a rule that an event follows is dropped for the two steps that lead to it" {
  (a, b, d) = each(namings)
  words = "{a}{a}{d}{b}"
  expect keeps(words, rule(a, :followed_by, d)) and keeps(words, rule(d, :alternates, b))
  expect not keeps(words, rule(a, :followed_by, b))
}

test "a rule that an event never follows is only kept for the earliest event that rules it out" {
  (a, b, d) = each(namings)
  words = "{a}{a}{d}{b}"
  expect keeps(words, rule(d, :never_followed_by, a))
  expect not keeps(words, rule(b, :never_followed_by, a))
}

test "an exclusion is only kept for the earliest event of a branch" {
  (a, b, d) = each(namings)
  words = "{d}{b} {a}"
  expect keeps(words, rule(min(a, d), :excludes, max(a, d)))
  expect not keeps(words, rule(a, :excludes, b)) and not keeps(words, rule(b, :excludes, a))
}

test "an exclusion that only a complete trace would get from other rules is kept" {
  // Every a is followed by b, which excludes c. That doesn't reject "ac~".
  kept = prune(mining.mine(runs_of("ab b c c c"), Options {}))
  expect kept.any(habit => habit.rule == rule("a", :excludes, "c"))
}

// The events that the kept rules say happen in every run.
fn kept_happening(words: Str, min_confidence: Share = 1.0) -> Text {
  prune(mining.mine(runs_of(words), Options { min_confidence }))
    .filter(habit => habit.rule.kind is :happens)
    .map(habit => habit.rule.first)
    .sorted()
    .join("")
}

test kept_happening {
  // Of a straight line, the first event is kept, whatever its name.
  "abc", 1.0            => "a"
  "cab cabcab", 1.0     => "c"
  "cba b~", 1.0         => "c"
  "cba cba cba .", 0.75 => "c"

  // Neither event implies the other.
  "ab ba", 1.0          => "ab"
  "abc bac", 1.0        => "ab"

  // A b means that there was an a, but an a needn't be followed by a b.
  "aba", 1.0            => "b"
  "ab aba", 1.0         => "b"
  "abcba", 1.0          => "c"

  // A b is always followed by an a, but an a needn't have a b before it.
  "ba aba", 1.0         => "b"

  // A strict rule isn't dropped for one that has exceptions.
  "aba aba aba a", 0.75 => "ab"
}

test "no kept rule that an event happens is implied by another" (samples: Samples) {
  // Each run gets any letters that it lacks at its end, so that many such rules are learned.
  runs = samples.map(sample => {
    lacked = Letter.all.filter(letter => not sample.letters.has(letter))
    run_of(sample.run().label.trim_suffix("~") + lacked.map(letter => letter.name).join(""))
  })

  all = mining.mine(runs + each(runs_of(""), runs_of("ab")), Options {
    min_confidence: each(1.0, 0.6),
  })

  happening = prune(all).filter(habit => habit.rule.kind is :happens)
  for habit in happening {
    // A strict rule may only be dropped for strict ones.
    usable = all.filter(other => other.is_strict() or not habit.is_strict())
    for other in happening.filter(other => other != habit and usable.has(other)) {
      (event, given) = (habit.rule.first, other.rule.first)
      expect not usable.any(link => {
        link.rule == rule(event, :precedes, given) or link.rule == rule(given, :followed_by, event)
      })
    }
  }
}

// What a loop does at one of its steps, each time round.
type Step = once | twice | optional | branch | any_order
type Steps = List<Step> where 2 <= it.size <= 7

// How many steps each run takes before it's cut short.
type Length = Int where 1 <= it <= 24
type Lengths = List<Length> where 1 <= it.size <= 8

// Returns runs that set up and then go round a loop, with letters that are drawn at random.
fn loop_runs(steps: [Step], lengths: [Length], setup: Int, seed: u32) -> List<Trace> {
  var rng = random.new(seed), letters = "abcdefghijklmnop".char_list()
  rng.shuffle(edit letters)
  lengths.map(length => {
    var word = letters.last_items(setup).map(letter => "{letter}").join("")
    for turn in 0..length {
      at = turn % steps.size
      (own, other) = (letters[2 * at], letters[2 * at + 1])
      is_heads = rng.below(2) == 0
      word.add(match steps[at] {
        :once => "{own}"
        :twice => "{own}{own}"
        :optional => if is_heads { "{own}" } else { "" }
        :branch => if is_heads { "{own}" } else { "{other}" }
        :any_order => if is_heads { "{own}{other}" } else { "{other}{own}" }
      })
    }

    run_of("{word}~")
  })
}

// Returns the rules that an event is followed by another, where a chain of the others says so too.
fn chained(kept: [Habit]) -> List<Text> {
  links = kept.map(habit => habit.rule).filter(rule => rule.kind is :followed_by | :alternates)
  links
    .filter(rule => rule.kind is :followed_by and is_chained(rule, links))
    .map(rule => rule.in_short())
}

fn is_chained(rule: Rule, links: [Rule]) -> Bool {
  var reached = Set.of([rule.first])
  for _ in links {
    for link in links {
      if link != rule and reached.has(link.first) { reached.add(link.second) }
    }
  }

  reached.has(rule.second)
}

test "no kept rule of a loop follows from a chain of the others" (
  steps: Steps,
  lengths: Lengths,
  seed: u32,
) {
  runs = loop_runs(steps, lengths, each(0, 2), seed)
  expect chained(prune(mining.mine(runs, Options { min_support: each(1, 2) }))) == []
}

test "nor does one of any other runs that are all cut short" (samples: Samples) {
  runs = samples.map(sample => plain.Sample { ..sample, ending: :cut_short }.run())
  expect chained(prune(mining.mine(runs, Options {}))) == []
}

test "a plain loop keeps only rules that a step is followed by the next" (
  steps: Steps,
  lengths: Lengths,
  seed: u32,
) {
  plain_steps = steps.map(step => if step is :twice { step } else { :once })
  round = loop_runs(plain_steps, [steps.size], 0, seed)[0].names()
  for habit in prune(mining.mine(loop_runs(plain_steps, lengths, 0, seed), Options {})) {
    if habit.rule.kind is not :followed_by { continue }
    expect habit.rule.second == round[((try round.find(habit.rule.first)) + 1) % round.size]
  }
}

test "muting a loop's way back brings back only the two rules that step over it" {
  runs = "abcde~ abcdea~ abcdeab~ abcdeabc~ abcdeabcd~"
  expect kept_from(runs) == "a~b a~e b~c c~d d~e e!e e>a"
  expect kept_without(runs, "e>a") == "a~b a~e b~c c~d d>a d~e e!e e>b"
}

// Draws about a third of these habits' rules.
fn some_rules_of(habits: [Habit], seed: u32) -> Set<Rule> {
  var rng = random.new(seed)
  Set.of(habits.filter(_ => rng.below(3) == 0).map(habit => habit.rule))
}

test "muting a loop's dropped rules brings none back" (steps: Steps, lengths: Lengths, seed: u32) {
  habits = mining.mine(loop_runs(steps, lengths, 1, seed), Options {})
  kept = prune(habits)
  expect prune(habits, some_rules_of(habits.filter(habit => not kept.has(habit)), seed)) == kept
}

test "of two usual rules that imply each other, one stays" {
  both = [rule("a", :excludes, "b"), rule("b", :excludes, "a")]
  habits =
    both.map(rule => Habit { rule, evidence: evidence.Evidence { support: 9, exceptions: 1 } })
  expect prune(habits).size == 1
}

fn rejects(habits: [Habit], run: Trace) -> Bool {
  habits.any(habit => plain.is_broken(habit.rule, run))
}

const short_runs: List<Trace> = all_runs("abcd", 4)

test "the kept rules reject the same traces as all that aren't muted" (
  samples: Samples,
  seed: u32,
) {
  runs = samples.map(sample => sample.run())
  habits = mining.mine(runs, Options { min_confidence: each(1.0, 0.3) })
  muted = each(Set<Rule>(), some_rules_of(habits, seed))
  (kept, unmuted) = (prune(habits, muted), habits.filter(habit => not muted.has(habit.rule)))
  expect kept.all(habit => unmuted.has(habit) and kept.count(other => other == habit) == 1)

  strict = unmuted.filter(habit => habit.is_strict())
  kept_strict = kept.filter(habit => habit.is_strict())
  for run in short_runs + runs {
    expect rejects(kept, run) == rejects(unmuted, run)
    expect rejects(kept_strict, run) == rejects(strict, run)
  }
}

fn of_sort(habits: [Habit], sort: Str) -> List<Habit> {
  habits.map(habit => Habit { ..habit, rule: Rule { ..habit.rule, sort } })
}

test "each sort is pruned as if there were no others" (a: Samples, b: Samples) {
  options = Options { min_confidence: each(1.0, 0.5) }
  from_a = mining.mine(a.map(sample => sample.run()), options)
  from_b = mining.mine(b.map(sample => sample.run()), options)
  expect prune(from_a + of_sort(from_a, "") + of_sort(from_b, "file"))
    == prune(from_a) + of_sort(prune(from_a), "") + of_sort(prune(from_b), "file")
}
