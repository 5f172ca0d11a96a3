import ./evidence
import ./indexed_runs { RunIndex }
import ./plain { file_rule, log_of, logs_of, rule, run_of, runs_of }
import ./rules { Kind }

fn chosen_for(broken: Rule, good_runs: [Trace], blamed: Trace) -> Contrast {
  found = evidence.Evidence {
    support: good_runs.count(run => broken.verdict(run) is :kept),
    exceptions: good_runs.count(run => broken.verdict(run) is :broken(_)),
  }

  (habit, index) = (Habit { rule: broken, evidence: found }, RunIndex.of(good_runs))
  place = keepers.closest_to(blamed, broken.sort, [habit], GoodRuns(good_runs, index))[0]
  Contrast.at(place else panic("no good run supports the rule"), broken, good_runs)
}

fn contrast_for(kind: Kind, good: Str, bad: Str) -> (Int, List<Int>) {
  chosen = chosen_for(rule("a", kind, "b"), runs_of(good), run_of(bad))
  (chosen.index, chosen.positions)
}

test contrast_for {
  // The closest run wins, and the earliest of those that tie.
  :precedes, "abyy xabz xazb", "xbz"    => (1, [1, 2])

  // A closer run is passed over if it lacks the trigger, breaks the rule or leaves it waiting.
  :followed_by, "x xa xa~ bx.ayb", "xa" => (3, [3, 5])
  :excludes, "a~ xya", "ab"             => (1, [2])

  // Ignored events make no difference.
  :alternates, "abx a....b", "a"        => (1, [0, 5])
  :never_followed_by, "a bbaa", "ab"    => (1, [1, 2])
  :excludes, "b xa", "ab"               => (1, [1])
}

test "the marks are the earliest pair that shows the rule" {
  expect contrast_for(:precedes, ".aabab", "b") == (0, [1, 3])
  expect contrast_for(:followed_by, "b.aabab", "a") == (0, [2, 4])
  expect contrast_for(:alternates, ".a.bab", "a") == (0, [1, 3])
  expect contrast_for(:excludes, ".axa", "ab") == (0, [1])
  expect contrast_for(:happens, "xa~ x.axa", "x") == (1, [2])
  expect chosen_for(rule("a", :never_followed_by, "a"), runs_of("x.ab"), run_of("aa")).positions
    == [2]
}

fn file_contrast_for(kind: Kind, good: Str, blamed: Str) -> (Int, Text?, List<Int>) {
  chosen = chosen_for(file_rule("a", kind, "b"), logs_of(good), log_of(blamed))
  (chosen.index, chosen.id, chosen.positions)
}

test file_contrast_for {
  // The closest history wins, however unlike the trace the rest of its run is.
  :alternates, "a:x c:x b:x | d d a:x c:x . a:y b:x b:y", "a"     => (1, "y", [5, 7])

  // A tie goes to the earlier run, and then to the file that came first.
  :alternates, "c:y a:x a:y b:x b:y c:x | a:z b:z c:z", "a"       => (0, "y", [2, 4])

  // A file that keeps the rule is passed over if another in its run breaks it or leaves it waiting.
  :alternates, "a:x b:x a:y | a:x b:x a:y~ | a:z b:z c:z", "a"    => (2, "z", [0, 1])

  // So is one that doesn't test the rule.
  :precedes, "a:x a:y c:y c:y b:y", "a"                           => (0, "y", [1, 4])

  // A history that's passed over in one run may win in a later one, but not against an earlier tie.
  :alternates, "a:x b:x a:y | a:z b:z", "a"                       => (1, "z", [0, 1])
  :alternates, "a:x b:x c:x a:y | c:y a:y b:y | a:z b:z c:z", "a" => (1, "y", [1, 2])
}
