import ./evidence { Evidence }
import ./indexed_runs { RunIndex }
import ./plain { file_rule, log_of, rule }
import ./rules { Kind, Rule }

// Checks a log against these rules, each of which one good run supports.
fn violations_of(kept: [Rule], good: Str, bad: Str) -> List<Violation> {
  habits = kept.map(rule => Habit { rule, evidence: Evidence { support: 1 } })
  good_runs = [log_of(good, "monday")]
  index = RunIndex.of(good_runs)
  violations(habits, log_of(bad), GoodRuns(good_runs, index))
}

fn blame_for(kind: Kind, bad: Str) -> (Text, Text) {
  found = violations_of([file_rule("a", kind, "b")], "a:m b:m", bad)[0]
  (found.ids.join(""), found.explanation)
}

test blame_for {
  // Files are listed by the position of their breaches, and then by which came first.
  :alternates, "c:x c:y a:y a:z,x" => ("yxz", `file "y": "a" at event 3 has no "b" after it (and 2 more)`)
  :happens, "c:z a:x c:y"          => ("zy", `file "z": its history ended with no "a" (and 1 more)`)

  // Each event is counted in the whole log.
  :alternates, "a:y a:x b:y a:x"   => ("x", `file "x": "a" at event 4 came again, with no "b" since event 2`)
}

test "both excerpts show only their object's history" {
  violations =
    violations_of([file_rule("a", :precedes, "b")], "a:m d:n b:m d", "c:x d:y c:x c:x d b:x d:y~")

  expect "{Report { label: "friday", violations, unseen: [] }}" == """
    friday broke 1 rule.

    1. for each file, "a" precedes every "b" (kept by 1 good run)
       file "x": "b" at event 6 has no "a" before it
       this run: ... > c > c > [b] > (cut short)
       good run: [a] > [b]  (monday, file "m")
    """
}

test "an object rule only comes first if the evidence and the position both tie" {
  both = [rule("a", :precedes, "b"), file_rule("a", :precedes, "b")]
  expect violations_of(both, "a:m b:m", "b:x").map(found => found.habit.rule) == both.reversed()
  expect violations_of(both, "a:m b:m", "b b:x").map(found => found.habit.rule) == both
}
