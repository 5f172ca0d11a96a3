import ./plain { rule, run_of }
import ./rules { Kind }

fn explanation(kind: Kind, word: Str) -> Text {
  (broken, run) = (rule("a", kind, "b"), run_of(word))
  :broken(breach) = broken.verdict(run) else return "not broken"
  explain(broken, breach, run)
}

test explanation {
  :precedes, ".b"          => `"b" at event 2 has no "a" before it`
  :followed_by, "ba"       => `"a" at event 2 has no "b" after it`
  :alternates, "axa"       => `"a" at event 3 came again, with no "b" since event 1`
  :alternates, "abb"       => `"b" at event 3 came again, with no "a" since event 2`
  :excludes, "bxa"         => `"a" at event 3 came after "b" at event 1`
  :never_followed_by, "ab" => `"b" at event 2 came after "a" at event 1`
}

fn excerpt_of(word: Str, marks: [Int]) -> Text { excerpt(run_of(word), marks) }

test excerpt_of {
  "a", [0]          => "[a]"
  "abcdefg", [3]    => "... > b > c > [d] > e > f > ..."
  "abcdef", [0, 5]  => "[a] > b > c > d > e > [f]"
  "abcdefg", [0, 6] => "[a] > b > c > ... > e > f > [g]"
  "..a..b.c..", [7] => "a > b > [c]"
  "ab~", [0, 1]     => "[a] > [b] > (cut short)"
}
