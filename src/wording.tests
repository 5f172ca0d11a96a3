import ./plain { rule, run_of }
import ./rules { Kind }

fn explanation(kind: Kind, word: Str) -> Text {
  (broken, run) = (rule("a", kind, "b"), run_of(word))
  :broken(breach) = broken.verdict(run) else return "not broken"
  explain(broken, breach, run)
}

test explanation {
  :precedes, ".b"          => `"b" at event 2 has no "a" before it`
  :followed_by, "ba"       => `"a" at event 2 has no "b" after it`
  :alternates, "ba"        => `"b" at event 1 has no "a" before it`
  :alternates, "ab.a"      => `"a" at event 4 has no "b" after it`
  :alternates, "axa"       => `"a" at event 3 came again, with no "b" since event 1`
  :alternates, "abb"       => `"b" at event 3 came again, with no "a" since event 2`
  :excludes, "a.b"         => `"b" at event 3 came after "a" at event 1`
  :excludes, "bxa"         => `"a" at event 3 came after "b" at event 1`
  :happens, "b."           => `the run ended with no "a"`
  :never_followed_by, "ab" => `"b" at event 2 came after "a" at event 1`
}

// The capital letters are the marked events.
fn excerpt_of(word: Str) -> Text {
  letters = word.char_list()
  marks = List.filled_by(letters.size, at => at).filter(at => letters[at] is 'A'..='Z')
  excerpt(run_of(word.lower_ascii()), marks)
}

test excerpt_of {
  "A"          => "[a]"
  "abcDefg"    => "... > b > c > [d] > e > f > ..."
  "AbcdeF"     => "[a] > b > c > d > e > [f]"
  "AbcdefG"    => "[a] > b > c > ... > e > f > [g]"
  "..a..b.C.." => "a > b > [c]"
  "AB~"        => "[a] > [b] > (cut short)"

  // With no marks, it's the last two events that aren't ignored.
  "abc."       => "... > b > c"
  ".a.b"       => "a > b"
  "a"          => "a"
  ".."         => "(no events)"
  ""           => "(no events)"
}
