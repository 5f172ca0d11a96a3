import ./plain { Letter, SampleLog, all_runs, file_rule, log_of, rule, run_of }

fn verdict_of(kind: Kind, word: Str) -> Verdict { rule("a", kind, "b").verdict(run_of(word)) }

fn broken(at: Int, fault: Fault) -> Verdict { :broken(Breach { at, fault }) }

test verdict_of {
  :precedes, "abb"            => :kept
  :precedes, "aa"             => :untested
  :precedes, "cbab"           => broken(1, :none_before)
  :precedes, "b~"             => broken(0, :none_before)
  :followed_by, "aab"         => :kept
  :followed_by, "b"           => :untested
  :followed_by, "ab.aa"       => broken(3, :none_after)
  :followed_by, "aba~"        => :waiting
  :followed_by, "ab~"         => :kept
  :alternates, "acbab"        => :kept
  :alternates, ""             => :untested
  :alternates, "ba"           => broken(0, :none_before)
  :alternates, "abb"          => broken(2, :repeats(1))
  :alternates, "abaab"        => broken(3, :repeats(2))
  :alternates, "aba"          => broken(2, :none_after)
  :alternates, "aba~"         => :waiting
  :alternates, "aca~"         => broken(2, :repeats(0))
  :excludes, "aca"            => :kept
  :excludes, "aca~"           => :waiting
  :excludes, "b~"             => :untested
  :excludes, "b"              => :untested
  :excludes, "bbca~"          => broken(3, :comes_after(0))
  :never_followed_by, "bba"   => :kept
  :never_followed_by, "a"     => :untested
  :never_followed_by, "baabb" => broken(3, :comes_after(1))
  :happens, "ca"              => :kept
  :happens, ""                => broken(0, :none_at_all)
  :happens, "bc."             => broken(3, :none_at_all)
  :happens, "a~"              => :untested
  :happens, "b~"              => :untested
}

test "a breach is about the blamed event, and any earlier one that its fault names" {
  expect Breach { at: 5, fault: each(Fault.none_before, :none_after) }.positions() == [5]
  expect Breach { at: 5, fault: each(Fault.repeats(2), :comes_after(2)) }.positions() == [2, 5]
  expect Breach { at: 5, fault: :none_at_all }.positions().is_empty()
}

test "an event that's never followed by itself happens at most once" {
  once = rule("a", :never_followed_by, "a")
  expect once.verdict(run_of("bab")) == :kept
  expect once.verdict(run_of("aba")) == broken(2, :comes_after(0))
  expect "{once}" == `"a" happens at most once`
}

test "verdicts agree with the plain version on every short run" {
  tried = rule("a", each(Kind.all), each("a", "b"))
  for run in all_runs("abc.", 6) {
    verdict = tried.verdict(run)
    expect (verdict is :broken(_)) == plain.is_broken(tried, run)
    expect (verdict is :kept) == plain.is_supported(tried, run)
    if verdict is :broken(breach) { expect plain.breach_in(tried, run) == breach }
  }
}

test "a run that's cut short is blamed exactly when no ending could keep the rule" {
  tried = rule("a", each(Kind.all), "b")
  for run in all_runs("abc.", 5).filter(run => run.ending is :cut_short) {
    start = run.label.trim_suffix("~")
    can_be_kept =
      ["", "a", "b", "ab", "ba"].any(rest => { not plain.is_broken(tried, run_of(start + rest)) })

    expect (tried.verdict(run) is :broken(_)) == not can_be_kept
  }
}

// Sets a rule's text beside the orders of its two events that it rejects.
fn reading_of(kind: Kind) -> (Text, Text) {
  tried = rule("a", kind, "b")
  rejected = ["ab", "ba"].filter(word => tried.verdict(run_of(word)) is :broken(_))
  ("{tried}", rejected.join(" "))
}

test reading_of {
  :precedes          => (`"a" precedes every "b"`, "ba")
  :followed_by       => (`every "a" is followed by "b"`, "ba")
  :alternates        => (`"a" and "b" take turns`, "ba")
  :excludes          => (`"a" and "b" are never in the same run`, "ab ba")
  :never_followed_by => (`"a" is never followed by "b"`, "ab")
  :happens           => (`"a" happens in every run`, "")
}

fn file_verdict_of(kind: Kind, words: Str) -> Verdict {
  file_rule("a", kind, "b").verdict(log_of(words))
}

test file_verdict_of {
  // One file's events don't answer, excuse or break a rule for another.
  :followed_by, "a:x a:y b:y"      => broken(0, :none_after)
  :precedes, "a:x b:y"             => broken(1, :none_before)
  :alternates, "a:x a:y b:x b:y"   => :kept
  :excludes, "a:x b:y"             => :kept
  :never_followed_by, "a:x b:y"    => :untested
  :happens, "a:x b:y ."            => broken(3, :none_at_all)

  // Nor do events that are about no file.
  :followed_by, "a:x b b:lock=x"   => broken(0, :none_after)
  :happens, "b b:lock=x"           => :untested

  // Broken comes before waiting, and that before kept.
  :alternates, "a:x a:y b:y b:y~"  => broken(3, :repeats(2))
  :alternates, "a:x b:x a:y~"      => :waiting
  :alternates, "a:x b:x c:y~"      => :kept
  :excludes, "a:x b:y~"            => :waiting

  // The earliest breach is blamed, and then the file that came first.
  :excludes, "a:x . a:y b:y b:x"   => broken(3, :comes_after(2))
  :excludes, "c:x a:y a:x b:y,x"   => broken(3, :comes_after(2))
  :alternates, "c:x a:y b:y b:y,x" => broken(3, :none_before)
}

test "verdicts about objects agree with the plain version" (log: SampleLog) {
  (run, files) = (log.run(), log.histories("file"))
  for kind in Kind.all {
    for second in Letter.all {
      tried = file_rule("a", kind, second.name)
      expect tried.verdict(run) == plain.verdict_for_each(tried, files)
    }
  }
}

fn file_text_of(kind: Kind, second: Str) -> Text { "{file_rule("a", kind, second)}" }

test file_text_of {
  :precedes, "b"          => `for each file, "a" precedes every "b"`
  :followed_by, "b"       => `for each file, every "a" is followed by "b"`
  :alternates, "b"        => `for each file, "a" and "b" take turns`
  :excludes, "b"          => `no file has both "a" and "b"`
  :never_followed_by, "b" => `for each file, "a" is never followed by "b"`
  :never_followed_by, "a" => `for each file, "a" happens at most once`
  :happens, "a"           => `every file has "a"`
}
