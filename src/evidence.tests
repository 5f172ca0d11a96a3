import ./plain { SampleLogs, file_rule, logs_of }

fn votes_on(kind: Kind, logs: Str) -> (Int, Int) {
  found = tally_objects(kind, "file", Set.of<Text>(["a", "b"]), logs_of(logs)).evidence(0, 1)
  (found.support, found.exceptions)
}

test votes_on {
  // A run counts once, however many of its files keep the rule or break it.
  :followed_by, "a:x,y,z b:x,y,z | a:x,y,z b:x"           => (1, 1)

  // One file that's waiting is enough to make its run count neither way.
  :followed_by, "a:x,y b:x~ | a:x b:x,y~"                 => (1, 0)
  :excludes, "a:x b:y | a:x b:y~ | a:x b:x~"              => (1, 1)

  // A run may lack either event, or any file.
  :alternates, "a:x,y~ | a:x,y a:y~ | b:x | a b a:lock=x" => (0, 2)
}

test "the votes agree with judging each history" (logs: SampleLogs) {
  // One letter is left out, and the others aren't in order.
  names = Set.of<Text>(["d", "a", "b"])
  for kind in Kind.all.filter(kind => kind is not :happens) {
    tallies = tally_objects(kind, "file", names, logs.map(log => log.run()))
    for first, a in names.keys() {
      for second, b in names.keys() {
        found = tallies.evidence(first, second)
        expect (found.support, found.exceptions)
          == plain.evidence(file_rule(a, kind, b), logs.map(log => log.histories("file")))
      }
    }
  }
}
