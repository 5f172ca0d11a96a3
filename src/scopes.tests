import ./plain { SampleLog, file_rule }

test "a scope lists each file that its question is about, and none twice" (log: SampleLog) {
  (tried, run) = (file_rule("a", each(Kind.all), each("a", "b")), log.run())
  testers = scope_of(tried.kind, :could_test).members(tried, run.objects_of("file"))
  suspects = scope_of(tried.kind, :could_break(run.ending)).members(tried, run.objects_of("file"))
  for number, history in log.histories("file") {
    verdict = plain.verdict_for_each(tried, [history])
    expect testers.has(number) or verdict is :untested
    expect suspects.has(number) or verdict is not :broken(_)
  }

  expect Set.of(testers).size == testers.size and Set.of(suspects).size == suspects.size
}
