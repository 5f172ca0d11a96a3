import system { FakeStdout }

test "the demo finds the table that wasn't copied, but not while the copy could still come" {
  var stdout = FakeStdout.new()
  with Console = edit stdout { main() }
  printed = stdout.out.utf8_lossy()
  expect printed.contains("2. lock > copy > unlock -> 3 (4 runs), 2 (3 runs)\n")
  expect printed.contains("failed.log broke 2 rules.\n\n1. \"lock\" and \"copy\" take turns")
  expect printed.contains(`"lock" at event 5 has no "copy" after it`)
  expect printed.ends_with("the start of failed.log broke no rules.\n")
}
