// Learns how backups go from five good logs, and then finds what was wrong with a failed one.
import eventorder { Trace }

// In these logs a line is a time, an event and its details.
const good_logs: [(Str, [u8])] = embed "good/"
const failed_log: [u8] = embed "failed.log"

// An event's name leaves out the time and the details, which differ from run to run.
fn event_name(line: Str) -> Text? {
  name = try line.words().get(1)
  if name == "debug" { none } else { name }
}

fn main() {
  good_runs = good_logs.map(((name, log)) => Trace.of(name, log.utf8_lossy().lines(), event_name))
  model = eventorder.learn(good_runs)

  Console.print("Habits:")
  for habit in model.habits { Console.print("  {habit}") }

  Console.print("\nTypical runs:\n{model.graph()}\n")

  lines = failed_log.utf8_lossy().lines()
  Console.print("{model.check(Trace.of("failed.log", lines, event_name))}\n")

  // This is the same backup while it was still running, so nothing is overdue yet.
  so_far = Trace.of("the start of failed.log", lines[..5], event_name, :cut_short)
  Console.print("{model.check(so_far)}")
}
