// Puts a breach, and the events around it, into words.

import ./rules { Breach, Rule }
import ./traces { Trace }

// How many events an excerpt shows on each side of a marked one.
const context = 2

// Says what went wrong. Events are counted from 1 here, as a log's lines are.
pub fn explain(rule: Rule, breach: Breach, run: Trace) -> Text {
  other = if name_at(run, breach.at) == rule.second { rule.first } else { rule.second }
  culprit = mention(run, breach.at)
  match breach.fault {
    :none_before => "{culprit} has no \"{other}\" before it"
    :none_after => "{culprit} has no \"{other}\" after it"
    :repeats(earlier) => "{culprit} came again, with no \"{other}\" since event {earlier + 1}"
    :comes_after(earlier) => "{culprit} came after {mention(run, earlier)}"
  }
}

fn mention(run: Trace, at: Int) -> Text { "\"{name_at(run, at)}\" at event {at + 1}" }

fn name_at(run: Trace, at: Int) -> Str {
  run.events[at] else panic("an ignored event is never shown")
}

// Shows the events at these positions in brackets, with a few on each side. "..." stands for those
// that are left out, apart from ignored ones.
pub fn excerpt(run: Trace, marks: [Int]) -> Text {
  require every mark in marks { 0 <= mark < run.events.size and run.events[mark] is not none }

  var shown = copy marks
  for mark in marks {
    shown.append(named_events(run, mark, -1, context))
    shown.append(named_events(run, mark, 1, context))
  }

  shown.sort()
  shown.dedup()

  var parts = List<Text>(), previous = -1
  for at in shown {
    if named_events(run, previous, 1, 1) != [at] { parts.push("...") }
    parts.push(if marks.has(at) { "[{name_at(run, at)}]" } else { name_at(run, at) })
    previous = at
  }

  if not named_events(run, previous, 1, 1).is_empty() { parts.push("...") }
  if run.ending is :cut_short { parts.push("(cut short)") }
  parts.join(" > ")
}

// Returns the positions of the next few events that aren't ignored, going backward if step is -1.
fn named_events(run: Trace, start: Int, step: Int, count: Int) -> List<Int> {
  var found = List<Int>()
  for distance in 1..=run.events.size {
    at = start + step * distance
    if found.size == count or at < 0 or at >= run.events.size { break }
    if run.events[at] is not none { found.push(at) }
  }

  found
}
