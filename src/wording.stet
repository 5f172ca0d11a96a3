// Puts a breach, and the events around it, into words.

import ./rules { Breach, Rule }
import ./traces { Trace }

// How many events an excerpt shows on each side of a marked one.
const context = 2

// Says what went wrong. Events are counted from 1 here, as a log's lines are.
pub fn explain(rule: Rule, breach: Breach, run: Trace) -> Text {
  at = breach.at
  other = if run.events.get(at) is some(event) and event == rule.second {
    rule.first
  } else {
    rule.second
  }

  match breach.fault {
    :none_before => "{mention(run, at)} has no \"{other}\" before it"
    :none_after => "{mention(run, at)} has no \"{other}\" after it"
    :repeats(earlier) =>
      "{mention(run, at)} came again, with no \"{other}\" since event {earlier + 1}"
    :comes_after(earlier) => "{mention(run, at)} came after {mention(run, earlier)}"
    :none_at_all if rule.sort is none => "the run ended with no \"{rule.first}\""
    :none_at_all => "its history ended with no \"{rule.first}\""
  }
}

// Says what went wrong for the first of these objects, and how many others broke the rule too.
pub fn explain_for_objects(rule: Rule, breach: Breach, run: Trace, sort: Str, ids: [Text]) -> Text {
  others = if ids.size > 1 { " (and {ids.size - 1} more)" } else { "" }
  "{object_name(sort, ids[0])}: {explain(rule, breach, run)}{others}"
}

pub fn object_name(sort: Str, id: Str) -> Text { "{sort} \"{id}\"" }

fn mention(run: Trace, at: Int) -> Text { "\"{name_at(run, at)}\" at event {at + 1}" }

fn name_at(run: Trace, at: Int) -> Str {
  run.events[at] else panic("an ignored event is never shown")
}

// Shows the events at these positions in brackets, with a few on each side. "..." stands for those
// that are left out, apart from ignored ones. If none is marked, it shows how the run ended.
pub fn excerpt(run: Trace, marks: [Int]) -> Text {
  require marks.is_sorted()
  require every mark in marks { 0 <= mark < run.events.size and run.events[mark] is not none }

  // An event's rank is its place among those that aren't ignored.
  var parts = List<Text>(), next_rank = 0
  for mark in marks {
    rank = run.named.partition_point(at => at < mark)
    start = max(rank - context, next_rank)
    if start > next_rank { parts.push("...") }
    next_rank = min(rank + context + 1, run.named.size)
    for at in run.named[start..next_rank] {
      parts.push(if marks.has(at) { "[{name_at(run, at)}]" } else { name_at(run, at) })
    }
  }

  if marks.is_empty() {
    if run.named.is_empty() { parts.push("(no events)") }
    if run.named.size > context { parts.push("...") }
    for at in run.named.last_items(context) { parts.push(name_at(run, at)) }
  } else if next_rank < run.named.size {
    parts.push("...")
  }

  if run.ending is :cut_short { parts.push("(cut short)") }
  parts.join(" > ")
}
