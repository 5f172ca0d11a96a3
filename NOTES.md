# Notes

## Open questions
None.

## Rules that must always hold
1. A rule that's called strict holds in every good run that I supplied.
2. A rule's support and exceptions are true counts of my runs, and a run without the rule's trigger adds no support.
3. Dropping redundant rules never lets through a trace that the full set would reject, even if the trace is cut short.
4. A trace that I mark as cut short is never blamed for an event that could still come.
5. A report lists exactly the model's rules that my trace broke, with the best evidence first.
6. The good run that's shown for contrast really triggers the broken rule, and keeps it. Its marked events show that.
7. The graph shows only steps that good runs took. It has all the steps of at least my share of the good runs, and of at least my share of the complete ones.
8. Each event has the name that my function gave it, at its position in my own list.
9. The event that's blamed is one of the rule's, and really breaks it.
10. No rule is learned with less support or confidence than I asked for.
11. A run that was cut short is never evidence that two events don't share a run.
12. A complete trace is rejected if it lacks an event that every complete good run had, given enough of those for `min_support`. A trace that's cut short is never blamed for that.

## Other rules
- An event that no good run had is listed in the report, but doesn't by itself make a trace fail.
- Of two events that exclude each other and are in equally many complete runs, the trigger is the one whose name sorts first.
- A strict rule is only dropped for strict ones.
- A rule that an event happens in every run is dropped if a kept one implies it, because its event is known always to precede, or always to follow, the kept one's. It may also be dropped by a chain of such steps. Of a straight line, only the first event's is kept.
- The blamed event is the earliest at which the rule was beyond saving. If there's none, it's the earliest that nothing answered.
- No event is blamed for one that never happened. The explanation is `the run ended with no "start"`, and the excerpt is the last two named events, or `(no events)`. The contrast marks the event's first occurrence.
- A rule of your own that an event excludes itself is broken by that event's first occurrence, whose fault then names its own position. No such rule is ever learned.
- The run for contrast is the supporting run that needs the fewest events added or removed to have the same ones as the trace, in any order. A tie goes to the one that was supplied first.
- The graph leaves out whole runs, starting with those whose rarest step was taken by the fewest runs. Complete runs and those that are cut short are ranked together, and are taken until both shares are met. Runs that tie are all in or all out, and an edge counts only the runs that are in. `min_support` doesn't affect it.
- A run that's cut short has no edge to the graph's end.
- Rules, habits, reports and graphs print a control character in a name as U+FFFD. Their fields keep the name as it was, even an `explanation` or an `excerpt`.
