# Notes

## Open questions
- **What does "exclude" mean?** It could be "never in the same run" or "never afterward", as with a write after a close. Both are learned, as `excludes` and `never_followed_by`.
- **What is a rule that isn't strict?** The spec speaks of strict rules, and names no others. Here it's one that some good runs break. None is learned unless the caller asks for them.
- **May a good run be cut short?** Here it may. It counts for as far as it got, and a rule that it leaves waiting gains neither support nor an exception from it.
- **May a rule be dropped for one with weaker evidence?** Here it may, and the report then ranks the fault by the weaker one. "a precedes b", kept by 99 runs of 100, is dropped for "a and b take turns", kept by 50, so a b with no a can come last in a report. That happens to strict rules too, if good runs were cut short while a b was due. The alternative is to keep the stronger rule as well, and often report one fault twice.
- **Should a run that's cut short count as typical?** Here it does, and it has fewer steps that could be rare. If 8 good runs of 10 were cut short at their first event, the default graph shows only that event. The alternative is to take the share from the complete runs.
- **Should a trace pass if no rule applies to it?** Here it does, since no rule says that an event has to happen. So a run passes if it died before its first event, or if none of its names is known. The alternative is a kind of rule that every complete run has some event.

## Rules that must always hold
1. A rule that's called strict holds in every good run that I supplied.
2. A rule's support and exceptions are true counts of my runs, and a run without the rule's trigger adds no support.
3. Dropping redundant rules never lets through a trace that the full set would reject, even if the trace is cut short.
4. A trace that I mark as cut short is never blamed for an event that could still come.
5. A report lists exactly the model's rules that my trace broke, with the best evidence first.
6. The good run that's shown for contrast really triggers the broken rule, and keeps it. Its marked events show that.
7. The graph shows only steps that good runs took. It has all the steps of at least the share of runs that I asked for.
8. Each event has the name that my function gave it, at its position in my own list.
9. The event that's blamed is one of the rule's, and really breaks it.
10. No rule is learned with less support or confidence than I asked for.
11. A run that was cut short is never evidence that two events don't share a run.

## Other rules
- An event that no good run had is listed in the report, but doesn't by itself make a trace fail.
- Of two events that exclude each other and are in equally many complete runs, the trigger is the one whose name sorts first.
- A strict rule is only dropped for strict ones.
- The blamed event is the earliest at which the rule was beyond saving. If there's none, it's the earliest that nothing answered.
- A rule of your own that an event excludes itself is broken by that event's first occurrence, whose fault then names its own position. No such rule is ever learned.
- The run for contrast is the supporting run that needs the fewest events added or removed to have the same ones as the trace, in any order. A tie goes to the one that was supplied first.
- The graph leaves out whole runs, starting with those whose rarest step was taken by the fewest runs. Runs that tie are all in or all out, and an edge counts only the runs that are in. `min_support` doesn't affect it.
- A run that's cut short has no edge to the graph's end.
- Rules, habits, reports and graphs print a control character in a name as U+FFFD. Their fields keep the name as it was, even an `explanation` or an `excerpt`.
