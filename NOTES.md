# Notes

## Open questions
None.

## Rules that must always hold
1. A rule that's called strict holds in every good run that I supplied.
2. A rule's support and exceptions are true counts of my runs, and a run without the rule's trigger adds no support.
3. Dropping redundant rules never lets through a trace that the full set would reject, even if the trace is cut short. The full set is every rule that was learned and isn't muted.
4. A trace that I mark as cut short is never blamed for an event that could still come.
5. A report lists exactly the model's rules that my trace broke, with the best evidence first.
6. The good run that's shown for contrast really triggers the broken rule, and keeps it. Its marked events show that.
7. The graph shows only steps that good runs took. It has all the steps of at least my share of the good runs, and of at least my share of the complete ones.
8. Each event has the name that my function gave it, at its position in my own list.
9. The event that's blamed is one of the rule's, and really breaks it.
10. No rule is learned with less support or confidence than I asked for.
11. A run that was cut short is never evidence that two events don't share a run.
12. A complete trace is rejected if it lacks an event that every complete good run had, given enough of those for `min_support`. A trace that's cut short is never blamed for that.
13. One object's events never answer, excuse or break a rule for another. If every history stays the same, interleaving them differently changes no object rule's evidence, nor whether a trace breaks it.
14. Rules 1 to 12 also hold for object rules, whose evidence still counts runs. In a sort's graph, histories take the place of runs. For rule 12, a complete trace is rejected if one of its objects lacks an event that every object of that sort had in the complete good runs.
15. A muted rule is never among a model's rules, and is never reported.
16. Muting never makes a trace fail that passed before, and changes no rule's evidence.
17. What an explanation says is true of the run, or of the object that it names.

## Other rules
- An event that no good run had is listed in the report, but doesn't by itself make a trace fail.
- Of two events that exclude each other and are in equally many complete runs, the trigger is the one whose name sorts first. For an object rule, a run only counts if an object of that sort had the event.
- A strict rule is only dropped for strict ones, and any rule only for those of its own sort. Rules about whole runs count as a sort of their own.
- A rule that an event happens in every run is dropped if a kept one implies it, because its event is known always to precede, or always to follow, the kept one's. It may also be dropped by a chain of such steps. Of a straight line, only the first event's is kept.
- A strict rule that one event is followed by another is dropped if a chain of kept strict ones leads from the one to the other, each saying that its events follow or take turns. That goes for a loop whose runs are all cut short too, where the rules that reach the fewest steps round it are preferred. Once a kept rule is muted, a few such rules may stay.
- Muting two events mutes every rule about both, of any kind and either way round, for the sort that I give or else for whole runs. The same name twice mutes the rule that it happens at most once. A rule that an event happens is never muted.
- Muting gives a new model, in which earlier pairs stay muted. Their order makes no difference, and nor does a repeated pair, or a name or a sort that no good run had.
- A rule that was dropped for a muted one comes back, unless the rest imply it too (rule 3). So a muted model may have more rules, and report one that the first didn't.
- Muting a pair doesn't mute the rules that link its events through a third. If none of the model's rules is about the pair, its rules stay as they are, and the pair is still muted later on.
- The blamed event is the earliest at which the rule was beyond saving. If there's none, it's the earliest that nothing answered.
- No event is blamed for one that never happened. The explanation is `the run ended with no "start"`, or for an object `file "b": its history ended with no "open"`. The excerpt is the last two named events, or `(no events)`. The contrast marks the event's first occurrence.
- A rule of your own that an event excludes itself is broken by that event's first occurrence, whose fault then names its own position. No such rule is ever learned.
- The run for contrast is the supporting run that needs the fewest events added or removed to have the same ones as the trace, in any order. A tie goes to the one that was supplied first.
- Objects come in the order of their first events. Those that begin at the same event come in the order that I listed them.
- A broken object rule is one violation. It lists the objects' ids by the position of each one's breach, and then by which came first. The first is blamed, and the explanation and the excerpt are its history's. The explanation begins with `file "a": `, and ends with ` (and 2 more)` if two others broke the rule too.
- The contrast for an object rule is an object that keeps it, in a good run that supports it. It's the one whose history is closest to the blamed one, measured as for runs. A tie goes to the earlier run, and then to the object that came first.
- Of two violations whose evidence and position both tie, an object rule comes before a rule about whole runs.
- Unseen events, the rules about whole runs and their graph take no notice of objects.
- The graph leaves out whole runs, starting with those whose rarest step was taken by the fewest runs. Complete runs and those that are cut short are ranked together, and are taken until both shares are met. Runs that tie are all in or all out, and an edge counts only the runs that are in. `min_support` doesn't affect it.
- A run that's cut short has no edge to the graph's end.
- Rules, habits, reports and graphs print a control character in a name, a sort or an id as U+FFFD. Their fields keep it as it was, even an `explanation` or an `excerpt`.
