# Notes

## Open questions
None.

## Rules that must always hold
These hold for rules about objects as they do for rules about whole runs.

1. A rule that's called strict holds in every good run that I supplied.
2. A rule's support and exceptions are true counts of my runs, even for a rule about objects. A run without the rule's trigger adds no support, and one that was cut short is never evidence that two events don't share a run.
3. No rule is learned with less support or confidence than I asked for.
4. Dropping redundant rules never lets through a trace that the full set would reject, even if the trace is cut short. The full set is every rule that was learned and isn't muted.
5. A complete trace is rejected if it lacks an event that every complete good run had, or if one of its objects lacks an event that every object of that sort had in those runs, given enough of them for `min_support`. A trace that I mark as cut short is never blamed for that, nor for any other event that could still come.
6. A report lists exactly the model's rules that my trace broke, with the best evidence first.
7. The event that's blamed is one of the rule's, and really breaks it. What its explanation says is true of the run, or of the object that it names.
8. The good run that's shown for contrast really triggers the broken rule, and keeps it. Its marked events show that.
9. The graph shows only steps that good runs took. It has all the steps of at least my share of the good runs, and of at least my share of the complete ones. In a sort's graph, histories take the place of runs.
10. Each event has the name that my function gave it, at its position in my own list.
11. One object's events never answer, excuse or break a rule for another. If every history stays the same, interleaving them differently changes no object rule's evidence, nor whether a trace breaks it.
12. A muted rule is never among a model's rules, and is never reported. Muting never makes a trace fail that passed before, and changes no rule's evidence.

## Other rules
**Learning**
- Of two events that exclude each other and are in equally many complete runs, the trigger is the one whose name sorts first. For an object rule, a run only counts if an object of that sort had the event.
- A strict rule is only dropped for strict ones, and any rule only for those of its own sort. Rules about whole runs count as a sort of their own.
- A rule that an event happens in every run is dropped if a kept one implies it, because its event is known always to precede, or always to follow, the kept one's. It may also be dropped by a chain of such steps. Of a straight line, only the first event's is kept.
- A strict rule that one event is followed by another is dropped if a chain of kept strict ones leads from the one to the other, each saying that its events follow or take turns. That goes for a loop whose runs are all cut short too, where the rules that reach the fewest steps round it are preferred. Once a kept rule is muted, a few such rules may stay.
- A muted model's rules depend only on which pairs are muted, and not on their order or on a repeat. A rule that was dropped for a muted one comes back unless the rest imply it, so a muted model may have more rules, and report one that the first didn't. If none of a model's rules is about the pair, they stay as they are, and the pair is still muted later on.

**Reports**
- The blamed event is the earliest at which the rule was beyond saving. If there's none, it's the earliest that nothing answered.
- If an event never happened, the explanation is `the run ended with no "start"`, or for an object `file "b": its history ended with no "open"`. The excerpt is the last two named events, or `(no events)`.
- A run that's cut short leaves an exclusion `:waiting` if it has only the trigger, and a `happens` rule `:untested` whatever events it has.
- A rule of your own that an event excludes itself is broken by that event's first occurrence, whose fault then names its own position. No such rule is ever learned.
- Objects come in the order of their first events, and those that begin at the same event in the order that I listed them. That order breaks a tie among a violation's `ids`.
- The explanation and the excerpt of a broken object rule are those of the blamed object's history. The explanation begins with `file "a": `, and ends with ` (and 2 more)` if two others broke the rule too.
- The contrast is the supporting run that needs the fewest events added or removed to have the same ones as the trace, in any order. For an object rule, it's the object whose history is closest to the blamed one by that measure, of those that keep the rule in a supporting run. A tie goes to the run that was supplied first, and then to the object that came first.

**Graphs and text**
- An edge counts only the typical runs, whatever `min_support` is, and a run that's cut short has no edge to the graph's end.
- Rules, habits, reports and graphs print a control character in a name, a sort or an id as U+FFFD. Their fields keep the character, even an `explanation` or an `excerpt`.
