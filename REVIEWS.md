# Reviews

## 2027-01-09, at 00d1cb4
I found no wrong answer and no panic, and one case that's far too slow.

### Bug: `check` takes minutes if an object breaks many rules
**Input.** 1,000 complete good runs of 1,000 requests each, with default options. In run r, request o has its own id and three events: `begin`, `route{(7 * o + r) % 300}` and `end`. The trace to check is run 0 again, except that its logger lost the ids, so all 3,000 events are about one request.

**Right answer.** A report of 45,451 violations, in seconds. Learning this model takes 6 s, and README.md's Size section warns of no cost in checking: its slowest check is 150 ms, and its example with objects takes 0.2 s. A lost or reused id is just the sort of fault that a user would check a log for, and even `passes()` has to wait for the whole report.

**What it did.** `model.check` took 140 s in a `stet build` program, or 222 s beside two other jobs. The time grows with the good runs: with 100 it took 13 s. If the trace reuses 16 ids in turn, it breaks 11,401 rules, which took 86 s. (Those two also ran beside other jobs.) A trace that breaks three rules takes 0.2 s.

Small data shows it too. Take 20,000 good runs, each the one request `begin route{r % 300} end`, and check a trace with all 300 routes under one id. That took 45 s, for 90,300 violations. With no objects, the same events give 45,150 violations in under 0.2 s.

### For the owner to decide
README.md, NOTES.md or the ticket allows each of these, but each could hurt a user. I saw them all. `open:a` is the event "open" about file "a".

1. **A trace that lost its objects passes, with no hint.** With the good runs from README.md's Objects section, `open:a open:b write:a write:b close:b` is rejected. If `objects_of` returns nothing for those lines, as after a change of log format, or returns another sort, the report is just "broke no rules". Should it mention a sort that every good run had and the trace lacks, or one that's new?
2. **The best evidence can be missing from a report.** Good: 90 of `open flush close`, 9 of `open close`, one `open` and 100 empty runs, at a confidence of 0.9. The trace `open` is blamed only for `"open" and "flush" take turns` (kept by 90, broken by 10), which looks like noise. The missing close (kept by 99, broken by 1) isn't mentioned. It happens with default options too: after one complete `lock unlock` and 100 of `lock unlock lock` cut short, the trace `unlock` is blamed on the evidence of 1 run, though `"lock" precedes every "unlock"` has 101.
3. **Logs with objects are still judged as whole runs.** With README.md's two good runs, the healthy `open:a write:a close:a open:b write:b close:b` breaks `"write" is never followed by "open"`. The remedy is to mute such pairs one by one.
4. **A reused id is one object.** After `open:3 close:3 open:4 close:4`, the healthy `open:3 close:3 open:3 close:3` breaks `for each file, "open" happens at most once`. File descriptors are always reused like that.
5. **Muting a name with itself may not let it repeat.** After `start ping done`, with "ping" and "ping" muted, `start ping ping done` still breaks two rules, since "ping" takes turns with each neighbor. Muting those pairs also gives up the rules that it comes between them.
6. **Runs that are cut short support rules that they had no time to break.** After 100 of `start poll` cut short, `start poll poll done` breaks `"start" and "poll" take turns`, "kept by 100 good runs".
7. **An event that no good run had doesn't fail a trace.** With README.md's good runs, `open:a write:a PANIC:a close:a` passes. A caller who only asks `passes()` never hears of it.

### What I tried
- 4,800 random sets of runs, against a separate model written from README.md and NOTES.md. They had objects of two sorts, ignored events, both endings, several options and up to four mutes. The learned rules and their evidence, verdicts, blamed positions, ids, ranking and contrasts all agreed. The order of mutes made no difference, and nor did muting a pair that had no listed rule.
- README.md's three examples, which print what it says.
- Names with quotes, backslashes, escapes and direction marks, an empty name, and events called "(start)" and "(end)", in reports, graphs and DOT. Empty runs, and a model of no runs. I read the DOT, but didn't run Graphviz on it.
- Size: a line of 2,000 names (9 s to learn, 6 to 9 s for each mute), 5 million events with two busy names, 4 million events about objects, 126,000 kept rules, noisy runs at four confidences, and 45 mutes in a row. Only the case above was out of proportion.

### What's called proved
- README.md said that a mute takes out "just the pair's rules, and never a `happens` rule". That's proved of the rules that are enforced, but not of `model.habits`. After `c a b a`, muting "b" and "c" replaces `"c" happens in every run` with `"b" happens in every run`, which implies it. The same traces are rejected, so I corrected README.md and don't count it as a bug.
- `stet prove` prints "Not proved" for three invariants of `Trace.with_objects`. They're proved through proved.stet: in a scratch copy, a false invariant and a dropped object each made it fail.

## 2027-01-09, at ccddf31
The code is as the last review saw it, so its bug is still open. I found no wrong verdict and no panic. There are two more cases where `check` is far too slow, and one where redundant rules stay. Options are the defaults unless I say otherwise, and times are of a `stet build` program.

### Bug 1: `check` takes minutes on a healthy log with many objects
**Input.** One complete good run of 1,000,000 requests. Request o has its own id and three events: `begin`, `route{(7 * o) % 300}` and `end`. Check that same log.

**Right answer.** "broke no rules", in seconds. Learning takes 1.2 s, and has already weighed every rule against this log. A day's access log is ordinary input, and README.md's Size section warns of no cost in checking.

**What it did.** `model.check` passed the log after 95 s. No rule is broken, so this isn't the last review's case. The same events without objects take 13 ms. The time grows with both the requests and the routes:

| Requests | Routes | Learn | Check |
|-:|-:|-:|-:|
| 1,000,000 | 3 | 0.5 s | 1.7 s |
| 1,000,000 | 30 | 0.6 s | 12 s |
| 1,000,000 | 300 | 1.2 s | 95 s |
| 100,000 | 1,000 | 2.8 s | 17 s |
| 500,000 | 1,000 | 3.3 s | 133 s |

### Bug 2: `check` takes minutes without objects too, if the good runs are grouped
**Input.** 300,000 complete good runs with no objects. Run r is `begin route{r / 1000} end`, so they come route by route, as they would from a folder for each route. The trace is `begin route0 end begin route1 end …` up to route299, as if a server's whole log were passed in place of one request's.

**Right answer.** A report of 45,150 violations, in about 0.2 s. That's how long it takes if the very same good runs come in another order, with run r taking `route{r % 300}`. Learning takes 0.4 s either way.

**What it did.** `model.check` took 358 s, over 2,000 times as long. With 30,000 grouped runs, it took 17 s. The last review found such a trace fast without objects, but its runs weren't grouped.

### Bug 3, a small one: plainly redundant rules stay if a loop's runs are all cut short
**Input.** Good, all cut short, as a daemon's logs are: `a b c`, `a b c a` and `a b c a b`. Check the complete trace `a b c`.

**Right answer.** `every "b" is followed by "a"` (kept by 1) is dropped, and the report has one rule. It follows from two strict rules that are kept, each with more support: `"b" and "c" take turns`, and `every "c" is followed by "a"`. SPEC.md says that implied rules are discarded. README.md only lets one stay if it needs a longer argument than those in src/facts.stet, and this is a chain of two steps that's listed there.

**What it did.** It kept that rule, and reported both. It grows with the loop. Take 200 steps, and 200 good runs that go round once and are cut short after 0 to 199 more. The model has 400 rules, of which 198 are redundant like that, and one complete round is blamed for 199. Whether a trace passes isn't affected.

### For the owner to decide
These are allowed, and aren't in the list above. I saw them all.

1. **One stray object in each good run switches a rule off, at any confidence.** Good: 20 runs of 1,000 requests, each request `begin end`, but for one in each run that has no `end`, such as a request still in flight. Evidence counts runs, so nothing says that a request ends, even at a confidence of 0.01, though 19,980 of 20,000 did. A trace in which only the last of 1,000 requests ends then passes. Yet `graph_of` draws just `begin > end`.
2. **A log that lost its beginning is blamed for that, even if it's marked as cut short.** After `start work stop` and `start work work stop`, the trace `work stop`, cut short, breaks two rules about the missing "start". Rotated logs look like that, and there's no way to mark one.
3. **An explanation can say that the run lacked an event that it had.** If every good file had "open", the trace `open:a tick:b close:a` gets `file "b": the run ended with no "open"`, and `this run: tick`. Both mean the object's history, and not the run. The verdict is right.
4. **A mistyped mute does nothing, and says nothing.** `mute("Lint", "test")` leaves `"lint" and "test" take turns` in force. The ticket asks for that, but a model also has no way to list what's muted in it.

### What I tried
I used a separate project, which took the package by `stet add`.
- 10,000 random cases against a separate model, for what the last review didn't compare: the explanations and both excerpts of 35,670 violations, the line of unseen events, and the printed `graph` and `graph_of` at four shares. They had objects, ignored events, repeated runs and both endings. All agreed.
- The ticket's "same answers, as fast" for programs that mute nothing. On those cases, f139ce5 prints the same habits, reports and graphs, and it learns a line of 1,000 names no faster.
- 20,000 random workflows of branches, loops and parallel steps, searched for kept rules that the other kept ones imply. Besides bug 3, a few such rules stay at a confidence below 1: up to 3% of those kept, on lines whose steps go missing at random. Some `happens` rules that only follow by a chain stay too, which NOTES.md allows.
- Lines and loops of 50 to 200 steps, with a step swapped, dropped or repeated, and with up to six mutes. Muting didn't inflate the rules.
- From a caller's tests: a log of 200,000 events, a `name_of` and an `objects_of` that fail with different types, an empty sort and id, tasks that share and mute one model, and rules of my own of every kind. All were right.

Graphviz isn't installed here, so the DOT still hasn't been run through it.
