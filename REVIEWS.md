# Reviews

## 2027-01-09, at 00d1cb4
I found no wrong answer and no panic, and one case that's far too slow.

### Bug: `check` takes minutes if an object breaks many rules
**Input.** 1,000 complete good runs of 1,000 requests each, with default options. In run r, request o has its own id and three events: `begin`, `route{(7 * o + r) % 300}` and `end`. The trace to check is run 0 again, except that its logger lost the ids, so all 3,000 events are about one request.

**Right answer.** A report of 45,451 violations, in seconds. Learning this model takes 6 s, and README.md's Size section warns of no cost in checking: its slowest check is 150 ms, and its example with objects takes 0.2 s. A lost or reused id is just the sort of fault that a user would check a log for, and even `passes()` has to wait for the whole report.

**What it did.** `model.check` took 140 s in a `stet build` program, or 222 s beside two other jobs. The time grows with the good runs: with 100 it took 13 s. If the trace reuses 16 ids in turn, it breaks 11,401 rules, which took 86 s. (Those two also ran beside other jobs.) A trace that breaks three rules takes 0.2 s.

Small data shows it too. Take 20,000 good runs, each the one request `begin route{r % 300} end`, and check a trace with all 300 routes under one id. That took 45 s, for 90,300 violations. With no objects, the same events give 45,150 violations in under 0.2 s.

### For the owner to decide
README.md, NOTES.md or the ticket allows each of these, but each could hurt a user. I saw them all. `open:a` is the event "open" about file "a".

1. **A trace that lost its objects passes, with no hint.** With the good runs from README.md's Objects section, `open:a open:b write:a write:b close:b` is rejected. If `objects_of` returns nothing for those lines, as after a change of log format, or returns another sort, the report is just "broke no rules". Should it mention a sort that every good run had and the trace lacks, or one that's new?
2. **The best evidence can be missing from a report.** Good: 90 of `open flush close`, 9 of `open close`, one `open` and 100 empty runs, at a confidence of 0.9. The trace `open` is blamed only for `"open" and "flush" take turns` (kept by 90, broken by 10), which looks like noise. The missing close (kept by 99, broken by 1) isn't mentioned. It happens with default options too: after one complete `lock unlock` and 100 of `lock unlock lock` cut short, the trace `unlock` is blamed on the evidence of 1 run, though `"lock" precedes every "unlock"` has 101.
3. **Logs with objects are still judged as whole runs.** With README.md's two good runs, the healthy `open:a write:a close:a open:b write:b close:b` breaks `"write" is never followed by "open"`. The remedy is to mute such pairs one by one.
4. **A reused id is one object.** After `open:3 close:3 open:4 close:4`, the healthy `open:3 close:3 open:3 close:3` breaks `for each file, "open" happens at most once`. File descriptors are always reused like that.
5. **Muting a name with itself may not let it repeat.** After `start ping done`, with "ping" and "ping" muted, `start ping ping done` still breaks two rules, since "ping" takes turns with each neighbor. Muting those pairs also gives up the rules that it comes between them.
6. **Runs that are cut short support rules that they had no time to break.** After 100 of `start poll` cut short, `start poll poll done` breaks `"start" and "poll" take turns`, "kept by 100 good runs".
7. **An event that no good run had doesn't fail a trace.** With README.md's good runs, `open:a write:a PANIC:a close:a` passes. A caller who only asks `passes()` never hears of it.

### What I tried
- 4,800 random sets of runs, against a separate model written from README.md and NOTES.md. They had objects of two sorts, ignored events, both endings, several options and up to four mutes. The learned rules and their evidence, verdicts, blamed positions, ids, ranking and contrasts all agreed. The order of mutes made no difference, and nor did muting a pair that had no listed rule.
- README.md's three examples, which print what it says.
- Names with quotes, backslashes, escapes and direction marks, an empty name, and events called "(start)" and "(end)", in reports, graphs and DOT. Empty runs, and a model of no runs. I read the DOT, but didn't run Graphviz on it.
- Size: a line of 2,000 names (9 s to learn, 6 to 9 s for each mute), 5 million events with two busy names, 4 million events about objects, 126,000 kept rules, noisy runs at four confidences, and 45 mutes in a row. Only the case above was out of proportion.

### What's called proved
- README.md said that a mute takes out "just the pair's rules, and never a `happens` rule". That's proved of the rules that are enforced, but not of `model.habits`. After `c a b a`, muting "b" and "c" replaces `"c" happens in every run` with `"b" happens in every run`, which implies it. The same traces are rejected, so I corrected README.md and don't count it as a bug.
- `stet prove` prints "Not proved" for three invariants of `Trace.with_objects`. They're proved through proved.stet: in a scratch copy, a false invariant and a dropped object each made it fail.
