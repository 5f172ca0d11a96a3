# eventorder
A Stet package that learns which events always precede, follow, alternate with or exclude others in good runs, and shows which of those habits a bad run broke.

Add it to your project with `stet add PATH/TO/THIS/FOLDER logs/eventorder`, and then:

```stet
import logs/eventorder { Trace }

// Name each event, leaving out ids and times. Return none to ignore one.
fn event_name(line: Str) -> Text? {
  word = try line.words().first()
  if word == "debug" { none } else { word }
}

fn main() {
  logs = [
    ("monday", "open a.txt\nwrite 512\nwrite 80\nclose a.txt"),
    ("tuesday", "open b.txt\ndebug cache\nwrite 16\nclose b.txt"),
  ]

  model = eventorder.learn(logs.map(((name, log)) => Trace.of(name, log.lines(), event_name)))

  bad = "open c.txt\nwrite 64\nclose c.txt\nwrite 8"
  Console.print("{model.check(Trace.of("friday", bad.lines(), event_name, :cut_short))}")
}
```
```text
friday broke 1 rule.

1. "close" is never followed by "write" (kept by 2 good runs)
   "write" at event 4 came after "close" at event 3
   this run: open > write > [close] > [write] > (cut short)
   good run: open > write > [write] > [close]  (monday)
```
Without `:cut_short`, the last write would also be blamed for having no close after it. demo/main.stet is a longer example, which also prints the habits and the graph.

## Objects
If a log interleaves many files, locks or requests, one file's close would answer another's open. So say which objects each event is about, and each sort of object gets rules of its own:

```stet
import logs/eventorder { Object, Trace }

// A line such as "write a" is the event "write", about file "a".
fn event_name(line: Str) -> Text? { copy try line.words().first() }

fn files_in(line: Str) -> List<Object> {
  id = line.words().get(1) else return []
  [Object { sort: "file", id }]
}

fn trace_of(label: Str, log: Str) -> Trace {
  Trace.with_objects(label, log.lines(), event_name, files_in)
}

fn main() {
  model = eventorder.learn([
    trace_of("monday", "open a\nopen b\nwrite a\nclose a\nwrite b\nclose b"),
    trace_of("tuesday", "open c\nopen d\nwrite c\nwrite d\nclose d\nclose c"),
  ])

  Console.print("{model.check(trace_of("friday", "open a\nopen b\nwrite a\nwrite b\nclose b"))}\n")
  Console.print("{model.graph_of("file")}")
}
```
```text
friday broke 1 rule.

1. for each file, "write" and "close" take turns (kept by 2 good runs)
   file "a": "write" at event 3 has no "close" after it
   this run: open > [write]
   good run: open > [write] > [close]  (monday, file "a")

0. (start) -> 1 (4 objects)
1. open > write > close -> 2 (4 objects)
2. (end)
```
An event may be about no object, one or several. An ignored event is about none, and listing an object twice counts once. Within a run, the same sort and id are the same object, even if the id was reused. Runs share no objects.

An object's *history* is its own events, with its run's ending. A rule with a `sort`, such as `Rule { kind: :followed_by, first: "open", second: "close", sort: "file" }`, is judged on each history of that sort. A run's verdict is the first of broken, waiting and kept that any of them gets, or else untested. Evidence still counts runs, so one busy run can't outvote the rest.

A broken object rule is one violation. Its `ids` are the objects that broke it, with the earliest breach first, and that one is blamed. Its contrast's `id` is an object that kept the rule. Positions are still indexes into all the events that you passed.

## Muting
Steps that run side by side may have come in one order by luck. Mute the rules between two of them, and you get a new model:

```stet
import logs/eventorder { Trace }

fn main() {
  model = eventorder.learn([Trace.of_names("monday", ["start", "lint", "test", "done"])])
  muted = model.mute("lint", "test")

  friday = Trace.of_names("friday", ["start", "test", "lint", "done"])
  Console.print("{model.check(friday).violations[0].habit.rule}")
  Console.print("{muted.check(friday)}")
}
```
```text
"lint" and "test" take turns
friday broke no rules.
```
Both steps still have to come between start and done. The first model had dropped some of those rules as redundant, and they come back in the muted one. Rules that link two events through a third still order them, so to free three steps, mute all three pairs.

## Calls
| Call | What it does |
|-|-|
| `Trace.of(label, events, name_of, ending)` | Makes a trace from events of any type. `ending` is `:complete` unless you say `:cut_short`. `Trace.of_names` takes the names themselves. |
| `Trace.with_objects(label, events, name_of, objects_of, ending)` | The same, where `objects_of` lists each event's objects. It isn't called for an event that's ignored. |
| `learn(good_runs, options)` | Returns a `Model`. Its `habits` are the rules that are left once redundant ones are dropped, each with its `evidence`. |
| `all_habits(good_runs, options)` | Returns the rules before any is dropped. |
| `model.mute(a, b, sort)` | Returns a `Model` without any rule about both events, in either order. It mutes only that sort's rules, or with no sort, those about whole runs. The same name twice mutes the rule that it happens at most once, and a `happens` rule is never muted. Earlier pairs stay muted, and an unknown name or sort changes nothing. |
| `model.check(trace)` | Returns a `Report`, with `passes()`, `violations`, and the `unseen` events that no good run had. A violation has its `habit`, its `breach` and a `contrast`. |
| `model.graph(min_share)` | Returns a `Graph` of at least that share of the good runs (0.8 by default) and of the complete ones, with straight stretches merged into one node. `dot()` writes it for Graphviz. |
| `model.graph_of(sort, min_share)` | Returns an `ObjectGraph`, drawn as if each good history of that sort were a good run. An edge's `runs` counts objects, and `typical_objects` gives each one's run and id. It has `dot()` too. |
| `rule.verdict(trace)` | Judges one rule, even one that you wrote: `:kept`, `:untested`, `:waiting` or `:broken(breach)`. |

Rules, habits, reports and graphs print as text. A position in a field is an index into the events that you passed, ignored ones included. In text, events are counted from 1, as a log's lines are. If a run ended without an event that always happens, no event is blamed: the fault is `:none_at_all`, and its position is the number of events that you passed.

## Rules
| Kind | What it says of `first` and `second` | Its trigger |
|-|-|-|
| `precedes` | Every second has an earlier first. | second |
| `followed_by` | Every first has a later second. | first |
| `alternates` | They take turns, starting with first and ending with second. | first |
| `excludes` | No run has both. | first, which is the rarer in complete runs |
| `never_followed_by` | No second comes after a first. For one event, it happens at most once. | both together |
| `happens` | Every complete run has first. Its second is ignored, and in a learned rule is the same event. | a run's end |

A rule's *support* counts the good runs that have its trigger and keep it, and its *exceptions* count those that break it. A *strict* rule has no exceptions. Broken rules are ranked by the odds (support + 1) to (exceptions + 1), and then by which broke first. Only the rules that were kept are ranked, and one of them may have weaker evidence than a rule that was dropped for it.

A good run that's cut short counts for as far as it got, and neither way for a rule that it leaves `:waiting`. It leaves an exclusion waiting if it has only the trigger, so only complete runs support one. It leaves a `happens` rule `:untested`, whatever events it has.

By default every strict rule with any support is learned. `eventorder.Options { min_support: 5, min_confidence: 0.95 }` asks for five supporting runs, and also accepts a rule that 95% of the runs which tested it kept. An exclusion has to meet those from both sides, with each of its events as the trigger. So with `min_support: 5`, an event that only four complete runs had excludes nothing, however many runs had the other.

## Size
Learning takes time for each pair of different names in each run, and memory for each pair of names. So keep ids out of names, or set `min_support` to 2, which skips a name that only one run has. A model keeps its good runs, to show them. These times are from bench/main.stet, on one core:

| Runs | Events | Names | Rules found | Kept | Learn | Check |
|-:|-:|-:|-:|-:|-:|-:|
| 1,000 | 100,000 | 100 | 7,240 | 277 | 0.1 s | 1 ms |
| 10,000 | 2 million | 200 | 28,880 | 557 | 3 s | 21 ms |
| 1,000 | 1 million | 1,000 | 720,400 | 2,797 | 12 s | 10 ms |
| 500,000 | 10 million | 20 | 296 | 53 | 4 s | 150 ms |

Each sort of object is learned like that too, and takes time for each pair of names in each history. It also takes a pass over the runs, so keep ids out of sorts. Learning from a log with 50,000 files open at once, and checking another, takes 0.2 s and 130 MB.

A check's time grows with these things:
- **The model's rules, and the trace's events.** An object is only judged against the rules that it could break, so a healthy request costs the same however many routes the others take.
- **The report,** with each of its violations and ids.
- **The good runs, if a rule is broken.** They're compared with the trace once, in whatever order they came. Each broken rule then tries those that have its rarer event, from the closest, until one supports it. So it also takes time for closer ones that lack its other event, break it or leave it waiting.
- **The different good histories, for each object that's blamed.** It's compared with those that have an event of a rule that it broke, and histories that are the same count once. This is the one to watch: if 40,000 rules each blame another object, and nearly all of 500,000 good histories differ, a check takes 10 to 15 s.

These times are from bench/requests.stet, on one core. A request is three events, "begin", a route and "end":

| Good runs | Routes | The log that's checked | Rules broken | Learn | Check |
|-|-:|-|-:|-:|-:|
| One of 1,000,000 requests | 300 | The same, with an id for each request | 0 | 2 s | 2.5 s |
| One of 500,000 requests | 1,000 | The same, with an id for each request | 0 | 4 s | 1.2 s |
| 1,000 of 1,000 requests | 300 | 1,000 requests, all with one id | 45,451 | 9 s | 0.3 s |
| 300,000 of one request, with no objects | 300 | A request for each route | 45,150 | 0.4 s | 0.1 s |

A log of 1,000,000 requests takes nearly 1 GB.

Muting a model from `learn` takes about as long as learning did, since it finds the dropped rules again. The muted model keeps them all, so muting another pair in it only repeats the dropping, which takes 0.6 s for 720,400 rules. If you go on using the model that you muted, it's copied, with its good runs.

## What's proved
These hold for every call that returns. The end of src/rules.stet defines what each rule means, and the end of src/graphs.stet what a step is. They cover object rules too, where the events that a rule needs or blames are those of one history.

**Traces**, where the events are text and your functions' answers depend on the event alone
- Each event has the name that your function returned for it, in its own position, and an ignored event has none.
- Each object has one history, with its run's ending. It holds just the events that you listed the object for and didn't ignore, once each and in order.
- `Trace.of` and `Trace.with_objects` only fail if a function of yours does.

**Learning**, before anything is muted
- A rule is called strict just if it holds in all the good runs. Support and exceptions are true counts, and a run without the trigger adds no support.
- Every learned rule reaches `min_support` and `min_confidence`. At a confidence of 1, every one is strict. An exclusion's trigger is the rarer of its events in complete runs, or is as rare.
- A trace is rejected if it breaks any rule that has that much support and confidence. An exclusion needs them with each of its events as the trigger.
- A run that was cut short adds no support to an exclusion. Two events only exclude each other if each was in at least `min_support` complete runs that lacked the other. For an object rule, a complete run counts if an object had the one event, and no object had both.
- A complete trace is rejected if it lacks an event that every complete good run had, or if one of its objects lacks an event that every object of that sort had in those runs. This takes at least `min_support` complete good runs, and for an object, each of those has to have one of its sort.
- If every history stays the same, interleaving them differently changes no object rule's evidence, nor whether a trace breaks it. Rules about whole runs do depend on the interleaving.
- Dropping redundant rules never changes whether a trace passes, even one that's cut short. A trace that broke a strict rule still breaks a strict one, but maybe one with less support.

**Muting**
- A muted rule is never among a model's rules, and is never reported, whatever is muted later.
- Only the pair's rules for that sort are muted, and never a `happens` rule. But another rule, even a `happens` rule, may leave `habits` if those that come back imply it.
- A muted model rejects a trace just if it breaks a learned rule that isn't muted, even one that had been dropped. If that rule is strict, so is one in the report.
- Muting never makes a trace fail that passed before. It changes no rule's evidence, nor the good runs that graphs and unseen events come from.

**Reports**
- A trace that's cut short is only blamed for rules that it would break however it went on.
- A report has all of the model's `habits` that the trace broke, and no others. So it leaves out a rule that was dropped as redundant, even one with better evidence.
- Of two broken rules with as many exceptions, the one with more support comes first. Of two with as much support, the one with fewer exceptions does. If both counts tie, the earlier breach does, and then an object rule.
- The blamed event is one of the rule's two. Its fault is true of the trace, and is enough by itself to break the rule. A `happens` rule blames no event. Only a complete trace that lacks its event breaks it, at the position just past the end.
- The run that's named for contrast triggers the rule and keeps it, though if it was cut short, only as far as it got. Its `positions` are the rule's events, in an order that the rule allows. For an exclusion, that's the trigger, in a complete run that lacks the other event. For a `happens` rule, it's the event's first occurrence in a complete run.
- A violation's `ids` are just the objects whose own histories break its rule, and its breach is true of the first. Its contrast names an object that keeps the rule, in a run that supports it, and marks only that object's events.
- The unseen events are just those that the trace had and no good run did.

**Graphs**
- A run is as typical as the number of runs that took its rarest step. The graph takes runs from the most typical down, with all that tie, until it has at least `min_share` (0.8 by default) of all the runs, and of the complete ones.
- Every step in the graph, along an edge or inside a node, was taken by a typical run, and every step that they took is there. An edge counts just the typical runs that took it.
- The same goes for a sort's graph, with its good histories as the runs. Its `typical_objects` are those whose histories were typical.

A share or a confidence is compared with a quotient in floating point, so 9 runs in 10 reach 0.9.

## What's only tested
- All text: that of rules, reports and graphs, the explanations and excerpts, and DOT. The proofs stop at the fields that it's made from. On generated logs, each explanation is read back, and has to be true of the run or of the object that it names.
- `Trace.of` and `Trace.with_objects` for other types of event, and for a function of yours that keeps state. It's called once for each event, in order.
- The options that `learn` and `all_habits` use if you give none, the share that `graph_of` uses, and which way round an exclusion goes if its events are equally rare.
- How rules rank when both of their counts differ, and the order of a model's habits and of the unseen events.
- Which event is blamed if several break a rule, which good run is the closest, and which of its events are marked if several would do.
- The order of a violation's `ids`, and so which object is blamed, that none is listed twice, and which good object is the closest.
- That objects change nothing about whole runs: their rules, their violations and their graph.
- That a muted model's `habits` are the same list whatever the order of the mutes, and that a mute leaves them as they are if none is about its pair.
- The graph's shape: that straight stretches are merged, that no event or step is drawn twice, and the order of nodes and edges.
- How many rules are dropped. That goes by a fixed list of implications (src/facts.stet), so a rule that only follows by a longer argument may stay. On generated loops, and other runs that are all cut short, no kept `followed_by` rule follows from a chain of the others. Which `happens` rules are kept is only tested too.
- How the work grows with the number of names, objects, good runs and broken rules, and with the length of a log, and that only the first mute reads the runs (test/growth.py). test/large_logs.py checks the large logs above in a built program.

Verdicts, blame, mining, muting, reports and graphs are also compared with plain versions, on generated runs that have ignored events and either ending, with and without objects.

## What's checked at run time
No public call is proved never to panic. Indexes, lookups and sums that aren't proved safe are checked as they run, and so are the ranges of `min_support`, `min_confidence` and `min_share`.
