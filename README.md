# eventorder
This Stet package finds out what went wrong in a run of a job, a build or a server, by comparing its log with those of runs that went well. It learns which events always precede, follow, alternate with or exclude others in the good runs. Then it shows which of those habits a bad run broke, beside a good run that kept them.

## Checking a run
Add the package to your project with `stet add PATH/TO/THIS/FOLDER logs/eventorder`. Save this program as src/main.stet, and run it with `stet run`. It turns each log into a *trace*, which is a list of named events, learns a *model* from the good traces, and checks a bad one.

```stet
import logs/eventorder { Trace }

// Name each event, leaving out ids and times. Return none to ignore one.
fn event_name(line: Str) -> Text? {
  word = try line.words().first()
  if word == "debug" { none } else { word }
}

fn main() {
  logs = [
    ("monday", "open a.txt\nwrite 512\nwrite 80\nclose a.txt"),
    ("tuesday", "open b.txt\ndebug cache\nwrite 16\nclose b.txt"),
  ]

  model = eventorder.learn(logs.map(((name, log)) => Trace.of(name, log.lines(), event_name)))

  bad = "open c.txt\nwrite 64\nclose c.txt\nwrite 8"
  Console.print("{model.check(Trace.of("friday", bad.lines(), event_name, :cut_short))}")
}
```
```text
friday broke 1 rule.

1. "close" is never followed by "write" (kept by 2 good runs)
   "write" at event 4 came after "close" at event 3
   this run: open > write > [close] > [write] > (cut short)
   good run: open > write > [write] > [close]  (monday)
```
`:cut_short` says that the run was still going when its log ended. Without it, the last write would also be blamed for having no close after it. For a longer example, which also prints the habits and a graph, run `stet run demo/main.stet` in this folder.

## What's proved and what's only tested
The compiler proves these things for every call that returns:
- The counts behind each rule are true, and a rule that's called strict holds in every good run.
- Dropping redundant rules never changes whether a trace passes.
- A report has just the model's rules that the trace broke, and the good run beside each one keeps it.
- A trace that's cut short is never blamed for an event that could still come.
- A muted rule is never reported, and muting never makes a trace fail that passed before.
- A graph shows only steps that good runs took.

The wording of reports and graphs is only tested. So are which good run is the closest, which event is blamed if several could be, how many rules are dropped, and speed. No public call is proved never to panic. [The last section](#the-checks-in-full) has the full lists.

## Limits that you'll meet
- **An event that no good run had doesn't by itself fail a trace.** The report lists it in `unseen`, so look there as well as at `passes()`.
- **A log that lost its beginning is blamed for that, even if it's marked as cut short.** Only the end of a log may be missing.
- **A good run that's cut short supports rules that it had no time to break.** If the good runs all stop after `start poll`, a second poll breaks a rule.
- **A trace that lost all its [objects](#objects) breaks no object rule,** and nothing in the report says that they're missing.
- **One unfinished object in each complete good run switches off the rule that objects finish, at any confidence.** Evidence counts runs, and none of those runs supports the rule.
- **A log with objects is still judged as a whole run too.** If the good runs all opened their files before writing any, a run that takes one file at a time breaks a rule until you mute it.
- **[Muting](#muting) a name with itself may not let it repeat.** After `start ping done`, "ping" still has to take turns with each of its neighbors.

## Objects
If a log interleaves many files, locks or requests, one file's close would answer another's open. So say which objects each event is about, and each sort of object gets rules of its own:

```stet
import logs/eventorder { Object, Trace }

// A line such as "write a" is the event "write", about file "a".
fn event_name(line: Str) -> Text? { copy try line.words().first() }

fn files_in(line: Str) -> List<Object> {
  id = line.words().get(1) else return []
  [Object { sort: "file", id }]
}

fn trace_of(label: Str, log: Str) -> Trace {
  Trace.with_objects(label, log.lines(), event_name, files_in)
}

fn main() {
  model = eventorder.learn([
    trace_of("monday", "open a\nopen b\nwrite a\nclose a\nwrite b\nclose b"),
    trace_of("tuesday", "open c\nopen d\nwrite c\nwrite d\nclose d\nclose c"),
  ])

  Console.print("{model.check(trace_of("friday", "open a\nopen b\nwrite a\nwrite b\nclose b"))}\n")
  Console.print("{model.graph_of("file")}")
}
```
```text
friday broke 1 rule.

1. for each file, "write" and "close" take turns (kept by 2 good runs)
   file "a": "write" at event 3 has no "close" after it
   this run: open > [write]
   good run: open > [write] > [close]  (monday, file "a")

0. (start) -> 1 (4 objects)
1. open > write > close -> 2 (4 objects)
2. (end)
```
An event may be about no object, one or several. An ignored event is about none, and listing an object twice counts once. Within a run, the same sort and id are the same object, even if the id was reused. Runs share no objects.

An object's *history* is its own events, with its run's ending. A rule with a `sort` is judged on each history of that sort. A run's verdict is the first of broken, waiting and kept that any of them gets, or else untested. Evidence still counts runs, so one busy run can't outvote the rest.

A broken object rule is one violation. Its `ids` are the objects that broke it, with the earliest breach first, and that one is blamed. Its contrast's `id` is an object that kept the rule.

## Muting
Steps that run side by side may have come in one order by luck. Mute the rules between two of them, and you get a new model:

```stet
import logs/eventorder { Trace }

fn main() {
  model = eventorder.learn([Trace.of_names("monday", ["start", "lint", "test", "done"])])
  muted = model.mute("lint", "test")

  friday = Trace.of_names("friday", ["start", "test", "lint", "done"])
  Console.print("{model.check(friday).violations[0].habit.rule}")
  Console.print("{muted.check(friday)}")
}
```
```text
"lint" and "test" take turns
friday broke no rules.
```
Both steps still have to come between start and done, because rules that were only dropped for the muted ones come back. Rules that link two events through a third still order them, so to free three steps, mute all three pairs.

## Calls
| Call | What it does |
|-|-|
| `Trace.of(label, events, name_of, ending)` | Makes a trace from events of any type. `ending` is `:complete` unless you say `:cut_short`. `Trace.of_names` takes the names themselves. |
| `Trace.with_objects(label, events, name_of, objects_of, ending)` | Does the same, and calls `objects_of` for each event that isn't ignored. |
| `learn(good_runs, options)` | Returns a `Model`. Its `habits` are the rules that are left once redundant ones are dropped, each with its `evidence`. |
| `all_habits(good_runs, options)` | Returns the rules before any is dropped. |
| `model.check(trace)` | Returns a `Report`, with `passes()`, `violations` and `unseen`. A violation has its `habit`, its `breach`, and a good run as its `contrast`. |
| `model.mute(a, b, sort)` | Returns a `Model` without any rule about both events, in either order, for that sort or else for whole runs. The same name twice mutes the rule that it happens at most once, and a `happens` rule is never muted. Earlier pairs stay muted, and an unknown name or sort changes nothing. |
| `model.graph(min_share)` | Returns a `Graph` of the typical runs, with straight stretches merged into one node. `dot()` writes it for Graphviz. |
| `model.graph_of(sort, min_share)` | Returns an `ObjectGraph`, drawn as if each good history of that sort were a good run. An edge's `runs` counts objects, and `typical_objects` gives each one's run and id. It has `dot()` too. |
| `rule.verdict(trace)` | Judges one rule, even one that you wrote, as `:kept`, `:untested`, `:waiting` or `:broken(breach)`. |

Rules, habits, reports and graphs print as text, which counts events from 1. A position in a field is an index into all the events that you passed, ignored ones included. If an event never happened, the fault is `:none_at_all`, and its position is the number of events.

A run is as typical as the number of runs that took its rarest step. A graph takes runs from the most typical down, with all that tie, until it has at least `min_share` (0.8 by default) of all the runs, and of the complete ones.

## Rules
| Kind | What it says of `first` and `second` | Its trigger |
|-|-|-|
| `precedes` | Every second has an earlier first. | second |
| `followed_by` | Every first has a later second. | first |
| `alternates` | They take turns, starting with first and ending with second. | first |
| `excludes` | No run has both. | first, which is the rarer in complete runs |
| `never_followed_by` | No second comes after a first. For one event, it happens at most once. | both together |
| `happens` | Every complete run has first. Its second is ignored, and in a learned rule is the same event. | a run's end |

A rule's *support* counts the good runs that have its trigger and keep it, and its *exceptions* count those that break it. A *strict* rule has no exceptions. A good run that's cut short counts for as far as it got, and neither way for a rule that it leaves `:waiting`. Only complete runs support an `excludes` or a `happens` rule.

Broken rules are ranked by the odds (support + 1) to (exceptions + 1), then by which broke first, and then with an object rule first. A rule that was dropped as redundant isn't reported, even if it had better evidence.

By default every strict rule with any support is learned. `eventorder.Options { min_support: 5, min_confidence: 0.95 }` asks for five supporting runs, and also accepts a rule that 95% of the runs which tested it kept. An exclusion has to meet those with each of its events as the trigger. A share or a confidence is compared with a quotient in floating point, so 9 runs in 10 reach 0.9.

## Time and memory
Learning takes time for each pair of different names in each run or history, memory for each pair of names, and a pass over the runs for each sort. So keep ids out of names and sorts. A `min_support` of 2 skips a name that only one run has. These are the median times of five runs of bench/main.stet, on one core of a machine whose times vary by as much as half:

| Runs | Events | Names | Rules found | Kept | Learn | Check |
|-:|-:|-:|-:|-:|-:|-:|
| 1,000 | 100,000 | 100 | 7,240 | 277 | 0.2 s | 1 ms |
| 10,000 | 2 million | 200 | 28,880 | 557 | 6 s | 33 ms |
| 1,000 | 1 million | 1,000 | 720,400 | 2,797 | 11 s | 12 ms |
| 500,000 | 10 million | 20 | 296 | 53 | 6 s | 210 ms |

A check's time grows with the model's rules, the trace's events and the size of the report, but an object is only judged against the rules that it could break. If a rule is broken, it also grows with the good runs, or for each blamed object, with the different good histories that have an event of a rule that it broke. That last is the one to watch. If 40,000 rules each blame another object, and nearly all of 500,000 good histories differ, a check takes 10 to 15 s.

These times are from bench/requests.stet, on one core. A request is three events, "begin", a route and "end":

| Good runs | Routes | The log that's checked | Rules broken | Learn | Check |
|-|-:|-|-:|-:|-:|
| One of 1,000,000 requests | 300 | The same, with an id for each request | 0 | 2 s | 2.5 s |
| One of 500,000 requests | 1,000 | The same, with an id for each request | 0 | 4 s | 1.2 s |
| 1,000 of 1,000 requests | 300 | 1,000 requests, all with one id | 45,451 | 9 s | 0.3 s |
| 300,000 of one request, with no objects | 300 | A request for each route | 45,150 | 0.4 s | 0.1 s |

A log of 1,000,000 requests takes nearly 1 GB, and a model keeps its good runs. The first mute takes about as long as learning did, since it finds the dropped rules again. Each later one takes about 0.5 s for 720,400 rules. If you go on using the model that you muted, it's copied, with its good runs.

## The checks in full
### Proved
These hold for every call that returns, and for object rules too. The end of src/rules.stet defines what each rule means, and the end of src/graphs.stet what a step is.

**Traces**, where the events are text and your functions' answers depend on the event alone
- Each event has the name that your function gave it, in its own position. Each object has one history, of just the events that you listed it for and didn't ignore, in order. Making a trace only fails if a function of yours does.

**Learning**, before anything is muted
- Support and exceptions are true counts, and a rule is called strict just if it holds in all the good runs. A run without the trigger adds no support, and one that's cut short adds none to an exclusion.
- Every learned rule reaches `min_support` and `min_confidence`, and a trace is rejected if it breaks any rule that does. An exclusion needs them from both sides, and its trigger is at least as rare in complete runs as its other event.
- A complete trace is rejected if it lacks an event that every complete good run had, or if one of its objects lacks an event that every object of that sort had in those runs. This takes at least `min_support` complete good runs, each with an object of that sort if it's about one.
- If every history stays the same, interleaving them differently changes no object rule's evidence, nor whether a trace breaks it.
- Dropping redundant rules never changes whether a trace passes, even one that's cut short. A trace that broke a strict rule still breaks a strict one.

**Muting**
- Only the pair's rules for that sort are muted, and never a `happens` rule. They're never among a model's rules or reported, whatever is muted later. Another rule, even a `happens` rule, may leave `habits` if those that come back imply it.
- A muted model rejects a trace just if it breaks a learned rule that isn't muted, even one that had been dropped. If that rule is strict, so is one in the report. Muting never makes a trace fail that passed before, and changes neither a rule's evidence nor the good runs.

**Reports**
- A report has all of the model's `habits` that the trace broke, and no others. Its unseen events are just those that the trace had and no good run did.
- A trace that's cut short is only blamed for rules that it would break however it went on.
- Of two broken rules whose evidence differs in one count, the one with more support or fewer exceptions comes first. If both counts tie, the earlier breach does, and then an object rule.
- The blamed event is one of the rule's two, and its fault is true of the trace and enough by itself to break the rule. A `happens` rule blames no event, and only a complete trace that lacks its event breaks it.
- A violation's `ids` are just the objects whose own histories break its rule, and its breach is true of the first.
- The contrast is a run that supports the rule, and for an object rule names an object in it that does. Its `positions` are the rule's events there, in an order that the rule allows. For an exclusion that's the trigger, and for a `happens` rule the event's first occurrence.

**Graphs**, of runs or of a sort's histories
- The typical runs or objects are chosen as [above](#calls). The graph has all the steps that they took and no others, and an edge counts just those that took it.

### Only tested
The proofs leave these things to the tests:
- All text, including explanations, excerpts and DOT. The proofs stop at the fields that it's made from.
- Making a trace from other types of event, or with a function that keeps state. It's called once for each event, in order.
- The default options, the default share of `graph_of`, and which way round an exclusion goes if its events are equally rare.
- How rules rank when both of their counts differ, the order of a model's habits, of the unseen events and of a violation's `ids`, and that no id is listed twice.
- Which event or object is blamed if several break a rule, which good run or object is the closest, and which of its events are marked if several would do.
- That objects change nothing about whole runs' rules, violations and graph, or about the unseen events.
- That the order of mutes makes no difference to `habits`, and that a mute leaves them alone if none is about its pair.
- A graph's shape: that straight stretches are merged, that nothing is drawn twice, and the order of nodes and edges.
- How many rules are dropped. That goes by a fixed list of implications in src/facts.stet, so a rule that only follows by a longer argument may stay.
- How the work grows, which test/growth.py counts. test/large_logs.py checks the large logs above in a built program.

The tests also compare verdicts, blame, mining, muting, reports and graphs with plain versions, on generated runs. Indexes, lookups and sums that aren't proved safe are checked as they run, and so are the ranges of `min_support`, `min_confidence` and `min_share`.

To run all of the checks, use `stet prove --thorough` and then `stet test --thorough --scripts`. NOTES.md has the finer rules, such as how ties are broken.
