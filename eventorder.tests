import ./src/plain {
  Letter, Sample, SampleLog, SampleLogs, Samples, file_rule, log_of, logs_of, rule, run_of, runs_of,
}
import ./src/wording

fn broken_rules(report: Report) -> List<Rule> {
  report.violations.map(violation => violation.habit.rule)
}

test "the rule with more support comes first, though it was broken later" {
  report = learn(runs_of("abxy xyab xy xyxy abab")).check(run_of("ax"))
  expect broken_rules(report) == [rule("x", :alternates, "y"), rule("a", :alternates, "b")]
  expect report.violations.map(violation => violation.habit.evidence.support) == [4, 3]
}

test "with equal evidence, the earlier breach comes first" {
  report = learn(runs_of("abxyab xyabxy")).check(run_of("xa"))
  expect report.violations.map(violation => violation.breach.at).is_sorted()
  expect broken_rules(report).first() == rule("x", :alternates, "y")
}

test "a rule that nearly always held outweighs a strict one that was seldom tested" {
  good = runs_of("abab ".repeat(30) + "a xyxy")
  report = learn(good, Options { min_confidence: 0.9 }).check(run_of("xa"))
  expect broken_rules(report).first() == rule("a", :alternates, "b")
  expect broken_rules(report).has(rule("x", :alternates, "y"))
}

test "by default, one run is enough to support a rule, and one is enough to rule it out" {
  good = runs_of("ab ".repeat(1000) + "b xy")
  habits = each(learn(good).habits, all_habits(good))
  expect habits.all(habit => habit.is_strict())
  expect habits.any(habit => habit.rule == rule("x", :alternates, "y"))
}

test "the same events are only at fault if the trace is complete" {
  model = learn(runs_of("abc abc"))
  expect model.check(run_of("ab~")).passes()
  expect broken_rules(model.check(run_of("ab"))) == [rule("b", :alternates, "c")]
  expect broken_rules(model.check(run_of("ac~"))) == [rule("b", :alternates, "c")]
}

test "a log that hadn't reached an event doesn't get a run with it rejected" {
  good = List.filled(3, log_of("start work done")) + [log_of("start retry~")]
  expect learn(good).check(log_of("start retry work done")).passes()
  expect not all_habits(good).any(habit => habit.rule.kind is :excludes)
  expect all_habits(good)
    .has(Habit { rule: rule("start", :happens, "start"), evidence: Evidence { support: 3 } })
}

test "a complete run without an event does get a run with it rejected" {
  good = List.filled(3, log_of("start work done")) + [log_of("start retry")]
  report = learn(good).check(log_of("start retry work done"))
  expect broken_rules(report) == [rule("retry", :excludes, "work")]
  expect report.violations[0].habit.evidence == Evidence { support: 1 }
}

fn exclusions(runs: [Trace], options: Options) -> List<(Rule, Int)> {
  all_habits(runs, options)
    .filter(habit => habit.rule.kind is :excludes)
    .map(habit => (habit.rule, habit.evidence.support))
}

test "runs that are cut short never add an exclusion, turn it round or support it" (
  samples: Samples,
) {
  options = Options { min_support: each(1, 2), min_confidence: each(1.0, 0.5) }
  runs = samples.map(sample => sample.run())
  from_complete = exclusions(runs.filter(run => run.ending is :complete), options)
  expect exclusions(runs, options).all(found => from_complete.has(found))
}

test "an event that no good run had is listed, and breaks no rule" {
  report = learn(runs_of("ab abq"), Options { min_support: 2 }).check(run_of("zaybzq"))
  expect report.passes() and report.unseen == ["z", "y"]
}

test "the unseen events are listed once each, in order" (samples: Samples, bad: Sample) {
  report = learn(samples.map(sample => sample.run()), Options { min_support: 2 }).check(bad.run())
  var unseen = List<Text>()
  for letter in bad.letters.filter_map(letter => letter) {
    if not samples.any(good => good.letters.has(letter)) { unseen.push_unique(letter.name) }
  }

  expect report.unseen == unseen
}

test "a model of no runs rejects nothing" {
  report = learn([]).check(run_of("ab"))
  expect report.passes() and report.unseen == ["a", "b"]
}

test "every good run passes, and so does each start of it that's cut short" (samples: Samples) {
  model = learn(samples.map(sample => sample.run()))
  for sample in samples {
    expect model.check(sample.run()).passes()
    for size in 0..=sample.letters.size {
      start = Sample { letters: sample.letters[..size], ending: :cut_short }
      expect model.check(start.run()).passes()
    }
  }
}

fn odds(habit: Habit) -> F64 {
  F64(habit.evidence.support + 1) / F64(habit.evidence.exceptions + 1)
}

test "a report has just the broken habits, in order" (samples: Samples, bad: Sample) {
  (good, run) = (samples.map(sample => sample.run()), bad.run())
  options = Options { min_confidence: 0.5 }
  model = learn(good, options)
  report = model.check(run)
  broken = model.habits.filter(habit => plain.is_broken(habit.rule, run))
  expect Set.of(report.violations.map(violation => violation.habit)) == Set.of(broken)
  expect report.violations.size == broken.size
  expect report.violations.all(found => plain.breach_in(found.habit.rule, run) == found.breach)
  expect report.violations.map(found => (-odds(found.habit), found.breach.at)).is_sorted()
  expect model.habits.map(habit => -odds(habit)).is_sorted()
  expect report.passes()
    == not all_habits(good, options).any(habit => plain.is_broken(habit.rule, run))
}

test "a contrast is the closest run that supports the rule" (samples: Samples, bad: Sample) {
  model = learn(samples.map(sample => sample.run()), Options { min_confidence: 0.5 })
  for violation in model.check(bad.run()).violations {
    broken = violation.habit.rule
    shown = model.good_runs[violation.contrast.index]
    expect plain.is_supported(broken, shown)
    expect violation.contrast.positions.is_sorted()
    expect violation.contrast.positions.all(at => {
      shown.events[at] == broken.first or shown.events[at] == broken.second
    })

    closest = samples
      .filter(good => plain.is_supported(broken, good.run()))
      .min_by(good => plain.difference(good.run(), bad.run()))
    expect closest == samples[violation.contrast.index]
  }
}

test "a report reads as text" {
  model = learn([
    Trace.of_names("monday", ["open", "write", "write", "close"]),
    Trace.of_names("tuesday", ["open", "write", "close"]),
  ])

  expect "{model.check(model.good_runs[0])}" == "monday broke no rules."
  bad = Trace.of_names("friday", ["open", "close", "retry", "write"], :cut_short)
  expect "{model.check(bad)}" == """
    friday broke 2 rules.

    1. "write" precedes every "close" (kept by 2 good runs)
       "close" at event 2 has no "write" before it
       this run: open > [close] > retry > write > (cut short)
       good run: open > [write] > [close]  (tuesday)

    2. "close" is never followed by "write" (kept by 2 good runs)
       "write" at event 4 came after "close" at event 2
       this run: open > [close] > retry > [write] > (cut short)
       good run: open > [write] > [close]  (tuesday)

    No good run had "retry".
    """
}

test "a report on a missing event counts ignored lines, and gives the rule's exceptions" {
  model = learn(runs_of("aab b x.aab aab a"), Options { min_support: 3, min_confidence: 0.75 })
  expect "{model.check(run_of("xx.ayz"))}" == """
    xx.ayz broke 1 rule.

    1. every "a" is followed by "b" (kept by 3 good runs, broken by 1)
       "a" at event 4 has no "b" after it
       this run: x > x > [a] > y > z
       good run: x > [a] > a > [b]  (x.aab)

    No good run had "y", "z".
    """
}

// Five good runs of a straight line, of which the first is labeled monday.
fn good_week() -> List<Trace> {
  [Trace.of_names("monday", ["start", "work", "done"])] + List.filled(4, log_of("start work done"))
}

fn always_happening(habits: [Habit]) -> List<Text> {
  habits.filter(habit => habit.rule.kind is :happens).map(habit => habit.rule.first).sorted()
}

test "a run that did nothing breaks one rule" {
  model = learn(good_week())
  expect always_happening(all_habits(good_week())) == ["done", "start", "work"]
  expect always_happening(model.habits) == ["start"]

  report = model.check(Trace.of_names("bad", []))
  expect report.violations[0].breach == Breach { at: 0, fault: :none_at_all }
  expect "{report}" == """
    bad broke 1 rule.

    1. "start" happens in every run (kept by 5 good runs)
       the run ended with no "start"
       this run: (no events)
       good run: [start] > work > done  (monday)
    """
}

test "a log whose format changed is rejected, unless it was cut short" {
  model = learn(good_week())
  names: List<Text?> = ["START", "WORK", "DONE", none]
  report = model.check(Trace.of("bad", names, name => name))
  expect broken_rules(report) == [rule("start", :happens, "start")]
  expect report.violations[0].breach.at == 4
  expect report.violations[0].excerpt == "... > WORK > DONE"
  expect report.unseen == ["START", "WORK", "DONE"]

  expect model.check(Trace.of("bad", names, name => name, :cut_short)).passes()
  expect model.check(log_of("~")).passes()
}

test "with equal evidence, an event that never happened comes last" {
  expect broken_rules(learn(good_week()).check(log_of("work done")))
    == [rule("start", :alternates, "work"), rule("start", :happens, "start")]
}

test "a complete trace needs each event that every complete good run had" (
  samples: Samples,
  bad: Sample,
) {
  options = Options { min_support: each(1, 2), min_confidence: each(1.0, 0.5) }
  complete = samples.filter(sample => sample.ending is :complete)
  report = learn(samples.map(sample => sample.run()), options).check(bad.run())
  is_lacking = Letter.all.any(letter => {
    complete.all(good => good.letters.has(letter)) and not bad.letters.has(letter)
  })

  if bad.ending is :cut_short {
    expect not broken_rules(report).any(broken => broken.kind is :happens)
  } else if is_lacking and complete.size >= options.min_support {
    expect not report.passes()
  }
}

test "a name can't add a line to a report, or control a terminal" {
  text = "{learn([]).check(Trace.of_names("job", ["a\nb\u{1b}[2J"]))}"
  expect text.lines().size == 3 and not text.contains("\u{1b}")
}

test "control characters are replaced wherever they print, and kept in the fields" {
  model = learn([Trace.of_names("good\n", ["a\n", "b\u{1b}"])])
  report = model.check(Trace.of_names("bad\r", ["a\n", "c\t"]))
  expect "{report}" == """
    bad� broke 1 rule.

    1. "a�" and "b�" take turns (kept by 1 good run)
       "a�" at event 1 has no "b�" after it
       this run: [a�] > c�
       good run: [a�] > [b�]  (good�)

    No good run had "c�".
    """

  expect report.label == "bad\r" and report.unseen == ["c\t"]
  expect broken_rules(report) == [rule("a\n", :alternates, "b\u{1b}")]

  graph = model.graph()
  expect "{graph}".lines()[1] == "1. a� > b� -> 2 (1 run)"
  expect graph.nodes[1] == :events(["a\n", "b\u{1b}"])
}

test "a name can't add a line to a habit or a rule, or control a terminal" {
  model = learn([Trace.of_names("good", ["\u{1b}[2Jopen\nfake", "close\r"])])
  expect model.habits.map(habit => "{habit}") == [
    `"�[2Jopen�fake" and "close�" take turns (kept by 1 good run)`,
    `"�[2Jopen�fake" happens at most once (kept by 1 good run)`,
    `"�[2Jopen�fake" happens in every run (kept by 1 good run)`,
  ]

  // These print alike, but are still two events.
  expect "{rule("a\n", :never_followed_by, "a\r")}" == `"a�" is never followed by "a�"`
}

// Where an event would be if the ignored ones were taken out.
fn without_gaps(run: Trace, at: Int) -> Int { run.events[..at].count(event => event is not none) }

fn Sample.named_only(self) -> Sample {
  Sample { ..self, letters: @letters.filter(letter => letter is not none) }
}

test "ignored events move the positions, and change nothing else" (samples: Samples, bad: Sample) {
  options = Options { min_confidence: 0.5 }
  model = learn(samples.map(sample => sample.run()), options)
  dense_model = learn(samples.map(sample => sample.named_only().run()), options)
  expect model.habits == dense_model.habits
  expect model.graph() == dense_model.graph()

  run = bad.run()
  (report, dense_report) = (model.check(run), dense_model.check(bad.named_only().run()))
  expect broken_rules(report) == broken_rules(dense_report)
  expect report.unseen == dense_report.unseen
  for rank, found in report.violations {
    dense = dense_report.violations[rank]
    expect without_gaps(run, found.breach.at) == dense.breach.at
    expect found.breach.positions().map(at => without_gaps(run, at)) == dense.breach.positions()
    expect found.excerpt == dense.excerpt

    shown = model.good_runs[found.contrast.index]
    expect found.contrast.index == dense.contrast.index
    expect found.contrast.positions.map(at => without_gaps(shown, at)) == dense.contrast.positions
    expect found.contrast.excerpt == dense.contrast.excerpt
  }
}

test "a graph covers the share that it's given, or else 0.8" {
  // The runs that end in a, b, c and d make up 79, 1, 18 and 2 of the hundred.
  model = learn(runs_of("a ".repeat(79) + "b" + " c".repeat(18) + " d d"))
  expect model.graph(0.79).typical_runs.size == 79
  expect model.graph(0.98).typical_runs.size == 99
  expect model.graph(1.0).typical_runs.size == 100
  expect model.graph().typical_runs.size == 97

  // So 79 in 100 are too few for the default, and 80 are enough.
  expect learn(runs_of("a ".repeat(80) + "b ".repeat(20))).graph().typical_runs.size == 80
}

test "a graph reaches the end, though most runs were cut short early" {
  good = List.filled(8, log_of("start~")) + List.filled(2, log_of("start work done"))
  graph = learn(good).graph()
  expect graph.typical_runs.size == 10
  expect "{graph}" == """
    0. (start) -> 1 (10 runs)
    1. start > work > done -> 2 (2 runs)
    2. (end)
    """
}

fn file_model() -> Model {
  learn([
    log_of("open:a open:b write:a close:a write:b close:b", "monday"),
    log_of("open:c open:d write:c write:d close:d close:c", "tuesday"),
  ])
}

fn object_habits(habits: [Habit]) -> List<Habit> {
  habits.filter(habit => habit.rule.sort is not none)
}

// The rules of files that are opened, written and closed, with this much support each.
fn file_habits(support: Int) -> List<Habit> {
  [
    file_rule("open", :alternates, "write"),
    file_rule("write", :alternates, "close"),
    file_rule("open", :never_followed_by, "open"),
    file_rule("open", :happens, "open"),
  ].map(rule => Habit { rule, evidence: Evidence { support } })
}

test "one file's close doesn't answer another's write" {
  model = file_model()
  expect is_same(object_habits(model.habits), file_habits(2))

  friday = "open:a open:b write:a write:b close:b"
  expect model.check(log_of("open open write write close")).passes()
  expect "{model.check(log_of(friday, "friday"))}" == """
    friday broke 1 rule.

    1. for each file, "write" and "close" take turns (kept by 2 good runs)
       file "a": "write" at event 3 has no "close" after it
       this run: open > [write]
       good run: open > [write] > [close]  (monday, file "a")
    """

  expect model.check(log_of("{friday}~")).passes()
  expect file_rule("write", :alternates, "close").verdict(log_of("{friday}~")) == :waiting
}

fn is_same(a: [Habit], b: [Habit]) -> Bool { a.size == b.size and Set.of(a) == Set.of(b) }

test "a rule that two files broke is one violation" {
  report = file_model().check(log_of(". open:x open:y open:z write:z write:y write:x close:x"))
  expect report.violations.size == 1
  found = report.violations[0]
  expect found.breach.at == 4 and found.ids == ["z", "y"]
  expect found.explanation == `file "z": "write" at event 5 has no "close" after it (and 1 more)`
}

test "a file that was never opened breaks one rule" {
  report = file_model().check(log_of("open:a write:a close:a stat:b"))
  expect broken_rules(report) == [file_rule("open", :happens, "open")]
  found = report.violations[0]
  expect found.breach.at == 4 and found.excerpt == "stat"
  expect found.explanation == `file "b": its history ended with no "open"`
  expect report.unseen == ["stat"]
}

test "a run that had an event isn't said to lack it, when only a file did" {
  model = learn([log_of("open:a close:a")])
  report = model.check(log_of("open:a close:a tick:b tick:c"))
  expect broken_rules(report) == [file_rule("open", :happens, "open")]
  expect report.violations[0].explanation
    == `file "b": its history ended with no "open" (and 1 more)`

  expect model.check(log_of("open:a close:a tick:b tick:c~")).passes()
  expect model.check(log_of("")).violations.map(found => found.explanation)
    == [`the run ended with no "open"`]
}

test "a trace with no files leaves their rules untested" {
  (model, run) = (file_model(), log_of("open write close"))
  expect model.check(run).passes()
  expect object_habits(all_habits(model.good_runs))
    .all(habit => { habit.rule.verdict(run) is :untested })
}

fn evidence_of_closing(ending: Str, options: Options) -> Evidence? {
  good =
    logs_of("open:a close:a open:b close:b open:c close:c | open:d open:e close:d{ending} | idle")
  all_habits(good, options)
    .first_where(habit => habit.rule == file_rule("open", :followed_by, "close"))?.evidence
}

test "a busy run can't outvote another" {
  expect evidence_of_closing("", Options { min_confidence: each(1.0, 0.51) }) is none
  expect evidence_of_closing("", Options { min_confidence: each(0.5, 0.1) })
    == Evidence { support: 1, exceptions: 1 }
  expect evidence_of_closing("~", Options {}) == Evidence { support: 1 }
  expect evidence_of_closing("~", Options { min_support: 2 }) is none
}

test "two events can exclude each other for a file, though a run has both" {
  (monday, other) = ("open:a open:b save:a discard:b", log_of("open:c save:c"))
  exclusion = file_rule("discard", :excludes, "save")
  model = learn([log_of(monday, "monday"), other])
  expect model.habits.has(Habit { rule: exclusion, evidence: Evidence { support: 1 } })

  report = model.check(log_of("open:a save:a discard:a"))
  found = try report.violations.first_where(found => found.habit.rule == exclusion)
  expect found.breach.at == 2
  expect found.contrast.label == "monday" and found.contrast.id == "b"

  expect not object_habits(all_habits([log_of("{monday}~"), other]))
    .any(habit => habit.rule.kind is :excludes)
}

test "an event may be about objects of two sorts" {
  start = "accept:conn=1 get:conn=1,request=1"
  model = learn([log_of("{start} reply:request=1 hangup:conn=1")])
  report = model.check(log_of("{start} reply:request=2 hangup:conn=1"))
  expect report.violations.map(found => ("{found.habit.rule}", found.breach.at, found.ids)) == [
    (`for each request, "get" and "reply" take turns`, 1, ["1", "2"]),
    (`every request has "get"`, 4, ["2"]),
  ]
}

test "control characters in sorts and ids are replaced in print, and kept in the fields" {
  about = "f\u{1b}=x\u{7}"
  report = learn([log_of("a:{about} b:{about}")]).check(log_of("a:{about} b"))
  expect "{report}" == """
    log broke 1 rule.

    1. for each f�, "a" and "b" take turns (kept by 1 good run)
       f� "x�": "a" at event 1 has no "b" after it
       this run: [a]
       good run: [a] > [b]  (log, f� "x�")
    """

  found = report.violations[0]
  expect found.ids == ["x\u{7}"] and found.contrast.id == "x\u{7}"
  expect "{Rule { ..found.habit.rule, kind: each(Kind.all) }}".contains(" f�")
}

fn SampleLog.without_objects(self) -> Trace {
  Trace.of("log", @run().events, name => name, @ending)
}

test "objects change nothing about whole runs" (logs: SampleLogs, bad: SampleLog) {
  options = Options { min_confidence: each(1.0, 0.5) }
  model = learn(logs.map(log => log.run()), options)
  bare_model = learn(logs.map(log => log.without_objects()), options)
  expect model.habits.filter(habit => habit.rule.sort is none) == bare_model.habits
  expect model.graph() == bare_model.graph()

  (report, bare_report) = (model.check(bad.run()), bare_model.check(bad.without_objects()))
  expect report.unseen == bare_report.unseen
  expect report.violations.filter(found => found.habit.rule.sort is none) == bare_report.violations
}

// Makes a run with the same histories, one after another, and with no event shared.
fn SampleLog.untangled(self) -> Trace {
  var words = List<Text>()
  for sort in plain.Sort.all {
    for history in @histories(sort.name).reversed() {
      for name in history.events.filter_map(event => event) {
        words.push("{name}:{sort.name}={history.label}")
      }
    }
  }

  log_of(words.join(" ") + if @ending is :cut_short { "~" } else { "" })
}

test "interleaving the histories differently changes nothing" (logs: SampleLogs, bad: SampleLog) {
  options = Options { min_confidence: each(1.0, 0.5) }
  (good, untangled) = (logs.map(log => log.run()), logs.map(log => log.untangled()))
  habits = object_habits(all_habits(good, options))
  expect habits == object_habits(all_habits(untangled, options))
  expect object_habits(learn(good, options).habits)
    == object_habits(learn(untangled, options).habits)

  (run, other) = (bad.run(), bad.untangled())
  for habit in habits {
    expect (habit.rule.verdict(run) is :broken(_)) == (habit.rule.verdict(other) is :broken(_))
  }
}

fn SampleLog.breaks(self, habit: Habit) -> Bool {
  sort = habit.rule.sort else return plain.is_broken(habit.rule, @run())
  @histories(sort).any(history => plain.is_broken(habit.rule, history))
}

test "a log is rejected just as it would be by all the rules" (logs: SampleLogs, bad: SampleLog) {
  (good, options) = (logs.map(log => log.run()), Options { min_confidence: each(1.0, 0.5) })
  (model, all) = (learn(good, options), all_habits(good, options))
  report = model.check(bad.run())
  expect is_same(
    report.violations.map(found => found.habit),
    model.habits.filter(habit => bad.breaks(habit)),
  )

  expect report.violations
    .map(found => (-odds(found.habit), found.breach.at, found.habit.rule.sort is none))
    .is_sorted()

  // Each sort rejects it by itself, so that one sort's rules can't hide a mistake in another's.
  sort = each(none, "file", "lock")
  expect report.violations.any(found => found.habit.rule.sort == sort)
    == all.any(habit => habit.rule.sort == sort and bad.breaks(habit))
}

test "every good log passes, and so does each start of it that's cut short" (logs: SampleLogs) {
  model = learn(logs.map(log => log.run()))
  for log in logs {
    expect model.check(log.run()).passes()
    for size in 0..=log.lines.size {
      expect model.check(SampleLog { lines: log.lines[..size], ending: :cut_short }.run()).passes()
    }
  }
}

test "a violation's objects agree with the plain version" (logs: SampleLogs, bad: SampleLog) {
  model = learn(logs.map(log => log.run()), Options { min_confidence: 0.5 })
  for found in model.check(bad.run()).violations {
    broken = found.habit.rule
    sort = broken.sort else continue
    culprits = bad.histories(sort)
      .filter(history => plain.is_broken(broken, history))
      .sorted_by(history => plain.breach_in(broken, history)?.at else panic("it broke the rule"))

    expect found.ids == culprits.map(history => history.label)
    expect found.breach == plain.breach_in(broken, culprits[0])
    expect found.excerpt == wording.excerpt(culprits[0], found.breach.positions())

    var keepers = List<(Int, Trace)>()
    for index, log in logs {
      if plain.verdict_for_each(broken, log.histories(sort)) is not :kept { continue }
      for history in log.histories(sort) {
        if plain.is_supported(broken, history) { keepers.push((index, history)) }
      }
    }

    (index, closest) = try keepers.min_by(((_, history)) => plain.difference(history, culprits[0]))
    expect found.contrast.index == index and found.contrast.id == closest.label
    expect found.contrast.excerpt == wording.excerpt(closest, found.contrast.positions)
  }
}

// Reads an explanation as a user would, and says whether it's true of the log.
fn SampleLog.bears_out(self, explanation: Str) -> Bool {
  text = explanation.replace("\"", "").replace(",", "").cut_text(" (and ").0
  (subject, some(sentence)) = text.cut_text(": ") else return is_true(text, @run(), none)
  [sort, id] = subject.words().list() else return false
  @histories(sort).any(history => history.label == id and is_true(sentence, @run(), history))
}

// A sentence is about the history, if there is one, unless it says that it's about the run.
fn is_true(sentence: Str, run: Trace, history: Trace?) -> Bool {
  events = history?.events else run.events
  has_ended = run.ending is :complete
  match sentence.words().list() {
    ["the", "run", "ended", "with", "no", name] => has_ended and not run.events.has(name)
    ["its", "history", "ended", "with", "no", name] => {
      has_ended and history is not none and not events.has(name)
    }
    [name, "at", "event", at, "has", "no", other, "before", "it"] => {
      events[position(at)] == name and not events[..position(at)].has(other)
    }
    [name, "at", "event", at, "has", "no", other, "after", "it"] => {
      events[position(at)] == name and not events[position(at) + 1..].has(other)
    }
    [name, "at", "event", at, "came", "again", "with", "no", other, "since", "event", earlier] => {
      between = events[position(earlier)..position(at)]
      between.first() == name and events[position(at)] == name and not between.has(other)
    }
    [name, "at", "event", at, "came", "after", other, "at", "event", earlier] => {
      events[position(at)] == name and events[..position(at)].get(position(earlier)) == other
    }
    else => false
  }
}

fn position(event: Str) -> Int { (event.to_int() else panic("events are numbered")) - 1 }

test "an explanation is true of the run, or of the object that it names" (
  logs: SampleLogs,
  bad: SampleLog,
) {
  model = learn(logs.map(log => log.run()), Options { min_confidence: each(1.0, 0.5) })
  for found in model.check(bad.run()).violations { expect bad.bears_out(found.explanation) }
}

test "the graph of a sort counts its objects" {
  graph = file_model().graph_of("file")
  expect graph.typical_objects.map(object => (object.run, object.id))
    == [(0, "a"), (0, "b"), (1, "c"), (1, "d")]
  expect "{graph}" == """
    0. (start) -> 1 (4 objects)
    1. open > write > close -> 2 (4 objects)
    2. (end)
    """

  expect "{file_model().graph_of("lock")}" == "0. (start)"
  expect "{learn([log_of("open:a~")]).graph_of("file")}" == "0. (start) -> 1 (1 object)\n1. open"
}

test "a sort's graph covers 0.8 of its objects by default" {
  files = List.filled_by(100, at => at)
  (common, typical) = each((79, 100), (80, 80))
  log = files.map(at => if at < common { "a:{at}" } else { "b:{at}" }).join(" ")
  expect learn([log_of(log)]).graph_of("file").typical_objects.size == typical
}

test "a sort's graph is that of its histories" (logs: SampleLogs) {
  share = each(0.3, 0.8, 1.0)
  graph = learn(logs.map(log => log.run())).graph_of("file", share)
  expected = learn(logs.flat_map(log => log.histories("file"))).graph(share)
  expect graph.nodes == expected.nodes and graph.edges == expected.edges
  expect graph.dot() == expected.dot()

  var files = List<GoodObject>()
  for run, log in logs {
    files.append(log.histories("file").map(history => GoodObject { run, id: history.label }))
  }

  expect graph.typical_objects == expected.typical_runs.map(index => files[index])
}

test "a log may have 50,000 files open at once" {
  steps: List<Str> = ["open", "write", "close"]
  words = steps.flat_map(step => List.filled_by(50_000, file => "{step}:{file}"))
  model = learn([log_of(words.join(" "))])
  expect is_same(object_habits(model.habits), file_habits(1))

  report = model.check(log_of((words[..100_000] + words[100_001..]).join(" ")))
  expect report.violations.map(found => (found.breach.at, found.ids)) == [(50_000, ["0"])]
}

test "a loop whose good runs are all cut short has no redundant rule" {
  model = learn(runs_of("abc~ abca~ abcab~"))
  expect model.habits.size == 5
  expect model.check(run_of("abc")).violations.map(found => found.habit)
    == [Habit { rule: rule("c", :followed_by, "a"), evidence: Evidence { support: 2 } }]

  expect model.check(run_of("abc~")).passes()
  expect not model.mute("c", "a").check(run_of("abc")).passes()
}

test "one round of a long loop breaks just the rule that it goes round again" {
  (about, sort, rule_count) = each(("", none, 202), (":x", "file", 404))
  steps = List.filled_by(200, step => "step{step}{about}")
  model = learn(List.filled_by(200, more => log_of((steps + steps[..more]).join(" ") + "~")))
  expect model.habits.size == rule_count

  again = Rule { kind: :followed_by, first: "step199", second: "step0", sort }
  broken = model.check(log_of(steps.join(" "))).violations.map(found => found.habit)
  expect broken.filter(habit => habit.rule.sort == sort)
    == [Habit { rule: again, evidence: Evidence { support: 199 } }]
}

// Two runs in which lint came before test, by luck.
fn lucky_model() -> Model {
  steps: List<Str> = ["start", "lint", "test", "done"]
  learn([Trace.of_names("monday", steps), Trace.of_names("tuesday", steps)])
}

test "muting two events lets them come in either order, in the new model only" {
  (model, swapped) = (lucky_model(), log_of("start test lint done", "friday"))
  muted = model.mute("lint", "test")
  expect "{muted.check(swapped)}" == "friday broke no rules."
  expect muted.check(log_of("start lint test done")).passes()
  expect muted.check(log_of("start test lint~")).passes()
  expect model.mute("test", "lint").habits == muted.habits
  expect broken_rules(model.check(swapped)) == [rule("lint", :alternates, "test")]
}

test "muting leaves the other rules, the unseen events and the graph" {
  muted = lucky_model().mute("lint", "test")
  report = muted.check(log_of("lint start test done"))
  expect broken_rules(report) == [rule("start", :alternates, "lint")]
  expect report.violations[0].breach.at == 0
  expect report.violations[0].habit.evidence == Evidence { support: 2 }

  longer = muted.check(log_of("start test lint done upload"))
  expect longer.passes() and longer.unseen == ["upload"]
  expect "{muted.graph()}" == "{lucky_model().graph()}"
}

test "rules that were dropped for a muted one come back" {
  muted = lucky_model().mute("lint", "test")
  expect broken_rules(muted.check(log_of("test start lint done")))
    == [rule("start", :alternates, "test")]
  expect broken_rules(muted.check(log_of("start test done lint")))
    == [rule("lint", :alternates, "done")]
  expect not muted.check(log_of("start lint")).passes()
}

test "muting a pair again, an unknown name or an unknown sort changes nothing" {
  muted = lucky_model().mute("lint", "test")
  expect muted.mute("lint", "test").habits == muted.habits
  expect muted.mute("lint", "deploy").habits == muted.habits
  expect muted.mute("start", "lint", "file").habits == muted.habits
}

test "earlier pairs stay muted, whatever their order" {
  model = learn([log_of("start lint test scan done")])
  muted = model.mute("lint", "test").mute("lint", "scan").mute("test", "scan")
  expect muted.check(log_of("start scan test lint done")).passes()
  expect model.mute("test", "scan").mute("lint", "scan").mute("lint", "test").habits == muted.habits
}

test "a pair whose rules were all dropped stays muted when they'd be needed" {
  model = lucky_model()
  expect model.mute("start", "test").habits == model.habits
  expect model
    .mute("start", "test")
    .mute("lint", "test")
    .check(log_of("test start lint done"))
    .passes()
}

test "an exclusion can be muted" {
  (model, both) = (learn([log_of("start hit"), log_of("start miss")]), log_of("start hit miss"))
  expect broken_rules(model.check(both)) == [rule("hit", :excludes, "miss")]

  muted = model.mute("miss", "hit")
  expect muted.check(both).passes()
  expect muted.check(log_of("hit start")).violations
      .map(found => (found.habit.rule, found.breach.at))
    == [(rule("start", :precedes, "hit"), 0)]
}

test "an event that's muted with itself may repeat, but still has to happen" {
  model = learn([log_of("ping")])
  expect not model.check(log_of("ping ping")).passes()

  muted = model.mute("ping", "ping")
  expect muted.check(log_of("ping ping")).passes()
  expect broken_rules(muted.check(log_of(""))) == [rule("ping", :happens, "ping")]
}

test "a pair is muted for one sort, or else for whole runs" {
  model = learn([log_of("open:a read:a stat:a close:a")])
  run = log_of("open:a stat:a read:a close:a")
  (for_files, for_runs) =
    (file_rule("read", :alternates, "stat"), rule("read", :alternates, "stat"))
  expect broken_rules(model.check(run)) == [for_files, for_runs]
  expect broken_rules(model.mute("read", "stat", "file").check(run)) == [for_runs]
  expect broken_rules(model.mute("read", "stat").check(run)) == [for_files]
  expect model.mute("read", "stat", "file").mute("read", "stat").check(run).passes()
}

test "a rule that has exceptions is muted too" {
  model = learn(runs_of("ab ab ab ba"), Options { min_confidence: 0.75 })
  expect not model.check(run_of("ba")).passes()
  expect model.mute("a", "b").check(run_of("ba")).passes()
}

test "a rule that lacked support doesn't come back" {
  model = learn(runs_of("ab ab abc"), Options { min_support: 2 })
  expect model.mute("a", "b").check(run_of("cba")).passes()
}

// A constant can't hold every type, so this limits what a model's fields may be.
const built_in_model: Model = lucky_model()

test "a model may be a constant" {
  expect built_in_model.mute("lint", "test").habits == lucky_model().mute("lint", "test").habits
}

data Muting { a: Letter, b: Letter, sort: plain.Sort? }
type Mutings = List<Muting> where it.size <= 6

fn Model.after(take self, mutings: [Muting]) -> Model {
  var model = self
  for muting in mutings {
    model = model.mute(muting.a.name, muting.b.name, muting.sort?.name)
  }

  model
}

// A plain version of which rules a mute is about.
fn Muting.covers(self, rule: Rule) -> Bool {
  if rule.sort != @sort?.name { return false }
  if @a == @b {
    return rule.kind is :never_followed_by and rule.first == @a.name and rule.second == @a.name
  }

  names = Set.of([rule.first, rule.second])
  names.has(@a.name) and names.has(@b.name)
}

// Every pair of names, so that even a few generated runs have rules to mute.
fn each_muting() -> Muting {
  Muting { a: each(Letter.all), b: each(Letter.all), sort: each(none, plain.Sort.file) }
}

test "a muted model rejects a log just as all the rules that aren't muted would" (
  logs: SampleLogs,
  mutings: Mutings,
  bad: SampleLog,
) {
  (good, options) = (logs.map(log => log.run()), Options { min_confidence: each(1.0, 0.5) })
  model = learn(good, options)
  muted = model.after(mutings)
  unmuted =
    all_habits(good, options).filter(habit => not mutings.any(muting => muting.covers(habit.rule)))
  expect muted.habits.all(habit => unmuted.has(habit))
  expect muted.habits.map(habit => -odds(habit)).is_sorted()
  expect muted.graph() == model.graph() and muted.graph_of("file") == model.graph_of("file")

  (report, before) = (muted.check(bad.run()), model.check(bad.run()))
  expect report.unseen == before.unseen
  expect report.passes() or not before.passes()
  expect is_same(
    report.violations.map(found => found.habit),
    muted.habits.filter(habit => bad.breaks(habit)),
  )
  for sort in [none, "file", "lock"] {
    expect report.violations.any(found => found.habit.rule.sort == sort)
      == unmuted.any(habit => habit.rule.sort == sort and bad.breaks(habit))
  }
}

test "neither the order of the pairs, nor that of their names, nor a repeat makes a difference" (
  logs: SampleLogs,
  mutings: Mutings,
) {
  model = learn(logs.map(log => log.run()), Options { min_confidence: each(1.0, 0.5) })
  turned = mutings.reversed().map(muting => Muting { ..muting, a: muting.b, b: muting.a })
  expect model.after(turned).habits == model.after(mutings).habits
  expect model.after(mutings + turned).habits == model.after(mutings).habits
}

test "muting a pair that none of a model's rules is about leaves them as they are" (
  logs: SampleLogs,
  mutings: Mutings,
) {
  model =
    learn(logs.map(log => log.run()), Options { min_confidence: each(1.0, 0.5) }).after(mutings)
  muting = each_muting()
  if not model.habits.any(habit => muting.covers(habit.rule)) {
    expect model.after([muting]).habits == model.habits
  }
}
