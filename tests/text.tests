// How reports, habits and rules read.

import eventorder { Kind, Options, Rule, Trace, learn }
import ../src/plain { SampleLog, SampleLogs, log_of, rule, run_of, runs_of }
import ./helpers { broken_rules }

// Reads an explanation as a user would, and says whether it's true of the log.
fn SampleLog.bears_out(self, explanation: Str) -> Bool {
  text = explanation.replace("\"", "").replace(",", "").cut_text(" (and ").0
  (subject, some(sentence)) = text.cut_text(": ") else return is_true(text, @run(), none)
  [sort, id] = subject.words().list() else return false
  @histories(sort).any(history => history.label == id and is_true(sentence, @run(), history))
}

// A sentence is about the history, if there is one, unless it says that it's about the run.
fn is_true(sentence: Str, run: Trace, history: Trace?) -> Bool {
  events = history?.events else run.events
  has_ended = run.ending is :complete
  match sentence.words().list() {
    ["the", "run", "ended", "with", "no", name] => has_ended and not run.events.has(name)
    ["its", "history", "ended", "with", "no", name] => {
      has_ended and history is not none and not events.has(name)
    }
    [name, "at", "event", at, "has", "no", other, "before", "it"] => {
      events[position(at)] == name and not events[..position(at)].has(other)
    }
    [name, "at", "event", at, "has", "no", other, "after", "it"] => {
      events[position(at)] == name and not events[position(at) + 1..].has(other)
    }
    [name, "at", "event", at, "came", "again", "with", "no", other, "since", "event", earlier] => {
      between = events[position(earlier)..position(at)]
      between.first() == name and events[position(at)] == name and not between.has(other)
    }
    [name, "at", "event", at, "came", "after", other, "at", "event", earlier] => {
      events[position(at)] == name and events[..position(at)].get(position(earlier)) == other
    }
    else => false
  }
}

fn position(event: Str) -> Int { (event.to_int() else panic("events are numbered")) - 1 }

test "a report reads as text" {
  model = learn([
    Trace.of_names("monday", ["open", "write", "write", "close"]),
    Trace.of_names("tuesday", ["open", "write", "close"]),
  ])

  expect "{model.check(model.good_runs[0])}" == "monday broke no rules."
  bad = Trace.of_names("friday", ["open", "close", "retry", "write"], :cut_short)
  expect "{model.check(bad)}" == """
    friday broke 2 rules.

    1. "write" precedes every "close" (kept by 2 good runs)
       "close" at event 2 has no "write" before it
       this run: open > [close] > retry > write > (cut short)
       good run: open > [write] > [close]  (tuesday)

    2. "close" is never followed by "write" (kept by 2 good runs)
       "write" at event 4 came after "close" at event 2
       this run: open > [close] > retry > [write] > (cut short)
       good run: open > [write] > [close]  (tuesday)

    No good run had "retry".
    """
}

test "a report on a missing event counts ignored lines, and gives the rule's exceptions" {
  model = learn(runs_of("aab b x.aab aab a"), Options { min_support: 3, min_confidence: 0.75 })
  expect "{model.check(run_of("xx.ayz"))}" == """
    xx.ayz broke 1 rule.

    1. every "a" is followed by "b" (kept by 3 good runs, broken by 1)
       "a" at event 4 has no "b" after it
       this run: x > x > [a] > y > z
       good run: x > [a] > a > [b]  (x.aab)

    No good run had "y", "z".
    """
}

test "an explanation is true of the run, or of the object that it names" (
  logs: SampleLogs,
  bad: SampleLog,
) {
  model = learn(logs.map(log => log.run()), Options { min_confidence: each(1.0, 0.5) })
  for found in model.check(bad.run()).violations { expect bad.bears_out(found.explanation) }
}

test "a name can't add a line to a report, or control a terminal" {
  text = "{learn([]).check(Trace.of_names("job", ["a\nb\u{1b}[2J"]))}"
  expect text.lines().size == 3 and not text.contains("\u{1b}")
}

test "a name can't add a line to a habit or a rule, or control a terminal" {
  model = learn([Trace.of_names("good", ["\u{1b}[2Jopen\nfake", "close\r"])])
  expect model.habits.map(habit => "{habit}") == [
    `"�[2Jopen�fake" and "close�" take turns (kept by 1 good run)`,
    `"�[2Jopen�fake" happens at most once (kept by 1 good run)`,
    `"�[2Jopen�fake" happens in every run (kept by 1 good run)`,
  ]

  // These print alike, but are still two events.
  expect "{rule("a\n", :never_followed_by, "a\r")}" == `"a�" is never followed by "a�"`
}

test "control characters are replaced wherever they print, and kept in the fields" {
  model = learn([Trace.of_names("good\n", ["a\n", "b\u{1b}"])])
  report = model.check(Trace.of_names("bad\r", ["a\n", "c\t"]))
  expect "{report}" == """
    bad� broke 1 rule.

    1. "a�" and "b�" take turns (kept by 1 good run)
       "a�" at event 1 has no "b�" after it
       this run: [a�] > c�
       good run: [a�] > [b�]  (good�)

    No good run had "c�".
    """

  expect report.label == "bad\r" and report.unseen == ["c\t"]
  expect broken_rules(report) == [rule("a\n", :alternates, "b\u{1b}")]

  graph = model.graph()
  expect "{graph}".lines()[1] == "1. a� > b� -> 2 (1 run)"
  expect graph.nodes[1] == :events(["a\n", "b\u{1b}"])
}

test "control characters in sorts and ids are replaced in print, and kept in the fields" {
  about = "f\u{1b}=x\u{7}"
  report = learn([log_of("a:{about} b:{about}")]).check(log_of("a:{about} b"))
  expect "{report}" == """
    log broke 1 rule.

    1. for each f�, "a" and "b" take turns (kept by 1 good run)
       f� "x�": "a" at event 1 has no "b" after it
       this run: [a]
       good run: [a] > [b]  (log, f� "x�")
    """

  found = report.violations[0]
  expect found.ids == ["x\u{7}"] and found.contrast.id == "x\u{7}"
  expect "{Rule { ..found.habit.rule, kind: each(Kind.all) }}".contains(" f�")
}
