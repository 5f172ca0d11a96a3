// A complete trace needs each event that every complete good run had.

import eventorder { Breach, Habit, Options, Trace, all_habits, learn }
import ../src/plain { Letter, Sample, Samples, file_rule, log_of, rule }
import ./helpers { broken_rules, file_model }

// Five good runs of a straight line, of which the first is labeled monday.
fn good_week() -> List<Trace> {
  [Trace.of_names("monday", ["start", "work", "done"])] + List.filled(4, log_of("start work done"))
}

fn always_happening(habits: [Habit]) -> List<Text> {
  habits.filter(habit => habit.rule.kind is :happens).map(habit => habit.rule.first).sorted()
}

test "a run that did nothing breaks one rule" {
  model = learn(good_week())
  expect always_happening(all_habits(good_week())) == ["done", "start", "work"]
  expect always_happening(model.habits) == ["start"]

  report = model.check(Trace.of_names("bad", []))
  expect report.violations[0].breach == Breach { at: 0, fault: :none_at_all }
  expect "{report}" == """
    bad broke 1 rule.

    1. "start" happens in every run (kept by 5 good runs)
       the run ended with no "start"
       this run: (no events)
       good run: [start] > work > done  (monday)
    """
}

test "a log whose format changed is rejected, unless it was cut short" {
  model = learn(good_week())
  names: List<Text?> = ["START", "WORK", "DONE", none]
  report = model.check(Trace.of("bad", names, name => name))
  expect broken_rules(report) == [rule("start", :happens, "start")]
  expect report.violations[0].breach.at == 4
  expect report.violations[0].excerpt == "... > WORK > DONE"
  expect report.unseen == ["START", "WORK", "DONE"]

  expect model.check(Trace.of("bad", names, name => name, :cut_short)).passes()
  expect model.check(log_of("~")).passes()
}

test "with equal evidence, an event that never happened comes last" {
  expect broken_rules(learn(good_week()).check(log_of("work done")))
    == [rule("start", :alternates, "work"), rule("start", :happens, "start")]
}

test "a complete trace needs each event that every complete good run had" (
  samples: Samples,
  bad: Sample,
) {
  options = Options { min_support: each(1, 2), min_confidence: each(1.0, 0.5) }
  complete = samples.filter(sample => sample.ending is :complete)
  report = learn(samples.map(sample => sample.run()), options).check(bad.run())
  is_lacking = Letter.all.any(letter => {
    complete.all(good => good.letters.has(letter)) and not bad.letters.has(letter)
  })

  if bad.ending is :cut_short {
    expect not broken_rules(report).any(broken => broken.kind is :happens)
  } else if is_lacking and complete.size >= options.min_support {
    expect not report.passes()
  }
}

test "a file that was never opened breaks one rule" {
  report = file_model().check(log_of("open:a write:a close:a stat:b"))
  expect broken_rules(report) == [file_rule("open", :happens, "open")]
  found = report.violations[0]
  expect found.breach.at == 4 and found.excerpt == "stat"
  expect found.explanation == `file "b": its history ended with no "open"`
  expect report.unseen == ["stat"]
}

test "a run that had an event isn't said to lack it, when only a file did" {
  model = learn([log_of("open:a close:a")])
  report = model.check(log_of("open:a close:a tick:b tick:c"))
  expect broken_rules(report) == [file_rule("open", :happens, "open")]
  expect report.violations[0].explanation
    == `file "b": its history ended with no "open" (and 1 more)`

  expect model.check(log_of("open:a close:a tick:b tick:c~")).passes()
  expect model.check(log_of("")).violations.map(found => found.explanation)
    == [`the run ended with no "open"`]
}
