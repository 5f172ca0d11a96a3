// Small runs for tests, and a plain version of the rules that reads a run one letter at a time. It
// is written from the rules' descriptions, and calls none of the code that judges a trace.

import ./rules { Breach, Fault, Kind, Rule, Verdict }
import ./traces { Ending, Object, Trace }

// With so few events, generated runs often share habits. A letter that's none is an ignored event.
pub type Letter = a | b | c | d
pub type Letters = List<Letter?> where it.size <= 12
pub data Sample { letters: Letters, ending: Ending }
pub type Samples = List<Sample> where it.size <= 6

// Makes a run with one event for each letter. A "." is an ignored event, and a final "~" means that
// the run was cut short.
pub fn run_of(word: Str) -> Trace {
  ending: Ending = if word.ends_with("~") { :cut_short } else { :complete }
  Trace.of(word, word.trim_suffix("~").char_list(), letter => {
    if letter == '.' { none } else { "{letter}" }
  }, ending)
}

pub fn runs_of(words: Str) -> List<Trace> { words.words().map(word => run_of(word)) }

pub fn Sample.run(self) -> Trace {
  run_of(
    @letters.map(letter => letter?.name else ".").join("")
      + if @ending is :cut_short { "~" } else { "" }
  )
}

// Makes a run with one event for each word. "open:a" is about file "a", and "get:conn=1,request=2"
// is about two objects of other sorts. A "." is an ignored event, and a final "~" is as above.
pub fn log_of(words: Str, label: Str = "log") -> Trace {
  ending: Ending = if words.ends_with("~") { :cut_short } else { :complete }
  Trace.with_objects(label, words.trim_suffix("~").words().list(), word => {
    if word.starts_with(".") { none } else { copy word.cut(':').0 }
  }, objects_in, ending)
}

pub fn logs_of(logs: Str) -> List<Trace> { logs.split('|').map(words => log_of(words.trim())) }

fn objects_in(word: Str) -> List<Object> {
  listed = word.cut(':').1 else return []
  listed.split(',').map(object => match object.cut('=') {
    (sort, some(id)) => Object { sort, id }
    (id, none) => Object { sort: "file", id }
  })
}

// Generated logs have few objects too, and each id is used in both sorts.
pub type Sort = file | lock
pub type Id = x | y | z
pub type Mentions = List<(Sort, Id)> where it.size <= 3
pub data Line { letter: Letter?, about: Mentions }
pub type Lines = List<Line> where it.size <= 12
pub data SampleLog { lines: Lines, ending: Ending }
pub type SampleLogs = List<SampleLog> where it.size <= 5

pub fn SampleLog.run(self) -> Trace {
  Trace.with_objects(
    "log",
    @lines,
    line => line.name(),
    line => {
      line.about.map(((sort, id)) => Object { sort: sort.name, id: id.name })
    },
    @ending,
  )
}

fn Line.name(self) -> Text? { copy (try @letter).name }

// Returns a run for each object of a sort, labeled by its id, in which all other events are
// ignored.
pub fn SampleLog.histories(self, sort: Str) -> List<Trace> {
  var objects = List<(Sort, Id)>()
  for line in @lines.filter(line => line.letter is not none) {
    for object in line.about.filter(object => object.0.name == sort) { objects.push_unique(object) }
  }

  objects.map(
    object => Trace.of(object.1.name, @lines, line => {
      if line.about.has(object) { line.name() } else { none }
    }, @ending)
  )
}

// Every run of these letters up to a length, both complete and cut short.
pub fn all_runs(letters: Str, max_size: Int) -> List<Trace> {
  var words: List<Text> = [""], longest: List<Text> = [""]
  for _ in 0..max_size {
    longest = longest.flat_map(word => letters.char_list().map(letter => "{word}{letter}"))
    words.extend(longest)
  }

  words.map(word => run_of(word)) + words.map(word => run_of("{word}~"))
}

pub fn rule(first: Str, kind: Kind, second: Str) -> Rule { Rule { kind, first, second } }

pub fn file_rule(first: Str, kind: Kind, second: Str) -> Rule {
  Rule { kind, first, second, sort: "file" }
}

// How many letters would have to be added or removed to give two runs the same ones, in any order.
pub fn difference(a: Trace, b: Trace) -> Int {
  Letter.all.sum(letter => (count_in(a, letter) - count_in(b, letter)).abs())
}

fn count_in(run: Trace, letter: Letter) -> Int { run.events.count(event => event == letter.name) }

// What a rule reads in one run: its histories of the rule's sort, or else just the run.
pub type Sequences = List<Trace>

// Judges a rule, given what it reads in one run.
pub fn verdict_for_each(rule: Rule, histories: [Trace]) -> Verdict {
  breaches = histories.filter_map(history => breach_in(rule, history))
  if breaches.min_by(breach => breach.at) is some(breach) { return :broken(breach) }
  if histories.any(history => is_waiting(rule, history)) { return :waiting }
  if histories.any(history => is_supported(rule, history)) { :kept } else { :untested }
}

// Counts the runs that support a rule, and those that break it.
pub fn evidence(rule: Rule, runs: [Sequences]) -> (Int, Int) {
  verdicts = runs.map(sequences => verdict_for_each(rule, sequences))
  (verdicts.count(verdict => verdict is :kept), verdicts.count(verdict => verdict is :broken(_)))
}

fn is_waiting(rule: Rule, run: Trace) -> Bool {
  run.ending is :cut_short and match rule.kind {
    :followed_by | :alternates => breaks(rule, run.events, :complete)
    :excludes => run.events.has(rule.first)
    else => false
  }
}

pub fn is_broken(rule: Rule, run: Trace) -> Bool { breaks(rule, run.events, run.ending) }

pub fn SampleLog.breaks(self, rule: Rule) -> Bool {
  sort = rule.sort else return is_broken(rule, @run())
  @histories(sort).any(history => is_broken(rule, history))
}

pub fn is_supported(rule: Rule, run: Trace) -> Bool {
  has_first = run.events.has(rule.first)
  has_second = run.events.has(rule.second)
  is_tested = match rule.kind {
    :precedes => has_second
    :excludes => has_first and run.ending is :complete
    :never_followed_by => has_first and has_second
    :happens => run.ending is :complete
    else => has_first
  }

  is_tested and not breaks(rule, run.events, :complete)
}

// Blames the event at which the rule was first beyond saving, or else the first that's unanswered.
pub fn breach_in(rule: Rule, run: Trace) -> Breach? {
  events = run.events
  for at, event in events {
    if not breaks(rule, events[..=at], :cut_short) { continue }
    other = if event == rule.second { rule.first } else { rule.second }
    fault: Fault = match rule.kind {
      :excludes | :never_followed_by => :comes_after(try events.find(other))
      _ if events[..at].find_last_where(earlier => earlier == event) is some(earlier) => {
        :repeats(earlier)
      }
      else => :none_before
    }

    return Breach { at, fault }
  }

  if not is_broken(rule, run) { return none }
  if rule.kind is :happens { return Breach { at: events.size, fault: :none_at_all } }
  for at, event in events {
    if event == rule.first and not events[at + 1..].has(rule.second) {
      return Breach { at, fault: :none_after }
    }
  }

  none
}

fn breaks(rule: Rule, events: [Text?], ending: Ending) -> Bool {
  var has_first = false, has_second = false, is_second_due = false
  for event in events {
    (is_first, is_second) = (event == rule.first, event == rule.second)
    is_wrong = match rule.kind {
      :precedes => is_second and not has_first
      :followed_by | :happens => false
      :alternates => if is_second_due { is_first } else { is_second }
      :excludes => (is_first or has_first) and (is_second or has_second)
      :never_followed_by => is_second and has_first
    }

    if is_wrong { return true }
    if is_second { (has_second, is_second_due) = (true, false) }
    if is_first { (has_first, is_second_due) = (true, true) }
  }

  if rule.kind is :happens { return not has_first and ending is :complete }
  rule.kind is :followed_by | :alternates and is_second_due and ending is :complete
}
