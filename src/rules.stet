// The kinds of rule, and how one trace fares against one rule.

part object_rules, proofs/positions

import printf
import ./scopes { scope_of }
import ./traces { Ending, Trace, are_positions, ascends, count_before }

pub type Kind =
  // Every `second` has an earlier `first`.
  | precedes
  // Every `first` has a later `second`.
  | followed_by
  // The two take turns, starting with `first` and ending with `second`.
  | alternates
  // No run has both.
  | excludes
  // No `second` comes after a `first`. If they're the same event, it happens at most once.
  | never_followed_by
  // Every complete run has `first`. Its `second` is ignored, and a learned one repeats `first`.
  | happens

pub data Rule {
  kind: Kind,
  first: Text,
  second: Text,

  // With a sort, the rule is about the history of each such object, and not about whole runs.
  sort: Text? = none,
}

Rule is Shown {
  fn text(self) -> Text {
    (first, second) = ("\"{@first}\"", "\"{@second}\"")
    words = match @kind {
      :precedes => "{first} precedes every {second}"
      :followed_by => "every {first} is followed by {second}"
      :alternates => "{first} and {second} take turns"
      :excludes => "{first} and {second} are never in the same run"
      :never_followed_by if first == second => "{first} happens at most once"
      :never_followed_by => "{first} is never followed by {second}"
      :happens => "{first} happens in every run"
    }

    printf.replace_control_chars(match (@sort, @kind) {
      (none, _) => words
      (some(sort), :excludes) => "no {sort} has both {first} and {second}"
      (some(sort), :happens) => "every {sort} has {first}"
      (some(sort), _) => "for each {sort}, {words}"
    })
  }
}

// What's wrong with the event, or the run, that broke a rule. A number is the position of an
// earlier event.
pub type Fault =
  // The rule's other event should have come before it.
  | none_before
  // The rule's other event should have come after it.
  | none_after
  // It came twice, when it was the other event's turn.
  | repeats(Int)
  // An earlier event ruled it out.
  | comes_after(Int)
  // The run ended without the rule's event. No event is blamed for that.
  | none_at_all

// `at` is a position in the trace's events, counted from 0. If no event is blamed, it's the number
// of events.
pub data Breach { at: Int, fault: Fault }

// Returns the events that a breach is about, in ascending order.
pub fn Breach.positions(self) -> List<Int> {
  match @fault {
    :none_before | :none_after => [@at]
    :repeats(earlier) | :comes_after(earlier) => [earlier, @at]
    :none_at_all => []
  }
}

pub type Verdict =
  // The rule's trigger never occurred, so the trace says nothing about it.
  | untested
  | kept
  // The trace was cut short while an event was still due, or an excluded one could still come.
  | waiting
  | broken(Breach)

// For a rule about objects, this is the first of broken, waiting and kept that any of their
// histories gets, or else untested. The breach is the earliest.
pub fn Rule.verdict(self, run: Trace) -> Verdict {
  claim (result is :broken(_)) == not @holds_in(run)
  claim (result is :kept) == @is_supported_by(run)
  claim (result is :untested) == (@holds_in(run) and not @is_triggered_in(run))
  claim if result is :broken(breach) { breach.is_true_of(self, run) }

  if @sort is some(sort) { @verdict_for_each(sort, run) } else { @verdict_along(run) }
}

// Judges one sequence of events, which is a whole run or one history, whatever the rule's sort.
internal fn Rule.verdict_along(self, run: Trace) -> Verdict {
  claim (result is :broken(_)) == not @holds_along(run)
  claim (result is :kept) == @is_supported_along(run)
  claim (result is :untested) == (@holds_along(run) and not @is_triggered_along(run))
  claim if result is :broken(breach) { breach.is_true_along(self, run) } by {
    if result is :broken(breach) { positions_show_breach(self, run, breach) }
  }

  proof positions_decide(self, run, run.positions_of(@first), run.positions_of(@second))
  if @kind is :happens {
    if run.ending is :cut_short { return :untested }
    if not run.positions_of(@first).is_empty() { return :kept }
    return :broken(Breach { at: run.events.size, fault: :none_at_all })
  }

  @kind.judge(run.positions_of(@first), run.positions_of(@second), run.ending)
}

// Judges a run by the positions of a rule's two events, each in ascending order.
// Mining calls this for each pair of events in each run, and is twice as fast with it inlined.
internal inline fn Kind.judge(self, firsts: [Int], seconds: [Int], ending: Ending) -> Verdict {
  proved require self is not :happens

  claim (result is :broken(_)) == not @fits(firsts, seconds, ending)
  claim (result is :kept) == @is_supported_at(firsts, seconds, ending)
  claim (result is :untested)
    == (@fits(firsts, seconds, ending) and not @is_triggered(firsts.size, seconds.size, ending))
  claim if result is :broken(breach) and ascends(firsts) and ascends(seconds) {
    breach.is_true_at(self, firsts, seconds, ending)
  }

  if @lasting_breach(firsts, seconds) is some(breach) { return :broken(breach) }

  if self is :followed_by | :alternates and first_unanswered(firsts, seconds) is some(at) {
    return match ending {
      :complete => :broken(Breach { at, fault: :none_after })
      :cut_short => :waiting
    }
  }

  if not @is_triggered(firsts.size, seconds.size, ending) { return :untested }
  if self is :excludes and ending is :cut_short { :waiting } else { :kept }
}

// Whether a run with this many of each event puts the rule to the test.
fn Kind.is_triggered(self, firsts: Int, seconds: Int, ending: Ending) -> Bool {
  match self {
    :precedes => seconds > 0
    :followed_by | :alternates | :excludes => firsts > 0

    // A run that lacks either event says nothing about their order.
    :never_followed_by => firsts > 0 and seconds > 0
    :happens => ending is :complete
  }
}

// Returns the earliest breach that no later event could mend.
inline fn Kind.lasting_breach(self, firsts: [Int], seconds: [Int]) -> Breach? {
  claim (result is none) == @fits(firsts, seconds, :cut_short)
  claim if result is some(breach) and ascends(firsts) and ascends(seconds) {
    breach.is_true_at(self, firsts, seconds, :cut_short)
  }

  match self {
    :precedes => {
      at = try seconds.first()
      if firsts.first() is some(first) and first < at { return none }
      Breach { at, fault: :none_before }
    }
    :followed_by | :happens => none
    :alternates => first_out_of_turn(firsts, seconds)
    :excludes => {
      (first, second) = (try firsts.first(), try seconds.first())
      Breach { at: max(first, second), fault: :comes_after(min(first, second)) }
    }
    :never_followed_by => {
      first = try firsts.first()
      Breach { at: try first_after(seconds, first), fault: :comes_after(first) }
    }
  }
}

fn first_out_of_turn(firsts: [Int], seconds: [Int]) -> Breach? {
  claim (result is none) == take_turns(firsts, seconds)
  claim if result is some(breach) and ascends(firsts) and ascends(seconds) {
    breach.is_true_at(:alternates, firsts, seconds, :cut_short)
  }

  for turn, at in seconds {
    if turn >= firsts.size or at <= firsts[turn] {
      return Breach {
        at,
        fault: if turn == 0 { :none_before } else { :repeats(seconds[turn - 1]) },
      }
    }

    if turn + 1 < firsts.size and firsts[turn + 1] <= at {
      return Breach { at: firsts[turn + 1], fault: :repeats(firsts[turn]) }
    }
  }

  // Every second had its turn, so only one first may be left over.
  at = try firsts.get(seconds.size + 1)
  Breach { at, fault: :repeats(firsts[seconds.size]) }
}

// Returns the earliest of `firsts` that has none of `seconds` after it.
fn first_unanswered(firsts: [Int], seconds: [Int]) -> Int? {
  last_answer = seconds.last() else return firsts.first()
  first_after(firsts, last_answer - 1)
}

internal fn first_after(positions: [Int], at: Int) -> Int? {
  if (try positions.last()) <= at { return none }
  positions.first_where(position => position > at)
}

// A trace that's cut short only breaks a rule that it would break however it went on.
pub proof fn blame_is_final(rule: Rule, cut: Trace, longer: Trace) {
  require cut.ending is :cut_short, cut.events.is_prefix_of(longer.events)

  claim if not rule.holds_along(cut) { not rule.holds_along(longer) }

  // The two traces have the same counts up to the cut.
  prove every end in 0..=cut.events.size {
    count_before(cut.events, rule.first, end) == count_before(longer.events, rule.first, end)
      and count_before(cut.events, rule.second, end)
        == count_before(longer.events, rule.second, end)
  }

  // A second that came before the cut is still there after it.
  traces.count_grows(longer.events, rule.second, cut.events.size, longer.events.size)
}

// A true breach is enough by itself to break its rule, so no event is blamed for what's allowed.
pub proof fn true_breaches_break(rule: Rule, run: Trace, breach: Breach) {
  claim if breach.is_true_of(rule, run) { not rule.holds_in(run) }

  prove every sequence: Trace {
    every own: Breach {
      if own.is_true_along(rule, sequence) { not rule.holds_along(sequence) }
    }
  } by {
    true_breaches_break_along(rule, sequence, own)
  }
}

proof fn true_breaches_break_along(rule: Rule, run: Trace, breach: Breach) {
  claim if breach.is_true_along(rule, run) { not rule.holds_along(run) }

  positions_decide(rule, run, run.positions_of(rule.first), run.positions_of(rule.second))
  traces.positions_ascend(run.positions_of(rule.first), run.events, rule.first)
  traces.positions_ascend(run.positions_of(rule.second), run.events, rule.second)
}

// The claims are written in terms of these definitions, which say what each rule means.

pub spec fn Rule.holds_in(self, run: Trace) -> Bool {
  sort = @sort else return @holds_along(run)
  every history in run.histories(sort) { @holds_along(history) }
}

// A run supports an object rule if some history does, and none breaks it or leaves it waiting.
pub spec fn Rule.is_supported_by(self, run: Trace) -> Bool {
  sort = @sort else return @is_supported_along(run)
  @is_triggered_in(run) and every history in run.histories(sort) {
    @holds_along(history) and if @is_triggered_along(history) { @is_supported_along(history) }
  }
}

pub spec fn Rule.is_triggered_in(self, run: Trace) -> Bool {
  sort = @sort else return @is_triggered_along(run)
  any history in run.histories(sort) { @is_triggered_along(history) }
}

// For an object rule, the breach has to be true of one history, at that history's places in the
// run.
pub spec fn Breach.is_true_of(self, rule: Rule, run: Trace) -> Bool {
  sort = rule.sort else return @is_true_along(rule, run)
  any number in 0..run.histories(sort).size { @is_true_of_object(rule, run, sort, number) }
}

pub spec fn Breach.is_true_of_object(self, rule: Rule, run: Trace, sort: Str, number: Int) -> Bool {
  objects = run.objects_of(sort)
  0 <= number < objects.histories.size and any own: Breach {
    own.is_true_along(rule, objects.histories[number])
      and own.is_placed_as(self, objects.places[number], run)
  }
}

spec fn Breach.is_placed_as(self, placed: Breach, places: [Int], run: Trace) -> Bool {
  is_same_event = places.get(@at) == placed.at
  match @fault {
    :none_before | :none_after => is_same_event and placed.fault == @fault
    :repeats(earlier) =>
      is_same_event and placed.fault is :repeats(at) and places.get(earlier) == at
    :comes_after(earlier) =>
      is_same_event and placed.fault is :comes_after(at) and places.get(earlier) == at
    :none_at_all => placed.at == run.events.size and placed.fault is :none_at_all
  }
}

// The rest take no notice of a rule's sort, and read one sequence: a whole run, or one history.

pub spec fn Rule.holds_along(self, run: Trace) -> Bool { @holds_for(run.events, run.ending) }

// A run supports a rule if it has the trigger, and would keep the rule if it ended here. Only a
// complete run supports an exclusion, since another may just not have reached the other event.
pub spec fn Rule.is_supported_along(self, run: Trace) -> Bool {
  @is_triggered_along(run)
    and @holds_for(run.events, :complete)
    and if @kind is :excludes { run.ending is :complete }
}

pub spec fn Rule.is_triggered_along(self, run: Trace) -> Bool {
  match @kind {
    :precedes => run.events.has(@second)
    :followed_by | :alternates | :excludes => run.events.has(@first)
    :never_followed_by => run.events.has(@first) and run.events.has(@second)
    :happens => run.ending is :complete
  }
}

pub spec fn Rule.holds_for(self, events: [Text?], ending: Ending) -> Bool {
  if @kind is :happens { return ending is :cut_short or events.has(@first) }
  every at in 0..events.size { @allows(events, ending, at) }
}

// Whether the rule allows the event at this position.
pub spec fn Rule.allows(self, events: [Text?], ending: Ending, at: Int) -> Bool {
  if at < 0 or at >= events.size { return true }
  (is_first, is_second) = (events[at] == @first, events[at] == @second)
  firsts_before = count_before(events, @first, at)
  seconds_before = count_before(events, @second, at)
  seconds = count_before(events, @second, events.size)
  may_be_answered = ending is :cut_short or seconds > count_before(events, @second, at + 1)
  match @kind {
    :precedes => if is_second { firsts_before > 0 }
    :followed_by => if is_first { may_be_answered }
    :alternates => (if is_first { firsts_before == seconds_before and may_be_answered })
      and (if is_second { firsts_before == seconds_before + 1 })
    :excludes => if is_first { seconds == 0 }
    :never_followed_by => if is_second { firsts_before == 0 }
    :happens => true
  }
}

// Whether the blamed event is one of the rule's, and really has a fault that the rule forbids. If
// none is blamed, the run has really ended without the rule's event.
pub spec fn Breach.is_true_along(self, rule: Rule, run: Trace) -> Bool {
  (is_first, is_second) = (run.has_at(rule.first, @at), run.has_at(rule.second, @at))
  match @fault {
    :none_before =>
      rule.kind is :precedes | :alternates and is_second and run.lacks(rule.first, 0, @at)
    :none_after => rule.kind is :followed_by | :alternates
      and is_first
      and run.ending is :complete
      and run.lacks(rule.second, @at + 1, run.events.size)
    :repeats(earlier) => rule.kind is :alternates
      and earlier < @at
      and ((is_first and run.has_at(rule.first, earlier) and run.lacks(rule.second, earlier, @at))
        or (is_second and run.has_at(rule.second, earlier) and run.lacks(rule.first, earlier, @at)))
    :comes_after(earlier) => {
      is_in_order = run.has_at(rule.first, earlier) and is_second
      is_reversed = run.has_at(rule.second, earlier) and is_first
      match rule.kind {
        :never_followed_by => earlier < @at and is_in_order

        // These are only the same position if an event excludes itself.
        :excludes => earlier <= @at and (is_in_order or is_reversed)
        :precedes | :followed_by | :alternates | :happens => false
      }
    }
    :none_at_all => rule.kind is :happens
      and run.ending is :complete
      and @at == run.events.size
      and run.lacks(rule.first, 0, @at)
  }
}
