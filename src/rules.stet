// The kinds of rule, and how one trace fares against one rule.

import ./traces { Ending, Trace }

pub type Kind =
  // Every `second` has an earlier `first`.
  | precedes
  // Every `first` has a later `second`.
  | followed_by
  // The two take turns, starting with `first` and ending with `second`.
  | alternates
  // No run has both.
  | excludes
  // No `second` comes after a `first`. If they're the same event, it happens at most once.
  | never_followed_by

pub data Rule { kind: Kind, first: Text, second: Text }

Rule is Shown {
  fn text(self) -> Text {
    (first, second) = ("\"{@first}\"", "\"{@second}\"")
    match @kind {
      :precedes => "{first} precedes every {second}"
      :followed_by => "every {first} is followed by {second}"
      :alternates => "{first} and {second} take turns"
      :excludes => "{first} and {second} are never in the same run"
      :never_followed_by if first == second => "{first} happens at most once"
      :never_followed_by => "{first} is never followed by {second}"
    }
  }
}

// What's wrong with the event that broke a rule. A number is the position of an earlier event.
pub type Fault =
  // The rule's other event should have come before it.
  | none_before
  // The rule's other event should have come after it.
  | none_after
  // It came twice, when it was the other event's turn.
  | repeats(Int)
  // An earlier event ruled it out.
  | comes_after(Int)

// `at` is a position in the trace's events, counted from 0.
pub data Breach { at: Int, fault: Fault }

pub type Verdict =
  // The rule's trigger never occurred, so the trace says nothing about it.
  | untested
  | kept
  // The trace was cut short while an event was still due.
  | waiting
  | broken(Breach)

pub fn Rule.verdict(self, run: Trace) -> Verdict {
  @kind.judge(run.positions_of(@first), run.positions_of(@second), run.ending)
}

// Judges a run by the positions of a rule's two events, each in ascending order.
internal fn Kind.judge(self, firsts: [Int], seconds: [Int], ending: Ending) -> Verdict {
  if @lasting_breach(firsts, seconds) is some(breach) { return :broken(breach) }

  if self is :followed_by | :alternates and first_unanswered(firsts, seconds) is some(at) {
    return match ending {
      :complete => :broken(Breach { at, fault: :none_after })
      :cut_short => :waiting
    }
  }

  if @is_triggered(firsts.size, seconds.size) { :kept } else { :untested }
}

// Whether a run with this many of each event puts the rule to the test.
fn Kind.is_triggered(self, firsts: Int, seconds: Int) -> Bool {
  match self {
    :precedes => seconds > 0
    :followed_by | :alternates | :excludes => firsts > 0

    // A run that lacks either event says nothing about their order.
    :never_followed_by => firsts > 0 and seconds > 0
  }
}

// Returns the earliest breach that no later event could mend.
fn Kind.lasting_breach(self, firsts: [Int], seconds: [Int]) -> Breach? {
  match self {
    :precedes => {
      at = try seconds.first()
      if firsts.first() is some(first) and first < at { return none }
      Breach { at, fault: :none_before }
    }
    :followed_by => none
    :alternates => first_out_of_turn(firsts, seconds)
    :excludes => {
      (first, second) = (try firsts.first(), try seconds.first())
      Breach { at: max(first, second), fault: :comes_after(min(first, second)) }
    }
    :never_followed_by => {
      first = try firsts.first()
      Breach { at: try first_after(seconds, first), fault: :comes_after(first) }
    }
  }
}

fn first_out_of_turn(firsts: [Int], seconds: [Int]) -> Breach? {
  for turn, at in seconds {
    if turn >= firsts.size or at <= firsts[turn] {
      return Breach {
        at,
        fault: if turn == 0 { :none_before } else { :repeats(seconds[turn - 1]) },
      }
    }

    if turn + 1 < firsts.size and firsts[turn + 1] <= at {
      return Breach { at: firsts[turn + 1], fault: :repeats(firsts[turn]) }
    }
  }

  // Every second had its turn, so only one first may be left over.
  at = try firsts.get(seconds.size + 1)
  Breach { at, fault: :repeats(firsts[seconds.size]) }
}

// Returns the earliest of `firsts` that has none of `seconds` after it.
fn first_unanswered(firsts: [Int], seconds: [Int]) -> Int? {
  last_answer = seconds.last() else return firsts.first()
  first_after(firsts, last_answer - 1)
}

internal fn first_after(positions: [Int], at: Int) -> Int? {
  if (try positions.last()) <= at { return none }
  positions.first_where(position => position > at)
}
