// What follows from what, among rules.
//
// An implication here has to hold for traces that are cut short too. That rules out some tempting
// ones. If every a is followed by b, and b excludes c, then a complete trace can't have both a and
// c. But one that's cut short can, and only "a excludes c" would reject it.

part proofs/implications

import ./knowledge { Knowledge, Premise }
import ./rules { Kind, Rule }
import ./traces { Trace, count_before }

pub type Relation =
  | rule(Kind)
  // At no point have there been more seconds than firsts, and a complete run has as many of each.
  // It's what a chain of alternations leaves true of its ends, which needn't alternate themselves.
  | leads

pub data Fact { relation: Relation, first: Str, second: Str }

pub fn Fact.of(rule: Rule) -> Fact {
  Fact { relation: :rule(rule.kind), first: rule.first, second: rule.second }
}

// Whether the known facts imply this one, by an argument that needs no other event.
pub fn is_implied(fact: Fact, known: Knowledge) -> Bool {
  claim every run: Trace {
    if result and all_hold(known, run) { fact.holds_in(run) }
  } by {
    pair_laws(run, fact.first, fact.second)
  }

  (a, b) = (fact.first, fact.second)
  known.has(fact) or match fact.relation {
    :leads | :rule(:precedes) | :rule(:followed_by) => has(known, a, :alternates, b)
    :rule(:alternates) => a != b and leads(known, a, b) and has(known, a, :never_followed_by, a)
    :rule(:excludes) | :rule(:never_followed_by) => {
      has(known, a, :excludes, b) or has(known, b, :excludes, a)
    }
    :rule(:happens) => false
  }
}

// In a premise, this stands for the third event, which may be any.
const via: Str? = none

// Whether the known facts imply this one, by an argument about one more event.
pub fn is_implied_via_another(fact: Fact, known: Knowledge) -> Bool {
  claim every run: Trace {
    if result and all_hold(known, run) { fact.holds_in(run) }
  } by {
    pair_laws(run, fact.first, fact.second)
    order_laws(run, fact.first, fact.second)
    turn_laws(run, fact.first, fact.second)
    exclusion_laws(run, fact.first, fact.second)
    exclusion_laws(run, fact.second, fact.first)
    happening_laws(run, fact.first, fact.second)
  }

  (a, b) = (fact.first, fact.second)
  match fact.relation {
    :leads => known.has_both(lead(a, via), lead(via, b))
    :rule(:precedes) => known.has_both(premise(a, :precedes, via), premise(via, :precedes, b))
    :rule(:followed_by) => {
      if is_via_followed(known, premise(a, :followed_by, via), b) { return true }

      // An a means that there was a via, and so a b, and no b can have come before that a.
      a != b
        and has(known, b, :never_followed_by, a)
        and is_via_followed(known, premise(via, :precedes, a), b)
    }

    // The two lie inside a longer alternation, which keeps a from getting two ahead.
    :rule(:alternates) => a != b
      and leads(known, a, b)
      and (known.has_both(lead(b, via), premise(a, :alternates, via))
        or known.has_both(lead(via, a), premise(via, :alternates, b)))
    :rule(:excludes) => is_via_apart(known, premise(via, :precedes, a), b)
      or is_via_apart(known, premise(via, :precedes, b), a)
    :rule(:never_followed_by) => {
      is_once = a == b and known.has_both(lead(via, a), premise(via, :never_followed_by, via))
      is_once or known.has_both(premise(via, :precedes, a), premise(via, :never_followed_by, b))
    }
    :rule(:happens) => known.has_both(premise(via, :happens, via), premise(a, :precedes, via))
      or known.has_both(premise(via, :happens, via), premise(via, :followed_by, a))
  }
}

fn has(known: Knowledge, first: Str, kind: Kind, second: Str) -> Bool {
  known.has(Fact { relation: :rule(kind), first, second })
}

fn leads(known: Knowledge, first: Str, second: Str) -> Bool {
  known.has(Fact { relation: :leads, first, second })
}

fn premise(first: Str?, kind: Kind, second: Str?) -> Premise {
  Premise { relation: :rule(kind), first, second }
}

fn lead(first: Str?, second: Str?) -> Premise { Premise { relation: :leads, first, second } }

// Whether an event that meets the premise is always followed by the one that's named.
fn is_via_followed(known: Knowledge, given: Premise, name: Str) -> Bool {
  known.has_both(given, premise(via, :followed_by, name))
    or known.has_both(given, premise(via, :alternates, name))
}

// Whether an event that meets the premise is never in a run with the one that's named.
fn is_via_apart(known: Knowledge, given: Premise, name: Str) -> Bool {
  known.has_both(given, premise(via, :excludes, name))
    or known.has_both(given, premise(name, :excludes, via))
}

pub spec fn Fact.holds_in(self, run: Trace) -> Bool {
  match @relation {
    :rule(kind) => holds(run, @first, kind, @second)
    :leads => stays_ahead(run, @first, @second)
  }
}

pub spec fn all_hold(known: Knowledge, run: Trace) -> Bool {
  every fact: Fact {
    if known.has(fact) { fact.holds_in(run) }
  }
}
