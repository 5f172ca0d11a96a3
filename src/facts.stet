// What follows from what, among rules.
//
// An implication here has to hold for traces that are cut short too. That rules out some tempting
// ones. If every a is followed by b, and b excludes c, then a complete trace can't have both a and
// c. But one that's cut short can, and only "a excludes c" would reject it.

part proofs/implications

import ./rules { Kind, Rule }
import ./traces { Trace, count_before }

pub type Relation =
  | rule(Kind)
  // At no point have there been more seconds than firsts, and a complete run has as many of each.
  // It's what a chain of alternations leaves true of its ends, which needn't alternate themselves.
  | leads

pub data Fact { relation: Relation, first: Str, second: Str }

pub fn Fact.of(rule: Rule) -> Fact {
  Fact { relation: :rule(rule.kind), first: rule.first, second: rule.second }
}

// Whether the known facts imply this one, by an argument that needs no other event.
pub fn is_implied(fact: Fact, known: Set<Fact>) -> Bool {
  claim every run: Trace {
    if result and all_hold(known, run) { fact.holds_in(run) }
  } by {
    pair_laws(run, fact.first, fact.second)
  }

  (a, b) = (fact.first, fact.second)
  known.has(fact) or match fact.relation {
    :leads | :rule(:precedes) | :rule(:followed_by) => has(known, a, :alternates, b)
    :rule(:alternates) => a != b and leads(known, a, b) and is_once(known, a)
    :rule(:excludes) | :rule(:never_followed_by) => are_apart(known, a, b)
  }
}

// Whether the known facts imply this one, by an argument about one more event.
pub fn is_implied_via(fact: Fact, via: Str, known: Set<Fact>) -> Bool {
  claim every run: Trace {
    if result and all_hold(known, run) { fact.holds_in(run) }
  } by {
    pair_laws(run, via, fact.second)
    pair_laws(run, via, fact.first)
    pair_laws(run, fact.first, fact.second)
    order_laws(run, fact.first, via, fact.second)
    turn_laws(run, fact.first, via, fact.second)
    exclusion_laws(run, fact.first, via, fact.second)
    exclusion_laws(run, fact.second, via, fact.first)
  }

  (a, b) = (fact.first, fact.second)
  match fact.relation {
    :leads => leads(known, a, via) and leads(known, via, b)
    :rule(:precedes) => has(known, a, :precedes, via) and has(known, via, :precedes, b)
    :rule(:followed_by) => {
      is_chained = has(known, a, :followed_by, via)

      // An a means that there was a via, and so a b, and no b can have come before that a.
      is_forced = a != b and has(known, via, :precedes, a) and has(known, b, :never_followed_by, a)
      (is_chained or is_forced) and is_followed(known, via, b)
    }

    // The two lie inside a longer alternation, which keeps a from getting two ahead.
    :rule(:alternates) => a != b
      and leads(known, a, b)
      and ((leads(known, b, via) and has(known, a, :alternates, via))
        or (leads(known, via, a) and has(known, via, :alternates, b)))
    :rule(:excludes) => (has(known, via, :precedes, a) and are_apart(known, via, b))
      or (has(known, via, :precedes, b) and are_apart(known, via, a))
    :rule(:never_followed_by) => (a == b and leads(known, via, a) and is_once(known, via))
      or (has(known, via, :precedes, a) and has(known, via, :never_followed_by, b))
  }
}

fn has(known: Set<Fact>, first: Str, kind: Kind, second: Str) -> Bool {
  known.has(Fact { relation: :rule(kind), first, second })
}

fn leads(known: Set<Fact>, first: Str, second: Str) -> Bool {
  known.has(Fact { relation: :leads, first, second })
}

fn is_once(known: Set<Fact>, name: Str) -> Bool { has(known, name, :never_followed_by, name) }

fn is_followed(known: Set<Fact>, first: Str, second: Str) -> Bool {
  has(known, first, :followed_by, second) or has(known, first, :alternates, second)
}

fn are_apart(known: Set<Fact>, a: Str, b: Str) -> Bool {
  has(known, a, :excludes, b) or has(known, b, :excludes, a)
}

pub spec fn Fact.holds_in(self, run: Trace) -> Bool {
  match @relation {
    :rule(kind) => holds(run, @first, kind, @second)
    :leads => stays_ahead(run, @first, @second)
  }
}

pub spec fn all_hold(known: Set<Fact>, run: Trace) -> Bool {
  every fact in known { fact.holds_in(run) }
}
