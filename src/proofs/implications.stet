// Proves each implication that pruning uses, for traces with either ending.

part of facts

pub spec fn holds(run: Trace, first: Str, kind: Kind, second: Str) -> Bool {
  opaque
  Rule { kind, first, second }.holds_in(run)
}

pub spec fn stays_ahead(run: Trace, a: Str, b: Str) -> Bool {
  opaque
  (every end in 0..=run.events.size { gap(run, a, b, end) >= 0 })
    and (run.ending is :cut_short or gap(run, a, b, run.events.size) == 0)
}

spec fn gap(run: Trace, a: Str, b: Str, end: Int) -> Int {
  count_before(run.events, a, end) - count_before(run.events, b, end)
}

spec fn stays_close(run: Trace, a: Str, b: Str) -> Bool {
  every end in 0..=run.events.size { gap(run, a, b, end) <= 1 }
}

proof fn alternation_is_a_gap(run: Trace, a: Str, b: Str) {
  claim if holds(run, a, :alternates, b) { stays_ahead(run, a, b) and stays_close(run, a, b) }
  claim if a != b and stays_ahead(run, a, b) and stays_close(run, a, b) {
    holds(run, a, :alternates, b)
  }

  traces.positions_are_ranked(run.positions_of(a), run.events, a)
  traces.positions_are_ranked(run.positions_of(b), run.events, b)
}

proof fn by_positions(run: Trace, a: Str, kind: Kind, b: Str) {
  claim holds(run, a, kind, b) == kind.fits(run.positions_of(a), run.positions_of(b), run.ending)

  rules.positions_decide(
    Rule { kind, first: a, second: b },
    run,
    run.positions_of(a),
    run.positions_of(b),
  )
}

pub proof fn pair_laws(run: Trace, a: Str, b: Str) {
  claim if holds(run, a, :alternates, b) {
    stays_ahead(run, a, b) and holds(run, a, :precedes, b) and holds(run, a, :followed_by, b)
  }

  claim if stays_ahead(run, a, b) and holds(run, a, :never_followed_by, a) {
    holds(run, b, :never_followed_by, b) and (a == b or holds(run, a, :alternates, b))
  }

  claim holds(run, a, :excludes, b) == holds(run, b, :excludes, a)
  claim if holds(run, a, :excludes, b) { holds(run, a, :never_followed_by, b) }

  alternation_is_a_gap(run, a, b)
  by_positions(run, a, :alternates, b)
}

proof fn order_laws(run: Trace, a: Str, via: Str, b: Str) {
  claim if holds(run, a, :precedes, via) and holds(run, via, :precedes, b) {
    holds(run, a, :precedes, b)
  }

  claim if holds(run, a, :followed_by, via) and holds(run, via, :followed_by, b) {
    holds(run, a, :followed_by, b)
  }

  claim if a != b
      and holds(run, via, :precedes, a)
      and holds(run, via, :followed_by, b)
      and holds(run, b, :never_followed_by, a) {
    holds(run, a, :followed_by, b)
  }

  by_positions(run, a, :precedes, via)
}

proof fn turn_laws(run: Trace, a: Str, via: Str, b: Str) {
  claim if stays_ahead(run, a, via) and stays_ahead(run, via, b) { stays_ahead(run, a, b) }
  claim if a != b
      and stays_ahead(run, a, b)
      and stays_ahead(run, b, via)
      and holds(run, a, :alternates, via) {
    holds(run, a, :alternates, b)
  }

  claim if a != b
      and stays_ahead(run, a, b)
      and stays_ahead(run, via, a)
      and holds(run, via, :alternates, b) {
    holds(run, a, :alternates, b)
  }

  alternation_is_a_gap(run, a, b)
  alternation_is_a_gap(run, via, b)
}

proof fn exclusion_laws(run: Trace, a: Str, via: Str, b: Str) {
  claim if holds(run, via, :precedes, a) and holds(run, via, :excludes, b) {
    holds(run, a, :excludes, b)
  }

  claim if holds(run, via, :precedes, a) and holds(run, via, :never_followed_by, b) {
    holds(run, a, :never_followed_by, b)
  }

  by_positions(run, via, :precedes, a)
}
