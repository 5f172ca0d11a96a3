// Proves each implication that pruning uses, for traces with either ending.

part of facts

pub spec fn holds(run: Trace, first: Str, kind: Kind, second: Str) -> Bool {
  opaque
  Rule { kind, first, second }.holds_along(run)
}

pub spec fn stays_ahead(run: Trace, a: Str, b: Str) -> Bool {
  opaque
  (every end in 0..=run.events.size { gap(run, a, b, end) >= 0 })
    and (run.ending is :cut_short or gap(run, a, b, run.events.size) == 0)
}

spec fn gap(run: Trace, a: Str, b: Str, end: Int) -> Int {
  count_before(run.events, a, end) - count_before(run.events, b, end)
}

spec fn stays_close(run: Trace, a: Str, b: Str) -> Bool {
  every end in 0..=run.events.size { gap(run, a, b, end) <= 1 }
}

proof fn alternation_is_a_gap(run: Trace, a: Str, b: Str) {
  claim if holds(run, a, :alternates, b) { stays_ahead(run, a, b) and stays_close(run, a, b) }
  claim if a != b and stays_ahead(run, a, b) and stays_close(run, a, b) {
    holds(run, a, :alternates, b)
  }

  traces.positions_are_ranked(run.positions_of(a), run.events, a)
  traces.positions_are_ranked(run.positions_of(b), run.events, b)
}

proof fn by_positions(run: Trace, a: Str, kind: Kind, b: Str) {
  claim holds(run, a, kind, b) == kind.fits(run.positions_of(a), run.positions_of(b), run.ending)

  rules.positions_decide(
    Rule { kind, first: a, second: b },
    run,
    run.positions_of(a),
    run.positions_of(b),
  )
}

pub proof fn pair_laws(run: Trace, a: Str, b: Str) {
  claim if holds(run, a, :alternates, b) {
    stays_ahead(run, a, b) and holds(run, a, :precedes, b) and holds(run, a, :followed_by, b)
  }

  claim if stays_ahead(run, a, b) and holds(run, a, :never_followed_by, a) {
    holds(run, b, :never_followed_by, b) and (a == b or holds(run, a, :alternates, b))
  }

  claim holds(run, a, :excludes, b) == holds(run, b, :excludes, a)
  claim if holds(run, a, :excludes, b) { holds(run, a, :never_followed_by, b) }

  alternation_is_a_gap(run, a, b)
  by_positions(run, a, :alternates, b)
}

proof fn order_laws(run: Trace, a: Str, b: Str) {
  claim every middle: Str {
    if holds(run, a, :precedes, middle) and holds(run, middle, :precedes, b) {
      holds(run, a, :precedes, b)
    }
  } by {
    by_positions(run, a, :precedes, middle)
  }

  claim every middle: Str {
    if holds(run, middle, :alternates, b) { holds(run, middle, :followed_by, b) }
  }

  claim every middle: Str {
    if holds(run, a, :followed_by, middle) and holds(run, middle, :followed_by, b) {
      holds(run, a, :followed_by, b)
    }
  }

  claim every middle: Str {
    if a != b
        and holds(run, middle, :precedes, a)
        and holds(run, middle, :followed_by, b)
        and holds(run, b, :never_followed_by, a) {
      holds(run, a, :followed_by, b)
    }
  }
}

proof fn turn_laws(run: Trace, a: Str, b: Str) {
  claim every middle: Str {
    if stays_ahead(run, a, middle) and stays_ahead(run, middle, b) { stays_ahead(run, a, b) }
  }

  claim every middle: Str {
    if a != b
        and stays_ahead(run, a, b)
        and stays_ahead(run, b, middle)
        and holds(run, a, :alternates, middle) {
      holds(run, a, :alternates, b)
    }
  }

  claim every middle: Str {
    if a != b
        and stays_ahead(run, a, b)
        and stays_ahead(run, middle, a)
        and holds(run, middle, :alternates, b) {
      holds(run, a, :alternates, b)
    }
  } by {
    alternation_is_a_gap(run, middle, b)
  }

  claim every middle: Str {
    if stays_ahead(run, middle, a) and holds(run, middle, :never_followed_by, middle) {
      holds(run, a, :never_followed_by, a)
    }
  } by {
    pair_laws(run, middle, a)
  }

  alternation_is_a_gap(run, a, b)
}

proof fn exclusion_laws(run: Trace, a: Str, b: Str) {
  claim every middle: Str {
    if holds(run, middle, :precedes, a)
        and (holds(run, middle, :excludes, b) or holds(run, b, :excludes, middle)) {
      holds(run, a, :excludes, b)
    }
  } by {
    pair_laws(run, middle, b)
    by_positions(run, middle, :precedes, a)
  }

  claim every middle: Str {
    if holds(run, middle, :precedes, a) and holds(run, middle, :never_followed_by, b) {
      holds(run, a, :never_followed_by, b)
    }
  }
}

proof fn happening_laws(run: Trace, a: Str, b: Str) {
  claim every middle: Str {
    if holds(run, middle, :happens, middle)
        and (holds(run, a, :precedes, middle) or holds(run, middle, :followed_by, a)) {
      holds(run, a, :happens, b)
    }
  }
}
