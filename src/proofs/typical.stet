// Shows that the graph is drawn from the right runs.

part of graphs

proof fn typicality_is_least(run: Trace, runs: [Trace]) {
  spec least = typicality(run, runs)

  claim least <= runs.size
  claim every step: Step {
    if takes(run, step) { least <= runs_taking(step, runs) }
  }

  claim least == runs.size
    or any step: Step { takes(run, step) and least == runs_taking(step, runs) }
}

// Picking out the complete runs by their indexes gives the same scores and counts.
proof fn complete_runs_by_index(runs: [Trace], scores: [Int], lowest: Int, end: Int) {
  require 0 <= end <= runs.size, scores == runs.map(run => typicality(run, runs))

  spec indexes = range_list(0, end)
  spec complete_scores =
    indexes.filter(index => runs[index].ending is :complete).map(index => scores[index])

  claim complete_scores
    == runs[..end].filter(run => run.ending is :complete).map(run => typicality(run, runs))
  claim complete_scores.count(other => other >= lowest)
    == indexes
      .filter(index => scores[index] >= lowest)
      .count(index => runs.get(index)?.ending == :complete)

  if end > 0 {
    complete_runs_by_index(runs, scores, lowest, end - 1)
    prove indexes == range_list(0, end - 1) + [end - 1]
    prove runs[..end] == runs[..end - 1] + [runs[end - 1]]
  }
}

proof fn more_is_enough(fewer: Int, more: Int, total: Int, min_share: Share) {
  require 0 <= fewer <= more <= total <= 1 << 48, total > 0

  claim if is_enough(fewer, total, min_share) { is_enough(more, total, min_share) }
}

proof fn all_are_enough(total: Int, min_share: Share) {
  require total <= 1 << 48

  claim if total > 0 { is_enough(total, total, min_share) }
  claim if total > 0 { not is_enough(0, total, min_share) }
}

spec fn descends(ranked: [Int]) -> Bool {
  every later in 0..ranked.size {
    every earlier in 0..later { ranked[earlier] >= ranked[later] }
  }
}

proof fn rank_bounds_counts(ranked: [Int], rank: Int, score: Int) {
  require descends(ranked), 0 <= rank < ranked.size

  claim if score >= ranked[rank] { ranked.count(other => other > score) <= rank }
  claim if score < ranked[rank] { ranked.count(other => other > score) > rank }
  claim if score <= ranked[rank] { ranked.count(other => other >= score) > rank }
}

// The scores that reach the one at this rank are enough, and any that beat one of them are too few.
proof fn cut_is_right(scores: [Int], ranked: [Int], rank: Int, min_share: Share) {
  require is_permutation(ranked, scores), descends(ranked), 0 <= rank < scores.size <= 1 << 48
  require not is_enough(rank, scores.size, min_share), is_enough(rank + 1, scores.size, min_share)

  claim every score: Int {
    if score <= ranked[rank] {
      is_enough(scores.count(other => other >= score), scores.size, min_share)
    }
  } by {
    rank_bounds_counts(ranked, rank, score)
    more_is_enough(rank + 1, scores.count(other => other >= score), scores.size, min_share)
  }

  claim every score: Int {
    (score >= ranked[rank]) == is_needed(score, scores, min_share)
  } by {
    rank_bounds_counts(ranked, rank, score)
  }
}
