#!/usr/bin/env python3
"""Checks that the package's work grows no faster than README.md says.

It counts work by `stet eval --cost`, which gives the same numbers on a slow or busy machine.
"""
import re
import subprocess
import sys


def work(code):
    """Returns the units of work that a line of Stet takes, in bench/workloads.stet."""
    command = ["stet", "eval", "bench/workloads.stet", "--cost", code]
    printed = subprocess.run(command, capture_output=True, text=True, check=True).stdout
    cost = re.search(r"=> \d+\n\s*cost: (\d+) units", printed)
    if not cost:
        sys.exit(f"this didn't finish:\n{printed}")
    return int(cost[1])


def is_within(limit, what, small, large):
    growth = large / small
    print(f"{'ok' if growth <= limit else 'FAILED'}: {what} took {growth:.1f} times the work")
    return growth <= limit


def learning_goes_by_pairs():
    # Twice the names make four times the pairs, and sorting them adds a little.
    small, large = (work(f"eventorder.learn(two_phases({n})).habits.size") for n in (200, 400))
    return is_within(4.5, "learning twice the names", small, large)


sys.exit(0 if learning_goes_by_pairs() else 1)
