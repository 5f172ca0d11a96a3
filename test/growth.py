#!/usr/bin/env python3
"""Checks that the package's work grows no faster than README.md says.

It counts work by `stet eval --cost`, which gives the same numbers on a slow or busy machine.
"""
import re
import subprocess
import sys

PHASES = [
    "in_line", "any_order", "nearly_in_line", "optional", "flaky", "repeated", "stops_early",
]
FILLERS = ["ignored", "repeated", "unseen"]
CROWDS = ["separate", "flushed_together", "in_own_sorts", "in_own_runs", "one_is_busy"]
ROUTED = ["routed", "with_status", "all_different"]
ARCHIVES = ["in_turn", "grouped", "grouped_backward", "mostly_cut_short"]
BATCHINGS = ["one_run", "run_each", "long_run_cut_short"]


def work(workload, code, sizes):
    """Returns the units of work that code takes in a workload's module, with each `size`."""
    line = f"size = each{sizes}; {code}"
    command = ["stet", "eval", f"bench/workloads/{workload}.stet", "--cost", line]
    printed = subprocess.run(command, capture_output=True, text=True, check=True).stdout
    costs = re.findall(r"cost for \d+: (\d+) units", printed)
    if len(costs) != len(sizes) or printed.count("=> true") != 1 or printed.count("=> ") != 1:
        sys.exit(f"this didn't finish:\n{printed}")
    return [int(cost) for cost in costs]


def added_work(workload, code, sizes, counts):
    """Returns the work that going from one `count` to the other adds, with each `size`."""
    fewer, more = (work(workload, f"count = {count}; {code}", sizes) for count in counts)
    return [after - before for before, after in zip(fewer, more)]


def is_within(limit, what, small, large):
    growth = large / small
    print(f"{'ok' if growth <= limit else 'FAILED'}: {what} took {growth:.2f} times the work")
    return growth <= limit


def learning_goes_by_pairs(phases, make="good_runs"):
    # Twice the names make four times the pairs, and sorting them adds a little.
    runs = f"{make}([{', '.join(':' + phase for phase in phases)}], size)"
    small, large = work("workflows", f"eventorder.learn({runs}).habits.size > 0", (200, 400))
    what = f"learning twice the names in {make} of {' > '.join(phases)}"
    return is_within(4.5, what, small, large)


def long_logs_are_read_once(filler):
    # What the filler adds shouldn't depend on the number of broken rules, or of good runs.
    code = f"early_link(size, :{filler}, count).violations.size >= size - 1"
    small, large = added_work("builds", code, (30, 60), (0, 10_000))
    return is_within(1.05, f"{filler} lines, with twice the broken rules and runs,", small, large)


def objects_go_by_events(crowd):
    # Twice the files make the log twice as long too, so their product would be four times as much.
    small, large = work("open_files", f"not never_closed(size, :{crowd}).passes()", (500, 1000))
    return is_within(2.2, f"twice the files, {crowd},", small, large)


def rules_skip_other_objects():
    small, large = work("open_files", "own_names(size).passes()", (100, 200))
    return is_within(4.5, "twice the files, each with a name of its own,", small, large)


def requests_skip_other_rules(traffic, ending):
    # What a healthy request adds shouldn't depend on the rules about events that it doesn't have.
    code = f"keeps_request_rules(:{traffic}, size, count, :{ending})"
    small, large = added_work("access_logs", code, (10, 60), (3600, 7200))
    return is_within(1.1, f"{traffic} requests, {ending}, with six times the names,", small, large)


def good_runs_skip_other_rules(traffic, archive):
    # What a good run adds shouldn't depend on how many of the broken rules it can't support.
    code = f"all_routes(:{traffic}, :{archive}, size, count).violations.size > size * (size - 1) / 2"
    small, large = added_work("access_logs", code, (10, 60), (600, 1800))
    return is_within(1.2, f"{traffic} runs, {archive}, with six times the routes,", small, large)


def good_objects_skip_other_rules(traffic, batching, is_one_id):
    # Nor should what a good object adds, apart from the work of learning from it.
    model = f"request_model(:{traffic}, :{batching}, size, count)"
    report = f"{model}.check(shared_ids(:{traffic}, size, {str(is_one_id).lower()}))"
    learning, both = (
        added_work("access_logs", code, (10, 60), (600, 1800))
        for code in (f"{model}.habits.size > 0", f"{report}.violations.size > size * (size - 1) / 2")
    )
    small, large = both[0], both[1] - (learning[1] - learning[0])
    what = f"{traffic} objects, {batching}, {'one id' if is_one_id else 'many ids'},"
    return is_within(1.2, f"{what} with six times the routes,", small, large)


def only_the_first_mute_reads_the_runs():
    code = "muted_line(size, count).habits.size > 0"
    small, large = added_work("workflows", code, (50, 100), (1, 5))
    return is_within(1.05, "later mutes, with twice the runs,", small, large)


# Each kind of phase comes twice in a row, and on both sides of one whose events are in any order.
workflows = [[phase, phase] for phase in PHASES] + [[phase, "any_order", phase] for phase in PHASES]
results = [learning_goes_by_pairs(phases) for phases in workflows]
results += [learning_goes_by_pairs([phase, "in_line"], "daemon_runs") for phase in PHASES]
results += [long_logs_are_read_once(filler) for filler in FILLERS]
results += [objects_go_by_events(crowd) for crowd in CROWDS] + [rules_skip_other_objects()]
results += [requests_skip_other_rules(traffic, "complete") for traffic in ROUTED]
results += [requests_skip_other_rules(traffic, "cut_short") for traffic in ROUTED + ["side_by_side"]]
for traffic in ["routed", "all_different"]:
    results += [good_runs_skip_other_rules(traffic, archive) for archive in ARCHIVES]
# If no two good objects are alike, each one that's blamed has to be compared with them.
for traffic, is_one_id in [("routed", True), ("routed", False), ("all_different", True)]:
    results += [good_objects_skip_other_rules(traffic, each, is_one_id) for each in BATCHINGS]
results += [only_the_first_mute_reads_the_runs()]
sys.exit(0 if all(results) else 1)
