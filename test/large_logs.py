#!/usr/bin/env python3
"""Checks logs of a real size in a built program, and tests each report and the time that it took."""
import subprocess
import sys
import tempfile

# A check takes three seconds at most. This leaves room for a slow or busy machine.
MAX_CHECK_SECONDS = 20

# What each case's report has to say.
PASSAGES = {
    "healthy": ["log broke no rules."],
    "one_unfinished": ["""log broke 2 rules.

1. for each request, "begin" and "end" take turns (kept by 1 good run)
   request "500000": "begin" at event 1500001 has no "end" after it
   this run: [begin] > route200
   good run: [begin] > route200 > [end]  (log, request "200")

2. "begin" and "end" take turns (kept by 1 good run)
"""],
    "many_routes": ["log broke no rules."],
    "grouped_runs": ["log broke 45,150 rules.", """
45072. "route298" and "route299" are never in the same run (kept by 1,000 good runs)
   "route299" at event 899 came after "route298" at event 896
   this run: ... > end > begin > [route298] > end > begin > [route299] > end
   good run: begin > [route298] > end  (run 298000)
"""],
    "lost_ids": ["log broke 45,451 rules."],
    "reused_ids": ["log broke 11,401 rules."],
    "small_runs": ["log broke 90,300 rules."],
}


def passes(program, case):
    printed = subprocess.run([program, case], capture_output=True, text=True, check=True).stdout
    _, check, report = printed.split("\n", 2)
    is_right = all(passage in report for passage in PASSAGES[case])
    is_quick = int(check.split()[1]) <= MAX_CHECK_SECONDS * 1000
    print(f"{'ok' if is_right and is_quick else 'FAILED'}: {case}, {check}")
    if not is_right:
        print(report[:1000])
    return is_right and is_quick


with tempfile.TemporaryDirectory() as folder:
    program = f"{folder}/requests"
    subprocess.run(["stet", "build", "bench/requests.stet", "-o", program], check=True)
    results = [passes(program, case) for case in PASSAGES]

sys.exit(0 if all(results) else 1)
