"""Times programs on the files that week.py wrote to the current folder.

Usage: python3 compare.py PROGRAM...

It prints each one's best time of five and its peak memory, and fails if their outputs differ.
"""
import os
import subprocess
import sys
import time

RUNS = [
    "group {0}.week --rules {0}.rules",
    "preview {0}.week --rules {0}.rules --new {0}.full",
    "group {0}.day",
    "preview {0}.day --new {0}.full",
]


def run(program, arguments):
    start = time.monotonic()
    process = subprocess.Popen([program, *arguments.split()], stdout=subprocess.PIPE)
    output = process.stdout.read()
    _, status, usage = os.wait4(process.pid, 0)
    assert status == 0
    return time.monotonic() - start, usage.ru_maxrss // 1024, output


programs = sys.argv[1:]
totals = [0] * len(programs)
for kind in ["small", "scattered"]:
    for arguments in (template.format(kind) for template in RUNS):
        rounds = [[run(program, arguments) for program in programs] for _ in range(5)]
        assert len({output for results in rounds for _, _, output in results}) == 1, arguments
        for at, results in enumerate(zip(*rounds)):
            seconds, megabytes, _ = min(results)
            totals[at] += seconds
            print(f"{seconds:6.3f} s {megabytes:5} MB |", end="")
        print(f" {arguments}", flush=True)
print("".join(f"{total:6.3f} s          |" for total in totals), "in all")
