#!/usr/bin/env python3
# Times builds of blockpic on the folder that make_load.c wrote, and checks that they print the same.
#
#     time_load.py FOLDER PROGRAM...
import os
import subprocess
import sys
import time
from collections import defaultdict

REPEATS = int(os.environ.get("REPEATS", 3))


def run(program, arguments):
    """Returns the seconds, the peak megabytes and the output of one run."""
    start = time.perf_counter()
    child = subprocess.Popen([program, *arguments], stdout=subprocess.PIPE)
    output = child.stdout.read()
    _, status, usage = os.wait4(child.pid, 0)
    assert status == 0, (program, arguments)
    return time.perf_counter() - start, usage.ru_maxrss / 1024, output


def kind(name):
    if name.endswith(".png"):
        return "PNG"
    with open(name, "rb") as file:
        return "progressive JPEG" if b"\xff\xc2" in file.read(1000) else "sequential JPEG"


programs = [os.path.abspath(program) for program in sys.argv[2:]]
os.chdir(sys.argv[1])
runs = [line.split() for line in open("runs.txt")]
outputs = {}
for program in programs:
    results = defaultdict(list)
    for arguments in runs:
        seconds, megabytes, output = min(run(program, arguments) for _ in range(REPEATS))
        assert outputs.setdefault(arguments[0], output) == output, (program, arguments)
        for group in ("all", kind(arguments[0])):
            results[group].append((seconds, megabytes))

    print(program)
    for group, measures in results.items():
        seconds, megabytes = zip(*measures)
        print(f"  {len(seconds)} {group}: {sum(seconds):.3f} s, at most {max(megabytes):.0f} MB")
