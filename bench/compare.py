"""Times builds on an image, and checks that they print the same.

    python3 bench/compare.py IMAGE PROGRAM...

It gives the median time and the peak memory of each command, with its output thrown away.
"""
import os
import statistics
import subprocess
import sys
import time

RUNS = int(os.environ.get("RUNS", 5))
image, *programs = sys.argv[1:]


def measure(command):
    start = time.perf_counter()
    child = subprocess.Popen(command, stdout=subprocess.DEVNULL)
    _, status, usage = os.wait4(child.pid, 0)
    assert status == 0
    return (time.perf_counter() - start) * 1000, usage.ru_maxrss / 1024


def digest(command):
    child = subprocess.Popen(command, stdout=subprocess.PIPE)
    return subprocess.check_output(["cksum"], stdin=child.stdout), child.wait()


for name in ["report", "tree", "map"]:
    commands = [[program, name, image] for program in programs]
    assert len({digest(command) for command in commands}) == 1, f"{name}: the outputs differ"
    rounds = [[measure(command) for command in commands] for _ in range(RUNS)]
    cells = [
        f"{statistics.median(ms for ms, _ in runs):8.1f} ms {max(mb for _, mb in runs):4.0f} MB"
        for runs in zip(*rounds)
    ]
    print(f"{name:6}", *cells)
