"""Times builds on an image, and checks that they print the same.

    python3 bench/compare.py IMAGE PROGRAM...

It gives the median time and the peak memory of each command, with its output thrown away.
README.md's table is for the image that make_load.py writes.
"""
import os
import statistics
import struct
import subprocess
import sys
import time

RUNS = int(os.environ.get("RUNS", 5))
CUT_NAMES = 10_000
image, *programs = sys.argv[1:]


def measure(command):
    start = time.perf_counter()
    child = subprocess.Popen(command, stdout=subprocess.DEVNULL)
    _, status, usage = os.wait4(child.pid, 0)
    assert status == 0
    return (time.perf_counter() - start) * 1000, usage.ru_maxrss / 1024


def digest(command):
    child = subprocess.Popen(command, stdout=subprocess.PIPE)
    return subprocess.check_output(["cksum"], stdin=child.stdout), child.wait()


def some_names():
    """Returns the names of CUT_NAMES symbols, from all over the symbol table."""
    with open(image, "rb") as file:

        def read(offset, size):
            return os.pread(file.fileno(), size, offset)

        _, (symbols, size), _, _, _, (names, _) = struct.iter_unpack("<II", read(8, 48))
        records = range(symbols, symbols + size, 20)
        picked = records[::max(len(records) // CUT_NAMES, 1)][:CUT_NAMES]
        places = (struct.unpack("<IH", read(record, 6)) for record in picked)
        return [read(names + start, length) for start, length in places]


for name, arguments in {
    "report": ["report", image],
    "report --folders 2": ["report", image, "--folders", "2"],
    "report -n 500000": ["report", image, "-n", "500000"],
    "tree": ["tree", image],
    "map": ["map", image],
    "cut": ["cut", image, "--", *some_names()],
}.items():
    commands = [[program, *arguments] for program in programs]
    assert len({digest(command) for command in commands}) == 1, f"{name}: the outputs differ"
    rounds = [[measure(command) for command in commands] for _ in range(RUNS)]
    cells = [
        f"{statistics.median(ms for ms, _ in runs):8.1f} ms {max(mb for _, mb in runs):4.0f} MB"
        for runs in zip(*rounds)
    ]
    print(f"{name:18}", *cells)
