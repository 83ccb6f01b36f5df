#!/usr/bin/env python3
"""Runs each command of $PROGRAM on half a million symbols, in the shapes that could make it slow.

Each shape's answer is known in advance.
"""
import os
import random
import subprocess

import harness
from harness import COUNT, IMAGE, calls_to_next, in_a_row, run


def write_image(ranges, references, modules=(0,) * COUNT):
    """Every symbol is named f, and every module a.c."""
    harness.write_image(ranges, references, modules, b"a.cf", lambda _: (3, 1), lambda _: (0, 3))


def column(lines, index):
    return [int(line.split(None, index + 1)[index]) for line in lines]


def check(shape, expected_retained=None, expected_by_modules=None, overlapped=0):
    """Checks that each command's sizes add up, and what's retained, in ranked order."""
    file_size = os.path.getsize(IMAGE)
    sections = run(shape, "report", "-n", str(COUNT)).split(b"\n\n")
    kinds, items, modules = (section.splitlines()[2:] for section in sections[:3])
    assert sum(column(kinds, 0)) == file_size
    assert sum(column(items, 0)) == sum(column(kinds[:3], 0))
    retained = column(items, 1)
    assert expected_retained is None or retained == list(expected_retained)
    assert expected_by_modules is None or column(modules, 1) == list(expected_by_modules)

    tree = run(shape, "tree", "-n", str(COUNT), "-d", str(COUNT)).splitlines()
    assert sum(column(tree[2:], 0)) == column(tree[1:2], 0)[0] == retained[0]
    for lines in (items, tree):
        assert overlapped is None or sum(line.endswith(b"  (overlapped)") for line in lines) == overlapped
    assert sum(column(run(shape, "map").splitlines()[1:], 2)) == file_size


each_retains_the_rest = range(2 * COUNT, 0, -2)
only_the_first_retains = [2 * COUNT] + [2] * (COUNT - 1)

write_image(in_a_row, calls_to_next)
check("chain", each_retains_the_rest)

# The chain can be walked from either end, which is the worst case for simple dominator algorithms.
calls_back = [(2 * i, i - 1) for i in range(1, COUNT)]
write_image(in_a_row, calls_to_next + calls_back + [(0, COUNT - 1)])
check("two-way", only_the_first_retains)

# Half are called both by the entry point and from the end of a long chain, so each is a long climb.
half = COUNT // 2
broom = [(2 * source, i) for i in range(half, COUNT) for source in (0, half - 1)]
write_image(in_a_row, [(0, 1)] + calls_to_next[:half - 1] + broom + [(0, 1)])
check("broom", [2 * COUNT, *range(COUNT - 2, 0, -2)] + [2] * half)

rng = random.Random(1)
anywhere = [(rng.randrange(2 * COUNT), rng.randrange(COUNT)) for _ in range(3 * COUNT)]
write_image(in_a_row, anywhere + [(0, i) for i in range(COUNT)])
check("random", only_the_first_retains)

nested = [(i, 2 * (COUNT - i)) for i in range(COUNT)]
write_image(nested, [])
check("nested", each_retains_the_rest, overlapped=COUNT - 1)

# Each symbol overlaps all of the others, and owns only its first byte, apart from the last.
write_image([(i, COUNT) for i in range(COUNT)], [])
check("staggered", range(2 * COUNT - 1, COUNT - 1, -1), overlapped=COUNT - 1)

# They all start near the flash's start and end near its end, so each window carries the whole pile.
WIDE = 1 << 25
write_image([(i, WIDE - 2 * i) for i in range(COUNT)], [])
check("wide", range(WIDE, WIDE - 2 * COUNT, -2), overlapped=COUNT - 1)

write_image([(0, 8)] * COUNT, [])
check("aliases", [8])

# In these three, each symbol has a module of its own.
write_image(in_a_row, calls_to_next, range(COUNT))
check("modules", each_retains_the_rest, each_retains_the_rest)

write_image([(0, 8)] * COUNT, [], range(COUNT))
check("folded", [8], [0] * COUNT)

write_image(nested, [], range(COUNT))
check("merged", each_retains_the_rest, [2 * COUNT] + [0] * (COUNT - 1), overlapped=COUNT - 1)

# Only the outermost symbol is another module's, so it's a long way from most that it shares.
write_image(nested, [], [0] + [1] * (COUNT - 1))
check("buried", each_retains_the_rest, [2 * COUNT, 0], overlapped=COUNT - 1)

subprocess.run([os.environ["PROGRAM"], "sample", "-o", IMAGE, "--symbols", str(COUNT)], check=True)
check("sample", overlapped=None)
