#!/usr/bin/env python3
"""Runs $PROGRAM's cut on half a million symbols, with 10,000 names and modules.

Each shape's answer is known in advance.
"""
import harness
from harness import COUNT, GIVEN, LONG, calls_to_next, in_a_row, run

# Symbol i is s000123 or the like, and has a module of its own, m000123.
OWN_NAMES = b"".join(b"s%06dm%06d" % (i, i) for i in range(COUNT))


def write_image(ranges, references, text=OWN_NAMES, name=lambda i: (14 * i, 7), module=lambda i: (14 * i + 7, 7)):
    harness.write_image(ranges, references, range(COUNT), text, name, module)


def picking(numbers):
    """Picks some symbols, in each of the three ways in turn."""
    ways = [["s{0:06}"], ["m{0:06}:s{0:06}"], ["-m", "m{0:06}"]]
    return [word.format(i) for i in numbers for word in ways[i % 3]]


def check(shape, arguments, symbols, freed, needed, kept=0, kept_by=0, to_remove=0, unreachable=0, dead=0, unexplained=0):
    summary, *lists = (part.splitlines() for part in run(shape, "cut", *arguments).split(b"\n\n"))
    assert int(summary[0].split()[1]) == symbols
    assert [int(line.split()[0]) for line in summary[2:]] == [freed, needed, unreachable, 0, unexplained]
    totals = {}
    for heading, *rows in lists:
        title, total = heading.split(b": ")
        totals[title] = int(total.split()[0])
        assert title == b"Kept by" or sum(int(row.split()[0]) for row in rows) == totals[title]
    expected = {
        b"Freed": freed,
        b"Cut and unreachable already": dead,
        b"Cut but still needed": kept,
        b"Kept by": kept_by,
        b"To remove": to_remove,
    }
    assert totals == {title: total for title, total in expected.items() if total > 0}


half = COUNT // 2
in_the_middle = picking(range(half, half + GIVEN))

write_image(in_a_row, calls_to_next)
check("chain", in_the_middle, GIVEN, COUNT, COUNT, to_remove=1)
check("every row", in_the_middle + ["-n", str(COUNT)], GIVEN, COUNT, COUNT, to_remove=1)

# Each symbol that stays calls six of those that go, and each of those calls has a row of its own.
left = COUNT - GIVEN
at_the_end = picking(range(left, COUNT))
calls_to_cut = [(2 * i, left + (i + k) % GIVEN) for i in range(left) for k in range(6)]
write_image(in_a_row, calls_to_next[:left - 1] + calls_to_cut)
check("callers", at_the_end, GIVEN, 2 * GIVEN, 2 * left, to_remove=6 * left)

# The same calls, when only the entry point is reachable.
write_image(in_a_row, calls_to_cut)
check("dead calls", at_the_end, GIVEN, 2 * 6, 2, to_remove=6 * left, unreachable=2 * (COUNT - 7), dead=2 * (GIVEN - 6))

# Each symbol is followed by six bytes that have none, and each of those has a row of its own.
write_image([(8 * i, 2) for i in range(COUNT)], [(8 * i + 2 + k, left + (i + k) % GIVEN) for i in range(left) for k in range(6)])
check("addresses", at_the_end, GIVEN, 2 * GIVEN, 2, to_remove=6 * left, unreachable=2 * (left - 1), unexplained=6 * (COUNT - 1))

# Half are one byte each and have one name, and each of the others covers all of those.
around = [(i, 3 * half - 2 * i) for i in range(half)]
write_image(around + [(half + i, 1) for i in range(half)], [], name=lambda i: (14 * min(i, half), 7))
check("all keep", [f"s{half:06}"], half, 0, 3 * half, kept=half, kept_by=half)
check("all listed", [f"s{half:06}", "-n", str(COUNT)], half, 0, 3 * half, kept=half, kept_by=half)

# The innermost ones go, so their references pass a long way out.
nested = [(i, 2 * (COUNT - i)) for i in range(COUNT)]
write_image(nested, [(COUNT, i) for i in range(COUNT)])
check("nested", at_the_end, GIVEN, 0, 2 * COUNT, kept=2 * GIVEN, kept_by=left, to_remove=GIVEN)
check("no entry", picking(range(GIVEN)), GIVEN, 2 * COUNT, 0, to_remove=1)

# They're all dead, apart from the entry point in the middle, and the outermost ones go.
write_image(nested[::-1], [])
check("dead nest", at_the_end, GIVEN, 0, 2, unreachable=2 * (COUNT - 1), dead=2 * GIVEN)

# Each symbol overlaps all of the others, and owns only its first byte, apart from the last.
write_image([(i, COUNT) for i in range(COUNT)], [])
check("staggered", at_the_end, GIVEN, GIVEN, COUNT + left - 1, kept=COUNT - 1, kept_by=left)

# They all start near the flash's start and end near its end, so each window carries the whole pile.
WIDE = 1 << 25
write_image([(i, WIDE - 2 * i) for i in range(COUNT)], [])
check("wide", in_the_middle, GIVEN, 0, WIDE, kept=2 * GIVEN, kept_by=half)

write_image([(0, 8)] * COUNT, [(0, i) for i in range(COUNT)])
check("folded", in_the_middle, GIVEN, 0, 8, kept=8, kept_by=left, to_remove=GIVEN)

# The names are as long as they can be, and overlap too. Written out, they'd take 65 GB.
write_image(in_a_row, calls_to_next, b"x" * (COUNT + LONG), lambda i: (i, LONG), lambda i: (i, LONG))
check("long names", ["x" * LONG], COUNT, 2 * COUNT, 0, to_remove=1)
check("long both", ["x" * LONG + ":" + "x" * LONG], COUNT, 2 * COUNT, 0, to_remove=1)
