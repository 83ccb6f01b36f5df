#!/usr/bin/env python3
"""Runs $PROGRAM's report --folders, and its cut of folders, on half a million modules.

Each shape's answer is known in advance.
"""
import harness
from harness import COUNT, GIVEN, LONG, calls_to_next, in_a_row, run


def write_image(text, module):
    """Module i has one function of 2 bytes, which calls the next. module(i) is where its name is."""
    harness.write_image(in_a_row, calls_to_next, range(COUNT), text, lambda _: (0, 1), module)


def check_report(shape, depth, rows, rest=0):
    """Each row is its first module, how many it has, and its label. `rest` rows aren't listed."""
    output = run(shape, "report", "--folders", str(depth), "-n", str(len(rows))).decode()
    lines = output.split("\n\n")[2].splitlines()[2:]
    assert sum(int(line.split()[0]) for line in lines) == 2 * COUNT
    assert not rest or lines.pop().endswith(f"  and {rest} more")
    found = [(int(size), int(retained), label) for size, retained, _, _, label in (line.split(None, 4) for line in lines)]
    assert found == [(2 * count, 2 * (COUNT - first), label) for first, count, label in rows]


def check_cut(shape, folders, first, count):
    """The folders have `count` modules between them, and the chain ends at the first."""
    output = run(shape, "cut", *(word for folder in folders for word in ["-m", folder])).decode()
    assert output.startswith(f"Cutting {count} symbols frees {2 * (COUNT - first)} bytes.")


# Module 123,456 is src/456/123456/a.c, so the folders at depth 2 take turns.
write_image(b"".join(b"src/%03d/%06d/a.c" % (i % 1000, i) for i in range(COUNT)), lambda i: (18 * i, 18))
own_folders = [f"src/{i % 1000:03}/{i:06}/" for i in range(COUNT)]
check_report("one folder", 1, [(0, COUNT, f"src/  ({COUNT} modules)")])
check_report("in turns", 2, [(i, 500, f"src/{i:03}/  (500 modules)") for i in range(1000)])
check_report("one each", 3, [(i, 1, f"{folder}  (1 module)") for i, folder in enumerate(own_folders)])
check_report("no folders", 4, [(0, 1, "src/000/000000/a.c")], COUNT - 1)
check_cut("one folder", ["src/"], 0, COUNT)
check_cut("one each", own_folders[-GIVEN:], COUNT - GIVEN, GIVEN)

# The names are as long as they can be, and overlap too. Written out, they'd take 33 GB.
write_image(b"/" * (COUNT + LONG), lambda i: (i, LONG))
check_report("all slashes", LONG, [(0, COUNT, f"{'/' * LONG}  ({COUNT} modules)")])
check_report("too few", LONG + 1, [(0, 1, "/" * LONG)], COUNT - 1)
check_cut("all slashes", ["/" * LONG], 0, COUNT)
check_cut("nested", ["/" * depth for depth in range(1, 1000)], 0, COUNT)

# Each name has one x among its slashes, so the folders are long and differ only in where that is.
# Of the LONG places for it, the last two are both past the end of the folder.
write_image((b"x" + b"/" * (LONG - 1)) * (COUNT // LONG + 2), lambda i: (i, LONG))
count = len(range(0, COUNT, LONG))
check_report("nearly alike", LONG - 2, [(0, count, f"x{'/' * (LONG - 2)}  ({count} modules)")], LONG - 2)
