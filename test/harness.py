"""What the large*.py scripts share: writing an image, and running $PROGRAM on it.

The images are written here, straight from FORMAT.md, and not by the program's own linker.
"""
import os
import struct
import subprocess
import time

COUNT = 500_000  # How many symbols each image has.
GIVEN = 10_000  # How many names and modules a cut is given.
LONG = 0xFFFF  # The size of the longest name.
TIME_LIMIT = 30  # In seconds. A run takes about one, and a quadratic one would take many minutes.
IMAGE = "large.wren"

# Symbols of two bytes each, and the references that make a chain of them.
in_a_row = [(2 * i, 2) for i in range(COUNT)]
calls_to_next = [(2 * i, i + 1) for i in range(COUNT - 1)]


def write_image(ranges, references, modules, text, symbol_name, module_name):
    """Symbol 0 is the entry point. A range is (address, size), and a reference is (site, target).

    `modules` has each symbol's module. Given a symbol's or a module's number, the two functions
    return the offset and the size of its name in `text`.
    """
    symbols = enumerate(zip(modules, ranges))
    parts = [
        bytes(max(address + size for address, size in ranges)),
        b"".join(struct.pack("<IHBBIII", *symbol_name(i), 0, 0, module, *where) for i, (module, where) in symbols),
        b"".join(struct.pack("<IH", *module_name(i)) for i in range(max(modules) + 1)),
        b"".join(struct.pack("<II", *reference) for reference in references),
        struct.pack("<I", 0),
        text,
    ]
    header, offset = b"WREN" + struct.pack("<I", 1), 56
    for part in parts:
        header += struct.pack("<II", offset, len(part))
        offset += len(part)
    with open(IMAGE, "wb") as file:
        file.write(header + b"".join(parts))


def run(shape, command, *arguments):
    """Runs a command on the image, prints its time, and returns its output without any commas."""
    start = time.monotonic()
    words = [os.environ["PROGRAM"], command, IMAGE, *arguments]
    output = subprocess.run(words, stdout=subprocess.PIPE, check=True, timeout=TIME_LIMIT).stdout
    print(f"{shape:12}  {command:6}  {time.monotonic() - start:.2f} s")
    return output.replace(b",", b"")
