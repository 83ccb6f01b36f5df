# Where the Bytes Went

`wherebytes` is a size profiler for firmware that has outgrown its flash. It charges every byte of a
linked image to an owner, and shows how much would vanish with each function. It reads images for
Wren, an invented machine, whose format is in [FORMAT.md](FORMAT.md).

Build it with `stet release -o out/wherebytes`, and then try it on a thermostat's firmware:

    out/wherebytes sample -o fw.wren  # Add --symbols 500000 for a large, made-up program.
    out/wherebytes report fw.wren     # Ranks items and modules. It takes -n N and --by size.
    out/wherebytes map fw.wren        # Lists the owner of every byte.
    out/wherebytes tree fw.wren -n 2 -d 4

The last one draws the dominator tree. It shows that `log_status`, a function of 94 bytes, is the
only reason for 6,517:

           size     retained
                      13,985  entry points
            128       13,985  └─ vectors  [startup.c]
             86       12,363     ├─ reset  [startup.c]
            412       12,211     │  ├─ main  [main.c]
             94        6,517     │  │  ├─ log_status  [log.c]  (7 below)
            918        4,304     │  │  ├─ draw_screen  [screen.c]  (2 below)
                         978     │  │  └─ and 2 more
             66           66     │  └─ memcpy +1 alias  [runtime.c]
            270        1,294     ├─ read_sensor  [sensor.c]
          1,024        1,024     │  └─ thermistor_curve  [sensor.c]
                         200     └─ and 2 more

It exits with 1 for a damaged image, and with 2 for a bad command line or a file that it can't read
or write.

## What the numbers mean
- An **item** is a function, a constant or a table. Symbols with just the same bytes are one item.
- Its **size** is the bytes that it owns. Of the items that cover a byte, the one that starts last
  owns it, or of those the shortest. Each of the others counts as referring to the next one in, so
  a function keeps the jump table inside it.
- It **retains** itself and all that can be reached only through it. That's what would vanish if
  nothing needed it any more, not counting padding. These figures overlap, so they don't add up.
- A **module** retains whatever any one of its items does, counted once. Removing it may free more.
- An item is **unreachable** if no entry point leads to it. It retains nothing.
- A gap is **padding** if it's all `0xFF`, and is just what the next symbol's alignment calls for.
- **Metadata** is the header and the linker's tables. Every other byte is **unexplained**.

## Speed
These are for a 110 MB image with 500,000 symbols and 3 million references, on four cores, with the
file in the system's cache and the output thrown away. bench/ has the scripts that make and time it.

| Command | Time | Memory |
|-|-|-|
| `report` | 58 ms | 55 MB |
| `tree` | 53 ms | 55 MB |
| `map` | 28 ms | 51 MB |

Where the references form long, narrow chains, as the large sample's do, the tree is found on one
core, and `report` and `tree` take about 150 ms. Listing every item with `-n` takes under a second.

## How far to trust it
**Proved:** The sizes in the report's first table add up to the file's length. No bytes can crash the
code that decodes and checks the header and the records. A symbol that it accepts lies in the flash
and has a module, a reference is accepted just if it's made in the flash and its symbol exists, and
an accepted entry point's symbol exists. Fetching those bytes from the file is only tested.

**Checked on every run** of `report` and `map`: each run of bytes that's charged to a category starts
where the last one ended, so that none is skipped or counted twice.

**Only tested,** against a slow model that looks at one byte at a time: which owner each byte gets,
including padding and unexplained bytes; each item's size; turning references and overlaps into a
graph; that an item is credited with another just if every path to that one passes through it; what's
unreachable; and what items and modules retain. Of those sums, only the step that totals each
subtree of the ordered tree is proved, and most items that dominate nothing are added outside it.

The tests also keep a plain version of the whole program, in src/plain. `report`, `tree` and `map`
have to print just what it does, on samples and on generated and damaged images. Examples test which
images are refused, and the printing. test/large.py runs half a million symbols in eight shapes, and
checks that the rows of each command add up.
