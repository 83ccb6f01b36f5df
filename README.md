# Where the Bytes Went

`wherebytes` is a size profiler for firmware that has outgrown its flash. It charges every byte of a
linked image to an owner, and shows how much would vanish with each function. It reads images for
Wren, an invented machine, whose format is in [FORMAT.md](FORMAT.md). The linker lists every
reference there, so no code is decoded.

Build it with `stet release -o out/wherebytes`, and then try it on a thermostat's firmware:

    out/wherebytes sample -o fw.wren  # Add --symbols 500000 for a large, made-up program.
    out/wherebytes report fw.wren     # Ranks items and modules. It takes -n N and --by size.
    out/wherebytes map fw.wren        # Lists the owner of every byte.
    out/wherebytes tree fw.wren -n 2 -d 4

The last one draws the dominator tree. It shows that `log_status`, a function of 94 bytes, is the
only reason for 6,517:

           size     retained
                      13,985  entry points
            128       13,985  └─ vectors  [startup.c]
             86       12,363     ├─ reset  [startup.c]
            412       12,211     │  ├─ main  [main.c]
             94        6,517     │  │  ├─ log_status  [log.c]  (7 below)
            918        4,304     │  │  ├─ draw_screen  [screen.c]  (2 below)
                         978     │  │  └─ and 2 more
             66           66     │  └─ memcpy +1 alias  [runtime.c]
            270        1,294     ├─ read_sensor  [sensor.c]
          1,024        1,024     │  └─ thermistor_curve  [sensor.c]
                         200     └─ and 2 more

Retained figures don't add up, so `cut` shows what a whole set of cuts would free, and which calls
would have to go. It takes any number of symbols, as `init` or `adc.c:init`, and modules, with `-m`.
It never changes the image.

    out/wherebytes cut fw.wren memcpy -m log.c -m screen.c -n 2

    Cutting 7 symbols frees 10,829 bytes.
           size  of flash
         10,829     67.6%  freed
          3,156     19.7%  still needed
          1,702     10.6%  unreachable already
             27      0.2%  padding
            300      1.9%  unexplained

    Freed: 10,829 bytes.
          3,040  table     font  [screen.c]
          2,406  function  format_float  [printf.c]
          5,383  and 10 more

    Cut, but still needed: 66 bytes.
             66  function  memcpy +1 alias  [runtime.c]

    Kept by: 1 symbol.
             66  copy_bytes  [runtime.c]

    To remove: 2 references.
              1  main  [main.c] -> draw_screen  [screen.c]
              1  main  [main.c] -> log_status  [log.c]

A large program's modules are easier to take by folder. `report --folders N` puts each module whose
name has N slashes or more in a folder, which is its name up to and including the Nth. So
`lib/usb/core.c` is in `lib/` at 1, is in `lib/usb/` at 2, and keeps its own row at 3. A folder has
one row in place of its modules'. For a keyboard's firmware, `--folders 2 -n 3` gives:

    Modules. At least what one retains would vanish with it.
           size     retained  of flash  unreachable
             10          104     86.7%            0  main.c
             48           32     26.7%           16  lib/usb/  (3 modules)
              8           22     18.3%            0  drivers/temp.c
             54                                   0  and 4 more

In `cut`, a module that ends with a slash, as in `-m lib/usb/`, picks every module whose name begins
with it.

Each command exits with 1 for a damaged image, and with 2 for a bad command line, a name, a module
or a folder that the image doesn't have, or a file that it can't read or write.

## What the numbers mean
- An **item** is a function, a constant or a table. Symbols with just the same bytes are one item,
  which takes its name, kind and module from the first of them in the symbol table.
- Its **size** is the bytes that it owns. Of the items that cover a byte, the one that starts last
  owns it, or of those the shortest. Each of the others counts as referring to the next one in, so
  a function keeps the jump table inside it.
- A **reference** is made by the item that owns its bytes, and by no other. So a second entry point
  in a function's tail retains what that tail calls. A reference from bytes that no symbol covers
  keeps its target as an entry point does, and the tree draws it as one.
- It **retains** itself and all that can be reached only through it. That's what would vanish if
  nothing needed it any more, not counting padding. These figures overlap, so they don't add up.
- An item is marked **(overlapped)**, in the report's ranking and in the tree, if a reachable item
  of any module overlaps it from outside, by starting earlier, or at the same address and being
  longer. Cutting it may free less than it retains. Cutting all the symbols of any other item frees
  just what that retains.
- An item is **shared** if a symbol of another module has just the same bytes, or overlaps it from
  outside. Folded functions and merged strings are like that. Any symbol counts, even an alias or
  one that's unreachable, but a label has no bytes to share. A symbol that lies inside an item
  doesn't make that item shared.
- A **module** retains whatever any one of its items that isn't shared does, counted once. So a
  shared item still counts for a module that has an unshared one above it. Removing the module may
  free more, and `cut` says how much.
- A **folder** adds up its modules' figures, but a byte that several of them retain is counted once.
  It isn't credited with what they only keep between them, so `cut` may free more here too.
- An item is **unreachable** if no entry point leads to it. It retains nothing.
- A **label** is a symbol of size 0. A reference to one keeps just one item: the longest that starts
  at its address, or else the owner of that byte. It goes when that item does, even if another
  symbol has that address. An image can't show which labels bound a range, so where code walks from
  one to another, the linker has to list a reference to each symbol between them. If it doesn't,
  those symbols can be called unreachable. Whatever follows the end label is kept, and credited to
  that code.
- A gap is **padding** if it's all `0xFF`, and is just what the next symbol's alignment calls for.
- **Metadata** is the header and the linker's tables. Every other byte is **unexplained**.

`cut` pictures the image without the picked symbols, and with nothing moved.
- An item is **gone** once all its symbols are. Overlaps go by the items that remain.
- A reference is made by whichever remaining item then owns its site. If only gone items covered the
  site, the reference goes too. If nothing ever did, it stays, and "To remove" has a row for each
  such address and target, as in `address 00000054 -> font`.
- A reference or an entry point is **dropped** if it names a picked symbol, or a label whose item is
  gone. "To remove" counts each one, unless the cuts remove its maker or make that unreachable. A
  maker that's unreachable today is marked `(unreachable)`.
- A byte is **still needed** if a reachable item then covers it, and **freed** if it's reachable
  today and isn't still needed. It's **cut, and unreachable already** if it's unreachable today and
  only picked symbols cover it. The first line gives those bytes after "plus", and the five rows
  count them as unreachable. Each list of bytes charges a byte to the item that owns it today.
- "Kept by" has each symbol that isn't picked, is still reachable, and covers any of the bytes under
  "Cut, but still needed". Cutting those too frees them all. Each row counts the bytes that its
  symbol covers, so the rows don't add up.

## Speed
These are for a 110 MB image with 500,000 symbols and 3 million references, on four cores, with the
file in the system's cache and the output thrown away. bench/ has the scripts that make and time it.

| Command | Time | Memory |
|-|-|-|
| `report` | 99 ms | 56 MB |
| `report --folders 2` | 125 ms | 56 MB |
| `tree` | 85 ms | 57 MB |
| `map` | 54 ms | 54 MB |
| `cut`, with 10,000 names | 300 ms | 325 MB |

Where the references form long, narrow chains, as the large sample's do, the tree is found on one
core, and `report` and `tree` take about 250 ms. Listing every item with `-n` takes under a second.

## How far to trust it
The proofs go from the file's bytes to the figures that a command is about to print. They're about
the runs that finish, on a file that doesn't change while it's read.

They take the linker's references and [What the numbers mean](#what-the-numbers-mean) as given, so
they can't show what the firmware really uses. Take care with labels and overlaps. Code that's
reached through a label can be called freed, if the one item that the label keeps is cut. And an
item inside another retains what its bytes refer to, though cutting it alone may free nothing.
That one is marked `(overlapped)`.

**Proved**
- **Each byte has one owner.** It's an item, padding, unexplained or metadata, just
  as defined above. So padding is always `0xFF` that no symbol covers, and a byte is only charged to
  an item that covers it.
- **The sizes add up.** An item's size is the number of bytes that it owns. The report's
  first table adds up to the file's length. The items' ranking adds up to that table's functions,
  constants and tables, and so does the modules' ranking, with or without folders.
- **The map** covers the file with no gap or overlap, and each line has the right owner for all of
  its bytes.
- **No reference, entry point or overlap is missed** in working out what needs what.
- **Retained figures are added up correctly from the dominator tree.** An item's is its own size and
  that of all below it. A module's or a folder's covers its unshared items and all below them, once
  each. Which items are shared is proved too. For the tree itself, see "Checked on every run".
- **Each module is in exactly one row.** That's its folder's if `--folders` is
  given and its name has enough slashes, and otherwise its own. No folder has two rows, and each has
  the count, the size and the unreachable bytes of just its modules.
- **The report's rankings** drop and repeat no row, and list the largest in order. The row for the
  rest has the count and the sizes of just those that aren't listed.
- **`cut`'s totals are right for the symbols that it picked.** It calls a byte freed
  just when that's reachable today and isn't needed without them. Each of the five rows counts just
  its own bytes, and they add up to the flash's size. The figure after "plus" is just the
  unreachable bytes that only picked symbols cover. A row of any of the three lists of bytes has the
  right count for its item, and "Freed" and "Cut, and unreachable already" add up to their totals.
  The picking is only tested.
- **"Kept by" counts the right symbols, and cutting those too frees the bytes.** Each row
  has the right count for its symbol. This takes as given which items have a picked symbol. Finding
  those is only tested.
- **`cut` frees no byte of a symbol that isn't cut and is still used.** Used means that it's an entry
  point, or that a byte which is still needed, or which no symbol covers, refers to that very symbol.
  A reference to a label or an alias of it doesn't count here.
- **A damaged image never gets an answer.** Damaged means that FORMAT.md rules out
  its header or any record. The code that decodes and checks those, src/image.stet, can't crash on
  any bytes, and accepts all that FORMAT.md allows.

**Checked on every run** of `report` and `tree`. The search for the dominator tree isn't proved, so
its tree is checked, and one that fails would stop the command. It's proved that if it passes:
- An item is only credited with another if every path to that one passes through it.
- Nothing that an entry point leads to is called unreachable. That goes for each byte of a reachable
  symbol, whichever item owns it.
- A module or a folder retains no byte of an outside symbol that can be reached without passing
  through its own unshared items.
- An item is marked `(overlapped)` if an entry point leads to one that overlaps it from outside.

**Only tested**
- That a valid image gets an answer, and that a damaged one gets its reason and exit code. Outside src/image.stet, nothing proves that the program can't crash or fail.
- That an item is credited with *all* that's reachable only through it, and that *all* that's
  unreachable is called so. Retained and unreachable figures that were too low would
  satisfy the proofs.
- That really removing a module frees what it retains. A test takes each module
  out of generated images, and checks that at least that much goes out of use.
- Which symbols `cut`'s names, modules and folders pick, and how many. Which rows
  its lists show, their order, and the total of "Cut, but still needed". That the first line's two
  figures leave no byte out. All of "To remove".
- That no other item is marked `(overlapped)`, and that cutting one that isn't frees just what it
  retains. A test cuts each such item of generated images.
- That `cut` and `report` agree on what's reachable today, and that cutting a module or a folder
  frees at least what it retains.
- Reading the command line, and printing: the text of each figure, percentage, name, alias count and
  mark, the order of rows that tie, and that the map's lines come out once each and in order.
- Which lines `tree` draws, how it indents them, its counts of what's below, and its rows for the rest.
- That a file which changes is read again. Before anything is printed, each piece that was used is
  read a second time, and its checksum is compared.
- The speed.

The tests compare the program with a slow model that looks at one byte at a time, and with a plain
version of the whole program, in src/plain. `report`, `tree` and `map` have to print just what that
does, on samples and on generated and damaged images, and `cut` just what the model gives.
test/large.py runs half a million symbols in 13 shapes, with up to as many modules, and checks that
the rows of those three commands add up. test/large_cut.py makes 15 cuts of that many, most with
10,000 names and modules, and checks their totals. test/large_folders.py totals and cuts the folders
of half a million modules, some with names as long as they can be. All three allow each run 30
seconds, so they only catch one that has become far slower.
