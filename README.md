# Where the Bytes Went

`wherebytes` helps you decide what to cut when firmware has outgrown its flash. It charges every
byte of a linked image to an owner, and shows how much would vanish with each function. It never
changes the image.

It reads images for Wren, an invented machine, whose format is in [FORMAT.md](FORMAT.md). The linker
lists every reference in the image, so no code is decoded.

## Finding what to cut
Build the tool, and have it write a thermostat's firmware to try it on. The first build takes
several minutes, because it checks the proofs.

    $ stet release -o out/wherebytes
    $ out/wherebytes sample -o fw.wren

Start with `report`. Here `-n 7` keeps each ranking to seven rows, and the default is 15.

    $ out/wherebytes report fw.wren -n 7
    The file has 17,134 bytes, and its flash has 16,014.
           size  of file
          9,744    56.9%  functions
            871     5.1%  constants
          5,072    29.6%  tables
             27     0.2%  padding
            300     1.8%  unexplained
          1,120     6.5%  metadata, which isn't in flash

    Items. What one retains would vanish with it.
           size     retained  of flash
            128       13,985     87.3%  table     vectors  [startup.c]
             86       12,363     77.2%  function  reset  [startup.c]
            412       12,211     76.3%  function  main  [main.c]
             94        6,517     40.7%  function  log_status  [log.c]
          1,638        6,408     40.0%  function  printf  [printf.c]
          2,406        4,586     28.6%  function  format_float  [printf.c]
            918        4,304     26.9%  function  draw_screen  [screen.c]
         10,005                         and 17 more

    Modules. At least what one retains would vanish with it.
           size     retained  of flash  unreachable
            214       13,985     87.3%            0  startup.c
          1,440       12,269     76.6%            0  main.c
            109        6,517     40.7%            0  log.c
          4,924        6,408     40.0%            0  printf.c
          4,312        4,304     26.9%            0  screen.c
          1,692        1,692     10.6%            0  runtime.c
          2,996        1,294      8.1%        1,702  sensor.c

    Unreachable: 1,702 bytes that no entry point leads to.
          1,190  function  self_test  [sensor.c]
            512  constant  test_pattern  [sensor.c]

    Unexplained: 300 bytes that nothing accounts for.
            300  at offset 00003d9a, which is address 00003d62

An item's size is its own bytes, and what it retains also has everything that's reached only through
it. The first three items retain nearly everything, because the program starts with them. The fourth
is worth a look: `log_status` has only 94 bytes, but it's the only reason for 6,517. Further down,
nothing leads to `self_test` or `test_pattern`, so those can go too.

Retained figures overlap, so you can't add them up. Check the whole plan with `cut`:

    $ out/wherebytes cut fw.wren log_status self_test test_pattern -n 3
    Cutting 3 symbols frees 6,517 bytes, plus 1,702 unreachable already.
           size  of flash
          6,517     40.7%  freed
          7,468     46.6%  still needed
          1,702     10.6%  unreachable already
             27      0.2%  padding
            300      1.9%  unexplained

    Freed: 6,517 bytes.
          2,406  function  format_float  [printf.c]
          1,638  function  printf  [printf.c]
            874  function  float_divide  [runtime.c]
          1,599  and 5 more

    Cut, and unreachable already: 1,702 bytes.
          1,190  function  self_test  [sensor.c]
            512  constant  test_pattern  [sensor.c]

    To remove: 1 reference.
              1  main  [main.c] -> log_status  [log.c]

So if you delete those three, and the one call in `main`, the linker can leave out 6,517 bytes that
are in use today and 1,702 that aren't.

## Other things that it does
**`cut` also takes modules.** Name a symbol as `init`, or as `adc.c:init` to say which module's, and
a whole module as `-m adc.c`. Two modules with the same name can only be cut together, and so can
their symbols that have the same name. If you cut bytes that another symbol still needs, it says
which one:

    $ out/wherebytes cut fw.wren memcpy -m log.c -m screen.c -n 2
    Cutting 7 symbols frees 10,829 bytes.
           size  of flash
         10,829     67.6%  freed
          3,156     19.7%  still needed
          1,702     10.6%  unreachable already
             27      0.2%  padding
            300      1.9%  unexplained

    Freed: 10,829 bytes.
          3,040  table     font  [screen.c]
          2,406  function  format_float  [printf.c]
          5,383  and 10 more

    Cut, but still needed: 66 bytes.
             66  function  memcpy +1 alias  [runtime.c]

    Kept by: 1 symbol.
             66  copy_bytes  [runtime.c]

    To remove: 2 references.
              1  main  [main.c] -> draw_screen  [screen.c]
              1  main  [main.c] -> log_status  [log.c]

**`tree` shows why an item retains so much.** Each item is drawn below the nearest one that every
path to it passes through, which makes a dominator tree. `-d` says how many levels to draw.

    $ out/wherebytes tree fw.wren -n 2 -d 4
           size     retained
                      13,985  entry points
            128       13,985  └─ vectors  [startup.c]
             86       12,363     ├─ reset  [startup.c]
            412       12,211     │  ├─ main  [main.c]
             94        6,517     │  │  ├─ log_status  [log.c]  (7 below)
            918        4,304     │  │  ├─ draw_screen  [screen.c]  (2 below)
                         978     │  │  └─ and 2 more
             66           66     │  └─ memcpy +1 alias  [runtime.c]
            270        1,294     ├─ read_sensor  [sensor.c]
          1,024        1,024     │  └─ thermistor_curve  [sensor.c]
                         200     └─ and 2 more

**`map` lists the owner of every byte,** in the file's order, as in `out/wherebytes map fw.wren`.

**`report` can rank in other ways.** `--by size` ranks by each row's own bytes. `--folders N` puts
each module whose name has N slashes or more in a folder, which is its name up to and including the
Nth. So `lib/usb/core.c` is in `lib/` at 1, is in `lib/usb/` at 2, and keeps its own row at 3. The
thermostat has no folders, so this example first makes up a program of 110 MB that does:

    $ python3 bench/make_load.py load.wren
    $ out/wherebytes report load.wren --folders 2 -n 3

In that report, a folder has one row in place of its modules':

    Modules. At least what one retains would vanish with it.
           size     retained  of flash  unreachable
        540,846      438,213      0.8%      102,814  src/part_70/  (100 modules)
        534,800      435,046      0.8%       99,849  src/part_49/  (100 modules)
        537,296      434,910      0.8%      102,658  src/part_69/  (100 modules)
     51,365,787                          10,318,618  and 97 more

In `cut`, a module that ends with a slash, as in `-m src/part_70/`, picks every module whose name
begins with it.

Each command exits with 1 for a damaged image. It exits with 2 for a bad command line, for a name, a
module or a folder that the image doesn't have, and for a file that it can't read or write.

## What the numbers mean
- An **item** is a function, a constant or a table. Symbols with just the same bytes are one item,
  which takes its name, kind and module from the first of them in the symbol table.
- Its **size** is the bytes that it owns. Of the items that cover a byte, the one that starts last
  owns it, or of those the shortest. Each of the others counts as referring to the next one in, so
  a function keeps the jump table inside it.
- A **reference** is made by the item that owns its bytes, and by no other. So a second entry point
  in a function's tail retains what that tail calls. A reference from bytes that no symbol covers
  keeps its target as an entry point does, and the tree draws it as one.
- An item **retains** itself and all that can be reached only through it. That's what would vanish
  if nothing needed it any more, not counting padding. These figures overlap, so they don't add up.
- An item is marked **(overlapped)**, in the report's ranking and in the tree, if a reachable item
  of any module overlaps it from outside, by starting earlier, or at the same address and being
  longer. Cutting it may free less than it retains. Cutting all the symbols of any other item frees
  just what that retains.
- An item is **shared** if a symbol of another module has just the same bytes, or overlaps it from
  outside. Folded functions and merged strings are like that. Any symbol counts, even an alias or
  one that's unreachable, but a label has no bytes to share. A symbol that lies inside an item
  doesn't make that item shared.
- A **module** retains whatever any one of its items that isn't shared does, counted once. So a
  shared item still counts for a module that has an unshared one above it. Removing the module may
  free more, and `cut` says how much.
- A **folder** adds up its modules' figures, but a byte that several of them retain is counted once.
  It isn't credited with what they only keep between them, so `cut` may free more here too.
- An item is **unreachable** if no entry point leads to it. It retains nothing.
- A **label** is a symbol of size 0. A reference to one keeps just one item: the longest that starts
  at its address, or else the owner of that byte. It goes when that item does, even if another
  symbol has that address. An image can't show which labels bound a range, so where code walks from
  one to another, the linker has to list a reference to each symbol between them. If it doesn't,
  those symbols can be called unreachable. Whatever follows the end label is kept, and credited to
  that code.
- A gap is **padding** if it's all `0xFF`, and is just what the next symbol's alignment calls for.
- **Metadata** is the header and the linker's tables. Every other byte is **unexplained**.

`cut` pictures the image without the picked symbols, and with nothing moved.
- An item is **gone** once all its symbols are. Overlaps go by the items that remain.
- A reference is made by whichever remaining item then owns its site. If only gone items covered the
  site, the reference goes too. If nothing ever did, it stays, and "To remove" has a row for each
  such address and target, as in `address 00000054 -> font`.
- A reference or an entry point is **dropped** if it names a picked symbol, or a label whose item is
  gone. "To remove" counts each one, unless the cuts remove its maker or make that unreachable. A
  maker that's unreachable today is marked `(unreachable)`.
- A byte is **still needed** if a reachable item then covers it, and **freed** if it's reachable
  today and isn't still needed. It's **cut, and unreachable already** if it's unreachable today and
  only picked symbols cover it. The first line gives those bytes after "plus", and the five rows
  count them as unreachable. Each list of bytes charges a byte to the item that owns it today.
- "Kept by" has each symbol that isn't picked, is still reachable, and covers any of the bytes under
  "Cut, but still needed". Cutting those too frees them all. Each row counts the bytes that its
  symbol covers, so the rows don't add up.

## Speed
These times are for load.wren, above, which has 500,000 symbols and 3 million references. Each is
the median of 21 runs on four cores, with the file in the system's cache and the output thrown away.
To measure them yourself, run `RUNS=21 python3 bench/compare.py load.wren out/wherebytes`.

| Command | Time | Memory |
|-|-|-|
| `report` | 112 ms | 58 MB |
| `report --folders 2` | 162 ms | 55 MB |
| `report -n 500000`, which lists every item | 923 ms | 111 MB |
| `tree` | 95 ms | 54 MB |
| `map` | 59 ms | 51 MB |
| `cut`, with 10,000 names | 509 ms | 239 MB |

Where the references form long, narrow chains, the tree is found on one core. The image from
`sample --symbols 500000` is like that, and `report` and `tree` take under 300 ms on it.

## How far to trust it
The proofs go from the file's bytes to the figures that a command is about to print, for runs that
finish on a file that doesn't change. They trust the linker's references, so they can't show what
the firmware really uses. Take care with labels, since a reference to one keeps just one item, and
with items marked `(overlapped)`, since cutting one may free less than it retains.

**These are proved.**
- Each byte has the right owner. The report's first table adds up to the file's length, and its
  items and its modules each add up to the bytes that symbols cover. The map covers each byte once.
- Each module is in exactly one row, which with `--folders` is its folder's if it has one. The
  report's rankings drop and repeat no row, list the largest in order, and total the rest correctly.
- Retained figures are added up correctly from the dominator tree, which is what `tree` draws. A
  module or a folder is credited only through those of its items that no other module shares.
- For the symbols that it picked, `cut` calls a byte freed just when it's reachable today and isn't
  needed without them. Its five rows are right, and add up to the flash's size. Its count of the
  unreachable bytes that are cut is right too, and so is each listed item's count of bytes.
- Given which items have a picked symbol, "Kept by" counts the right symbols, and cutting those too
  frees the bytes that they keep.
- An image whose header or records break FORMAT.md never gets an answer, and the code that decodes
  those can't crash.

**The dominator tree is checked on every run** of `report` and `tree`, because the search for it
isn't proved. A tree that fails would stop the command. These are proved of one that passes.
- An item is credited with another only if every path to that one passes through it.
- Nothing that an entry point leads to is called unreachable. If such an item overlaps another from
  outside, that other one is marked `(overlapped)`.
- A module or a folder retains no byte of an outside symbol that can be reached without passing
  through its own unshared items.

**The rest is only tested,** mostly against slow, simple versions on generated images.
- A valid image gets an answer without a crash, a damaged one gets its reason and exit code, and a
  file that changes is read again.
- Retained and unreachable figures aren't too low, and no other item is marked `(overlapped)`.
- `cut` agrees with `report`. Cutting an unmarked item frees just what it retains, and cutting a
  module or a folder frees at least that.
- `cut` picks the right symbols, and its first line leaves no byte out. Its lists show the right
  rows in order, and the total of "Cut, but still needed" and all of "To remove" are right.
- The command line is read correctly, and the text is right, including which lines `tree` draws.
- Half a million symbols are handled quickly. Those tests allow each run 30 seconds, so they only
  catch one that has become far slower.
