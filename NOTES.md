# Notes

## Open questions about the spec
- **Does a label still keep anything once its item's module is gone?** Rule 7 takes it that a
  reference to a label goes with the one item that it keeps, as a direct reference would. Say that
  b.c's `inner` is the first 5 of the 10 bytes of a.c's `outer`, and `main` refers only to a label at
  their start. The label keeps `outer`, which isn't shared, so a.c retains all 10. If the label was
  meant for `inner`, removing a.c frees just 5. The alternative is to count such a reference for the
  other module's symbol too, which would lower a.c's figure.

## Rules that must always hold
1. The sizes add up exactly to the file's length, and no byte is counted twice.
2. An item is credited with another's bytes only if every reference path from the entry points to
   those bytes passes through it.
3. Nothing that the program can reach is called unreachable, even if it's reached only because it
   shares bytes with another symbol.
4. Bytes that nothing explains are shown as unexplained, and never as padding or as a neighbor's.
5. A damaged image is refused with the reason. It never crashes the tool.
6. Half a million symbols take a second or so, however they overlap or refer to each other, and
   however many modules they come from.
7. No byte that a module is said to retain is still needed by the other modules once that module's
   symbols are gone.
8. An item's row in the report's ranking is marked unreachable exactly when no entry point leads to
   it.

## Other rules that a user would notice
- An image is as FORMAT.md defines it. The linker lists every reference, so no code is decoded.
- A byte that several symbols cover is owned by the one that starts last, and of those the shortest.
  Symbols with just the same bytes are one item, which takes its name, kind and module from the
  first of them in the symbol table.
- A reference from bytes that several symbols cover is made by their owner alone. So a second entry
  point in a function's tail retains what that tail calls.
- A reference to a label keeps one item: the longest that starts at its address, or else the owner of
  that byte. An image can't show which labels bound a range, so the tool doesn't guess.
- A reference from unexplained bytes counts as an entry point.
- A ranking that's cut short ends with a row for the rest. Items that tie go by address, and modules
  by their order in the image.
- Offsets and addresses are in hexadecimal, and sizes are in decimal.
- A gap that's only partly padding is all unexplained, and so is erased flash after the last symbol.
- A label's alignment explains no padding.
- An item whose bytes are all owned by others is listed with size 0, and can still retain them. If
  no entry point leads to it, its row is marked, but the list under "Unreachable:" leaves it out.
  That list is of bytes to cut, and doesn't appear if there are none.
- Two modules with the same name are listed apart.
- Control characters and invalid UTF-8 in a name are shown as U+FFFD.
- Below 32 levels, the tree stops indenting and gives each line's depth as a number.
- An image that changes while it's being read is read again, so the output is of bytes that the file
  had all at once. After ten tries the command exits with 2. If a writer has paused halfway, the
  file is taken as it stands.
