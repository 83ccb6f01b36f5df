# Notes

## Open questions about the spec
- **What is in an image?** SPEC.md leaves the machine to be invented. It's called Wren, and
  FORMAT.md defines its images. The linker lists every reference in a table, so no code is decoded.
- **Who owns a byte that several symbols cover?** The one that starts last, and of those the
  shortest, so a table inside a function is charged as a table. Symbols with just the same bytes are
  one item, which takes its name, kind and module from the first of them in the symbol table.
- **Who makes a reference from bytes that several symbols cover?** Just their owner. So a second
  entry point in a function's tail retains what that tail calls, though the whole function would
  still need it. The alternative is to count the reference for every symbol that covers it.
- **What does a reference to a label keep?** A label has no size, so it stands for the longest item
  that starts at its address, or else for the owner of that byte. This can err both ways. If code
  walks several items from a start label to an end label, only the first is kept, and the others
  are called unreachable. Whatever follows the end label is kept, and credited to that code. To do
  better, the image would have to say which labels bound a range.
- **Is a reference from unexplained bytes live?** Nobody can tell, so it counts as an entry point.
  That can only lower what a reachable item is credited with.

## Rules that must always hold
1. The sizes add up exactly to the file's length, and no byte is counted twice.
2. An item is credited with another's bytes only if every reference path from the entry points to
   those bytes passes through it.
3. Nothing that the program can reach is called unreachable, even if it's reached only because it
   shares bytes with another symbol.
4. Bytes that nothing explains are shown as unexplained, and never as padding or as a neighbor's.
5. A damaged image is refused with the reason. It never crashes the tool.
6. Half a million symbols take a second or so, however they overlap or refer to each other, and
   however many modules they come from.
7. No byte that a module is said to retain is still needed by the other modules once that module's
   symbols are gone.
8. An item's row in the report's ranking is marked unreachable exactly when no entry point leads to
   it.

## Other rules that a user would notice
- A ranking that's cut short ends with a row for the rest. Items that tie go by address, and modules
  by their order in the image.
- Offsets and addresses are in hexadecimal, and sizes are in decimal.
- A gap that's only partly padding is all unexplained, and so is erased flash after the last symbol.
- A label's alignment explains no padding.
- An item whose bytes are all owned by others is listed with size 0, and can still retain them. If
  no entry point leads to it, its row is marked, but the list under "Unreachable:" leaves it out.
  That list is of bytes to cut, and doesn't appear if there are none.
- Two modules with the same name are listed apart.
- Control characters and invalid UTF-8 in a name are shown as U+FFFD.
- Below 32 levels, the tree stops indenting and gives each line's depth as a number.
- An image that changes while it's being read is read again, so the output is of bytes that the file
  had all at once. After ten tries the command exits with 2. If a writer has paused halfway, the
  file is taken as it stands.
