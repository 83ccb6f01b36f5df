# Notes

## Open questions about the spec
None.

## Rules that must always hold
Comments in src/ cite these by number.

1. The sizes add up exactly to the file's length, and no byte is counted twice.
2. An item is credited with another's bytes only if every reference path from the entry points to
   those bytes passes through it.
3. Nothing that the program can reach is called unreachable, even if it's reached only because it
   shares bytes with another symbol. An item's row in the report's ranking is marked unreachable
   exactly when no entry point leads to it.
4. Bytes that nothing explains are shown as unexplained, and never as padding or as a neighbor's.
5. A damaged image is refused with the reason. It never crashes the tool.
6. Each command takes a second or so on half a million symbols, however they overlap or refer to
   each other, however many modules they come from, and even if `cut` is given 10,000 names and
   modules.
7. No byte that a module or a folder is said to retain is still needed by the other modules once its
   symbols are gone, so cutting it frees at least that much.
8. A reference to a label goes with the one item that it keeps. Once that item is gone the reference
   is too, and the label never passes to another item.
9. `cut` calls a byte freed exactly when it's reachable today and isn't needed after the cuts. Its
   first line counts each byte that the cuts put out of use or leave with no symbol, once, and its
   five rows add up to the flash's size.
10. Each module is in exactly one row of the modules' ranking, which may be the row for the rest.
11. Cutting a folder prints just what naming each of its modules would.
12. Cutting all of an item's symbols frees just what it retains, unless it's marked `(overlapped)`.
13. Also cutting every symbol that "Kept by" counts frees all the bytes under "Cut, but still
    needed".
14. "To remove" counts every reference to a cut symbol, unless the cuts remove whatever makes it, or
    make that unreachable.

## Other rules that a user would notice
- A ranking that's cut short ends with a row for the rest. Items that tie go by address, and modules
  by their order in the image. A folder takes the place of its first module, and is one row of the
  rest.
- Offsets and addresses are in hexadecimal, and sizes are in decimal.
- A gap that's only partly padding is all unexplained, and so is erased flash after the last symbol.
- A label's alignment explains no padding.
- An item whose bytes are all owned by others is listed with size 0, and can still retain them. If
  no entry point leads to it, its row is marked, but the list under "Unreachable:" leaves it out.
  That list is of bytes to cut, and doesn't appear if there are none.
- Two modules with the same name are listed apart, or count as two in their folder.
- A folder's count of modules includes those with no symbols.
- Only `/` ends a folder's name, and names are compared byte for byte, with no tidying. So `./net/`,
  `net/` and `/` are three folders. A module that's named `lib/` is in the folder `lib/`.
- Control characters and invalid UTF-8 in a name are shown as U+FFFD.
- Below 32 levels, the tree stops indenting and gives each line's depth as a number.
- An image that changes while it's being read is read again, so the output is of bytes that the file
  had all at once. After ten tries the command exits with 2. If a writer has paused halfway, the
  file is taken as it stands.
- `cut` matches a name byte for byte, as the image has it and not as it's shown. A NAME with a colon
  picks both the symbols that have just that name and those whose module and name make it up.
- A module with no symbols can be cut, and that frees nothing. A module's name alone isn't a NAME.
- `cut` gives each name, module or folder that matches nothing once, on a line of its own. A damaged
  image is refused first, with 1.
- Only `-m` takes a folder. In a NAME, what comes before the colon is a module's whole name.
- A picked label counts as a symbol that's cut, and references to it are dropped. It isn't one of
  its item's symbols, so it doesn't put that item under "Cut, but still needed".
- "To remove" counts each record, so an entry point that's listed twice counts twice. Its ties go to
  `entry point`, then by the maker's address, longest first, and then by the symbol table's order.
  An `address` row goes among the items by its address.
- Ties in "Kept by" go by the symbol table's order. Each alias has a row, and a label has none.
- A reference from a gone item passes to any item around it that remains. If that one is unreachable
  today, "To remove" lists it as a dead caller, even if the gone item was reachable.
