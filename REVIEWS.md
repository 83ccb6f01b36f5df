# Reviews

## 2027-01-07, at 174ebc2
**No bug was found.**

### What was tried
- **A separate model,** written from README.md, NOTES.md and FORMAT.md. On 8,000 random images,
  `report` (with and without `--folders`), `tree`, `map` and `cut` printed what it gave, apart from
  spacing, which wasn't compared. They had overlaps, aliases, labels, ties, empty parts, and names
  with slashes, colons, control characters and invalid UTF-8. The 24 given cases match exactly.
- **300 graphs of 3,000 to 150,000 symbols,** against another dominator algorithm. Each item's and
  folder's retained figure agreed. Cutting a folder freed the right amount, never less than it
  retains, and printed just what naming its modules did.
- **12,000 images with changed bytes or cut short.** Every command refused just those that FORMAT.md
  rules out, with the same reason, and none panicked.
- **Half a million symbols and modules in 15 shapes,** five with a 4 GB flash. The slowest run took
  1.7 s. `cut` with 100,000 names took 0.3 s.
- **Files:** links, pipes, the same image twice, a full disk, and an image that's replaced, rewritten
  or deleted during a run. None of 240 such runs mixed two builds.
- **The command line:** counts of 0 and up to 2^63, empty and repeated names, and C++ names.

### For the owner to decide
README.md or NOTES.md names each of these, so none is counted as a bug. Each was seen, and could
mislead a user. In each, `main` has 10 bytes and is the entry point.

1. **A folder can rank far below what it costs.** `main` calls a 10-byte function in each of
   `usb/a.c` and `usb/b.c`, and only those two call 1,000 bytes in `rt.c`. With `--folders 1`, `usb/`
   retains 20, yet `cut -m usb/` frees 1,020. If the two are instead one folded function of 1,000
   bytes, `usb/` retains 0 and the cut frees 1,000, though nothing outside the folder shares it.
   The ticket's aim is "what the USB stack costs". Should a folder be credited with those bytes?
2. **A folder's retained figure isn't the sum that the ticket asks for.** This is the open question
   in NOTES.md. `main` calls 20 bytes in `usb/core.c`, which call 100 in `usb/keys.c`. Those modules
   retain 120 and 100, and `usb/` shows 120. That's what the cut frees, and the sum of 220 would be
   more than the whole flash, so the program's answer looks like the better one.
3. **A second entry point is credited with bytes that cutting it doesn't free.** `f_tail` is the last
   10 of `f`'s 20 bytes, and calls 1,000 more. `main` calls both. Under "What one retains would
   vanish with it", `f_tail` retains 1,010, but `cut f_tail` frees 0. Should such a row be marked?
4. **A label keeps one item, which may not be the one that's meant.** The rule was settled earlier.
   - `inner` in b.c is the first 5 of the 10 bytes of `outer` in a.c, and `main` refers only to a
     label of b.c's at their start. `cut -m a.c` calls `inner` freed. The only hint is that "To
     remove" lists the reference to b.c's label.
   - `main` refers only to the labels before and after two items. The second item is called
     unreachable, and 1,000 dead bytes after the end label aren't. FORMAT.md says that the linker
     lists the references that would keep the second item, but the dead bytes are kept even then.
5. **A half-written image can get an answer.** With a new build's symbols written over an old build
   of the same length, and the old references still there, `tree` exits with 0 and gives 60
   reachable bytes. Each build has 110. Only a checksum in the format could show this.
