# Reviews

## 2027-01-07, at 174ebc2
**No bug was found.**

### What was tried
- **A separate model,** written from README.md, NOTES.md and FORMAT.md. On 8,000 random images,
  `report` (with and without `--folders`), `tree`, `map` and `cut` printed what it gave, apart from
  spacing, which wasn't compared. They had overlaps, aliases, labels, ties, empty parts, and names
  with slashes, colons, control characters and invalid UTF-8. The 24 given cases match exactly.
- **300 graphs of 3,000 to 150,000 symbols,** against another dominator algorithm. Each item's and
  folder's retained figure agreed. Cutting a folder freed the right amount, never less than it
  retains, and printed just what naming its modules did.
- **12,000 images with changed bytes or cut short.** Every command refused just those that FORMAT.md
  rules out, with the same reason, and none panicked.
- **Half a million symbols and modules in 15 shapes,** five with a 4 GB flash. The slowest run took
  1.7 s. `cut` with 100,000 names took 0.3 s.
- **Files:** links, pipes, the same image twice, a full disk, and an image that's replaced, rewritten
  or deleted during a run. None of 240 such runs mixed two builds.
- **The command line:** counts of 0 and up to 2^63, empty and repeated names, and C++ names.

### For the owner to decide
README.md or NOTES.md names each of these, so none is counted as a bug. Each was seen, and could
mislead a user. In each, `main` has 10 bytes and is the entry point.

1. **A folder can rank far below what it costs.** `main` calls a 10-byte function in each of
   `usb/a.c` and `usb/b.c`, and only those two call 1,000 bytes in `rt.c`. With `--folders 1`, `usb/`
   retains 20, yet `cut -m usb/` frees 1,020. If the two are instead one folded function of 1,000
   bytes, `usb/` retains 0 and the cut frees 1,000, though nothing outside the folder shares it.
   The ticket's aim is "what the USB stack costs". Should a folder be credited with those bytes?
2. **A folder's retained figure isn't the sum that the ticket asks for.** This is the open question
   in NOTES.md. `main` calls 20 bytes in `usb/core.c`, which call 100 in `usb/keys.c`. Those modules
   retain 120 and 100, and `usb/` shows 120. That's what the cut frees, and the sum of 220 would be
   more than the whole flash, so the program's answer looks like the better one.
3. **A second entry point is credited with bytes that cutting it doesn't free.** `f_tail` is the last
   10 of `f`'s 20 bytes, and calls 1,000 more. `main` calls both. Under "What one retains would
   vanish with it", `f_tail` retains 1,010, but `cut f_tail` frees 0. Should such a row be marked?
4. **A label keeps one item, which may not be the one that's meant.** The rule was settled earlier.
   - `inner` in b.c is the first 5 of the 10 bytes of `outer` in a.c, and `main` refers only to a
     label of b.c's at their start. `cut -m a.c` calls `inner` freed. The only hint is that "To
     remove" lists the reference to b.c's label.
   - `main` refers only to the labels before and after two items. The second item is called
     unreachable, and 1,000 dead bytes after the end label aren't. FORMAT.md says that the linker
     lists the references that would keep the second item, but the dead bytes are kept even then.
5. **A half-written image can get an answer.** With a new build's symbols written over an old build
   of the same length, and the old references still there, `tree` exits with 0 and gives 60
   reachable bytes. Each build has 110. Only a checksum in the format could show this.

## 2027-01-07, second review, at eef82cc
**No bug was found.** This one looked where the review above didn't.

### What was tried
- **Whole outputs of large, tangled images,** against a new model, with spacing compared too. All
  four commands matched on 6,804 images, of which 24 had half a million symbols. They mixed long
  overlaps, aliases, labels, large alignments, deep trees, thousands of entry points and parts in
  any order. The runs used both `stet release` and `stet build`, on one to four cores. Forty of the
  images ran under valgrind, which has no AVX-512.
- **The format's limits:** a 1 TB file whose 4 GB flash starts at the last offset, 4 GB of names,
  and 300 million references. The answers were right, and the slowest took 7 s. Each command read
  the largest sample, of 10 million symbols, in under 5 s.
- **Every Unicode character in a name.** `report` and `map` show each alike, no control character
  gets through, and `cut` matches all that a command line can hold.
- **Streams:** a writer or a reader that stalls for two minutes, non-blocking pipes, a terminal, a
  socket, and stopping and resuming. No output was lost, and an interrupted run never exited with 0.
  A socket as standard input is refused with 2.
- **Files:** an image inside another's flash, two images in one file, a path that isn't UTF-8,
  `sample` piped into `tree`, `sample -o` to a pipe, a device and a dangling link, and 48 runs at once.
- **Names that look like the output,** such as `padding` and `entry point`, and 100,000 unmatched ones.
- **README.md's** `tree` and `cut` examples are exact, and its times for `report`, `tree` and `map` hold.

### For the owner to decide
These follow from README.md or NOTES.md, so none is counted as a bug. Each was seen, and none is in
the list above. In each, `main` has 10 bytes and is the entry point.

1. **The name that has to be cut may never be shown.** `self_test` in test.c and then `crc` in crc.c
   are folded into the same 1,000 bytes, and `main` calls only `crc`. `report`, `tree` and `map` all
   show `self_test +1 alias  [test.c]`, and crc.c has size 0. `cut self_test` frees 0, and doesn't
   say who needs the bytes. `cut crc` frees them, but none of those outputs names that symbol. The
   sample hides `copy_bytes` behind `memcpy` in the same way. Should something list the aliases?
2. **A reference from unexplained bytes can't be traced.** `old` is dead, and the 4 bytes after it,
   which no symbol covers, point to a `font` of 1,000 bytes, as a literal pool might. `font` counts as
   reachable, and `tree` draws it like a real entry point. Cutting it says to remove
   `entry point -> font`, though the entry points have no such record. Should that row give the
   reference's address?
3. **"To remove" leaves out the callers that are dead.** `main` and the unreachable `self_test` both
   call `log`. `cut log` lists only `main`'s call, so someone who removes just what's listed is left
   with a call to a function that's gone. And `cut self_test` says that it frees 0 bytes and lists
   nothing, though its 1,020 bytes are in the flash. Should `cut` count the dead bytes that it picked?
4. **Two modules with the same name can't be cut apart.** Each of two `util.c` has an `init`, of 100
   and 1,000 bytes, and `main` calls both. The report has a row for each, but `-m util.c` and
   `util.c:init` both free 1,100. "To remove" then has two rows that read the same.
5. **Padding that would go with an item isn't credited to it.** A 16-byte table that's aligned to
   4,096 follows `main`. Cutting it frees 16 bytes, though it's the only reason for 4,086 of padding.
