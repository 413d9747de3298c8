# Reviews

## 2027-01-07, at 46d7e27
**No bug found.**

### What was tried
- 12,000 merges in random layouts, against an encoder, a decoder and a merge written for this review. They had nested lists and unions, each kind of reference, pool and key, junk in the padding, and each kind of choice. Keys had quotes, brackets, colons, line breaks and bytes that aren't UTF-8. The records, conflicts and exit codes all agreed, and merging a result with itself gave the same bytes.
- Each of those again with a damaged file, a damaged layout and damaged choices. Nothing crashed.
- A file cut short at every length, inputs from pipes, MERGED as a hard or symbolic link to an input, and a full or closed standard output. No input was changed, and each failure exited with 2.
- A million records, conflicts, choices, text keys or references in one list, each in 3 s or less. Arrays are slower: 1,000 records of `t[65536]: u8` (65 MB) took 20 s and 2 GB.

### For the owner to decide
Each was seen in the built program, and the worst come first. README.md or NOTES.md allows each, or leaves it open. Records are written as `key: value`.

1. **Two different changes to a key raise no conflict.** The original has `5: 10`. Ours renumbers it to 6, and theirs to 7. The merge has both 6 and 7, prints nothing and exits with 0. If theirs removes 5 instead, it survives as 6, just as silently. NOTES.md counts a new key as removing and adding, but SPEC.md says that different changes to one field are never settled silently. Should there be a conflict, or a warning?
2. **UTF-16 in `text[8]` is cut to one letter, with no warning.** The original and ours have `Axe`, and theirs has `Adze`. The merge has `A`, and exits with 0. README.md says that text ends at its first zero, and `bytes[8]` is the type to use, but NOTES.md says "in any encoding". Should nonzero bytes after the zero get a warning?
3. **Data that the layout misses is dropped, with exit 0.** A `pad 1` that's 7 in the original and 9 in theirs becomes 0, with no warning. A byte after the last table is dropped with a warning, even if one side changed it. A counted text that isn't marked `terminated` loses its zero, with no warning. Should padding that one side changed be reported?
4. **Their references can end up on our record.** Both add a different item 12, and theirs sets `items[1].up` to its own. After `items[12]: ours`, that field leads to our item, no line mentions it, and the exit code is 0. The owner has settled that the two are one record. Should the conflict's line name such references?
5. **A move loses to a removal, with no conflict.** The original is 1, 2. Ours is 2, 1, and theirs removes 2. The merge has just 1, and exits with 0.
6. **Three equal, valid files can be refused** with "the offset of n would be 256", and exit 2. It happens with a `u8` offset when one text is the tail of another of 255 bytes, even in a `shared` pool. It also happens when an empty list comes after 256 bytes of lists, though any offset would do for it. Nothing is lost, but no choice gets past it.
7. **A `shared` pool is slow if its lists hold a union with many cases.** Take a million records, each with a list of one such item (15 MB). With 200 cases of three fields, the merge takes 16 s, and with 1,000 it takes 63 s. Without `shared`, each takes under 2 s. It isn't counted as a bug, since it needs both a very large table and a very large union, but README.md's "Speed" doesn't mention it.
8. **If `--choices` is given twice, the first file is ignored,** with no message. Its conflicts are listed as unsettled.
