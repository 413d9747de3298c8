# Reviews
Cases 1, 8, 9 and 10 and the second review's bug have since been dealt with, as README.md says under "Mistakes that it catches". The owner has left the other cases as they are.

## 2027-01-07, at 46d7e27
**No bug found.**

### What was tried
- 12,000 merges in random layouts, against an encoder, a decoder and a merge written for this review. They had nested lists and unions, each kind of reference, pool and key, junk in the padding, and each kind of choice. Keys had quotes, brackets, colons, line breaks and bytes that aren't UTF-8. The records, conflicts and exit codes all agreed, and merging a result with itself gave the same bytes.
- Each of those again with a damaged file, a damaged layout and damaged choices. Nothing crashed.
- A file cut short at every length, inputs from pipes, MERGED as a hard or symbolic link to an input, and a full or closed standard output. No input was changed, and each failure exited with 2.
- A million records, conflicts, choices, text keys or references in one list, each in 3 s or less. Arrays are slower: 1,000 records of `t[65536]: u8` (65 MB) took 20 s and 2 GB.

### For the owner to decide
Each was seen in the built program, and the worst come first. README.md or NOTES.md allows each, or leaves it open. Records are written as `key: value`.

1. **Two different changes to a key raise no conflict.** The original has `5: 10`. Ours renumbers it to 6, and theirs to 7. The merge has both 6 and 7, prints nothing and exits with 0. If theirs removes 5 instead, it survives as 6, just as silently. NOTES.md counts a new key as removing and adding, but SPEC.md says that different changes to one field are never settled silently. Should there be a conflict, or a warning?
2. **UTF-16 in `text[8]` is cut to one letter, with no warning.** The original and ours have `Axe`, and theirs has `Adze`. The merge has `A`, and exits with 0. README.md says that text ends at its first zero, and `bytes[8]` is the type to use, but NOTES.md says "in any encoding". Should nonzero bytes after the zero get a warning?
3. **Data that the layout misses is dropped, with exit 0.** A `pad 1` that's 7 in the original and 9 in theirs becomes 0, with no warning. A byte after the last table is dropped with a warning, even if one side changed it. A counted text that isn't marked `terminated` loses its zero, with no warning. Should padding that one side changed be reported?
4. **Their references can end up on our record.** Both add a different item 12, and theirs sets `items[1].up` to its own. After `items[12]: ours`, that field leads to our item, no line mentions it, and the exit code is 0. The owner has settled that the two are one record. Should the conflict's line name such references?
5. **A move loses to a removal, with no conflict.** The original is 1, 2. Ours is 2, 1, and theirs removes 2. The merge has just 1, and exits with 0.
6. **Three equal, valid files can be refused** with "the offset of n would be 256", and exit 2. It happens with a `u8` offset when one text is the tail of another of 255 bytes, even in a `shared` pool. It also happens when an empty list comes after 256 bytes of lists, though any offset would do for it. Nothing is lost, but no choice gets past it.
7. **A `shared` pool is slow if its lists hold a union with many cases.** Take a million records, each with a list of one such item (15 MB). With 200 cases of three fields, the merge takes 16 s, and with 1,000 it takes 63 s. Without `shared`, each takes under 2 s. It isn't counted as a bug, since it needs both a very large table and a very large union, but README.md's "Speed" doesn't mention it.
8. **If `--choices` is given twice, the first file is ignored,** with no message. Its conflicts are listed as unsettled.

## 2027-01-07, a second review, at 8fe741f
**One small bug found.** It looked where the review above didn't.

### Bug: `-o /dev/stdout` gives an invalid file if any conflict is listed, and can exit with 0
- **Input,** in examples/:

      ../tmp/main merge equipment.layout original.bin ann.bin bo.bin --choices choices.txt -o /dev/stdout > ../tmp/out.bin

- **The right answer** is the valid file of 320 bytes that `-o FILE` writes, or else a refusal with exit 2, as `-o -` gets. SPEC.md says that it writes a valid merged file. README.md calls it proved that a merge "prints a line for each conflict, and nothing else on standard output".
- **What it did:** it exited with 0 and gave no warning. out.bin has 618 bytes, which are the three conflict lines and then the merged file, and `show` refuses it: "the magic at byte 0 doesn't match the layout". The same happens through a pipe. With no conflicts the pipe gets a valid file, so a script can work until its first conflict. No input is harmed.

### What was tried
- NOTES.md's rules on order, each checked on 102,380 small tables with moves, removals, restored records and additions. No record was lost or misplaced. Moving only records that the other side removed doesn't count as a move when deciding whose new records come first.
- 526 odd text keys, including each nonzero byte, copied from the conflict lines back into the choices. Also the extremes of 64-bit keys, NaNs and -0, lists of only padding or magic, empty headers and union cases, fields named like keywords, CRLF, and `remove` and `original` on cycles of references.
- 150 merges sent a signal at a random moment, four at once to one MERGED, and an input replaced or rewritten during a merge. MERGED was always whole. Also a limit on file size, and MERGED as a folder, a named pipe, a device, a dangling link or an input's descriptor.
- A million records restored in a chain, referring to one removed record, shuffled, or rekeyed with text keys, and 200,000 fields in one record. Each took under 4 s. Files with 600 MB of blobs, and with offsets past 4 GiB, merged correctly.

### For the owner to decide
Each was seen in the built program, and the worst come first. The numbers go on from the list above.

9. **A copy that's all zeros removes every record, with exit 0 and no warning.** A crash or a failed download can leave such a file. Take a header of just `count of items: u8`, an original and ours with two records, and seven zero bytes as theirs. It's read as an empty table and some padding, so the merge has no records. A `magic` or `size of file` in the layout would catch it. Should bytes after the last section get a warning even if they're zero?
10. **A merge that doesn't fit hides the conflict that would mend it.** The original has 255 records and a `u8` count. Ours removes record 1 and adds another, and theirs changes record 1. The only output is "the count of items would be 256", with exit 2. `items[1]: remove` gets past it, but nothing tells the user that record 1 is in conflict. Should the conflicts be listed anyway?
11. **Leaving out `shared` can make a huge file, with no warning.** Three equal files of 146 KB, in which 10,000 records share one text of 64 KB, merge into 655 MB with exit 0. With `shared`, nested shared lists still take twice as long for each level: 26 levels of two items, in 262 bytes, take 11 s. README.md's "Speed" names both gaps.
12. **An array of pooled strings can't be described, and the message asks for a line that's refused.** `n[2]: text in p` gets "the record needs `offset of n[0]`", and adding that line gets "expected a field". Separate fields do the job, but README.md doesn't say which types an array may have.
