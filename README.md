# binmerge

Merges two edited copies of a binary record file. It matches records by key, combines changes field by field, lists the conflicts, and writes a valid file with new counts and offsets.

    binmerge merge LAYOUT ORIGINAL OURS THEIRS -o MERGED [--choices FILE]
    binmerge show LAYOUT FILE

It exits with 0 if there's no conflict or you've settled them all, 1 if any is left (the file is still written), and 2 if it couldn't merge. `show` prints a file's records, which is the way to check a layout.

## Try it

    stet build -o tmp/binmerge
    cd examples
    ../tmp/binmerge merge equipment.layout original.bin ann.bin bo.bin -o ../tmp/merged.bin
    ../tmp/binmerge show equipment.layout ../tmp/merged.bin

The merge has Ann's new name for the dagger and Bo's curse on it, and prints:

    items[2]: ours removed it, but items[21].parts refers to it; kept the record
    items[11].price: both changed it from 90, ours to 120 and theirs to 75; kept ours
    items[20].effect: both changed it from armor {defense: 3}, ours to weapon {damage: 3, reach: 1} and theirs to armor {defense: 5}; kept ours

| Conflict | The merged file has |
|-|-|
| Both changed a field, in different ways | our value |
| Both added the same key, with different values | our record |
| One removed a record that the other changed | the changed record |
| One removed a record that the merged file refers to | the record, and whatever that refers to |
| Both put the records in different new orders | our order |

Swap the two copies to prefer the other person's values, or settle the conflicts one at a time.

## Settling conflicts
After that merge, write a line for each conflict that you've decided, starting with its name. This is examples/choices.txt:

    # Bo's price, Ann's effect, and the scale stays.
    items[11].price: theirs
    items[20]: ours
    items[2]: keep

Then merge the same files again:

    ../tmp/binmerge merge equipment.layout original.bin ann.bin bo.bin -o ../tmp/merged.bin --choices choices.txt

The sword now costs 75. Each conflict is still listed, with what you chose, and since none is left the exit code is 0:

    items[2]: ours removed it, but items[21].parts refers to it; chose keep
    items[11].price: both changed it from 90, ours to 120 and theirs to 75; chose theirs
    items[20].effect: both changed it from armor {defense: 3}, ours to weapon {damage: 3, reach: 1} and theirs to armor {defense: 5}; chose ours

| Line | What it does |
|-|-|
| `items[11].price: theirs`, or `ours` | Gives that conflicting field that side's value, whole |
| `items[11]: theirs`, or `ours` | The same, for each conflicting field of the record, or of `header`, that has no line of its own |
| `items[11].price: original` | Gives that conflicting field the value that it has in ORIGINAL, whole |
| `items[11]: original` | The same, for each conflicting field of the record, or of `header`, that has no line of its own. Its other fields merge as ever |
| `items: theirs`, or `ours` | Settles a conflict over order. With `theirs`, it goes as it would with the copies swapped |
| `items[2]: keep` | Accepts that a removed record is kept, in each conflict that says so |
| `items[2]: remove` | Leaves out a record that just one side removed, even if the other changed it |
| `items[12]: rekey 13` | Keeps both records where both added a key, as if THEIRS had always used the new one, for that record and each reference to it. It prints no line, and other lines use the new name |

Spell a key as `show` prints it, as in `13`, `"Axe"` or `<00ff>`. The order of the lines doesn't matter, and blank ones and those that start with `#` are skipped. Removed records are kept for the references that you chose, so a choice may end a conflict, or raise a new one that the same file can settle.

These are refused with exit code 2 and a message that gives `FILE:LINE`. No conflicts are printed, and nothing is written.
- A line that can't be understood, or a name that's given twice.
- `ours`, `theirs`, `original` or `keep` where the final list has no such conflict.
- `original` for a table's order, or for a record that both added or a field of one.
- `original` if that value refers to a record that both sides removed. If just one did, the record is kept, with a conflict of its own.
- `remove` unless just one side removed the record, or if the merged file would still refer to it.
- `rekey` unless both added the record, or if the new key doesn't fit its field, or is used in that table by any of the three files or by another rekey.

If a merged reference would need a new key that means none in it, the merge doesn't fit the layout.

## Mistakes that it catches
**A copy that's all zeros,** as a crash can leave, is refused if ORIGINAL has any record and the copy is longer than a file with no records needs, counting its alignment padding. One that's no longer than that can't be told from a copy that was really emptied, and is merged as one. A `magic` in the layout catches those too.

**A record that may have been renumbered** gets a warning on standard error. That's a record of ORIGINAL whose key neither copy has, if a copy has a record with the same other fields and a key that only it has, after any rekeys. The warning names the first such record in each copy:

    binmerge: warning: items[5]: ours may have changed its key to 6, and theirs to 7
    binmerge: warning: items[5]: ours may have changed its key to 6, and theirs removed it

It doesn't change the merged file, which has the record under each new key, or the conflicts or the exit code. **A record that was also edited isn't recognized,** and nor is one that refers to another record whose key changed. If just one side edited it as well, the warning says that that side removed it.

**MERGED can't be where messages go.** It's refused if it's standard output or standard error under any name, as in `-o /dev/stdout` or `-o merged > merged`, even with no conflict. For a trial run, use `-o /dev/null`, which works even with `> /dev/null`. A merge is also refused if messages go to one of its input files, as with `>> choices.txt`.

**`--choices` and `-o` can each be given only once.** To use two files of choices, join them into one.

**If the merged records don't fit the layout,** the conflicts are still listed, since settling one may make them fit. Then it names the field that's too small, writes nothing and exits with 2.

## Layouts
A layout has `endian little` or `endian big`, a `header { … }`, and then the file's tables and pools in order. `#` starts a comment. [examples/equipment.layout](examples/equipment.layout) is a whole one.

| Section | Meaning |
|-|-|
| `table items { … }` | Records of one size, with one `key` field. The header needs `count of items` or `size of items`. Add `sorted` after the name to write them in key order |
| `pool extra` | The strings and lists that offsets lead to. The header needs `size of extra`, unless it's last. Add `relative` if offsets count from the pool's start and not the file's, and `shared` to write equal strings and lists once |

A section starts at the header's `offset of NAME`, or else after the one before. `align 16` after its name aligns its start, and each entry of a pool. The header may also have `size of file`. An empty section whose offset is 0 lies where it would with no offset, and a file may leave off the padding before its last, empty sections.

The header, records, union cases and list items are made of these lines, with no hidden padding between them:

| Line | Meaning |
|-|-|
| `price: u32` | A number: `u8` to `u64`, `i8` to `i64`, `f32` or `f64` |
| `key id: u32` | The table's key, which is an integer, text or bytes |
| `pad 2` | Bytes that are ignored, and written as zeros |
| `magic "EQPT" 0x1a` | Bytes that have to match |
| `code: text[8]`, `hash: bytes[8]` | A string in the record. Text ends at its first zero byte |
| `name: text in extra` | A string in a pool, which needs `offset of name`. With `or 0` at the end, that offset means none |
| `name: terminated text in extra` | The same, for a text that has `count of name` and is also followed by a zero byte, even if it's empty. The pool's size includes the zero, and the count doesn't. A file that lacks it is refused |
| `count of name: u8`, `offset of name: u32`, `tag of effect: u8` | A number about another field of this record, before or after it. It's rebuilt and not merged. Any string may have a count, and `bytes in extra` has to |
| `resist[2]: i8` | An array, whose items are merged separately |
| `flags: u8 bits { … }` | Lines such as `tier: 4` and `pad 3`, from the lowest bit. Each is merged separately |
| `effect: union { … }` | Cases such as `0 plain` and `1 weapon { … }`. It's as large as its largest case, needs `tag of effect`, and is merged whole |
| `parts: list in extra { … }`, `gems: list[4] { … }` | A list in a pool or in the record. It needs `count of parts`, and is merged whole |
| `upgrade: u32 key of items` | A reference by an integer key. Or write `row of`, which counts from 0, or `offset of`. With `or -1` at the end, that number means none |

A `{` ends its line, and a `}` has a line to itself. A record is at most 1 MiB, and blocks nest at most 32 deep. A layout can't describe checksums, compression, or records whose own size varies.

**If your format puts a zero after a counted string, say `terminated`.** Without that word, such zeros are taken for padding, and the merged file leaves them out with no warning.

## What's proved
The proofs of merging start once the files have been read into records and fields, and end at the merged records and the list of conflicts. They hold for any layout and any choices that are accepted, in every table and in the header. After a rekey, they're about THEIRS with its new keys.

Padding isn't a field, so they don't cover a change to it. Changing a key counts as removing one record and adding another, so if the two sides give a record different keys, both are kept with no conflict. The warning about that is only tested.

**Fields** (src/merge.stet, src/records.stet)
- A change that only one side made is kept, unless a conflict names its field or its record. That includes adding and removing records.
- Different changes to one field are always named in a conflict.
- Each merged value comes whole from OURS or THEIRS, unless `original` settled its conflict.
- A field that's in conflict has our value, or exactly the value from THEIRS or ORIGINAL if that was chosen. A record that's in conflict is kept unless `remove` was chosen.
- A conflict over a field is only raised if both sides changed it differently. One over a record is only raised if one side removed it, and the other changed it or a merged record refers to it.

**References** (src/references.stet)
- Every reference in the merged records leads to a record that's kept, even from inside a list or a union.
- If one side removed that record, a conflict names both it and the field that refers to it.

**Order** (src/order.stet)
- Each kept record is placed exactly once, and a `sorted` table is in key order. The next three rules are for tables that aren't `sorted`.
- If only one side moved the records that both have, its order is kept, whatever the other added or removed. If both did, ours is kept unless `theirs` was chosen, and it's a conflict exactly if the two orders differ. A record that both added counts as moved by both.
- If neither side moved a record, and they added no key in common, the original's records that are kept stay in its order. That includes those that one side removed.
- A record that only one copy has still follows the record that it followed there, if that one is kept. Only records that the copy lacks can come between them.

**Choices** (src/merge.stet, src/rekey.stet)
- A conflict counts as settled exactly if a line names it, or its record, with a choice that suits it. A field's own line comes before its record's.
- `original` changes only the conflicting fields that it names. But if the old value refers to a record that one side removed, that record is kept, with a conflict of its own.
- Whatever is chosen, a record that both sides have keeps each change to a field that just one made, or that both made alike. A record that both removed stays out.
- `original` is never accepted for an order, for a record that both added, or if it would leave a reference to a record that both removed.
- `remove` is only accepted for a record that just one side removed, and that record is left out. So it's never accepted if a merged record refers to it.
- `rekey` is only accepted for a record that both added, and with a key that none of the three files has and no other record gets.
- After rekeys, each record of THEIRS is in its row, and each of its references leads to the same record under its new key, even from inside a list or a union. No other field changes, apart from the key itself.
- Without choices, no key changes, and merging the records is never refused. Writing them still is, if they don't fit the layout.

**The command** (src/main.stet, src/report.stet)
- Once the records are merged, it prints a line for each conflict and nothing else on standard output, even if they then don't fit the layout, unless the printing itself fails. Each line starts with the name of its field, record or table. A merge that's refused earlier prints nothing there.
- A merge that finishes exits with 1 if a conflict is unsettled, and with 0 if none is. One that fails has completed no save and exits with 2, unless it crashes, and nothing else exits with 1.
- No file is changed except MERGED, and any that you send messages to. MERGED is only saved once each input, including the choices, has been found to be a different file, and the conflicts have been printed.
- Unless it's /dev/null, MERGED is only saved once it has been found to be a different file from /dev/stdout and /dev/stderr. That this catches each name of the place where messages go is only tested, as is the separate check of /dev/tty.
- The files that you named as ORIGINAL, OURS, THEIRS and the choices are each read whole and used in that role. It's their merge that's written.

**Reading and writing** (src/slot.stet, src/sections.stet, src/reader.stet, src/writer.stet)
- Numbers are loaded and stored in their byte order. The code that stores a count, size or offset stores it exactly, or refuses one that's too large. That it's given the right number isn't proved, and is left to the check below.
- A file is only accepted if its sections lie inside it without overlapping, and its header's counts and sizes are exactly those of its tables and of the file. Only an empty section can lie past the end, and no further out than alignment padding reaches.
- A reference is read as the record that has that key, is in that row, or starts at exactly that offset. One that leads nowhere is refused.
- A reference, or a string in a pool, is read as none exactly if it has the number that means none.
- A terminated text is only accepted if a zero follows it inside its pool.

The last three are proved of reading one field. That every field is read that way, and its value put in the right record, is only tested.

**Checked on every run:** the code that writes the merged file isn't proved. So before the file is saved it's read back, and has to be accepted and to hold exactly the merged records, in their order. That includes the zero after each terminated text, and a rekeyed record's new key. It's proved that no file is saved without passing that check. The check uses the program's own reader, so it would miss a slip that the reader and the writer share.

**Only tested:**
- Parsing layouts, and that a valid file is accepted and a valid merge is written.
- Reading the lines of the choices, and whether a new key fits its field. That a line which settles nothing is refused, that a good one isn't, and what a refusal says.
- That a merge after a rekey lists its conflicts in the same words and order as if THEIRS had always used the new key.
- Reading the right bytes for each field. That's what ignores padding and shifted offsets, follows counts and offsets into pools, and makes a union's tag and contents one value.
- Telling whether two keys, texts, lists or unions are the same. The proofs of merging take that as given.
- Where a new record goes among the records that only the other side has, and the sign of a key when sorting.
- How keys and values are put into words, and the rest of each conflict's line.
- That a zeroed copy is refused, and an emptied one isn't. That a repeated option is refused.
- Which records get a warning that their key may have changed, and what it says.
- That a merge's messages never go to one of its input files.
- That the merged file is whole or untouched after a crash or a failing disk.

The tests compare whole merges, byte for byte, with a plain merge and an encoder that share no code with the program. They draw layouts at random, with several tables and pools, sorted or not, either byte order, text keys, terminated texts, relative and shared pools, alignment, each spelling of an empty section, and references in the header, in lists and in unions (src/drawn_merge.tests). Choices are drawn too, including wrong ones (src/drawn_choices.tests), and so are renumbered records (src/drawn_renumbering.tests). Some layouts have one-byte offsets, which a merge can outgrow. Arrays are compared with the same fields on separate lines. Counts and sizes that overflow, and `bytes` as a key, aren't drawn, and have fixed examples. A script checks large files against another encoder, in Python.

## Speed
Three files of a million records and 60 MB each merge in about 3 seconds and 550 MB of memory. Settling a million conflicts, or rekeying a million records, also takes about 3 seconds, and warning of a million renumbered ones takes 2 to 6. Data that many records share is read once for each of them, so 10,000 records that share a list of 10,000 items take 6 seconds, and shared lists inside shared lists multiply that. It's also written once for each, unless the pool is `shared` and the entries are equal.
