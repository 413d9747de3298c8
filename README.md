# binmerge

When two people edit separate copies of one binary data file, such as a game's equipment table, binmerge combines their work. It matches records by key and merges them field by field, ignoring padding and shifted offsets. Then it lists the conflicts, and writes a valid file with new counts and offsets.

    binmerge merge LAYOUT ORIGINAL OURS THEIRS -o MERGED [--choices FILE]
    binmerge show LAYOUT FILE

LAYOUT is a short text file that you write once, to describe your format (see [Layouts](#layouts)). ORIGINAL is the file that you both started from, OURS is your copy, and THEIRS is the other person's. `show` prints a file's records, which is the way to check a layout.

A merge exits with 0 if there's no conflict or you've settled them all. It exits with 1 if any is left, and still writes MERGED. If it can't merge, it exits with 2 and writes nothing.

## Try it
In examples/, Ann and Bo have each edited original.bin, whose format is described by equipment.layout. From the top of this project, run:

    stet build -o tmp/binmerge
    cd examples
    ../tmp/binmerge merge equipment.layout original.bin ann.bin bo.bin -o ../tmp/merged.bin

The merge prints three conflicts, and exits with 1:

    items[2]: ours removed it, but items[21].parts refers to it; kept the record
    items[11].price: both changed it from 90, ours to 120 and theirs to 75; kept ours
    items[20].effect: both changed it from armor {defense: 3}, ours to weapon {damage: 3, reach: 1} and theirs to armor {defense: 5}; kept ours

Their other changes are combined. This shows that item 10 has both Ann's new name for the dagger and Bo's curse on it:

    ../tmp/binmerge show equipment.layout ../tmp/merged.bin

## How it merges
A change that only one side made is kept, unless a conflict names it. That includes adding and removing records. There are five kinds of conflict:

| Conflict | The merged file has |
|-|-|
| Both changed a field, in different ways | our value |
| Both added the same key, with different values | our record |
| One removed a record that the other changed | the changed record |
| One removed a record that the merged file refers to | the record, and whatever that refers to |
| Both put the records in different new orders | our order |

To prefer the other person's values, swap the two copies. You can also settle the conflicts one at a time, as the next section shows.

If only one side moved records, its order is kept. A record that both added counts as moved by both. Changing a record's key counts as removing it and adding another, so if the two sides give it different keys, both records are kept with no conflict.

## Settling conflicts
Write a file with a line for each conflict that you've decided, starting with its name. This is examples/choices.txt, which settles the three conflicts of Ann's and Bo's merge:

    # Bo's price, Ann's effect, and the scale stays.
    items[11].price: theirs
    items[20]: ours
    items[2]: keep

Then, still in examples/, merge the same files again:

    ../tmp/binmerge merge equipment.layout original.bin ann.bin bo.bin -o ../tmp/merged.bin --choices choices.txt

The sword now costs 75. Each conflict is still listed, with what you chose, and since none is left the exit code is 0:

    items[2]: ours removed it, but items[21].parts refers to it; chose keep
    items[11].price: both changed it from 90, ours to 120 and theirs to 75; chose theirs
    items[20].effect: both changed it from armor {defense: 3}, ours to weapon {damage: 3, reach: 1} and theirs to armor {defense: 5}; chose ours

| Line | What it does |
|-|-|
| `items[11].price: theirs`, or `ours` | Gives that conflicting field that side's value, whole |
| `items[11]: theirs`, or `ours` | The same, for each conflicting field of the record, or of `header`, that has no line of its own |
| `items[11].price: original` | Gives that conflicting field the value that it has in ORIGINAL, whole |
| `items[11]: original` | The same, for each conflicting field of the record, or of `header`, that has no line of its own. Its other fields merge as ever |
| `items: theirs`, or `ours` | Settles a conflict over order. With `theirs`, it goes as it would with the copies swapped |
| `items[2]: keep` | Accepts that a removed record is kept, in each conflict that says so |
| `items[2]: remove` | Leaves out a record that just one side removed, even if the other changed it |
| `items[12]: rekey 13` | Keeps both records where both added a key, as if THEIRS had always used the new one, for that record and each reference to it. It prints no line, and other lines use the new name |

Spell a key as `show` prints it, as in `13`, `"Axe"` or `<00ff>`. The order of the lines doesn't matter, and blank ones and those that start with `#` are skipped. Removed records are kept for the references that you chose, so a choice may end a conflict, or raise a new one that the same file can settle.

These are refused with exit code 2 and a message that gives `FILE:LINE`. No conflicts are printed, and nothing is written.
- A line that can't be understood, or a name that's given twice.
- `ours`, `theirs`, `original` or `keep` where the final list has no such conflict.
- `original` for a table's order, or for a record that both added or a field of one.
- `original` if that value refers to a record that both sides removed. If just one did, the record is kept, with a conflict of its own.
- `remove` unless just one side removed the record, or if the merged file would still refer to it.
- `rekey` unless both added the record, or if the new key doesn't fit its field, or is used in that table by any of the three files or by another rekey.

If a merged reference would need a new key that means none in it, the merged records don't fit the layout.

## Layouts
A layout has `endian little` or `endian big`, a `header { … }`, and then the file's tables and pools in order. This one describes a file that has a count, and then that many records of six bytes:

    endian little
    header {
      count of items: u16
    }
    table items {
      key id: u16
      price: u32
    }

A `{` ends its line, a `}` has a line to itself, and `#` starts a comment. [examples/equipment.layout](examples/equipment.layout) uses most of the language.

| Section | Meaning |
|-|-|
| `table items { … }` | Records of one size, with one `key` field. The header needs `count of items` or `size of items`. Add `sorted` after the name to write them in key order |
| `pool extra` | The strings and lists that offsets lead to. The header needs `size of extra`, unless it's last. Add `relative` if offsets count from the pool's start and not the file's, and `shared` to write equal strings and lists once |

A section starts at the header's `offset of NAME`, or else after the one before. `align 16` after its name aligns its start, and each entry of a pool. The header may also have `size of file`. An empty section whose offset is 0 lies where it would with no offset. A file may leave off the padding before its last, empty sections, but none can start further out than alignment would put it.

The header, records, union cases and list items are made of these lines, with no hidden padding between them:

| Line | Meaning |
|-|-|
| `price: u32` | A number: `u8` to `u64`, `i8` to `i64`, `f32` or `f64` |
| `key id: u32` | The table's key, which is an integer, text or bytes |
| `pad 2` | Bytes that are ignored, and written as zeros |
| `magic "EQPT" 0x1a` | Bytes that have to match |
| `code: text[8]`, `hash: bytes[8]` | A string in the record. Text ends at its first zero byte |
| `name: text in extra` | A string in a pool, which needs `offset of name`. With `or 0` at the end, that offset means none |
| `name: terminated text in extra` | The same, for a text that has `count of name` and is also followed by a zero byte, even if it's empty. The pool's size includes the zero, and the count doesn't. A file that lacks it is refused |
| `count of name: u8`, `offset of name: u32`, `tag of effect: u8` | A number about another field of this record, before or after it. It's rebuilt and not merged. Any string may have a count, and `bytes in extra` has to |
| `resist[2]: i8` | An array, whose items are merged separately |
| `flags: u8 bits { … }` | Lines such as `tier: 4` and `pad 3`, from the lowest bit. Each is merged separately |
| `effect: union { … }` | Cases such as `0 plain` and `1 weapon { … }`. It's as large as its largest case, needs `tag of effect`, and is merged whole |
| `parts: list in extra { … }`, `gems: list[4] { … }` | A list in a pool or in the record. It needs `count of parts`, and is merged whole |
| `upgrade: u32 key of items` | A reference by an integer key. Or write `row of`, which counts from 0, or `offset of`. With `or -1` at the end, that number means none |

**If your format puts a zero after a counted string, say `terminated`.** Without that word, such zeros are taken for padding, and the merged file leaves them out with no warning.

## Mistakes that it catches
**A copy that's all zeros,** as a crash can leave, is refused if ORIGINAL has any record and the copy is longer than a file with no records needs, counting its alignment padding. One that's no longer than that can't be told from a copy that was really emptied, and is merged as one. A `magic` in the layout catches those too.

**A record that may have been renumbered** gets a warning on standard error. That's a record of ORIGINAL whose key neither copy has, if a copy has a record with the same other fields and a key that only it has, after any rekeys. The warning names the first such record in each copy:

    binmerge: warning: items[5]: ours may have changed its key to 6, and theirs to 7
    binmerge: warning: items[5]: ours may have changed its key to 6, and theirs removed it

It doesn't change the merged file, which has the record under each new key, or the conflicts or the exit code. **A record that was also edited isn't recognized,** and nor is one that refers to another record whose key changed. If just one side edited it as well, the warning says that that side removed it.

**MERGED can't be where messages go.** It's refused if it's standard output or standard error under any name, as in `-o /dev/stdout` or `-o merged > merged`, even with no conflict. For a trial run, use `-o /dev/null`, which works even with `> /dev/null`. A merge is also refused if messages go to one of its input files, as with `>> choices.txt`.

**`--choices` and `-o` can each be given only once.** To use two files of choices, join them into one.

**If the merged records don't fit the layout,** the conflicts are still listed, since settling one may make them fit. Then it names the field that's too small, writes nothing and exits with 2.

## Limits
- A layout can't describe checksums, compression, or records whose own size varies. A record is at most 1 MiB, and blocks nest at most 32 deep.
- UTF-16 has to be described as `bytes`. Text ends at its first zero byte, so `text[8]` cuts "Axe" to "A", with no warning.
- An array can't hold pooled strings, bits, lists or unions. Write a separate field for each item instead.
- A `shared` pool is slow if its lists hold a union with many cases. With 200 cases, a million records took 16 seconds, against 2 without `shared`.
- Data that many records share is read once for each of them. So 10,000 records that share a list of 10,000 items take 6 seconds, and shared lists inside shared lists multiply that. It's also written once for each record, unless the pool is `shared` and the entries are equal.

Otherwise, three files of a million records and 60 MB each merge in about 3 seconds and 550 MB of memory. Settling a million conflicts, or rekeying a million records, also takes about 3 seconds. Warning of a million renumbered ones takes 2 to 6.

## What's proved, and what's only tested
`stet prove` checks the proofs, and `stet test --scripts` runs the tests.

**These rules are proved,** for any layout and any choices that are accepted. Those about merging start from the records as they were read, after any rekeys, so they don't cover padding.
- **Fields.** A change that only one side made is kept unless a conflict names its field or its record, and different changes to one field are always named. Each merged value comes whole from OURS or THEIRS, unless `original` was chosen. Every conflict has a cause, and ends as the table under "How it merges" says, or as you chose. Without choices, merging the records is never refused.
- **References.** Every merged reference leads to a record that's kept, even from inside a list or a union. If one side removed that record, a conflict names both it and the field that refers to it.
- **Order.** Each kept record is placed once, and a `sorted` table is in key order. In any other table, a move among the records that both sides have is kept unless there's a conflict, and a record that only one copy has still comes after the one that it followed there, if that's kept. If neither side moved a record or added the other's key, the original's order is kept.
- **Choices.** A conflict is settled exactly if a line names it, or its record, with a choice that suits it. `original` undoes only the conflicting changes that it names, and `remove` leaves out a record that just one side removed. A rekey needs a record that both added and an unused key. The references in THEIRS follow that record, and no other field changes.
- **The command.** It merges the files that you named, each in its own role, and its standard output is a line for each conflict, printed before it saves. A merge that finishes exits with 1 if a conflict is unsettled, and otherwise with 0. One that fails has completed no save, and exits with 2 unless it crashes. It saves nothing but MERGED, and only once it has found that to be none of the inputs, and neither /dev/stdout nor /dev/stderr unless it's /dev/null.
- **Reading.** A file is only accepted if its sections don't overlap, and its header's counts and sizes are those of its tables and of the file. A field is only read as a reference if it leads to a record or means none, and as a terminated text if it has its zero.

**Writing is checked on every run.** The code that builds the merged file isn't proved, but it's proved that the file is only saved after it has been read back and found to hold exactly the merged records. That check uses the program's own reader, so it would miss a slip that the reader and the writer share.

**The rest is only tested.** That includes all of this:
- The program parses layouts and choices, accepts valid files, writes valid merges, and refuses a line of the choices that settles nothing.
- It reads the right bytes for each field, and tells whether two values are the same. That's what ignores padding and shifted offsets, and makes a union's tag and contents one value.
- It sorts signed keys by their value, and decides where a new record goes among those that only the other side has.
- It puts values and conflicts into words, and warns of renumbered records.
- It refuses zeroed copies and repeated options, recognizes every name of the place where messages go, and keeps messages out of the inputs.
- It leaves MERGED whole or untouched after a crash or a failing disk.

The tests draw layouts, edits and choices at random, and compare whole merges, byte for byte, with a plain merge and an encoder that share no code with the program. Counts and sizes that overflow, and `bytes` as a key, have only fixed examples. A script checks large files against another encoder, in Python.
