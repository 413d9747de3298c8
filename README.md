# binmerge

Merges two edited copies of a binary record file. It matches records by key, combines changes field by field, lists the conflicts, and writes a valid file with new counts and offsets.

    binmerge merge LAYOUT ORIGINAL OURS THEIRS -o MERGED
    binmerge show LAYOUT FILE

It exits with 0 for a clean merge, 1 if there were conflicts (the file is still written), and 2 if it couldn't merge. `show` prints a file's records, which is the way to check a layout.

## Try it

    stet build -o tmp/binmerge
    cd examples
    ../tmp/binmerge merge equipment.layout original.bin ann.bin bo.bin -o ../tmp/merged.bin
    ../tmp/binmerge show equipment.layout ../tmp/merged.bin

The merge has Ann's new name for the dagger and Bo's curse on it, and prints:

    items[2]: ours removed it, but items[21].parts refers to it; kept the record
    items[11].price: both changed it from 90, ours to 120 and theirs to 75; kept ours
    items[20].effect: both changed it from armor {defense: 3}, ours to weapon {damage: 3, reach: 1} and theirs to armor {defense: 5}; kept ours

| Conflict | The merged file has |
|-|-|
| Both changed a field, in different ways | our value |
| Both added the same key, with different values | our record |
| One removed a record that the other changed | the changed record |
| One removed a record that the merged file refers to | the record, and whatever that refers to |
| Both put the records in different new orders | our order |

Swap the two copies to prefer the other person's values.

## Layouts
A layout has `endian little` or `endian big`, a `header { … }`, and then the file's tables and pools in order. `#` starts a comment. [examples/equipment.layout](examples/equipment.layout) is a whole one.

| Section | Meaning |
|-|-|
| `table items { … }` | Records of one size, with one `key` field. The header needs `count of items` or `size of items`. Add `sorted` after the name to write them in key order |
| `pool extra` | The strings and lists that offsets lead to. The header needs `size of extra`, unless it's last. Add `relative` if offsets count from the pool's start and not the file's, and `shared` to write equal strings once |

A section starts at the header's `offset of NAME`, or else after the one before. `align 16` after its name aligns its start, and each entry of a pool. The header may also have `size of file`.

The header, records, union cases and list items are made of these lines, with no hidden padding between them:

| Line | Meaning |
|-|-|
| `price: u32` | A number: `u8` to `u64`, `i8` to `i64`, `f32` or `f64` |
| `key id: u32` | The table's key, which is an integer, text or bytes |
| `pad 2` | Bytes that are ignored, and written as zeros |
| `magic "EQPT" 0x1a` | Bytes that have to match |
| `code: text[8]`, `hash: bytes[8]` | A string in the record. Text ends at its first zero byte |
| `name: text in extra` | A string in a pool, which needs `offset of name`. With `or 0` at the end, that offset means none |
| `count of name: u8`, `offset of name: u32`, `tag of effect: u8` | A number about another field of this record, before or after it. It's rebuilt and not merged. Any string may have a count, and `bytes in extra` has to |
| `resist[2]: i8` | An array, whose items are merged separately |
| `flags: u8 bits { … }` | Lines such as `tier: 4` and `pad 3`, from the lowest bit. Each is merged separately |
| `effect: union { … }` | Cases such as `0 plain` and `1 weapon { … }`. It's as large as its largest case, needs `tag of effect`, and is merged whole |
| `parts: list in extra { … }`, `gems: list[4] { … }` | A list in a pool or in the record. It needs `count of parts`, and is merged whole |
| `upgrade: u32 key of items` | A reference by an integer key. Or write `row of`, which counts from 0, or `offset of`. With `or -1` at the end, that number means none |

A `{` ends its line, and a `}` has a line to itself. A record is at most 1 MiB, and blocks nest at most 32 deep. A layout can't describe checksums, compression, or records whose own size varies.

## What's proved
These hold for every table and for the header, once the files have been read into records and fields (src/records.stet):
- A change that only one side made is kept, unless a conflict names its field or its record. That includes adding and removing records.
- Different changes to one field are always named in a conflict.
- Each merged value is one side's or the other's, whole.
- A conflict over a field or a changed record is only raised if both sides changed it differently, and one over a reference only if one side removed the record.

Also, the function that stores counts, sizes and offsets stores exactly the number that it's given, or refuses one that's too large. And the merged file is only saved after a write to standard output, where the conflicts go, has succeeded.

**Checked on every run:** before it's saved, the merged file is read back. Its counts, sizes, offsets and references have to be valid, and it has to hold exactly the merged records.

**Only tested:** parsing layouts, reading files (which is what ignores padding and offsets, and makes a union one value), finding references, the order of records, turning each conflict into a printed line, and saving safely. The tests compare whole merges with a plain model, and with a separate encoder in Python.

## Speed
Three files of a million records and 60 MB each merge in about 3 seconds and 550 MB of memory. Data that many records share is read once for each of them.
