# Notes

## Rules that must always hold
- A change that only one side made is in the merged file, unless a conflict names it.
- If the two sides changed the same field in different ways, a conflict says so.
- Every count, size and offset in the merged file agrees exactly with its contents, and every terminated text has its zero.
- A union's tag and contents always come from the same file.
- Every reference in the merged file leads to the record that its author meant, under its new key if it was rekeyed, whatever was chosen. If the other side removed that record, a conflict says so.
- Different padding or shifted offsets never count as a change, and nor does the way that an empty section is spelled.
- The merge never reorders the original's records when neither side moved one and they added no key in common, except to put a `sorted` table in key order.
- A choice settles only what it names. Any other conflict is listed as unsettled, and a merge exits with 0 only if there's none.
- `original` gives each conflicting field that it names exactly the value that it had in ORIGINAL. A change that just one side made to another field of that record is still kept.
- If the two sides gave a record different, unused keys and changed nothing else, a warning says so.
- No input is ever changed, even through a link. That includes the layout and the choices.
- The merged file is written whole or not at all. A merge that's refused writes no file and exits with 2.
- The merged file never shares its destination with messages, unless that's /dev/null.

## Other rules
These are the ones that neither SPEC.md nor README.md gives.

### Reading and writing
- An input that doesn't match its layout is refused, as when it has a repeated key or an unknown tag.
- Bytes that the layout doesn't describe, such as gaps between sections and unused strings in a pool, are padding, and are left out. If any isn't zero there's a warning. A change to them is lost, and the exit code can still be 0.
- The empty sections whose padding an input may leave off are those that lie last in the file, whatever their order in the layout, and its `size of file` then has to be its real size. A last pool with no size and the offset 0 is empty if the file ends at or before where it would start with no offset, and otherwise the file is refused. The merged file always has the padding before its empty sections, and their real offsets.
- The length that a file with no records needs, by which a copy of all zeros is judged, includes one byte in each pool where a text in the header needs a closing zero. The header doesn't count as a record, and ORIGINAL itself may be all zeros.
- Each pool is filled in the order of the records. No other packing is tried, even if a tighter one would fit.
- A `shared` pool never shares a terminated text with a string that has no zero. It only shares lists whose items are described alike, names included.

### Values
- Floats are compared by their bits, so 0 and -0 differ. Text is compared by its bytes, and needn't be UTF-8.
- A string whose offset means none is absent, which differs from empty. It has no bytes, and if it has a count, that has to be 0. With any other offset, a count of 0 is empty. The zero after a terminated text is no part of its value, and isn't shown.
- An absent list doesn't differ from an empty one. With a count of 0 a list is empty whatever its offset, and it's written with the offset that means none, if it has one.

### Order
- Only the order of records that both copies have can conflict. So moving a record doesn't protect it from the other side's removal, and no conflict says so. A `sorted` table is accepted in any order.
- A new record goes after the nearest earlier one in its copy that's kept. If both sides added records at one place, ours come first, unless only theirs moved records or their order was chosen. With the same exceptions, a new record of theirs that was first, or followed one that both copies have, comes after any records there that only ours has, as far as the original's order allows. A removed record that's kept is placed as a new one would be, if either copy moved any record of that table or both added the same key.

### Conflicts and choices
- If their value of a conflicting field refers to a record that ours removed, the conflict says so, whatever is chosen. That value only brings the record back if it's chosen.
- If both sides added a key and it isn't rekeyed, the two are one record. So after `items[12]: ours`, their references to it lead to a record with our values, and the exit code can be 0.
- A key in the choices has just one spelling, so `007`, `0x7` and `<AB>` are refused. Spaces around a line, or after its colon, don't matter, and nor does a byte order mark. A comment needn't be UTF-8, but can't follow a choice on its line.
- `ours`, `theirs` or `original` for a whole record needs a conflicting field there, but each such field may have a line of its own. None of them settles a conflict over removing the record.
- `remove` and `rekey` need no conflict. Removing a record that would be left out anyway changes nothing, and two equal records that both sides added can be kept apart. A reference from a record that's left out doesn't stop a `remove`.
- If several lines of the choices are wrong, only one is named.

### Messages
- For the warning about a renumbered record, its reference to itself is unchanged if it follows the record to its new key. Those warnings come in the layout's order of tables and the original's order of records, and several may name the same new key. They're printed even if the merge doesn't fit the layout, but not if a line of the choices is refused.
- If standard error goes to one of a merge's inputs, it exits with 2 and says nothing, since the reason would change that file. It can't stop the shell from emptying a file for `>`, and a command line that can't be understood is reported wherever standard error goes.
- Any name for /dev/null is a trial run, so `-o /dev/stdout > /dev/null` is one. /dev/tty is taken to be whichever terminal it's compared with, so `-o /dev/tty` is refused if messages go to any terminal.
