# Notes

## Open questions
- **Should a renumbered record be recognized if it refers to another that was renumbered too?** It isn't, since that reference no longer equals the original's, and the owner asked for one simple rule. So if two records refer to each other and both get new keys, neither gets a warning.

## Rules that must always hold
1. A change that only one of us made is in the merged file, unless a conflict names it.
2. If we changed the same field in different ways, a conflict says so.
3. Every count, size and offset in the merged file agrees exactly with its contents, and every terminated string has its zero.
4. A union's tag and contents always come from the same file.
5. Every reference in the merged file leads to the record with the key that its author meant, or to that record under its new key if it was rekeyed, whatever was chosen. If the other person removed that record, a conflict says so.
6. Different padding or shifted offsets never count as a change, and nor does the way that an empty section is spelled.
7. Our own files, including the choices, are never changed, and the merged file is written whole or not at all.
8. The merge never reorders the original's records when neither of us moved one or added the same key, except to put a `sorted` table in key order.
9. A choice settles only what it names. Any other conflict that remains is listed as unsettled.
10. A merge exits with 0 only if each conflict was settled by a line of the choices.
11. In a merged file, a field that was settled by `original` has exactly the value that it had in ORIGINAL.
12. `original` undoes only the conflicting changes that it names. A change that just one of us made to another field of that record is still kept.
13. The merged file never shares its destination with messages, unless that's /dev/null.
14. If we gave a record different, unused keys and changed nothing else, a warning says so.
15. A merge that's refused writes no file and exits with 2.

## Other rules
- Where there's a conflict, the merged file holds the value from OURS unless `theirs` or `original` was chosen, and the list of conflicts shows all three values.
- If one person removed a record that the other changed or referred to, it's a conflict, and the record stays unless `remove` was chosen.
- If the combined records don't fit the format, as when a one-byte count would have to be 256, the command lists the conflicts as usual, names the field and writes nothing. It fills each pool in the order of the records and tries no other packing, even if a tighter one would fit.
- Bytes that the layout doesn't describe, such as gaps between sections and unused strings in a pool, are padding, and are left out. If any isn't zero there's a warning. A change to them is lost, and the exit code can still be 0.
- An input that doesn't match its layout is refused. That includes a repeated key, an unknown tag, overlapping sections, and a reference to a record that the same file doesn't have.
- The length that a file with no records needs, by which a copy of all zeros is judged, includes one byte in each pool where a text in the header needs a closing zero. The header doesn't count as a record, and ORIGINAL itself may be all zeros.
- A file's last, empty sections are those that lie last in it, whatever their order in the layout. Each may start past its end, but no further out than alignment would put it.
- A last pool with no size and the offset 0 is empty if the file ends at or before where it would start with no offset. Otherwise the file is refused.
- If a file leaves off its last padding, `size of file` has to be its real size. One that counts the missing padding is refused.
- The merged file always has the padding before its empty sections, and their real offsets.
- The merged file can't be one of the inputs, even through a link.
- If standard error goes to one of a merge's input files, it exits with 2 and says nothing, since the reason would change that file (rule 7). It can't stop the shell from emptying a file for `>`, and a command line that can't be understood is reported wherever standard error goes.
- Any name for /dev/null is a trial run, so `-o /dev/stdout > /dev/null` is one. /dev/tty is taken to be whichever terminal it's compared with, so `-o /dev/tty` is refused if messages go to any terminal.
- If the conflicts can't be printed, as into a closed pipe, nothing is written.
- Changing a record's key counts as removing it and adding another, whether or not there's a warning about it.
- For that warning, a record's reference to itself is unchanged if it follows the record to its new key (rule 14).
- Those warnings come in the layout's order of tables, and the original's order of records. Several may name the same new key. They're printed even if the merge doesn't fit the layout, but not if a line of the choices is refused.
- Floats are compared by their bits, so 0 and -0 differ. Text is compared by its bytes, in any encoding.
- A string whose offset means none is absent, which differs from empty. If it has a count, that has to be 0. With any other offset, a count of 0 is empty, though a terminated string still needs its zero there.
- The zero after a terminated string is no part of its value, and isn't shown. An absent one has no bytes. A `shared` pool writes equal terminated strings once, and never shares them with a string that has no zero.
- An absent list doesn't differ from an empty one. With a count of 0 a list is empty whatever its offset, and it's written with the offset that means none, if it has one.
- A `shared` pool shares lists as well as strings, but only lists whose items are described alike, names included.
- Only the order of records that both copies have can conflict. Moving a record doesn't protect it from the other side's removal, and no conflict says so.
- If both added the same key, any difference between their orders is a conflict, even if only one of them moved records.
- A new record goes after the one that it followed in its copy. If both added records at one place, ours come first, unless only theirs moved records or their order was chosen. If the one that it followed is gone, it goes after the nearest earlier one in its copy that's kept.
- A removed record that's kept stays in the original's order, as rule 8 says. But if either copy moved any record of that table, or both added the same key, it's placed as a new one would be.
- A new record of theirs that was first, or followed one that both copies have, comes after any records there that only ours has, as far as the original's order allows.
- A `sorted` table is accepted in any order, and written in key order, even if the original wasn't.
- If their value loses a conflict and refers to a record that ours removed, the conflict says so, but that doesn't bring the record back. The conflict says the same if their value is chosen, and then the record does come back.
- If `original` is chosen and that value refers to a record that just one side removed, the record is kept, with a conflict of its own, as for any other reference.
- If `original` is chosen and that value refers to a record that both sides removed, the line is refused. The reference can't dangle (rule 5) or be changed (rule 11), and bringing the record back would undo a removal that the line doesn't name (rule 12).
- If both added a key and it isn't rekeyed, the two are one record. So after `items[12]: ours`, their references to it lead to a record with our values, and the exit code can be 0. Only `rekey` keeps the two apart.
- A key in the choices has just one spelling, which is `show`'s. So `007`, `0x7` and `<AB>` are refused.
- Spaces around a line of the choices, or after its colon, don't matter, and nor does a byte order mark. A comment may be in any encoding, but can't follow a choice on its line.
- `items[11]: theirs` is accepted if that record has a conflicting field, even if each has a line of its own. So is `items[11]: original`, unless both added the record. Neither settles a conflict over removing it.
- `remove` and `rekey` need no conflict. Removing a record that would be left out anyway changes nothing, and two equal records that both added can be kept apart.
- A reference from a record that's left out doesn't stop a `remove`.
- A new key that means none in some reference is only a misfit if the merged file has such a reference to that record.
- If several lines of the choices are wrong, only one is named.
