# Notes

## Open questions
SPEC.md is a short brief, so these were decided here.
- **What does the merged file hold where there's a conflict?** A binary file has no room for conflict markers. It holds the value from OURS, and the list of conflicts shows all three values.
- **What if one person removed a record that the other changed or referred to?** It's a conflict, and the record stays, since removing it again is easier than typing it in again.
- **What if the combined records don't fit the format,** as when a one-byte count would have to be 256? No valid file has both people's changes, so the command names the field and writes nothing.

## Rules that must always hold
1. A change that only one of us made is in the merged file, unless a conflict names it.
2. If we changed the same field in different ways, a conflict says so.
3. Every count, size and offset in the merged file agrees exactly with its contents.
4. A union's tag and contents always come from the same person.
5. Every reference in the merged file leads to the record that its author meant. If the other person removed that record, a conflict says so.
6. Different padding or shifted offsets never count as a change.
7. Our own files are never changed, and the merged file is written whole or not at all.
