#!/usr/bin/env python3
"""Merges large equipment tables with $PROGRAM, and compares every byte with what's expected.

It takes the number of records as an optional argument, and writes its files in the current folder.
"""
import os
import subprocess
import sys
import time
from pathlib import Path

EXAMPLES = Path(__file__).resolve().parent.parent / "examples"
sys.dont_write_bytecode = True
sys.path.insert(0, str(EXAMPLES))
from equipment import Item, encode

count = int(sys.argv[1]) if len(sys.argv) > 1 else 200_000


def check(title, original, ours, theirs, expected, conflict_count, choices=None, warnings=""):
    """If there are choices, they have to settle every conflict."""
    Path("original").write_bytes(encode(original))
    Path("ours").write_bytes(encode(ours, junk=0xCC))
    Path("theirs").write_bytes(encode(theirs, junk=0x55, gap=48))
    files = [EXAMPLES / "equipment.layout", "original", "ours", "theirs", "-o", "merged"]
    if choices:
        Path("choices").write_text("\n".join(choices))
        files += ["--choices", "choices"]
    start = time.monotonic()
    run = subprocess.run([os.environ["PROGRAM"], "merge", *files], capture_output=True)
    print(f"{title}: {count} records in {time.monotonic() - start:.2f} s")
    code = 1 if conflict_count and not choices else 0
    assert run.returncode == code, (run.returncode, run.stderr[:999])
    assert run.stderr.decode() == warnings, run.stderr[:999]
    assert run.stdout.count(b"\n") == conflict_count, run.stdout.count(b"\n")
    assert Path("merged").read_bytes() == encode(expected)


def item(key):
    # Only records whose keys end in 0 are referred to.
    return Item(
        f"Item number {key}", key % 1000, effect=("weapon", key % 50, key % 3),
        parts=((key // 20 * 10, 2),) * (key % 3), upgrade=key // 10 * 10,
    )


def change(key, copies, **fields):
    for items in copies:
        items[key] = items[key]._replace(**fields)


# Each record of the chain refers to the one before. Ours removes them all, and theirs adds a last
# link, so they have to be brought back one by one.
chain = {key: Item("Link", 1, upgrade=key - 1 if key else None) for key in range(count)}
longer = chain | {count: Item("Last", 1, upgrade=count - 1)}
check("a chain of references", chain, {}, longer, longer, count)

# Each side removes every other record and changes the rest, so they're all kept, in their order.
plain = {key: Item("Plain", 1) for key in range(count)}
dearer = {key: Item("Plain", 2) for key in range(count)}
odd, even = ({key: dearer[key] for key in range(first, count, 2)} for first in (1, 0))
check("crossed removals", plain, odd, even, dearer, count)

removals = [f"items[{key}]: {'keep' if key % 2 else 'remove'}" for key in range(count)]
check("chosen removals", plain, odd, even, odd, count, removals)

cheaper = {key: Item("Plain", 0) for key in range(count)}
prices = [f"items[{key}].price: {'ours' if key % 2 else 'theirs'}" for key in range(count)]
check("chosen prices", plain, dearer, cheaper, cheaper | odd, count, prices)

undone = [f"items[{key}]{'.price' if key % 2 else ''}: original" for key in range(count)]
check("original prices", plain, dearer, cheaper, plain, count, undone)

# Both add the same keys, and their records refer to each other from lists and by row.
added = {key: item(key) for key in range(count)}
moved = {
    count + key: each._replace(
        parts=tuple((count + part, amount) for part, amount in each.parts),
        upgrade=count + each.upgrade,
    )
    for key, each in added.items()
}
rekeys = [f"items[{key}]: rekey {count + key}" for key in range(count)]
check("new keys", {}, chain, added, chain | moved, 0, rekeys)


# Both renumber every record. Half are alike, and the rest differ in price and refer to themselves.
def numbered(first):
    return {
        first + key: Item("Own", key, parts=((first + key, 1),)) if key % 2 else Item("Plain", 1)
        for key in range(count)
    }


before, mine, other = numbered(0), numbered(count), numbered(2 * count)
guesses = "".join(
    f"binmerge: warning: items[{key}]: ours may have changed its key to {count + key % 2 * key}, "
    f"and theirs to {2 * count + key % 2 * key}\n"
    for key in range(count)
)
check("renumbered", before, mine, other, mine | other, 0, warnings=guesses)

original = {key: item(key) for key in range(count)}
ours, theirs, expected = dict(original), dict(original), dict(original)
for key in range(0, count, 100):
    change(key + 1, [ours, expected], name=f"Renamed item number {key}")
    change(key + 1, [theirs, expected], tier=3)
    change(key + 2, [ours, expected], price=5000)
    change(key + 2, [theirs], price=6000)
    del ours[key + 3], expected[key + 3]
    del theirs[key + 4], expected[key + 4]
    theirs[count + key] = expected[count + key] = item(key + 5)
check("scattered edits", original, ours, theirs, expected, count // 100)
