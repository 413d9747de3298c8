"""Writes files in the format of equipment.layout. Run it to make the sample files again."""
import struct
from collections import namedtuple
from pathlib import Path

Item = namedtuple(
    "Item",
    "name price weight cursed tier resist effect parts upgrade",
    defaults=(1.0, 0, 0, (0, 0), ("plain",), (), None),
)
EFFECTS = {"plain": (0, "<"), "weapon": (1, "<HB"), "armor": (2, "<H")}
RECORD = struct.Struct("<IIIfBbbB3sBII")


def encode(items, junk=0, gap=0):
    """Takes a dict of Items by id. `junk` fills the padding, and `gap` shifts every offset."""
    pad = bytes([junk])
    items_at = 32 + gap
    extra_at = items_at + RECORD.size * len(items) + gap
    rows = {key: row for row, key in enumerate(items)}
    records, extra = bytearray(), bytearray()

    def add_extra(data):
        extra.extend(bytes(-len(extra) % 4))
        extra.extend(data)
        return extra_at + len(extra) - len(data)

    for key, item in items.items():
        name_at = add_extra(item.name.encode() + b"\0")
        parts = b"".join(struct.pack("<IH", *part) + pad * 2 for part in item.parts)
        tag, form = EFFECTS[item.effect[0]]
        records += RECORD.pack(
            key, name_at, item.price, item.weight,
            item.cursed | junk & 0b1110 | item.tier << 4, *item.resist,
            tag, struct.pack(form, *item.effect[1:]).ljust(3, pad),
            len(item.parts), add_extra(parts) if parts else 0,
            0xFFFFFFFF if item.upgrade is None else rows[item.upgrade],
        )

    numbers = struct.pack("<5I", extra_at + len(extra), len(items), items_at, extra_at, len(extra))
    header = b"EQPT" + struct.pack("<H", 1) + pad * 2 + numbers
    return header.ljust(items_at, b"\0") + records + bytes(gap) + extra


def write_samples(folder):
    original = {
        1: Item("Iron ingot", 5),
        2: Item("Dragon scale", 400, 0.25),
        10: Item("Dagger", 20, 0.5, effect=("weapon", 4, 1), parts=((1, 1),), upgrade=11),
        11: Item("Sword", 90, 1.5, tier=1, effect=("weapon", 9, 2), parts=((1, 3),)),
        20: Item("Buckler", 35, 2.0, effect=("armor", 3)),
    }

    ann = dict(original)
    del ann[2]
    ann[10] = ann[10]._replace(name="Rusty dagger")
    ann[11] = ann[11]._replace(price=120)
    ann[20] = ann[20]._replace(effect=("weapon", 3, 1))

    bo = dict(original)
    bo[10] = bo[10]._replace(cursed=1)
    bo[11] = bo[11]._replace(price=75, weight=1.75)
    bo[20] = bo[20]._replace(effect=("armor", 5))
    bo[21] = Item("Scale mail", 900, 8.0, resist=(50, -10), effect=("armor", 12), parts=((2, 6),))

    (folder / "original.bin").write_bytes(encode(original))
    (folder / "ann.bin").write_bytes(encode(ann))
    (folder / "bo.bin").write_bytes(encode(bo, junk=0xCC, gap=16))


if __name__ == "__main__":
    write_samples(Path(__file__).parent)
