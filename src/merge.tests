import ./fixtures { hex, merged, shown }

const items = `
  endian little
  header (version: u8; count of items: u8; offset of items: u8)
  table items (key id: u8; attack: u8; pad 1; code: text[2])
  `

test "independent changes are combined, wherever their records are" {
  expect merged(
    items,
    "01 02 03  01 0a 00 'a 00  02 0b 00 'b 00",
    "02 03 03  03 0c 00 'c 00  01 0d 00 'a 00  02 0b 00 'b 00",
    "01 01 05 cccc  01 0a cc 'ax",
  ) == (hex("02 02 03  03 0c 00 'c 00  01 0d 00 'ax"), [])
}

test "each conflict is listed with its values, and the rest is still merged" {
  expect merged(
    items,
    "01 03 03  01 0a 00 'aa  02 0b 00 'bb  03 0c 00 'cc",
    "02 03 03  01 14 00 'aa  02 0b 00 'bo  04 01 00 'dd",
    "03 03 03  01 1e 00 'at  03 0d 00 'ct  04 02 00 'dd",
  )
    == (
      hex("02 04 03  01 14 00 'at  02 0b 00 'bo  03 0d 00 'ct  04 01 00 'dd"),
      [
        "header.version: both changed it from 1, ours to 2 and theirs to 3; kept ours",
        "items[1].attack: both changed it from 10, ours to 20 and theirs to 30; kept ours",
        `items[2]: theirs removed it, but ours changed code from "bb" to "bo"; kept the record`,
        `items[3]: ours removed it, but theirs changed attack from 12 to 13, code from "cc" to "ct"; kept the record`,
        "items[4].attack: both added the record, ours with 1 and theirs with 2; kept ours",
      ],
    )
}

fn keys_only(options: Str, key_type: Str) -> Text {
  "endian big; header (count of t: u16) table t {options} (key id: {key_type})"
}

test "two different orders conflict, unless the table is sorted" {
  expect merged(keys_only("", "u8"), "0003 010203", "0003 020103", "0003 010302")
    == (hex("0003 020103"), ["t: both ordered the records differently; kept the order of ours"])
  expect merged(keys_only("sorted", "u8"), "0003 010203", "0003 020103", "0003 010302")
    == (hex("0003 010203"), [])
}

test "a sorted table is in the order of its keys' values" {
  expect merged(keys_only("sorted", "u8"), "0001 05", "0002 05ff", "0002 0507").0
    == hex("0003 0507ff")
  expect merged(keys_only("sorted", "i8"), "0001 05", "0002 0507", "0002 ff05").0
    == hex("0003 ff0507")
  expect merged(keys_only("sorted", "text[2]"), "0001 'mm", "0002 'mmzz", "0002 'mm 'z 00").0
    == hex("0003 'mm 'z 00 'zz")
}

test "each run of bits and each item of an array is merged by itself" {
  packed =
    "endian big; header (flags: u16 bits (cursed: 1; pad 3; tier: 8; rare: 4); resist[3]: i8)"
  expect merged(packed, "0120 010203", "012f ff0203", "3120 0102fe") == (hex("3121 ff02fe"), [])
  expect merged(packed, "0120 010203", "0130 01ff03", "0221 01fe03")
    == (
      hex("0131 01ff03"),
      [
        "header.flags.tier: both changed it from 18, ours to 19 and theirs to 34; kept ours",
        "header.resist[1]: both changed it from 2, ours to -1 and theirs to -2; kept ours",
      ],
    )
}

test "bits and arrays are merged in a sorted table whose keys are big-endian" {
  packed = `
    endian big; header (magic "EQ"; count of items: u16)
    table items sorted (key id: u16; flags: u8 bits (cursed: 1; pad 2; tier: 4; pad 1); resist[2]: i8)
    `
  expected = `
    header {}
    items[1] {id: 1, flags.cursed: 0, flags.tier: 0, resist[0]: 0, resist[1]: 0}
    items[2] {id: 2, flags.cursed: 1, flags.tier: 2, resist[0]: 5, resist[1]: 7}
    items[3] {id: 3, flags.cursed: 0, flags.tier: 0, resist[0]: 0, resist[1]: 0}
    items[256] {id: 256, flags.cursed: 0, flags.tier: 0, resist[0]: 0, resist[1]: 0}

    `
  (file, lines) = merged(
    packed,
    "'EQ 0002  0002080102 0100000000",
    "'EQ 0003  0002090507 0100000000 0003000000",
    "'EQ 0003  0002160109 0100000000 0001000000",
  )
  expect shown(packed, file) == expected
  expect lines
    == ["items[2].resist[1]: both changed it from 2, ours to 7 and theirs to 9; kept ours"]
}

const effects = `
  endian big
  header (tag of effect: u8; price: u8; effect: union (1 weapon (damage: u8; reach: u8); 2 armor (defense: u8)))
  `

test "a union's unused bytes are padding, and a new case brings its contents" {
  expect merged(effects, "02 05 0a00", "02 06 0acc", "01 05 0a00") == (hex("01 06 0a00"), [])
  expect merged(effects, "01 05 0a03", "01 06 0a03", "02 05 0a03") == (hex("02 06 0a00"), [])
}

test "a union's tag and contents are one decision" {
  // Byte by byte, these would merge cleanly into armor that has a weapon's damage.
  expect merged(effects, "01 05 0a00", "02 05 0a00", "01 05 6300")
    == (
      hex("02 05 0a00"),
      [
        `header.effect: both changed it from weapon {damage: 10, reach: 0}, ours to armor {defense: 10} and theirs to weapon {damage: 99, reach: 0}; kept ours`,
      ],
    )

  (file, conflicts) = merged(effects, "01 05 0a00", "01 05 0a02", "01 05 6300")
  expect file == hex("01 05 0a02") and conflicts.size == 1
}

test "a longer name shifts the others' offsets, which changes none of them" {
  named = `
    endian big; header (count of t: u8; size of p: u8)
    table t (key id: u8; offset of name: u8; name: text in p); pool p
    `
  expect merged(
    named,
    "02 06 0106 0209 'ax 00 'bo 00",
    "02 08 0106 020b 'adze 00 'bo 00",
    "02 07 010a 0206 'bow 00 'ax 00",
  ) == (hex("02 09 0106 020b 'adze 00 'bow 00"), [])
}

test "a list is one field, and its unused room is padding" {
  slots = "endian big; header (gems: list[3] (id: u8); count of gems: u8)"
  expect merged(slots, "010000 01", "01cccc 01", "010200 02") == (hex("010200 02"), [])
  expect merged(slots, "010000 01", "010000 00", "010200 02")
    == (
      hex("000000 00"),
      [
        "header.gems: both changed it from [\{id: 1}], ours to [] and theirs to [\{id: 1}, \{id: 2}]; kept ours",
      ],
    )
}

const upgrades = `
  endian big; header (count of t: u8)
  table t (key id: u8; by_row: u8 row of t or 255; by_offset: u8 offset of t or 0)
  `

test "a reference follows its record to a new row or offset" {
  // Ours inserts a record, which renumbers a reference. Theirs changes it, and adds another.
  expect merged(upgrades, "02 010100 02ff00", "03 09ff00 010200 02ff00", "02 010004 02ff00")
    == (hex("03 09ff00 010107 02ff00"), [])
}

test "a counted text that's absent differs from one that's empty" {
  note = "endian big; header (offset of a: u8; count of a: u8; a: text in p or 0) pool p"
  (absent, empty) = ("00 00", "02 00")
  expect merged(note, empty, empty, empty) == (hex(empty), [])
  expect merged(note, absent, absent, empty) == (hex(empty), [])
  expect merged(note, empty, absent, "02 01 'x")
    == (
      hex(absent),
      [`header.a: both changed it from "", ours to none and theirs to "x"; kept ours`],
    )

  // Any other offset is as good as another for an empty text.
  expect merged(note, empty, "07 00", "02 01 'x") == (hex("02 01 'x"), [])
}

type Pick = Int where 0 <= it < 3

// An array is only a way to write several fields, and those are covered by the drawn tests.
test "an array is merged as its items are on lines of their own" (picks: [[Pick; 2]; 3]) {
  item = each("i16", "text[2]", "bytes[2]", "u16 row of t or -1", "u16 key of t or -1")
  array = "endian big; header (a[2]: {item}; count of t: u8) table t (key id: u16)"
  apart = array.replace("a[2]", "a0: {item}; a1")
  words = ["0000", "0001", "ffff"]
  files = picks.map(pair => "{words[pair[0]]} {words[pair[1]]} 02 0001 0000")

  (file, lines) = merged(apart, files[0], files[1], files[2])
  expect merged(array, files[0], files[1], files[2])
    == (file, lines.map(line => line.replace(".a0", ".a[0]").replace(".a1", ".a[1]")))
}

const terminated_names = `
  endian little; header (count of items: u8; size of extra: u8)
  table items (key id: u8; price: u8; offset of name: u8; count of name: u8; name: terminated text in extra or 127)
  pool extra relative
  `

test "a terminated text keeps its zero, which its pool's size includes and its count doesn't" {
  original = "02 08  010a0003 02140403  'Axe 00 'Bow 00"
  expect merged(terminated_names, original, original, original) == (hex(original), [])

  // Theirs adds an empty name, which has a zero, and an absent one, which has no bytes.
  expect merged(
    terminated_names,
    original,
    "02 09  010a0004 02140503  'Maul 00 'Bow 00",
    "04 09  010a0003 02190403 031e0800 04287f00  'Axe 00 'Bow 00 00",
  ) == (hex("04 0a  010a0004 02190503 031e0900 04287f00  'Maul 00 'Bow 00 00"), [])
}

test "records that each side removed, and that are kept, stay in their order" {
  prices = "endian little; header (count of items: u8) table items (key id: u8; price: u8)"
  expect merged(prices, "03 010a 0214 031e", "02 0215 031e", "02 010b 031e").0
    == hex("03 010b 0215 031e")
  expect merged(prices, "04 010a 0214 031e 0428", "02 0215 0428", "03 010b 031f 0428")
    == (
      hex("04 010b 0215 031f 0428"),
      [
        "items[1]: ours removed it, but theirs changed price from 10 to 11; kept the record",
        "items[2]: theirs removed it, but ours changed price from 20 to 21; kept the record",
        "items[3]: ours removed it, but theirs changed price from 30 to 31; kept the record",
      ],
    )
}
