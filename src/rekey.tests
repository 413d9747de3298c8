import ./fixtures { hex, merged, nested_layout, refusal }
import ./writer { DoesNotFit }

const items = `
  endian big; header (count of t: u8)
  table t (key id: u8; price: u8; next: u8 key of t or 0)
  `

// Both add 2 and 3, and make record 1 refer to their own 2.
const both_added: [Str; 3] = [
  "01 010500",
  "03 010502 020600 030700",
  "04 010502 020803 030700 040002",
]

fn merged_by(choices: Str) -> (List<u8>, List<Text>) {
  merged(items, both_added[0], both_added[1], both_added[2], choices)
}

test "both records are kept, and their references follow theirs" {
  clash = "t[1].next: both changed it from none, ours to t[2] and theirs to t[9]"
  expect merged_by("t[2]: rekey 9")
    == (hex("05 010502 020600 090803 030700 040009"), ["{clash}; kept ours"])

  // Two records that are equal can be kept apart too.
  expect merged_by("t[3]: rekey 8\nt[1]: theirs\nt[2]: rekey 9")
    == (hex("06 010509 020600 030700 090808 080700 040009"), ["{clash}; chose theirs"])
}

test "references are changed in the header, in lists and in unions, but only in theirs" {
  nested = nested_layout(room: 2, table_options: "sorted")
  same = "01 02 00000100 'y"
  expect merged(nested, "00 00 00000000", same, same, `t["y"]: rekey "x"`)
    == (
      hex("02 02 00000101 'xy"),
      [
        `header.a: both changed it from [], ours to [{b: no}, {b: yes {c: t["y"]}}] and theirs to [{b: no}, {b: yes {c: t["x"]}}]; kept ours`,
      ],
    )
}

test "a reference by offset follows its record, from a union in a shared pool's list" {
  pooled = `
    endian little; header (count of items: u8)
    table items (
      key id: u8; count of parts: u8; offset of parts: u8
      parts: list in extra or 0 (tag of part: u8; part: union (0 gold (amount: u8); 1 item (which: u8 offset of items)))
    )
    pool extra shared
    `
  (ours, theirs) = ("02 010000 020107  0005", "02 010207 02010b  0104 0003 0005")
  expect merged(pooled, "01 010000", ours, theirs, "items[2]: rekey 9")
    == (hex("03 01020a 02010e 09010e  0107 0003 0005"), [])
}

test "a rekeyed record's conflicts are listed where they would have been" {
  expect merged(items, "01 010500", "01 020600", "03 010500 020701 030801", "t[2]: rekey 9").1 == [
    "t[1]: ours removed it, but t[9].next refers to it; kept the record",
    "t[1]: ours removed it, but t[3].next refers to it; kept the record",
  ]
}

test "a new key that means none doesn't fit, if a merged reference needs it" {
  expect merged_by("t[2]: rekey 0") fails DoesNotFit { subject: "the key of next", value: 0 }

  // Their only reference to it loses a conflict.
  expect merged(items, "01 010500", "02 010502 020600", "02 010502 020800", "t[2]: rekey 0").0
    == hex("03 010502 020600 000800")
}

test "a new key that means none is named as `show` would print it" {
  (type_name, key, value) =
    each<(Str, Str, i128)>(("i64", "-1", -1), ("u64", "18446744073709551615", 18446744073709551615))
  wide = "endian big; header (count of t: u8) table t (key id: {type_name}; next: {type_name} key of t or -1)"
  file = "01 0000000000000001 0000000000000001"
  expect merged(wide, "00", file, file, "t[1]: rekey {key}") fails DoesNotFit(e)
    and e.value == value
}

fn refusal_of(choices: Str) -> Text { refusal(items, both_added, choices) }

test refusal_of {
  "t[1]: rekey 9"                   => "1: `rekey` is only for a record that both sides added"
  "t[4]: rekey 9"                   => "1: `rekey` is only for a record that both sides added"
  "t[9]: rekey 8\nt[2]: rekey 9"    => "1: `rekey` is only for a record that both sides added"
  "t[2]: rekey 1"                   => "1: the original has a record with the new key"
  "t[2]: rekey 2"                   => "1: ours has a record with the new key"
  "t[2]: rekey 3\nt[3]: rekey 9"    => "1: ours has a record with the new key"
  "t[2]: rekey 4"                   => "1: theirs has a record with the new key"
  "t[2]: rekey 9\nt[3]: rekey 9"    => "2: line 1 gives the same new key"
  "t[2]: rekey 9\nt[2].price: ours" => "2: there's no conflict there that `ours` could settle"
  "t[2]: rekey 9\nt[9]: remove"     => "2: `remove` is only for a record that just one side removed"
}
