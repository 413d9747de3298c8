import ./fixtures { hex, short_layout, shown }

const items = `
  endian little
  header (magic "EQ"; version: u8; count of items: u8; offset of items: u8; size of file: u8)
  table items (key id: u16; pad 1; bonus: i8; code: text[4])
  `

test "padding, the bytes after a text's end, and offsets aren't part of the meaning" {
  expected = `
    header {version: 3}
    items[258] {id: 258, bonus: -1, code: "ax"}
    items[7] {id: 7, bonus: 5, code: "mace"}

    `
  expect shown(items, hex("'EQ 03 02 06 16  0201 00 ff 'ax 0000  0700 00 05 'mace")) == expected
  expect shown(items, hex("'EQ 03 02 08 18 0000  0201 cc ff 'ax 00cc  0700 cc 05 'mace"))
    == expected
}

test "bytes that nothing describes are counted, unless they're zero" {
  var dictionary = Dictionary.new(2)
  file = hex("'EQ 03 01 08 11 00cc  0700 cc 05 'mace dd")
  expect read_document(short_layout(items), file, edit dictionary).stray_bytes == 2
}

test "a table with no offset follows the one before, at its alignment" {
  two = `
    endian big; header (size of a: u8; count of b: u8)
    table a (key id: u8); table b align 4 (key id: bytes[2]; magic 9)
    `
  expect shown(two, hex("01 01  05 00  beef 09"))
    == "header \{}\na[5] \{id: 5}\nb[<beef>] \{id: <beef>}\n"
  expect shown(two, hex("01 01  05 00  beef 08"))
    == "b row 0: the magic at byte 2 doesn't match the layout"
}

fn items_file(words: Str) -> Text { shown(items, hex(words)) }

test items_file {
  "'EQ 03 00 00 06"                               => "header \{version: 3}\n"
  "'EQ 03"                                        => "it's shorter than its header"
  "'PK 03 09 09 09"                               => "the magic at byte 0 doesn't match the layout"
  "'EQ 03 00 06 07"                               => "it has 6 bytes, but its header says 7"
  "'EQ 03 01 06 06"                               => "items would end at byte 14, past the end of the file"
  "'EQ 03 01 05 0d 00 00 00 'mace"                => "items overlaps header"
  "'EQ 03 02 06 16 07000000 'club 07000000 'mace" => "items row 1: it has the same key as row 0"
}

test "a table's count and size have to agree, however large they are" {
  both = "endian big; header (count of t: u64; size of t: u8) table t (key id: u16)"
  expect shown(both, hex("8000000000000001 02 0007"))
    == "the size of t is 2, but its count needs 18446744073709551618"
  expect shown("endian big; header (size of t: u8) table t (key id: u16)", hex("03 000700"))
    == "the size of t isn't a whole number of records"
}

test "a union is read by its tag, wherever that is" {
  nested = `
    endian big
    header (a: union (7 empty; 9 outer (tag of b: u8; b: union (1 inner (c: u16)))); tag of a: u8)
    `
  expect shown(nested, hex("01 0102 09")) == "header \{a: outer \{b: inner \{c: 258}}}\n"
  expect shown(nested, hex("cc cccc 07")) == "header \{a: empty}\n"
  expect shown(nested, hex("02 0102 09")) == "header: b has no case with the tag 2"
}

fn pooled_file(words: Str) -> Text {
  pooled = `
    endian big
    header (size of p: u8; offset of a: u8; offset of b: u8; count of b: u8; a: text in p or 0; b: bytes in p or -1)
    pool p
    `
  shown(pooled, hex(words)).trim()
}

test pooled_file {
  "04 05 04 02 'xyz 00" => `header {a: "yz", b: <7879>}`
  "01 04 09 00 00"      => `header {a: "", b: <>}`
  "00 00 ff 00"         => `header {a: none, b: none}`
  "01 03 04 00 00"      => "header: a doesn't lie within p"
  "01 04 04 00 'x 00"   => "header: a doesn't lie within p"
  "01 00 04 02 'xy"     => "header: b doesn't lie within p"
  "01 00 ff 01 'x"      => "header: b doesn't lie within p"
}

// Another section comes after the pool.
fn terminated_file(words: Str) -> Text {
  terminated = `
    endian big
    header (size of p: u8; offset of a: u8; count of a: u8; a: terminated text in p or 127)
    pool p relative; pool q
    `
  shown(terminated, hex(words)).trim()
}

test terminated_file {
  "04 00 03 'Axe 00"     => `header {a: "Axe"}`
  "04 00 03 'A 00 'e 00" => `header {a: "A\x00e"}`
  "04 03 00 'Axe 00"     => `header {a: ""}`
  "00 7f 00"             => `header {a: none}`
  "07 00 03 'AxeBow 00"  => "header: a isn't followed by a zero within p"
  "03 00 03 'Axe"        => "header: a isn't followed by a zero within p"
  "03 00 03 'Axe 00"     => "header: a isn't followed by a zero within p"
  "04 00 ff 'Axe 00"     => "header: a isn't followed by a zero within p"
  "04 00 00 'Axe 00"     => "header: a isn't followed by a zero within p"
  "00 00 00 00"          => "header: a doesn't lie within p"
  "04 7f 03 'Axe 00"     => "header: a doesn't lie within p"
}

test "UTF-16 is cut short as text, and whole as bytes" {
  axe = hex("41007800 65000000")
  expect shown("endian little; header (narrow: text[8]; wide: bytes[8])", axe + axe)
    == "header \{narrow: \"A\", wide: <4100780065000000>}\n"
}

test "a count in a record says how much of the room is used" {
  counted = "endian big; header (a: text[3]; count of a: u8)"
  expect shown(counted, hex("'abc 02")) == "header \{a: \"ab\"}\n"
  expect shown(counted, hex("'abc 04")) == "header: the count of a is 4, but it has room for 3"
}

test "a list's count can't claim more than its pool has" {
  listed = "endian big; header (count of a: u64; offset of a: u8; a: list in p (b: u16)) pool p"
  expect shown(listed, hex("0000000000000001 09 0007")) == "header \{a: [\{b: 7}]}\n"
  expect shown(listed, hex("0000000000000002 09 0007")) == "header: a doesn't lie within p"
  expect shown(listed, hex("8000000000000001 09 0007")) == "header: a doesn't lie within p"
}

fn linked_file(words: Str) -> Text {
  linked = `
    endian big
    header (count of t: u8; a: u8 key of t or 0; b: u8 row of t or -1; c: u8 offset of t or 0)
    table t (key id: u8; pad 1)
    `
  shown(linked, hex("02 {words} 0900 0700")).lines()[0]
}

test linked_file {
  "07 00 06" => "header \{a: t[7], b: t[9], c: t[7]}"
  "00 ff 00" => "header \{a: none, b: none, c: none}"
  "08 ff 00" => "header: a refers to key 8, where t has no record"
  "00 02 00" => "header: b refers to row 2, where t has no record"
  "00 ff 02" => "header: c refers to offset 2, where t has no record"
  "00 ff 05" => "header: c refers to offset 5, where t has no record"
  "00 ff 08" => "header: c refers to offset 8, where t has no record"
}

test "a record that only an earlier file has can't be referred to" {
  layout = short_layout("endian big; header (count of t: u8; a: u8 key of t) table t (key id: u8)")
  var dictionary = Dictionary.new(2)
  expect read_document(layout, hex("02 07 0709"), edit dictionary) succeeds
  expect read_document(layout, hex("01 07 09"), edit dictionary) fails Damaged { .. }
}

test "a file may leave off the padding before an empty last section" {
  parts = `
    endian little; header (count of items: u8)
    table items (key id: u8; count of parts: u8; offset of parts: u8; parts: list in extra or 0 (amount: u8))
    pool extra align 16
    `
  expect shown(parts, hex("01 010000")) == "header \{}\nitems[1] \{id: 1, parts: []}\n"
}

fn ending_file(words: Str) -> Text {
  ending = `
    endian big; header (count of a: u8; offset of a: u8; offset of p: u64)
    table a align 16 (key id: u8); pool p align 3
    `
  shown(ending, hex(words)).trim()
}

test ending_file {
  "00 10 0000000000000012"         => "header \{}"
  "00 10 000000000000000c"         => "header \{}"
  "00 00 0000000000000000"         => "header \{}"
  "00 11 0000000000000012"         => "a would end at byte 17, past the end of the file"
  "00 20 0000000000000000"         => "a would end at byte 32, past the end of the file"
  "00 10 0000000000000013"         => "p would end at byte 19, past the end of the file"
  "00 10 000000000000000f"         => "p would end at byte 15, past the end of the file"
  "00 10 ffffffffffffffff"         => "p would end at byte 18446744073709551615, past the end of the file"
  "01 10 0000000000000012"         => "a would end at byte 17, past the end of the file"
  "01 00 000000000000000a"         => "a overlaps header"
  "00 0a 0000000000000000 0000 'x" => "p overlaps header"
}

test "a section can follow an empty one whose offset is 0" {
  two = `
    endian little; header (count of sets: u8; offset of sets: u8; count of items: u8)
    table sets (key id: u8); table items (key id: u8; price: u8)
    `
  expect shown(two, hex("00 00 01 0105")) == "header \{}\nitems[1] \{id: 1, price: 5}\n"
}
