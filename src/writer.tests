import ./fixtures { hex, short_layout }

fn rewritten(short: Str, file: [u8]) -> List<u8> {
  layout = short_layout(short)
  var dictionary = Dictionary.new(layout.sections.size)
  reading = reader.read_document(layout, file, edit dictionary)
  write_document(layout, reading.document, edit dictionary)
}

const two_tables = `
  endian big
  header (magic "EQ"; size of file: u8; count of a: u8; offset of a: u8; size of b: u8; offset of b: u8)
  table a (key id: u8; pad 1; code: text[3])
  table b align 8 (key id: u16; magic 9)
  `

const tidy = hex("'EQ 16 01 07 06 10  01 00 'x 0000  00000000  0005 09 0004 09")

test "sections are written in the layout's order, aligned, and padded with zeros" {
  expect rewritten(two_tables, hex("'EQ 14 01 0f 06 08 cc  0005 09 0004 09 cc  01 cc 'x 00cc"))
    == tidy
  expect rewritten(two_tables, tidy) == tidy
}

test "an offset that has outgrown its field is refused" {
  far = "endian big; header (count of a: u8; offset of a: u8) table a align 256 (key id: u8)"
  expect rewritten(far, hex("01 02 07")) fails DoesNotFit { subject: "the offset of a", value: 256 }
}

test "reading back notices a change to any byte that isn't padding" {
  layout = short_layout(two_tables)
  var dictionary = Dictionary.new(3)
  document = reader.read_document(layout, tidy, edit dictionary).document
  at = each(0..tidy.size)
  var changed = copy tidy
  changed[at] ^= 1
  expect reads_back(layout, changed, document, edit dictionary) == (at is 8 | 11)
}

fn names(pool_options: Str) -> Text {
  "endian big; header (count of t: u8) table t (key id: u8; offset of a: u8; a: text in p or 0) pool p {pool_options}"
}

test "a pool's options decide where its strings go" {
  absolute = hex("03 0108 0200 0308 cc 'ax 00")
  expect rewritten(names(""), absolute) == hex("03 0107 0200 030a 'ax 00 'ax 00")
  expect rewritten(names("shared"), absolute) == hex("03 0107 0200 0307 'ax 00")
  expect rewritten(names("align 4"), absolute) == hex("03 0108 0200 030c 00 'ax 0000 'ax 00")

  // Here the offset 0 means none, so the pool's first byte is skipped.
  expect rewritten(names("relative"), hex("02 0102 0200 cccc 'ax 00"))
    == hex("02 0101 0200 00 'ax 00")
}

test "a string isn't shared from an offset that means none, or without its zero" {
  mixed = `
    endian big
    header (offset of a: u8; offset of b: u8; offset of c: u8; count of c: u8; c: text in p; a: text in p or 1; b: text in p)
    pool p relative shared
    `
  expect rewritten(mixed, hex("00 00 00 01 'x 00")) == hex("02 02 00 01 'x 00 'x 00")
}

test "equal terminated texts are shared, but not with one that has no zero" {
  mixed = `
    endian big
    header (
      offset of a: u8; count of a: u8; a: text in p
      offset of b: u8; count of b: u8; b: terminated text in p
      offset of c: u8; count of c: u8; c: terminated text in p
    )
    pool p relative shared
    `
  expect rewritten(mixed, hex("0002 0002 0002 'ax 00")) == hex("0002 0202 0202 'ax 'ax 00")
}

test "an offset that would mean none is refused" {
  last = "endian big; header (offset of a: u8; offset of b: u8; a: text in p; b: text in p or 255) pool p"
  expect rewritten(last, hex("02 02 '{"x".repeat(251)} 00")) succeeds
  expect rewritten(last, hex("02 02 '{"x".repeat(252)} 00")) fails DoesNotFit {
    subject: "the offset of b",
    value: 255,
  }
}

test "a list's items can have offsets of their own" {
  nested = `
    endian big
    header (count of a: u8; offset of a: u8; a: list in p (offset of b: u8; b: text in p; magic 9))
    pool p
    `
  expect rewritten(nested, hex("02 06 'y 00 'x 00 0409 0209")) == hex("02 02 0609 0809 'x 00 'y 00")
  expect rewritten(nested, hex("00 63")) == hex("00 02")
}

test "reading back notices a record that's missing from the order" {
  layout = short_layout(two_tables)
  var dictionary = Dictionary.new(3)
  var document = reader.read_document(layout, tidy, edit dictionary).document
  document[2].order.pop()
  file = encode(layout, document, dictionary)
  expect not reads_back(layout, file, document, edit dictionary)
}

test "records that share a list still fit after a merge, in a shared pool" {
  drops = `
    endian big; header (count of t: u8)
    table t (key id: u8; count of a: u8; offset of a: u8; a: list in p (item: u8))
    pool p shared
    `
  records = List.filled_by(40, id => [u8(id), 8, 121].list()).flatten()
  file = concat([[40], records, "abcdefgh"])
  expect rewritten(drops, file) == file
}

test "equal lists are shared between fields, unless their items differ" {
  three = `
    endian big
    header (
      count of a: u8; offset of a: u8; a: list in p (x: u8; pad 1)
      count of b: u8; offset of b: u8; b: list in p (x: u16)
      count of c: u8; offset of c: u8; c: list in p (x: u16)
    )
    pool p relative shared
    `
  expect rewritten(three, hex("0100 0102 0104  0700 0007 0007")) == hex("0100 0102 0102  0700 0007")
}
