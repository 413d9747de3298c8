test "a number's bytes are in the slot's order" (width: Width, endian: Endian, bits: u64) {
  value = bits & width.largest
  var expected = List.filled_by(width.size, i => u8.wrap(value >> (8 * i)))
  if endian is :big { expected.reverse() }

  var record = List.filled(width.size + 2, u8(7))
  slot = Slot { at: 1, width, endian }
  slot.store(edit record, value)
  expect record == concat([[7], expected, [7]])
  expect slot.load(record) == value
}

test "a signed number's top bit is its sign" {
  expect Width.one.signed(0x7f) == 127 and Width.one.signed(0x80) == -128
  expect Width.two.signed(0xffff) == -1 and Width.four.signed(0xffff) == 65_535
  expect Width.eight.signed(1 << 63) == Int.min_value()
}
