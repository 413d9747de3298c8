# An equipment table. equipment.py writes the sample files that go with it.
endian little

header {
  magic "EQPT"
  version: u16
  pad 2
  size of file: u32
  count of items: u32
  offset of items: u32
  offset of extra: u32
  size of extra: u32
}

table items align 16 {
  key id: u32
  offset of name: u32
  name: text in extra
  price: u32
  weight: f32
  flags: u8 bits {
    cursed: 1
    pad 3
    tier: 4
  }
  resist[2]: i8
  tag of effect: u8
  effect: union {
    0 plain
    1 weapon {
      damage: u16
      reach: u8
    }
    2 armor {
      defense: u16
    }
  }
  count of parts: u8
  offset of parts: u32
  parts: list in extra or 0 {
    item: u32 key of items
    amount: u16
    pad 2
  }
  upgrade: u32 row of items or -1
}

pool extra align 4
