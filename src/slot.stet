// A number's place in a record, and how to load and store it there.

pub type Endian = little | big

pub table Width | size: Size | largest: u64 {
  one           | 1          | 0xff
  two           | 2          | 0xffff
  four          | 4          | 0xffff_ffff
  eight         | 8          | 0xffff_ffff_ffff_ffff
}

// `at` counts from the start of the record.
pub data Slot { at: Size, width: Width, endian: Endian }

// The number that the slot's bytes spell, if the record has them.
pub spec fn Slot.number_in(self, record: [u8]) -> Int? {
  if @at + @width.size > record.size { return none }
  bytes = record[@at..@at + @width.size]
  if @endian is :little { little_endian(bytes) } else { big_endian(bytes) }
}

// Returns the number's bits, without extending its sign.
pub inline fn Slot.load(self, record: [u8]) -> u64 {
  require @at + @width.size <= record.size

  claim @number_in(record) is some(number) and number == result

  is_little = @endian is :little
  match @width {
    :one => u64(record[@at])
    :two => u64(if is_little { record.load_le16(@at) } else { record.load_be16(@at) })
    :four => u64(if is_little { record.load_le32(@at) } else { record.load_be32(@at) })
    :eight => if is_little { record.load_le64(@at) } else { record.load_be64(@at) }
  }
}

pub inline fn Slot.store(self, edit record: [u8], value: u64) {
  require @at + @width.size <= record.size, value <= @width.largest

  // A number is never cut short, and never spills into its neighbors.
  claim @load(record) == value
  claim every i in 0..record.size {
    if i < @at or i >= @at + @width.size { record[i] == (old record)[i] }
  }

  match (@width, @endian) {
    (:one, _) => record[@at] = u8(value)
    (:two, :little) => record.store_le16(@at, u16(value))
    (:two, :big) => record.store_be16(@at, u16(value))
    (:four, :little) => record.store_le32(@at, u32(value))
    (:four, :big) => record.store_be32(@at, u32(value))
    (:eight, :little) => record.store_le64(@at, value)
    (:eight, :big) => record.store_be64(@at, value)
  }
}

// Reads a number's bits as two's complement.
pub fn Width.signed(self, bits: u64) -> Int {
  unused = 64 - 8 * @size
  Int.wrap(bits <<% unused) >> unused
}
