// What a layout description says, with every name looked up and every position worked out.
import ./slot { Slot }

// The sections are in the order that they're written in, and the first is the header. Everything
// else refers to a section by its position here.
pub data Layout { sections: List<Section> }

// The count, the offset and the size are slots in the header. A section with no offset follows the
// one before it.
pub data Section {
  name: Text,
  role: Role,
  shape: Shape,
  alignment: Length = 1,
  count: Slot? = none,
  offset: Slot? = none,
  size: Slot? = none,
}

pub type Role =
  | header(file_size: Slot?)
  | table(key_column: Size, is_sorted: Bool)
  | pool(is_relative: Bool, is_shared: Bool)

// Every record has a fixed size, and a pool's is one byte. A byte that no field or magic covers is
// padding.
pub data Shape { size: RecordSize, fields: List<Field>, magics: List<Magic> }

pub const max_record_size = 1 << 20
pub type RecordSize = Int where 0 <= it <= max_record_size
pub type Length = Int where 1 <= it <= max_record_size

pub data Magic { at: Size, bytes: List<u8> }

// A field is the unit of merging: its value comes whole from one copy. Counts and offsets aren't
// fields, since they're rebuilt.
pub data Field { name: Text, kind: Kind }

pub type Kind =
  | number(Slot, Format)
  | bits(Slot, shift: Size, mask: u64)
  | reference(Link, Addressing)
  | string(Storage, Encoding)
  | list(Place, count: Slot, item: Shape)
  | union(tag: Slot, at: Size, cases: List<Case>)

pub data Case { tag: u64, name: Text, shape: Shape }

// How a reference picks out a record. Rows count from 0.
pub type Addressing = key | row | offset

pub type Format = unsigned | signed | float

pub type Encoding = text | bytes

// Where a string is, and how its end is found.
pub type Storage =
  // Bytes fill their room in the record, and text ends at its first zero there, if it has one.
  | fixed(at: Size, capacity: Length)
  | counted(Place, count: Slot)
  // A text in a pool that ends at its first zero.
  | up_to_zero(Link)
  // A text in a pool, followed by a zero that its count leaves out.
  | terminated(Link, count: Slot)

pub fn Storage.link(self) -> read Link? {
  match self {
    :fixed(_, _) | :counted(:in_record(_, _), _) => none
    :counted(:in_pool(link), _) | :up_to_zero(link) | :terminated(link, _) => link
  }
}

pub fn Storage.count(self) -> Slot? {
  match self {
    :fixed(_, _) | :up_to_zero(_) => none
    :counted(_, count) | :terminated(_, count) => count
  }
}

// Whether its pool has a zero after it, even if it's empty.
pub fn Storage.ends_with_zero(self) -> Bool {
  match self {
    :fixed(_, _) | :counted(_, _) => false
    :up_to_zero(_) | :terminated(_, _) => true
  }
}

pub type Place = in_record(at: Size, capacity: Length) | in_pool(Link)

// A number that leads to something in the section `target`, unless it's `null`.
pub data Link { field_name: Text, slot: Slot, target: Size, null: u64? }

pub spec fn Link.is_null_in(self, record: [u8]) -> Bool {
  @null is some(null) and @slot.number_in(record) is some(number) and number == null
}

pub fn Section.key_field(self) -> read Field? {
  :table(key_column, _) = @role else return none
  @shape.fields[key_column]
}

pub fn Section.has_key_in(self, column: Size) -> Bool {
  @role is :table(key_column, _) and column == key_column
}

// A relative pool's offsets count from its own start. All others count from the file's.
pub fn Section.offset_bias(self, start: Size) -> Size {
  if @role is :pool(true, _) { 0 } else { start }
}
