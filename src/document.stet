// What a file means, with its padding, counts and offsets gone.
//
// Every field's value is one 64-bit cell. A number is its bits, a reference is its record's Key,
// and anything longer is an id in a Dictionary. The files in a merge share one Dictionary, so two
// fields mean the same exactly when their cells are equal.
import ./layout { Layout }

// There's a table for each of the layout's sections. The header's has one record, and a pool's has
// none.
pub type Document = List<Table>

// A record's number in the Dictionary, which is the same in every file that has its key.
pub type Key = Size

pub data RecordId { section: Size, key: Key }

// The cell of a reference to no record, or of a text that's absent, as opposed to empty.
pub const nothing = u64.max_value()

// `order` lists the records as the file does. The rest is indexed by Key, so matching two files'
// records needs no search. A cell means nothing if the table doesn't have its record.
pub data Table { order: List<Key> = [], is_present: List<Bool> = [], columns: List<List<u64>> = [] }
  where every column in columns { column.size == is_present.size }

pub fn Table.has(self, key: Key) -> Bool { key < @is_present.size and @is_present[key] }

// Whether it has the layout's tables and columns, and lists each of its records once.
pub spec fn is_well_formed(document: [Table], layout: Layout) -> Bool {
  document.size == layout.sections.size and every section, table in document {
    table.columns.size == layout.sections[section].shape.fields.size and table.is_listed()
  }
}

pub spec fn Table.is_listed(self) -> Bool { lists_each_once(@order, @is_present) }

// Whether `order` has each key that's present, once, and no others.
pub spec fn lists_each_once(order: [Key], is_present: [Bool]) -> Bool {
  order.all_distinct(key => key)
    and (every key in order { key < is_present.size and is_present[key] })
    and every key in 0..is_present.size {
      if is_present[key] { order.has(key) }
    }
}

pub type Dictionary {
  strings: Map<List<u8>, ()> = Map(),
  groups: Map<List<u64>, ()> = Map(),
  keys: List<Map<u64, ()>>,
}

pub fn Dictionary.new(section_count: Size) -> Dictionary {
  Dictionary { keys: List.filled(section_count, Map<u64, ()>()) }
}

pub fn Dictionary.add_string(edit self, bytes: [u8]) -> u64 {
  u64(@strings.position_or_insert(bytes, ()))
}

pub fn Dictionary.string(self, cell: u64) -> [u8] {
  claim result == @bytes(cell)

  @strings.key_at(Int(cell))
}

// As `string`, for claims. A cell that isn't a string has no bytes.
pub spec fn Dictionary.bytes(self, cell: u64) -> [u8] {
  if cell < @strings.size { @strings.entry_list()[Int(cell)].key } else { [] }
}

// A union is a group of cells: the position of its case in the layout, and then that case's fields.
// So its tag and its contents make one cell, which can only be merged whole. A list is a
// group too: its count, and then each item's fields.
pub fn Dictionary.add_group(edit self, cells: [u64]) -> u64 {
  claim @cells(result) == cells and @extends(old self)

  u64(@groups.position_or_insert(cells, ()))
}

pub fn Dictionary.group(self, cell: u64) -> [u64] {
  claim result == @cells(cell)

  @groups.key_at(Int(cell))
}

// As `group`, for claims. A cell that isn't a group has no cells.
pub spec fn Dictionary.cells(self, cell: u64) -> [u64] {
  if cell < @groups.size { @groups.entry_list()[Int(cell)].key } else { [] }
}

// Whether every group still means what it did in an earlier dictionary.
pub spec fn Dictionary.extends(self, earlier: Dictionary) -> Bool {
  every cell: u64 {
    earlier.cells(cell).size == 0 or @cells(cell) == earlier.cells(cell)
  }
}

// `cell` is the value of the record's key field.
pub fn Dictionary.add_key(edit self, section: Size, cell: u64) -> Key {
  @keys[section].position_or_insert(cell, ())
}

pub fn Dictionary.find_key(self, section: Size, cell: u64) -> Key? { @keys[section].position(cell) }

pub fn Dictionary.key_cell(self, section: Size, key: Key) -> u64 { @keys[section].key_at(key) }

pub fn Dictionary.key_count(self, section: Size) -> Size { @keys[section].size }
