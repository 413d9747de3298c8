// Writes a Document as a file, working out every count, size and offset afresh. Padding is zero.
import ./document { Dictionary, Document, Key, Table, is_well_formed, nothing }
import ./layout { Addressing, Field, Layout, Link, Place, Shape, Storage }
import ./reader
import ./records
import ./slot { Slot }

// Two valid copies can add up to more than one of the layout's numbers can hold.
pub data DoesNotFit { subject: Text, value: i128 }

DoesNotFit is Shown {
  fn text(self) -> Text { "{@subject} would be {@value}, which its field can't hold" }
}

// A byte's position in a section.
type Address { section: Size, at: Size }

// An offset in the record at `record`, that's waiting for the sections' starts to be known.
type Fixup { link: read Link, record: Address, position: Size }

// What a pool holds for one cell. A string's size includes any zero that ends it. Two lists only
// have the same bytes if their items have the same shape.
type Entry { cell: u64, size: Size, item: read Shape? = none }

type Writer {
  layout: read Layout,
  dictionary: read Dictionary,
  rows: List<List<Size>>,      // Each table's row for each Key.
  parts: List<List<u8>> = [],  // Each section's bytes, which are joined at the end.
  fixups: List<Fixup> = [],
  shared: Map<(Size, Entry), Size> = Map(),  // Where each entry is, in each shared pool.
}

// The dictionary is only edited to read the file back, which adds nothing to it.
pub fn write_document(layout: Layout, document: Document, edit dictionary: Dictionary) -> List<u8>
    fails DoesNotFit {
  proved require is_well_formed(document, layout)

  // These hold because of the check below, and not because `encode` is proved.
  claim if succeeds { reader.counts_records(result, layout, document) }
  claim if succeeds { was_read_as(result, document) }

  file = encode(layout, document, dictionary)
  if not reads_back(layout, file, document, edit dictionary) {
    panic("the file that was built doesn't hold the merged records")
  }

  file
}

fn reads_back(layout: Layout, file: [u8], expected: Document, edit dictionary: Dictionary) -> Bool {
  proved require expected.size == layout.sections.size

  claim if result {
    reader.counts_records(file, layout, expected) and was_read_as(file, expected)
  }

  reading = reader.read_document(layout, file, edit dictionary) catch _ { return false }
  for section, table in reading.document {
    if not is_same_table(table, expected[section]) { return false }
  }

  reading.stray_bytes == 0
}

fn is_same_table(found: Table, expected: Table) -> Bool {
  proved require found.is_listed()

  claim if result { has_same_records(found, expected) }

  if found.order != expected.order { return false }

  // This catches a record that was merged, and then left out of the order.
  for key, is_present in expected.is_present {
    if found.has(key) != is_present { return false }
  }

  for column, cells in found.columns {
    invariant every done in 0..column { has_same_cells(found, expected, done) }

    expected_cells = expected.columns[column]
    if found.order.any(key => cells[key] != expected_cells[key]) { return false }
  }

  true
}

// Whether the reader accepted the file, and found these records in it and no stray byte.
spec fn was_read_as(file: [u8], document: [Table]) -> Bool {
  any reader.read_document(_, bytes, _) returned reading {
    bytes == file
      and reading.stray_bytes == 0
      and reading.document.size == document.size
      and every section, table in document { has_same_records(reading.document[section], table) }
  }
}

spec fn has_same_records(found: Table, expected: Table) -> Bool {
  found.order == expected.order
    and every column in 0..found.columns.size { has_same_cells(found, expected, column) }
}

spec fn has_same_cells(found: Table, expected: Table, column: Int) -> Bool {
  every key in found.order {
    records.value(found, key, column) == records.value(expected, key, column)
  }
}

fn encode(layout: Layout, document: Document, dictionary: Dictionary) -> List<u8> fails DoesNotFit {
  var writer = Writer { layout, dictionary, rows: document.map(rows_by_key) }
  for section, table in document {
    writer.parts.push(List.filled(table.order.size * layout.sections[section].shape.size, u8(0)))
  }

  for section, table in document {
    shape = layout.sections[section].shape
    for row, key in table.order {
      record = Address { section, at: row * shape.size }
      writer.put_magics(shape, record)
      for column, field in shape.fields {
        writer.put_cell(field, table.columns[column][key], record)
      }
    }
  }

  writer.join()
}

fn rows_by_key(table: Table) -> List<Size> {
  var rows = List.filled(table.is_present.size, Size(0))
  for row, key in table.order { rows[key] = row }
  rows
}

fn Writer.put_cell(edit self, field: Field, cell: u64, record: Address) fails DoesNotFit {
  from field

  match field.kind {
    :number(slot, _) => slot.store(edit @bytes(record), cell)
    :bits(slot, shift, _) => {
      bits = slot.load(@bytes(record)) | (cell << shift)
      slot.store(edit @bytes(record), bits)
    }
    :reference(link, _) if cell == nothing => @put_null(link, record)
    :reference(link, addressing) => @put_reference(link, addressing, Key(cell), record)
    :string(storage, _) => @put_string(field, storage, cell, record)
    :list(place, count, item) => @put_list(field, place, count, item, cell, record)
    :union(tag_slot, at, cases) => {
      group = @dictionary.group(cell)
      case = cases[Int(group[0])]
      tag_slot.store(edit @bytes(record), case.tag)
      @put_record(case.shape, group[1..], record.plus(at))
    }
  }
}

fn Writer.put_record(edit self, shape: Shape, cells: [u64], record: Address) fails DoesNotFit {
  from shape

  @put_magics(shape, record)
  for index, field in shape.fields { @put_cell(field, cells[index], record) }
}

fn Writer.put_magics(edit self, shape: Shape, record: Address) {
  for magic in shape.magics { @put_bytes(magic.bytes, record.plus(magic.at)) }
}

fn Writer.put_reference(edit self, link: Link, addressing: Addressing, key: Key, record: Address) {
  from link

  row = @rows[link.target][key]
  match addressing {
    :key => @put_key(link, key, record)
    :row => put_link(link, edit @bytes(record), row, "row")
    :offset =>
      @fixups.push(Fixup { link, record, position: row * @layout.sections[link.target].shape.size })
  }
}

// No file can refer to a key that means none, but a rekey can give one to a record.
fn Writer.put_key(edit self, link: Link, key: Key, record: Address) fails DoesNotFit {
  bits = @dictionary.key_cell(link.target, key)
  if bits == link.null {
    is_signed = @layout.sections[link.target].key_field()?.kind is some(:number(_, :signed))
    value = if is_signed { i128(link.slot.width.signed(bits)) } else { i128(bits) }
    fail DoesNotFit { subject: "the key of {link.field_name}", value }
  }

  link.slot.store(edit @bytes(record), bits)
}

fn Writer.put_string(edit self, field: Field, storage: Storage, cell: u64, record: Address) {
  from storage

  if cell == nothing and storage.link() is some(link) { return @put_null(link, record) }
  bytes = @dictionary.string(cell)
  if storage.count() is some(slot) {
    put_derived(slot, edit @bytes(record), bytes.size, "count", field.name)
  }

  start = match storage {
    :fixed(at, _) | :counted(:in_record(at, _), _) => record.plus(at)
    :counted(:in_pool(link), _) | :up_to_zero(link) | :terminated(link, _) => {
      size = bytes.size + Int(storage.ends_with_zero())
      @place(link, Entry { cell, size }, record) else return
    }
  }

  @put_bytes(bytes, start)
}

fn Writer.put_list(
  edit self,
  field: Field,
  place: Place,
  count_slot: Slot,
  item: Shape,
  cell: u64,
  record: Address,
) {
  from place, item

  group = @dictionary.group(cell)
  count = Int(group[0])
  put_derived(count_slot, edit @bytes(record), count, "count", field.name)
  start = match place {
    :in_record(at, _) => record.plus(at)
    :in_pool(link) if count == 0 and link.null is not none => return @put_null(link, record)
    :in_pool(link) =>
      @place(link, Entry { cell, size: count * item.size, item }, record) else return
  }

  for index in 0..count {
    @put_record(item, group[1..].chunk(index, item.fields.size), start.plus(index * item.size))
  }
}

// Points the record's offset at an entry. Returns where to write it, or none if the pool is shared
// and already has it.
fn Writer.place(edit self, link: Link, entry: Entry, record: Address) -> Address? {
  from link, entry

  is_shared = entry.size > 0 and @layout.sections[link.target].role is :pool(_, true)
  if is_shared
      and @shared.get((link.target, entry)) is some(position)
      and not @is_null(link, position) {
    @fixups.push(Fixup { link, record, position })
    return none
  }

  start = @allocate(link, entry.size, record)
  if is_shared { @shared[(link.target, entry)] = start.at }
  start
}

// Makes room at the end of a pool, and points the record's offset at it.
fn Writer.allocate(edit self, link: Link, size: Size, record: Address) -> Address {
  from link

  alignment = @layout.sections[link.target].alignment
  var position = @parts[link.target].size.round_up(alignment)
  if @is_null(link, position) { position += alignment }
  @parts[link.target].grow_to(position + size, 0)
  @fixups.push(Fixup { link, record, position })
  Address { section: link.target, at: position }
}

// If 0 means none, nothing can go at the very start of a relative pool.
fn Writer.is_null(self, link: Link, position: Size) -> Bool {
  @layout.sections[link.target].role is :pool(true, _) and link.null == u64(position)
}

fn Writer.put_null(edit self, link: Link, record: Address) {
  link.slot.store(edit @bytes(record), link.null else panic("only a link with `or` can be empty"))
}

fn Writer.put_bytes(edit self, bytes: [u8], to: Address) {
  @bytes(to)[..bytes.size].copy_from(bytes)
}

fn Writer.bytes(self, from: Address) -> edit [u8] { @parts[from.section][from.at..] }

fn Address.plus(self, distance: Size) -> Address { Address { ..self, at: @at + distance } }

// Joins the sections, and fills in every number that depends on where they are.
fn Writer.join(self) -> List<u8> fails DoesNotFit {
  var file = List<u8>(), starts = List<Size>()
  for index, section in @layout.sections {
    start = file.size.round_up(section.alignment)
    starts.push(start)
    file.grow_to(start, 0)
    file.extend(@parts[index])

    size = @parts[index].size
    if section.count is some(slot) {
      put_derived(slot, edit file, size / section.shape.size, "count", section.name)
    }

    if section.size is some(slot) { put_derived(slot, edit file, size, "size", section.name) }
    if section.offset is some(slot) { put_derived(slot, edit file, start, "offset", section.name) }
  }

  for fixup in @fixups {
    target = fixup.link.target
    offset = @layout.sections[target].offset_bias(starts[target]) + fixup.position
    put_link(
      fixup.link,
      edit file[starts[fixup.record.section] + fixup.record.at..],
      offset,
      "offset",
    )
  }

  size = file.size
  if @layout.sections[0].role is :header(some(slot)) {
    put_derived(slot, edit file, size, "size", "file")
  }

  file
}

fn put_link(link: Link, edit record: [u8], value: Size, measure: Str) fails DoesNotFit {
  if link.null == u64(value) {
    fail DoesNotFit { subject: "the {measure} of {link.field_name}", value }
  }

  put_derived(link.slot, edit record, value, measure, link.field_name)
}

fn put_derived(slot: Slot, edit record: [u8], value: Size, measure: Str, name: Str)
    fails DoesNotFit {
  require slot.at + slot.width.size <= record.size

  // A count, a size or an offset is stored exactly, or refused because it's too large.
  claim fails == (value > slot.width.largest)
  claim if succeeds { slot.load(record) == value }

  if value > slot.width.largest {
    fail DoesNotFit { subject: "the {measure} of {name}", value }
  }

  slot.store(edit record, u64(value))
}
