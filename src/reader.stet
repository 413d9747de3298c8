// Reads a file into a Document, and refuses one that doesn't match its layout.
import ./document {
  Dictionary, Document, Key, RecordId, Table, is_well_formed, lists_each_once, nothing,
}
import ./layout { Addressing, Encoding, Field, Layout, Link, Place, Section, Shape, Storage }
import ./references { is_closed, refers_to }
import ./sections { Damaged, Span, states }
import ./slot { Slot }

part reader_proofs

// Stray bytes aren't zero, and aren't part of anything that the layout describes.
pub data Reading { document: Document, stray_bytes: Size }

// Which records a table has, as in a Table.
type Index { order: List<Key> = [], is_present: List<Bool> = [] }

type Reader {
  layout: read Layout,
  file: [u8],
  spans: List<Span>,
  indexes: List<Index> = [],
  unread: List<u8>,       // A copy of the file, in which each part is zeroed as it's read.
  stack: List<u64> = [],  // The cells so far of the groups that are being read.
}

pub fn read_document(layout: Layout, file: [u8], edit dictionary: Dictionary) -> Reading
    fails Damaged {
  claim if succeeds { is_well_formed(result.document, layout) }

  claim if succeeds { counts_records(file, layout, result.document) }

  // A file with a dangling reference is refused, and reading other files can't make one dangle.
  claim dictionary.extends(old dictionary)
  claim if succeeds {
    every later: Dictionary {
      if later.extends(dictionary) { is_closed(result.document, layout, later) }
    }
  }

  // A file of another kind is better reported by its magic than by its counts.
  header = layout.sections[0].shape
  if file.size >= header.size { check_magics(header, file) }

  var reader = Reader { layout, file, spans: sections.locate(layout, file), unread: copy file }
  spec spans = reader.spans

  // A reference may lead to any record, so all the keys are read first.
  for section in 0..layout.sections.size {
    invariant reader.layout == layout and reader.indexes.size == section
    invariant every done, each in reader.indexes {
      has_every_row(each, spans[done], layout.sections[done])
    }

    index = reader.index(section, edit dictionary)
    reader.indexes.push(index)
  }

  var columns = List<List<List<u64>>>()
  spec indexes = reader.indexes
  for section in 0..layout.sections.size {
    invariant reader.layout == layout and reader.indexes == indexes and columns.size == section
    invariant every done, cells in columns {
      are_sound(layout.sections[done].shape.fields, cells, indexes[done].order, dictionary, indexes)
    }

    columns.push(reader.columns(section, edit dictionary))
  }

  spec all_columns = columns
  var document = Document()
  for section, index in reader.indexes.take() {
    invariant document.size == section and columns.size == all_columns.size
    invariant every done, table in document {
      table.order == indexes[done].order
        and table.is_present == indexes[done].is_present
        and table.columns == all_columns[done]
    }

    document.push(Table {
      order: index.order,
      is_present: index.is_present,
      columns: columns[section].take(),
    })
  }

  proof sound_cells_are_closed(document, layout, dictionary, indexes)
  Reading { document, stray_bytes: reader.unread.count(byte => byte != 0) }
}

// Whether the header's counts and sizes are exactly those of the document's tables and of the file.
pub spec fn counts_records(file: [u8], layout: Layout, document: [Table]) -> Bool {
  document.size == layout.sections.size and every at, section in layout.sections {
    count = document[at].order.size
    match section.role {
      :header(file_size) => at > 0 or states(file_size, file, file.size)
      :table(_, _) => at == 0
        or (states(section.count, file, count)
          and states(section.size, file, count * section.shape.size))
      :pool(_, _) => true
    }
  }
}

fn Reader.index(edit self, section: Size, edit dictionary: Dictionary) -> Index {
  proved require are_listed(@indexes) and section < @spans.size

  claim if succeeds { lists_each_once(result.order, result.is_present) }
  claim if succeeds {
    has_every_row(result, @spans[section], @layout.sections[section])
  }

  claim dictionary.extends(old dictionary)

  described = @layout.sections[section]
  if described.role is :pool(_, _) { return Index {} }
  records = @consume(@spans[section].start, @spans[section].size())
  key_field = described.key_field() else return Index { order: [0], is_present: [true] }

  size = described.shape.size
  order = List.filled_by(records.size / size, row => {
    cell = @cell(key_field, records.chunk(row, size), edit dictionary) catch e {
      fail in_row(described, row, e)
    }

    dictionary.add_key(section, cell)
  })

  var is_present = List.filled(dictionary.key_count(section), false)
  for row, key in order {
    if is_present[key] {
      first = order.find(key) else panic("the key is in the list")
      fail in_row(described, row, Damaged { message: "it has the same key as row {first}" })
    }

    is_present[key] = true
  }

  Index { order, is_present }
}

fn Reader.columns(edit self, section: Size, edit dictionary: Dictionary) -> List<List<u64>> {
  proved require are_listed(@indexes)

  claim if succeeds {
    are_sound(
      @layout.sections[section].shape.fields,
      result,
      @indexes[section].order,
      dictionary,
      @indexes,
    )
  }

  claim dictionary.extends(old dictionary)

  described = @layout.sections[section]
  shape = described.shape
  var columns = shape.fields.map(_ => List.filled(@indexes[section].is_present.size, u64(0)))
  for row in 0..@indexes[section].order.size {
    key = @indexes[section].order[row]
    record = @file[@spans[section].start..].chunk(row, shape.size)
    {
      check_magics(shape, record)
      for column, field in shape.fields {
        invariant are_sound(
          shape.fields,
          columns,
          @indexes[section].order[..row],
          dictionary,
          @indexes,
        )
        invariant every done in 0..column {
          key < columns[done].size
            and is_sound(shape.fields[done], columns[done][key], dictionary, @indexes)
        }

        columns[column][key] = @cell(field, record, edit dictionary)
      }
    } catch e {
      fail in_row(described, row, e)
    }
  }

  columns
}

fn Reader.cell(edit self, field: Field, record: [u8], edit dictionary: Dictionary) -> u64
    fails Damaged {
  proved require are_listed(@indexes)

  claim if succeeds {
    is_sound(field, result, dictionary, @indexes) and @stack == old @stack
  }

  claim dictionary.extends(old dictionary) and @indexes == old @indexes and @layout == old @layout

  // A string is read as none exactly if the file has the number that means none.
  claim if succeeds
      and field.kind
        is :string(:counted(:in_pool(link), _) | :up_to_zero(link) | :terminated(link, _), _) {
    (result == nothing) == link.is_null_in(record)
  }

  // So is a reference. Any other number in it has to lead to a record, and that's the one it gets.
  claim if succeeds and field.kind is :reference(link, addressing) {
    if link.is_null_in(record) {
      result == nothing
    } else {
      link.slot.number_in(record) is some(number)
        and @leads_to(link.target, addressing, number, result, dictionary)
    }
  }

  // A terminated text is only accepted with its zero. The merged file is read back this way too.
  claim if succeeds and field.kind is :string(:terminated(link, count), _) {
    result == nothing or @has_closing_zero(link, count, record)
  }

  match field.kind {
    :number(slot, _) => slot.load(record)
    :bits(slot, shift, mask) => (slot.load(record) >> shift) & mask
    :reference(link, addressing) => {
      number = link.slot.load(record)
      if number == link.null { return nothing }
      key = @referent(link.target, addressing, number, dictionary) else {
        table = @layout.sections[link.target].name
        fail Damaged {
          message: "{field.name} refers to {addressing.name} {number}, where {table} has no record",
        }
      }

      u64(key)
    }
    :string(storage, encoding) => {
      bytes = @string(field, storage, encoding, record) else return nothing
      dictionary.add_string(bytes)
    }
    :list(place, count_slot, item) => {
      count = count_slot.load(record)
      items = @items(field, place, count, item.size, record)
      @group(Int(count), item, items, Int(count), edit dictionary)
    }
    :union(tag_slot, at, cases) => {
      tag = tag_slot.load(record)
      case = cases.find_where(each => each.tag == tag)
        else fail Damaged { message: "{field.name} has no case with the tag {tag}" }
      @group(case, cases[case].shape, record[at..], 1, edit dictionary)
    }
  }
}

fn Reader.referent(
  self,
  table: Size,
  addressing: Addressing,
  number: u64,
  dictionary: Dictionary,
) -> Key? {
  proved require are_listed(@indexes)

  claim if result is some(key) { is_indexed(RecordId { section: table, key }, @indexes) }
  claim if result is some(key) { @leads_to(table, addressing, number, key, dictionary) }

  index = @indexes[table]
  match addressing {
    :key => {
      key = try dictionary.find_key(table, number)
      if index.is_present.get(key) == true { key } else { none }
    }
    :row => index.order.get(try Size.of(number))
    :offset => {
      size = @layout.sections[table].shape.size
      position = (try Size.of(number)) - @spans[table].start
      if position % size == 0 { index.order.get(position / size) } else { none }
    }
  }
}

// Whether `key` is the record that has that key, is in that row, or starts at exactly that offset.
spec fn Reader.leads_to(
  self,
  table: Size,
  addressing: Addressing,
  number: Int,
  key: Int,
  dictionary: Dictionary,
) -> Bool {
  table < @indexes.size and any row, each in @indexes[table].order {
    each == key and match addressing {
      :key => dictionary.key_cell(table, each) == number
      :row => number == row
      :offset => number == @spans[table].start + row * @layout.sections[table].shape.size
    }
  }
}

// Whether there's a zero inside a text's pool, at its offset plus its count.
spec fn Reader.has_closing_zero(self, link: Link, count_slot: Slot, record: [u8]) -> Bool {
  offset = link.slot.number_in(record) else return false
  count = count_slot.number_in(record) else return false
  pool = @spans.get(link.target) else return false
  section = @layout.sections.get(link.target) else return false
  start = if section.role is :pool(true, _) { pool.start + offset } else { offset }
  pool.start <= start and start + count < pool.end and @file.get(start + count) == 0
}

fn Reader.string(
  edit self,
  field: Field,
  storage: Storage,
  encoding: Encoding,
  record: [u8],
) -> [u8]? {
  if storage.link() is some(link) and link.slot.load(record) == link.null {
    if storage.count() is some(count) and count.load(record) > 0 { fail @outside(link) }
    return none
  }

  match storage {
    :fixed(at, capacity) => {
      room = record[at..at + capacity]
      if encoding is :text { room[..room.find_or_end(0)] } else { room }
    }
    :counted(place, count) => @items(field, place, count.load(record), 1, record)
    :up_to_zero(link) => @text_up_to_zero(link, record)
    :terminated(link, count) => @terminated_text(link, count.load(record), record)
  }
}

fn Reader.text_up_to_zero(edit self, link: Link, record: [u8]) -> [u8] {
  start = @follow(link, record)
  size = @file[start..@spans[link.target].end].find(0) else fail @outside(link)
  @consume(start, size)
}

// Returns the text without its zero. Even an empty one has that, so its offset matters.
fn Reader.terminated_text(edit self, link: Link, count: u64, record: [u8]) -> [u8] {
  start = @follow(link, record)
  if count >= @spans[link.target].end - start or @file[start + Int(count)] != 0 {
    pool = @layout.sections[link.target].name
    fail Damaged { message: "{link.field_name} isn't followed by a zero within {pool}" }
  }

  @consume(start, Int(count))
}

// Returns the bytes of `count` items.
fn Reader.items(
  edit self,
  field: Field,
  place: Place,
  count: u64,
  item_size: Size,
  record: [u8],
) -> [u8] {
  match place {
    :in_record(at, capacity) => {
      if count > capacity {
        fail Damaged {
          message: "the count of {field.name} is {count}, but it has room for {capacity}",
        }
      }

      record[at..at + Int(count) * item_size]
    }
    :in_pool(link) => {
      if count == 0 { return [] }  // Its offset doesn't matter.
      start = @follow(link, record)
      if i128(count) * item_size > @spans[link.target].end - start { fail @outside(link) }
      @consume(start, Int(count) * item_size)
    }
  }
}

// Returns where an offset leads in the file, which is inside its target.
fn Reader.follow(self, link: Link, record: [u8]) -> Size fails Damaged {
  offset = link.slot.load(record)
  span = @spans[link.target]
  position = i128(offset) - @layout.sections[link.target].offset_bias(span.start)
  if offset == link.null or not 0 <= position < span.size() { fail @outside(link) }
  span.start + Int(position)
}

fn Reader.outside(self, link: Link) -> Damaged {
  Damaged { message: "{link.field_name} doesn't lie within {@layout.sections[link.target].name}" }
}

// Returns these bytes of the file, and marks them as read, so that they don't count as stray.
fn Reader.consume(edit self, start: Size, size: Size) -> [u8] {
  if size == 0 { return [] }  // An empty table may lie past the end of the file.
  @unread[start..start + size].fill(0)
  @file[start..start + size]
}

// Makes a group of `head` and the fields of the first `count` records.
fn Reader.group(
  edit self,
  head: Size,
  shape: Shape,
  records: [u8],
  count: Size,
  edit dictionary: Dictionary,
) -> u64 fails Damaged {
  proved require are_listed(@indexes)

  claim if succeeds {
    dictionary.cells(result).first() == u64(head) and @stack == old @stack
  }

  claim if succeeds {
    are_items_sound(shape.fields, dictionary.cells(result)[1..], dictionary, @indexes)
  }

  claim dictionary.extends(old dictionary) and @indexes == old @indexes and @layout == old @layout

  start = @stack.size
  @stack.push(u64(head))
  for index in 0..count {
    invariant @stack.size == start + 1 + index * shape.fields.size

    record = records.chunk(index, shape.size)
    check_magics(shape, record)
    for column, field in shape.fields {
      invariant @stack.size == start + 1 + index * shape.fields.size + column
      invariant @stack[..start] == old @stack and @stack[start] == head
      invariant are_items_sound(shape.fields, @stack[start + 1..], dictionary, @indexes)

      cell = @cell(field, record, edit dictionary)
      @stack.push(cell)
    }
  }

  group = dictionary.add_group(@stack[start..])
  @stack.truncate(start)
  group
}

fn check_magics(shape: Shape, record: [u8]) fails Damaged {
  for magic in shape.magics {
    if not record[magic.at..].starts_with(magic.bytes) {
      fail Damaged { message: "the magic at byte {magic.at} doesn't match the layout" }
    }
  }
}

fn in_row(section: Section, row: Int, damage: Damaged) -> Damaged {
  place = if section.role is :header(_) { "header" } else { "{section.name} row {row}" }
  Damaged { message: "{place}: {damage.message}" }
}
