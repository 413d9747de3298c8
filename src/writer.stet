// Writes a Document as a file, working out every count, size and offset afresh. Padding is zero.
import ./document { Dictionary, Document }
import ./layout { Field, Layout, Shape }
import ./reader
import ./slot { Slot }

// Two valid copies can add up to more than one of the layout's numbers can hold.
pub data DoesNotFit { subject: Text, value: Int }

DoesNotFit is Shown {
  fn text(self) -> Text { "{@subject} would be {@value}, which its field can't hold" }
}

// `parts` has each section's bytes, which are joined once all their sizes are known.
type Writer { layout: read Layout, dictionary: read Dictionary, parts: List<List<u8>> }

// The dictionary is only edited to read the file back, which adds nothing to it.
pub fn write_document(layout: Layout, document: Document, edit dictionary: Dictionary) -> List<u8>
    fails DoesNotFit {
  file = encode(layout, document, dictionary)
  if not reads_back(layout, file, document, edit dictionary) {
    panic("the file that was built doesn't hold the merged records")
  }

  file
}

fn reads_back(layout: Layout, file: [u8], expected: Document, edit dictionary: Dictionary) -> Bool {
  reading = reader.read_document(layout, file, edit dictionary) catch _ { return false }
  for section, table in reading.document {
    if table.order != expected[section].order { return false }
    for column, cells in table.columns {
      expected_cells = expected[section].columns[column]
      if table.order.any(key => cells[key] != expected_cells[key]) { return false }
    }
  }

  reading.stray_bytes == 0
}

fn encode(layout: Layout, document: Document, dictionary: Dictionary) -> List<u8> fails DoesNotFit {
  var writer = Writer { layout, dictionary, parts: [] }
  for section, table in document {
    writer.parts.push(List.filled(table.order.size * layout.sections[section].shape.size, u8(0)))
  }

  for section, table in document {
    shape = layout.sections[section].shape
    for row, key in table.order {
      writer.put_magics(shape, section, row * shape.size)
      for column, field in shape.fields {
        writer.put_cell(field, table.columns[column][key], section, row * shape.size)
      }
    }
  }

  writer.join()
}

// `base` is where the record starts in its section.
fn Writer.put_cell(edit self, field: Field, cell: u64, section: Size, base: Size) {
  match field.kind {
    :number(slot, _) => slot.store(edit @parts[section][base..], cell)
    :bits(slot, shift, _) => {
      edit record = @parts[section][base..]
      bits = slot.load(record) | (cell << shift)
      slot.store(edit record, bits)
    }
    :string(storage, _) => @put_bytes(@dictionary.string(cell), section, base + storage.at)
    :union(tag_slot, at, cases) => {
      group = @dictionary.group(cell)
      case = cases[Int(group[0])]
      tag_slot.store(edit @parts[section][base..], case.tag)
      @put_record(case.shape, group[1..], section, base + at)
    }
  }
}

fn Writer.put_record(edit self, shape: Shape, cells: [u64], section: Size, base: Size) {
  @put_magics(shape, section, base)
  for index, field in shape.fields { @put_cell(field, cells[index], section, base) }
}

fn Writer.put_magics(edit self, shape: Shape, section: Size, base: Size) {
  for magic in shape.magics { @put_bytes(magic.bytes, section, base + magic.at) }
}

fn Writer.put_bytes(edit self, bytes: [u8], section: Size, at: Size) {
  @parts[section][at..at + bytes.size].copy_from(bytes)
}

// Joins the sections, and fills in what the header says about them.
fn Writer.join(self) -> List<u8> fails DoesNotFit {
  var file = List<u8>()
  for index, section in @layout.sections {
    start = file.size.round_up(section.alignment)
    file.grow_to(start, 0)
    file.extend(@parts[index])

    size = @parts[index].size
    if section.count is some(slot) {
      put_derived(slot, edit file, size / section.shape.size, "count", section.name)
    }

    if section.size is some(slot) { put_derived(slot, edit file, size, "size", section.name) }
    if section.offset is some(slot) { put_derived(slot, edit file, start, "offset", section.name) }
  }

  size = file.size
  if @layout.sections[0].role is :header(some(slot)) {
    put_derived(slot, edit file, size, "size", "file")
  }

  file
}

fn put_derived(slot: Slot, edit record: [u8], value: Size, measure: Str, name: Str)
    fails DoesNotFit {
  require slot.at + slot.width.size <= record.size

  // A count, a size or an offset is stored exactly, or refused because it's too large.
  claim fails == (value > slot.width.largest)
  claim if succeeds { slot.load(record) == value }

  if value > slot.width.largest {
    fail DoesNotFit { subject: "the {measure} of {name}", value }
  }

  slot.store(edit record, u64(value))
}
