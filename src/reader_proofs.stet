// Why a document that has been read has all of the file's records, and no dangling reference.
part of reader

spec fn are_listed(indexes: [Index]) -> Bool {
  every index in indexes { lists_each_once(index.order, index.is_present) }
}

spec fn has_every_row(index: Index, span: Span, section: Section) -> Bool {
  section.role is not :table(_, _)
    or (section.shape.size > 0 and index.order.size == (span.end - span.start) / section.shape.size)
}

spec fn is_indexed(record: RecordId, indexes: [Index]) -> Bool {
  record.section < indexes.size and indexes[record.section].is_present.get(record.key) == true
}

// Whether a cell refers only to the file's own records, whatever is added to the dictionary later.
spec fn is_sound(field: Field, cell: u64, dictionary: Dictionary, indexes: [Index]) -> Bool {
  every later: Dictionary {
    every target: RecordId {
      if later.extends(dictionary) and refers_to(field, cell, later, target) {
        is_indexed(target, indexes)
      }
    }
  }
}

// The same, for the records with these keys.
spec fn are_sound(
  fields: [Field],
  columns: [List<u64>],
  keys: [Key],
  dictionary: Dictionary,
  indexes: [Index],
) -> Bool {
  columns.size == fields.size and every column, cells in columns {
    every key in keys {
      key < cells.size and is_sound(fields[column], cells[key], dictionary, indexes)
    }
  }
}

// The same, for the items of a group.
spec fn are_items_sound(
  fields: [Field],
  cells: [u64],
  dictionary: Dictionary,
  indexes: [Index],
) -> Bool {
  every at, cell in cells {
    fields.size > 0 and is_sound(fields[at % fields.size], cell, dictionary, indexes)
  }
}

proof fn sound_cells_are_closed(
  document: [Table],
  layout: Layout,
  dictionary: Dictionary,
  indexes: [Index],
) {
  require is_well_formed(document, layout), indexes.size == document.size
  require every section, table in document {
    table.is_present == indexes[section].is_present
      and are_sound(
        layout.sections[section].shape.fields,
        table.columns,
        table.order,
        dictionary,
        indexes,
      )
  }

  claim every later: Dictionary {
    if later.extends(dictionary) { is_closed(document, layout, later) }
  }
}
