// Keeps every record that the merged records refer to, even if one side removed it.
import ./document { Dictionary, Key, nothing }
import ./layout { Field, Layout }
import ./records { Merged, RecordId }

// Each merged cell comes from a side that has the records that it refers to. So a record is only
// missing if the other side removed it, and then it can be taken from the first.
pub fn keep_referenced(layout: Layout, dictionary: Dictionary, edit tables: [Merged]) {
  claim every section, table in tables { table.copies == (old tables)[section].copies }

  var queue = List<RecordId>()
  for section, table in tables {
    for key, is_kept in table.is_kept {
      if is_kept { queue.push(RecordId { section, key }) }
    }
  }

  linking_columns = layout.sections.map(section => {
    fields = section.shape.fields
    List.filled_by(fields.size, column => Size(column)).filter(column => can_refer(fields[column]))
  })

  // A record that's brought back joins the queue, since it may refer to other removed records.
  var next = 0
  while queue.get(next) is some(record) {
    next += 1
    for column in linking_columns[record.section] {
      field = layout.sections[record.section].shape.fields[column]
      cell = tables[record.section].columns[column][record.key]
      for target in removed_targets(field, cell, dictionary, tables) {
        if not tables[target.section].is_kept[target.key] { queue.push(target) }
        tables[target.section].keep_for_reference(target.key, record, column)
      }
    }
  }
}

// Returns the records that a cell refers to and that one side has removed, each once.
pub fn removed_targets(
  field: Field,
  cell: u64,
  dictionary: Dictionary,
  tables: [Merged],
) -> List<RecordId> {
  var targets = List<RecordId>()
  add_removed_targets(field, cell, dictionary, tables, edit targets)
  if targets.size > 1 { Set.of(targets).into_list() } else { targets }
}

fn add_removed_targets(
  field: Field,
  cell: u64,
  dictionary: Dictionary,
  tables: [Merged],
  edit targets: List<RecordId>,
) {
  fields = match field.kind {
    :number(_, _) | :bits(_, _, _) | :string(_, _) => return
    :reference(link, _) => {
      if cell != nothing and tables[link.target].copies.is_removed_by_one(Key(cell)) {
        targets.push(RecordId { section: link.target, key: Key(cell) })
      }

      return
    }
    :list(_, item) => item.fields[..]
    :union(_, _, cases) => cases[Int(dictionary.group(cell)[0])].shape.fields[..]
  }

  for index, inner in dictionary.group(cell)[1..] {
    add_removed_targets(fields[index % fields.size], inner, dictionary, tables, edit targets)
  }
}

fn can_refer(field: Field) -> Bool {
  match field.kind {
    :number(_, _) | :bits(_, _, _) | :string(_, _) => false
    :reference(_, _) => true
    :list(_, item) => item.fields.any(can_refer)
    :union(_, _, cases) => cases.any(case => case.shape.fields.any(can_refer))
  }
}
