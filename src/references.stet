// Keeps every record that the merged records refer to, even if one side removed it.
import ./conflicts { RecordConflict }
import ./document { Dictionary, Key, RecordId, Table, nothing }
import ./groups
import ./layout { Field, Layout }
import ./records { Merged, value }

part references_proofs

// The merged records refer to `target`, but the user chose to remove it, or both sides did.
pub data StillNeeded { target: RecordId, referrer: RecordId, column: Size }

// Each merged cell comes from a file that has the records that it refers to. So a record is only
// missing if a side removed it, and then it can be taken from the other. But a cell that was chosen
// from the original may refer to a record that neither side has.
pub fn keep_referenced(layout: Layout, dictionary: Dictionary, edit tables: [Merged])
    fails StillNeeded {
  proved require fits_layout(tables, layout)
  proved require every table in tables { table.copies.theirs.is_listed() }

  claim every section, table in tables {
    table.copies == (old tables)[section].copies
      and identical(table.choices, (old tables)[section].choices)
  }

  claim if can_keep_targets(layout, dictionary, old tables) { succeeds }

  // Whenever a kept record refers to one that a side removed, that's kept too, and is a conflict.
  claim every record: RecordId {
    if succeeds and is_kept(record, tables) { is_searched(record, layout, dictionary, tables) }
  }

  // No other conflict is added.
  claim every section, table in tables {
    every conflict in table.conflicts {
      (old tables)[section].conflicts.has(conflict)
        or is_real(conflict, section, layout, dictionary, tables)
    }
  }

  var queue = kept_records(tables)
  linking_columns = layout.sections.map(section => columns_that_refer(section.shape.fields))

  // A record that's brought back joins the queue, since it may refer to other removed records.
  var next = 0
  while queue.get(next) is some(record) {
    // The queue has exactly the kept records.
    invariant lists_kept(queue, tables)

    // Those before `next` have been searched.
    invariant every done in queue[..next] { is_searched(done, layout, dictionary, tables) }

    next += 1
    spec before = tables
    keep_targets(
      record,
      linking_columns[record.section],
      layout,
      dictionary,
      edit tables,
      edit queue,
    )
    proof growth_is_transitive(tables, before, old tables, layout, dictionary)
    prove every done in queue[..next - 1] { is_searched(done, layout, dictionary, tables) } by {
      stays_searched(done, tables, before, layout, dictionary)
    }
  }
}

// The conflicts over one record are listed in this order. Records that only theirs has go by their
// rows, since a rekeyed one's Key says nothing of where it was.
fn kept_records(tables: [Merged]) -> List<RecordId> {
  proved require every table in tables { table.copies.theirs.is_listed() }

  claim lists_kept(result, tables)

  var records = List<RecordId>()
  for section, table in tables {
    invariant every record in records { is_kept(record, tables) }

    for key, is_in in table.is_kept {
      invariant every record: RecordId {
        if (record.section < section
              or (record.section == section
                and record.key < key
                and not table.copies.is_their_new(record.key)))
            and is_kept(record, tables) {
          records.has(record)
        }
      }

      if is_in and not table.copies.is_their_new(key) { records.push(RecordId { section, key }) }
    }

    spec others = records
    for row, key in table.copies.theirs.order {
      invariant others.is_prefix_of(records)
      invariant every done in table.copies.theirs.order[..row] {
        if table.copies.is_their_new(done) { records.has(RecordId { section, key: done }) }
      }

      if table.copies.is_their_new(key) { records.push(RecordId { section, key }) }
    }
  }

  records
}

fn columns_that_refer(fields: [Field]) -> List<Size> {
  claim has_every_link(result, fields)

  List.filled_by(fields.size, column => Size(column)).filter(column => can_refer(fields[column]))
}

// Keeps the removed records that one record refers to, and queues those that weren't kept yet.
fn keep_targets(
  record: RecordId,
  columns: [Size],
  layout: Layout,
  dictionary: Dictionary,
  edit tables: [Merged],
  edit queue: List<RecordId>,
) fails StillNeeded {
  proved require fits_layout(tables, layout)
    and lists_kept(queue, tables)
    and is_kept(record, tables)
  proved require has_every_link(columns, layout.sections[record.section].shape.fields)

  claim is_grown(tables, old tables, layout, dictionary)
  claim lists_kept(queue, tables) and (old queue).is_prefix_of(queue)
  claim if succeeds { is_searched(record, layout, dictionary, tables) }
  claim if can_keep_targets(layout, dictionary, old tables) { succeeds }

  for at, column in columns {
    // The tables only grow.
    invariant is_grown(tables, old tables, layout, dictionary)

    // The queue keeps up with them.
    invariant lists_kept(queue, tables) and (old queue).is_prefix_of(queue)

    // The fields before this one have been searched.
    invariant every done in columns[..at] {
      is_field_searched(record, done, layout, dictionary, tables)
    }

    field = layout.sections[record.section].shape.fields[column]
    cell = tables[record.section].columns[column][record.key]
    targets = removed_targets(field, cell, dictionary, tables)
    for index, target in targets {
      invariant is_grown(tables, old tables, layout, dictionary)
      invariant every done in columns[..at] {
        is_field_searched(record, done, layout, dictionary, tables)
      }

      invariant every other in targets[..index] { is_reported(record, column, other, tables) }

      if not tables[target.section].can_keep(target.key) {
        fail StillNeeded { target, referrer: record, column }
      }

      if not tables[target.section].is_kept[target.key] { queue.push(target) }
      tables[target.section].keep_for_reference(target.key, record, column)
    }
  }
}

// Returns the records that a cell refers to and that either side has removed, each once.
pub fn removed_targets(
  field: Field,
  cell: u64,
  dictionary: Dictionary,
  tables: [Merged],
) -> List<RecordId> {
  claim every target: RecordId {
    result.has(target)
      == (refers_to(field, cell, dictionary, target) and is_removed(target, tables))
  }

  var targets = List<RecordId>()
  add_removed_targets(field, cell, dictionary, tables, edit targets)
  if targets.size > 1 { Set.of(targets).into_list() } else { targets }
}

fn add_removed_targets(
  field: Field,
  cell: u64,
  dictionary: Dictionary,
  tables: [Merged],
  edit targets: List<RecordId>,
) {
  claim every target: RecordId {
    targets.has(target)
      == ((old targets).has(target)
        or (refers_to(field, cell, dictionary, target) and is_removed(target, tables)))
  }

  match field.kind {
    :number(_, _) | :bits(_, _, _) | :string(_, _) => {}
    :reference(link, _) => if cell != nothing and tables[link.target].copies.is_removed(Key(cell)) {
      targets.push(RecordId { section: link.target, key: Key(cell) })
    }
    :list(_, _, _) | :union(_, _, _) => {
      group = dictionary.group(cell)
      groups.walk(field, group, (at, inner) => {
        add_removed_targets(inner, group[at], dictionary, tables, edit targets)
      })
    }
  }
}

pub fn can_refer(field: Field) -> Bool {
  claim result == has_reference(field)

  match field.kind {
    :number(_, _) | :bits(_, _, _) | :string(_, _) => false
    :reference(_, _) => true
    :list(_, _, item) => item.fields.any(can_refer)
    :union(_, _, cases) => cases.any(case => case.shape.fields.any(can_refer))
  }
}

// Whether a cell holds a reference to `target`, at any depth of its lists and unions.
pub spec fn refers_to(field: Field, cell: u64, dictionary: Dictionary, target: RecordId) -> Bool {
  claim if result { has_reference(field) }

  group = dictionary.cells(cell)
  match field.kind {
    :number(_, _) | :bits(_, _, _) | :string(_, _) => false
    :reference(link, _) => cell != nothing and target.section == link.target and target.key == cell
    :list(_, _, item) => item.fields.size > 0 and any index in 0..group.size - 1 {
      refers_to(item.fields[index % item.fields.size], group[1 + index], dictionary, target)
    }
    :union(_, _, cases) => {
      if group.size == 0 or group[0] >= cases.size { return false }
      fields = cases[Int(group[0])].shape.fields
      fields.size > 0 and any index in 0..group.size - 1 {
        refers_to(fields[index % fields.size], group[1 + index], dictionary, target)
      }
    }
  }
}

pub spec fn fits_layout(tables: [Merged], layout: Layout) -> Bool {
  tables.size == layout.sections.size and every section, table in tables {
    table.columns.size == layout.sections[section].shape.fields.size
  }
}

pub spec fn is_kept(record: RecordId, tables: [Merged]) -> Bool {
  record.section < tables.size and tables[record.section].is_kept.get(record.key) == true
}

pub spec fn is_removed(record: RecordId, tables: [Merged]) -> Bool {
  record.section < tables.size and tables[record.section].copies.is_removed(record.key)
}

// Whether the merged value of a record's field refers to `target`.
pub spec fn is_link(
  record: RecordId,
  column: Size,
  target: RecordId,
  layout: Layout,
  dictionary: Dictionary,
  tables: [Merged],
) -> Bool {
  fits_layout(tables, layout)
    and record.section < tables.size
    and column < tables[record.section].columns.size
    and record.key < tables[record.section].is_kept.size
    and refers_to(
      layout.sections[record.section].shape.fields[column],
      tables[record.section].columns[column][record.key],
      dictionary,
      target,
    )
}

// Whether each removed record that a merged cell refers to can be kept after all.
pub spec fn can_keep_targets(layout: Layout, dictionary: Dictionary, tables: [Merged]) -> Bool {
  every record: RecordId {
    every column: Size {
      every target: RecordId {
        if is_link(record, column, target, layout, dictionary, tables)
            and is_in_a_copy(record, tables)
            and is_removed(target, tables) {
          tables[target.section].can_keep(target.key)
        }
      }
    }
  }
}

spec fn is_in_a_copy(record: RecordId, tables: [Merged]) -> Bool {
  tables.get(record.section) is some(table)
    and (table.copies.ours.has(record.key) or table.copies.theirs.has(record.key))
}

pub spec fn is_reported(
  record: RecordId,
  column: Size,
  target: RecordId,
  tables: [Merged],
) -> Bool {
  is_kept(target, tables)
    and tables[target.section].conflicts.has(:reference(target.key, record, column))
}

// Whether each removed record that a field refers to is kept, with a conflict that names the field.
spec fn is_field_searched(
  record: RecordId,
  column: Size,
  layout: Layout,
  dictionary: Dictionary,
  tables: [Merged],
) -> Bool {
  every target: RecordId {
    if is_link(record, column, target, layout, dictionary, tables) and is_removed(target, tables) {
      is_reported(record, column, target, tables)
    }
  }
}

pub spec fn is_searched(
  record: RecordId,
  layout: Layout,
  dictionary: Dictionary,
  tables: [Merged],
) -> Bool {
  every column: Size {
    is_field_searched(record, column, layout, dictionary, tables)
  }
}

// Whether a conflict is about a reference that the merged records do have.
pub spec fn is_real(
  conflict: RecordConflict,
  section: Size,
  layout: Layout,
  dictionary: Dictionary,
  tables: [Merged],
) -> Bool {
  conflict is :reference(key, record, column)
    and is_kept(record, tables)
    and is_link(record, column, RecordId { section, key }, layout, dictionary, tables)
}

pub spec fn has_record(document: [Table], record: RecordId) -> Bool {
  record.section < document.size and document[record.section].has(record.key)
}

// Whether a document has the record, and its field refers to `target`.
pub spec fn has_link(
  document: [Table],
  record: RecordId,
  column: Size,
  target: RecordId,
  layout: Layout,
  dictionary: Dictionary,
) -> Bool {
  record.section < document.size
    and record.section < layout.sections.size
    and column < layout.sections[record.section].shape.fields.size
    and value(document[record.section], record.key, column) is some(cell)
    and refers_to(layout.sections[record.section].shape.fields[column], cell, dictionary, target)
}

// Whether each of its references leads to one of its records.
pub spec fn is_closed(document: [Table], layout: Layout, dictionary: Dictionary) -> Bool {
  every record: RecordId {
    every column: Size {
      every target: RecordId {
        if has_link(document, record, column, target, layout, dictionary) {
          has_record(document, target)
        }
      }
    }
  }
}
