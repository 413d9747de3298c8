// Carries what's proved of each step over to the whole merge.
part of merge

spec fn is_from(
  copies: Copies,
  section: Int,
  original: [Table],
  ours: [Table],
  theirs: [Table],
) -> Bool {
  original.get(section) == copies.original
    and ours.get(section) == copies.ours
    and theirs.get(section) == copies.theirs
}

spec fn is_table_of(table: Table, merged: Merged, order: Order) -> Bool {
  table.order == order.keys
    and table.is_present == merged.is_kept
    and table.columns == merged.columns
}

// With no lines, each merged cell comes from a side, which has the records that it refers to.
proof fn sides_have_targets(inputs: Inputs, tables: [Merged]) {
  spec layout = inputs.layout
  spec dictionary = inputs.dictionary

  require inputs.are_well_formed(), references.fits_layout(tables, layout)
  require is_closed(inputs.ours, layout, dictionary), is_closed(inputs.theirs, layout, dictionary)
  require every section, table in tables {
    is_from(table.copies, section, inputs.original, inputs.ours, inputs.theirs)
  }

  claim if tables.all(table => table.choices.lines.is_empty()) {
    references.can_keep_targets(layout, dictionary, tables)
  }
}

// How an outcome is put together from the merged tables and their orders.
spec fn is_assembled(inputs: Inputs, tables: [Merged], orders: [Order], outcome: Outcome) -> Bool {
  inputs.are_well_formed()
    and is_well_formed(outcome.document, inputs.layout)
    and references.fits_layout(tables, inputs.layout)
    and orders.size == tables.size
    and (every section, table in tables {
      is_from(table.copies, section, inputs.original, inputs.ours, inputs.theirs)
        and identical(table.choices, inputs.choices[section])
        and is_table_of(outcome.document[section], table, orders[section])
    })
    and every section: Size {
      every conflict: Conflict {
        mentions(outcome.conflicts, section, conflict)
          == is_raised(conflict, section, tables, orders)
      }
    }
}

spec fn is_answered(tables: [Merged], outcome: Outcome) -> Bool {
  every notice in outcome.conflicts {
    notice.section < tables.size
      and notice.choice == tables[notice.section].choices.answer(notice.conflict)
  }
}

proof fn fields_are_merged(inputs: Inputs, tables: [Merged], orders: [Order], outcome: Outcome) {
  require is_assembled(inputs, tables, orders, outcome), is_answered(tables, outcome)
  require inputs.has_originals()

  claim inputs.has_merged_fields(outcome)
  claim inputs.keeps_unopposed_changes(outcome.document)

  prove every section, table in tables {
    every conflict in table.conflicts {
      mentions(outcome.conflicts, section, :over_record(conflict))
    }
  }

  prove every section, table in tables {
    every key: Key {
      every column in 0..table.columns.size {
        is_undone(outcome.conflicts, section, key, column)
          == records.is_undone(table.copies, table.choices, key, column)
      }
    }
  } by {
    undoing_is_listed(inputs, tables, orders, outcome, section, key, column)
  }
}

proof fn undoing_is_listed(
  inputs: Inputs,
  tables: [Merged],
  orders: [Order],
  outcome: Outcome,
  section: Size,
  key: Key,
  column: Size,
) {
  require is_assembled(inputs, tables, orders, outcome), is_answered(tables, outcome)
  require inputs.has_originals(), section < tables.size, column < tables[section].columns.size

  claim is_undone(outcome.conflicts, section, key, column)
    == records.is_undone(tables[section].copies, tables[section].choices, key, column)

  prove mentions(outcome.conflicts, section, :over_record(:clash(key, column)))
    == tables[section].conflicts.has(:clash(key, column))
}

proof fn targets_are_reported(inputs: Inputs, tables: [Merged], orders: [Order], outcome: Outcome) {
  require is_assembled(inputs, tables, orders, outcome)
  require every record: RecordId {
    if references.is_kept(record, tables) {
      references.is_searched(record, inputs.layout, inputs.dictionary, tables)
    }
  }

  claim inputs.reports_removed_targets(outcome)
}

proof fn references_stay_closed(
  inputs: Inputs,
  tables: [Merged],
  orders: [Order],
  outcome: Outcome,
) {
  spec layout = inputs.layout
  spec dictionary = inputs.dictionary

  require is_assembled(inputs, tables, orders, outcome), inputs.reports_removed_targets(outcome)

  claim if is_closed(inputs.original, layout, dictionary)
      and is_closed(inputs.ours, layout, dictionary)
      and is_closed(inputs.theirs, layout, dictionary) {
    is_closed(outcome.document, layout, dictionary)
  }

  // Each merged cell comes from one of the files, which has the records that it refers to.
  prove every record: RecordId {
    every column: Size {
      every target: RecordId {
        if has_link(outcome.document, record, column, target, layout, dictionary) {
          has_link(inputs.original, record, column, target, layout, dictionary)
            or has_link(inputs.ours, record, column, target, layout, dictionary)
            or has_link(inputs.theirs, record, column, target, layout, dictionary)
        }
      }
    }
  }
}

proof fn notices_have_causes(inputs: Inputs, tables: [Merged], orders: [Order], outcome: Outcome) {
  require is_assembled(inputs, tables, orders, outcome)
  require every section, table in tables {
    every conflict in table.conflicts {
      conflict is not :reference(_, _, _)
        or references.is_real(conflict, section, inputs.layout, inputs.dictionary, tables)
    }
  }

  require is_answered(tables, outcome), inputs.has_originals()

  claim every notice in outcome.conflicts { inputs.is_settled_as_named(notice) }
  claim every notice in outcome.conflicts { inputs.is_cause_of(notice, outcome.document) }
  claim every notice in outcome.conflicts { inputs.is_resolved(notice, outcome.document) }

  prove every notice in outcome.conflicts {
    is_raised(notice.conflict, notice.section, tables, orders)
  }
}
