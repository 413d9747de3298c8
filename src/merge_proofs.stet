// Carries what's proved of each step over to the whole merge.
part of merge

spec fn is_from(
  copies: Copies,
  section: Int,
  original: [Table],
  ours: [Table],
  theirs: [Table],
) -> Bool {
  original.get(section) == copies.original
    and ours.get(section) == copies.ours
    and theirs.get(section) == copies.theirs
}

spec fn is_table_of(table: Table, merged: Merged, order: Order) -> Bool {
  table.order == order.keys
    and table.is_present == merged.is_kept
    and table.columns == merged.columns
}

// How an outcome is put together from the merged tables and their orders.
spec fn is_assembled(inputs: Inputs, tables: [Merged], orders: [Order], outcome: Outcome) -> Bool {
  inputs.are_well_formed()
    and is_well_formed(outcome.document, inputs.layout)
    and references.fits_layout(tables, inputs.layout)
    and orders.size == tables.size
    and (every section, table in tables {
      is_from(table.copies, section, inputs.original, inputs.ours, inputs.theirs)
        and identical(table.choices, inputs.choices[section])
        and is_table_of(outcome.document[section], table, orders[section])
    })
    and every section: Size {
      every topic: Topic {
        mentions(outcome.conflicts, section, topic) == is_raised(topic, section, tables, orders)
      }
    }
}

proof fn fields_are_merged(inputs: Inputs, tables: [Merged], orders: [Order], outcome: Outcome) {
  require is_assembled(inputs, tables, orders, outcome)

  claim inputs.has_merged_fields(outcome)

  prove every section, table in tables {
    every conflict in table.conflicts { mentions(outcome.conflicts, section, :record(conflict)) }
  }
}

proof fn targets_are_reported(inputs: Inputs, tables: [Merged], orders: [Order], outcome: Outcome) {
  require is_assembled(inputs, tables, orders, outcome)
  require every record: RecordId {
    if references.is_kept(record, tables) {
      references.is_settled(record, inputs.layout, inputs.dictionary, tables)
    }
  }

  claim inputs.reports_removed_targets(outcome)
}

proof fn references_stay_closed(
  inputs: Inputs,
  tables: [Merged],
  orders: [Order],
  outcome: Outcome,
) {
  spec layout = inputs.layout
  spec dictionary = inputs.dictionary

  require is_assembled(inputs, tables, orders, outcome), inputs.reports_removed_targets(outcome)

  claim if is_closed(inputs.ours, layout, dictionary)
      and is_closed(inputs.theirs, layout, dictionary) {
    is_closed(outcome.document, layout, dictionary)
  }

  // Each merged cell comes from a side, and that side has the records that it refers to.
  prove every record: RecordId {
    every column: Size {
      every target: RecordId {
        if has_link(outcome.document, record, column, target, layout, dictionary) {
          has_link(inputs.ours, record, column, target, layout, dictionary)
            or has_link(inputs.theirs, record, column, target, layout, dictionary)
        }
      }
    }
  }
}

proof fn notices_have_causes(inputs: Inputs, tables: [Merged], orders: [Order], outcome: Outcome) {
  require is_assembled(inputs, tables, orders, outcome)
  require every section, table in tables {
    every conflict in table.conflicts {
      conflict is not :reference(_, _, _)
        or references.is_real(conflict, section, inputs.layout, inputs.dictionary, tables)
    }
  }

  require every notice in outcome.conflicts {
    notice.section < tables.size
      and notice.choice == tables[notice.section].choices.answer(notice.topic)
  }

  claim every notice in outcome.conflicts { inputs.is_settled_as_named(notice) }
  claim every notice in outcome.conflicts { inputs.is_cause_of(notice, outcome.document) }
  claim every notice in outcome.conflicts { inputs.is_resolved(notice, outcome.document) }

  prove every notice in outcome.conflicts {
    is_raised(notice.topic, notice.section, tables, orders)
  }
}
