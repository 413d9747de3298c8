// Merges three documents into one, and lists their conflicts.
import ./choice_checks { check_needed, check_originals, check_removals }
import ./choices { Choice, Choices, Refusal }
import ./conflicts { Conflict }
import ./display { Display }
import ./document { Dictionary, Document, Key, RecordId, Table, is_well_formed }
import ./layout { Layout }
import ./order { Order }
import ./records { Copies, Merged, value }
import ./references { StillNeeded, has_link, has_record, is_closed }
import ./report { Notice, Report, is_raised, mentions }

part merge_rules, merge_proofs

pub data Outcome { document: Document, conflicts: List<Notice> }

pub fn Outcome.is_settled(self) -> Bool { @conflicts.all(notice => notice.choice is not none) }

// `choices` has an item for each section.
pub fn merge_documents(
  layout: Layout,
  dictionary: Dictionary,
  take original: Document,
  take ours: Document,
  take theirs: Document,
  choices: [Choices],
) -> Outcome fails Refusal {
  spec inputs = Inputs {
    layout,
    dictionary,
    original: old original,
    ours: old ours,
    theirs: old theirs,
    choices,
  }

  proved require inputs.are_well_formed()
  proved require is_closed(original, layout, dictionary)
  proved require is_closed(ours, layout, dictionary) and is_closed(theirs, layout, dictionary)

  // Only a line of the choices can be refused.
  claim if choices.all(each => each.lines.is_empty()) { succeeds }

  claim if succeeds { is_well_formed(result.document, layout) }
  claim if succeeds { inputs.has_merged_fields(result) }
  claim if succeeds { inputs.keeps_unopposed_changes(result.document) }
  claim if succeeds { inputs.has_merged_orders(result) }
  claim if succeeds { inputs.reports_removed_targets(result) }
  claim if succeeds {
    every notice in result.conflicts { inputs.is_cause_of(notice, result.document) }
  }

  claim if succeeds {
    every notice in result.conflicts { inputs.is_settled_as_named(notice) }
  }

  claim if succeeds {
    every notice in result.conflicts { inputs.is_resolved(notice, result.document) }
  }

  // A record is left out if `remove` was chosen, which is only accepted if one side removed it.
  claim if succeeds { inputs.obeys_removals(result.document) }

  // `original` is never accepted for an order, or for a record that both added.
  claim if succeeds { inputs.has_originals() }

  // A merge never leaves a reference dangling.
  claim if succeeds { is_closed(result.document, layout, dictionary) }

  var tables = merge_tables(original, ours, theirs, choices)
  for table in tables {
    check_removals(table.choices, table.copies)
    check_originals(table.choices, table.copies)
  }

  proof sides_have_targets(inputs, tables)
  display = Display { layout, dictionary }
  references.keep_referenced(layout, dictionary, edit tables) catch e {
    fail refusal_for(e, choices, display)
  }

  orders = List.filled_by(tables.size, i => order.of_section(layout, dictionary, i, tables[i]))
  conflicts = Report { display, tables }.notices(orders)
  check_needed(choices, conflicts)

  spec merged = tables
  spec all_orders = orders
  outcome = Outcome { document: into_document(tables, orders), conflicts }
  proof fields_are_merged(inputs, merged, all_orders, outcome)
  proof targets_are_reported(inputs, merged, all_orders, outcome)
  proof references_stay_closed(inputs, merged, all_orders, outcome)
  proof notices_have_causes(inputs, merged, all_orders, outcome)
  outcome
}

// Blames the line that would leave a reference dangling.
fn refusal_for(needed: StillNeeded, choices: [Choices], display: Display) -> Refusal {
  StillNeeded { target, referrer, column } = needed
  field = display.field_path(referrer.section, referrer.key, column)
  if choices[target.section].removes(target.key) {
    line = choices[target.section].lines[:record(target.key)]
    return line.refusal("it can't be removed, since {field} refers to it")
  }

  line = choices[referrer.section].line_for(:over_record(:clash(referrer.key, column)))
    else panic("only an original value can refer to a record that both removed")
  name = display.record_name(target.section, target.key)
  line.refusal("the original value of {field} refers to {name}, which both sides removed")
}

fn into_document(take tables: List<Merged>, take orders: List<Order>) -> Document {
  claim result.size == (old tables).size
  claim every section, table in result {
    is_table_of(table, (old tables)[section], (old orders)[section])
  }

  var document = Document()
  for section, table in take tables { document.push(table.into_table(orders[section].keys.take())) }

  document
}

fn merge_tables(
  take original: Document,
  take ours: Document,
  take theirs: Document,
  choices: [Choices],
) -> List<Merged> {
  claim result.size == choices.size
  claim every section, table in result { identical(table.choices, choices[section]) }
  claim every table in result {
    every conflict in table.conflicts { conflict is not :reference(_, _, _) }
  }

  claim every section, table in result {
    is_from(table.copies, section, old original, old ours, old theirs)
  }

  var tables = List<Merged>()
  for section in 0..choices.size {
    invariant original == (old original)[section..]
      and ours == (old ours)[section..]
      and theirs == (old theirs)[section..]
    invariant every done, table in tables {
      is_from(table.copies, done, old original, old ours, old theirs)
    }

    copies = Copies { original: original.remove(0), ours: ours.remove(0), theirs: theirs.remove(0) }
    tables.push(Merged(copies, choices[section]))
  }

  tables
}
