// Why new keys leave no reference dangling.
part of rekey

// As `is_rekeyed`, whatever is added to the dictionary later.
spec fn stays_rekeyed(
  field: Field,
  before: u64,
  after: u64,
  choices: [Choices],
  dictionary: Dictionary,
) -> Bool {
  every later: Dictionary {
    if later.extends(dictionary) { is_rekeyed(field, before, after, choices, later) }
  }
}

// Whether a group has the same count or case as before, and its first `done` values are rekeyed.
spec fn are_rekeyed(
  field: Field,
  before: [u64],
  after: [u64],
  done: Int,
  choices: [Choices],
  dictionary: Dictionary,
) -> Bool {
  if not (0 <= done < before.size and after.size == before.size and after[0] == before[0]) {
    return false
  }

  fields = match field.kind {
    :list(_, _, item) => item.fields[..]
    :union(_, _, cases) if before[0] < cases.size => cases[Int(before[0])].shape.fields[..]
    else => return false
  }

  every index in 0..done {
    fields.size > 0
      and stays_rekeyed(
        fields[index % fields.size],
        before[1 + index],
        after[1 + index],
        choices,
        dictionary,
      )
  }
}

// Whether the cell referred to the record that's now `target`.
spec fn referred_to(
  field: Field,
  cell: u64,
  dictionary: Dictionary,
  target: RecordId,
  choices: [Choices],
) -> Bool {
  any source: RecordId {
    refers_to(field, cell, dictionary, source)
      and source.section == target.section
      and source.section < choices.size
      and choices[source.section].new_key(source.key) == target.key
  }
}

proof fn targets_have_sources(
  field: Field,
  before: u64,
  after: u64,
  choices: [Choices],
  dictionary: Dictionary,
  target: RecordId,
) {
  claim if is_rekeyed(field, before, after, choices, dictionary)
      and refers_to(field, after, dictionary, target) {
    referred_to(field, before, dictionary, target, choices)
  }

  if not is_rekeyed(field, before, after, choices, dictionary) { return }
  (was, now) = (dictionary.cells(before), dictionary.cells(after))
  match field.kind {
    :number(_, _) | :bits(_, _, _) | :string(_, _) => {}
    :reference(link, _) => if before != nothing {
      prove refers_to(field, before, dictionary, RecordId {
        section: link.target,
        key: Key(before),
      })
    }
    :list(_, _, item) => {
      fields = item.fields
      prove every index in 0..was.size - 1 {
        if refers_to(fields[index % fields.size], now[1 + index], dictionary, target) {
          referred_to(field, before, dictionary, target, choices)
        }
      } by {
        targets_have_sources(
          fields[index % fields.size],
          was[1 + index],
          now[1 + index],
          choices,
          dictionary,
          target,
        )
      }
    }
    :union(_, _, cases) => {
      fields = cases[Int(was[0])].shape.fields
      prove every index in 0..was.size - 1 {
        if refers_to(fields[index % fields.size], now[1 + index], dictionary, target) {
          referred_to(field, before, dictionary, target, choices)
        }
      } by {
        targets_have_sources(
          fields[index % fields.size],
          was[1 + index],
          now[1 + index],
          choices,
          dictionary,
          target,
        )
      }
    }
  }
}

proof fn stays_closed(
  after: [Table],
  before: [Table],
  layout: Layout,
  choices: [Choices],
  dictionary: Dictionary,
) {
  require is_well_formed(before, layout), is_well_formed(after, layout)
  require every section, table in after {
    is_rekeyed_table(table, before[section], section, layout, choices, dictionary)
  }

  claim if is_closed(before, layout, dictionary) { is_closed(after, layout, dictionary) }

  prove every record: RecordId {
    every column: Size {
      every target: RecordId {
        if is_closed(before, layout, dictionary)
            and has_link(after, record, column, target, layout, dictionary) {
          has_record(after, target)
        }
      }
    }
  } by {
    link_has_target(after, before, layout, choices, dictionary, record, column, target)
  }
}

proof fn link_has_target(
  after: [Table],
  before: [Table],
  layout: Layout,
  choices: [Choices],
  dictionary: Dictionary,
  record: RecordId,
  column: Size,
  target: RecordId,
) {
  require is_well_formed(before, layout), is_well_formed(after, layout)
  require every section, table in after {
    is_rekeyed_table(table, before[section], section, layout, choices, dictionary)
  }

  claim if is_closed(before, layout, dictionary)
      and has_link(after, record, column, target, layout, dictionary) {
    has_record(after, target)
  }

  if not (is_closed(before, layout, dictionary)
      and has_link(after, record, column, target, layout, dictionary)) {
    return
  }

  field = layout.sections[record.section].shape.fields[column]
  row = after[record.section].order.find(record.key) else return
  key = before[record.section].order[row]
  was = before[record.section].columns[column][key]
  now = after[record.section].columns[column][record.key]
  prove is_rekeyed(field, was, now, choices, dictionary)
  targets_have_sources(field, was, now, choices, dictionary, target)
  prove every source: RecordId {
    if refers_to(field, was, dictionary, source) {
      has_link(
        before,
        RecordId { section: record.section, key },
        column,
        source,
        layout,
        dictionary,
      ) and has_record(before, source)
    }
  }
}
