// Why the search in references.stet misses no reference.
part of references

pub spec fn has_reference(field: Field) -> Bool {
  match field.kind {
    :number(_, _) | :bits(_, _, _) | :string(_, _) => false
    :reference(_, _) => true
    :list(_, _, item) => any inner in item.fields { has_reference(inner) }
    :union(_, _, cases) => any case in cases {
      any inner in case.shape.fields { has_reference(inner) }
    }
  }
}

spec fn has_every_link(columns: [Size], fields: [Field]) -> Bool {
  (every column in columns { column < fields.size })
    and every column, field in fields { columns.has(column) or not has_reference(field) }
}

spec fn lists_kept(queue: [RecordId], tables: [Merged]) -> Bool {
  every record: RecordId { queue.has(record) == is_kept(record, tables) }
}

// Records and conflicts have only been added, and each new conflict is real.
spec fn is_grown(
  tables: [Merged],
  before: [Merged],
  layout: Layout,
  dictionary: Dictionary,
) -> Bool {
  tables.size == before.size and every section, table in tables {
    earlier = before[section]
    table.copies == earlier.copies
      and identical(table.choices, earlier.choices)
      and table.columns == earlier.columns
      and (every key, is_in in earlier.is_kept {
        if is_in { table.is_kept.get(key) == true }
      })
      and (every conflict in earlier.conflicts { table.conflicts.has(conflict) })
      and every conflict in table.conflicts {
        earlier.conflicts.has(conflict) or is_real(conflict, section, layout, dictionary, tables)
      }
  }
}

proof fn growth_is_transitive(
  c: [Merged],
  b: [Merged],
  a: [Merged],
  layout: Layout,
  dictionary: Dictionary,
) {
  require is_grown(c, b, layout, dictionary), is_grown(b, a, layout, dictionary)

  claim is_grown(c, a, layout, dictionary)
}

proof fn stays_searched(
  record: RecordId,
  tables: [Merged],
  before: [Merged],
  layout: Layout,
  dictionary: Dictionary,
) {
  require is_grown(tables, before, layout, dictionary),
    is_searched(record, layout, dictionary, before)

  claim is_searched(record, layout, dictionary, tables)
}
