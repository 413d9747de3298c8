type Record = (u64, u64)

// A table with two fields, that has the record with key 0 or else is empty.
fn table_of(record: Record?) -> Table {
  (first, second) = record else return Table { columns: [[], []] }
  Table { order: [0], is_present: [true], columns: [[first], [second]] }
}

fn merged(original: Record?, ours: Record?, theirs: Record?) -> (Record?, List<RecordConflict>) {
  merge =
    Merged(Copies { original: table_of(original), ours: table_of(ours), theirs: table_of(theirs) })
  record: Record? = if merge.is_kept[0] { (merge.columns[0][0], merge.columns[1][0]) } else { none }
  (record, merge.conflicts)
}

test merged {
  // Changes.
  (1, 1), (1, 1), (1, 1) => ((1, 1), [])
  (1, 1), (2, 1), (1, 3) => ((2, 3), [])
  (1, 1), (2, 1), (2, 3) => ((2, 3), [])
  (1, 1), (2, 1), (3, 3) => ((2, 3), [:clash(0, 0)])

  // Additions. A missing record isn't a record of zeros.
  none, (2, 2), none     => ((2, 2), [])
  none, none, (0, 0)     => ((0, 0), [])
  none, (2, 2), (2, 2)   => ((2, 2), [])
  none, (2, 0), (2, 3)   => ((2, 0), [:clash(0, 1)])

  // Removals.
  (1, 1), none, (1, 1)   => (none, [])
  (1, 1), (1, 1), none   => (none, [])
  (1, 1), none, none     => (none, [])
  (1, 1), none, (1, 3)   => ((1, 3), [:removal(0)])
  (1, 1), (2, 1), none   => ((2, 1), [:removal(0)])
}
