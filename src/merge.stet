// Merges three documents into one, and lists their conflicts.
import ./display { Display }
import ./document { Dictionary, Document, Table, is_well_formed }
import ./layout { Layout }
import ./order
import ./records { Copies, Merged }
import ./references
import ./report { Notice, Report }

pub data Outcome { document: Document, conflicts: List<Notice> }

pub fn merge_documents(
  layout: Layout,
  dictionary: Dictionary,
  take original: Document,
  take ours: Document,
  take theirs: Document,
) -> Outcome {
  proved require is_well_formed(ours, layout) and is_well_formed(theirs, layout)

  var tables = merge_tables(layout.sections.size, original, ours, theirs)
  references.keep_referenced(layout, dictionary, edit tables)
  var orders = List.filled_by(tables.size, i => order.of_section(layout, dictionary, i, tables[i]))
  conflicts = Report { display: Display { layout, dictionary }, tables }.notices(orders)

  var document = Document()
  for section, table in take tables { document.push(table.into_table(orders[section].keys.take())) }
  Outcome { document, conflicts }
}

fn merge_tables(
  count: Size,
  take original: Document,
  take ours: Document,
  take theirs: Document,
) -> List<Merged> {
  claim result.size == count
  claim every section, table in result {
    is_from(table.copies, section, old original, old ours, old theirs)
  }

  var tables = List<Merged>()
  for section in 0..count {
    invariant tables.size == section
    invariant section <= (old original).size
      and section <= (old ours).size
      and section <= (old theirs).size
    invariant original == (old original)[section..]
      and ours == (old ours)[section..]
      and theirs == (old theirs)[section..]
    invariant every done, table in tables {
      is_from(table.copies, done, old original, old ours, old theirs)
    }

    copies = Copies { original: original.remove(0), ours: ours.remove(0), theirs: theirs.remove(0) }
    tables.push(Merged(copies))
  }

  tables
}

spec fn is_from(
  copies: Copies,
  section: Int,
  original: [Table],
  ours: [Table],
  theirs: [Table],
) -> Bool {
  original.get(section) == copies.original
    and ours.get(section) == copies.ours
    and theirs.get(section) == copies.theirs
}
