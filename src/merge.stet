// Merges three documents into one, and lists their conflicts.
import ./display { Display }
import ./document { Dictionary, Document }
import ./layout { Layout }
import ./order
import ./records { Copies, Merged }
import ./references
import ./report { Report }

pub data Outcome { document: Document, conflicts: List<Text> }

pub fn merge_documents(
  layout: Layout,
  dictionary: Dictionary,
  take original: Document,
  take ours: Document,
  take theirs: Document,
) -> Outcome {
  var tables = List.filled_by(layout.sections.size, _ => Merged(Copies {
    original: original.remove(0),
    ours: ours.remove(0),
    theirs: theirs.remove(0),
  }))

  references.keep_referenced(layout, dictionary, edit tables)
  var orders = List.filled_by(tables.size, i => order.of_section(layout, dictionary, i, tables[i]))
  conflicts = Report { display: Display { layout, dictionary }, tables }.lines(orders)

  var document = Document()
  for section, table in take tables { document.push(table.into_table(orders[section].keys.take())) }
  Outcome { document, conflicts }
}
