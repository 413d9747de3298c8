// Damages a sample file from examples/, which uses most of the layout language.
import ./display { Display }
import ./choices
import ./document { Dictionary }
import ./layout_parser
import ./merge { merge_documents }
import ./reader { read_document }
import ./writer { write_document }

const description: [u8] = embed "../examples/equipment.layout"
const original: [u8] = embed "../examples/original.bin"
const bo: [u8] = embed "../examples/bo.bin"

test "a damaged copy is refused, or else whatever it changed is kept" (damage: List<(u16, u8)>) {
  var file = copy bo
  for (at, byte) in damage.first_items(3) { file[Int(at) % bo.size] = byte }

  layout = layout_parser.parse(description.utf8_lossy())
  var dictionary = Dictionary.new(layout.sections.size)
  before = read_document(layout, original, edit dictionary).document
  after = (read_document(layout, file, edit dictionary) catch _ { return }).document
  outcome = merge_documents(
    layout,
    dictionary,
    before,
    before,
    after,
    choices.none_for(layout.sections.size),
  )
  merged = write_document(layout, outcome.document, edit dictionary)
  result = read_document(layout, merged, edit dictionary).document

  display = Display { layout, dictionary }
  expect outcome.conflicts.is_empty() and display.document(result) == display.document(after)
}
