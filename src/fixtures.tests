// Helpers that let a test write its layout and its files in a line or two.
import codec
import ./choices { Refusal }
import ./choices_parser
import ./display { Display }
import ./document { Dictionary }
import ./layout { Layout }
import ./layout_parser
import ./merge
import ./reader
import ./rekey
import ./writer

// Takes `;` for a line break, and `(` and `)` for braces.
pub fn layout_text(short: Str) -> Text {
  short.replace(";", "\n").replace("(", "\{\n").replace(")", "\n}\n")
}

pub fn short_layout(short: Str) -> Layout { layout_parser.parse(layout_text(short)) }

// The header refers to a table from inside a union, which is inside a list of up to `room` items.
pub fn nested_layout(room: Size, table_options: Str = "") -> Text {
  item = "tag of b: u8; b: union (0 no; 1 yes (c: u8 row of t))"
  header = "count of t: u8; count of a: u8; a: list[{room}] ({item})"
  "endian big; header ({header}) table t {table_options} (key id: text[1])"
}

// Takes words of hex digits, and words such as 'axe for ASCII.
pub fn hex(words: Str) -> List<u8> {
  words.words().list().flat_map(word => match word.strip_prefix("'") {
    some(text) => copy text.bytes
    none => codec.from_hex(word) else panic("{word} isn't hex")
  })
}

// Returns what the file holds, or why it's refused.
pub fn shown(short: Str, file: [u8]) -> Text {
  layout = short_layout(short)
  var dictionary = Dictionary.new(layout.sections.size)
  reading = reader.read_document(layout, file, edit dictionary) catch e { return e.message }
  Display { layout, dictionary }.document(reading.document)
}

// Takes three files in hex, and any choices. Returns the merged file, and a line for each conflict.
pub fn merged(
  short: Str,
  original: Str,
  ours: Str,
  theirs: Str,
  choices: Str = "",
) -> (List<u8>, List<Text>) {
  layout = short_layout(short)
  var dictionary = Dictionary.new(layout.sections.size)
  first = reader.read_document(layout, hex(original), edit dictionary).document
  second = reader.read_document(layout, hex(ours), edit dictionary).document
  third = reader.read_document(layout, hex(theirs), edit dictionary).document
  chosen = choices_parser.parse(choices, layout, edit dictionary)
  rekeyed = rekey.apply(layout, chosen, first, second, third, edit dictionary)
  outcome = merge.merge_documents(layout, dictionary, first, second, rekeyed, chosen)
  lines = outcome.conflicts.map(notice => notice.line)
  (writer.write_document(layout, outcome.document, edit dictionary), lines)
}

// Returns the line of the choices that a merge refuses, and the reason.
pub fn refusal(short: Str, files: [Str; 3], choices: Str) -> Text {
  _ = merged(short, files[0], files[1], files[2], choices) catch Refusal(e) {
    return "{e.line}: {e.reason}"
  }

  "it's accepted"
}

// What a conflict's line is about, without its values.
pub fn subject(line: Str) -> Text {
  (name, rest) = line.cut(':')
  (_, some(objection)) = (rest else "").cut_text(" removed it, but ") else return name
  if objection.contains(" changed ") { "{name} changed" } else { "{name} {objection.cut(' ').0}" }
}
