// Puts records and their values into words.
import codec
import printf
import ./document { Dictionary, Document, Key, nothing }
import ./layout { Field, Format, Layout }
import ./slot { Width }

pub data Display { layout: read Layout, dictionary: read Dictionary }

// Has a line for each record.
pub fn Display.document(self, document: Document) -> Text {
  var text = ""
  for section, table in document {
    fields = @layout.sections[section].shape.fields
    for key in table.order {
      cells = table.columns.map(column => column[key])
      text.add("{@record_name(section, key)} {@record(fields, cells)}\n")
    }
  }

  text
}

// As in `items[7]`, where 7 is the value of the record's key field.
pub fn Display.record_name(self, section: Size, key: Key) -> Text {
  described = @layout.sections[section]
  if described.role is :table(_, _) {
    "{described.name}[{@key(section, key)}]"
  } else {
    described.name
  }
}

pub fn Display.key(self, section: Size, key: Key) -> Text {
  field = @layout.sections[section].key_field() else panic("a table has a key")
  @value(field, @dictionary.key_cell(section, key))
}

// As in `items[7].price`.
pub fn Display.field_path(self, section: Size, key: Key, column: Size) -> Text {
  "{@record_name(section, key)}.{@layout.sections[section].shape.fields[column].name}"
}

pub fn Display.value(self, field: Field, cell: u64) -> Text {
  match field.kind {
    :number(slot, format) => number(cell, slot.width, format)
    :bits(_, _, _) => "{cell}"
    :reference(_, _) | :string(_, _) if cell == nothing => "none"
    :reference(link, _) => @record_name(link.target, Key(cell))
    :string(_, :text) => quoted(@dictionary.string(cell))
    :string(_, :bytes) => "<{codec.hex(@dictionary.string(cell))}>"
    :list(_, _, item) => {
      group = @dictionary.group(cell)
      items = List.filled_by(
        Int(group[0]),
        i => @record(item.fields, group[1..].chunk(i, item.fields.size)),
      )
      "[{items.join(", ")}]"
    }
    :union(_, _, cases) => {
      group = @dictionary.group(cell)
      case = cases[Int(group[0])]
      if group.size == 1 {
        case.name
      } else {
        "{case.name} {@record(case.shape.fields, group[1..])}"
      }
    }
  }
}

fn Display.record(self, fields: [Field], cells: [u64]) -> Text {
  parts = List.filled_by(fields.size, i => "{fields[i].name}: {@value(fields[i], cells[i])}")
  "\{{parts.join(", ")}}"
}

fn number(bits: u64, width: Width, format: Format) -> Text {
  match format {
    :unsigned => "{bits}"
    :signed => "{width.signed(bits)}"
    :float if width is :four => float("{F32.from_bits(u32(bits))}", bits)
    :float => float("{F64.from_bits(bits)}", bits)
  }
}

// Floats are compared by their bits, so two that differ mustn't look the same.
fn float(text: Str, bits: u64) -> Text {
  if text == "NaN" { return "NaN(0x{bits.hex(1)})" }
  if text == "0" and bits != 0 { "-0" } else { text }
}

// A text's encoding is unknown. One that isn't printable UTF-8 is shown with escapes.
fn quoted(bytes: [u8]) -> Text {
  text = match bytes.utf8() {
    some(text) if printf.replace_control_chars(text) == text =>
      text.replace("\\", "\\\\").replace("\"", "\\\"")
    else => codec.escape_bytes(bytes)
  }

  "\"{text}\""
}
