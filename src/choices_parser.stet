// Reads a file of lines such as `items[11].price: theirs`. README.md describes them.
import codec
import ./choices { Choice, Choices, Line, Refusal, Subject }
import ./display { Display }
import ./document { Dictionary, Key }
import ./layout { Encoding, Layout, Storage }

// `columns` has each section's fields by name, since an array can make very many.
type Parser { layout: read Layout, columns: List<Map<Text, Size>> }

type Mistake { reason: Text }

// Returns the choices for each section. Each key that they name is added to the dictionary, whether
// or not a file has it.
pub fn parse(file: [u8], layout: Layout, edit dictionary: Dictionary) -> List<Choices>
    fails Refusal {
  claim if succeeds { result.size == layout.sections.size }
  claim dictionary.extends(old dictionary)

  parser = Parser { layout, columns: layout.sections.map(columns_by_name) }
  var all = choices.none_for(layout.sections.size), number = 0
  for source in (file.strip_prefix("\u{feff}") else file).split('\n') {
    number += 1
    bytes = source.trim()
    if bytes.is_empty() or bytes.starts_with("#") { continue }
    (section, subject, choice) = parser.line(bytes, edit dictionary) catch e {
      fail Refusal { line: number, reason: e.reason }
    }

    line = Line { number, choice }
    if all[section].lines.put(subject, line) is some(earlier) {
      fail line.refusal("line {earlier.number} has the same name")
    }
  }

  all
}

fn columns_by_name(section: layout.Section) -> Map<Text, Size> {
  var columns = Map<Text, Size>()
  for column, field in section.shape.fields { columns[field.name] = column }
  columns
}

fn Parser.line(self, bytes: [u8], edit dictionary: Dictionary) -> (Size, Subject, Choice)
    fails Mistake {
  text = bytes.utf8() else fail Mistake { reason: "the line isn't UTF-8" }
  section = @layout.sections.find_where(each => is_named_in(text, each)) else fail Mistake {
    reason: "expected `NAME: CHOICE`, starting with `header` or a table's name",
  }

  described = @layout.sections[section]
  var rest = text[described.name.size..], record: Key? = none
  if described.role is :header(_) {
    record = 0
  } else if rest.strip_prefix("[") is some(inside) {
    size = key_size(inside)
    rest = inside[size..].strip_prefix("]")
      else fail Mistake { reason: "expected `]` after the key" }
    record = @key(section, inside[..size], edit dictionary)
  }

  if record is some(key) and rest.strip_prefix(".") is some(after_dot) {
    (name, some(word)) = after_dot.cut_last(':') else fail no_colon()
    column = @columns[section].get(name)
      else fail Mistake { reason: "{described.name} has no field `{name}`" }
    return (section, :field(key, column), parse_choice(word.trim()))
  }

  word = (rest.strip_prefix(":") else fail no_colon()).trim()
  key = record else return (section, :order, parse_choice(word))
  if described.role is :table(_, _) and word.strip_prefix("rekey ") is some(new_key) {
    return (section, :record(key), :rekey(@key(section, new_key.trim(), edit dictionary)))
  }

  (section, :record(key), parse_choice(word))
}

fn is_named_in(line: Str, section: layout.Section) -> Bool {
  section.role is not :pool(_, _)
    and line.strip_prefix(section.name) is some(rest)
    and rest.get(0) is some('[' | '.' | ':')
}

fn no_colon() -> Mistake {
  Mistake { reason: "expected `:` and a choice after the name" }
}

fn parse_choice(word: Str) -> Choice fails Mistake {
  match word {
    "ours" => :ours
    "theirs" => :theirs
    "original" => :original
    "keep" => :keep
    "remove" => :remove
    _ if word.starts_with("rekey ") => fail Mistake {
      reason: "`rekey` is only for a table's record",
    }
    else => fail Mistake {
      reason: "expected `ours`, `theirs`, `original`, `keep`, `remove` or `rekey KEY`, but found `{word}`",
    }
  }
}

// Returns where the first `]` outside quotes is, or else the end.
fn key_size(text: Str) -> Size {
  var is_quoted = false, is_escaped = false
  for at, byte in text.bytes {
    if byte == ']' and not is_quoted { return at }
    if byte == '"' and not is_escaped { is_quoted = not is_quoted }
    is_escaped = byte == '\\' and not is_escaped
  }

  text.size
}

fn Parser.key(self, section: Size, text: Str, edit dictionary: Dictionary) -> Key fails Mistake {
  described = @layout.sections[section]
  field = described.key_field() else panic("a table has a key")
  cell: u64? = match field.kind {
    :number(slot, _) => number_bits(text).map(bits => bits & slot.width.largest)
    :string(storage, encoding) => {
      spelled = if encoding is :text { unquoted(text) } else { bracketed_hex(text) }
      if spelled is some(bytes) and can_hold(storage, encoding, bytes) {
        dictionary.add_string(bytes)
      } else {
        none
      }
    }
    else => panic("a key is a number or a string")
  }

  // Printing it again refuses a number that's out of range, and any second spelling of a key.
  if cell is some(value) and Display { layout: @layout, dictionary }.value(field, value) == text {
    return dictionary.add_key(section, value)
  }

  fail Mistake {
    reason: "`{text}` isn't a key that {described.name} can hold, spelled as `show` prints it",
  }
}

// Whether a string would be read back as it was written. The writer checks that a pool has room.
fn can_hold(storage: Storage, encoding: Encoding, bytes: [u8]) -> Bool {
  match storage {
    :fixed(_, capacity) if encoding is :bytes => bytes.size == capacity
    :fixed(_, capacity) => bytes.size <= capacity and not bytes.has(0)
    :counted(:in_record(_, capacity), _) if bytes.size > capacity => false
    :counted(_, count) | :terminated(_, count) => bytes.size <= count.width.largest
    :up_to_zero(_) => not bytes.has(0)
  }
}

fn number_bits(text: Str) -> u64? { text.to_u64() else u64.wrap(try text.to_int()) }

fn bracketed_hex(text: Str) -> List<u8>? {
  codec.from_hex(try (try text.strip_prefix("<")).strip_suffix(">"))
}

fn unquoted(text: Str) -> List<u8>? {
  var rest = try (try text.bytes.strip_prefix("\"")).strip_suffix("\""), bytes = List<u8>()
  while not rest.is_empty() {
    (byte, size): (u8, Size) = match rest {
      ['\\', 'x', _, _, ..] => ((try codec.from_hex(rest[2..4]))[0], 4)
      ['\\', 't', ..] => ('\t', 2)
      ['\\', 'n', ..] => ('\n', 2)
      ['\\', 'r', ..] => ('\r', 2)
      ['\\', escaped, ..] => (escaped, 2)
      else => (rest[0], 1)
    }

    bytes.push(byte)
    rest = rest[size..]
  }

  bytes
}
