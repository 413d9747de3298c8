// Turns a layout description into a Layout. README.md describes the language.
import ./layout {
  Addressing, Case, Encoding, Field, Format, Kind, Layout, Length, Link, Magic, Place, RecordSize,
  Section, Shape, Storage,
}
import ./outline { LayoutError, Line }
import ./slot { Endian, Slot, Width }

part record_parser

// What's known of the whole description before its records are read.
type Parser { endian: Endian, section_lines: [Line] }

pub fn parse(text: Str) -> Layout fails LayoutError {
  lines = outline.parse(text)
  [first, header_line, ..] = lines
    else fail LayoutError { line: 1, message: "a layout needs an `endian` line and then a header" }

  parser = Parser { endian: parse_endian(first), section_lines: lines[2..] }
  if header_line.words != ["header"] { fail header_line.error("expected `header \{`") }
  var header = parser.draft(header_line, allows_key: false)
  file_size = header.take_derived(:size, "file")

  var sections = List<Section>(), names: List<Text> = ["header", "file"]
  for line in lines[2..] {
    section = parser.section(line, edit header)
    if names.has(section.name) { fail line.error("the name `{section.name}` is taken") }
    if sections.last() is some(last) and last.count is none and last.size is none {
      fail line.error("`{last.name}` isn't last, so the header needs `size of {last.name}`")
    }

    names.push(section.name)
    sections.push(section)
  }

  sections.insert(0, Section { name: "header", role: :header(file_size), shape: header.finish() })
  Layout { sections }
}

fn parse_endian(line: Line) -> Endian {
  if line.words is ["endian", name]
      and line.block is none
      and Endian.from_name(name) is some(endian) {
    return endian
  }

  fail line.error("expected `endian little` or `endian big`")
}

fn Parser.section(self, line: Line, edit header: Draft) -> Section {
  if line.words is not ["table" | "pool", _, ..] {
    fail line.error("expected `table NAME \{` or `pool NAME`")
  }

  name = line.words[1]
  var options = copy line.words[2..]
  alignment = take_alignment(line, edit options)
  section = if line.words[0] == "pool" {
    pool(line, name, edit options)
  } else {
    Section { ..@table(line, name, edit options), count: header.take_derived(:count, name) }
  }

  if options.first() is some(word) { fail line.error("unexpected `{word}`") }
  size = header.take_derived(:size, name)
  if section.role is :table(_, _) and section.count is none and size is none {
    fail line.error("the header needs `count of {name}` or `size of {name}`")
  }

  Section { ..section, alignment, size, offset: header.take_derived(:offset, name) }
}

fn Parser.table(self, line: Line, name: Str, edit options: List<Text>) -> Section {
  draft = @draft(line, allows_key: true)
  key_column = draft.key_column else fail line.error("`{name}` needs a `key` field")
  Section {
    name,
    role: :table(key_column, take_option(edit options, "sorted")),
    shape: draft.finish(),
  }
}

fn pool(line: Line, name: Str, edit options: List<Text>) -> Section {
  if line.block is not none { fail line.error("this line can't have a block") }
  is_relative = take_option(edit options, "relative")
  is_shared = take_option(edit options, "shared")
  Section {
    name,
    role: :pool(is_relative, is_shared),
    shape: Shape { size: 1, fields: [], magics: [] },
  }
}

// `keyword` is "table" or "pool". The section may be declared later than the line that names it.
fn Parser.find_section(self, line: Line, keyword: Str, name: Str) -> Size {
  at = @section_lines.find_where(each => each.words is [a, b, ..] and a == keyword and b == name)
    else fail line.error("there's no {keyword} named `{name}`")
  at + 1  // The header comes first.
}

fn take_option(edit options: List<Text>, word: Str) -> Bool {
  options.remove(options.find(word) else return false)
  true
}

fn take_alignment(line: Line, edit options: List<Text>) -> Length {
  at = options.find("align") else return 1
  alignment = parse_size(line, options.get(at + 1) else fail line.error("`align` needs a number"))
  options.remove_range(at, at + 2)
  alignment
}

fn parse_size(line: Line, word: Str) -> Length {
  if parse_natural(word) is some(size) and 1 <= size <= layout.max_record_size { return Int(size) }
  fail line.error("expected a number from 1 to {layout.max_record_size}, but found `{word}`")
}

fn parse_natural(word: Str) -> u64? {
  if word.strip_prefix("0x") is some(digits) { digits.parse_digits_u64(16) } else { word.to_u64() }
}
