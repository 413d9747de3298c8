// Reads the lines of a record: its fields, its padding, and its counts and offsets.
part of layout_parser

table NumberType | width: Width | format: Format {
  u8             | :one         | :unsigned
  u16            | :two         | :unsigned
  u32            | :four        | :unsigned
  u64            | :eight       | :unsigned
  i8             | :one         | :signed
  i16            | :two         | :signed
  i32            | :four        | :signed
  i64            | :eight       | :signed
  f32            | :four        | :float
  f64            | :eight       | :float
}

// A line such as `count of items: u16`, whose number describes something else and is rebuilt.
type Derived { measure: Measure, subject: Text, slot: Slot, line: Int }
type Measure = count | offset | size | tag

// A field's tag, count or offset may come after it, so some kinds are completed at the record's
// end.
type DraftField { name: Text, kind: DraftKind, line: Int }

type DraftKind =
  | ready(Kind)
  | reference(Slot, DraftLink, Addressing)
  | string_in_record(at: Size, capacity: Length, Encoding)
  | string_in_pool(DraftLink, PooledType)
  | list(DraftPlace, Shape)
  | union(at: Size, cases: List<Case>)

type DraftPlace = in_record(at: Size, capacity: Length) | in_pool(DraftLink)

// A Link, before its slot is known.
type DraftLink { target: Size, null: Text? }

// The types of a string in a pool, which differ in how its end is found.
table PooledType  | encoding: Encoding {
  text            | :text
  terminated_text | :text
  bytes           | :bytes
}

// A record, as far as its lines have been read.
type Draft {
  size: RecordSize = 0,
  fields: List<DraftField> = [],
  names: Set<Text> = Set(),
  magics: List<Magic> = [],
  derived: List<Derived> = [],
  key_column: Size? = none,
}

// Reads the block that `opener` opens, as the lines of a record.
fn Parser.draft(self, opener: Line, allows_key: Bool) -> Draft fails LayoutError {
  var draft = Draft {}
  for line in opener.inner_lines() {
    check_form(line)
    match line.words {
      ["pad", size] => _ = draft.reserve(line, parse_size(line, size))
      ["key", name, ":", ..] => {
        if not allows_key { fail line.error("only a table's own fields can be its key") }
        if draft.key_column is not none { fail line.error("a table has only one key") }
        kind = @kind(edit draft, line, line.words[3..])
        if kind is not :ready(:number(_, :unsigned | :signed))
            | :string_in_record(_, _, _)
            | :string_in_pool(DraftLink { null: none, .. }, _) {
          fail line.error("a key has to be an integer, text or bytes, with no `or`")
        }

        draft.key_column = draft.fields.size
        draft.add_field(line, name, kind)
      }
      [name, ":", type_name, "bits"] => {
        slot = @slot(edit draft, line, unsigned_width(line, type_name))
        add_bits(edit draft, line, name, slot)
      }
      [name, "[", count, "]", ":", ..] => for index in 0..parse_size(line, count) {
        @add_field(edit draft, line, "{name}[{index}]", line.words[5..])
      }
      [name, ":", ..] => @add_field(edit draft, line, name, line.words[2..])
      [word, "of", subject, ":", type_name] if Measure.from_name(word) is some(measure) => {
        if draft.derived.any(each => each.measure == measure and each.subject == subject) {
          fail line.error("`{word} of {subject}` appears twice")
        }

        slot = @slot(edit draft, line, unsigned_width(line, type_name))
        draft.derived.push(Derived { measure, subject, slot, line: line.number })
      }
      ["magic", _, ..] => {
        bytes = line.words[1..].flat_map(word => parse_magic(line, word))
        draft.magics.push(Magic { at: draft.reserve(line, bytes.size), bytes })
      }
      else => fail line.error("expected a field, as in `weight: u16`")
    }
  }

  draft
}

// These mistakes can be made on any kind of line, and are reported before its others. Otherwise
// `a: terminated list in p {` would be blamed for its block.
fn check_form(line: Line) {
  if line.words.find(":") is some(colon) {
    type_words = line.words[colon + 1..]
    if type_words is ["terminated", ..] and pooled_type(type_words) is none {
      fail line.error("only text in a pool can be `terminated`")
    }
  }

  if line.block is not none and not takes_block(line) {
    fail line.error("this line can't have a block")
  }
}

fn takes_block(line: Line) -> Bool {
  line.words is [_, ":", _, "bits"] | [_, ":", "union" | "list", ..]
}

fn Parser.add_field(self, edit draft: Draft, line: Line, name: Str, type_words: [Text]) {
  kind = @kind(edit draft, line, type_words)
  draft.add_field(line, name, kind)
}

// Reads a field's type, and makes room for it in the record.
fn Parser.kind(self, edit draft: Draft, line: Line, type_words: [Text]) -> DraftKind {
  match type_words {
    [word] if NumberType.from_name(word) is some(number) =>
      :ready(:number(@slot(edit draft, line, number.width), number.format))
    [word, "[", size, "]"] if Encoding.from_name(word) is some(encoding) => {
      capacity = parse_size(line, size)
      :string_in_record(draft.reserve(line, capacity), capacity, encoding)
    }
    _ if pooled_type(type_words) is some((pooled, rest)) and rest is [pool, ..] =>
      :string_in_pool(@link(line, "pool", pool, rest[1..]), pooled)
    [type_name, word, "of", table, ..] if Addressing.from_name(word) is some(addressing) => {
      width = if addressing is :key {
        @key_width(line, table, type_name)
      } else {
        unsigned_width(line, type_name)
      }

      slot = @slot(edit draft, line, width)
      :reference(slot, @link(line, "table", table, type_words[4..]), addressing)
    }
    ["list", "[", size, "]"] => {
      item = @item_shape(line)
      capacity = parse_size(line, size)
      :list(:in_record(draft.reserve(line, capacity * item.size), capacity), item)
    }
    ["list", "in", pool, ..] =>
      :list(:in_pool(@link(line, "pool", pool, type_words[3..])), @item_shape(line))
    ["union"] => {
      cases = @cases(line)
      size = cases.map(case => case.shape.size).max() else fail line.error("a union needs a case")
      :union(draft.reserve(line, size), cases)
    }
    else => fail line.error("`{type_words.join(" ")}` isn't a type")
  }
}

// A reference by key has the same integer type as that key, so their bits can be compared.
fn Parser.key_width(self, line: Line, table: Str, type_name: Str) -> Width {
  lines = @section_lines[@find_section(line, "table", table) - 1].inner_lines()
  has_type = lines.any(each => each.words is ["key", _, ":", word] and word == type_name)
  if has_type and NumberType.from_name(type_name) is some(number) { return number.width }
  fail line.error("the key of `{table}` isn't a {type_name}")
}

// Reads the start of a type such as `text in extra`, and returns the words after `in` too.
fn pooled_type(type_words: [Text]) -> (PooledType, [Text])? {
  match type_words {
    ["text", "in", ..] => (:text, type_words[2..])
    ["terminated", "text", "in", ..] => (:terminated_text, type_words[3..])
    ["bytes", "in", ..] => (:bytes, type_words[2..])
    else => none
  }
}

// `keyword` is "table" or "pool", and `rest` is what follows that section's name.
fn Parser.link(self, line: Line, keyword: Str, name: Str, rest: [Text]) -> DraftLink {
  DraftLink { target: @find_section(line, keyword, name), null: null_word(line, rest) }
}

fn Parser.item_shape(self, opener: Line) -> Shape {
  shape = @draft(opener, allows_key: false).finish()
  if shape.size == 0 { fail opener.error("a list's items can't be empty") }
  shape
}

fn Parser.cases(self, opener: Line) -> List<Case> {
  var cases = List<Case>()
  for line in opener.inner_lines() {
    [word, name] = line.words else fail line.error("expected a tag and a name, as in `1 weapon`")
    tag = parse_natural(word) else fail line.error("expected a tag, but found `{word}`")
    if cases.any(case => case.tag == tag or case.name == name) {
      fail line.error("another case has this tag or this name")
    }

    contents = if line.block is none { Draft {} } else { @draft(line, allows_key: false) }
    cases.push(Case { tag, name, shape: contents.finish() })
  }

  cases
}

// Each run of bits is a field of its own. They're listed from the lowest bit.
fn add_bits(edit draft: Draft, opener: Line, group: Str, slot: Slot) {
  total = 8 * slot.width.size
  var shift = 0
  for line in opener.inner_lines() {
    if line.words is not ["pad", _] | [_, ":", _] or line.block is not none {
      fail line.error("expected a name and a number of bits, as in `tier: 3`")
    }

    size = parse_size(line, line.words[line.words.size - 1])
    if shift + size > total { fail line.error("`{group}` has only {total} bits") }
    if line.words is [name, ":", _] {
      mask = u64.max_value() >> (64 - size)
      draft.add_field(line, "{group}.{name}", :ready(:bits(slot, shift, mask)))
    }

    shift += size
  }

  // Padding is dropped, so a bit only counts as padding if the layout says so.
  if shift < total {
    fail opener.error("only {shift} of the {total} bits are listed")
  }
}

fn Parser.slot(self, edit draft: Draft, line: Line, width: Width) -> Slot {
  Slot { at: draft.reserve(line, width.size), width, endian: @endian }
}

fn Draft.add_field(edit self, line: Line, name: Str, take kind: DraftKind) {
  if not @names.add(name) { fail line.error("the name `{name}` is taken") }
  @fields.push(DraftField { name, kind, line: line.number })
}

// Adds bytes to the end of the record, and returns where they start.
fn Draft.reserve(edit self, line: Line, size: Size) -> Size {
  at = @size
  @size = RecordSize.of(at + size) else fail line.error("the record is larger than 1 MiB")
  at
}

fn Draft.take_derived(edit self, measure: Measure, subject: Str) -> Slot? {
  at = try @derived.find_where(each => each.measure == measure and each.subject == subject)
  @derived.remove(at).slot
}

fn Draft.need_derived(edit self, measure: Measure, field: DraftField) -> Slot {
  @take_derived(measure, field.name) else fail field.lacks(measure)
}

fn DraftField.lacks(self, measure: Measure) -> LayoutError {
  @error("the record needs `{measure.name} of {@name}`")
}

fn DraftField.error(self, message: Str) -> LayoutError { LayoutError { line: @line, message } }

fn Draft.complete(edit self, field: DraftField) -> Kind {
  match field.kind {
    :ready(kind) => kind
    :reference(slot, link, addressing) => :reference(field.link(slot, link), addressing)
    :string_in_record(at, capacity, encoding) => match @take_derived(:count, field.name) {
      some(count) => :string(:counted(:in_record(at, capacity), count), encoding)
      none => :string(:fixed(at, capacity), encoding)
    }
    :string_in_pool(link, pooled) => :string(@pool_storage(field, link, pooled), pooled.encoding)
    :list(place, item) => {
      count = @need_derived(:count, field)
      :list(@place(field, place), count, item)
    }
    :union(at, cases) => {
      tag = @need_derived(:tag, field)
      if cases.first_where(case => case.tag > tag.width.largest) is some(case) {
        fail field.error("the tag of `{case.name}` is too large for `tag of {field.name}`")
      }

      :union(tag, at, cases)
    }
  }
}

fn Draft.pool_storage(
  edit self,
  field: DraftField,
  link: DraftLink,
  pooled: PooledType,
) -> Storage {
  match (pooled, @take_derived(:count, field.name)) {
    (:text, none) => :up_to_zero(@offset(field, link))
    (:text | :bytes, some(count)) => :counted(:in_pool(@offset(field, link)), count)
    (:terminated_text, some(count)) => :terminated(@offset(field, link), count)
    (:terminated_text, none) =>
      fail field.error("a `terminated` text needs `count of {field.name}`")
    (:bytes, none) => fail field.lacks(:count)
  }
}

fn Draft.place(edit self, field: DraftField, place: DraftPlace) -> Place {
  match place {
    :in_record(at, capacity) => :in_record(at, capacity)
    :in_pool(link) => :in_pool(@offset(field, link))
  }
}

fn Draft.offset(edit self, field: DraftField, link: DraftLink) -> Link {
  field.link(@need_derived(:offset, field), link)
}

fn DraftField.link(self, slot: Slot, draft: DraftLink) -> Link {
  link = Link { field_name: @name, slot, target: draft.target, null: none }
  word = draft.null else return link
  bits = parse_bits(word, slot.width) else fail @error("`{word}` isn't a number that fits here")
  Link { ..link, null: bits }
}

fn Draft.finish(take self) -> Shape {
  fields = @fields.take().map(field => Field { name: field.name, kind: @complete(field) })

  // A number that nothing rebuilds would be written as zero.
  if @derived.first() is some(unused) {
    message = "nothing here has a use for `{unused.measure.name} of {unused.subject}`"
    fail LayoutError { line: unused.line, message }
  }

  Shape { size: @size, fields, magics: @magics }
}

// Reads the end of a line, which is empty or names the number that means none, as in `or 0`.
fn null_word(line: Line, words: [Text]) -> Text? {
  match words {
    [] => none
    ["or", word] => word
    else => fail line.error("unexpected `{words.join(" ")}`")
  }
}

// A negative number is in two's complement.
fn parse_bits(word: Str, width: Width) -> u64? {
  if word.starts_with("-") {
    number = try word.to_int()
    bits = u64.wrap(number) & width.largest
    return if width.signed(bits) == number { bits } else { none }
  }

  bits = try parse_natural(word)
  if bits <= width.largest { bits } else { none }
}

fn unsigned_width(line: Line, word: Str) -> Width {
  if NumberType.from_name(word) is some(number) and number.format is :unsigned {
    return number.width
  }

  fail line.error("expected u8, u16, u32 or u64, but found `{word}`")
}

fn parse_magic(line: Line, word: Str) -> List<u8> {
  if word.starts_with("\"") { return copy word.bytes[1..word.size - 1] }
  if parse_natural(word) is some(number) and u8.of(number) is some(byte) { return [byte] }
  fail line.error("expected a quoted text or a byte, but found `{word}`")
}
