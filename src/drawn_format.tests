// Draws file formats at random, and describes them in the layout language. With drawn_file and
// drawn_merge, this is a second version of the program that calls none of the first.
import random { Rng }
import ./fixtures { short_layout }

// The first table is the header. Each other table's first field is its key.
pub data Format { is_big: Bool, tables: List<Table>, pools: List<Pool>, sections: List<Section> }

pub data Table { fields: List<Field>, is_sorted: Bool = false, may_be_empty: Bool = false }
pub data Pool { is_relative: Bool, is_shared: Bool }
pub type Part = table(Size) | pool(Size)

// The Bools say which of its numbers are in the header.
pub data Section { part: Part, alignment: Size, has_count: Bool, has_size: Bool, has_offset: Bool }

// `width` is the size of its number, or of its count, offset and tag. Padding comes after it.
pub data Field { kind: Kind, width: Size, padding: Size }

pub type Kind =
  | number(is_signed: Bool)
  | float
  | bits(shift: Size, size: Size)
  | reference(table: Size, Addressing, null: Int?)
  | text(Place, is_counted: Bool)
  | terminated(Place)  // A text in a pool, with a count and then a zero that it leaves out.
  | bytes(Place, is_counted: Bool)
  | list(Place, item: List<Field>)
  | union(cases: List<List<Field>>)

pub type Addressing = key | row | offset
pub type Place = in_record | in_pool(pool: Size, null: Int?)

// The room that a record has for a text or a list.
pub const capacity = 3

pub fn draw_format(edit rng: Rng) -> Format {
  pools = List.filled_by(rng.between(1, 2), _ => Pool {
    is_relative: rng.chance(0.5),
    is_shared: rng.chance(0.5),
  })

  var format = Format {
    is_big: rng.chance(0.5),
    tables: [Table { fields: [] }],
    pools,
    sections: [],
  }

  // A reference by key has that key's type, so the keys are drawn first.
  for _ in 0..rng.between(1, 3) {
    kind: Kind = if rng.chance(0.6) {
      :number(rng.chance(0.5))
    } else if rng.chance(0.25) {
      :terminated(:in_pool(rng.below(pools.size), none))
    } else {
      :text(format.draw_place(edit rng, none), rng.chance(0.5))
    }

    fields: List<Field> = [draw_field(edit rng, kind)]
    format.tables.push(Table { fields, is_sorted: rng.chance(0.3), may_be_empty: rng.chance(0.5) })
  }

  for table in 0..format.tables.size {
    fields = format.draw_fields(edit rng, depth: 0)
    format.tables[table].fields.append(fields)
  }

  var parts = List.filled_by(format.tables.size - 1, i => Part.table(i + 1))
  parts.append(List.filled_by(pools.size, i => Part.pool(i)))
  rng.shuffle(edit parts)
  for index, part in parts {
    has_count = part is :table(_) and rng.chance(0.7)
    needs_size = if part is :table(_) { not has_count } else { index < parts.size - 1 }
    format.sections.push(Section {
      part,
      alignment: pick(edit rng, [1, 1, 3, 8]),
      has_count,
      has_size: needs_size or rng.chance(0.6),
      has_offset: rng.chance(0.7),
    })
  }

  format
}

fn Format.draw_fields(self, edit rng: Rng, depth: Int) -> List<Field> {
  List.filled_by(rng.between(1, if depth == 0 { 4 } else { 2 }), _ => {
    null = pick<Int?>(edit rng, [none, 0, -1])
    kind: Kind = match rng.below(if depth < 2 { 7 } else { 5 }) {
      0 if rng.chance(0.3) => return Field {
        kind: :float,
        width: pick(edit rng, [4, 8]),
        padding: 0,
      }
      0 => :number(rng.chance(0.5))
      1 => :bits(rng.between(1, 4), rng.between(1, 3))
      2 if rng.chance(0.3) => {
        place = @draw_place(edit rng, null)
        :bytes(place, is_counted: place is :in_pool(_, _) or rng.chance(0.5))
      }
      2 if rng.chance(0.3) => :terminated(:in_pool(rng.below(@pools.size), null))
      2 => :text(@draw_place(edit rng, null), rng.chance(0.5))
      3 | 4 => return @draw_reference(edit rng)
      5 => :list(@draw_place(edit rng, null), @draw_fields(edit rng, depth + 1))
      else => :union([[], @draw_fields(edit rng, depth + 1), @draw_fields(edit rng, depth + 1)])
    }

    draw_field(edit rng, kind)
  })
}

fn Format.draw_reference(self, edit rng: Rng) -> Field {
  table = rng.between(1, @tables.size - 1)
  key = @tables[table].fields[0]
  addressing = pick(edit rng, Addressing.all[if key.kind is :number(_) { 0 } else { 1 }..])
  null: Int? = if @tables[table].may_be_empty or rng.chance(0.5) {
    if addressing is :row { -1 } else { pick(edit rng, [0, -1]) }
  } else {
    none
  }

  field = draw_field(edit rng, :reference(table, addressing, null))
  if addressing is :key { Field { ..field, width: key.width } } else { field }
}

fn Format.draw_place(self, edit rng: Rng, null: Int?) -> Place {
  if rng.chance(0.3) { :in_record } else { :in_pool(rng.below(@pools.size), null) }
}

// An offset has at least two bytes, so that every merge fits.
fn draw_field(edit rng: Rng, take kind: Kind) -> Field {
  has_offset = kind is :reference(_, :offset, _) or is_in_pool(kind)
  width = pick(edit rng, [1, 2, 4, 8][Int(has_offset)..])
  Field { kind, width, padding: rng.below(3) }
}

// Makes each integer in these fields one byte wide, so that offsets can outgrow them.
pub fn narrowed(fields: [Field]) -> List<Field> {
  fields.map(field => {
    kind: Kind = match field.kind {
      :float => return field
      :list(place, item) => :list(place, narrowed(item))
      :union(cases) => :union(cases.map(case => narrowed(case)))
      else => field.kind
    }

    Field { ..field, kind, width: 1 }
  })
}

fn is_in_pool(kind: Kind) -> Bool {
  kind is :text(:in_pool(_, _), _)
    | :terminated(_)
    | :bytes(:in_pool(_, _), _)
    | :list(:in_pool(_, _), _)
}

pub fn pick<T: Copy>(edit rng: Rng, choices: [T]) -> T {
  rng.choice(choices) else panic("there's something to choose")
}

pub fn table_name(table: Size) -> Text {
  if table == 0 { "header" } else { "t{table}" }
}

// In the short form that fixtures.tests takes.
pub fn Format.description(self) -> Text {
  var numbers = "magic 0x7f; size of file: u16; ", sections = ""
  for section in @sections {
    name = match section.part {
      :table(table) => table_name(table)
      :pool(pool) => "p{pool}"
    }

    if section.has_count { numbers.add("count of {name}: u8; ") }
    if section.has_size { numbers.add("size of {name}: u32; ") }
    if section.has_offset { numbers.add("offset of {name}: u16; ") }

    opening = "{name} align {section.alignment}"
    sections.add(match section.part {
      :table(table) => {
        sorted = word_if(@tables[table].is_sorted, "sorted")
        "table {opening} {sorted} (key {@lines(@tables[table].fields)})"
      }
      :pool(pool) => {
        relative = word_if(@pools[pool].is_relative, "relative")
        "pool {opening} {relative} {word_if(@pools[pool].is_shared, "shared")}; "
      }
    })
  }

  endian = if @is_big { "big" } else { "little" }
  "endian {endian}; header ({numbers}{@lines(@tables[0].fields)}) {sections}"
}

// A field's own bytes are followed by its offset, its count and its tag, if it has them.
pub fn Format.lines(self, fields: [Field]) -> Text {
  var lines = ""
  for index, field in fields {
    name = "f{index}"
    unsigned = number_type(field.width, is_signed: false)
    lines.add("{name}: {@type_words(field)}; ")
    if is_in_pool(field.kind) { lines.add("offset of {name}: {unsigned}; ") }
    if field.kind is :text(_, true) | :terminated(_) | :bytes(_, true) | :list(_, _) {
      lines.add("count of {name}: {unsigned}; ")
    }

    if field.kind is :union(_) { lines.add("tag of {name}: {unsigned}; ") }
    if field.padding > 0 { lines.add("pad {field.padding}; ") }
  }

  lines
}

fn Format.type_words(self, field: Field) -> Text {
  match field.kind {
    :number(is_signed) => number_type(field.width, is_signed)
    :float => "f{8 * field.width}"
    :bits(shift, size) => {
      rest = 8 * field.width - shift - size
      "{number_type(field.width, is_signed: false)} bits (pad {shift}; x: {size}; pad {rest})"
    }
    :reference(table, addressing, null) => {
      is_signed = addressing is :key and @tables[table].fields[0].kind is :number(true)
      target = "{addressing.name} of {table_name(table)}"
      "{number_type(field.width, is_signed)} {target} {null_words(null)}"
    }
    :text(place, _) => "text {place_words(place)}"
    :terminated(place) => "terminated text {place_words(place)}"
    :bytes(place, _) => "bytes {place_words(place)}"
    :list(place, item) => "list {place_words(place)} ({@lines(item)})"
    :union(cases) => {
      lines = List.filled_by(cases.size, i => "{case_tag(i)} c{i} ({@lines(cases[i])})")
      "union ({lines.join("")})"
    }
  }
}

// A tag isn't its case's position, so that mixing them up shows.
pub fn case_tag(case: Int) -> Int { 9 - 2 * case }

fn number_type(width: Size, is_signed: Bool) -> Text {
  "{if is_signed { "i" } else { "u" }}{8 * width}"
}

fn place_words(place: Place) -> Text {
  if place is :in_pool(pool, null) { "in p{pool} {null_words(null)}" } else { "[{capacity}]" }
}

fn null_words(null: Int?) -> Text {
  if null is some(number) { "or {number}" } else { "" }
}

fn word_if(is_wanted: Bool, word: Str) -> Text {
  if is_wanted { word } else { "" }
}

test "every drawn format is a layout that the parser accepts" (seed: u64) {
  var rng = random.new(seed)
  format = draw_format(edit rng)
  expect short_layout(format.description()).sections.size == format.sections.size + 1
}
