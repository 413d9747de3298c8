// Encodes records in a drawn format. A slip that the program's reader and writer shared would pass
// its own read-back check, but wouldn't give these bytes.
import codec
import random { Rng }
import ./drawn_contents { Contents, Value, draw_contents, key_value, low_bytes, sorted }
import ./drawn_format { Field, Format, Part, Place, Section, capacity, case_tag, draw_format }
import ./fixtures { merged }

// The choices that don't change what a file means. The defaults are those of a merged file.
pub data Style {
  junk: u8 = 0,  // This fills all padding.
  gap: Size = 0,  // It comes before whatever has an offset.
  flips_sharing: Bool = false,  // Equal entries are shared only in the pools that don't ask for it.
  is_backwards: Bool = false,  // The sections are reversed, if the header can say so.
  ends_early: Bool = false,  // The padding before the last, empty sections is left off.
  zeroes_offsets: Bool = false,  // An empty section has the offset 0.
}

pub fn draw_style(edit rng: Rng) -> Style {
  Style {
    junk: u8(rng.below(256)),
    gap: rng.below(4),
    flips_sharing: rng.chance(0.5),
    is_backwards: rng.chance(0.5),
    ends_early: rng.chance(0.5),
    zeroes_offsets: rng.chance(0.5),
  }
}

data Extent { start: Size = 0, size: Size = 0 }

// A list has the lines that describe its items.
type Entry = text(List<u8>) | list(Text, List<List<Value>>)

type Encoder {
  format: read Format,
  contents: read Contents,
  style: Style,
  extents: Map<Part, Extent>,  // Where the last pass put each section.
  file_size: Size = 0,
  fits: Bool = true,  // Whether each offset in the last pass could be stored.
  pools: List<List<u8>> = [],
  entries: Map<(Size, Entry), Size> = Map(),  // Where each one is, in each pool.
}

pub fn encode(format: Format, contents: Contents, style: Style) -> List<u8> {
  encode_if_fits(format, contents, style) else panic("an offset is too large")
}

// No size depends on an offset, so one pass finds where everything goes and a second writes that.
pub fn encode_if_fits(format: Format, contents: Contents, style: Style) -> List<u8>? {
  extents = Map.of(format.sections, section => (section.part, Extent {}))
  var encoder = Encoder { format, contents, style, extents }
  _ = encoder.pass()
  file = encoder.pass()
  if encoder.fits { file } else { none }
}

fn Encoder.pass(edit self) -> List<u8> {
  @pools = List.filled(@format.pools.size, [])
  @entries.clear()
  @fits = true

  // The pools are filled in the layout's order of tables, starting with the header.
  var tables = List.filled(@contents.size, List<u8>())
  tables[0] = @table(0)
  for section in @format.sections {
    if section.part is :table(table) { tables[table] = @table(table) }
  }

  var file = concat([[0x7f], @number(@file_size, 2)])
  for section in @format.sections {
    if section.has_count and section.part is :table(table) { file.push(u8(@contents[table].size)) }
    if section.has_size { file.extend(@number(@extents[section.part].size, 4)) }
    if section.has_offset {
      file.extend(
        @number(if @has_zero_offset(section) { 0 } else { @extents[section.part].start }, 2)
      )
    }
  }

  file.extend(tables[0])
  var sections = copy @format.sections
  if @style.is_backwards and sections.all(each => each.has_offset and each.has_size) {
    // One with the offset 0 takes no room, but an empty text in it needs an offset that isn't none.
    for section in sections { @extents[section.part] = Extent { start: file.size } }
    sections.retain(each => not @has_zero_offset(each))
    sections.reverse()
  }

  var last_end = file.size
  for section in sections {
    bytes = match section.part {
      :table(table) => tables[table]
      :pool(pool) => @pools[pool]
    }

    is_placed_freely = not bytes.is_empty() or not (@style.ends_early or @style.zeroes_offsets)
    gap = if section.has_offset and is_placed_freely { @style.gap } else { 0 }
    file.grow_to(file.size.round_up(section.alignment) + gap, @style.junk)
    @extents[section.part] = Extent { start: file.size, size: bytes.size }
    file.extend(bytes)
    if not bytes.is_empty() { last_end = file.size }
  }

  if @style.ends_early { file.truncate(last_end) }
  @file_size = file.size
  file
}

fn Encoder.has_zero_offset(self, section: Section) -> Bool {
  @style.zeroes_offsets and match section.part {
    :table(table) => @contents[table].is_empty()
    :pool(pool) => @pools[pool].is_empty()
  }
}

fn Encoder.table(edit self, table: Size) -> List<u8> {
  @contents[table].flat_map(record => @record(@format.tables[table].fields, record.values))
}

fn Encoder.record(edit self, fields: [Field], values: [Value]) -> List<u8> {
  var bytes = List<u8>()
  for index, field in fields {
    bytes.extend(@field(field, values[index]))
    bytes.grow_by(field.padding, @style.junk)
  }

  bytes
}

fn Encoder.field(edit self, field: Field, value: Value) -> List<u8> {
  match (field.kind, value) {
    (:number(_) | :float, :number(bits)) => @number(Int.wrap(bits), field.width)
    (:bits(shift, size), :number(bits)) => {
      junk = Int.wrap(u64(@style.junk) * 0x0101_0101_0101_0101) & ~(((1 << size) - 1) << shift)
      @number(junk | (Int(bits) << shift), field.width)
    }
    (:reference(_, _, some(null)), :reference(_, none)) => @number(null, field.width)
    (:reference(table, addressing, null), :reference(_, some(id))) => {
      fields = @format.tables[table].fields
      row = @contents[table].find_where(record => record.id == id) else panic("it dangles")
      match addressing {
        :key => @field(fields[0], key_value(fields[0], id))
        :row => @number(row, field.width)
        :offset => @offset(
          @extents[:table(table)].start + row * record_size(fields),
          as_stored(null, field.width),
          field.width,
        )
      }
    }
    (:bytes(_, false), :text(some(text))) => text.bytes.list()
    (:terminated(place), :text(some(text))) =>
      @text(place, text + "\u{0}", field.width) + @number(text.size, field.width)
    (:bytes(place, true) | :terminated(place), _) =>
      @field(Field { ..field, kind: :text(place, true) }, value)
    (:text(:in_pool(_, some(null)), is_counted), :text(none)) =>
      @number(null, field.width) + @number(0, field.width).repeat(Int(is_counted))
    (:text(place, is_counted), :text(some(text))) => if is_counted {
      @text(place, text, field.width) + @number(text.size, field.width)
    } else {
      @text(place, text + "\u{0}", field.width)
    }
    (:list(place, item), :list(items)) =>
      @list(place, item, items, field.width) + @number(items.size, field.width)
    (:union(cases), :union(case, values)) =>
      @padded(@record(cases[case], values), largest(cases)) + @number(case_tag(case), field.width)
    else => panic("a value is of its field's kind")
  }
}

fn Encoder.text(edit self, place: Place, bytes: [u8], width: Size) -> List<u8> {
  :in_pool(pool, stated) = place else return @padded(bytes, capacity)
  null = as_stored(stated, width)
  entry: Entry = :text(bytes.list())
  if not bytes.is_empty() and @find_shared(pool, null, entry) is some(at) {
    return @pool_offset(pool, at, null, width)
  }

  at = @add_to_pool(pool, null, bytes)
  @entries[(pool, entry)] = at
  @pool_offset(pool, at, null, width)
}

// A list in a pool comes before whatever its items put there.
fn Encoder.list(
  edit self,
  place: Place,
  item: [Field],
  items: [List<Value>],
  width: Size,
) -> List<u8> {
  :in_pool(pool, stated) = place else return @padded(
    items.flat_map(values => @record(item, values)),
    capacity * record_size(item),
  )

  null = as_stored(stated, width)
  if items.is_empty() and null is some(number) { return @number(number, width) }
  entry: Entry = :list(@format.lines(item), items)
  if not items.is_empty() and @find_shared(pool, null, entry) is some(at) {
    return @pool_offset(pool, at, null, width)
  }

  at = @add_to_pool(pool, null, List.filled(items.size * record_size(item), u8(0)))
  @entries[(pool, entry)] = at
  bytes = items.flat_map(values => @record(item, values))
  @pools[pool][at..at + bytes.size].copy_from(bytes)
  @pool_offset(pool, at, null, width)
}

fn Encoder.find_shared(self, pool: Size, null: Int?, entry: Entry) -> Size? {
  if @format.pools[pool].is_shared == @style.flips_sharing { return none }
  at = try @entries.get((pool, entry))
  if @is_null(pool, null, at) { none } else { at }
}

// Returns where in the pool they went.
fn Encoder.add_to_pool(edit self, pool: Size, null: Int?, bytes: [u8]) -> Size {
  section = @format.sections.first_where(each => each.part == :pool(pool)) else panic("it's listed")
  var at = @pools[pool].size.round_up(section.alignment) + @style.gap
  if @is_null(pool, null, at) { at += section.alignment }
  @pools[pool].grow_to(at, @style.junk)
  @pools[pool].extend(bytes)
  at
}

fn Encoder.is_null(self, pool: Size, null: Int?, at: Size) -> Bool {
  @format.pools[pool].is_relative and null == at
}

fn Encoder.pool_offset(edit self, pool: Size, at: Size, null: Int?, width: Size) -> List<u8> {
  start = if @format.pools[pool].is_relative { 0 } else { @extents[:pool(pool)].start }
  @offset(start + at, null, width)
}

fn Encoder.offset(edit self, offset: Size, null: Int?, width: Size) -> List<u8> {
  if low_bytes(offset, width) != offset or null == offset { @fits = false }
  @number(offset, width)
}

fn Encoder.number(self, number: Int, width: Size) -> List<u8> {
  bytes = low_bytes(number, width).le_bytes()[..width].list()
  if @format.is_big { bytes.reversed() } else { bytes }
}

// Cuts or pads the bytes to a size.
fn Encoder.padded(self, bytes: [u8], size: Size) -> List<u8> {
  List.filled_by(size, i => bytes.get(i) else @style.junk)
}

// In one byte, `or -1` means that the offset 255 is none.
fn as_stored(null: Int?, width: Size) -> Int? {
  null.map(number => Int.wrap(low_bytes(number, width)))
}

fn record_size(fields: [Field]) -> Size {
  fields.sum(
    field => field.padding + match field.kind {
      :number(_) | :float | :bits(_, _) | :reference(_, _, _) => field.width
      :text(:in_record, is_counted) | :bytes(:in_record, is_counted) =>
        capacity + Int(is_counted) * field.width
      :text(:in_pool(_, _), is_counted) | :bytes(:in_pool(_, _), is_counted) =>
        field.width + Int(is_counted) * field.width
      :list(:in_record, item) => capacity * record_size(item) + field.width
      :terminated(_) | :list(:in_pool(_, _), _) => 2 * field.width
      :union(cases) => largest(cases) + field.width
    }
  )
}

fn largest(cases: [List<Field>]) -> Size { cases.map(fields => record_size(fields)).max() else 0 }

// Encodes each copy in a style of its own, and merges them with the real program.
pub fn merged_copies(
  format: Format,
  copies: [Contents; 3],
  edit rng: Rng,
  choices: Str = "",
) -> (List<u8>, List<Text>) {
  files = copies.map(contents => codec.hex(encode(format, contents, draw_style(edit rng))))
  merged(format.description(), files[0], files[1], files[2], choices)
}

test "in any format, padding and offsets are no change, and each number is rebuilt" (seed: u64) {
  var rng = random.new(seed)
  format = draw_format(edit rng)
  contents = draw_contents(format, edit rng)
  expect merged_copies(format, [contents, contents, contents], edit rng)
    == (encode(format, sorted(format, contents), Style {}), [])
}
