// Draws the records of a file in a drawn format, and edits them as a designer might.
import random { Rng }
import ./drawn_format { Field, Format, capacity, pick }

// With so few keys, the two sides often touch the same record.
pub type Id = Int where 0 <= it < 6

pub type Value =
  | number(u64)
  | reference(table: Size, Id?)
  | text(Text?)
  | list(items: List<List<Value>>)
  | union(case: Size, List<Value>)

pub data Record { id: Id, values: List<Value> }

// Each table's records, in their order.
pub type Contents = List<List<Record>>

pub fn low_bytes(number: Int, width: Size) -> u64 {
  u64.wrap(number) & (u64.max_value() >> (64 - 8 * width))
}

// These are in different orders when they're signed, unsigned, or compared as stored.
pub fn key_value(field: Field, id: Id) -> Value {
  if field.kind is :number(_) {
    :number(low_bytes([259, 1, -2, 127, -252, 2][id], field.width))
  } else {
    :text(["b", "ab", "", "é", "Zoo", "a"][id])
  }
}

// The table and the id of each record that a value refers to.
pub fn targets(value: Value) -> List<(Size, Id)> {
  match value {
    :number(_) | :text(_) | :reference(_, none) => []
    :reference(table, some(id)) => [(table, id)]
    :list(items) => items.flat_map(values => values.flat_map(targets))
    :union(_, values) => values.flat_map(targets)
  }
}

pub fn draw_contents(format: Format, edit rng: Rng) -> Contents {
  var contents = Contents.filled(format.tables.size, [])
  for _ in 0..2 { contents = edited(format, contents, contents, edit rng) }
  contents
}

// Returns ORIGINAL, OURS and THEIRS. Theirs shares some of our changes.
pub fn draw_copies(format: Format, edit rng: Rng) -> (Contents, Contents, Contents) {
  original = draw_contents(format, edit rng)
  ours = edited(format, original, original, edit rng)
  theirs = edited(format, original, ours, edit rng)
  (original, ours, theirs)
}

// Removes, adds, moves and changes records. Some of the new values are those in `other`, so that
// two people can make the same change. Like an editor, it never leaves a reference dangling.
pub fn edited(format: Format, contents: Contents, other: Contents, edit rng: Rng) -> Contents {
  ids = List.filled_by(contents.size, table => {
    before = contents[table].map(record => record.id)
    if table == 0 {
      [Id(0)]
    } else {
      edited_ids(before, format.tables[table].may_be_empty, edit rng)
    }
  })

  change_rate = pick(edit rng, [0.0, 0.1, 0.4])
  List.filled_by(contents.size, table => ids[table].map(id => {
    fields = format.tables[table].fields
    values = List.filled_by(fields.size, column => {
      if table > 0 and column == 0 { return key_value(fields[0], id) }
      source = if rng.chance(0.2) { other[table] } else { contents[table] }
      if source.first_where(record => record.id == id) is some(record)
          and targets(record.values[column]).all(((at, target)) => ids[at].has(target))
          and not rng.chance(change_rate) {
        return record.values[column]
      }

      draw_value(fields[column], ids, edit rng)
    })

    Record { id, values }
  }))
}

fn edited_ids(before: [Id], may_be_empty: Bool, edit rng: Rng) -> List<Id> {
  var ids = before.filter(_ => rng.chance(0.75))
  if ids.size > 1 and rng.chance(0.5) {
    moved = ids.remove(rng.below(ids.size))
    ids.insert(rng.between(0, ids.size), moved)
  }

  add_rate = if before.is_empty() { 0.6 } else { 0.25 }
  for id in 0..6 {
    if not before.has(id) and rng.chance(add_rate) { ids.insert(rng.between(0, ids.size), id) }
  }

  if ids.is_empty() and not may_be_empty { [rng.below(6)] } else { ids }
}

// `ids` has the records that it may refer to.
fn draw_value(field: Field, ids: [List<Id>], edit rng: Rng) -> Value {
  match field.kind {
    :number(_) => :number(low_bytes(pick(edit rng, [0, 1, -1, 0x0102_0304_0506]), field.width))
    :float => {
      // These are 0, -0, and two NaNs, which all differ.
      sign_bit = u64(1) << (8 * field.width - 1)
      :number(pick(edit rng, [0, sign_bit, sign_bit - 1, sign_bit - 2]))
    }
    :bits(_, size) => :number(u64(rng.below(1 << size)))
    :reference(table, _, null) => :reference(
      table,
      if null is not none and rng.chance(0.2) { none } else { rng.choice(ids[table]) },
    )
    :text(:in_pool(_, some(_)), _)
        | :terminated(:in_pool(_, some(_)))
        | :bytes(:in_pool(_, some(_)), _) if rng.chance(0.2) => :text(none)
    :text(_, _) => :text(pick<Text>(edit rng, ["", "a", "ab", "axe"]))
    :terminated(_) => :text(pick<Text>(edit rng, ["", "a", "ab", "a\u{0}b"]))
    :bytes(_, true) => :text(pick<Text>(edit rng, ["", "a", "a\u{0}b", "a\u{0}c"]))
    :bytes(_, false) => :text(pick<Text>(edit rng, ["axe", "a\u{0}b", "a\u{0}c"]))
    :list(_, item) =>
      :list(List.filled_by(rng.between(0, capacity), _ => draw_values(item, ids, edit rng)))
    :union(cases) => {
      case = rng.below(cases.size)
      :union(case, draw_values(cases[case], ids, edit rng))
    }
  }
}

fn draw_values(fields: [Field], ids: [List<Id>], edit rng: Rng) -> List<Value> {
  fields.map(field => draw_value(field, ids, edit rng))
}

// As if the record had always had another id, which its table doesn't use.
pub fn renamed(format: Format, contents: Contents, table: Size, from: Id, to: Id) -> Contents {
  List.filled_by(contents.size, at => contents[at].map(record => {
    var values = record.values.map(value => redirected(value, table, from, to))
    if (at, record.id) != (table, from) { return Record { id: record.id, values } }
    values[0] = key_value(format.tables[table].fields[0], to)
    Record { id: to, values }
  }))
}

fn redirected(value: Value, table: Size, from: Id, to: Id) -> Value {
  match value {
    :reference(at, some(id)) if (at, id) == (table, from) => :reference(table, to)
    :list(items) =>
      :list(items.map(values => values.map(each => redirected(each, table, from, to))))
    :union(case, values) => :union(case, values.map(each => redirected(each, table, from, to)))
    else => value
  }
}

// Puts the records of each sorted table in the order of their keys.
pub fn sorted(format: Format, take contents: Contents) -> Contents {
  for index, table in format.tables {
    if not table.is_sorted { continue }
    key = table.fields[0]
    sign_bit = if key.kind is :number(true) { u64(1) << (8 * key.width - 1) } else { 0 }
    contents[index].sort_by(record => match record.values[0] {
      :number(bits) => (bits ^ sign_bit, Text())
      :text(some(text)) => (u64(0), text)
      else => panic("a key is a number or a text")
    })
  }

  contents
}
