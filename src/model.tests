// Compares the whole merge with a plain model, which has its own records, encoder and merge, and
// calls none of the program's.
//
// The drawn_*.tests files cover far more layouts, but they draw from a seed, which can't be shrunk.
// Here the layout is fixed and the edits are the test's parameters, so a failure shrinks to the few
// edits that cause it. It shares no code with their model either, so it can catch a slip that the
// program and that model both have.
import codec
import ./fixtures { merged, subject }

const model_layout = `
  endian little
  header (count of items: u8; offset of items: u8; offset of extra: u16; size of extra: u16)
  table items sorted (
    key id: u8
    flags: u8 bits (cursed: 1; pad 3; tier: 4)
    offset of name: u16; name: text in extra
    tag of effect: u8; effect: union (0 plain; 1 weapon (damage: u8; reach: u8); 2 summon (item: u8 key of items))
    upgrade: u8 row of items or 255
    count of parts: u8; offset of parts: u16; parts: list in extra (item: u8 offset of items)
  )
  pool extra
  `

// With so few values, the two sides often touch the same thing.
type Id = Int where 1 <= it <= 6
type Small = u8 where it <= 2
type Parts = List<Id> where it.size <= 2
type Effect = plain | weapon(Small, Small) | summon(Id)

type Value = cursed(Bool) | tier(Small) | name(Small) | effect(Effect) | upgrade(Id?) | parts(Parts)

const field_names = ["flags.cursed", "flags.tier", "name", "effect", "upgrade", "parts"]

const blank: List<Value> = [
  :cursed(false),
  :tier(0),
  :name(0),
  :effect(:plain),
  :upgrade(none),
  :parts([]),
]

// Each record has one Value of each case, in order.
type Items = Map<Id, List<Value>>

// Setting a field of a record that isn't there adds the record.
type Edit = set(Id, Value) | remove(Id)
type Edits = List<Edit> where it.size <= 8

table position(value: Value) -> Size {
  :cursed(_)  => 0
  :tier(_)    => 1
  :name(_)    => 2
  :effect(_)  => 3
  :upgrade(_) => 4
  :parts(_)   => 5
}

fn targets(value: Value) -> List<Id> {
  match value {
    :effect(:summon(id)) | :upgrade(some(id)) => [id]
    :parts(ids) => ids
    else => []
  }
}

// Like an editor, this never leaves a reference to a missing record.
fn edited(take items: Items, edits: Edits) -> Items {
  for step in edits {
    match step {
      :set(id, value) => if targets(value).all(target => items.has(target)) {
        items.get_or_insert(id, blank)[position(value)] = value
      }
      :remove(id) => {
        items.swap_remove(id)
        for other in items.keys() {
          for i in 0..blank.size {
            if targets(items[other][i]).has(id) { items[other][i] = blank[i] }
          }
        }
      }
    }
  }

  items
}

// `junk` fills the padding, and a gap of `gap` bytes comes before each part of the file.
fn encode(items: Items, ids: [Id], junk: u8, gap: Size) -> List<u8> {
  items_at = 6 + gap
  extra_at = items_at + 11 * ids.size + gap
  var records = List<u8>(), extra = List<u8>()
  for id in ids {
    [:cursed(cursed), :tier(tier), :name(name), :effect(effect), :upgrade(upgrade), :parts(parts)] =
      items[id] else panic("a record has every field")
    records.extend([u8(id), u8(Int(cursed)) | (junk & 0b1110) | (u8(tier) << 4)])

    extra.grow_by(gap, junk)
    records.put_le16(u16(extra_at + extra.size))
    extra.extend("ab".repeat(name) + "\u{0}")

    records.extend(match effect {
      :plain => [0, junk, junk]
      :weapon(damage, reach) => [1, damage, reach]
      :summon(item) => [2, u8(item), junk]
    })

    records.push(if upgrade is some(target) { row(ids, target) } else { 255 })
    records.push(u8(parts.size))
    records.put_le16(u16(extra_at + extra.size))
    extra.extend(parts.map(part => u8(items_at) + 11 * row(ids, part)))
  }

  padding = List.filled(gap, junk)
  header =
    concat([[u8(ids.size), u8(items_at)], u16(extra_at).le_bytes(), u16(extra.size).le_bytes()])
  concat([header, padding, records, padding, extra])
}

fn row(ids: [Id], id: Id) -> u8 { u8(ids.find(id) else panic("a reference dangles")) }

// Returns the merged records, and what each conflict is about.
fn plain_merge(original: Items, ours: Items, theirs: Items) -> (Items, List<Text>) {
  var items = Items(), conflicts = List<Text>()
  for number in 1..=6 {
    id = Id(number)
    before = original.get(id)
    match (ours.get(id), theirs.get(id)) {
      (none, none) => {}
      (some(only), none) | (none, some(only)) => if before != only {
        items[id] = only
        if before is not none { conflicts.push("items[{id}] changed") }
      }
      (some(mine), some(other)) => {
        items[id] = mine
        for i, name in field_names {
          changed =
            [mine[i], other[i]].filter(value => before is not some(record) or record[i] != value)
          if changed.size > 0 { items[id][i] = changed[0] }
          if changed is [a, b] and a != b { conflicts.push("items[{id}].{name}") }
        }
      }
    }
  }

  // Six passes are enough for the longest chain.
  for _ in 0..6 {
    for id in items.keys() {
      for i, name in field_names {
        for target in targets(items[id][i]) {
          if not original.has(target) or (ours.has(target) and theirs.has(target)) { continue }
          conflicts.push_unique("items[{target}] items[{id}].{name}")
          items[target] = ours.get(target) else theirs[target]
        }
      }
    }
  }

  (items, conflicts)
}

test "a merge gives the model's bytes and the model's conflicts" (
  setup: Edits,
  our_edits: Edits,
  their_edits: Edits,
  junk: u8,
) {
  original = edited(Map.of([1, 2, 3, 4], id => (Id(id), blank)), setup)
  ours = edited(original, our_edits)
  theirs = edited(original, their_edits)
  (file, lines) = merged(
    model_layout,
    codec.hex(encode(original, original.keys(), 0, 0)),
    codec.hex(encode(ours, ours.keys(), junk, 1)),
    codec.hex(encode(theirs, theirs.keys().reversed(), ~junk, 3)),
  )

  (items, conflicts) = plain_merge(original, ours, theirs)
  expect file == encode(items, items.keys().sorted(), 0, 0)
  expect lines.map(line => subject(line)).sorted() == conflicts.sorted()
}
