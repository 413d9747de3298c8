// Compares whole merges in drawn formats with a plain merge that's written from the rules in
// README.md and NOTES.md.
import codec
import random { Rng }
import ./drawn_contents {
  Contents, Id, Record, draw_contents, draw_copies, edited, key_value, sorted, targets,
}
import ./drawn_file { Style, draw_style, encode, encode_if_fits, merged_copies }
import ./drawn_format { Format, draw_format, narrowed, pick, table_name }
import ./fixtures { merged, shown, subject }
import ./sections { Damaged }
import ./writer { DoesNotFit }

pub data Merge {
  format: read Format,
  original: read Contents,
  ours: read Contents,
  theirs: read Contents,
  choices: Map<Text, Text> = Map(),  // The word for each name, leaving out rekeys.
  records: Map<(Size, Id), Record> = Map(),
  conflicts: List<Text> = [],  // What each one is about, and then any choice that settled it.
  allowed: Set<(Text, Text)> = Set(),  // Each name and word that wouldn't be refused.
}

// Lists a conflict, and returns the first of its names' choices that's one of `words`.
fn Merge.raise(edit self, about: Str, names: [Text], words: [Text]) -> Text? {
  for name in names {
    for word in words { @allowed.add((name, word)) }
  }

  choice = names.filter_map(name => @choices.get(name)).first_where(word => words.has(word))
  @conflicts.push_unique(if choice is some(word) { "{about} chose {word}" } else { about })
  choice
}

pub fn Merge.run(edit self) -> Contents {
  for table in 0..@original.size {
    for id in 0..6 { @merge_record(table, id) }
  }

  // Each pass may bring back records that refer to others.
  loop {
    count = @records.size
    for (table, id) in @records.keys() { @keep_targets(table, id) }
    if @records.size == count { break }
  }

  contents = List.filled_by(@original.size, table => {
    @order(table).filter_map(id => @records.get((table, id)))
  })

  sorted(@format, contents)
}

fn Merge.merge_record(edit self, table: Size, id: Id) {
  before = find(@original, table, id)
  name = @record_name(table, id)
  match (find(@ours, table, id), find(@theirs, table, id)) {
    (none, none) => {}
    (some(only), none) | (none, some(only)) => {
      if before is not none { @allowed.add((name, "remove")) }
      if before == only { return }
      if before is none or @raise("{name} changed", [name], ["keep", "remove"]) != "remove" {
        @records[(table, id)] = only
      }
    }
    (some(mine), some(other)) => {
      values = List.filled_by(mine.values.size, column => {
        changed = [mine.values[column], other.values[column]].filter(
          value => before is not some(record) or record.values[column] != value
        )
        if changed is [a, b] and a != b {
          field = @field_name(table, id, column)
          var words: List<Text> = ["ours", "theirs"]
          if before is not none { words.push("original") }
          choice = @raise(field, [field, name], words)
          if choice == "theirs" { return b }
          if choice == "original" and before is some(record) { return record.values[column] }
        }

        changed.first() else mine.values[column]
      })

      @records[(table, id)] = Record { id, values }
    }
  }
}

fn Merge.keep_targets(edit self, table: Size, id: Id) {
  for column, value in copy @records[(table, id)].values {
    for (its_table, target) in targets(value) {
      survivors =
        [find(@ours, its_table, target), find(@theirs, its_table, target)].filter_map(it => it)
      if survivors.is_empty() {
        // Both removed it, so the line that chose the original value is wrong.
        field = @field_name(table, id, column)
        culprit = if @choices.get(field) == "original" { field } else { @record_name(table, id) }
        @allowed.swap_remove((culprit, "original"))
      }

      if find(@original, its_table, target) is not none and survivors is [only] {
        name = @record_name(its_table, target)
        @allowed.swap_remove((name, "remove"))
        if @choices.get(name) == "remove" { continue }
        @records[(its_table, target)] = only
        _ = @raise("{name} {@field_name(table, id, column)}", [name], ["keep"])
      }
    }
  }
}

// Returns the ids in either copy, in their merged order.
fn Merge.order(edit self, table: Size) -> List<Id> {
  ours = ids(@ours, table)
  theirs = ids(@theirs, table)
  original = ids(@original, table).filter(id => ours.has(id) and theirs.has(id))
  our_order = ours.filter(id => theirs.has(id))
  their_order = theirs.filter(id => ours.has(id))
  var is_swapped = false
  if not @format.tables[table].is_sorted
      and our_order != original
      and their_order != original
      and our_order != their_order {
    is_swapped = @raise(table_name(table), [table_name(table)], ["ours", "theirs"]) == "theirs"
  }

  if @has_crossed_removals(table) { return @order_by_original(table) }

  only_theirs_moved = our_order == original and their_order != original
  (first, second) = if only_theirs_moved or is_swapped { (theirs, ours) } else { (ours, theirs) }
  var order = copy first
  for row, id in second {
    if first.has(id) { continue }
    var at = if row == 0 { 0 } else { 1 + (order.find(second[row - 1]) else panic("it's placed")) }
    while at < order.size and not second.has(order[at]) { at += 1 }
    order.insert(at, id)
  }

  order
}

// Whether each side removed a record that's kept, while neither moved one or added the other's key.
fn Merge.has_crossed_removals(self, table: Size) -> Bool {
  (original, ours, theirs) = (ids(@original, table), ids(@ours, table), ids(@theirs, table))
  ours.all(id => original.has(id) or not theirs.has(id))
    and [ours, theirs].all(
      side => side.filter(id => original.has(id)) == original.filter(id => side.has(id))
        and @kept_ids(@original, table).any(id => not side.has(id))
    )
}

fn Merge.order_by_original(self, table: Size) -> List<Id> {
  (ours, theirs) = (@kept_ids(@ours, table), @kept_ids(@theirs, table))
  var order = @kept_ids(@original, table)
  for side in [ours, theirs] {
    for row, id in side {
      if order.has(id) { continue }
      var at = if row == 0 { 0 } else { 1 + (order.find(side[row - 1]) else panic("it's placed")) }

      // Where both have records of their own at one place, ours come first.
      if theirs.has(id) and (row == 0 or ours.has(side[row - 1])) {
        while at < order.size and not theirs.has(order[at]) { at += 1 }
      }

      order.insert(at, id)
    }
  }

  order
}

fn Merge.kept_ids(self, contents: Contents, table: Size) -> List<Id> {
  ids(contents, table).filter(id => @records.has((table, id)))
}

fn ids(contents: Contents, table: Size) -> List<Id> { contents[table].map(record => record.id) }

pub fn find(contents: Contents, table: Size, id: Id) -> Record? {
  contents[table].first_where(record => record.id == id)
}

// The ids that none of the files has in a table, shuffled.
pub fn unused_ids(files: [Contents], table: Size, edit rng: Rng) -> List<Id> {
  var ids = List.filled_by(6, id => Id(id))
  ids.retain(id => files.all(each => find(each, table, id) is none))
  rng.shuffle(edit ids)
  ids
}

pub fn Merge.record_name(self, table: Size, id: Id) -> Text {
  if table == 0 { "header" } else { "{table_name(table)}[{@key_text(table, id)}]" }
}

pub fn Merge.key_text(self, table: Size, id: Id) -> Text {
  key = @format.tables[table].fields[0]
  match key_value(key, id) {
    :number(bits) if key.kind is :number(true) and bits >> (8 * key.width - 1) == 1 =>
      "{i128(bits) - (i128(1) << (8 * key.width))}"
    :number(bits) => "{bits}"
    :text(some(text)) => "\"{text}\""
    else => panic("a key is a number or a text")
  }
}

pub fn Merge.field_name(self, table: Size, id: Id, column: Size) -> Text {
  is_bits = @format.tables[table].fields[column].kind is :bits(_, _)
  "{@record_name(table, id)}.f{column}{if is_bits { ".x" } else { "" }}"
}

test "in any format, a merge gives the plain merge's bytes and conflicts" (seed: u64) {
  check_merges(seed)
}

test "an empty text can be in a pool that has the offset 0, among reversed sections" {
  check_merges(10446745206802845759)
}

fn check_merges(seed: u64) {
  var rng = random.new(seed)
  for _ in 0..10 {
    format = draw_format(edit rng)
    (original, ours, theirs) = draw_copies(format, edit rng)
    (file, lines) = merged_copies(format, [original, ours, theirs], edit rng)

    var plain = Merge { format, original, ours, theirs }
    contents = plain.run()
    expect file == encode(format, contents, Style {})
    expect lines.map(line => subject(line)).sorted() == plain.conflicts.sorted()
  }
}

// Returns whether the merge was refused, or none if the copies themselves don't fit.
fn check_narrow_merge(seed: u64) -> Bool? {
  var rng = random.new(seed)
  var format = draw_format(edit rng)
  for edit table in format.tables { table.fields = narrowed(table.fields) }
  (original, ours, theirs) = draw_copies(format, edit rng)
  [first, second, third] = [original, ours, theirs].filter_map(
    contents => encode_if_fits(format, contents, Style {}).map(file => codec.hex(file))
  ) else return none

  var plain = Merge { format, original, ours, theirs }
  expected = encode_if_fits(format, plain.run(), Style {})
  (file, _) = merged(format.description(), first, second, third) catch DoesNotFit(_) {
    expect expected is none
    return true
  }

  expect file == expected
  false
}

test "with one-byte offsets, a merge is refused exactly if one can't be stored" (seed: u64) {
  _ = check_narrow_merge(seed)
}

// Few draws overflow only once they're merged, so this makes sure that some are tried.
test "some merges with one-byte offsets are refused, and most aren't" {
  refusals = List.filled_by(1000, seed => check_narrow_merge(u64(seed))).filter_map(it => it)
  expect 5 <= refusals.count(it => it) < refusals.size / 2
}

// This needs no model of merging, and says that a person who merges with an idle one loses nothing.
test "in any format, a copy comes through whole if the other is unchanged or the same" (seed: u64) {
  var rng = random.new(seed)
  format = draw_format(edit rng)
  original = draw_contents(format, edit rng)
  changed = edited(format, original, original, edit rng)
  for (ours, theirs) in [(changed, original), (original, changed), (changed, changed)] {
    expect merged_copies(format, [original, ours, theirs], edit rng)
      == (encode(format, sorted(format, changed), Style {}), [])
  }
}

// A changed byte often leaves a valid file, with offsets and values that the encoder never writes.
test "in any format, a damaged copy is refused, or else whatever it changed is kept" (seed: u64) {
  var rng = random.new(seed)
  var format = draw_format(edit rng)

  // Sorting would reorder what's shown.
  for edit table in format.tables { table.is_sorted = false }
  layout = format.description()
  original = encode(format, draw_contents(format, edit rng), draw_style(edit rng))
  for _ in 0..10 {
    var damaged = copy original
    at = rng.below(damaged.size)
    damaged[at] = pick(edit rng, [0, 0xff, damaged[at] +% 1, damaged[at] -% 1])

    (file, lines) = merged(
      layout,
      codec.hex(original),
      codec.hex(original),
      codec.hex(damaged),
    ) catch Damaged(_) {
      continue
    }

    expect lines.is_empty() and shown(layout, file) == shown(layout, damaged)
  }
}
