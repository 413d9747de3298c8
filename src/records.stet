// Merges the records of one table, field by field. It knows nothing of layouts or of order.
import ./document { Key, Table }

pub data Copies { original: Table, ours: Table, theirs: Table }
  where ours.columns.size == original.columns.size, theirs.columns.size == original.columns.size

pub data RecordId { section: Size, key: Key }

pub type Conflict =
  // The two sides gave a field different new values. Ours is kept.
  | field(key: Key, column: Size)
  // One side removed a record that the other changed. It's kept.
  | removal(key: Key)
  // One side removed a record that a field of another record refers to. It's kept.
  | reference(key: Key, referrer: RecordId, column: Size)

pub fn Conflict.key(self) -> Key {
  match self {
    :field(key, _) | :removal(key) | :reference(key, _, _) => key
  }
}

// `columns` also has the cells of a record that one side removed, so that it can be kept after all.
pub type Merged {
  pub readonly copies: Copies,
  pub readonly is_kept: List<Bool>,
  pub readonly columns: List<List<u64>>,
  pub readonly conflicts: List<Conflict>,
}
  claim @is_kept.size == @copies.key_count() and @columns.size == @copies.width()
  claim every cells in @columns { cells.size == @is_kept.size }

pub fn Copies.width(self) -> Size { @original.columns.size }

pub fn Copies.key_count(self) -> Size {
  max(@original.is_present.size, max(@ours.is_present.size, @theirs.is_present.size))
}

pub fn Copies.is_removed_by_one(self, key: Key) -> Bool {
  @original.has(key) and @ours.has(key) != @theirs.has(key)
}

pub fn Merged.new(take copies: Copies) -> Merged {
  key_count = copies.key_count()
  is_kept = List.filled_by(key_count, key => copies.keeps(key))
  columns = List.filled_by(copies.width(), column => copies.merged_column(column))
  var conflicts = List<Conflict>()
  for key in 0..key_count { copies.add_conflicts(key, edit conflicts) }
  Merged { copies, is_kept, columns, conflicts }
}

pub fn Merged.keep_for_reference(edit self, key: Key, referrer: RecordId, column: Size) {
  require @copies.is_removed_by_one(key)

  @is_kept[key] = true
  @conflicts.push(:reference(key, referrer, column))
}

pub fn Merged.into_table(take self, take order: List<Key>) -> Table {
  Table { order, is_present: @is_kept, columns: @columns }
}

fn Copies.keeps(self, key: Key) -> Bool {
  match (@ours.has(key), @theirs.has(key)) {
    (true, true) => true
    (true, false) => @is_new_or_changed(@ours, key)
    (false, true) => @is_new_or_changed(@theirs, key)
    (false, false) => false
  }
}

fn Copies.is_new_or_changed(self, side: Table, key: Key) -> Bool {
  require side.has(key), side.columns.size == @width()

  if not @original.has(key) { return true }
  for column, cells in side.columns {
    if cells[key] != @original.columns[column][key] { return true }
  }

  false
}

fn Copies.merged_column(self, column: Size) -> List<u64> {
  require column < @width()

  original = @original.columns[column]
  ours = @ours.columns[column]
  theirs = @theirs.columns[column]
  List.filled_by(@key_count(), key => match (@ours.has(key), @theirs.has(key)) {
    (true, true) if @original.has(key) and ours[key] == original[key] => theirs[key]
    (true, _) => ours[key]
    (false, true) => theirs[key]
    (false, false) => 0
  })
}

fn Copies.add_conflicts(self, key: Key, edit conflicts: List<Conflict>) {
  if not (@ours.has(key) and @theirs.has(key)) {
    if @original.has(key) and @keeps(key) { conflicts.push(:removal(key)) }
    return
  }

  for column in 0..@width() {
    ours = @ours.columns[column][key]
    theirs = @theirs.columns[column][key]
    if ours == theirs { continue }
    if @original.has(key) {
      original = @original.columns[column][key]
      if ours == original or theirs == original { continue }
    }

    conflicts.push(:field(key, column))
  }
}
