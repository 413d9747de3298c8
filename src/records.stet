// Merges the records of one table, field by field. It knows nothing of layouts or of order.
import ./choices { Choices }
import ./conflicts { RecordConflict }
import ./document { Key, RecordId, Table }

pub data Copies { original: Table, ours: Table, theirs: Table }
  where ours.columns.size == original.columns.size, theirs.columns.size == original.columns.size

// `columns` also has the cells of a record that one side removed, so that it can be kept after all.
pub type Merged {
  pub readonly copies: Copies,
  pub readonly choices: Choices,
  pub readonly is_kept: List<Bool>,
  pub readonly columns: List<List<u64>>,
  pub readonly conflicts: List<RecordConflict>,
}
  claim @is_kept.size == @copies.key_count() and @columns.size == @copies.original.columns.size
  claim @is_kept.size >= @copies.ours.is_present.size
    and @is_kept.size >= @copies.theirs.is_present.size
  claim every cells in @columns { cells.size == @is_kept.size }

  // Every field of every record obeys the rules below.
  claim every key in 0..@is_kept.size {
    every column in 0..@columns.size {
      obeys_rules(
        value(@copies.original, key, column),
        value(@copies.ours, key, column),
        value(@copies.theirs, key, column),
        merged: if @is_kept[key] { @columns[column][key] } else { none },
        is_named: @conflicts.any(conflict => names(conflict, key, column)),
        is_undone: is_undone(@copies, @choices, key, column),
      )
    }
  }

  // A field only goes back to its original value in a conflict.
  claim every key in 0..@is_kept.size {
    every column in 0..@columns.size {
      if is_undone(@copies, @choices, key, column) { @conflicts.has(:clash(key, column)) }
    }
  }

  // A record is only left out if somebody removed it, even in a table that has no fields.
  claim every key, is_kept in @is_kept {
    if is_kept {
      @copies.ours.has(key) or @copies.theirs.has(key)
    } else {
      @copies.is_removed_by_one(key) or not (@copies.ours.has(key) or @copies.theirs.has(key))
    }
  }

  // The cells don't depend on `is_kept`, so keeping a record later can't break those rules.
  claim every key in 0..@is_kept.size {
    every column in 0..@columns.size {
      @columns[column][key] == chosen(@copies, @choices, key, column)
    }
  }

  // Naming everything would satisfy the rules, so each conflict also has to have a cause.
  claim every conflict in @conflicts { has_cause(conflict, @copies) }

  // A conflict never costs anyone a record, unless that's chosen. Then nothing brings it back.
  claim every conflict in @conflicts {
    @is_kept.get(conflict.key()) == true or (conflict is :removal(key) and @choices.removes(key))
  }

  claim every key, is_kept in @is_kept { not (is_kept and is_dropped(@copies, @choices, key)) }

// A field has no value in a copy that lacks its record, so adding or removing a record is a change
// to each of its fields.
pub spec fn value(table: Table, key: Int, column: Int) -> u64? {
  if 0 <= key < table.is_present.size
      and table.is_present[key]
      and 0 <= column < table.columns.size {
    table.columns[column][key]
  } else {
    none
  }
}

pub spec fn obeys_rules(
  original: u64?,
  ours: u64?,
  theirs: u64?,
  merged: u64?,
  is_named: Bool,
  is_undone: Bool,
) -> Bool {
  // A change made on only one side is kept unless it's named in a conflict.
  keeps_ours = theirs != original or merged == ours or is_named
  keeps_theirs = ours != original or merged == theirs or is_named

  // Different changes to the same field are never settled silently.
  reports_clash = ours == original or theirs == original or ours == theirs or is_named

  // Conflict or not, nobody finds a value that neither of them had, unless they chose the original.
  is_known = if is_undone { merged == original } else { merged == ours or merged == theirs }
  keeps_ours and keeps_theirs and reports_clash and is_known
}

pub spec fn names(conflict: RecordConflict, key: Int, column: Int) -> Bool {
  match conflict {
    :clash(its_key, its_column) => its_key == key and its_column == column
    :removal(its_key) | :reference(its_key, _, _) => its_key == key
  }
}

spec fn all_differ(copies: Copies, key: Int, column: Int) -> Bool {
  original = value(copies.original, key, column)
  ours = value(copies.ours, key, column)
  theirs = value(copies.theirs, key, column)
  ours != original and theirs != original and ours != theirs
}

pub spec fn has_cause(conflict: RecordConflict, copies: Copies) -> Bool {
  match conflict {
    :clash(key, column) =>
      copies.ours.has(key) and copies.theirs.has(key) and all_differ(copies, key, column)
    :removal(key) => is_gone_from_one(copies, key)
      and any column in 0..copies.original.columns.size { all_differ(copies, key, column) }
    :reference(key, _, _) => is_gone_from_one(copies, key)
  }
}

spec fn is_gone_from_one(copies: Copies, key: Key) -> Bool {
  copies.original.has(key) and copies.ours.has(key) != copies.theirs.has(key)
}

// A clash over a removed record is a removal, which names the rest of its fields too.
spec fn Copies.is_reported(self, key: Key, conflicts: [RecordConflict]) -> Bool {
  every column in 0..@original.columns.size {
    if all_differ(self, key, column) {
      conflicts.has(if is_gone_from_one(self, key) { :removal(key) } else { :clash(key, column) })
    }
  }
}

pub spec fn is_undone(copies: Copies, choices: Choices, key: Key, column: Size) -> Bool {
  copies.original.has(key)
    and has_cause(:clash(key, column), copies)
    and choices.answer(:over_record(:clash(key, column))) == :original
}

spec fn chosen(copies: Copies, choices: Choices, key: Key, column: Size) -> u64 {
  ours = value(copies.ours, key, column)
  theirs = value(copies.theirs, key, column)
  if is_undone(copies, choices, key, column) {
    value(copies.original, key, column) else 0
  } else if ours == value(copies.original, key, column)
      or (all_differ(copies, key, column)
        and choices.prefers_theirs(:over_record(:clash(key, column)))) {
    theirs else ours else 0
  } else {
    ours else theirs else 0
  }
}

pub fn Copies.width(self) -> Size { @original.columns.size }

pub fn Copies.key_count(self) -> Size {
  max(@original.is_present.size, max(@ours.is_present.size, @theirs.is_present.size))
}

pub fn Copies.is_removed_by_one(self, key: Key) -> Bool {
  @original.has(key) and @ours.has(key) != @theirs.has(key)
}

pub fn Copies.is_removed(self, key: Key) -> Bool {
  @original.has(key) and not (@ours.has(key) and @theirs.has(key))
}

pub fn Copies.is_added_by_both(self, key: Key) -> Bool {
  not @original.has(key) and @ours.has(key) and @theirs.has(key)
}

pub fn Copies.is_their_new(self, key: Key) -> Bool {
  not @original.has(key) and not @ours.has(key) and @theirs.has(key)
}

fn is_dropped(copies: Copies, choices: Choices, key: Key) -> Bool {
  copies.is_removed_by_one(key) and choices.removes(key)
}

pub fn Merged.new(take copies: Copies, take choices: Choices = Choices {}) -> Merged {
  claim every conflict in result.conflicts { conflict is not :reference(_, _, _) }

  key_count = copies.key_count()
  is_kept =
    List.filled_by(key_count, key => copies.keeps(key) and not is_dropped(copies, choices, key))
  columns = List.filled_by(copies.width(), column => copies.merged_column(column, choices))
  var conflicts = List<RecordConflict>()
  for key in 0..key_count {
    // Each clash so far is named.
    invariant every done in 0..key { copies.is_reported(done, conflicts) }

    // Nothing else is.
    invariant every conflict in conflicts {
      has_cause(conflict, copies) and conflict is not :reference(_, _, _)
    }

    copies.add_conflicts(key, edit conflicts)
  }

  // Without this step, the search for a proof of the rules only just finishes.
  prove every key in 0..key_count {
    every column in 0..copies.width() {
      copies.is_merged(choices, key, column, is_kept[key], conflicts)
    }
  } by {
    field_obeys_rules(copies, choices, key, column, is_kept[key], conflicts)
  }

  Merged { copies, choices, is_kept, columns, conflicts }
}

spec fn Copies.is_merged(
  self,
  choices: Choices,
  key: Key,
  column: Size,
  is_kept: Bool,
  conflicts: [RecordConflict],
) -> Bool {
  obeys_rules(
    value(@original, key, column),
    value(@ours, key, column),
    value(@theirs, key, column),
    merged: if is_kept { chosen(self, choices, key, column) } else { none },
    is_named: conflicts.any(conflict => names(conflict, key, column)),
    is_undone: is_undone(self, choices, key, column),
  )
}

proof fn field_obeys_rules(
  copies: Copies,
  choices: Choices,
  key: Key,
  column: Size,
  is_kept: Bool,
  conflicts: [RecordConflict],
) {
  require column < copies.width(),
    is_kept == (copies.keeps(key) and not is_dropped(copies, choices, key)),
    copies.is_reported(key, conflicts)

  claim copies.is_merged(choices, key, column, is_kept, conflicts)
}

// Whether a removed record can be kept after all.
pub fn Merged.can_keep(self, key: Key) -> Bool {
  @copies.is_removed_by_one(key) and not @choices.removes(key)
}

pub fn Merged.keep_for_reference(edit self, key: Key, referrer: RecordId, column: Size) {
  require @can_keep(key)

  @is_kept[key] = true
  @conflicts.push(:reference(key, referrer, column))
}

pub fn Merged.into_table(take self, take order: List<Key>) -> Table {
  claim result.is_present == old @is_kept and result.columns == old @columns

  // allow(slow-guard): the check is one comparison for each column.
  Table { order, is_present: @is_kept, columns: @columns }
}

fn Copies.keeps(self, key: Key) -> Bool {
  match (@ours.has(key), @theirs.has(key)) {
    (true, true) => true
    (true, false) => @is_new_or_changed(@ours, key)
    (false, true) => @is_new_or_changed(@theirs, key)
    (false, false) => false
  }
}

fn Copies.is_new_or_changed(self, side: Table, key: Key) -> Bool {
  require side.has(key), side.columns.size == @width()

  claim result
    == (not @original.has(key)
      or any column in 0..@width() { value(side, key, column) != value(@original, key, column) })

  if not @original.has(key) { return true }
  for column, cells in side.columns {
    if cells[key] != @original.columns[column][key] { return true }
  }

  false
}

fn Copies.merged_column(self, column: Size, choices: Choices) -> List<u64> {
  require column < @width()

  claim result.size == @key_count()
  claim every key in 0..result.size { result[key] == chosen(self, choices, key, column) }

  original = @original.columns[column]
  ours = @ours.columns[column]
  theirs = @theirs.columns[column]
  List.filled_by(@key_count(), key => match (@ours.has(key), @theirs.has(key)) {
    (true, true) if @original.has(key) and ours[key] == original[key] => theirs[key]
    (true, true) if @clashes(key, column) => match choices.answer(
      :over_record(:clash(key, column))
    ) {
      some(:theirs) => theirs[key]
      some(:original) if @original.has(key) => original[key]
      else => ours[key]
    }
    (true, _) => ours[key]
    (false, true) => theirs[key]
    (false, false) => 0
  })
}

fn Copies.add_conflicts(self, key: Key, edit conflicts: List<RecordConflict>) {
  claim every conflict in old conflicts { conflicts.has(conflict) }
  claim every conflict in conflicts {
    (old conflicts).has(conflict)
      or (has_cause(conflict, self) and conflict is not :reference(_, _, _))
  }

  claim @is_reported(key, conflicts)

  if not (@ours.has(key) and @theirs.has(key)) {
    if @original.has(key) and @keeps(key) { conflicts.push(:removal(key)) }
    return
  }

  for column in 0..@width() {
    if @clashes(key, column) { conflicts.push(:clash(key, column)) }
  }
}

// Whether the two sides, which both have the record, gave its field different new values.
fn Copies.clashes(self, key: Key, column: Size) -> Bool {
  ours = @ours.columns[column][key]
  theirs = @theirs.columns[column][key]
  if ours == theirs { return false }
  if not @original.has(key) { return true }
  original = @original.columns[column][key]
  ours != original and theirs != original
}
