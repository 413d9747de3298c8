// Puts conflicts into words. Each line starts with the field, the record or the table that it's
// about, and ends with what the merged file has, or with what was chosen.
import ./choices { Choice }
import ./conflicts { Conflict }
import ./display { Display }
import ./document { Key, Table }
import ./order { Order }
import ./records { Merged }
import ./references

pub data Report { display: Display, tables: [Merged] }

// A conflict, the choice that settled it if one did, and the line that tells the user about it.
pub data Notice { section: Size, conflict: Conflict, choice: Choice?, line: Text }

pub fn Report.notices(self, orders: [Order]) -> List<Notice> {
  proved require orders.size == @tables.size

  // Each conflict has a notice, and nothing else does.
  claim every section: Size {
    every conflict: Conflict {
      mentions(result, section, conflict) == is_raised(conflict, section, @tables, orders)
    }
  }

  // Each line starts with the name of what it's about.
  claim every notice in result { @starts_with_subject(notice) }
  claim every notice in result { @is_answered(notice) }

  var notices = List<Notice>()
  for section, table in @tables {
    invariant every other: Size {
      every conflict: Conflict {
        mentions(notices, other, conflict)
          == (other < section and is_raised(conflict, other, @tables, orders))
      }
    }

    conflicts = table.conflicts.sorted_by(each => each.key())
    for at, next in conflicts {
      invariant every notice in notices { @starts_with_subject(notice) }
      invariant every other: Size {
        every conflict: Conflict {
          mentions(notices, other, conflict)
            == if other == section {
              conflict is :over_record(done) and conflicts[..at].has(done)
            } else {
              other < section and is_raised(conflict, other, @tables, orders)
            }
        }
      }

      notices.push(@notice(section, :over_record(next)))
    }

    if orders[section].is_conflict { notices.push(@notice(section, :over_order)) }
  }

  notices
}

fn Report.starts_with_subject(self, notice: Notice) -> Bool {
  section = @display.layout.sections[notice.section]
  subject = match notice.conflict {
    :over_order => section.name
    :over_record(:clash(key, column)) =>
      "{@display.record_name(notice.section, key)}.{section.shape.fields[column].name}"
    :over_record(:removal(key) | :reference(key, _, _)) => @display.record_name(notice.section, key)
  }

  notice.line.starts_with("{subject}: ")
}

spec fn Report.is_answered(self, notice: Notice) -> Bool {
  notice.section < @tables.size
    and notice.choice == @tables[notice.section].choices.answer(notice.conflict)
}

pub spec fn mentions(notices: [Notice], section: Int, conflict: Conflict) -> Bool {
  notices.any(notice => notice.section == section and notice.conflict == conflict)
}

pub spec fn is_raised(
  conflict: Conflict,
  section: Size,
  tables: [Merged],
  orders: [Order],
) -> Bool {
  match conflict {
    :over_record(inner) => section < tables.size and tables[section].conflicts.has(inner)
    :over_order => section < orders.size and orders[section].is_conflict
  }
}

fn Report.notice(self, section: Size, conflict: Conflict) -> Notice {
  choice = @tables[section].choices.answer(conflict)
  var line = @description(section, conflict)
  match choice {
    some(chosen) => line.add("; chose {chosen}")
    none => line.add("; {unsettled_ending(conflict)}")
  }

  Notice { section, conflict, choice, line }
}

fn unsettled_ending(conflict: Conflict) -> Str {
  match conflict {
    :over_order => "kept the order of ours"
    :over_record(:clash(_, _)) => "kept ours"
    :over_record(:removal(_) | :reference(_, _, _)) => "kept the record"
  }
}

fn Report.description(self, section: Size, conflict: Conflict) -> Text {
  match conflict {
    :over_order => "{@display.layout.sections[section].name}: both ordered the records differently"
    :over_record(:clash(key, column)) => @field_line(section, key, column)
    :over_record(:removal(key)) => @removal_line(section, key, @changes(section, key))
    :over_record(:reference(key, referrer, column)) => @removal_line(
      section,
      key,
      "{@display.field_path(referrer.section, referrer.key, column)} refers to it",
    )
  }
}

fn Report.field_line(self, section: Size, key: Key, column: Size) -> Text {
  copies = @tables[section].copies
  ours = @value(section, copies.ours, key, column)
  theirs = @value(section, copies.theirs, key, column) + @removal_note(section, key, column)
  cause = if copies.original.has(key) {
    "both changed it from {@value(section, copies.original, key, column)}, ours to {ours} and theirs to {theirs}"
  } else {
    "both added the record, ours with {ours} and theirs with {theirs}"
  }

  "{@display.field_path(section, key, column)}: {cause}"
}

// Unless their value is chosen, the records that it refers to may not be in the merged file.
fn Report.removal_note(self, section: Size, key: Key, column: Size) -> Text {
  field = @display.layout.sections[section].shape.fields[column]
  cell = @tables[section].copies.theirs.columns[column][key]
  names = references.removed_targets(field, cell, @display.dictionary, @tables)
    .map(target => @display.record_name(target.section, target.key))
  if names.is_empty() { "" } else { " (but ours removed {names.join(", ")})" }
}

fn Report.removal_line(self, section: Size, key: Key, objection: Str) -> Text {
  remover = if @tables[section].copies.ours.has(key) { "theirs" } else { "ours" }
  "{@display.record_name(section, key)}: {remover} removed it, but {objection}"
}

// What the side that still has the record did to it.
fn Report.changes(self, section: Size, key: Key) -> Text {
  copies = @tables[section].copies
  is_ours = copies.ours.has(key)
  side = if is_ours { copies.ours } else { copies.theirs }
  var changes = List<Text>()
  for column, field in @display.layout.sections[section].shape.fields {
    if side.columns[column][key] == copies.original.columns[column][key] { continue }
    before = @value(section, copies.original, key, column)
    changes.push("{field.name} from {before} to {@value(section, side, key, column)}")
  }

  "{if is_ours { "ours" } else { "theirs" }} changed {changes.join(", ")}"
}

fn Report.value(self, section: Size, table: Table, key: Key, column: Size) -> Text {
  @display.value(@display.layout.sections[section].shape.fields[column], table.columns[column][key])
}
