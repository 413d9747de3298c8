// Gives new keys to records that both sides added. It changes THEIRS before the merge, so the merge
// goes as if that copy had always used them.
import ./choices { Choices, Refusal }
import ./document { Dictionary, Document, Key, RecordId, Table, is_well_formed, nothing }
import ./groups
import ./layout { Field, Layout }
import ./records { value }
import ./references { can_refer, has_link, has_record, has_reference, is_closed, refers_to }

part rekey_proofs

// Returns `theirs` with the new keys.
pub fn apply(
  layout: Layout,
  choices: [Choices],
  original: Document,
  ours: Document,
  take theirs: Document,
  edit dictionary: Dictionary,
) -> Document fails Refusal {
  proved require is_well_formed(original, layout) and is_well_formed(ours, layout)
  proved require is_well_formed(theirs, layout) and choices.size == layout.sections.size

  claim dictionary.extends(old dictionary)
  claim if succeeds { is_well_formed(result, layout) }

  // Without a rekey, nothing changes. With one, each record and each reference has its new key.
  claim if not choices.any(each => each.has_rekey()) { succeeds and result == old theirs }
  claim if succeeds and choices.any(each => each.has_rekey()) {
    every section, table in result {
      is_rekeyed_table(table, (old theirs)[section], section, layout, choices, dictionary)
    }
  }

  // A new key can't make a reference dangle, or lead to somebody else's record.
  claim if succeeds and is_closed(old theirs, layout, dictionary) {
    is_closed(result, layout, dictionary)
  }

  claim if succeeds {
    every section, each in choices {
      are_new_keys_free(each, original[section], ours[section], (old theirs)[section])
    }
  }

  if not choices.any(each => each.has_rekey()) { return theirs }
  for section, each in choices {
    check(each, original[section], ours[section], theirs[section])
  }

  var document = Document()
  for section, table in theirs {
    invariant document.size == section and dictionary.extends(old dictionary)

    // The groups that a later table adds don't change what the earlier ones mean.
    invariant every done, each in document {
      each.is_listed() and is_rekeyed_table(each, theirs[done], done, layout, choices, dictionary)
    }

    document.push(rekeyed_table(layout, section, table, choices, edit dictionary))
  }

  proof stays_closed(document, theirs, layout, choices, dictionary)
  document
}

fn check(choices: Choices, original: Table, ours: Table, theirs: Table) fails Refusal {
  claim if succeeds { are_new_keys_free(choices, original, ours, theirs) }

  var owners = Map<Key, Key>()  // The record that each new key is for.
  for subject, line in choices.lines {
    // Each rekey so far is allowed, and has a new key of its own.
    invariant every done: Key {
      if not _rest.has(:record(done)) and choices.get(:record(done)) is some(:rekey(given)) {
        is_allowed(done, given, original, ours, theirs) and owners.get(given) == done
      }
    }

    (:record(key), :rekey(new_key)) = (subject, line.choice) else continue
    if original.has(key) or not ours.has(key) or not theirs.has(key) {
      fail line.refusal("`rekey` is only for a record that both sides added")
    }

    if original.has(new_key) {
      fail line.refusal("the original has a record with the new key")
    }

    if ours.has(new_key) { fail line.refusal("ours has a record with the new key") }
    if theirs.has(new_key) { fail line.refusal("theirs has a record with the new key") }
    if owners.put(new_key, key) is some(other) {
      fail line.refusal("line {choices.lines[:record(other)].number} gives the same new key")
    }
  }
}

fn rekeyed_table(
  layout: Layout,
  section: Size,
  table: Table,
  choices: [Choices],
  edit dictionary: Dictionary,
) -> Table {
  proved require table.is_listed() and section < choices.size and section < layout.sections.size
  proved require table.columns.size == layout.sections[section].shape.fields.size
  proved require keeps_apart(choices[section], table)

  claim dictionary.extends(old dictionary)
  claim result.is_listed() and is_rekeyed_table(result, table, section, layout, choices, dictionary)

  order = table.order.map(key => choices[section].new_key(key))
  size = max(table.is_present.size, dictionary.key_count(section))
  var is_present = List.filled(size, false)
  for row, key in order {
    invariant every each in order[..row] { each < size and is_present[each] }
    invariant every each, is_in in is_present { is_in == order[..row].has(each) }

    is_present[key] = true
  }

  described = layout.sections[section]
  var columns = List<List<u64>>()
  for column, field in described.shape.fields {
    invariant dictionary.extends(old dictionary) and columns.size == column
    invariant every done, earlier in columns {
      earlier.size == size and every row, key in order {
        is_rekeyed_field(
          described.shape.fields[done],
          described.has_key_in(done),
          table.columns[done][table.order[row]],
          earlier[key],
          choices,
          dictionary,
        )
      }
    }

    has_references = can_refer(field)
    var cells = List.filled(size, u64(0))
    spec start = dictionary
    for row, key in order {
      invariant dictionary.extends(start) and cells.size == size
      invariant every done in 0..row {
        is_rekeyed_field(
          field,
          described.has_key_in(column),
          table.columns[column][table.order[done]],
          cells[order[done]],
          choices,
          dictionary,
        )
      }

      cell = table.columns[column][table.order[row]]
      cells[key] = if has_references {
        rekeyed_cell(field, cell, choices, edit dictionary)
      } else if described.has_key_in(column) {
        dictionary.key_cell(section, key)
      } else {
        cell
      }
    }

    columns.push(cells)
  }

  Table { order, is_present, columns }
}

// A list or a union may be shared with the other files, so one that changes becomes a new group.
fn rekeyed_cell(field: Field, cell: u64, choices: [Choices], edit dictionary: Dictionary) -> u64 {
  claim dictionary.extends(old dictionary)
  claim stays_rekeyed(field, cell, result, choices, dictionary)

  match field.kind {
    :number(_, _) | :bits(_, _, _) | :string(_, _) => cell
    :reference(_, _) if cell == nothing => cell
    :reference(link, _) => u64(choices[link.target].new_key(Key(cell)))
    :list(_, _, _) | :union(_, _, _) => {
      before = copy dictionary.group(cell)
      var after = copy before
      spec var done = 0
      groups.walk(field, before, (at, inner) => {
        invariant dictionary.extends(old dictionary)
        invariant are_rekeyed(field, before, after, done, choices, dictionary)

        after[at] = rekeyed_cell(inner, before[at], choices, edit dictionary)
        spec done += 1
      })

      // The walk has reached every value.
      prove done == before.size - 1
      dictionary.add_group(after)
    }
  }
}

// Only a record that both added gets a new key, and no file or other record has that.
spec fn are_new_keys_free(choices: Choices, original: Table, ours: Table, theirs: Table) -> Bool {
  keeps_apart(choices, theirs) and every key: Key {
    if choices.get(:record(key)) is some(:rekey(new_key)) {
      is_allowed(key, new_key, original, ours, theirs)
    }
  }
}

spec fn is_allowed(key: Key, new_key: Key, original: Table, ours: Table, theirs: Table) -> Bool {
  not original.has(key)
    and ours.has(key)
    and theirs.has(key)
    and not (original.has(new_key) or ours.has(new_key) or theirs.has(new_key))
}

spec fn keeps_apart(choices: Choices, table: Table) -> Bool {
  every a: Key {
    every b: Key {
      if table.has(a) and table.has(b) and a != b { choices.new_key(a) != choices.new_key(b) }
    }
  }
}

// Each record is in its row, under its new key. Apart from its key field, it differs only in the
// keys that it refers to.
spec fn is_rekeyed_table(
  after: Table,
  before: Table,
  section: Size,
  layout: Layout,
  choices: [Choices],
  dictionary: Dictionary,
) -> Bool {
  described = layout.sections.get(section) else return false
  section < choices.size
    and after.order.size == before.order.size
    and after.columns.size == described.shape.fields.size
    and every row, key in before.order {
      after.order[row] == choices[section].new_key(key)
        and every column, field in described.shape.fields {
          value(before, key, column) is some(was)
            and value(after, after.order[row], column) is some(now)
            and is_rekeyed_field(field, described.has_key_in(column), was, now, choices, dictionary)
        }
    }
}

spec fn is_rekeyed_field(
  field: Field,
  is_key: Bool,
  before: u64,
  after: u64,
  choices: [Choices],
  dictionary: Dictionary,
) -> Bool {
  if has_reference(field) {
    stays_rekeyed(field, before, after, choices, dictionary)
  } else {
    is_key or after == before
  }
}

// Whether each reference in a cell, at any depth, leads to the same record under its new key.
spec fn is_rekeyed(
  field: Field,
  before: u64,
  after: u64,
  choices: [Choices],
  dictionary: Dictionary,
) -> Bool {
  was = dictionary.cells(before)
  now = dictionary.cells(after)
  is_alike = was.size > 0 and now.size == was.size and now[0] == was[0]
  match field.kind {
    :number(_, _) | :bits(_, _, _) | :string(_, _) => after == before
    :reference(_, _) if before == nothing => after == nothing
    :reference(link, _) => link.target < choices.size
      and Key.of(before) is some(key)
      and after == choices[link.target].new_key(key)
    :list(_, _, item) => is_alike and every index in 0..was.size - 1 {
      item.fields.size > 0
        and is_rekeyed(
          item.fields[index % item.fields.size],
          was[1 + index],
          now[1 + index],
          choices,
          dictionary,
        )
    }
    :union(_, _, cases) => {
      if not is_alike or was[0] >= cases.size { return false }
      fields = cases[Int(was[0])].shape.fields
      every index in 0..was.size - 1 {
        fields.size > 0
          and is_rekeyed(
            fields[index % fields.size],
            was[1 + index],
            now[1 + index],
            choices,
            dictionary,
          )
      }
    }
  }
}
