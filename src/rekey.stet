// Gives new keys to records that both sides added. It changes THEIRS before the merge, so the merge
// goes as if that copy had always used them.
import ./choices { Choices, Refusal }
import ./document { Dictionary, Document, Key, Table, is_well_formed, nothing }
import ./layout { Field, Layout }
import ./references { can_refer, is_closed }

// Returns `theirs` with the new keys.
pub fn apply(
  layout: Layout,
  choices: [Choices],
  original: Document,
  ours: Document,
  take theirs: Document,
  edit dictionary: Dictionary,
) -> Document fails Refusal {
  if not choices.any(each => each.has_rekey()) { return theirs }
  for section, each in choices {
    check(each, original[section], ours[section], theirs[section])
  }

  var document = Document()
  for section, table in theirs {
    document.push(rekeyed_table(layout, section, table, choices, edit dictionary))
  }

  document
}

fn check(choices: Choices, original: Table, ours: Table, theirs: Table) fails Refusal {
  var line_numbers = Map<Key, Int>()
  for subject, line in choices.lines {
    (:record(key), :rekey(new_key)) = (subject, line.choice) else continue
    if original.has(key) or not ours.has(key) or not theirs.has(key) {
      fail line.refusal("`rekey` is only for a record that both sides added")
    }

    if original.has(new_key) {
      fail line.refusal("the original has a record with the new key")
    }

    if ours.has(new_key) { fail line.refusal("ours has a record with the new key") }
    if theirs.has(new_key) { fail line.refusal("theirs has a record with the new key") }
    if line_numbers.put(new_key, line.number) is some(earlier) {
      fail line.refusal("line {earlier} gives the same new key")
    }
  }
}

fn rekeyed_table(
  layout: Layout,
  section: Size,
  table: Table,
  choices: [Choices],
  edit dictionary: Dictionary,
) -> Table {
  order = table.order.map(key => choices[section].new_key(key))
  size = max(table.is_present.size, dictionary.key_count(section))
  var is_present = List.filled(size, false)
  for key in order { is_present[key] = true }

  described = layout.sections[section]
  var columns = List<List<u64>>()
  for column, field in described.shape.fields {
    has_references = can_refer(field)
    is_key = described.role is :table(key_column, _) and column == key_column
    var cells = List.filled(size, u64(0))
    for row, key in order {
      cell = table.columns[column][table.order[row]]
      cells[key] = if has_references {
        rekeyed_cell(field, cell, choices, edit dictionary)
      } else if is_key {
        dictionary.key_cell(section, key)
      } else {
        cell
      }
    }

    columns.push(cells)
  }

  Table { order, is_present, columns }
}

// A list or a union may be shared with the other files, so one that changes becomes a new group.
fn rekeyed_cell(field: Field, cell: u64, choices: [Choices], edit dictionary: Dictionary) -> u64 {
  fields = match field.kind {
    :number(_, _) | :bits(_, _, _) | :string(_, _) => return cell
    :reference(_, _) if cell == nothing => return cell
    :reference(link, _) => return u64(choices[link.target].new_key(Key(cell)))
    :list(_, item) => item.fields[..]
    :union(_, _, cases) => cases[Int(dictionary.group(cell)[0])].shape.fields[..]
  }

  var group = copy dictionary.group(cell)
  for index in 0..group.size - 1 {
    inner = fields[index % fields.size]
    group[1 + index] = rekeyed_cell(inner, group[1 + index], choices, edit dictionary)
  }

  dictionary.add_group(group)
}
