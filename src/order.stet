// Merges the order of a table's records.
import ./document { Dictionary, Key, Table }
import ./layout { Layout }
import ./records { Copies, Merged }

pub data Order { keys: List<Key>, is_conflict: Bool }

pub fn of_section(layout: Layout, dictionary: Dictionary, section: Size, merged: Merged) -> Order {
  described = layout.sections[section]
  :table(key_column, true) = described.role else return merge(merged.copies, merged.is_kept)

  var keys = weave(merged.copies.ours, merged.copies.theirs)
  keys.retain(key => merged.is_kept[key])
  cells = merged.columns[key_column]
  match described.shape.fields[key_column].kind {
    :number(slot, :signed) => keys.sort_by(key => slot.width.signed(cells[key]))
    :number(_, _) => keys.sort_by(key => cells[key])
    else => keys.sort_by(key => dictionary.string(cells[key]))
  }

  Order { keys, is_conflict: false }
}

// One side leads, which is the one that moved records, or else ours. A record that only the other
// side has goes after the one that it follows there, and after the leader's own additions.
fn merge(copies: Copies, is_kept: [Bool]) -> Order {
  original = shared_keys(copies, copies.original)
  ours = shared_keys(copies, copies.ours)
  theirs = shared_keys(copies, copies.theirs)
  var keys = if ours == original and theirs != original {
    weave(copies.theirs, copies.ours)
  } else {
    weave(copies.ours, copies.theirs)
  }

  keys.retain(key => is_kept[key])
  Order { keys, is_conflict: ours != theirs and ours != original and theirs != original }
}

// The records that both sides have, in the table's order.
fn shared_keys(copies: Copies, table: Table) -> List<Key> {
  table.order.filter(key => copies.ours.has(key) and copies.theirs.has(key))
}

// Returns every key of either table, once.
fn weave(leader: Table, follower: Table) -> List<Key> {
  // For each key, the row after it in the follower.
  var next_row = List.filled(follower.is_present.size, Size(0))
  for row, key in follower.order { next_row[key] = row + 1 }

  var keys = List<Key>(), pending_row: Size = 0
  for key in leader.order {
    if follower.has(key) {
      add_followers_own(follower.order[pending_row..], leader, edit keys)
      pending_row = next_row[key]
    }

    keys.push(key)
  }

  add_followers_own(follower.order[pending_row..], leader, edit keys)
  keys
}

// Adds keys up to the first that the leader has too.
fn add_followers_own(rows: [Key], leader: Table, edit keys: List<Key>) {
  keys.extend(rows[..rows.find_where(key => leader.has(key)) else rows.size])
}
