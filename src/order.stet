// Merges the order of a table's records.
import ./document { Dictionary, Key, Table, lists_each_once }
import ./layout { Kind, Layout, Section }
import ./records { Copies, Merged }

part order_proofs

pub data Order { keys: List<Key>, is_conflict: Bool }

pub fn of_section(layout: Layout, dictionary: Dictionary, section: Size, merged: Merged) -> Order {
  proved require are_listed(merged.copies)

  // Every record that's kept is placed once.
  claim lists_each_once(result.keys, merged.is_kept)
  claim is_merged(
    result.keys,
    result.is_conflict,
    layout.sections[section],
    merged.copies,
    merged.choices.get(:order) == :theirs,
    merged.is_kept,
    merged.columns,
    dictionary,
  )

  described = layout.sections[section]
  :table(key_column, true) = described.role
    else return merge(merged.copies, merged.is_kept, merged.choices.prefers_theirs(:over_order))

  var keys = weave(merged.copies.ours, merged.copies.theirs)
  keys.retain(key => merged.is_kept[key])
  cells = merged.columns[key_column]
  match described.shape.fields[key_column].kind {
    :number(slot, :signed) => keys.sort_by(key => slot.width.signed(cells[key]))
    :number(_, _) => keys.sort_by(key => cells[key])
    else => keys.sort_by(key => dictionary.string(cells[key]))
  }

  Order { keys, is_conflict: false }
}

// The original gives the order if both sides agree with it. Otherwise one side leads, which is the
// one that moved records. If both did, it's ours unless theirs is chosen. A record that only the
// other side has goes after the one that it follows there, and after the leader's own additions.
fn merge(copies: Copies, is_kept: [Bool], prefers_theirs: Bool = false) -> Order {
  proved require can_merge(copies, is_kept)

  claim lists_each_once(result.keys, is_kept)
  claim obeys_rules(result.keys, result.is_conflict, copies, prefers_theirs, is_kept)
  claim loses_no_move(result.keys, copies, result.is_conflict)
  claim invents_no_move(result.keys, copies, is_kept)

  original = shared_keys(copies, copies.original)
  ours = shared_keys(copies, copies.ours)
  theirs = shared_keys(copies, copies.theirs)
  is_conflict = ours != theirs and ours != original and theirs != original
  keys = if agree_with_original(copies) {
    follow_original(copies, is_kept)
  } else if (ours == original and theirs != original) or (is_conflict and prefers_theirs) {
    weave_kept(copies.theirs, copies.ours, is_kept)
  } else {
    weave_kept(copies.ours, copies.theirs, is_kept)
  }

  proof rules_lose_no_move(keys, is_conflict, copies, prefers_theirs, is_kept)
  Order { keys, is_conflict }
}

// Whether nobody moved a record, and they added no key in common.
fn agree_with_original(copies: Copies) -> Bool {
  claim result == is_unmoved(copies)

  Copies { original, ours, theirs } = copies
  common_keys(ours, original) == common_keys(original, ours)
    and common_keys(theirs, original) == common_keys(original, theirs)
    and ours.order.all(key => original.has(key) or not theirs.has(key))
}

// The records that another table has too, in the first one's order.
fn common_keys(table: Table, other: Table) -> List<Key> {
  claim result == part_in(table.order, other)

  table.order.filter(key => other.has(key))
}

fn kept_keys(keys: [Key], is_kept: [Bool]) -> List<Key> {
  claim result == kept_part(keys, is_kept)

  keys.filter(key => is_kept.get(key) == true)
}

// Places the original's records in its order, with each side's new records between them.
fn follow_original(copies: Copies, is_kept: [Bool]) -> List<Key> {
  proved require can_merge(copies, is_kept) and is_unmoved(copies)

  claim lists_each_once(result, is_kept)
  claim part_in(result, copies.original) == kept_part(copies.original.order, is_kept)
  claim is_led_by(result, copies.ours, copies.theirs, is_kept)
  claim is_led_by(result, copies.theirs, copies.ours, is_kept)

  original = kept_keys(copies.original.order, is_kept)
  ours = kept_keys(copies.ours.order, is_kept)
  theirs = kept_keys(copies.theirs.order, is_kept)
  var keys = List<Key>(), our_row: Size = 0, their_row: Size = 0
  proof kept_parts_agree(copies.ours, copies.original, is_kept)
  proof kept_parts_agree(copies.theirs, copies.original, is_kept)

  // Each side's new records are its own, so adding them doesn't disturb the other's order.
  prove has_all(copies.original, original)
    and has_all(copies.ours, ours)
    and has_all(copies.theirs, theirs)
  prove lacks_new(copies.theirs, ours, copies.original)
    and lacks_new(copies.ours, theirs, copies.original)
  prove lacks_new(copies.original, ours, copies.original)
    and lacks_new(copies.original, theirs, copies.original)
  for at, key in original {
    invariant part_in(keys, copies.original) == original[..at]
    invariant is_in_step(keys, copies.ours, ours, our_row, copies.original, original[at..])
    invariant is_in_step(keys, copies.theirs, theirs, their_row, copies.original, original[at..])
    invariant every each in keys { copies.ours.has(each) or copies.theirs.has(each) }

    our_row = add_new(ours, our_row, copies.original, edit keys)
    if copies.theirs.has(key) {
      their_row = add_new(theirs, their_row, copies.original, edit keys)
    }

    proof stays_in_step(keys, copies.ours, ours, our_row, copies.original, original, at)
    proof stays_in_step(keys, copies.theirs, theirs, their_row, copies.original, original, at)
    keys.push(key)
    if copies.theirs.has(key) { their_row += 1 }

    // After a record that ours has, their new ones wait for any that only ours has, as in `weave`.
    if copies.ours.has(key) {
      our_row += 1
    } else {
      their_row = add_new(theirs, their_row, copies.original, edit keys)
    }
  }

  our_row = add_new(ours, our_row, copies.original, edit keys)
  their_row = add_new(theirs, their_row, copies.original, edit keys)
  prove our_row == ours.size and their_row == theirs.size
  proof both_orders_kept(keys, copies, is_kept)
  keys
}

// Adds the keys from `start` up to the first that the original has, and returns that one's row.
fn add_new(rows: [Key], start: Size, original: Table, edit keys: List<Key>) -> Size {
  require start <= rows.size

  claim start <= result <= rows.size and (result == rows.size or original.has(rows[result]))
  claim every key in keys { (old keys).has(key) or rows.has(key) }
  claim part_in(rows[result..], original) == part_in(rows[start..], original)

  // The side that has these rows gets further, and a table that lacks its new ones is left alone.
  claim every side: Table {
    if has_all(side, rows) and part_in(old keys, side) == rows[..start] {
      part_in(keys, side) == rows[..result]
    }
  }

  claim every other: Table {
    if lacks_new(other, rows, original) { part_in(keys, other) == part_in(old keys, other) }
  }

  rest = rows[start..]
  size = rest.find_where(key => original.has(key)) else rest.size
  keys.extend(rest[..size])
  prove rows[start..] == rest[..size] + rows[start + size..]

  start + size
}

fn weave_kept(leader: Table, follower: Table, is_kept: [Bool]) -> List<Key> {
  proved require leader.is_listed() and follower.is_listed()
  proved require every key, is_in in is_kept { not is_in or leader.has(key) or follower.has(key) }

  claim lists_each_once(result, is_kept) and is_led_by(result, leader, follower, is_kept)

  woven = weave(leader, follower)
  proof dropping_keeps_order(woven, leader, follower, is_kept)
  kept_keys(woven, is_kept)
}

// The records that both sides have, in the table's order.
fn shared_keys(copies: Copies, table: Table) -> List<Key> {
  claim result == shared_part(table.order, copies)

  table.order.filter(key => copies.ours.has(key) and copies.theirs.has(key))
}

// Returns every key of either table, once.
fn weave(leader: Table, follower: Table) -> List<Key> {
  proved require leader.is_listed() and follower.is_listed()

  claim result.all_distinct(key => key)
  claim every key: Key { result.has(key) == (leader.has(key) or follower.has(key)) }
  claim is_woven(result, leader, follower)

  // For each key, the row after it in the follower.
  var next_row = List.filled(follower.is_present.size, Size(0))
  for row, key in follower.order {
    invariant every done in 0..row { next_row[follower.order[done]] == done + 1 }

    next_row[key] = row + 1
  }

  var keys = List<Key>(), pending_row: Size = 0
  for at, key in leader.order {
    invariant every each in keys {
      leader.order[..at].has(each) or (follower.has(each) and not leader.has(each))
    }

    invariant part_in(keys, leader) == leader.order[..at]

    // The follower's run at `pending_row` belongs next, since the record above it was placed last.
    invariant ends_before(part_in(keys, follower), follower.order, pending_row)

    // Each of its other runs has been placed if the record above that run has.
    invariant is_reached(pending_row, follower.order, leader.order[..at])
    invariant every row, each in follower.order {
      if not leader.has(each) {
        start = run_start(row, follower.order, leader)
        keys.has(each)
          == (start != pending_row and is_reached(start, follower.order, leader.order[..at]))
      }
    }

    if follower.has(key) {
      add_followers_own(follower, pending_row, leader, edit keys)
      pending_row = next_row[key]
    }

    keys.push(key)
  }

  add_followers_own(follower, pending_row, leader, edit keys)
  keys
}

// Adds the keys from `start` up to the first that the leader has too.
fn add_followers_own(follower: Table, start: Size, leader: Table, edit keys: List<Key>) {
  spec rows = follower.order
  proved require follower.is_listed()
  proved require follows_rows(part_in(keys, follower), rows, leader)
  proved require ends_before(part_in(keys, follower), rows, start)
  proved require start <= rows.size and (start == 0 or leader.has(rows[start - 1]))
  proved require rows.all_distinct(key => key) and keys.all_distinct(key => key)
  proved require every row, key in rows {
    if not leader.has(key) and run_start(row, rows, leader) == start { not keys.has(key) }
  }

  claim keys.all_distinct(key => key)
  claim part_in(keys, leader) == part_in(old keys, leader)
  claim follows_rows(part_in(keys, follower), rows, leader)
  claim every key in old keys { keys.has(key) }
  claim every key in keys {
    (old keys).has(key) or (rows.has(key) and not leader.has(key))
  }

  claim every row, key in rows {
    if not leader.has(key) {
      keys.has(key) == ((old keys).has(key) or run_start(row, rows, leader) == start)
    }
  }

  rest = follower.order[start..]
  size = rest.find_where(key => leader.has(key)) else rest.size

  keys.extend(rest[..size])
  prove part_in(rest[..size], follower) == rest[..size]
}

spec fn are_listed(copies: Copies) -> Bool {
  copies.original.is_listed() and copies.ours.is_listed() and copies.theirs.is_listed()
}

// A record is only kept if a side has it, and is always kept if both do.
spec fn can_merge(copies: Copies, is_kept: [Bool]) -> Bool {
  are_listed(copies) and is_kept.size == copies.key_count() and every key, is_in in is_kept {
    if is_in {
      copies.ours.has(key) or copies.theirs.has(key)
    } else {
      not (copies.ours.has(key) and copies.theirs.has(key))
    }
  }
}

// A sorted table is in the order of its keys, and any other has the moves of both sides.
pub spec fn is_merged(
  keys: [Key],
  is_conflict: Bool,
  section: Section,
  copies: Copies,
  prefers_theirs: Bool,
  is_kept: [Bool],
  columns: [List<u64>],
  dictionary: Dictionary,
) -> Bool {
  if section.role is :table(column, true) {
    not is_conflict
      and column < columns.size
      and column < section.shape.fields.size
      and is_in_key_order(keys, columns[column], section.shape.fields[column].kind, dictionary)
  } else {
    obeys_rules(keys, is_conflict, copies, prefers_theirs, is_kept)
      and loses_no_move(keys, copies, is_conflict)
      and invents_no_move(keys, copies, is_kept)
  }
}

spec fn is_in_key_order(keys: [Key], cells: [u64], kind: Kind, dictionary: Dictionary) -> Bool {
  every row in 1..keys.size {
    before = cells.get(keys[row - 1]) else 0
    after = cells.get(keys[row]) else 0
    match kind {
      :number(slot, :signed) => slot.width.signed(before) <= slot.width.signed(after)
      :number(_, _) => before <= after
      else => dictionary.bytes(before) <= dictionary.bytes(after)
    }
  }
}

// The order is that of the side that moved records, or else ours. It's a conflict if both did, in
// different ways, and then theirs can be chosen.
spec fn obeys_rules(
  keys: [Key],
  is_conflict: Bool,
  copies: Copies,
  prefers_theirs: Bool,
  is_kept: [Bool],
) -> Bool {
  original = shared_part(copies.original.order, copies)
  ours = shared_part(copies.ours.order, copies)
  theirs = shared_part(copies.theirs.order, copies)
  is_conflict == (ours != original and theirs != original and ours != theirs)
    and if (ours == original and theirs != original) or (is_conflict and prefers_theirs) {
      is_led_by(keys, copies.theirs, copies.ours, is_kept)
    } else {
      is_led_by(keys, copies.ours, copies.theirs, is_kept)
    }
}

// The leader's records are in its order, whatever the follower added or removed.
spec fn is_led_by(keys: [Key], leader: Table, follower: Table, is_kept: [Bool]) -> Bool {
  part_in(keys, leader) == kept_part(leader.order, is_kept)
    and keeps_neighbors(part_in(keys, follower), follower.order, leader, is_kept)
}

// Each of `rows` that the leader lacks is first if it was first, and otherwise comes right after
// the record that it followed, if that's kept.
spec fn keeps_neighbors(keys: [Key], rows: [Key], leader: Table, is_kept: [Bool]) -> Bool {
  every at, key in keys {
    every row in 0..rows.size {
      if rows[row] == key and not leader.has(key) {
        if row == 0 {
          at == 0
        } else {
          is_kept.get(rows[row - 1]) != true or (at > 0 and keys[at - 1] == rows[row - 1])
        }
      }
    }
  }
}

// The harm that those rules are there to prevent, for any two records that both sides have.
spec fn loses_no_move(keys: [Key], copies: Copies, is_conflict: Bool) -> Bool {
  every a: Key {
    every b: Key {
      if is_shared(a, copies) and is_shared(b, copies) {
        keeps_swap(keys, a, b, copies, is_conflict)
      }
    }
  }
}

// If the sides agree on which comes first, so does the merge. If just one of them swapped the two,
// they end up swapped, unless there's a conflict.
spec fn keeps_swap(keys: [Key], a: Key, b: Key, copies: Copies, is_conflict: Bool) -> Bool {
  original = pair(copies.original.order, a, b)
  ours = pair(copies.ours.order, a, b)
  theirs = pair(copies.theirs.order, a, b)
  merged = pair(keys, a, b)
  if ours == theirs { return merged == ours }
  is_conflict or (theirs == original and merged == ours) or (ours == original and merged == theirs)
}

// The opposite harm. If nobody moved a record and they added no key in common, the original's
// records are in its order, including those that were removed and then kept.
spec fn invents_no_move(keys: [Key], copies: Copies, is_kept: [Bool]) -> Bool {
  not is_unmoved(copies)
    or part_in(keys, copies.original) == kept_part(copies.original.order, is_kept)
}

spec fn is_unmoved(copies: Copies) -> Bool {
  part_in(copies.ours.order, copies.original) == part_in(copies.original.order, copies.ours)
    and part_in(copies.theirs.order, copies.original)
      == part_in(copies.original.order, copies.theirs)
    and every key in copies.ours.order { copies.original.has(key) or not copies.theirs.has(key) }
}

spec fn pair(keys: [Key], a: Key, b: Key) -> [Key] { keys.filter(key => key == a or key == b) }

spec fn is_shared(key: Key, copies: Copies) -> Bool {
  copies.ours.has(key) and copies.theirs.has(key)
}

spec fn shared_part(keys: [Key], copies: Copies) -> [Key] {
  keys.filter(key => is_shared(key, copies))
}

spec fn kept_part(keys: [Key], is_kept: [Bool]) -> [Key] {
  keys.filter(key => is_kept.get(key) == true)
}

// The keys that a table has too.
spec fn part_in(keys: [Key], table: Table) -> [Key] { keys.filter(key => table.has(key)) }
