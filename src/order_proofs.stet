// Why a merged order obeys the rules in order.stet.
part of order

// As `is_led_by`, before any record is dropped.
spec fn is_woven(keys: [Key], leader: Table, follower: Table) -> Bool {
  part_in(keys, leader) == leader.order
    and follows_rows(part_in(keys, follower), follower.order, leader)
}

spec fn follows_rows(keys: [Key], rows: [Key], leader: Table) -> Bool {
  every at, key in keys {
    every row in 0..rows.size {
      if rows[row] == key and not leader.has(key) {
        if row == 0 { at == 0 } else { at > 0 and keys[at - 1] == rows[row - 1] }
      }
    }
  }
}

// Whether the last key is the one in the row before `row`.
spec fn ends_before(keys: [Key], rows: [Key], row: Int) -> Bool {
  if row == 0 {
    keys.size == 0
  } else {
    0 < row <= rows.size and keys.size > 0 and keys[keys.size - 1] == rows[row - 1]
  }
}

// The row after the last one above `row` that the leader has too, or else 0.
spec fn run_start(row: Int, rows: [Key], leader: Table) -> Int {
  require 0 <= row <= rows.size

  claim 0 <= result <= row
  claim result == 0 or leader.has(rows[result - 1])
  claim every between in result..row { not leader.has(rows[between]) }

  if row == 0 or leader.has(rows[row - 1]) { row } else { run_start(row - 1, rows, leader) }
}

// Whether the record that a run of rows follows has been placed.
spec fn is_reached(start: Int, rows: [Key], placed: [Key]) -> Bool {
  start == 0 or (0 < start <= rows.size and placed.has(rows[start - 1]))
}

proof fn dropping_keeps_order(keys: [Key], leader: Table, follower: Table, is_kept: [Bool]) {
  claim if is_woven(keys, leader, follower) {
    is_led_by(kept_part(keys, is_kept), leader, follower, is_kept)
  }

  filters_commute(keys, leader, is_kept)
  if is_woven(keys, leader, follower) {
    dropping_keeps_neighbors(part_in(keys, follower), follower.order, leader, is_kept)
  }
}

proof fn filters_commute(keys: [Key], table: Table, is_kept: [Bool]) {
  claim part_in(kept_part(keys, is_kept), table) == kept_part(part_in(keys, table), is_kept)
}

proof fn dropping_keeps_neighbors(keys: [Key], rows: [Key], leader: Table, is_kept: [Bool]) {
  require follows_rows(keys, rows, leader)

  claim keeps_neighbors(kept_part(keys, is_kept), rows, leader, is_kept)
  claim if keys.last() is some(last) and is_kept.get(last) == true {
    kept_part(keys, is_kept).last() == last
  }

  if keys.last() is some(last) {
    rest = keys[..keys.size - 1]
    dropping_keeps_neighbors(rest, rows, leader, is_kept)
  }
}

proof fn rules_lose_no_move(
  keys: [Key],
  is_conflict: Bool,
  copies: Copies,
  prefers_theirs: Bool,
  is_kept: [Bool],
) {
  require obeys_rules(keys, is_conflict, copies, prefers_theirs, is_kept)
  require every key: Key {
    if is_shared(key, copies) { is_kept.get(key) == true }
  }

  claim loses_no_move(keys, copies, is_conflict)

  prove every a: Key {
    every b: Key {
      if is_shared(a, copies) and is_shared(b, copies) {
        keeps_swap(keys, a, b, copies, is_conflict)
      }
    }
  } by {
    filters_keep_pairs(keys, a, b, copies, is_kept)
    filters_keep_pairs(copies.original.order, a, b, copies, is_kept)
    filters_keep_pairs(copies.ours.order, a, b, copies, is_kept)
    filters_keep_pairs(copies.theirs.order, a, b, copies, is_kept)
  }
}

proof fn filters_keep_pairs(keys: [Key], a: Key, b: Key, copies: Copies, is_kept: [Bool]) {
  require is_shared(a, copies), is_shared(b, copies), is_kept.get(a) == true, is_kept.get(b) == true

  claim pair(shared_part(keys, copies), a, b) == pair(keys, a, b)
  claim pair(kept_part(keys, is_kept), a, b) == pair(keys, a, b)
  claim pair(part_in(keys, copies.ours), a, b) == pair(keys, a, b)
  claim pair(part_in(keys, copies.theirs), a, b) == pair(keys, a, b)
}

// Whether a side's rows have been placed as far as `row`, and the rest agree with the records of
// the original that are left.
spec fn is_in_step(
  keys: [Key],
  side: Table,
  rows: [Key],
  row: Int,
  original: Table,
  left: [Key],
) -> Bool {
  0 <= row <= rows.size
    and part_in(keys, side) == rows[..row]
    and part_in(rows[row..], original) == part_in(left, side)
}

spec fn has_all(table: Table, keys: [Key]) -> Bool {
  every key in keys { table.has(key) }
}

// Whether the table has none of the keys that are new since the original.
spec fn lacks_new(table: Table, keys: [Key], original: Table) -> Bool {
  every key in keys { original.has(key) or not table.has(key) }
}

// If a side has the original's next record, that's its own next one too, once its new ones are
// placed.
proof fn stays_in_step(
  keys: [Key],
  side: Table,
  rows: [Key],
  row: Int,
  original: Table,
  originals: [Key],
  at: Int,
) {
  require 0 <= at < originals.size, is_in_step(keys, side, rows, row, original, originals[at..])
  require not side.has(originals[at]) or row == rows.size or original.has(rows[row])

  claim is_in_step(
    keys + [originals[at]],
    side,
    rows,
    row + Int(side.has(originals[at])),
    original,
    originals[at + 1..],
  )
}

proof fn kept_parts_agree(side: Table, original: Table, is_kept: [Bool]) {
  require part_in(side.order, original) == part_in(original.order, side)

  claim part_in(kept_part(side.order, is_kept), original)
    == part_in(kept_part(original.order, is_kept), side)

  // It makes no difference whether records are dropped before the orders are compared, or after.
  filters_commute(side.order, original, is_kept)
  filters_commute(original.order, side, is_kept)
}

proof fn both_orders_kept(keys: [Key], copies: Copies, is_kept: [Bool]) {
  require can_merge(copies, is_kept)
  require part_in(keys, copies.ours) == kept_part(copies.ours.order, is_kept)
  require part_in(keys, copies.theirs) == kept_part(copies.theirs.order, is_kept)
  require every key in keys { copies.ours.has(key) or copies.theirs.has(key) }

  claim lists_each_once(keys, is_kept)
  claim is_led_by(keys, copies.ours, copies.theirs, is_kept)
  claim is_led_by(keys, copies.theirs, copies.ours, is_kept)

  dropping_keeps_neighbors(copies.ours.order, copies.ours.order, copies.theirs, is_kept)
  dropping_keeps_neighbors(copies.theirs.order, copies.theirs.order, copies.ours, is_kept)
}
