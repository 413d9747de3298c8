// Why a merged order obeys the rules in order.stet.
part of order

// As `is_led_by`, before any record is dropped.
spec fn is_woven(keys: [Key], leader: Table, follower: Table) -> Bool {
  part_in(keys, leader) == leader.order
    and follows_rows(part_in(keys, follower), follower.order, leader)
}

spec fn follows_rows(keys: [Key], rows: [Key], leader: Table) -> Bool {
  every at, key in keys {
    every row in 0..rows.size {
      if rows[row] == key and not leader.has(key) {
        if row == 0 { at == 0 } else { at > 0 and keys[at - 1] == rows[row - 1] }
      }
    }
  }
}

// Whether the last key is the one in the row before `row`.
spec fn ends_before(keys: [Key], rows: [Key], row: Int) -> Bool {
  if row == 0 {
    keys.size == 0
  } else {
    0 < row <= rows.size and keys.size > 0 and keys[keys.size - 1] == rows[row - 1]
  }
}

// The row after the last one above `row` that the leader has too, or else 0.
spec fn run_start(row: Int, rows: [Key], leader: Table) -> Int {
  require 0 <= row <= rows.size

  claim 0 <= result <= row
  claim result == 0 or leader.has(rows[result - 1])
  claim every between in result..row { not leader.has(rows[between]) }

  if row == 0 or leader.has(rows[row - 1]) { row } else { run_start(row - 1, rows, leader) }
}

// Whether the record that a run of rows follows has been placed.
spec fn is_reached(start: Int, rows: [Key], placed: [Key]) -> Bool {
  start == 0 or (0 < start <= rows.size and placed.has(rows[start - 1]))
}

proof fn dropping_keeps_order(keys: [Key], leader: Table, follower: Table, is_kept: [Bool]) {
  claim if is_woven(keys, leader, follower) {
    is_led_by(kept_part(keys, is_kept), leader, follower, is_kept)
  }

  filters_commute(keys, leader, is_kept)
  if is_woven(keys, leader, follower) {
    dropping_keeps_neighbors(part_in(keys, follower), follower.order, leader, is_kept)
  }
}

proof fn filters_commute(keys: [Key], table: Table, is_kept: [Bool]) {
  claim part_in(kept_part(keys, is_kept), table) == kept_part(part_in(keys, table), is_kept)
}

proof fn dropping_keeps_neighbors(keys: [Key], rows: [Key], leader: Table, is_kept: [Bool]) {
  require follows_rows(keys, rows, leader)

  claim keeps_neighbors(kept_part(keys, is_kept), rows, leader, is_kept)
  claim if keys.last() is some(last) and is_kept.get(last) == true {
    kept_part(keys, is_kept).last() == last
  }

  if keys.last() is some(last) {
    rest = keys[..keys.size - 1]
    dropping_keeps_neighbors(rest, rows, leader, is_kept)
  }
}

proof fn rules_lose_no_move(keys: [Key], is_conflict: Bool, copies: Copies, is_kept: [Bool]) {
  require obeys_rules(keys, is_conflict, copies, is_kept)
  require every key: Key {
    if is_shared(key, copies) { is_kept.get(key) == true }
  }

  claim loses_no_move(keys, copies, is_conflict)

  prove every a: Key {
    every b: Key {
      if is_shared(a, copies) and is_shared(b, copies) {
        keeps_swap(keys, a, b, copies, is_conflict)
      }
    }
  } by {
    filters_keep_pairs(keys, a, b, copies, is_kept)
    filters_keep_pairs(copies.original.order, a, b, copies, is_kept)
    filters_keep_pairs(copies.ours.order, a, b, copies, is_kept)
    filters_keep_pairs(copies.theirs.order, a, b, copies, is_kept)
  }
}

proof fn filters_keep_pairs(keys: [Key], a: Key, b: Key, copies: Copies, is_kept: [Bool]) {
  require is_shared(a, copies), is_shared(b, copies), is_kept.get(a) == true, is_kept.get(b) == true

  claim pair(shared_part(keys, copies), a, b) == pair(keys, a, b)
  claim pair(kept_part(keys, is_kept), a, b) == pair(keys, a, b)
  claim pair(part_in(keys, copies.ours), a, b) == pair(keys, a, b)
  claim pair(part_in(keys, copies.theirs), a, b) == pair(keys, a, b)
}
