// Draws copies in which records have new keys, and says plainly which warnings they should get.
import random { Rng }
import ./drawn_contents { Contents, Record, draw_contents, edited, renamed }
import ./drawn_format { Format, draw_format }
import ./drawn_merge { Merge, find, unused_ids }

// Gives some records new keys, and duplicates some, so that several may be alike.
pub fn renumbered(format: Format, original: Contents, edit rng: Rng) -> Contents {
  var contents = if rng.chance(0.5) {
    edited(format, original, original, edit rng)
  } else {
    original
  }

  for table in 1..contents.size {
    for id in unused_ids([original, contents], table, edit rng) {
      record = rng.choice(contents[table].first_items(2)) else continue
      changed = renamed(format, contents, table, record.id, id)
      if rng.chance(0.6) {
        contents = changed
      } else if rng.chance(0.5) {
        duplicate = find(changed, table, id) else panic("it has the new key")
        contents[table].insert(rng.between(0, contents[table].size), duplicate)
      }
    }
  }

  contents
}

pub fn plain_warnings(plain: Merge) -> List<Text> {
  var lines = List<Text>()
  for section in plain.format.sections {
    :table(table) = section.part else continue
    for record in plain.original[table] {
      if [plain.ours, plain.theirs].any(side => find(side, table, record.id) is not none) {
        continue
      }

      ours = new_key(plain, table, record, plain.ours, plain.theirs)
      theirs = new_key(plain, table, record, plain.theirs, plain.ours)
      guess = match (ours, theirs) {
        (some(a), some(b)) => "ours may have changed its key to {a}, and theirs to {b}"
        (some(a), none) => "ours may have changed its key to {a}, and theirs removed it"
        (none, some(b)) => "theirs may have changed its key to {b}, and ours removed it"
        (none, none) => continue
      }

      lines.push("{plain.record_name(table, record.id)}: {guess}")
    }
  }

  lines
}

// Finds the first record that only `side` has, and that would be `record` if it had that one's key.
fn new_key(plain: Merge, table: Size, record: Record, side: Contents, other: Contents) -> Text? {
  found = try side[table].first_where(
    each => find(plain.original, table, each.id) is none
      and find(other, table, each.id) is none
      and renamed(plain.format, side, table, each.id, record.id)[table].has(record)
  )
  plain.key_text(table, found.id)
}

test "each kind of warning is drawn" {
  var rng = random.new(1)
  lines = List
    .filled_by(300, _ => {
      format = draw_format(edit rng)
      original = draw_contents(format, edit rng)
      ours = renumbered(format, original, edit rng)
      theirs = renumbered(format, original, edit rng)
      plain_warnings(Merge { format, original, ours, theirs })
    })
    .flatten()

  for ending in ["and theirs to", "and theirs removed it", "and ours removed it"] {
    expect lines.count(line => line.contains(ending)) >= 10
  }
}
