// Draws copies in which records have new keys, and says plainly which warnings they should get.
import random { Rng }
import server/scenarios
import ./command_fixtures { merge_files, warned }
import ./drawn_choices { draw_rekeys }
import ./drawn_contents { Contents, Record, draw_contents, edited, renamed }
import ./drawn_file { Style, encode }
import ./drawn_format { Format, draw_format }
import ./drawn_merge { Merge, find, unused_ids }

// Returns ORIGINAL, OURS and THEIRS.
fn draw_renumbered(format: Format, edit rng: Rng) -> (Contents, Contents, Contents) {
  original = draw_contents(format, edit rng)
  ours = renumbered(format, original, edit rng)
  theirs = renumbered(format, original, edit rng)
  (original, ours, theirs)
}

// Gives some records new keys, and duplicates some, so that several may be alike.
fn renumbered(format: Format, original: Contents, edit rng: Rng) -> Contents {
  var contents = if rng.chance(0.5) {
    edited(format, original, original, edit rng)
  } else {
    original
  }

  for table in 1..contents.size {
    for id in unused_ids([original, contents], table, edit rng) {
      record = rng.choice(contents[table].first_items(2)) else continue
      changed = renamed(format, contents, table, record.id, id)
      if rng.chance(0.6) {
        contents = changed
      } else if rng.chance(0.5) {
        duplicate = find(changed, table, id) else panic("it has the new key")
        contents[table].insert(rng.between(0, contents[table].size), duplicate)
      }
    }
  }

  contents
}

fn plain_warnings(plain: Merge) -> List<Text> {
  var lines = List<Text>()
  for section in plain.format.sections {
    :table(table) = section.part else continue
    for record in plain.original[table] {
      if [plain.ours, plain.theirs].any(side => find(side, table, record.id) is not none) {
        continue
      }

      ours = new_key(plain, table, record, plain.ours, plain.theirs)
      theirs = new_key(plain, table, record, plain.theirs, plain.ours)
      guess = match (ours, theirs) {
        (some(a), some(b)) => "ours may have changed its key to {a}, and theirs to {b}"
        (some(a), none) => "ours may have changed its key to {a}, and theirs removed it"
        (none, some(b)) => "theirs may have changed its key to {b}, and ours removed it"
        (none, none) => continue
      }

      lines.push("{plain.record_name(table, record.id)}: {guess}")
    }
  }

  lines
}

// Finds the first record that only `side` has, and that would be `record` if it had that one's key.
fn new_key(plain: Merge, table: Size, record: Record, side: Contents, other: Contents) -> Text? {
  found = try side[table].first_where(
    each => find(plain.original, table, each.id) is none
      and find(other, table, each.id) is none
      and renamed(plain.format, side, table, each.id, record.id)[table].has(record)
  )
  plain.key_text(table, found.id)
}

fn encode_each(format: Format, copies: [Contents; 3]) -> [List<u8>; 3] {
  files = copies.map(contents => encode(format, contents, Style {}))
  [files[0], files[1], files[2]]
}

// This needs no model of the rule. The record may be referred to from anywhere, even by itself.
test "in any format, we're told if we only gave a record different, unused keys" (seed: u64)
    with scenarios {
  var rng = random.new(seed)
  format = draw_format(edit rng)
  original = draw_contents(format, edit rng)
  for table in 1..original.size {
    [a, b, ..] = unused_ids([original], table, edit rng) else continue
    for record in original[table] {
      ours = renamed(format, original, table, record.id, a)
      theirs = renamed(format, original, table, record.id, b)
      plain = Merge { format, original, ours, theirs }
      name = plain.record_name(table, record.id)
      keys = "{plain.key_text(table, a)}, and theirs to {plain.key_text(table, b)}"
      expect merge_files(
        format.description(),
        encode_each(format, [original, ours, theirs]),
      ).0.stderr == warned(["{name}: ours may have changed its key to {keys}"])
    }
  }
}

test "in any format, new keys get the plain rule's warnings, and merge as ever" (seed: u64)
    with scenarios {
  var rng = random.new(seed)
  for _ in 0..5 {
    format = draw_format(edit rng)
    (original, ours, theirs) = draw_renumbered(format, edit rng)
    (rekeyed, rekeys) = draw_rekeys(Merge { format, original, ours, theirs }, edit rng)
    (outcome, file) = merge_files(
      format.description(),
      encode_each(format, [original, ours, theirs]),
      rekeys.join("\n"),
    )

    var plain = Merge { format, original, ours, theirs: rekeyed }
    expect file == encode(format, plain.run(), Style {})
    expect outcome.stdout.lines().size == plain.conflicts.size
    expect outcome.exit_code == Int(not plain.conflicts.is_empty())
    expect outcome.stderr == warned(plain_warnings(plain))
  }
}

test "each kind of warning is drawn" {
  var rng = random.new(1)
  lines = List
    .filled_by(300, _ => {
      format = draw_format(edit rng)
      (original, ours, theirs) = draw_renumbered(format, edit rng)
      plain_warnings(Merge { format, original, ours, theirs })
    })
    .flatten()

  for ending in ["and theirs to", "and theirs removed it", "and ours removed it"] {
    expect lines.count(line => line.contains(ending)) >= 10
  }
}
