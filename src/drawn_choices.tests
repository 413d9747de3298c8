// Draws choices for merges in drawn formats, and compares what they do with the plain merge.
import random { Rng }
import ./choices { Refusal }
import ./drawn_contents { Contents, Id, draw_copies, renamed }
import ./drawn_file { Style, encode, merged_copies }
import ./drawn_format { Format, draw_format, pick, table_name }
import ./drawn_merge { Merge, find, unused_ids }
import ./fixtures { subject }

// Returns THEIRS with some new keys, and the lines that ask for them.
pub fn draw_rekeys(plain: Merge, edit rng: Rng) -> (Contents, List<Text>) {
  var theirs = copy plain.theirs, lines = List<Text>()
  for table in 1..theirs.size {
    var unused = unused_ids([plain.original, plain.ours, plain.theirs], table, edit rng)
    for record in plain.theirs[table] {
      id = record.id
      if find(plain.original, table, id) is not none or find(plain.ours, table, id) is none {
        continue
      }

      if rng.chance(0.7) and unused.pop() is some(new_id) {
        theirs = renamed(plain.format, theirs, table, id, new_id)
        lines.push("{plain.record_name(table, id)}: rekey {plain.key_text(table, new_id)}")
      }
    }
  }

  (theirs, lines)
}

// Like a user, it merges, chooses and merges again. A later choice may make an earlier one wrong.
fn draw_choices(start: Merge, edit rng: Rng) -> Map<Text, Text> {
  var choices = Map<Text, Text>()
  for _ in 0..rng.between(1, 3) {
    var plain = Merge { ..start, choices }
    _ = plain.run()
    for (name, word) in plain.allowed {
      if rng.chance(0.3) { choices[name] = word }
    }
  }

  // Now and then there's a line about anything at all.
  if rng.chance(0.3) {
    table = rng.below(start.original.size)
    id = Id(rng.below(6))
    column = rng.below(start.format.tables[table].fields.size)
    names = [table_name(table), start.record_name(table, id), start.field_name(table, id, column)]
    choices[pick(edit rng, names)] =
      pick<Text>(edit rng, ["ours", "theirs", "original", "keep", "remove"])
  }

  choices
}

fn subject_and_choice(line: Str) -> Text {
  ending = line.cut_last(';').1 else panic("a line has an ending")
  if ending.starts_with(" chose ") { subject(line) + ending } else { subject(line) }
}

// Returns the lines of the choices and of the conflicts, or none if it's rightly refused.
fn check_choices(edit rng: Rng) -> List<Text>? {
  format = draw_format(edit rng)
  (original, ours, theirs) = draw_copies(format, edit rng)
  (rekeyed, rekeys) = draw_rekeys(Merge { format, original, ours, theirs }, edit rng)
  var plain = Merge { format, original, ours, theirs: rekeyed }
  plain.choices = draw_choices(plain, edit rng)
  contents = plain.run()

  others = plain.choices.map((name, word) => "{name}: {word}")
  wrong = plain.choices.filter((name, word) => not plain.allowed.has((name, word))).keys()
  var choices = rekeys + others
  rng.shuffle(edit choices)
  (file, lines) = merged_copies(
    format,
    [original, ours, theirs],
    edit rng,
    choices.join("\n"),
  ) catch Refusal(e) {
    expect wrong.has(choices[e.line - 1].cut(':').0)
    return none
  }

  expect wrong.is_empty() and file == encode(format, contents, Style {})
  expect lines.map(line => subject_and_choice(line)).sorted() == plain.conflicts.sorted()

  // Even the words and the order of the lines are as if THEIRS had always used the new keys.
  expect merged_copies(format, [original, ours, rekeyed], edit rng, others.join("\n"))
    == (file, lines)
  choices + lines
}

test "in any format, choices give the plain merge's bytes and conflicts, or are refused as it says" (
  seed: u64,
) {
  var rng = random.new(seed)
  for _ in 0..5 { _ = check_choices(edit rng) }
}

test "each kind of choice is drawn, and some are refused" {
  var rng = random.new(1)
  accepted = List.filled_by(1000, _ => check_choices(edit rng)).filter_map(it => it)
  expect 500 < accepted.size < 950
  for words in [
    ": rekey ",
    "chose ours",
    "differently; chose theirs",
    "chose original",
    "chose keep",
    "chose remove",
  ] {
    expect accepted.count(lines => lines.any(line => line.contains(words))) >= 20
  }
}
