// Draws formats in which only its length tells a zeroed copy from an emptied one. The plain encoder
// says how long an emptied one is.
import random { Rng }
import server/scenarios { CommandResult }
import ./command_fixtures { merge_files }
import ./drawn_contents { Contents, Record, Value, draw_contents }
import ./drawn_file { Style, encode }
import ./drawn_format { Field, Format, Kind, Place, draw_format, pick }
import ./zeroed { all_zeros, zeros }

// Draws a format whose header has at most a text, and the blankest contents that it can have.
fn draw_blank(edit rng: Rng) -> (Format, Contents) {
  var format = draw_format(edit rng), blank = Contents.filled(format.tables.size, [])
  null = pick<Int?>(edit rng, [none, 0, -1])
  place: Place = :in_pool(rng.below(format.pools.size), null)
  kinds: List<Kind> = [:text(place, false), :text(place, true), :terminated(place)]
  format.tables[0].fields = kinds
    .filter(_ => rng.chance(0.3))
    .first_items(1)
    .map(kind => Field { kind, width: 2, padding: 0 })
  value: Value = if null == 0 { :text(none) } else { :text("") }
  blank[0].push(Record { id: 0, values: format.tables[0].fields.map(_ => value) })
  (format, blank)
}

// Leaves out the magic and the size of the file, either of which would give zeros away.
fn unmarked(format: Format, contents: Contents, style: Style) -> List<u8> {
  concat([zeros(3), encode(format, contents, style)[3..]])
}

test "in any format, an emptied copy merges, and any more zeros than that are refused" (seed: u64)
    with scenarios {
  var rng = random.new(seed)
  (format, blank) = draw_blank(edit rng)
  short = format.description().replace("magic 0x7f; size of file: u16", "pad 3")
  contents = draw_contents(format, edit rng)
  if contents[1..].all(records => records.is_empty()) { return }

  full = unmarked(format, contents, Style {})
  emptied = unmarked(format, blank, Style { zeroes_offsets: true })
  expected = (CommandResult {}, some(unmarked(format, blank, Style {})))
  longer = zeros(emptied.size + pick(edit rng, [1, 1, 2, full.size]))
  expect merge_files(short, [full, full, emptied]) == expected
  expect merge_files(short, [full, emptied, full]) == expected
  expect merge_files(short, [full, full, longer]) == (all_zeros("theirs.bin"), none)
  expect merge_files(short, [full, longer, full]) == (all_zeros("ours.bin"), none)
}
