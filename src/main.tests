// These tests run the real main on a simulated machine.
import arrays
import random { Rng }
import server/scenarios {
  CommandResult, check_all_or_nothing, check_concurrent, read_file_bytes, run_command,
  start_command, write_file,
}
import ./command_fixtures { merge_files, trouble, with_files }
import ./drawn_choices { draw_rekeys }
import ./drawn_contents { Contents, Record, Value, draw_contents, renamed }
import ./drawn_file { Style, encode }
import ./drawn_format { Field, Format, Kind, Place, draw_format, pick }
import ./drawn_merge { Merge, unused_ids }
import ./drawn_renumbering { plain_warnings, renumbered }
import ./fixtures { hex, layout_text }

const small_layout = `
  endian little
  header {
    magic "EQ"
    count of items: u8
  }
  table items {
    key id: u8
    attack: u8
    price: u8
  }
  `

const original = hex("'EQ 02  01 0a 14  02 0b 15")
const stronger = hex("'EQ 02  01 0c 14  02 0b 15")
const dearer = hex("'EQ 01  01 0a 1e")
const weaker = hex("'EQ 02  01 08 14  02 0b 16")

fn with_samples(scene: fn()) {
  files = [
    ("layout", small_layout.bytes),
    ("original", original[..]),
    ("stronger", stronger[..]),
    ("dearer", dearer[..]),
    ("weaker", weaker[..]),
  ]
  with_files(files, scene)
}

test "show prints a line for each record" with scenarios {
  stdout = `
    header {}
    items[1] {id: 1, attack: 10, price: 20}
    items[2] {id: 2, attack: 11, price: 21}

    `
  with_samples(() => {
    expect run_command("show layout original") == CommandResult { stdout }

    write_file("longer", concat([original, "xy"]))
    stderr =
      "binmerge: warning: longer: ignoring 2 nonzero bytes that the layout doesn't describe\n"
    expect run_command("show layout longer") == CommandResult { stdout, stderr }
  })
}

test "a file that can't be used is named" with scenarios {
  with_samples(() => {
    write_file("typo", "endian little\nheader \{\n  a: u9\n}")
    expect run_command("show typo original") == trouble("typo:3: `u9` isn't a type")
    expect run_command("show layout gone") == trouble("gone: no such file or folder")
    expect run_command("show layout typo")
      == trouble("typo: the magic at byte 0 doesn't match the layout")
    expect run_command("show layout").exit_code == 2
  })
}

test "a terminated text needs its count in the layout, and its zero in the file" with scenarios {
  named = `
    endian little
    header {
      offset of name: u8
      count of name: u8
      name: terminated text in extra
    }
    pool extra relative
    `
  with_files([], () => {
    write_file("named", named)
    write_file("uncounted", named.replace("count of name: u8", ""))
    write_file("good", hex("00 03 'Axe 00"))
    write_file("bad", hex("00 03 'AxeBow 00"))
    expect run_command("show named good") == CommandResult { stdout: "header \{name: \"Axe\"}\n" }
    expect run_command("show uncounted good")
      == trouble("uncounted:5: a `terminated` text needs `count of name`")
    expect run_command("merge named good good bad -o merged")
      == trouble("bad: header: name isn't followed by a zero within extra")
    expect read_file_bytes("merged") is none
  })
}

const clean_merge = "merge layout original stronger dearer -o merged"
const conflicting_merge = "merge layout original stronger weaker -o merged"

test "a clean merge prints nothing" with scenarios {
  with_samples(() => {
    expect run_command(clean_merge) == CommandResult {}
    expect read_file_bytes("merged") == hex("'EQ 01  01 0c 1e")
  })
}

test "a merge with conflicts lists them, writes its file, and exits with 1" with scenarios {
  stdout = "items[1].attack: both changed it from 10, ours to 12 and theirs to 8; kept ours\n"
  with_samples(() => {
    expect run_command(conflicting_merge) == CommandResult { exit_code: 1, stdout }
    expect read_file_bytes("merged") == hex("'EQ 02  01 0c 14  02 0b 16")
  })
}

test "nothing is written if the conflicts can't be printed" with scenarios {
  with_samples(() => {
    process = start_command(conflicting_merge)
    process.close_output()
    expect process.wait_for_exit(1m) == 2
    expect read_file_bytes("merged") is none
  })
}

test "an input is never overwritten" with scenarios {
  with_samples(() => {
    for name in ["layout", "original", "./stronger", "dearer"] {
      before = read_file_bytes(name.trim_prefix("./"))
      expect run_command("merge layout original stronger dearer -o {name}")
        == trouble("{name} is one of the inputs")
      expect read_file_bytes(name.trim_prefix("./")) == before
    }
  })
}

fn file_with_ids(from: Int, to: Int) -> List<u8> {
  concat([
    "EQ",
    [u8(to - from)],
    List.filled_by(to - from, i => [u8(from + i), 0, 0].list()).flatten(),
  ])
}

fn misfit(subject: Str, value: Int) -> CommandResult {
  reason = "{subject} would be {value}, which its field can't hold"
  trouble("the merged records don't fit the layout: {reason}")
}

test "records that would overflow their count are refused, and nothing is written" with scenarios {
  (empty, low) = (file_with_ids(0, 0), file_with_ids(0, 128))
  expect merge_files(small_layout, [empty, low, file_with_ids(128, 256)])
    == (misfit("the count of items", 256), none)
  expect merge_files(small_layout, [empty, low, file_with_ids(128, 255)])
    == (CommandResult {}, file_with_ids(0, 255))
}

test "whatever fails, the merged file is the old one or the new one" with scenarios {
  with_samples(() => {
    write_file("merged", original)
    check_all_or_nothing(clean_merge, reads: ["show layout merged"])
  })
}

test "two merges to one file act as if one ran after the other" with scenarios {
  with_samples(() => check_concurrent(clean_merge, conflicting_merge))
}

const chosen_merge = "{conflicting_merge} --choices choices"

test "a merge exits with 0 once each conflict is settled" with scenarios {
  line = "items[1].attack: both changed it from 10, ours to 12 and theirs to 8"
  with_samples(() => {
    write_file("choices", "")
    expect run_command(chosen_merge)
      == CommandResult { exit_code: 1, stdout: "{line}; kept ours\n" }
    expect read_file_bytes("merged") == hex("'EQ 02  01 0c 14  02 0b 16")

    write_file("choices", "items[1].attack: theirs")
    expect run_command(chosen_merge) == CommandResult { stdout: "{line}; chose theirs\n" }
    expect read_file_bytes("merged") == weaker
  })
}

test "the choices are an input like the others" with scenarios {
  with_samples(() => {
    expect run_command(chosen_merge) == trouble("choices: no such file or folder")

    write_file("choices", "items[1]: ours\nitems[1]: theirs")
    expect run_command(chosen_merge) == trouble("choices:2: line 1 has the same name")
    expect read_file_bytes("merged") is none

    write_file("choices", "items[1]: ours")
    expect run_command("merge layout original stronger weaker -o ./choices --choices choices")
      == trouble("./choices is one of the inputs")
    expect read_file_bytes("choices") == concat(["items[1]: ours"])
  })
}

test "an option that's given twice is refused, and no file changes" with scenarios {
  with_samples(() => {
    write_file("first", "items[1].attack: theirs")
    write_file("second", "")
    for (options, name) in [
      ("-o merged --choices first --choices second", "--choices"),
      ("-o merged --choices=first --choices first", "--choices"),
      ("-o first --choices first --choices second", "--choices"),
      ("-o merged -o second", "--out"),
      ("--out=second -omerged", "--out"),
    ] {
      expect run_command("merge layout original stronger weaker {options}")
        == trouble("{name} was given twice (see --help)")
      expect read_file_bytes("merged") is none and read_file_bytes("second") == []
      expect read_file_bytes("first") == concat(["items[1].attack: theirs"])
    }
  })
}

const linked_layout = `
  endian little
  header {
    count of items: u8
  }
  table items {
    key id: u8
    price: u8
    weight: u8
    upgrade: u8 row of items or 127
  }
  `

test "conflicts that no line names are left, and a choice can raise a new one" with scenarios {
  stdout = `
    items[1].price: both changed it from 10, ours to 11 and theirs to 12; chose theirs
    items[1].weight: both changed it from 1, ours to 5 and theirs to 7; chose ours
    items[2].upgrade: both changed it from none, ours to items[3] and theirs to items[4] (but ours removed items[4]); chose theirs
    items[3].price: both changed it from 30, ours to 31 and theirs to 32; kept ours
    items[4]: ours removed it, but items[2].upgrade refers to it; kept the record

    `
  expect merge_files(
    linked_layout,
    [
      hex("04 010a017f 0214027f 031e037f 0428047f"),
      hex("03 010b0501 02140202 031f037f"),
      hex("04 010c077f 02140203 0320037f 0428047f"),
    ],
    "# after the balance meeting\nitems[1].weight: ours\nitems[1]: theirs\n\nitems[2].upgrade: theirs\n",
  ) == (CommandResult { exit_code: 1, stdout }, hex("04 010c0501 02140203 031f037f 0428047f"))
}

test "a line that settles nothing is refused, with no list and no file" with scenarios {
  choices = "items[1].price: theirs\nitems[1].weight: theirs\n"
  expect merge_files(
    linked_layout,
    [hex("01 010a017f"), hex("01 010b057f"), hex("01 010c017f")],
    choices,
  ) == (trouble("choices:2: there's no conflict there that `theirs` could settle"), none)
}

test "an order and two removals are settled, in a file from Windows" with scenarios {
  stdout = `
    items[4]: ours removed it, but theirs changed price from 40 to 41; chose remove
    items[5]: ours removed it, but theirs changed price from 50 to 51; chose keep
    items: both ordered the records differently; chose theirs

    `
  expect merge_files(
    linked_layout,
    [
      hex("06 010a017f 0214027f 031e037f 04280405 0532057f 063c067f"),
      hex("03 0214027f 010a017f 031e037f"),
      hex("06 010a017f 031e037f 0214027f 04290405 0533057f 063c067f"),
    ],
    "items: theirs\r\nitems[4]: remove\r\nitems[5]: keep\r\n",
  ) == (CommandResult { stdout }, hex("04 010a017f 031e037f 0214027f 0533057f"))
}

test "a record that's still referred to isn't removed" with scenarios {
  expect merge_files(
    linked_layout,
    [hex("02 010a017f 0214027f"), hex("01 010a017f"), hex("02 010a0101 0214027f")],
    "items[2]: remove\n",
  ) == (trouble("choices:1: it can't be removed, since items[1].upgrade refers to it"), none)
}

test "two new records with one key are both kept, and other lines use the new name" with scenarios {
  stdout = "items[3].upgrade: both changed it from none, ours to items[4] and theirs to items[9]; chose theirs\n"
  expect merge_files(
    linked_layout,
    [
      hex("03 010a017f 0214027f 031e037f"),
      hex("04 010a0103 0214027f 031e0303 0428047f"),
      hex("04 010a017f 02140203 031e0303 045a097f"),
    ],
    "items[3].upgrade: theirs\nitems[4]: rekey 9\n",
  ) == (CommandResult { stdout }, hex("05 010a0103 02140204 031e0304 0428047f 095a097f"))
}

test "a field goes back to its original value, and another conflict is left" with scenarios {
  stdout = `
    items[1].price: both changed it from 10, ours to 11 and theirs to 12; chose original
    items[1].weight: both changed it from 1, ours to 5 and theirs to 7; kept ours

    `
  expect merge_files(
    linked_layout,
    [hex("02 010a017f 0214027f"), hex("02 010b057f 0215027f"), hex("02 010c0701 0214027f")],
    "items[1].price: original\n",
  ) == (CommandResult { exit_code: 1, stdout }, hex("02 010a0501 0215027f"))
}

test "the header, a text and a union go back to their original values, whole" with scenarios {
  effects = `
    endian little
    header {
      version: u8
      count of items: u8
    }
    table items {
      key id: u8
      offset of name: u8
      name: text in extra
      price: u8
      tag of effect: u8
      effect: union {
        0 plain
        1 weapon {
          damage: u8
          reach: u8
        }
        2 armor {
          defense: u8
        }
      }
    }
    pool extra
    `
  stdout = `
    header.version: both changed it from 1, ours to 2 and theirs to 3; chose original
    items[1].name: both changed it from "Buckler", ours to "Spike" and theirs to "Targe"; chose original
    items[1].price: both changed it from 35, ours to 40 and theirs to 45; chose theirs
    items[1].effect: both changed it from armor {defense: 3}, ours to weapon {damage: 3, reach: 1} and theirs to armor {defense: 5}; chose original

    `
  base = hex("01 02  010e23020300 021614000000  'Buckler 00 'Axe 00")
  ours = hex("02 02  010e28010301 021414000000  'Spike 00 'Axe 00")
  theirs = hex("03 02  010e2d020500 021414000000  'Targe 00 'Great 20 'axe 00")
  choices = "items[1]: original\nitems[1].price: theirs\nheader: original\n"
  merged = hex("01 02  010e2d020300 021614000000  'Buckler 00 'Great 20 'axe 00")
  expect merge_files(effects, [base, ours, theirs], choices) == (CommandResult { stdout }, merged)
}

test "`original` is refused for a lone change, a new record or an order" with scenarios {
  expect merge_files(
    linked_layout,
    [hex("01 010a017f"), hex("01 010b057f"), hex("01 010c017f")],
    "items[1].price: original\nitems[1].weight: original\n",
  ) == (trouble("choices:2: there's no conflict there that `original` could settle"), none)
  expect merge_files(
    linked_layout,
    [hex("01 010a017f"), hex("02 010b017f 0214027f"), hex("02 010c017f 021e027f")],
    "items[1]: original\nitems[2].price: original\n",
  ) == (trouble("choices:2: both sides added that record, so there's no original value"), none)
  expect merge_files(
    linked_layout,
    [
      hex("03 010a017f 0214027f 031e037f"),
      hex("03 0214027f 010b017f 031e037f"),
      hex("03 010c017f 031e037f 0214027f"),
    ],
    "items[1].price: original\nitems: original\n",
  ) == (trouble("choices:2: `original` isn't a choice for a table's order"), none)
}

const priced = "endian little; header (count of items: u8) table items (key id: u8; price: u8)"

fn zeros(size: Size) -> List<u8> { List.filled(size, u8(0)) }

fn all_zeros(name: Str) -> CommandResult {
  trouble("{name}: it's all zeros, and longer than a file with no records")
}

test "a copy that's all zeros is refused" with scenarios {
  two = hex("02 010a 0214")
  expect merge_files(priced, [two, two, zeros(7)]) == (all_zeros("theirs.bin"), none)
  expect merge_files(priced, [two, zeros(2), two]) == (all_zeros("ours.bin"), none)

  // It's the better reason even where the magic would do.
  marked = priced.replace("header (", `header (magic "EQ"; `)
  full = concat(["EQ", two])
  expect merge_files(marked, [full, full, zeros(full.size)]) == (all_zeros("theirs.bin"), none)
}

test "a copy that was really emptied still merges, with its padding" with scenarios {
  aligned = priced.replace("table items", "table items align 4")
  stdout = "items[2]: theirs removed it, but ours changed price from 20 to 21; kept the record\n"
  expect merge_files(aligned, [hex("02000000 010a 0214"), hex("02000000 010a 0215"), zeros(4)])
    == (CommandResult { exit_code: 1, stdout }, hex("01000000 0215"))
}

test "zeros are accepted if the original has no records, and by `show`" with scenarios {
  expect merge_files(priced, [zeros(7), hex("01 010a"), zeros(7)])
    == (CommandResult {}, hex("01 010a"))
  with_files([("layout", layout_text(priced).bytes), ("zeroed", zeros(7)[..])], () => {
    expect run_command("show layout zeroed") == CommandResult { stdout: "header \{}\n" }
  })
}

// Draws a format whose header has at most a text, and the blankest contents that it can have.
fn draw_blank(edit rng: Rng) -> (Format, Contents) {
  var format = draw_format(edit rng), blank = Contents.filled(format.tables.size, [])
  null = pick<Int?>(edit rng, [none, 0, -1])
  place: Place = :in_pool(rng.below(format.pools.size), null)
  kinds: List<Kind> = [:text(place, false), :text(place, true), :terminated(place)]
  format.tables[0].fields = kinds
    .filter(_ => rng.chance(0.3))
    .first_items(1)
    .map(kind => Field { kind, width: 2, padding: 0 })
  value: Value = if null == 0 { :text(none) } else { :text("") }
  blank[0].push(Record { id: 0, values: format.tables[0].fields.map(_ => value) })
  (format, blank)
}

// Leaves out the magic and the size of the file, either of which would give zeros away.
fn unmarked(format: Format, contents: Contents, style: Style) -> List<u8> {
  concat([zeros(3), encode(format, contents, style)[3..]])
}

test "in any format, an emptied copy merges, and any more zeros than that are refused" (seed: u64)
    with scenarios {
  var rng = random.new(seed)
  (format, blank) = draw_blank(edit rng)
  short = format.description().replace("magic 0x7f; size of file: u16", "pad 3")
  contents = draw_contents(format, edit rng)
  if contents[1..].all(records => records.is_empty()) { return }

  full = unmarked(format, contents, Style {})
  emptied = unmarked(format, blank, Style { zeroes_offsets: true })
  expected = (CommandResult {}, some(unmarked(format, blank, Style {})))
  longer = zeros(emptied.size + pick(edit rng, [1, 1, 2, full.size]))
  expect merge_files(short, [full, full, emptied]) == expected
  expect merge_files(short, [full, emptied, full]) == expected
  expect merge_files(short, [full, full, longer]) == (all_zeros("theirs.bin"), none)
  expect merge_files(short, [full, longer, full]) == (all_zeros("ours.bin"), none)
}

test "an emptied copy may need a zero to end the texts in its header" with scenarios {
  title = "offset of title: u8; title: text in extra"
  for lines in [
    title,
    "{title}; offset of note: u8; note: text in extra",
    "offset of title: u8; count of title: u8; title: terminated text in extra",
    "tag of kind: u8; kind: union (1 plain; 0 named ({title}))",
  ] {
    short = "{priced} pool extra relative".replace("items: u8", "items: u8; {lines}")
    numbers = zeros(lines.count("u8"))
    full = concat([[1], numbers, [1, 10, 0]])
    expect merge_files(short, [full, full, zeros(full.size - 2)]).0 == CommandResult {}
    expect merge_files(short, [full, full, zeros(full.size - 1)]) == (all_zeros("theirs.bin"), none)
  }
}

fn warnings(lines: [Text]) -> Text { lines.map(line => "binmerge: warning: {line}\n").join("") }

test "a record that both renumbered gets a warning, with the first such key of each"
    with scenarios {
  stderr = warnings(["items[5]: ours may have changed its key to 8, and theirs to 7"])
  expect merge_files(priced, [hex("01 050a"), hex("03 0414 080a 060a"), hex("01 070a")])
    == (CommandResult { stderr }, hex("04 0414 080a 060a 070a"))
}

test "so does one that one renumbered and the other removed" with scenarios {
  named = priced.replace("id: u8", "name: text[4]")
  expect merge_files(priced, [hex("01 050a"), hex("01 060a"), hex("00")]).0 == CommandResult {
    stderr: warnings(["items[5]: ours may have changed its key to 6, and theirs removed it"]),
  }

  expect merge_files(named, [
    hex("02 'Axe 00 0a 'Bow 00 14"),
    hex("01 'Bow 00 15"),
    hex("02 'Adze 0a 'Bow 00 16"),
  ]).0
    == CommandResult {
      exit_code: 1,
      stdout: "items[\"Bow\"].price: both changed it from 20, ours to 21 and theirs to 22; kept ours\n",
      stderr: warnings([
        `items["Axe"]: theirs may have changed its key to "Adze", and ours removed it`,
      ]),
    }
}

test "there's no warning for an edited record, or for one new key unless it's rekeyed"
    with scenarios {
  (five, six) = (hex("01 050a"), hex("01 060a"))
  stderr = warnings(["items[5]: ours may have changed its key to 6, and theirs to 9"])
  expect merge_files(priced, [five, hex("01 060b"), hex("00")]).0 == CommandResult {}
  expect merge_files(priced, [five, six, five]) == (CommandResult {}, six)
  expect merge_files(priced, [five, six, six]) == (CommandResult {}, six)
  expect merge_files(priced, [five, six, six], "items[6]: rekey 9")
    == (CommandResult { stderr }, hex("02 060a 090a"))
}

test "a record that refers to itself is recognized under a new key" with scenarios {
  stderr = warnings(["items[5]: ours may have changed its key to 6, and theirs to 7"])
  expect merge_files(linked_layout, [hex("01 050a0100"), hex("01 060a0100"), hex("01 070a0100")])
    == (CommandResult { stderr }, hex("02 060a0100 070a0101"))
}

fn encode_each(format: Format, copies: [Contents; 3]) -> [List<u8>; 3] {
  arrays.map(copies, contents => encode(format, contents, Style {}))
}

// This needs no model of the rule. The record may be referred to from anywhere, even by itself.
test "in any format, we're told if we only gave a record different, unused keys" (seed: u64)
    with scenarios {
  var rng = random.new(seed)
  format = draw_format(edit rng)
  base = draw_contents(format, edit rng)
  for table in 1..base.size {
    [a, b, ..] = unused_ids([base], table, edit rng) else continue
    for record in base[table] {
      ours = renamed(format, base, table, record.id, a)
      theirs = renamed(format, base, table, record.id, b)
      plain = Merge { format, original: base, ours, theirs }
      name = plain.record_name(table, record.id)
      keys = "{plain.key_text(table, a)}, and theirs to {plain.key_text(table, b)}"
      expect merge_files(format.description(), encode_each(format, [base, ours, theirs])).0.stderr
        == warnings(["{name}: ours may have changed its key to {keys}"])
    }
  }
}

test "in any format, new keys get the plain rule's warnings, and merge as ever" (seed: u64)
    with scenarios {
  var rng = random.new(seed)
  for _ in 0..5 {
    format = draw_format(edit rng)
    base = draw_contents(format, edit rng)
    ours = renumbered(format, base, edit rng)
    theirs = renumbered(format, base, edit rng)
    (rekeyed, rekeys) = draw_rekeys(Merge { format, original: base, ours, theirs }, edit rng)
    (outcome, file) = merge_files(
      format.description(),
      encode_each(format, [base, ours, theirs]),
      rekeys.join("\n"),
    )

    var plain = Merge { format, original: base, ours, theirs: rekeyed }
    expect file == encode(format, plain.run(), Style {})
    expect outcome.stdout.lines().size == plain.conflicts.size
    expect outcome.exit_code == Int(not plain.conflicts.is_empty())
    expect outcome.stderr == warnings(plain_warnings(plain))
  }
}

test "a merge that doesn't fit lists the conflict that would mend it" with scenarios {
  full = file_with_ids(0, 255)
  ours = file_with_ids(1, 256)
  var theirs = copy full
  theirs[5] = 9
  line = "items[0]: ours removed it, but theirs changed price from 0 to 9"
  refused = misfit("the count of items", 256)
  expect merge_files(small_layout, [full, ours, theirs])
    == (CommandResult { ..refused, stdout: "{line}; kept the record\n" }, none)
  expect merge_files(small_layout, [full, ours, theirs], "items[0]: keep")
    == (CommandResult { ..refused, stdout: "{line}; chose keep\n" }, none)
  expect merge_files(small_layout, [full, ours, theirs], "items[0]: remove")
    == (CommandResult { stdout: "{line}; chose remove\n" }, ours)
  expect merge_files(small_layout, [full, ours, theirs], "items[1]: keep")
    == (trouble("choices:1: there's no conflict there that `keep` could settle"), none)
}

test "so does one whose offset doesn't fit" with scenarios {
  named = "{priced} pool extra relative".replace(
    "price: u8",
    "price: u8; offset of name: u8; name: text in extra",
  )
  (x, y) = ("x".repeat(130), "y".repeat(130))
  stdout = "items[1]: ours removed it, but theirs changed price from 10 to 11; kept the record\n"
  refused = misfit("the offset of name", 262)
  expect merge_files(named, [
    hex("01 010a00 '{x} 00"),
    hex("01 021400 '{y} 00"),
    hex("02 010b04 031e00 'Bow 00 '{x} 00"),
  ]) == (CommandResult { ..refused, stdout }, none)
}

const examples = embed "../examples/"

test "the example in README.md" with scenarios {
  stdout = `
    items[2]: ours removed it, but items[21].parts refers to it; kept the record
    items[11].price: both changed it from 90, ours to 120 and theirs to 75; kept ours
    items[20].effect: both changed it from armor {defense: 3}, ours to weapon {damage: 3, reach: 1} and theirs to armor {defense: 5}; kept ours

    `
  with_files(examples, () => {
    expect run_command("merge equipment.layout original.bin ann.bin bo.bin -o merged.bin")
      == CommandResult { exit_code: 1, stdout }

    shown = run_command("show equipment.layout merged.bin").stdout
    expect shown.contains(`name: "Rusty dagger", price: 20, weight: 0.5, flags.cursed: 1`)
    expect shown.contains("price: 120, weight: 1.75")
    expect shown.contains("parts: [\{item: items[2], amount: 6}]")
  })
}

test "the choices in README.md" with scenarios {
  stdout = `
    items[2]: ours removed it, but items[21].parts refers to it; chose keep
    items[11].price: both changed it from 90, ours to 120 and theirs to 75; chose theirs
    items[20].effect: both changed it from armor {defense: 3}, ours to weapon {damage: 3, reach: 1} and theirs to armor {defense: 5}; chose ours

    `
  with_files(examples, () => {
    expect run_command(
      "merge equipment.layout original.bin ann.bin bo.bin -o merged.bin --choices choices.txt"
    ) == CommandResult { stdout }
    expect run_command("show equipment.layout merged.bin").stdout
      .contains("price: 75, weight: 1.75")
  })
}
