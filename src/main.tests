// Tests the command itself: what it prints, how it exits, and which files it changes. These run the
// real main on a simulated machine, which has no redirections, so test/streams.py tries those.
import server/scenarios {
  CommandResult, check_all_or_nothing, check_concurrent, read_file_bytes, run_command,
  start_command, write_file,
}
import ./command_fixtures { merge_files, priced, trouble, with_files }
import ./fixtures { hex }

const small_layout = `
  endian little
  header {
    magic "EQ"
    count of items: u8
  }
  table items {
    key id: u8
    attack: u8
    price: u8
  }
  `

const original = hex("'EQ 02  01 0a 14  02 0b 15")
const stronger = hex("'EQ 02  01 0c 14  02 0b 15")
const dearer = hex("'EQ 01  01 0a 1e")
const weaker = hex("'EQ 02  01 08 14  02 0b 16")

fn with_samples(scene: fn()) {
  files = [
    ("layout", small_layout.bytes),
    ("original", original[..]),
    ("stronger", stronger[..]),
    ("dearer", dearer[..]),
    ("weaker", weaker[..]),
  ]
  with_files(files, scene)
}

const clean_merge = "merge layout original stronger dearer -o merged"
const conflicting_merge = "merge layout original stronger weaker -o merged"
const chosen_merge = "{conflicting_merge} --choices choices"

// Reading files.

test "show prints a line for each record" with scenarios {
  stdout = `
    header {}
    items[1] {id: 1, attack: 10, price: 20}
    items[2] {id: 2, attack: 11, price: 21}

    `
  with_samples(() => {
    expect run_command("show layout original") == CommandResult { stdout }

    write_file("longer", concat([original, "xy"]))
    stderr =
      "binmerge: warning: longer: ignoring 2 nonzero bytes that the layout doesn't describe\n"
    expect run_command("show layout longer") == CommandResult { stdout, stderr }
  })
}

test "a file that can't be used is named" with scenarios {
  with_samples(() => {
    write_file("typo", "endian little\nheader \{\n  a: u9\n}")
    expect run_command("show typo original") == trouble("typo:3: `u9` isn't a type")
    expect run_command("show layout gone") == trouble("gone: no such file or folder")
    expect run_command("show layout typo")
      == trouble("typo: the magic at byte 0 doesn't match the layout")
    expect run_command("show layout").exit_code == 2
  })
}

test "a terminated text needs its count in the layout, and its zero in the file" with scenarios {
  named = `
    endian little
    header {
      offset of name: u8
      count of name: u8
      name: terminated text in extra
    }
    pool extra relative
    `
  with_files([], () => {
    write_file("named", named)
    write_file("uncounted", named.replace("count of name: u8", ""))
    write_file("good", hex("00 03 'Axe 00"))
    write_file("bad", hex("00 03 'AxeBow 00"))
    expect run_command("show named good") == CommandResult { stdout: "header \{name: \"Axe\"}\n" }
    expect run_command("show uncounted good")
      == trouble("uncounted:5: a `terminated` text needs `count of name`")
    expect run_command("merge named good good bad -o merged")
      == trouble("bad: header: name isn't followed by a zero within extra")
    expect read_file_bytes("merged") is none
  })
}

// Conflicts and exit codes.

test "a clean merge prints nothing" with scenarios {
  with_samples(() => {
    expect run_command(clean_merge) == CommandResult {}
    expect read_file_bytes("merged") == hex("'EQ 01  01 0c 1e")
  })
}

test "a merge with conflicts lists them, writes its file, and exits with 1" with scenarios {
  stdout = "items[1].attack: both changed it from 10, ours to 12 and theirs to 8; kept ours\n"
  with_samples(() => {
    expect run_command(conflicting_merge) == CommandResult { exit_code: 1, stdout }
    expect read_file_bytes("merged") == hex("'EQ 02  01 0c 14  02 0b 16")
  })
}

test "a merge exits with 0 once each conflict is settled" with scenarios {
  line = "items[1].attack: both changed it from 10, ours to 12 and theirs to 8"
  with_samples(() => {
    write_file("choices", "")
    expect run_command(chosen_merge)
      == CommandResult { exit_code: 1, stdout: "{line}; kept ours\n" }
    expect read_file_bytes("merged") == hex("'EQ 02  01 0c 14  02 0b 16")

    write_file("choices", "items[1].attack: theirs")
    expect run_command(chosen_merge) == CommandResult { stdout: "{line}; chose theirs\n" }
    expect read_file_bytes("merged") == weaker
  })
}

// Which files change, and when.

test "an input is never overwritten" with scenarios {
  with_samples(() => {
    for name in ["layout", "original", "./stronger", "dearer"] {
      before = read_file_bytes(name.trim_prefix("./"))
      expect run_command("merge layout original stronger dearer -o {name}")
        == trouble("{name} is one of the inputs")
      expect read_file_bytes(name.trim_prefix("./")) == before
    }
  })
}

test "the choices are an input like the others" with scenarios {
  with_samples(() => {
    expect run_command(chosen_merge) == trouble("choices: no such file or folder")

    write_file("choices", "items[1]: ours\nitems[1]: theirs")
    expect run_command(chosen_merge) == trouble("choices:2: line 1 has the same name")
    expect read_file_bytes("merged") is none

    write_file("choices", "items[1]: ours")
    expect run_command("merge layout original stronger weaker -o ./choices --choices choices")
      == trouble("./choices is one of the inputs")
    expect read_file_bytes("choices") == concat(["items[1]: ours"])
  })
}

test "an option that's given twice is refused, and no file changes" with scenarios {
  with_samples(() => {
    write_file("first", "items[1].attack: theirs")
    write_file("second", "")
    for (options, name) in [
      ("-o merged --choices first --choices second", "--choices"),
      ("-o merged --choices=first --choices first", "--choices"),
      ("-o first --choices first --choices second", "--choices"),
      ("-o merged -o second", "--out"),
      ("--out=second -omerged", "--out"),
    ] {
      expect run_command("merge layout original stronger weaker {options}")
        == trouble("{name} was given twice (see --help)")
      expect read_file_bytes("merged") is none and read_file_bytes("second") == []
      expect read_file_bytes("first") == concat(["items[1].attack: theirs"])
    }
  })
}

test "nothing is written if the conflicts can't be printed" with scenarios {
  with_samples(() => {
    process = start_command(conflicting_merge)
    process.close_output()
    expect process.wait_for_exit(1m) == 2
    expect read_file_bytes("merged") is none
  })
}

test "whatever fails, the merged file is the old one or the new one" with scenarios {
  with_samples(() => {
    write_file("merged", original)
    check_all_or_nothing(clean_merge, reads: ["show layout merged"])
  })
}

test "two merges to one file act as if one ran after the other" with scenarios {
  with_samples(() => check_concurrent(clean_merge, conflicting_merge))
}

// Merges that don't fit the layout.

fn file_with_ids(from: Int, to: Int) -> List<u8> {
  concat([
    "EQ",
    [u8(to - from)],
    List.filled_by(to - from, i => [u8(from + i), 0, 0].list()).flatten(),
  ])
}

fn misfit(subject: Str, value: Int) -> CommandResult {
  reason = "{subject} would be {value}, which its field can't hold"
  trouble("the merged records don't fit the layout: {reason}")
}

test "records that would overflow their count are refused, and nothing is written" with scenarios {
  (empty, low) = (file_with_ids(0, 0), file_with_ids(0, 128))
  expect merge_files(small_layout, [empty, low, file_with_ids(128, 256)])
    == (misfit("the count of items", 256), none)
  expect merge_files(small_layout, [empty, low, file_with_ids(128, 255)])
    == (CommandResult {}, file_with_ids(0, 255))
}

test "a merge that doesn't fit lists the conflict that would mend it" with scenarios {
  full = file_with_ids(0, 255)
  ours = file_with_ids(1, 256)
  var theirs = copy full
  theirs[5] = 9
  line = "items[0]: ours removed it, but theirs changed price from 0 to 9"
  refused = misfit("the count of items", 256)
  expect merge_files(small_layout, [full, ours, theirs])
    == (CommandResult { ..refused, stdout: "{line}; kept the record\n" }, none)
  expect merge_files(small_layout, [full, ours, theirs], "items[0]: keep")
    == (CommandResult { ..refused, stdout: "{line}; chose keep\n" }, none)
  expect merge_files(small_layout, [full, ours, theirs], "items[0]: remove")
    == (CommandResult { stdout: "{line}; chose remove\n" }, ours)
  expect merge_files(small_layout, [full, ours, theirs], "items[1]: keep")
    == (trouble("choices:1: there's no conflict there that `keep` could settle"), none)
}

test "a merge whose offset doesn't fit lists its conflicts too" with scenarios {
  named = "{priced} pool extra relative".replace(
    "price: u8",
    "price: u8; offset of name: u8; name: text in extra",
  )
  (x, y) = ("x".repeat(130), "y".repeat(130))
  stdout = "items[1]: ours removed it, but theirs changed price from 10 to 11; kept the record\n"
  refused = misfit("the offset of name", 262)
  expect merge_files(named, [
    hex("01 010a00 '{x} 00"),
    hex("01 021400 '{y} 00"),
    hex("02 010b04 031e00 'Bow 00 '{x} 00"),
  ]) == (CommandResult { ..refused, stdout }, none)
}

// The examples in README.md.

const examples = embed "../examples/"

test "the example in README.md" with scenarios {
  stdout = `
    items[2]: ours removed it, but items[21].parts refers to it; kept the record
    items[11].price: both changed it from 90, ours to 120 and theirs to 75; kept ours
    items[20].effect: both changed it from armor {defense: 3}, ours to weapon {damage: 3, reach: 1} and theirs to armor {defense: 5}; kept ours

    `
  with_files(examples, () => {
    expect run_command("merge equipment.layout original.bin ann.bin bo.bin -o merged.bin")
      == CommandResult { exit_code: 1, stdout }

    shown = run_command("show equipment.layout merged.bin").stdout
    expect shown.contains(`name: "Rusty dagger", price: 20, weight: 0.5, flags.cursed: 1`)
    expect shown.contains("price: 120, weight: 1.75")
    expect shown.contains("parts: [\{item: items[2], amount: 6}]")
  })
}

test "the choices in README.md" with scenarios {
  stdout = `
    items[2]: ours removed it, but items[21].parts refers to it; chose keep
    items[11].price: both changed it from 90, ours to 120 and theirs to 75; chose theirs
    items[20].effect: both changed it from armor {defense: 3}, ours to weapon {damage: 3, reach: 1} and theirs to armor {defense: 5}; chose ours

    `
  with_files(examples, () => {
    expect run_command(
      "merge equipment.layout original.bin ann.bin bo.bin -o merged.bin --choices choices.txt"
    ) == CommandResult { stdout }
    expect run_command("show equipment.layout merged.bin").stdout
      .contains("price: 75, weight: 1.75")
  })
}
