// Tells a copy that a crash filled with zeros from one that was really emptied.
import server/scenarios { CommandResult, run_command }
import ./command_fixtures { merge_files, priced, trouble, with_files }
import ./fixtures { hex, layout_text }

pub fn zeros(size: Size) -> List<u8> { List.filled(size, u8(0)) }

pub fn all_zeros(name: Str) -> CommandResult {
  trouble("{name}: it's all zeros, and longer than a file with no records")
}

test "a copy that's all zeros is refused" with scenarios {
  two = hex("02 010a 0214")
  expect merge_files(priced, [two, two, zeros(7)]) == (all_zeros("theirs.bin"), none)
  expect merge_files(priced, [two, zeros(2), two]) == (all_zeros("ours.bin"), none)

  // It's the better reason even where the magic would do.
  marked = priced.replace("header (", `header (magic "EQ"; `)
  full = concat(["EQ", two])
  expect merge_files(marked, [full, full, zeros(full.size)]) == (all_zeros("theirs.bin"), none)
}

test "a copy that was really emptied still merges, with its padding" with scenarios {
  aligned = priced.replace("table items", "table items align 4")
  stdout = "items[2]: theirs removed it, but ours changed price from 20 to 21; kept the record\n"
  expect merge_files(aligned, [hex("02000000 010a 0214"), hex("02000000 010a 0215"), zeros(4)])
    == (CommandResult { exit_code: 1, stdout }, hex("01000000 0215"))
}

test "zeros are accepted if the original has no records, and by `show`" with scenarios {
  expect merge_files(priced, [zeros(7), hex("01 010a"), zeros(7)])
    == (CommandResult {}, hex("01 010a"))
  with_files([("layout", layout_text(priced).bytes), ("zeroed", zeros(7)[..])], () => {
    expect run_command("show layout zeroed") == CommandResult { stdout: "header \{}\n" }
  })
}

test "an emptied copy may need a zero to end the texts in its header" with scenarios {
  title = "offset of title: u8; title: text in extra"
  for lines in [
    title,
    "{title}; offset of note: u8; note: text in extra",
    "offset of title: u8; count of title: u8; title: terminated text in extra",
    "tag of kind: u8; kind: union (1 plain; 0 named ({title}))",
  ] {
    short = "{priced} pool extra relative".replace("items: u8", "items: u8; {lines}")
    numbers = zeros(lines.count("u8"))
    full = concat([[1], numbers, [1, 10, 0]])
    expect merge_files(short, [full, full, zeros(full.size - 2)]).0 == CommandResult {}
    expect merge_files(short, [full, full, zeros(full.size - 1)]) == (all_zeros("theirs.bin"), none)
  }
}

test "an emptied copy with such a zero conflicts with a changed record" with scenarios {
  title = "offset of title: u8; count of title: u8; title: terminated text in extra"
  short = "{priced} pool extra relative".replace("items: u8", "items: u8; {title}")
  stdout = "items[2]: theirs removed it, but ours changed price from 20 to 21; kept the record\n"
  expect merge_files(short, [hex("02 0000 010a 0214 00"), hex("02 0000 010a 0215 00"), zeros(4)])
    == (CommandResult { exit_code: 1, stdout }, hex("01 0000 0215 00"))
}
