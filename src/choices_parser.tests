import ./fixtures { short_layout }

const tables = `
  endian little
  header (version: u8; count of items: u8; count of items2: u8; count of names: u8; count of hashes: u8)
  table items (key id: u8; price: u8; flags: u8 bits (tier: 8); resist[2]: i8; "a: b": u8)
  table items2 (key id: i64)
  table names (key name: text in extra; offset of name: u8; count of name: u16; price: u8)
  table hashes (key hash: bytes[2])
  pool extra
  `

// Returns each line's number, section, subject and choice, or why the file is refused.
fn parsed(file: [u8]) -> Text {
  layout = short_layout(tables)
  var dictionary = Dictionary.new(layout.sections.size), parts = List<Text>()
  all = parse(file, layout, edit dictionary) catch e { return "{e.line}: {e.reason}" }
  display = Display { layout, dictionary }
  for section, each in all {
    for subject, line in each.lines {
      name = match subject {
        :order => "order of {section}"
        :record(key) => display.record_name(section, key)
        :field(key, column) => "{display.record_name(section, key)} column {column}"
      }

      parts.push("{line.number} {name} {line.choice}")
    }
  }

  parts.join("; ")
}

test parsed {
  ""                                         => ""
  "header: ours\nheader.version: theirs"     => "1 header ours; 2 header column 0 theirs"
  "items: theirs\nitems2: ours"              => "1 order of 1 theirs; 2 order of 2 ours"
  "items[255]: ours\nitems[255].price: theirs" => "1 items[255] ours; 2 items[255] column 1 theirs"
  "header: original\nitems[1].price: original" => "1 header original; 2 items[1] column 1 original"
  "items[1]: keep\nitems[2]: remove"         => "1 items[1] keep; 2 items[2] remove"
  `names["a"]: rekey "b: c"`                 => `1 names["a"] rekey`
  "items[0].flags.tier: ours"                => "1 items[0] column 2 ours"
  "items[0].resist[1]: ours"                 => "1 items[0] column 4 ours"
  `items[0]."a: b": ours`                    => "1 items[0] column 5 ours"
  "items2[-9223372036854775808]: ours"       => "1 items2[-9223372036854775808] ours"
  `names["a]: \"#\\"].price: ours`           => `1 names["a]: \"#\\"] column 1 ours`
  "hashes[<00ff>]: ours"                     => "1 hashes[<00ff>] ours"

  // What's skipped still counts as a line.
  "\u{feff}# why\r\n\r\n \t\n items: ours \r\n" => "4 order of 1 ours"
  concat(["# caf", [0xe9], "\nitems: ours"]) => "2 order of 1 ours"

  // Mistakes.
  "items[1]: ours\n\nitems[1]: ours"         => "3: line 1 has the same name"
  concat(["\nitems", [0xe9]])                => "2: the line isn't UTF-8"
  "extra: ours"                              => "1: expected `NAME: CHOICE`, starting with `header` or a table's name"
  "items[1] ours"                            => "1: expected `:` and a choice after the name"
  "items.price: ours"                        => "1: expected `:` and a choice after the name"
  "header[0]: ours"                          => "1: expected `:` and a choice after the name"
  "header: rekey 1"                          => "1: `rekey` is only for a table's record"
  "items[1].id: rekey 2"                     => "1: `rekey` is only for a table's record"
  "items[1: ours"                            => "1: expected `]` after the key"
  "items[1].flags: ours"                     => "1: items has no field `flags`"
  "items[1]: ours # why"                     => "1: expected `ours`, `theirs`, `original`, `keep`, `remove` or `rekey KEY`, but found `ours # why`"
}

test "a key is only understood as `show` prints it" {
  (table, key) = each<(Str, Str)>(
    ("items", "256"),
    ("items", "-1"),
    ("items", "07"),
    ("items", "+7"),
    ("items", ""),
    ("items2", "9223372036854775808"),
    ("names", "axe"),
    ("names", `"\x41"`),
    ("names", `"a""b"`),
    ("hashes", "<00FF>"),
    ("hashes", `"ab"`),
  )
  expect parsed("{table}[{key}]: ours")
    == "1: `{key}` isn't a key that {table} can hold, spelled as `show` prints it"
}

// Whether a new key is accepted, in a table that has these lines.
fn is_new_key(lines: Str, key: Str) -> Bool {
  layout = short_layout("endian big; header (count of t: u8) table t (key id: {lines}) pool p")
  var dictionary = Dictionary.new(layout.sections.size)
  old_key = if key.starts_with("<") { "<0000>" } else if key.starts_with("\"") { `""` } else { "0" }
  _ = parse("t[{old_key}]: keep", layout, edit dictionary)
  _ = parse("t[{old_key}]: rekey {key}", layout, edit dictionary) catch _ { return false }
  true
}

test is_new_key {
  "u8", "255"                              => true
  "u8", "256"                              => false
  "i8", "-128"                             => true
  "i8", "128"                              => false
  "u64", "18446744073709551615"            => true
  "u64", "18446744073709551616"            => false
  "text[2]", `"é"`                         => true
  "text[2]", `"éa"`                        => false
  "text[2]", `"\x00"`                      => false
  "text[2]; count of id: u8", `"\x00"`     => true
  "text[2]; count of id: u8", `"abc"`      => false
  "text in p; offset of id: u8", `"a\x00"` => false
  "text in p; offset of id: u8; count of id: u8", "\"{"a".repeat(255)}\"" => true
  "text in p; offset of id: u8; count of id: u8", "\"{"a".repeat(256)}\"" => false
  "bytes[2]", "<0100>"                     => true
  "bytes[2]", "<01>"                       => false
  "bytes[2]; count of id: u8", "<01>"      => true
}

type Piece = byte(u8) | text(Text) | quote | backslash | bracket | colon

test "any text key is read back from its name" (pieces: List<Piece>) {
  bytes = pieces.flat_map(piece => match piece {
    :byte(byte) => [byte].list()
    :text(text) => text.bytes.list()
    :quote => concat(["\""])
    :backslash => concat(["\\"])
    :bracket => concat(["]"])
    :colon => concat([": "])
  })

  layout = short_layout(tables)
  var dictionary = Dictionary.new(layout.sections.size)
  cell = dictionary.add_string(bytes)
  key = dictionary.add_key(3, cell)
  line = "{Display { layout, dictionary }.record_name(3, key)}: theirs"
  expect parse(line, layout, edit dictionary)[3].get(:record(key)) == :theirs
}

test "no line makes the parser panic" (start: u8, rest: Text) {
  starts = ["", "items[", "items[1].", `names["`, "hashes[<", "header", "items[1]: "]
  _ = parsed("{starts[Int(start) % starts.size]}{rest}")
}
