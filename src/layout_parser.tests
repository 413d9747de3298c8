import ./fixtures { short_layout }

fn mistake(short: Str) -> Text {
  _ = short_layout(short) catch e { return e.message }
  "no mistake"
}

// The mistake in the lines of a table's record.
fn record_mistake(lines: Str) -> Text {
  mistake("endian big; header (count of t: u8) table t (key id: u8; {lines}) pool p")
}

fn big(at: Size, width: Width) -> Slot { Slot { at, width, endian: :big } }

test "fields follow each other, with no padding but what's written" {
  parsed = short_layout(`
    endian big
    header (magic 0x89 "EQ"; count of items: u16; pad 1; size of file: u32)
    table items sorted align 8 (weight: f32; key code: text[3]; bonus: i64)
    `)
  expect parsed.sections == [
    Section {
      name: "header",
      role: :header(big(6, :four)),
      shape: Shape { size: 10, fields: [], magics: [Magic { at: 0, bytes: [0x89, 'E', 'Q'] }] },
    },
    Section {
      name: "items",
      role: :table(1, true),
      alignment: 8,
      count: big(3, :two),
      shape: Shape {
        size: 15,
        magics: [],
        fields: [
          Field { name: "weight", kind: :number(big(0, :four), :float) },
          Field { name: "code", kind: :string(:fixed(4, 3), :text) },
          Field { name: "bonus", kind: :number(big(7, :eight), :signed) },
        ],
      },
    },
  ]
}

test "a mistake has its line" {
  expect parse("endian big\nheader \{\n\n  a: u7\n}") fails LayoutError {
    line: 4,
    message: "`u7` isn't a type",
  }
}

test mistake {
  ""                                     => "a layout needs an `endian` line and then a header"
  "endian middle; header ()"             => "expected `endian little` or `endian big`"
  "endian big; table t ()"               => "expected `header \{`"
  "endian big; header () pool a; pool b" => "`a` isn't last, so the header needs `size of a`"
  "endian big; header () pool a ()"      => "this line can't have a block"
  "endian big; header () heap a"         => "expected `table NAME \{` or `pool NAME`"
  "endian big; header"                   => "expected `\{` at the end of the line"
  "endian big; header (key a: u8)"       => "only a table's own fields can be its key"
  "endian big; header (count of t: u8)"  => "nothing here has a use for `count of t`"
  "endian big; header (count of t: i8)"  => "expected u8, u16, u32 or u64, but found `i8`"
  "endian big; header (size of t: u8; size of t: u8)" => "`size of t` appears twice"
  "endian big; header () table t (key a: u8)" => "the header needs `count of t` or `size of t`"
  "endian big; header (size of t: u8) table t (a: u8)" => "`t` needs a `key` field"
  "endian big; header () table t (key a: f32)" => "a key has to be an integer, text or bytes, with no `or`"
  "endian big; header () table t shuffled (key a: u8)" => "unexpected `shuffled`"
  "endian big; header () table t align (key a: u8)" => "`align` needs a number"
  "endian big; header (count of file: u8) table file (key a: u8)" => "the name `file` is taken"
}

test "only counted text in a pool can be terminated" {
  expect record_mistake("a: terminated text in p or 0; offset of a: u8; count of a: u8")
    == "no mistake"
  expect record_mistake("a: terminated text in p; offset of a: u8")
    == "a `terminated` text needs `count of a`"
  expect record_mistake("a: terminated text in p; count of a: u8")
    == "the record needs `offset of a`"

  // It's only a special word in a type.
  expect record_mistake("terminated: u8") == "no mistake"

  other = each(
    "bytes in p",
    "text[4]",
    "u8",
    "u8 row of t",
    "list in p (b: u8)",
    "union (0 b)",
    "u8 bits (b: 8)",
    "",
  )
  expect record_mistake("a: terminated {other}; offset of a: u8; count of a: u8")
    == "only text in a pool can be `terminated`"
}

test "a misplaced `terminated` is reported before the line's other mistakes" {
  line = each(
    "key a: terminated u8",
    "a[0]: terminated u8",
    "count of a: terminated",
    "a: terminated bits (b: 8)",
  )
  expect record_mistake(line) == "only text in a pool can be `terminated`"
}

test record_mistake {
  "a: u8"                                 => "no mistake"
  "id: u8"                                => "the name `id` is taken"
  "key a: u8"                             => "a table has only one key"
  "a u8"                                  => "expected a field, as in `weight: u16`"
  "a: u8 ()"                              => "this line can't have a block"
  "a: text[0]"                            => "expected a number from 1 to 1048576, but found `0`"
  "pad 1048576"                           => "the record is larger than 1 MiB"
  "a: u8 bits (b: 7)"                     => "only 7 of the 8 bits are listed"
  "a: u8 bits (b: 7; pad 2)"              => "`a` has only 8 bits"
  "a: u8 bits (b 8)"                      => "expected a name and a number of bits, as in `tier: 3`"
  "a: u64 bits (b: 64)"                   => "no mistake"
  "a[2]: u8; a[3]: u8"                    => "the name `a[0]` is taken"
  "a: union (0 b)"                        => "the record needs `tag of a`"
  "a: union ()"                           => "a union needs a case"
  "a: union (b)"                          => "expected a tag and a name, as in `1 weapon`"
  "a: union (b c)"                        => "expected a tag, but found `b`"
  "a: union (0 b; 0 c)"                   => "another case has this tag or this name"
  "a: union (256 b); tag of a: u8"        => "the tag of `b` is too large for `tag of a`"
  "a: union (0 b (key c: u8))"            => "only a table's own fields can be its key"
  "a: text in t"                          => "there's no pool named `t`"
  "a: text in p"                          => "the record needs `offset of a`"
  "a: bytes in p; offset of a: u8"        => "the record needs `count of a`"
  "a: text in p or 256; offset of a: u8"  => "`256` isn't a number that fits here"
  "a: text in p or -129; offset of a: u8" => "`-129` isn't a number that fits here"
  "a: terminated text in"                 => "`terminated text in` isn't a type"
  "a: terminated text in p"               => "a `terminated` text needs `count of a`"
  "a: list in p (b: u8)"                  => "the record needs `count of a`"
  "a: text in p maybe"                    => "unexpected `maybe`"
  "a: list[2] (b: u8)"                    => "the record needs `count of a`"
  "a: list[2] ()"                         => "a list's items can't be empty"
  "a: list[1024] (pad 1024)"              => "the record is larger than 1 MiB"
  "a[2]: list[2] (b: u8)"                 => "this line can't have a block"
  "a: u8 row of p"                        => "there's no table named `p`"
  "a: u16 key of t"                       => "the key of `t` isn't a u16"
  "a: i8 row of t"                        => "expected u8, u16, u32 or u64, but found `i8`"
  "magic 256"                             => "expected a quoted text or a byte, but found `256`"
}
