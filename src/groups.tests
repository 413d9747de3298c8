import ./fixtures { short_layout }

// Takes a layout's header. Returns each position that's visited in its first field, and its name.
fn visited(header: Str, group: [u64]) -> Text {
  layout = short_layout("endian big; header ({header})")
  var visits = List<Text>()
  walk(layout.sections[0].shape.fields[0], group, (at, inner) => visits.push("{at} {inner.name}"))
  visits.join(", ")
}

test "a list's fields are visited for each item" {
  listed = "a: list[2] (x: u8; y: u8); count of a: u8"
  expect visited(listed, [2, 5, 6, 7, 8]) == "1 x, 2 y, 3 x, 4 y"
  expect visited(listed, [0]) == ""
  expect visited("a: list[2] (pad 1); count of a: u8", [2]) == ""
}

test "a union's fields are those of its case, which is found by position and not by tag" {
  cases = "a: union (1 empty; 0 full (x: u8; y: u8)); tag of a: u8"
  expect visited(cases, [0]) == ""
  expect visited(cases, [1, 5, 6]) == "1 x, 2 y"
}
