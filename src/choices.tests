import ./fixtures { hex, merged, refusal }

const items = `
  endian little; header (version: u8; count of items: u8)
  table items (key id: u8; price: u8; weight: u8; upgrade: u8 key of items or 0)
  `

// Returns the merged file, and the start and the end of each conflict's line.
fn settled(files: [Str; 3], choices: Str) -> (List<u8>, Text) {
  (file, lines) = merged(items, files[0], files[1], files[2], choices)
  (file, lines.map(line => "{line.cut(':').0}{line.cut_last(';').1 else ""}").join(", "))
}

// Both changed the version and the price. Only ours changed the weight, and only theirs the
// upgrade.
const clash: [Str; 3] = ["01 01  010a0100", "02 01  010b0500", "03 01  010c0101"]

test "a choice of side settles the fields that it names, and the others merge as ever" {
  expect settled(clash, "items[1].price: theirs")
    == (hex("02 01  010c0501"), "header.version kept ours, items[1].price chose theirs")
  expect settled(clash, "items[1]: theirs\nheader.version: ours")
    == (hex("02 01  010c0501"), "header.version chose ours, items[1].price chose theirs")
  expect settled(clash, "header: theirs\nitems[1]: ours")
    == (hex("03 01  010b0501"), "header.version chose theirs, items[1].price chose ours")
}

test "a field's own line comes before its record's, even if that leaves it nothing to settle" {
  lines = each("items[1]: theirs\nitems[1].price: ours", "items[1].price: ours\nitems[1]: theirs")
  expect settled(clash, lines)
    == (hex("02 01  010b0501"), "header.version kept ours, items[1].price chose ours")
}

test "the fields of a record that both added can be chosen one by one" {
  expect settled(["01 00", "01 01  010b0500", "01 01  010c0700"], "items[1].weight: theirs")
    == (hex("01 01  010b0700"), "items[1].price kept ours, items[1].weight chose theirs")
}

// Each side makes item 1 refer to a record that the other removed.
const crossed: [Str; 3] = [
  "01 03  01000000 02000000 03000000",
  "01 02  01000002 02000000",
  "01 02  01000003 03000000",
]

test "removed records are kept for the references that were chosen" {
  expect settled(crossed, "")
    == (hex(crossed[1]), "items[1].upgrade kept ours, items[2] kept the record")
  expect settled(crossed, "items[1].upgrade: theirs")
    == (hex(crossed[2]), "items[1].upgrade chose theirs, items[3] kept the record")
}

test "a choice of side is refused where there's no such conflict" {
  name = each("items[1].weight", "items[1].upgrade", "items[1].id", "items[9]", "items")
  expect refusal(items, clash, "header: ours\n{name}: theirs")
    == "2: there's no conflict there that `theirs` could settle"
  expect refusal(items, crossed, "items[2]: ours")
    == "1: there's no conflict there that `ours` could settle"
}

// Each side moves a record, and adds one at the end.
const moved: [Str; 3] = [
  "01 03  01000000 02000000 03000000",
  "01 04  02000000 01000000 03000000 04000000",
  "01 04  01000000 03000000 02000000 05000000",
]

test "their order is chosen as it would be with the copies swapped" {
  (ours_first, _) = settled(moved, "")
  (theirs_first, _) = settled([moved[0], moved[2], moved[1]], "")
  expect ours_first != theirs_first
  expect settled(moved, "items: ours") == (ours_first, "items chose ours")
  expect settled(moved, "items: theirs") == (theirs_first, "items chose theirs")
}

test "an order can't be chosen if only one side moved records" {
  expect refusal(items, [moved[0], moved[1], moved[0]], "items: theirs")
    == "1: there's no conflict there that `theirs` could settle"
}

// Ours removes every record. Theirs changes item 1, which refers to 2, and that refers back to it.
const removed: [Str; 3] = [
  "01 03  010a0002 02140001 031e0000",
  "01 00",
  "01 03  010b0002 02140001 031e0000",
]

test "`keep` settles each conflict that keeps its record, and no other" {
  expect settled(removed, "items[1]: keep")
    == (
      hex("01 02  010b0002 02140001"),
      "items[1] chose keep, items[1] chose keep, items[2] kept the record",
    )
}

test "a record that's removed takes with it those that only it referred to" {
  files = each(removed, [removed[0], removed[2], removed[1]])
  lines = each("items[1]: remove", "items[2]: remove\nitems[1]: remove\nitems[3]: remove")
  expect settled(files, lines) == (hex("01 00"), "items[1] chose remove")
}

test "`keep` is refused for a record that no conflict keeps" {
  reason = "there's no conflict there that `keep` could settle"
  expect refusal(items, removed, "items[3]: keep") == "1: {reason}"
  expect refusal(items, removed, "items[1]: remove\nitems[2]: keep") == "2: {reason}"
  expect refusal(items, clash, "{each("items[1]", "items[1].price", "header")}: keep")
    == "1: {reason}"
  expect refusal(items, moved, "items: keep") == "1: {reason}"
  expect settled(crossed, "items[1]: theirs\nitems[3]: keep").1
    == "items[1].upgrade chose theirs, items[3] chose keep"
  expect refusal(items, crossed, "items[1]: theirs\nitems[2]: keep") == "2: {reason}"
}

test "`remove` is refused unless just one side removed the record" {
  reason = "1: `remove` is only for a record that just one side removed"
  name = each("items[1]", "items[4]", "items[9]", "items", "header")
  expect refusal(items, moved, "{name}: remove") == reason
  expect refusal(items, removed, "items[1].price: remove") == reason
  expect refusal(items, [removed[0], removed[1], removed[1]], "items[1]: remove") == reason
}

test "`remove` is refused if the chosen values refer to the record" {
  expect refusal(items, removed, "items[2]: remove")
    == "1: it can't be removed, since items[1].upgrade refers to it"
  expect refusal(items, crossed, "items[1]: theirs\nitems[3]: remove")
    == "2: it can't be removed, since items[1].upgrade refers to it"
  expect settled(crossed, "items[1]: theirs\nitems[2]: remove").0 == hex(crossed[2])
}

test "`original` undoes the conflicting changes that it names, and keeps the others" {
  expect settled(clash, "{each("items[1].price", "items[1]")}: original")
    == (hex("02 01  010a0501"), "header.version kept ours, items[1].price chose original")
  expect settled(clash, "{each("header.version", "header")}: original")
    == (hex("01 01  010b0501"), "header.version chose original, items[1].price kept ours")
}

test "`original` doesn't undo a change that both made alike" {
  expect settled(["01 01  010a0100", "01 01  010b0500", "01 01  010c0500"], "items[1]: original")
    == (hex("01 01  010a0500"), "items[1].price chose original")
}

test "a field's own line comes before its record's, whichever of them says `original`" {
  expect settled(clash, "items[1]: original\nitems[1].price: theirs").0 == hex("02 01  010c0501")
  expect settled(clash, "items[1]: theirs\nitems[1].price: original").0 == hex("02 01  010a0501")
}

test "`original` is refused where no field is in conflict" {
  reason = "1: there's no conflict there that `original` could settle"
  name = each("items[1].weight", "items[1].upgrade", "items[1].id", "items[9]")
  expect refusal(items, clash, "{name}: original") == reason
  expect refusal(items, removed, "{each("items[1]", "items[1].price", "items[2]")}: original")
    == reason
  expect refusal(items, moved, "{each("items[4]", "items[5]", "header")}: original") == reason
}

test "`original` is refused for a record that both added, even with nothing left for it to settle" {
  added: [Str; 3] = ["01 00", "01 01  010b0500", "01 01  010c0500"]
  reason = "1: both sides added that record, so there's no original value"
  expect refusal(items, added, "{each("items[1]", "items[1].price")}: original") == reason
  expect refusal(items, added, "items[1]: original\nitems[1].price: ours") == reason
}

test "`original` is refused for a table, whether or not its order is in conflict" {
  expect refusal(items, each(moved, clash), "items: original")
    == "1: `original` isn't a choice for a table's order"
}

// Item 1 referred to 2, and that to 3. Both lead it elsewhere, and ours removes 2 and 3.
const redirected: [Str; 3] = [
  "01 03  010a0002 02140003 031e0000",
  "01 01  010b0000",
  "01 03  010c0001 02140003 031e0000",
]

test "an original reference brings back what one side removed, with conflicts of its own" {
  files = each(redirected, [redirected[0], redirected[2], redirected[1]])
  fields = "items[1].price chose original, items[1].upgrade chose original"
  expect settled(files, "items[1]: original")
    == (hex(files[0]), "{fields}, items[2] kept the record, items[3] kept the record")
  expect settled(files, "items[1]: original\nitems[2]: keep\nitems[3]: keep")
    == (hex(files[0]), "{fields}, items[2] chose keep, items[3] chose keep")
  expect refusal(items, files, "items[1]: original\nitems[2]: remove")
    == "2: it can't be removed, since items[1].upgrade refers to it"
}

test "`original` is refused, on the line that chose it, if it refers to a record that both removed" {
  files: [Str; 3] = [redirected[0], redirected[1], "01 01  010c0001"]
  reason = "the original value of items[1].upgrade refers to items[2], which both sides removed"
  expect refusal(items, files, "items[1].price: original\nitems[1]: original") == "2: {reason}"
  expect refusal(items, files, "items[1]: original\nitems[1].upgrade: original") == "2: {reason}"
  expect refusal(items, files, "items[1].upgrade: keep\nitems[1]: original") == "2: {reason}"
  expect settled(files, "items[1]: original\nitems[1].upgrade: theirs").0 == hex("01 01  010a0001")
}
