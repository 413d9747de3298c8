// Settles conflicts through the command, and checks each line that it prints. choices.tests and
// rekey.tests have the finer rules.
import server/scenarios { CommandResult }
import ./command_fixtures { linked, merge_files, trouble }
import ./fixtures { hex }

test "conflicts that no line names are left, and a choice can raise a new one" with scenarios {
  stdout = `
    items[1].price: both changed it from 10, ours to 11 and theirs to 12; chose theirs
    items[1].weight: both changed it from 1, ours to 5 and theirs to 7; chose ours
    items[2].upgrade: both changed it from none, ours to items[3] and theirs to items[4] (but ours removed items[4]); chose theirs
    items[3].price: both changed it from 30, ours to 31 and theirs to 32; kept ours
    items[4]: ours removed it, but items[2].upgrade refers to it; kept the record

    `
  expect merge_files(
    linked,
    [
      hex("04 010a017f 0214027f 031e037f 0428047f"),
      hex("03 010b0501 02140202 031f037f"),
      hex("04 010c077f 02140203 0320037f 0428047f"),
    ],
    "# after the balance meeting\nitems[1].weight: ours\nitems[1]: theirs\n\nitems[2].upgrade: theirs\n",
  ) == (CommandResult { exit_code: 1, stdout }, hex("04 010c0501 02140203 031f037f 0428047f"))
}

test "a line that settles nothing is refused, with no list and no file" with scenarios {
  choices = "items[1].price: theirs\nitems[1].weight: theirs\n"
  expect merge_files(linked, [hex("01 010a017f"), hex("01 010b057f"), hex("01 010c017f")], choices)
    == (trouble("choices:2: there's no conflict there that `theirs` could settle"), none)
}

test "an order and two removals are settled, in a file from Windows" with scenarios {
  stdout = `
    items[4]: ours removed it, but theirs changed price from 40 to 41; chose remove
    items[5]: ours removed it, but theirs changed price from 50 to 51; chose keep
    items: both ordered the records differently; chose theirs

    `
  expect merge_files(
    linked,
    [
      hex("06 010a017f 0214027f 031e037f 04280405 0532057f 063c067f"),
      hex("03 0214027f 010a017f 031e037f"),
      hex("06 010a017f 031e037f 0214027f 04290405 0533057f 063c067f"),
    ],
    "items: theirs\r\nitems[4]: remove\r\nitems[5]: keep\r\n",
  ) == (CommandResult { stdout }, hex("04 010a017f 031e037f 0214027f 0533057f"))
}

test "a record that's still referred to isn't removed" with scenarios {
  expect merge_files(
    linked,
    [hex("02 010a017f 0214027f"), hex("01 010a017f"), hex("02 010a0101 0214027f")],
    "items[2]: remove\n",
  ) == (trouble("choices:1: it can't be removed, since items[1].upgrade refers to it"), none)
}

test "two new records with one key are both kept, and other lines use the new name" with scenarios {
  stdout = "items[3].upgrade: both changed it from none, ours to items[4] and theirs to items[9]; chose theirs\n"
  expect merge_files(
    linked,
    [
      hex("03 010a017f 0214027f 031e037f"),
      hex("04 010a0103 0214027f 031e0303 0428047f"),
      hex("04 010a017f 02140203 031e0303 045a097f"),
    ],
    "items[3].upgrade: theirs\nitems[4]: rekey 9\n",
  ) == (CommandResult { stdout }, hex("05 010a0103 02140204 031e0304 0428047f 095a097f"))
}

test "a field goes back to its original value, and another conflict is left" with scenarios {
  stdout = `
    items[1].price: both changed it from 10, ours to 11 and theirs to 12; chose original
    items[1].weight: both changed it from 1, ours to 5 and theirs to 7; kept ours

    `
  expect merge_files(
    linked,
    [hex("02 010a017f 0214027f"), hex("02 010b057f 0215027f"), hex("02 010c0701 0214027f")],
    "items[1].price: original\n",
  ) == (CommandResult { exit_code: 1, stdout }, hex("02 010a0501 0215027f"))
}

test "the header, a text and a union go back to their original values, whole" with scenarios {
  effects = `
    endian little
    header {
      version: u8
      count of items: u8
    }
    table items {
      key id: u8
      offset of name: u8
      name: text in extra
      price: u8
      tag of effect: u8
      effect: union {
        0 plain
        1 weapon {
          damage: u8
          reach: u8
        }
        2 armor {
          defense: u8
        }
      }
    }
    pool extra
    `
  stdout = `
    header.version: both changed it from 1, ours to 2 and theirs to 3; chose original
    items[1].name: both changed it from "Buckler", ours to "Spike" and theirs to "Targe"; chose original
    items[1].price: both changed it from 35, ours to 40 and theirs to 45; chose theirs
    items[1].effect: both changed it from armor {defense: 3}, ours to weapon {damage: 3, reach: 1} and theirs to armor {defense: 5}; chose original

    `
  base = hex("01 02  010e23020300 021614000000  'Buckler 00 'Axe 00")
  ours = hex("02 02  010e28010301 021414000000  'Spike 00 'Axe 00")
  theirs = hex("03 02  010e2d020500 021414000000  'Targe 00 'Great 20 'axe 00")
  choices = "items[1]: original\nitems[1].price: theirs\nheader: original\n"
  merged = hex("01 02  010e2d020300 021614000000  'Buckler 00 'Great 20 'axe 00")
  expect merge_files(effects, [base, ours, theirs], choices) == (CommandResult { stdout }, merged)
}

test "`original` is refused for a lone change, a new record or an order" with scenarios {
  expect merge_files(
    linked,
    [hex("01 010a017f"), hex("01 010b057f"), hex("01 010c017f")],
    "items[1].price: original\nitems[1].weight: original\n",
  ) == (trouble("choices:2: there's no conflict there that `original` could settle"), none)
  expect merge_files(
    linked,
    [hex("01 010a017f"), hex("02 010b017f 0214027f"), hex("02 010c017f 021e027f")],
    "items[1]: original\nitems[2].price: original\n",
  ) == (trouble("choices:2: both sides added that record, so there's no original value"), none)
  expect merge_files(
    linked,
    [
      hex("03 010a017f 0214027f 031e037f"),
      hex("03 0214027f 010b017f 031e037f"),
      hex("03 010c017f 031e037f 0214027f"),
    ],
    "items[1].price: original\nitems: original\n",
  ) == (trouble("choices:2: `original` isn't a choice for a table's order"), none)
}
