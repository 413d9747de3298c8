import server/scenarios { CommandResult }
import ./command_fixtures { linked, merge_files, priced, warned }
import ./fixtures { hex }

test "a record that both renumbered gets a warning, with the first such key of each"
    with scenarios {
  stderr = warned(["items[5]: ours may have changed its key to 8, and theirs to 7"])
  expect merge_files(priced, [hex("01 050a"), hex("03 0414 080a 060a"), hex("01 070a")])
    == (CommandResult { stderr }, hex("04 0414 080a 060a 070a"))
}

test "a record that one renumbered and the other removed gets a warning" with scenarios {
  named = priced.replace("id: u8", "name: text[4]")
  expect merge_files(priced, [hex("01 050a"), hex("01 060a"), hex("00")]).0 == CommandResult {
    stderr: warned(["items[5]: ours may have changed its key to 6, and theirs removed it"]),
  }

  expect merge_files(named, [
    hex("02 'Axe 00 0a 'Bow 00 14"),
    hex("01 'Bow 00 15"),
    hex("02 'Adze 0a 'Bow 00 16"),
  ]).0
    == CommandResult {
      exit_code: 1,
      stdout: "items[\"Bow\"].price: both changed it from 20, ours to 21 and theirs to 22; kept ours\n",
      stderr: warned([
        `items["Axe"]: theirs may have changed its key to "Adze", and ours removed it`,
      ]),
    }
}

test "there's no warning for an edited record, or for one new key unless it's rekeyed"
    with scenarios {
  (five, six) = (hex("01 050a"), hex("01 060a"))
  stderr = warned(["items[5]: ours may have changed its key to 6, and theirs to 9"])
  expect merge_files(priced, [five, hex("01 060b"), hex("00")]).0 == CommandResult {}
  expect merge_files(priced, [five, six, five]) == (CommandResult {}, six)
  expect merge_files(priced, [five, six, six]) == (CommandResult {}, six)
  expect merge_files(priced, [five, six, six], "items[6]: rekey 9")
    == (CommandResult { stderr }, hex("02 060a 090a"))
}

test "a record that refers to itself is recognized under a new key" with scenarios {
  stderr = warned(["items[5]: ours may have changed its key to 6, and theirs to 7"])
  expect merge_files(linked, [hex("01 050a0100"), hex("01 060a0100"), hex("01 070a0100")])
    == (CommandResult { stderr }, hex("02 060a0100 070a0101"))
}

test "a record that refers to itself from a list is recognized too" with scenarios {
  listed = priced.replace("price: u8", "count of parts: u8; parts: list[2] (item: u8 key of items)")
  stderr = warned(["items[5]: ours may have changed its key to 6, and theirs to 7"])
  copies = [hex("02 01000000 05020105"), hex("02 01000000 06020106"), hex("02 01000000 07020107")]
  expect merge_files(listed, copies).0 == CommandResult { stderr }
}
