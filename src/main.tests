// These tests run the real main on a simulated machine.
import server/scenarios { CommandResult, run_command, write_file }
import ./fixtures { hex }

const small_layout = `
  endian little
  header {
    magic "EQ"
    count of items: u8
  }
  table items {
    key id: u8
    attack: u8
    price: u8
  }
  `

const original = hex("'EQ 02  01 0a 14  02 0b 15")

fn with_tool(scene: fn()) {
  files = [("layout", small_layout.bytes), ("original", original[..])]
  scenarios.run(main, autostart: false, files: files, scene)
}

fn trouble(message: Str) -> CommandResult {
  CommandResult { exit_code: 2, stderr: "binmerge: {message}\n" }
}

test "show prints a line for each record" with scenarios {
  stdout = `
    header {}
    items[1] {id: 1, attack: 10, price: 20}
    items[2] {id: 2, attack: 11, price: 21}

    `
  with_tool(() => {
    expect run_command("show layout original") == CommandResult { stdout }

    write_file("longer", concat([original, "xy"]))
    stderr =
      "binmerge: warning: longer: ignoring 2 nonzero bytes that the layout doesn't describe\n"
    expect run_command("show layout longer") == CommandResult { stdout, stderr }
  })
}

test "a file that can't be used is named" with scenarios {
  with_tool(() => {
    write_file("typo", "endian little\nheader \{\n  a: u9\n}")
    expect run_command("show typo original") == trouble("typo:3: `u9` isn't a type")
    expect run_command("show layout gone") == trouble("gone: no such file or folder")
    expect run_command("show layout typo")
      == trouble("typo: the magic at byte 0 doesn't match the layout")
    expect run_command("show layout").exit_code == 2
  })
}
