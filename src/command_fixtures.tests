// Helpers for the tests that run the real main on a simulated machine.
import server/scenarios { CommandResult, read_file_bytes, run_command }
import ./fixtures { layout_text }
import ./main

pub const priced = "endian little; header (count of items: u8) table items (key id: u8; price: u8)"

pub const linked = `
  endian little
  header {
    count of items: u8
  }
  table items {
    key id: u8
    price: u8
    weight: u8
    upgrade: u8 row of items or 127
  }
  `

// Runs `scene` on a new machine, which has just these files.
pub fn with_files(files: [(Str, [u8])], scene: fn()) {
  scenarios.run(main.main, autostart: false, files: files, scene)
}

// Takes a layout in the short form, and ORIGINAL, OURS and THEIRS. Returns the command's result,
// and the merged file if there is one.
pub fn merge_files(
  short: Str,
  copies: [List<u8>; 3],
  choices: Str = "",
) -> (CommandResult, List<u8>?) {
  layout = layout_text(short)
  files = [
    ("layout", layout.bytes),
    ("base.bin", copies[0][..]),
    ("ours.bin", copies[1][..]),
    ("theirs.bin", copies[2][..]),
    ("choices", choices.bytes),
  ]

  var outcome = CommandResult {}, merged: List<u8>? = none
  with_files(files, () => {
    outcome = run_command("merge layout base.bin ours.bin theirs.bin -o merged --choices choices")
    merged = read_file_bytes("merged")
  })

  (outcome, merged)
}

pub fn trouble(message: Str) -> CommandResult {
  CommandResult { exit_code: 2, stderr: "binmerge: {message}\n" }
}

// What standard error has after these warnings.
pub fn warned(lines: [Text]) -> Text { lines.map(line => "binmerge: warning: {line}\n").join("") }
