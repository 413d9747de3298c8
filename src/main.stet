// The command line. Only this module reads or writes files.
import cli
import io
import system
import ./display { Display }
import ./document { Dictionary, Document }
import ./layout { Layout }
import ./layout_parser
import ./reader

// Merges two edited copies of a binary record file, field by field.
type Command =
  | show(layout: cli.File, file: cli.File)  // print what a file holds

Command is cli.Cli

data Trouble { message: Text }

const exit_trouble: u8 = 2

fn main() -> u8 {
  command = cli.read<Command>("binmerge") catch e { return cli.report(e) }
  run(command) catch e {
    message = match e {
      Trouble(trouble) => trouble.message
      io.Error(error) => error.unquoted()
    }

    io.report(exit_trouble, "binmerge: {system.unquoted_line(message)}")
  }
}

fn run(command: Command) -> u8 {
  match command {
    :show(layout_file, file) => show(load_layout(layout_file.path()), file.path())
  }
}

fn show(layout: Layout, path: Path) -> u8 {
  var dictionary = Dictionary.new(layout.sections.size)
  document = load_document(layout, path, edit dictionary)
  io.write_stdout(Display { layout, dictionary }.document(document))
  0
}

fn load_layout(path: Path) -> Layout {
  text = io.read_text(path)
  layout_parser.parse(text) catch e { fail Trouble { message: "{path}:{e.line}: {e.message}" } }
}

fn load_document(layout: Layout, path: Path, edit dictionary: Dictionary) -> Document {
  file = io.read(path)
  reading = reader.read_document(layout, file, edit dictionary) catch e {
    fail Trouble { message: "{path}: {e.message}" }
  }

  // They may be an editor's leftovers, but they may also be data that the layout forgot.
  if reading.stray_bytes > 0 {
    bytes = reading.stray_bytes.with_noun("nonzero byte", "nonzero bytes")
    io.print_error("binmerge: warning: {path}: ignoring {bytes} that the layout doesn't describe")
  }

  reading.document
}
