// The command line. Only this module reads or writes files.
import cli
import io
import system
import ./display { Display }
import ./document { Dictionary, Document }
import ./layout { Layout }
import ./layout_parser
import ./merge { merge_documents }
import ./reader
import ./writer

// Merges two edited copies of a binary record file, field by field.
type Command =
  | merge(Files)  // combine the changes in OURS and THEIRS, and list their conflicts
  | show(layout: cli.File, file: cli.File)  // print what a file holds

data Files {
  layout: cli.File,
  original: cli.File,
  ours: cli.File,
  theirs: cli.File,
  out: cli.File,  // where to write the merged file
}

Command is cli.Cli

Files is cli.Cli {
  layout as "LAYOUT",
  original as "ORIGINAL",
  ours as "OURS",
  theirs as "THEIRS",
  out as "-o --out MERGED"
}

data Trouble { message: Text }

const exit_conflicts: u8 = 1
const exit_trouble: u8 = 2

fn main() -> u8 {
  command = cli.read<Command>("binmerge") catch e { return cli.report(e) }
  run(command) catch e {
    message = match e {
      Trouble(trouble) => trouble.message
      io.Error(error) => error.unquoted()
    }

    io.report(exit_trouble, "binmerge: {system.unquoted_line(message)}")
  }
}

fn run(command: Command) -> u8 {
  match command {
    :merge(files) => merge(files)
    :show(layout_file, file) => show(load_layout(layout_file.path()), file.path())
  }
}

fn merge(files: Files) -> u8 {
  // Nothing is saved until the list of conflicts has been printed.
  claim before io.save(_, _, _) { io.write_stdout returned _ }

  out = files.out.path()
  for input in [
    files.layout.path(),
    files.original.path(),
    files.ours.path(),
    files.theirs.path(),
  ] {
    if io.is_same_file(input, out) { fail Trouble { message: "{out} is one of the inputs" } }
  }

  layout = load_layout(files.layout.path())
  var dictionary = Dictionary.new(layout.sections.size)
  original = load_document(layout, files.original.path(), edit dictionary)
  ours = load_document(layout, files.ours.path(), edit dictionary)
  theirs = load_document(layout, files.theirs.path(), edit dictionary)
  outcome = merge_documents(layout, dictionary, original, ours, theirs)
  merged = writer.write_document(layout, outcome.document, edit dictionary) catch e {
    fail Trouble { message: "the merged records don't fit the layout: {e}" }
  }

  var listing = ""
  for conflict in outcome.conflicts { listing.add("{conflict}\n") }
  io.write_stdout(listing)
  io.save(out, merged)
  if outcome.conflicts.is_empty() { 0 } else { exit_conflicts }
}

fn show(layout: Layout, path: Path) -> u8 {
  var dictionary = Dictionary.new(layout.sections.size)
  document = load_document(layout, path, edit dictionary)
  io.write_stdout(Display { layout, dictionary }.document(document))
  0
}

fn load_layout(path: Path) -> Layout {
  text = io.read_text(path)
  layout_parser.parse(text) catch e { fail Trouble { message: "{path}:{e.line}: {e.message}" } }
}

fn load_document(layout: Layout, path: Path, edit dictionary: Dictionary) -> Document {
  file = io.read(path)
  reading = reader.read_document(layout, file, edit dictionary) catch e {
    fail Trouble { message: "{path}: {e.message}" }
  }

  // They may be an editor's leftovers, but they may also be data that the layout forgot.
  if reading.stray_bytes > 0 {
    bytes = reading.stray_bytes.with_noun("nonzero byte", "nonzero bytes")
    io.print_error("binmerge: warning: {path}: ignoring {bytes} that the layout doesn't describe")
  }

  reading.document
}
