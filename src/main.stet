// The command line. Only this module reads or writes files.
import cli
import io
import system
import unix { Stream, Terminal }
import ./choices { Choices, Refusal }
import ./choices_parser
import ./display { Display }
import ./document { Dictionary, Document, is_well_formed }
import ./layout { Layout }
import ./layout_parser
import ./merge { Outcome, merge_documents }
import ./reader
import ./rekey
import ./renumbering
import ./report { Notice }
import ./sections
import ./writer

part destinations, loading, main_rules

// Merges two edited copies of a binary record file, field by field.
type Command =
  | merge(Files)  // combine the changes in OURS and THEIRS, and list their conflicts
  | show(layout: cli.File, file: cli.File)  // print what a file holds

data Files {
  layout: cli.File,
  original: cli.File,
  ours: cli.File,
  theirs: cli.File,
  out: cli.File,       // where to write the merged file
  choices: cli.File?,  // settle conflicts by its lines, such as `items[11].price: theirs`
}

Command is cli.Cli

Files is cli.Cli {
  layout as "LAYOUT",
  original as "ORIGINAL",
  ours as "OURS",
  theirs as "THEIRS",
  out as "-o --out MERGED",
  choices as "--choices FILE"
}

fn Files.inputs(self) -> List<Path> {
  var paths: List<Path> = [@layout.path(), @original.path(), @ours.path(), @theirs.path()]
  if @choices is some(file) { paths.push(file.path()) }
  paths
}

data Trouble { message: Text }

const exit_conflicts: u8 = 1
const exit_trouble: u8 = 2

// A file only changes by a save, which replaces it whole or not at all, and only in a merge.
claim never uses files except [files.read, io.save]
claim never uses io.save except [merge]

// Nothing else is mixed in with the list of conflicts.
claim never uses Stdout except [merge, show, cli.read, cli.report]

fn main() -> u8 {
  // A merge that's asked for is made, of the files that were named.
  claim cli.read<Command> called
  claim after cli.read<Command>(_, _, _, _, _) returned asked {
    if asked is :merge(files) { merge(files) called }
  }

  // Only a merge that has finished gives 1, and its answer isn't lost. One that fails gives 2.
  claim (result == 1) == (merge returned 1)
  claim if merge returned 0 { result == 0 }
  claim if merge failed _ { result == 2 }

  command = cli.read<Command>("binmerge", reject_repeats: true) catch e { return cli.report(e) }
  run(command) catch e {
    message = match e {
      Trouble(trouble) => trouble.message
      io.Error(error) => error.unquoted()
      Unreportable(_) => return exit_trouble
    }

    io.report(exit_trouble, "binmerge: {system.unquoted_line(message)}")
  }
}

fn run(command: Command) -> u8 {
  // A merge's answer or failure is passed on as it is, which `main` relies on.
  claim if command is :merge(files) { merge(files) called }
  claim if succeeds { (result == 1) == (merge returned 1) }
  claim if merge returned 0 { succeeds and result == 0 }
  claim if merge returned 1 { succeeds }
  claim if merge failed _ { fails }

  match command {
    :merge(files) => merge(files)
    :show(layout_file, file) => show(load_layout(layout_file.path()), file.path())
  }
}

// The terms of these claims, and of those on its steps, are in main_rules.stet.
fn merge(files: Files) -> u8 {
  // It prints a line for each conflict and nothing else, and returns 1 exactly if one is unsettled.
  claim merge_documents.calls.size <= 1
  claim if succeeds { has_printed_conflicts() and is_exit_code(result) }

  // No later failure hides a conflict. If the records can't be merged, nothing is printed.
  claim if merge_documents returned _ and io.write_stdout never failed _ { has_printed_conflicts() }
  claim if merge_documents never returned _ { io.printed() is some([]) }

  // It saves a file exactly if it isn't refused, and only once the conflicts have been printed.
  claim if succeeds { io.save returned _ }
  claim if fails { io.save never returned _ }
  claim before io.save(_, _, _) { io.write_stdout returned _ }

  // What's saved is what `merge_inputs` made of these files.
  claim before writer.write_document(_, document, _) { is_merge_of(files, document) }
  claim before io.save(path, bytes, _) { path == files.out.path() and was_written(bytes) }

  // It never replaces an input, or goes where messages do.
  claim before io.save(path, _, _) { is_apart_from_inputs(files, path) }
  claim before io.save(path, _, _) { is_apart_from_messages(path) }

  check_destinations(files)
  layout = load_layout(files.layout.path())
  var dictionary = Dictionary.new(layout.sections.size)
  outcome = merge_inputs(files, layout, edit dictionary) catch Refusal(refusal) {
    file = files.choices else panic("only a line of the choices can be refused")
    fail Trouble { message: "{file.path()}:{refusal.line}: {refusal.reason}" }
  }

  print_conflicts(outcome.conflicts)

  // Stating this here keeps the proofs about what's printed well inside their limit.
  prove io.printed() == listing(outcome.conflicts)

  save_merged(layout, outcome.document, files.out.path(), edit dictionary)
  if outcome.is_settled() { 0 } else { exit_conflicts }
}

fn merge_inputs(files: Files, layout: Layout, edit dictionary: Dictionary) -> Outcome {
  // It's the merge of the three files, each in its own role, by the user's choices.
  claim before merge_documents(used, _, original, ours, rekeyed, chosen) {
    are_in_their_roles(files, used, original, ours, rekeyed, chosen)
  }

  claim before merge_documents(_, _, _, _, _, chosen) { are_users_choices(files, chosen) }
  claim merge_documents.calls.size <= 1
  claim if succeeds { merge_documents returned result } else { merge_documents never returned _ }
  claim if succeeds { is_well_formed(result.document, layout) }

  original = load_document(layout, files.original.path(), edit dictionary)
  ours = load_copy(layout, files.ours.path(), original, edit dictionary)
  theirs = load_copy(layout, files.theirs.path(), original, edit dictionary)
  chosen = load_choices(layout, files.choices, edit dictionary)
  rekeyed = rekey.apply(layout, chosen, original, ours, theirs, edit dictionary)

  // The warnings are found before the merge takes the documents, but printed only if it succeeds.
  warnings = renumbering.warnings(Display { layout, dictionary }, original, ours, rekeyed)
  outcome = merge_documents(layout, dictionary, original, ours, rekeyed, chosen)
  for warning in warnings { warn(warning) }
  outcome
}

fn save_merged(layout: Layout, document: Document, path: Path, edit dictionary: Dictionary) {
  proved require is_well_formed(document, layout)

  file = writer.write_document(layout, document, edit dictionary) catch e {
    fail Trouble { message: "the merged records don't fit the layout: {e}" }
  }

  io.save(path, file)
}

fn print_conflicts(conflicts: [Notice]) {
  claim if succeeds {
    io.printed() == listing(conflicts) and io.write_stdout returned _
  }

  claim if fails { io.write_stdout failed _ }

  var text = ""
  for at, notice in conflicts {
    invariant text.bytes == listing(conflicts[..at])

    text.add("{notice.line}\n")
  }

  io.write_stdout(text)
}

fn show(layout: Layout, path: Path) -> u8 {
  var dictionary = Dictionary.new(layout.sections.size)
  document = load_document(layout, path, edit dictionary)
  io.write_stdout(Display { layout, dictionary }.document(document))
  0
}

fn warn(message: Str) { io.print_error("binmerge: warning: {message}") }
