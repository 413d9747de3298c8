// The terms in which `merge` makes its claims. Each is about the calls that have been made so far.
part of main

spec fn has_printed_conflicts() -> Bool {
  any merge_documents(_, _, _, _, _, _) returned outcome {
    io.printed() == listing(outcome.conflicts)
  }
}

spec fn listing(conflicts: [Notice]) -> [u8] {
  conflicts.flat_map(notice => "{notice.line}\n".bytes)
}

spec fn is_exit_code(code: u8) -> Bool {
  any merge_documents(_, _, _, _, _, _) returned outcome {
    code == if outcome.conflicts.any(notice => notice.choice is none) { 1 } else { 0 }
  }
}

// Whether each document is from the file that was named for it, with THEIRS after any rekeys.
spec fn are_in_their_roles(
  files: Files,
  layout: Layout,
  original: Document,
  ours: Document,
  rekeyed: Document,
  chosen: [Choices],
) -> Bool {
  was_loaded(layout, files.original.path(), original)
    and was_loaded(layout, files.ours.path(), ours)
    and any rekey.apply(_, used, base, mine, theirs, _) returned document {
      used == chosen
        and base == original
        and mine == ours
        and was_loaded(layout, files.theirs.path(), theirs)
        and document == rekeyed
    }
}

// Whether it's what the reader made of the whole of that file, by this layout.
spec fn was_loaded(layout: Layout, path: Path, document: Document) -> Bool {
  any io.read(from, _) returned contents {
    from == path and any reader.read_document(used, bytes, _) returned reading {
      used == layout and bytes == contents and reading.document == document
    }
  }
}

spec fn are_users_choices(files: Files, chosen: [Choices]) -> Bool {
  any load_choices(_, from, _) returned loaded { from == files.choices and loaded == chosen }
}

spec fn is_merge_of(files: Files, document: Document) -> Bool {
  any merge_inputs(named, _, _) returned outcome { named == files and outcome.document == document }
}

spec fn was_written(bytes: [u8]) -> Bool {
  any writer.write_document(_, _, _) returned written { written == bytes }
}

// Whether each input has been found to be another file. This names them itself, so that the proof
// fails if `Files.inputs` loses one.
spec fn is_apart_from_inputs(files: Files, path: Path) -> Bool {
  io.is_same_file(files.layout.path(), path) returned false
    and io.is_same_file(files.original.path(), path) returned false
    and io.is_same_file(files.ours.path(), path) returned false
    and io.is_same_file(files.theirs.path(), path) returned false
    and (files.choices is not some(file) or io.is_same_file(file.path(), path) returned false)
}

// Nothing can be mixed up in /dev/null, so messages may go there too.
spec fn is_apart_from_messages(path: Path) -> Bool {
  io.is_same_file(null_device(), path) returned true
    or (io.is_same_file(Channel.output.path(), path) returned false
      and io.is_same_file(Channel.error.path(), path) returned false)
}
