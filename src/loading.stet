// Reads the files that the command names. A failure says which file is at fault.
part of main

fn load_layout(path: Path) -> Layout {
  text = io.read_text(path)
  layout_parser.parse(text) catch e { fail Trouble { message: "{path}:{e.line}: {e.message}" } }
}

fn load_choices(layout: Layout, file: cli.File?, edit dictionary: Dictionary) -> List<Choices> {
  // They're what the parser made of the whole of that file, and there are none without one.
  claim if succeeds {
    match file {
      none => result.all(each => each.lines.is_empty())
      some(named) => any io.read(from, _) returned contents {
        from == named.path() and any choices_parser.parse(bytes, _, _) returned parsed {
          bytes == contents and parsed == result
        }
      }
    }
  }

  named = file else return choices.none_for(layout.sections.size)
  choices_parser.parse(io.read(named.path()), layout, edit dictionary)
}

fn load_document(layout: Layout, path: Path, edit dictionary: Dictionary) -> Document {
  claim if succeeds { was_loaded(layout, path, result) }

  decode(layout, path, io.read(path), edit dictionary)
}

// Loads OURS or THEIRS. A copy that a crash left as zeros mustn't remove the original's records.
fn load_copy(
  layout: Layout,
  path: Path,
  original: Document,
  edit dictionary: Dictionary,
) -> Document {
  claim if succeeds { was_loaded(layout, path, result) }

  file = io.read(path)
  has_records = original[1..].any(table => not table.order.is_empty())
  if has_records and sections.is_zeroed(layout, file) {
    fail Trouble { message: "{path}: it's all zeros, and longer than a file with no records" }
  }

  decode(layout, path, file, edit dictionary)
}

// `path` is only for the messages.
fn decode(layout: Layout, path: Path, file: [u8], edit dictionary: Dictionary) -> Document {
  reading = reader.read_document(layout, file, edit dictionary) catch e {
    fail Trouble { message: "{path}: {e.message}" }
  }

  // They may be an editor's leftovers, but they may also be data that the layout forgot.
  if reading.stray_bytes > 0 {
    bytes = reading.stray_bytes.with_noun("nonzero byte", "nonzero bytes")
    warn("{path}: ignoring {bytes} that the layout doesn't describe")
  }

  reading.document
}
