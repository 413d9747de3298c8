// Checks that a merge's messages and its merged file go to no input, and to different places.
part of main

// Standard error goes to an input, so even saying why would change that file.
data Unreportable {}

// Where messages go.
table Channel | title: Str        | stream: Stream {
  output      | "standard output" | :output
  error       | "standard error"  | :error
}

fn Channel.path(self) -> Path {
  match self {
    :output => "/dev/stdout"
    :error => "/dev/stderr"
  }
}

fn null_device() -> Path { "/dev/null" }

fn check_destinations(files: Files) {
  inputs = files.inputs()
  if goes_to_input(:error, inputs) { fail Unreportable {} }
  if goes_to_input(:output, inputs) {
    fail Trouble { message: "standard output goes to one of the inputs" }
  }

  out = files.out.path()
  if is_among(out, inputs) { fail Trouble { message: "{out} is one of the inputs" } }
  if not io.is_same_file(null_device(), out) {
    refuse_to_mix(:output, out)
    refuse_to_mix(:error, out)
  }
}

// Messages don't change a terminal or /dev/null, so an input may be one of those.
fn goes_to_input(channel: Channel, inputs: [Path]) -> Bool {
  io.stat(channel.path())?.kind == :file and is_among(channel.path(), inputs)
}

fn is_among(path: Path, inputs: [Path]) -> Bool {
  claim if succeeds and not result {
    every input in inputs { io.is_same_file(input, path) returned false }
  }

  inputs.any(input => io.is_same_file(input, path))
}

fn refuse_to_mix(channel: Channel, out: Path) {
  if io.is_same_file(channel.path(), out) or is_same_terminal(channel, out) {
    fail Trouble { message: "{out} is where {channel.title} goes" }
  }
}

// /dev/tty is a file of its own that stands for the user's terminal, so it may be any terminal.
fn is_same_terminal(channel: Channel, out: Path) -> Bool {
  Terminal.is_terminal(channel.stream)
    and io.stat(out)?.kind == :char_device
    and (io.is_same_file("/dev/tty", out) or io.is_same_file("/dev/tty", channel.path()))
}
