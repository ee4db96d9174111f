// The segue command: its arguments, its messages and its exit codes.
import cli
import io
import system
import ./cue_folder
import ./legacy { Legacy }
import ./timeline

// Arranges a night's songs and recorded links on three players.
data Options { command: Command }

type Command =
  | timeline(folder: cli.File)  // print what the old reader finds in a folder's cue files

Options is cli.Cli { command as "COMMAND" }

table Fault  | exit_code: u8 {
  bad_input  | 1
  cant_read  | 2
  cant_write | 3
}

data Failure { fault: Fault, message: Text }

fn print(text: Str) {
  io.write_stdout(text) catch e {
    fail Failure { fault: :cant_write, message: "the output is incomplete: {e.unquoted()}" }
  }
}

fn show_timeline(folder: cli.File) {
  files = cue_folder.read_cues(folder.path()) catch e {
    fail Failure { fault: :cant_read, message: e.unquoted() }
  }

  if files.is_empty() {
    fail Failure { fault: :bad_input, message: "{folder.text()}: there are no cue files here" }
  }

  entries = Legacy.read_timeline(files) catch e {
    fail Failure { fault: :bad_input, message: "{e.file}: line {e.line}: {e.reason}" }
  }

  print(timeline.text(entries))
}

fn run(command: Command) {
  match command {
    :timeline(folder) => show_timeline(folder)
  }
}

fn main() -> u8 {
  options = cli.read<Options>("segue") catch e { return cli.report(e) }
  run(options.command) catch failure {
    return io.report(failure.fault.exit_code, "segue: {system.unquoted_line(failure.message)}")
  }

  0
}
