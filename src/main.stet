// The segue command: its arguments, its messages and its exit codes.
import cli
import io
import system
import ./cue_folder
import ./cues
import ./legacy { Legacy }
import ./output_rules
import ./playlist { Item }
import ./playlist_rules
import ./playout
import ./running_order { DeadAir }
import ./schedule { Slot }
import ./timecode
import ./timeline

// The only thing that's ever written is a night that the old reader has verified.
claim before cue_folder.save(_, night) {
  any playout.prepare(_, _) returned verified { verified == night }
}

// It's the night in the playlist that the command names, with that command's loading time and
// breath, and it goes in the folder that the command names.
claim before cue_folder.save(target, night) {
  any cli.read<Options>(_, _, _, _, _) returned options {
    options.command is :write(file, folder, write)
      and target == folder.path()
      and timecode.meaning(write.load) is some(default_load)
      and timecode.meaning(write.breath) == some(night.breath)
      and any io.read_text(source, _) returned text {
        source == file.path() and any playout.prepare(items, _) returned prepared {
          prepared == night and playlist_rules.is_playlist_of(items, text, default_load)
        }
      }
  }
}

// However the run ends, a night is never in place without a warning for each stretch of dead air.
claim before cue_folder.save(_, night) {
  every gap in night.dead_air { io.print_error(warning(gap, night.slots)) called }
}

claim never uses files except [files.read, cue_folder.save]

// Arranges a night's songs and recorded links on three players.
data Options { command: Command }

type Command =
  // make a folder of cue files and a running order
  | write(playlist: cli.File, folder: cli.File, Write)
  | timeline(folder: cli.File)  // print what the old reader finds in a folder's cue files

data Write {
  load: Text = "2",    // the loading time of an item that doesn't give its own, such as 2.5 or 0:03
  breath: Text = "0",  // how much music to leave between speech and singing, such as 1.5
}

Options is cli.Cli { command as "COMMAND" }
Write is cli.Cli { load as "--load TIME", breath as "--breath TIME" }

table Fault    | exit_code: u8 {
  bad_input    | 1
  bad_option   | 2
  cant_read    | 2
  cant_write   | 3
  not_verified | 4
}

data Failure { fault: Fault, message: Text }

fn print(text: Str) {
  claim if succeeds { io.printed() == text }

  io.write_stdout(text) catch e {
    fail Failure { fault: :cant_write, message: "the output is incomplete: {e.unquoted()}" }
  }
}

fn read_playlist(file: cli.File, default_load: timecode.Ms) -> List<Item> {
  text = io.read_text(file.path()) catch e {
    fail Failure {
      fault: if e.reason is :not_utf8 { :bad_input } else { :cant_read },
      message: e.unquoted(),
    }
  }

  playlist.parse(text, default_load) catch e {
    fail Failure { fault: :bad_input, message: "{file.text()}: {e.message}" }
  }
}

fn warning(gap: DeadAir, slots: [Slot]) -> Text {
  claim result.starts_with(
    "segue: warning: {timecode.format(gap.length)} of dead air at {timecode.format(gap.start)},"
  )

  when = "{timecode.format(gap.length)} of dead air at {timecode.format(gap.start)}"
  cause = if slots[gap.before].item.timing is :pinned(_) { "waits for its time" } else { "loads" }
  "segue: warning: {when}, while item {gap.before + 1} {cause}"
}

fn warn_of_dead_air(gaps: [DeadAir], slots: [Slot]) {
  claim every gap in gaps { io.print_error(warning(gap, slots)) called }
  claim io.print_error.calls.size == gaps.size

  for gap in gaps { io.print_error(warning(gap, slots)) }
}

fn write_night(file: cli.File, folder: cli.File, options: Write) {
  // It only reports success once the night is saved, and then gives that night's notes and summary.
  claim if succeeds { print returned _ }
  claim before print(report) {
    any cue_folder.save(_, saved) returned _ {
      report.starts_with(
        "{saved.running_order.notes}Wrote {running_order.summary(saved.slots, saved.dead_air)}."
      )
    }
  }

  default_load = timecode.parse(options.load)
    else fail Failure { fault: :bad_option, message: "--load {timecode.expected}" }
  breath = timecode.parse(options.breath)
    else fail Failure { fault: :bad_option, message: "--breath {timecode.expected}" }

  items = read_playlist(file, default_load)
  night = playout.prepare(items, breath) catch e {
    fail match e {
      schedule.Late(late) => Failure {
        fault: :bad_input,
        message: "{file.text()}: line {late.line}: would start {timecode.format(late.delay)} late",
      }
      playout.Disagreement(found) => Failure {
        fault: :not_verified,
        message: "nothing was written, because the old reader disagrees: {found.detail}",
      }
    }
  }

  warn_of_dead_air(night.dead_air, night.slots)
  cue_folder.save(folder.path(), night) catch e {
    fail Failure { fault: :cant_write, message: "{folder.text()}: {e}" }
  }

  summary = running_order.summary(night.slots, night.dead_air)
  print("{night.running_order.notes}Wrote {summary}. The old reader agrees.\n")
}

fn show_timeline(folder: cli.File) {
  // It only shows a night that the old reader accepts, with each cue in its own hour's file.
  claim before timeline.text(shown) {
    any Legacy.read_timeline(night) returned found {
      found == shown and output_rules.are_filed_by_hour(night, found)
    }
  }

  files = cue_folder.read_cues(folder.path()) catch e {
    fail Failure { fault: :cant_read, message: e.unquoted() }
  }

  if files.is_empty() {
    fail Failure { fault: :bad_input, message: "{folder.text()}: there are no cue files here" }
  }

  entries = Legacy.read_timeline(files) catch e {
    fail Failure { fault: :bad_input, message: e.message() }
  }

  cues.check_names(files, entries) catch e {
    fail Failure { fault: :bad_input, message: e.message() }
  }

  print(timeline.text(entries))
}

fn run(command: Command) {
  match command {
    :write(file, folder, options) => write_night(file, folder, options)
    :timeline(folder) => show_timeline(folder)
  }
}

fn main() -> u8 {
  // `write` only exits with 0 once the night is saved.
  claim after cli.read<Options>(_, _, _, _, _) returned options {
    if options.command is :write(_, _, _) and result == 0 { cue_folder.save returned _ }
  }

  options = cli.read<Options>("segue") catch e { return cli.report(e) }
  run(options.command) catch failure {
    return io.report(failure.fault.exit_code, "segue: {system.unquoted_line(failure.message)}")
  }

  0
}
