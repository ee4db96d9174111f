// The station's old C module, in legacy/. legacy.c answers the port.
import glue

pub data Track { audio: Text, length: Int }
pub data CueFile { name: Text, contents: List<u8> }

pub type Player = a | b | c

// An item as the old reader finds it. Its start is in milliseconds from the start of the stream.
pub data Entry { start: Int, player: Player, length: Int, audio: List<u8> }

pub data Unreadable { file: Text, line: Size, reason: Text }

pub fn Unreadable.message(self) -> Text { "{@file}: line {@line}: {@reason}" }

pub port Legacy {
  // The writer that this program replaces. The tests compare the new one with it.
  write_back_to_back(tracks: [Track]) readonly -> List<CueFile> fails glue.LibraryError

  // Reads a whole night's files, in the order given.
  read_timeline(files: [CueFile]) readonly -> List<Entry> fails Unreadable
    require not files.is_empty()
}

// The letter that a cue file has for this player.
pub fn Player.letter(self) -> Text { @name.upper_ascii() }
