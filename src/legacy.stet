// The station's old C module, in legacy/. legacy.c answers the port.
import glue

pub data Track { audio: Text, length: Int }
pub data CueFile { name: Text, contents: List<u8> }

pub port Legacy {
  // The writer that this program replaces. The tests compare the new one with it.
  write_back_to_back(tracks: [Track]) readonly -> List<CueFile> fails glue.LibraryError
}
