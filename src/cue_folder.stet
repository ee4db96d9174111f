// The folder that holds one night's files.
import io
import ./legacy { CueFile }

// Returns the cue files in the order of their hours.
pub fn read_cues(folder: Path) -> List<CueFile> {
  names = io.list_names(folder).filter(name => name.starts_with("hour-") and name.ends_with(".cue"))

  // A longer name has a higher number, as when hour-100 follows hour-99.
  names
    .sorted_by(name => (name.size, name[..]))
    .map(name => CueFile { name, contents: io.read("{folder}/{name}") })
}
