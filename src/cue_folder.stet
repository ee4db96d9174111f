// The folder that holds one night's files.
import file_trees
import io
import system
import ./legacy { CueFile }
import ./playout { Playout }

// Makes the folder appear whole or not at all. One that has anything in it may be on air, so it's
// never replaced.
pub fn save(folder: Path, night: Playout) {
  // The playout machine may run as another user, so the files aren't private.
  options = system.TreeOptions {
    max_total_bytes: Size.largest(),
    max_entries: Size.largest(),
    mode: 0o666,
    allow_empty_target: true,
  }

  file_trees.save_tree_with(folder, options, (edit tree) => {
    for file in night.cue_files { tree.add_file(file.name, fill: add => add(file.contents)) }
    tree.add_file("running-order.txt", fill: add => add(night.running_order))
  })
}

// Returns the cue files in the order of their hours.
pub fn read_cues(folder: Path) -> List<CueFile> {
  names = io.list_names(folder).filter(name => name.starts_with("hour-") and name.ends_with(".cue"))

  // A longer name has a higher number, as when hour-100 follows hour-99.
  names
    .sorted_by(name => (name.size, name[..]))
    .map(name => CueFile { name, contents: io.read("{folder}/{name}") })
}
