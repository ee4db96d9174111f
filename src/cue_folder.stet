// The folder that holds one night's files.
import file_trees
import io
import system
import ./legacy { CueFile }
import ./playout { Playout }

// Makes the folder appear whole or not at all. One that has anything in it may be on air, so it's
// never replaced.
pub fn save(folder: Path, night: Playout) {
  claim before file_trees.save_tree_with(target, settings, _) {
    target == folder and not settings.replace_target
  }

  // The folder gets the running order and each cue file, and nothing else.
  claim if succeeds {
    add_file(name: "running-order.txt", contents: night.running_order.bytes) returned _
  }

  claim if succeeds {
    every file in night.cue_files {
      add_file(name: file.name, contents: file.contents) returned _
    }
  }

  claim if succeeds {
    file_trees.TreeWriter.add_file.calls.size == night.cue_files.size + 1
  }

  claim never uses files except [file_trees.save_tree_with, file_trees.TreeWriter.add_file]

  // The playout machine may run as another user, so the files aren't private.
  options = system.TreeOptions {
    max_total_bytes: Size.largest(),
    max_entries: Size.largest(),
    mode: 0o666,
    allow_empty_target: true,
  }

  file_trees.save_tree_with(folder, options, (edit tree) => {
    for file in night.cue_files { add_file(edit tree, file.name, file.contents) }
    add_file(edit tree, "running-order.txt", night.running_order)
  })
}

fn add_file(edit tree: file_trees.TreeWriter, name: Str, contents: [u8]) {
  claim if succeeds { file_trees.TreeWriter.add_file(name: name) returned _ }

  tree.add_file(name, fill: add => add(contents))
}

// Returns the cue files in the order of their hours.
pub fn read_cues(folder: Path) -> List<CueFile> {
  names = io.list_names(folder).filter(name => name.starts_with("hour-") and name.ends_with(".cue"))

  // A longer name has a higher number, as when hour-100 follows hour-99.
  names
    .sorted_by(name => (name.size, name[..]))
    .map(name => CueFile { name, contents: io.read("{folder}/{name}") })
}
