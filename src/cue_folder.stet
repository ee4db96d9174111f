// The folder that holds one night's files.
import error
import file_details
import file_trees
import io
import system
import ./legacy { CueFile }
import ./playout { Playout }

// The bit of a folder's mode that gives its group to the files made in it.
const set_group_id = 0o2000

// Makes the folder appear whole or not at all. One that has anything in it may be on air, so it's
// never replaced.
pub fn save(folder: Path, night: Playout) {
  claim before file_trees.save_tree_with(target, settings, _) {
    target == folder and not settings.replace_target
  }

  // The folder gets the running order and each cue file, and nothing else.
  claim if succeeds {
    add_file(name: "running-order.txt", contents: night.running_order.bytes) returned _
  }

  claim if succeeds {
    every file in night.cue_files {
      add_file(name: file.name, contents: file.contents) returned _
    }
  }

  claim if succeeds {
    file_trees.TreeWriter.add_file.calls.size == night.cue_files.size + 1
  }

  // Access is settled before the first file is made, so none is ever there with the wrong access.
  claim before keep_access(_, _) { add_file never called }

  claim never uses files except [
    file_trees.save_tree_with,
    file_trees.TreeWriter.add_file,
    files.read,
    keep_access,
  ]

  // The playout machine may run as another user, so the files aren't private.
  options = system.TreeOptions {
    max_total_bytes: Size.largest(),
    max_entries: Size.largest(),
    mode: 0o666,
    allow_empty_target: true,
  }

  replaced = open_if_present(folder)
  file_trees.save_tree_with(folder, options, (edit tree) => {
    for file in night.cue_files { add_file(edit tree, file.name, file.contents) }
    add_file(edit tree, "running-order.txt", night.running_order)
  })

  if replaced is some(empty) {
    keep_access(empty, folder) catch e {
      fail error.other("the night is saved, but the folder lost its permissions: {e.reason}")
    }
  }
}

fn open_if_present(folder: Path) -> io.Folder? {
  stat = try io.stat(folder)
  if stat.kind is :folder { io.Folder.open_to_read(folder) } else { none }
}

// A save puts a new folder in place of an empty one, which may have been shared with the playout
// machine. This shares the new one in the same way.
fn keep_access(empty: io.Folder, folder: Path) {
  claim never uses files except [
    files.read,
    io.Folder.open_to_edit,
    file_details.copy_permissions,
    file_details.set_metadata,
    io.Folder.sync_tree,
  ]

  before = file_details.metadata_of(empty)
  saved = io.Folder.open_to_edit(folder)
  if not file_details.copy_permissions(empty, saved) { fail io.error(folder, :denied) }
  file_details.set_metadata(saved, mode: before.mode)
  if before.mode & set_group_id != 0 {
    for name in saved.list_names() { file_details.set_metadata(saved, name, group: before.group) }
  }

  saved.sync_tree()
}

fn add_file(edit tree: file_trees.TreeWriter, name: Str, contents: [u8]) {
  claim if succeeds { file_trees.TreeWriter.add_file(name: name) returned _ }

  tree.add_file(name, fill: add => add(contents))
}

// Returns the cue files in the order of their hours.
pub fn read_cues(folder: Path) -> List<CueFile> {
  names = io.list_names(folder).filter(name => name.starts_with("hour-") and name.ends_with(".cue"))

  // A longer name has a higher number, as when hour-100 follows hour-99.
  names
    .sorted_by(name => (name.size, name[..]))
    .map(name => CueFile { name, contents: io.read("{folder}/{name}") })
}
