// The folder that holds one night's files.
import error
import file_details
import file_trees
import io
import system
import ./folder_access
import ./folder_refusal
import ./legacy { CueFile }
import ./playout { Playout }

// Makes the folder appear whole or not at all. One that has anything in it may be on air, so it's
// never replaced. folder_refusal.stet has the other reasons that a folder is refused.
pub fn save(folder: Path, night: Playout) {
  claim before file_trees.save_tree_with(target, settings, _) {
    target == folder and not settings.replace_target
  }

  // The folder gets the running order and each cue file, and nothing else.
  claim if succeeds {
    add_file(name: "running-order.txt", contents: night.running_order.text.bytes) returned _
  }

  claim if succeeds {
    every file in night.cue_files {
      add_file(name: file.name, contents: file.contents) returned _
    }
  }

  claim if succeeds {
    file_trees.TreeWriter.add_file.calls.size == night.cue_files.size + 1
  }

  // Access is settled before the first file is made, so none is ever there with the wrong access.
  claim before folder_access.pass_on(_, _) { add_file never called }
  claim before add_file(_, _, _) {
    any open_if_folder(_, _) returned found {
      found is none or folder_access.pass_on(path: folder) returned _
    }
  }

  claim never uses files except [
    file_trees.save_tree_with,
    file_trees.TreeWriter.add_file,
    files.read,
    folder_access.pass_on,
  ]

  kind = file_details.metadata(folder, follow: false)?.kind
  folder_refusal.check_own_name(folder, kind)
  replaced = open_if_folder(folder, kind)

  // The playout machine may run as another user, so the files aren't private.
  options = system.TreeOptions {
    max_total_bytes: Size.largest(),
    max_entries: Size.largest(),
    mode: 0o666,
    allow_empty_target: replaced is not none,
  }

  file_trees.save_tree_with(folder, options, (edit tree) => {
    if replaced is some(empty) { folder_access.pass_on(empty, folder) }
    for file in night.cue_files { add_file(edit tree, file.name, file.contents) }
    add_file(edit tree, "running-order.txt", night.running_order.text)
  }) catch error.Error(failure) {
    if folder_refusal.from_save_error(failure, replaced) is some(refusal) { fail refusal }
    fail failure
  }
}

fn open_if_folder(path: Path, kind: system.FileKind?) -> io.Folder? {
  if kind == some(:folder) { io.Folder.open_to_read(path) } else { none }
}

fn add_file(edit tree: file_trees.TreeWriter, name: Str, contents: [u8]) {
  claim if succeeds { file_trees.TreeWriter.add_file(name: name) returned _ }

  tree.add_file(name, fill: add => add(contents))
}

// Returns the cue files in the order of their hours.
pub fn read_cues(folder: Path) -> List<CueFile> {
  names = io.list_names(folder).filter(name => name.starts_with("hour-") and name.ends_with(".cue"))

  // A longer name has a higher number, as when hour-100 follows hour-99.
  names
    .sorted_by(name => (name.size, name[..]))
    .map(name => CueFile { name, contents: io.read("{folder}/{name}") })
}
