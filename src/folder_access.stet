// A save builds a night in a draft folder, and renames that over the empty one. This gives the
// draft the empty folder's access first, so that the system gives each file what it would have had
// there.
import file_details
import io
import system
import unix { FileControl, FileInfo }
import ./folder_refusal { Refusal }

// A save keeps its draft in a private folder, beside the one that it replaces. That has this prefix
// and the same name, if they fit in the 255 bytes that a name can have.
const private_prefix: Str = ".partial-tree-of-"
const max_name_bytes = 255 - private_prefix.size

// The bit of a folder's mode that gives its group to the files made in it.
const set_group_id = 0o2000

const default_acl: Str = "system.posix_acl_default"

// Linux removes an ACL that's set to this, which is a version number and no entries.
const no_acl: [u8] = [2, 0, 0, 0]

// Who may use a folder, and what the files that are made in it inherit.
data Access { user: Int, group: Int, mode: Int, acls: Map<Text, List<u8>> }

// Call this as `file_trees.save_tree_with` begins to fill the folder at `path`, which is `empty`.
pub fn pass_on(empty: io.Folder, path: Path) {
  claim never uses files except [
    files.read,
    FileInfo.open_parent,
    file_details.folder_of,
    file_details.copy_permissions,
    file_details.set_metadata,
    FileControl.set_attribute,
  ]

  name = path.name() else panic("a save refuses a path with no name")
  if name.bytes.size > max_name_bytes { fail Refusal.name_too_long(max_name_bytes) }

  copy_access(empty, open_draft(path, name)) catch io.Error(failure) {
    fail Refusal.access_not_kept(failure.reason)
  }
}

// The library's TreeWriter can add files, but gives no way to reach the folder that it's filling or
// to set its access. That can't wait until after the save, or a run that's killed in between would
// leave a night with the wrong access. So this looks for the draft on the disk.
//
// The library's docs give the private folder's name, but don't promise that the draft is the only
// folder in it, and a later library could move either. A save into an empty folder would then be
// refused, or get the wrong access. In cue_folder.tests, "an empty folder keeps any group and
// permissions…" would notice. So would test/empty_folder.py, which also tries the longest name and
// a killed save's private folder.
fn open_draft(path: Path, name: system.FileName) -> io.Folder {
  // This reaches only the folder and its save's private one, so the program's limits allow it.
  parent = match FileInfo.open_parent(path, :manage) {
    :ok(handle) => file_details.folder_of(io.File.of(handle, ".."))
    :failed(reason) => fail io.error(path, reason)
  }

  // If a killed save's private folder has since been shared, the next one is made inside it.
  private_name = "{private_prefix}{system.decode_file_name(name.bytes)}"
  var private = parent.subfolder(private_name)
  while private.exists(private_name) { private = private.subfolder(private_name) }

  [draft] = private.list().filter(entry => entry.stat.kind is :folder)[..]
    else fail private.error("", :changed)
  private.subfolder(draft.name)
}

// Fails unless the two then have the same access.
fn copy_access(from: io.Folder, to: io.Folder) {
  wanted = access_of(from)
  inherited = access_of(to)

  // Someone who isn't in the group can inherit this bit, but would lose it by any change.
  if wanted.mode & set_group_id != 0 and inherited == wanted { return }

  if not file_details.copy_permissions(from, to) { fail Refusal.access_not_kept(none) }
  if inherited.acls.get(default_acl) != wanted.acls.get(default_acl) {
    acl = wanted.acls.get(default_acl) else no_acl
    if FileControl.set_attribute(to.handle, default_acl, acl) is :failed(reason) {
      fail to.error("", reason)
    }
  }

  file_details.set_metadata(to, mode: wanted.mode)

  // The system may ignore part of a change, and still report success.
  if access_of(to) != wanted { fail Refusal.access_not_kept(none) }
}

fn access_of(folder: io.Folder) -> Access {
  attributes = file_details.attributes(folder) catch io.Error { reason: :unsupported, .. } { [] }
  var acls = Map<Text, List<u8>>()
  for name in attributes.map(name => name.utf8_lossy()) {
    if not (name.starts_with("system.") and name.contains("acl")) { continue }
    acls[name] = match FileInfo.get_attribute(folder.handle, name) {
      :ok(acl) => acl
      :failed(reason) => fail folder.error("", reason)
    }
  }

  found = file_details.metadata_of(folder)
  Access { user: found.user, group: found.group, mode: found.mode, acls }
}
