// Why a night isn't saved in the folder that was named. Any other reason, such as that the folder
// has something in it, comes from the library and is given in its words.
import error
import file_details
import io
import system { FileKind, FsError }
import unix { Process }

// The first three are decided below, and the last two by `folder_access.pass_on` as it works.
pub type Refusal =
  | not_its_own_name
  | someone_elses
  | mount_point
  | name_too_long(max_bytes: Int)
  | access_not_kept(cause: FsError?)  // A change that the system declines or ignores has no cause.

pub Refusal is Shown {
  fn text(self) -> Text {
    match self {
      :not_its_own_name =>
        "the folder has to be given by its own name, and not as . or through a link"
      :someone_elses => "an empty folder has to be yours, or its owner can't be kept"
      :mount_point => "an empty folder can't be a mount point"
      :name_too_long(max_bytes) =>
        "an empty folder's access can't be kept if its name is over {max_bytes} bytes"
      :access_not_kept(cause) => {
        ending = if cause is some(why) { ": {why}" } else { ", so check that you're in its group" }
        "its group, permissions and ACLs can't be kept{ending}"
      }
    }
  }
}

// The night is put in place by renaming it to the folder's own name. `kind` is what has that name
// now, without following a link.
pub fn check_own_name(folder: Path, kind: FileKind?) {
  if folder.name() is none or kind == some(:link) { fail Refusal.not_its_own_name }
}

// The library finds two of the reasons as it saves, but its words for them wouldn't tell the user
// what to change. `replaced` is the folder that was already there.
pub fn from_save_error(failure: error.Error, replaced: read io.Folder?) -> Refusal? {
  if failure.code == "exists" and replaced is some(found) and is_someone_elses_and_empty(found) {
    return :someone_elses
  }

  if failure.code == "cross_device" { :mount_point } else { none }
}

fn is_someone_elses_and_empty(folder: io.Folder) -> Bool {
  file_details.metadata_of(folder).user != Process.user() and folder.list_names().is_empty()
}
