// Clears away the hidden files, named .INDEX.CODE.saving~, that unfinished saves have left.
//
// A save does most of that itself. But runs that overlap have a file each, of which the next save
// removes only one, and a save leaves its own if the disk fails just after making it.
import file_changes
import file_trees
import io
import system

// A file that another run is still writing stays, and the limits in package.stet keep this from
// removing another output's. It doesn't fail, since that would hide how the save went.
pub fn remove(index: Path) {
  {
    (folder, index_name) = locate(index)
    if io.list_names(folder).any(name => is_left_by(name, index_name)) {
      _ = file_changes.remove_temps(folder)
    }
  } catch io.Error(_) {}
}

// Returns the folder and the name that a save goes to, after any links.
fn locate(index: Path) -> (Path, Text) {
  path = io.real_path(index) catch io.Error { reason: :missing, .. } { index.display() }
  (folder, some(name)) = path.cut_last('/') else return (".", path)
  (system.any_path("{folder}/"), name)
}

fn is_left_by(name: Str, index_name: Str) -> Bool {
  file_trees.is_unfinished(name) and name.cut_last('.').0.cut_last('.').0 == ".{index_name}"
}
