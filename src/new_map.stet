// Starts a map, which is just a folder with an empty catalog.
import io
import ./map_folder
import ./turns

pub fn create(path: Path) {
  // The folder is looked at under the lock, so another run can't start a map there meanwhile.
  claim before io.Folder.list_names(listed, _) {
    any io.Folder.lock(locked, _, is_shared) returned _ {
      identical(locked, listed) and not is_shared
    }
  }

  io.make_folders(path)
  folder = map_folder.open(path)
  var turn = turns.begin_new_map(folder)
  turn.commit()
}
