// A map's folder. A command opens it once, and reaches the map's files through that handle. So it
// stays in the map that it began on, even if a backup is given the folder's name meanwhile.
import io

pub type FolderError = no_map | not_empty

pub FolderError is Shown {
  fn text(self) -> LogLine {
    match self {
      :no_map => "there's no map in that folder (`new` starts one)"
      :not_empty => "a new map needs an empty folder"
    }
  }
}

pub fn open(path: Path) -> io.Folder {
  io.Folder.open_to_edit(path) catch io.Error { reason: :missing | :not_folder, .. } {
    fail FolderError.no_map
  }
}
