// Who may use a region's file. A write-protected file stops any change to its region, and a file
// that takes another's place has to have the same mode and group.
import file_details
import io

pub data CantKeepAccess { file: Text }

pub CantKeepAccess is Shown {
  fn text(self) -> LogLine {
    denial = io.Error { path: @file, reason: :denied }
    "{denial}; a copy couldn't keep its mode and group, so it's left as it is"
  }
}

// Fails if the file is there, and this user may not write it.
pub fn fail_if_protected(folder: io.Folder, name: Str) {
  claim before io.Folder.open_to_write(_, _, create, _, _) { not create }
  claim never uses files except [io.Folder.open_to_write]

  _ = folder.open_to_write(name, create: false) catch io.Error { reason: :missing, .. } { return }
}

// Fails if a replacement for the file couldn't have its mode and group. To find out, this creates
// an empty one named `trial`, and removes it again.
pub fn fail_if_irreplaceable(folder: io.Folder, name: Str, trial: Str) {
  create_with_same_access(folder, trial, replaced: name)
  folder.remove(trial, durable: false)
}

// Makes the empty file that will take another's place, and opens it. That of a write-protected file
// can't be opened, and it's the replaced one that the user needs to hear about.
pub fn open_replacement(folder: io.Folder, name: Str, replaced: Str) -> io.File {
  claim if succeeds { result.name == folder.name_of(name) }

  create_with_same_access(folder, name, replaced)
  folder.open_to_write(name) catch io.Error { reason: :denied, .. } {
    folder.remove(name, durable: false)
    fail folder.error(replaced, :denied)
  }
}

// The new file gets the mode and group of the replaced one, and its owner too if this is root.
// Someone outside that group can't give it those, and then no file is left.
fn create_with_same_access(folder: io.Folder, name: Str, replaced: Str) {
  made = file_details.metadata_of(folder.create_new(name, replacing: replaced))
  wanted = file_details.metadata_in(folder, replaced) else fail folder.error(replaced, :missing)
  if made.group == wanted.group and (made.mode & 0o777) == (wanted.mode & 0o777) { return }

  folder.remove(name, durable: false)
  fail CantKeepAccess { file: folder.name_of(replaced) }
}
